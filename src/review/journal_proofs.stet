// The terms in which `replay` claims the spec's rules of a history, and the lemmas that it needs.
part of journal

spec fn follows_spec(rules: Rules, paper: Paper, events: [Event]) -> Bool {
  credits_reports(paper, events)
    and keeps_objections(paper, events)
    and if paper.stage is :accepted { earns_acceptance(rules, paper, events) }
}

// The events of a paper's review, up to the end of `day`. Mail after it closed is no part of that.
spec fn events_of(lines: [[u8]], day: Date, id: Name) -> [Event] {
  line = lines.last() else return []
  before = events_of(lines[..lines.size - 1], day, id)
  if closes(before) { return before }
  if entry_in(line) is some(entry) and entry.paper == id and entry.date <= day {
    before + [entry.event.value]
  } else {
    before
  }
}

// The reports on a paper that come after the line that closes it, up to the end of `day`.
spec fn late_reports_of(lines: [[u8]], day: Date, id: Name) -> [LateReport] {
  line = lines.last() else return []
  before = late_reports_of(lines[..lines.size - 1], day, id)
  if entry_in(line) is some(entry)
      and entry.paper == id
      and entry.date <= day
      and entry.event.value is :report(report)
      and closes(events_of(lines[..lines.size - 1], day, id)) {
    before + [LateReport { received: entry.date, report }]
  } else {
    before
  }
}

// The note on the last line that decides on a paper, up to the end of `day`.
spec fn note_of(lines: [[u8]], day: Date, id: Name) -> Note? {
  line = lines.last() else return none
  if entry_in(line) is some(entry)
      and entry.paper == id
      and entry.date <= day
      and entry.event.value is :decide(ruling) {
    note_in(ruling, entry.date)
  } else {
    note_of(lines[..lines.size - 1], day, id)
  }
}

spec fn closes(events: [Event]) -> Bool {
  any event in events {
    event is :withdraw or (event is :decide(ruling) and ruling.decision is :accept | :reject)
  }
}

spec fn reports_on(events: [Event], referee: Name, version: Int) -> Bool {
  any event in events { is_report_on(event, referee, version) }
}

// A report checks the section, and no revision after it, up to this version, affected that section.
spec fn checks(events: [Event], paper: Paper, referee: Name, section: Name, version: Int) -> Bool {
  any event in events {
    event is :report(report)
      and report.referee == referee
      and report.checked.has(section)
      and report.version <= version
      and not paper.changes.has_between_spec(section, report.version, version)
  }
}

spec fn raises(events: [Event], objection: Objection) -> Bool {
  any event in events {
    event is :report(report) and report.objections.has(objection)
  }
}

// An event resolves the objection, and no revision has made that out of date.
spec fn resolves(events: [Event], paper: Paper, objection: Objection) -> Bool {
  any event in events {
    event is :resolve(resolution)
      and resolution.objection == objection.id
      and holds(paper.changes, objection, resolution.version, paper.versions.size)
  }
}

// Every objection that an event raises is still there, and is resolved only if an event says so.
spec fn keeps_objections(paper: Paper?, events: [Event]) -> Bool {
  every objection: Objection {
    if raises(events, objection) {
      paper is some(kept)
        and kept.objections.get(objection.id) is some(raised)
        and raised.objection == objection
        and if raised.is_resolved { resolves(events, kept, objection) }
    }
  }
}

// A referee has a report on a version exactly if an event gives it, or renews one for it.
spec fn credits_reports(paper: Paper, events: [Event]) -> Bool {
  every referee: Name, version: Int {
    paper.has_report(referee, version) == reports_on(events, referee, version)
  }
}

// Each major objection that was ever raised has been resolved. And each required section was
// checked by a referee who reported on the last version, or renewed a report for it. None of that
// was done on a version before one that affected the section.
spec fn earns_acceptance(rules: Rules, paper: Paper, events: [Event]) -> Bool {
  (every objection: Objection {
    if objection.severity is :major and raises(events, objection) {
      resolves(events, paper, objection)
    }
  })
    and every section in paper.current().sections {
      if rules.required_kinds.has(section.kind) {
        any referee, _ in paper.current().reports {
          checks(events, paper, referee, section.name, paper.versions.size)
            and reports_on(events, referee, paper.versions.size)
        }
      }
    }
}

proof fn follows_its_events(rules: Rules, lines: [[u8]], day: Date, id: Name, paper: Paper) {
  require is_valid(rules, lines, day), identical(paper_from(rules, lines, day, id), paper)
  require paper.rules == rules

  claim follows_spec(rules, paper, events_of(lines, day, id))

  objections_are_kept(rules, lines, day, id)
  reports_are_from_lines(rules, lines, day, id)
  checks_are_from_lines(rules, lines, day, id)
  prove every section in paper.current().sections {
    every referee, checked in paper.current().reports {
      if checked.has(section.name) {
        paper.has_checked(referee, paper.versions.size, section.name)
          and paper.has_report(referee, paper.versions.size)
      }
    }
  }
}

proof fn is_closed_by_a_line(rules: Rules, lines: [[u8]], day: Date, id: Name) {
  require is_valid(rules, lines, day)

  claim (paper_from(rules, lines, day, id) is some(paper) and paper.is_closed())
    == closes(events_of(lines, day, id))

  if lines.size > 0 { is_closed_by_a_line(rules, lines[..lines.size - 1], day, id) }
}

proof fn late_reports_are_kept(rules: Rules, lines: [[u8]], day: Date, id: Name) {
  require is_valid(rules, lines, day)

  claim if paper_from(rules, lines, day, id) is some(paper) {
    paper.late_reports == late_reports_of(lines, day, id)
  } else {
    late_reports_of(lines, day, id).is_empty()
  }

  if lines.size > 0 {
    is_closed_by_a_line(rules, lines[..lines.size - 1], day, id)
    late_reports_are_kept(rules, lines[..lines.size - 1], day, id)
  }
}

proof fn note_is_latest(rules: Rules, lines: [[u8]], day: Date, id: Name) {
  require is_valid(rules, lines, day)

  claim paper_from(rules, lines, day, id)?.note == note_of(lines, day, id)

  if lines.size > 0 { note_is_latest(rules, lines[..lines.size - 1], day, id) }
}

proof fn objections_are_kept(rules: Rules, lines: [[u8]], day: Date, id: Name) {
  require is_valid(rules, lines, day)

  claim keeps_objections(paper_from(rules, lines, day, id), events_of(lines, day, id))

  if lines.size > 0 {
    is_closed_by_a_line(rules, lines[..lines.size - 1], day, id)
    objections_are_kept(rules, lines[..lines.size - 1], day, id)
  }
}

proof fn reports_are_from_lines(rules: Rules, lines: [[u8]], day: Date, id: Name) {
  require is_valid(rules, lines, day)

  spec found = paper_from(rules, lines, day, id)
  spec events = events_of(lines, day, id)

  claim every referee: Name, version: Int {
    (found is some(paper) and paper.has_report(referee, version))
      == reports_on(events, referee, version)
  }

  if lines.size > 0 {
    is_closed_by_a_line(rules, lines[..lines.size - 1], day, id)
    reports_are_from_lines(rules, lines[..lines.size - 1], day, id)
  }
}

spec fn has_fresh_checks(paper: Paper, events: [Event]) -> Bool {
  every referee: Name, version: Int, section: Name {
    if paper.has_checked(referee, version, section) {
      checks(events, paper, referee, section, version)
    }
  }
}

proof fn checks_are_from_lines(rules: Rules, lines: [[u8]], day: Date, id: Name) {
  require is_valid(rules, lines, day)

  claim if paper_from(rules, lines, day, id) is some(paper) {
    has_fresh_checks(paper, events_of(lines, day, id))
  }

  line = lines.last() else return
  earlier = lines[..lines.size - 1]
  is_closed_by_a_line(rules, earlier, day, id)
  checks_are_from_lines(rules, earlier, day, id)
  if entry_in(line) is some(entry)
      and entry.paper == id
      and entry.date <= day
      and paper_from(rules, earlier, day, id) is some(before)
      and not before.is_closed()
      and paper_from(rules, lines, day, id) is some(after) {
    checks_stay_fresh(
      rules,
      before,
      entry.date,
      entry.event.value,
      after,
      events_of(earlier, day, id),
    )
  }
}

proof fn checks_stay_fresh(
  rules: Rules,
  before: Paper,
  date: Date,
  event: Event,
  after: Paper,
  events: [Event],
) {
  require identical(next_paper(rules, before, date, event), after), not before.is_closed()
  require has_fresh_checks(before, events)

  claim has_fresh_checks(after, events + [event])

  prove every section: Name, from: Int, to: Int {
    if to <= before.versions.size {
      after.changes.has_between_spec(section, from, to)
        == before.changes.has_between_spec(section, from, to)
    }
  }

  prove every referee: Name, version: Int, section: Name {
    if before.has_checked(referee, version, section) {
      checks(events + [event], after, referee, section, version)
    }
  }

  prove every referee: Name, version: Int, section: Name {
    if after.has_checked(referee, version, section)
        and not before.has_checked(referee, version, section)
        and event is :renew(renewal) {
      before.has_checked(referee, renewal.from_version, section)
        and checks(events + [event], after, referee, section, renewal.from_version)
        and not after.changes.has_between_spec(section, renewal.from_version, version)
        and checks(events + [event], after, referee, section, version)
    }
  }
}

proof fn valid_prefix(rules: Rules, lines: [[u8]], day: Date, count: Int) {
  require 0 <= count <= lines.size, is_valid(rules, lines, day)

  claim is_valid(rules, lines[..count], day)
}

// Leaving out a paper's later events refuses none of its earlier ones, and changes nothing if it
// has no later ones.
proof fn earlier_day(rules: Rules, lines: [[u8]], day: Date) {
  require is_valid(rules, lines, last_day)

  claim is_valid(rules, lines, day)
  claim every id: Name {
    whole = paper_from(rules, lines, last_day, id)
    (whole is some(paper) and paper.latest_date > day)
      or identical(paper_from(rules, lines, day, id), whole)
  }

  if lines.size > 0 { earlier_day(rules, lines[..lines.size - 1], day) }
}
