// The editor's decisions: when each is open, what it does, and its note to the authors.
part of paper

// Everything that stands in the way of a decision. If there's nothing, the decision is open.
pub fn Paper.blockers(self, decision: Decision) -> List<Blocker> {
  claim result.is_empty() == @is_open(decision)

  // The sections and objections that it names are exactly those that stand in the way.
  spec is_acceptance = decision is :accept and not @is_closed()

  claim every name: Name {
    result.has(:unchecked_section(name)) == (is_acceptance and @needs_check(name))
  }

  claim every id: Name {
    result.has(:major_objection(id))
      == (is_acceptance
        and @objections.get(id) is some(raised)
        and raised.objection.severity is :major
        and not raised.is_resolved)
  }

  if @is_closed() { return [:closed] }
  var blockers = List<Blocker>()
  if @stage is :revising(_) and decision is not :reject { blockers.push(:awaiting_revision) }
  count = ReportCount { received: @current().reports.size, needed: reports_for(@rules, decision) }
  if count.received < count.needed { blockers.push(:too_few_reports(count)) }
  if decision is :accept {
    blockers += @unchecked_sections().map(section => Blocker.unchecked_section(section.name))
    for id, raised in @objections {
      if raised.objection.severity is :major and not raised.is_resolved {
        blockers.push(:major_objection(id))
      }
    }
  }

  blockers
}

// The required sections of the current version that nobody has checked.
pub fn Paper.unchecked_sections(self) -> List<Section> {
  @current().sections.filter(
    section => @rules.required_kinds.has(section.kind)
      and not @current().reports.any((_, checked) => checked.has(section.name))
  )
}

fn reports_for(rules: Rules, decision: Decision) -> Int {
  match decision {
    :accept => rules.reports_to_accept
    :revise => rules.reports_to_revise
    :reject => rules.reports_to_reject
  }
}

pub spec fn Paper.is_open(self, decision: Decision) -> Bool {
  version = @versions[@versions.size - 1]
  match decision {
    :accept => @stage is :under_review and is_sound(@rules, version, @objections)
    :revise => @stage is :under_review and version.reports.size >= @rules.reports_to_revise
    :reject =>
      @stage is :under_review | :revising(_) and version.reports.size >= @rules.reports_to_reject
  }
}

spec fn is_sound(rules: Rules, version: Version, objections: Map<Name, Raised>) -> Bool {
  version.reports.size >= rules.reports_to_accept
    and (every _, raised in objections {
      raised.is_resolved or raised.objection.severity is :minor
    })
    and every section in version.sections {
      if rules.required_kinds.has(section.kind) {
        any _, checked in version.reports { checked.has(section.name) }
      }
    }
}

spec fn Paper.needs_check(self, name: Name) -> Bool {
  version = @versions[@versions.size - 1]
  (any section in version.sections {
    section.name == name and @rules.required_kinds.has(section.kind)
  }) and every _, checked in version.reports { not checked.has(name) }
}

// ---- Deciding

fn Paper.decide(edit self, date: Date, ruling: Ruling) {
  claim if fails { identical(self, old self) }

  blockers = @blockers(ruling.decision)
  if not blockers.is_empty() { fail Refusal.blocked(blockers) }
  if ruling.note is some(text) { @check_note(text) }
  @stage = match ruling.decision {
    :accept => :accepted
    :revise => :revising(deadline_after(date, @rules.revision_days))
    :reject => :rejected
  }

  @sent_to_authors = @unresolved_objections()
  @note = ruling.note.map(text => Note { date, text })
}

// ---- The note

// The editor's words to the authors, as they were written, and the date of their decision.
pub data Note { date: Date, text: NoteText }

fn Paper.check_note(self, text: NoteText) {
  claim fails == names_any(text, @referees)

  key = note_key(text)
  for referee, _ in @referees {
    if has_name(key, referee) { fail Refusal.named_in_note(referee) }
  }
}

spec fn names_any(note: NoteText, referees: Map<Name, Role>) -> Bool {
  any name, _ in referees { mentions(note, name) }
}

spec fn mentions(note: NoteText, name: Name) -> Bool {
  opaque

  has_name(note_key(note), name)
}

pub spec fn note_in(ruling: Ruling, date: Date) -> Note? { Note { date, text: try ruling.note } }

// ---- What `record` claims of decisions

// A decision is taken only if it's open. One that's open is refused only for its note or its date,
// so a paper that meets the rules can be accepted.
spec fn decides_when_open(before: Paper, date: Date, event: Event, is_taken: Bool) -> Bool {
  if event is :decide(ruling) {
    if is_taken {
      before.is_open(ruling.decision)
    } else {
      not before.is_open(ruling.decision)
        or (ruling.note is some(text) and names_any(text, before.referees))
        or date < before.latest_date
        or (ruling.decision is :revise and date.plus_days(before.rules.revision_days) is none)
    }
  }
}

// A paper is accepted, rejected or withdrawn only by the event that says so.
spec fn sets_stage(before: Paper, after: Paper, event: Event) -> Bool {
  (after.stage is :accepted) == is_decision(event, :accept)
    and (after.stage is :rejected) == is_decision(event, :reject)
    and (after.stage is :withdrawn) == (event is :withdraw)
    and (after.stage is :revising(_))
      == (is_decision(event, :revise)
        or (before.stage is :revising(_) and not after.is_closed() and event is not :revise(_)))
}

// The authors learn of objections only by a decision.
spec fn sends_only_by_decision(before: Paper, after: Paper, event: Event) -> Bool {
  event is :decide(_) or after.sent_to_authors == before.sent_to_authors
}

// A decision tells the authors of every objection that's unresolved.
spec fn sends_all_unresolved(after: Paper, event: Event) -> Bool {
  if event is :decide(_) {
    after.sent_to_authors == after.objections.values().filter(raised => not raised.is_resolved)
  }
}

// Each decision replaces the note with its own, or with none, and nothing else changes it.
spec fn replaces_note(
  before: Paper,
  after: Paper,
  date: Date,
  event: Event,
  is_taken: Bool,
) -> Bool {
  after.note
    == if is_taken and event is :decide(ruling) { note_in(ruling, date) } else { before.note }
}

spec fn is_decision(event: Event, decision: Decision) -> Bool {
  event is :decide(ruling) and ruling.decision == decision
}
