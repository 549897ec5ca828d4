// Compares the library with a slow model, which keeps only a list of what happened and searches it
// for each answer. The model follows SPEC.md, README.md and NOTES.md, and calls no rule of the
// library's.
import time
import ./changes { Change }
import ./deadline { Urgency }
import ./events {
  Decision, Event, Name, NoteText, Objection, Party, Revision, Section, Severity, Submission,
}
import ./paper { LateReport, Note, Paper }
import ./rules { Rules, SectionKind }
import ./samples { day }
import ./standing { Debt, Standing, Task }
import ./summary { Point, Status, Summary }

// With so few of each, steps often meet.
type Person = ann | bo | cy
type Id = gap | typo
type Age = Int where 0 <= it <= 2  // How many versions before the current one.
type Proofs = both | lemma | theorem
type Part = intro | lemma | theorem

// Every version has an introduction, and one or both of the others.
data Kinds { intro: SectionKind, lemma: SectionKind, theorem: SectionKind }

const usual_kinds = Kinds { intro: :exposition, lemma: :proof, theorem: :proof }
const all_proofs = Kinds { ..usual_kinds, intro: :proof }

fn Kinds.sections(self, proofs: Proofs) -> List<Section> {
  all = [
    Section { name: "intro", kind: @intro },
    Section { name: "lemma", kind: @lemma },
    Section { name: "theorem", kind: @theorem },
  ]
  all.filter(section => section.name == "intro" or proofs.names().has(section.name))
}

type Step =
  | invite(Person)
  | agree(Person)
  | decline(Person)
  | release(Person)
  | report(Person, Age, Proofs)
  | check_intro(Person, Age)
  | object(Person, Age, Id, Severity)
  | renew(Person, Age, Age)
  | resolve(Person, Age, Id)
  | revise(Proofs)
  | change_kinds(Proofs, Kinds)   // A revision, whose sections may have other kinds than before.
  | rewrite(List<Part>)           // A revision with the same sections, and a `changed`.
  | reshape(Proofs, Kinds?)       // One that lists no change, but may add, drop or recast sections.
  | toggle_use(Part, Part, Bool)  // One that adds or removes a use, with `changed` or without.
  | revise_again                  // The previous revision, with its lists reversed and repeated.
  | remind(Person?)
  | reply(Person?)
  | extend(Person?, u8)
  | decide(Decision)
  | explain(Decision, Person?)  // A decision with a note, which may name someone.
  | wait(u8)

fn Proofs.names(self) -> List<Name> {
  match self {
    :both => ["lemma", "theorem"]
    :lemma => ["lemma"]
    :theorem => ["theorem"]
  }
}

fn party_of(person: Person?) -> Party {
  if person is some(referee) { :referee(referee.name) } else { :authors }
}

// A section that stays keeps its uses of those that stay.
fn reshaped(before: [Section], sections: [Section]) -> List<Section> {
  sections.map(section => {
    was = before.first_where(each => each.name == section.name) else return section
    Section { ..section, uses: was.uses.filter(name => sections.any(each => each.name == name)) }
  })
}

// Every section that then has this use lists it twice, and first, which mustn't matter.
fn toggled(sections: [Section], user: Name, used: Name) -> List<Section> {
  sections.map(section => {
    others = section.uses.filter(name => name != used)
    has_use = section.uses.has(used) != (section.name == user)
    Section { ..section, uses: if has_use { [used] + others + [used] } else { others } }
  })
}

fn Step.event(self, kinds: Kinds, log: [Past], today: Int) -> Event? {
  version = version_count(log)
  sections = current_sections(log)
  match self {
    :invite(who) => samples.invite(who.name)
    :agree(who) => samples.agree(who.name)
    :decline(who) => samples.decline(who.name)
    :release(who) => samples.release(who.name)
    :report(who, age, proofs) => samples.report(who.name, version - age, proofs.names())
    :check_intro(who, age) => samples.report(who.name, version - age, ["intro"])
    :object(who, age, id, severity) => samples.object(who.name, version - age, id.name, severity)
    :renew(who, from, to) => samples.renew(who.name, version - from, version - to)
    :resolve(who, age, id) => samples.resolve(who.name, id.name, version - age)
    :revise(proofs) => :revise(Revision { sections: kinds.sections(proofs) })
    :change_kinds(proofs, changed) => :revise(Revision { sections: changed.sections(proofs) })
    :rewrite(parts) => :revise(Revision { sections, changed: parts.map(part => Name(part.name)) })
    :reshape(proofs, recast) => :revise(Revision {
      sections: reshaped(sections, (recast else kinds).sections(proofs)),
      changed: [],
    })
    :toggle_use(user, used, has_changed) => :revise(Revision {
      sections: toggled(sections, user.name, used.name),
      changed: if has_changed { [] } else { none },
    })
    :revise_again => :revise(Revision {
      sections: sections.map(each => Section { ..each, uses: each.uses.reversed() + each.uses }),
      changed: versions(log)[version - 1].changed.map(listed => listed.reversed() + listed),
    })
    :remind(who) => samples.remind(party_of(who))
    :reply(who) => samples.reply(party_of(who))
    :extend(who, days) => samples.extend(party_of(who), today + Int(days) - 5)
    :decide(decision) => samples.decide(decision)
    :explain(decision, who) => samples.decide(
      decision,
      NoteText("point {log.size}: ask {who?.name else "anybody"} about it"),
    )
    :wait(_) => none
  }
}

data Past { day: Int, event: Event }

data Draft { day: Int, sections: List<Section>, changed: List<Name>? = none }

fn versions(log: [Past]) -> List<Draft> {
  log.filter_map(past => match past.event {
    :submit(submission) => Draft { day: past.day, sections: submission.sections }
    :revise(revision) => Draft {
      day: past.day,
      sections: revision.sections,
      changed: revision.changed,
    }
    else => none
  })
}

fn version_count(log: [Past]) -> Int { log.count(past => past.event is :submit(_) | :revise(_)) }

fn has_section(log: [Past], version: Int, name: Name) -> Bool {
  kind_of(log, version, name) is not none
}

fn kind_of(log: [Past], version: Int, name: Name) -> SectionKind? {
  draft = try versions(log).get(version - 1)
  draft.section(name)?.kind
}

fn Draft.section(self, name: Name) -> Section? { @sections.first_where(each => each.name == name) }

fn is_changed(drafts: [Draft], version: Int, name: Name) -> Bool {
  listed = drafts[version - 1].changed else return false
  now = drafts[version - 1].section(name) else return false
  was = drafts[version - 2].section(name) else return true
  listed.has(name)
    or now.kind != was.kind
    or now.uses.any(used => not was.uses.has(used))
    or was.uses.any(used => not now.uses.has(used))
}

// With three sections, no chain of uses needs more than two links.
fn is_affected(drafts: [Draft], version: Int, name: Name, links: Int = 2) -> Bool {
  section = drafts[version - 1].section(name) else return false
  is_changed(drafts, version, name)
    or (links > 0 and section.uses.any(used => is_affected(drafts, version, used, links - 1)))
}

fn is_affected_after(drafts: [Draft], version: Int, name: Name) -> Bool {
  for later in version + 1..=drafts.size {
    if is_affected(drafts, later, name) { return true }
  }

  false
}

fn latest_change(log: [Past], name: Name) -> Change? {
  drafts = versions(log)
  for version in reverse 1..=drafts.size {
    if is_changed(drafts, version, name) { return Change { version, impact: :changed } }
    if is_affected(drafts, version, name) { return Change { version, impact: :rests_on_change } }
  }

  none
}

fn has_report(log: [Past], who: Name, version: Int) -> Bool {
  log.any(past => match past.event {
    :report(report) => report.referee == who and report.version == version
    :renew(renewal) => renewal.referee == who and renewal.to_version == version
    else => false
  })
}

fn has_checked(log: [Past], who: Name, version: Int, name: Name) -> Bool {
  for at, past in log {
    if past.event is :report(report) and report.referee == who and report.version == version {
      if report.checked.has(name) { return true }
    }

    if past.event is :renew(renewal) and renewal.referee == who and renewal.to_version == version {
      was_checked = has_checked(log[..at], who, renewal.from_version, name)
      is_alike = kind_of(log, version, name) == kind_of(log, renewal.from_version, name)
      is_stale = is_affected_after(versions(log)[..version], renewal.from_version, name)
      if was_checked and is_alike and not is_stale { return true }
    }
  }

  false
}

fn to_read_again(rules: Rules, log: [Past], who: Name) -> List<Name> {
  var names = List<Name>()
  for section in current_sections(log) {
    change = latest_change(log, section.name) else continue
    var was_read = false, is_read = false
    for version in 1..=version_count(log) {
      if has_checked(log, who, version, section.name) {
        if version < change.version { was_read = true } else { is_read = true }
      }
    }

    if rules.required_kinds.has(section.kind) and was_read and not is_read {
      names.push(section.name)
    }
  }

  names
}

data Complaint { id: Name, who: Name, version: Int, severity: Severity }

fn complaints(log: [Past]) -> List<Complaint> {
  log.filter_map(past => {
    :report(report) = past.event else return none
    Objection { id, severity, .. } = try report.objections.first()
    Complaint { id, who: report.referee, version: report.version, severity }
  })
}

fn unresolved(log: [Past]) -> List<Complaint> {
  complaints(log).filter(
    each => not resolved_on(log, each).any(
      version => each.severity is :minor or not is_affected_after(versions(log), version, "lemma")
    )
  )
}

// The version that each of its resolutions names.
fn resolved_on(log: [Past], complaint: Complaint) -> List<Int> {
  log.filter_map(past => {
    :resolve(done) = past.event else return none
    if done.objection == complaint.id { done.version } else { none }
  })
}

fn reopened_by(log: [Past], complaint: Complaint) -> Int? {
  if resolved_on(log, complaint).is_empty() { none } else { latest_change(log, "lemma")?.version }
}

fn outcome(log: [Past]) -> Status? {
  if log.any(past => past.event is :decide(ruling) and ruling.decision is :accept) {
    return :accepted
  }

  if log.any(past => past.event is :decide(ruling) and ruling.decision is :reject) {
    return :rejected
  }

  if log.any(past => past.event is :withdraw) { :withdrawn } else { none }
}

fn is_over(log: [Past]) -> Bool { outcome(log) is not none }

fn is_leaving(event: Event, who: Name) -> Bool {
  event == samples.decline(who) or event == samples.release(who)
}

fn is_serving(log: [Past], who: Name) -> Bool {
  latest = log.last_where(past => past.event == samples.invite(who) or is_leaving(past.event, who))
  latest is some(past) and past.event is :invite(_)
}

fn was_invited(log: [Past], who: Name) -> Bool {
  log.any(past => past.event == samples.invite(who))
}

data Owed { due: Int, is_answer: Bool = false, reminders: Set<Int> = Set(), heard: Int? = none }

fn owed(rules: Rules, log: [Past], party: Party) -> Owed? {
  past = try log.last()
  earlier = log[..log.size - 1]
  was = owed(rules, earlier, party)
  heard = was.map(debt => Owed { ..debt, reminders: Set(), heard: past.day })
  if is_over(log) { return none }
  if past.event == samples.reply(party) { return heard }
  if past.event == samples.remind(party) and was is some(debt) and past.day > debt.due {
    return Owed { ..debt, reminders: debt.reminders.union(Set.of([past.day])) }
  }

  if past.event is :extend(extension) and extension.party == party {
    return Owed { due: time.days_between(day(0), extension.until), is_answer: (try was).is_answer }
  }

  :referee(who) = party else {
    return match past.event {
      :decide(_) => Owed { due: past.day + rules.revision_days }
      :revise(_) => none
      else => was
    }
  }

  if not is_serving(log, who) { return none }
  usual = past.day + rules.report_days
  report_due = Owed { due: if was is some(debt) { max(debt.due, usual) } else { usual } }
  current = version_count(log)
  if past.event == samples.invite(who) {
    return Owed { due: past.day + rules.invitation_days, is_answer: true }
  }

  if past.event == samples.agree(who) and was is some(debt) and debt.is_answer { return report_due }
  if past.event is :revise(_) and was is none { return report_due }
  if past.event is :resolve(done) and done.referee == who { return heard }
  if has_report([past], who, current)
      and (past.event is :report(_) or to_read_again(rules, log, who).is_empty()) {
    return none
  }

  for version in 1..=current {
    if has_report([past], who, version) {
      return if (try was).is_answer { report_due } else { heard }
    }
  }

  was
}

fn Owed.urgency(self, rules: Rules, today: Int) -> Urgency {
  if today <= @due { return :on_time }
  days = rules.reminder_days
  if @reminders.count(sent => sent + days < today) >= rules.reminders_to_escalate {
    return :escalated
  }

  is_recent = @reminders.any(sent => today <= sent + days)
    or (@heard is some(on) and @due < on and today <= on + days)
  if is_recent { :late } else { :needs_reminder }
}

// Who has a report on the current version.
fn reporters(log: [Past]) -> List<Name> {
  Person.all.map(who => Name(who.name)).filter(who => has_report(log, who, version_count(log)))
}

fn checkers(log: [Past], section: Name) -> List<Name> {
  reporters(log).filter(who => has_checked(log, who, version_count(log), section))
}

fn current_sections(log: [Past]) -> List<Section> { versions(log)[version_count(log) - 1].sections }

fn is_fully_checked(rules: Rules, log: [Past]) -> Bool {
  current_sections(log).all(
    section => not rules.required_kinds.has(section.kind) or checkers(log, section.name).size > 0
  )
}

fn is_open(rules: Rules, log: [Past], decision: Decision) -> Bool {
  reports = reporters(log).size
  is_revising = owed(rules, log, :authors) is not none
  not is_over(log) and match decision {
    :reject => reports >= rules.reports_to_reject
    :revise => not is_revising and reports >= rules.reports_to_revise
    :accept => not is_revising
      and reports >= rules.reports_to_accept
      and unresolved(log).all(each => each.severity is :minor)
      and is_fully_checked(rules, log)
  }
}

fn is_allowed_late(log: [Past], event: Event) -> Bool {
  match event {
    :report(report) => was_invited(log, report.referee)
    :renew(renewal) => was_invited(log, renewal.referee)
    :resolve(done) => was_invited(log, done.referee)
    :agree(who) | :decline(who) | :release(who) => was_invited(log, who.referee)
    :reply(contact) => contact.party is not :referee(who) or was_invited(log, who)
    else => false
  }
}

fn is_well_formed(log: [Past], revision: Revision) -> Bool {
  names = revision.sections.map(section => section.name)
  all_sections = revision.sections + versions(log).flat_map(draft => draft.sections)
  needs_changed = versions(log).any(draft => draft.changed is not none)
    or all_sections.any(section => section.uses.size > 0)
  revision.sections.all(
    section => section.uses.all(used => names.has(used) and used != section.name)
  )
    and if revision.changed is some(listed) {
      listed.all(name => names.has(name))
    } else {
      not needs_changed
    }
}

fn is_repeat(log: [Past], revision: Revision, today: Int) -> Bool {
  was = versions(log)[1..].last() else return false
  was.day == today
    and was.sections.map(with_canonical_uses) == revision.sections.map(with_canonical_uses)
    and was.changed.map(names => distinct_sorted(names))
      == revision.changed.map(names => distinct_sorted(names))
}

// The order and the repeats in `uses` make no difference to a section.
fn with_canonical_uses(section: Section) -> Section {
  Section { ..section, uses: distinct_sorted(section.uses) }
}

fn distinct_sorted(names: [Name]) -> List<Name> {
  var sorted = names.sorted()
  sorted.dedup()
  sorted
}

fn latest_note(log: [Past]) -> Note? {
  for past in reverse log {
    if past.event is :decide(ruling) { return Note { date: day(past.day), text: try ruling.note } }
  }

  none
}

fn mentions(note: NoteText?, who: Name) -> Bool { note is some(text) and text.words().has(who) }

fn is_allowed(rules: Rules, log: [Past], event: Event, today: Int) -> Bool {
  if is_over(log) { return is_allowed_late(log, event) }
  match event {
    :submit(_) => false
    :revise(revision) => is_well_formed(log, revision) and not is_repeat(log, revision, today)
    :withdraw => true
    :invite(who) => owed(rules, log, :referee(who.referee)) is none
      and not mentions(latest_note(log)?.text, who.referee)
    :agree(who) | :decline(who) | :release(who) => was_invited(log, who.referee)
    :report(report) => was_invited(log, report.referee)
      and report.checked.all(name => has_section(log, report.version, name))
      and report.objections.all(
        objection => has_section(log, report.version, "lemma")
          and complaints(log).all(each => each.id != objection.id)
      )
    :renew(renewal) => was_invited(log, renewal.referee)
      and has_report(log, renewal.referee, renewal.from_version)
      and renewal.from_version < renewal.to_version
    :resolve(done) => unresolved(log).any(
      each => each.id == done.objection
        and each.version <= done.version
        and (each.who == done.referee
          or (not is_serving(log, each.who)
            and is_serving(log, done.referee)
            and has_report(log, done.referee, done.version)))
    )
    :remind(contact) => owed(rules, log, contact.party) is not none
    :reply(contact) => contact.party is not :referee(who) or was_invited(log, who)
    :extend(extension) => owed(rules, log, extension.party) is some(debt)
      and extension.until >= day(max(debt.due + 1, today))
    :decide(ruling) => is_open(rules, log, ruling.decision)
      and not Person.all.any(who => was_invited(log, who.name) and mentions(ruling.note, who.name))
  }
}

fn everyone() -> List<Party> { [Party.authors] + Person.all.map(who => party_of(who)) }

fn what_is_owed(log: [Past], party: Party, debt: Owed) -> Debt {
  :referee(who) = party else return :revision
  if debt.is_answer { return :answer }
  if reporters(log).has(who) { return :report }
  for version in 1..version_count(log) {
    if has_report(log, who, version) { return :report_or_renewal }
  }

  :report
}

fn tasks(rules: Rules, log: [Past], today: Int) -> Set<Task> {
  var due = Set<Task>()
  for party in everyone() {
    urgency = owed(rules, log, party).map(debt => debt.urgency(rules, today))
    if urgency is some(:needs_reminder) { _ = due.add(:remind(party)) }
    if urgency is some(:escalated) { _ = due.add(:escalate(party)) }
  }

  owing = everyone().filter(party => owed(rules, log, party) is not none)
  if is_over(log) or owing.has(:authors) { return due }
  missing = rules.reports_to_accept
    - Person.all.count(who => reporters(log).has(who.name) or owing.has(party_of(who)))
  are_reports_in = missing <= 0 and owing.is_empty()
  if missing > 0 { _ = due.add(:invite_referees(missing)) }
  if are_reports_in and not is_fully_checked(rules, log) { _ = due.add(:find_checker) }
  if are_reports_in or is_open(rules, log, :accept) { _ = due.add(:decide) }
  due
}

fn status(rules: Rules, log: [Past]) -> Status {
  if outcome(log) is some(ending) { return ending }
  if owed(rules, log, :authors) is some(debt) { return :revision_due(day(debt.due)) }
  is_out = everyone().any(party => owed(rules, log, party) is not none)
  if is_out { :with_referees } else { :with_editor }
}

// Every objection here is to the lemma, which comes second in any version that has it.
fn points_sent(log: [Past]) -> List<Point> {
  decided_at = log.find_last_where(past => past.event is :decide(_)) else return []
  var points = List<Point>()
  for version in 1..=version_count(log) {
    for severity in [Severity.major, :minor] {
      points += unresolved(log[..decided_at])
        .filter(each => each.version == version and each.severity == severity)
        .map(_ => Point { version, section: 2, severity })
    }
  }

  points
}

fn expect_agreement(paper: Paper, rules: Rules, log: [Past], today: Int) {
  standing = Standing.of(paper, day(today))
  for each in standing.decisions { expect each.is_open == is_open(rules, log, each.decision) }
  expect standing.objections.map(raised => (raised.objection.id, raised.reopened_by))
    == unresolved(log).map(each => (each.id, reopened_by(log, each)))
  expect standing.sections.map(each => (each.name, each.kind))
    == current_sections(log).map(each => (each.name, each.kind))
  for section in standing.sections {
    expect section.is_required == rules.required_kinds.has(section.kind)
    expect section.checked_by.sorted() == checkers(log, section.name)
    expect section.latest_change == latest_change(log, section.name)
  }

  for party in everyone() {
    wait = standing.waiting_on.first_where(each => each.party == party)
    expect wait.map(each => (each.due, each.owes, each.urgency)) == owed(rules, log, party)
      .map(debt => (day(debt.due), what_is_owed(log, party, debt), debt.urgency(rules, today)))
    expect wait?.unanswered_reminders == owed(rules, log, party).map(debt => debt.reminders.size)
    if wait is some(found) {
      expect found.to_read_again
        == if party is :referee(who) { to_read_again(rules, log, who) } else { [] }
    }
  }

  expect Set.of(standing.editor_tasks) == tasks(rules, log, today)
  drafts = versions(log)
  expect Summary.of(paper) == Summary {
    version: drafts.size,
    received: day(drafts[drafts.size - 1].day),
    status: status(rules, log),
    objections: points_sent(log),
    note: latest_note(log),
  }
}

// A line that's recorded twice is refused, or changes nothing but the list of late reports.
fn expect_harmless_twice(paper: Paper, event: Event, today: Int) {
  var doubled = copy paper
  doubled.record(day(today), event) catch _ { return }
  expect Summary.of(doubled) == Summary.of(paper)
  expect Standing { ..Standing.of(doubled, day(today)), late_reports: paper.late_reports }
    == Standing.of(paper, day(today))
}

fn compare(rules: Rules, kinds: Kinds, steps: [Step]) {
  submission = Submission { ..samples.submission(), sections: kinds.sections(:both) }
  var paper = Paper(rules, day(0), submission), today = 0
  var log: List<Past> = [Past { day: 0, event: :submit(submission) }]
  var late_reports = List<LateReport>()
  for step in steps {
    if step is :wait(days) { today += days }
    if step.event(kinds, log, today) is some(event) {
      var is_taken = true
      paper.record(day(today), event) catch _ { is_taken = false }
      expect is_taken == is_allowed(rules, log, event, today)
      if is_taken { expect_harmless_twice(paper, event, today) }
      if is_taken and is_over(log) and event is :report(report) {
        late_reports.push(LateReport { received: day(today), report })
      }

      // Late mail stays out of the log, so every other answer has to stay as it was.
      if is_taken and not is_over(log) { log.push(Past { day: today, event }) }
    }

    expect_agreement(paper, rules, log, today)
    expect Standing.of(paper, day(today)).late_reports == late_reports
  }

  // As a step, a withdrawal would cut most histories short.
  if not is_over(log) {
    paper.record(day(today), :withdraw)
    expect_agreement(paper, rules, log + [Past { day: today, event: :withdraw }], today)
  }
}

// Random steps seldom get far alone, so they follow one of these openings.
type Opening =
  | fresh
  | invited
  | sound
  | contested
  | revised
  | neglected
  | repeated
  | crossed
  | complete
  | nearly_due
  | extended
  | deserted
  | recast
  | chained
  | circular
  | rewritten
  | satisfied
  | outdated
  | explained
  | accepted
  | rejected

fn Opening.steps(self) -> List<Step> {
  invited: List<Step> = [:invite(:ann), :invite(:bo), :invite(:cy)]
  sound = invited + [:report(:ann, 0, :lemma), :report(:bo, 0, :theorem)]
  contested = sound + [:object(:ann, 0, :gap, :major)]
  reminded = invited + [:decide(:revise), :wait(70), :remind(none), :remind(:cy)]
  chained: List<Step> = [:toggle_use(:theorem, :intro, true), :toggle_use(:intro, :lemma, true)]
  match self {
    :fresh => []
    :invited => invited
    :sound => sound
    :complete => sound + [:report(:cy, 0, :both), :check_intro(:cy, 0)]
    :contested => contested
    :revised => contested + [:revise(:both), :renew(:bo, 1, 0)]
    :crossed => sound + [:agree(:cy), :revise(:both), :wait(100), :remind(:cy), :remind(:ann)]
    :deserted => sound + [:release(:ann), :decline(:cy), :revise(:both)]
    :accepted => sound + [:object(:bo, 0, :typo, :minor), :decide(:accept)]
    :rejected => [:invite(:ann), :invite(:bo), :object(:ann, 0, :gap, :major), :decide(:reject)]
    :recast => sound + [:check_intro(:ann, 0), :change_kinds(:both, all_proofs), :renew(:ann, 1, 0)]
    :chained => chained + contested
    :circular => chained + [:toggle_use(:lemma, :theorem, true)] + sound
    :rewritten => chained + sound + [:rewrite([:lemma]), :rewrite([]), :renew(:bo, 2, 0)]
    :satisfied => chained
      + contested
      + [:object(:bo, 0, :typo, :minor), :resolve(:bo, 0, :typo), :resolve(:ann, 0, :gap)]
    :outdated =>
      contested + [:rewrite([:lemma]), :wait(100), :remind(:ann), :resolve(:ann, 1, :gap)]
    :explained => [:invite(:ann), :explain(:revise, :cy), :wait(9), :revise(:both)]
    :nearly_due => invited + [:wait(12), :reply(:ann), :remind(:bo), :wait(3)]
    :extended => invited
      + [:extend(:ann, 200), :extend(:bo, 30), :extend(:cy, 200), :agree(:ann), :revise(:both)]
    :neglected => reminded + [:wait(1), :remind(:cy)]
    :repeated => reminded + [:remind(none), :remind(:cy)]
  }
}

// The model searches its whole log again for each answer, so one generated history with hundreds of
// revisions can take over a minute. Both tests' time limits leave room for that on a slower
// machine.
test "a paper agrees with the model after every step" (opening: Opening, steps: List<Step>) {
  set_time_limit(480s)
  compare(samples.rules(), usual_kinds, opening.steps() + steps)
}

// Rules that three referees can meet, with deadlines that a few steps can pass.
type Few = Int where 1 <= it <= 3
type Span = Int where 1 <= it <= 120

data Policy {
  required_kinds: List<SectionKind>,
  reports: [Few; 3],
  days: [Span; 4],
  reminders_to_escalate: Few,
}

fn Policy.rules(self) -> Rules {
  [accept, revise, reject] = @reports
  [invitation_days, report_days, revision_days, reminder_days] = @days
  Rules {
    required_kinds: @required_kinds,
    reports_to_accept: accept,
    reports_to_revise: min(revise - 1, accept),
    reports_to_reject: min(reject - 1, accept),
    invitation_days,
    report_days,
    revision_days,
    reminder_days,
    reminders_to_escalate: @reminders_to_escalate,
  }
}

test "it agrees under any rules" (
  policy: Policy,
  kinds: Kinds,
  opening: Opening,
  steps: List<Step>,
) {
  set_time_limit(480s)
  compare(policy.rules(), kinds, opening.steps() + steps)
}
