// Compares the library with a slow model, which keeps only a list of what happened and searches it
// for each answer. The model follows SPEC.md, README.md and samples.rules(), and calls no rule of
// the library's.
import time
import ./deadline { Urgency }
import ./events { Decision, Event, Name, Objection, Party, Severity }
import ./paper { Paper }
import ./samples { day }
import ./standing { Standing }

// With so few of each, steps often meet.
type Person = ann | bo | cy
type Id = gap | typo
type Age = Int where 0 <= it <= 2  // How many versions before the current one.
type Proofs = both | lemma | theorem

type Step =
  | invite(Person)
  | agree(Person)
  | release(Person)
  | report(Person, Age, Proofs)
  | object(Person, Age, Id, Severity)
  | renew(Person, Age, Age)
  | resolve(Person, Age, Id)
  | revise(Proofs)
  | remind(Person?)
  | reply(Person?)
  | extend(Person?, u8)
  | decide(Decision)
  | wait(u8)

fn Proofs.names(self) -> List<Name> {
  match self {
    :both => ["lemma", "theorem"]
    :lemma => ["lemma"]
    :theorem => ["theorem"]
  }
}

fn party_of(person: Person?) -> Party {
  if person is some(referee) { :referee(referee.name) } else { :authors }
}

fn Step.event(self, version: Int, today: Int) -> Event? {
  match self {
    :invite(who) => samples.invite(who.name)
    :agree(who) => samples.agree(who.name)
    :release(who) => samples.release(who.name)
    :report(who, age, proofs) => samples.report(who.name, version - age, proofs.names())
    :object(who, age, id, severity) => samples.object(who.name, version - age, id.name, severity)
    :renew(who, from, to) => samples.renew(who.name, version - from, version - to)
    :resolve(who, age, id) => samples.resolve(who.name, id.name, version - age)
    :revise(proofs) => samples.revise(proofs.names())
    :remind(who) => samples.remind(party_of(who))
    :reply(who) => samples.reply(party_of(who))
    :extend(who, days) => samples.extend(party_of(who), today + Int(days) - 5)
    :decide(decision) => samples.decide(decision)
    :wait(_) => none
  }
}

data Past { day: Int, event: Event }

fn versions(log: [Past]) -> List<List<Name>> {
  [Proofs.both.names()] + log.filter_map(past => {
    :revise(revision) = past.event else return none
    revision.sections.filter(section => section.kind is :proof).map(section => section.name)
  })
}

fn has_proof(log: [Past], version: Int, proof_name: Name) -> Bool {
  versions(log).get(version - 1) is some(names) and names.has(proof_name)
}

fn has_report(log: [Past], who: Name, version: Int) -> Bool {
  log.any(past => match past.event {
    :report(report) => report.referee == who and report.version == version
    :renew(renewal) => renewal.referee == who and renewal.to_version == version
    else => false
  })
}

fn has_checked(log: [Past], who: Name, version: Int, proof_name: Name) -> Bool {
  for at, past in log {
    if past.event is :report(report) and report.referee == who and report.version == version {
      if report.checked.has(proof_name) { return true }
    }

    if past.event is :renew(renewal) and renewal.referee == who and renewal.to_version == version {
      was_checked = has_checked(log[..at], who, renewal.from_version, proof_name)
      if was_checked and has_proof(log, version, proof_name) { return true }
    }
  }

  false
}

data Complaint { id: Name, who: Name, version: Int, severity: Severity }

fn complaints(log: [Past]) -> List<Complaint> {
  log.filter_map(past => {
    :report(report) = past.event else return none
    Objection { id, severity, .. } = try report.objections.first()
    Complaint { id, who: report.referee, version: report.version, severity }
  })
}

fn unresolved(log: [Past]) -> List<Complaint> {
  complaints(log)
    .filter(each => not log.any(past => past.event is :resolve(done) and done.objection == each.id))
}

fn is_over(log: [Past]) -> Bool {
  log.any(past => past.event is :decide(ruling) and ruling.decision is not :revise)
}

fn is_serving(log: [Past], who: Name) -> Bool {
  latest =
    log.last_where(past => past.event == samples.invite(who) or past.event == samples.release(who))
  latest is some(past) and past.event is :invite(_)
}

data Owed { due: Int, is_answer: Bool = false, reminders: List<Int> = [], heard: Int? = none }

fn owed(log: [Past], party: Party) -> Owed? {
  past = try log.last()
  earlier = log[..log.size - 1]
  was = owed(earlier, party)
  heard = was.map(debt => Owed { ..debt, reminders: [], heard: past.day })
  if is_over(log) { return none }
  if past.event == samples.reply(party) { return heard }
  if past.event == samples.remind(party) and was is some(debt) and past.day > debt.due {
    return Owed { ..debt, reminders: debt.reminders + [past.day] }
  }

  if past.event is :extend(extension) and extension.party == party {
    return Owed { due: time.days_between(day(0), extension.until), is_answer: (try was).is_answer }
  }

  :referee(who) = party else {
    return match past.event {
      :decide(_) => Owed { due: past.day + 60 }
      :revise(_) => none
      else => was
    }
  }

  report_due = Owed { due: past.day + 90 }
  current = versions(log).size
  if past.event == samples.invite(who) { return Owed { due: past.day + 14, is_answer: true } }
  if past.event == samples.agree(who) { return report_due }
  if past.event == samples.release(who) { return none }
  if past.event is :revise(_) and was is none and is_serving(log, who) { return report_due }
  if past.event is :resolve(done) and done.referee == who { return heard }
  if has_report([past], who, current) { return none }
  for version in 1..current {
    if has_report([past], who, version) {
      return if (try was).is_answer { report_due } else { heard }
    }
  }

  was
}

fn Owed.urgency(self, today: Int) -> Urgency {
  if today <= @due { return :on_time }
  if @reminders.count(sent => sent + 10 < today) >= 2 { return :escalated }
  is_recent =
    @reminders.any(sent => today <= sent + 10) or (@heard is some(on) and today <= on + 10)
  if is_recent { :late } else { :needs_reminder }
}

fn is_open(log: [Past], decision: Decision) -> Bool {
  current = versions(log).size
  if is_over(log) { return false }
  if decision is :reject { return true }
  if owed(log, :authors) is not none { return false }
  decision is :revise
    or (Person.all.count(who => has_report(log, who.name, current)) >= 2
      and unresolved(log).all(each => each.severity is :minor)
      and versions(log)[current - 1]
        .all(name => Person.all.any(who => has_checked(log, who.name, current, name))))
}

fn is_allowed(log: [Past], event: Event, today: Int) -> Bool {
  not is_over(log) and match event {
    :submit(_) => false
    :revise(_) | :withdraw => true
    :invite(who) => owed(log, :referee(who.referee)) is none
    :agree(who) => owed(log, :referee(who.referee)) is some(debt) and debt.is_answer
    :decline(who) | :release(who) => is_serving(log, who.referee)
    :report(report) => is_serving(log, report.referee)
      and report.checked.all(name => has_proof(log, report.version, name))
      and report.objections.all(
        objection => has_proof(log, report.version, "lemma")
          and complaints(log).all(each => each.id != objection.id)
      )
    :renew(renewal) => is_serving(log, renewal.referee)
      and has_report(log, renewal.referee, renewal.from_version)
      and renewal.from_version < renewal.to_version
    :resolve(done) => unresolved(log).any(
      each => each.id == done.objection
        and each.version <= done.version
        and (each.who == done.referee
          or (not is_serving(log, each.who)
            and is_serving(log, done.referee)
            and has_report(log, done.referee, done.version)))
    )
    :remind(contact) | :reply(contact) => owed(log, contact.party) is not none
    :extend(extension) =>
      owed(log, extension.party) is some(debt) and extension.until >= day(max(debt.due + 1, today))
    :decide(ruling) => is_open(log, ruling.decision)
  }
}

fn expect_agreement(paper: Paper, log: [Past], today: Int) {
  standing = Standing.of(paper, day(today))
  for each in standing.decisions { expect each.is_open == is_open(log, each.decision) }
  expect standing.objections.map(raised => raised.objection.id)
    == unresolved(log).map(each => each.id)
  for section in standing.sections {
    checkers =
      Person.all.filter(who => has_checked(log, who.name, versions(log).size, section.name))
    expect section.checked_by.sorted() == checkers.map(who => Name(who.name))
  }

  for party in [Party.authors] + Person.all.map(who => party_of(who)) {
    wait = standing.waiting_on.first_where(each => each.party == party)
    expect wait.map(each => (each.due, each.owes is :answer, each.urgency))
      == owed(log, party).map(debt => (day(debt.due), debt.is_answer, debt.urgency(today)))
  }
}

fn compare(steps: [Step]) {
  var paper = samples.paper_after([]), log = List<Past>(), today = 0
  for step in steps {
    if step is :wait(days) { today += days }
    if step.event(versions(log).size, today) is some(event) {
      var is_taken = true
      paper.record(day(today), event) catch _ { is_taken = false }
      expect is_taken == is_allowed(log, event, today)
      if is_taken { log.push(Past { day: today, event }) }
    }

    expect_agreement(paper, log, today)
  }
}

// Random steps seldom get far alone, so they follow one of these openings.
type Opening = fresh | invited | sound | contested | revised | neglected | crossed

fn Opening.steps(self) -> List<Step> {
  invited: List<Step> = [:invite(:ann), :invite(:bo), :invite(:cy)]
  sound = invited + [:report(:ann, 0, :lemma), :report(:bo, 0, :theorem)]
  contested = sound + [:object(:ann, 0, :gap, :major)]
  match self {
    :fresh => []
    :invited => invited
    :sound => sound
    :contested => contested
    :revised => contested + [:revise(:both), :renew(:bo, 1, 0)]
    :crossed => sound + [:agree(:cy), :revise(:both), :wait(100), :remind(:cy), :remind(:ann)]
    :neglected => invited + [:decide(:revise), :wait(70), :remind(none), :remind(:cy), :remind(:cy)]
  }
}

test "a paper agrees with the model after every step" (opening: Opening, steps: List<Step>) {
  compare(opening.steps() + steps)
}
