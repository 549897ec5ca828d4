// Mail that a paper takes though it makes no difference to the review: what comes after the paper
// closed, and what answers nothing.
part of paper

// The report is as it came, so it may name a version or a section that the paper doesn't have.
pub data LateReport { received: Date, report: Report }

// The review has ended, so the versions, sections and objections that mail names aren't checked.
fn Paper.take_late_mail(edit self, date: Date, event: Event) {
  party: Party = match event {
    :agree(who) | :decline(who) | :release(who) => :referee(who.referee)
    :report(report) => :referee(report.referee)
    :renew(renewal) => :referee(renewal.referee)
    :resolve(resolution) => :referee(resolution.referee)
    :reply(contact) => contact.party
    :submit(_) | :revise(_) | :invite(_) | :remind(_) | :extend(_) | :decide(_) | :withdraw =>
      fail Refusal.closed
  }

  if party is :referee(name) and not @referees.has(name) { fail Refusal.closed }
  if event is :report(report) { @late_reports.push(LateReport { received: date, report }) }
}

// False of someone who was never invited.
fn Paper.owes_nothing(self, party: Party) -> Bool {
  match party {
    :authors => @stage is not :revising(_)
    :referee(name) => @referees.get(name) is some(:reported | :left)
  }
}

// ---- What `record` claims of late mail

// A closed paper takes mail from its authors and anyone it invited, and its review stays as it was.
spec fn takes_only_mail(
  before: Paper,
  after: Paper,
  date: Date,
  event: Event,
  is_taken: Bool,
) -> Bool {
  is_taken == (before.latest_date <= date and is_mail(event, before.referees))
    and identical(after, Paper {
      ..before,
      latest_date: after.latest_date,
      late_reports: after.late_reports,
    })
}

// A closed paper keeps each report that it takes, and no other report is called late.
spec fn keeps_late_reports(
  before: Paper,
  after: Paper,
  date: Date,
  event: Event,
  is_taken: Bool,
) -> Bool {
  if is_taken and before.is_closed() and event is :report(report) {
    after.late_reports == before.late_reports + [LateReport { received: date, report }]
  } else {
    after.late_reports == before.late_reports
  }
}

spec fn is_mail(event: Event, invited: Map<Name, Role>) -> Bool {
  (event is :reply(contact) and contact.party is :authors) or any name, _ in invited {
    is_routine_mail_about(event, name)
      or (event is :report(report) and report.referee == name)
      or (event is :renew(renewal) and renewal.referee == name)
      or (event is :resolve(resolution) and resolution.referee == name)
  }
}

// Routine mail is about a referee's part in the review, and says nothing of the paper itself.
spec fn is_routine_mail_about(event: Event, referee: Name) -> Bool {
  match event {
    :agree(who) | :decline(who) | :release(who) => who.referee == referee
    :reply(contact) => contact.party == :referee(referee)
    else => false
  }
}

// ---- What `record` claims of mail that answers nothing

// Routine mail about a referee who has left is taken, and changes nothing.
spec fn ignores_leavers_mail(
  before: Paper,
  after: Paper,
  date: Date,
  event: Event,
  is_taken: Bool,
) -> Bool {
  every name: Name {
    if before.has_left(name) and is_routine_mail_about(event, name) and before.latest_date <= date {
      is_taken and identical(after, Paper { ..before, latest_date: date })
    }
  }
}

// A reply from someone who owes nothing, or an agreement with no invitation to answer, is taken,
// and changes nothing.
spec fn ignores_idle_answers(
  before: Paper,
  after: Paper,
  date: Date,
  event: Event,
  is_taken: Bool,
) -> Bool {
  if answers_nothing(event, before) and before.latest_date <= date {
    is_taken and identical(after, Paper { ..before, latest_date: date })
  }
}

// Routine mail about someone who was never invited is refused.
spec fn refuses_strangers_mail(before: Paper, event: Event, is_taken: Bool) -> Bool {
  every name: Name {
    if is_routine_mail_about(event, name) and not before.referees.has(name) { not is_taken }
  }
}

spec fn answers_nothing(event: Event, before: Paper) -> Bool {
  match event {
    :agree(who) => before.referees.get(who.referee) is some(role) and role is not :invited(_)
    :reply(contact) => before.deadline_of(contact.party) is none
      and if contact.party is :referee(name) { before.referees.has(name) }
    else => false
  }
}
