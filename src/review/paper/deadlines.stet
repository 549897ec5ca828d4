// Who owes a paper something, and how events set and move their deadlines. A Deadline counts its
// own reminders, in ../deadline.stet.
part of paper

// None if they owe nothing.
pub fn Paper.deadline_of(self, party: Party) -> Deadline? {
  if @is_closed() { return none }
  match party {
    :authors => if @stage is :revising(deadline) { deadline } else { none }
    :referee(name) => match try @referees.get(name) {
      :invited(deadline) | :reviewing(deadline) => deadline
      :reported | :left => none
    }
  }
}

// ---- Setting and moving

fn deadline_after(date: Date, days: Days) -> Deadline {
  Deadline(date.plus_days(days) else fail Refusal.past_calendar)
}

// A referee who agrees keeps any longer time that they already had, such as an extension.
fn once_agreed(so_far: Deadline, date: Date, report_days: Days) -> Deadline {
  claim if succeeds { so_far.due <= result.due }

  usual = deadline_after(date, report_days)
  if usual.due < so_far.due { Deadline(so_far.due) } else { usual }
}

fn ask_again(edit referees: Map<Name, Role>, deadline: Deadline) {
  claim every name: Name {
    was = (old referees).get(name)
    referees.get(name) == if was is some(:reported) { Role.reviewing(deadline) } else { was }
  }

  for _, edit role in referees {
    if role is :reported { role = :reviewing(deadline) }
  }
}

fn Paper.extend(edit self, date: Date, extension: Extension) {
  current = @deadline_of(extension.party) else fail Refusal.nothing_owed(extension.party)
  if extension.until <= current.due or extension.until < date { fail Refusal.not_extension }
  @change_deadline(extension.party, deadline => deadline = Deadline(extension.until))
}

fn Paper.change_deadline(edit self, party: Party, change: fn(edit Deadline)) {
  match party {
    :authors => if edit @stage is :revising(deadline) { return change(edit deadline) }
    :referee(name) => if edit @referees.get(name)
        is some(:invited(deadline) | :reviewing(deadline)) {
      return change(edit deadline)
    }
  }

  fail Refusal.nothing_owed(party)
}

// ---- What `record` claims of deadlines

// A deadline and its unanswered reminders stand until its party answers or is let off.
spec fn keeps_deadlines(
  before: Paper,
  after: Paper,
  date: Date,
  event: Event,
  is_taken: Bool,
) -> Bool {
  every party: Party {
    if before.deadline_of(party) is some(was)
        and not after.is_closed()
        and not lets_off(event, party) {
      is_reminded = is_taken and event is :remind(contact) and contact.party == party
      after.deadline_of(party) is some(now)
        and now.due == was.due
        and now.unanswered
          == was.unanswered + if is_reminded and was.counts_reminder(date) { [date] } else { [] }
    }
  }
}

// No event brings a deadline forward.
spec fn shortens_no_deadline(before: Paper, after: Paper) -> Bool {
  every party: Party {
    if before.deadline_of(party) is some(was) and after.deadline_of(party) is some(now) {
      was.due <= now.due
    }
  }
}

// An invited referee who agrees, or is taken to have agreed, has until the later of their deadline
// and the time for a report.
spec fn allows_time_to_report(before: Paper, after: Paper, date: Date, event: Event) -> Bool {
  every name: Name {
    if before.referees.get(name) is some(:invited(was)) and shows_agreement(event, name) {
      (event is not :agree(_) and after.referees.get(name) is some(:reported))
        or (after.referees.get(name) is some(:reviewing(now))
          and date.plus_days(after.rules.report_days) is some(usual)
          and now.due == if usual < was.due { was.due } else { usual })
    }
  }
}

spec fn lets_off(event: Event, party: Party) -> Bool {
  match event {
    :revise(_) => party is :authors
    :agree(who) | :decline(who) | :release(who) => party == :referee(who.referee)
    :report(report) => party == :referee(report.referee)
    :renew(renewal) => party == :referee(renewal.referee)
    :resolve(resolution) => party == :referee(resolution.referee)
    :reply(contact) => party == contact.party
    :extend(extension) => party == extension.party
    :submit(_) | :invite(_) | :remind(_) | :decide(_) | :withdraw => false
  }
}

spec fn shows_agreement(event: Event, referee: Name) -> Bool {
  match event {
    :agree(who) => who.referee == referee
    :report(report) => report.referee == referee
    :renew(renewal) => renewal.referee == referee
    else => false
  }
}
