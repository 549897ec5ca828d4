// When something is due from a referee or the authors, and the reminders that they've been sent.

pub module

import time { Date, days_between }
import ./rules { Rules }

pub type Deadline {
  pub readonly due: Date,                    // The last day that's on time.
  pub readonly unanswered: List<Date> = [],  // Reminders since they last answered, oldest first.
  answered_on: Date? = none,
}
  // Each reminder that counts has a day of its own, after the deadline.
  claim every i, sent in @unanswered {
    sent > @due and every j in 0..i { @unanswered[j] < sent }
  }

pub type Urgency =
  | on_time
  | late  // They were reminded or heard from recently, while late, so there's nothing to do yet.
  | needs_reminder
  | escalated

pub fn Deadline.new(due: Date) -> Deadline { Deadline { due } }

// A reminder that's sent before they're late is a courtesy, and isn't held against them. Reminders
// come in order of date, and those of one day count as one.
pub fn Deadline.remind(edit self, date: Date) {
  claim @due == old @due
  claim @unanswered == old @unanswered + if (old self).counts_reminder(date) { [date] } else { [] }

  if date > (@unanswered.last() else @due) { @unanswered.push(date) }
}

pub spec fn Deadline.counts_reminder(self, date: Date) -> Bool {
  date > @due and every sent in @unanswered { sent < date }
}

// An answer clears the reminders, but doesn't move the deadline.
pub fn Deadline.answer(edit self, date: Date) {
  claim @due == old @due and @unanswered.is_empty() and @answered_on == date

  @unanswered.clear()
  @answered_on = date
}

pub fn Deadline.urgency(self, rules: Rules, today: Date) -> Urgency {
  claim (result is :on_time) == (today <= @due)
  claim (result is :escalated)
    == (today > @due
      and @unanswered.size >= rules.reminders_to_escalate
      and days_between(@unanswered[rules.reminders_to_escalate - 1], today) > rules.reminder_days)

  // Someone who's late is only left alone after a recent reminder, or a recent answer that came
  // after the deadline.
  claim if result is :late {
    (any sent in @unanswered { days_between(sent, today) <= rules.reminder_days })
      or (@answered_on is some(on) and on > @due and days_between(on, today) <= rules.reminder_days)
  }

  if today <= @due { return :on_time }

  // This counts from the last reminder that the rules ask for, so more of them can't put it off.
  if @unanswered.get(rules.reminders_to_escalate - 1) is some(final) {
    return if days_between(final, today) > rules.reminder_days { :escalated } else { :late }
  }

  last_contact = (@unanswered.last() else @answered_on) else return :needs_reminder
  if last_contact <= @due { return :needs_reminder }
  if days_between(last_contact, today) > rules.reminder_days { :needs_reminder } else { :late }
}

// Nothing calls this. It's here for its claim, which can't call `remind` itself.
internal fn proof_that_escalation_lasts(
  deadline: Deadline,
  rules: Rules,
  today: Date,
  later: Date,
) -> Bool {
  // Neither waiting nor sending another reminder ends an escalation.
  claim result

  if later < today or deadline.urgency(rules, today) is not :escalated { return true }
  var reminded = copy deadline
  reminded.remind(later)
  deadline.urgency(rules, later) is :escalated and reminded.urgency(rules, later) is :escalated
}
