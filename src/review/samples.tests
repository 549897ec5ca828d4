// Values that the library's tests share.
import time { Date }
import ./rules { Rules }

pub fn rules() -> Rules {
  Rules {
    required_kinds: [:proof],
    reports_to_accept: 2,
    invitation_days: 14,
    report_days: 90,
    revision_days: 60,
    reminder_days: 10,
    reminders_to_escalate: 2,
  }
}

// Tests count days from 2020-01-01, which is day 0.
pub fn day(number: Int) -> Date {
  Date { year: 2020, month: 1, day: 1 }.plus_days(number) else panic("it's in the calendar")
}
