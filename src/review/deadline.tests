import ./samples { day }

fn Deadline.on(self, number: Int) -> Urgency { @urgency(samples.rules(), day(number)) }

test "two unanswered reminders lead to an escalation" {
  var deadline = Deadline(day(14))
  expect deadline.on(14) == :on_time and deadline.on(15) == :needs_reminder
  deadline.remind(day(20))
  expect deadline.on(30) == :late and deadline.on(31) == :needs_reminder
  deadline.remind(day(31))
  expect deadline.on(41) == :late and deadline.on(42) == :escalated
  deadline.remind(day(50))
  expect deadline.on(50) == :escalated
}

test "nobody is escalated without being reminded after the deadline" {
  var deadline = Deadline(day(14))
  deadline.remind(day(13))
  deadline.remind(day(14))
  expect deadline.unanswered == [] and deadline.on(5000) == :needs_reminder
}

test "an answer starts the reminders again, and they're still late" {
  var deadline = Deadline(day(14))
  deadline.remind(day(20))
  deadline.remind(day(31))
  deadline.answer(day(50))
  expect deadline.on(60) == :late and deadline.on(61) == :needs_reminder
}

test "one day's reminders count as one, and an answer that day starts them again" {
  var deadline = Deadline(day(14))
  for number in [20, 20, 21, 21, 21] { deadline.remind(day(number)) }
  expect deadline.unanswered == [day(20), day(21)]
  expect deadline.on(31) == :late and deadline.on(32) == :escalated
  deadline.answer(day(21))
  deadline.remind(day(21))
  expect deadline.unanswered == [day(21)]
}
