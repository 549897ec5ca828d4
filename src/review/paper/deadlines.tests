import ../samples {
  agree, day, extend, invite, paper_after, record_all, release, remind, renew, reply, report,
  revise,
}

test "a referee has 14 days to answer, and then 90 to report" {
  var paper = paper_after([invite("Ann")])
  expect paper.referees["Ann"] == :invited(Deadline(day(15)))
  paper.record(day(10), agree("Ann"))
  expect paper.referees["Ann"] == :reviewing(Deadline(day(100)))
}

test "a referee who agrees, or is taken to have, keeps a later deadline" {
  var paper = rewritten_paper()
  (until, due) = each((99, 100), (100, 100), (101, 101))
  record_all(edit paper, day(2), [release("Ann"), invite("Ann"), extend(:referee("Ann"), until)])
  paper.record(day(10), each(agree("Ann"), report("Ann", 1, []), renew("Ann", 1, 2)))
  expect paper.referees["Ann"] == :reviewing(Deadline(day(due)))
}

test "a deadline beyond the calendar is refused" {
  var paper = paper_after([])
  expect paper.record(Date { year: 9999, month: 12, day: 30 }, invite("Ann")) fails :past_calendar
}

test "an extension can't shorten a deadline, or end in the past" {
  var paper = paper_after([invite("Ann")])
  expect paper.record(day(2), extend(:referee("Ann"), 15)) fails :not_extension
  expect paper.record(day(30), extend(:referee("Ann"), 29)) fails :not_extension
}

test "a reminder or an extension needs something to be owed" {
  var paper = paper_after([invite("Ann"), report("Ann", 1, [])])
  party = each(Party.authors, :referee("Ann"), :referee("Bo"))
  event = each(remind(party), extend(party, 50))
  expect paper.record(day(2), event) fails :nothing_owed(_)
}

fn Paper.is_escalated(self, party: Party, today: Int) -> Bool {
  @deadline_of(party) is some(deadline) and deadline.urgency(@rules, day(today)) is :escalated
}

test "a reply or an extension ends only its own party's escalation" {
  var paper = neglected_paper()
  expect paper.is_escalated(:authors, 200) and paper.is_escalated(:referee("Ann"), 200)
  paper.record(day(200), each(reply(:authors), extend(:authors, 200)))
  expect not paper.is_escalated(:authors, 900) and paper.is_escalated(:referee("Ann"), 200)
}

test "a revision doesn't hide a silent referee" {
  var paper = neglected_paper()
  paper.record(day(200), revise(["lemma"]))
  expect paper.is_escalated(:referee("Ann"), 200)
  paper.record(day(201), report("Ann", 1, []))
  expect paper.deadline_of(:referee("Ann")) is some(deadline) and deadline.due == day(91)
  expect not paper.is_escalated(:referee("Ann"), 900)
}
