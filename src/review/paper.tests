import ./samples { agree, day, decline, invite, paper_after, release, revise }

test "a referee has 14 days to answer, and then 90 to report" {
  var paper = paper_after([invite("Ann")])
  expect paper.referees["Ann"] == :invited(Deadline(day(15)))
  paper.record(day(10), agree("Ann"))
  expect paper.referees["Ann"] == :reviewing(Deadline(day(100)))
}

test "a referee who has left has to be invited again" {
  var paper = paper_after([invite("Ann"), each(decline("Ann"), release("Ann"))])
  expect paper.record(day(2), agree("Ann")) fails :no_invitation("Ann")
  expect paper.record(day(2), release("Ann")) fails :not_referee("Ann")
  paper.record(day(2), invite("Ann"))
  expect paper.record(day(2), invite("Ann")) fails :already_asked("Ann")
}

test "neither an author nor a referee gets in under another spelling" {
  expect paper_after([invite("ZOË PARK")]) fails :is_author("ZOË PARK")
  expect paper_after([invite("Ann"), invite("ann")]) fails :respelled("Ann")
}

test "a revision adds a version, whose sections have different names" {
  var paper = paper_after([revise(["lemma"])])
  expect paper.record(day(2), revise(["lemma", "lemma"])) fails :repeated_section("lemma")
  expect paper.versions.map(version => version.sections.size) == [3, 2]
}

test "events come in order, between the submission and the end of the review" {
  var paper = paper_after([invite("Ann")])
  expect paper.record(day(0), agree("Ann")) fails :out_of_order
  expect paper.record(day(1), :submit(samples.submission())) fails :already_submitted
  paper.record(day(1), :withdraw)
  expect paper.record(day(1), agree("Ann")) fails :closed
}

test "a deadline beyond the calendar is refused" {
  var paper = paper_after([])
  expect paper.record(Date { year: 9999, month: 12, day: 30 }, invite("Ann")) fails :past_calendar
}
