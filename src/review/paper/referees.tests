// The tests of how names are compared are in ../names.tests.
import ../samples { agree, day, decline, extend, invite, paper_after, release, remind, reply }

test "a referee who has left has to be invited again" {
  var paper = paper_after([invite("Ann"), each(decline("Ann"), release("Ann"))])
  before = copy paper
  paper.record(day(1), each(agree("Ann"), decline("Ann"), release("Ann"), reply(:referee("Ann"))))
  expect paper == before
  chasing = each(remind(:referee("Ann")), extend(:referee("Ann"), 50))
  expect paper.record(day(2), chasing) fails :nothing_owed(_)
  paper.record(day(2), invite("Ann"))
  expect paper.record(day(2), invite("Ann")) fails :already_asked("Ann")
}

test "someone who was never invited can't answer, or be released" {
  var paper = paper_after([invite("Ann"), release("Ann")])
  expect paper.record(day(2), agree("Bo")) fails :no_invitation("Bo")
  expect paper.record(day(2), each(decline("Bo"), release("Bo"))) fails :not_referee("Bo")
}

test "no author can referee, wherever they are in the list" {
  submission = Submission { ..samples.submission(), authors: ["Ann", "Bo", "Cy"] }
  var paper = Paper(samples.rules(), day(0), submission)
  expect paper.record(day(1), invite(each("Ann", "Bo", "Cy"))) fails :is_author(_)
}
