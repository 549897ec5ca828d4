import ./review/events { Event }
import ./review/samples { clean_review, day, decide, invite, object, paper_after, revise }

test "each state of a paper has its own words" {
  cases: List<(List<Event>, Text)> = [
    ([], "The paper is with the editor."),
    ([invite("Ann")], "The paper is out for review."),
    ([decide(:revise)], "The editor has asked for a revision, due 2020-03-02."),
    (clean_review() + [decide(:accept)], "The paper was accepted."),
    (clean_review() + [decide(:reject)], "The paper was rejected."),
    (clean_review() + [:withdraw], "The paper was withdrawn."),
  ]
  (history, words) = each(cases)
  expect render(Summary.of(paper_after(history))) == "Version 1, received 2020-01-01\n{words}\n"
}

test "a later version is printed with its own date, and each objection with its own version" {
  var paper = paper_after([invite("Ann"), object("Ann", 1, "typo", :minor)])
  paper.record(day(31), revise(["theorem", "lemma"]))
  for event in [object("Ann", 2, "gap", :major), decide(:reject)] { paper.record(day(40), event) }
  expected = """
    Version 2, received 2020-02-01
    The paper was rejected.
    Objections at the latest decision:
      minor, on section 2 of version 1
      major, on section 3 of version 2

    """
  expect render(Summary.of(paper)) == expected
}
