import ../samples {
  agree, clean_review, day, decide, decline, invite, object, paper_after, record_all, release,
  renew, report, revise,
}

test "a paper with its proofs checked can be accepted, despite a minor objection" {
  paper = paper_after(clean_review() + [object("Ann", 1, "typo", :minor), decide(:accept)])
  expect paper.stage == :accepted and paper.blockers(each(Decision.all)) == [:closed]
}

test "acceptance is refused with every reason" {
  var paper = paper_after([
    invite("Ann"),
    report("Ann", 1, ["intro", "theorem"]),
    object("Ann", 1, "gap", :major),
  ])
  reasons: List<Blocker> = [
    :too_few_reports(ReportCount { received: 1, needed: 2 }),
    :unchecked_section("lemma"),
    :major_objection("gap"),
  ]
  expect paper.record(day(2), decide(:accept)) fails :blocked(given) and given == reasons
}

test "a late objection to an old version blocks acceptance of the new one" {
  var paper = paper_after(clean_review() + [invite("Cy"), revise(["lemma", "theorem"])])
  record_all(edit paper, day(2), [renew("Ann", 1, 2), renew("Bo", 1, 2)])
  expect paper.blockers(:accept) == []
  paper.record(day(3), object("Cy", 1, "gap", :major))
  expect paper.blockers(:accept) == [:major_objection("gap")]
}

test "while the authors revise, only rejection is open" {
  var paper = paper_after(clean_review() + [decide(:revise)])
  expect paper.stage == :revising(Deadline(day(61)))
  expect paper.blockers(each(:accept, :revise)) == [:awaiting_revision]
  expect paper.blockers(:reject) == []
  paper.record(day(2), revise(["lemma"]))
  expect paper.stage == :under_review
}

test "a journal can ask for reports before any decision" {
  rules = Rules { ..samples.rules(), reports_to_revise: 2, reports_to_reject: 1 }
  var paper = Paper(rules, day(0), samples.submission())
  expect paper.blockers(:reject) == [:too_few_reports(ReportCount { received: 0, needed: 1 })]
  record_all(edit paper, day(1), [invite("Ann"), report("Ann", 1, [])])
  expect paper.blockers(:reject) == [] and paper.blockers(:revise).size == 1
}

test "a paper keeps its latest decision's note, and no earlier one" {
  var paper = paper_after(clean_review() + [decide(:revise, "Shorten it.")])
  for event in [revise(["lemma", "theorem"]), renew("Ann", 1, 2), renew("Bo", 1, 2)] {
    paper.record(day(2), event)
    expect paper.note == Note { date: day(1), text: "Shorten it." }
  }

  later: NoteText? = each(none, " Thank you.\n")
  paper.record(day(3), decide(each(Decision.all), later))
  expect paper.note == later.map(text => Note { date: day(3), text })
}

test "a decision that's refused leaves the earlier note" {
  var paper = paper_after([decide(:revise, "Shorten it.")])
  expect paper.record(day(2), decide(:accept, "Well done.")) fails :blocked(_)
  paper.record(day(2), :withdraw)
  expect paper.record(day(3), decide(:reject, "Too late.")) fails :closed
  expect paper.note == Note { date: day(1), text: "Shorten it." }
}

test "a note can't name a referee, even one who has left" {
  var paper =
    paper_after([invite("Ann"), invite("Bo"), each(agree("Bo"), decline("Bo"), release("Bo"))])
  before = copy paper
  expect paper.record(
    day(2),
    decide(each(:revise, :reject), "Bo has doubts."),
  ) fails :named_in_note("Bo")
  expect paper == before
  paper.record(day(2), decide(:revise, "Zoë Park, please cite Cy's Bound in the Annals."))
}

test "someone whom the note names can be invited only once it's replaced" {
  var paper = paper_after([decide(:revise, "Cite Cy."), revise(["lemma"]), invite("Ann")])
  expect paper.record(day(2), invite("Cy")) fails :named_in_note("Cy")
  record_all(edit paper, day(2), [decide(:revise), invite("Cy")])
}
