import ../samples {
  day, invite, object, paper_after, proof_of, record_all, release, remind, report, resolve, revise,
  rewrite,
}

test "an objection needs an id of its own, and a section that the referee saw" {
  var paper = paper_after([invite("Ann"), object("Ann", 1, "gap", :major), revise(["theorem"])])
  expect paper.record(day(2), object("Ann", 1, "gap", :minor)) fails :repeated_objection("gap")
  expect paper.record(day(2), object("Ann", 2, "typo", :minor)) fails :no_section("lemma", 2)
  typo = Objection { id: "typo", severity: :minor, text: "" }
  twice = Report { referee: "Ann", version: 2, objections: [typo, typo] }
  expect paper.record(day(2), :report(twice)) fails :repeated_objection("typo")
}

test "an objection outlives its version, its section and its referee" {
  paper = paper_after([
    invite("Ann"),
    object("Ann", 1, "gap", :major),
    revise(["theorem"]),
    report("Ann", 2, ["theorem"]),
    release("Ann"),
  ])
  expect not paper.objections["gap"].is_resolved
}

test "an objection is resolved once, by its referee, on that version or a later one" {
  var paper = paper_after([invite("Ann"), revise(["lemma"]), object("Ann", 2, "gap", :major)])
  expect paper.record(day(2), resolve("Ann", "typo", 2)) fails :no_objection("typo")
  expect paper.record(day(2), resolve("Ann", "gap", 1)) fails :before_objection("gap")
  expect paper.record(day(2), resolve("Ann", "gap", 3)) fails :no_version(3)
  paper.record(day(2), resolve("Ann", "gap", 2))
  paper.record(day(2), revise(["lemma"]))
  expect paper.objections["gap"].is_resolved
  expect paper.record(day(2), resolve("Ann", "gap", 3)) fails :already_resolved("gap")
}

test "a referee who has reported can stand in for one who has left" {
  var paper = paper_after([invite("Ann"), invite("Bo"), object("Ann", 1, "gap", :major)])
  expect paper.record(day(2), resolve("Bo", "gap", 1)) fails :not_objector("Ann")
  paper.record(day(2), release("Ann"))
  expect paper.record(day(2), resolve("Cy", "gap", 1)) fails :not_referee("Cy")
  expect paper.record(day(2), resolve("Bo", "gap", 1)) fails :no_report("Bo", 1)
  paper.record(day(2), report("Bo", 1, []))
  paper.record(day(2), resolve("Bo", "gap", 1))
  expect paper.objections["gap"].is_resolved
}

fn Paper.state_of(self, id: Name) -> (Bool, Int?) {
  (@objections[id].is_resolved, @objections[id].reopened_by)
}

test "a resolved objection is reopened by each revision that affects its section" {
  var paper =
    paper_after([invite("Ann"), object("Ann", 1, "gap", :major), resolve("Ann", "gap", 1)])
  steps: List<(Event, (Bool, Int?))> = [
    (rewrite(["theorem"]), (true, none)),
    (rewrite(["lemma"]), (false, 3)),
    (rewrite(["lemma"]), (false, 4)),
    (revise_to([proof_of("theorem")], []), (false, 4)),
    (resolve("Ann", "gap", 3), (false, 4)),
    (resolve("Ann", "gap", 4), (true, none)),
    (revise_to([proof_of("theorem")], ["theorem"]), (true, none)),
    (rewrite([]), (false, 7)),
  ]
  for at, (event, state) in steps {
    paper.record(day(2 + at), event)
    expect paper.state_of("gap") == state
  }
}

test "an objection that was never resolved isn't reopened, until a resolution comes out of date" {
  var paper = paper_after([invite("Ann"), object("Ann", 1, "gap", :major), rewrite(["lemma"])])
  expect paper.state_of("gap") == (false, none)
  record_all(edit paper, day(100), [remind(:referee("Ann")), resolve("Ann", "gap", 1)])
  expect paper.state_of("gap") == (false, 2)
    and paper.referees["Ann"] is :reviewing(deadline)
    and deadline.unanswered == []
  paper.record(day(100), resolve("Ann", "gap", 2))
  expect paper.record(day(100), resolve("Ann", "gap", 1)) fails :already_resolved("gap")
}

test "renaming a section doesn't reopen an objection to its old name" {
  renamed = revise_to([proof_of("key lemma")], ["key lemma"])
  paper =
    paper_after([invite("Ann"), object("Ann", 1, "gap", :major), resolve("Ann", "gap", 1), renamed])
  expect paper.state_of("gap") == (true, none)
}

test "a minor objection, or one on the whole paper, stays resolved" {
  general = Objection { id: "scope", severity: :major, text: "Too narrow." }
  raised = each(
    object("Ann", 1, "scope", :minor),
    :report(Report { referee: "Ann", version: 1, objections: [general] }),
  )
  revision = rewrite(["intro", "lemma", "theorem"])
  var paper = paper_after([invite("Ann"), raised, revision, resolve("Ann", "scope", 1)])
  paper.record(day(2), revision)
  expect paper.state_of("scope") == (true, none)
}
