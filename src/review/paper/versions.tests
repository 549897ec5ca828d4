import ../events { Sections }
import ../samples { day, paper_after, proof_of, record_all, revise, rewrite }

test "a revision adds a version, whose sections have different names" {
  var paper = paper_after([revise(["lemma"])])
  expect paper.record(day(2), revise(["lemma", "lemma"])) fails :repeated_section("lemma")
  expect paper.versions.map(version => version.sections.size) == [3, 2]
}

test "a section may use any other of its own version, even in a circle" {
  circle: Sections = [proof_of("a", ["b", "b"]), proof_of("b", ["a"])]
  var paper = submit(circle)
  paper.record(day(1), revise_to(circle, ["b", "a", "b"]))
  expect submit([proof_of("a", ["a"])]) fails :uses_itself("a")
  expect submit([proof_of("a", ["b"])]) fails :no_section("b", 1)
  expect paper.record(day(1), revise_to([proof_of("a", ["a"])], [])) fails :uses_itself("a")
  expect paper.record(day(1), revise_to([proof_of("a", ["b"])], [])) fails :no_section("b", 3)
  expect paper.record(day(1), revise_to([proof_of("a")], ["a", "b"])) fails :no_section("b", 3)
}

test "a revision has to say what changed once the paper has `uses` or `changed`" {
  linked: Sections = [proof_of("a", ["b"]), proof_of("b")]
  plain = revise(["lemma"])
  expect paper_after([plain, revise(["theorem"]), rewrite([])]).version_count() == 4
  expect paper_after([revise_to(linked, none)]) fails :missing_changed
  expect paper_after([rewrite([]), plain]) fails :missing_changed

  var paper = submit(linked)
  if each(false, true) { paper.record(day(1), rewrite([])) }
  expect paper.record(day(1), plain) fails :missing_changed
}

test "a revision is a repeat only if its date, its sections and its `changed` are the previous one's" {
  sections: Sections = [proof_of("a", ["b", "c"]), proof_of("b"), proof_of("c")]
  var paper = submit(sections)
  first = revise_to(sections, ["a", "b"])
  paper.record(day(0), first)
  relisted = revise_to([proof_of("a", ["c", "b", "c"]), sections[1], sections[2]], ["b", "a", "b"])
  expect paper.record(day(0), relisted) fails :repeated_revision
  (number, other) = each(
    (1, first),
    (0, revise_to(sections, ["a"])),
    (0, revise_to(Sections(sections.reversed()), ["a", "b"])),
    (0, revise_to(Sections(sections + [proof_of("d")]), ["a", "b"])),
    (0, revise_to([proof_of("a", ["b"]), sections[1], sections[2]], ["a", "b"])),
    (0, revise_to([sections[0], sections[1], Section { name: "c", kind: :statement }], ["a", "b"])),
  )
  paper.record(day(number), other)
  if other != first { paper.record(day(0), first) }
}

test "neither a submission nor a missing `changed` makes the next revision a repeat" {
  var paper = paper_after([])
  record_all(edit paper, day(0), [revise(["lemma", "theorem"]), rewrite([])])
  expect paper.version_count() == 3
}
