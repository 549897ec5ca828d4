import ./events { Sections }
import ./samples { proof_of }

fn described(previous: [Section], sections: Sections, changed: List<Name>?) -> List<Text> {
  impacts_of(previous, Revision { sections, changed })
    .map((name, impact) => "{name} {impact.name}")
    .sorted()
}

test "a change reaches all that rest on it, through any kind of section, and nothing else" {
  bound = Section { name: "bound", kind: :statement, uses: ["lemma"] }
  sections: Sections = [
    proof_of("main", ["bound"]),
    bound,
    proof_of("lemma", ["base"]),
    proof_of("base"),
  ]
  expect described(sections, sections, ["lemma", "lemma"])
    == ["bound rests_on_change", "lemma changed", "main rests_on_change"]
  expect described(sections, sections, ["main", "lemma"])
    == ["bound rests_on_change", "lemma changed", "main changed"]
  expect described(sections, sections, []) == []
}

test "a circle is affected as a whole, or not at all" {
  sections: Sections = [proof_of("a", ["b"]), proof_of("b", ["a"]), proof_of("c", ["a"])]
  expect described(sections, sections, ["a"])
    == ["a changed", "b rests_on_change", "c rests_on_change"]
  expect described(sections, sections, ["c"]) == ["c changed"]
}

test "a section that's new, or has another kind or other uses, is changed though it isn't listed" {
  previous: List<Section> = each(
    [proof_of("b"), proof_of("c")],
    [Section { name: "a", kind: :statement, uses: ["b"] }, proof_of("b"), proof_of("c")],
    [proof_of("a", each([], ["c"], ["b", "c"])), proof_of("b"), proof_of("c")],
  )
  sections: Sections = [proof_of("a", ["b"]), proof_of("b"), proof_of("c")]
  expect described(previous, sections, []) == ["a changed"]
}

test "order, repeats and a dropped section change nothing" {
  previous = [proof_of("a", ["b", "c"]), proof_of("b"), proof_of("c"), proof_of("d", ["a"])]
  sections: Sections = [proof_of("c"), proof_of("b"), proof_of("a", ["c", "b", "c"])]
  expect described(previous, sections, []) == []
}

test "a revision without `changed` affects nothing, not even a new section" {
  expect described([proof_of("a")], [proof_of("b")], none) == []
}
