import ../events { Sections }
import ../samples {
  day, invite, paper_after, proof_of, record_all, release, remind, renew, report, revise, rewrite,
}

test "the parts of a report add up" {
  paper = paper_after([invite("Ann"), report("Ann", 1, ["lemma"]), report("Ann", 1, ["theorem"])])
  expect paper.versions[0].reports == Map.of_pairs([("Ann", Set.of(["lemma", "theorem"]))])
}

test "a report or a renewal has to name what exists" {
  var paper = paper_after([invite("Ann"), revise(["lemma"])])
  if each(false, true) { paper.record(day(1), release("Ann")) }
  expect paper.record(day(2), report("Bo", 1, [])) fails :not_referee("Bo")
  version = each(Int.min_value(), 0, 3)
  expect paper.record(day(2), report("Ann", version, [])) fails :no_version(_)
  expect paper.record(day(2), report("Ann", 2, ["theorem"])) fails :no_section("theorem", 2)
  expect paper.record(day(2), renew("Ann", 1, 2)) fails :no_report("Ann", 1)
  paper.record(day(2), report("Ann", 2, []))
  expect paper.record(day(2), renew("Ann", 2, each(1, 2))) fails :not_later
  expect paper.record(day(2), renew("Ann", 2, 3)) fails :no_version(3)
}

test "a report counts toward a revision only once it's renewed" {
  var paper = paper_after([invite("Ann"), report("Ann", 1, ["lemma"]), revise(["lemma"])])
  expect paper.has_checked("Ann", 1, "lemma") and not paper.has_report("Ann", 2)
  expect paper.referees["Ann"] == :reviewing(Deadline(day(91)))
  paper.record(day(2), renew("Ann", 1, 2))
  expect paper.has_checked("Ann", 2, "lemma") and paper.referees["Ann"] == :reported
}

test "a report that crosses a revision counts toward the version that was seen" {
  paper = paper_after([invite("Ann"), revise(["lemma"]), report("Ann", 1, ["lemma"])])
  expect paper.has_checked("Ann", 1, "lemma") and not paper.has_report("Ann", 2)
  expect paper.referees["Ann"] is :reviewing(_)
}

test "a renewal doesn't cover a section that's new, even if an older version had it" {
  paper = paper_after([
    invite("Ann"),
    report("Ann", 1, ["lemma", "theorem"]),
    revise(["theorem"]),
    renew("Ann", 1, 2),
    revise(["lemma", "theorem"]),
    renew("Ann", 2, 3),
  ])
  expect paper.has_checked("Ann", 3, "theorem") and not paper.has_checked("Ann", 3, "lemma")
}

test "a check reaches a later version only if the section has the kind that its referee saw" {
  kinds = [each(SectionKind.all), each(SectionKind.all), each(SectionKind.all)]
  drafts = kinds.map(kind => Sections([Section { name: "claim", kind }]))
  var paper =
    Paper(samples.rules(), day(0), Submission { ..samples.submission(), sections: drafts[0] })
  record_all(edit paper, day(1), [invite("Ann"), report("Ann", 1, ["claim"])])
  for at, sections in drafts[1..] { paper.record(day(1 + at), :revise(Revision { sections })) }

  // Only the two versions that a renewal names matter, and each renewal is a report.
  from_version = each(1, 2)
  record_all(edit paper, day(2), [renew("Ann", 1, 2), renew("Ann", from_version, 3)])
  expect paper.has_report("Ann", 2) and paper.has_report("Ann", 3)
  expect paper.has_checked("Ann", 2, "claim") == (kinds[1] == kinds[0])
  expect paper.has_checked("Ann", 3, "claim")
    == (kinds[2] == kinds[0] and kinds[from_version - 1] == kinds[0])
}

test "a renewal carries no check past a revision that affected its section" {
  var paper = paper_after([invite("Ann")])
  rewritten_in = each(2..=5)
  for version in 2..=5 {
    paper.record(day(version), rewrite(if version == rewritten_in { ["lemma"] } else { [] }))
  }

  record_all(edit paper, day(5), [report("Ann", 2, ["lemma", "theorem"]), renew("Ann", 2, 4)])
  expect paper.has_report("Ann", 4) and paper.has_checked("Ann", 4, "theorem")
  expect paper.has_checked("Ann", 4, "lemma") == (rewritten_in is 2 | 5)
}

test "a renewal carries a check though the section's uses were reordered" {
  var paper = submit([proof_of("a", ["b", "c"]), proof_of("b"), proof_of("c")])
  revision = revise_to([proof_of("c"), proof_of("b"), proof_of("a", ["c", "b", "c"])], [])
  record_all(edit paper, day(1), [
    invite("Ann"),
    report("Ann", 1, ["a"]),
    revision,
    renew("Ann", 1, 2),
  ])
  expect paper.has_checked("Ann", 2, "a")
}

test "a referee has a required section to read again until they check it as it now is" {
  var paper = rewritten_paper()
  record_all(edit paper, day(2), [invite("Bo"), report("Bo", 2, ["lemma"]), rewrite(["theorem"])])
  expect paper.to_read_again("Ann") == ["lemma", "theorem"] and paper.to_read_again("Bo") == []
  paper.record(day(2), report("Ann", 2, ["lemma", "theorem"]))
  expect paper.to_read_again("Ann") == ["theorem"]
  paper.record(day(2), revise_to([proof_of("lemma")], []))
  expect paper.to_read_again("Ann") == []
}

test "a renewal that leaves sections to read again answers reminders, and a report is still owed" {
  var paper = rewritten_paper()
  record_all(edit paper, day(100), [remind(:referee("Ann")), renew("Ann", 1, 2)])
  expect paper.has_report("Ann", 2)
    and paper.referees["Ann"] is :reviewing(deadline)
    and deadline.due == day(91)
    and deadline.unanswered == []

  // Any report settles it, and a renewal doesn't unsettle it.
  for event in [report("Ann", 2, []), renew("Ann", 1, 2)] {
    paper.record(day(101), event)
    expect paper.referees["Ann"] == :reported and paper.to_read_again("Ann") == ["lemma"]
  }
}

test "such a renewal accepts an invitation, and doesn't bring back a referee who has left" {
  var paper = rewritten_paper()
  record_all(edit paper, day(2), [release("Ann"), renew("Ann", 1, 2)])
  expect paper.referees["Ann"] == :left
  record_all(edit paper, day(10), [invite("Ann"), renew("Ann", 1, 2)])
  expect paper.referees["Ann"] == :reviewing(Deadline(day(100)))
}
