import ./events { Event, Section, Submission }
import ./rules { Rules }
import ./samples { agree, clean_review, day, decide, decline, invite, object, paper_after }
import ./samples { remind, reply, report, resolve, revise }

fn standing_after(history: [Event]) -> Standing { Standing.of(paper_after(history), day(1)) }

fn Standing.debts(self) -> List<Text> { @waiting_on.map(wait => "{wait.party}: {wait.owes.name}") }

test "the editor has to find referees until enough are on the paper" {
  expect standing_after([]).editor_tasks == [:invite_referees(2)]
  expect standing_after([invite("Ann"), invite("Bo")]).editor_tasks == []
  expect standing_after([invite("Ann"), invite("Bo"), decline("Bo")]).editor_tasks
    == [:invite_referees(1)]

  // A referee who's asked for more still counts once.
  expect standing_after([invite("Ann"), report("Ann", 1, []), invite("Ann")]).editor_tasks
    == [:invite_referees(1)]
}

test "everyone who owes something is listed with it" {
  expect standing_after([invite("Ann"), invite("Bo"), agree("Bo"), decide(:revise)]).debts()
    == ["the authors: revision", "Ann: answer", "Bo: report"]
  expect standing_after(clean_review() + [revise(["lemma"])]).debts()
    == ["Ann: report_or_renewal", "Bo: report_or_renewal"]
}

test "the editor is told whom to remind, and whom to escalate" {
  var paper = paper_after([invite("Ann"), invite("Bo")])
  for number in [20, 31] { paper.record(day(number), remind(:referee("Ann"))) }
  expect Standing.of(paper, day(41)).editor_tasks == [:remind(:referee("Bo"))]
  expect Standing.of(paper, day(42)).editor_tasks
    == [:escalate(:referee("Ann")), :remind(:referee("Bo"))]
}

test "a reply before the deadline doesn't put off the first reminder" {
  var paper = paper_after([invite("Ann"), invite("Bo")])
  paper.record(day(15), reply(:referee("Ann")))
  expect Standing.of(paper, day(16)).editor_tasks
    == [:remind(:referee("Ann")), :remind(:referee("Bo"))]
}

test "the editor has to act when all reports are in, or the paper could be accepted" {
  expect standing_after(clean_review() + [invite("Cy")]).editor_tasks == [:decide]
  expect standing_after(clean_review() + [object("Ann", 1, "gap", :major)]).editor_tasks
    == [:decide]
  skimmed = [invite("Ann"), invite("Bo"), report("Ann", 1, ["lemma"]), report("Bo", 1, ["lemma"])]
  standing = standing_after(skimmed)
  expect standing.editor_tasks == [:find_checker, :decide]
  expect standing.sections.map(section => section.checked_by) == [[], ["Ann", "Bo"], []]
}

test "only unresolved objections are listed" {
  standing = standing_after([
    invite("Ann"),
    object("Ann", 1, "gap", :major),
    object("Ann", 1, "typo", :minor),
    resolve("Ann", "gap", 1),
  ])
  expect standing.objections.map(raised => raised.objection.id) == ["typo"]
}

test "a closed paper waits on nobody" {
  standing = standing_after([invite("Ann"), each(decide(:reject), :withdraw)])
  expect standing.waiting_on == [] and standing.editor_tasks == []
}

test "a section of any kind needs a check exactly if the journal says so" {
  required_kinds = SectionKind.all.filter(_ => each(false, true))
  sections = SectionKind.all.map(kind => Section { name: kind.name, kind })
  submission = Submission { ..samples.submission(), sections }
  paper = Paper(Rules { ..samples.rules(), required_kinds }, day(0), submission)
  standing = Standing.of(paper, day(0))
  expect standing.sections.filter(each => each.is_required).map(each => each.kind) == required_kinds
  expect standing.decisions[0].blockers[1..]
    == required_kinds.map(kind => Blocker.unchecked_section(kind.name))
}
