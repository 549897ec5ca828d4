// These tests are grouped by subject, as the parts in paper/ are.
import ./events { Sections }
import ./samples {
  agree, clean_review, day, decide, decline, extend, invite, object, paper_after, proof_of,
  record_all, release, remind, renew, reply, report, resolve, revise, rewrite,
}

test "events come in order, between the submission and the end of the review" {
  var paper = paper_after([invite("Ann")])
  expect paper.record(day(0), agree("Ann")) fails :out_of_order
  expect paper.record(day(1), :submit(samples.submission())) fails :already_submitted
  paper.record(day(1), :withdraw)
  expect paper.record(day(1), invite("Bo")) fails :closed
  expect paper.record(day(0), agree("Ann")) fails :out_of_order
}

// ---- Versions

fn submit(sections: Sections) -> Paper {
  Paper(samples.rules(), day(0), Submission { ..samples.submission(), sections })
}

fn revise_to(sections: Sections, changed: List<Name>?) -> Event {
  :revise(Revision { sections, changed })
}

test "a revision adds a version, whose sections have different names" {
  var paper = paper_after([revise(["lemma"])])
  expect paper.record(day(2), revise(["lemma", "lemma"])) fails :repeated_section("lemma")
  expect paper.versions.map(version => version.sections.size) == [3, 2]
}

test "a section may use any other of its own version, even in a circle" {
  circle: Sections = [proof_of("a", ["b", "b"]), proof_of("b", ["a"])]
  var paper = submit(circle)
  paper.record(day(1), revise_to(circle, ["b", "a", "b"]))
  expect submit([proof_of("a", ["a"])]) fails :uses_itself("a")
  expect submit([proof_of("a", ["b"])]) fails :no_section("b", 1)
  expect paper.record(day(1), revise_to([proof_of("a", ["a"])], [])) fails :uses_itself("a")
  expect paper.record(day(1), revise_to([proof_of("a", ["b"])], [])) fails :no_section("b", 3)
  expect paper.record(day(1), revise_to([proof_of("a")], ["a", "b"])) fails :no_section("b", 3)
}

test "a revision has to say what changed once the paper has `uses` or `changed`" {
  linked: Sections = [proof_of("a", ["b"]), proof_of("b")]
  plain = revise(["lemma"])
  expect paper_after([plain, revise(["theorem"]), rewrite([])]).version_count() == 4
  expect paper_after([revise_to(linked, none)]) fails :missing_changed
  expect paper_after([rewrite([]), plain]) fails :missing_changed

  var paper = submit(linked)
  if each(false, true) { paper.record(day(1), rewrite([])) }
  expect paper.record(day(1), plain) fails :missing_changed
}

test "a revision is a repeat only if its date, its sections and its `changed` are the previous one's" {
  sections: Sections = [proof_of("a", ["b", "c"]), proof_of("b"), proof_of("c")]
  var paper = submit(sections)
  first = revise_to(sections, ["a", "b"])
  paper.record(day(0), first)
  relisted = revise_to([proof_of("a", ["c", "b", "c"]), sections[1], sections[2]], ["b", "a", "b"])
  expect paper.record(day(0), relisted) fails :repeated_revision
  (number, other) = each(
    (1, first),
    (0, revise_to(sections, ["a"])),
    (0, revise_to(Sections(sections.reversed()), ["a", "b"])),
    (0, revise_to(Sections(sections + [proof_of("d")]), ["a", "b"])),
    (0, revise_to([proof_of("a", ["b"]), sections[1], sections[2]], ["a", "b"])),
    (0, revise_to([sections[0], sections[1], Section { name: "c", kind: :statement }], ["a", "b"])),
  )
  paper.record(day(number), other)
  if other != first { paper.record(day(0), first) }
}

test "neither a submission nor a missing `changed` makes the next revision a repeat" {
  var paper = paper_after([])
  record_all(edit paper, day(0), [revise(["lemma", "theorem"]), rewrite([])])
  expect paper.version_count() == 3
}

// ---- Referees. The tests of how their names are compared are in names.tests.

test "a referee who has left has to be invited again" {
  var paper = paper_after([invite("Ann"), each(decline("Ann"), release("Ann"))])
  before = copy paper
  paper.record(day(1), each(agree("Ann"), decline("Ann"), release("Ann"), reply(:referee("Ann"))))
  expect paper == before
  chasing = each(remind(:referee("Ann")), extend(:referee("Ann"), 50))
  expect paper.record(day(2), chasing) fails :nothing_owed(_)
  paper.record(day(2), invite("Ann"))
  expect paper.record(day(2), invite("Ann")) fails :already_asked("Ann")
}

test "someone who was never invited can't answer, or be released" {
  var paper = paper_after([invite("Ann"), release("Ann")])
  expect paper.record(day(2), agree("Bo")) fails :no_invitation("Bo")
  expect paper.record(day(2), each(decline("Bo"), release("Bo"))) fails :not_referee("Bo")
}

test "no author can referee, wherever they are in the list" {
  submission = Submission { ..samples.submission(), authors: ["Ann", "Bo", "Cy"] }
  var paper = Paper(samples.rules(), day(0), submission)
  expect paper.record(day(1), invite(each("Ann", "Bo", "Cy"))) fails :is_author(_)
}

// ---- Reports and renewals

test "the parts of a report add up" {
  paper = paper_after([invite("Ann"), report("Ann", 1, ["lemma"]), report("Ann", 1, ["theorem"])])
  expect paper.versions[0].reports == Map.of_pairs([("Ann", Set.of(["lemma", "theorem"]))])
}

test "a report or a renewal has to name what exists" {
  var paper = paper_after([invite("Ann"), revise(["lemma"])])
  if each(false, true) { paper.record(day(1), release("Ann")) }
  expect paper.record(day(2), report("Bo", 1, [])) fails :not_referee("Bo")
  version = each(Int.min_value(), 0, 3)
  expect paper.record(day(2), report("Ann", version, [])) fails :no_version(_)
  expect paper.record(day(2), report("Ann", 2, ["theorem"])) fails :no_section("theorem", 2)
  expect paper.record(day(2), renew("Ann", 1, 2)) fails :no_report("Ann", 1)
  paper.record(day(2), report("Ann", 2, []))
  expect paper.record(day(2), renew("Ann", 2, each(1, 2))) fails :not_later
  expect paper.record(day(2), renew("Ann", 2, 3)) fails :no_version(3)
}

test "a report counts toward a revision only once it's renewed" {
  var paper = paper_after([invite("Ann"), report("Ann", 1, ["lemma"]), revise(["lemma"])])
  expect paper.has_checked("Ann", 1, "lemma") and not paper.has_report("Ann", 2)
  expect paper.referees["Ann"] == :reviewing(Deadline(day(91)))
  paper.record(day(2), renew("Ann", 1, 2))
  expect paper.has_checked("Ann", 2, "lemma") and paper.referees["Ann"] == :reported
}

test "a report that crosses a revision counts toward the version that was seen" {
  paper = paper_after([invite("Ann"), revise(["lemma"]), report("Ann", 1, ["lemma"])])
  expect paper.has_checked("Ann", 1, "lemma") and not paper.has_report("Ann", 2)
  expect paper.referees["Ann"] is :reviewing(_)
}

test "a renewal doesn't cover a section that's new, even if an older version had it" {
  paper = paper_after([
    invite("Ann"),
    report("Ann", 1, ["lemma", "theorem"]),
    revise(["theorem"]),
    renew("Ann", 1, 2),
    revise(["lemma", "theorem"]),
    renew("Ann", 2, 3),
  ])
  expect paper.has_checked("Ann", 3, "theorem") and not paper.has_checked("Ann", 3, "lemma")
}

test "a check reaches a later version only if the section has the kind that its referee saw" {
  kinds = [each(SectionKind.all), each(SectionKind.all), each(SectionKind.all)]
  drafts = kinds.map(kind => Sections([Section { name: "claim", kind }]))
  var paper =
    Paper(samples.rules(), day(0), Submission { ..samples.submission(), sections: drafts[0] })
  record_all(edit paper, day(1), [invite("Ann"), report("Ann", 1, ["claim"])])
  for at, sections in drafts[1..] { paper.record(day(1 + at), :revise(Revision { sections })) }

  // Only the two versions that a renewal names matter, and each renewal is a report.
  from_version = each(1, 2)
  record_all(edit paper, day(2), [renew("Ann", 1, 2), renew("Ann", from_version, 3)])
  expect paper.has_report("Ann", 2) and paper.has_report("Ann", 3)
  expect paper.has_checked("Ann", 2, "claim") == (kinds[1] == kinds[0])
  expect paper.has_checked("Ann", 3, "claim")
    == (kinds[2] == kinds[0] and kinds[from_version - 1] == kinds[0])
}

test "a renewal carries no check past a revision that affected its section" {
  var paper = paper_after([invite("Ann")])
  rewritten_in = each(2..=5)
  for version in 2..=5 {
    paper.record(day(version), rewrite(if version == rewritten_in { ["lemma"] } else { [] }))
  }

  record_all(edit paper, day(5), [report("Ann", 2, ["lemma", "theorem"]), renew("Ann", 2, 4)])
  expect paper.has_report("Ann", 4) and paper.has_checked("Ann", 4, "theorem")
  expect paper.has_checked("Ann", 4, "lemma") == (rewritten_in is 2 | 5)
}

test "a renewal carries a check though the section's uses were reordered" {
  var paper = submit([proof_of("a", ["b", "c"]), proof_of("b"), proof_of("c")])
  revision = revise_to([proof_of("c"), proof_of("b"), proof_of("a", ["c", "b", "c"])], [])
  record_all(edit paper, day(1), [
    invite("Ann"),
    report("Ann", 1, ["a"]),
    revision,
    renew("Ann", 1, 2),
  ])
  expect paper.has_checked("Ann", 2, "a")
}

// Ann checked every section of version 1, and version 2 rewrote the introduction and the lemma.
fn rewritten_paper() -> Paper {
  paper_after([
    invite("Ann"),
    report("Ann", 1, ["theorem", "lemma", "intro"]),
    rewrite(["intro", "lemma"]),
  ])
}

test "a referee has a required section to read again until they check it as it now is" {
  var paper = rewritten_paper()
  record_all(edit paper, day(2), [invite("Bo"), report("Bo", 2, ["lemma"]), rewrite(["theorem"])])
  expect paper.to_read_again("Ann") == ["lemma", "theorem"] and paper.to_read_again("Bo") == []
  paper.record(day(2), report("Ann", 2, ["lemma", "theorem"]))
  expect paper.to_read_again("Ann") == ["theorem"]
  paper.record(day(2), revise_to([proof_of("lemma")], []))
  expect paper.to_read_again("Ann") == []
}

test "a renewal that leaves sections to read again answers reminders, and a report is still owed" {
  var paper = rewritten_paper()
  record_all(edit paper, day(100), [remind(:referee("Ann")), renew("Ann", 1, 2)])
  expect paper.has_report("Ann", 2)
    and paper.referees["Ann"] is :reviewing(deadline)
    and deadline.due == day(91)
    and deadline.unanswered == []

  // Any report settles it, and a renewal doesn't unsettle it.
  for event in [report("Ann", 2, []), renew("Ann", 1, 2)] {
    paper.record(day(101), event)
    expect paper.referees["Ann"] == :reported and paper.to_read_again("Ann") == ["lemma"]
  }
}

test "such a renewal accepts an invitation, and doesn't bring back a referee who has left" {
  var paper = rewritten_paper()
  record_all(edit paper, day(2), [release("Ann"), renew("Ann", 1, 2)])
  expect paper.referees["Ann"] == :left
  record_all(edit paper, day(10), [invite("Ann"), renew("Ann", 1, 2)])
  expect paper.referees["Ann"] == :reviewing(Deadline(day(100)))
}

// ---- Objections

test "an objection needs an id of its own, and a section that the referee saw" {
  var paper = paper_after([invite("Ann"), object("Ann", 1, "gap", :major), revise(["theorem"])])
  expect paper.record(day(2), object("Ann", 1, "gap", :minor)) fails :repeated_objection("gap")
  expect paper.record(day(2), object("Ann", 2, "typo", :minor)) fails :no_section("lemma", 2)
  typo = Objection { id: "typo", severity: :minor, text: "" }
  twice = Report { referee: "Ann", version: 2, objections: [typo, typo] }
  expect paper.record(day(2), :report(twice)) fails :repeated_objection("typo")
}

test "an objection outlives its version, its section and its referee" {
  paper = paper_after([
    invite("Ann"),
    object("Ann", 1, "gap", :major),
    revise(["theorem"]),
    report("Ann", 2, ["theorem"]),
    release("Ann"),
  ])
  expect not paper.objections["gap"].is_resolved
}

test "an objection is resolved once, by its referee, on that version or a later one" {
  var paper = paper_after([invite("Ann"), revise(["lemma"]), object("Ann", 2, "gap", :major)])
  expect paper.record(day(2), resolve("Ann", "typo", 2)) fails :no_objection("typo")
  expect paper.record(day(2), resolve("Ann", "gap", 1)) fails :before_objection("gap")
  expect paper.record(day(2), resolve("Ann", "gap", 3)) fails :no_version(3)
  paper.record(day(2), resolve("Ann", "gap", 2))
  paper.record(day(2), revise(["lemma"]))
  expect paper.objections["gap"].is_resolved
  expect paper.record(day(2), resolve("Ann", "gap", 3)) fails :already_resolved("gap")
}

test "a referee who has reported can stand in for one who has left" {
  var paper = paper_after([invite("Ann"), invite("Bo"), object("Ann", 1, "gap", :major)])
  expect paper.record(day(2), resolve("Bo", "gap", 1)) fails :not_objector("Ann")
  paper.record(day(2), release("Ann"))
  expect paper.record(day(2), resolve("Cy", "gap", 1)) fails :not_referee("Cy")
  expect paper.record(day(2), resolve("Bo", "gap", 1)) fails :no_report("Bo", 1)
  paper.record(day(2), report("Bo", 1, []))
  paper.record(day(2), resolve("Bo", "gap", 1))
  expect paper.objections["gap"].is_resolved
}

fn Paper.state_of(self, id: Name) -> (Bool, Int?) {
  (@objections[id].is_resolved, @objections[id].reopened_by)
}

test "a resolved objection is reopened by each revision that affects its section" {
  var paper =
    paper_after([invite("Ann"), object("Ann", 1, "gap", :major), resolve("Ann", "gap", 1)])
  steps: List<(Event, (Bool, Int?))> = [
    (rewrite(["theorem"]), (true, none)),
    (rewrite(["lemma"]), (false, 3)),
    (rewrite(["lemma"]), (false, 4)),
    (revise_to([proof_of("theorem")], []), (false, 4)),
    (resolve("Ann", "gap", 3), (false, 4)),
    (resolve("Ann", "gap", 4), (true, none)),
    (revise_to([proof_of("theorem")], ["theorem"]), (true, none)),
    (rewrite([]), (false, 7)),
  ]
  for at, (event, state) in steps {
    paper.record(day(2 + at), event)
    expect paper.state_of("gap") == state
  }
}

test "an objection that was never resolved isn't reopened, until a resolution comes out of date" {
  var paper = paper_after([invite("Ann"), object("Ann", 1, "gap", :major), rewrite(["lemma"])])
  expect paper.state_of("gap") == (false, none)
  record_all(edit paper, day(100), [remind(:referee("Ann")), resolve("Ann", "gap", 1)])
  expect paper.state_of("gap") == (false, 2)
    and paper.referees["Ann"] is :reviewing(deadline)
    and deadline.unanswered == []
  paper.record(day(100), resolve("Ann", "gap", 2))
  expect paper.record(day(100), resolve("Ann", "gap", 1)) fails :already_resolved("gap")
}

test "renaming a section doesn't reopen an objection to its old name" {
  renamed = revise_to([proof_of("key lemma")], ["key lemma"])
  paper =
    paper_after([invite("Ann"), object("Ann", 1, "gap", :major), resolve("Ann", "gap", 1), renamed])
  expect paper.state_of("gap") == (true, none)
}

test "a minor objection, or one on the whole paper, stays resolved" {
  general = Objection { id: "scope", severity: :major, text: "Too narrow." }
  raised = each(
    object("Ann", 1, "scope", :minor),
    :report(Report { referee: "Ann", version: 1, objections: [general] }),
  )
  revision = rewrite(["intro", "lemma", "theorem"])
  var paper = paper_after([invite("Ann"), raised, revision, resolve("Ann", "scope", 1)])
  paper.record(day(2), revision)
  expect paper.state_of("scope") == (true, none)
}

// ---- Deadlines and reminders

test "a referee has 14 days to answer, and then 90 to report" {
  var paper = paper_after([invite("Ann")])
  expect paper.referees["Ann"] == :invited(Deadline(day(15)))
  paper.record(day(10), agree("Ann"))
  expect paper.referees["Ann"] == :reviewing(Deadline(day(100)))
}

test "a referee who agrees, or is taken to have, keeps a later deadline" {
  var paper = rewritten_paper()
  (until, due) = each((99, 100), (100, 100), (101, 101))
  record_all(edit paper, day(2), [release("Ann"), invite("Ann"), extend(:referee("Ann"), until)])
  paper.record(day(10), each(agree("Ann"), report("Ann", 1, []), renew("Ann", 1, 2)))
  expect paper.referees["Ann"] == :reviewing(Deadline(day(due)))
}

test "a deadline beyond the calendar is refused" {
  var paper = paper_after([])
  expect paper.record(Date { year: 9999, month: 12, day: 30 }, invite("Ann")) fails :past_calendar
}

test "an extension can't shorten a deadline, or end in the past" {
  var paper = paper_after([invite("Ann")])
  expect paper.record(day(2), extend(:referee("Ann"), 15)) fails :not_extension
  expect paper.record(day(30), extend(:referee("Ann"), 29)) fails :not_extension
}

test "a reminder or an extension needs something to be owed" {
  var paper = paper_after([invite("Ann"), report("Ann", 1, [])])
  party = each(Party.authors, :referee("Ann"), :referee("Bo"))
  event = each(remind(party), extend(party, 50))
  expect paper.record(day(2), event) fails :nothing_owed(_)
}

fn Paper.is_escalated(self, party: Party, today: Int) -> Bool {
  @deadline_of(party) is some(deadline) and deadline.urgency(@rules, day(today)) is :escalated
}

// Ann and the authors have each ignored two reminders.
fn neglected_paper() -> Paper {
  var paper = paper_after([invite("Ann"), agree("Ann"), decide(:revise)])
  for number in [100, 120] {
    paper.record(day(number), remind(:referee("Ann")))
    paper.record(day(number), remind(:authors))
  }

  paper
}

test "a reply or an extension ends only its own party's escalation" {
  var paper = neglected_paper()
  expect paper.is_escalated(:authors, 200) and paper.is_escalated(:referee("Ann"), 200)
  paper.record(day(200), each(reply(:authors), extend(:authors, 200)))
  expect not paper.is_escalated(:authors, 900) and paper.is_escalated(:referee("Ann"), 200)
}

test "a revision doesn't hide a silent referee" {
  var paper = neglected_paper()
  paper.record(day(200), revise(["lemma"]))
  expect paper.is_escalated(:referee("Ann"), 200)
  paper.record(day(201), report("Ann", 1, []))
  expect paper.deadline_of(:referee("Ann")) is some(deadline) and deadline.due == day(91)
  expect not paper.is_escalated(:referee("Ann"), 900)
}

// ---- Decisions and their notes

test "a paper with its proofs checked can be accepted, despite a minor objection" {
  paper = paper_after(clean_review() + [object("Ann", 1, "typo", :minor), decide(:accept)])
  expect paper.stage == :accepted and paper.blockers(each(Decision.all)) == [:closed]
}

test "acceptance is refused with every reason" {
  var paper = paper_after([
    invite("Ann"),
    report("Ann", 1, ["intro", "theorem"]),
    object("Ann", 1, "gap", :major),
  ])
  reasons: List<Blocker> = [
    :too_few_reports(ReportCount { received: 1, needed: 2 }),
    :unchecked_section("lemma"),
    :major_objection("gap"),
  ]
  expect paper.record(day(2), decide(:accept)) fails :blocked(given) and given == reasons
}

test "a late objection to an old version blocks acceptance of the new one" {
  var paper = paper_after(clean_review() + [invite("Cy"), revise(["lemma", "theorem"])])
  record_all(edit paper, day(2), [renew("Ann", 1, 2), renew("Bo", 1, 2)])
  expect paper.blockers(:accept) == []
  paper.record(day(3), object("Cy", 1, "gap", :major))
  expect paper.blockers(:accept) == [:major_objection("gap")]
}

test "while the authors revise, only rejection is open" {
  var paper = paper_after(clean_review() + [decide(:revise)])
  expect paper.stage == :revising(Deadline(day(61)))
  expect paper.blockers(each(:accept, :revise)) == [:awaiting_revision]
  expect paper.blockers(:reject) == []
  paper.record(day(2), revise(["lemma"]))
  expect paper.stage == :under_review
}

test "a journal can ask for reports before any decision" {
  rules = Rules { ..samples.rules(), reports_to_revise: 2, reports_to_reject: 1 }
  var paper = Paper(rules, day(0), samples.submission())
  expect paper.blockers(:reject) == [:too_few_reports(ReportCount { received: 0, needed: 1 })]
  record_all(edit paper, day(1), [invite("Ann"), report("Ann", 1, [])])
  expect paper.blockers(:reject) == [] and paper.blockers(:revise).size == 1
}

test "a paper keeps its latest decision's note, and no earlier one" {
  var paper = paper_after(clean_review() + [decide(:revise, "Shorten it.")])
  for event in [revise(["lemma", "theorem"]), renew("Ann", 1, 2), renew("Bo", 1, 2)] {
    paper.record(day(2), event)
    expect paper.note == Note { date: day(1), text: "Shorten it." }
  }

  later: NoteText? = each(none, " Thank you.\n")
  paper.record(day(3), decide(each(Decision.all), later))
  expect paper.note == later.map(text => Note { date: day(3), text })
}

test "a decision that's refused leaves the earlier note" {
  var paper = paper_after([decide(:revise, "Shorten it.")])
  expect paper.record(day(2), decide(:accept, "Well done.")) fails :blocked(_)
  paper.record(day(2), :withdraw)
  expect paper.record(day(3), decide(:reject, "Too late.")) fails :closed
  expect paper.note == Note { date: day(1), text: "Shorten it." }
}

test "a note can't name a referee, even one who has left" {
  var paper =
    paper_after([invite("Ann"), invite("Bo"), each(agree("Bo"), decline("Bo"), release("Bo"))])
  before = copy paper
  expect paper.record(
    day(2),
    decide(each(:revise, :reject), "Bo has doubts."),
  ) fails :named_in_note("Bo")
  expect paper == before
  paper.record(day(2), decide(:revise, "Zoë Park, please cite Cy's Bound in the Annals."))
}

test "someone whom the note names can be invited only once it's replaced" {
  var paper = paper_after([decide(:revise, "Cite Cy."), revise(["lemma"]), invite("Ann")])
  expect paper.record(day(2), invite("Cy")) fails :named_in_note("Cy")
  record_all(edit paper, day(2), [decide(:revise), invite("Cy")])
}

// ---- Mail that comes late, or answers nothing

// Cy still owes an answer, Dee has declined, and Ann has a minor objection.
fn closed_paper(ending: Event) -> Paper {
  others = [invite("Cy"), invite("Dee"), decline("Dee"), object("Ann", 1, "typo", :minor)]
  paper_after(clean_review() + others + [ending])
}

fn endings() -> List<Event> { [decide(:accept), decide(:reject), :withdraw] }

fn mail_about(who: Name) -> List<Event> {
  [
    report(who, 9, ["no such section"]),
    object(who, 1, "typo", :major),
    renew(who, 5, 0),
    resolve(who, "typo", 1),
    resolve(who, "no such objection", 9),
    agree(who),
    decline(who),
    release(who),
    reply(:referee(who)),
  ]
}

test "a closed paper takes mail from its authors and anyone it invited, whatever that names" {
  var paper = closed_paper(each(endings()))
  before = copy paper
  event = each(mail_about(each("Ann", "Cy", "Dee")) + [reply(:authors)])
  paper.record(day(30), event)
  late_reports: List<LateReport> = if event is :report(sent) {
    [LateReport { received: day(30), report: sent }]
  } else {
    []
  }

  expect paper == Paper { ..before, latest_date: day(30), late_reports }
}

test "a closed paper refuses every other event" {
  var paper = closed_paper(each(endings()))
  others = [revise(["lemma"]), invite("Dee"), remind(:referee("Cy")), extend(:referee("Cy"), 90)]
  event = each(mail_about("Eve") + others + endings() + [decide(:revise), remind(:authors)])
  expect paper.record(day(30), event) fails :closed
}

test "a reply from someone who owes nothing is ignored, unless they were never invited" {
  var paper = paper_after([invite("Ann"), report("Ann", 1, [])])
  before = copy paper
  expect paper.record(day(2), reply(:referee("Bo"))) fails :nothing_owed(_)
  paper.record(day(2), each(reply(:authors), reply(:referee("Ann")), agree("Ann")))
  expect paper == Paper { ..before, latest_date: day(2) }
}

test "agreeing again neither moves a deadline nor answers a reminder" {
  var paper = neglected_paper()
  before = copy paper
  paper.record(day(200), agree("Ann"))
  expect paper == Paper { ..before, latest_date: day(200) }
}
