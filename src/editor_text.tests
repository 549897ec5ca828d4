import ./review/events { Event, Objection, Report, Revision, Sections }
import ./review/paper { Paper }
import ./review/rules { Rules }
import ./review/samples {
  agree, clean_review, day, decide, invite, object, paper_after, proof_of, remind, report, revise,
  rewrite,
}

fn text_on(paper: Paper, today: Int) -> Text { render("P", Standing.of(paper, day(today))) }
fn text_after(history: [Event]) -> Text { text_on(paper_after(history), 1) }

// The lines under a title, without their indent.
fn under(title: Str, text: Str) -> List<Text> {
  var lines = List<Text>(), is_inside = false
  for line in text.lines() {
    if line.strip_prefix("  ") is some(rest) {
      if is_inside { lines.push(rest) }
    } else {
      is_inside = line == "{title}:"
    }
  }

  lines
}

test "a new paper has its empty lists marked" {
  expected = """
    P: On gaps
    Version 1, under review
    Waiting on:
      the editor, to invite 2 more referees
    Reports on this version: none
    Sections:
      intro (exposition): no check needed
      lemma (proof): UNCHECKED
      theorem (proof): UNCHECKED
    Unresolved objections: none
    Decisions:
      accept: blocked
        this version has 0 of 2 reports
        section lemma is unchecked
        section theorem is unchecked
      revise: open
      reject: open

    """
  expect text_after([]) == expected
}

test "one blocker is enough for acceptance to be printed as blocked" {
  alone: List<Event> = [invite("Ann"), report("Ann", 1, ["lemma", "theorem"])]
  skimmed: List<Event> = [
    invite("Ann"),
    invite("Bo"),
    report("Ann", 1, ["lemma"]),
    report("Bo", 1, []),
  ]
  (history, blocker) = each(
    (clean_review() + [object("Ann", 1, "gap", :major)], "major objection gap is unresolved"),
    (alone, "this version has 1 of 2 reports"),
    (skimmed, "section theorem is unchecked"),
  )
  expect under("Decisions", text_after(history))
    == ["accept: blocked", "  {blocker}", "revise: open", "reject: open"]
}

test "acceptance is printed as open when nothing blocks it" {
  text = text_after(clean_review() + [object("Ann", 1, "typo", :minor)])
  expect under("Decisions", text) == ["accept: open", "revise: open", "reject: open"]
  expect under("Waiting on", text) == ["the editor, to decide"]
}

test "a requested revision is printed as blocking all but rejection" {
  text = text_after(clean_review() + [decide(:revise)])
  expect text.starts_with("P: On gaps\nVersion 1, being revised\n")
  expect under("Decisions", text) == [
    "accept: blocked",
    "  a revision has been requested",
    "revise: blocked",
    "  a revision has been requested",
    "reject: open",
  ]
}

test "a closed paper is printed with its own outcome, and nothing more" {
  (ending, outcome) =
    each((decide(:accept), "accepted"), (decide(:reject), "rejected"), (:withdraw, "withdrawn"))
  expect text_after(clean_review() + [ending]) == "P: On gaps\nVersion 1, {outcome}\n"
}

test "each report after any outcome has its own line, in the order that they came" {
  (ending, outcome) =
    each((decide(:accept), "accepted"), (decide(:reject), "rejected"), (:withdraw, "withdrawn"))
  gap = Objection { id: "gap", severity: :major, text: "A gap." }
  twice = Event.report(Report { referee: "Bo", version: 1, objections: [gap, gap] })
  late = [twice, object("Ann", 1, "typo", :minor), object("Bo", 1, "gap", :major)]
  expect text_after(clean_review() + [ending] + late).lines()[1..] == [
    "Version 1, {outcome}",
    "Late report from Bo on 2020-01-02, with 2 major objections",
    "Late report from Ann on 2020-01-02, with 0 major objections",
    "Late report from Bo on 2020-01-02, with 1 major objection",
  ]
}

test "each party is printed with what they owe, and whether they're late" {
  var paper = paper_after([invite("Ann"), invite("Bo"), invite("Cy"), agree("Cy"), decide(:revise)])
  paper.record(day(16), remind(:referee("Ann")))
  expect under("Waiting on", text_on(paper, 16)) == [
    "the authors, for a revision, due 2020-03-02",
    "Ann, for an answer to the invitation, due 2020-01-16, late, 1 reminder unanswered",
    "Bo, for an answer to the invitation, due 2020-01-16, late",
    "Cy, for a report, due 2020-04-01",
    "the editor, to remind Bo",
  ]
}

test "the sections to read again come last on a referee's line" {
  var paper = paper_after([
    invite("Ann"),
    report("Ann", 1, ["theorem", "lemma"]),
    rewrite(["theorem", "lemma"]),
  ])
  paper.record(day(92), remind(:referee("Ann")))
  expect under("Waiting on", text_on(paper, 92))[0]
    == "Ann, for a new report or a renewal, due 2020-04-01, late, 1 reminder unanswered, to read again: lemma; theorem"
}

test "every referee who checked a section is printed, and the editor is asked to fill a gap" {
  both: List<Name> = ["intro", "lemma"]
  text = text_after([invite("Ann"), invite("Bo"), report("Ann", 1, both), report("Bo", 1, both)])
  expect under("Reports on this version", text) == ["Ann", "Bo"]
  expect under("Sections", text) == [
    "intro (exposition): checked by Ann; Bo",
    "lemma (proof): checked by Ann; Bo",
    "theorem (proof): UNCHECKED",
  ]
  expect under("Waiting on", text)
    == ["the editor, to find someone for the unchecked sections", "the editor, to decide"]
}

test "a section is printed as unchecked only if the journal requires its kind" {
  rules = Rules { ..samples.rules(), required_kinds: [:exposition] }
  expect under("Sections", text_on(Paper(rules, day(0), samples.submission()), 1)) == [
    "intro (exposition): UNCHECKED",
    "lemma (proof): no check needed",
    "theorem (proof): no check needed",
  ]
}

test "a section is printed with the latest version that affected it, and how" {
  sections: Sections = [proof_of("lemma"), proof_of("theorem", ["lemma"]), proof_of("aside")]
  lists: List<List<Name>> = [[], ["lemma"], []]
  history = lists.map(changed => Event.revise(Revision { sections, changed }))
  expect under("Sections", text_after(history[..1])) == [
    "lemma (proof): UNCHECKED",
    "theorem (proof): UNCHECKED, changed in version 2",
    "aside (proof): UNCHECKED, changed in version 2",
  ]
  expect under("Sections", text_after(history)) == [
    "lemma (proof): UNCHECKED, changed in version 3",
    "theorem (proof): UNCHECKED, rests on a change in version 3",
    "aside (proof): UNCHECKED, changed in version 2",
  ]
}

test "an objection is printed with the version that it's about" {
  general = Objection { id: "long", severity: :minor, text: " Too\n\tlong. " }
  text = text_after([
    invite("Ann"),
    revise(["lemma"]),
    revise(["theorem"]),
    object("Ann", 2, "gap", :major),
    :report(Report { referee: "Ann", version: 3, objections: [general] }),
  ])
  expect under("Unresolved objections", text) == [
    "gap (major), by Ann, on lemma of version 2: A gap. Yours, Ann",
    "long (minor), by Ann, on the whole of version 3: Too long.",
  ]
}
