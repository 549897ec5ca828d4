// Tests of the command: what referees and authors owe, and who may be a referee.
import server/scenarios { run_command }
import ./lines {
  agree, decide, decline, extend, invite, objection, one_proof, release, remind, renew, reply,
  report, revise, submit, the_authors, the_referee, two_proofs,
}
import ./running { expect_mistake, expect_output, with_history }

// ---- Referees, deadlines and reminders

test "a released referee's report and renewal count, and they owe nothing" with scenarios {
  history = [
    submit("2025-01-06", one_proof),
    invite("2025-01-07", "Ann"),
    invite("2025-01-07", "Bo"),
    release("2025-02-01", "Ann"),
    release("2025-02-01", "Bo"),
    decline("2025-02-05", "Bo"),
    agree("2025-02-06", "Ann"),
    report(
      "2025-03-01",
      "Ann",
      1,
      ["Lemma"],
      [objection("gap", "major", "The bound fails.", on: "Lemma")],
    ),
    decide("2025-03-03", "revise"),
    revise("2025-04-01", one_proof),
    renew("2025-05-01", "Ann", 1, 2),
  ]
  expected = """
    P: Gaps
    Version 2, under review
    Waiting on:
      the editor, to decide
    Reports on this version:
      Ann
    Sections:
      Lemma (proof): checked by Ann
    Unresolved objections:
      gap (major), by Ann, on Lemma of version 1: The bound fails.
    Decisions:
      accept: blocked
        major objection gap is unresolved
      revise: open
      reject: open

    """
  expect_output(history, "editor rules history P --on 2025-06-01", expected)
}

test "an extension outlasts an agreement, unless the time for a report is longer" with scenarios {
  history = [submit("2025-01-01", two_proofs)]
    + ["Ann", "Bo", "Cy"].map(name => invite("2025-01-02", name))
    + [
      extend("2025-01-03", the_referee("Ann"), "2025-12-31"),
      extend("2025-01-03", the_referee("Bo"), "2025-01-31"),
      extend("2025-01-03", the_referee("Cy"), "2025-11-30"),
      agree("2025-01-04", "Ann"),
      agree("2025-01-20", "Bo"),
      revise("2025-02-01", two_proofs),
      report("2025-02-05", "Cy", 1, ["Lemma"]),
    ]
  with_history(history, () => {
    expect run_command("editor rules history P --on 2025-06-01").stdout.lines()[2..8] == [
      "Waiting on:",
      "  Ann, for a report, due 2025-12-31",
      "  Bo, for a report, due 2025-03-21, late",
      "  Cy, for a new report or a renewal, due 2025-11-30",
      "  the editor, to remind Bo",
      "Reports on this version: none",
    ]
  })
}

test "a reminder that's recorded twice counts once" with scenarios {
  reminder = remind("2025-02-01", the_referee("Ann"))
  invitation = invite("2025-01-07", "Ann")
  expected = """
    P: Gaps
    Version 1, under review
    Waiting on:
      Ann, for an answer to the invitation, due 2025-01-21, late, 1 reminder unanswered
      the editor, to remind Ann
    Reports on this version: none
    Sections:
      Lemma (proof): UNCHECKED
    Unresolved objections: none
    Decisions:
      accept: blocked
        this version has 0 of 1 reports
        section Lemma is unchecked
      revise: open
      reject: open

    """
  expect_output(
    [submit("2025-01-06", one_proof), invitation, reminder, reminder],
    "editor rules history P --on 2025-02-12",
    expected,
  )
}

test "a referee is escalated once the time to answer their last reminder is up" with scenarios {
  referees = ["Ann", "Bo", "Cy"]
  var history: List<Text> = [submit("2025-01-01", one_proof)]
  history += referees.map(name => invite("2025-01-02", name))
  history += referees.map(name => remind("2025-01-20", the_referee(name)))
  history += [
    remind("2025-02-01", the_referee("Ann")),
    remind("2025-02-01", the_referee("Cy")),
    remind("2025-02-02", the_referee("Bo")),
    reply("2025-02-10", the_referee("Cy")),
  ]
  expected = """
    P: Gaps
    Version 1, under review
    Waiting on:
      Ann, for an answer to the invitation, due 2025-01-16, late, 2 reminders unanswered
      Bo, for an answer to the invitation, due 2025-01-16, late, 2 reminders unanswered
      Cy, for an answer to the invitation, due 2025-01-16, late
      the editor, to act on the silence of Ann (ESCALATED)
    Reports on this version: none
    Sections:
      Lemma (proof): UNCHECKED
    Unresolved objections: none
    Decisions:
      accept: blocked
        this version has 0 of 1 reports
        section Lemma is unchecked
      revise: open
      reject: open

    """
  expect_output(history, "editor rules history P --on 2025-02-12", expected)
}

test "the authors' extension starts their reminders again" with scenarios {
  history = [
    submit("2025-01-01", one_proof),
    invite("2025-01-02", "Ann"),
    report("2025-02-01", "Ann", 1, ["Lemma"]),
    decide("2025-02-10", "revise"),
    remind("2025-05-15", the_authors),
    extend("2025-05-20", the_authors, "2025-06-30"),
    remind("2025-07-01", the_authors),
  ]
  expected = """
    P: Gaps
    Version 1, being revised
    Waiting on:
      the authors, for a revision, due 2025-06-30, late, 1 reminder unanswered
      the editor, to remind the authors
    Reports on this version:
      Ann
    Sections:
      Lemma (proof): checked by Ann
    Unresolved objections: none
    Decisions:
      accept: blocked
        a revision has been requested
      revise: blocked
        a revision has been requested
      reject: open

    """
  expect_output(history, "editor rules history P --on 2025-07-12", expected)
}

// ---- Names

test "an author can't referee their paper under a retyped name" with scenarios {
  (author, referee) = each(
    ("Sean O'Neil", "Sean O´Neil"),
    ("山田 太郎", "山田太郎"),
    ("Jean-Pierre Roy", "Jean\u{2212}Pierre Roy"),
    ("\u{218}tefan Popa", "\u{15e}tefan Popa"),
  )
  history = [submit("2025-01-01", two_proofs, author: author), invite("2025-01-02", referee)]
  expect_mistake(history, 2, "{referee} is an author of the paper")
}

test "a referee can't count twice under a retyped name" with scenarios {
  (first, second) = each(("J. R. Smith", "J.R. Smith"), ("山田 太郎", "山田太郎"))
  invitations = [first, "山田 次郎", second].map(name => invite("2025-01-02", name))
  expect_mistake(
    [submit("2025-01-01", two_proofs)] + invitations,
    4,
    "this referee's name was first spelled {first}",
  )
}

test "a referee can't count twice under symbols that are read as their letters" with scenarios {
  history = [
    submit("2025-01-01", one_proof),
    invite("2025-01-02", "Ann"),
    invite("2025-01-03", "Ⓐⓝⓝ"),
  ]
  expect_mistake(history, 3, "this referee's name was first spelled Ann")
}
