// These tests run the real main on a simulated machine. Those that call `with_demo` use the demo's
// files. The others use `small_rules`, and write their own histories.
import json
import server/scenarios { CommandResult, run_command, write_file }
import ./history_lines {
  about, agree, decide, decline, extend, invite, objection, proof_of, release, remind, renew, reply,
  report, resolve, revise, rewrite, section, submit, the_authors, the_referee, with_null, withdraw,
}

const demo_rules: Str = embed "../demo/rules.json"
const demo_history: Str = embed "../demo/history.jsonl"

const small_rules = `{"required_kinds":["proof"],"reports_to_accept":1,"invitation_days":14,"report_days":60,"revision_days":90,"reminder_days":10,"reminders_to_escalate":2}`

const one_proof: List<Text> = [proof_of("Lemma")]

const two_proofs: List<Text> = [proof_of("Lemma"), proof_of("Main")]

const linked_sections: List<Text> = [
  proof_of("Lemma"),
  proof_of("Main", ["Lemma"]),
  proof_of("Aside"),
]

const lemma_gap = objection("gap", "major", "Not uniform.", on: "Lemma")

// ---- Running the command

fn with_files(rules: Str, history: Str, scene: fn()) {
  scenarios.run(main, autostart: false, files: [("rules", rules), ("history", history)], scene)
}

fn with_demo(scene: fn()) { with_files(demo_rules, demo_history, scene) }

fn with_history(history: [Text], scene: fn()) {
  with_files(small_rules, history.join("\n") + "\n", scene)
}

// Replaces the history in the middle of a scene.
fn write_history(history: [Text]) { write_file("history", history.join("\n")) }

// The command succeeds, and prints just this.
fn expect_output(history: [Text], command: Str, expected: Str) {
  with_history(history, () => {
    expect run_command(command) == CommandResult { stdout: expected }
  })
}

// The editor is told the line and the reason, and the authors neither.
fn expect_mistake(history: [Text], line_number: Int, reason: Str, options: Str = "") {
  with_history(history, () => {
    expect run_command("editor rules history {options}") == mistake_on(line_number, reason)
    expect run_command("author rules history P") == unexplained_mistake()
  })
}

fn mistake_on(line_number: Int, reason: Str) -> CommandResult {
  CommandResult { exit_code: 1, stderr: "standing: history: line {line_number}: {reason}\n" }
}

fn unexplained_mistake() -> CommandResult {
  CommandResult {
    exit_code: 1,
    stderr: "standing: the history has a mistake, which the editor can see\n",
  }
}

// ---- The editor's view

test "the editor sees whom a paper is waiting on, and what blocks acceptance" with scenarios {
  expected = """
    M-17: Short gaps between squarefree numbers
    Version 2, under review
    Waiting on:
      Bo Lindqvist, for a new report or a renewal, due 2025-06-17, late, 2 reminders unanswered
      the editor, to act on the silence of Bo Lindqvist (ESCALATED)
    Reports on this version:
      Ann Okafor
    Sections:
      Introduction (exposition): no check needed
      Sieve lemma (proof): UNCHECKED
      Main theorem (proof): checked by Ann Okafor
    Unresolved objections:
      okafor-1 (minor), by Ann Okafor, on the whole of version 1: Cite my 2019 paper.
      uniformity (major), by Bo Lindqvist, on Sieve lemma of version 1: The error term isn't uniform in q.
    Decisions:
      accept: blocked
        this version has 1 of 2 reports
        section Sieve lemma is unchecked
        major objection uniformity is unresolved
      revise: open
      reject: open

    """
  with_demo(() => {
    expect run_command("editor rules history M-17 --on 2025-09-01") == CommandResult {
      stdout: expected,
      stderr: "standing: left out 6 events after 2025-09-01\n",
    }
  })
}

test "without an id, the editor sees every paper" with scenarios {
  with_demo(() => {
    all = run_command("editor rules history --on 2026-01-01")
    second = run_command("editor rules history M-42 --on 2026-01-01")
    first = "M-17: Short gaps between squarefree numbers\nVersion 2, accepted\n"
    expect all == CommandResult { stdout: "{first}\n{second.stdout}" }
    expect second.stdout.contains("  the editor, to invite 2 more referees\n")
  })
}

test "a major objection alone blocks acceptance" with scenarios {
  expected = """
    Decisions:
      accept: blocked
        major objection uniformity is unresolved
      revise: open
      reject: open

    """
  with_demo(() => {
    write_file("history", demo_history.lines()[..20].join("\n"))
    expect run_command("editor rules history M-17").stdout.ends_with(expected)
  })
}

test "the rules file says which sections need a check" with scenarios {
  with_demo(() => {
    expect run_command("editor rules history M-42").stdout
      .contains("  Enumeration (computation): UNCHECKED\n")
    write_file("rules", demo_rules.replace(`, "computation"`, ""))
    expect run_command("editor rules history M-42").stdout
      .contains("  Enumeration (computation): no check needed\n")
    write_file("rules", demo_rules.replace(`"computation"`, `"exposition"`))
    expect run_command("author rules history M-17").exit_code == 1
    expect run_command("editor rules history").stderr.contains("section Introduction is unchecked")
  })
}

test "an objection's words stay on their line" with scenarios {
  with_demo(() => {
    write_file("history", demo_history.replace("Cite my", `\u001b[2J\n  accept: open\n`))
    shown = run_command("editor rules history --on 2025-09-01").stdout
    expect not shown.has(27) and not shown.lines().has("  accept: open")
  })
}

test "an objection's manual line breaks are printed as spaces" with scenarios {
  words = `\u2029Not\u000buniform\u0085\nin\u2028q.`
  history = noted_history(none).map(line => line.replace("Not uniform.", words))
  with_history(history, () => {
    expect run_command("editor rules history").stdout
      .lines()
      .has("  gap (major), by Ann, on Main of version 1: Not uniform in q.")
  })
}

test "each decision needs its own number of reports" with scenarios {
  rules = small_rules
    .replace(`"proof"`, `"proof","computation"`)
    .replace(
      `"reports_to_accept":1`,
      `"reports_to_accept":3,"reports_to_revise":2,"reports_to_reject":1`,
    )
  history = [
    submit("2025-01-01", [proof_of("Lemma"), section("Tables", "computation")]),
    invite("2025-01-02", "Ann"),
    invite("2025-01-02", "Bo"),
    decline("2025-01-05", "Bo"),
    agree("2025-01-06", "Bo"),  // This is ignored, so Bo isn't waited on.
    report("2025-02-01", "Ann", 1, ["Lemma"]),
  ]
  expected = """
    P: Gaps
    Version 1, under review
    Waiting on:
      the editor, to invite 2 more referees
    Reports on this version:
      Ann
    Sections:
      Lemma (proof): checked by Ann
      Tables (computation): UNCHECKED
    Unresolved objections: none
    Decisions:
      accept: blocked
        this version has 1 of 3 reports
        section Tables is unchecked
      revise: blocked
        this version has 1 of 2 reports
      reject: open

    """
  with_history(history, () => {
    write_file("rules", rules)
    expect run_command("editor rules history P --on 2025-02-02")
      == CommandResult { stdout: expected }
  })
}

// ---- The authors' summary

test "the authors see their deadline, and where the objections are" with scenarios {
  expected = """
    Version 1, received 2024-02-05
    The editor has asked for a revision, due 2025-02-28.
    Objections at the latest decision:
      minor, on the whole of version 1
      major, on section 2 of version 1

    """
  with_demo(() => {
    expect run_command("author rules history M-17 --on 2025-01-01")
      == CommandResult { stdout: expected }
  })
}

test "on no day does the authors' summary depend on a referee's name" with scenarios {
  names = ["Ann", "Okafor", "okafor", "Bo", "Lindqvist", "Cy", "Novak", "Dee", "Haddad"]
  var renamed = demo_history.replace("Short gaps", "Okafor's gaps").replace("Sieve", "Lindqvist's")
  with_demo(() => {
    write_file("named", renamed)
    for name in names { renamed = renamed.replace(name, "{name}x") }
    write_file("renamed", renamed)
    for line in demo_history.lines() {
      date = json.parse(line).at("date").text()
      shown = run_command("author rules named M-17 --on {date}")
      expect shown.exit_code == 0
        and not names.any(name => (shown.stdout + shown.stderr).contains(name))
      expect shown == run_command("author rules renamed M-17 --on {date}")
    }
  })
}

test "both commands tell a rejection or a withdrawal from an acceptance" with scenarios {
  (event, outcome) = each((`"decide","decision":"reject"`, "rejected"), (`"withdraw"`, "withdrawn"))
  with_demo(() => {
    write_file("history", demo_history.replace(`"decide","decision":"accept"`, event))
    expect run_command("editor rules history M-17").stdout
      == "M-17: Short gaps between squarefree numbers\nVersion 2, {outcome}\n"
    expect run_command("author rules history M-17").stdout
      .starts_with("Version 2, received 2025-02-17\nThe paper was {outcome}.\n")
  })
}

test "the authors don't yet see an objection that arrives during a requested revision"
    with scenarios {
  history = [
    submit("2025-01-01", one_proof),
    invite("2025-01-02", "Ann"),
    invite("2025-01-02", "Bo"),
    report("2025-02-01", "Ann", 1, objections: [objection("cite", "minor", "Cite more.")]),
    decide("2025-02-10", "revise"),
    report("2025-02-20", "Bo", 1, objections: [lemma_gap]),
    extend("2025-03-01", the_authors, "2025-06-30"),
  ]
  expected = """
    Version 1, received 2025-01-01
    The editor has asked for a revision, due 2025-06-30.
    Objections at the latest decision:
      minor, on the whole of version 1

    """
  expect_output(history, "author rules history P", expected)
}

// ---- Mistakes and exit codes

// The demo's history, as it would be if the editor had accepted before the objection was resolved.
fn hasty_history() -> Text {
  demo_history.lines().filter(line => not line.contains(`"resolve"`)).join("\n")
}

test "a history that breaks the rules is refused, whichever day is asked for" with scenarios {
  reason = "that decision isn't open: major objection uniformity is unresolved"
  with_demo(() => {
    write_file("history", hasty_history())
    expect run_command("editor rules history --on 2024-03-01") == mistake_on(21, reason)
  })
}

test "each other mistake has its exit code" with scenarios {
  with_demo(() => {
    expect run_command("editor rules history M-9 --on 2026-01-01") == CommandResult {
      exit_code: 1,
      stderr: "standing: no paper M-9 was submitted by 2026-01-01\n",
    }

    expect run_command("editor history history").exit_code == 1
    expect run_command("editor rules x")
      == CommandResult { exit_code: 2, stderr: "standing: \"x\": no such file or folder\n" }
    expect run_command("editor rules history --on 2026-02-30").exit_code == 2
  })
}

test "a mistake in the history doesn't name a referee to the authors" with scenarios {
  stray = about("M-17", [remind("2024-03-02", the_referee("Cy Novak"))])
  with_demo(() => {
    write_history(demo_history.lines()[..7].map(line => "{line}") + stray)
    expect run_command("editor rules history").stderr.contains("Cy Novak")
    expect run_command("author rules history M-17") == unexplained_mistake()
  })
}

test "an unknown paper or swapped files tell the authors nothing of the history" with scenarios {
  with_demo(() => {
    expect run_command("author rules history M-1 --on 2026-01-01") == CommandResult {
      exit_code: 1,
      stderr: "standing: no paper M-1 was submitted by 2026-01-01\n",
    }

    expect run_command("author history rules M-17") == CommandResult {
      exit_code: 1,
      stderr: "standing: history: must be JSON, but has a syntax error at line 2, column 1\n",
    }
  })
}

// ---- Which day is shown

test "without a day, both commands count an event of any date" with scenarios {
  with_demo(() => {
    today = time.date(Clock.now())
    for date in [today, today.plus_days(1) else panic("it's in the calendar"), last_day] {
      write_file("history", demo_history.replace("2025-12-08", "{date}"))
      expect run_command("author rules history M-17").stdout.contains("accepted")
      expect run_command("editor rules history M-17") == CommandResult {
        stdout: "M-17: Short gaps between squarefree numbers\nVersion 2, accepted\n",
      }
    }
  })
}

test "without a day, today decides who's late, whatever the dates of later events" with scenarios {
  with_history([], () => {
    today = time.date(Clock.now())
    var history: List<Text> = [submit("2000-01-01", one_proof)]
    for (referee, days) in [("Ann", -15), ("Bo", -14), ("Cy", 400)] {
      date = today.plus_days(days) else panic("it's in the calendar")
      history.push(invite("{date}", referee))
    }

    write_history(history)
    lines = run_command("editor rules history").stdout.lines().map(line => "{line}")
    waits = lines.filter(line => line.contains("for an answer"))
    expect waits.map(line => line.ends_with(", late")) == [true, false, false]
  })
}

test "a major objection with a mistyped year still blocks acceptance" with scenarios {
  history = [
    submit("2025-01-06", one_proof),
    invite("2025-01-07", "Ann"),
    report("2025-02-01", "Ann", 1, ["Lemma"]),
    report("2205-02-08", "Ann", 1, objections: [
      objection("gap", "major", "The bound fails.", on: "Lemma"),
    ]),
  ]
  expected = """
    P: Gaps
    Version 1, under review
    Waiting on:
      the editor, to decide
    Reports on this version:
      Ann
    Sections:
      Lemma (proof): checked by Ann
    Unresolved objections:
      gap (major), by Ann, on Lemma of version 1: The bound fails.
    Decisions:
      accept: blocked
        major objection gap is unresolved
      revise: open
      reject: open

    """
  expect_output(history, "editor rules history P", expected)
}

// ---- Referees, deadlines and reminders

test "a released referee's report and renewal count, and they owe nothing" with scenarios {
  history = [
    submit("2025-01-06", one_proof),
    invite("2025-01-07", "Ann"),
    invite("2025-01-07", "Bo"),
    release("2025-02-01", "Ann"),
    release("2025-02-01", "Bo"),
    decline("2025-02-05", "Bo"),
    agree("2025-02-06", "Ann"),
    report(
      "2025-03-01",
      "Ann",
      1,
      ["Lemma"],
      [objection("gap", "major", "The bound fails.", on: "Lemma")],
    ),
    decide("2025-03-03", "revise"),
    revise("2025-04-01", one_proof),
    renew("2025-05-01", "Ann", 1, 2),
  ]
  expected = """
    P: Gaps
    Version 2, under review
    Waiting on:
      the editor, to decide
    Reports on this version:
      Ann
    Sections:
      Lemma (proof): checked by Ann
    Unresolved objections:
      gap (major), by Ann, on Lemma of version 1: The bound fails.
    Decisions:
      accept: blocked
        major objection gap is unresolved
      revise: open
      reject: open

    """
  expect_output(history, "editor rules history P --on 2025-06-01", expected)
}

test "an extension outlasts an agreement, unless the time for a report is longer" with scenarios {
  history = [submit("2025-01-01", two_proofs)]
    + ["Ann", "Bo", "Cy"].map(name => invite("2025-01-02", name))
    + [
      extend("2025-01-03", the_referee("Ann"), "2025-12-31"),
      extend("2025-01-03", the_referee("Bo"), "2025-01-31"),
      extend("2025-01-03", the_referee("Cy"), "2025-11-30"),
      agree("2025-01-04", "Ann"),
      agree("2025-01-20", "Bo"),
      revise("2025-02-01", two_proofs),
      report("2025-02-05", "Cy", 1, ["Lemma"]),
    ]
  with_history(history, () => {
    expect run_command("editor rules history P --on 2025-06-01").stdout.lines()[2..8] == [
      "Waiting on:",
      "  Ann, for a report, due 2025-12-31",
      "  Bo, for a report, due 2025-03-21, late",
      "  Cy, for a new report or a renewal, due 2025-11-30",
      "  the editor, to remind Bo",
      "Reports on this version: none",
    ]
  })
}

test "a reminder that's recorded twice counts once" with scenarios {
  reminder = remind("2025-02-01", the_referee("Ann"))
  invitation = invite("2025-01-07", "Ann")
  expected = """
    P: Gaps
    Version 1, under review
    Waiting on:
      Ann, for an answer to the invitation, due 2025-01-21, late, 1 reminder unanswered
      the editor, to remind Ann
    Reports on this version: none
    Sections:
      Lemma (proof): UNCHECKED
    Unresolved objections: none
    Decisions:
      accept: blocked
        this version has 0 of 1 reports
        section Lemma is unchecked
      revise: open
      reject: open

    """
  expect_output(
    [submit("2025-01-06", one_proof), invitation, reminder, reminder],
    "editor rules history P --on 2025-02-12",
    expected,
  )
}

test "a referee is escalated once the time to answer their last reminder is up" with scenarios {
  referees = ["Ann", "Bo", "Cy"]
  var history: List<Text> = [submit("2025-01-01", one_proof)]
  history += referees.map(name => invite("2025-01-02", name))
  history += referees.map(name => remind("2025-01-20", the_referee(name)))
  history += [
    remind("2025-02-01", the_referee("Ann")),
    remind("2025-02-01", the_referee("Cy")),
    remind("2025-02-02", the_referee("Bo")),
    reply("2025-02-10", the_referee("Cy")),
  ]
  expected = """
    P: Gaps
    Version 1, under review
    Waiting on:
      Ann, for an answer to the invitation, due 2025-01-16, late, 2 reminders unanswered
      Bo, for an answer to the invitation, due 2025-01-16, late, 2 reminders unanswered
      Cy, for an answer to the invitation, due 2025-01-16, late
      the editor, to act on the silence of Ann (ESCALATED)
    Reports on this version: none
    Sections:
      Lemma (proof): UNCHECKED
    Unresolved objections: none
    Decisions:
      accept: blocked
        this version has 0 of 1 reports
        section Lemma is unchecked
      revise: open
      reject: open

    """
  expect_output(history, "editor rules history P --on 2025-02-12", expected)
}

test "the authors' extension starts their reminders again" with scenarios {
  history = [
    submit("2025-01-01", one_proof),
    invite("2025-01-02", "Ann"),
    report("2025-02-01", "Ann", 1, ["Lemma"]),
    decide("2025-02-10", "revise"),
    remind("2025-05-15", the_authors),
    extend("2025-05-20", the_authors, "2025-06-30"),
    remind("2025-07-01", the_authors),
  ]
  expected = """
    P: Gaps
    Version 1, being revised
    Waiting on:
      the authors, for a revision, due 2025-06-30, late, 1 reminder unanswered
      the editor, to remind the authors
    Reports on this version:
      Ann
    Sections:
      Lemma (proof): checked by Ann
    Unresolved objections: none
    Decisions:
      accept: blocked
        a revision has been requested
      revise: blocked
        a revision has been requested
      reject: open

    """
  expect_output(history, "editor rules history P --on 2025-07-12", expected)
}

// ---- Names

test "an author can't referee their paper under a retyped name" with scenarios {
  (author, referee) = each(
    ("Sean O'Neil", "Sean O´Neil"),
    ("山田 太郎", "山田太郎"),
    ("Jean-Pierre Roy", "Jean\u{2212}Pierre Roy"),
    ("\u{218}tefan Popa", "\u{15e}tefan Popa"),
  )
  history = [submit("2025-01-01", two_proofs, author: author), invite("2025-01-02", referee)]
  expect_mistake(history, 2, "{referee} is an author of the paper")
}

test "a referee can't count twice under a retyped name" with scenarios {
  (first, second) = each(("J. R. Smith", "J.R. Smith"), ("山田 太郎", "山田太郎"))
  invitations = [first, "山田 次郎", second].map(name => invite("2025-01-02", name))
  expect_mistake(
    [submit("2025-01-01", two_proofs)] + invitations,
    4,
    "this referee's name was first spelled {first}",
  )
}

test "a referee can't count twice under symbols that are read as their letters" with scenarios {
  history = [
    submit("2025-01-01", one_proof),
    invite("2025-01-02", "Ann"),
    invite("2025-01-03", "Ⓐⓝⓝ"),
  ]
  expect_mistake(history, 3, "this referee's name was first spelled Ann")
}

// ---- Revisions

test "a revision without `changed` is a mistake after one that has it" with scenarios {
  unlisted = revise("2025-04-01", two_proofs)
  history = [
    submit("2025-01-01", two_proofs),
    revise("2025-02-01", two_proofs),
    rewrite("2025-03-01", two_proofs, []),
    each(unlisted, with_null("changed", unlisted)),
  ]
  reason = "the revision needs `changed`, since this paper has `uses` or `changed`"
  expect_mistake(history, 4, reason)
}

test "a section can't use one that its version has dropped" with scenarios {
  dropped = [proof_of("Main", ["Lemma"]), proof_of("Aside")]
  history = [
    submit("2025-01-01", linked_sections),
    rewrite("2025-02-01", linked_sections, ["Aside"]),
    rewrite("2025-03-01", dropped, ["Main"]),
  ]
  expect_mistake(history, 3, "version 3 has no section named Lemma")
}

const repeated_revision = "the paper's previous revision has the same date, sections and `changed`"

test "a revision that's recorded twice is a mistake" with scenarios {
  history =
    noted_history(request) + [revise("2025-03-01", two_proofs), revise("2025-03-01", two_proofs)]
  expect_mistake(history, 6, repeated_revision)
}

test "a day may have different revisions, but not one again after other lines" with scenarios {
  history = [
    submit("2025-01-01", one_proof),
    rewrite("2025-03-01", two_proofs, ["Lemma"]),
    rewrite("2025-03-01", two_proofs, ["Lemma", "Main"]),
    invite("2025-03-01", "Ann"),
    rewrite("2025-03-01", two_proofs, ["Main", "Lemma"]),
  ]
  expect_mistake(history, 5, repeated_revision)
}

// ---- Renewals

test "a renewal doesn't check a statement that became a proof" with scenarios {
  history = [
    submit("2025-01-06", [proof_of("Lemma"), section("Claim", "statement")]),
    invite("2025-01-07", "Ann"),
    report("2025-02-01", "Ann", 1, ["Lemma", "Claim"]),
    revise("2025-03-01", [proof_of("Lemma"), proof_of("Claim")]),
    renew("2025-03-10", "Ann", 1, 2),
  ]
  expected = """
    P: Gaps
    Version 2, under review
    Waiting on:
      the editor, to find someone for the unchecked sections
      the editor, to decide
    Reports on this version:
      Ann
    Sections:
      Lemma (proof): checked by Ann
      Claim (proof): UNCHECKED
    Unresolved objections: none
    Decisions:
      accept: blocked
        section Claim is unchecked
      revise: open
      reject: open

    """
  accepted = decide("2025-05-01", "accept")
  reason = "that decision isn't open: section Claim is unchecked"
  expect_output(history, "editor rules history P --on 2025-04-01", expected)
  expect_mistake(history + [accepted], 6, reason, options: "P")
}

// The main proof rests on the lemma through a statement. The lemma is rewritten, and Ann renews.
fn renewed_history() -> List<Text> {
  sections = [
    section("Intro", "exposition"),
    proof_of("Main", ["Bound"]),
    section("Bound", "statement", ["Lemma"]),
    proof_of("Lemma"),
    proof_of("Aside"),
  ]
  [
    submit("2025-01-01", sections),
    invite("2025-01-02", "Ann"),
    report("2025-02-01", "Ann", 1, ["Intro", "Lemma", "Bound", "Main", "Aside"]),
    rewrite("2025-03-01", sections, ["Lemma", "Intro"]),
    remind("2025-05-02", the_referee("Ann")),
    renew("2025-05-05", "Ann", 1, 2),
  ]
}

test "a renewal doesn't check a rewritten lemma, or the proof that rests on it" with scenarios {
  expected = """
    P: Gaps
    Version 2, under review
    Waiting on:
      Ann, for a report, due 2025-04-30, late, to read again: Main; Lemma
    Reports on this version:
      Ann
    Sections:
      Intro (exposition): no check needed, changed in version 2
      Main (proof): UNCHECKED, rests on a change in version 2
      Bound (statement): no check needed, rests on a change in version 2
      Lemma (proof): UNCHECKED, changed in version 2
      Aside (proof): checked by Ann
    Unresolved objections: none
    Decisions:
      accept: blocked
        section Main is unchecked
        section Lemma is unchecked
      revise: open
      reject: open

    """
  expect_output(renewed_history(), "editor rules history --on 2025-05-06", expected)
}

test "a new report opens acceptance, and mail that answers nothing is ignored" with scenarios {
  more = [
    agree("2025-05-07", "Ann"),
    report("2025-05-20", "Ann", 2, ["Lemma", "Main"]),
    reply("2025-05-21", the_referee("Ann")),
    reply("2025-05-21", the_authors),
    agree("2025-05-22", "Ann"),
  ]
  expected = """
    P: Gaps
    Version 2, under review
    Waiting on:
      the editor, to decide
    Reports on this version:
      Ann
    Sections:
      Intro (exposition): no check needed, changed in version 2
      Main (proof): checked by Ann, rests on a change in version 2
      Bound (statement): no check needed, rests on a change in version 2
      Lemma (proof): checked by Ann, changed in version 2
      Aside (proof): checked by Ann
    Unresolved objections: none
    Decisions:
      accept: open
      revise: open
      reject: open

    """
  expect_output(renewed_history() + more, "editor rules history --on 2025-06-01", expected)
}

test "a change that isn't listed still goes round a circle, and outlasts a later version"
    with scenarios {
  first = [
    proof_of("A", ["B"]),
    proof_of("B", ["A", "C"]),
    proof_of("C"),
    proof_of("D", ["E", "F"]),
    proof_of("E"),
    proof_of("F"),
    section("G", "statement"),
  ]
  later = [
    proof_of("A", ["B"]),
    proof_of("B", ["A", "C"]),
    proof_of("C", ["New"]),
    proof_of("D", ["F", "E", "F"]),
    proof_of("E"),
    proof_of("F"),
    proof_of("G"),
    proof_of("New"),
  ]
  history = [
    submit("2025-01-01", first),
    invite("2025-01-02", "Ann"),
    report("2025-02-01", "Ann", 1, ["A", "B", "C", "D", "E", "F", "G"]),
    rewrite("2025-03-01", later, []),
    rewrite("2025-03-10", later, []),
    renew("2025-03-20", "Ann", 1, 3),
  ]
  expected = """
    P: Gaps
    Version 3, under review
    Waiting on:
      Ann, for a report, due 2025-04-30, to read again: A; B; C; G
    Reports on this version:
      Ann
    Sections:
      A (proof): UNCHECKED, rests on a change in version 2
      B (proof): UNCHECKED, rests on a change in version 2
      C (proof): UNCHECKED, changed in version 2
      D (proof): checked by Ann
      E (proof): checked by Ann
      F (proof): checked by Ann
      G (proof): UNCHECKED, changed in version 2
      New (proof): UNCHECKED, changed in version 2
    Unresolved objections: none
    Decisions:
      accept: blocked
        section A is unchecked
        section B is unchecked
        section C is unchecked
        section G is unchecked
        section New is unchecked
      revise: open
      reject: open

    """
  expect_output(history, "editor rules history --on 2025-04-01", expected)
}

// ---- Objections

// Ann is satisfied by version 2, and then version 3 rewrites the lemma.
fn reopened_history() -> List<Text> {
  objections = [
    objection("gap", "major", "Not uniform.", on: "Main"),
    objection("typo", "minor", "A sign.", on: "Lemma"),
    objection("scope", "major", "Too narrow."),
    objection("case", "major", "A case is missing.", on: "Aside"),
    objection("limit", "major", "Why converge?", on: "Lemma"),
    objection("cite", "minor", "Cite more."),
  ]
  checked = ["Lemma", "Main", "Aside"]
  [
    submit("2025-01-01", linked_sections),
    invite("2025-01-02", "Ann"),
    report("2025-02-01", "Ann", 1, checked, objections),
    decide("2025-02-02", "revise"),
    rewrite("2025-03-01", linked_sections, ["Lemma", "Main", "Aside"]),
    report("2025-03-10", "Ann", 2, checked),
    resolve("2025-03-10", "Ann", "gap", 2),
    resolve("2025-03-10", "Ann", "typo", 2),
    resolve("2025-03-10", "Ann", "scope", 2),
    resolve("2025-03-10", "Ann", "case", 2),
    rewrite("2025-04-01", linked_sections, ["Lemma"]),
    resolve("2025-04-02", "Ann", "limit", 2),
    report("2025-04-10", "Ann", 3, ["Lemma", "Main"]),
    renew("2025-04-10", "Ann", 2, 3),
  ]
}

test "a revision reopens the major objections to the sections that it affects" with scenarios {
  expected = """
    P: Gaps
    Version 3, under review
    Waiting on:
      the editor, to decide
    Reports on this version:
      Ann
    Sections:
      Lemma (proof): checked by Ann, changed in version 3
      Main (proof): checked by Ann, rests on a change in version 3
      Aside (proof): checked by Ann, changed in version 2
    Unresolved objections:
      gap (major), by Ann, on Main of version 1, reopened by version 3: Not uniform.
      limit (major), by Ann, on Lemma of version 1, reopened by version 3: Why converge?
      cite (minor), by Ann, on the whole of version 1: Cite more.
    Decisions:
      accept: blocked
        major objection gap is unresolved
        major objection limit is unresolved
      revise: open
      reject: open

    """
  expect_output(reopened_history(), "editor rules history --on 2025-04-11", expected)
}

test "the authors see a reopened objection like any other" with scenarios {
  more = [resolve("2025-04-12", "Ann", "limit", 3), decide("2025-04-15", "revise")]
  expected = """
    Version 3, received 2025-04-01
    The editor has asked for a revision, due 2025-07-14.
    Objections at the latest decision:
      minor, on the whole of version 1
      major, on section 2 of version 1

    """
  expect_output(reopened_history() + more, "author rules history P --on 2025-04-20", expected)
}

test "a paper is accepted once its reopened objections are resolved again" with scenarios {
  more = [
    resolve("2025-04-12", "Ann", "limit", 3),
    resolve("2025-04-12", "Ann", "gap", 2),
    resolve("2025-04-13", "Ann", "gap", 3),
    decide("2025-04-15", "accept"),
  ]
  reason = "that decision isn't open: major objection gap is unresolved"
  expect_output(reopened_history() + more, "editor rules history", "P: Gaps\nVersion 3, accepted\n")
  expect_mistake(reopened_history() + [more[0], more[1], more[3]], 17, reason)
}

test "a renamed section needs a new check, and reopens no objection" with scenarios {
  history = [
    submit("2025-01-01", one_proof),
    invite("2025-01-02", "Ann"),
    report("2025-02-01", "Ann", 1, ["Lemma"], [lemma_gap]),
    resolve("2025-02-05", "Ann", "gap", 1),
    rewrite("2025-03-01", [proof_of("Key lemma")], []),
    renew("2025-03-10", "Ann", 1, 2),
  ]
  expected = """
    P: Gaps
    Version 2, under review
    Waiting on:
      the editor, to find someone for the unchecked sections
      the editor, to decide
    Reports on this version:
      Ann
    Sections:
      Key lemma (proof): UNCHECKED, changed in version 2
    Unresolved objections: none
    Decisions:
      accept: blocked
        section Key lemma is unchecked
      revise: open
      reject: open

    """
  expect_output(history, "editor rules history P --on 2025-04-01", expected)
}

test "another referee can resolve an objection only once its own has left" with scenarios {
  reported: List<Text> = [
    submit("2025-01-01", one_proof),
    invite("2025-01-02", "Ann"),
    invite("2025-01-02", "Bo"),
    report("2025-02-01", "Ann", 1, objections: [lemma_gap]),
    report("2025-02-05", "Bo", 1, ["Lemma"]),
  ]
  resolution = resolve("2025-03-02", "Bo", "gap", 1)
  reason = "Ann raised this objection and is still a referee, so it's theirs to resolve"
  expect_mistake(reported + [resolution], 6, reason)

  accepted = reported + [release("2025-03-01", "Ann"), resolution, decide("2025-03-03", "accept")]
  expected = "Version 1, received 2025-01-01\nThe paper was accepted.\n"
  expect_output(accepted, "author rules history P", expected)
}

// ---- Notes to the authors

const request = "Please make the estimate in Lemma 2 uniform."

const request_line =
  "Note from the editor, 2025-02-10: Please make the estimate in Lemma 2 uniform.\n"

const gap_lines = "Objections at the latest decision:\n  major, on section 2 of version 1\n"

// Ann objects, and the editor asks for a revision with this note. Without one, its `note` is null.
fn noted_history(note: Str?) -> List<Text> {
  gap = objection("gap", "major", "Not uniform.", on: "Main")
  decision = decide("2025-02-10", "revise", note)
  [
    submit("2025-01-01", two_proofs),
    invite("2025-01-02", "Ann"),
    report("2025-02-01", "Ann", 1, ["Lemma"], [gap]),
    if note is none { with_null("note", decision) } else { decision },
  ]
}

fn thanked_history() -> List<Text> {
  noted_history(request) + [
    revise("2025-03-01", two_proofs),
    report("2025-03-10", "Ann", 2, ["Lemma", "Main"]),
    resolve("2025-03-10", "Ann", "gap", 2),
    decide("2025-03-15", "accept", `  Thank you.\n\nPlease send\tthe source files.\r\n`),
  ]
}

test "the authors' summary ends with the editor's note" with scenarios {
  start = "Version 1, received 2025-01-01\nThe editor has asked for a revision, due 2025-05-11.\n"
  expect_output(
    noted_history(request),
    "author rules history P",
    "{start}{gap_lines}{request_line}",
  )
}

test "a note stays through a revision, until the day of the next decision" with scenarios {
  start = "Version 2, received 2025-03-01\n"
  thanks = "Note from the editor, 2025-03-15: Thank you. Please send the source files.\n"
  with_history(thanked_history(), () => {
    expect run_command("author rules history P --on 2025-03-05")
      == CommandResult { stdout: "{start}The paper is out for review.\n{gap_lines}{request_line}" }
    expect run_command("author rules history P --on 2025-03-14").stdout.ends_with(request_line)
    for option in ["", " --on 2025-03-15"] {
      expect run_command("author rules history P{option}")
        == CommandResult { stdout: "{start}The paper was accepted.\n{thanks}" }
    }
  })
}

test "a decision without a note takes the line away" with scenarios {
  history = noted_history(request)
    + [revise("2025-03-01", two_proofs), with_null("note", decide("2025-03-02", "reject"))]
  expect_output(
    history,
    "author rules history P",
    "Version 2, received 2025-03-01\nThe paper was rejected.\n{gap_lines}",
  )
}

test "each paper has its own note, which stays through a withdrawal" with scenarios {
  history = noted_history(request) + about("Q", [
    submit("2025-02-11", two_proofs, title: "Cubes", author: "Yun"),
    decide("2025-02-12", "reject", "Out of scope."),
  ])
  withdrawal = withdraw("2025-02-20")
  with_history(history, () => {
    expect run_command("author rules history Q") == CommandResult {
      stdout: "Version 1, received 2025-02-11\nThe paper was rejected.\nNote from the editor, 2025-02-12: Out of scope.\n",
    }

    write_history(history + [withdrawal])
    expect run_command("author rules history P") == CommandResult {
      stdout: "Version 1, received 2025-01-01\nThe paper was withdrawn.\n{gap_lines}{request_line}",
    }
  })
}

test "the editor's view doesn't repeat a note" with scenarios {
  with_history(thanked_history(), () => {
    expect run_command("editor rules history P --on 2025-03-15")
      == CommandResult { stdout: "P: Gaps\nVersion 2, accepted\n" }
    write_file("noted", noted_history(request).join("\n"))
    write_file("plain", noted_history(none).join("\n"))
    expect run_command("editor rules noted --on 2025-02-10")
      == CommandResult { stdout: run_command("editor rules plain --on 2025-02-10").stdout }
  })
}

test "a blank note is a mistake" with scenarios {
  expect_mistake(noted_history(` \n `), 4, "\"note\": can't be blank")
}

test "a note's manual line breaks are printed as spaces, and parts of names are allowed"
    with scenarios {
  note = `Give an n-dimensional example.\u000bCite Green's theorem,\u2028 as in the Annals.\u0085Thank you.\u2029`
  invitations = ["Ann", "Ben Green", "Wei Li", "Li Wei"].map(name => invite("2025-01-02", name))
  history =
    [submit("2025-01-01", two_proofs)] + invitations + [decide("2025-02-10", "revise", note)]
  expected = """
    Version 1, received 2025-01-01
    The editor has asked for a revision, due 2025-05-11.
    Note from the editor, 2025-02-10: Give an n-dimensional example. Cite Green's theorem, as in the Annals. Thank you.

    """
  expect_output(history, "author rules history P", expected)
}

// ---- Notes that name a referee

fn naming(referee: Str) -> Text {
  "the note to the authors names {referee}, and may not name a referee"
}

test "only the editor is told that a note names a referee" with scenarios {
  expect_mistake(noted_history("Please answer Ann's objection."), 4, naming("Ann"))
}

test "a note can't have a referee's whole name in another form" with scenarios {
  (referee, note) = each(
    ("J. R. Smith", "Please answer J.R. Smith."),
    ("王 伟", "请回答王伟的意见"),
    ("山田太郎", "山田 太郎先生"),
    ("Sean O'Neil", "Sean O´Neil"),
    ("Ann Okafor", "Répondez à la remarque d´Ann Okafor."),
    ("Ann Okafor", "Ann Okafor™"),
    ("Ann Okafor", "ann.okafor@x.org"),
    ("Ann Okafor", "Okafor, Ann"),
    ("José García", "Jose Garcia"),
    ("ნინო ბერიძე", "ნინო ბერიძეს"),
  )
  history = [
    submit("2025-01-01", two_proofs),
    invite("2025-01-02", referee),
    decide("2025-02-10", "revise", note),
  ]
  expect_mistake(history, 3, naming(referee))
}

test "someone whom the note names in another form can't be invited" with scenarios {
  decision = decide("2025-02-10", "revise", "Compare with the thesis of Garcia, Jose.")
  history = [submit("2025-01-01", two_proofs), decision, invite("2025-02-11", "José García")]
  expect_mistake(history, 3, naming("José García"))
}

// ---- Closed papers

// P is accepted while Bo and Cy still owe an answer.
const accepted_early: List<Text> = [
  submit("2025-01-06", one_proof),
  invite("2025-01-07", "Ann"),
  invite("2025-01-07", "Bo"),
  invite("2025-01-07", "Cy"),
  report("2025-02-01", "Ann", 1, ["Lemma"]),
  decide("2025-02-03", "accept"),
  release("2025-02-04", "Cy"),
]

const late_mail: List<Text> = [
  reply("2025-02-10", the_referee("Bo")),
  report("2025-03-01", "Bo", 1, objections: [
    objection("gap", "major", "The bound fails.", on: "Lemma"),
    objection("typo", "minor", "A typo."),
  ]),
  resolve("2025-03-02", "Bo", "gap", 1),
  report("2025-03-05", "Cy", 1),
]

// Q is rejected, and then its referee declines.
const declined_late: List<Text> = about("Q", [
  submit("2025-01-06", one_proof, title: "Knots"),
  invite("2025-01-07", "Bo"),
  decide("2025-01-10", "reject"),
  decline("2025-01-12", "Bo"),
])

const closed_history: List<Text> = accepted_early + late_mail + declined_late

test "the editor sees each late report under its paper's outcome" with scenarios {
  expected = """
    P: Gaps
    Version 1, accepted
    Late report from Bo on 2025-03-01, with 1 major objection
    Late report from Cy on 2025-03-05, with 0 major objections

    Q: Knots
    Version 1, rejected

    """
  expect_output(closed_history, "editor rules history --on 2025-04-01", expected)
}

test "late mail doesn't change what the authors of a closed paper see" with scenarios {
  expect_output(
    closed_history,
    "author rules history P --on 2025-04-01",
    "Version 1, received 2025-01-06\nThe paper was accepted.\n",
  )
}

test "late mail after the day asked for is left out" with scenarios {
  with_history(closed_history, () => {
    expect run_command("editor rules history P --on 2025-02-20") == CommandResult {
      stdout: "P: Gaps\nVersion 1, accepted\n",
      stderr: "standing: left out 3 events after 2025-02-20\n",
    }
  })
}

test "someone who was never invited can't report on a closed paper" with scenarios {
  stray = report("2025-03-01", "Dee", 1)
  expect_mistake(
    accepted_early + [stray],
    8,
    "the paper's review has ended",
    options: "--on 2025-04-01",
  )
}
