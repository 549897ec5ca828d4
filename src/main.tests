// These test the command's two views, its options and its mistakes. Those that call `with_demo` use
// the demo's files. The folder cases/ has its tests of each other subject, and the helpers of all.
import json
import server/scenarios { CommandResult, run_command, write_file }
import ./cases/lines {
  about, agree, decide, decline, extend, invite, lemma_gap, noted_history, objection, one_proof,
  proof_of, remind, report, section, submit, the_authors, the_referee,
}
import ./cases/running {
  expect_output, mistake_on, small_rules, unexplained_mistake, with_files, with_history,
  write_history,
}

const demo_rules: Str = embed "../demo/rules.json"
const demo_history: Str = embed "../demo/history.jsonl"

fn with_demo(scene: fn()) { with_files(demo_rules, demo_history, scene) }

// ---- The editor's view

test "the editor sees whom a paper is waiting on, and what blocks acceptance" with scenarios {
  expected = """
    M-17: Short gaps between squarefree numbers
    Version 2, under review
    Waiting on:
      Bo Lindqvist, for a new report or a renewal, due 2025-06-17, late, 2 reminders unanswered
      the editor, to act on the silence of Bo Lindqvist (ESCALATED)
    Reports on this version:
      Ann Okafor
    Sections:
      Introduction (exposition): no check needed
      Sieve lemma (proof): UNCHECKED
      Main theorem (proof): checked by Ann Okafor
    Unresolved objections:
      okafor-1 (minor), by Ann Okafor, on the whole of version 1: Cite my 2019 paper.
      uniformity (major), by Bo Lindqvist, on Sieve lemma of version 1: The error term isn't uniform in q.
    Decisions:
      accept: blocked
        this version has 1 of 2 reports
        section Sieve lemma is unchecked
        major objection uniformity is unresolved
      revise: open
      reject: open

    """
  with_demo(() => {
    expect run_command("editor rules history M-17 --on 2025-09-01") == CommandResult {
      stdout: expected,
      stderr: "standing: left out 6 events after 2025-09-01\n",
    }
  })
}

test "without an id, the editor sees every paper" with scenarios {
  with_demo(() => {
    all = run_command("editor rules history --on 2026-01-01")
    second = run_command("editor rules history M-42 --on 2026-01-01")
    first = "M-17: Short gaps between squarefree numbers\nVersion 2, accepted\n"
    expect all == CommandResult { stdout: "{first}\n{second.stdout}" }
    expect second.stdout.contains("  the editor, to invite 2 more referees\n")
  })
}

test "a major objection alone blocks acceptance" with scenarios {
  expected = """
    Decisions:
      accept: blocked
        major objection uniformity is unresolved
      revise: open
      reject: open

    """
  with_demo(() => {
    write_file("history", demo_history.lines()[..20].join("\n"))
    expect run_command("editor rules history M-17").stdout.ends_with(expected)
  })
}

test "the rules file says which sections need a check" with scenarios {
  with_demo(() => {
    expect run_command("editor rules history M-42").stdout
      .contains("  Enumeration (computation): UNCHECKED\n")
    write_file("rules", demo_rules.replace(`, "computation"`, ""))
    expect run_command("editor rules history M-42").stdout
      .contains("  Enumeration (computation): no check needed\n")
    write_file("rules", demo_rules.replace(`"computation"`, `"exposition"`))
    expect run_command("author rules history M-17").exit_code == 1
    expect run_command("editor rules history").stderr.contains("section Introduction is unchecked")
  })
}

test "an objection's words stay on their line" with scenarios {
  with_demo(() => {
    write_file("history", demo_history.replace("Cite my", `\u001b[2J\n  accept: open\n`))
    shown = run_command("editor rules history --on 2025-09-01").stdout
    expect not shown.has(27) and not shown.lines().has("  accept: open")
  })
}

test "an objection's manual line breaks are printed as spaces" with scenarios {
  words = `\u2029Not\u000buniform\u0085\nin\u2028q.`
  history = noted_history(none).map(line => line.replace("Not uniform.", words))
  with_history(history, () => {
    expect run_command("editor rules history").stdout
      .lines()
      .has("  gap (major), by Ann, on Main of version 1: Not uniform in q.")
  })
}

test "each decision needs its own number of reports" with scenarios {
  rules = small_rules
    .replace(`"proof"`, `"proof","computation"`)
    .replace(
      `"reports_to_accept":1`,
      `"reports_to_accept":3,"reports_to_revise":2,"reports_to_reject":1`,
    )
  history = [
    submit("2025-01-01", [proof_of("Lemma"), section("Tables", "computation")]),
    invite("2025-01-02", "Ann"),
    invite("2025-01-02", "Bo"),
    decline("2025-01-05", "Bo"),
    agree("2025-01-06", "Bo"),  // This is ignored, so Bo isn't waited on.
    report("2025-02-01", "Ann", 1, ["Lemma"]),
  ]
  expected = """
    P: Gaps
    Version 1, under review
    Waiting on:
      the editor, to invite 2 more referees
    Reports on this version:
      Ann
    Sections:
      Lemma (proof): checked by Ann
      Tables (computation): UNCHECKED
    Unresolved objections: none
    Decisions:
      accept: blocked
        this version has 1 of 3 reports
        section Tables is unchecked
      revise: blocked
        this version has 1 of 2 reports
      reject: open

    """
  with_history(history, () => {
    write_file("rules", rules)
    expect run_command("editor rules history P --on 2025-02-02")
      == CommandResult { stdout: expected }
  })
}

// ---- The authors' summary

test "the authors see their deadline, and where the objections are" with scenarios {
  expected = """
    Version 1, received 2024-02-05
    The editor has asked for a revision, due 2025-02-28.
    Objections at the latest decision:
      minor, on the whole of version 1
      major, on section 2 of version 1

    """
  with_demo(() => {
    expect run_command("author rules history M-17 --on 2025-01-01")
      == CommandResult { stdout: expected }
  })
}

test "on no day does the authors' summary depend on a referee's name" with scenarios {
  names = ["Ann", "Okafor", "okafor", "Bo", "Lindqvist", "Cy", "Novak", "Dee", "Haddad"]
  var renamed = demo_history.replace("Short gaps", "Okafor's gaps").replace("Sieve", "Lindqvist's")
  with_demo(() => {
    write_file("named", renamed)
    for name in names { renamed = renamed.replace(name, "{name}x") }
    write_file("renamed", renamed)
    for line in demo_history.lines() {
      date = json.parse(line).at("date").text()
      shown = run_command("author rules named M-17 --on {date}")
      expect shown.exit_code == 0
        and not names.any(name => (shown.stdout + shown.stderr).contains(name))
      expect shown == run_command("author rules renamed M-17 --on {date}")
    }
  })
}

test "both commands tell a rejection or a withdrawal from an acceptance" with scenarios {
  (event, outcome) = each((`"decide","decision":"reject"`, "rejected"), (`"withdraw"`, "withdrawn"))
  with_demo(() => {
    write_file("history", demo_history.replace(`"decide","decision":"accept"`, event))
    expect run_command("editor rules history M-17").stdout
      == "M-17: Short gaps between squarefree numbers\nVersion 2, {outcome}\n"
    expect run_command("author rules history M-17").stdout
      .starts_with("Version 2, received 2025-02-17\nThe paper was {outcome}.\n")
  })
}

test "the authors don't yet see an objection that arrives during a requested revision"
    with scenarios {
  history = [
    submit("2025-01-01", one_proof),
    invite("2025-01-02", "Ann"),
    invite("2025-01-02", "Bo"),
    report("2025-02-01", "Ann", 1, objections: [objection("cite", "minor", "Cite more.")]),
    decide("2025-02-10", "revise"),
    report("2025-02-20", "Bo", 1, objections: [lemma_gap]),
    extend("2025-03-01", the_authors, "2025-06-30"),
  ]
  expected = """
    Version 1, received 2025-01-01
    The editor has asked for a revision, due 2025-06-30.
    Objections at the latest decision:
      minor, on the whole of version 1

    """
  expect_output(history, "author rules history P", expected)
}

// ---- Mistakes and exit codes

// The demo's history, as it would be if the editor had accepted before the objection was resolved.
fn hasty_history() -> Text {
  demo_history.lines().filter(line => not line.contains(`"resolve"`)).join("\n")
}

test "a history that breaks the rules is refused, whichever day is asked for" with scenarios {
  reason = "that decision isn't open: major objection uniformity is unresolved"
  with_demo(() => {
    write_file("history", hasty_history())
    expect run_command("editor rules history --on 2024-03-01") == mistake_on(21, reason)
  })
}

test "each other mistake has its exit code" with scenarios {
  with_demo(() => {
    expect run_command("editor rules history M-9 --on 2026-01-01") == CommandResult {
      exit_code: 1,
      stderr: "standing: no paper M-9 was submitted by 2026-01-01\n",
    }

    expect run_command("editor history history").exit_code == 1
    expect run_command("editor rules x")
      == CommandResult { exit_code: 2, stderr: "standing: \"x\": no such file or folder\n" }
    expect run_command("editor rules history --on 2026-02-30").exit_code == 2
  })
}

test "a mistake in the history doesn't name a referee to the authors" with scenarios {
  stray = about("M-17", [remind("2024-03-02", the_referee("Cy Novak"))])
  with_demo(() => {
    write_history(demo_history.lines()[..7].map(line => "{line}") + stray)
    expect run_command("editor rules history").stderr.contains("Cy Novak")
    expect run_command("author rules history M-17") == unexplained_mistake()
  })
}

test "an unknown paper or swapped files tell the authors nothing of the history" with scenarios {
  with_demo(() => {
    expect run_command("author rules history M-1 --on 2026-01-01") == CommandResult {
      exit_code: 1,
      stderr: "standing: no paper M-1 was submitted by 2026-01-01\n",
    }

    expect run_command("author history rules M-17") == CommandResult {
      exit_code: 1,
      stderr: "standing: history: must be JSON, but has a syntax error at line 2, column 1\n",
    }
  })
}

// ---- Which day is shown

test "without a day, both commands count an event of any date" with scenarios {
  with_demo(() => {
    today = time.date(Clock.now())
    for date in [today, today.plus_days(1) else panic("it's in the calendar"), last_day] {
      write_file("history", demo_history.replace("2025-12-08", "{date}"))
      expect run_command("author rules history M-17").stdout.contains("accepted")
      expect run_command("editor rules history M-17") == CommandResult {
        stdout: "M-17: Short gaps between squarefree numbers\nVersion 2, accepted\n",
      }
    }
  })
}

test "without a day, today decides who's late, whatever the dates of later events" with scenarios {
  with_history([], () => {
    today = time.date(Clock.now())
    var history: List<Text> = [submit("2000-01-01", one_proof)]
    for (referee, days) in [("Ann", -15), ("Bo", -14), ("Cy", 400)] {
      date = today.plus_days(days) else panic("it's in the calendar")
      history.push(invite("{date}", referee))
    }

    write_history(history)
    lines = run_command("editor rules history").stdout.lines().map(line => "{line}")
    waits = lines.filter(line => line.contains("for an answer"))
    expect waits.map(line => line.ends_with(", late")) == [true, false, false]
  })
}

test "a major objection with a mistyped year still blocks acceptance" with scenarios {
  history = [
    submit("2025-01-06", one_proof),
    invite("2025-01-07", "Ann"),
    report("2025-02-01", "Ann", 1, ["Lemma"]),
    report("2205-02-08", "Ann", 1, objections: [
      objection("gap", "major", "The bound fails.", on: "Lemma"),
    ]),
  ]
  expected = """
    P: Gaps
    Version 1, under review
    Waiting on:
      the editor, to decide
    Reports on this version:
      Ann
    Sections:
      Lemma (proof): checked by Ann
    Unresolved objections:
      gap (major), by Ann, on Lemma of version 1: The bound fails.
    Decisions:
      accept: blocked
        major objection gap is unresolved
      revise: open
      reject: open

    """
  expect_output(history, "editor rules history P", expected)
}
