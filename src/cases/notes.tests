// Tests of the command: the editor's note to the authors.
import server/scenarios { CommandResult, run_command, write_file }
import ./lines {
  about, decide, invite, noted_history, report, request, resolve, revise, submit, two_proofs,
  with_null, withdraw,
}
import ./running { expect_mistake, expect_output, with_history, write_history }

// ---- Notes to the authors

const request_line =
  "Note from the editor, 2025-02-10: Please make the estimate in Lemma 2 uniform.\n"

const gap_lines = "Objections at the latest decision:\n  major, on section 2 of version 1\n"

fn thanked_history() -> List<Text> {
  noted_history(request) + [
    revise("2025-03-01", two_proofs),
    report("2025-03-10", "Ann", 2, ["Lemma", "Main"]),
    resolve("2025-03-10", "Ann", "gap", 2),
    decide("2025-03-15", "accept", `  Thank you.\n\nPlease send\tthe source files.\r\n`),
  ]
}

test "the authors' summary ends with the editor's note" with scenarios {
  start = "Version 1, received 2025-01-01\nThe editor has asked for a revision, due 2025-05-11.\n"
  expect_output(
    noted_history(request),
    "author rules history P",
    "{start}{gap_lines}{request_line}",
  )
}

test "a note stays through a revision, until the day of the next decision" with scenarios {
  start = "Version 2, received 2025-03-01\n"
  thanks = "Note from the editor, 2025-03-15: Thank you. Please send the source files.\n"
  with_history(thanked_history(), () => {
    expect run_command("author rules history P --on 2025-03-05")
      == CommandResult { stdout: "{start}The paper is out for review.\n{gap_lines}{request_line}" }
    expect run_command("author rules history P --on 2025-03-14").stdout.ends_with(request_line)
    for option in ["", " --on 2025-03-15"] {
      expect run_command("author rules history P{option}")
        == CommandResult { stdout: "{start}The paper was accepted.\n{thanks}" }
    }
  })
}

test "a decision without a note takes the line away" with scenarios {
  history = noted_history(request)
    + [revise("2025-03-01", two_proofs), with_null("note", decide("2025-03-02", "reject"))]
  expect_output(
    history,
    "author rules history P",
    "Version 2, received 2025-03-01\nThe paper was rejected.\n{gap_lines}",
  )
}

test "each paper has its own note, which stays through a withdrawal" with scenarios {
  history = noted_history(request) + about("Q", [
    submit("2025-02-11", two_proofs, title: "Cubes", author: "Yun"),
    decide("2025-02-12", "reject", "Out of scope."),
  ])
  withdrawal = withdraw("2025-02-20")
  with_history(history, () => {
    expect run_command("author rules history Q") == CommandResult {
      stdout: "Version 1, received 2025-02-11\nThe paper was rejected.\nNote from the editor, 2025-02-12: Out of scope.\n",
    }

    write_history(history + [withdrawal])
    expect run_command("author rules history P") == CommandResult {
      stdout: "Version 1, received 2025-01-01\nThe paper was withdrawn.\n{gap_lines}{request_line}",
    }
  })
}

test "the editor's view doesn't repeat a note" with scenarios {
  with_history(thanked_history(), () => {
    expect run_command("editor rules history P --on 2025-03-15")
      == CommandResult { stdout: "P: Gaps\nVersion 2, accepted\n" }
    write_file("noted", noted_history(request).join("\n"))
    write_file("plain", noted_history(none).join("\n"))
    expect run_command("editor rules noted --on 2025-02-10")
      == CommandResult { stdout: run_command("editor rules plain --on 2025-02-10").stdout }
  })
}

test "a blank note is a mistake" with scenarios {
  expect_mistake(noted_history(` \n `), 4, "\"note\": can't be blank")
}

test "a note's manual line breaks are printed as spaces, and parts of names are allowed"
    with scenarios {
  note = `Give an n-dimensional example.\u000bCite Green's theorem,\u2028 as in the Annals.\u0085Thank you.\u2029`
  invitations = ["Ann", "Ben Green", "Wei Li", "Li Wei"].map(name => invite("2025-01-02", name))
  history =
    [submit("2025-01-01", two_proofs)] + invitations + [decide("2025-02-10", "revise", note)]
  expected = """
    Version 1, received 2025-01-01
    The editor has asked for a revision, due 2025-05-11.
    Note from the editor, 2025-02-10: Give an n-dimensional example. Cite Green's theorem, as in the Annals. Thank you.

    """
  expect_output(history, "author rules history P", expected)
}

// ---- Notes that name a referee

fn naming(referee: Str) -> Text {
  "the note to the authors names {referee}, and may not name a referee"
}

test "only the editor is told that a note names a referee" with scenarios {
  expect_mistake(noted_history("Please answer Ann's objection."), 4, naming("Ann"))
}

test "a note can't have a referee's whole name in another form" with scenarios {
  (referee, note) = each(
    ("J. R. Smith", "Please answer J.R. Smith."),
    ("王 伟", "请回答王伟的意见"),
    ("山田太郎", "山田 太郎先生"),
    ("Sean O'Neil", "Sean O´Neil"),
    ("Ann Okafor", "Répondez à la remarque d´Ann Okafor."),
    ("Ann Okafor", "Ann Okafor™"),
    ("Ann Okafor", "ann.okafor@x.org"),
    ("Ann Okafor", "Okafor, Ann"),
    ("José García", "Jose Garcia"),
    ("ნინო ბერიძე", "ნინო ბერიძეს"),
  )
  history = [
    submit("2025-01-01", two_proofs),
    invite("2025-01-02", referee),
    decide("2025-02-10", "revise", note),
  ]
  expect_mistake(history, 3, naming(referee))
}

test "someone whom the note names in another form can't be invited" with scenarios {
  decision = decide("2025-02-10", "revise", "Compare with the thesis of Garcia, Jose.")
  history = [submit("2025-01-01", two_proofs), decision, invite("2025-02-11", "José García")]
  expect_mistake(history, 3, naming("José García"))
}
