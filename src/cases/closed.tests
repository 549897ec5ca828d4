// Tests of the command: mail that comes after a paper has closed.
import server/scenarios { CommandResult, run_command }
import ./lines {
  about, decide, decline, invite, objection, one_proof, release, reply, report, resolve, submit,
  the_referee,
}
import ./running { expect_mistake, expect_output, with_history }

// P is accepted while Bo and Cy still owe an answer.
const accepted_early: List<Text> = [
  submit("2025-01-06", one_proof),
  invite("2025-01-07", "Ann"),
  invite("2025-01-07", "Bo"),
  invite("2025-01-07", "Cy"),
  report("2025-02-01", "Ann", 1, ["Lemma"]),
  decide("2025-02-03", "accept"),
  release("2025-02-04", "Cy"),
]

const late_mail: List<Text> = [
  reply("2025-02-10", the_referee("Bo")),
  report("2025-03-01", "Bo", 1, objections: [
    objection("gap", "major", "The bound fails.", on: "Lemma"),
    objection("typo", "minor", "A typo."),
  ]),
  resolve("2025-03-02", "Bo", "gap", 1),
  report("2025-03-05", "Cy", 1),
]

// Q is rejected, and then its referee declines.
const declined_late: List<Text> = about("Q", [
  submit("2025-01-06", one_proof, title: "Knots"),
  invite("2025-01-07", "Bo"),
  decide("2025-01-10", "reject"),
  decline("2025-01-12", "Bo"),
])

const closed_history: List<Text> = accepted_early + late_mail + declined_late

test "the editor sees each late report under its paper's outcome" with scenarios {
  expected = """
    P: Gaps
    Version 1, accepted
    Late report from Bo on 2025-03-01, with 1 major objection
    Late report from Cy on 2025-03-05, with 0 major objections

    Q: Knots
    Version 1, rejected

    """
  expect_output(closed_history, "editor rules history --on 2025-04-01", expected)
}

test "late mail doesn't change what the authors of a closed paper see" with scenarios {
  expect_output(
    closed_history,
    "author rules history P --on 2025-04-01",
    "Version 1, received 2025-01-06\nThe paper was accepted.\n",
  )
}

test "late mail after the day asked for is left out" with scenarios {
  with_history(closed_history, () => {
    expect run_command("editor rules history P --on 2025-02-20") == CommandResult {
      stdout: "P: Gaps\nVersion 1, accepted\n",
      stderr: "standing: left out 3 events after 2025-02-20\n",
    }
  })
}

test "someone who was never invited can't report on a closed paper" with scenarios {
  stray = report("2025-03-01", "Dee", 1)
  expect_mistake(
    accepted_early + [stray],
    8,
    "the paper's review has ended",
    options: "--on 2025-04-01",
  )
}
