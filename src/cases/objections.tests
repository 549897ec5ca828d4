// Tests of the command: how an objection is resolved, and when it's reopened.
import server/scenarios
import ./lines {
  decide, invite, lemma_gap, linked_sections, objection, one_proof, proof_of, release, renew,
  report, resolve, rewrite, submit,
}
import ./running { expect_mistake, expect_output }

// Ann is satisfied by version 2, and then version 3 rewrites the lemma.
fn reopened_history() -> List<Text> {
  objections = [
    objection("gap", "major", "Not uniform.", on: "Main"),
    objection("typo", "minor", "A sign.", on: "Lemma"),
    objection("scope", "major", "Too narrow."),
    objection("case", "major", "A case is missing.", on: "Aside"),
    objection("limit", "major", "Why converge?", on: "Lemma"),
    objection("cite", "minor", "Cite more."),
  ]
  checked = ["Lemma", "Main", "Aside"]
  [
    submit("2025-01-01", linked_sections),
    invite("2025-01-02", "Ann"),
    report("2025-02-01", "Ann", 1, checked, objections),
    decide("2025-02-02", "revise"),
    rewrite("2025-03-01", linked_sections, ["Lemma", "Main", "Aside"]),
    report("2025-03-10", "Ann", 2, checked),
    resolve("2025-03-10", "Ann", "gap", 2),
    resolve("2025-03-10", "Ann", "typo", 2),
    resolve("2025-03-10", "Ann", "scope", 2),
    resolve("2025-03-10", "Ann", "case", 2),
    rewrite("2025-04-01", linked_sections, ["Lemma"]),
    resolve("2025-04-02", "Ann", "limit", 2),
    report("2025-04-10", "Ann", 3, ["Lemma", "Main"]),
    renew("2025-04-10", "Ann", 2, 3),
  ]
}

test "a revision reopens the major objections to the sections that it affects" with scenarios {
  expected = """
    P: Gaps
    Version 3, under review
    Waiting on:
      the editor, to decide
    Reports on this version:
      Ann
    Sections:
      Lemma (proof): checked by Ann, changed in version 3
      Main (proof): checked by Ann, rests on a change in version 3
      Aside (proof): checked by Ann, changed in version 2
    Unresolved objections:
      gap (major), by Ann, on Main of version 1, reopened by version 3: Not uniform.
      limit (major), by Ann, on Lemma of version 1, reopened by version 3: Why converge?
      cite (minor), by Ann, on the whole of version 1: Cite more.
    Decisions:
      accept: blocked
        major objection gap is unresolved
        major objection limit is unresolved
      revise: open
      reject: open

    """
  expect_output(reopened_history(), "editor rules history --on 2025-04-11", expected)
}

test "the authors see a reopened objection like any other" with scenarios {
  more = [resolve("2025-04-12", "Ann", "limit", 3), decide("2025-04-15", "revise")]
  expected = """
    Version 3, received 2025-04-01
    The editor has asked for a revision, due 2025-07-14.
    Objections at the latest decision:
      minor, on the whole of version 1
      major, on section 2 of version 1

    """
  expect_output(reopened_history() + more, "author rules history P --on 2025-04-20", expected)
}

test "a paper is accepted once its reopened objections are resolved again" with scenarios {
  more = [
    resolve("2025-04-12", "Ann", "limit", 3),
    resolve("2025-04-12", "Ann", "gap", 2),
    resolve("2025-04-13", "Ann", "gap", 3),
    decide("2025-04-15", "accept"),
  ]
  reason = "that decision isn't open: major objection gap is unresolved"
  expect_output(reopened_history() + more, "editor rules history", "P: Gaps\nVersion 3, accepted\n")
  expect_mistake(reopened_history() + [more[0], more[1], more[3]], 17, reason)
}

test "a renamed section needs a new check, and reopens no objection" with scenarios {
  history = [
    submit("2025-01-01", one_proof),
    invite("2025-01-02", "Ann"),
    report("2025-02-01", "Ann", 1, ["Lemma"], [lemma_gap]),
    resolve("2025-02-05", "Ann", "gap", 1),
    rewrite("2025-03-01", [proof_of("Key lemma")], []),
    renew("2025-03-10", "Ann", 1, 2),
  ]
  expected = """
    P: Gaps
    Version 2, under review
    Waiting on:
      the editor, to find someone for the unchecked sections
      the editor, to decide
    Reports on this version:
      Ann
    Sections:
      Key lemma (proof): UNCHECKED, changed in version 2
    Unresolved objections: none
    Decisions:
      accept: blocked
        section Key lemma is unchecked
      revise: open
      reject: open

    """
  expect_output(history, "editor rules history P --on 2025-04-01", expected)
}

test "another referee can resolve an objection only once its own has left" with scenarios {
  reported: List<Text> = [
    submit("2025-01-01", one_proof),
    invite("2025-01-02", "Ann"),
    invite("2025-01-02", "Bo"),
    report("2025-02-01", "Ann", 1, objections: [lemma_gap]),
    report("2025-02-05", "Bo", 1, ["Lemma"]),
  ]
  resolution = resolve("2025-03-02", "Bo", "gap", 1)
  reason = "Ann raised this objection and is still a referee, so it's theirs to resolve"
  expect_mistake(reported + [resolution], 6, reason)

  accepted = reported + [release("2025-03-01", "Ann"), resolution, decide("2025-03-03", "accept")]
  expected = "Version 1, received 2025-01-01\nThe paper was accepted.\n"
  expect_output(accepted, "author rules history P", expected)
}
