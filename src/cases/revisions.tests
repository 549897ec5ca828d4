// Tests of the command: which revisions are taken, and which checks a renewal carries.
import server/scenarios
import ./lines {
  agree, decide, invite, linked_sections, noted_history, one_proof, proof_of, remind, renew, reply,
  report, request, revise, rewrite, section, submit, the_authors, the_referee, two_proofs,
  with_null,
}
import ./running { expect_mistake, expect_output }

// ---- Revisions

test "a revision without `changed` is a mistake after one that has it" with scenarios {
  unlisted = revise("2025-04-01", two_proofs)
  history = [
    submit("2025-01-01", two_proofs),
    revise("2025-02-01", two_proofs),
    rewrite("2025-03-01", two_proofs, []),
    each(unlisted, with_null("changed", unlisted)),
  ]
  reason = "the revision needs `changed`, since this paper has `uses` or `changed`"
  expect_mistake(history, 4, reason)
}

test "a section can't use one that its version has dropped" with scenarios {
  dropped = [proof_of("Main", ["Lemma"]), proof_of("Aside")]
  history = [
    submit("2025-01-01", linked_sections),
    rewrite("2025-02-01", linked_sections, ["Aside"]),
    rewrite("2025-03-01", dropped, ["Main"]),
  ]
  expect_mistake(history, 3, "version 3 has no section named Lemma")
}

const repeated_revision = "the paper's previous revision has the same date, sections and `changed`"

test "a revision that's recorded twice is a mistake" with scenarios {
  history =
    noted_history(request) + [revise("2025-03-01", two_proofs), revise("2025-03-01", two_proofs)]
  expect_mistake(history, 6, repeated_revision)
}

test "a day may have different revisions, but not one again after other lines" with scenarios {
  history = [
    submit("2025-01-01", one_proof),
    rewrite("2025-03-01", two_proofs, ["Lemma"]),
    rewrite("2025-03-01", two_proofs, ["Lemma", "Main"]),
    invite("2025-03-01", "Ann"),
    rewrite("2025-03-01", two_proofs, ["Main", "Lemma"]),
  ]
  expect_mistake(history, 5, repeated_revision)
}

// ---- Renewals

test "a renewal doesn't check a statement that became a proof" with scenarios {
  history = [
    submit("2025-01-06", [proof_of("Lemma"), section("Claim", "statement")]),
    invite("2025-01-07", "Ann"),
    report("2025-02-01", "Ann", 1, ["Lemma", "Claim"]),
    revise("2025-03-01", [proof_of("Lemma"), proof_of("Claim")]),
    renew("2025-03-10", "Ann", 1, 2),
  ]
  expected = """
    P: Gaps
    Version 2, under review
    Waiting on:
      the editor, to find someone for the unchecked sections
      the editor, to decide
    Reports on this version:
      Ann
    Sections:
      Lemma (proof): checked by Ann
      Claim (proof): UNCHECKED
    Unresolved objections: none
    Decisions:
      accept: blocked
        section Claim is unchecked
      revise: open
      reject: open

    """
  accepted = decide("2025-05-01", "accept")
  reason = "that decision isn't open: section Claim is unchecked"
  expect_output(history, "editor rules history P --on 2025-04-01", expected)
  expect_mistake(history + [accepted], 6, reason, options: "P")
}

// The main proof rests on the lemma through a statement. The lemma is rewritten, and Ann renews.
fn renewed_history() -> List<Text> {
  sections = [
    section("Intro", "exposition"),
    proof_of("Main", ["Bound"]),
    section("Bound", "statement", ["Lemma"]),
    proof_of("Lemma"),
    proof_of("Aside"),
  ]
  [
    submit("2025-01-01", sections),
    invite("2025-01-02", "Ann"),
    report("2025-02-01", "Ann", 1, ["Intro", "Lemma", "Bound", "Main", "Aside"]),
    rewrite("2025-03-01", sections, ["Lemma", "Intro"]),
    remind("2025-05-02", the_referee("Ann")),
    renew("2025-05-05", "Ann", 1, 2),
  ]
}

test "a renewal doesn't check a rewritten lemma, or the proof that rests on it" with scenarios {
  expected = """
    P: Gaps
    Version 2, under review
    Waiting on:
      Ann, for a report, due 2025-04-30, late, to read again: Main; Lemma
    Reports on this version:
      Ann
    Sections:
      Intro (exposition): no check needed, changed in version 2
      Main (proof): UNCHECKED, rests on a change in version 2
      Bound (statement): no check needed, rests on a change in version 2
      Lemma (proof): UNCHECKED, changed in version 2
      Aside (proof): checked by Ann
    Unresolved objections: none
    Decisions:
      accept: blocked
        section Main is unchecked
        section Lemma is unchecked
      revise: open
      reject: open

    """
  expect_output(renewed_history(), "editor rules history --on 2025-05-06", expected)
}

test "a new report opens acceptance, and mail that answers nothing is ignored" with scenarios {
  more = [
    agree("2025-05-07", "Ann"),
    report("2025-05-20", "Ann", 2, ["Lemma", "Main"]),
    reply("2025-05-21", the_referee("Ann")),
    reply("2025-05-21", the_authors),
    agree("2025-05-22", "Ann"),
  ]
  expected = """
    P: Gaps
    Version 2, under review
    Waiting on:
      the editor, to decide
    Reports on this version:
      Ann
    Sections:
      Intro (exposition): no check needed, changed in version 2
      Main (proof): checked by Ann, rests on a change in version 2
      Bound (statement): no check needed, rests on a change in version 2
      Lemma (proof): checked by Ann, changed in version 2
      Aside (proof): checked by Ann
    Unresolved objections: none
    Decisions:
      accept: open
      revise: open
      reject: open

    """
  expect_output(renewed_history() + more, "editor rules history --on 2025-06-01", expected)
}

test "a change that isn't listed still goes round a circle, and outlasts a later version"
    with scenarios {
  first = [
    proof_of("A", ["B"]),
    proof_of("B", ["A", "C"]),
    proof_of("C"),
    proof_of("D", ["E", "F"]),
    proof_of("E"),
    proof_of("F"),
    section("G", "statement"),
  ]
  later = [
    proof_of("A", ["B"]),
    proof_of("B", ["A", "C"]),
    proof_of("C", ["New"]),
    proof_of("D", ["F", "E", "F"]),
    proof_of("E"),
    proof_of("F"),
    proof_of("G"),
    proof_of("New"),
  ]
  history = [
    submit("2025-01-01", first),
    invite("2025-01-02", "Ann"),
    report("2025-02-01", "Ann", 1, ["A", "B", "C", "D", "E", "F", "G"]),
    rewrite("2025-03-01", later, []),
    rewrite("2025-03-10", later, []),
    renew("2025-03-20", "Ann", 1, 3),
  ]
  expected = """
    P: Gaps
    Version 3, under review
    Waiting on:
      Ann, for a report, due 2025-04-30, to read again: A; B; C; G
    Reports on this version:
      Ann
    Sections:
      A (proof): UNCHECKED, rests on a change in version 2
      B (proof): UNCHECKED, rests on a change in version 2
      C (proof): UNCHECKED, changed in version 2
      D (proof): checked by Ann
      E (proof): checked by Ann
      F (proof): checked by Ann
      G (proof): UNCHECKED, changed in version 2
      New (proof): UNCHECKED, changed in version 2
    Unresolved objections: none
    Decisions:
      accept: blocked
        section A is unchecked
        section B is unchecked
        section C is unchecked
        section G is unchecked
        section New is unchecked
      revise: open
      reject: open

    """
  expect_output(history, "editor rules history --on 2025-04-01", expected)
}
