import ./review/events { Event, NoteText }
import ./review/samples {
  clean_review, day, decide, invite, object, paper_after, record_all, revise,
}

test "each state of a paper has its own words" {
  cases: List<(List<Event>, Text)> = [
    ([], "The paper is with the editor."),
    ([invite("Ann")], "The paper is out for review."),
    ([decide(:revise)], "The editor has asked for a revision, due 2020-03-02."),
    (clean_review() + [decide(:accept)], "The paper was accepted."),
    (clean_review() + [decide(:reject)], "The paper was rejected."),
    (clean_review() + [:withdraw], "The paper was withdrawn."),
  ]
  (history, words) = each(cases)
  expect render(Summary.of(paper_after(history))) == "Version 1, received 2020-01-01\n{words}\n"
}

test "a later version is printed with its own date, and each objection with its own version" {
  var paper = paper_after([invite("Ann"), object("Ann", 1, "typo", :minor)])
  paper.record(day(31), revise(["theorem", "lemma"]))
  record_all(edit paper, day(40), [object("Ann", 2, "gap", :major), decide(:reject)])
  expected = """
    Version 2, received 2020-02-01
    The paper was rejected.
    Objections at the latest decision:
      minor, on section 2 of version 1
      major, on section 3 of version 2

    """
  expect render(Summary.of(paper)) == expected
}

test "a note adds one line, which can't control the terminal" (note: NoteText) {
  plain = render(Summary.of(paper_after([decide(:reject)])))
  noted = render(Summary.of(paper_after([decide(:reject, note)])))
  expect noted.strip_prefix("{plain}Note from the editor, 2020-01-02: ") is some(rest)
    and rest.strip_suffix("\n") is some(words)
    and not words.chars.any(c => c.is_unsafe_to_print())
    and words == words.trim()
    and not words.contains("  ")
}

test "a note can't clear the screen, or pass for another line" {
  paper = paper_after([decide(:reject, "\u{1b}[2J\r\nThe paper was\u{2028}accepted.\u{202e}")])
  expect render(Summary.of(paper)).lines()[2..]
    == ["Note from the editor, 2020-01-02: \u{fffd}[2J The paper was accepted.\u{fffd}"]
}
