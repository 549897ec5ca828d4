import ./samples { day }

const history = [
  `{"date":"2020-01-05","paper":"A","event":"submit","title":"On gaps","authors":["Zoë"],"sections":[{"name":"lemma","kind":"proof"}]}`,
  `{"date":"2020-01-09","paper":"A","event":"invite","referee":"Ann"}`,
  "",
  `{"date":"2020-01-01","paper":"B","event":"submit","title":"On sums","authors":["Ann"],"sections":[{"name":"all","kind":"proof"}]}`,
  `{"date":"2020-01-30","paper":"A","event":"remind","party":{"referee":"Ann"}}`,
  `{"date":"2020-02-01","paper":"A","event":"report","referee":"Ann","version":1,"objections":[{"id":"gap","severity":"major","text":"Why?"}]}`,
  `{"date":"2020-02-01","paper":"B","event":"withdraw"}`,
].join("\n")

fn replay_text(text: Str, number: Int) -> Replay { replay(samples.rules(), text, day(number)) }

test "a history is replayed for each of its papers" {
  replayed = replay_text(each(history, history.replace("\n", "\r\n") + "\r\n"), 31)
  papers = replayed.journal.papers
  expect replayed.later_events == 0 and papers.keys() == ["A", "B"]
  expect papers["A"].objections.keys() == ["gap"] and papers["B"].is_closed()
}

test "an earlier day leaves out what came later, and says how much" {
  replayed = replay_text(history, 3)
  expect replayed.later_events == 5 and replayed.journal.papers.keys() == ["B"]
  expect not replayed.journal.papers["B"].is_closed()
}

test "an empty history has no papers" { expect replay_text("", 0).journal.papers.is_empty() }

test "a mistyped year is found, though it's after the day asked for" {
  expect replay_text(history.replace("2020-01-30", "2200-01-30"), 31) fails BadLine {
    line_number: 6,
    reason: :refused(:out_of_order),
  }
}

test "a paper has to be submitted first" {
  expect replay_text(
    history.replace(`"B","event":"withdraw"`, `"C","event":"withdraw"`),
    31,
  ) fails BadLine { line_number: 7, reason: :refused(:not_submitted) }
}

test "a malformed line is refused, so that no objection is lost" {
  (good, bad) = each(
    (`"objections"`, `"objection"`),
    (`"major"`, `"Major"`),
    (`"severity":"major",`, ""),
    (`"id":"gap"`, `"id":""`),
    (`"id":"gap"`, `"id":"gap "`),
    (`"id":"gap"`, `"id":"g\nap"`),
    (`"Why?"}]}`, `"Why?"}],"objections":[]}`),
    (`"Why?"}]}`, `"Why`),
    (`"2020-02-01","paper":"A"`, `"2020-02-30","paper":"A"`),
  )
  expect replay_text(history.replace(good, bad), 31) fails BadLine {
    line_number: 6,
    reason: :malformed(_),
  }
}

test "a damaged history is replayed or refused, without a panic" (position: u16, new_byte: u8?) {
  var damaged = copy history.bytes
  at = Int(position) % damaged.size
  if new_byte is some(byte) { damaged[at] = byte } else { damaged.truncate(at) }
  _ = replay(samples.rules(), damaged, day(31)) catch bad {
    expect bad.line_number > damaged[..at].count(byte => byte == '\n')
  }
}

test "each paper gets its own events, under the journal's rules" {
  rules = Rules { ..samples.rules(), required_kinds: [:exposition], invitation_days: 3 }
  var journal = Journal(rules), alone = Paper(rules, day(0), samples.submission())
  untouched = copy alone
  for id in ["A", "B"] { journal.record(id, day(0), :submit(samples.submission())) }
  for number, event in samples.clean_review() + [samples.invite("Cy")] {
    journal.record("B", day(number), event)
    alone.record(day(number), event)
  }

  expect journal.papers["A"] == untouched and journal.papers["B"] == alone
  expect journal.record("B", day(9), samples.decide(:accept)) fails :blocked(blockers)
    and blockers == [:unchecked_section("intro")]
}

test "a second submission doesn't start a paper's review again" {
  var journal = replay_text(history, 31).journal
  submission = Event.submit(samples.submission())
  expect journal.record("A", day(40), submission) fails :already_submitted
  expect journal.record("B", day(40), submission) fails :closed
}

test "on each day, a history is as if it ended there, and the rest is counted" {
  number = each(-1..=32)
  lines = history.lines().filter(line => not line.is_blank())
  so_far = lines.filter(line => json.parse(line).at("date").text() <= "{day(number)}")
  replayed = replay_text(history, number)
  expect replayed.journal == replay_text(so_far.join("\n"), 1000).journal
  expect replayed.later_events == lines.size - so_far.size
}

test "a name that prints as nothing is blank" {
  expect replay_text(history.replace(`"Ann"`, `"\u200b"`), 31) fails BadLine {
    line_number: 2,
    reason: :malformed(_),
  }
}

// A version with no sections would have nothing to check.
test "a paper needs an author, and each version needs a section" {
  (bad, line_number) = each(
    (history.replace(`["Zoë"]`, "[]"), 1),
    (history.replace(`[{"name":"lemma","kind":"proof"}]`, "[]"), 1),
    (history.replace(`"withdraw"`, `"revise","sections":[]`), 7),
  )
  expect replay_text(bad, 31) fails BadLine { line_number: at, reason: :malformed(_) }
    and at == line_number
}

test "a field that's unknown, repeated or meant for another event is refused" {
  (good, bad) = each(
    (`"withdraw"`, `"withdraw","referee":"Ann"`),
    (`"withdraw"`, `"withdraw","event":"withdraw"`),
    (`"withdraw"`, `"withdraw","paper":"A"`),
    (`"version":1`, `"version":1,"version":2`),
    (`"severity":"major"`, `"severity":"major","severity":"minor"`),
    (`"severity":"major"`, `"severity":"major","is_resolved":true`),
    (`"kind":"proof"`, `"kind":"proof","is_required":false`),
    (`{"referee":"Ann"}`, `{"referee":"Ann","authors":null}`),
  )
  expect replay_text(history.replace(good, bad), 31) fails BadLine { reason: :malformed(_), .. }
}

fn rejected_with(note: Str) -> Text {
  history.replace(`"withdraw"`, `"decide","decision":"reject","note":` + note)
}

test "a decision's note goes to its own paper, and null is no note" {
  papers = replay_text(rejected_with(`"Out of scope."`), 31).journal.papers
  expect papers["B"].note?.text == "Out of scope." and papers["A"].note is none
  plain = history.replace(`"withdraw"`, `"decide","decision":"reject"`)
  expect replay_text(rejected_with("null"), 31) == replay_text(plain, 31)
}

test "a note that isn't text, or is blank, is refused" {
  note = each("7", "true", `["No."]`, "\{}", `""`, `" \t\r\n"`, `"\u00a0\u2028\u3000"`, `"\u200b"`)
  expect replay_text(rejected_with(note), 31) fails BadLine {
    line_number: 7,
    reason: :malformed(_),
  }
}

test "no other event has a note" {
  (event, line_number) =
    each(("submit", 1), ("invite", 2), ("remind", 5), ("report", 6), ("withdraw", 7))
  noted = history.replace("\"{event}\"", "\"{event}\",\"note\":{each("null", `"Thanks."`)}")
  expect replay_text(noted, 31) fails BadLine { line_number: at, reason: :malformed(_) }
    and at == line_number
}
