import ./events { Objection, Report }
import ./samples {
  clean_review, day, decide, invite, object, paper_after, resolve, revise, rewrite,
}

fn summary_after(history: [Event]) -> Summary { Summary.of(paper_after(history)) }

test "the authors are told where their paper is" {
  expect summary_after([]).status == :with_editor
  expect summary_after([invite("Ann")]).status == :with_referees
  expect summary_after(clean_review()).status == :with_editor
  expect summary_after([invite("Ann"), decide(:revise)]).status == :revision_due(day(61))
  expect summary_after(clean_review() + [decide(:accept)]).status == :accepted
  expect summary_after([decide(:reject)]).status == :rejected
  expect summary_after([:withdraw]).status == :withdrawn
}

test "the objections change only with a decision" {
  var paper = paper_after([invite("Ann"), object("Ann", 1, "Ann's gap", :major)])
  expect Summary.of(paper).objections == []
  for event in [decide(:revise), revise(["theorem"]), resolve("Ann", "Ann's gap", 2)] {
    paper.record(day(2), event)
    expect Summary.of(paper).objections == [Point { version: 1, section: 2, severity: :major }]
  }

  paper.record(day(3), decide(:revise))
  expect Summary.of(paper).objections == []
}

test "a reopened objection is listed from the next decision on" {
  var paper = paper_after([
    invite("Ann"),
    object("Ann", 1, "gap", :major),
    resolve("Ann", "gap", 1),
    decide(:revise),
    rewrite(["lemma"]),
  ])
  expect Summary.of(paper).objections == []
  paper.record(day(2), decide(:revise))
  expect Summary.of(paper).objections == [Point { version: 1, section: 2, severity: :major }]
}

test "the objections are in the paper's order, and not the referees'" {
  general = Objection { id: "long", severity: :minor, text: "Too long." }
  summary = summary_after([
    invite("Ann"),
    object("Ann", 1, "typo", :minor),
    object("Ann", 1, "gap", :major),
    :report(Report { referee: "Ann", version: 1, objections: [general] }),
    decide(:reject),
  ])
  expect summary.objections.map(each => (each.section else 0, each.severity))
    == [(0, :minor), (2, :major), (2, :minor)]
}

test "the date received is that of the current version" {
  var paper = paper_after([])
  for version, number in [0, 30, 75] {
    if version > 0 { paper.record(day(number), revise(["lemma"])) }
    paper.record(day(number + 5), decide(:revise))
    expect Summary.of(paper).version == version + 1 and Summary.of(paper).received == day(number)
  }
}

test "an objection is listed under its own version, at its place in that version" {
  summary = summary_after([
    invite("Ann"),
    revise(["theorem", "lemma"]),
    revise(["lemma"]),
    object("Ann", 3, "third", :major),
    object("Ann", 1, "first", :minor),
    object("Ann", 2, "second", :major),
    revise(["theorem"]),
    decide(:revise),
  ])
  expect summary.objections == [
    Point { version: 1, section: 2, severity: :minor },
    Point { version: 2, section: 3, severity: :major },
    Point { version: 3, section: 2, severity: :major },
  ]
}
