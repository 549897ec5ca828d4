// Each part in paper/ has its own tests beside it, which share these helpers.
import ./events { Sections }
import ./samples { agree, day, decide, invite, paper_after, remind, report, rewrite }

fn submit(sections: Sections) -> Paper {
  Paper(samples.rules(), day(0), Submission { ..samples.submission(), sections })
}

fn revise_to(sections: Sections, changed: List<Name>?) -> Event {
  :revise(Revision { sections, changed })
}

// Ann checked every section of version 1, and version 2 rewrote the introduction and the lemma.
fn rewritten_paper() -> Paper {
  paper_after([
    invite("Ann"),
    report("Ann", 1, ["theorem", "lemma", "intro"]),
    rewrite(["intro", "lemma"]),
  ])
}

// Ann and the authors have each ignored two reminders.
fn neglected_paper() -> Paper {
  var paper = paper_after([invite("Ann"), agree("Ann"), decide(:revise)])
  for number in [100, 120] {
    paper.record(day(number), remind(:referee("Ann")))
    paper.record(day(number), remind(:authors))
  }

  paper
}

test "events come in order, between the submission and the end of the review" {
  var paper = paper_after([invite("Ann")])
  expect paper.record(day(0), agree("Ann")) fails :out_of_order
  expect paper.record(day(1), :submit(samples.submission())) fails :already_submitted
  paper.record(day(1), :withdraw)
  expect paper.record(day(1), invite("Bo")) fails :closed
  expect paper.record(day(0), agree("Ann")) fails :out_of_order
}
