import ../samples {
  agree, clean_review, day, decide, decline, extend, invite, object, paper_after, release, remind,
  renew, reply, report, resolve, revise,
}

// Cy still owes an answer, Dee has declined, and Ann has a minor objection.
fn closed_paper(ending: Event) -> Paper {
  others = [invite("Cy"), invite("Dee"), decline("Dee"), object("Ann", 1, "typo", :minor)]
  paper_after(clean_review() + others + [ending])
}

fn endings() -> List<Event> { [decide(:accept), decide(:reject), :withdraw] }

fn mail_about(who: Name) -> List<Event> {
  [
    report(who, 9, ["no such section"]),
    object(who, 1, "typo", :major),
    renew(who, 5, 0),
    resolve(who, "typo", 1),
    resolve(who, "no such objection", 9),
    agree(who),
    decline(who),
    release(who),
    reply(:referee(who)),
  ]
}

test "a closed paper takes mail from its authors and anyone it invited, whatever that names" {
  var paper = closed_paper(each(endings()))
  before = copy paper
  event = each(mail_about(each("Ann", "Cy", "Dee")) + [reply(:authors)])
  paper.record(day(30), event)
  late_reports: List<LateReport> = if event is :report(sent) {
    [LateReport { received: day(30), report: sent }]
  } else {
    []
  }

  expect paper == Paper { ..before, latest_date: day(30), late_reports }
}

test "a closed paper refuses every other event" {
  var paper = closed_paper(each(endings()))
  others = [revise(["lemma"]), invite("Dee"), remind(:referee("Cy")), extend(:referee("Cy"), 90)]
  event = each(mail_about("Eve") + others + endings() + [decide(:revise), remind(:authors)])
  expect paper.record(day(30), event) fails :closed
}

test "a reply from someone who owes nothing is ignored, unless they were never invited" {
  var paper = paper_after([invite("Ann"), report("Ann", 1, [])])
  before = copy paper
  expect paper.record(day(2), reply(:referee("Bo"))) fails :nothing_owed(_)
  paper.record(day(2), each(reply(:authors), reply(:referee("Ann")), agree("Ann")))
  expect paper == Paper { ..before, latest_date: day(2) }
}

test "agreeing again neither moves a deadline nor answers a reminder" {
  var paper = neglected_paper()
  before = copy paper
  paper.record(day(200), agree("Ann"))
  expect paper == Paper { ..before, latest_date: day(200) }
}
