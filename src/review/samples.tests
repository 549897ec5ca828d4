// Values that the library's tests share.
import time { Date }
import ./events {
  Contact, Decision, Event, Extension, Name, NoteText, Objection, Party, Referee, Renewal, Report,
  Resolution, Revision, Ruling, Section, Severity, Submission,
}
import ./paper { Paper }
import ./rules { Rules }

pub fn rules() -> Rules {
  Rules {
    required_kinds: [:proof],
    reports_to_accept: 2,
    invitation_days: 14,
    report_days: 90,
    revision_days: 60,
    reminder_days: 10,
    reminders_to_escalate: 2,
  }
}

// Tests count days from 2020-01-01, which is day 0.
pub fn day(number: Int) -> Date {
  Date { year: 2020, month: 1, day: 1 }.plus_days(number) else panic("it's in the calendar")
}

// An introduction, which needs no check, and these proofs.
fn sections(proofs: [Name]) -> List<Section> {
  var all: List<Section> = [Section { name: "intro", kind: :exposition }]
  for name in proofs { all.push(Section { name, kind: :proof }) }
  all
}

pub fn submission() -> Submission {
  Submission { title: "On gaps", authors: ["Zoë Park"], sections: sections(["lemma", "theorem"]) }
}

// A paper that was submitted on day 0, and then had these events on day 1.
pub fn paper_after(history: [Event]) -> Paper {
  var sample = Paper(rules(), day(0), submission())
  record_all(edit sample, day(1), history)
  sample
}

pub fn record_all(edit paper: Paper, date: Date, history: [Event]) {
  for event in history { paper.record(date, event) }
}

pub fn revise(proofs: [Name]) -> Event { :revise(Revision { sections: sections(proofs) }) }

pub fn proof_of(name: Name, used: [Name] = []) -> Section {
  Section { name, kind: :proof, uses: copy used }
}

// A revision with the submission's sections, which says that these were rewritten.
pub fn rewrite(changed: [Name]) -> Event {
  :revise(Revision { sections: submission().sections, changed: copy changed })
}

pub fn invite(referee: Name) -> Event { :invite(Referee { referee }) }
pub fn agree(referee: Name) -> Event { :agree(Referee { referee }) }
pub fn decline(referee: Name) -> Event { :decline(Referee { referee }) }
pub fn release(referee: Name) -> Event { :release(Referee { referee }) }

pub fn report(referee: Name, version: Int, checked: [Name]) -> Event {
  :report(Report { referee, version, checked: copy checked })
}

pub fn renew(referee: Name, from_version: Int, to_version: Int) -> Event {
  :renew(Renewal { referee, from_version, to_version })
}

// A report that checks nothing, and has one objection to the lemma.
pub fn object(referee: Name, version: Int, id: Name, severity: Severity) -> Event {
  objection = Objection { id, severity, section: "lemma", text: "A gap. Yours, {referee}" }
  :report(Report { referee, version, objections: [objection] })
}

pub fn resolve(referee: Name, objection: Name, version: Int) -> Event {
  :resolve(Resolution { referee, objection, version })
}

pub fn remind(party: Party) -> Event { :remind(Contact { party }) }
pub fn reply(party: Party) -> Event { :reply(Contact { party }) }
pub fn extend(party: Party, until: Int) -> Event { :extend(Extension { party, until: day(until) }) }

pub fn decide(decision: Decision, take note: NoteText? = none) -> Event {
  :decide(Ruling { decision, note })
}

// Two reports that between them check both proofs of version 1.
pub fn clean_review() -> List<Event> {
  [invite("Ann"), invite("Bo"), report("Ann", 1, ["lemma"]), report("Bo", 1, ["theorem"])]
}
