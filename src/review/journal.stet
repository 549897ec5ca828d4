// All of a journal's papers, by id. Use `record` for each event as it happens, or `replay` for a
// saved history.
import format
import json { Json }
import time { Date }
import ./events { Event, Name, Refusal }
import ./paper { Paper }
import ./rules { Rules }

pub type Journal { pub readonly rules: Rules, pub readonly papers: Map<Name, Paper> = Map() }
  // Every paper is reviewed under the journal's rules.
  claim every _, paper in @papers { paper.rules == @rules }

pub fn Journal.new(take rules: Rules) -> Journal {
  claim result.rules == old rules and result.papers.is_empty()

  Journal { rules }
}

// What one event makes of a paper, or none if it's refused. `before` is none until its submission.
// Only claims call this.
fn paper_after(rules: Rules, before: Paper?, date: Date, event: Event) -> Paper? {
  if before is some(paper) {
    var next = copy paper
    next.record(date, event) catch _ { return none }
    return next
  }

  :submit(submission) = event else return none
  Paper(rules, date, submission) catch _ { return none }
}

// Each paper's events have to come in order of date, but different papers' needn't.
pub fn Journal.record(edit self, id: Name, date: Date, event: Event) {
  claim if fails { identical(self, old self) }
  claim @rules == old @rules

  // The event goes to its own paper, and is refused just when that paper refuses it.
  claim identical(
    paper_after(@rules, (old @papers).get(id), date, event),
    if succeeds { @papers.get(id) } else { none },
  )

  claim every other: Name {
    other == id or identical(@papers.get(other), (old @papers).get(other))
  }

  if edit @papers.get(id) is some(paper) { return paper.record(date, event) }
  :submit(submission) = event else fail Refusal.not_submitted
  @papers[id] = Paper(@rules, date, submission)
}

// One line of a history.
pub data Entry { date: Date, paper: Name, event: format.Flat<Event> }
pub Entry is Json

pub data Replay {
  journal: Journal,
  later_events: Int,  // How many were left out, because they're dated after the day asked for.
}

// The reason may name a referee, so it isn't for the authors.
pub data BadLine { line_number: Int, reason: Reason }
pub type Reason = malformed(json.Error) | refused(Refusal)

pub BadLine is Shown {
  fn text(self) -> Text {
    match @reason {
      :malformed(error) => "line {@line_number}: {error}"
      :refused(refusal) => "line {@line_number}: {refusal}"
    }
  }
}

// Returns the journal as it stood at the end of `day`, from a history with an Entry on each line.
// Later events are checked too, or one with a mistyped year would just drop out.
pub fn replay(rules: Rules, history: [u8], day: Date) -> Replay {
  whole = replay_until(rules, history, Date { year: 9999, month: 12, day: 31 })
  if whole.journal.papers.all((_, paper) => paper.latest_date <= day) { return whole }
  replay_until(rules, history, day)
}

fn replay_until(rules: Rules, history: [u8], day: Date) -> Replay {
  var journal = Journal(rules), later_events = 0, line_number = 0
  for line in history.split('\n') {
    line_number += 1
    if line.trim().is_empty() { continue }
    entry = json.decode_strict<Entry>(line) catch error {
      fail BadLine { line_number, reason: :malformed(error) }
    }

    if entry.date > day {
      later_events += 1
      continue
    }

    journal.record(entry.paper, entry.date, entry.event.value) catch refusal {
      fail BadLine { line_number, reason: :refused(refusal) }
    }
  }

  Replay { journal, later_events }
}
