// All of a journal's papers, by id. Use `record` for each event as it happens, or `replay` for a
// saved history.

pub module

part journal_proofs

import format
import json { Json }
import time { Date }
import ./events { Event, Name, Objection, Refusal }
import ./paper { LateReport, Note, Paper, holds, is_report_on, note_in }
import ./rules { Rules }

pub type Journal { pub readonly rules: Rules, pub readonly papers: Map<Name, Paper> = Map() }
  // Every paper is reviewed under the journal's rules.
  claim every _, paper in @papers { paper.rules == @rules }

pub fn Journal.new(take rules: Rules) -> Journal {
  claim result.rules == old rules and result.papers.is_empty()

  Journal { rules }
}

// What one event makes of a paper, or none if it's refused. `before` is none until its submission.
// Only claims call this.
fn next_paper(rules: Rules, before: Paper?, date: Date, event: Event) -> Paper? {
  if before is some(paper) {
    var next = copy paper
    next.record(date, event) catch _ { return none }
    return next
  }

  :submit(submission) = event else return none
  Paper(rules, date, submission) catch _ { return none }
}

// Each paper's events have to come in order of date, but different papers' needn't.
pub fn Journal.record(edit self, id: Name, date: Date, event: Event) fails Refusal {
  claim if fails { identical(self, old self) }
  claim @rules == old @rules

  // The event goes to its own paper, and is refused just when that paper refuses it.
  spec next = next_paper(old @rules, (old @papers).get(id), date, event)

  claim succeeds == (next is not none)
  claim if succeeds { identical(@papers.get(id), next) }
  claim every other: Name {
    other == id or identical(@papers.get(other), (old @papers).get(other))
  }

  if edit @papers.get(id) is some(paper) { return paper.record(date, event) }
  :submit(submission) = event else fail Refusal.not_submitted
  @papers[id] = Paper(@rules, date, submission)
}

// One line of a history.
pub data Entry { date: Date, paper: Name, event: format.Flat<Event> }
pub Entry is Json

pub data Replay {
  journal: Journal,
  later_events: Int,  // How many were left out, because they're dated after the day asked for.
}

// The reason may name a referee, so it isn't for the authors.
pub data BadLine { line_number: Int, reason: Reason }
pub type Reason = malformed(json.Error) | refused(Refusal)

pub BadLine is Shown {
  fn text(self) -> Text {
    match @reason {
      :malformed(error) => "line {@line_number}: {error}"
      :refused(refusal) => "line {@line_number}: {refusal}"
    }
  }
}

// No date is later, so a replay up to this day has every event.
pub const last_day: Date = Date { year: 9999, month: 12, day: 31 }

// None if the line is blank or malformed. Only claims call this.
fn entry_in(line: [u8]) -> Entry? {
  if line.trim().is_empty() { return none }
  json.decode_strict<Entry>(line) catch _ { return none }
}

// What a paper's own lines, up to the end of `day`, make of it.
pub spec fn paper_from(rules: Rules, lines: [[u8]], day: Date, id: Name) -> Paper? {
  line = lines.last() else return none
  before = paper_from(rules, lines[..lines.size - 1], day, id)
  if entry_in(line) is some(entry) and entry.paper == id and entry.date <= day {
    next_paper(rules, before, entry.date, entry.event.value)
  } else {
    before
  }
}

// Each line is blank or an entry, and no paper refuses an event up to the end of `day`.
pub spec fn is_valid(rules: Rules, lines: [[u8]], day: Date) -> Bool {
  line = lines.last() else return true
  is_valid(rules, lines[..lines.size - 1], day) and match entry_in(line) {
    some(entry) => entry.date > day or paper_from(rules, lines, day, entry.paper) is not none
    none => line.trim().is_empty()
  }
}

// Returns the journal as it stood at the end of `day`, from a history with an Entry on each line.
// Later events are checked too, or one with a mistyped year would just drop out.
pub fn replay(rules: Rules, history: [u8], day: Date) -> Replay fails BadLine {
  spec lines = history.parts('\n')

  // No line is passed over, and each paper is what its own events up to that day make of it.
  claim succeeds == is_valid(rules, lines, last_day)
  claim if succeeds {
    result.journal.rules == rules and every id: Name {
      identical(result.journal.papers.get(id), paper_from(rules, lines, day, id))
    }
  }

  // So the spec's rules hold of what the history says.
  claim if succeeds {
    every id, paper in result.journal.papers {
      follows_spec(rules, paper, events_of(lines, day, id))
    }
  }

  // And no report is lost for coming after its paper closed.
  claim if succeeds {
    every id, paper in result.journal.papers {
      paper.late_reports == late_reports_of(lines, day, id)
    }
  }

  // A paper has the note of its own latest decision, and never an earlier one's or another paper's.
  claim if succeeds {
    every id, paper in result.journal.papers { paper.note == note_of(lines, day, id) }
  }

  whole = replay_until(rules, history, last_day)
  proof earlier_day(rules, lines, day)
  prove every id: Name {
    if paper_from(rules, lines, day, id) is some(paper) and paper.rules == rules {
      follows_spec(rules, paper, events_of(lines, day, id))
        and paper.late_reports == late_reports_of(lines, day, id)
        and paper.note == note_of(lines, day, id)
    }
  } by {
    if paper_from(rules, lines, day, id) is some(paper) and paper.rules == rules {
      follows_its_events(rules, lines, day, id, paper)
      late_reports_are_kept(rules, lines, day, id)
      note_is_latest(rules, lines, day, id)
    }
  }

  if whole.journal.papers.all((_, paper) => paper.latest_date <= day) { return whole }
  replay_until(rules, history, day)
}

fn replay_until(rules: Rules, history: [u8], day: Date) -> Replay {
  spec lines = history.parts('\n')

  claim succeeds == is_valid(rules, lines, day)
  claim if succeeds {
    result.journal.rules == rules and every id: Name {
      identical(result.journal.papers.get(id), paper_from(rules, lines, day, id))
    }
  }

  var journal = Journal(rules), later_events = 0, line_number = 0
  for line in history.split('\n') {
    invariant 0 <= line_number <= lines.size and _rest.remaining() == lines[line_number..]
    invariant journal.rules == rules and is_valid(rules, lines[..line_number], day)
    invariant every id: Name {
      identical(journal.papers.get(id), paper_from(rules, lines[..line_number], day, id))
    }

    line_number += 1
    prove if is_valid(rules, lines, day) { is_valid(rules, lines[..line_number], day) } by {
      valid_prefix(rules, lines, day, line_number)
    }

    if line.trim().is_empty() { continue }
    entry = json.decode_strict<Entry>(line) catch error {
      fail BadLine { line_number, reason: :malformed(error) }
    }

    if entry.date > day {
      later_events += 1
      continue
    }

    journal.record(entry.paper, entry.date, entry.event.value) catch refusal {
      fail BadLine { line_number, reason: :refused(refusal) }
    }
  }

  Replay { journal, later_events }
}
