# Manuscript Review Standing

A library, and a small command, that replay a journal's history of invitations, reports and revisions. They tell the editor whom each paper is waiting on, which objections remain and which decisions are open. Authors get a separate summary that reveals no referee.

## The command

    stet build -o tmp/standing
    tmp/standing editor demo/rules.json demo/history.jsonl                        # every paper, today
    tmp/standing editor demo/rules.json demo/history.jsonl M-17 --on 2025-09-01
    tmp/standing author demo/rules.json demo/history.jsonl M-17 --on 2025-01-01

The editor's view of M-17 includes:

    Waiting on:
      Bo Lindqvist, for a new report or a renewal, due 2025-06-17, late, 2 reminders unanswered
      the editor, to act on the silence of Bo Lindqvist (ESCALATED)
    ...
    Decisions:
      accept: blocked
        this version has 1 of 2 reports
        section Sieve lemma is unchecked
        major objection uniformity is unresolved
      revise: open
      reject: open

The authors' is:

    Version 1, received 2024-02-05
    The editor has asked for a revision, due 2025-02-28.
    Objections at the latest decision:
      minor, on the whole of version 1
      major, on section 2 of version 1

A section's number is its place in that version's list. The command exits with 1 for a mistake in the rules or the history, or an unknown paper, with 2 for wrong arguments or a file that can't be read, and with 3 if output was lost.

## The rules
They're one JSON object, as in [demo/rules.json](demo/rules.json).

| Field | Meaning |
|-|-|
| `required_kinds` | The kinds of section that someone has to check, out of `proof`, `statement`, `computation` and `exposition` |
| `reports_to_accept` | How many referees must have a report on the current version. At least 1 |
| `reports_to_revise`, `reports_to_reject` | The same for the other decisions. They're 0 if left out, and never above `reports_to_accept` |
| `invitation_days`, `report_days`, `revision_days` | The time to answer an invitation, to report, and to revise |
| `reminder_days` | The time to answer a reminder |
| `reminders_to_escalate` | Someone is escalated once this many reminders, sent after their deadline, have gone unanswered for that time |

## The history
It has a JSON object on each line, as in [demo/history.jsonl](demo/history.jsonl). Each has a `date`, a `paper` and an `event`, and each paper's lines are in order of date.

| `event` | Its other fields | What happened |
|-|-|-|
| `submit` | `title`, `authors`, `sections` (each a `name` and a `kind`) | Version 1 arrived |
| `revise` | `sections` | The next version arrived |
| `invite` | `referee` | The editor asked a referee, or asked one who has reported for more |
| `agree`, `decline` | `referee` | They answered |
| `release` | `referee` | The editor let them go |
| `report` | `referee`, `version`, and optionally `checked` (names of sections) and `objections` | They reported on the version that they saw. An objection has an `id`, a `severity` (`major` or `minor`), a `text`, and optionally a `section` |
| `renew` | `referee`, `from_version`, `to_version` | They said that their report holds for a later version |
| `resolve` | `referee`, `objection`, `version` | They were satisfied, having seen that version |
| `remind`, `reply` | `party`, which is `"authors"` or `{"referee": NAME}` | A reminder was sent, or answered |
| `extend` | `party`, `until` | The editor moved a deadline, which clears its reminders |
| `decide` | `decision`: `accept`, `revise` or `reject` | The editor decided |
| `withdraw` | | The authors withdrew the paper |

[NOTES.md](NOTES.md) has the finer rules, and the open questions.

## The library
It's the folder src/review, which reads no files and no clock. `Journal.record` takes one event or fails with a `Refusal`, and `replay` reads a whole history. `Standing.of` gives the editor's view as data, and `Summary.of` the authors'. From a file in src:

```stet
import time { Date }
import ./review/events { Referee, Section, Submission }
import ./review/journal { Journal }
import ./review/rules { Rules }
import ./review/standing { Standing }
import ./review/summary { Summary }

fn main() {
  var journal = Journal(Rules {
    required_kinds: [:proof],
    reports_to_accept: 1,
    invitation_days: 14,
    report_days: 120,
    revision_days: 90,
    reminder_days: 21,
    reminders_to_escalate: 2,
  })
  day = Date { year: 2026, month: 3, day: 2 }
  lemma = Section { name: "Lemma 1", kind: :proof }
  journal.record("M-1", day, :submit(Submission { title: "Gaps", authors: ["Zoë"], sections: [lemma] }))
  journal.record("M-1", day, :invite(Referee { referee: "Ann" }))

  paper = journal.papers["M-1"]
  for wait in Standing.of(paper, day).waiting_on {
    Console.print("{wait.party} by {wait.due}")  // Ann by 2026-03-16
  }

  Console.print("{Summary.of(paper).status}")  // with_referees
}
```

## What's proved
- An accepted paper has no unresolved major objection, and its last version has enough reports and a check of every required section. The editor is told that a decision is open exactly when the rules allow it.
- A report, and each check in it, counts only toward the version that its referee saw or renewed it for.
- Every objection in a recorded report is kept, and listed in the editor's `Standing`, until a referee resolves it. Nobody resolves the objection of another referee who's still serving.
- An author summary doesn't depend on any referee's name, or on the words or ids of objections. All that it takes from the referees is whether any of them owes something, and the version, section and severity of the objections sent with a decision.
- An open paper is always waiting on someone, and a closed one never is.
- While a paper is open, a deadline and its unanswered reminders stand until that party is heard from, is released or gets an extension. Everyone who's escalated is among the editor's tasks, and neither time nor another reminder ends that.
- A refused event changes nothing, and one paper's event never changes another paper.

## What's only tested
Which events other than decisions are refused, who owes what, and by when are compared with a slow model on generated histories. Examples test the editor's other tasks, the contents of the authors' summary, reading the files, replaying to a day, and the printed text, including that the authors' command prints no referee's name. A script runs a journal of 20,000 papers. By hand, 100,000 papers with 2.2 million events took 4 seconds and 600 MB.
