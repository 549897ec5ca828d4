# Manuscript Review Standing

This program helps the editor of a mathematics journal keep track of papers that spend years in review. You give it the journal's rules and a history of submissions, invitations, reports, revisions and decisions. It tells the editor whom each paper is waiting on, which objections remain and which decisions are open. It gives the authors a separate summary, which leaves out the referees. You can run it as a command, or call it as a [library](#the-library).

## Running it
Build it with `stet build -o tmp/standing`, and then ask where a paper stood on some day:

```console
$ tmp/standing editor demo/rules.json demo/history.jsonl M-17 --on 2025-09-01
standing: left out 6 events after 2025-09-01
M-17: Short gaps between squarefree numbers
Version 2, under review
Waiting on:
  Bo Lindqvist, for a new report or a renewal, due 2025-06-17, late, 2 reminders unanswered
  the editor, to act on the silence of Bo Lindqvist (ESCALATED)
Reports on this version:
  Ann Okafor
Sections:
  Introduction (exposition): no check needed
  Sieve lemma (proof): UNCHECKED
  Main theorem (proof): checked by Ann Okafor
Unresolved objections:
  okafor-1 (minor), by Ann Okafor, on the whole of version 1: Cite my 2019 paper.
  uniformity (major), by Bo Lindqvist, on Sieve lemma of version 1: The error term isn't uniform in q.
Decisions:
  accept: blocked
    this version has 1 of 2 reports
    section Sieve lemma is unchecked
    major objection uniformity is unresolved
  revise: open
  reject: open
```

This is what its authors were told some months earlier:

```console
$ tmp/standing author demo/rules.json demo/history.jsonl M-17 --on 2025-01-01
Version 1, received 2024-02-05
The editor has asked for a revision, due 2025-02-28.
Objections at the latest decision:
  minor, on the whole of version 1
  major, on section 2 of version 1
```

For your own journal, write [its rules](#the-rules) in one file, and add a line to [its history](#the-history) whenever something happens.

## What you can rely on
These rules are proved, for every history:
- A paper is never accepted while a required section is unchecked or a major objection is unresolved.
- A report counts only toward the version that its referee saw, unless they renew it.
- An objection stays until a referee resolves it.
- An open paper is always waiting on someone, and nothing changes a closed paper's outcome.
- Apart from the editor's own note, the authors' summary doesn't depend on any referee's name or words.

These are only tested:
- The program recognizes a name that's typed another way. So it isn't proved that the editor's note reveals no referee, or that nobody referees their own paper or counts twice, and [some spellings get through](#names).
- It sets each deadline correctly, and takes every event that it should.
- It reads the files and the arguments correctly, and prints the details of each answer correctly.

[What's proved](#whats-proved) and the sections after it give the whole account. The rest of this page is for reference.

## The command

    standing editor RULES HISTORY [PAPER] [--on DATE]
    standing author RULES HISTORY PAPER [--on DATE]

Without a paper's id, the editor sees every paper. Without `--on`, both commands count every event, whatever its date, and today (in UTC) only decides who's late. With `--on`, they show the end of that day, and leave out later events.

The authors' summary gives a section by its place in that version's list. Its objections are those that were unresolved at the latest decision. So an objection that arrives during a requested revision isn't shown to the authors until the next decision.

A report that's recorded after its paper was closed changes neither the outcome nor the authors' summary. The editor sees it under the outcome, as in `Late report from Bo on 2025-03-01, with 1 major objection`.

The command exits with 1 for a mistake in the rules or the history, or an unknown paper, with 2 for wrong arguments or a file that can't be read, and with 3 if output was lost. For an unknown field, the message has two line numbers, as in `line 3: line 1: the name at column 89 isn't allowed here`, and the first is the history's.

## The rules
The rules are one JSON object, as in [demo/rules.json](demo/rules.json).

| Field | Meaning |
|-|-|
| `required_kinds` | The kinds of section that someone has to check, out of `proof`, `statement`, `computation` and `exposition` |
| `reports_to_accept` | How many referees must have a report on the current version. At least 1 |
| `reports_to_revise`, `reports_to_reject` | The same for the other decisions. They're 0 if left out, and never above `reports_to_accept` |
| `invitation_days`, `report_days`, `revision_days` | The time to answer an invitation, to report, and to revise |
| `reminder_days` | The time to answer a reminder |
| `reminders_to_escalate` | Someone is escalated once this many reminders, sent on different days after their deadline, have gone unanswered for that time |

An answer clears someone's reminders. So a referee who answers each reminder in time is never escalated, however late their report is.

## The history
The history has a JSON object on each line, as in [demo/history.jsonl](demo/history.jsonl). Each has a `date`, a `paper` and an `event`, and each paper's lines are in order of date.

| `event` | Its other fields | What happened |
|-|-|-|
| `submit` | `title`, `authors`, `sections` (each a `name`, a `kind` and optionally `uses`) | Version 1 arrived |
| `revise` | `sections`, and optionally `changed` | The next version arrived. See [What a revision changed](#what-a-revision-changed) |
| `invite` | `referee` | The editor asked a referee, or asked one who has reported for more |
| `agree`, `decline` | `referee` | They answered |
| `release` | `referee` | The editor let them go |
| `report` | `referee`, `version`, and optionally `checked` (names of sections) and `objections` | They reported on the version that they saw. An objection has an `id`, a `severity` (`major` or `minor`), a `text`, and optionally a `section` |
| `renew` | `referee`, `from_version`, `to_version` | They said that their report holds for a later version. Its checks carry over to the sections that have the same name and kind in both, unless a revision affected them |
| `resolve` | `referee`, `objection`, `version` | They were satisfied, having seen that version |
| `remind`, `reply` | `party`, which is `"authors"` or `{"referee": NAME}` | A reminder was sent, or answered |
| `extend` | `party`, `until` | The editor moved a deadline, which clears its reminders |
| `decide` | `decision`: `accept`, `revise` or `reject`, and optionally `note` | The editor decided. See [A note to the authors](#a-note-to-the-authors) |
| `withdraw` | | The authors withdrew the paper |

When an invited referee agrees, their report is due on the later of their deadline so far and `report_days` from that day, so an extension stands. One who sends a report or a renewal that leaves a report owing is taken to have agreed.

A `reply` from someone who owes nothing, or an `agree` with no invitation to answer, is ignored. Either is a mistake from someone who was never invited.

**A `revise` that's recorded twice is a mistake.** That's one with the same date, the same sections in order and the same `changed` as its paper's previous `revise`, whatever lines lie between. Order and repeats within `uses` and `changed` don't matter. Different revisions on one day are taken, so a copy with another date, or with any other difference, still makes a new version. And two real revisions that are alike in all of this need different dates.

**Spell each person one way,** as an author and as a referee. [Names](#names) says which other spellings are caught.

[NOTES.md](NOTES.md) has the finer rules.

## Names
An invitation is a mistake if it names an author of the paper, or one of its referees under another spelling. Names are compared by their letters and digits alone, in order, ignoring case, width, and accents on Latin, Greek and Cyrillic letters. Spaces, punctuation, symbols and invisible characters only end a word. So `J.R. Smith` is J. R. Smith, `Jose Garcia` is José García and `山田太郎` is 山田 太郎, but Wei Li and Li Wei are two people.

A [note to the authors](#a-note-to-the-authors) is searched for each referee's whole name by the same comparison, so `ann.okafor@x.org` names Ann Okafor.
- There a name also counts with its last word or words moved to the front, as in `Okafor, Ann`.
- It doesn't count inside a longer word or number, so `Annals` doesn't name Ann. That means a name with a letter attached, as in `Ann Okaforᵃ`, reaches the authors. But in a script without capitals, such as Chinese or Georgian, it counts anywhere.
- In a script with capitals, a one-word name isn't found in pieces, so `an n-dimensional` doesn't name Ann. A longer name is, so `Lina` and `li, n, a` both name Li Na.
- An innocent note can match. A referee called Li blocks a note with `li(x)`, and one called 李 blocks a note with 李代数.

**These aren't recognized, in an invitation or in a note.** Under such a spelling, someone could referee their own paper or count as two referees, and a note reaches the authors as you wrote it.
- A surname alone: `Okafor` for Ann Okafor. So you can cite a result by its surname.
- Initials: `A. Okafor` for Ann Okafor.
- A dropped title: `Ann Okafor` for Dr. Ann Okafor. So invite people without their titles.
- Other letters: o for ø, l for ł, ue for ü, Persian ی and ک for Arabic ي and ك, or a look-alike from another alphabet.

**To record two people whose names compare alike,** add a word or a number to one of them, such as `Jose Garcia (Lima)` beside `José García`, and use it in every line about that person. Punctuation alone won't do. If one of them is an author, add it to the author's name, in the `submit` line. Notes are searched for a referee's name just as it was invited, addition and all, so one referee should always have the plain name.

## What a revision changed
A section may have `uses`, the sections of its version that it rests on, even in a circle. A revision may have `changed`, the sections that were rewritten. Either list may be empty, and order and repeats don't matter. It's a mistake to name a section that the version doesn't have, or for a section to use itself. Once a paper has a `changed`, or a section that uses another, that revision and every later one must have `changed`.

A revision with `changed` *changes* each section that it lists, that the previous version didn't have, or whose kind or `uses` differ. It *affects* those, and every section that rests on one, directly or through others of any kind. A revision without `changed` affects nothing.

- **A renewal** doesn't carry the check of a section that was affected after `from_version`, up to and including `to_version`. It still counts as a report.
- **A referee has a section to read again** if its kind is required, and they've checked it, but only before the latest version that affected it. While they have any, a renewal clears their reminders, but they still owe a report. Any `report` on the current version settles that.
- **A major objection is reopened** if a version later than the one that its resolution names affects its section, whichever was recorded first. It blocks acceptance until it's resolved again, and the authors see it from the next decision on. Minor objections, and those on the whole paper, never reopen.
- **Renaming a section** doesn't reopen a resolved objection to its old name. The new name is a new section, which needs a new check if its kind is required.

In [demo/rewritten.jsonl](demo/rewritten.jsonl), Main has `"uses":["Lemma"]`. Ann checks both and resolves her objection to Main, and Bo checks the tables. Then version 2 comes with `"changed":["Lemma"]`, and both referees renew.

```console
$ tmp/standing editor demo/rules.json demo/rewritten.jsonl --on 2025-04-01
M-58: Sums of three cubes
Version 2, under review
Waiting on:
  Ann, for a report, due 2025-07-01, to read again: Lemma; Main
Reports on this version:
  Ann
  Bo
Sections:
  Lemma (proof): UNCHECKED, changed in version 2
  Main (proof): UNCHECKED, rests on a change in version 2
  Tables (computation): checked by Bo
Unresolved objections:
  gap (major), by Ann, on Main of version 1, reopened by version 2: Not uniform.
Decisions:
  accept: blocked
    section Lemma is unchecked
    section Main is unchecked
    major objection gap is unresolved
  revise: open
  reject: open
```

The version shown for a change or a reopening is the latest that affected the section.

## A note to the authors
A `decide` of any kind may have a `note`, and no other event may. `"note": null` is the same as leaving it out, and a note that isn't text, or is empty or only white space, is a mistake. The last line of [demo/noted.jsonl](demo/noted.jsonl) is:

    {"date":"2025-02-10","paper":"M-63","event":"decide","decision":"revise","note":"Please make the estimate in Lemma 2 uniform."}

The authors' summary then ends with the note, and that decision's date:

```console
$ tmp/standing author demo/rules.json demo/noted.jsonl M-63
Version 1, received 2025-01-01
The editor has asked for a revision, due 2025-05-11.
Objections at the latest decision:
  major, on section 2 of version 1
Note from the editor, 2025-02-10: Please make the estimate in Lemma 2 uniform.
```

It's printed on one line, as an objection's words are for the editor: each run of spaces, tabs and line breaks becomes one space, with none at either end, and nothing in it can control the terminal. A vertical tab (a word processor's manual line break), U+0085, U+2028 and U+2029 are line breaks too.

**Double TeX's backslashes,** in a note and in an objection's words: write `\\neq` and `\\theta`. JSON reads `\neq` as a line break and `eq`, so the authors would get ` eq`, with no warning. The same goes for any command that begins with b, f, n, r or t.

Only the latest decision's note is shown, or with `--on`, that of the latest up to the end of that day. It stays through a revision or a withdrawal. The next decision replaces it, or takes the line away if it has no note. The editor's view doesn't repeat it.

**A note may not name a referee.** A decision is a mistake if its note has the name of anyone who was ever invited to that paper. So is an invitation to someone whom the latest decision's note names. In either case, reword the note. Someone may also be invited once a later decision has replaced the note that named them. [Names](#names) says which forms of a name are found. Any other, or a description of a referee, reaches the authors.

## The library
The library is the folder src/review, which reads no files and no clock. `Journal.record` takes one event or fails with a `Refusal`, and `replay` reads a history up to a day, or all of it if that's `last_day`. `Standing.of` gives the editor's view as data, and `Summary.of` the authors'. In a `Standing`, a section has its `latest_change`, a wait its `to_read_again`, and an objection its `reopened_by`. A `Summary` may have a `note`, with its `date` and its `text` as it was written, which `printing.one_line` makes safe to print. Add it to your project with `stet add THIS-PROJECT/src/review review/journal`, and then:

```stet
import time { Date }
import review/journal/events { Referee, Section, Submission }
import review/journal { Journal }
import review/journal/rules { Rules }
import review/journal/standing { Standing }
import review/journal/summary { Summary }

fn main() {
  var journal = Journal(Rules {
    required_kinds: [:proof],
    reports_to_accept: 1,
    invitation_days: 14,
    report_days: 120,
    revision_days: 90,
    reminder_days: 21,
    reminders_to_escalate: 2,
  })
  day = Date { year: 2026, month: 3, day: 2 }
  lemma = Section { name: "Lemma 1", kind: :proof }
  journal.record("M-1", day, :submit(Submission { title: "Gaps", authors: ["Zoë"], sections: [lemma] }))
  journal.record("M-1", day, :invite(Referee { referee: "Ann" }))

  paper = journal.papers["M-1"]
  for wait in Standing.of(paper, day).waiting_on {
    Console.print("{wait.party} by {wait.due}")  // Ann by 2026-03-16
  }

  Console.print("{Summary.of(paper).status}")  // with_referees
}
```

**Check typed text with `Name.of`** before you use it as a title, a name or an id. It's in `review/journal/events`, and returns none for text that can't be one. Otherwise a title that ends in a space stops your program, and doesn't give a `Refusal`.

## Size and speed
By hand, 100,000 papers with 2.2 million events took 600 MB, and 4 seconds, or 7 for a day before the last event. Within one paper, time grows with the square of its referees or its decisions: 20,000 referees take half a second, and as many decisions 10 to 15 seconds. Once it has changes, a renewal takes time for each section in each version: 20,000 renewals of 1,000 sections over 20 rewrites take 2.5 seconds.

## Finding your way in the code
Start at `Paper.record` in src/review/paper.stet, which every event after a submission goes through. The folder src/review/paper has the code, the claims and the tests of each of its subjects. The command is src/main.stet, and its tests are src/main.tests and src/cases. A function whose name ends in `_spec` never runs: it's the twin of the one above it, and says what the claims mean by that.

## What's proved
### A paper
- An accepted paper has no unresolved major objection, and its last version has enough reports and a check of every required section. A paper closes only by the event that says so, and a refused event changes nothing.
- Only an invited referee can report or renew, and none has a name that the program finds alike to an author's or another referee's. One who has left stays out until they're invited again, and an `agree`, `decline`, `release` or `reply` that names them changes nothing.
- A report, and each check in it, counts only toward the version that its referee saw or renewed it for. A renewal carries just the checks that this page says.
- The sections that a revision affects, those to read again and the objections that reopen are just those in [What a revision changed](#what-a-revision-changed), provided that no version has two sections of one name. Refusing those is only tested. A mistake in `uses` or `changed` is refused, and so is a repeated `revise`, and no other is refused as a repeat.
- A report on the current version settles what its referee owes, and a renewal for it does just when they have nothing to read again. The order of those sections, and the deadline and reminders after a renewal that doesn't settle, are only tested.
- Every objection in a report on an open paper is kept until a referee resolves it. Nobody resolves that of another referee who's still serving.
- A `reply` or an `agree` that answers nothing is ignored or refused as [The history](#the-history) says, and an agreement sets the deadline that's given there.
- No event brings a deadline forward. While a paper is open, a deadline and its unanswered reminders, of which no two are of one day, stand until that party is heard from, is released or gets an extension. Neither time nor another reminder ends an escalation.
- Each decision replaces the note with its own, or with none, and nothing else changes it. The note has passed a search for the name of everyone invited so far.
- A closed paper takes just the mail, in order of date, that names someone it invited or is the authors' reply. It keeps each such report, and nothing changes its outcome or its authors' summary.

### A journal and its history
- `Journal.record` gives each event to its own paper, under the journal's rules, and changes no other. After a submission, it refuses just what that paper refuses.
- `replay` succeeds exactly when each line is blank or an event that its paper takes. Each paper is then what its own events, up to the day asked for, make of it. Without `--on`, neither command leaves out an event.
- A paper's reports, late reports and note are just those that its lines give, and no line's objection is lost. If it was accepted, earlier lines resolved each major objection and checked each required section, and no revision had made them out of date.

### What the editor sees
- A `Standing` has the paper's version, phase, unresolved objections and late reports, and everyone who has a deadline, with their sections to read again. It says truly whether each section is required, who checked it in this version and when it last changed.
- A decision is open exactly when the rules allow it. The sections and objections that are listed as blocking acceptance are just those that do.
- An open paper is always waiting on someone, and a closed one never is. Everyone who's escalated is among the editor's tasks. So is anyone else who's late, unless they were reminded, or answered while late, within `reminder_days`. A date in the future counts as within that time.
- A paper's text gives its true version and phase or outcome. An open paper's ends with each decision and its blockers. A closed paper's ends with a line for each late report, whose words and count are only tested.

### What the authors see
- A `Summary` has the current version, its date, and the paper's status and note. It lists each objection that was unresolved at the latest decision, once, with its own version, section and severity, in the order of the paper. All that it takes from the referees is that list, and whether any of them owes something.
- When the authors' command succeeds, it prints that summary's text and nothing else, even on standard error. The text begins with the true version, date and status, and ends with any note and its date. Putting the note on one safe line is only tested.
- Every mistake in the history gets the same words, and an unknown paper's message has only its id and the day. Printing those messages is only tested.

## Where the proofs stop
- They say that names are compared and notes are searched, but not what that finds. All of [Names](#names) is only tested.
- It isn't proved that an invitation or a revision sets the right deadline, or that a referee leaves just when they decline or are released.
- They mostly say what's refused. Unless a rule above says that an event is taken or ignored, that's only tested.
- They start from the event that the JSON reader makes of a line, and take its dates, names and kinds of section as given. The ranges of the rules, the form of a name or a note, and the lists that can't be empty are checked at run time, as they're read.
- They're about calls that return, so they don't rule out running out of memory.
- They read a paper by its own small methods, such as `has_report` and `deadline_of`. A slip in one of those is for the model below to catch.

## What's only tested
- A slow model is compared with the library on generated histories and rules. It checks which events are refused, who owes what and by when, the editor's tasks, and much of what's proved. It also records each event twice, which has to be refused or change nothing, except that a late report is listed twice.
- Generated tests retype names and notes in six scripts, and check that each is refused just when [Names](#names) says. Others try each of Unicode's spaces, punctuation marks, symbols, invisible characters and accents in a name, and each character up to U+FFFF in a printed note.
- Examples test reading the arguments and the files, a mistake's line and reason, the count of later events, that today decides who's late, the exit codes, which papers are printed, and the rest of the printed text.
- Scripts run the examples on this page. They also run a journal of 20,000 papers, papers with 100,000 late reports or reminders, a circle of 100,000 sections, 20,000 referees and notes of a megabyte.
