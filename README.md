# Manuscript Review Standing

A library, and a small command, that replay a journal's history of invitations, reports and revisions. They tell the editor whom each paper is waiting on, which objections remain and which decisions are open. Authors get a separate summary that reveals no referee.

## The command

    stet build -o tmp/standing
    tmp/standing editor demo/rules.json demo/history.jsonl                        # every paper, today
    tmp/standing editor demo/rules.json demo/history.jsonl M-17 --on 2025-09-01
    tmp/standing author demo/rules.json demo/history.jsonl M-17 --on 2025-01-01

Without `--on`, both commands count every event, whatever its date, and today (in UTC) only decides who's late. With `--on`, they show the end of that day, and leave out later events.

The editor's view of M-17 includes:

    Waiting on:
      Bo Lindqvist, for a new report or a renewal, due 2025-06-17, late, 2 reminders unanswered
      the editor, to act on the silence of Bo Lindqvist (ESCALATED)
    ...
    Decisions:
      accept: blocked
        this version has 1 of 2 reports
        section Sieve lemma is unchecked
        major objection uniformity is unresolved
      revise: open
      reject: open

The authors' is:

    Version 1, received 2024-02-05
    The editor has asked for a revision, due 2025-02-28.
    Objections at the latest decision:
      minor, on the whole of version 1
      major, on section 2 of version 1

A report that's recorded after its paper was closed changes neither the outcome nor the authors' summary. The editor sees it under the outcome:

    Version 1, accepted
    Late report from Bo on 2025-03-01, with 1 major objection

A section's number is its place in that version's list. The command exits with 1 for a mistake in the rules or the history, or an unknown paper, with 2 for wrong arguments or a file that can't be read, and with 3 if output was lost.

## The rules
They're one JSON object, as in [demo/rules.json](demo/rules.json).

| Field | Meaning |
|-|-|
| `required_kinds` | The kinds of section that someone has to check, out of `proof`, `statement`, `computation` and `exposition` |
| `reports_to_accept` | How many referees must have a report on the current version. At least 1 |
| `reports_to_revise`, `reports_to_reject` | The same for the other decisions. They're 0 if left out, and never above `reports_to_accept` |
| `invitation_days`, `report_days`, `revision_days` | The time to answer an invitation, to report, and to revise |
| `reminder_days` | The time to answer a reminder |
| `reminders_to_escalate` | Someone is escalated once this many reminders, sent on different days after their deadline, have gone unanswered for that time |

## The history
It has a JSON object on each line, as in [demo/history.jsonl](demo/history.jsonl). Each has a `date`, a `paper` and an `event`, and each paper's lines are in order of date.

| `event` | Its other fields | What happened |
|-|-|-|
| `submit` | `title`, `authors`, `sections` (each a `name`, a `kind` and optionally `uses`) | Version 1 arrived |
| `revise` | `sections`, and optionally `changed` | The next version arrived. See [What a revision changed](#what-a-revision-changed) |
| `invite` | `referee` | The editor asked a referee, or asked one who has reported for more |
| `agree`, `decline` | `referee` | They answered |
| `release` | `referee` | The editor let them go |
| `report` | `referee`, `version`, and optionally `checked` (names of sections) and `objections` | They reported on the version that they saw. An objection has an `id`, a `severity` (`major` or `minor`), a `text`, and optionally a `section` |
| `renew` | `referee`, `from_version`, `to_version` | They said that their report holds for a later version. Its checks carry over to the sections that have the same name and kind in both, unless a revision affected them |
| `resolve` | `referee`, `objection`, `version` | They were satisfied, having seen that version |
| `remind`, `reply` | `party`, which is `"authors"` or `{"referee": NAME}` | A reminder was sent, or answered |
| `extend` | `party`, `until` | The editor moved a deadline, which clears its reminders |
| `decide` | `decision`: `accept`, `revise` or `reject`, and optionally `note` | The editor decided. See [A note to the authors](#a-note-to-the-authors) |
| `withdraw` | | The authors withdrew the paper |

When an invited referee agrees, their report is due on the later of their deadline so far and `report_days` from that day, so an extension stands. One who sends a report or a renewal that leaves a report owing is taken to have agreed.

A `reply` from someone who owes nothing, or an `agree` with no invitation to answer, is ignored. Either is a mistake from someone who was never invited.

**A `revise` that's recorded twice is a mistake.** That's one with the same date, the same sections in order and the same `changed` as its paper's previous `revise`, whatever lines lie between. Order and repeats within `uses` and `changed` don't matter. Different revisions on one day are taken, so a copy with another date, or with any other difference, still makes a new version. And two real revisions that are alike in all of this need different dates.

**Spell each person one way,** as an author and as a referee. [Names](#names) says which other spellings are caught.

[NOTES.md](NOTES.md) has the finer rules.

## Names
An invitation is a mistake if it names an author of the paper, or one of its referees under another spelling. Names are compared by their letters and digits alone, in order, ignoring case, width, and accents on Latin, Greek and Cyrillic letters. Spaces, punctuation, symbols and invisible characters only end a word. So `J.R. Smith` is J. R. Smith, `Jose Garcia` is José García and `山田太郎` is 山田 太郎, but Wei Li and Li Wei are two people.

A [note to the authors](#a-note-to-the-authors) is searched for each referee's whole name by the same comparison, so `ann.okafor@x.org` names Ann Okafor.
- There a name also counts with its last word or words moved to the front, as in `Okafor, Ann`.
- It doesn't count inside a longer word or number, so `Annals` doesn't name Ann. But in a script without capitals, such as Chinese or Georgian, it counts anywhere.
- In a script with capitals, a one-word name isn't found in pieces, so `an n-dimensional` doesn't name Ann. A longer name is, so `Lina` and `li, n, a` both name Li Na.

**These aren't recognized, in an invitation or in a note.** Under such a spelling, someone could referee their own paper or count as two referees, and a note reaches the authors as you wrote it.
- A surname alone: `Okafor` for Ann Okafor. So you can cite a result by its surname.
- Initials: `A. Okafor` for Ann Okafor.
- A dropped title: `Ann Okafor` for Dr. Ann Okafor. So invite people without their titles.
- Other letters: o for ø, l for ł, ue for ü, Persian ی and ک for Arabic ي and ك, or a look-alike from another alphabet.

**To record two people whose names compare alike,** add a word or a number to one of them, such as `Jose Garcia (Lima)` beside `José García`, and use it in every line about that person. Punctuation alone won't do. If one of them is an author, add it to the author's name, in the `submit` line. Notes are searched for a referee's name just as it was invited, addition and all, so one referee should always have the plain name.

## What a revision changed
A section may have `uses`, the sections of its version that it rests on, even in a circle. A revision may have `changed`, the sections that were rewritten. Either list may be empty, and order and repeats don't matter. It's a mistake to name a section that the version doesn't have, or for a section to use itself. Once a paper has a `changed`, or a section that uses another, that revision and every later one must have `changed`.

A revision with `changed` *changes* each section that it lists, that the previous version didn't have, or whose kind or `uses` differ. It *affects* those, and every section that rests on one, directly or through others of any kind. A revision without `changed` affects nothing.

- **A renewal** doesn't carry the check of a section that was affected after `from_version`, up to and including `to_version`. It still counts as a report.
- **A referee has a section to read again** if its kind is required, and they've checked it, but only before the latest version that affected it. While they have any, a renewal clears their reminders, but they still owe a report. Any `report` on the current version settles that.
- **A major objection is reopened** if a version later than the one that its resolution names affects its section, whichever was recorded first. It blocks acceptance until it's resolved again, and the authors see it from the next decision on. Minor objections, and those on the whole paper, never reopen.
- **Renaming a section** doesn't reopen a resolved objection to its old name. The new name is a new section, which needs a new check if its kind is required.

In [demo/rewritten.jsonl](demo/rewritten.jsonl), Main has `"uses":["Lemma"]`. Ann checks both and resolves her objection to Main, and Bo checks the tables. Then version 2 comes with `"changed":["Lemma"]`, and both referees renew.

```console
$ tmp/standing editor demo/rules.json demo/rewritten.jsonl --on 2025-04-01
M-58: Sums of three cubes
Version 2, under review
Waiting on:
  Ann, for a report, due 2025-07-01, to read again: Lemma; Main
Reports on this version:
  Ann
  Bo
Sections:
  Lemma (proof): UNCHECKED, changed in version 2
  Main (proof): UNCHECKED, rests on a change in version 2
  Tables (computation): checked by Bo
Unresolved objections:
  gap (major), by Ann, on Main of version 1, reopened by version 2: Not uniform.
Decisions:
  accept: blocked
    section Lemma is unchecked
    section Main is unchecked
    major objection gap is unresolved
  revise: open
  reject: open
```

The version shown for a change or a reopening is the latest that affected the section.

## A note to the authors
A `decide` of any kind may have a `note`, and no other event may. `"note": null` is the same as leaving it out, and a note that isn't text, or is empty or only white space, is a mistake. The last line of [demo/noted.jsonl](demo/noted.jsonl) is:

    {"date":"2025-02-10","paper":"M-63","event":"decide","decision":"revise","note":"Please make the estimate in Lemma 2 uniform."}

The authors' summary then ends with the note, and that decision's date:

```console
$ tmp/standing author demo/rules.json demo/noted.jsonl M-63
Version 1, received 2025-01-01
The editor has asked for a revision, due 2025-05-11.
Objections at the latest decision:
  major, on section 2 of version 1
Note from the editor, 2025-02-10: Please make the estimate in Lemma 2 uniform.
```

It's printed on one line, as an objection's words are for the editor: each run of spaces, tabs and line breaks becomes one space, with none at either end, and nothing in it can control the terminal. A vertical tab (a word processor's manual line break), U+0085, U+2028 and U+2029 are line breaks too.

**Double TeX's backslashes,** in a note and in an objection's words: write `\\neq` and `\\theta`. JSON reads `\neq` as a line break and `eq`, so the authors would get ` eq`, with no warning. The same goes for any command that begins with b, f, n, r or t.

Only the latest decision's note is shown, or with `--on`, that of the latest up to the end of that day. It stays through a revision or a withdrawal. The next decision replaces it, or takes the line away if it has no note. The editor's view doesn't repeat it.

**A note may not name a referee.** A decision is a mistake if its note has the name of anyone who was ever invited to that paper. So is an invitation to someone whom the latest decision's note names. In either case, reword the note. Someone may also be invited once a later decision has replaced the note that named them. [Names](#names) says which forms of a name are found. Any other, or a description of a referee, reaches the authors.

## The library
It's the folder src/review, which reads no files and no clock. `Journal.record` takes one event or fails with a `Refusal`, and `replay` reads a history up to a day, or all of it if that's `last_day`. `Standing.of` gives the editor's view as data, and `Summary.of` the authors'. In a `Standing`, a section has its `latest_change`, a wait its `to_read_again`, and an objection its `reopened_by`. A `Summary` may have a `note`, with its `date` and its `text` as it was written, which `printing.one_line` makes safe to print. Add it to your project with `stet add THIS-PROJECT/src/review review/journal`, and then:

```stet
import time { Date }
import review/journal/events { Referee, Section, Submission }
import review/journal { Journal }
import review/journal/rules { Rules }
import review/journal/standing { Standing }
import review/journal/summary { Summary }

fn main() {
  var journal = Journal(Rules {
    required_kinds: [:proof],
    reports_to_accept: 1,
    invitation_days: 14,
    report_days: 120,
    revision_days: 90,
    reminder_days: 21,
    reminders_to_escalate: 2,
  })
  day = Date { year: 2026, month: 3, day: 2 }
  lemma = Section { name: "Lemma 1", kind: :proof }
  journal.record("M-1", day, :submit(Submission { title: "Gaps", authors: ["Zoë"], sections: [lemma] }))
  journal.record("M-1", day, :invite(Referee { referee: "Ann" }))

  paper = journal.papers["M-1"]
  for wait in Standing.of(paper, day).waiting_on {
    Console.print("{wait.party} by {wait.due}")  // Ann by 2026-03-16
  }

  Console.print("{Summary.of(paper).status}")  // with_referees
}
```

## What's proved
Of a paper:
- An accepted paper has no unresolved major objection, and its last version has enough reports and a check of every required section. A paper is accepted, rejected or withdrawn only by the event that says so.
- Only a referee who was invited can report or renew. One who has left stays out until they're invited again, and an `agree`, `decline`, `release` or `reply` that names them changes nothing.
- No referee has a name that the program finds alike to an author's or another referee's.
- A report, and each check in it, counts only toward the version that its referee saw or renewed it for. A renewal carries just the checks of sections that have the same name and kind in both versions, and that no revision between them affected.
- A revision changes and affects just the sections that [What a revision changed](#what-a-revision-changed) says, provided that no version has two sections of one name. Refusing those is only tested. A version with a mistake in `uses` or `changed` is refused.
- A `revise` with the same date, sections and `changed` as the previous one is refused, and no other `revise` is refused as a repeat.
- A referee's sections to read again are just those described there. A report on the current version settles what they owe. A renewal for it settles that just when they have nothing to read again. The order of those sections, and the deadline and reminders after a renewal that doesn't settle, are only tested.
- Every objection in a report on an open paper is kept until a referee resolves it. Nobody resolves the objection of another referee who's still serving. A resolved objection is reopened just when it's major, and a version later than the one that its resolution names affects its section.
- A `reply` from the authors or a referee who owe nothing, and an `agree` with no invitation to answer, are taken if they're in order of date, and change nothing. From someone who was never invited, they're refused.
- While a paper is open, a deadline and its unanswered reminders stand until that party is heard from, is released or gets an extension. Neither time nor another reminder ends an escalation. No two of a party's unanswered reminders are of one day.
- No event brings a deadline forward. An invited referee who agrees, or who still owes a report after sending one or a renewal, is due on the later of their deadline so far and `report_days` from that day.
- Each decision replaces the note with its own, or with none, and nothing else changes it. The note that a paper keeps has passed a search for the name of everyone invited so far.
- A closed paper takes just the mail, in order of date, that names someone it invited or is the authors' reply. It keeps each such report, and nothing changes its outcome or its authors' summary.
- A refused event changes nothing.

Of a journal and its history:
- `Journal.record` gives each event to its own paper, under the journal's rules, and changes no other paper. After a submission, it refuses just what that paper refuses.
- `replay` passes over no line: it succeeds exactly when each is blank or an event that its paper takes. Each paper is then what its own events, up to the day asked for, make of it.
- A referee has a report on a version exactly if a line gives or renews one while the paper is open, and the paper's late reports are just those that follow the line that closed it, in order. No line's objection is lost.
- If a paper was accepted, then earlier lines resolved each of its major objections and checked each required section, and no revision had made those lines out of date.
- A paper's note and its date are those of the last line that decides on that paper, up to the day asked for, and it has none if that line has none. So it's never an earlier decision's, or another paper's.
- Without `--on`, both commands replay up to a day that no date comes after, so no event is left out.

Of what the editor sees:
- A `Standing` has the paper's version and phase, its unresolved objections, its late reports, and everyone who has a deadline. Each section is marked as required exactly if the journal requires its kind, and has its latest change and just the referees who checked it in this version. Each referee who owes something has their sections to read again.
- A decision is open exactly when the rules allow it. The sections and objections that are listed as blocking acceptance are just the required sections that are unchecked, and the major objections that are unresolved.
- An open paper is always waiting on someone, and a closed one never is. Everyone who's escalated is among the editor's tasks. So is anyone else who's late, unless they were reminded, or answered while late, within `reminder_days`. A reminder or an answer that's dated in the future counts as within that time.
- A paper's text gives its true version and phase or outcome. An open paper's ends with each decision, as open or blocked, and its blockers. A closed paper's ends with a line for each late report, whose words and count are only tested.

Of what the authors see:
- A `Summary` has the current version, the day that it was received and the paper's status and note. It lists each objection that was unresolved at the latest decision, once, with its own version, section and severity, in the order of the paper.
- Apart from the editor's note, it doesn't depend on any referee's name, or on the words or ids of objections. All that it takes from the referees is whether any of them owes something, and that list.
- When the authors' command succeeds, it prints that summary's text and nothing else, even on standard error, and the text begins with the true version, date and status. If there's a note, the text ends with it and its date. Putting the note on one safe line is only tested. A mistake in the history gets the same words whatever it is, and an unknown paper's message has only its id and the day. Printing a failure's message is only tested.

## Where the proofs stop
Several of the rules above depend on things that are only tested:
- **Recognizing a name.** The proofs say that names are compared and notes are searched, but not what that finds. All of [Names](#names) is only tested. So it isn't proved that a note reveals no referee, or that nobody referees their own paper or counts twice.
- **Who owes what, and by when.** It isn't proved that an invitation or a revision sets the right deadline, or that a referee leaves just when they decline or are released.
- **Taking every good event.** The proofs mostly say what's refused. Unless a rule above says that an event is taken, that's only tested.

The proofs start from the event that the JSON reader makes of a line, and take its dates, names and kinds of section as given. They're about calls that return, so they don't rule out running out of memory. The ranges of the rules, the form of a name or a note, and the lists that can't be empty are checked at run time, as they're read.

The claims about a paper read it by its own small methods, such as `has_report` and `deadline_of`. A slip in one of those is for the model below to catch.

## What's only tested
- A slow model is compared with the library on generated histories, rules, kinds of section, `uses`, `changed` and notes. It checks which events are refused (such as that a released referee's report is refused only for the usual mistakes), who owes what and by when, and the editor's tasks, as well as much of what's proved. It also records each event twice, which has to be refused or change nothing, except that a late report is listed twice.
- Generated tests type names and notes in six scripts, with other spaces, punctuation, accents, widths and capitals, and check that an invitation or a note is refused just when [Names](#names) says. Others try each of Unicode's spaces, punctuation marks, symbols, invisible characters and accents in a name, and each character up to U+FFFF in a printed note.
- Examples test reading the arguments and the files, the line number and the reason of a mistake, the count of later events, that today decides who's late, and the exit codes.
- They also test the rest of the printed text: the editor's waits, reports, sections and objections, the wording of blockers, the authors' lines of objections, that there's no line without a note, and that the editor's command prints each paper that was asked for.
- Scripts run the examples of a revision, a note and the library, for which one adds the library to a new project.
- Another runs a journal of 20,000 papers, papers with 100,000 late reports or reminders, a circle of 100,000 sections, 20,000 referees and notes of a megabyte. By hand, 100,000 papers with 2.2 million events took 600 MB, and 4 seconds, or 7 for a day before the last event. Within one paper, time grows with the square of its referees or its decisions: 20,000 referees take half a second, and as many decisions 10 to 15 seconds. Once it has changes, a renewal takes time for each section in each version: 20,000 renewals of 1,000 sections over 20 rewrites take 2.5 seconds.
