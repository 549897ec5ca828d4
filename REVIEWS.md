# Reviews

## 2027-01-09, of commit 0927c86

### Bugs, worst first
Each input is demo/noted.jsonl with another name for Ann Okafor and another note, run by `tmp/main author demo/rules.json HISTORY M-63`.

**1. A referee's whole name reaches the authors if the note has a space more or fewer.**

| Invited as | Note |
|-|-|
| `J. R. Smith` | `Please answer J.R. Smith.` |
| `J.R. Smith` | `Please answer J. R. Smith.` |
| `王 伟` | `请回答王伟的意见。` |
| `山田太郎` | `山田 太郎先生に答えてください。` |

- Right answer: the decision is refused. SPEC.md says that author summaries never contain a referee's name, and README.md that the whole name is looked for "in any case or spacing". Chinese, Japanese and Korean names often have a space in a list of people and none in a sentence.
- The program exits with 0, and prints `Note from the editor, 2025-02-10: Please answer J.R. Smith.`, and likewise for the others.

**2. An apostrophe typed as ´ (U+00B4) or as a backtick makes another person.**
- Input: the referee is `Sean O'Neil`, and the note is `Please answer Sean O´Neil.` Or the author is `Sean O'Neil`, and `Sean O´Neil` is invited.
- Right answer: both are refused, as they are with `Sean O’Neil`. NOTES.md says that the style of an apostrophe is ignored, and these two keys are often used for one.
- The program prints the name to the authors. In the second case, the author's report counts as one of the two, as the only check of the proof, and the paper is accepted.

### For the owner to decide
I saw each of these. Most are gaps that README.md or NOTES.md names.
- **Other forms of a name reach the authors:** `Okafor, Ann`, `Ann~Okafor` (TeX), `ann.okafor@x.org`, `Ann_Okafor.pdf` and `Ann Okafors Bericht`. So does plain `Ann Okafor`, if she was invited as `Dr. Ann Okafor`.
- **Inviting someone whom the note cites stops the whole journal.** After the note `Compare with the work of Cy Novak.`, inviting Cy fails both commands for every paper. The cure is to reword a note that the authors may have read, which points to Cy. Once a later decision has replaced the note, Cy can be invited, and `--on` still shows the old one.
- **Innocent notes stop it too:** `li(x)` with a referee `Li`, `李代数` (Lie algebra) with `李`, or `रामानुजन` (Ramanujan) with `राम`.
- **A second spelling is a second referee.** Reports from `J. R. Smith` and `J.R. Smith` got a paper accepted, and `山田太郎` refereed the paper of `山田 太郎`.
- **A mistyped year hides a silent referee.** After a reminder dated 2052 for 2025, the editor isn't asked to chase or escalate, and gets no warning. The paper's next line with a true date is then the one that's blamed.
- **A proof can be accepted unchecked,** if a revision calls it exposition. And on a paper that never had `uses` or `changed`, renewals carry every check and resolutions hold, whatever was rewritten.
- **A major objection can go with no revision.** Once its referee is released, another may resolve it on the strength of a report that's older than the objection.
- **Some line breaks in a note are printed as U+FFFD,** where the ticket has white space become one space: a vertical tab (Word's manual line break), U+0085 and U+2028.
- **An unknown field gets two line numbers.** A `note` on an `agree` in line 3 gives `line 3: line 1: the name at column 66 isn't allowed here`, which doesn't say `note`.

### What I tried that was right
- A model of my own, of the rules in README.md and NOTES.md, agreed with the editor's whole text for 7,500 random papers (213,000 events, under 300 sets of rules, with `--on`), with 1,800 authors' summaries, and on 5,800 refused lines. On the half without notes, the build from before notes printed the same.
- Notes that are blank, aren't text, are given twice, are on other events, or have terminal escapes or direction marks. Names in other cases, widths, accents and scripts.
- Repeated and unknown fields, odd numbers and dates, deep nesting, a byte-order mark, CR LF, a repeated submission, an empty file, one cut in mid-line, a link, a pipe, and the program's own output.
- Sizes: a 4 MB note takes 1 s. Checking and renewing every section takes time by the square of their number, 0.3 s for 10,000 and 9 s for 50,000, which no real paper has.

I tried the library only through the command.

## 2027-01-09, a second look, of commit 399a17e
The code is the same as above, so those two bugs stand. This review looked where that one didn't.

### Bug
**3. A referee's name, spelled exactly as invited, reaches the authors if an accent key was typed just before it.**
- Input: demo/noted.jsonl with the note `Répondez à la remarque d´Ann Okafor.`, run by `tmp/main author demo/rules.json HISTORY M-63`. The mark is U+00B4. The same goes for such marks used as quotes: `Please answer ´Ann Okafor´.`, `¨Ann Okafor¨` and `˝Ann Okafor˝`.
- Right answer: the decision is refused, as it is with `d'Ann Okafor`, `"Ann Okafor"` and `Ann Okafor´s`. SPEC.md says that author summaries never contain a referee's name, and NOTES.md only excuses one that's inside a longer word or number. Unlike in bug 2, nothing in the name was retyped.
- The program exits with 0, and prints `Note from the editor, 2025-02-10: Répondez à la remarque d´Ann Okafor.`

### For the owner to decide
I saw each of these, and none is in the list above.
- **A `revise` line that's recorded twice makes a version that doesn't exist,** with no warning. The authors are told `Version 3` of their second version. Reports on version 2 no longer count, and the editor is asked to chase the referees who sent them. Doubling any other line of the demos changes nothing or is refused. A doubled late report is listed twice.
- **An `agree` can undo an extension.** Ann is invited, gets an `extend` until 2025-12-31, and agrees on 2025-01-04. Her report is then due 2025-05-04, and in June she's late. So a longer time that was promised with the invitation has to be recorded after the `agree`.
- **A referee who declines and then agrees is never waited on.** The `agree` is ignored with no warning, and the editor is told to invite someone else.
- **A major objection that comes during a revision can't be passed on.** The authors' list changes only with a decision, and a second `revise` decision is refused, so they revise without seeing it. Nor can a new note be sent then.
- **TeX with single backslashes can garble a note unseen.** `"note":"Assume $x \neq 0$ and $\theta < 1$."` is valid JSON, and the authors read `Assume $x eq 0$ and $ heta < 1$.` The editor's view doesn't show the note. An objection's words are garbled in the same way.
- **More spellings make a second person.** In each of these pairs, the second refereed the first's paper to acceptance: `Jean-Pierre Roy` and `Jean−Pierre Roy` (a minus sign, though NOTES.md ignores the style of a dash), `Ștefan Popa` and `Ştefan Popa` (two Romanian keyboards), `علي كريمي` and `علی کریمی` (Arabic and Persian keyboards), and `Γιώργος Παπάς` and `ΓΙΩΡΓΟΣ ΠΑΠΑΣ` (Greek capitals have no accents).
- **More forms of a name reach the authors:** those four, `Ann Okaforᵃ` (an affiliation mark), `Jean--Pierre Roy` (TeX), and a name with a line break after its hyphen, as in wrapped mail, which is another way into bug 1. So does `ნინო ბერიძეს` for `ნინო ბერიძე`. NOTES.md has a name count anywhere in a script without capitals, and Georgian is written without them, though Unicode gives it some.
- **A library caller is stopped by a title that ends in a space,** if it puts typed text straight into a `Submission`. That's a panic, and not a `Refusal`. `Name.of` checks the text first, but README.md doesn't mention it.

### What I tried that was right
- **The library, from another project.** I gave `Journal.record` 600,000 random events under 150 sets of rules, and went on past each refusal. They had the largest and smallest integers, and the first and last years. Nothing panicked. The 88,000 that were taken, saved as JSON and replayed, gave the same standings and summaries.
- For those histories, the editor's text was the same with the papers' lines mixed or apart, and with `--on` or with the later lines removed.
- Each character of Unicode 14 as a name, each mark of punctuation, symbol, digit and space on either side of a name, and 24,000 changes of case or encoding. Only bug 3's marks, symbols that stand for letters, such as ™, and invisible characters between words hid a name.
- Arguments: empty, repeated and malformed `--on`, ids that look like options, swapped files, and a closed or full output.
- Files: UTF-16, Latin-1, CR alone, trailing zeros, two histories joined without a line break, and one replaced over and over while it was read. Escaped field names, and a `withdraw` that names a referee.
- Sizes: 10,000 versions, 100,000 objections, 5,000 authors, 500,000 `uses`, and a note of 200,000 accents each took under a second.
