# Reviews

## 2027-01-09, of commit 0927c86

### Bugs, worst first
Each input is demo/noted.jsonl with another name for Ann Okafor and another note, run by `tmp/main author demo/rules.json HISTORY M-63`.

**1. A referee's whole name reaches the authors if the note has a space more or fewer.**

| Invited as | Note |
|-|-|
| `J. R. Smith` | `Please answer J.R. Smith.` |
| `J.R. Smith` | `Please answer J. R. Smith.` |
| `王 伟` | `请回答王伟的意见。` |
| `山田太郎` | `山田 太郎先生に答えてください。` |

- Right answer: the decision is refused. SPEC.md says that author summaries never contain a referee's name, and README.md that the whole name is looked for "in any case or spacing". Chinese, Japanese and Korean names often have a space in a list of people and none in a sentence.
- The program exits with 0, and prints `Note from the editor, 2025-02-10: Please answer J.R. Smith.`, and likewise for the others.

**2. An apostrophe typed as ´ (U+00B4) or as a backtick makes another person.**
- Input: the referee is `Sean O'Neil`, and the note is `Please answer Sean O´Neil.` Or the author is `Sean O'Neil`, and `Sean O´Neil` is invited.
- Right answer: both are refused, as they are with `Sean O’Neil`. NOTES.md says that the style of an apostrophe is ignored, and these two keys are often used for one.
- The program prints the name to the authors. In the second case, the author's report counts as one of the two, as the only check of the proof, and the paper is accepted.

### For the owner to decide
I saw each of these. Most are gaps that README.md or NOTES.md names.
- **Other forms of a name reach the authors:** `Okafor, Ann`, `Ann~Okafor` (TeX), `ann.okafor@x.org`, `Ann_Okafor.pdf` and `Ann Okafors Bericht`. So does plain `Ann Okafor`, if she was invited as `Dr. Ann Okafor`.
- **Inviting someone whom the note cites stops the whole journal.** After the note `Compare with the work of Cy Novak.`, inviting Cy fails both commands for every paper. The cure is to reword a note that the authors may have read, which points to Cy. Once a later decision has replaced the note, Cy can be invited, and `--on` still shows the old one.
- **Innocent notes stop it too:** `li(x)` with a referee `Li`, `李代数` (Lie algebra) with `李`, or `रामानुजन` (Ramanujan) with `राम`.
- **A second spelling is a second referee.** Reports from `J. R. Smith` and `J.R. Smith` got a paper accepted, and `山田太郎` refereed the paper of `山田 太郎`.
- **A mistyped year hides a silent referee.** After a reminder dated 2052 for 2025, the editor isn't asked to chase or escalate, and gets no warning. The paper's next line with a true date is then the one that's blamed.
- **A proof can be accepted unchecked,** if a revision calls it exposition. And on a paper that never had `uses` or `changed`, renewals carry every check and resolutions hold, whatever was rewritten.
- **A major objection can go with no revision.** Once its referee is released, another may resolve it on the strength of a report that's older than the objection.
- **Some line breaks in a note are printed as U+FFFD,** where the ticket has white space become one space: a vertical tab (Word's manual line break), U+0085 and U+2028.
- **An unknown field gets two line numbers.** A `note` on an `agree` in line 3 gives `line 3: line 1: the name at column 66 isn't allowed here`, which doesn't say `note`.

### What I tried that was right
- A model of my own, of the rules in README.md and NOTES.md, agreed with the editor's whole text for 7,500 random papers (213,000 events, under 300 sets of rules, with `--on`), with 1,800 authors' summaries, and on 5,800 refused lines. On the half without notes, the build from before notes printed the same.
- Notes that are blank, aren't text, are given twice, are on other events, or have terminal escapes or direction marks. Names in other cases, widths, accents and scripts.
- Repeated and unknown fields, odd numbers and dates, deep nesting, a byte-order mark, CR LF, a repeated submission, an empty file, one cut in mid-line, a link, a pipe, and the program's own output.
- Sizes: a 4 MB note takes 1 s. Checking and renewing every section takes time by the square of their number, 0.3 s for 10,000 and 9 s for 50,000, which no real paper has.

I tried the library only through the command.
