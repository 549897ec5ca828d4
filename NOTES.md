# Notes

## Open questions about the spec
None.

## Rules that must always hold
1. A paper is never accepted while a required section is unchecked or a major objection is unresolved. Once a revision affects a section, no check of it, and no resolution of a major objection to it, that was made on an earlier version counts toward acceptance.
2. A report counts only toward the version its referee saw, unless they renew it.
3. An objection never goes away until a referee resolves it, however often the paper is revised.
4. An author summary never contains a referee's name, as README.md's "Names" compares them, or the note of an earlier decision or of another paper.
5. Nobody who was never invited to a paper can report on it. Nobody referees under an author's name, or counts as two referees by retyping their own, as "Names" compares them.
6. A paper that's still open is always waiting on someone.
7. Reminders that go unanswered are escalated, and while the paper is open only an answer, an extension or a release ends that.
8. Agreeing never brings a deadline forward.
9. Once a paper is closed, nothing changes its outcome or its authors' summary.
10. An event that's refused changes nothing.
11. Without `--on`, no event in the history is left out.

## Other rules
These are the ones that neither SPEC.md nor README.md gives.

### The history
- One bad line refuses the whole history, even if it's about another paper or a later day. Unknown fields are mistakes. The editor is told the line and the reason, and the authors only that there's a mistake.
- With `--on`, the editor is told how many events, of all papers, were left out for being after that day.
- A date in the future gets no warning. An invitation, a reminder or a reply with a mistyped year counts, so the editor may not be asked to chase that person until then.
- One set of rules covers the whole history, so tightening them can make an old decision a mistake.

### Names
- A name, an id or a title has to have a visible character, and no control character or direction mark. Names and ids are matched exactly, except where README.md's "Names" compares them.
- When names are compared by their letters, a mark on a letter of a script other than Latin, Greek or Cyrillic counts as part of the name, such as a Hindi vowel sign, an Arabic vowel or a Japanese voicing mark. An apostrophe or a loose accent that Unicode calls a letter, such as ʼ or ʻ, is punctuation.
- Names are also compared with their punctuation and symbols, in an invitation and in a note. They're then alike if they differ only in case (Turkish too), width, the kind and number of spaces between words, invisible characters, the style of a dash or an apostrophe, and how accents are encoded. That's how a name with no letter or digit is compared, and it makes Ⓐⓝⓝ Ann.
- A note can name someone by chance: "may" names May. Only the note is searched, so a referee may be called Major, though the summary has that word.
- In a note, O'Neil is two words, and a name may end where letters meet digits, as in "Ann2.pdf". A one-word name that's a number isn't found in pieces, and one with any letter of a script without capitals is. A one-word name with an invisible character inside it, such as a soft hyphen, is found only if it's otherwise spelled as invited, accents and all.

### Versions
- A submission needs at least one author, and each version at least one section.
- A paper's title and authors are those of its submission, so a referee who becomes a co-author still counts.
- Each version's sections and kinds are taken as given. A proof that a revision calls exposition is then treated as exposition.
- Dropping a section doesn't affect it, but bringing it back does.
- `"changed": null` is the same as leaving it out. An empty `changed` isn't: later revisions then need one too, and it differs from none when a `revise` is compared with the previous one. There, sections are the same if their names, kinds and `uses` are, and a submission isn't a previous `revise`.
- Authors may revise without being asked. While a requested revision is awaited, the only open decision is rejection.

### Referees and their reports
- A referee may report without agreeing first, may decline after agreeing, and may report in parts, which add up. One who can vouch for only some sections of a revision sends a new report, and not a renewal.
- After a revision, each serving referee who had reported owes a new report or a renewal, with a new deadline. One who already owed something keeps their deadline and reminders, as they do when a revision is requested.
- A section to read again is always one of the current version's, and stays so even if someone else has checked it since.
- A referee who has declined or been released may still report or renew on an open paper, and it counts like any other. They owe nothing, even after a revision, until they're invited again, so a `remind` or an `extend` that names them is refused. Their reports and objections stand.

### Objections
- The referee who raised an objection may resolve it, with no need for a renewal, and even after leaving. Once they've left, so may a serving referee who has a report on the version in question, even if that report is only a renewal, or is older than the objection and there's been no revision. An editor can't overrule one, except by being invited and reporting as a referee.
- An objection stays when its section is dropped, even if it's a reopened one, and a late one about an earlier version blocks the current one too. It can't be resolved on a version before its own.
- A resolution that's out of date when it's recorded is taken, and leaves the objection reopened. But it's refused while a newer one holds. A reopened objection has its old place in the order, and one that nobody ever resolved isn't called reopened.

### Reminders and the editor's tasks
- The editor is asked to send a reminder the day after a deadline, and again when `reminder_days` have passed since the last reminder or reply. A reminder or a reply that came before they were late doesn't count.
- A party's unanswered reminders of one day are shown as one. Those of different days each count, however close they are.
- A reply, a resolution (even one that's out of date), and a report or a renewal that leaves a report owing each clear their sender's reminders. They move no deadline, except where they're taken for an agreement. An `agree` that's ignored clears none.
- The editor is asked to decide when acceptance is open, or when enough referees have reported and nobody owes anything.

### What the authors see
- Authors see no text from the history but the editor's note, not even the words of an objection, since a referee may have signed them. The editor passes those on.
- Their list of objections has a reopened one like any other. They can see whether any referee still owes something, but not who or how many.
- A note that has only white space is a mistake even if that's of zero width. In a printed note or objection, any control character that isn't a tab or a line break, and any direction mark, becomes U+FFFD, and a no-break space stays.

### Closed papers
- A closed paper takes a `report`, `renew`, `resolve`, `agree`, `decline`, `release` or `reply` that names someone who was ever invited to it, and a `reply` from the authors. The line has to be well formed and in order of date, but its versions, sections and objection ids aren't checked. Every other event is refused, because the review has ended. There are no appeals.
- For a closed paper, the editor's command prints only its title, its version, the outcome and its late reports, in the history's order. Each line counts that report's major objections, even if a later line resolves them.
