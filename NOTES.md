# Notes

## Open questions about the spec
None.

## Rules that must always hold
1. A paper is never accepted while a required section is unchecked or a major objection is unresolved.
2. A report counts only toward the version its referee saw, unless they renew it.
3. An objection never goes away until a referee resolves it, however often the paper is revised.
4. An author summary never contains a referee's name, as README.md's "Names" compares them.
5. A paper that's still open is always waiting on someone.
6. Reminders that go unanswered are escalated, and while the paper is open only an answer, an extension or a release ends that.
7. An event that's refused changes nothing.
8. Nobody referees under an author's name, or counts as two referees by retyping their own, as README.md's "Names" compares them.
9. Nobody who was never invited to a paper can report on it.
10. Once a paper is closed, nothing changes its outcome or its authors' summary.
11. Without `--on`, no event in the history is left out.
12. Once a revision affects a section, no check of it, and no resolution of a major objection to it, that was made on an earlier version counts toward acceptance.
13. A history that an earlier release took gives the same answers now, unless it has a name that "Names" now catches, a repeated `revise`, an agreement that brought a deadline forward, or a vertical tab, U+0085, U+2028 or U+2029 in a note or an objection.
14. The authors are never shown the note of an earlier decision, or of another paper.
15. Agreeing never brings a deadline forward.

## Other rules
- One bad line refuses the whole history, even if it's about another paper or a later day. Unknown fields are mistakes. The editor is told the line and the reason, and the authors only that there's a mistake.
- With `--on`, the editor is told how many events, of all papers, were left out for being after that day.
- A date in the future gets no warning. An invitation, a reminder or a reply with a mistyped year counts, so the editor may not be asked to chase that person until then.
- One set of rules covers the whole history, so tightening them can make an old decision a mistake.
- Names and ids are matched exactly, except that an invitation is compared with the paper's authors and referees as README.md's "Names" says. A mark on a letter of another script, such as a Hindi vowel sign, an Arabic vowel or a Japanese voicing mark, counts as part of the name. An apostrophe or a loose accent that Unicode calls a letter, such as ʼ or ʻ, is punctuation.
- Names are also alike if, with their punctuation and symbols, they differ only in case (Turkish too), width, the kind and number of spaces between words, invisible characters, the style of a dash or an apostrophe, and how accents are encoded. That's how a name with no letter or digit is compared, and it makes Ⓐⓝⓝ Ann.
- A name, an id or a title has to have a visible character, and no control character or direction mark.
- A submission needs at least one author, and each version at least one section.
- A paper's title and authors are those of its submission, so a referee who becomes a co-author still counts.
- Each version's sections and kinds are taken as given. A proof that a revision calls exposition is then treated as exposition.
- A name in `uses` or `changed` has to be a section of that version, and no section may use itself. A revision needs `changed` if it or an earlier version has a `changed`, even an empty one, or a section that uses another. `"changed": null` is the same as leaving it out.
- A revision with `changed` changes each section that it lists, that the previous version didn't have, or whose kind or set of `uses` differs. It affects those, and all that rest on them. A revision without `changed` affects nothing. Dropping a section doesn't affect it, but bringing it back does.
- When a `revise` is compared with the previous one, sections are the same if their names, kinds and `uses` are, and an empty `changed` differs from none. A submission isn't a previous `revise`.
- Authors may revise without being asked. While a requested revision is awaited, the only open decision is rejection.
- After a revision, each serving referee who had reported owes a new report or a renewal, with a new deadline. One who already owed something keeps their deadline and reminders, as they do when a revision is requested.
- A referee may report without agreeing first, may decline after agreeing, and may report in parts, which add up. Any report on the current version settles what they owe.
- A renewal carries a check only to a section that has the same name and the same kind in the two versions that it names, and that no version after the first, up to and including the second, affected. It counts as a report whether or not it carries any. A referee who can vouch for only some sections sends a new report.
- A referee has a section to read again if it's in the current version, is of a required kind, and they've checked it, but only before the latest version that affected it. That's so even if someone else has checked it since. While they have any, a renewal for the current version does to their deadline and reminders what a report on an earlier version does.
- A report on an earlier version, a resolution or a reply clears its sender's reminders, and doesn't move their deadline. But an invited referee who reports is taken to have agreed.
- An open paper takes, and ignores, a `reply` from the authors or a referee who owe nothing, and an `agree` from a referee who has no invitation to answer. Such an `agree` clears no reminders. These lines still have to be in order of date, and someone who was never invited is refused.
- A referee who has declined or been released may still report or renew on an open paper, and it counts like any other. They owe nothing, even after a revision, until they're invited again. An `agree`, `decline`, `release` or `reply` that names them changes nothing, and a `remind` or an `extend` is refused. Their reports and objections stand, and they may still resolve their own.
- The referee who raised an objection may resolve it. Once they've declined or been released, so may a serving referee who has a report on the version in question, even if that report is only a renewal, or is older than the objection and there's been no revision. An editor can't overrule one, except by being invited and reporting as a referee.
- A resolution needs no renewal. But that of a major objection to a section holds only while no version later than the one that it names has affected that section. Otherwise the objection is reopened, in its old place in the order, until it's resolved again, even if the section is then dropped. Minor objections, and those on the whole paper, never reopen.
- Renaming a section doesn't reopen a resolved objection to its old name.
- A resolution that's out of date when it's recorded is taken, answers reminders, and leaves the objection reopened. But it's refused while a newer one holds. An objection that nobody ever resolved isn't called reopened.
- An objection stays when its section is dropped, and a late one about an earlier version blocks the current one too. It can't be resolved on a version before its own.
- The editor is asked to send a reminder the day after a deadline, and again when `reminder_days` have passed since the last reminder or reply. A reminder or a reply that came before they were late doesn't count.
- A party's unanswered reminders of one day count as one, both in the number shown and toward escalation. Those of different days each count, however close they are.
- The editor is asked to decide when acceptance is open, or when enough referees have reported and nobody owes anything.
- Authors see no text from the history but the editor's note, not even the words of an objection, since a referee may have signed them. The editor passes those on.
- Any `decide`, and no other event, may have a `note`. `"note": null` is the same as leaving it out. One that isn't text, or has only white space of any kind, even of zero width, is a mistake.
- The authors' summary ends with the latest decision's note and date, if it has a note, whatever has happened since. The editor's view doesn't show it.
- A note is printed just as an objection's words are. Any control character that isn't a tab or a line break, and any direction mark, becomes U+FFFD, and a no-break space stays. The library gives the note as it was written.
- A note may not name anyone who was ever invited to its paper, even if they declined, and even by chance: "may" names May. Both comparisons of names are used. An apostrophe or a hyphen ends a word, so O'Neil is two words. A name may end where letters meet digits, as in "Ann2.pdf". A one-word name that's a number isn't found in pieces, and one with any letter of a script without capitals is.
- An invisible character, such as a soft hyphen, ends a word too. So a one-word name with one inside it is found in a note only if it's otherwise spelled as invited, accents and all.
- Only the note is searched for names. The summary's fixed words are the same whoever the referees are, so a referee may be called Major.
- The authors' list of objections changes only with a decision, and is in the order of the paper. A reopened objection is listed like any other. They can see whether any referee still owes something, but not who or how many.
- A closed paper takes a `report`, `renew`, `resolve`, `agree`, `decline`, `release` or `reply` that names someone who was ever invited to it, and a `reply` from the authors. The line has to be well formed and in order of date, but its versions, sections and objection ids aren't checked. Every other event is refused, because the review has ended. There are no appeals.
- For a closed paper, the editor's command prints only its title, its version, the outcome, and a line for each report that was recorded after it closed, in the history's order. The line counts that report's major objections, even if a later line resolves them.
