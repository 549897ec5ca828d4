# Notes

## Open questions about the spec
- **Who may resolve an objection?** The referee who raised it may. Once that referee has declined or been released, so may another who has a report on the version in question. An editor can't overrule one, except by being invited and reporting as a referee.
- **Does a revision reopen a resolved objection?** No. A resolution isn't treated as part of a report, so it needs no renewal. The new version's required sections still have to be checked.
- **Does a renewal cover a section that was rewritten?** Yes, if it kept its name, since the referee vouches for it. A referee who can vouch for only some sections sends a new report.
- **May authors read the words of an objection here?** No. A referee may sign them, and blanking a name out of "Noether's lemma" would itself reveal the referee. So a summary has no text from the history at all, and the editor passes the words on.
- **What about a report that arrives after the paper is closed?** It's refused, like any event after an acceptance, a rejection or a withdrawal. There are no appeals.

## Rules that must always hold
1. A paper is never accepted while a required section is unchecked or a major objection is unresolved.
2. A report counts only toward the version its referee saw, unless they renew it.
3. An objection never goes away until a referee resolves it, however often the paper is revised.
4. An author summary never contains a referee's name.
5. A paper that's still open is always waiting on someone.
6. Reminders that go unanswered are escalated, and only an answer, an extension or a release ends that.
7. An event that's refused changes nothing.
