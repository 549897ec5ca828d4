// What can happen to a paper, and why a paper may refuse it.

pub module

import json { Json }
import time { Date }
import unicode
import ./rules { SectionKind }

// The name of a person, a paper, a section or an objection.
pub type Name = Text where is_name(it), "must be one line, not blank, with no space at either end"

fn is_name(text: Str) -> Bool {
  text.chars.any(c => not c.is_space() and not unicode.is_default_ignorable(c))
    and unicode.trim(text) == text
    and not text.chars.any(c => c.is_unsafe_to_print())
}

pub type Event =
  | submit(Submission)
  | revise(Revision)
  | invite(Referee)
  | agree(Referee)
  | decline(Referee)
  | release(Referee)
  | report(Report)
  | renew(Renewal)
  | resolve(Resolution)
  | remind(Contact)
  | reply(Contact)
  | extend(Extension)
  | decide(Ruling)
  | withdraw

pub Event is Json { tag = :member("event") }

pub type Authors = List<Name> where it.size > 0, "must have at least one name"
pub type Sections = List<Section> where it.size > 0, "must have at least one section"

pub data Section {
  name: Name,
  kind: SectionKind,
  uses: List<Name> = [],  // The sections of the same version that it rests on.
}

pub data Submission { title: Name, authors: Authors, sections: Sections }

pub data Revision {
  sections: Sections,
  changed: List<Name>? = none,  // The sections that were rewritten. Without it, none is affected.
}

pub data Referee { referee: Name }

pub data Report {
  referee: Name,
  version: Int,  // The one that the referee saw, which may no longer be the current one.
  checked: List<Name> = [],  // The sections that they verified.
  objections: List<Objection> = [],
}

pub type Severity = major | minor

pub data Objection {
  id: Name,  // No two of a paper's objections have the same one.
  severity: Severity,
  section: Name? = none,  // Without one, it's about the whole paper.
  text: Text,
}

// A referee says that an objection is met, having seen this version.
pub data Resolution { referee: Name, objection: Name, version: Int }

// A referee says that what they reported of one version also holds for a later one.
pub data Renewal { referee: Name, from_version: Int, to_version: Int }

// Someone who can owe the editor something.
pub type Party = authors | referee(Name)

pub Party is Json

pub Party is Shown {
  fn text(self) -> Text {
    match self {
      :authors => "the authors"
      :referee(name) => name
    }
  }
}

pub data Contact { party: Party }
pub data Extension { party: Party, until: Date }

pub type Decision = accept | revise | reject
pub type NoteText = Text where not it.is_blank(), "can't be blank"

pub data Ruling {
  decision: Decision,
  note: NoteText? = none,  // For the authors to read.
}

// A reason why a decision isn't open.
pub type Blocker =
  | closed
  | awaiting_revision
  | too_few_reports(ReportCount)
  | unchecked_section(Name)
  | major_objection(Name)

pub data ReportCount { received: Int, needed: Int }

pub Blocker is Shown {
  fn text(self) -> Text {
    match self {
      :closed => "the review has ended"
      :awaiting_revision => "a revision has been requested"
      :too_few_reports(count) => "this version has {count.received} of {count.needed} reports"
      :unchecked_section(name) => "section {name} is unchecked"
      :major_objection(id) => "major objection {id} is unresolved"
    }
  }
}

pub type Refusal =
  | not_submitted
  | already_submitted
  | out_of_order
  | closed
  | past_calendar
  | repeated_section(Name)
  | uses_itself(Name)
  | missing_changed
  | repeated_revision
  | is_author(Name)
  | respelled(Name)
  | named_in_note(Name)
  | already_asked(Name)
  | no_invitation(Name)
  | not_referee(Name)
  | no_version(Int)
  | no_section(Name, Int)
  | no_report(Name, Int)
  | not_later
  | repeated_objection(Name)
  | no_objection(Name)
  | already_resolved(Name)
  | before_objection(Name)
  | not_objector(Name)
  | nothing_owed(Party)
  | not_extension
  | blocked(List<Blocker>)

pub Refusal is Shown {
  fn text(self) -> Text {
    match self {
      :not_submitted => "the paper hasn't been submitted"
      :already_submitted => "the paper was already submitted"
      :out_of_order => "the date is before the paper's latest event"
      :closed => "the paper's review has ended"
      :past_calendar => "the deadline would be after the year 9999"
      :repeated_section(name) => "two sections are named {name}"
      :uses_itself(name) => "section {name} uses itself"
      :missing_changed => "the revision needs `changed`, since this paper has `uses` or `changed`"
      :repeated_revision =>
        "the paper's previous revision has the same date, sections and `changed`"
      :is_author(name) => "{name} is an author of the paper"
      :respelled(name) => "this referee's name was first spelled {name}"
      :named_in_note(name) => "the note to the authors names {name}, and may not name a referee"
      :already_asked(name) => "{name} already owes an answer or a report"
      :no_invitation(name) => "{name} has no invitation to answer"
      :not_referee(name) => "{name} isn't refereeing the paper"
      :no_version(number) => "the paper has no version {number}"
      :no_section(name, number) => "version {number} has no section named {name}"
      :no_report(name, number) => "{name} has no report on version {number}"
      :not_later => "a report can only be renewed for a later version"
      :repeated_objection(id) => "there's already an objection {id}"
      :no_objection(id) => "the paper has no objection {id}"
      :already_resolved(id) => "objection {id} is already resolved"
      :before_objection(id) => "objection {id} is about a later version"
      :not_objector(name) =>
        "{name} raised this objection and is still a referee, so it's theirs to resolve"
      :nothing_owed(party) => "nothing is due from {party}"
      :not_extension => "an extension has to end after the deadline, and not in the past"
      :blocked(blockers) => "that decision isn't open: {blockers.map(each => "{each}").join("; ")}"
    }
  }
}
