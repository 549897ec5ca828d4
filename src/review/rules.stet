// What a journal asks of the review of each paper.

pub module

import json { Json }

pub type Days = Int where it >= 1
pub type AtLeastOne = Int where it >= 1
pub type Count = Int where it >= 0

// The kinds are fixed, so that a misspelled one can't leave a proof without a check.
pub type SectionKind = proof | statement | computation | exposition

pub data Rules {
  required_kinds: List<SectionKind>,  // A section of these kinds has to be checked.
  reports_to_accept: AtLeastOne,      // These three count referees, on the current version.
  reports_to_revise: Count = 0,
  reports_to_reject: Count = 0,
  invitation_days: Days,
  report_days: Days,
  revision_days: Days,
  reminder_days: Days,  // The time to answer a reminder.
  reminders_to_escalate: AtLeastOne,
}
  where max(reports_to_revise, reports_to_reject) <= reports_to_accept,
    "no decision can need more reports than acceptance does"

pub Rules is Json

// Unknown fields are refused, so that a misspelled rule doesn't go unnoticed.
pub fn Rules.read(source: [u8]) -> Rules fails json.Error { json.decode_strict<Rules>(source) }
