// One paper's review. It changes only by `record`, which takes the next event or refuses it.
import time { Date }
import unicode { name_key }
import ./deadline { Deadline }
import ./events { Event, Name, Refusal, Section, Submission }
import ./rules { Days, Rules }

pub type Paper {
  pub readonly rules: Rules,
  pub readonly title: Name,
  pub readonly authors: List<Name>,
  pub readonly versions: List<Version>,  // Version 1 is first.
  pub readonly latest_date: Date,
  pub readonly stage: Stage = :under_review,
  pub readonly referees: Map<Name, Role> = Map(),
}
  claim @versions.size > 0

pub data Version { received: Date, sections: List<Section> }

pub type Stage = under_review | withdrawn

pub type Role =
  | invited(Deadline)
  | reviewing(Deadline)
  | left  // They declined, or were released.

pub fn Paper.new(take rules: Rules, date: Date, submission: Submission) -> Paper {
  Paper {
    rules,
    title: submission.title,
    authors: submission.authors,
    versions: [Version.new(date, submission.sections)],
    latest_date: date,
  }
}

fn Version.new(received: Date, sections: [Section]) -> Version {
  var names = Set<Name>()
  for section in sections {
    if not names.add(section.name) { fail Refusal.repeated_section(section.name) }
  }

  Version { received, sections: copy sections }
}

pub fn Paper.is_closed(self) -> Bool { @stage is :withdrawn }

pub fn Paper.record(edit self, date: Date, event: Event) {
  claim if fails { identical(self, old self) }
  claim if (old self).is_closed() { fails }

  if date < @latest_date { fail Refusal.out_of_order }
  if @is_closed() { fail Refusal.closed }
  match event {
    :submit(_) => fail Refusal.already_submitted
    :revise(revision) => @revise(date, revision.sections)
    :invite(who) => @invite(date, who.referee)
    :agree(who) => @agree(date, who.referee)
    :decline(who) | :release(who) => @release(who.referee)
    :withdraw => @stage = :withdrawn
  }

  @latest_date = date
}

fn deadline_after(date: Date, days: Days) -> Deadline {
  Deadline(date.plus_days(days) else fail Refusal.past_calendar)
}

fn Paper.revise(edit self, date: Date, sections: [Section]) {
  @versions.push(Version.new(date, sections))
}

// A referee who has left can be invited again.
fn Paper.invite(edit self, date: Date, referee: Name) {
  key = name_key(referee)
  if @authors.any(author => name_key(author) == key) { fail Refusal.is_author(referee) }

  // One person under two spellings would count as two referees.
  for known, _ in @referees {
    if known != referee and name_key(known) == key { fail Refusal.respelled(known) }
  }

  if @referees.get(referee) is some(:invited(_) | :reviewing(_)) {
    fail Refusal.already_asked(referee)
  }

  @referees[referee] = :invited(deadline_after(date, @rules.invitation_days))
}

fn Paper.agree(edit self, date: Date, referee: Name) {
  if @referees.get(referee) is not some(:invited(_)) { fail Refusal.no_invitation(referee) }
  @referees[referee] = :reviewing(deadline_after(date, @rules.report_days))
}

fn Paper.release(edit self, referee: Name) {
  if not @is_serving(referee) { fail Refusal.not_referee(referee) }
  @referees[referee] = :left
}

fn Paper.is_serving(self, referee: Name) -> Bool {
  @referees.get(referee) is some(role) and role is not :left
}
