// One paper's review. It changes only by `record`, which takes the next event or refuses it.
//
// Each subject has a part of its own, in the folder paper/. A part has that subject's types and
// queries, then the code for its events, and last what `record` claims of it.

pub module

part paper/versions
part paper/referees
part paper/reports
part paper/objections
part paper/deadlines
part paper/decisions
part paper/mail

import time { Date }
import ./changes { Change, ChangeLog, Impact, impacts_of, repeats, repeats_spec }
import ./deadline { Deadline }
import ./events {
  Blocker, Decision, Event, Extension, Name, NoteText, Objection, Party, Refusal, Renewal, Report,
  ReportCount, Resolution, Revision, Ruling, Section, Submission,
}
import ./names { PersonKey, has_name, is_same_person, note_key, person_key }
import ./rules { Days, Rules, SectionKind }

pub type Paper {
  pub readonly rules: Rules,
  pub readonly title: Name,
  pub readonly authors: List<Name>,
  pub readonly versions: List<Version>,  // Version 1 is first.
  // A version has had `changed`, or a section that uses another.
  pub readonly tracks_changes: Bool,
  pub readonly changes: ChangeLog = ChangeLog(),
  pub readonly latest_date: Date,
  pub readonly stage: Stage = :under_review,
  pub readonly referees: Map<Name, Role> = Map(),
  referee_keys: Map<Name, PersonKey> = Map(),  // Each invitation is compared with them all.
  pub readonly objections: Map<Name, Raised> = Map(),  // By id, for all versions.
  pub readonly sent_to_authors: List<Raised> = [],  // What was unresolved at the latest decision.
  pub readonly note: Note? = none,  // The latest decision's.
  pub readonly late_reports: List<LateReport> = [],  // Those that came after it closed, in order.
}
  claim @versions.size > 0
  claim @changes.ends_by(@versions.size)

  // An accepted paper has no unresolved major objection, and its last version has enough reports
  // and a check of every required section.
  claim if @stage is :accepted { is_sound(@rules, @versions[@versions.size - 1], @objections) }

  // No referee is an author, and no two are one person.
  claim are_independent(@authors, @referees)
  claim are_keys_of(@referees, @referee_keys)

  // The note that the authors can read names nobody who was ever invited.
  claim if @note is some(note) { not names_any(note.text, @referees) }

  // Each objection is about a version and a section that exist.
  claim every _, raised in @objections { is_located(@versions, raised) }
  claim every raised in @sent_to_authors { is_located(@versions, raised) }

  // A reopened objection is unresolved and major, and names the latest change to its section.
  claim every _, raised in @objections { is_truly_reopened(@changes, raised) }

pub type Stage = under_review | revising(Deadline) | accepted | rejected | withdrawn

pub fn Paper.new(take rules: Rules, date: Date, submission: Submission) -> Paper fails Refusal {
  claim if succeeds {
    result.rules == old rules
      and result.authors == submission.authors
      and result.versions.size == 1
      and result.current().sections == submission.sections
      and result.current().reports.is_empty()
  }

  claim if succeeds {
    are_uses_known(submission.sections)
      and result.tracks_changes == has_uses_spec(submission.sections)
  }

  // A review starts with nothing done.
  claim if succeeds {
    result.stage is :under_review
      and result.current().received == date
      and result.latest_date == date
      and result.referees.is_empty()
      and result.objections.is_empty()
      and result.sent_to_authors.is_empty()
      and result.note is none
      and result.late_reports.is_empty()
      and result.changes.by_section.is_empty()
  }

  Paper {
    rules,
    title: submission.title,
    authors: submission.authors,
    versions: [Version.new(1, date, submission.sections, none)],
    tracks_changes: has_uses(submission.sections),
    latest_date: date,
  }
}

pub fn Paper.is_closed(self) -> Bool { @stage is :accepted | :rejected | :withdrawn }

// Most of these claims are spelled out and explained in their subject's part. Two are written here,
// since a spec function can't say which refusal a call fails with.
pub fn Paper.record(edit self, date: Date, event: Event) fails Refusal {
  claim if fails { identical(self, old self) }
  claim if succeeds { old @latest_date <= date and @latest_date == date }
  claim @rules == old @rules
  claim @authors == old @authors

  spec was_closed = (old self).is_closed()

  // See paper/versions.stet.
  claim keeps_versions(old self, self)
  claim adds_version(old self, self, date, event, succeeds)
  claim checks_revision(old self, self, event, succeeds)
  claim logs_impacts(old self, self, event, succeeds) by { cases event }

  // A revision that repeats the previous one is refused, and no other is refused as a repeat.
  claim if event is :revise(revision) {
    if is_recorded_twice(old @versions, date, revision) {
      fails
    } else {
      never fails Refusal.repeated_revision
    }
  }

  // See paper/referees.stet.
  claim adds_only_invited(old self, self, event, succeeds) by { cases event }
  claim keeps_leavers_out(old self, self, event) by { cases event }

  // See paper/reports.stet.
  claim counts_reports(old self, self, event, succeeds)
  claim counts_checks(old self, self, event, succeeds)
  claim if succeeds and not was_closed { is_entitled_to_renew(old self, event) }
  claim if succeeds { settles_what_is_owed(old self, self, event) } by { cases event }

  // Nobody who was never invited can report or renew, and anyone who was is still heard.
  claim every referee: Name, version: Int {
    if is_report_on(event, referee, version) {
      if (old @referees).has(referee) { never fails Refusal.not_referee(_) } else { fails }
    }
  }

  // See paper/objections.stet.
  claim keeps_objections(old self, self) by { cases event }
  claim tracks_resolutions(old self, self, event, succeeds) by { cases event }
  claim if succeeds and not was_closed { has_reported_objections(self, event) } by { cases event }
  claim if succeeds and not was_closed { is_entitled_to_resolve(old self, event) } by {
    cases event
  }

  // See paper/deadlines.stet.
  claim keeps_deadlines(old self, self, date, event, succeeds) by { cases event }
  claim shortens_no_deadline(old self, self) by { cases event }
  claim if succeeds and not was_closed { allows_time_to_report(old self, self, date, event) } by {
    cases event
  }

  // See paper/decisions.stet.
  claim decides_when_open(old self, date, event, succeeds)
  claim if succeeds and not was_closed { sets_stage(old self, self, event) }
  claim sends_only_by_decision(old self, self, event)
  claim if succeeds { sends_all_unresolved(self, event) }
  claim replaces_note(old self, self, date, event, succeeds)

  // See paper/mail.stet.
  claim if was_closed { takes_only_mail(old self, self, date, event, succeeds) }
  claim keeps_late_reports(old self, self, date, event, succeeds)
  claim ignores_leavers_mail(old self, self, date, event, succeeds)
  claim ignores_idle_answers(old self, self, date, event, succeeds)
  claim refuses_strangers_mail(old self, event, succeeds)

  if date < @latest_date { fail Refusal.out_of_order }
  match event {
    _ if @is_closed() => @take_late_mail(date, event)
    :submit(_) => fail Refusal.already_submitted
    :revise(revision) => @revise(date, revision)
    :invite(who) => @invite(date, who.referee)

    // A referee who has left has nothing to give up, and one who owes nothing has nothing to
    // answer.
    :decline(who) | :release(who) if @has_left(who.referee) => {}
    :reply(contact) if @owes_nothing(contact.party) => {}
    :agree(who) => @agree(date, who.referee)
    :decline(who) | :release(who) => @release(who.referee)
    :report(report) => @add_report(date, report)
    :renew(renewal) => @renew(date, renewal)
    :resolve(resolution) => @resolve(date, resolution)
    :remind(contact) => @change_deadline(contact.party, deadline => deadline.remind(date))
    :reply(contact) => @change_deadline(contact.party, deadline => deadline.answer(date))
    :extend(extension) => @extend(date, extension)
    :decide(ruling) => @decide(date, ruling)
    :withdraw => @stage = :withdrawn
  }

  @latest_date = date
}
