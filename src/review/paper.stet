// One paper's review. It changes only by `record`, which takes the next event or refuses it.

pub module

part paper/objections
part paper/versions
part paper/referees
part paper/mail
part paper/reports
part paper/deadlines

import time { Date }
import ./changes { Change, ChangeLog, Impact, impacts_of, repeats, repeats_spec }
import ./deadline { Deadline }
import ./events {
  Blocker, Decision, Event, Extension, Name, NoteText, Objection, Party, Refusal, Renewal, Report,
  ReportCount, Resolution, Revision, Ruling, Section, Submission,
}
import ./names { PersonKey, has_name, is_same_person, note_key, person_key }
import ./rules { Days, Rules, SectionKind }

pub type Paper {
  pub readonly rules: Rules,
  pub readonly title: Name,
  pub readonly authors: List<Name>,
  pub readonly versions: List<Version>,  // Version 1 is first.
  // A version has had `changed`, or a section that uses another.
  pub readonly tracks_changes: Bool,
  pub readonly changes: ChangeLog = ChangeLog(),
  pub readonly latest_date: Date,
  pub readonly stage: Stage = :under_review,
  pub readonly referees: Map<Name, Role> = Map(),
  referee_keys: Map<Name, PersonKey> = Map(),  // Each invitation is compared with them all.
  pub readonly objections: Map<Name, Raised> = Map(),  // By id, for all versions.
  pub readonly sent_to_authors: List<Raised> = [],  // What was unresolved at the latest decision.
  pub readonly note: Note? = none,  // The latest decision's.
  pub readonly late_reports: List<LateReport> = [],  // Those that came after it closed, in order.
}
  claim @versions.size > 0
  claim @changes.ends_by(@versions.size)

  // An accepted paper has no unresolved major objection, and its last version has enough reports
  // and a check of every required section.
  claim if @stage is :accepted { is_sound(@rules, @versions[@versions.size - 1], @objections) }

  // No referee is an author, and no two are one person.
  claim are_independent(@authors, @referees)
  claim are_keys_of(@referees, @referee_keys)

  // The note that the authors can read names nobody who was ever invited.
  claim if @note is some(note) { not names_any(note.text, @referees) }

  // Each objection is about a version and a section that exist.
  claim every _, raised in @objections { is_located(@versions, raised) }
  claim every raised in @sent_to_authors { is_located(@versions, raised) }

  // A reopened objection is unresolved and major, and names the latest change to its section.
  claim every _, raised in @objections { is_truly_reopened(@changes, raised) }

spec fn names_any(note: NoteText, referees: Map<Name, Role>) -> Bool {
  any name, _ in referees { mentions(note, name) }
}

spec fn mentions(note: NoteText, name: Name) -> Bool {
  opaque

  has_name(note_key(note), name)
}

spec fn is_sound(rules: Rules, version: Version, objections: Map<Name, Raised>) -> Bool {
  version.reports.size >= rules.reports_to_accept
    and (every _, raised in objections {
      raised.is_resolved or raised.objection.severity is :minor
    })
    and every section in version.sections {
      if rules.required_kinds.has(section.kind) {
        any _, checked in version.reports { checked.has(section.name) }
      }
    }
}

// The editor's words to the authors, as they were written, and the date of their decision.
pub data Note { date: Date, text: NoteText }

pub type Stage = under_review | revising(Deadline) | accepted | rejected | withdrawn

pub fn Paper.new(take rules: Rules, date: Date, submission: Submission) -> Paper fails Refusal {
  claim if succeeds {
    result.rules == old rules
      and result.authors == submission.authors
      and result.versions.size == 1
      and result.current().sections == submission.sections
      and result.current().reports.is_empty()
  }

  claim if succeeds {
    are_uses_known(submission.sections)
      and result.tracks_changes == has_uses_spec(submission.sections)
  }

  // A review starts with nothing done.
  claim if succeeds {
    result.stage is :under_review
      and result.current().received == date
      and result.latest_date == date
      and result.referees.is_empty()
      and result.objections.is_empty()
      and result.sent_to_authors.is_empty()
      and result.note is none
      and result.late_reports.is_empty()
      and result.changes.by_section.is_empty()
  }

  Paper {
    rules,
    title: submission.title,
    authors: submission.authors,
    versions: [Version.new(1, date, submission.sections, none)],
    tracks_changes: has_uses(submission.sections),
    latest_date: date,
  }
}

pub fn Paper.is_closed(self) -> Bool { @stage is :accepted | :rejected | :withdrawn }

// The required sections of the current version that nobody has checked.
pub fn Paper.unchecked_sections(self) -> List<Section> {
  @current().sections.filter(
    section => @rules.required_kinds.has(section.kind)
      and not @current().reports.any((_, checked) => checked.has(section.name))
  )
}

// Everything that stands in the way of a decision. If there's nothing, the decision is open.
pub fn Paper.blockers(self, decision: Decision) -> List<Blocker> {
  claim result.is_empty() == @is_open(decision)

  // The sections and objections that it names are exactly those that stand in the way.
  spec is_acceptance = decision is :accept and not @is_closed()

  claim every name: Name {
    result.has(:unchecked_section(name)) == (is_acceptance and @needs_check(name))
  }

  claim every id: Name {
    result.has(:major_objection(id))
      == (is_acceptance
        and @objections.get(id) is some(raised)
        and raised.objection.severity is :major
        and not raised.is_resolved)
  }

  if @is_closed() { return [:closed] }
  var blockers = List<Blocker>()
  if @stage is :revising(_) and decision is not :reject { blockers.push(:awaiting_revision) }
  count = ReportCount { received: @current().reports.size, needed: reports_for(@rules, decision) }
  if count.received < count.needed { blockers.push(:too_few_reports(count)) }
  if decision is :accept {
    blockers += @unchecked_sections().map(section => Blocker.unchecked_section(section.name))
    for id, raised in @objections {
      if raised.objection.severity is :major and not raised.is_resolved {
        blockers.push(:major_objection(id))
      }
    }
  }

  blockers
}

spec fn Paper.needs_check(self, name: Name) -> Bool {
  version = @versions[@versions.size - 1]
  (any section in version.sections {
    section.name == name and @rules.required_kinds.has(section.kind)
  }) and every _, checked in version.reports { not checked.has(name) }
}

fn reports_for(rules: Rules, decision: Decision) -> Int {
  match decision {
    :accept => rules.reports_to_accept
    :revise => rules.reports_to_revise
    :reject => rules.reports_to_reject
  }
}

pub spec fn Paper.is_open(self, decision: Decision) -> Bool {
  version = @versions[@versions.size - 1]
  match decision {
    :accept => @stage is :under_review and is_sound(@rules, version, @objections)
    :revise => @stage is :under_review and version.reports.size >= @rules.reports_to_revise
    :reject =>
      @stage is :under_review | :revising(_) and version.reports.size >= @rules.reports_to_reject
  }
}

pub fn Paper.record(edit self, date: Date, event: Event) fails Refusal {
  claim if fails { identical(self, old self) }
  claim if succeeds { old @latest_date <= date and @latest_date == date }
  claim @rules == old @rules
  claim @authors == old @authors

  spec was_closed = (old self).is_closed()

  // A paper is accepted, rejected or withdrawn only by the event that says so.
  claim if succeeds and not was_closed {
    (@stage is :accepted) == is_decision(event, :accept)
      and (@stage is :rejected) == is_decision(event, :reject)
      and (@stage is :withdrawn) == (event is :withdraw)
      and (@stage is :revising(_))
        == (is_decision(event, :revise)
          or (old @stage is :revising(_) and not @is_closed() and event is not :revise(_)))
  }

  // paper/versions.stet
  claim keeps_versions(old self, self)
  claim adds_version(old self, self, date, event, succeeds)
  claim checks_revision(old self, self, event, succeeds)
  claim logs_impacts(old self, self, event, succeeds) by { cases event }

  // A revision that repeats the previous one is refused, and no other is refused as a repeat.
  claim if event is :revise(revision) {
    if is_recorded_twice(old @versions, date, revision) {
      fails
    } else {
      never fails Refusal.repeated_revision
    }
  }

  // paper/referees.stet
  claim adds_only_invited(old self, self, event, succeeds) by { cases event }
  claim keeps_leavers_out(old self, self, event) by { cases event }

  // paper/reports.stet
  claim counts_reports(old self, self, event, succeeds)
  claim counts_checks(old self, self, event, succeeds)
  claim if succeeds and not was_closed { is_entitled_to_renew(old self, event) }
  claim if succeeds { settles_what_is_owed(old self, self, event) } by { cases event }

  // Nobody who was never invited can report or renew, and anyone who was is still heard.
  claim every referee: Name, version: Int {
    if is_report_on(event, referee, version) {
      if (old @referees).has(referee) { never fails Refusal.not_referee(_) } else { fails }
    }
  }

  // paper/mail.stet
  claim if was_closed { takes_only_mail(old self, self, date, event, succeeds) }
  claim keeps_late_reports(old self, self, date, event, succeeds)
  claim ignores_leavers_mail(old self, self, date, event, succeeds)
  claim ignores_idle_answers(old self, self, date, event, succeeds)
  claim refuses_strangers_mail(old self, event, succeeds)

  // paper/objections.stet
  claim keeps_objections(old self, self) by { cases event }
  claim tracks_resolutions(old self, self, event, succeeds) by { cases event }
  claim if succeeds and not was_closed { has_reported_objections(self, event) } by { cases event }
  claim if succeeds and not was_closed { is_entitled_to_resolve(old self, event) } by {
    cases event
  }

  // paper/deadlines.stet
  claim keeps_deadlines(old self, self, date, event, succeeds) by { cases event }
  claim shortens_no_deadline(old self, self) by { cases event }
  claim if succeeds and not was_closed { allows_time_to_report(old self, self, date, event) } by {
    cases event
  }

  // The authors learn of objections only by a decision, and then of all that are unresolved.
  claim event is :decide(_) or @sent_to_authors == old @sent_to_authors
  claim if succeeds and event is :decide(_) {
    @sent_to_authors == @objections.values().filter(raised => not raised.is_resolved)
  }

  // Each decision replaces the note with its own, or with none, and nothing else changes it.
  claim @note
    == if succeeds and event is :decide(ruling) { note_in(ruling, date) } else { old @note }

  // A decision is taken only if it's open, and a paper that meets the rules can be accepted.
  claim if event is :decide(ruling) {
    if succeeds {
      (old self).is_open(ruling.decision)
    } else {
      not (old self).is_open(ruling.decision)
        or (ruling.note is some(text) and names_any(text, old @referees))
        or date < old @latest_date
        or (ruling.decision is :revise and date.plus_days(@rules.revision_days) is none)
    }
  }

  if date < @latest_date { fail Refusal.out_of_order }
  match event {
    _ if @is_closed() => @take_late_mail(date, event)
    :submit(_) => fail Refusal.already_submitted
    :revise(revision) => @revise(date, revision)
    :invite(who) => @invite(date, who.referee)

    // A referee who has left has nothing to give up, and one who owes nothing has nothing to
    // answer.
    :decline(who) | :release(who) if @has_left(who.referee) => {}
    :reply(contact) if @owes_nothing(contact.party) => {}
    :agree(who) => @agree(date, who.referee)
    :decline(who) | :release(who) => @release(who.referee)
    :report(report) => @add_report(date, report)
    :renew(renewal) => @renew(date, renewal)
    :resolve(resolution) => @resolve(date, resolution)
    :remind(contact) => @change_deadline(contact.party, deadline => deadline.remind(date))
    :reply(contact) => @change_deadline(contact.party, deadline => deadline.answer(date))
    :extend(extension) => @extend(date, extension)
    :decide(ruling) => @decide(date, ruling)
    :withdraw => @stage = :withdrawn
  }

  @latest_date = date
}

pub spec fn note_in(ruling: Ruling, date: Date) -> Note? { Note { date, text: try ruling.note } }

spec fn is_decision(event: Event, decision: Decision) -> Bool {
  event is :decide(ruling) and ruling.decision == decision
}

fn Paper.decide(edit self, date: Date, ruling: Ruling) {
  claim if fails { identical(self, old self) }

  blockers = @blockers(ruling.decision)
  if not blockers.is_empty() { fail Refusal.blocked(blockers) }
  if ruling.note is some(text) { @check_note(text) }
  @stage = match ruling.decision {
    :accept => :accepted
    :revise => :revising(deadline_after(date, @rules.revision_days))
    :reject => :rejected
  }

  @sent_to_authors = @unresolved_objections()
  @note = ruling.note.map(text => Note { date, text })
}

fn Paper.check_note(self, text: NoteText) {
  claim fails == names_any(text, @referees)

  key = note_key(text)
  for referee, _ in @referees {
    if has_name(key, referee) { fail Refusal.named_in_note(referee) }
  }
}
