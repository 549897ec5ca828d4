// A paper's versions: what makes one well formed, and what a revision does.
part of paper

pub data Version {
  received: Date,
  sections: List<Section>,
  changed: List<Name>? = none,  // As its revision gave it.
  // The referees whose reports count toward this version, and the sections that each has checked.
  reports: Map<Name, Set<Name>> = Map(),
}

fn Version.new(number: Int, received: Date, sections: [Section], changed: List<Name>?) -> Version {
  claim if succeeds {
    result.received == received
      and result.sections == sections
      and result.changed == changed
      and result.reports.is_empty()
  }

  claim if succeeds {
    are_uses_known(sections) and if changed is some(listed) { are_known(listed, sections) }
  }

  names = names_of(sections)
  for section in sections {
    if section.uses.has(section.name) { fail Refusal.uses_itself(section.name) }
    check_names(section.uses, names, number)
  }

  if changed is some(listed) { check_names(listed, names, number) }
  Version { received, sections: copy sections, changed }
}

fn names_of(sections: [Section]) -> Set<Name> {
  claim if succeeds {
    every name in result {
      any section in sections { section.name == name }
    }
  }

  var names = Set<Name>()
  for section in sections {
    if not names.add(section.name) { fail Refusal.repeated_section(section.name) }
  }

  names
}

fn check_names(listed: [Name], known: Set<Name>, version: Int) {
  claim succeeds == every name in listed { known.has(name) }

  if listed.first_where(name => not known.has(name)) is some(name) {
    fail Refusal.no_section(name, version)
  }
}

spec fn are_uses_known(sections: [Section]) -> Bool {
  every section in sections {
    not section.uses.has(section.name) and are_known(section.uses, sections)
  }
}

spec fn are_known(names: [Name], sections: [Section]) -> Bool {
  every name in names {
    any section in sections { section.name == name }
  }
}

fn has_uses(sections: [Section]) -> Bool { sections.any(section => not section.uses.is_empty()) }

spec fn has_uses_spec(sections: [Section]) -> Bool {
  any section in sections { section.uses.size > 0 }
}

fn Version.has_section(self, name: Name) -> Bool { @sections.any(section => section.name == name) }

// Versions are numbered from 1, so this is also the number of the current one.
pub fn Paper.version_count(self) -> Int { @versions.size }

pub fn Paper.current(self) -> read Version { @versions[@versions.size - 1] }

fn Paper.check_version(self, version: Int) {
  if not 1 <= version <= @versions.size { fail Refusal.no_version(version) }
}

// ---- Revising

// Referees who still owe something keep their deadlines, so a revision can't hide a silent one.
fn Paper.revise(edit self, date: Date, revision: Revision) {
  // These claims repeat, for a revision, some of what `record` claims of any event. They're steps
  // in its proof, which is much slower if it has to find each of them in this long body.
  claim if is_recorded_twice(old @versions, date, revision) {
    fails
  } else {
    never fails Refusal.repeated_revision
  }

  claim if succeeds {
    @versions.size == old @versions.size + 1
      and @current().sections == revision.sections
      and @current().changed == revision.changed
      and @current().received == date
      and @current().reports.is_empty()
  }

  claim every referee: Name, number: Int {
    @has_report(referee, number) == (old self).has_report(referee, number)
  }

  claim every referee: Name, number: Int, section: Name {
    @has_checked(referee, number, section) == (old self).has_checked(referee, number, section)
  }

  claim every id, was in old @objections {
    @objections.get(id) is some(now)
      and now == Raised { ..was, is_resolved: now.is_resolved, reopened_by: now.reopened_by }
      and now.has_resolution() == was.has_resolution()
      and now.is_resolved
        == (was.is_resolved and holds(@changes, was.objection, old @versions.size, @versions.size))
  }

  claim every name: Name {
    was = (old @referees).get(name)
    @referees.get(name) == was
      or (was is some(:reported) and @referees.get(name) is some(:reviewing(_)))
  }

  // Version 1 wasn't a revision, so it can't be one that was recorded twice.
  if @versions.size > 1
      and @current().received == date
      and repeats(revision, @current().sections, @current().changed) {
    fail Refusal.repeated_revision
  }

  version = Version.new(@versions.size + 1, date, revision.sections, revision.changed)
  if revision.changed is none and (@tracks_changes or has_uses(revision.sections)) {
    fail Refusal.missing_changed
  }

  deadline = deadline_after(date, @rules.report_days)
  impacts = impacts_of(@current().sections, revision)

  // This can't switch tracking off: once it's on, a revision without `changed` is refused above.
  @tracks_changes = revision.changed is not none
  @versions.push(version)
  @changes.add(@versions.size, impacts)
  if not impacts.is_empty() { reopen(edit @objections, impacts, @versions.size) }
  @stage = :under_review
  ask_again(edit @referees, deadline)
}

// The revision repeats the previous one, and has its date too.
spec fn is_recorded_twice(versions: [Version], date: Date, revision: Revision) -> Bool {
  versions.size > 1
    and versions.last() is some(previous)
    and previous.received == date
    and repeats_spec(revision, previous.sections, previous.changed)
}

// ---- What `record` claims of versions

// No event alters what the authors sent in a version, or its date.
spec fn keeps_versions(before: Paper, after: Paper) -> Bool {
  every i, was in before.versions {
    after.versions.get(i) is some(now)
      and now.sections == was.sections
      and now.changed == was.changed
      and now.received == was.received
  }
}

// A revision adds one version, as it was sent, and no other event adds any.
spec fn adds_version(
  before: Paper,
  after: Paper,
  date: Date,
  event: Event,
  is_taken: Bool,
) -> Bool {
  if is_taken and event is :revise(revision) {
    after.versions.size == before.versions.size + 1
      and after.current().sections == revision.sections
      and after.current().changed == revision.changed
      and after.current().received == date
  } else {
    after.versions.size == before.versions.size
  }
}

// A revision names only its own sections. It has `changed` if it or any earlier version has that or
// a use.
spec fn checks_revision(before: Paper, after: Paper, event: Event, is_taken: Bool) -> Bool {
  if is_taken and event is :revise(revision) {
    are_uses_known(revision.sections)
      and if revision.changed is some(listed) {
        are_known(listed, revision.sections) and after.tracks_changes
      } else {
        not (before.tracks_changes or after.tracks_changes or has_uses_spec(revision.sections))
      }
  } else {
    after.tracks_changes == before.tracks_changes
  }
}

// What a revision affects is logged under its version, and nothing else changes the log.
spec fn logs_impacts(before: Paper, after: Paper, event: Event, is_taken: Bool) -> Bool {
  if is_taken and event is :revise(revision) {
    impacts = impacts_of(before.current().sections, revision)
    every name: Name {
      after.changes.of(name)
        == before.changes.of(name)
          + if impacts.get(name) is some(impact) {
            [Change { version: after.versions.size, impact }]
          } else {
            []
          }
    }
  } else {
    identical(after.changes, before.changes)
  }
}
