// Compares a revision with the version before it, to say which sections it affects and whether it
// only repeats that version. A paper's log of what each revision affected is here too.

pub module

import graph
import ./events { Name, Revision, Section }

pub type Impact =
  | changed
  | rests_on_change  // It's as it was, but uses a changed section, directly or through others.

pub data Change { version: Int, impact: Impact }

// The sections that a revision affects. `previous` is the version before it.
pub fn impacts_of(previous: [Section], revision: Revision) -> Map<Name, Impact> {
  claim if revision.changed is none { result.is_empty() }

  // It changes each section that it lists, or that the previous version didn't have in this form.
  claim if revision.changed is some(listed) {
    every name: Name {
      is_marked = result.get(name) is some(:changed)
      if is_changed(previous, revision.sections, listed, name) {
        is_marked
      } else if has_distinct_names(previous) {
        not is_marked
      }
    }
  }

  // No section is left out that uses one that's affected, however long the chain.
  claim every section in revision.sections {
    every used in section.uses {
      if result.has(used) { result.has(section.name) }
    }
  }

  // And each that's said to rest on a change has a chain of uses that leads to one.
  spec names = result.keys()
  claim every i, name in names {
    result.get(name) is some(:changed)
      or any j in 0..i { has_use(revision.sections, name, names[j]) }
  }

  listed = revision.changed else return Map()
  changed = changed_sections(previous, revision.sections, listed)
  affected = with_dependents(revision.sections, changed).keys()
  impacts = Map.of(
    affected,
    name => (name, if changed.has(name) { Impact.changed } else { :rests_on_change }),
  )

  prove impacts.keys() == affected
  impacts
}

spec fn is_changed(previous: [Section], sections: [Section], listed: [Name], name: Name) -> Bool {
  listed.has(name) or any now in sections {
    now.name == name and every was in previous { not is_same_section(was, now) }
  }
}

spec fn is_same_section(was: Section, now: Section) -> Bool {
  was.name == now.name
    and was.kind == now.kind
    and (every used in was.uses { now.uses.has(used) })
    and every used in now.uses { was.uses.has(used) }
}

spec fn has_distinct_names(sections: [Section]) -> Bool {
  every i, section in sections {
    every j in 0..i { sections[j].name != section.name }
  }
}

spec fn has_use(sections: [Section], user: Name, used: Name) -> Bool {
  any section in sections { section.name == user and section.uses.has(used) }
}

fn changed_sections(previous: [Section], sections: [Section], listed: [Name]) -> Set<Name> {
  claim every name: Name {
    if is_changed(previous, sections, listed, name) {
      result.has(name)
    } else if has_distinct_names(previous) {
      not result.has(name)
    }
  }

  before = Map.of(previous, section => (section.name, section))
  prove if has_distinct_names(previous) {
    every was in previous { before.get(was.name) == was }
  }

  reshaped =
    sections.filter(now => not (before.get(now.name) is some(was) and has_same_form(was, now)))
  Set.of(listed + reshaped.map(section => section.name))
}

fn has_same_form(was: Section, now: Section) -> Bool {
  claim if was.name == now.name { result == is_same_section(was, now) }

  was.kind == now.kind and Set.of(was.uses) == Set.of(now.uses)
}

// Whether a revision has just these sections, in order, and this `changed`.
pub fn repeats(revision: Revision, sections: [Section], changed: List<Name>?) -> Bool {
  claim result == repeats_spec(revision, sections, changed)

  if revision.sections.size != sections.size { return false }
  for at, was in sections {
    now = revision.sections[at]
    if was.name != now.name or not has_same_form(was, now) { return false }
  }

  revision.changed.map(names => Set.of(names)) == changed.map(names => Set.of(names))
}

pub spec fn repeats_spec(revision: Revision, sections: [Section], changed: List<Name>?) -> Bool {
  opaque

  revision.sections.size == sections.size
    and (every at, was in sections { is_same_section(was, revision.sections[at]) })
    and if revision.changed is some(now) and changed is some(was) {
      (every name in was { now.has(name) }) and every name in now { was.has(name) }
    } else {
      revision.changed is none and changed is none
    }
}

// These sections, and all that rest on them.
fn with_dependents(sections: [Section], names: Set<Name>) -> Set<Name> {
  spec found = result.keys()

  claim every name in names { result.has(name) }
  claim every section in sections {
    every used in section.uses {
      if result.has(used) { result.has(section.name) }
    }
  }

  claim every i, name in found {
    names.has(name) or any j in 0..i { has_use(sections, name, found[j]) }
  }

  users = users_by_section(sections)
  graph.reachable(names.keys(), name => users.get(name) else [])
}

spec fn is_user(users: Map<Name, List<Name>>, user: Name, used: Name) -> Bool {
  users.get(used) is some(names) and names.has(user)
}

fn users_by_section(sections: [Section]) -> Map<Name, List<Name>> {
  claim every user: Name, used: Name {
    is_user(result, user, used) == has_use(sections, user, used)
  }

  var users = Map<Name, List<Name>>()
  for at, section in sections {
    invariant every user: Name, name: Name {
      is_user(users, user, name) == has_use(sections[..at], user, name)
    }

    for done, used in section.uses {
      invariant every user: Name, name: Name {
        is_user(users, user, name)
          == (has_use(sections[..at], user, name)
            or (user == section.name and section.uses[..done].has(name)))
      }

      users.get_or_insert(used, []).push(section.name)
    }
  }

  users
}

// The revisions that affected each section, oldest first. A section that's dropped keeps its own.
pub type ChangeLog { pub readonly by_section: Map<Name, List<Change>> = Map() }
  claim every _, changes in @by_section {
    every i, change in changes {
      every j in 0..i { changes[j].version < change.version }
    }
  }

pub spec fn ChangeLog.of(self, section: Name) -> [Change] { @by_section.get(section) else [] }

pub spec fn ChangeLog.ends_by(self, version: Int) -> Bool {
  every _, changes in @by_section {
    every change in changes { change.version <= version }
  }
}

pub fn ChangeLog.new() -> ChangeLog { ChangeLog {} }

pub fn ChangeLog.add(edit self, version: Int, impacts: Map<Name, Impact>) {
  proved require @ends_by(version - 1)

  claim @ends_by(version)
  claim every name: Name {
    @of(name)
      == (old self).of(name)
        + if impacts.get(name) is some(impact) { [Change { version, impact }] } else { [] }
  }

  for name, impact in impacts {
    @by_section.get_or_insert(name, []).push(Change { version, impact })
  }
}

// None if no revision has affected the section.
pub fn ChangeLog.latest(self, section: Name) -> Change? {
  claim result == @of(section).last()
  claim if result is some(last) {
    @of(section).has(last) and every change in @of(section) { change.version <= last.version }
  } else {
    @of(section).is_empty()
  }

  (try @by_section.get(section)).last()
}

// Whether a version after `from`, up to and including `to`, affected the section.
pub fn ChangeLog.has_between(self, section: Name, from: Int, to: Int) -> Bool {
  claim result == @has_between_spec(section, from, to)

  @by_section.get(section) is some(changes) and changes.any(change => from < change.version <= to)
}

pub spec fn ChangeLog.has_between_spec(self, section: Name, from: Int, to: Int) -> Bool {
  any change in @of(section) { from < change.version <= to }
}
