// Which sections a revision affects, and a paper's log of that.

pub module

import graph
import ./events { Name, Revision, Section }

pub type Impact =
  | changed
  | rests_on_change  // It's as it was, but uses a changed section, directly or through others.

pub data Change { version: Int, impact: Impact }

// The sections that a revision affects. `previous` is the version before it.
pub fn impacts_of(previous: [Section], revision: Revision) -> Map<Name, Impact> {
  listed = revision.changed else return Map()
  changed = changed_sections(previous, revision.sections, listed)
  var impacts = Map<Name, Impact>()
  for name in with_dependents(revision.sections, changed) {
    impacts[name] = if changed.has(name) { :changed } else { :rests_on_change }
  }

  impacts
}

fn changed_sections(previous: [Section], sections: [Section], listed: [Name]) -> Set<Name> {
  before = Map.of(previous, section => (section.name, section))
  var changed = Set.of(listed)
  for section in sections {
    is_same = before.get(section.name) is some(was)
      and was.kind == section.kind
      and Set.of(was.uses) == Set.of(section.uses)
    if not is_same { changed.add(section.name) }
  }

  changed
}

// These sections, and all that rest on them.
fn with_dependents(sections: [Section], names: Set<Name>) -> Set<Name> {
  var users = Map<Name, List<Name>>()
  for section in sections {
    for used in section.uses { users.get_or_insert(used, []).push(section.name) }
  }

  graph.reachable(names.keys(), name => users.get(name) else [])
}

// The revisions that affected each section, oldest first. A section that's dropped keeps its own.
pub type ChangeLog { pub readonly by_section: Map<Name, List<Change>> = Map() }

pub fn ChangeLog.new() -> ChangeLog { ChangeLog {} }

pub fn ChangeLog.add(edit self, version: Int, impacts: Map<Name, Impact>) {
  for name, impact in impacts {
    @by_section.get_or_insert(name, []).push(Change { version, impact })
  }
}

// None if no revision has affected the section.
pub fn ChangeLog.latest(self, section: Name) -> Change? { (try @by_section.get(section)).last() }

// Whether a version after `from`, up to and including `to`, affected the section.
pub fn ChangeLog.has_between(self, section: Name, from: Int, to: Int) -> Bool {
  @by_section.get(section) is some(changes) and changes.any(change => from < change.version <= to)
}
