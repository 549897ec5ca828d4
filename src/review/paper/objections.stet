// The objections that referees raise, and how one is resolved or reopened.
part of paper

pub data Raised {
  objection: Objection,
  referee: Name,
  version: Int,
  is_resolved: Bool = false,
  // While its resolutions are all out of date, the latest version that affected its section.
  reopened_by: Int? = none,
}

// Whether a referee has ever resolved it, even if a revision has reopened it since.
fn Raised.has_resolution(self) -> Bool { @is_resolved or @reopened_by is not none }

// Oldest first.
pub fn Paper.unresolved_objections(self) -> List<Raised> {
  @objections.values().filter(raised => not raised.is_resolved)
}

spec fn is_located(versions: [Version], raised: Raised) -> Bool {
  1 <= raised.version <= versions.size
    and if raised.objection.section is some(name) {
      any section in versions[raised.version - 1].sections { section.name == name }
    }
}

spec fn is_truly_reopened(changes: ChangeLog, raised: Raised) -> Bool {
  version = raised.reopened_by else return true
  not raised.is_resolved
    and raised.objection.severity is :major
    and raised.objection.section is some(name)
    and changes.of(name).last() is some(latest)
    and latest.version == version
}

// ---- Raising

spec fn have_free_ids(raised: Map<Name, Raised>, objections: [Objection]) -> Bool {
  every i in 0..objections.size {
    not raised.has(objections[i].id) and every j in 0..i { objections[j].id != objections[i].id }
  }
}

fn first_taken_id(raised: Map<Name, Raised>, objections: [Objection]) -> Name? {
  claim if result is none { have_free_ids(raised, objections) }

  var ids = Set<Name>()
  for objection in objections {
    if raised.has(objection.id) or not ids.add(objection.id) { return objection.id }
  }

  none
}

fn add_objections(edit raised: Map<Name, Raised>, report: Report) {
  proved require have_free_ids(raised, report.objections)

  claim every id, was in old raised { raised.get(id) == was }
  claim every id, now in raised {
    (old raised).get(id) == now
      or (now.version == report.version
        and report.objections.has(now.objection)
        and now.reopened_by is none)
  }

  claim every objection in report.objections {
    raised.get(objection.id)
      == Raised { objection, referee: report.referee, version: report.version }
  }

  for objection in report.objections {
    raised[objection.id] = Raised { objection, referee: report.referee, version: report.version }
  }
}

// ---- Resolving and reopening

fn Paper.resolve(edit self, date: Date, resolution: Resolution) {
  Resolution { referee, objection: id, version } = resolution
  @check_version(version)
  raised = @objections.get(id) else fail Refusal.no_objection(id)
  if raised.is_resolved { fail Refusal.already_resolved(id) }
  if version < raised.version { fail Refusal.before_objection(id) }

  // Another referee may stand in for one who has left, or a silent one could block a paper for
  // good.
  if referee != raised.referee {
    if @is_serving(raised.referee) { fail Refusal.not_objector(raised.referee) }
    if not @is_serving(referee) { fail Refusal.not_referee(referee) }
    if not @has_report(referee, version) { fail Refusal.no_report(referee, version) }
  }

  reopened_by = @outdated_by(raised.objection, version)
  @objections[id] = Raised { ..raised, is_resolved: reopened_by is none, reopened_by }
  if edit @referees.get(referee) is some(:invited(deadline) | :reviewing(deadline)) {
    deadline.answer(date)
  }
}

// None if a resolution that names this version holds.
fn Paper.outdated_by(self, objection: Objection, version: Int) -> Int? {
  change = try @changes.latest(try reopening_section(objection))
  if change.version > version { change.version } else { none }
}

fn reopen(edit objections: Map<Name, Raised>, impacts: Map<Name, Impact>, version: Int) {
  claim every id: Name {
    if (old objections).get(id) is some(was) {
      is_undone = was.has_resolution()
        and reopening_section(was.objection) is some(name)
        and impacts.has(name)
      objections.get(id)
        == if is_undone { Raised { ..was, is_resolved: false, reopened_by: version } } else { was }
    } else {
      not objections.has(id)
    }
  }

  for _, edit raised in objections {
    if raised.has_resolution()
        and reopening_section(raised.objection) is some(name)
        and impacts.has(name) {
      raised.is_resolved = false
      raised.reopened_by = version
    }
  }
}

// The section whose changes undo a resolution of this objection, if any can.
fn reopening_section(objection: Objection) -> Name? {
  if objection.severity is :major { objection.section } else { none }
}

// Whether a resolution that names version `named` holds in version `current`.
pub spec fn holds(changes: ChangeLog, objection: Objection, named: Int, current: Int) -> Bool {
  if objection.severity is :major and objection.section is some(name) {
    not changes.has_between_spec(name, named, current)
  } else {
    true
  }
}

// ---- What `record` claims of objections

// An objection stays as it is, apart from whether it's resolved or reopened.
spec fn keeps_objections(before: Paper, after: Paper) -> Bool {
  every id, was in before.objections {
    after.objections.get(id) is some(now)
      and now == Raised { ..was, is_resolved: now.is_resolved, reopened_by: now.reopened_by }
  }
}

// Each objection in a report is kept, whichever version it's about.
spec fn has_reported_objections(after: Paper, event: Event) -> Bool {
  if event is :report(report) {
    every objection in report.objections {
      after.objections.get(objection.id)
        == Raised { objection, referee: report.referee, version: report.version }
    }
  }
}

// An objection is resolved just from a resolution that holds, until a revision makes that out of
// date. Once it has had any resolution, it's either resolved or reopened.
spec fn tracks_resolutions(before: Paper, after: Paper, event: Event, is_taken: Bool) -> Bool {
  every id, was in before.objections {
    if after.objections.get(id) is some(now) {
      if is_taken and not before.is_closed() and event is :resolve(done) and done.objection == id {
        now.is_resolved == holds(after.changes, was.objection, done.version, after.versions.size)
          and now.has_resolution()
      } else {
        now.is_resolved
            == (was.is_resolved
              and holds(after.changes, was.objection, before.versions.size, after.versions.size))
          and now.has_resolution() == was.has_resolution()
      }
    }
  }
}

// Nobody resolves the objection of another referee who's still serving.
spec fn is_entitled_to_resolve(before: Paper, event: Event) -> Bool {
  if event is :resolve(resolution) {
    before.objections.get(resolution.objection) is some(raised)
      and raised.version <= resolution.version
      and (raised.referee == resolution.referee
        or (not before.is_serving(raised.referee)
          and before.has_report(resolution.referee, resolution.version)))
  }
}
