// Reports and renewals: which versions they count toward, and which sections they check.
part of paper

pub fn Paper.has_report(self, referee: Name, version: Int) -> Bool {
  1 <= version <= @versions.size and @versions[version - 1].reports.has(referee)
}

pub fn Paper.has_checked(self, referee: Name, version: Int, section: Name) -> Bool {
  1 <= version <= @versions.size and @versions[version - 1].has_checked(referee, section)
}

fn Version.has_checked(self, referee: Name, section: Name) -> Bool {
  @reports.get(referee) is some(checked) and checked.has(section)
}

// The required sections of the current version that a referee has checked, but only before the
// latest revision that affected them.
pub fn Paper.to_read_again(self, referee: Name) -> List<Name> {
  claim every name: Name {
    result.has(name)
      == ((any section in @current().sections {
        section.name == name and @rules.required_kinds.has(section.kind)
      }) and @has_stale_check_spec(referee, name))
  }

  if @changes.by_section.is_empty() { return [] }  // This spares most renewals the search.
  @current().sections
    .filter(
      section => @rules.required_kinds.has(section.kind) and @has_stale_check(referee, section.name)
    )
    .map(section => section.name)
}

// They've checked the section, and a later revision affected it each time.
fn Paper.has_stale_check(self, referee: Name, section: Name) -> Bool {
  claim result == @has_stale_check_spec(referee, section)

  change = @changes.latest(section) else return false
  at = @versions.find_last_where(version => version.has_checked(referee, section)) else return false
  at + 1 < change.version
}

spec fn Paper.has_stale_check_spec(self, referee: Name, section: Name) -> Bool {
  (any version in @versions { version.has_checked(referee, section) })
    and every at, version in @versions {
      if version.has_checked(referee, section) {
        @changes.has_between_spec(section, at + 1, @versions.size)
      }
    }
}

// ---- Reporting and renewing

fn Paper.add_report(edit self, date: Date, report: Report) {
  proved require not @is_closed()

  @check_version(report.version)
  seen = @versions[report.version - 1]
  named = report.checked + report.objections.filter_map(objection => objection.section)
  if named.first_where(name => not seen.has_section(name)) is some(name) {
    fail Refusal.no_section(name, report.version)
  }

  if first_taken_id(@objections, report.objections) is some(id) {
    fail Refusal.repeated_objection(id)
  }

  @hear_report(date, report.referee, settles: report.version == @versions.size)
  @credit(report.referee, report.version, report.checked)
  add_objections(edit @objections, report)
}

fn Paper.renew(edit self, date: Date, renewal: Renewal) {
  proved require not @is_closed()

  claim every who: Name, number: Int, section: Name {
    @has_checked(who, number, section)
      == ((old self).has_checked(who, number, section)
        or (succeeds and is_check_of(:renew(renewal), old self, who, number, section)))
  }

  @check_version(renewal.from_version)
  @check_version(renewal.to_version)
  if renewal.to_version <= renewal.from_version { fail Refusal.not_later }
  checked = @versions[renewal.from_version - 1].reports.get(renewal.referee)
    else fail Refusal.no_report(renewal.referee, renewal.from_version)
  seen = @versions[renewal.from_version - 1].sections
  target = @versions[renewal.to_version - 1].sections
  kept = checked.keys().filter(
    name => is_alike(name, seen, target)
      and not @changes.has_between(name, renewal.from_version, renewal.to_version)
  )
  prove every name: Name {
    kept.has(name)
      == (@has_checked(renewal.referee, renewal.from_version, name) and @is_carried(renewal, name))
  }

  settles = renewal.to_version == @versions.size and @to_read_again(renewal.referee).is_empty()
  @hear_report(date, renewal.referee, settles)
  @credit(renewal.referee, renewal.to_version, kept)
}

// The kind has to match too, or a check of a statement would pass for a check of a proof.
fn is_alike(name: Name, seen: [Section], target: [Section]) -> Bool {
  claim result
    == any kind: SectionKind { has_kind(seen, name, kind) and has_kind(target, name, kind) }

  target.any(now => now.name == name and seen.any(was => was.name == name and was.kind == now.kind))
}

// A long report may come in parts, so this adds to what the referee has already checked.
fn Paper.credit(edit self, referee: Name, version: Int, checked: [Name]) {
  proved require not @is_closed() and 1 <= version <= @versions.size

  claim every who: Name, number: Int {
    @has_report(who, number)
      == ((old self).has_report(who, number) or (who == referee and number == version))
  }

  claim every who: Name, number: Int, section: Name {
    @has_checked(who, number, section)
      == ((old self).has_checked(who, number, section)
        or (who == referee and number == version and checked.has(section)))
  }

  @versions[version - 1].reports.get_or_insert(referee, Set()).extend(checked)
}

// A report or a renewal that doesn't settle what's owed still answers an invitation or a reminder.
fn Paper.hear_report(edit self, date: Date, referee: Name, settles: Bool) {
  role = @referees.get(referee) else fail Refusal.not_referee(referee)
  @referees[referee] = match role {
    :left => :left
    :reported => :reported
    _ if settles => :reported
    :invited(deadline) => :reviewing(once_agreed(deadline, date, @rules.report_days))
    :reviewing(deadline) => {
      var answered = copy deadline
      answered.answer(date)
      :reviewing(answered)
    }
  }
}

// ---- What `record` claims of reports

// A report counts toward the version that its referee saw or renewed it for, and no other.
spec fn counts_reports(before: Paper, after: Paper, event: Event, is_taken: Bool) -> Bool {
  every referee: Name, version: Int {
    after.has_report(referee, version)
      == (before.has_report(referee, version)
        or (is_taken and not before.is_closed() and is_report_on(event, referee, version)))
  }
}

// A check counts only toward the version that its report does. A renewal carries it only to a
// section that has the same name and kind in both of its versions, and that no revision between
// them affected.
spec fn counts_checks(before: Paper, after: Paper, event: Event, is_taken: Bool) -> Bool {
  every referee: Name, version: Int, section: Name {
    after.has_checked(referee, version, section)
      == (before.has_checked(referee, version, section)
        or (is_taken
          and not before.is_closed()
          and is_check_of(event, before, referee, version, section)))
  }
}

// Only a report that exists can be renewed, and only for a later version.
spec fn is_entitled_to_renew(before: Paper, event: Event) -> Bool {
  if event is :renew(renewal) {
    before.has_report(renewal.referee, renewal.from_version)
      and renewal.from_version < renewal.to_version
  }
}

// A report on the current version settles what its referee owes. A renewal for it does only if they
// have nothing to read again.
spec fn settles_what_is_owed(before: Paper, after: Paper, event: Event) -> Bool {
  every referee: Name, version: Int {
    if is_report_on(event, referee, version) and before.deadline_of(:referee(referee)) is not none {
      (after.deadline_of(:referee(referee)) is none)
        == (version == after.versions.size
          and (event is :report(_) or before.to_read_again(referee).is_empty()))
    }
  }
}

pub spec fn is_report_on(event: Event, referee: Name, version: Int) -> Bool {
  match event {
    :report(report) => report.referee == referee and report.version == version
    :renew(renewal) => renewal.referee == referee and renewal.to_version == version
    else => false
  }
}

spec fn is_check_of(event: Event, before: Paper, referee: Name, version: Int, name: Name) -> Bool {
  is_report_on(event, referee, version) and match event {
    :report(report) => report.checked.has(name)
    :renew(renewal) =>
      before.has_checked(referee, renewal.from_version, name) and before.is_carried(renewal, name)
    else => false
  }
}

spec fn Paper.is_carried(self, renewal: Renewal, name: Name) -> Bool {
  1 <= renewal.from_version < renewal.to_version <= @versions.size
    and not @changes.has_between_spec(name, renewal.from_version, renewal.to_version)
    and any kind: SectionKind {
      has_kind(@versions[renewal.from_version - 1].sections, name, kind)
        and has_kind(@versions[renewal.to_version - 1].sections, name, kind)
    }
}

spec fn has_kind(sections: [Section], name: Name, kind: SectionKind) -> Bool {
  any section in sections { section.name == name and section.kind == kind }
}
