// Words a paper's standing for the editor to read.
import ./review/changes { Impact }
import ./review/events { Name }
import ./review/paper { LateReport, Raised }
import ./review/printing { one_line }
import ./review/standing { Debt, DecisionStanding, Phase, SectionStanding, Standing, Task, Wait }

pub fn render(id: Name, standing: Standing) -> Text {
  // A closed paper is printed with its own outcome and its late reports, and an open one with no
  // outcome.
  spec start = "{id}: {standing.title}\nVersion {standing.version}, "
  spec late = standing.late_reports.flat_map(each => late_line(each).bytes)

  claim match standing.phase {
    :under_review => result.starts_with("{start}under review\n")
    :revising => result.starts_with("{start}being revised\n")
    :accepted => result == "{start}accepted\n" + late
    :rejected => result == "{start}rejected\n" + late
    :withdrawn => result == "{start}withdrawn\n" + late
  }

  // An open paper's text ends with its decisions.
  claim if standing.phase is :under_review | :revising {
    result.ends_with("Decisions:\n" + standing.decisions.flat_map(printed_decision))
  }

  heading = "{id}: {standing.title}\nVersion {standing.version}, {phase_text(standing.phase)}\n"
  if standing.phase is :accepted | :rejected | :withdrawn {
    return heading + late_lines(standing.late_reports)
  }

  heading
    + block("Waiting on", standing.waiting_on.map(wait_line) + standing.editor_tasks.map(task_line))
    + block("Reports on this version", standing.reports_from.map(name => "{name}"))
    + block("Sections", standing.sections.map(section_line))
    + block("Unresolved objections", standing.objections.map(objection_line))
    + decisions_block(standing.decisions)
}

spec fn printed_decision(standing: DecisionStanding) -> [u8] {
  name = standing.decision.name
  verdict = if standing.is_open { "  {name}: open\n" } else { "  {name}: blocked\n" }
  verdict + standing.blockers.flat_map(blocker => "    {blocker}\n".bytes)
}

fn block(title: Str, lines: [Text]) -> Text {
  if lines.is_empty() { return "{title}: none\n" }
  "{title}:\n" + lines.map(line => "  {line}\n").join("")
}

table phase_text(phase: Phase) -> Str {
  :under_review => "under review"
  :revising     => "being revised"
  :accepted     => "accepted"
  :rejected     => "rejected"
  :withdrawn    => "withdrawn"
}

table debt_text(debt: Debt) -> Str {
  :answer            => "an answer to the invitation"
  :report            => "a report"
  :report_or_renewal => "a new report or a renewal"
  :revision          => "a revision"
}

table impact_text(impact: Impact) -> Str {
  :changed         => "changed"
  :rests_on_change => "rests on a change"
}

fn wait_line(wait: Wait) -> Text {
  var line = "{wait.party}, for {debt_text(wait.owes)}, due {wait.due}"
  if wait.urgency is not :on_time { line += ", late" }
  if wait.unanswered_reminders > 0 {
    line += ", {wait.unanswered_reminders.with_noun("reminder", "reminders")} unanswered"
  }

  if not wait.to_read_again.is_empty() {
    line += ", to read again: {wait.to_read_again.join("; ")}"
  }

  line
}

fn task_line(task: Task) -> Text {
  "the editor, to " + match task {
    :remind(party) => "remind {party}"
    :escalate(party) => "act on the silence of {party} (ESCALATED)"
    :invite_referees(count) => "invite {count.with_noun("more referee", "more referees")}"
    :find_checker => "find someone for the unchecked sections"
    :decide => "decide"
  }
}

fn section_line(section: SectionStanding) -> Text {
  state = if not section.checked_by.is_empty() {
    "checked by {section.checked_by.join("; ")}"
  } else if section.is_required {
    "UNCHECKED"
  } else {
    "no check needed"
  }

  var line = "{section.name} ({section.kind.name}): {state}"
  if section.latest_change is some(change) {
    line += ", {impact_text(change.impact)} in version {change.version}"
  }

  line
}

fn objection_line(raised: Raised) -> Text {
  objection = raised.objection
  var place = "{objection.section else "the whole"} of version {raised.version}"
  if raised.reopened_by is some(version) { place += ", reopened by version {version}" }
  words = one_line(objection.text)
  "{objection.id} ({objection.severity.name}), by {raised.referee}, on {place}: {words}"
}

fn late_lines(reports: [LateReport]) -> Text {
  claim result == reports.flat_map(each => late_line(each).bytes)

  var text = ""
  for each in reports { text += late_line(each) }
  text
}

fn late_line(late: LateReport) -> Text {
  count = late.report.objections.count(objection => objection.severity is :major)
  objections = count.with_noun("major objection", "major objections")
  "Late report from {late.report.referee} on {late.received}, with {objections}\n"
}

fn decisions_block(decisions: [DecisionStanding]) -> Text {
  claim result == "Decisions:\n" + decisions.flat_map(printed_decision)

  var text = "Decisions:\n"
  for each in decisions { text += decision_text(each) }
  text
}

fn decision_text(standing: DecisionStanding) -> Text {
  claim result == printed_decision(standing)

  var text = "  {standing.decision.name}: {if standing.is_open { "open" } else { "blocked" }}\n"
  for blocker in standing.blockers { text += "    {blocker}\n" }
  text
}
