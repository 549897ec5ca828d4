// What the editor sees of a paper. It names the referees, so it isn't for the authors.

pub module

import time { Date }
import ./changes { Change }
import ./deadline { Deadline, Urgency }
import ./events { Blocker, Decision, Name, Party }
import ./paper { LateReport, Paper, Raised }
import ./rules { SectionKind }

pub data Standing {
  title: Name,
  version: Int,
  phase: Phase,
  waiting_on: List<Wait>,
  editor_tasks: List<Task>,  // The paper is waiting on the editor too, unless this is empty.
  reports_from: List<Name>,
  sections: List<SectionStanding>,
  objections: List<Raised>,  // Those that are unresolved, oldest first.
  decisions: List<DecisionStanding>,
  late_reports: List<LateReport>,  // Those that came after it closed, in the history's order.
}

pub type Phase = under_review | revising | accepted | rejected | withdrawn

pub data Wait {
  party: Party,
  owes: Debt,
  due: Date,
  unanswered_reminders: Int,
  urgency: Urgency,
  to_read_again: List<Name>,  // A referee's sections, in the current version's order.
}

pub type Debt = answer | report | report_or_renewal | revision

pub type Task =
  | remind(Party)
  | escalate(Party)
  | invite_referees(Int)  // This many more are needed before the paper could be accepted.
  | find_checker          // A required section is unchecked, and no report is on its way.
  | decide

pub data SectionStanding {
  name: Name,
  kind: SectionKind,
  is_required: Bool,
  checked_by: List<Name>,
  latest_change: Change?,  // None if no revision has affected it.
}

pub data DecisionStanding { decision: Decision, is_open: Bool, blockers: List<Blocker> }

// `today` only decides who's late. For an earlier day's standing, replay the history up to that
// day.
pub fn Standing.of(paper: Paper, today: Date) -> Standing {
  // An open paper is always waiting on someone, and a closed one never is.
  claim paper.is_closed() == (result.waiting_on.is_empty() and result.editor_tasks.is_empty())

  claim result.version == paper.versions.size
  claim match result.phase {
    :under_review => paper.stage is :under_review
    :revising => paper.stage is :revising(_)
    :accepted => paper.stage is :accepted
    :rejected => paper.stage is :rejected
    :withdrawn => paper.stage is :withdrawn
  }

  // Each section of the current version is listed, as required if the journal requires its kind,
  // and with its latest change and just the referees who checked it in this version.
  claim result.sections.size == paper.current().sections.size
  claim every i, section in paper.current().sections {
    shown = result.sections[i]
    shown.name == section.name
      and shown.kind == section.kind
      and shown.latest_change == paper.changes.of(section.name).last()
      and shown.is_required == paper.rules.required_kinds.has(section.kind)
      and every referee: Name {
        shown.checked_by.has(referee) == paper.has_checked(referee, result.version, section.name)
      }
  }

  claim every referee: Name {
    result.reports_from.has(referee) == paper.has_report(referee, result.version)
  }

  // The editor is told of each decision, and truly.
  claim result.decisions.map(each => each.decision) == [:accept, :revise, :reject]
  claim every each in result.decisions { each.is_open == paper.is_open(each.decision) }
  claim every each in result.decisions { each.blockers == paper.blockers(each.decision) }

  // The editor sees every unresolved objection.
  claim every _, raised in paper.objections { raised.is_resolved or result.objections.has(raised) }
  claim every raised in result.objections {
    not raised.is_resolved and paper.objections.values().has(raised)
  }

  // And every report that came after the paper closed.
  claim result.late_reports == paper.late_reports

  // It's waiting on everyone who has a deadline, and on nobody else.
  claim every party: Party {
    if paper.deadline_of(party) is not none {
      any wait in result.waiting_on { wait.party == party }
    }
  }

  claim every wait in result.waiting_on {
    paper.deadline_of(wait.party) is some(deadline)
      and wait.due == deadline.due
      and wait.unanswered_reminders == deadline.unanswered.size
      and wait.urgency == deadline.urgency(paper.rules, today)
  }

  claim every wait in result.waiting_on {
    if wait.party is :referee(name) {
      wait.to_read_again == paper.to_read_again(name)
    } else {
      wait.to_read_again.is_empty()
    }
  }

  // The editor is told of everyone who's escalated.
  claim every party: Party {
    if paper.deadline_of(party) is some(deadline)
        and deadline.urgency(paper.rules, today) is :escalated {
      result.editor_tasks.has(:escalate(party))
    }
  }

  // And of everyone who needs a reminder, without which nobody would be escalated.
  claim every party: Party {
    if paper.deadline_of(party) is some(deadline)
        and deadline.urgency(paper.rules, today) is :needs_reminder {
      result.editor_tasks.has(:remind(party))
    }
  }

  waiting_on = waits(paper, today)
  Standing {
    title: paper.title,
    version: paper.version_count(),
    phase: phase(paper),
    waiting_on,
    editor_tasks: waiting_on.filter_map(chasing_task) + review_tasks(paper, waiting_on),
    reports_from: paper.current().reports.keys(),
    sections: sections(paper),
    objections: paper.unresolved_objections(),
    decisions: Decision.all.map(decision => decision_standing(paper, decision)),
    late_reports: paper.late_reports,
  }
}

fn phase(paper: Paper) -> Phase {
  match paper.stage {
    :under_review => :under_review
    :revising(_) => :revising
    :accepted => :accepted
    :rejected => :rejected
    :withdrawn => :withdrawn
  }
}

fn waits(paper: Paper, today: Date) -> List<Wait> {
  parties = [Party.authors] + paper.referees.keys().map(name => Party.referee(name))
  parties.filter_map(party => wait_on(paper, party, today))
}

fn wait_on(paper: Paper, party: Party, today: Date) -> Wait? {
  deadline = try paper.deadline_of(party)
  Wait {
    party,
    owes: debt(paper, party),
    due: deadline.due,
    unanswered_reminders: deadline.unanswered.size,
    urgency: deadline.urgency(paper.rules, today),
    to_read_again: if party is :referee(name) { paper.to_read_again(name) } else { [] },
  }
}

fn debt(paper: Paper, party: Party) -> Debt {
  :referee(name) = party else return :revision
  if paper.referees.get(name) is some(:invited(_)) { return :answer }
  can_renew = not paper.has_report(name, paper.version_count())
    and paper.versions.any(version => version.reports.has(name))
  if can_renew { :report_or_renewal } else { :report }
}

fn chasing_task(wait: Wait) -> Task? {
  match wait.urgency {
    :on_time | :late => none
    :needs_reminder => :remind(wait.party)
    :escalated => :escalate(wait.party)
  }
}

fn review_tasks(paper: Paper, waiting_on: [Wait]) -> List<Task> {
  if paper.stage is not :under_review { return [] }
  if paper.blockers(:accept).is_empty() { return [:decide] }
  reports = paper.current().reports
  first_reports_due =
    waiting_on.count(wait => wait.party is :referee(name) and not reports.has(name))
  engaged = reports.size + first_reports_due
  if engaged < paper.rules.reports_to_accept {
    return [:invite_referees(paper.rules.reports_to_accept - engaged)]
  }

  if not waiting_on.is_empty() { return [] }
  if paper.unchecked_sections().is_empty() { [:decide] } else { [:find_checker, :decide] }
}

fn sections(paper: Paper) -> List<SectionStanding> {
  reports = paper.current().reports
  paper.current().sections.map(section => SectionStanding {
    name: section.name,
    kind: section.kind,
    is_required: paper.rules.required_kinds.has(section.kind),
    checked_by: reports.keys().filter(referee => reports[referee].has(section.name)),
    latest_change: paper.changes.latest(section.name),
  })
}

fn decision_standing(paper: Paper, decision: Decision) -> DecisionStanding {
  blockers = paper.blockers(decision)
  DecisionStanding { decision, is_open: blockers.is_empty(), blockers }
}
