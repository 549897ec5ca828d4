// What the authors see of a paper. Its only text is the editor's note, which the paper has checked
// for names. Keep other text out: a referee can put their name in an objection or its id, and a
// title or a section's name can have it by chance.

pub module

import time { Date }
import ./events { Event, Name, Section, Severity }
import ./paper { Note, Paper, Raised }

pub data Summary {
  version: Int,
  received: Date,
  status: Status,
  objections: List<Point>,  // Those that were unresolved at the editor's latest decision.
  note: Note? = none,       // That decision's. Print its text by `printing.one_line`.
}

pub type Status = with_editor | with_referees | revision_due(Date) | accepted | rejected | withdrawn

pub data Point {
  version: Int,
  section: Int?,  // Its place among that version's sections, from 1. None means the whole paper.
  severity: Severity,
}

pub fn Summary.of(paper: Paper) -> Summary {
  claim result.version == paper.versions.size
  claim result.received == paper.versions[result.version - 1].received
  claim match result.status {
    :with_editor => paper.stage is :under_review and not is_with_referees(paper)
    :with_referees => paper.stage is :under_review and is_with_referees(paper)
    :revision_due(due) => paper.stage is :revising(deadline) and deadline.due == due
    :accepted => paper.stage is :accepted
    :rejected => paper.stage is :rejected
    :withdrawn => paper.stage is :withdrawn
  }

  // Each objection that was sent is listed once, in the order of the paper.
  claim is_permutation(result.objections, points(paper))
  claim is_in_paper_order(result.objections)

  claim result.note == paper.note

  Summary {
    version: paper.version_count(),
    received: paper.current().received,
    status: status(paper),
    objections: in_paper_order(points(paper)),
    note: paper.note,
  }
}

fn status(paper: Paper) -> Status {
  match paper.stage {
    :under_review => if is_with_referees(paper) { :with_referees } else { :with_editor }
    :revising(deadline) => :revision_due(deadline.due)
    :accepted => :accepted
    :rejected => :rejected
    :withdrawn => :withdrawn
  }
}

fn is_with_referees(paper: Paper) -> Bool {
  claim result == any _, role in paper.referees { role is :invited(_) | :reviewing(_) }

  paper.referees.any((_, role) => role is :invited(_) | :reviewing(_))
}

// By version, then by section with the whole paper first, and then major before minor.
spec fn is_in_paper_order(listed: [Point]) -> Bool {
  every i in 1..listed.size {
    a = listed[i - 1]
    b = listed[i]
    if a.version != b.version {
      a.version < b.version
    } else if (a.section else 0) != (b.section else 0) {
      (a.section else 0) < (b.section else 0)
    } else {
      a.severity is :major or b.severity is :minor
    }
  }
}

// The order in which they were raised would show which objections came from one referee.
fn in_paper_order(unsorted: [Point]) -> List<Point> {
  unsorted.sorted_by(each => (each.version, each.section else 0, each.severity is :minor))
}

fn points(paper: Paper) -> List<Point> {
  claim result.size == paper.sent_to_authors.size
  claim every i in 0..result.size { result[i] == point(paper, paper.sent_to_authors[i]) }

  paper.sent_to_authors.map(raised => point(paper, raised))
}

fn point(paper: Paper, raised: Raised) -> Point {
  proved require paper.sent_to_authors.has(raised)

  claim result.version == raised.version and result.severity == raised.objection.severity
  claim if raised.objection.section is some(name) {
    result.section is some(place)
      and paper.versions[raised.version - 1].sections.get(place - 1) is some(named)
      and named.name == name
  } else {
    result.section is none
  }

  sections = paper.versions[raised.version - 1].sections
  section = raised.objection.section.map(name => place_of(sections, name))
  Point { version: raised.version, section, severity: raised.objection.severity }
}

fn place_of(sections: [Section], name: Name) -> Int {
  at = sections.find_where(section => section.name == name) else panic("its report was checked")
  at + 1
}

// Two papers with the same note have the same summary whoever their referees are, however many they
// have, and whatever words and ids they gave their objections.
pub proof fn reveals_no_referee(a: Paper, b: Paper) {
  require a.stage == b.stage, a.note == b.note
  require is_with_referees(a) == is_with_referees(b)
  require a.versions.size == b.versions.size,
    every i in 0..a.versions.size {
      a.versions[i].received == b.versions[i].received
        and a.versions[i].sections == b.versions[i].sections
    }

  require a.sent_to_authors.size == b.sent_to_authors.size,
    every i in 0..a.sent_to_authors.size {
      a.sent_to_authors[i].version == b.sent_to_authors[i].version
        and a.sent_to_authors[i].objection.section == b.sent_to_authors[i].objection.section
        and a.sent_to_authors[i].objection.severity == b.sent_to_authors[i].objection.severity
    }

  claim Summary.of(a) == Summary.of(b)

  prove every i in 0..a.sent_to_authors.size {
    point(a, a.sent_to_authors[i]) == point(b, b.sent_to_authors[i])
  }
}

// Nothing calls this. It's here for its claim, which can't call `record` itself.
internal fn proof_that_closing_is_final(paper: Paper, date: Date, event: Event) -> Bool {
  // Once a paper is closed, nothing changes its outcome or its authors' summary.
  claim result

  if not paper.is_closed() { return true }
  var later = copy paper
  later.record(date, event) catch _ {}
  later.stage == paper.stage and Summary.of(later) == Summary.of(paper)
}
