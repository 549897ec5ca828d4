// Words a paper's summary for its authors. The only text that it prints from the history is the
// editor's note, which the paper has already searched for its referees' names.
import ./review/printing { one_line }
import ./review/summary { Point, Status, Summary }

pub fn render(summary: Summary) -> Text {
  // The authors are told their own paper's version, date and outcome.
  spec start = "Version {summary.version}, received {summary.received}\n"

  claim match summary.status {
    :accepted => result.starts_with("{start}The paper was accepted.\n")
    :rejected => result.starts_with("{start}The paper was rejected.\n")
    :withdrawn => result.starts_with("{start}The paper was withdrawn.\n")
    :revision_due(due) =>
      result.starts_with("{start}The editor has asked for a revision, due {due}.\n")
    :with_referees => result.starts_with("{start}The paper is out for review.\n")
    :with_editor => result.starts_with("{start}The paper is with the editor.\n")
  }

  // A note comes last, with its own date.
  claim if summary.note is some(note) {
    result.ends_with("Note from the editor, {note.date}: {one_line(note.text)}\n")
  }

  var text =
    "Version {summary.version}, received {summary.received}\n{status_line(summary.status)}\n"
  if not summary.objections.is_empty() { text += "Objections at the latest decision:\n" }
  for point in summary.objections { text += "  {point_line(point)}\n" }
  if summary.note is some(note) {
    text += "Note from the editor, {note.date}: {one_line(note.text)}\n"
  }

  text
}

fn status_line(status: Status) -> Text {
  match status {
    :with_editor => "The paper is with the editor."
    :with_referees => "The paper is out for review."
    :revision_due(date) => "The editor has asked for a revision, due {date}."
    :accepted => "The paper was accepted."
    :rejected => "The paper was rejected."
    :withdrawn => "The paper was withdrawn."
  }
}

fn point_line(point: Point) -> Text {
  place = if point.section is some(number) { "section {number}" } else { "the whole" }
  "{point.severity.name}, on {place} of version {point.version}"
}
