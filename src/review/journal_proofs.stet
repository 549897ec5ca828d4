// Facts about whole histories.
part of journal

proof fn valid_prefix(rules: Rules, lines: [[u8]], day: Date, count: Int) {
  require 0 <= count <= lines.size, is_valid(rules, lines, day)

  claim is_valid(rules, lines[..count], day)
}

// Leaving out a paper's later events refuses none of its earlier ones, and changes nothing if it
// has no later ones.
proof fn earlier_day(rules: Rules, lines: [[u8]], day: Date) {
  require is_valid(rules, lines, last_day)

  claim is_valid(rules, lines, day)
  claim every id: Name {
    whole = paper_from(rules, lines, last_day, id)
    (whole is some(paper) and paper.latest_date > day)
      or identical(paper_from(rules, lines, day, id), whole)
  }

  if lines.size > 0 { earlier_day(rules, lines[..lines.size - 1], day) }
}
