// Unicode says which characters are white space. Those that can't be printed are tabs and line
// breaks.
test "every line break becomes a space, and only other unsafe characters are replaced" {
  for code in 0..=0xffff {
    c = Char.of(u32(code)) else continue
    expect one_line("{c}a{c}b {c}\r\n{c}c{c}")
      == if c == ' ' or (c.is_space() and c.is_unsafe_to_print()) {
        "a b c"
      } else {
        shown = if c.is_unsafe_to_print() { '\u{fffd}' } else { c }
        "{shown}a{shown}b {shown} {shown}c{shown}"
      }
  }
}
