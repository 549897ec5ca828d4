// Makes someone's own words safe to print.

pub module

import printf
import unicode

// The words can't pass for other lines, or control the terminal.
pub fn one_line(text: Str) -> Text {
  words = unicode.split_where(text, is_space_or_break).filter(word => not word.is_empty())
  printf.replace_control_chars(words.join(" "))
}

// Other spaces, such as a no-break space, are printed as they are.
fn is_space_or_break(c: Char) -> Bool {
  c is ' ' | '\t'..='\r' | '\u{85}' | '\u{2028}' | '\u{2029}'
}
