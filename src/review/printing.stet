// Makes someone's own words safe to print.

pub module

import printf

// The words can't pass for other lines, or control the terminal.
pub fn one_line(text: Str) -> Text { printf.replace_control_chars(text.words().list().join(" ")) }
