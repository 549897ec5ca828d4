// Says when two names are one person's.
import unicode

// Two names have the same key if they differ only in how they were typed: in case, width or
// spacing, in invisible characters, in the style of a dash or an apostrophe, or in how accents are
// encoded.
pub fn person_key(name: Str) -> Text {
  var plain = ""
  for c in unicode.nfkd(name).chars {
    // Turkish pairs İ with i, so a dot on either isn't an accent.
    is_dot_on_i = c == '\u{307}' and (plain.ends_with("i") or plain.ends_with("I"))
    if not is_dot_on_i and not unicode.is_default_ignorable(c) { plain.push_char(plain_form(c)) }
  }

  unicode.name_key(unicode.words(plain).join(" "))
}

fn plain_form(c: Char) -> Char {
  match c {
    'ı' => 'i'  // Both have the capital I.
    '‘' | '’' | 'ʼ' => '\''
    _ if unicode.category(c) is :dash_punctuation => '-'
    else => c
  }
}
