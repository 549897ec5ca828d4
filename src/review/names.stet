// Says when two names are one person's, and when a note names someone.
import unicode
import ./printing { one_line }

// Two names have the same key if they differ only in how they were typed: in case, width or
// spacing, in invisible characters, in the style of a dash or an apostrophe, or in how accents are
// encoded.
pub fn person_key(name: Str) -> Text {
  var plain = ""
  for c in unicode.nfkd(name).chars {
    // Turkish pairs İ with i, so a dot on either isn't an accent.
    is_dot_on_i = c == '\u{307}' and (plain.ends_with("i") or plain.ends_with("I"))
    if not is_dot_on_i and not unicode.is_default_ignorable(c) { plain.push_char(plain_form(c)) }
  }

  unicode.name_key(unicode.words(plain).join(" "))
}

fn plain_form(c: Char) -> Char {
  match c {
    'ı' => 'i'  // Both have the capital I.
    '‘' | '’' | 'ʼ' => '\''
    _ if unicode.category(c) is :dash_punctuation => '-'
    else => c
  }
}

// A note as it's written and as it's printed, keyed like a name. No name's key has a line break.
pub fn note_key(note: Str) -> Text { "{person_key(note)}\n{person_key(one_line(note))}" }

// Whether the note with this key has the whole name, other than inside a longer word.
pub fn has_name(key: Str, name: Str) -> Bool {
  wanted = person_key(name)
  key.contains(wanted)
    and unicode.char_indices(key).any(
      ((at, _)) => key[at..].starts_with(wanted)
        and not is_inside_word(key, at)
        and not is_inside_word(key, at + wanted.size)
    )
}

fn is_inside_word(key: Str, at: Int) -> Bool {
  var start = key.slice(0, at) else panic("a name starts and ends between characters")
  var rest = key[start.size..]
  before = start.next_back() else return false
  after = rest.next_char() else return false
  (is_cased(before) and is_cased(after)) or (before.is_digit() and after.is_digit())
}

// A letter of a script that has capitals, or its accent. Other scripts may not space their words.
fn is_cased(c: Char) -> Bool {
  unicode.category(c) is :lowercase_letter | :uppercase_letter or c is '\u{300}'..='\u{36f}'
}
