// Says when two names are one person's, and when a note names someone.
//
// There are two comparisons, and a match by either counts. The one by letters does most of the
// work, and ignores all but letters and digits. The one by spelling keeps punctuation and symbols,
// since a name may have nothing else, and some of them can be read as letters, such as Ⓐ.
import unicode
import ./printing { one_line }

// A name in the form that each comparison uses.
pub type PersonKey { letters: Text, spelling: Text }

pub fn person_key(name: Str) -> PersonKey {
  PersonKey { letters: words_of(name).replace(" ", ""), spelling: spelling_of(name) }
}

pub fn is_same_person(a: PersonKey, b: PersonKey) -> Bool {
  (a.letters == b.letters and not a.letters.is_empty()) or a.spelling == b.spelling
}

// A note in the forms that each comparison searches.
pub type NoteKey {
  words: Text,
  // This is `words` without its spaces. It's only a shortcut, which rules out most names quickly.
  unspaced_words: Text,
  written_spelling: Text,
  printed_spelling: Text,  // Printing replaces some characters, which could complete a name.
}

pub fn note_key(note: Str) -> NoteKey {
  words = words_of(note)
  NoteKey {
    unspaced_words: words.replace(" ", ""),
    words,
    written_spelling: spelling_of(note),
    printed_spelling: spelling_of(one_line(note)),
  }
}

pub fn has_name(note: NoteKey, name: Str) -> Bool {
  has_name_by_letters(note, name) or has_name_by_spelling(note, name)
}

// ---- The comparison by letters

// A text's words, with a space between each two. They have only letters and digits, without case,
// width, or the accents of Latin, Greek and Cyrillic.
fn words_of(text: Str) -> Text {
  // Symbols go before the text is decomposed, which would make ™ into letters.
  var spaced = ""
  for c in text.chars {
    spaced.push_char(if is_separator(c) { ' ' } else { c })
  }

  var words = "", has_ended = false, keeps_marks = false
  for c in unicode.nfkd(spaced).chars {
    if is_separator(c) {
      has_ended = true
      keeps_marks = false
    } else if unicode.is_default_ignorable(c) {
      has_ended = true
    } else if is_mark(c) {
      if keeps_marks { words.push_char(c) }
    } else {
      if has_ended and not words.is_empty() { words += " " }
      words.push_char(plain_i(c))
      has_ended = false

      // In other scripts, a mark may be a vowel, or make another letter.
      keeps_marks = unicode.is_letter(c) and unicode.script(c) is not :latin | :greek | :cyrillic
    }
  }

  unicode.fold_full(words)
}

// Whether this is printed as something other than a letter, a digit or a mark on one.
fn is_separator(c: Char) -> Bool {
  match unicode.category(c) {
    :uppercase_letter | :lowercase_letter | :titlecase_letter | :other_letter => false
    :decimal_number | :letter_number | :other_number => false
    :nonspacing_mark | :spacing_mark | :enclosing_mark => false
    // Unicode counts some apostrophes and loose accents as letters, such as ʼ, ʻ and ˊ.
    :modifier_letter => c is '\u{2b9}'..='\u{2d1}' | '\u{02ee}'
    else => c.is_unsafe_to_print() or not unicode.is_default_ignorable(c)
  }
}

fn is_mark(c: Char) -> Bool {
  unicode.category(c) is :nonspacing_mark | :spacing_mark | :enclosing_mark
}

// Whether the note has a name's letters, perhaps with its last words moved to the front.
fn has_name_by_letters(note: NoteKey, name: Str) -> Bool {
  words = words_of(name)
  if words.is_empty() { return false }

  // One word isn't found in pieces, or "an n-dimensional" would name Ann.
  if words.chars.all(c => is_cased(c) or c.is_digit()) { return has_verbatim(note.words, words) }

  var letters = words.replace(" ", "")
  for word in words.split(' ') {
    if note.unspaced_words.contains(letters) and has_across_spaces(note.words, letters) {
      return true
    }

    letters = "{letters.trim_prefix(word)}{word}"
  }

  false
}

// Whether a key has these letters, with or without spaces between them, other than inside a longer
// word.
fn has_across_spaces(key: Str, letters: Str) -> Bool {
  unicode.char_indices(key).any(((at, _)) => {
    var rest = key[at..]
    for letter in letters.chars {
      rest = rest.trim_prefix(" ")
      if rest.next_char() != letter { return false }
    }

    stands_apart(key, at, key.size - rest.size)
  })
}

// ---- The comparison by spelling

// This is the same for texts that differ only in case, width or spacing, in invisible characters,
// in the style of a dash or an apostrophe, or in how accents are encoded.
fn spelling_of(text: Str) -> Text {
  var plain = ""
  for c in unicode.nfkd(text).chars {
    // Turkish pairs İ with i, so a dot on either isn't an accent.
    is_dot_on_i = c == '\u{307}' and (plain.ends_with("i") or plain.ends_with("I"))
    if not is_dot_on_i and not unicode.is_default_ignorable(c) {
      plain.push_char(plain_punctuation(plain_i(c)))
    }
  }

  unicode.name_key(unicode.words(plain).join(" "))
}

fn plain_punctuation(c: Char) -> Char {
  match c {
    '‘' | '’' | 'ʼ' => '\''
    _ if unicode.category(c) is :dash_punctuation => '-'
    else => c
  }
}

// Whether the note has a name just as it's spelled, in the same order and with the same spaces.
fn has_name_by_spelling(note: NoteKey, name: Str) -> Bool {
  spelling = spelling_of(name)
  has_verbatim(note.written_spelling, spelling) or has_verbatim(note.printed_spelling, spelling)
}

// ---- What both comparisons use

// Turkish ı counts as i, since both have the capital I.
fn plain_i(c: Char) -> Char {
  if c == 'ı' { 'i' } else { c }
}

// Whether a key has exactly this text, spaces and all, other than inside a longer word.
fn has_verbatim(key: Str, wanted: Str) -> Bool {
  key.contains(wanted)
    and unicode.char_indices(key)
      .any(((at, _)) => key[at..].starts_with(wanted) and stands_apart(key, at, at + wanted.size))
}

fn stands_apart(key: Str, start: Int, end: Int) -> Bool {
  not is_inside_word(key, start) and not is_inside_word(key, end)
}

fn is_inside_word(key: Str, at: Int) -> Bool {
  var start = key.slice(0, at) else panic("a name starts and ends between characters")
  var rest = key[start.size..]
  before = start.next_back() else return false
  after = rest.next_char() else return false
  (is_cased(before) and is_cased(after)) or (before.is_digit() and after.is_digit())
}

// A letter of a script that has capitals, or its accent. Other scripts may not space their words.
fn is_cased(c: Char) -> Bool {
  // Unicode gives Georgian capitals, but it's written without them.
  if unicode.script(c) is :georgian { return false }
  unicode.category(c) is :lowercase_letter | :uppercase_letter or c is '\u{300}'..='\u{36f}'
}
