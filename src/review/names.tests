// A person is the same person however their name was typed, and nobody else is taken for them.
//
// The generated tests vary a name in two ways, and each finds what the other can't. A Retyping
// edits the whole text of one real name as a keyboard or a paste would, which may hide an invisible
// character anywhere, or turn ß into SS. A Style says how one letter of a made-up name is typed, so
// those tests know exactly when two texts should match, and when they shouldn't.
import unicode
import ./events { Event, Name, NoteText, Submission }
import ./paper { Paper }
import ./samples { day, decide, invite, paper_after }

// The characters with a Unicode property, apart from those that no name may have.
fn chars_with(property: Str) -> List<Char> {
  ranges = unicode.property_ranges(property) else panic("it's one of Unicode's")
  var chars = List<Char>()
  for range in ranges.chunks(2) {
    for code in range[0]..=range[1] {
      if Char.of(u32(code)) is some(c) and not c.is_unsafe_to_print() { chars.push(c) }
    }
  }

  chars
}

const invisibles = chars_with("Default_Ignorable_Code_Point")
const spaces = chars_with("White_Space")
const dashes = chars_with("Dash_Punctuation")
const apostrophes = "'‘’ʼ".char_list()

// Everything that only ends a word.
const marks = chars_with("Punctuation") + chars_with("Symbol")
const gaps = spaces + invisibles + marks

// These leave out the symbols that can also be read as letters or digits, such as Ⓐ.
const plain_gaps = spaces + marks.filter(c => unicode.nfkd("{c}") == "{c}")

// Whether the second name is refused beside the first, both as an author's and as a referee's.
fn are_alike(first: Str, second: Str) -> Bool {
  submission = Submission { ..samples.submission(), authors: [Name(first)] }
  var authored = Paper(samples.rules(), day(0), submission)
  var refereed = paper_after([invite(Name(first))])
  as_author = is_refused(edit authored, invite(Name(second)))
  expect is_refused(edit refereed, invite(Name(second))) == as_author
  as_author
}

fn is_refused(edit paper: Paper, event: Event) -> Bool {
  paper.record(day(2), event) catch _ { return true }
  false
}

fn names(note: Str, name: Str) -> Bool { has_name(note_key(note), name) }

// ---- Examples

test "neither an author nor a referee gets in under another spelling" {
  expect paper_after([invite("ZOË PARK")]) fails :is_author("ZOË PARK")
  expect paper_after([invite("Ann"), invite("ann")]) fails :respelled("Ann")
}

test "an accent's encoding doesn't make an author someone else" {
  decomposed: Name = "Zoe\u{308} Park"
  expect paper_after([invite(decomposed)]) fails :is_author(_)
}

test "an author's name that was pasted from elsewhere is still theirs" {
  pasted: Name = each("Zoë\u{a0}Park", "Zoë  Park", "Zoë Park\u{200b}")
  expect paper_after([invite(pasted)]) fails :is_author(_)
}

test "a referee doesn't count twice for being typed on another keyboard" {
  (first, second) = each(("O'Neil", "O’Neil"), ("山田 太郎", "山田\u{3000}太郎"), ("Işık", "IŞIK"))
  expect paper_after([invite(Name(first)), invite(Name(second))]) fails :respelled(known)
    and known == first
}

test are_alike {
  "Γιώργος Παπάς", "ΓΙΩΡΓΟΣ ΠΑΠΑΣ" => true
  "Sean OʼNeil", "Sean O´Neil"     => true
  "Kaʻiulani", "Ka'iulani"         => true
  "Ann Okafor", "Ann Okafor™"      => true
  "Wei Li", "Li Wei"               => false
  "Wei Li", "Wei Li (2)"           => false
  "Ann Okafor", "A. Okafor"        => false
  "Dr. Ann Okafor", "Ann Okafor"   => false
  "Søren", "Soren"                 => false
  "علي كريمي", "علی کریمی"         => false
  "राम", "रमा"                     => false
  "कुल", "कल"                       => false
  "カン", "ガン"                   => false
  "ユキ", "ユーキ"                 => false
  "Ann", "Ⓐⓝⓝ"                     => true
  "?-?", "？–？"                   => true
  "?", "!"                         => false
}

test names {
  "Ann", "Ann"                                 => true
  "(ANN) agrees", "Ann"                        => true
  "See the Annals, and ask Ann.", "Ann"        => true
  "See the Annals, and Riemann.", "Ann"        => false
  "See Ann_report.pdf", "Ann"                  => true
  "See Ann2.pdf", "Ann"                        => true
  "Ask Ann\r\n  Okafor.", "Ann Okafor"         => true
  "Ask Okafor.", "Ann Okafor"                  => false
  "Ask Lili Li Li.", "Li Li"                   => true
  "Ask Zoë or Zoëlla.", "Zoe"                  => true
  "Ask Zoëlla.", "Zoe"                         => false
  "Ask Zoëlla.", "Zoë"                         => false
  "Ask ΝΊΚΟΣ's view.", "Νίκος"                 => true
  "R1 agrees.", "R1"                           => true
  "R12 agrees.", "R1"                          => false
  "我同意王伟的意见", "王伟"                   => true
  "Ask A\u{200e}nn.", "Ann"                    => true
  "Ann\u{200e}agrees.", "Ann"                  => true
  "Ask Zo\u{1b}.", "Zo\u{fffd}"                => true
  "Ask \u{1b}.", "\u{fffd}"                    => true
  "Who? Nobody.", "?"                          => true
  "Nobody.", "?"                               => false
  "Ask Ⓐⓝⓝ.", "Ann"                            => true
  "An n-dimensional case", "Ann"               => false
  "Lemma 1.2", "12"                            => false
  "Ask AnnOkafor.", "Ann Okafor"               => true
  "Ask Joann Okafor.", "Ann Okafor"            => false
  "Ann Okafors Bericht", "Ann Okafor"          => false
  "Ann Okafor¹", "Ann Okafor"                  => true
  "Ask Jean--\nPierre Roy.", "Jean-Pierre Roy" => true
  "Smith, J.R.", "J. R. Smith"                 => true
  "Smith, R. J.", "J. R. Smith"                => false
  "van der Berg, Jan", "Jan van der Berg"      => true
  "太郎・山田", "山田 太郎"                    => true
  "太郎・山田", "山田太郎"                     => false
  "रमा से पूछिए", "राम"                          => false
  "र\u{200e}ाम", "रम"                          => true
}

// ---- Every character of a kind

test "a name has something to see" {
  for c in invisibles { expect Name.of("{c}") is none and Name.of("{c} {c}") is none }
}

test "no space, punctuation mark, symbol or invisible character makes another person" {
  for c in gaps { expect are_alike("Sean O'Neil", "Se{c}an O{c}Neil") }
}

test "no accent on a Latin, Greek or Cyrillic letter makes another person" {
  for c in chars_with("Nonspacing_Mark") { expect are_alike("Aαи", "A{c}α{c}и{c}") }
}

test "no space, punctuation mark, symbol or invisible character hides a name in a note" {
  for c in gaps { expect names("d{c}Okafor{c}Ann{c}s", "Ann Okafor") }
}

// ---- One real name, retyped

// What a keyboard, a word processor or a paste can do to a name. Each u16 picks from a list.
type Retyping =
  | hide(place: u16, invisible: u16)
  | space(u16)
  | double_space
  | dash(u16)
  | apostrophe(u16)
  | capitals
  | turkish_capitals
  | lower_case
  | decompose
  | compose
  | full_width

fn swapped(text: Str, among: [Char], pick: u16) -> Text {
  chosen = among[Int(pick) % among.size]
  text.char_list().map(c => "{if among.has(c) { chosen } else { c }}").join("")
}

fn Retyping.of(self, text: Str) -> Text {
  match self {
    :hide(place, invisible) => {
      var chars = text.char_list()
      chars.insert(Int(place) % (chars.size + 1), invisibles[Int(invisible) % invisibles.size])
      chars.map(c => "{c}").join("")
    }
    :space(pick) => swapped(text, spaces, pick)
    :double_space => unicode.words(text).join("  ")
    :dash(pick) => swapped(text, dashes, pick)
    :apostrophe(pick) => swapped(text, apostrophes, pick)
    :capitals => unicode.upper(text)
    :turkish_capitals => unicode.upper(text.replace("i", "İ"))
    :lower_case => unicode.lower(text)
    :decompose => unicode.nfd(text)
    :compose => unicode.nfc(text)
    :full_width => text.replace("O", "Ｏ").replace("e", "ｅ")
  }
}

fn retyped(name: Str, changes: [Retyping]) -> Name {
  var text: Text = name
  for change in changes { text = change.of(text) }
  Name(text)
}

const person = "Zoë-Işık O'Neil Weiß"

test "an author is never invited, however either name was typed" (
  as_author: List<Retyping>,
  as_referee: List<Retyping>,
) {
  submission = Submission { ..samples.submission(), authors: [retyped(person, as_author)] }
  var paper = Paper(samples.rules(), day(0), submission)
  expect paper.record(day(1), invite(retyped(person, as_referee))) fails :is_author(_)
}

test "a referee is never invited as a second person" (
  first: List<Retyping>,
  second: List<Retyping>,
) {
  var paper = paper_after([invite(retyped(person, first))])
  again = invite(retyped(person, second))
  expect paper.record(day(1), again) fails :respelled(_) | :already_asked(_)
}

test "someone with a name that's nearly the same can be invited" (changes: List<Retyping>) {
  others = [
    "Zoey-Işık O'Neil Weiß",
    "Zoë-Işık O'Neill Weiß",
    "Zoë-Işık O'Neil Veiß",
    "Zoë-Işık O'Neil Zeiß",
    "Zoë-Işık Neil Weiß",
    "Zoë-Işık Weiß O'Neil",
    "山田 太郎",
    "山田 次郎",
  ]
  paper = paper_after([invite(person)] + others.map(other => invite(retyped(other, changes))))
  expect paper.referees.size == others.size + 1
}

test "a note never names a referee, however either was typed, and whichever came first" (
  as_referee: List<Retyping>,
  in_note: List<Retyping>,
  is_note_first: Bool,
) {
  invitation = invite(retyped(person, as_referee))
  decision = decide(:revise, NoteText("I share {retyped(person, in_note)}'s doubts."))
  var paper = paper_after([if is_note_first { decision } else { invitation }])
  expect paper.record(
    day(2),
    if is_note_first { invitation } else { decision },
  ) fails :named_in_note(_)
}

// ---- Made-up names, typed a letter at a time

// These tests choose a text's letters first, and then how each is typed. So they know the right
// answer without reading the text.
table Letter | forms: Str              | run: Run {
  a          | "a A á a\u{301} Ǟ Ａ"   | :word
  s          | "s S ș ş Ş S\u{326} ｓ" | :word
  i          | "i I ı İ î"             | :word
  alpha      | "α Α ά Ἄ"               | :word
  ie         | "е Е ё Ё"               | :word
  one        | "1 １"                  | :number
  wang       | "王"                    | :caseless
  ka         | "カ ｶ"                  | :caseless
  nar        | "ნ Ნ"                   | :caseless
}

// What several of them make, side by side.
type Run = word | number | caseless

// Which form a letter has, and what comes before it. Each number picks from a list.
data Style { form: u8, gap_before: u16? }

fn typed(letters: [Letter], styles: [Style]) -> Text {
  var text = ""
  for at, letter in letters {
    style = styles.get(at) else Style { form: 0, gap_before: none }
    if at > 0 and style.gap_before is some(pick) {
      text.push_char(plain_gaps[Int(pick) % plain_gaps.size])
    }

    forms = letter.forms.words().list()
    text += forms[Int(style.form) % forms.size]
  }

  text
}

test "two names are one person's just when they have the same letters and digits, in order" (
  first: Letter,
  rest: List<Letter>,
  other_rest: List<Letter>,
  styles: List<Style>,
  other_styles: List<Style>,
) {
  letters = [first] + rest
  for other in [letters, letters.reversed(), [first] + other_rest] {
    expect are_alike(typed(letters, styles), typed(other, other_styles)) == (other == letters)
  }
}

fn has_gap_before(styles: [Style], at: Int) -> Bool {
  at > 0 and styles.get(at) is some(style) and style.gap_before is not none
}

// Tries each order of the name at each place in the note, as README.md describes.
fn model_names(note: [Letter], note_styles: [Style], name: [Letter], styles: [Style]) -> Bool {
  var starts: List<Int> = [0]
  for at in 1..name.size {
    if has_gap_before(styles, at) { starts.push(at) }
  }

  allows_pieces = starts.size > 1 or name.any(letter => letter.run is :caseless)
  for start in starts {
    for from in 0..=note.size - name.size {
      to = from + name.size
      var is_in_pieces = false
      for at in from + 1..to {
        is_in_pieces = is_in_pieces or has_gap_before(note_styles, at)
      }

      is_inside = [from, to].any(
        at => 0 < at < note.size
          and not has_gap_before(note_styles, at)
          and note[at - 1].run == note[at].run
          and note[at].run is not :caseless
      )
      if note[from..to] == name[start..] + name[..start]
          and not is_inside
          and (allows_pieces or not is_in_pieces) {
        return true
      }
    }
  }

  false
}

// Short names and contexts keep the styles from running out before the name ends.
type Few = List<Letter> where it.size <= 4

test "a note is refused just when it has a referee's letters in an order that counts" (
  first: Letter,
  rest: Few,
  before: Few,
  after: Few,
  styles: [Style; 5],
  note_styles: [Style; 13],
) {
  name = [first] + rest
  invitation = invite(Name(typed(name, styles)))
  var orders: List<List<Letter>> = [name.reversed(), rest]
  for moved in 0..name.size { orders.push(name[moved..] + name[..moved]) }
  for order in orders {
    note = before + order + after
    decision = decide(:revise, NoteText("«{typed(note, note_styles)} »"))
    is_named = model_names(note, note_styles, name, styles)
    var invited = paper_after([invitation]), decided = paper_after([decision])
    expect is_refused(edit invited, decision) == is_named
    expect is_refused(edit decided, invitation) == is_named
  }
}
