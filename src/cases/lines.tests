// Writes the lines of a history for the command's tests. Each is about paper P, unless `about`
// changes that. A text goes between its quotes as it is, so a test can use JSON's escapes. An
// optional field is left out unless it's given.

fn quoted(text: Str) -> Text { "\"{text}\"" }
fn field(name: Str, value: Str) -> Text { ",{quoted(name)}:{value}" }
fn text_field(name: Str, text: Str) -> Text { field(name, quoted(text)) }
fn list_of(values: [Text]) -> Text { "[{values.join(",")}]" }
fn names_of(names: [Str]) -> Text { list_of(names.map(name => quoted(name))) }
fn object_of(fields: Str) -> Text { "\{{fields.trim_prefix(",")}}" }

fn line(date: Str, event: Str, fields: Str = "") -> Text {
  object_of(
    text_field("date", date) + text_field("paper", "P") + text_field("event", event) + fields
  )
}

fn referee_line(date: Str, event: Str, referee: Str, fields: Str = "") -> Text {
  line(date, event, text_field("referee", referee) + fields)
}

// The same lines, about another paper.
pub fn about(paper: Str, lines: [Text]) -> List<Text> {
  lines.map(each => each.replace(text_field("paper", "P"), text_field("paper", paper)))
}

// The same line, with one more field, which is null.
pub fn with_null(name: Str, entry: Str) -> Text { "{entry.trim_suffix("}")}{field(name, "null")}}" }

// ---- What goes inside a line

pub fn section(name: Str, kind: Str, used: [Str] = []) -> Text {
  uses_field = if used.is_empty() { "" } else { field("uses", names_of(used)) }
  object_of(text_field("name", name) + text_field("kind", kind) + uses_field)
}

pub fn proof_of(name: Str, used: [Str] = []) -> Text { section(name, "proof", used) }

pub fn objection(id: Str, severity: Str, text: Str, on: Str? = none) -> Text {
  place = if on is some(name) { text_field("section", name) } else { "" }
  object_of(
    text_field("id", id) + text_field("severity", severity) + text_field("text", text) + place
  )
}

// These two are the kinds of party.
pub const the_authors: Str = `"authors"`
pub fn the_referee(name: Str) -> Text { object_of(text_field("referee", name)) }

// ---- Events

pub fn submit(date: Str, sections: [Text], title: Str = "Gaps", author: Str = "Zoë") -> Text {
  heading = text_field("title", title) + field("authors", names_of([author]))
  line(date, "submit", heading + field("sections", list_of(sections)))
}

pub fn revise(date: Str, sections: [Text]) -> Text {
  line(date, "revise", field("sections", list_of(sections)))
}

// A revision that has `changed`.
pub fn rewrite(date: Str, sections: [Text], changed: [Str]) -> Text {
  line(date, "revise", field("sections", list_of(sections)) + field("changed", names_of(changed)))
}

pub fn invite(date: Str, referee: Str) -> Text { referee_line(date, "invite", referee) }
pub fn agree(date: Str, referee: Str) -> Text { referee_line(date, "agree", referee) }
pub fn decline(date: Str, referee: Str) -> Text { referee_line(date, "decline", referee) }
pub fn release(date: Str, referee: Str) -> Text { referee_line(date, "release", referee) }

pub fn report(
  date: Str,
  referee: Str,
  version: Int,
  checked: [Str] = [],
  objections: [Text] = [],
) -> Text {
  var fields = field("version", "{version}")
  if not checked.is_empty() { fields += field("checked", names_of(checked)) }
  if not objections.is_empty() { fields += field("objections", list_of(objections)) }
  referee_line(date, "report", referee, fields)
}

pub fn renew(date: Str, referee: Str, from: Int, to: Int) -> Text {
  referee_line(
    date,
    "renew",
    referee,
    field("from_version", "{from}") + field("to_version", "{to}"),
  )
}

pub fn resolve(date: Str, referee: Str, id: Str, version: Int) -> Text {
  referee_line(
    date,
    "resolve",
    referee,
    text_field("objection", id) + field("version", "{version}"),
  )
}

pub fn remind(date: Str, party: Str) -> Text { line(date, "remind", field("party", party)) }
pub fn reply(date: Str, party: Str) -> Text { line(date, "reply", field("party", party)) }

pub fn extend(date: Str, party: Str, until: Str) -> Text {
  line(date, "extend", field("party", party) + text_field("until", until))
}

pub fn decide(date: Str, decision: Str, note: Str? = none) -> Text {
  note_field = if note is some(text) { text_field("note", text) } else { "" }
  line(date, "decide", text_field("decision", decision) + note_field)
}

pub fn withdraw(date: Str) -> Text { line(date, "withdraw") }

// ---- What many histories have

pub const one_proof: List<Text> = [proof_of("Lemma")]
pub const two_proofs: List<Text> = [proof_of("Lemma"), proof_of("Main")]

pub const linked_sections: List<Text> = [
  proof_of("Lemma"),
  proof_of("Main", ["Lemma"]),
  proof_of("Aside"),
]

pub const lemma_gap = objection("gap", "major", "Not uniform.", on: "Lemma")

pub const request = "Please make the estimate in Lemma 2 uniform."

// Ann objects, and the editor asks for a revision with this note. Without one, its `note` is null.
pub fn noted_history(note: Str?) -> List<Text> {
  gap = objection("gap", "major", "Not uniform.", on: "Main")
  decision = decide("2025-02-10", "revise", note)
  [
    submit("2025-01-01", two_proofs),
    invite("2025-01-02", "Ann"),
    report("2025-02-01", "Ann", 1, ["Lemma"], [gap]),
    if note is none { with_null("note", decision) } else { decision },
  ]
}
