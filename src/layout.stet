// How full entries and the reverse list look on the page. Every reference in the glossary has to
// resolve.
import ./definitions { Reference }
import ./entries { Entry }
import ./glossary { Glossary }
import ./names { Name }
import ./outlines { Sense, dotted }
import ./reverse_list { Link }

// Each sense has a line, which is indented by its depth and shows every label that covers it.
pub fn entry_text(glossary: Glossary, entry: Entry, see_also: [Name]) -> Text {
  var text = ""
  for number, sense in entry.outline.senses {
    labels = label_text(entry, number)
    definition = definition_text(glossary, sense)
    indent = "  ".repeat(max(number.size, 1))
    if number.is_empty() {
      text.add(spaced([entry.name.printed(), labels]) + "\n")
      if not definition.is_empty() { text.add("{indent}{definition}\n") }
    } else {
      text.add("{indent}{spaced([dotted(number), labels, definition])}\n")
    }

    for quote in quotes(glossary, sense) { text.add("{indent}  → {quote}\n") }
    if not number.is_empty() { add_phrases(edit text, entry, number) }
  }

  add_phrases(edit text, entry, [])
  if entry.owner is some(owner) {
    text.add("  Phrase of: {place_text(owner.name, owner.number)}\n")
  }

  if entry.origin is some(origin) { text.add("  Derived from: {origin.printed()}\n") }
  if not entry.derived.is_empty() {
    text.add("  Derived forms: {entry.derived.map(name => name.printed()).join(", ")}\n")
  }

  if not see_also.is_empty() { text.add("  See also: {phrase_list(see_also)}\n") }
  text
}

fn add_phrases(edit text: Text, entry: Entry, number: [Int]) {
  names = entry.phrases_of(number)
  if not names.is_empty() {
    text.add("{"  ".repeat(number.size + 1)}Phrases: {phrase_list(names)}\n")
  }
}

fn phrase_list(names: [Name]) -> Text { names.map(name => name.printed()).join("; ") }

// Each translation has a line, which lists its senses and the labels that cover them.
pub fn reverse_text(glossary: Glossary, links: [Link]) -> Text {
  var text = ""
  for group in links.chunks_by(link => link.translation) {
    places = group.map(link => {
      entry = glossary.named(link.source.name) else panic("links are made from the entries")
      labeled_place(entry, link.source.number)
    })

    text.add("{group[0].translation} → {places.join("; ")}\n")
  }

  text
}

fn definition_text(glossary: Glossary, sense: Sense) -> Text {
  var text = ""
  for part in sense.parts {
    match part {
      :words(words) | :translation(words) => text.add(words)
      :reference(reference) =>
        text.add(place_text(target(glossary, reference).name, reference.number))
    }
  }

  text
}

// Quotes each sense that this one refers to. A quote's own references are named but not quoted, so
// senses can refer to each other.
fn quotes(glossary: Glossary, sense: Sense) -> Set<Text> {
  var quoted = Set<Text>()
  for reference in sense.references() {
    entry = target(glossary, reference)
    definition = definition_text(glossary, entry.outline.senses[reference.number])
    if not definition.is_empty() {
      quoted.add("{labeled_place(entry, reference.number)}: {definition}")
    }
  }

  quoted
}

fn target(glossary: Glossary, reference: Reference) -> read Entry {
  glossary.resolve(reference) catch _ { panic("references are checked before they're printed") }
}

fn labeled_place(entry: Entry, number: [Int]) -> Text {
  spaced([place_text(entry.name, number), label_text(entry, number)])
}

fn place_text(name: Name, number: [Int]) -> Text {
  if number.is_empty() { name.printed() } else { "{name.printed()} (sense {dotted(number)})" }
}

fn label_text(entry: Entry, number: [Int]) -> Text {
  labels = entry.outline.labels(number).keys()
  if labels.is_empty() { "" } else { "[{labels.join(", ")}]" }
}

fn spaced(parts: [Text]) -> Text { parts.filter(part => not part.is_empty()).join(" ") }
