// How full entries look on the page.
import ./entries { Entry }
import ./outlines { dotted }

// Each sense has a line, which is indented by its depth and shows every label that covers it.
pub fn entry_text(entry: Entry) -> Text {
  var text = ""
  for number, sense in entry.outline.senses {
    labels = bracketed(entry.outline.labels(number).keys())
    if number.is_empty() {
      text.add(spaced([entry.name.printed(), labels]) + "\n")
      if not sense.text.is_empty() { text.add("  {sense.text}\n") }
    } else {
      text.add("  ".repeat(number.size) + spaced([dotted(number), labels, sense.text]) + "\n")
    }
  }

  if entry.origin is some(origin) { text.add("  Derived from: {origin.printed()}\n") }
  if not entry.derived.is_empty() {
    text.add("  Derived forms: {entry.derived.map(name => name.printed()).join(", ")}\n")
  }

  text
}

fn bracketed(labels: [Text]) -> Text {
  if labels.is_empty() { "" } else { "[{labels.join(", ")}]" }
}

fn spaced(parts: [Text]) -> Text { parts.filter(part => not part.is_empty()).join(" ") }
