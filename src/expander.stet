// The whole job, from a glossary's bytes to the text that's printed. It uses no ports.
import ./alphabet
import ./layout
import ./mistakes { Problem }
import ./reader

pub data Rejected { problems: List<Problem> }

pub fn expand(input: [u8]) -> Text {
  reading = reader.read(input)
  if not reading.problems.is_empty() { fail Rejected { problems: reading.problems } }

  entries = reading.entries.sorted_by(entry => alphabet.sort_key(entry.name))
  entries.map(entry => layout.entry_text(entry)).join("\n")
}
