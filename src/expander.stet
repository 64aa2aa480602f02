// The whole job, from a glossary's bytes to the text that's printed. It uses no ports.
import ./entries { Entry }
import ./glossary { Glossary }
import ./layout
import ./mistakes { Problem }
import ./reader
import ./reverse_list

const reverse_heading = "\nReverse word list\n-----------------\n"

pub data Rejected { problems: List<Problem> }

pub type Section = entries | reverse

// Returns both sections, unless `only` names one.
pub fn expand(input: [u8], only: Section? = none) -> Text {
  glossary = read_glossary(input)
  entries = glossary.sorted_entries()

  // This waits until every entry has been read, or a mistake in one would break each reference to
  // it.
  reject_any(entries.flat_map(entry => broken_references(glossary, entry)))

  match only {
    some(:entries) => entries_text(glossary, entries)
    some(:reverse) => reverse_text(glossary, entries)
    none => {
      list = reverse_text(glossary, entries)
      entries_text(glossary, entries) + if list.is_empty() { "" } else { reverse_heading + list }
    }
  }
}

fn entries_text(glossary: Glossary, entries: [Entry]) -> Text {
  entries.map(entry => layout.entry_text(glossary, entry)).join("\n")
}

fn reverse_text(glossary: Glossary, entries: [Entry]) -> Text {
  layout.reverse_text(glossary, reverse_list.links(entries))
}

fn read_glossary(input: [u8]) -> Glossary {
  var reading = reader.read(input), glossary = Glossary()
  for entry in take reading.entries {
    line = entry.line
    glossary.add(entry) catch mistake { reading.problems.push(Problem { line, mistake }) }
  }

  reject_any(reading.problems)
  glossary
}

fn broken_references(glossary: Glossary, entry: Entry) -> List<Problem> {
  var problems = List<Problem>()
  for _, sense in entry.outline.senses {
    for reference in sense.references() {
      _ = glossary.resolve(reference) catch mistake {
        problems.push(Problem { line: sense.line, mistake })
      }
    }
  }

  problems
}

fn reject_any(problems: [Problem]) {
  if not problems.is_empty() {
    fail Rejected { problems: problems.sorted_by(problem => problem.line) }
  }
}
