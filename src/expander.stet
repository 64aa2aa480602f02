// The whole job, from a glossary's bytes to the text that's printed. It uses no ports.
import ./entries { Entry }
import ./glossary { Glossary }
import ./layout
import ./mistakes { Problem }
import ./outlines { Sense }
import ./reader
import ./reverse_list
import ./see_also { WordIndex }

const reverse_heading = "\nReverse word list\n-----------------\n"

pub data Rejected { problems: List<Problem> }

pub type Section = entries | reverse

// Returns both sections, unless `only` names one.
pub fn expand(input: [u8], only: Section? = none) -> Text {
  // Whichever section is asked for, every reference in the glossary has to resolve.
  claim if succeeds {
    read_glossary(input) returns whole and every _, homographs in whole.by_spelling {
      every entry in homographs {
        every _, sense in entry.outline.senses { resolves(whole, sense) }
      }
    }
  }

  glossary = read_glossary(input)
  entries = glossary.sorted_entries()

  // This waits until every entry has been read, or a mistake in one would break each reference to
  // it.
  reject_any(entries.flat_map(entry => broken_references(glossary, entry)))

  match only {
    some(:entries) => entries_text(glossary, entries)
    some(:reverse) => reverse_text(glossary, entries)
    none => {
      list = reverse_text(glossary, entries)
      entries_text(glossary, entries) + if list.is_empty() { "" } else { reverse_heading + list }
    }
  }
}

fn entries_text(glossary: Glossary, entries: [Entry]) -> Text {
  proved require every entry in entries { glossary.has(entry) }

  index = WordIndex(entries)
  entries
    .map(entry => layout.entry_text(glossary, entry, index.phrases_for(entry.name, glossary)))
    .join("\n")
}

fn reverse_text(glossary: Glossary, entries: [Entry]) -> Text {
  layout.reverse_text(glossary, reverse_list.links(entries))
}

fn read_glossary(input: [u8]) -> Glossary {
  // One mistake refuses the whole glossary. Otherwise it has just the entries that were read.
  spec found = reader.read(input)
  claim if succeeds { found.problems.is_empty() }
  claim if succeeds {
    every entry in found.entries { result.has(entry) }
  }

  claim if succeeds {
    every _, homographs in result.by_spelling {
      every entry in homographs {
        any each in found.entries { identical(each, entry) }
      }
    }
  }

  reading = reader.read(input)
  var problems = take reading.problems, glossary = Glossary()
  for at, entry in take reading.entries {
    invariant if problems.is_empty() {
      every done in found.entries[..at] { glossary.has(done) }
    }

    line = entry.line
    glossary.add(entry) catch mistake { problems.push(Problem { line, mistake }) }
  }

  reject_any(problems)
  glossary
}

spec fn resolves(glossary: Glossary, sense: Sense) -> Bool {
  every part in sense.parts {
    if part is :reference(reference) { glossary.resolve(reference) returns _ }
  }
}

fn broken_references(glossary: Glossary, entry: Entry) -> List<Problem> {
  claim result.is_empty() == every _, sense in entry.outline.senses { resolves(glossary, sense) }

  var problems = List<Problem>()
  for _, sense in entry.outline.senses { problems.append(broken_in_sense(glossary, sense)) }
  problems
}

fn broken_in_sense(glossary: Glossary, sense: Sense) -> List<Problem> {
  claim result.is_empty() == resolves(glossary, sense)
  claim every problem in result { problem.line == sense.line }

  var problems = List<Problem>()
  references = sense.references()
  for at, reference in references {
    invariant problems.is_empty()
      == every done in references[..at] { glossary.resolve(done) returns _ }

    _ = glossary.resolve(reference) catch mistake {
      problems.push(Problem { line: sense.line, mistake })
    }
  }

  problems
}

fn reject_any(problems: [Problem]) {
  if not problems.is_empty() {
    fail Rejected { problems: problems.sorted_by(problem => problem.line) }
  }
}
