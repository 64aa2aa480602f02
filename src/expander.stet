// The whole job, from a glossary's bytes to the text that's printed. It uses no ports.
import ./glossary { Glossary }
import ./layout
import ./mistakes { Problem }
import ./reader

pub data Rejected { problems: List<Problem> }

pub fn expand(input: [u8]) -> Text {
  read_glossary(input).sorted_entries().map(entry => layout.entry_text(entry)).join("\n")
}

fn read_glossary(input: [u8]) -> Glossary {
  var reading = reader.read(input), glossary = Glossary()
  for entry in take reading.entries {
    line = entry.line
    glossary.add(entry) catch mistake { reading.problems.push(Problem { line, mistake }) }
  }

  reject_any(reading.problems)
  glossary
}

fn reject_any(problems: [Problem]) {
  if not problems.is_empty() {
    fail Rejected { problems: problems.sorted_by(problem => problem.line) }
  }
}
