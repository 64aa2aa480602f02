// Ways to run a glossary, which the other tests share.
import ./expander { Section, expand }
import ./mistakes { Mistake }
import ./reader

// Returns each mistake as "LINE: message", and expects the same ones under `--only reverse`.
pub fn problems(input: [u8]) -> List<Text> {
  found = problems_in(input, none)
  expect problems_in(input, :reverse) == found
  found
}

fn problems_in(input: [u8], only: Section?) -> List<Text> {
  _ = expand(input, only) catch rejected {
    return rejected.problems.map(problem => "{problem.line}: {problem.mistake.message()}")
  }

  []
}

// Returns what the reader alone finds, so it leaves out shared spellings and broken references.
pub fn notation_mistakes(input: [u8]) -> List<(Int, Mistake)> {
  reader.read(input).problems.map(problem => (problem.line, problem.mistake))
}

pub fn reverse_of(lines: [Str]) -> List<Text> {
  expand(lines.join("\n"), only: :reverse).lines().map(line => "{line}")
}
