// Tells comments from content. A comment is a whole line that begins with `#`. Where a `#` could be
// meant either way, it's refused.
import unicode
import ./encoding { has_control }
import ./lines { Line }
import ./mistakes { Mistake, Problem }
import ./symbols { Symbol }

pub fn content_lines(all: [Str]) -> List<Line> {
  // Just the blank lines and comments are left out, and the others keep their numbers and order.
  claim every line in result {
    1 <= line.number <= all.size
      and line.text == all[line.number - 1]
      and not is_blank_or_comment(line.text)
  }

  claim every at, written in all {
    is_blank_or_comment(written) or any line in result { line.number == at + 1 }
  }

  claim every at in 1..result.size { result[at - 1].number < result[at].number }

  var lines = List<Line>()
  for at, line in all {
    if not is_blank_or_comment(line) { lines.push(Line { number: at + 1, text: line }) }
  }

  lines
}

// Even a comment can't have a control character. An editor may show a lone CR as the end of the
// line, and then the entries after it would be lost unseen.
pub fn comment_problems(all: [Str]) -> List<Problem> {
  var problems = List<Problem>()
  for at, line in all {
    if is_blank_or_comment(line) and has_control(line) {
      problems.push(Problem { line: at + 1, mistake: :control_character })
    }
  }

  problems
}

// Scans a line of content as `Line.symbols` does, and refuses a `#` that may be meant as a comment.
pub fn content_symbols(line: Line, skipped: Int) -> List<Symbol> {
  if has_bare_hash(line.text) { fail Mistake.bare_hash }
  symbols = line.symbols(skipped)
  if has_late_comment(symbols) { fail Mistake.late_comment }
  symbols
}

fn is_blank_or_comment(line: Str) -> Bool {
  content = unicode.trim(line)
  content == "" or (content.starts_with("#") and not has_bare_hash(line))
}

// A line such as `#1 genoa` could be meant as a headword or as a comment. It's read as a faulty
// headword, so that the lines beneath it can't join the entry above.
fn has_bare_hash(line: Str) -> Bool {
  rest = line.strip_prefix("#") else return false
  rest.chars.first() is some(char) and (unicode.is_letter(char) or unicode.is_digit(char))
}

// A `#` that stands alone looks like the start of a comment, unless it's in a reference.
fn has_late_comment(symbols: [Symbol]) -> Bool {
  var is_in_reference = false
  for at, symbol in symbols {
    match symbol {
      :typed('<') => is_in_reference = true
      :typed('>') => is_in_reference = false
      :typed('#') if not is_in_reference and stands_alone(symbols, at) => return true
      else => {}
    }
  }

  false
}

fn stands_alone(symbols: [Symbol], at: Int) -> Bool {
  at > 0 and symbols[at - 1].is_space() and (at == symbols.size - 1 or symbols[at + 1].is_space())
}
