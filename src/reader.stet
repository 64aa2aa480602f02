// Reads the lines of a glossary into entries.
import unicode
import ./definitions { read_definition }
import ./entries { Entry }
import ./mistakes { Mistake, Problem }
import ./names { Name, split_homograph }
import ./outlines { Outline, Sense, SenseNumber, is_next, read_number }
import ./symbols { Symbol, enclosed, is_control, scan, split_before, term, trim }
import ./tildes { Headword, read_headword }

pub data Reading { entries: List<Entry> = [], problems: List<Problem> = [] }

data Line { number: Int, text: Str }

// An entry that's being read, and the word that its tildes stand for.
type Draft { entry: Entry, headword: Headword }

// Reports only the first mistake in each entry, since those after it often follow from it.
pub fn read(input: [u8]) -> Reading {
  text = input.utf8() else return Reading { problems: encoding_problems(input) }
  lines = content_lines(text)
  var reading = Reading { problems: comment_problems(text) }, start = 0
  while start < lines.size {
    end = start + 1 + indented_count(lines[start + 1..])
    above = lines[..start].last()
    reading.entries.append(read_block(lines[start], lines[start + 1..end], above)) catch problem {
      reading.problems.push(problem)
    }

    start = end
  }

  reading
}

fn encoding_problems(input: [u8]) -> List<Problem> {
  at = input.split('\n').list().find_where(line => line.utf8() is none)
    else panic("text whose lines are all UTF-8 is UTF-8")
  [Problem { line: at + 1, mistake: :not_utf8 }]
}

fn is_blank_or_comment(line: Str) -> Bool {
  content = unicode.trim(line)
  content == "" or content.starts_with("#")
}

// Even a comment can't have a control character. An editor may show a lone CR as the end of the
// line, and then the entries after it would be lost unseen.
fn comment_problems(text: Str) -> List<Problem> {
  var problems = List<Problem>()
  for at, line in text.lines() {
    if is_blank_or_comment(line) and has_control(line) {
      problems.push(Problem { line: at + 1, mistake: :control_character })
    }
  }

  problems
}

fn has_control(text: Str) -> Bool { text.chars.any(char => is_control(char)) }

fn content_lines(text: Str) -> List<Line> {
  var lines = List<Line>()
  for at, line in text.lines() {
    if not is_blank_or_comment(line) { lines.push(Line { number: at + 1, text: line }) }
  }

  lines
}

fn Line.is_indented(self) -> Bool {
  not unicode.split_prefix_where(@text, c => c.is_space()).0.is_empty()
}

fn Line.first_word(self) -> Str {
  unicode.split_prefix_where(unicode.trim(@text), c => not c.is_space()).0
}

fn indented_count(lines: [Line]) -> Int {
  lines.find_where(line => not line.is_indented()) else lines.size
}

fn Line.is_derived_form(self) -> Bool { @first_word().starts_with("+") }

// Returns what follows the indent and the first `skipped` bytes.
fn Line.symbols(self, skipped: Int) -> List<Symbol> {
  (indent, content) = unicode.split_prefix_where(@text, c => c.is_space())
  if has_control(indent) { fail Mistake.control_character }
  scan(content[skipped..])
}

// Reads a headword's line and the indented lines beneath it. Returns its entry, and then one for
// each derived form.
fn read_block(first: Line, indented: [Line], above: read Line?) -> List<Entry> {
  var main = on_line(first, () => read_main(first, above)), forms = List<Draft>()
  for line in indented {
    on_line(line, () => {
      if line.is_derived_form() {
        forms.push(main.read_derived_form(line))
      } else if edit forms.last() is some(form) {
        form.add_sense(line)
      } else {
        main.add_sense(line)
      }
    })
  }

  var entries: List<Entry> = [main.finish()]
  for form in take forms { entries.push(form.finish()) }
  entries
}

fn on_line<T>(line: Line, step: fn() -> T fails Mistake) -> T {
  step() catch mistake { fail Problem { line: line.number, mistake } }
}

// A headword may begin with a number, as "12 metre" does, but not with the next sense's. This goes
// by the line above and not by its entry, which is missing if it has a mistake.
fn lacks_indent(line: Line, above: read Line?) -> Bool {
  if line.is_derived_form() { return true }
  number = read_number(line.first_word()) else return false
  previous = above else return false
  latest: SenseNumber = if previous.is_indented() {
    read_number(previous.first_word()) else []
  } else {
    []
  }

  is_next(number, latest)
}

// Reads `headword^2 [labels]: definition`, where only the headword is required.
fn read_main(line: Line, above: read Line?) -> Draft {
  if line.is_indented() { fail Mistake.no_headword_yet }
  if lacks_indent(line, above) { fail Mistake.unindented_sense }

  symbols = line.symbols(0)
  (written, rest) = split_before(symbols, ['[', ':'])
  (name, headword) = read_name(written)
  Draft { entry: Entry(name, read_head(line.number, name, headword.expand(rest))), headword }
}

// Reads `+ ~ion [labels]: definition`. A tilde in the form itself stands for the main headword, and
// from there on, the form is in scope.
fn Draft.read_derived_form(edit self, line: Line) -> Draft {
  symbols = line.symbols("+".size)
  (written, rest) = split_before(symbols, ['[', ':'])
  (name, headword) = read_name(@headword.expand(written))
  Draft {
    entry: @entry.derive(name, read_head(line.number, name, headword.expand(rest))),
    headword,
  }
}

fn read_name(written: [Symbol]) -> (Name, Headword) {
  (word, homograph) = split_homograph(written)
  headword = read_headword(word)
  (Name { spelling: unicode.nfc(headword.spelling()), homograph }, headword)
}

// Reads the `[labels]: definition` that follows a headword.
fn read_head(line: Int, name: Name, symbols: [Symbol]) -> Sense {
  (labels, rest) = read_labels(symbols)
  definition = if rest.is_empty() {
    rest
  } else {
    rest.strip_prefix([Symbol.typed(':')]) else fail Mistake.missing_colon
  }

  Sense { line, labels, parts: read_definition(definition, name) }
}

// Reads `2.1 [labels] definition`.
fn Draft.add_sense(edit self, line: Line) {
  written = line.first_word()
  number = read_number(written) else fail Mistake.not_a_sense
  expanded = @headword.expand(line.symbols(written.size))
  (labels, definition) = read_labels(expanded)
  parts = read_definition(definition, @entry.name)
  @entry.outline.add(number, Sense { line: line.number, labels, parts })
}

// Reads any number of groups such as `[nautical, dated]`, and returns what follows them.
fn read_labels(symbols: [Symbol]) -> (List<Text>, [Symbol]) {
  var labels = List<Text>(), rest = trim(symbols)
  while enclosed(rest, '[', ']') is some((group, after)) {
    for label in group.split_where(symbol => symbol == :typed(',')) {
      if trim(label).is_empty() { fail Mistake.empty_label }
      labels.push(term(label))
    }

    rest = trim(after)
  }

  (labels, rest)
}

// A sense may be only a heading for those beneath it, but one with nothing at all is a slip. A
// derived form needs no definition, and nor does a headword that only introduces derived forms.
fn Draft.finish(take self) -> Entry {
  has_relatives = @entry.origin is not none or not @entry.derived.is_empty()
  for number, sense in @entry.outline.senses {
    if number.is_empty() and has_relatives { continue }
    if sense.parts.is_empty() and not @entry.outline.senses.has(number + [1]) {
      fail Problem { line: sense.line, mistake: :undefined }
    }
  }

  @entry
}
