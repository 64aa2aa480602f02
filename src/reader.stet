// Reads the lines of a glossary into entries.
import unicode
import ./entries { Entry }
import ./mistakes { Mistake, Problem }
import ./names { Name, split_homograph }
import ./outlines { Outline, Sense, SenseNumber, read_number }
import ./symbols { Symbol, enclosed, plain_text, scan, split_before, term, trim }
import ./tildes { Headword, read_headword }

pub data Reading { entries: List<Entry> = [], problems: List<Problem> = [] }

data Line { number: Int, text: Str }

// An entry that's being read, and the word that its tildes stand for.
type Draft { entry: Entry, headword: Headword }

// Reports only the first mistake in each entry, since those after it often follow from it.
pub fn read(input: [u8]) -> Reading {
  text = input.utf8() else return Reading { problems: encoding_problems(input) }
  lines = content_lines(text)
  var reading = Reading {}, start = 0
  while start < lines.size {
    end = start + 1 + indented_count(lines[start + 1..])
    reading.entries.append(
      read_block(lines[start], lines[start + 1..end], reading.entries.last())
    ) catch problem {
      reading.problems.push(problem)
    }

    start = end
  }

  reading
}

fn encoding_problems(input: [u8]) -> List<Problem> {
  at = input.split('\n').list().find_where(line => line.utf8() is none)
    else panic("text whose lines are all UTF-8 is UTF-8")
  [Problem { line: at + 1, mistake: :not_utf8 }]
}

// Leaves out blank lines and comments.
fn content_lines(text: Str) -> List<Line> {
  var lines = List<Line>()
  for at, line in text.lines() {
    content = unicode.trim(line)
    if content != "" and not content.starts_with("#") {
      lines.push(Line { number: at + 1, text: line })
    }
  }

  lines
}

fn Line.is_indented(self) -> Bool {
  not unicode.split_prefix_where(@text, c => c.is_space()).0.is_empty()
}

fn Line.first_word(self) -> Str {
  unicode.split_prefix_where(unicode.trim(@text), c => not c.is_space()).0
}

fn indented_count(lines: [Line]) -> Int {
  lines.find_where(line => not line.is_indented()) else lines.size
}

// Reads a headword's line and the indented lines beneath it.
fn read_block(first: Line, indented: [Line], previous: read Entry?) -> List<Entry> {
  var draft = on_line(first, () => {
    if first.is_indented() { fail Mistake.no_headword_yet }
    if previous is some(entry) and continues(first, entry) { fail Mistake.unindented_sense }
    read_head(first.number, trim(scan(first.text)))
  })

  for line in indented { on_line(line, () => draft.add_sense(line)) }

  [draft.finish()]
}

fn on_line<T>(line: Line, step: fn() -> T fails Mistake) -> T {
  step() catch mistake { fail Problem { line: line.number, mistake } }
}

// A headword may begin with a number, as "12 metre" does, but not with the next sense's.
fn continues(line: Line, entry: Entry) -> Bool {
  read_number(line.first_word()) is some(number) and entry.outline.expects(number)
}

// Reads `headword^2 [labels]: definition`, where only the headword is required.
fn read_head(line: Int, symbols: [Symbol]) -> Draft {
  (written, rest) = split_before(symbols, ['[', ':'])
  (word, homograph) = split_homograph(written)
  headword = read_headword(word)
  expanded = headword.expand(rest)
  (labels, after_labels) = read_labels(expanded)
  definition = after_labels.strip_prefix([Symbol.typed(':')]) else after_labels
  if definition.size == after_labels.size and not definition.is_empty() {
    fail Mistake.missing_colon
  }

  head = Sense { line, labels, text: read_definition(definition) }
  name = Name { spelling: unicode.nfc(headword.spelling()), homograph }
  Draft { entry: Entry { line, name, outline: Outline(head) }, headword }
}

// Reads `2.1 [labels] definition`.
fn Draft.add_sense(edit self, line: Line) {
  written = line.first_word()
  number = read_number(written) else fail Mistake.not_a_sense
  (_, content) = unicode.split_prefix_where(line.text, c => c.is_space())
  expanded = @headword.expand(scan(content[written.size..]))
  (labels, definition) = read_labels(expanded)
  @entry.outline.add(number, Sense { line: line.number, labels, text: read_definition(definition) })
}

// Reads any number of groups such as `[nautical, dated]`, and returns what follows them.
fn read_labels(symbols: [Symbol]) -> (List<Text>, [Symbol]) {
  var labels = List<Text>(), rest = trim(symbols)
  while enclosed(rest, '[', ']') is some((group, after)) {
    for label in group.split_where(symbol => symbol == :typed(',')) {
      if trim(label).is_empty() { fail Mistake.empty_label }
      labels.push(term(label))
    }

    rest = trim(after)
  }

  (labels, rest)
}

fn read_definition(symbols: [Symbol]) -> Text {
  if symbols.has(:typed('[')) { fail Mistake.misplaced_label }
  plain_text(trim(symbols))
}

// A sense may be only a heading for those beneath it, but one with nothing at all is a slip.
fn Draft.finish(take self) -> Entry {
  for number, sense in @entry.outline.senses {
    if sense.text.is_empty() and not @entry.outline.senses.has(number + [1]) {
      fail Problem { line: sense.line, mistake: :undefined }
    }
  }

  @entry
}
