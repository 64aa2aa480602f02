// Writes senses, forms and phrases at any indent, and works out where each
// belongs, by looking back over all the lines above it.
import ./expander
import ./model { Content, Model, Row, Word, form_row, headword_row, phrase_row, sense_row }
import ./mistakes { Mistake, Problem }
import ./reader

type Kind = form | phrase | sense | subsense | top_sense
type Columns = Int where 1 <= it <= 6

data Choice { kind: Kind, columns: Columns, content: Content }

fn place_form(rows: [Row], choice: Choice) -> Row {
  limits =
    rows.filter(row => row.is_form() or row.is_phrase() or (row.entry == 0 and row.number == [1]))
  if limits.reversed().min_by(row => row.indent.size) is some(limit)
      and choice.columns > limit.indent.size {
    fail if limit.is_phrase() { Mistake.form_beneath_phrase } else { Mistake.nested_form }
  }

  form_row(rows, 0, :barred_suffix, choice.content)
}

fn place_phrase(rows: [Row], choice: Choice) -> Row {
  at = rows.find_last_where(row => row.indent.size < choice.columns) else panic("no headword")
  owner = rows[at]
  if owner.is_in_phrase() { fail Mistake.nested_phrase }
  for row in rows[at + 1..] {
    is_subsense = row.entry == owner.entry and row.number.starts_with(owner.number)
    if not (owner.number.is_empty() or is_subsense or row.is_in_phrase()) {
      fail Mistake.parted_phrase(at + 1)
    }
  }

  phrase_row(rows, at, :particle, choice.content)
}

fn place_sense(rows: [Row], choice: Choice) -> Row {
  var above = rows.size - 1
  if choice.columns <= rows[rows[above].entry].indent.size {
    while rows[above].is_in_phrase() { above -= 1 }
  }

  entry = rows[above].entry
  if choice.columns <= rows[entry].indent.size { fail Mistake.sense_outside_form }
  if choice.kind is :top_sense { above = entry }
  if choice.kind is :sense and above != entry {
    above = rows[above].above else panic("it's a sense")
  }

  sense_row(rows, above, choice.content)
}

// A line that's a mistake has to be reported as that, and is then left out.
fn ragged(word: Word, content: Content, choices: [Choice]) -> Model {
  var model = Model { rows: [headword_row(0, word, content)] }, skeleton = "a: x\n"
  for choice in choices {
    indent = " ".repeat(choice.columns)
    line = model.rows.size + 1
    row = match choice.kind {
      :form => place_form(model.rows, choice)
      :phrase => place_phrase(model.rows, choice)
      :sense | :subsense | :top_sense => place_sense(model.rows, choice)
    } catch mistake {
      expect reader.read(skeleton + bare_line(choice, "1")).problems == [Problem { line, mistake }]
      continue
    }

    skeleton += bare_line(choice, row.dotted())
    model.rows.push(Row { ..row, indent })
  }

  model
}

fn bare_line(choice: Choice, number: Str) -> Text {
  mark = match choice.kind {
    :form => "+"
    :phrase => "*"
    :sense | :subsense | :top_sense => number
  }

  "{" ".repeat(choice.columns)}{mark} b: x\n"
}

test "at any indent, a line goes where the rules put it, or is reported" (
  word: Word,
  content: Content,
  choices: List<Choice>,
) {
  model = ragged(word, content, choices)
  expect expander.expand(model.input()) == model.output()
}

test "adding a phrase changes no line outside it" (
  word: Word,
  content: Content,
  choices: List<Choice>,
  pick: u8,
) {
  model = ragged(word, content, choices)
  phrases = model.rows.filter(row => row.is_phrase())
  if phrases.is_empty() { return }

  added = phrases[Int(pick) % phrases.size].entry
  var fewer = ""
  for at, row in model.rows {
    fewer += if row.entry == added { "#\n" } else { "{model.line(row)}\n" }
  }

  before = reader.read(fewer).entries
  after = reader.read(model.input()).entries.filter(entry => entry.line != added + 1)
  expect before.map(entry => (entry.name, entry.outline, entry.owner))
    == after.map(entry => (entry.name, entry.outline, entry.owner))
}
