// Compares the whole output with a slow model's, on generated glossaries. The model works on the
// generated values, and calls nothing of the program's.
import ./expander

// There are few of each thing, so that they often meet.
table Word | written: Str | whole: Str | stem: Str {
  bow      | "bow"        | "bow"      | "bow"
  moor     | "moor"       | "moor"     | "moor"
  mooring  | "moor|ing"   | "mooring"  | "moor"
  sail     | "sa|il"      | "sail"     | "sa"
}

type Label = dated | rowing | slang
type Foreign = amarre | proue | voile
type Piece = tilde | with_ending | double_tilde | translation(Foreign) | reference(u8)
data Content { labels: [Label?; 2], pieces: [Piece?; 2] }

// A sense climbs some levels from the place beneath the latest one.
type Step = headword(Word) | derived_form | sense(climb: Climb) | subsense
type Climb = Int where 1 <= it <= 3

// There's a row for each line of the glossary.
data Row {
  entry: Int,   // This is the row that begins the entry.
  above: Int?,  // This is the row that it's directly beneath.
  number: List<Int>,
  written: Text,
  whole: Text,
  stem: Text,
  content: Content,
}

fn rows_of(steps: [(Step, Content)]) -> List<Row> {
  var rows = List<Row>(), main = 0
  for (step, content) in steps {
    at = rows.size
    if step is :headword(word) {
      main = at
      rows.push(Row {
        entry: at,
        above: none,
        number: [],
        written: word.written,
        whole: word.whole,
        stem: word.stem,
        content,
      })
    } else if at > 0 and step is :derived_form {
      stem = rows[main].stem + "in"
      rows.push(Row {
        entry: at,
        above: main,
        number: [],
        written: "  + ~in|g",
        whole: stem + "g",
        stem,
        content,
      })
    } else if at > 0 {
      var above = at - 1
      for _ in 0..(if step is :sense(climb) { climb } else { 0 }) {
        if not rows[above].number.is_empty() {
          above = rows[above].above else panic("it's a sense")
        }
      }

      siblings = rows.count(row => row.above == above and not row.number.is_empty())
      rows.push(Row { ..rows[above], above, number: rows[above].number + [siblings + 1], content })
    }
  }

  rows
}

fn Row.dotted(self) -> Text { @number.map(part => "{part}").join(".") }

fn Row.own_labels(self) -> List<Text> {
  @content.labels.filter_map(label => label.map(it => "{it.name}"))
}

fn Row.pieces(self) -> List<Piece> { @content.pieces.filter_map(piece => piece) }

data Model { rows: List<Row> }

// Homographs are numbered from the last to the first, so that the output has to reorder them.
fn Model.homograph(self, row: Row) -> Int? {
  if @rows.count(other => other.number.is_empty() and other.whole == row.whole) == 1 { return none }
  @rows[row.entry..].count(other => other.number.is_empty() and other.whole == row.whole)
}

fn Model.caret(self, row: Row) -> Text { @homograph(row).map(n => "^{n}") else "" }
fn Model.target(self, pick: u8) -> Row { @rows[Int(pick) % @rows.size] }

fn Model.input(self) -> Text {
  var text = ""
  for row in @rows {
    labels = row.own_labels().map(label => " [{label}]").join("")
    text += if row.number.is_empty() {
      "{row.written}{@caret(row)}{labels}: x"
    } else {
      "  {row.dotted()}{labels} x"
    }

    for piece in row.pieces() {
      text += match piece {
        :tilde => " ~"
        :with_ending => " ~ed"
        :double_tilde => " ~~s"
        :translation(foreign) => " \{{foreign.name}}"
        :reference(pick) => {
          target = @target(pick)
          sense = if target.number.is_empty() { "" } else { " #{target.dotted()}" }
          if target.entry == row.entry and sense != "" {
            " <{sense}>"
          } else {
            " <{target.whole}{@caret(target)}{sense}>"
          }
        }
      }
    }

    text += "\n"
  }

  text
}

fn Model.name(self, row: Row) -> Text {
  var raised = @caret(row).replace("^", "")
  for digit, char in "⁰¹²³⁴⁵⁶⁷⁸⁹".char_list() { raised = raised.replace("{digit}", "{char}") }
  row.whole + raised
}

fn Model.place(self, row: Row) -> Text {
  @name(row) + if row.number.is_empty() { "" } else { " (sense {row.dotted()})" }
}

fn Model.covering(self, row: Row) -> List<Text> {
  var labels: List<Text> = if row.above is some(above) { @covering(@rows[above]) } else { [] }
  for label in row.own_labels() { labels.push_unique(label) }
  labels
}

fn Model.labels(self, row: Row) -> Text {
  if @covering(row).is_empty() { "" } else { " [{@covering(row).join(", ")}]" }
}

fn Model.definition(self, row: Row) -> Text {
  "x"
    + row.pieces()
      .map(piece => match piece {
        :tilde => " {row.whole}"
        :with_ending => " {row.stem}ed"
        :double_tilde => " {row.whole}s"
        :translation(foreign) => " {foreign.name}"
        :reference(pick) => " {@place(@target(pick))}"
      })
      .join("")
}

fn Model.sense(self, row: Row) -> Text {
  indent = "  ".repeat(max(1, row.number.size))
  var lines = List<Text>()
  lines.push(
    if row.number.is_empty() {
      "{@name(row)}{@labels(row)}\n  {@definition(row)}\n"
    } else {
      "{indent}{row.dotted()}{@labels(row)} {@definition(row)}\n"
    }
  )
  for piece in row.pieces() {
    :reference(pick) = piece else continue
    target = @target(pick)
    lines.push_unique("{indent}  → {@place(target)}{@labels(target)}: {@definition(target)}\n")
  }

  lines.join("")
}

fn Model.entry(self, head: Row) -> Text {
  var text = @rows.filter(row => row.entry == head.entry).map(row => @sense(row)).join("")
  if head.above is some(main) { text += "  Derived from: {@name(@rows[main])}\n" }
  forms = @rows.filter(row => row.number.is_empty() and row.above == head.entry)
  if not forms.is_empty() {
    text += "  Derived forms: {forms.map(row => @name(row)).join(", ")}\n"
  }

  text
}

fn Model.output(self) -> Text {
  sorted = @rows.sorted_by(row => (row.whole, @homograph(row) else 0))
  var list = ""
  for foreign in Foreign.all {
    sources = sorted.filter(row => row.pieces().has(:translation(foreign)))
    places = sources.map(row => @place(row) + @labels(row)).join("; ")
    if places != "" { list += "{foreign.name} → {places}\n" }
  }

  sorted.filter(row => row.number.is_empty()).map(row => @entry(row)).join("\n")
    + if list == "" { "" } else { "\nReverse word list\n-----------------\n" + list }
}

test "the output matches a simple model's" (
  word: Word,
  content: Content,
  steps: List<(Step, Content)>,
) {
  first: List<(Step, Content)> = [(:headword(word), content)]
  model = Model { rows: rows_of(first + steps) }
  expect expander.expand(model.input()) == model.output()
}
