// Which unindented lines are headwords, and which have lost their indents.
import ./expander { expand }
import ./helpers { notation_mistakes, problems }
import ./messages
import ./model { Plan, Row }
import ./pages { Page, lines_of }

test "an unindented * is a slip, unless it's escaped" {
  expect problems("*a: x\nsail: x\n* set sail\n  1 ]")
    == ["1: {messages.unindented_phrase}", "3: {messages.unindented_phrase}"]
  expect expand(`\*a: ~, <*a>`).starts_with("*a\n  *a, *a\n")
  expect problems("\\*a: x\n\\*a: y")[0].ends_with(`as in \*a^1 and \*a^2`)
}

test "an unindented + is a slip" {
  expect problems("row: to ~\n+ rower: one who rows") == ["2: {messages.unindented_sense_or_form}"]
}

test "an unindented derived form is refused, even with no good entry above it" {
  expect notation_mistakes("+ rower: one who rows") == [(1, :unindented_sense_or_form)]
  expect notation_mistakes("row: ]\n+ rower: one who rows")
    == [(1, :stray_mark(']')), (2, :unindented_sense_or_form)]
}

test "a headword can begin with a number, unless it would be the next sense" {
  expect notation_mistakes("aft\n  1 back\n12 metre: a yacht\n\\1 design: a class\n420: a dinghy")
    == []
  expect notation_mistakes("aft\n  1 back\n2 rear: end") == [(3, :unindented_sense_or_form)]
}

test "a colon or a label ends an unindented number, as a space does" {
  line = each(`2: a harbor {port}`, "2.: a harbor", "1.1[old]: a harbor", "2[old] a harbor")
  expect notation_mistakes("port\n  1 a gate\n{line}") == [(3, :unindented_sense_or_form)]
}

test "a number that isn't next, or is escaped or part of a word, is still a headword" {
  line = each("420: a dinghy\n\\1: a pennant", `2\:1 purchase: x`, `2\[: x`, "2^1: x", "2nd: x")
  expect notation_mistakes("port\n  1 a gate\n  + ~er\n{line}") == []
  expect notation_mistakes("1: a pennant") == []
}

test "an unindented number is a slip if it could come next in a phrase, or outside it" {
  glossary = "a\n  1 x\n  2 x\n  3 x\n    * b\n      1 x\n      2 x\n    * c: x"
  number = each("1", "1.1", "2", "2.1", "3", "3.1", "4", "5")
  expect problems("{glossary}\n{number} y: x")
    == if number is "1" | "3.1" | "4" {
      ["9: {messages.unindented_sense_or_form}"].list()
    } else {
      []
    }

  expect problems("{glossary}\n      1 x\n{number} y: x")
    == if number is "1.1" | "2" | "3.1" | "4" {
      ["10: {messages.unindented_sense_or_form}"].list()
    } else {
      []
    }
}

test "a derived form's next sense number is a slip, even after a phrase of the headword" {
  expect problems("a\n  + b\n    1 x\n  * c: x\n2 y: x")
    == ["5: {messages.unindented_sense_or_form}"]
}

test "a phrase that has ended expects no sense, and one with a mistake still does" {
  expect problems("a\n  * b\n    1 x\n    2 x\n  1 x\n3 y: x") == []
  expect problems("a\n  1 x\n  * b: <\n2 y: x")
    == ["3: {messages.unclosed_reference}", "4: {messages.unindented_sense_or_form}"]
}

test "the headword's next sense number is a slip, whatever forms and phrases come between" {
  expect notation_mistakes("port\n  1 a gate\n  + ~er\n2 a harbor: \{port}")
    == [(4, :unindented_sense_or_form)]
  expect notation_mistakes("row\n  1 to ~\n  + ~er\n2 stroke: an engine")
    == [(4, :unindented_sense_or_form)]
  expect notation_mistakes("a: x\n  + b\n    1 x\n1 y: x") == [(4, :unindented_sense_or_form)]

  glossary = "a\n  1 x\n  2 x\n    * b\n      1 x\n  + c\n    1 x\n  + d\n  * e: x"
  expect notation_mistakes("{glossary}\n{each("2.1", "3")} y: x")
    == [(10, :unindented_sense_or_form)]
  expect notation_mistakes("{glossary}\n{each("1.1", "2", "4")} y: x") == []
}

test "a 1 after a headword's forms is a slip, if that headword has no senses" {
  expect problems("row: to pull an oar\n  + ~er\n    1 one who rows\n1 a line: \{rang}\n")
    == ["4: {messages.unindented_sense_or_form}"]
}

test "the line above says which sense is next, even if its entry has a mistake" {
  expect notation_mistakes("aft\n  1 back\nbow: ]\n2 stroke: an engine") == [(3, :stray_mark(']'))]
  expect notation_mistakes("bow\n  1 ]\n2 rower: x")
    == [(2, :stray_mark(']')), (3, :unindented_sense_or_form)]
  expect notation_mistakes("aft\n1 back: x") == [(1, :undefined), (2, :unindented_sense_or_form)]
  expect notation_mistakes("1 design: a class\n420 dinghy: a boat\n421 yawl: a boat") == []
}

test "with no headword above it, an unindented number can only go on from the indented lines" {
  expect notation_mistakes("  + b\n    1 x\n1 y: x") == [(1, :no_headword_yet)]
  expect notation_mistakes("  1 x\n  * b: x\n2 y: x")
    == [(1, :no_headword_yet), (3, :unindented_sense_or_form)]
}

test "the largest sense number is only a mistake, even above an unindented number" {
  expect notation_mistakes(" 9223372036854775807\n4") == [(1, :no_headword_yet), (2, :undefined)]
  expect notation_mistakes("aft\n  9223372036854775807 a\n  * b: c\n4 stroke: an engine")
    == [(2, :out_of_order("9223372036854775807", "1"))]
}

// The numbers that the next sense of a row's entry could have.
fn next_numbers(row: Row) -> List<Text> {
  var numbers = List<Text>(), above = ""
  for count in row.number + [0] {
    numbers.push("{above}{count + 1}")
    above += "{count}."
  }

  numbers
}

fn numbers_after(rows: [Row]) -> List<Text> { next_numbers(rows[rows.size - 1]) }

test "an unindented number is a headword, unless it could be a sense that comes next" (
  plan: Plan,
  page: Page,
) {
  model = plan.model()
  headword = model.rows.find_last_where(row => row.above is none) else panic("there's a headword")
  refused = numbers_after(model.rows)
    + numbers_after(model.rows.filter(row => not row.is_in_phrase()))
    + numbers_after(model.rows.filter(row => row.entry == headword))
  lines = lines_of(model)
  slip = Problem { line: page.line_number(lines.size), mistake: :unindented_sense_or_form }
  for number in Set.of(model.rows.flat_map(row => next_numbers(row))) {
    for rest in [" y: x", "\u{a0}y: x", ": x", ".:x", "[y]: x"] {
      found = read(page.text(lines + [number + rest])).problems
      expect found == if refused.has(number) { [slip].list() } else { [] }
    }
  }
}
