// Which indents beneath a headword are refused. indents.tests compares these rules with a model.
import ./expander { expand }
import ./helpers { notation_mistakes, problems }
import ./messages
import ./model { Model, Plan }
import ./pages { Page, lines_of }

test "a headword's senses can't go on after a derived form" {
  glossary = """
    sail
      1 a sheet of cloth: \{voile}
      + ~or [person]
        1 one of a crew: \{marin}
      {each("2", "1.1", "7")} a trip under ~: \{sortie}
    """
  expect problems(glossary) == ["5: {messages.sense_outside_form}"]
}

test "a headword's phrase can have senses after a derived form, but the headword can't" {
  glossary = "a\n    1 x\n    + b\n  * c\n   1 ~"
  expect expand(glossary).ends_with("c\n  1 a\n  Phrase of: a\n")
  expect problems("{glossary}\n  {each(1, 2)} x") == ["6: {messages.sense_outside_form}"]
}

test "a line with no number is reported as that, even where a sense would be misplaced" {
  expect notation_mistakes("sail\n  + ~or\n  a hand") == [(3, :not_a_sense)]
}

test "a derived form can't be indented beneath another form, or beneath a sense" {
  expect problems("sail: to travel\n  + ~or\n    + ~ly") == ["3: {messages.nested_form}"]
  expect problems(
    "sail\n  1 a sheet of cloth\n  2 [dated] a ship\n\t+ ~er: a ship, as to her speed"
  ) == ["4: {messages.nested_form}"]
}

test "only its own headword's sense 1 and earlier forms limit a derived form's indent" {
  expect notation_mistakes("sail\n    1 a\n  2 b\n    + ~or\nrow\n      + ~er") == []
  expect notation_mistakes("sail\n  1 a\n    2 b\n    + ~or") == [(4, :nested_form)]
  expect notation_mistakes("sail\n    1 a\n    + ~or\n  + ~er\n    + ~ing") == [(5, :nested_form)]
}

test "a derived form can't be indented more than any earlier phrase under its headword" {
  message =
    "a derived form belongs to the headword, so its + can't be indented more than an earlier *"
  expect problems("a\n  * b: x\n   + c") == ["3: {message}"]
  expect problems("a\n    1 x\n  * b: x\n  2 x\n      * c: x\n    + d") == ["6: {message}"]
  expect problems("a\n  * b: x\n  + c\nd\n    + e") == []
}

test "sense 1 limits a derived form's indent, even if a phrase comes before it" {
  expect problems("a\n    * b: x\n  1 x\n    + c") == ["4: {messages.nested_form}"]
}

const nested = "a phrase can't be indented beneath another phrase, or beneath its senses"

test "a phrase can't own a phrase" {
  expect problems("sail\n  * set ~: a\n   * set ~ for: b") == ["3: {nested}"]
}

test "a phrase's sense can't own a phrase" {
  glossary = """
    sail
      1 a sheet of cloth
        * set ~
          1 to leave port
            * set ~ for: to head toward
    """
  expect problems(glossary) == ["5: {nested}"]
}

test "only its subsenses and other phrases may come between a sense and its phrase" {
  expect expand("a\n  1 x\n    1.1 x\n      * b: x\n    1.2 [old] x\n    * c: x")
    .ends_with("c\n  x\n  Phrase of: a (sense 1)\n")

  parted = "this phrase is indented beneath the sense on line 3, "
    + "but another sense or a derived form comes between them"
  expect problems("a\n    1 x\n  1.1 x\n    {each("1.2 x", "2 x", "+ b")}\n    * c: x")
    == ["5: {parted}"]

  // The form's sense has the owner's number, but isn't the owner.
  expect problems("a\n    1 x\n  2 x\n    + b\n      1 x\n      2 x\n    * c: x") == ["7: {parted}"]
}

test "a tab reaches the next multiple of eight columns, and any other space is one" {
  (indent, columns) = each(("\t", 8), ("       \t", 8), ("\t \t", 16), ("\t\u{3000}\u{a0}", 10))
  spaces = " ".repeat(columns)
  expect notation_mistakes("sail\n{indent}+ ~or\n{spaces} 1 a hand\n{spaces}+ ~ing") == []
  expect notation_mistakes("sail\n{indent}+ ~or\n{spaces}1 a hand") == [(3, :sense_outside_form)]
  expect notation_mistakes("sail\n{indent}+ ~or\n{spaces} + ~ing") == [(3, :nested_form)]
}

test "ragged indents and other comments are fine, so long as they don't mislead" {
  glossary = """
    #
    #----
    # Sails
    \\#1 genoa
      1 the largest jib: \{génois}
    sail
        1 a sheet of cloth: \{voile}
     1.1 [dated] a ship
      #2 old sense
          2 a trip under ~
        + ~or [person]
    \t1 one of a crew: \{marin}
         2 a good ~
      + ~ing
       1 the sport of ~: \{voile}
    """
  expect expand(glossary) == """
    #1 genoa
      1 the largest jib: génois

    sail
      1 a sheet of cloth: voile
        1.1 [dated] a ship
      2 a trip under sail
      Derived forms: sailor, sailing

    sailing
      1 the sport of sailing: voile
      Derived from: sail

    sailor [person]
      1 [person] one of a crew: marin
      2 [person] a good sailor
      Derived from: sail

    Reverse word list
    -----------------
    génois → #1 genoa (sense 1)
    marin → sailor (sense 1) [person]
    voile → sail (sense 1); sailing (sense 1)

    """
}

table Indent    | text: Str      | columns: Int {
  one           | " "            | 1
  wide          | "\u{3000}"     | 1
  two           | "  "           | 2
  no_break      | "\u{a0}\u{a0}" | 2
  seven         | "       "      | 7
  eight         | "        "     | 8
  tab           | "\t"           | 8
  seven_and_tab | "       \t"    | 8
  tab_and_one   | "\t "          | 9
  eight_and_tab | "        \t"   | 16
  two_tabs      | "\t\u{2009}\t" | 16
}

// What's wrong with a row's indent, if anything.
fn indent_mistake(model: Model, indents: [Indent], at: Int) -> Str? {
  row = model.rows[at]
  is_in_form = model.rows[row.entry].above is not none
  if is_in_form and row.entry != at and indents[at].columns <= indents[row.entry].columns {
    return messages.sense_outside_form
  }

  if is_in_form and row.entry == at {
    for earlier, other in model.rows[..at] {
      sets_limit = other.above == row.above and (other.number.is_empty() or other.number == [1])
      if sets_limit and indents[at].columns > indents[earlier].columns {
        return messages.nested_form
      }
    }
  }

  none
}

test "an indent that misleads is reported, and no other changes the output" (
  plan: Plan,
  page: Page,
  choices: [Indent; 11],
) {
  // A phrase's indent chooses its owner, so indents.tests tries those.
  model = Plan { ..plan, steps: plan.steps.filter(step => step.0 is not :phrase(_, _)) }.model()
  indents = List.filled_by(model.rows.size, at => choices[at % choices.size])
  var lines = lines_of(model), expected = List<Text>(), is_first = true
  for at, row in model.rows {
    if row.above is none {
      is_first = true
      continue
    }

    lines[at] = indents[at].text + lines[at].trim_start()
    if is_first and indent_mistake(model, indents, at) is some(message) {
      expected.push("{page.line_number(at)}: {message}")
      is_first = false
    }
  }

  expect problems(page.text(lines)) == expected
  if expected.is_empty() { expect expand(page.text(lines)) == model.output() }
}
