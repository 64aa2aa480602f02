// Puts mistakes in generated glossaries, and expects each to be reported on its own line, and
// nothing else to be.
import ./expander
import ./helpers { problems }
import ./messages
import ./model { Plan, escape }
import ./pages { Page, lines_of }

// A slip's text is added to the end of a line, or takes the place of an indented one.
table Slip     | is_whole_line: Bool | text: Str     | message: Str {
  backslash    | false               | `\`           | `nothing follows the \ (write \\ for a backslash)`
  control      | false               | "\u{1b}"      | "the line has a control character"
  tildes       | false               | " ~⁓~"        | `three tildes in a row (write \~ for a plain tilde)`
  stray        | false               | " é>"         | `> doesn't belong here (write \> for the plain character)`
  late_label   | false               | " [a]"        | "a label goes right after its headword or sense number"
  open_brace   | false               | ` {a\}`       | messages.unclosed_translation
  open_angle   | false               | ` <a\>`       | messages.unclosed_reference
  empty_braces | false               | ` { }`        | messages.empty_translation
  zero         | false               | " <a^0>"      | messages.bad_homograph
  no_colon     | true                | "  + a [b] c" | "expected a colon between the headword's labels and its definition"
  no_label     | true                | "  + a [b,]"  | messages.empty_label
  no_form      | true                | "  + : a"     | "a headword is missing"
  no_ending    | true                | "  + ~|"      | "a headword takes one bar, right after its stem and before its ending"
  no_number    | true                | "  a"         | "an indented line begins with a sense number, such as 2 or 2.1, or with + or *"
}

test "the first slip under each headword is reported on its line" (
  plan: Plan,
  page: Page,
  slips: [(u8, Slip); 3],
) {
  model = plan.model()
  slip_at = Map.of(slips, ((pick, slip)) => (Int(pick) % model.rows.size, slip))
  var lines = lines_of(model), expected = List<Text>(), is_first = true
  for at, row in model.rows {
    if row.above is none { is_first = true }
    slip = slip_at.get(at) else continue
    if slip.is_whole_line and row.above is none { continue }

    lines[at] = if slip.is_whole_line { slip.text } else { lines[at] + slip.text }
    if is_first { expected.push("{page.line_number(at)}: {slip.message}") }
    is_first = false
  }

  expect problems(page.text(lines)) == expected
}

test "a lost indent, a wrong number or a lost definition is reported on its line" (
  plan: Plan,
  page: Page,
  pick: u8,
) {
  model = plan.model()
  at = Int(pick) % model.rows.size
  row = model.rows[at]
  lines = lines_of(model)
  number = page.line_number(at)
  if row.above is not none {
    message = if row.is_phrase() {
      messages.unindented_phrase
    } else {
      messages.unindented_sense_or_form
    }

    expect problems(page.text(replaced(lines, at, lines[at].trim_start())))
      == ["{number}: {message}"]
  }

  if row.number.is_empty() { return }

  // This skips a level, since the sense that it would be beneath is gone.
  skipping = "{row.dotted()}.1"
  found = problems(page.text(replaced(lines, at, "{row.indent}{skipping} x")))
  expect found.size == 1
  expect found[0].starts_with("{number}: sense {skipping} is out of order")

  if not model.rows.any(other => other.above == at) {
    rest = each("[a]", "[a]:", ": ")
    expect problems(page.text(replaced(lines, at, "{row.indent}{row.dotted()} {rest}")))
      == ["{number}: there's no definition here, and no sense beneath it"]
  }
}

fn replaced(lines: [Text], at: Int, line: Str) -> List<Text> {
  var changed = copy lines
  changed[at] = line
  changed
}

// A comma is only a mark in a label.
fn typed(spelling: Str) -> Text { escape(spelling).replace(`\,`, ",") }

type Broken = no_entry | no_homograph | no_sense | ambiguous

test "each broken reference is reported on its line" (
  plan: Plan,
  page: Page,
  breaks: [(u8, Broken); 3],
) {
  model = plan.model()
  var lines = lines_of(model) + ["twin^1: x", "twin^2: x"], expected = List<Text>()
  for at, row in model.rows {
    for (pick, broken) in breaks {
      if Int(pick) % model.rows.size != at { continue }

      word = typed(model.rows[row.word].spelling()) + model.caret(model.rows[row.word])
      named = if row.is_in_phrase() and not row.is_phrase() { word } else { "" }
      (reference, message): (Text, Text) = match broken {
        :no_entry => ("<Twin^1>", messages.unknown_entry("Twin^1"))
        :no_homograph => ("<twin^3>", messages.unknown_entry("twin^3"))
        :no_sense => ("<{named}#999>", messages.unknown_sense(word, "999"))
        :ambiguous => ("<twin>", messages.ambiguous("twin"))
      }

      lines[at] += reference
      expected.push("{page.line_number(at)}: {message}")
    }
  }

  expect problems(page.text(lines)) == expected
}

test "a name that's used twice is reported with both of its lines" (
  plan: Plan,
  page: Page,
  pick: u8,
) {
  model = plan.model()
  row = model.rows[Int(pick) % model.rows.size]
  word = row.spelling()
  lines = lines_of(model) + ["{escape(row.title)}{model.caret(row)}: x"]
  message = messages.same_name(word, page.line_number(row.entry), typed(word))
  expect problems(page.text(lines)) == ["{page.line_number(lines.size - 1)}: {message}"]
}

test "a message escapes the marks in a name that it tells you to write" {
  expect problems(`C\#^1: a` + "\n" + `C\#^2: <C\#>`)
    == [`2: the reference could mean C\#^1 or C\#^2`]
  expect problems(`3\:1 tackle: a` + "\n" + `3\:1 tackle: b`)[0]
    .ends_with(`as in 3\:1 tackle^1 and 3\:1 tackle^2`)
}

const name_chars = "aя1.,+*#:[]\{}<>|^~⁓\\² \u{a0}"

test "the names that messages suggest mend the mistakes" (first: u8, others: [u8?; 4]) {
  choices = name_chars.char_list()
  picks = [first].list() + others.filter_map(pick => pick)
  chars = picks.map(pick => choices[Int(pick) % choices.size])
  word = Text.from_chars(chars)
  escaped = chars.map(char => "\\{char}").join("")

  advice = problems("{escaped}: x\n{escaped}: y")[0]
  headwords = names_in(advice, "as in ", " and ")
  entries = "{headwords[0]}: x\n{headwords[1]}: y\n"
  references = names_in(problems("{entries}z: <{escaped}>")[0], "could mean ", " or ")
  expect expander.expand("{entries}z: <{references[0]}> <{references[1]}>")
    .contains("    → {word}¹: x\n    → {word}²: y\n")
}

fn names_in(message: Str, lead: Str, separator: Str) -> List<Text> {
  names = message.cut_text(lead).1 else panic("the message suggests no names")
  names.split_text(separator).map(name => "{name}")
}
