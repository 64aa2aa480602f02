// Bytes that aren't UTF-8, control characters, and characters that can't be seen.
import ./expander { expand }
import ./helpers { notation_mistakes, problems }
import ./messages
import ./model { Plan }
import ./pages { Page, lines_of }

test "the first line that isn't UTF-8 is reported" (plan: Plan, page: Page, picks: [u8; 2]) {
  var lines = lines_of(plan.model())
  places = picks.map(pick => Int(pick) % lines.size)
  for at in places { lines[at] += "?" }

  input = page.text(lines).bytes.map(byte => if byte == '?' { 0xc3 } else { byte })
  expect problems(input) == ["{page.line_number(min(places[0], places[1]))}: the line isn't UTF-8"]
}

test "a control character is refused in a comment, a blank line or an indent too" {
  expect notation_mistakes("# glossary\raft: back\rbow: front\r") == [(1, :control_character)]
  expect notation_mistakes("aft\n# note\rbow: front\n  1 back") == [(2, :control_character)]
  expect notation_mistakes("aft: back\n\u{c}\n") == [(2, :control_character)]
  expect notation_mistakes("aft\n\r1 back") == [(2, :control_character)]
  expect notation_mistakes("#\tnote\n\t\naft\n\t1 back") == []
}

test "a line or paragraph separator can't hide an entry or join two senses" {
  separator = each("\u{2028}", "\u{2029}")
  expect notation_mistakes("# glossary{separator}aft: back") == [(1, :control_character)]
  expect notation_mistakes("aft\n  1 [old] back{separator}  2 rear") == [(2, :control_character)]
}

test "no other line break can pass for the end of a line" (plan: Plan, page: Page, pick: u8) {
  lines = page.text(lines_of(plan.model())).split('\n').list()
  at = Int(pick) % lines.size

  // With LF, these are all the characters that force a break in Unicode's annex 14.
  break_char = each("\u{b}\u{c}\r\u{85}\u{2028}\u{2029}".char_list())
  input = "{lines[..at + 1].join("\n")}{break_char} {lines[at + 1..].join("\n")}"
  expect problems(input).any(problem => problem.starts_with("{at + 1}: "))
}

test "files that each begin with a byte order mark can be joined" {
  expect expand("\u{feff}aft: back\n\u{feff}# Part 2: knots\n") == "aft\n  back\n"
  expect problems("\u{feff}bow^1: front\n\u{feff}bow^2: knot\naft: <bow>")
    == ["3: {messages.ambiguous("bow")}"]
}

test "a soft hyphen doesn't part a tilde from its ending" {
  expect expand("navigat|e: ~\u{ad}ion") == "navigate\n  navigation\n"
}

// These only say where a line may wrap, or which way text runs.
const invisibles = "\u{feff}\u{ad}\u{200b}\u{2060}"
  + "\u{61c}\u{200e}\u{200f}\u{202a}\u{202b}\u{202c}\u{202d}\u{202e}\u{2066}\u{2067}\u{2068}\u{2069}"

test "invisible characters don't change the output, wherever they are" (
  plan: Plan,
  page: Page,
  places: [u16; 16],
) {
  model = plan.model()
  var chars = page.text(lines_of(model)).char_list()
  for at, char in invisibles.char_list() { chars.insert(Int(places[at]) % (chars.size + 1), char) }
  expect expand(Text.from_chars(chars)) == model.output()
}
