import ./helpers { notation_mistakes }

fn only_entry(text: Str) -> Entry {
  reading = read(text)
  expect reading.problems == [] and reading.entries.size == 1
  reading.entries[0]
}

test "an entry has a headword, labels and senses" {
  entry = only_entry("moor|ing [a, b] [usu. ~~s]: a place\n  1. [c]\n\t1.1 a ~ that ~s: yes\n")
  expect entry.name == Name { spelling: "mooring" }
  expect entry.outline.senses[[]]
    == Sense { line: 1, labels: ["a", "b", "usu. moorings"], parts: [:words("a place")] }
  expect entry.outline.senses[[1]] == Sense { line: 2, labels: ["c"], parts: [] }
  expect entry.outline.senses[[1, 1]]
    == Sense { line: 3, labels: [], parts: [:words("a mooring that moors: yes")] }
}

test "comments, blank lines, CR LF and a byte order mark are passed over" {
  entry = only_entry("\u{feff}# top\r\naft\r\n\r\n# note\r\n  # note\r\n  1 back\r\n")
  expect entry.outline.senses[[1]].line == 6
  expect read("") == Reading {}
}

test "any kind of space can indent a line, follow a number or fill a blank line" {
  space = each("\t", "\u{a0}", "\u{3000}")
  entry = only_entry("aft\n{space}\n{space}#note\n{space}1{space}back")
  expect entry.outline.senses[[1]] == Sense { line: 4, labels: [], parts: [:words("back")] }
}

test "a control character is refused in a comment, a blank line or an indent too" {
  expect notation_mistakes("# glossary\raft: back\rbow: front\r") == [(1, :control_character)]
  expect notation_mistakes("aft\n# note\rbow: front\n  1 back") == [(2, :control_character)]
  expect notation_mistakes("aft: back\n\u{c}\n") == [(2, :control_character)]
  expect notation_mistakes("aft\n\r1 back") == [(2, :control_character)]
  expect notation_mistakes("#\tnote\n\t\naft\n\t1 back") == []
}

test "a line or paragraph separator can't hide an entry or join two senses" {
  separator = each("\u{2028}", "\u{2029}")
  expect notation_mistakes("# glossary{separator}aft: back") == [(1, :control_character)]
  expect notation_mistakes("aft\n  1 [old] back{separator}  2 rear") == [(2, :control_character)]
}

test "a tab reaches the next multiple of eight columns, and any other space is one" {
  (indent, columns) = each(("\t", 8), ("       \t", 8), ("\t \t", 16), ("\t\u{3000}\u{a0}", 10))
  spaces = " ".repeat(columns)
  expect notation_mistakes("sail\n{indent}+ ~or\n{spaces} 1 a hand\n{spaces}+ ~ing") == []
  expect notation_mistakes("sail\n{indent}+ ~or\n{spaces}1 a hand") == [(3, :sense_outside_form)]
  expect notation_mistakes("sail\n{indent}+ ~or\n{spaces} + ~ing") == [(3, :nested_form)]
}

test "only its own headword's sense 1 and earlier forms limit a derived form's indent" {
  expect notation_mistakes("sail\n    1 a\n  2 b\n    + ~or\nrow\n      + ~er") == []
  expect notation_mistakes("sail\n  1 a\n    2 b\n    + ~or") == [(4, :nested_form)]
  expect notation_mistakes("sail\n    1 a\n    + ~or\n  + ~er\n    + ~ing") == [(5, :nested_form)]
}

test "a line with no number is reported as that, even where a sense would be misplaced" {
  expect notation_mistakes("sail\n  + ~or\n  a hand") == [(3, :not_a_sense)]
}

test "a space has to part a sense's number from a colon, as from a label" {
  expect notation_mistakes("port\n  1{each(":", "[old]")} a gate") == [(2, :not_a_sense)]
}

test "a bare # is a faulty headword, so the lines beneath it add no mistakes" {
  expect notation_mistakes("#1 genoa\n  2 ]\n  + ~\n    + ~\nbow: ]")
    == [(1, :bare_hash), (5, :stray_mark(']'))]
  expect notation_mistakes("aft\n#note\n  1 back") == [(1, :undefined), (2, :bare_hash)]
  expect notation_mistakes("\u{feff}#\u{200b}note") == [(1, :bare_hash)]
}

test "a headword can begin with a number, unless it would be the next sense" {
  expect notation_mistakes("aft\n  1 back\n12 metre: a yacht\n\\1 design: a class\n420: a dinghy")
    == []
  expect notation_mistakes("aft\n  1 back\n2 rear: end") == [(3, :unindented_sense_or_form)]
}

test "an unindented derived form is refused, even with no good entry above it" {
  expect notation_mistakes("+ rower: one who rows") == [(1, :unindented_sense_or_form)]
  expect notation_mistakes("row: ]\n+ rower: one who rows")
    == [(1, :stray_mark(']')), (2, :unindented_sense_or_form)]
}

test "the line above says which sense is next, even if its entry has a mistake" {
  expect notation_mistakes("aft\n  1 back\nbow: ]\n2 stroke: an engine") == [(3, :stray_mark(']'))]
  expect notation_mistakes("bow\n  1 ]\n2 rower: x")
    == [(2, :stray_mark(']')), (3, :unindented_sense_or_form)]
  expect notation_mistakes("aft\n1 back: x") == [(1, :undefined), (2, :unindented_sense_or_form)]
  expect notation_mistakes("1 design: a class\n420 dinghy: a boat\n421 yawl: a boat") == []
}

test "the headword's next sense number is a slip, whatever forms and phrases come between" {
  expect notation_mistakes("port\n  1 a gate\n  + ~er\n2 a harbor: \{port}")
    == [(4, :unindented_sense_or_form)]
  expect notation_mistakes("row\n  1 to ~\n  + ~er\n2 stroke: an engine")
    == [(4, :unindented_sense_or_form)]
  expect notation_mistakes("a: x\n  + b\n    1 x\n1 y: x") == [(4, :unindented_sense_or_form)]

  glossary = "a\n  1 x\n  2 x\n    * b\n      1 x\n  + c\n    1 x\n  + d\n  * e: x"
  expect notation_mistakes("{glossary}\n{each("2.1", "3")} y: x")
    == [(10, :unindented_sense_or_form)]
  expect notation_mistakes("{glossary}\n{each("1.1", "2", "4")} y: x") == []
}

test "with no headword above it, an unindented number can only go on from the indented lines" {
  expect notation_mistakes("  + b\n    1 x\n1 y: x") == [(1, :no_headword_yet)]
  expect notation_mistakes("  1 x\n  * b: x\n2 y: x")
    == [(1, :no_headword_yet), (3, :unindented_sense_or_form)]
}

test "a colon or a label ends an unindented number, as a space does" {
  line = each(`2: a harbor {port}`, "2.: a harbor", "1.1[old]: a harbor", "2[old] a harbor")
  expect notation_mistakes("port\n  1 a gate\n{line}") == [(3, :unindented_sense_or_form)]
}

test "a number that isn't next, or is escaped or part of a word, is still a headword" {
  line = each("420: a dinghy\n\\1: a pennant", `2\:1 purchase: x`, `2\[: x`, "2^1: x", "2nd: x")
  expect notation_mistakes("port\n  1 a gate\n  + ~er\n{line}") == []
  expect notation_mistakes("1: a pennant") == []
}

test "the largest sense number is only a mistake, even above an unindented number" {
  expect notation_mistakes(" 9223372036854775807\n4") == [(1, :no_headword_yet), (2, :undefined)]
  expect notation_mistakes("aft\n  9223372036854775807 a\n  * b: c\n4 stroke: an engine")
    == [(2, :out_of_order("9223372036854775807", "1"))]
}

test "each mistake is reported with its line" {
  expect notation_mistakes("  1 back") == [(1, :no_headword_yet)]
  expect notation_mistakes("aft\n  back") == [(2, :not_a_sense)]
  expect notation_mistakes("aft\n  1 back [old] rear") == [(2, :misplaced_label)]
  expect notation_mistakes("aft: [old] back") == [(1, :misplaced_label)]
  expect notation_mistakes("aft [old] back") == [(1, :missing_colon)]
  expect notation_mistakes("aft [old: back") == [(1, :unclosed('['))]
  expect notation_mistakes("aft [old,]: back") == [(1, :empty_label)]
  expect notation_mistakes(": back") == [(1, :empty_headword)]
  expect notation_mistakes("~s: back") == [(1, :stray_mark('~'))]
  expect notation_mistakes("aft") == [(1, :undefined)]
  expect notation_mistakes("aft\n  1 [old]\n  2 back") == [(2, :undefined)]
  expect notation_mistakes(concat(["aft: back\nbow: ", [u8(0xff)]])) == [(2, :not_utf8)]
}

test "one mistake doesn't hide those in later entries, or cause others" {
  expect notation_mistakes("aft\n  2 a\n  3 b\nbow: front\nkeel: ]")
    == [(2, :out_of_order("2", "1")), (5, :stray_mark(']'))]
}
