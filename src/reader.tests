// The entries and the mistakes that the reader finds, before anything is sorted or printed.
import ./helpers { notation_mistakes }

fn only_entry(text: Str) -> Entry {
  reading = read(text)
  expect reading.problems == [] and reading.entries.size == 1
  reading.entries[0]
}

test "an entry has a headword, labels and senses" {
  entry = only_entry("moor|ing [a, b] [usu. ~~s]: a place\n  1. [c]\n\t1.1 a ~ that ~s: yes\n")
  expect entry.name == Name { spelling: "mooring" }
  expect entry.outline.senses[[]]
    == Sense { line: 1, labels: ["a", "b", "usu. moorings"], parts: [:words("a place")] }
  expect entry.outline.senses[[1]] == Sense { line: 2, labels: ["c"], parts: [] }
  expect entry.outline.senses[[1, 1]]
    == Sense { line: 3, labels: [], parts: [:words("a mooring that moors: yes")] }
}

test "comments, blank lines, CR LF and a byte order mark are passed over" {
  entry = only_entry("\u{feff}# top\r\naft\r\n\r\n# note\r\n  # note\r\n  1 back\r\n")
  expect entry.outline.senses[[1]].line == 6
  expect read("") == Reading {}
}

test "any kind of space can indent a line, follow a number or fill a blank line" {
  space = each("\t", "\u{a0}", "\u{3000}")
  entry = only_entry("aft\n{space}\n{space}#note\n{space}1{space}back")
  expect entry.outline.senses[[1]] == Sense { line: 4, labels: [], parts: [:words("back")] }
}

test "a space has to part a sense's number from a colon, as from a label" {
  expect notation_mistakes("port\n  1{each(":", "[old]")} a gate") == [(2, :not_a_sense)]
}

test "each mistake is reported with its line" {
  expect notation_mistakes("  1 back") == [(1, :no_headword_yet)]
  expect notation_mistakes("aft\n  back") == [(2, :not_a_sense)]
  expect notation_mistakes("aft\n  1 back [old] rear") == [(2, :misplaced_label)]
  expect notation_mistakes("aft: [old] back") == [(1, :misplaced_label)]
  expect notation_mistakes("aft [old] back") == [(1, :missing_colon)]
  expect notation_mistakes("aft [old: back") == [(1, :unclosed('['))]
  expect notation_mistakes("aft [old,]: back") == [(1, :empty_label)]
  expect notation_mistakes(": back") == [(1, :empty_headword)]
  expect notation_mistakes("~s: back") == [(1, :stray_mark('~'))]
  expect notation_mistakes("aft") == [(1, :undefined)]
  expect notation_mistakes("aft\n  1 [old]\n  2 back") == [(2, :undefined)]
  expect notation_mistakes(concat(["aft: back\nbow: ", [u8(0xff)]])) == [(2, :not_utf8)]
}

test "one mistake doesn't hide those in later entries, or cause others" {
  expect notation_mistakes("aft\n  2 a\n  3 b\nbow: front\nkeel: ]")
    == [(2, :out_of_order("2", "1")), (5, :stray_mark(']'))]
}
