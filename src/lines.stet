// One line of a glossary, and what can be told from it without looking at any other.
import unicode
import ./encoding { has_control }
import ./mistakes { Mistake, Problem }
import ./outlines { SenseNumber, read_number }
import ./symbols { Symbol, scan }

const tab_width = 8

// `number` is the one that a message shows, so it counts blank lines and comments too.
pub data Line { number: Int, text: Str }

pub fn Line.is_indented(self) -> Bool {
  not unicode.split_prefix_where(@text, c => c.is_space()).0.is_empty()
}

// The width of the indent, in columns.
pub fn Line.indent(self) -> Int {
  var columns = 0
  for char in @text.chars {
    if not char.is_space() { break }
    columns += if char == '\t' { tab_width - columns % tab_width } else { 1 }
  }

  columns
}

pub fn Line.first_word(self) -> Str {
  unicode.split_prefix_where(unicode.trim(@text), c => not c.is_space()).0
}

fn Line.first_char(self) -> Char? { @text.chars.first_where(char => not char.is_space()) }

pub fn Line.is_derived_form(self) -> Bool { @first_char() == '+' }

pub fn Line.is_phrase(self) -> Bool { @first_char() == '*' }

pub spec fn Line.is_sense(self) -> Bool {
  @is_indented() and not @is_derived_form() and not @is_phrase()
}

// This is [] for any line but a sense's.
pub fn Line.sense_number(self) -> SenseNumber {
  if not @is_indented() or @is_derived_form() { return [] }
  read_number(@first_word()) else []
}

// Scans what follows the indent and the first `skipped` bytes. It refuses what `scan` does, and a
// control character in the indent.
pub fn Line.symbols(self, skipped: Int) -> List<Symbol> {
  (indent, content) = unicode.split_prefix_where(@text, c => c.is_space())
  if has_control(indent) { fail Mistake.control_character }
  scan(content[skipped..])
}

pub fn Line.problem(self, take mistake: Mistake) -> Problem { Problem { line: @number, mistake } }
