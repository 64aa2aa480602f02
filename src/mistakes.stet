// What can be wrong in a glossary, and the words that tell its compiler how to mend it.

pub type Mistake =
  | control_character
  | trailing_backslash
  | too_many_tildes
  | empty_headword
  | misplaced_bar
  | stray_mark(Char)
  | out_of_order(found: Text, expected: Text)

pub fn Mistake.message(self) -> Text {
  match self {
    :control_character => "the line has a control character"
    :trailing_backslash => `nothing follows the \ (write \\ for a backslash)`
    :too_many_tildes => `three tildes in a row (write \~ for a plain tilde)`
    :empty_headword => "a headword is missing"
    :misplaced_bar => "a headword takes one bar, right after its stem and before its ending"
    :stray_mark(mark) => "{mark} doesn't belong here (write \\{mark} for the plain character)"
    :out_of_order(found, expected) => "sense {found} is out of order: expected {expected}"
  }
}
