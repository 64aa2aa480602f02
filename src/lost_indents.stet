// Tells a headword from a phrase, a derived form or a sense that has lost its indent.
part of reader

// An unindented line can't begin as an indented one in its place could: with `*`, with `+` or with
// the next sense's number. Any other number begins a headword, as in "12 metre".
fn refuse_lost_indent(line: Line, above: [Line]) {
  if line.is_phrase() { fail Mistake.unindented_phrase }
  if line.is_derived_form()
      or (leading_number(line) is some(number) and could_follow(number, above)) {
    fail Mistake.unindented_sense_or_form
  }
}

// A colon or a label ends the number, as it would end a headword.
fn leading_number(line: Line) -> SenseNumber? {
  (written, _) = unicode.split_prefix_where(line.first_word(), char => char is not ':' | '[')
  read_number(written)
}

// Whether a sense with this number could come next. This goes by the lines above and not by their
// entries, which are missing if they have a mistake.
fn could_follow(number: [Int], above: [Line]) -> Bool {
  previous = above.last() else return false

  // There's no headword if the glossary wrongly begins with indented lines.
  headword = above.find_last_where(line => not line.is_indented())
  beneath = if headword is some(at) { above[at + 1..] } else { above }

  // Only the indent would have said whose sense it is, so it may go on from any of three entries:
  // - the one on the line above, which may be a phrase
  // - the latest headword or derived form, whose senses go on after a phrase
  // - the headword itself, since one of its senses may have been put below its derived forms
  is_next(number, previous.sense_number())
    or is_next(number, last_number_outside_phrases(beneath))
    or (headword is not none
      and is_next(number, last_number_outside_phrases(before_forms(beneath))))
}

fn before_forms(beneath: [Line]) -> [Line] {
  beneath[..beneath.find_where(line => line.is_derived_form()) else beneath.size]
}

// `beneath` begins right after a headword. The result is [] if that headword, or its latest derived
// form, has no sense yet.
fn last_number_outside_phrases(beneath: [Line]) -> SenseNumber {
  var number: SenseNumber = [], phrase: Int? = none
  for at, line in beneath {
    phrase = next_phrase(beneath, at, phrase)
    if phrase is none { number = line.sense_number() }
  }

  number
}
