// What the indents beneath a headword say about where each line belongs. Lines are named here by
// their positions among all that aren't blank or comments.
part of reader

type Role = form | sense | phrase(owner: Int) | phrase_sense

// What's known from the lines so far.
type Nesting {
  start: Int,  // This is the headword's line.
  word_line: Int,  // This is that line, or its latest derived form's.
  latest: Int,  // This is the last line outside any phrase.
  margin: Int? = none,  // This is the leftmost line that a derived form may not be indented past.
  phrase: Int? = none,  // This is the `*` line of the phrase that hasn't ended yet.
  owners: Map<Int, Int> = Map(),  // Each line in a phrase has that phrase's owner.
}

// Refuses a line whose indent would put it under one word, when it's read as another's.
fn Nesting.place(edit self, lines: [Line], at: Int) -> Role {
  proved require is_block(lines, @start, at + 1) and @start < at
  proved require is_nesting(self, lines, @start, at)
  claim if succeeds { is_nesting(self, lines, @start, at + 1) }
  claim if succeeds { has_role(lines, at, result) and is_well_placed(lines, at) }

  line = lines[at]
  @margin = next_margin(lines, at, @margin)
  @phrase = next_phrase(lines, at, @phrase)
  if line.is_phrase() {
    owner = @find_owner(lines, at)
    @owners[at] = owner
    return :phrase(owner)
  }

  if @phrase is some(star) {
    @owners[at] = @owners[star]
    return :phrase_sense
  }

  @latest = at
  if line.is_derived_form() {
    @word_line = at
    return :form
  }

  if lines[@word_line].is_indented() and line.indent() <= lines[@word_line].indent() {
    // `Draft.add_sense` checks this too, but won't see this line. Without a number it isn't a
    // sense at all, so advice on where to move it would mislead.
    if read_number(line.first_word()) is none { fail Mistake.not_a_sense }
    fail Mistake.sense_outside_form
  }

  :sense
}

// Refuses a derived form that's past the margin, and returns the margin for the lines below.
fn next_margin(lines: [Line], at: Int, margin: Int?) -> Int? {
  proved require 0 < at < lines.size and lines[at].is_indented() and is_margin(margin, lines, at)
  claim if succeeds { is_margin(result, lines, at + 1) and is_lined_up(lines, at) }

  line = lines[at]
  if margin is some(left) and line.indent() > lines[left].indent() {
    if not line.is_derived_form() { return margin }
    fail if lines[left].is_phrase() { Mistake.form_beneath_phrase } else { Mistake.nested_form }
  }

  if line.is_derived_form() or line.is_phrase() or line.sense_number() == [1] { at } else { margin }
}

// Returns the `*` line of the phrase that a line is in, given that of the line above.
fn next_phrase(lines: [Line], at: Int, above: Int?) -> Int? {
  claim if above == phrase_at(lines, at - 1) { result == phrase_at(lines, at) }

  line = lines[at]
  if not line.is_indented() or line.is_derived_form() { return none }
  if line.is_phrase() { return at }
  star = try above
  if line.indent() > lines[star].indent() { star } else { none }
}

fn Nesting.find_owner(self, lines: [Line], at: Int) -> Int {
  proved require is_block(lines, @start, at + 1) and is_word_line(@word_line, lines, @start, at)
  proved require are_owners(@owners, lines, @start, at)
  claim if succeeds { owner_at(lines, at) == result and can_own(lines, result, at) }

  // No line between a phrase and its owner is indented less than that phrase. Skipping them keeps a
  // long list of phrases from taking quadratic time.
  indent = lines[at].indent()
  var owner = at - 1
  while lines[owner].is_indented() and lines[owner].indent() >= indent {
    invariant @start <= owner < at
    invariant every i in owner + 1..at { lines[i].indent() >= indent }

    owner = if lines[owner].is_phrase() { @owners[owner] } else { owner - 1 }
  }

  if @owners.has(owner) { fail Mistake.nested_phrase }
  is_still_open =
    @word_line <= owner and lines[@latest].sense_number().starts_with(lines[owner].sense_number())
  if lines[owner].is_indented() and not is_still_open {
    fail Mistake.parted_phrase(lines[owner].number)
  }

  owner
}
