// Reads each kind of line into a new entry, or into one that's under way.
part of reader

// An entry that's being read, and what its tildes stand for.
type Draft { entry: Entry, tilde: TildeText }

// Reads `headword^2 [labels]: definition`, where only the headword is required.
fn read_headword(line: Line, above: [Line]) -> Draft {
  claim if succeeds { begins_headword(result, line) }

  if line.is_indented() { fail Mistake.no_headword_yet }
  refuse_lost_indent(line, above)

  symbols = content_symbols(line, 0)
  (written, rest) = split_spelling(symbols)
  Word { name, tilde } = read_word(written)
  opening = read_opening(line.number, name, tilde.expand(rest))
  if not opening.dropped.is_empty() { fail Mistake.misplaced_drop }
  Draft { entry: Entry(name, opening.sense), tilde }
}

// Reads `+ ~ion [labels]: definition`. A tilde in the form itself stands for the headword, and
// from there on, the form is in scope.
fn Draft.read_derived_form(edit self, line: Line) -> Draft {
  claim if succeeds { begins_form(old self, self, result, line) }
  claim @word() == (old self).word() and identical(@entry.outline, old @entry.outline)

  symbols = content_symbols(line, "+".size)
  (written, rest) = split_spelling(symbols)
  Word { name, tilde } = read_derived_word(@tilde, written)
  opening = read_opening(line.number, name, tilde.expand(rest))
  spec taken = opening
  entry = @entry.derive(name, opening)

  // A headword inherits nothing, so it passes on only the labels of its own line.
  prove if inherits(@entry, []) {
    inherits(entry, without(@entry.outline.senses[[]].labels, taken.dropped))
  }

  form = Draft { entry, tilde }

  // These are the word and the line that scope.stet finds. Saying so keeps the proof quick.
  prove form_of(@tilde, line) returns word and word == form.word()
  prove opening_of(line, 1, form.word()) returns found
    and found == taken
    and form.has_only(taken.sense)
  form
}

// Reads `* ~ home [labels]: definition`, which the sense with this number owns. This draft's word
// stays in scope, for tildes and for a reference such as `<#2>`.
fn Draft.read_phrase(edit self, line: Line, number: [Int]) -> Draft {
  claim if succeeds { begins_phrase(old self, self, number, result, line) }

  symbols = content_symbols(line, "*".size)
  (written, rest) = split_spelling(symbols)
  if written.has(:typed('|')) { fail Mistake.bar_in_phrase }
  Word { name, .. } = read_word(@tilde.expand(written))
  opening = read_opening(line.number, @entry.name, @tilde.expand(rest))
  Draft { entry: @entry.add_phrase(number, name, opening), tilde: @tilde }
}

// Reads the `[labels]: definition` that follows the spelling on an entry's first line.
fn read_opening(line: Int, name: Name, symbols: [Symbol]) -> Opening {
  // scope.stet relies on this: the labels are kept, and `name` is implied in a reference.
  claim if succeeds {
    read_labels(symbols) returns (written, after)
      and result.sense.line == line
      and result.sense.labels == written.own
      and result.dropped == written.dropped
      and result.sense.parts == read_definition(past(after, ':') else after, name)
  }

  (labels, rest) = read_labels(symbols)
  definition = if rest.is_empty() {
    rest
  } else {
    rest.strip_prefix([Symbol.typed(':')]) else fail Mistake.missing_colon
  }

  sense = Sense { line, labels: labels.own, parts: read_definition(definition, name) }
  Opening { sense, dropped: labels.dropped }
}

// Reads `2.1 [labels] definition`. The definition may follow a colon, as a headword's does.
fn Draft.add_sense(edit self, line: Line) {
  claim if succeeds { adds_sense(old self, self, line) }
  claim @word() == (old self).word()

  written = line.first_word()
  number = read_number(written) else fail Mistake.not_a_sense
  expanded = @tilde.expand(content_symbols(line, written.size))
  (labels, rest) = read_labels(expanded)
  if not labels.dropped.is_empty() { fail Mistake.misplaced_drop }
  definition = rest.strip_prefix([Symbol.typed(':')]) else rest

  // In a phrase's sense, `<#2>` could be the phrase's or its word's.
  implied: Name? = if @entry.owner is none { @entry.name } else { none }
  parts = read_definition(definition, implied)
  @entry.outline.add(number, Sense { line: line.number, labels: labels.own, parts })
}
