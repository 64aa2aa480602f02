// What the reader's claims say: which word is in scope on each line, and what the line then means.
// None of this is built. It looks back from each line, where the reader carries its state forward.
part of reader

// The nearest line that isn't indented, which may be this one.
spec fn headword_line_at(lines: [Line], at: Int) -> Line fails Mistake {
  if not 0 <= at < lines.size { fail :no_headword_yet }
  lines[..at + 1].last_where(line => not line.is_indented()) else fail :no_headword_yet
}

// The nearest line that's a headword's or a derived form's, which may be this one.
spec fn word_line_at(lines: [Line], at: Int) -> Line fails Mistake {
  if not 0 <= at < lines.size { fail :no_headword_yet }
  lines[..at + 1].last_where(line => not line.is_indented() or line.is_derived_form())
    else fail :no_headword_yet
}

// Where the phrase that this line is in begins. A phrase's senses are those right after it that are
// indented more than its `*`.
spec fn phrase_at(lines: [Line], at: Int) -> Int? {
  opaque

  claim if result is some(found) { 0 <= found <= at < lines.size }

  if not 0 <= at < lines.size { return none }
  star = try lines[..at + 1].find_last_where(line => not line.is_sense())
  if not lines[star].is_indented() or lines[star].is_derived_form() { return none }
  if every i in star + 1..at + 1 { lines[i].indent() > lines[star].indent() } { star } else { none }
}

// Where the nearest line above that's indented less is. A headword always counts.
spec fn owner_at(lines: [Line], at: Int) -> Int? {
  if not 0 <= at < lines.size { return none }
  lines[..at].find_last_where(line => not line.is_indented() or line.indent() < lines[at].indent())
}

spec fn is_well_placed(lines: [Line], at: Int) -> Bool {
  opaque
  is_lined_up(lines, at) and match phrase_at(lines, at) {
    none => is_beneath_its_form(lines, at)
    some(star) => star != at or (owner_at(lines, at) is some(owner) and can_own(lines, owner, at))
  }
}

// A sense goes to a derived form only if it's indented beneath that form.
spec fn is_beneath_its_form(lines: [Line], at: Int) -> Bool {
  opaque
  word_line_at(lines, at) returns word_line
    and if word_line.is_indented() and not lines[at].is_derived_form() {
      lines[at].indent() > word_line.indent()
    }
}

// A derived form isn't indented more than any earlier form, phrase or sense 1 under its headword.
spec fn is_lined_up(lines: [Line], at: Int) -> Bool {
  opaque
  0 <= at < lines.size and every above in 0..at {
    if lines[at].is_derived_form()
        and limits_forms(lines[above])
        and every between in above..at + 1 { lines[between].is_indented() } {
      lines[at].indent() <= lines[above].indent()
    }
  }
}

spec fn limits_forms(line: Line) -> Bool {
  line.is_derived_form()
    or line.is_phrase()
    or (read_number(line.first_word()) is some(number) and number == [1])
}

// An owner isn't in a phrase, and only a headword can own a phrase that's past a later form.
spec fn can_own(lines: [Line], owner: Int, at: Int) -> Bool {
  0 <= owner < at <= lines.size
    and phrase_at(lines, owner) is none
    and (not lines[owner].is_indented() or has_no_form(lines, owner + 1, at))
}

spec fn has_no_form(lines: [Line], start: Int, end: Int) -> Bool {
  0 <= start and end <= lines.size and every at in start..end { not lines[at].is_derived_form() }
}

// A derived form is spelled from the headword, and never from another form. A phrase doesn't
// change what's in scope, and its own lines take the word that's in scope on its owner's.
spec fn word_in_scope(lines: [Line], at: Int) -> Word fails Mistake {
  opaque
  headword = headword_of(headword_line_at(lines, at))
  word_line = word_line_at(lines, at)
  if word_line.is_indented() { form_of(headword.tilde, word_line) } else { headword }
}

spec fn headword_of(line: Line) -> Word fails Mistake {
  read_word(split_before(content_symbols(line, 0), ['[', ':']).0)
}

spec fn form_of(headword: TildeText, line: Line) -> Word fails Mistake {
  read_derived_word(headword, split_before(content_symbols(line, 1), ['[', ':']).0)
}

spec fn phrase_name(tilde: TildeText, line: Line) -> Name fails Mistake {
  read_word(tilde.expand(split_before(content_symbols(line, 1), ['[', ':']).0)).name
}

spec fn owning_word(lines: [Line], star: Int) -> Word fails Mistake {
  word_in_scope(lines, owner_at(lines, star) else fail :no_headword_yet)
}

// The word gives each tilde its meaning, and is implied in a reference like `<#2>`.
spec fn opening_of(line: Line, skipped: Int, word: Word) -> Opening fails Mistake {
  read_opening(
    line.number,
    word.name,
    word.tilde.expand(split_before(content_symbols(line, skipped), ['[', ':']).1),
  )
}

spec fn numbered_sense(line: Line, tilde: TildeText, implied: Name?) -> Sense fails Mistake {
  (labels, rest) = read_labels(tilde.expand(content_symbols(line, line.first_word().size)))
  definition = if rest.first() is some(:typed(':')) { rest[1..] } else { rest }
  Sense { line: line.number, labels: labels.own, parts: read_definition(definition, implied) }
}

// A derived form inherits the labels on its headword's line, less those that it drops. A
// headword inherits none.
spec fn inherited_labels(lines: [Line], at: Int) -> List<Text> fails Mistake {
  opaque
  headword_line = headword_line_at(lines, at)
  word_line = word_line_at(lines, at)
  if not word_line.is_indented() { return [] }
  dropped = opening_of(word_line, 1, form_of(headword_of(headword_line).tilde, word_line)).dropped
  without(opening_of(headword_line, 0, headword_of(headword_line)).sense.labels, dropped)
}

spec fn without(labels: [Text], dropped: [Text]) -> List<Text> {
  labels.filter(label => not dropped.has(label))
}

spec fn inherits(entry: Entry, labels: [Text]) -> Bool {
  every label: Text { entry.outline.inherited.has(label) == labels.has(label) }
}

// A line means that the entry with this name has this sense.
data Meaning { name: Name, number: SenseNumber, sense: Sense }

spec fn meaning(lines: [Line], at: Int) -> Meaning fails Mistake {
  opaque
  if phrase_at(lines, at) is some(star) {
    return phrase_meaning(lines[star], lines[at], star == at, owning_word(lines, star))
  }

  word = word_in_scope(lines, at)
  line = lines[at]
  if not line.is_indented() {
    Meaning { name: word.name, number: [], sense: opening_of(line, 0, word).sense }
  } else if line.is_derived_form() {
    Meaning { name: word.name, number: [], sense: opening_of(line, 1, word).sense }
  } else {
    number = read_number(line.first_word()) else fail :not_a_sense
    Meaning { name: word.name, number, sense: numbered_sense(line, word.tilde, word.name) }
  }
}

// A tilde means the owner's word throughout a phrase, but that word is implied only on its `*`
// line.
spec fn phrase_meaning(star: Line, line: Line, is_first: Bool, word: Word) -> Meaning
    fails Mistake {
  name = phrase_name(word.tilde, star)
  if is_first {
    return Meaning { name, number: [], sense: opening_of(line, 1, word).sense }
  }

  number = read_number(line.first_word()) else fail :not_a_sense
  Meaning { name, number, sense: numbered_sense(line, word.tilde, none) }
}

// The entry has the line's sense under the line's number, and inherits just what the line does.
// What a phrase inherits is in `are_linked`.
spec fn has_line(entry: Entry, lines: [Line], at: Int) -> Bool {
  opaque
  meaning(lines, at) returns meant
    and entry.name == meant.name
    and entry.outline.senses.get(meant.number) == meant.sense
    and if phrase_at(lines, at) is none {
      entry.owner is none and inherited_labels(lines, at) returns labels and inherits(entry, labels)
    }
}

// If the line begins a phrase, that phrase's entry and its owner's are here, and are linked.
spec fn is_linked(entries: [Entry], lines: [Line], at: Int) -> Bool {
  phrase_at(lines, at) != at or any owner in entries {
    any phrase in entries { are_linked(owner, phrase, lines, at) }
  }
}

spec fn are_linked(owner: Entry, phrase: Entry, lines: [Line], star: Int) -> Bool {
  opaque
  has_line(phrase, lines, star)
    and owner_at(lines, star) is some(above)
    and has_line(owner, lines, above)
    and meaning(lines, above) returns meant
    and word_in_scope(lines, above) returns word
    and opening_of(lines[star], 1, word) returns opening
    and owner.owns(meant.number, phrase, opening.dropped)
}

spec fn has_only_its_lines(entry: Entry, lines: [Line]) -> Bool {
  opaque
  (every number, _ in entry.outline.senses { is_written(entry, number, lines) })
    and every number: SenseNumber {
      every phrase in entry.phrases_of(number) {
        is_written_beneath(entry.name, number, phrase, lines)
      }
    }
}

spec fn is_written(entry: Entry, number: [Int], lines: [Line]) -> Bool {
  any at in 0..lines.size {
    has_line(entry, lines, at) and meaning(lines, at) returns meant and meant.number == number
  }
}

spec fn is_written_beneath(name: Name, number: [Int], phrase: Name, lines: [Line]) -> Bool {
  opaque
  any at in 0..lines.size {
    phrase_at(lines, at) == at
      and meaning(lines, at) returns meant
      and meant.name == phrase
      and owner_at(lines, at) is some(above)
      and meaning(lines, above) returns owner
      and owner.name == name
      and owner.number == number
  }
}

// The rest say what reading one line does to the drafts.

// A phrase's draft has its own name, but its owner's tilde.
spec fn Draft.word(self) -> Word { Word { name: @entry.name, tilde: @tilde } }

spec fn Draft.has_only(self, top: Sense) -> Bool {
  @entry.outline.senses.get([]) == top
    and @entry.phrases is none
    and every number, _ in @entry.outline.senses { number.is_empty() }
}

spec fn begins_headword(draft: Draft, line: Line) -> Bool {
  not line.is_indented()
    and headword_of(line) returns word
    and word == draft.word()
    and opening_of(line, 0, word) returns opening
    and draft.has_only(opening.sense)
    and draft.entry.owner is none
    and inherits(draft.entry, [])
}

spec fn begins_form(before: Draft, after: Draft, form: Draft, line: Line) -> Bool {
  identical(after, Draft {
    ..before,
    entry: Entry { ..before.entry, derived: after.entry.derived },
  })
    and form_of(before.tilde, line) returns word
    and word == form.word()
    and opening_of(line, 1, word) returns opening
    and form.has_only(opening.sense)
    and form.entry.owner is none
    and if inherits(before.entry, []) and before.entry.outline.senses.get([]) is some(top) {
      inherits(form.entry, without(top.labels, opening.dropped))
    }
}

spec fn begins_phrase(
  before: Draft,
  after: Draft,
  number: [Int],
  phrase: Draft,
  line: Line,
) -> Bool {
  identical(after, Draft {
    ..before,
    entry: Entry { ..before.entry, phrases: after.entry.phrases },
  })
    and phrase_name(before.tilde, line) returns name
    and phrase.word() == Word { name, tilde: before.tilde }
    and opening_of(line, 1, before.word()) returns opening
    and phrase.has_only(opening.sense)
    and after.entry.owns(number, phrase.entry, opening.dropped)
    and after.entry.phrases_of(number) == before.entry.phrases_of(number) + [name]
    and every other: SenseNumber {
      other == number or after.entry.phrases_of(other) == before.entry.phrases_of(other)
    }
}

spec fn Draft.sense_of(self, line: Line) -> Sense fails Mistake {
  if @entry.owner is none { return numbered_sense(line, @tilde, @entry.name) }
  numbered_sense(line, @tilde, none)
}

spec fn adds_sense(before: Draft, after: Draft, line: Line) -> Bool {
  after.tilde == before.tilde
    and read_number(line.first_word()) is some(number)
    and before.sense_of(line) returns sense
    and gains(before.entry, after.entry, number, sense)
}

// Whether `after` is `before` with one more sense.
spec fn gains(before: Entry, after: Entry, number: SenseNumber, sense: Sense) -> Bool {
  identical(after, Entry { ..before, outline: after.outline })
    and identical(after.outline.inherited, before.outline.inherited)
    and not before.outline.senses.has(number)
    and after.outline.senses.get(number) == sense
    and every other: SenseNumber {
      other == number or after.outline.senses.get(other) == before.outline.senses.get(other)
    }
}
