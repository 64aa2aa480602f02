// What the reader's claims say: which word is in scope on each line, and what the line then means.
// None of this is built. It looks back from each line, where the reader carries a Draft forward.
part of reader

// The nearest line that isn't indented, which may be this one.
spec fn main_line(lines: [Line], at: Int) -> Line fails Mistake {
  if not 0 <= at < lines.size { fail :no_headword_yet }
  lines[..at + 1].last_where(line => not line.is_indented()) else fail :no_headword_yet
}

// The nearest line that's a headword's or a derived form's, which may be this one.
spec fn head_line(lines: [Line], at: Int) -> Line fails Mistake {
  if not 0 <= at < lines.size { fail :no_headword_yet }
  lines[..at + 1].last_where(line => not line.is_indented() or line.is_derived_form())
    else fail :no_headword_yet
}

// A sense goes to a derived form only if it's indented beneath that form.
spec fn is_beneath_its_form(lines: [Line], at: Int) -> Bool {
  opaque
  head_line(lines, at) returns head
    and if head.is_indented() and not lines[at].is_derived_form() {
      lines[at].indent() > head.indent()
    }
}

// A derived form isn't indented more than the first line beneath its headword, which is sense 1 if
// the headword has senses, or more than any of that headword's earlier forms.
spec fn is_lined_up(lines: [Line], at: Int) -> Bool {
  opaque
  0 <= at < lines.size and every above in 1..at {
    if lines[at].is_derived_form()
        and (lines[above].is_derived_form() or not lines[above - 1].is_indented())
        and every between in above..at + 1 { lines[between].is_indented() } {
      lines[at].indent() <= lines[above].indent()
    }
  }
}

// Whether this is the indent of the derived form that's in scope, or none if a headword is. No form
// since the headword at `start` is further left, and nor is the first line beneath it.
spec fn is_form_indent(indent: Int?, lines: [Line], start: Int, at: Int) -> Bool {
  opaque
  0 <= start
    and head_line(lines, at) returns head
    and (if head.is_indented() { indent == head.indent() } else { indent is none })
    and (if indent is some(latest) { start < at and latest <= lines[start + 1].indent() })
    and every above in start + 1..at + 1 {
      if lines[above].is_derived_form() { indent is some(form) and form <= lines[above].indent() }
    }
}

// A derived form is spelled from the main headword, and never from another form.
spec fn word_in_scope(lines: [Line], at: Int) -> (Name, Headword) fails Mistake {
  opaque
  main = main_word(main_line(lines, at))
  head = head_line(lines, at)
  if head.is_indented() { form_word(main.1, head) } else { main }
}

spec fn main_word(line: Line) -> (Name, Headword) fails Mistake {
  read_name(split_before(line.symbols(0), ['[', ':']).0)
}

spec fn form_word(main: Headword, line: Line) -> (Name, Headword) fails Mistake {
  read_form_name(main, split_before(line.symbols(1), ['[', ':']).0)
}

// In these two, the word gives each tilde its meaning, and is the owner of a reference like `<#2>`.
spec fn head_of(line: Line, skipped: Int, word: (Name, Headword)) -> Head fails Mistake {
  read_head(line.number, word.0, word.1.expand(split_before(line.symbols(skipped), ['[', ':']).1))
}

spec fn numbered_sense(line: Line, word: (Name, Headword)) -> Sense fails Mistake {
  (labels, rest) = read_labels(word.1.expand(line.symbols(line.first_word().size)))
  definition = if rest.first() is some(:typed(':')) { rest[1..] } else { rest }
  Sense { line: line.number, labels: labels.own, parts: read_definition(definition, word.0) }
}

// A derived form inherits the labels on its main headword's line, less those that it drops. A
// headword inherits none.
spec fn inherited_labels(lines: [Line], at: Int) -> List<Text> fails Mistake {
  opaque
  main = main_line(lines, at)
  head = head_line(lines, at)
  if not head.is_indented() { return [] }
  dropped = head_of(head, 1, form_word(main_word(main).1, head)).dropped
  without(head_of(main, 0, main_word(main)).sense.labels, dropped)
}

spec fn without(labels: [Text], dropped: [Text]) -> List<Text> {
  labels.filter(label => not dropped.has(label))
}

spec fn inherits(entry: Entry, labels: [Text]) -> Bool {
  every label: Text { entry.outline.inherited.has(label) == labels.has(label) }
}

// A line means that the entry with this name has this sense.
data Meaning { name: Name, number: SenseNumber, sense: Sense }

spec fn meaning(lines: [Line], at: Int) -> Meaning fails Mistake {
  opaque
  word = word_in_scope(lines, at)
  line = lines[at]
  if not line.is_indented() {
    Meaning { name: word.0, number: [], sense: head_of(line, 0, word).sense }
  } else if line.is_derived_form() {
    Meaning { name: word.0, number: [], sense: head_of(line, 1, word).sense }
  } else {
    number = read_number(line.first_word()) else fail :not_a_sense
    Meaning { name: word.0, number, sense: numbered_sense(line, word) }
  }
}

// The entry has the line's sense under the line's number, and inherits just what the line does.
spec fn has_line(entry: Entry, lines: [Line], at: Int) -> Bool {
  meaning(lines, at) returns meant
    and entry.name == meant.name
    and entry.outline.senses.get(meant.number) == meant.sense
    and inherited_labels(lines, at) returns labels
    and inherits(entry, labels)
}

spec fn has_only_its_lines(entry: Entry, lines: [Line]) -> Bool {
  opaque
  every number, _ in entry.outline.senses { is_written(entry, number, lines) }
}

spec fn is_written(entry: Entry, number: [Int], lines: [Line]) -> Bool {
  any at in 0..lines.size {
    has_line(entry, lines, at) and meaning(lines, at) returns meant and meant.number == number
  }
}

spec fn Draft.word(self) -> (Name, Headword) { (@entry.name, @headword) }

spec fn Draft.has_only(self, head: Sense) -> Bool {
  @entry.outline.senses.get([]) == head
    and every number, _ in @entry.outline.senses { number.is_empty() }
}

// Whether `after` is `before` with one more sense.
spec fn gains(before: Entry, after: Entry, number: SenseNumber, sense: Sense) -> Bool {
  after.name == before.name
    and identical(after.outline.inherited, before.outline.inherited)
    and not before.outline.senses.has(number)
    and after.outline.senses.get(number) == sense
    and every other: SenseNumber {
      other == number or after.outline.senses.get(other) == before.outline.senses.get(other)
    }
}

// What's true of a block's drafts once its lines from `start` up to `end` have been read.
spec fn has_read(drafts: [Draft], lines: [Line], start: Int, end: Int) -> Bool {
  0 <= start < end <= lines.size
    and drafts.size > 0
    and not lines[start].is_indented()
    and main_word(lines[start]) returns main
    and main == drafts[0].word()
    and word_in_scope(lines, end - 1) returns current
    and current == drafts[drafts.size - 1].word()
    and head_of(lines[start], 0, main) returns head
    and drafts[0].entry.outline.senses.get([]) == head.sense
    and inherits(drafts[0].entry, [])
    and inherited_labels(lines, end - 1) returns labels
    and inherits(drafts[drafts.size - 1].entry, labels)
    and every at in start..end {
      any draft in drafts { has_line(draft.entry, lines, at) }
    }
    and every draft in drafts { has_only_its_lines(draft.entry, lines) }
}

// Adding a line's sense to its entry loses no line that the entry had, and invents none.
proof fn gaining_keeps_lines(before: Entry, after: Entry, lines: [Line], at: Int) {
  require 0 <= at < lines.size
  require meaning(lines, at) returns meant
    and meant.name == after.name
    and gains(before, after, meant.number, meant.sense)
  require inherited_labels(lines, at) returns labels and inherits(before, labels)
  require has_only_its_lines(before, lines)
  claim has_line(after, lines, at)
  claim every i in 0..lines.size {
    if has_line(before, lines, i) { has_line(after, lines, i) }
  }

  claim has_only_its_lines(after, lines)
}

// A numbered sense leaves the scope as it was on the line above.
proof fn sense_keeps_scope(lines: [Line], at: Int) {
  require 0 < at < lines.size
  require lines[at].is_indented() and not lines[at].is_derived_form()
  claim if word_in_scope(lines, at - 1) returns above {
    word_in_scope(lines, at) returns word and word == above
  }

  claim if inherited_labels(lines, at - 1) returns above {
    inherited_labels(lines, at) returns labels and labels == above
  }

  prove if main_line(lines, at - 1) returns above {
    main_line(lines, at) returns line and identical(line, above)
  }

  prove if head_line(lines, at - 1) returns above {
    head_line(lines, at) returns line and identical(line, above)
  }
}
