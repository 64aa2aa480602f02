// Why the reader's claims hold: what's true after each line, and how the next line keeps it so.
// Here, `start` is a headword's line, and the lines from there up to `end` have been read.
part of reader

spec fn is_block(lines: [Line], start: Int, end: Int) -> Bool {
  0 <= start < end <= lines.size
    and not lines[start].is_indented()
    and every at in start + 1..end { lines[at].is_indented() }
}

spec fn is_nesting(nesting: Nesting, lines: [Line], start: Int, end: Int) -> Bool {
  opaque
  nesting.start == start
    and is_word_line(nesting.word_line, lines, start, end)
    and is_margin(nesting.margin, lines, end)
    and nesting.phrase == phrase_at(lines, end - 1)
    and are_owners(nesting.owners, lines, start, end)
}

spec fn is_word_line(at: Int, lines: [Line], start: Int, end: Int) -> Bool {
  0 <= start <= at < end <= lines.size
    and (at == start or lines[at].is_derived_form())
    and has_no_form(lines, at + 1, end)
}

spec fn is_margin(margin: Int?, lines: [Line], end: Int) -> Bool {
  opaque
  end <= lines.size and (if margin is some(at) { 0 <= at < end }) and every above in 0..end {
    if limits_forms(lines[above]) and every between in above..end { lines[between].is_indented() } {
      margin is some(left) and lines[left].indent() <= lines[above].indent()
    }
  }
}

spec fn are_owners(owners: Map<Int, Int>, lines: [Line], start: Int, end: Int) -> Bool {
  (every at, _ in owners { at < end }) and every at in start..end {
    owners.has(at) == (phrase_at(lines, at) is not none)
      and if phrase_at(lines, at) == at { owners.get(at) == owner_at(lines, at) }
  }
}

spec fn has_role(lines: [Line], at: Int, role: Role) -> Bool {
  0 <= at < lines.size and match role {
    :form => lines[at].is_derived_form()
    :sense => lines[at].is_sense() and phrase_at(lines, at) is none
    :phrase(owner) =>
      phrase_at(lines, at) == at and owner_at(lines, at) == owner and can_own(lines, owner, at)
    :phrase_sense => lines[at].is_sense() and phrase_at(lines, at) is not none
  }
}

// Which phrase a line is in follows from the line above.
proof fn phrase_follows(lines: [Line], at: Int) {
  require 0 <= at < lines.size
  claim if not lines[at].is_indented() or lines[at].is_derived_form() {
    phrase_at(lines, at) is none
  } else if lines[at].is_phrase() {
    phrase_at(lines, at) == at
  } else if phrase_at(lines, at - 1) is some(star) and lines[at].indent() > lines[star].indent() {
    phrase_at(lines, at) == star
  } else {
    phrase_at(lines, at) is none
  }
}

spec fn has_read(drafts: [Draft], lines: [Line], start: Int, end: Int) -> Bool {
  opaque
  (every at in start..end { is_kept(drafts, lines, at) })
    and every draft in drafts { has_only_its_lines(draft.entry, lines) }
}

spec fn is_kept(drafts: [Draft], lines: [Line], at: Int) -> Bool {
  opaque
  (any draft in drafts { has_line(draft.entry, lines, at) })
    and (phrase_at(lines, at) != at or any owner in drafts {
      any phrase in drafts { are_linked(owner.entry, phrase.entry, lines, at) }
    })
}

// The drafts that the next line could need are the headword's, the latest word's and the last.
spec fn is_in_scope(block: Block, lines: [Line], start: Int, end: Int) -> Bool {
  opaque
  drafts = block.drafts
  0 <= block.word_draft < drafts.size
    and is_word_draft(drafts[0], lines, start)
    and has_line(drafts[0].entry, lines, start)
    and is_word_draft(drafts[block.word_draft], lines, end - 1)
    and (every at in start..end {
      if phrase_at(lines, at) is none and has_no_form(lines, at + 1, end) {
        is_word_draft(drafts[block.word_draft], lines, at)
          and has_line(drafts[block.word_draft].entry, lines, at)
      }
    })
    and if phrase_at(lines, end - 1) is some(star) {
      is_phrase_draft(drafts[drafts.size - 1], lines, star)
    }
}

spec fn is_word_draft(draft: Draft, lines: [Line], at: Int) -> Bool {
  opaque
  draft.entry.owner is none
    and word_in_scope(lines, at) returns word
    and word == draft.word()
    and inherited_labels(lines, at) returns labels
    and inherits(draft.entry, labels)
}

spec fn is_phrase_draft(draft: Draft, lines: [Line], star: Int) -> Bool {
  opaque
  0 <= star < lines.size
    and draft.entry.owner is not none
    and owning_word(lines, star) returns word
    and phrase_name(word.tilde, lines[star]) returns name
    and draft.word() == Word { name, tilde: word.tilde }
}

spec fn is_next_line(block: Block, lines: [Line], start: Int, at: Int) -> Bool {
  start < at
    and is_block(lines, start, at + 1)
    and has_read(block.drafts, lines, start, at)
    and is_in_scope(block, lines, start, at)
}

// A draft may gain senses and phrases, but what it has never changes.
spec fn grows(before: Draft, after: Draft) -> Bool {
  opaque
  after.word() == before.word()
    and identical(after.entry.owner, before.entry.owner)
    and identical(after.entry.outline.inherited, before.entry.outline.inherited)
    and (every number, sense in before.entry.outline.senses {
      after.entry.outline.senses.get(number) == sense
    })
    and every number: SenseNumber {
      every name in before.entry.phrases_of(number) { after.entry.phrases_of(number).has(name) }
    }
}

// Apart from one, each of the earlier drafts is as it was.
spec fn keeps_others(before: [Draft], after: [Draft], changed: Int) -> Bool {
  0 <= changed < before.size <= after.size
    and every at, draft in before { at == changed or identical(after[at], draft) }
}

proof fn growing_keeps_line(before: Draft, after: Draft, lines: [Line], at: Int) {
  require grows(before, after)
  claim if has_line(before.entry, lines, at) { has_line(after.entry, lines, at) }
  claim if is_word_draft(before, lines, at) { is_word_draft(after, lines, at) }
  claim if is_phrase_draft(before, lines, at) { is_phrase_draft(after, lines, at) }
}

// A new sense is never above an old one, so its labels don't cover it.
proof fn growing_keeps_labels(before: Draft, after: Draft, number: SenseNumber) {
  require grows(before, after) and before.entry.outline.senses.has(number)
  claim every label: Text {
    after.entry.outline.covers(number, label) == before.entry.outline.covers(number, label)
  }
}

proof fn growing_keeps_link(
  owner: Draft,
  phrase: Draft,
  new_owner: Draft,
  new_phrase: Draft,
  lines: [Line],
  at: Int,
) {
  require grows(owner, new_owner) and grows(phrase, new_phrase)
  require are_linked(owner.entry, phrase.entry, lines, at)
  claim are_linked(new_owner.entry, new_phrase.entry, lines, at)

  growing_keeps_line(phrase, new_phrase, lines, at)
  if owner_at(lines, at) is some(above) and meaning(lines, above) returns meant {
    growing_keeps_line(owner, new_owner, lines, above)
    growing_keeps_labels(owner, new_owner, meant.number)
  }
}

proof fn line_stays_kept(before: [Draft], after: [Draft], changed: Int, lines: [Line], at: Int) {
  require keeps_others(before, after, changed) and grows(before[changed], after[changed])
  require is_kept(before, lines, at)
  claim is_kept(after, lines, at)

  prove every i in 0..before.size {
    if has_line(before[i].entry, lines, at) { has_line(after[i].entry, lines, at) }
  }

  prove every i in 0..before.size {
    every j in 0..before.size {
      if are_linked(before[i].entry, before[j].entry, lines, at) {
        are_linked(after[i].entry, after[j].entry, lines, at)
      }
    }
  } by {
    growing_keeps_link(before[i], before[j], after[i], after[j], lines, at)
  }
}

// Any line but a form's leaves the scope as it was on the line above.
proof fn line_keeps_scope(draft: Draft, lines: [Line], at: Int) {
  require 0 < at < lines.size
  require lines[at].is_indented() and not lines[at].is_derived_form()
  require is_word_draft(draft, lines, at - 1)
  claim is_word_draft(draft, lines, at)

  prove if headword_line_at(lines, at - 1) returns above {
    headword_line_at(lines, at) returns line and identical(line, above)
  }

  prove if word_line_at(lines, at - 1) returns above {
    word_line_at(lines, at) returns line and identical(line, above)
  }
}

// What's the same for each kind of line: one draft grows, and that spoils nothing.
proof fn earlier_lines_stay(
  before: Block,
  after: Block,
  changed: Int,
  lines: [Line],
  start: Int,
  at: Int,
) {
  require is_next_line(before, lines, start, at)
    and keeps_others(before.drafts, after.drafts, changed)
  require grows(before.drafts[changed], after.drafts[changed])
  claim every i in start..at { is_kept(after.drafts, lines, i) } by {
    line_stays_kept(before.drafts, after.drafts, changed, lines, i)
  }

  claim every d in 0..before.drafts.size {
    every i in 0..lines.size {
      (if has_line(before.drafts[d].entry, lines, i) { has_line(after.drafts[d].entry, lines, i) })
        and if is_word_draft(before.drafts[d], lines, i) {
          is_word_draft(after.drafts[d], lines, i)
        }
    }
  }
}

proof fn new_draft_has_only_its_line(draft: Draft, lines: [Line], at: Int) {
  require 0 <= at < lines.size and has_line(draft.entry, lines, at)
  require draft.entry.outline.senses.get([]) is some(top) and draft.has_only(top)
  claim has_only_its_lines(draft.entry, lines)
}

proof fn headword_begins_block(block: Block, nesting: Nesting, lines: [Line], start: Int) {
  require 0 <= start < lines.size and block.drafts.size == 1 and block.word_draft == 0
  require begins_headword(block.drafts[0], lines[start])
  require nesting.start == start and nesting.word_line == start and nesting.owners.is_empty()
  require nesting.margin is none and nesting.phrase is none
  claim has_read(block.drafts, lines, start, start + 1)
    and is_in_scope(block, lines, start, start + 1)
  claim is_nesting(nesting, lines, start, start + 1) and is_well_placed(lines, start)

  phrase_follows(lines, start)
  prove is_word_draft(block.drafts[0], lines, start)
  prove has_line(block.drafts[0].entry, lines, start)
  new_draft_has_only_its_line(block.drafts[0], lines, start)
  prove is_kept(block.drafts, lines, start)
}

proof fn form_is_read(before: Block, after: Block, lines: [Line], start: Int, at: Int) {
  require is_next_line(before, lines, start, at) and lines[at].is_derived_form()
  require after.word_draft == before.drafts.size and after.drafts.size == before.drafts.size + 1
  require keeps_others(before.drafts, after.drafts, 0)
  require begins_form(before.drafts[0], after.drafts[0], after.drafts[after.word_draft], lines[at])
  claim has_read(after.drafts, lines, start, at + 1) and is_in_scope(after, lines, start, at + 1)

  form = after.drafts[after.word_draft]
  phrase_follows(lines, start)
  phrase_follows(lines, at)
  prove headword_line_at(lines, start) returns line and identical(line, lines[start])
  prove word_line_at(lines, start) returns line and identical(line, lines[start])
  prove headword_line_at(lines, at) returns line and identical(line, lines[start])
  prove word_line_at(lines, at) returns line and identical(line, lines[at])
  prove is_word_draft(before.drafts[0], lines, start)
    and has_line(before.drafts[0].entry, lines, start)
  prove headword_of(lines[start]) returns word and word == before.drafts[0].word()
  prove inherits(before.drafts[0].entry, [])
  prove opening_of(lines[start], 0, before.drafts[0].word()) returns opening
    and before.drafts[0].entry.outline.senses.get([]) == opening.sense
  prove is_word_draft(form, lines, at)
  prove has_line(form.entry, lines, at)
  new_draft_has_only_its_line(form, lines, at)
  earlier_lines_stay(before, after, 0, lines, start, at)
  prove has_only_its_lines(before.drafts[0].entry, lines)
  prove has_only_its_lines(after.drafts[0].entry, lines)
  prove is_kept(after.drafts, lines, at)
}

// Adding a line's sense to its entry invents no other.
proof fn sense_is_kept(before: Draft, after: Draft, lines: [Line], at: Int) {
  require 0 <= at < lines.size and lines[at].is_sense() and adds_sense(before, after, lines[at])
  require if phrase_at(lines, at) is some(star) {
    star != at and is_phrase_draft(before, lines, star)
  } else {
    is_word_draft(before, lines, at)
  }

  require has_only_its_lines(before.entry, lines)
  claim has_line(after.entry, lines, at) and has_only_its_lines(after.entry, lines)

  number = read_number(lines[at].first_word()) else return
  if phrase_at(lines, at) is some(star) {
    prove before.entry.owner is not none
    prove numbered_sense(lines[at], before.tilde, none) returns sense
      and after.entry.outline.senses.get(number) == sense
    prove owning_word(lines, star) returns word and identical(word.tilde, before.tilde)
    prove meaning(lines, at) returns meant and after.entry.outline.senses.get(number) == meant.sense
  } else {
    prove before.entry.owner is none
    prove numbered_sense(lines[at], before.tilde, before.entry.name) returns sense
      and after.entry.outline.senses.get(number) == sense
    prove word_in_scope(lines, at) returns word
      and identical(word.tilde, before.tilde)
      and identical(word.name, before.entry.name)
    prove meaning(lines, at) returns meant and after.entry.outline.senses.get(number) == meant.sense
  }

  prove meaning(lines, at) returns meant
      and meant.name == after.entry.name
      and meant.number == number
      and after.entry.outline.senses.get(number) == meant.sense by {
    cases phrase_at(lines, at) is none
  }

  prove has_line(after.entry, lines, at)
  prove is_written(after.entry, number, lines)
  prove grows(before, after)
  prove every i in 0..lines.size {
    if has_line(before.entry, lines, i) { has_line(after.entry, lines, i) }
  } by {
    growing_keeps_line(before, after, lines, i)
  }

  prove every other, _ in before.entry.outline.senses { is_written(after.entry, other, lines) }
}

proof fn sense_is_read(
  before: Block,
  after: Block,
  lines: [Line],
  start: Int,
  at: Int,
  changed: Int,
) {
  require is_next_line(before, lines, start, at) and lines[at].is_sense()
  require changed
    == if phrase_at(lines, at) is none { before.word_draft } else { before.drafts.size - 1 }
  require after.word_draft == before.word_draft and after.drafts.size == before.drafts.size
  require keeps_others(before.drafts, after.drafts, changed)
  require adds_sense(before.drafts[changed], after.drafts[changed], lines[at])
  claim has_read(after.drafts, lines, start, at + 1) and is_in_scope(after, lines, start, at + 1)

  draft = after.drafts[changed]

  // If this sense is in a phrase, it's the one that the line above is in, so it's the last draft.
  phrase_follows(lines, at)
  line_keeps_scope(before.drafts[before.word_draft], lines, at)
  earlier_lines_stay(before, after, changed, lines, start, at)
  if phrase_at(lines, at) is some(star) {
    prove is_phrase_draft(before.drafts[changed], lines, star)
    growing_keeps_line(before.drafts[changed], draft, lines, star)
  }

  sense_is_kept(before.drafts[changed], draft, lines, at)
  prove is_kept(after.drafts, lines, at)
}

proof fn phrase_is_read(
  before: Block,
  after: Block,
  lines: [Line],
  start: Int,
  at: Int,
  owner: Int,
  number: [Int],
  changed: Int,
) {
  require is_next_line(before, lines, start, at)
  require phrase_at(lines, at) == at and owner_at(lines, at) == owner and can_own(lines, owner, at)
  require changed == if lines[owner].is_indented() { before.word_draft } else { 0 }
  require after.word_draft == before.word_draft and after.drafts.size == before.drafts.size + 1
  require keeps_others(before.drafts, after.drafts, changed)
  require if not lines[owner].is_indented() or lines[owner].is_derived_form() {
    number.is_empty()
  } else if read_number(lines[owner].first_word()) is some(written) {
    number == written
  }

  require begins_phrase(
    before.drafts[changed],
    after.drafts[changed],
    number,
    after.drafts[before.drafts.size],
    lines[at],
  )
  claim has_read(after.drafts, lines, start, at + 1) and is_in_scope(after, lines, start, at + 1)

  draft = after.drafts[changed]
  phrase = after.drafts[before.drafts.size]
  phrase_follows(lines, at)
  line_keeps_scope(before.drafts[before.word_draft], lines, at)
  prove start <= owner
  prove is_word_draft(before.drafts[changed], lines, owner)
    and has_line(before.drafts[changed].entry, lines, owner)
  prove is_phrase_draft(phrase, lines, at)
  prove has_line(phrase.entry, lines, at)
  new_draft_has_only_its_line(phrase, lines, at)
  earlier_lines_stay(before, after, changed, lines, start, at)
  prove meaning(lines, owner) returns meant and meant.number == number
  prove has_line(draft.entry, lines, owner)
  prove are_linked(draft.entry, phrase.entry, lines, at)
  prove meaning(lines, owner) returns meant
    and is_written_beneath(draft.entry.name, meant.number, phrase.entry.name, lines)
  prove has_only_its_lines(before.drafts[changed].entry, lines)
  prove has_only_its_lines(draft.entry, lines)
  prove is_kept(after.drafts, lines, at)
}

proof fn entries_keep_lines(
  drafts: [Draft],
  entries: [Entry],
  lines: [Line],
  start: Int,
  end: Int,
) {
  require has_read(drafts, lines, start, end)
  require entries.size == drafts.size
    and every i, entry in entries { identical(entry, drafts[i].entry) }
  claim every at in start..end {
    is_linked(entries, lines, at) and any entry in entries { has_line(entry, lines, at) }
  }
}
