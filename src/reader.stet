// Reads the lines of a glossary into entries.
part nesting, scope, scope_proofs

import unicode
import ./comments { comment_problems, content_lines, content_symbols }
import ./definitions { read_definition }
import ./encoding { encoding_problem, without_invisibles }
import ./entries { Entry, Head }
import ./lines { Line }
import ./mistakes { Mistake, Problem }
import ./names { Name, split_homograph }
import ./outlines { Outline, Sense, SenseNumber, is_next, read_number }
import ./symbols { Symbol, enclosed, past, split_before, term, trim, with_plain_spaces }
import ./tildes { Headword, read_headword }

pub data Reading { entries: List<Entry> = [], problems: List<Problem> = [] }

// An entry that's being read, and the word that its tildes stand for.
type Draft { entry: Entry, headword: Headword }

// The entries under one headword, in the order that they begin. `word` is the position of the
// headword's, which is first, or of its latest derived form's.
type Block { drafts: List<Draft>, word: Int }

// In `[verb, -noun]`, "verb" is the line's own, and "noun" is dropped.
data Labels { own: List<Text> = [], dropped: List<Text> = [] }

// Reports only the first mistake in each entry, since those after it often follow from it.
pub fn read(input: [u8]) -> Reading {
  claim if result.problems.is_empty() {
    input.utf8() is some(whole)
      and read_lines(content_lines(without_invisibles(whole).lines())).problems.is_empty()
      and identical(
        result.entries,
        read_lines(content_lines(without_invisibles(whole).lines())).entries,
      )
  }

  text = input.utf8() else return Reading { problems: [encoding_problem(input)] }
  visible = without_invisibles(text)
  all = visible.lines()
  var reading = read_lines(content_lines(all))
  reading.problems.append(comment_problems(all))
  reading
}

fn read_lines(lines: [Line]) -> Reading {
  // Unless a mistake is reported, each line is kept, and is read with the word that's in scope.
  claim if result.problems.is_empty() {
    every at in 0..lines.size {
      any entry in result.entries { has_line(entry, lines, at) }
    }
  }

  // No entry has a sense or a phrase that wasn't written under it.
  claim every entry in result.entries { has_only_its_lines(entry, lines) }

  // Unless a mistake is reported, each line keeps the rules for indents.
  claim if result.problems.is_empty() {
    every at in 0..lines.size { is_well_placed(lines, at) }
  }

  // Unless a mistake is reported, each phrase is linked with its owner, and inherits from it.
  claim if result.problems.is_empty() {
    every at in 0..lines.size { is_linked(result.entries, lines, at) }
  }

  var reading = Reading {}, start = 0
  while start < lines.size {
    end = start + 1 + indented_count(lines[start + 1..])
    reading.entries.append(read_block(lines, start, end)) catch problem {
      reading.problems.push(problem)
    }

    start = end
  }

  reading
}

fn indented_count(lines: [Line]) -> Int {
  lines.find_where(line => not line.is_indented()) else lines.size
}

// Reads a headword's line and the indented lines beneath it. Returns its entry, and then one for
// each derived form and phrase.
fn read_block(lines: [Line], start: Int, end: Int) -> List<Entry> {
  proved require 0 <= start < end <= lines.size
  proved require every at in start + 1..end { lines[at].is_indented() }
  claim if succeeds {
    every at in start..end {
      any entry in result { has_line(entry, lines, at) }
    }
  }

  claim if succeeds {
    every entry in result { has_only_its_lines(entry, lines) }
  }

  claim if succeeds {
    every at in start..end { is_well_placed(lines, at) and is_linked(result, lines, at) }
  }

  main = read_main(lines[start], lines[..start]) catch mistake {
    fail lines[start].problem(mistake)
  }

  var block = Block { drafts: [main], word: 0 }
  var nesting = Nesting { start, word: start, latest: start }
  proof headword_begins_block(block, nesting, lines, start)
  for at in start + 1..end {
    // The lines so far are kept and well placed, and the state is what looking back would find.
    invariant has_read(block.drafts, lines, start, at) and is_in_scope(block, lines, start, at)

    // `nesting.place` relies on this to give the next line its role.
    invariant is_nesting(nesting, lines, start, at)
    invariant every done in start..at { is_well_placed(lines, done) }

    block.read_indented(lines, start, at, nesting.place(lines, at)) catch mistake {
      fail lines[at].problem(mistake)
    }
  }

  spec drafts = block.drafts
  entries = block.finish()
  proof entries_keep_lines(drafts, entries, lines, start, end)
  entries
}

fn Block.read_indented(edit self, lines: [Line], start: Int, at: Int, role: Role) {
  proved require is_next_line(self, lines, start, at) and has_role(lines, at, role)
  claim if succeeds {
    has_read(@drafts, lines, start, at + 1) and is_in_scope(self, lines, start, at + 1)
  }

  line = lines[at]
  match role {
    :form => {
      form = @drafts[0].read_derived_form(line)
      @word = @drafts.size
      @drafts.push(form)
      proof form_is_read(old self, self, lines, start, at)
    }
    :sense => {
      @drafts[@word].add_sense(line)
      proof sense_is_read(old self, self, lines, start, at, @word)
    }
    :phrase(owner) => {
      word = if lines[owner].is_indented() { @word } else { 0 }
      number = lines[owner].sense_number()
      phrase = @drafts[word].read_phrase(line, number)
      @drafts.push(phrase)
      proof phrase_is_read(old self, self, lines, start, at, owner, number, word)
    }
    :phrase_sense => {
      last = @drafts.size - 1
      @drafts[last].add_sense(line)
      proof sense_is_read(old self, self, lines, start, at, last)
    }
  }
}

// A headword may begin with a number, as "12 metre" does, but not with the next sense's. This goes
// by the lines above and not by their entries, which are missing if they have a mistake.
fn lacks_indent(line: Line, above: [Line]) -> Bool {
  if line.is_derived_form() { return true }
  (written, _) = unicode.split_prefix_where(line.first_word(), char => char is not ':' | '[')
  number = read_number(written) else return false
  previous = above.last() else return false
  is_next(number, previous.sense_number())
    or is_next(number, latest_outside_phrases(above))
    or (latest_of_headword(above) is some(latest) and is_next(number, latest))
}

// Reads `headword^2 [labels]: definition`, where only the headword is required.
fn read_main(line: Line, above: [Line]) -> Draft {
  claim if succeeds { begins_headword(result, line) }

  if line.is_indented() { fail Mistake.no_headword_yet }
  if line.is_phrase() { fail Mistake.unindented_phrase }
  if lacks_indent(line, above) { fail Mistake.unindented_sense }

  symbols = content_symbols(line, 0)
  (written, rest) = split_spelling(symbols)
  (name, headword) = read_name(written)
  head = read_head(line.number, name, headword.expand(rest))
  if not head.dropped.is_empty() { fail Mistake.misplaced_drop }
  Draft { entry: Entry(name, head.sense), headword }
}

// Reads `+ ~ion [labels]: definition`. A tilde in the form itself stands for the main headword, and
// from there on, the form is in scope.
fn Draft.read_derived_form(edit self, line: Line) -> Draft {
  claim if succeeds { begins_form(old self, self, result, line) }
  claim @word() == (old self).word() and identical(@entry.outline, old @entry.outline)

  symbols = content_symbols(line, "+".size)
  (written, rest) = split_spelling(symbols)
  (name, headword) = read_form_name(@headword, written)
  head = read_head(line.number, name, headword.expand(rest))
  spec first = head
  entry = @entry.derive(name, head)

  // A headword inherits nothing, so it passes on only the labels of its own line.
  prove if inherits(@entry, []) {
    inherits(entry, without(@entry.outline.senses[[]].labels, first.dropped))
  }

  form = Draft { entry, headword }

  // These are the word and the line that scope.stet finds. Saying so keeps the proof quick.
  prove form_word(@headword, line) returns word and word == form.word()
  prove head_of(line, 1, form.word()) returns found
    and found == first
    and form.has_only(first.sense)
  form
}

fn read_form_name(main: Headword, written: [Symbol]) -> (Name, Headword) {
  (word, homograph) = split_before(written, ['^'])
  read_name(main.expand_form(trim(word)) + main.expand(homograph))
}

// Reads `* ~ home [labels]: definition`, which the sense with this number owns. This draft's word
// stays in scope, for tildes and for a reference such as `<#2>`.
fn Draft.read_phrase(edit self, line: Line, number: [Int]) -> Draft {
  claim if succeeds { begins_phrase(old self, self, number, result, line) }

  symbols = content_symbols(line, "*".size)
  (written, rest) = split_spelling(symbols)
  if written.has(:typed('|')) { fail Mistake.bar_in_phrase }
  (name, _) = read_name(@headword.expand(written))
  head = read_head(line.number, @entry.name, @headword.expand(rest))
  Draft { entry: @entry.add_phrase(number, name, head), headword: @headword }
}

// Splits a headword's, a form's or a phrase's line before its labels or its definition.
fn split_spelling(symbols: [Symbol]) -> ([Symbol], [Symbol]) {
  (written, rest) = split_before(symbols, ['[', ':'])
  if cuts_number(written, rest) { fail Mistake.colon_between_digits }
  (written, rest)
}

// The colon in `2:1 purchase` may be meant as part of the word, but not the one in `fathom^1:6`.
// `\2:1` counts too, since its backslash only says that the line isn't a sense.
fn cuts_number(written: [Symbol], rest: [Symbol]) -> Bool {
  written.last() is some(:typed('0'..='9') | :literal('0'..='9'))
    and rest is [:typed(':'), :typed('0'..='9'), ..]
    and not written.has(:typed('^'))
}

fn read_name(written: [Symbol]) -> (Name, Headword) {
  (word, homograph) = split_homograph(written)
  headword = read_headword(with_plain_spaces(word))
  (Name { spelling: unicode.nfc(headword.spelling()), homograph }, headword)
}

// Reads the `[labels]: definition` that follows a headword.
fn read_head(line: Int, name: Name, symbols: [Symbol]) -> Head {
  // scope.stet relies on this: the labels are kept, and `name` is implied in a reference.
  claim if succeeds {
    read_labels(symbols) returns (written, after)
      and result.sense.line == line
      and result.sense.labels == written.own
      and result.dropped == written.dropped
      and result.sense.parts == read_definition(past(after, ':') else after, name)
  }

  (labels, rest) = read_labels(symbols)
  definition = if rest.is_empty() {
    rest
  } else {
    rest.strip_prefix([Symbol.typed(':')]) else fail Mistake.missing_colon
  }

  sense = Sense { line, labels: labels.own, parts: read_definition(definition, name) }
  Head { sense, dropped: labels.dropped }
}

// Reads `2.1 [labels] definition`. The definition may follow a colon, as a headword's does.
fn Draft.add_sense(edit self, line: Line) {
  claim if succeeds { adds_sense(old self, self, line) }
  claim @word() == (old self).word()

  written = line.first_word()
  number = read_number(written) else fail Mistake.not_a_sense
  expanded = @headword.expand(content_symbols(line, written.size))
  (labels, rest) = read_labels(expanded)
  if not labels.dropped.is_empty() { fail Mistake.misplaced_drop }
  definition = rest.strip_prefix([Symbol.typed(':')]) else rest

  // In a phrase's sense, `<#2>` could be the phrase's or its word's.
  implied: Name? = if @entry.owner is none { @entry.name } else { none }
  parts = read_definition(definition, implied)
  @entry.outline.add(number, Sense { line: line.number, labels: labels.own, parts })
}

// Reads any number of groups such as `[nautical, dated]`, and returns what follows them.
fn read_labels(symbols: [Symbol]) -> (Labels, [Symbol]) {
  var labels = Labels {}, rest = trim(symbols)
  while enclosed(rest, '[', ']') is some((group, after)) {
    for label in group.split_where(symbol => symbol == :typed(',')) {
      if trim(label).strip_prefix([Symbol.typed('-')]) is some(dropped) {
        labels.dropped.push(read_label(dropped))
      } else {
        labels.own.push(read_label(label))
      }
    }

    rest = trim(after)
  }

  (labels, rest)
}

fn read_label(symbols: [Symbol]) -> Text {
  if trim(symbols).is_empty() { fail Mistake.empty_label }
  term(symbols)
}

fn Block.finish(take self) -> List<Entry> {
  spec all = (old self).drafts
  claim if succeeds {
    result.size == all.size and every at, entry in result { identical(entry, all[at].entry) }
  }

  // A phrase can come between its word's senses, so the first slip may not be in the first draft.
  if @drafts.filter_map(draft => first_undefined(draft.entry)).min() is some(line) {
    fail Problem { line, mistake: :undefined }
  }

  var entries = List<Entry>()
  for at, draft in take @drafts {
    invariant entries.size == at and every i, entry in entries { identical(entry, all[i].entry) }

    entries.push(draft.entry)
  }

  entries
}

// A sense may be only a heading for senses or phrases, but one with nothing at all is a slip. A
// derived form needs no definition, and nor does a headword that only introduces derived forms.
fn first_undefined(entry: Entry) -> Int? {
  has_relatives = entry.origin is not none or not entry.derived.is_empty()
  for number, sense in entry.outline.senses {
    if not sense.parts.is_empty() or (number.is_empty() and has_relatives) { continue }
    if not entry.outline.senses.has(number + [1]) and entry.phrases_of(number).is_empty() {
      return sense.line
    }
  }

  none
}
