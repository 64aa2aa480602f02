// Reads the lines of a glossary into entries, a headword at a time. nesting.stet says which entry
// each line belongs to, and drafts.stet reads it into that entry. The terms in the claims are
// defined in scope.stet, and their proofs are in scope_proofs.stet.
part drafts, lost_indents, nesting, scope, scope_proofs

import unicode
import ./comments { comment_problems, content_lines, content_symbols }
import ./definitions { read_definition }
import ./encoding { encoding_problem, without_invisibles }
import ./entries { Entry, Opening }
import ./labels { read_labels }
import ./lines { Line }
import ./mistakes { Mistake, Problem }
import ./names { Name }
import ./outlines { Outline, Sense, SenseNumber, is_next, read_number }
import ./spellings { Word, read_derived_word, read_word, split_spelling }
import ./symbols { Symbol, past, split_before }
import ./tildes { TildeText }

pub data Reading { entries: List<Entry> = [], problems: List<Problem> = [] }

// A headword's line and the indented lines beneath it, as they've been read so far.
type Block {
  drafts: List<Draft>,  // These are in the order that they begin, so the headword's is first.
  word_draft: Int,  // This is where the word in scope is: the headword, or its latest derived form.
}

// Reports only the first mistake in each entry, since those after it often follow from it.
pub fn read(input: [u8]) -> Reading {
  claim if result.problems.is_empty() {
    input.utf8() is some(whole)
      and read_lines(content_lines(without_invisibles(whole).lines())).problems.is_empty()
      and identical(
        result.entries,
        read_lines(content_lines(without_invisibles(whole).lines())).entries,
      )
  }

  text = input.utf8() else return Reading { problems: [encoding_problem(input)] }
  visible = without_invisibles(text)
  all = visible.lines()
  var reading = read_lines(content_lines(all))
  reading.problems.append(comment_problems(all))
  reading
}

fn read_lines(lines: [Line]) -> Reading {
  // Unless a mistake is reported, each line is kept, and is read with the word that's in scope.
  claim if result.problems.is_empty() {
    every at in 0..lines.size {
      any entry in result.entries { has_line(entry, lines, at) }
    }
  }

  // No entry has a sense or a phrase that wasn't written under it.
  claim every entry in result.entries { has_only_its_lines(entry, lines) }

  // Unless a mistake is reported, each line keeps the rules for indents.
  claim if result.problems.is_empty() {
    every at in 0..lines.size { is_well_placed(lines, at) }
  }

  // Unless a mistake is reported, each phrase is linked with its owner, and inherits from it.
  claim if result.problems.is_empty() {
    every at in 0..lines.size { is_linked(result.entries, lines, at) }
  }

  var reading = Reading {}, start = 0
  while start < lines.size {
    end = start + 1 + indented_count(lines[start + 1..])
    reading.entries.append(read_block(lines, start, end)) catch problem {
      reading.problems.push(problem)
    }

    start = end
  }

  reading
}

fn indented_count(lines: [Line]) -> Int {
  lines.find_where(line => not line.is_indented()) else lines.size
}

// Reads a headword's line and the indented lines beneath it. Returns its entry, and then one for
// each derived form and phrase.
fn read_block(lines: [Line], start: Int, end: Int) -> List<Entry> {
  proved require 0 <= start < end <= lines.size
  proved require every at in start + 1..end { lines[at].is_indented() }
  claim if succeeds {
    every at in start..end {
      any entry in result { has_line(entry, lines, at) }
    }
  }

  claim if succeeds {
    every entry in result { has_only_its_lines(entry, lines) }
  }

  claim if succeeds {
    every at in start..end { is_well_placed(lines, at) and is_linked(result, lines, at) }
  }

  headword = read_headword(lines[start], lines[..start]) catch mistake {
    fail lines[start].problem(mistake)
  }

  var block = Block { drafts: [headword], word_draft: 0 }
  var nesting = Nesting { start, word_line: start, latest: start }
  proof headword_begins_block(block, nesting, lines, start)
  for at in start + 1..end {
    // The lines so far are kept and well placed, and the state is what looking back would find.
    invariant has_read(block.drafts, lines, start, at) and is_in_scope(block, lines, start, at)

    // `nesting.place` relies on this to give the next line its role.
    invariant is_nesting(nesting, lines, start, at)
    invariant every done in start..at { is_well_placed(lines, done) }

    block.read_indented(lines, start, at, nesting.place(lines, at)) catch mistake {
      fail lines[at].problem(mistake)
    }
  }

  spec drafts = block.drafts
  entries = block.finish()
  proof entries_keep_lines(drafts, entries, lines, start, end)
  entries
}

fn Block.read_indented(edit self, lines: [Line], start: Int, at: Int, role: Role) {
  proved require is_next_line(self, lines, start, at) and has_role(lines, at, role)
  claim if succeeds {
    has_read(@drafts, lines, start, at + 1) and is_in_scope(self, lines, start, at + 1)
  }

  line = lines[at]
  match role {
    :form => {
      form = @drafts[0].read_derived_form(line)
      @word_draft = @drafts.size
      @drafts.push(form)
      proof form_is_read(old self, self, lines, start, at)
    }
    :sense => {
      @drafts[@word_draft].add_sense(line)
      proof sense_is_read(old self, self, lines, start, at, @word_draft)
    }
    :phrase(owner) => {
      owner_draft = if lines[owner].is_indented() { @word_draft } else { 0 }
      number = lines[owner].sense_number()
      phrase = @drafts[owner_draft].read_phrase(line, number)
      @drafts.push(phrase)
      proof phrase_is_read(old self, self, lines, start, at, owner, number, owner_draft)
    }
    :phrase_sense => {
      last = @drafts.size - 1
      @drafts[last].add_sense(line)
      proof sense_is_read(old self, self, lines, start, at, last)
    }
  }
}

fn Block.finish(take self) -> List<Entry> {
  spec all = (old self).drafts
  claim if succeeds {
    result.size == all.size and every at, entry in result { identical(entry, all[at].entry) }
  }

  // A phrase can come between its word's senses, so the first slip may not be in the first draft.
  if @drafts.filter_map(draft => draft.entry.first_undefined_line()).min() is some(line) {
    fail Problem { line, mistake: :undefined }
  }

  var entries = List<Entry>()
  for at, draft in take @drafts {
    invariant entries.size == at and every i, entry in entries { identical(entry, all[i].entry) }

    entries.push(draft.entry)
  }

  entries
}
