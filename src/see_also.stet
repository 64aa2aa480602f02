// The pointers that lead a reader to a phrase from its other words.
import ./entries { Entry }
import ./glossary { Glossary }
import ./names { Name }

// Each word has the positions in `entries` of the phrases that it leads to, in order. They aren't
// names, since a long phrase would then be copied once for each of its words. A word is here
// even if homographs share it, though `phrases_for` gives them no phrases.
pub type WordIndex { entries: [Entry], by_word: Map<Text, List<Int>> }
  claim every word: Text {
    listed(@by_word, word) == positions(word, @entries, @entries.size)
  }

pub fn WordIndex.new(entries: [Entry]) -> WordIndex {
  claim identical(result.entries, entries)

  var by_word = Map<Text, List<Int>>()
  for at, entry in entries {
    invariant every word: Text { listed(by_word, word) == positions(word, entries, at) }

    add_position(edit by_word, other_words(entry), at)
  }

  WordIndex { entries, by_word }
}

fn add_position(edit by_word: Map<Text, List<Int>>, words: Set<Text>, at: Int) {
  claim every word: Text {
    listed(by_word, word) == listed(old by_word, word) + if words.has(word) { [at] } else { [] }
  }

  for added in words {
    invariant every word: Text {
      listed(by_word, word)
        == listed(old by_word, word)
          + if words.has(word) and not _rest.has(word) { [at] } else { [] }
    }

    by_word.get_or_insert(added, []).push(at)
  }
}

// Returns the phrases that this entry's "See also" line names. An entry that shares its spelling
// has none, since nothing says which homograph a phrase has in it.
pub fn WordIndex.phrases_for(self, name: Name, glossary: Glossary) -> List<Name> {
  proved require glossary.named(name) is not none

  // It's just the other phrases that this word leads to, once each and in the entries' order.
  claim if glossary.is_shared(name.spelling) {
    result.is_empty()
  } else {
    result
      == @entries
        .filter(entry => leads_to(name.spelling, entry))
        .map(entry => entry.name)
        .filter(phrase => phrase != name)
  }

  // A reader isn't sent to the entry itself, to a phrase of its own, or to one without its word.
  claim every phrase in result {
    phrase != name
      and stands_in(name.spelling.char_list(), phrase.spelling.char_list())
      and any entry in @entries {
        entry.name == phrase and entry.owner is some(owner) and owner.name != name
      }
  }

  // Nor is a reader sent to a phrase whose word could be another entry.
  claim every entry: Entry {
    if glossary.has(entry) and entry.name.spelling == name.spelling and not result.is_empty() {
      every other: Entry {
        if glossary.has(other) and other.name.spelling == name.spelling { other.name == entry.name }
      }
    }
  }

  prove every entry in @entries {
    if has_word(entry.name.spelling, name.spelling) {
      stands_in(name.spelling.char_list(), entry.name.spelling.char_list())
    }
  } by {
    parts_stand_alone(entry.name.spelling.char_list())
  }

  proof positions_pick_phrases(name.spelling, @entries, @entries.size)
  found = @by_word.get(name.spelling) else return []

  // Only a numbered entry can share its spelling, so the others are spared a slow lookup.
  if name.homograph is not none and glossary.is_shared(name.spelling) { return [] }

  phrases = found.map(at => @entries[at].name)
  prove phrases == @entries.filter(entry => leads_to(name.spelling, entry)).map(entry => entry.name)
  phrases.filter(phrase => phrase != name)
}

// Returns a phrase's words, less the one that it was written under. Any other entry has none.
fn other_words(entry: Entry) -> Set<Text> {
  claim every word: Text { result.has(word) == leads_to(word, entry) }

  var words = Set<Text>()
  owner = entry.owner else return words
  for word in split_words(entry.name.spelling) {
    if word != owner.name.spelling { words.add(word) }
  }

  words
}

fn split_words(spelling: Text) -> List<Text> {
  claim every word: Text { result.has(word) == has_word(spelling, word) }

  chars = spelling.char_list()
  parts = chars.split_where(char => char.is_space() or char is '-' | ',')
  parts.map(part => text_of(part))
}

// This is a function only so that it can have a claim. The proof of `split_words` needs to know,
// for each part, that texts with the same characters are equal.
fn text_of(chars: [Char]) -> Text {
  claim every word: Text { (result == word) == (chars == word.char_list()) } by {
    utf8_back(result, word)
  }

  Text.from_chars(chars)
}

// The rest is only for the claims.

spec fn leads_to(word: Text, phrase: Entry) -> Bool {
  phrase.owner is some(owner)
    and word != owner.name.spelling
    and has_word(phrase.name.spelling, word)
}

spec fn has_word(spelling: Text, word: Text) -> Bool {
  spelling.char_list().split_where(char => is_gap(char)).has(word.char_list())
}

spec fn is_gap(char: Char) -> Bool { char.is_space() or char == '-' or char == ',' }

// The word has no gap in it, and the spelling has it whole, with a gap or an end on each side.
spec fn stands_in(word: [Char], spelling: [Char]) -> Bool {
  (every char in word { not is_gap(char) })
    and any start in 0..spelling.size + 1 { stands_at(word, spelling, start) }
}

spec fn stands_at(word: [Char], spelling: [Char], start: Int) -> Bool {
  end = start + word.size
  0 <= start
    and end <= spelling.size
    and spelling[start..end] == word
    and (start == 0 or is_gap(spelling[start - 1]))
    and (end == spelling.size or is_gap(spelling[end]))
}

spec fn listed(by_word: Map<Text, List<Int>>, word: Text) -> [Int] { by_word.get(word) else [] }

// Where the phrases that a word leads to are, among the first `count` entries.
spec fn positions(word: Text, entries: [Entry], count: Int) -> [Int] {
  claim every at in result { 0 <= at < entries.size }

  if not 0 < count <= entries.size { return [] }
  positions(word, entries, count - 1)
    + if leads_to(word, entries[count - 1]) { [count - 1] } else { [] }
}

proof fn positions_pick_phrases(word: Text, entries: [Entry], count: Int) {
  require 0 <= count <= entries.size
  claim positions(word, entries, count).map(at => entries[at].name)
    == entries[..count].filter(entry => leads_to(word, entry)).map(entry => entry.name)

  if count > 0 { positions_pick_phrases(word, entries, count - 1) }
}

proof fn parts_stand_alone(spelling: [Char]) {
  claim every part in spelling.split_where(char => is_gap(char)) { stands_in(part, spelling) }
}
