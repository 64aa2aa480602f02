// The pointers that lead a reader to a phrase from its other words.
import unicode
import ./entries { Entry }
import ./names { Name }

// Each word has the positions in `entries` of the phrases that it leads to, in order. They aren't
// names, since a long phrase would then be copied once for each of its words.
pub type WordIndex { entries: [Entry], by_word: Map<Text, List<Int>> }

pub fn WordIndex.new(entries: [Entry]) -> WordIndex {
  var by_word = Map<Text, List<Int>>()
  for at, entry in entries {
    for word in other_words(entry) { by_word.get_or_insert(word, []).push(at) }
  }

  WordIndex { entries, by_word }
}

// Returns the phrases that this entry's "See also" line names.
pub fn WordIndex.phrases_for(self, name: Name) -> List<Name> {
  positions = @by_word.get(name.spelling) else return []
  positions.map(at => @entries[at].name).filter(phrase => phrase != name)
}

// Returns a phrase's words, less the one that it was written under. Any other entry has none.
fn other_words(entry: Entry) -> Set<Text> {
  var words = Set<Text>()
  owner = entry.owner else return words
  for word in unicode.split_where(entry.name.spelling, char => parts_words(char)) {
    if word != owner.name.spelling { words.add(word) }
  }

  words
}

fn parts_words(char: Char) -> Bool { char.is_space() or char is '-' | ',' }
