// The order of words in a dictionary.
import unicode

// Words sort letter by letter, whatever their case, accents, spaces and punctuation. The spelling
// itself breaks ties, so that the order doesn't depend on the order of the input.
pub fn sort_key(word: Str) -> (Text, Text) {
  var letters = ""
  for char in unicode.fold_full(unicode.nfkd(word)).chars {
    if base_letters(char) is some(base) {
      letters.add(base)
    } else if unicode.is_letter(char) or unicode.is_digit(char) {
      letters.push_char(char)
    }
  }

  (letters, word)
}

// These are the common Latin letters that Unicode doesn't split into a letter and an accent.
table base_letters(char: Char) -> Str? {
  'æ'        => "ae"
  'œ'        => "oe"
  'ø'        => "o"
  'ł'        => "l"
  'đ' or 'ð' => "d"
  'ı'        => "i"
  else       => none
}

test "case, accents, ligatures and spaces don't move a word" {
  sorted = [
    "420", "Écoute", "écoute", "étai", "lee shore", "leeward", "lee-way", "nœud", "nord", "якорь",
  ]
  expect sorted.reversed().sorted_by(word => sort_key(word)) == sorted.list()
}

test "a special letter sorts with its plain ones, and digits count" {
  expect sort_key("Æ œ ø ł đ ð ı ﬁ 1-2²").0 == "aeoeolddifi122"
}
