// How an entry is told from others with the same spelling.
import ./alphabet
import ./mistakes { Mistake }
import ./outlines { read_count, read_number }
import ./symbols { Symbol, past, split_before, term, trim, up_to }

pub data Name { spelling: Text, homograph: Int? = none }

const marks: List<Char> = ['\\', '~', '⁓', '|', '^', ':', '#', '[', ']', '{', '}', '<', '>']
const superscripts: List<Char> = ['⁰', '¹', '²', '³', '⁴', '⁵', '⁶', '⁷', '⁸', '⁹']

// Splits `bow^2` into the word and its homograph number.
pub fn split_homograph(symbols: [Symbol]) -> ([Symbol], Int?) {
  claim if succeeds { result.0 == trim(up_to(symbols, '^')) }
  claim if succeeds {
    if past(symbols, '^') is some(digits) {
      result.1 is not none and result.1 == read_count(term(digits))
    } else {
      result.1 is none
    }
  }

  (before, suffix) = split_before(symbols, ['^'])
  word = trim(before)

  // If `bow²` were taken as a spelling, it would print just as `bow^2` does, and so would its
  // tildes.
  if word.last() is some(:typed(char)) and superscripts.has(char) { fail Mistake.typed_superscript }

  if suffix.is_empty() { return (word, none) }
  (word, read_count(term(suffix[1..])) else fail Mistake.bad_homograph)
}

// Returns the name as it's printed, such as "bow²".
pub fn Name.printed(self) -> Text {
  var text = copy @spelling
  if @homograph is some(number) {
    for digit in "{number}".bytes { text.push_char(superscripts[digit - '0']) }
  }

  text
}

// Returns the name as it's typed, such as "bow^2".
pub fn Name.typed(self) -> Text {
  word = escaped(@spelling)
  if @homograph is some(number) { "{word}^{number}" } else { word }
}

// Returns a spelling as it's typed at the start of a line, where it mustn't look like a sense, a
// derived form or a phrase.
pub fn typed_headword(spelling: Str) -> Text {
  word = escaped(spelling)
  has_number = word.cut(' ') is (first, some(_)) and read_number(first) is not none
  if has_number or word.starts_with("+") or word.starts_with("*") { "\\{word}" } else { word }
}

// Puts a backslash before each character that wouldn't be read back as itself.
fn escaped(spelling: Str) -> Text {
  chars = spelling.char_list()
  var text = ""
  for at, char in chars {
    is_last = at == chars.size - 1
    is_between_words = char == ' ' and at > 0 and chars[at - 1] != ' ' and not is_last
    if marks.has(char)
        or (char.is_space() and not is_between_words)
        or (is_last and superscripts.has(char)) {
      text.push('\\')
    }

    text.push_char(char)
  }

  text
}

pub fn Name.sort_key(self) -> ((Text, Text), Int) {
  (alphabet.sort_key(@spelling), @homograph else 0)
}
