// Which bytes and characters a glossary may have, and which are dropped before it's read.
import unicode
import ./mistakes { Problem }

// Reports the first line that isn't UTF-8, in input that's known to have one.
pub fn encoding_problem(input: [u8]) -> Problem {
  at = input.split('\n').list().find_where(line => line.utf8() is none)
    else panic("text whose lines are all UTF-8 is UTF-8")
  Problem { line: at + 1, mistake: :not_utf8 }
}

// Pasted text and joined files bring characters that the glossary's compiler can't see.
pub fn without_invisibles(text: Str) -> Text {
  Text.from_chars(text.char_list().filter(char => not is_invisible(char)))
}

// Joiners and variation selectors aren't here, since they change the shapes of letters.
table is_invisible(char: Char) -> Bool {
  '\u{feff}'                            => true               // a byte order mark
  '\u{ad}' or '\u{200b}' or '\u{2060}'  => true               // where a line may wrap
  '\u{61c}' or '\u{200e}' or '\u{200f}' => true               // which way text runs
  '\u{202a}'..='\u{202e}' or '\u{2066}'..='\u{2069}' => true  // the same, for a stretch of text
  else                                  => false
}

// A tab is only a space. The two separators count, since an editor may show them as a line's end.
pub fn is_control(char: Char) -> Bool {
  char != '\t' and unicode.category(char) is :control | :line_separator | :paragraph_separator
}

pub fn has_control(text: Str) -> Bool { text.chars.any(char => is_control(char)) }
