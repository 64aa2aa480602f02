// Reads the spelling that begins a headword's, a derived form's or a phrase's line.
import unicode
import ./mistakes { Mistake }
import ./names { Name, split_homograph }
import ./symbols { Symbol, split_before, trim, with_plain_spaces }
import ./tildes { TildeText, split_at_bar }

// A headword or a derived form, as the lines in its scope see it. A reference such as `<#2>` means
// its name, and a tilde its text.
pub data Word { name: Name, tilde: TildeText }

// Splits a headword's, a form's or a phrase's line before its labels or its definition.
pub fn split_spelling(symbols: [Symbol]) -> ([Symbol], [Symbol]) {
  (written, rest) = split_before(symbols, ['[', ':'])
  if cuts_number(written, rest) { fail Mistake.colon_between_digits }
  (written, rest)
}

// The colon in `2:1 purchase` may be meant as part of the word, but not the one in `fathom^1:6`.
// `\2:1` counts too, since its backslash only says that the line isn't a sense.
fn cuts_number(written: [Symbol], rest: [Symbol]) -> Bool {
  written.last() is some(:typed('0'..='9') | :literal('0'..='9'))
    and rest is [:typed(':'), :typed('0'..='9'), ..]
    and not written.has(:typed('^'))
}

pub fn read_word(written: [Symbol]) -> Word {
  (word, homograph) = split_homograph(written)
  tilde = split_at_bar(with_plain_spaces(word))
  Word { name: Name { spelling: unicode.nfc(tilde.spelling()), homograph }, tilde }
}

pub fn read_derived_word(headword: TildeText, written: [Symbol]) -> Word {
  (word, homograph) = split_before(written, ['^'])
  read_word(headword.expand_form(trim(word)) + headword.expand(homograph))
}
