// Escapes, tildes and spaces, as a line is scanned and in a whole glossary.
import ./expander { expand }
import ./helpers { reverse_of }

test "a backslash makes the next character ordinary" {
  expect scan(`a\~\\`) == [:typed('a'), :literal('~'), :literal('\\')]
  expect plain_text(scan(`\[a\] \< b`)) == "[a] < b"
  expect scan(`a\`) fails :trailing_backslash
}

test "a swung dash is a tilde, and two make a double tilde" {
  expect scan("~⁓ ⁓") == [:double_tilde, :typed(' '), :tilde]
  expect scan("~~~") fails :too_many_tildes
}

test "spaces are tidied" {
  expect plain_text(trim(scan(" \ta \t b\u{a0}"))) == "a b"
  expect trim(scan("  ")).is_empty()
}

test "control characters and leftover notation are refused" {
  expect scan("a\u{1b}[0m") fails :control_character
  expect plain_text(scan("a ] b")) fails :stray_mark(']')
  expect plain_text(scan("~")) fails :stray_mark('~')
}

test "any character can be escaped, except a control character" (generated: Char) {
  for char in [generated, '⁓', '~', '\\', ' ', '\r', '\u{7f}', '\u{9b}', '\u{2028}'] {
    if char is '\u{0}'..='\u{8}' | '\u{a}'..='\u{1f}' | '\u{7f}'..='\u{9f}' | '\u{2028}'
        | '\u{2029}' {
      expect scan("{char}") fails :control_character
      expect scan("\\{char}") fails :control_character
    } else {
      expect scan("\\{char}") == [:literal(if char == '\t' { ' ' } else { char })]
    }
  }
}

test "an escaped space isn't merged or trimmed" { expect term(scan(` \ a\  \ b\  `)) == " a   b " }

test "each mark is refused where it has no meaning, unless it's escaped" {
  mark = each("[]\{}<>|^".char_list())
  expect plain_text(scan("a{mark}")) fails :stray_mark(mark)
  expect plain_text(scan("a\\{mark}")) == "a{mark}"
}

test "an escaped mark doesn't end a headword, a label, a translation or a reference" {
  expect expand(`a\:b\[c\^2: x`) == "a:b[c^2\n  x\n"
  expect expand(`aft [a\]b]: \<x\> \{y\} \[z\]`) == "aft [a]b]\n  <x> \{y} [z]\n"
  expect reverse_of([`aft: {a\}b}`]) == ["a}b → aft"]
  expect expand(`C#\>: see <C\#\>>`) == "C#>\n  see C#>\n    → C#>: see C#>\n"
}

test "a mark that a tilde brings is an ordinary character" {
  expect expand(`a,b\]\}#\> [~, a]: {~} <~>`, only: :entries)
    == "a,b]}#> [a,b]}#>, a]\n  a,b]}#> a,b]}#>\n    → a,b]}#> [a,b]}#>, a]: a,b]}#> a,b]}#>\n"
}
