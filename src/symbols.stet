// Turns a line into symbols, so that later steps can tell notation from ordinary characters.
import unicode
import ./encoding { is_control }
import ./mistakes { Mistake }

pub type Symbol =
  | typed(Char)    // This may be notation, such as a bracket.
  | literal(Char)  // This is never notation: it was escaped, or came from a tilde.
  | tilde
  | double_tilde

// Reads escapes and tildes, and shortens each run of spaces and tabs to one space.
pub fn scan(line: Str) -> List<Symbol> {
  var symbols = List<Symbol>(), is_escaped = false
  for written in line.chars {
    char = if written == '\t' { ' ' } else { written }
    if is_control(char) { fail Mistake.control_character }

    if is_escaped {
      symbols.push(:literal(char))
      is_escaped = false
    } else if char == '\\' {
      is_escaped = true
    } else if char is '~' | '⁓' {
      push_tilde(edit symbols)
    } else if char != ' ' or not symbols.ends_with([Symbol.typed(' ')]) {
      symbols.push(:typed(char))
    }
  }

  if is_escaped { fail Mistake.trailing_backslash }
  symbols
}

pub fn is_combining(char: Char) -> Bool {
  unicode.category(char) is :nonspacing_mark | :spacing_mark
}

fn push_tilde(edit symbols: List<Symbol>) {
  match symbols.last() {
    some(:double_tilde) => fail Mistake.too_many_tildes
    some(:tilde) => symbols[symbols.size - 1] = :double_tilde
    else => symbols.push(:tilde)
  }
}

pub fn Symbol.is_space(self) -> Bool { self is :typed(char) and char.is_space() }

pub fn trim(symbols: [Symbol]) -> [Symbol] {
  // Only spaces are dropped, and none is left at either end.
  spec start = symbols.find_where(symbol => not symbol.is_space()) else 0
  claim start + result.size <= symbols.size and result == symbols[start..start + result.size]
  claim every at, symbol in symbols { start <= at < start + result.size or symbol.is_space() }
  claim result.is_empty() or not (result[0].is_space() or result[result.size - 1].is_space())

  first = symbols.find_where(symbol => not symbol.is_space()) else return symbols[..0]
  last = symbols.find_last_where(symbol => not symbol.is_space()) else panic("first isn't a space")
  symbols[first..last + 1]
}

// Returns the characters of symbols that should hold no more notation, and refuses any that do.
pub fn characters(symbols: [Symbol]) -> List<Char> {
  claim if succeeds { spells(symbols, result) }
  claim if succeeds {
    not symbols.has(:typed('<')) and not symbols.has(:typed('{'))
  }

  symbols.map(symbol => match symbol {
    :typed(char) if char is '[' | ']' | '{' | '}' | '<' | '>' | '|' | '^' =>
      fail Mistake.stray_mark(char)
    :typed(char) | :literal(char) => char
    :tilde | :double_tilde => fail Mistake.stray_mark('~')
  })
}

pub spec fn spells(symbols: [Symbol], chars: [Char]) -> Bool {
  symbols.size == chars.size
    and every at, char in chars { symbols[at] == :typed(char) or symbols[at] == :literal(char) }
}

pub fn plain_text(symbols: [Symbol]) -> Text { Text.from_chars(characters(symbols)) }

// Returns a headword, a label or a translation as it's compared. An accented letter can be typed
// as one character or two, and both are the same spelling.
pub fn term(symbols: [Symbol]) -> Text { unicode.nfc(plain_text(with_plain_spaces(trim(symbols)))) }

// Makes each run of spaces one plain space, so that a no-break space isn't another spelling.
pub fn with_plain_spaces(symbols: [Symbol]) -> List<Symbol> {
  // Only spaces are changed.
  claim result.filter(symbol => not symbol.is_space())
    == symbols.filter(symbol => not symbol.is_space())
  claim every symbol in symbols { symbol.is_space() or result.has(symbol) }

  var tidied = List<Symbol>()
  for symbol in symbols {
    if not symbol.is_space() {
      tidied.push(symbol)
    } else if not tidied.ends_with([Symbol.typed(' ')]) {
      tidied.push(:typed(' '))
    }
  }

  tidied
}

// What comes before a mark, or everything if it isn't there.
pub spec fn up_to(symbols: [Symbol], mark: Char) -> [Symbol] {
  symbols[..symbols.find(:typed(mark)) else symbols.size]
}

// What follows a mark, if it's there.
pub spec fn past(symbols: [Symbol], mark: Char) -> [Symbol]? {
  symbols[(try symbols.find(:typed(mark))) + 1..]
}

// Splits before the first of some marks. If there's none, the second part is empty.
pub fn split_before(symbols: [Symbol], marks: [Char]) -> ([Symbol], [Symbol]) {
  // Nothing is lost, and the split is at the first mark that was typed, never at an escaped one.
  claim result.0 + result.1 == symbols
  claim every mark in marks { not result.0.has(:typed(mark)) }
  claim result.1.is_empty() or any mark in marks { result.1[0] == :typed(mark) }

  at = symbols.find_where(symbol => symbol is :typed(char) and marks.has(char)) else symbols.size
  (symbols[..at], symbols[at..])
}

// If the symbols begin with `open`, returns what's between it and `close`, and what follows.
pub fn enclosed(symbols: [Symbol], open: Char, close: Char) -> ([Symbol], [Symbol])? {
  // Only a typed bracket opens, and only the first typed bracket after it closes.
  spec is_opened = symbols.size > 0 and symbols[0] == :typed(open)
  claim fails == (is_opened and not symbols[1..].has(:typed(close)))
  claim if succeeds { (result is not none) == is_opened }
  claim if succeeds and result is some((between, after)) {
    symbols == [Symbol.typed(open)] + between + [Symbol.typed(close)] + after
      and not between.has(:typed(close))
  }

  inside = try symbols.strip_prefix([Symbol.typed(open)])
  end = inside.find(:typed(close)) else fail Mistake.unclosed(open)
  (inside[..end], inside[end + 1..])
}
