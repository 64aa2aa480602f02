// What a tilde stands for.
import unicode
import ./mistakes { Mistake }
import ./symbols { Symbol, characters, is_combining, past, spells, up_to }

// A headword's or a derived form's spelling, split at its bar. With no bar, all of it is the stem.
pub data TildeText { stem: List<Char>, ending: List<Char> }

// Reads a spelling such as `navigat|e`.
pub fn split_at_bar(written: [Symbol]) -> TildeText {
  // The stem is exactly what's before the bar, and the ending is what's after it.
  claim if succeeds {
    if written.find(:typed('|')) is some(bar) {
      spells(written[..bar], result.stem) and spells(written[bar + 1..], result.ending)
    } else {
      spells(written, result.stem) and result.ending.is_empty()
    }
  }

  if written.is_empty() { fail Mistake.empty_headword }
  bar = written.find(:typed('|')) else return TildeText { stem: characters(written), ending: [] }

  stem = written[..bar]
  ending = written[bar + 1..]
  if stem.is_empty() or stem[bar - 1].is_space() or ending.is_empty() or ending.has(:typed('|')) {
    fail Mistake.misplaced_bar
  }

  TildeText { stem: characters(stem), ending: characters(ending) }
}

pub fn TildeText.spelling(self) -> Text { Text.from_chars(@stem + @ending) }

// Replaces each tilde. What goes in is literal, so a spelling can't bring notation into the line.
pub fn TildeText.expand(self, line: [Symbol]) -> List<Symbol> {
  claim result == range_list(0, line.size).flat_map(at => meaning(self, line, at))

  // No tilde is left, and no notation appears that wasn't in the line.
  claim every symbol in result {
    symbol is :literal(_) or (symbol is :typed(_) and line.has(symbol))
  }

  var expanded = List<Symbol>()
  for at, symbol in line {
    match symbol {
      :tilde if begins_ending(line[at + 1..]) => expanded.append(literals(@stem))
      :tilde | :double_tilde => expanded.append(literals(@stem) + literals(@ending))
      :typed(_) | :literal(_) => expanded.push(symbol)
    }
  }

  expanded
}

// Expands a derived form's spelling. Under `navigat|e`, `circum~` becomes `circumnavigat|e`.
pub fn TildeText.expand_form(self, word: [Symbol]) -> List<Symbol> {
  // A form that ends in a tilde and has no bar gets one before the headword's ending, if there is
  // one. Nothing else is added or lost.
  claim if word.last() is some(:tilde | :double_tilde)
      and not word.has(:typed('|'))
      and not @ending.is_empty() {
    past(result, '|') is some(ending)
      and spells(ending, @ending)
      and up_to(result, '|') + ending == @expand(word)
  } else {
    result == @expand(word)
  }

  var expanded = @expand(word)
  keeps_bar = word.last() is some(:tilde | :double_tilde) and not word.has(:typed('|'))
  if keeps_bar and not @ending.is_empty() {
    expanded.insert(expanded.size - @ending.size, :typed('|'))
  }

  expanded
}

// What the symbol at a position stands for.
spec fn meaning(tilde: TildeText, line: [Symbol], at: Int) -> [Symbol] {
  symbol = line.get(at) else return []
  if symbol is :typed(_) | :literal(_) { return [symbol] }

  stem = tilde.stem.map(char => Symbol.literal(char))
  is_derived = symbol is :tilde and begins_ending(line[at + 1..])
  if is_derived { stem } else { stem + tilde.ending.map(char => Symbol.literal(char)) }
}

// A bar counts, for a derived form such as `~|ion` that keeps its headword's stem. A joiner only
// shapes the letters beside it, so what follows it decides.
fn begins_ending(rest: [Symbol]) -> Bool {
  some(:typed(char)) = rest.first_where(symbol => not is_joiner(symbol)) else return false
  char == '|' or unicode.is_letter(char) or is_combining(char)
}

fn is_joiner(symbol: Symbol) -> Bool { symbol is :typed('\u{200c}' | '\u{200d}') }

fn literals(chars: [Char]) -> List<Symbol> { chars.map(char => Symbol.literal(char)) }
