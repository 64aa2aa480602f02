// The text of a sense, and what's marked in it.
import unicode
import ./mistakes { Mistake }
import ./names { Name, split_homograph }
import ./outlines { SenseNumber, dotted, read_number }
import ./symbols {
  Symbol, enclosed, is_combining, past, plain_text, split_before, term, trim, up_to,
}

pub type Part = words(Text) | translation(Text) | reference(Reference)

// What was written in `<…>`. The name may lack its homograph number, or name nothing at all.
pub data Reference { name: Name, number: SenseNumber }

// `implied` is the entry that a reference such as `<#2>` is about. If it's none, that's refused.
pub fn read_definition(symbols: [Symbol], implied: Name?) -> List<Part> {
  spec text = trim(symbols)

  // Each typed { begins a translation, and each typed < a reference, which is read in this entry.
  claim if succeeds {
    every at, symbol in text {
      if opens(symbol) {
        any part in result { is_marked(part, text[at..], implied) }
      }
    }
  }

  // There's no other translation or reference.
  claim if succeeds {
    every part in result {
      part is :words(_) or any at in 0..text.size { is_marked(part, text[at..], implied) }
    }
  }

  if symbols.has(:typed('[')) { fail Mistake.misplaced_label }

  var parts = List<Part>(), rest = trim(symbols)
  while not rest.is_empty() {
    spec done = text.size - rest.size

    invariant 0 <= done and rest == text[done..]
    invariant every at in 0..done {
      if opens(text[at]) {
        any part in parts { is_marked(part, text[at..], implied) }
      }
    }

    (part, after) = read_part(rest, implied)
    parts.push(part)
    if needs_space(rest[..rest.size - after.size], after) { parts.push(:words(" ")) }
    rest = after
  }

  parts
}

spec fn opens(symbol: Symbol) -> Bool { symbol is :typed('{') | :typed('<') }

// Whether the symbols begin with this translation or reference.
spec fn is_marked(part: Part, symbols: [Symbol], implied: Name?) -> Bool {
  opaque
  match part {
    :translation(translation) => symbols.first() is some(:typed('{'))
      and term(up_to(symbols[1..], '}')) returns written
      and written == translation
    :reference(reference) => symbols.first() is some(:typed('<'))
      and read_reference(up_to(symbols[1..], '>'), implied) returns written
      and written == reference
    :words(_) => false
  }
}

// Reads the first part, and returns what follows it.
fn read_part(symbols: [Symbol], implied: Name?) -> (Part, [Symbol]) {
  proved require not symbols.is_empty()
  claim if succeeds {
    result.1.size < symbols.size and result.1 == symbols[symbols.size - result.1.size..]
  }

  claim if succeeds {
    if opens(symbols[0]) { is_marked(result.0, symbols, implied) } else { result.0 is :words(_) }
  }

  // It doesn't swallow the start of another.
  claim if succeeds {
    every at in 1..symbols.size - result.1.size { not opens(symbols[at]) }
  }

  if enclosed(symbols, '<', '>') is some((inside, after)) {
    (:reference(read_reference(inside, implied)), after)
  } else if enclosed(symbols, '{', '}') is some((inside, after)) {
    if trim(inside).is_empty() { fail Mistake.empty_translation }
    (:translation(term(inside)), after)
  } else {
    (words, after) = split_before(symbols, ['<', '{'])
    (:words(plain_text(words)), after)
  }
}

// A space just inside a bracket is no part of what's marked, but may be all that parts two words.
fn needs_space(before: [Symbol], after: [Symbol]) -> Bool {
  last = before.last() else return false
  first = after.first() else return false
  has_space = (last is :typed('}' | '>') and before[before.size - 2].is_space())
    or (first is :typed('{' | '<') and after.get(1) is some(second) and second.is_space())
  has_space and is_in_word(last) and is_in_word(first)
}

// A translation or a reference counts as a word, whatever it begins or ends with.
fn is_in_word(symbol: Symbol) -> Bool {
  match symbol {
    :typed('{' | '}' | '<' | '>') => true
    :typed(char) | :literal(char) =>
      unicode.is_letter(char) or unicode.is_digit(char) or is_combining(char)
    :tilde | :double_tilde => false
  }
}

// Reads `bow^2 #1.1`. With no word it's about `implied`, and with no sense about a whole entry.
fn read_reference(symbols: [Symbol], implied: Name?) -> Reference {
  claim if succeeds {
    every symbol in symbols { not opens(symbol) }
  }

  spec named = up_to(symbols, '#')
  spec has_name = any symbol in named { not symbol.is_space() }

  // `<#2>` names the implied entry, homograph number and all, and is refused only if there's none.
  claim if not has_name
      and implied is some(name)
      and past(symbols, '#') is some(digits)
      and term(digits) returns text
      and read_number(text) is some(counts) {
    succeeds and result.name == name and result.number == counts
  }

  claim if succeeds and not has_name { implied == result.name }

  // Any other has the spelling and the homograph number that were written, whatever is implied.
  claim if succeeds and has_name {
    result.name
      == Name { spelling: term(split_homograph(named).0), homograph: split_homograph(named).1 }
  }

  claim if succeeds {
    if past(symbols, '#') is some(digits) {
      read_number(term(digits)) == result.number
    } else {
      result.number.is_empty()
    }
  }

  (written, sense) = split_before(symbols, ['#'])
  prove written == named
  prove if past(symbols, '#') is some(digits) { not sense.is_empty() and digits == sense[1..] }
  number: SenseNumber = if sense.is_empty() {
    []
  } else {
    read_number(term(sense[1..])) else fail Mistake.bad_reference
  }

  (word, homograph) = split_homograph(written)
  if not word.is_empty() {
    return Reference { name: Name { spelling: term(word), homograph }, number }
  }

  if homograph is not none or number.is_empty() { fail Mistake.bad_reference }
  Reference { name: implied else fail Mistake.unnamed_reference(dotted(number)), number }
}
