// The text of a sense, and what's marked in it.
import ./mistakes { Mistake }
import ./names { Name, split_homograph }
import ./outlines { SenseNumber, read_number }
import ./symbols { Symbol, enclosed, past, plain_text, split_before, term, trim, up_to }

pub type Part = words(Text) | translation(Text) | reference(Reference)

// This is what was written, so the name may lack its homograph number, or name nothing at all.
pub data Reference { name: Name, number: SenseNumber }

// `owner` is the entry that the definition is in.
pub fn read_definition(symbols: [Symbol], owner: Name) -> List<Part> {
  if symbols.has(:typed('[')) { fail Mistake.misplaced_label }

  var parts = List<Part>(), rest = trim(symbols)
  while not rest.is_empty() {
    if enclosed(rest, '<', '>') is some((inside, after)) {
      parts.push(:reference(read_reference(inside, owner)))
      rest = after
    } else if enclosed(rest, '{', '}') is some((inside, after)) {
      if trim(inside).is_empty() { fail Mistake.empty_translation }
      parts.push(:translation(term(inside)))
      rest = after
    } else {
      (words, after) = split_before(rest, ['<', '{'])
      parts.push(:words(plain_text(words)))
      rest = after
    }
  }

  parts
}

// Reads `bow^2 #1.1`. With no word it's about its own entry, and with no sense about a whole entry.
fn read_reference(symbols: [Symbol], owner: Name) -> Reference {
  spec named = up_to(symbols, '#')
  spec has_name = any symbol in named { not symbol.is_space() }

  // `<#2>` names the entry that it's written in, homograph number and all, and is never refused.
  claim if not has_name
      and past(symbols, '#') is some(digits)
      and term(digits) returns text
      and read_number(text) is some(counts) {
    succeeds and result.name == owner and result.number == counts
  }

  claim if succeeds and not has_name { result.name == owner }

  // Any other has the spelling and the homograph number that were written, and never its owner's.
  claim if succeeds and has_name {
    result.name
      == Name { spelling: term(split_homograph(named).0), homograph: split_homograph(named).1 }
  }

  claim if succeeds {
    if past(symbols, '#') is some(digits) {
      read_number(term(digits)) == result.number
    } else {
      result.number.is_empty()
    }
  }

  (written, sense) = split_before(symbols, ['#'])
  number: SenseNumber = if sense.is_empty() {
    []
  } else {
    read_number(term(sense[1..])) else fail Mistake.bad_reference
  }

  (word, homograph) = split_homograph(written)
  if not word.is_empty() {
    return Reference { name: Name { spelling: term(word), homograph }, number }
  }

  if homograph is not none or number.is_empty() { fail Mistake.bad_reference }
  Reference { name: owner, number }
}
