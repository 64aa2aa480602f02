// Whole glossaries that use many rules at once. The tests of each rule have a file of their own.

const example: [u8] = embed "../examples/boating.txt"
const example_expanded: [u8] = embed "../examples/boating.expanded.txt"

expect expand(example).bytes == example_expanded

test "a glossary may have a byte order mark, CR LF, swung dashes and periods after its numbers" {
  glossary = "\u{feff}moor|ing [nautical] [usu. ⁓⁓s]\r\n"
    + "  1. [harbor, nautical] a ⁓ for ⁓ed boats\r\n"
    + "    1.1. the ⁓'s buoy\r\n"
    + "  2. a ⁓-line"
  expect expand(glossary) == """
    mooring [nautical, usu. moorings]
      1 [nautical, usu. moorings, harbor] a mooring for moored boats
        1.1 [nautical, usu. moorings, harbor] the mooring's buoy
      2 [nautical, usu. moorings] a mooring-line

    """
}

test "wording that only looks like a cut number, a comment or a lost indent is kept" {
  glossary = """
    2\\:1 purchase: a tackle that gives 2:1: \{palan}
    fathom^1:6 feet
    jib
      1 a #3 ~, marked \\# on its bag
      2 see <jib # 1> and <2:1 purchase>
      + ~ber
    420: a dinghy
    \\1: a numeral pennant
    """
  expect expand(glossary) == """
    1
      a numeral pennant

    2:1 purchase
      a tackle that gives 2:1: palan

    420
      a dinghy

    fathom¹
      6 feet

    jib
      1 a #3 jib, marked # on its bag
      2 see jib (sense 1) and 2:1 purchase
        → jib (sense 1): a #3 jib, marked # on its bag
        → 2:1 purchase: a tackle that gives 2:1: palan
      Derived forms: jibber

    jibber
      Derived from: jib

    Reverse word list
    -----------------
    palan → 2:1 purchase

    """
}

table Damage      | byte: u8 {
  tilde           | '~'
  bar             | '|'
  caret           | '^'
  hash            | '#'
  plus            | '+'
  colon           | ':'
  backslash       | '\\'
  open_label      | '['
  close_label     | ']'
  open_brace      | '{'
  open_reference  | '<'
  close_reference | '>'
  digit           | '1'
  space           | ' '
  newline         | '\n'
  not_utf8        | 0xff
}

test "a damaged glossary is expanded with no tilde left, or refused with its lines" (
  edits: List<(u16, Damage?)>,
) {
  var input = copy example
  for (position, damage) in edits.first_items(3) {
    at = Int(position) % input.size
    if damage is some(chosen) { input[at] = chosen.byte } else { _ = input.remove(at) }
  }

  output = expand(input) catch rejected {
    expect not rejected.problems.is_empty()
    expect rejected.problems.all(problem => 1 <= problem.line <= input.split('\n').count())
    return
  }

  expect not output.has('~') or input.contains(`\~`)
}
