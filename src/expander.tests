import ./helpers { problems, reverse_of }
import ./messages

const bows = "bow^1 [nautical]\n  1 the front\n    1.1 [rowing] its rower\nbow^2\n  1 a knot\n"

test "a reference is printed in full, and quotes its sense with that sense's own labels" {
  expect expand(bows + "aft [old]: not <bow^1 #1.1>, <bow^2#1> or <bow^2 #1>").starts_with("""
    aft [old]
      not bow¹ (sense 1.1), bow² (sense 1) or bow² (sense 1)
        → bow¹ (sense 1.1) [nautical, rowing]: its rower
        → bow² (sense 1): a knot

    """)
}

test "a reference with no word stays in its own homograph" {
  expect expand(bows + "  2 like <#1>")
    .ends_with("  2 like bow² (sense 1)\n    → bow² (sense 1): a knot\n")
}

test "a reference can have a tilde, lead to a derived form, and lead in a circle" {
  expect expand("row^1: see <~er>\n  + ~er: see <row>") == """
    row¹
      see rower
        → rower: see row¹
      Derived forms: rower

    rower
      see row¹
        → row¹: see rower
      Derived from: row¹

    """
}

test "a reference that could mean two words, or none, is refused" {
  expect problems(bows + "z: <bow #1.1>\ny: <bow^3>, <Bow>\nx: <bow^2 #1.1>, <x^1>, <#1>") == [
    "6: {messages.ambiguous("bow")}",
    "7: {messages.unknown_entry("bow^3")}",
    "7: {messages.unknown_entry("Bow")}",
    "8: {messages.unknown_sense("bow^2", "1.1")}",
    "8: {messages.unknown_entry("x^1")}",
    "8: {messages.unknown_sense("x", "1")}",
  ]
}

test "a reference has to be well formed" {
  expect problems("aft: <{each("", "#", "aft #a", "^1 #1")}>")
    == ["1: expected a reference such as <stern>, <bow^1 #2.1> or <#2>"]
  expect problems("aft: <aft") == ["1: {messages.unclosed_reference}"]
}

test "a translation leads to each sense that marks it, once, with that sense's labels" {
  glossary = [
    `knot: le {nœud}`,
    `bow^2: {nœud}, or { nœud }`,
    `bow^1 [nautical]`,
    `  1 [old] {Proue}, {étrave}`,
    `    1.1 {nageur}`,
    `  2 {nœud}`,
  ]
  expect reverse_of(glossary) == [
    "étrave → bow¹ (sense 1) [nautical, old]",
    "nageur → bow¹ (sense 1.1) [nautical, old]",
    "nœud → bow¹ (sense 2) [nautical]; bow²; knot",
    "Proue → bow¹ (sense 1) [nautical, old]",
  ]
}

test "a translation can have a tilde, and a derived form's leads to that form" {
  expect reverse_of([`navigat|e: {naviguer}`, `  + ~ion: {~}`])
    == ["navigation → navigation", "naviguer → navigate"]
}

test "a reference doesn't borrow its target's translations" {
  expect reverse_of([`stern: {poupe}`, `aft: see <stern>`]) == ["poupe → stern"]
}

test "translations that differ by an accent or by case stay apart" {
  expect reverse_of([`a: {côte} {cote}`, "b: \{co\u{302}te} \{Cote}"])
    == ["Cote → b", "cote → a", "côte → a; b"]
}

test "a translation is plain words between braces" {
  expect problems(`aft: { }`) == ["1: {messages.empty_translation}"]
  expect problems(`aft: {a`) == ["1: {messages.unclosed_translation}"]
  expect problems(`aft: {a {b}}`) == [`1: { doesn't belong here (write \{ for the plain character)`]
}

test "a message escapes the marks in a name that it tells you to write" {
  expect problems(`C\#^1: a` + "\n" + `C\#^2: <C\#>`)
    == [`2: the reference could mean C\#^1 or C\#^2`]
  expect problems(`3\:1 tackle: a` + "\n" + `3\:1 tackle: b`)[0]
    .ends_with(`as in 3\:1 tackle^1 and 3\:1 tackle^2`)
}

test "a colon at the start of a sense's definition is dropped, unless it's escaped" {
  glossary = """
    port
      1 [dated]: a gate
      2 : a harbor: \{port}
      3 [nautical]:
        3.1 \\: the left side
    """
  expect expand(glossary) == """
    port
      1 [dated] a gate
      2 a harbor: port
      3 [nautical]
        3.1 [nautical] : the left side

    Reverse word list
    -----------------
    port → port (sense 2)

    """
  expect problems("port\n  1 a harbor\n  2 [dated]:") == ["3: {messages.undefined}"]
}

test "a space just inside a bracket keeps two words apart, in a quote too" {
  glossary = """
    bow: la \{proue }du navire (\{ étrave }); see< stern >too
    stern: l'\{ arrière }, \{poupe }\{tableau}x
    """
  expect expand(glossary) == """
    bow
      la proue du navire (étrave); see stern too
        → stern: l'arrière, poupe tableaux

    stern
      l'arrière, poupe tableaux

    Reverse word list
    -----------------
    arrière → stern
    étrave → bow
    poupe → stern
    proue → bow
    tableau → stern

    """
}

test "wording that only looks like a cut number, a comment or a lost indent is kept" {
  glossary = """
    2\\:1 purchase: a tackle that gives 2:1: \{palan}
    fathom^1:6 feet
    jib
      1 a #3 ~, marked \\# on its bag
      2 see <jib # 1> and <2:1 purchase>
      + ~ber
    420: a dinghy
    \\1: a numeral pennant
    """
  expect expand(glossary) == """
    1
      a numeral pennant

    2:1 purchase
      a tackle that gives 2:1: palan

    420
      a dinghy

    fathom¹
      6 feet

    jib
      1 a #3 jib, marked # on its bag
      2 see jib (sense 1) and 2:1 purchase
        → jib (sense 1): a #3 jib, marked # on its bag
        → 2:1 purchase: a tackle that gives 2:1: palan
      Derived forms: jibber

    jibber
      Derived from: jib

    Reverse word list
    -----------------
    palan → 2:1 purchase

    """
}

const example: [u8] = embed "../examples/boating.txt"

table Damage      | byte: u8 {
  tilde           | '~'
  bar             | '|'
  caret           | '^'
  hash            | '#'
  plus            | '+'
  colon           | ':'
  backslash       | '\\'
  open_label      | '['
  close_label     | ']'
  open_brace      | '{'
  open_reference  | '<'
  close_reference | '>'
  digit           | '1'
  space           | ' '
  newline         | '\n'
  not_utf8        | 0xff
}

test "a damaged glossary is expanded with no tilde left, or refused with its lines" (
  edits: List<(u16, Damage?)>,
) {
  var input = copy example
  for (position, damage) in edits.first_items(3) {
    at = Int(position) % input.size
    if damage is some(chosen) { input[at] = chosen.byte } else { _ = input.remove(at) }
  }

  output = expand(input) catch rejected {
    expect not rejected.problems.is_empty()
    expect rejected.problems.all(problem => 1 <= problem.line <= input.split('\n').count())
    return
  }

  expect not output.has('~') or input.contains(`\~`)
}

const example_expanded: [u8] = embed "../examples/boating.expanded.txt"

expect expand(example).bytes == example_expanded
