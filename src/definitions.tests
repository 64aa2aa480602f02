// A definition's wording: the colon before it, its brackets, and the spaces just inside them.
import ./expander { expand }
import ./helpers { problems }
import ./messages

test "a colon at the start of a sense's definition is dropped, unless it's escaped" {
  glossary = """
    port
      1 [dated]: a gate
      2 : a harbor: \{port}
      3 [nautical]:
        3.1 \\: the left side
    """
  expect expand(glossary) == """
    port
      1 [dated] a gate
      2 a harbor: port
      3 [nautical]
        3.1 [nautical] : the left side

    Reverse word list
    -----------------
    port → port (sense 2)

    """
  expect problems("port\n  1 a harbor\n  2 [dated]:") == ["3: {messages.undefined}"]
}

test "a translation is plain words between braces" {
  expect problems(`aft: { }`) == ["1: {messages.empty_translation}"]
  expect problems(`aft: {a`) == ["1: {messages.unclosed_translation}"]
  expect problems(`aft: {a {b}}`) == [`1: { doesn't belong here (write \{ for the plain character)`]
}

test "a space just inside a bracket keeps two words apart, in a quote too" {
  glossary = """
    bow: la \{proue }du navire (\{ étrave }); see< stern >too
    stern: l'\{ arrière }, \{poupe }\{tableau}x
    """
  expect expand(glossary) == """
    bow
      la proue du navire (étrave); see stern too
        → stern: l'arrière, poupe tableaux

    stern
      l'arrière, poupe tableaux

    Reverse word list
    -----------------
    arrière → stern
    étrave → bow
    poupe → stern
    proue → bow
    tableau → stern

    """
}

test "spaces inside a bracket are dropped at either end of a definition" {
  expect expand("a:\{ b }\n  1 [c]\{ d }", only: :entries) == "a\n  b\n  1 [c] d\n"
}

test "two brackets that touch are parted by one space, even if each has some" {
  expect expand(`a: {b }{ c }~{ d}`, only: :entries) == "a\n  b c a d\n"
}

// `begins` and `ends` say whether there's a letter, an accent or a digit at that end, as printed.
table Outside      | written: Str | printed: Str | begins: Bool | ends: Bool {
  letter           | "я"          | "я"          | true         | true
  escaped_letter   | `\s`         | "s"          | true         | true
  accent           | "\u{301}"    | "\u{301}"    | true         | true
  vowel_sign       | "\u{940}"    | "\u{940}"    | true         | true
  digits           | "3.٣"        | "3.٣"        | true         | true
  article          | "l'"         | "l'"         | true         | false
  suffix           | "-s"         | "-s"         | false        | true
  tilde            | "~"          | "a."         | true         | false
  parentheses      | ") ("        | ") ("        | false        | false
  escaped_brackets | `\{\>`       | `{>`         | false        | false
  space            | " "          | " "          | false        | false
  no_break         | "\u{a0}"     | "\u{a0}"     | false        | false
  escaped_space    | `\ `         | " "          | false        | false
}

table Marked     | open: Str | written: Str | close: Str | printed: Str {
  translation    | `{`       | "c"          | "}"        | "c"
  escaped_spaces | `{`       | `\ c!\ `     | "}"        | " c! "
  reference      | "<"       | "z"          | ">"        | "z"
  sense          | "<"       | "z #1"       | ">"        | "z (sense 1)"
}

table Spaces | written: Str {
  one        | " "
  tab        | "\t"
  several    | "\u{a0} \u{3000}"
}

// A translation or a reference, with any spaces inside its brackets and any text before it.
data Piece { before: Outside?, left: Spaces?, marked: Marked, right: Spaces? }

fn Piece.written(self) -> Text {
  inside = "{@left?.written else ""}{@marked.written}{@right?.written else ""}"
  "{@before?.written else ""}{@marked.open}{inside}{@marked.close}"
}

fn printed(pieces: [Piece]) -> Text {
  var text = "", has_right = false
  for at, piece in pieces {
    has_left = piece.left is not none
    if piece.before is some(outside) {
      if has_right and outside.begins { text += " " }
      text += outside.printed
      if has_left and outside.ends { text += " " }
    } else if at > 0 and (has_right or has_left) {
      text += " "
    }

    text += piece.marked.printed
    has_right = piece.right is not none
  }

  text
}

test "spaces inside a bracket print as one just where words would meet" (pieces: List<Piece>) {
  written = pieces.map(piece => piece.written()).join("")
  glossary = "a.: ({written})\nb: <a.>\nz\n  1\n    1.1 x"
  words = "({printed(pieces)})"
  expect expand(glossary, only: :entries)
    == "a.\n  {words}\n\nb\n  a.\n    → a.: {words}\n\nz\n  1\n    1.1 x\n"

  listed =
    [Marked.escaped_spaces, :translation].filter(it => pieces.any(piece => piece.marked == it))
  expect expand(glossary, only: :reverse) == listed.map(it => "{it.printed} → a.\n").join("")
}
