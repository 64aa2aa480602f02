fn problems(input: Str) -> List<Text> {
  _ = expand(input) catch rejected {
    return rejected.problems.map(problem => "{problem.line}: {problem.mistake.message()}")
  }

  []
}

test "homographs keep their own senses and labels, and print in order" {
  expect expand("bow^10 [music]: a ~ for strings\nbow^2 [nautical]\n  1 the ~\nBow: a district")
    == """
      Bow
        a district

      bow² [nautical]
        1 [nautical] the bow

      bow¹⁰ [music]
        a bow for strings

      """
}

test "words that share a spelling each need a number of their own" {
  (first, second) = each(("bow", "bow"), ("bow^1", "bow"), ("bow", "bow^2"), ("bow^1", "b|ow^1"))
  expect problems("{first}: front\n{second}: knot")
    == ["2: \"bow\" is also on line 1: give each its own number, as in bow^1 and bow^2"]
}

test "an accent is the same however it was typed" {
  expect problems("étai: a stay\ne\u{301}tai: a prop").size == 1
}

test "a homograph number is a count after a caret" {
  expect problems("bow^{each("", "0", "x", "1 2")}: front")
    == ["1: expected a homograph number after ^, as in bow^2"]
  expect problems("bow²: front").size == 1
  expect expand("m\\²: an area in ~") == "m²\n  an area in m²\n"
}

test "a derived form is a full entry, with its own scope and its headword's labels" {
  glossary = """
    navigat|e [nautical]
      1 [dated] to ~
      + ~|ion [formal]: the art of a ~or
        1 [US] celestial ~
      +~or
    """
  expect expand(glossary) == """
    navigate [nautical]
      1 [nautical, dated] to navigate
      Derived forms: navigation, navigator

    navigation [nautical, formal]
      the art of a navigator
      1 [nautical, formal, US] celestial navigation
      Derived from: navigate

    navigator [nautical]
      Derived from: navigate

    """
}

test "each derived form is made from the main headword, and not from the form before it" {
  text = expand("sail\n  + ~or: a ~\n  + ~ing: of ~\nrow: to ~")
  expect text.contains("\n  a sailor\n") and text.contains("\n  of sailing\n")
  expect text.starts_with("row\n  to row\n")
}

test "a label keeps the words that its tilde had where it was written" {
  expect expand("oar [usu. ~s]: a blade\n  + ~lock").contains("oarlock [usu. oars]\n")
}

test "a derived form that shares a spelling needs a number too" {
  expect problems("tend: to mind\n  + ~er\ntender: a boat").size == 1
  expect expand("tend^1: to mind\n  + ~er^2\ntender^1: a boat")
    .ends_with("tender¹\n  a boat\n\ntender²\n  Derived from: tend¹\n")
}

test "a derived form is indented, and its senses start again from 1" {
  expect problems("row: to ~\n+ rower: one who rows")
    == [`2: indent a sense or a derived form (or begin with \ if it's a headword)`]
  expect problems("row\n  1 to ~\n  + ~er\n  2 a line")
    == ["4: sense 2 is out of order: expected 1"]
}
