fn problems(input: Str) -> List<Text> {
  _ = expand(input) catch rejected {
    return rejected.problems.map(problem => "{problem.line}: {problem.mistake.message()}")
  }

  []
}

test "homographs keep their own senses and labels, and print in order" {
  expect expand("bow^10 [music]: a ~ for strings\nbow^2 [nautical]\n  1 the ~\nBow: a district")
    == """
      Bow
        a district

      bow² [nautical]
        1 [nautical] the bow

      bow¹⁰ [music]
        a bow for strings

      """
}

test "words that share a spelling each need a number of their own" {
  (first, second) = each(("bow", "bow"), ("bow^1", "bow"), ("bow", "bow^2"), ("bow^1", "b|ow^1"))
  expect problems("{first}: front\n{second}: knot")
    == ["2: \"bow\" is also on line 1: give each its own number, as in bow^1 and bow^2"]
}

test "an accent is the same however it was typed" {
  expect problems("étai: a stay\ne\u{301}tai: a prop").size == 1
}

test "a homograph number is a count after a caret" {
  expect problems("bow^{each("", "0", "x", "1 2")}: front")
    == ["1: expected a homograph number after ^, as in bow^2"]
  expect problems("bow²: front").size == 1
  expect expand("m\\²: an area in ~") == "m²\n  an area in m²\n"
}
