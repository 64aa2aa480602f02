// Words that share a spelling, and their numbers.
import ./expander { expand }
import ./helpers { problems }
import ./messages

test "homographs keep their own senses and labels, and print in order" {
  expect expand("bow^10 [music]: a ~ for strings\nbow^2 [nautical]\n  1 the ~\nBow: a district")
    == """
      Bow
        a district

      bow² [nautical]
        1 [nautical] the bow

      bow¹⁰ [music]
        a bow for strings

      """
}

test "words that share a spelling each need a number of their own" {
  (first, second) = each(("bow", "bow"), ("bow^1", "bow"), ("bow", "bow^2"), ("bow^1", "b|ow^1"))
  expect problems("{first}: front\n{second}: knot") == ["2: {messages.same_name("bow", 1)}"]
}

test "a derived form that shares a spelling needs a number too" {
  expect problems("tend: to mind\n  + ~er\ntender: a boat").size == 1
  expect expand("tend^1: to mind\n  + ~er^2\ntender^1: a boat")
    .ends_with("tender¹\n  a boat\n\ntender²\n  Derived from: tend¹\n")
}

test "phrases that share a spelling need numbers" {
  glossary = """
    anchor
      1 a heavy hook
        * ~ light: a white lamp
    light
      1 a lamp
        * anchor ~: a lamp shown at night
    """
  expect problems(glossary) == ["6: {messages.same_name("anchor light", 3)}"]
}

test "a phrase and a form that share a spelling are reported on the later line" {
  (first, second) = each(("*", "+"), ("+", "*"))
  expect problems("bow\n  {first} ~line: a\n  {second} ~line: b")
    == ["3: {messages.same_name("bowline", 2)}"]
}

test "a homograph number is a count after a caret" {
  expect problems("bow^{each("", "0", "x", "1 2")}: front") == ["1: {messages.bad_homograph}"]
  expect problems("bow²: front").size == 1
  expect expand("m\\²: an area in ~") == "m²\n  an area in m²\n"
}

test "no superscript digit can end a headword or a reference, unless it's escaped" {
  digit = each("⁰¹²³⁴⁵⁶⁷⁸⁹".char_list())
  message = `write a homograph number as in bow^2 (or \² if it's part of the word)`
  expect problems("m{digit}: x\nn: <m{digit}>") == ["1: {message}", "2: {message}"]
  expect expand("m\\{digit}\n  1 \{~} <~>\nm: x", only: :reverse)
    == "m{digit} → m{digit} (sense 1)\n"
}

test "an escaped superscript and a homograph number may print alike" {
  expect expand("m\\²: an area\nm^2: a letter") == "m²\n  a letter\n\nm²\n  an area\n"
}
