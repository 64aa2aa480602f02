// How labels are read and dropped. outlines.tests tries which senses they cover.
import ./expander { expand }
import ./helpers { problems }
import ./messages

test "a label keeps the words that its tilde had where it was written" {
  expect expand("oar [usu. ~s]: a blade\n  + ~lock").contains("oarlock [usu. oars]\n")
}

test "an escaped comma stays inside its label" {
  expect expand(`aft [a\, b, a]: x`) == "aft [a, b, a]\n  x\n"
}

test "a derived form can drop a label, and it or a sense can bring that back as its own" {
  glossary = """
    moor [verb, nautical, old]
      + ~ing [noun, -verb] [ - old, -verb]
        1 [verb] a
        2 b
      + ~age [{each("verb, -verb", "-verb, verb")}]
      + ~er
    """
  expect expand(glossary) == """
    moor [verb, nautical, old]
      Derived forms: mooring, moorage, moorer

    moorage [nautical, old, verb]
      Derived from: moor

    moorer [verb, nautical, old]
      Derived from: moor

    mooring [nautical, noun]
      1 [nautical, noun, verb] a
      2 [nautical, noun] b
      Derived from: moor

    """
}

test "only a label that would be inherited can be dropped" {
  expect problems("moor [verb]\n  1 [old] a\n  + ~ing [{each("-old", "old, -old")}]")
    == ["3: {messages.not_inherited("old")}"]
  expect problems("moor [verb]\n  + ~ing [- ]") == ["2: {messages.empty_label}"]
}

test "a phrase can't drop a label of its owner's neighbor" {
  glossary = """
    tack [nautical]
      1 [verb] to turn through the wind
      2 [noun] a course
        * port ~ [-verb]: with the wind from the left: \{bâbord amures}
    """
  expect problems(glossary) == ["4: {messages.not_inherited("verb")}"]
}

test "a label that a form dropped isn't there for its phrase to drop" {
  expect problems("moor [verb]\n  + ~ing [-verb]\n    * ~ buoy [-verb]: a")
    == ["3: {messages.not_inherited("verb")}"]
}

test "a headword or a sense can't drop a label" {
  expect problems("a [-x]: a\nb [x]\n  1 [y, -x] b\nc [x]\n  + ~s\n    1 [ -x] c") == [
    "1: {messages.misplaced_drop}",
    "3: {messages.misplaced_drop}",
    "6: {messages.misplaced_drop}",
  ]
}

test "a phrase's sense can bring a dropped label back, but can't drop one" {
  expect expand("a [n, o]\n  * b [-n]\n    1 [n] x\n    2 y")
    .ends_with("b [o]\n  1 [o, n] x\n  2 [o] y\n  Phrase of: a\n")
  expect problems("a [n]\n  * b\n    1 [-n] x") == ["3: {messages.misplaced_drop}"]
}

test "a hyphen that's escaped, comes from a tilde or is inside a label drops nothing" {
  expect expand("-ward [\\-ish, ~, lee-side]\n  + ~s [{each(`-\-ish`, "--ish")}, \\-x]") == """
    -ward [-ish, -ward, lee-side]
      Derived forms: -wards

    -wards [-ward, lee-side, -x]
      Derived from: -ward

    """
}
