// What a reference leads to, how it's printed, and when it's refused.
import ./expander { expand }
import ./helpers { problems }
import ./messages

const bows = "bow^1 [nautical]\n  1 the front\n    1.1 [rowing] its rower\nbow^2\n  1 a knot\n"

test "a reference is printed in full, and quotes its sense with that sense's own labels" {
  expect expand(bows + "aft [old]: not <bow^1 #1.1>, <bow^2#1> or <bow^2 #1>").starts_with("""
    aft [old]
      not bow¹ (sense 1.1), bow² (sense 1) or bow² (sense 1)
        → bow¹ (sense 1.1) [nautical, rowing]: its rower
        → bow² (sense 1): a knot

    """)
}

test "a reference with no word stays in its own homograph" {
  expect expand(bows + "  2 like <#1>")
    .ends_with("  2 like bow² (sense 1)\n    → bow² (sense 1): a knot\n")
}

test "a reference can have a tilde, lead to a derived form, and lead in a circle" {
  expect expand("row^1: see <~er>\n  + ~er: see <row>") == """
    row¹
      see rower
        → rower: see row¹
      Derived forms: rower

    rower
      see row¹
        → row¹: see rower
      Derived from: row¹

    """
}

test "a sense with no definition isn't quoted, and nor is a reference inside a quote" {
  glossary = """
    aft: toward the <stern #1.1>; see <stern #1>
    stern
      1 [nautical]
        1.1 the part that lies <aft>

    """
  expect expand(glossary) == """
    aft
      toward the stern (sense 1.1); see stern (sense 1)
        → stern (sense 1.1) [nautical]: the part that lies aft

    stern
      1 [nautical]
        1.1 [nautical] the part that lies aft
          → aft: toward the stern (sense 1.1); see stern (sense 1)

    """
}

test "a reference that could mean two words, or none, is refused" {
  expect problems("bow^1: the front\nbow^2: a knot\naft: away from the <bow>\n")
    == ["3: {messages.ambiguous("bow")}"]
  expect problems(bows + "z: <bow #1.1>\ny: <bow^3>, <Bow>\nx: <bow^2 #1.1>, <x^1>, <#1>") == [
    "6: {messages.ambiguous("bow")}",
    "7: {messages.unknown_entry("bow^3")}",
    "7: {messages.unknown_entry("Bow")}",
    "8: {messages.unknown_sense("bow^2", "1.1")}",
    "8: {messages.unknown_entry("x^1")}",
    "8: {messages.unknown_sense("x", "1")}",
  ]
}

test "a reference has to be well formed" {
  expect problems("aft: <{each("", "#", "aft #a", "^1 #1")}>")
    == ["1: expected a reference such as <stern>, <bow^1 #2.1> or <#2>"]
  expect problems("aft: <aft") == ["1: {messages.unclosed_reference}"]
}

const unnamed = "<#1> could be a sense of the phrase or of its word: "
  + "name the word, as in <sheet #1> or <sheet home #1>"

test "a reference in a phrase's sense has to name its word" {
  glossary = """
    bear
      1 to lie in a direction
      * ~ away
        1 to turn from the wind
        2 to leave, as in <#1>
    """
  expect problems(glossary) == ["5: {unnamed}"]
}
