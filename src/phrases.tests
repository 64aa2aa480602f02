// Phrases, from a glossary's text to what's printed.
import ./expander { expand }

fn problems(input: Str) -> List<Text> {
  _ = expand(input, each(none, some(expander.Section.reverse))) catch rejected {
    return rejected.problems.map(problem => "{problem.line}: {problem.mistake.message()}")
  }

  []
}

test "a phrase is an entry of its own, and it and its owner name each other" {
  glossary = """
    sheet [nautical]
      1 [noun] a rope that trims a sail: \{écoute}
        * main~: the <#1> of the mainsail: \{grande écoute}
        * ~ home [verb, -noun]: to haul a ~ tight: \{border}
        1.1 [racing] a light one, for calm days
      2 [dated] a sail
      * three ~s to the wind [informal, -nautical]: \{ivre}
    boom: a spar, held down by the <mainsheet>: \{bôme}
    """
  expect expand(glossary) == """
    boom
      a spar, held down by the mainsheet: bôme
        → mainsheet [nautical, noun]: the sheet (sense 1) of the mainsail: grande écoute

    mainsheet [nautical, noun]
      the sheet (sense 1) of the mainsail: grande écoute
        → sheet (sense 1) [nautical, noun]: a rope that trims a sail: écoute
      Phrase of: sheet (sense 1)

    sheet [nautical]
      1 [nautical, noun] a rope that trims a sail: écoute
        Phrases: mainsheet; sheet home
        1.1 [nautical, noun, racing] a light one, for calm days
      2 [nautical, dated] a sail
      Phrases: three sheets to the wind

    sheet home [nautical, verb]
      to haul a sheet tight: border
      Phrase of: sheet (sense 1)

    three sheets to the wind [informal]
      ivre
      Phrase of: sheet

    Reverse word list
    -----------------
    bôme → boom
    border → sheet home [nautical, verb]
    écoute → sheet (sense 1) [nautical, noun]
    grande écoute → mainsheet [nautical, noun]
    ivre → three sheets to the wind [informal]

    """
}

test "a phrase takes its tildes and labels from the headword or the form that it's beneath" {
  glossary = """
    moor [nautical, verb]
      1 [formal] to make fast: \{amarrer}
      + ~ing [noun, -verb]
        1 [harbor] a berth
          * ~ buoy: the float of a ~: \{coffre}
        2 a line
        * slip one's ~s: to leave a <#1>
      * ~ up: to ~ for the night, as in <#1>
      + ~age [-verb]: a fee
    """
  expect expand(glossary) == """
    moor [nautical, verb]
      1 [nautical, verb, formal] to make fast: amarrer
      Phrases: moor up
      Derived forms: mooring, moorage

    moorage [nautical]
      a fee
      Derived from: moor

    mooring [nautical, noun]
      1 [nautical, noun, harbor] a berth
        Phrases: mooring buoy
      2 [nautical, noun] a line
      Phrases: slip one's moorings
      Derived from: moor

    mooring buoy [nautical, noun, harbor]
      the float of a mooring: coffre
      Phrase of: mooring (sense 1)

    moor up [nautical, verb]
      to moor for the night, as in moor (sense 1)
        → moor (sense 1) [nautical, verb, formal]: to make fast: amarrer
      Phrase of: moor

    slip one's moorings [nautical, noun]
      to leave a mooring (sense 1)
        → mooring (sense 1) [nautical, noun, harbor]: a berth
      Phrase of: mooring

    Reverse word list
    -----------------
    amarrer → moor (sense 1) [nautical, verb, formal]
    coffre → mooring buoy [nautical, noun, harbor]

    """
}

test "phrases can be homographs, and a line that owns one needs no definition" {
  glossary = """
    bow^2 [ropework]: a knot with two loops
      * ~ line^2: a cord for tying one: \{lacet}
    bow^1
      1 [nautical] the front of a boat
        * ~ line^1: a rope from the <#1>: \{amarre}
      2 [rowing] a rower; compare <bow line^2>
    amok
      * run ~, run wild: \{se déchaîner}
    """
  expect expand(glossary, only: :entries) == """
    amok
      Phrases: run amok, run wild

    bow¹
      1 [nautical] the front of a boat
        Phrases: bow line¹
      2 [rowing] a rower; compare bow line²
        → bow line² [ropework]: a cord for tying one: lacet

    bow² [ropework]
      a knot with two loops
      Phrases: bow line²

    bow line¹ [nautical]
      a rope from the bow¹ (sense 1): amarre
        → bow¹ (sense 1) [nautical]: the front of a boat
      Phrase of: bow¹ (sense 1)

    bow line² [ropework]
      a cord for tying one: lacet
      Phrase of: bow²

    run amok, run wild
      se déchaîner
      Phrase of: amok

    """
}

test "phrases that share a spelling need numbers" {
  glossary = """
    anchor
      1 a heavy hook
        * ~ light: a white lamp
    light
      1 a lamp
        * anchor ~: a lamp shown at night
    """
  expect problems(glossary) == [
    `6: "anchor light" is also on line 3: give each its own number, `
      + "as in anchor light^1 and anchor light^2",
  ]
}

test "a phrase can't drop a label of its owner's neighbor" {
  glossary = """
    tack [nautical]
      1 [verb] to turn through the wind
      2 [noun] a course
        * port ~ [-verb]: with the wind from the left: \{bâbord amures}
    """
  expect problems(glossary) == [`4: "verb" isn't inherited here, so it can't be dropped`]
}

test "a phrase and a form that share a spelling are reported on the later line" {
  (first, second) = each(("*", "+"), ("+", "*"))
  expect problems("bow\n  {first} ~line: a\n  {second} ~line: b")
    == [`3: "bowline" is also on line 2: give each its own number, as in bowline^1 and bowline^2`]
}

test "a label that a form dropped isn't there for its phrase to drop" {
  expect problems("moor [verb]\n  + ~ing [-verb]\n    * ~ buoy [-verb]: a")
    == [`3: "verb" isn't inherited here, so it can't be dropped`]
}

test "a phrase has no bar, and its tildes keep to its word's" {
  expect problems("heav|e\n  * {each("~ t|o", "~|ing line")}: a")
    == [`2: a phrase takes no bar (write \| for the plain character)`]
  expect expand("heav|e\n  *up\\|~ [~y]: ~, ~ing, ~~s")
    .ends_with("up|heave [heavy]\n  heave, heaving, heaves\n  Phrase of: heave\n")
}

test "a headword's own number isn't taken for its phrase's sense" {
  expect expand("2 stroke\n  * ~ oil: a").ends_with("  Phrase of: 2 stroke\n")
}

const undefined = "there's no definition here, and no sense beneath it"

test "a phrase needs a definition, and excuses only its owner from having one" {
  expect problems("sail\n  * set ~{each("", ":", " [old]")}") == ["2: {undefined}"]
  expect problems("sail\n  1\n  * set ~: a") == ["2: {undefined}"]
  expect problems("sail\n  1\n    * set ~\n  2") == ["3: {undefined}"]
}

const nested = "a phrase can't be indented beneath another phrase, or beneath its senses"

test "a phrase can't own a phrase" {
  expect problems("sail\n  * set ~: a\n   * set ~ for: b") == ["3: {nested}"]
}

test "only its subsenses and other phrases may come between a sense and its phrase" {
  expect expand("a\n  1 x\n    1.1 x\n      * b: x\n    1.2 [old] x\n    * c: x")
    .ends_with("c\n  x\n  Phrase of: a (sense 1)\n")

  parted = "this phrase is indented beneath the sense on line 3, "
    + "but another sense or a derived form comes between them"
  expect problems("a\n    1 x\n  1.1 x\n    {each("1.2 x", "2 x", "+ b")}\n    * c: x")
    == ["5: {parted}"]

  // The form's sense has the owner's number, but isn't the owner.
  expect problems("a\n    1 x\n  2 x\n    + b\n      1 x\n      2 x\n    * c: x") == ["7: {parted}"]
}

test "a derived form can't be indented more than any earlier phrase under its headword" {
  message =
    "a derived form belongs to the headword, so its + can't be indented more than an earlier *"
  expect problems("a\n  * b: x\n   + c") == ["3: {message}"]
  expect problems("a\n    1 x\n  * b: x\n  2 x\n      * c: x\n    + d") == ["6: {message}"]
  expect problems("a\n  * b: x\n  + c\nd\n    + e") == []
}

test "sense 1 limits a derived form's indent, even if a phrase comes before it" {
  expect problems("a\n    * b: x\n  1 x\n    + c") == [
    "4: a derived form belongs to the headword, and should be lined up with its senses and forms",
  ]
}
