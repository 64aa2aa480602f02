// Phrases, from a glossary's text to what's printed.
import ./expander { expand }
import ./helpers { problems }
import ./messages

test "a phrase is an entry of its own, and it and its owner name each other" {
  glossary = """
    sheet [nautical]
      1 [noun] a rope that trims a sail: \{écoute}
        * main~: the <#1> of the mainsail: \{grande écoute}
        * ~ home [verb, -noun]: to haul a ~ tight: \{border}
        1.1 [racing] a light one, for calm days
      2 [dated] a sail
      * three ~s to the wind [informal, -nautical]: \{ivre}
    boom: a spar, held down by the <mainsheet>: \{bôme}
    """
  expect expand(glossary) == """
    boom
      a spar, held down by the mainsheet: bôme
        → mainsheet [nautical, noun]: the sheet (sense 1) of the mainsail: grande écoute

    mainsheet [nautical, noun]
      the sheet (sense 1) of the mainsail: grande écoute
        → sheet (sense 1) [nautical, noun]: a rope that trims a sail: écoute
      Phrase of: sheet (sense 1)

    sheet [nautical]
      1 [nautical, noun] a rope that trims a sail: écoute
        Phrases: mainsheet; sheet home
        1.1 [nautical, noun, racing] a light one, for calm days
      2 [nautical, dated] a sail
      Phrases: three sheets to the wind

    sheet home [nautical, verb]
      to haul a sheet tight: border
      Phrase of: sheet (sense 1)

    three sheets to the wind [informal]
      ivre
      Phrase of: sheet

    Reverse word list
    -----------------
    bôme → boom
    border → sheet home [nautical, verb]
    écoute → sheet (sense 1) [nautical, noun]
    grande écoute → mainsheet [nautical, noun]
    ivre → three sheets to the wind [informal]

    """
}

test "a phrase takes its tildes and labels from the headword or the form that it's beneath" {
  glossary = """
    moor [nautical, verb]
      1 [formal] to make fast: \{amarrer}
      + ~ing [noun, -verb]
        1 [harbor] a berth
          * ~ buoy: the float of a ~: \{coffre}
        2 a line
        * slip one's ~s: to leave a <#1>
      * ~ up: to ~ for the night, as in <#1>
      + ~age [-verb]: a fee
    """
  expect expand(glossary) == """
    moor [nautical, verb]
      1 [nautical, verb, formal] to make fast: amarrer
      Phrases: moor up
      Derived forms: mooring, moorage

    moorage [nautical]
      a fee
      Derived from: moor

    mooring [nautical, noun]
      1 [nautical, noun, harbor] a berth
        Phrases: mooring buoy
      2 [nautical, noun] a line
      Phrases: slip one's moorings
      Derived from: moor

    mooring buoy [nautical, noun, harbor]
      the float of a mooring: coffre
      Phrase of: mooring (sense 1)

    moor up [nautical, verb]
      to moor for the night, as in moor (sense 1)
        → moor (sense 1) [nautical, verb, formal]: to make fast: amarrer
      Phrase of: moor

    slip one's moorings [nautical, noun]
      to leave a mooring (sense 1)
        → mooring (sense 1) [nautical, noun, harbor]: a berth
      Phrase of: mooring

    Reverse word list
    -----------------
    amarrer → moor (sense 1) [nautical, verb, formal]
    coffre → mooring buoy [nautical, noun, harbor]

    """
}

test "phrases can be homographs, and a line that owns one needs no definition" {
  glossary = """
    bow^2 [ropework]: a knot with two loops
      * ~ line^2: a cord for tying one: \{lacet}
    bow^1
      1 [nautical] the front of a boat
        * ~ line^1: a rope from the <#1>: \{amarre}
      2 [rowing] a rower; compare <bow line^2>
    amok
      * run ~, run wild: \{se déchaîner}
    """
  expect expand(glossary, only: :entries) == """
    amok
      Phrases: run amok, run wild

    bow¹
      1 [nautical] the front of a boat
        Phrases: bow line¹
      2 [rowing] a rower; compare bow line²
        → bow line² [ropework]: a cord for tying one: lacet

    bow² [ropework]
      a knot with two loops
      Phrases: bow line²

    bow line¹ [nautical]
      a rope from the bow¹ (sense 1): amarre
        → bow¹ (sense 1) [nautical]: the front of a boat
      Phrase of: bow¹ (sense 1)

    bow line² [ropework]
      a cord for tying one: lacet
      Phrase of: bow²

    run amok, run wild
      se déchaîner
      Phrase of: amok

    """
}

test "a phrase has no bar, and its tildes keep to its word's" {
  expect problems("heav|e\n  * {each("~ t|o", "~|ing line")}: a")
    == [`2: a phrase takes no bar (write \| for the plain character)`]
  expect expand("heav|e\n  *up\\|~ [~y]: ~, ~ing, ~~s")
    .ends_with("up|heave [heavy]\n  heave, heaving, heaves\n  Phrase of: heave\n")
}

test "a headword's own number isn't taken for its phrase's sense" {
  expect expand("2 stroke\n  * ~ oil: a").ends_with("  Phrase of: 2 stroke\n")
}

test "a phrase needs a definition, and excuses only its owner from having one" {
  expect problems("sail\n  * set ~{each("", ":", " [old]")}") == ["2: {messages.undefined}"]
  expect problems("sail\n  1\n  * set ~: a") == ["2: {messages.undefined}"]
  expect problems("sail\n  1\n    * set ~\n  2") == ["3: {messages.undefined}"]
}

test "a phrase has senses of its own, and its word's go on after it" {
  glossary = """
    heav|e [verb]
      1 [seamanship]
        * ~ to
          1 to stop by ~ing the bow into the wind: \{mettre en panne}
          2 [storm] to ride out a gale, as in <~ to #1>: \{capeyer}
        * hove to [-verb, adjective]: stopped; see <~ to #2>
      2 to haul: \{haler}
        2.1 [dated] to <#2> at the capstan
          * ~ short: to take in the slack cable
    """
  expect expand(glossary) == """
    heave [verb]
      1 [verb, seamanship]
        Phrases: heave to; hove to
      2 [verb] to haul: haler
        2.1 [verb, dated] to heave (sense 2) at the capstan
          → heave (sense 2) [verb]: to haul: haler
          Phrases: heave short

    heave short [verb, dated]
      to take in the slack cable
      Phrase of: heave (sense 2.1)

    heave to [verb, seamanship]
      1 [verb, seamanship] to stop by heaving the bow into the wind: mettre en panne
      2 [verb, seamanship, storm] to ride out a gale, as in heave to (sense 1): capeyer
        → heave to (sense 1) [verb, seamanship]: to stop by heaving the bow into the wind: mettre en panne
      Phrase of: heave (sense 1)

    hove to [seamanship, adjective]
      stopped; see heave to (sense 2)
        → heave to (sense 2) [verb, seamanship, storm]: to ride out a gale, as in heave to (sense 1): capeyer
      Phrase of: heave (sense 1)

    Reverse word list
    -----------------
    capeyer → heave to (sense 2) [verb, seamanship, storm]
    haler → heave (sense 2) [verb]
    mettre en panne → heave to (sense 1) [verb, seamanship]

    """
}

test "a phrase's senses start at 1, and each needs a definition" {
  expect problems("a\n  1 x\n  * b: x\n    1.1 x") == ["4: {messages.out_of_order("1.1", "1")}"]
  expect problems("a\n  * b\n    1\n    2 x") == ["3: {messages.undefined}"]
}

test "once a sense has ended a phrase, no indent takes a later one back to it" {
  expect expand("a\n  * b [old]\n    1 ~\n  1 x\n    2 ~")
    == "a\n  1 x\n  2 a\n  Phrases: b\n\nb [old]\n  1 [old] a\n  Phrase of: a\n"
}
