// "See also" lines, from a glossary's text to what's printed.
import ./expander { expand }

test "a phrase is named under its other word" {
  glossary = """
    anchor [nautical]
      1 [noun] a heavy hook: \{ancre}
        * ~ light: a white lamp shown at night: \{feu de mouillage}
    light [nautical]: a lamp: \{feu}
    """
  expect expand(glossary) == """
    anchor [nautical]
      1 [nautical, noun] a heavy hook: ancre
        Phrases: anchor light

    anchor light [nautical, noun]
      a white lamp shown at night: feu de mouillage
      Phrase of: anchor (sense 1)

    light [nautical]
      a lamp: feu
      See also: anchor light

    Reverse word list
    -----------------
    ancre → anchor (sense 1) [nautical, noun]
    feu → light [nautical]
    feu de mouillage → anchor light [nautical, noun]

    """
}

test "the line comes last, and names phrases in the dictionary's order, but not the entry's own" {
  glossary = """
    stern: the back of a boat
      * ~ light: \{feu de poupe}
    light
      1 a lamp
        * riding ~: \{feu de mouillage}
      2 not laden
      * ~ airs: \{petit temps}
      + ~er: a barge
    mast: a spar
      * ~head light: \{feu de tête de mât}
    """
  expect expand(glossary, only: :entries) == """
    light
      1 a lamp
        Phrases: riding light
      2 not laden
      Phrases: light airs
      Derived forms: lighter
      See also: masthead light; stern light

    light airs
      petit temps
      Phrase of: light

    lighter
      a barge
      Derived from: light

    mast
      a spar
      Phrases: masthead light

    masthead light
      feu de tête de mât
      Phrase of: mast

    riding light
      feu de mouillage
      Phrase of: light (sense 1)

    stern
      the back of a boat
      Phrases: stern light

    stern light
      feu de poupe
      Phrase of: stern

    """
}

test "a word has to be the entry's whole spelling" {
  glossary = """
    light: a lamp
    port: the left side
      * ~ lights: red lamps
      * ~ Light: a beacon's name
      * ~ lighthouse: a tower
      * ~ light's arc: where it shows
    """
  expect expand(glossary) == """
    light
      a lamp

    port
      the left side
      Phrases: port lights; port Light; port lighthouse; port light's arc

    port Light
      a beacon's name
      Phrase of: port

    port lighthouse
      a tower
      Phrase of: port

    port lights
      red lamps
      Phrase of: port

    port light's arc
      where it shows
      Phrase of: port

    """
}

test "hyphens and commas part words too, and a phrase is named once" {
  glossary = """
    hand: a sailor
    line: a rope
    hook: a bent iron
      * ~, line, and sinker: wholly
    haul: to pull
      * ~ hand-over-hand: to ~ quickly
    """
  expect expand(glossary) == """
    hand
      a sailor
      See also: haul hand-over-hand

    haul
      to pull
      Phrases: haul hand-over-hand

    haul hand-over-hand
      to haul quickly
      Phrase of: haul

    hook
      a bent iron
      Phrases: hook, line, and sinker

    hook, line, and sinker
      wholly
      Phrase of: hook

    line
      a rope
      See also: hook, line, and sinker

    """
}

test "a derived form names its headword's phrase, but not its own" {
  glossary = """
    moor: to make fast
      + ~ing: a berth
        * ~ buoy: a float
      * ~ing post: a bollard
    buoy: a floating mark
    """
  expect expand(glossary) == """
    buoy
      a floating mark
      See also: mooring buoy

    moor
      to make fast
      Phrases: mooring post
      Derived forms: mooring

    mooring
      a berth
      Phrases: mooring buoy
      Derived from: moor
      See also: mooring post

    mooring buoy
      a float
      Phrase of: mooring

    mooring post
      a bollard
      Phrase of: moor

    """
}

test "a phrase of one word can have the line, but an entry of several words can't" {
  glossary = """
    sheet: a rope
      * main~: the ~ of the mainsail
    track: a rail
      * mainsheet ~: a rail across the boat
      * lee shore ~: a course to avoid
    lee shore: a coast downwind
    shore: the land
    """
  expect expand(glossary) == """
    lee shore
      a coast downwind

    lee shore track
      a course to avoid
      Phrase of: track

    mainsheet
      the sheet of the mainsail
      Phrase of: sheet
      See also: mainsheet track

    mainsheet track
      a rail across the boat
      Phrase of: track

    sheet
      a rope
      Phrases: mainsheet

    shore
      the land
      See also: lee shore track

    track
      a rail
      Phrases: mainsheet track; lee shore track

    """
}

test "the reverse list has no pointers" {
  glossary = """
    anchor [nautical]: \{ancre}
      * ~ light: \{feu de mouillage}
    light: \{feu}
    """
  expect expand(glossary, only: :reverse) == """
    ancre → anchor [nautical]
    feu → light
    feu de mouillage → anchor light [nautical]

    """
}

// Returns each "See also" line, after the name of the entry that it ends.
fn pointers(lines: [Str]) -> List<Text> {
  expand(lines.join("\n"), only: :entries).split_text("\n\n").filter_map(entry => {
    (_, some(names)) = entry.trim_end().cut_text("\n  See also: ") else return none
    "{entry.cut('\n').0}: {names}"
  })
}

test "an entry that shares its spelling has no line, but a number alone doesn't take it away" {
  glossary = """
    port^1 [nautical]: the left side
    port^2: a sweet wine
    tack: a course
      * port ~: with the wind on the left
    light^1: a lamp
    side: a flank
      * port ~ light: a red lamp
    sheet: a rope
      * main~^1: the rope of the mainsail
    mainsheet^2: a club newsletter
    """
  expect expand(glossary, only: :entries) == """
    light¹
      a lamp
      See also: port side light

    mainsheet¹
      the rope of the mainsail
      Phrase of: sheet

    mainsheet²
      a club newsletter

    port¹ [nautical]
      the left side

    port²
      a sweet wine

    port side light
      a red lamp
      Phrase of: side

    port tack
      with the wind on the left
      Phrase of: tack

    sheet
      a rope
      Phrases: mainsheet¹

    side
      a flank
      Phrases: port side light

    tack
      a course
      Phrases: port tack

    """
}

test "phrases that are homographs are each named, with their own numbers" {
  expect pointers(["bow: x", "port", "  * ~ bow^10: x", "  * ~ bow^2: x"])
    == ["bow: port bow²; port bow¹⁰"]
}

test "phrases that are homographs are in the order of their numbers, and not of their owners" {
  glossary = """
    line: a rope
    bow^1: the front
      * ~ line^10: a mooring rope
    bow^2: a knot
      * ~ line^2: a cord

    """
  expect expand(glossary) == """
    bow¹
      the front
      Phrases: bow line¹⁰

    bow²
      a knot
      Phrases: bow line²

    bow line²
      a cord
      Phrase of: bow²

    bow line¹⁰
      a mooring rope
      Phrase of: bow¹

    line
      a rope
      See also: bow line²; bow line¹⁰

    """
}

test "a phrase that's written under one homograph isn't named under another" {
  expect pointers(["bow^1", "  * {each("~", "bow")} line: x", "bow^2: x", "line: x"])
    == ["line: bow line"]
}

test "a phrase of one word isn't named under its homographs, or under itself" {
  expect pointers(["sheet", "  * main~^1: x", "main", "  * ~sheet^2: x", "mainsheet^3: x"]) == []
  expect pointers(["sheet", "  * main~^1: x"]) == []
}

test "a headword names a phrase of its derived form" {
  expect pointers(["moor", "  + ~ing", "    1", "      * moor to a ~: x"])
    == ["moor: moor to a mooring"]
}

test "the words of a headword of several words each name its phrase" {
  expect pointers(["lee shore", "  * ~ track: x", "lee: x", "shore: x"])
    == ["lee: lee shore track", "shore: lee shore track"]
}

test "a headword or a derived form is never named" {
  expect pointers(["lee shore: x", "shore: x", "  + ~-line", "  + off ~", "line: x"]) == []
}

test "an entry with a hyphen or a comma in it has no line" {
  expect pointers(["lee-way: x", "-ward: x", "aye,: x", "make", "  * aye, ~ lee-way -ward: x"])
    == []
}

test "any kind of space parts words, escaped or not, but another dash doesn't" {
  gap = each("\t", "\u{a0}", `\ `, "\\\u{a0}", "\\\u{3000}", `\-`, `\,`, " -- ")
  expect pointers(["light: x", "stern", "  * ~{gap}light: x"]).size == 1
  expect pointers(["light: x", "stern", "  * ~{each("\u{2010}", "–", "/")}light: x"]) == []
}

test "accents count in a word, however they were typed" {
  glossary = [
    "{each("étai", "e\u{301}tai")}: x",
    "etai: x",
    "faux",
    "  * ~ {each("étai", "e\u{301}tai")}: x",
  ]
  expect pointers(glossary) == ["étai: faux étai"]
}
