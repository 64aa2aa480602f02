import ./symbols { plain_text, scan }

fn expanded(headword: Str, line: Str) -> Text {
  plain_text(split_at_bar(scan(headword)).expand(scan(line)))
}

test "a tilde by itself is the whole headword" {
  expect expanded("navigat|e", "to ~ by ~") == "to navigate by navigate"
  expect expanded("moor|ing", "~-line, ~'s, re~, ~2")
    == "mooring-line, mooring's, remooring, mooring2"
}

test "a tilde with an ending is the stem" {
  expect expanded("navigat|e", "~ion, ~e, un~ed") == "navigation, navigate, unnavigated"
  expect expanded("lee| shore", "~ward of a ~") == "leeward of a lee shore"
  expect expanded("anchor", "~age") == "anchorage"
}

test "an ending can be in any script, or begin with an accent" {
  expect expanded("amarr|er", "~é") == "amarré"
  expect expanded("якор|ь", "~я") == "якоря"
  expect expanded("cale|r", "~\u{301}") == "cale\u{301}"
}

test "a double tilde is the whole headword, even with an ending" {
  expect expanded("moor|ing", "~s, ~~s") == "moors, moorings"
}

test "a headword's own marks stay ordinary characters" {
  expect expanded(`\~a\|\[`, `~ \~`) == "~a|[ ~"
}

test "a bar needs a stem and an ending" {
  expect split_at_bar(scan(each("|a", "a|", "a|b|c", "lee |shore"))) fails :misplaced_bar
  expect split_at_bar([]) fails :empty_headword
}

test "an ending can begin with a vowel sign" { expect expanded("लड़क|ा", "~ी") == "लड़की" }

test "an ending can be attached by a non-joiner" {
  expect expanded("schiff|en", "~\u{200c}fahrt") == "schiff\u{200c}fahrt"
}

test "joiners don't change what a tilde stands for" (generated: Char, joins: List<Bool>) {
  joiners = Text.from_chars(joins.map(is_joined => if is_joined { '\u{200d}' } else { '\u{200c}' }))
  for next in ["", " s", "'s", "-", "2", "s", "ها", "ी", "\u{301}", "{generated}"] {
    // A control character or a mark isn't plain words, with or without joiners.
    words = plain_text(scan(next)) catch _ { continue }
    word = expanded("moor|ing", "~{next}").trim_suffix(words)
    expect expanded("moor|ing", "~{joiners}{next}") == word + joiners + words
  }
}

test "only the apostrophe that's a letter begins an ending" {
  expect expanded("moor|ing", "~ʼs ~'s ~’s ~(s)") == "moorʼs mooring's mooring’s mooring(s)"
}

test "an escaped letter or bar doesn't begin an ending" {
  expect expanded("moor|ing", `~\s ~\|`) == "moorings mooring|"
}
