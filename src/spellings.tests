// Where a spelling ends, and which spellings are the same.
import ./expander { expand }
import ./helpers { problems, reverse_of }
import ./messages

test "a colon between two digits can't end a spelling" {
  expect problems("purchase: a tackle\n{each("  * 2:1 ~", "  + 2:1 ~", "2:1 purchase")}: \{palan}")
    == ["2: {messages.colon_between_digits}"]
}

test "escaping the digit before a colon doesn't let that colon end the spelling" {
  expect problems("tackle: ropes and blocks\n\\2:1 purchase: \{palan}\n")
    == ["2: {messages.colon_between_digits}"]
}

test "a colon between digits is fine if it's escaped, follows a homograph number or ends nothing" {
  glossary = """
    2\\:1 purchase [3:1]: a tackle that gives 2:1: \{palan}
    fathom^1:6 feet; see <2:1 purchase>
    """
  expect expand(glossary) == """
    2:1 purchase [3:1]
      a tackle that gives 2:1: palan

    fathom¹
      6 feet; see 2:1 purchase
        → 2:1 purchase [3:1]: a tackle that gives 2:1: palan

    Reverse word list
    -----------------
    palan → 2:1 purchase [3:1]

    """
}

// These go on either side of a colon. D is a generated character, and `touches` says whether it's
// typed right beside that colon.
table SpellingEnd | written: Str | touches: Bool {
  typed           | "D"          | true
  escaped         | `\D`         | true
  after_words     | "a 1D"       | true
  after_caret     | `a\^D`       | true
  before_letter   | "Da"         | false
  before_space    | "D "         | false
  before_label    | "D[1:1]"     | false
  homograph       | "D^1"        | false
  tilde           | "D~"         | false
}

table DefinitionStart | written: Str | touches: Bool {
  typed               | "D"          | true
  escaped             | `\D`         | false
  after_letter        | "aD"         | false
  after_space         | "\u{a0}D"    | false
  translation         | `{D}`        | false
  tilde               | "~D"         | false
}

test "a colon ends a spelling, unless it's typed between two of the digits 0 to 9" (
  picks: [u8; 2],
  end: SpellingEnd,
) {
  chars = "0123456789a/;٣２½".char_list()
  last = chars[Int(picks[0]) % chars.size]
  first = chars[Int(picks[1]) % chars.size]
  start = each(DefinitionStart.all)
  mark = each("", "  + ", "  * ")
  if mark == "" and end is :tilde { return }  // A headword can't have one.

  before = "7: x\n{mark}z{end.written.replace("D", "{last}")}"
  after = "{start.written.replace("D", "{first}")} b: \{3:1}"
  parted = expand("{before}: {after}")
  if end.touches and start.touches and last is '0'..='9' and first is '0'..='9' {
    expect problems("{before}:{after}") == ["2: {messages.colon_between_digits}"]
    expect expand("{before}\\:{after}").ends_with("{last}:{first} b\n")
  } else {
    expect expand("{before}:{after}") == parted
  }
}

test "an accent is the same however it was typed" {
  expect problems("étai: a stay\ne\u{301}tai: a prop").size == 1
}

test "a reference or a label matches however its accent was typed" {
  first = each("étai", "e\u{301}tai")
  second = each("étai", "e\u{301}tai")
  expect expand("{first} [{first}]\n  1 [{second}] see <{second}>")
    == "étai [étai]\n  1 [étai] see étai\n"
}

test "a no-break space doesn't make another spelling" {
  expect problems("lee shore^1: a\nlee\u{a0}shore^2: b\naft: <lee shore>")
    == ["3: {messages.ambiguous("lee shore")}"]
  expect reverse_of([`a: {nœud plat}`, "b: \{nœud\u{a0}plat}"]) == ["nœud plat → a; b"]
}
