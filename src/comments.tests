// Where a # begins a comment, where it's wording, and where it's refused.
import ./expander { expand }
import ./helpers { notation_mistakes, problems }
import ./messages
import ./model { Plan }
import ./pages { Page, lines_of }

test "comments, blank lines and line endings don't change the output" (plan: Plan, page: Page) {
  model = plan.model()
  expect expand(page.text(lines_of(model))) == model.output()
}

test "a headword that begins with # can't pass for a comment" {
  expect problems("jib [dated]: a foresail\n#1 genoa\n  1 the largest ~: \{génois}")
    == ["2: {messages.bare_hash}"]
}

test "a bare # is a faulty headword, so the lines beneath it add no mistakes" {
  expect notation_mistakes("#1 genoa\n  2 ]\n  + ~\n    + ~\nbow: ]")
    == [(1, :bare_hash), (5, :stray_mark(']'))]
  expect notation_mistakes("aft\n#note\n  1 back") == [(1, :undefined), (2, :bare_hash)]
  expect notation_mistakes("\u{feff}#\u{200b}note") == [(1, :bare_hash)]
}

test "a line that begins with # is a comment, unless it could be a headword" (
  plan: Plan,
  page: Page,
  pick: u8,
  choice: u8,
  generated: Char,
) {
  model = plan.model()
  lines = lines_of(model)
  at = Int(pick) % (lines.size + 1)
  chars = "{generated}aЯ帆0٣ \u{a0}#-½".char_list()
  char = chars[Int(choice) % chars.size]
  kind = unicode.category(char).label
  if kind is "Cc" | "Zl" | "Zp" and char != '\t' { return }  // Even a comment can't have these.

  for indent in ["", " ", "\u{3000}"] {
    input = page.text(lines[..at] + ["{indent}#{char} x"] + lines[at..])
    if indent == "" and (kind.starts_with("L") or kind == "Nd") {
      expect problems(input) == ["{page.line_number(at)}: {messages.bare_hash}"]
    } else {
      expect expand(input) == model.output()
    }
  }
}

test "a comment can't follow anything on its line" {
  expect problems(`sail: {voile} # was {toile}`) == ["1: {messages.late_comment}"]
  expect problems("keel: a fin\nsail # todo\n  1 a ~\n") == ["2: {messages.late_comment}"]
}

test "a # is wording if it touches a word or is escaped, and a reference's may stand alone" {
  expect expand("jib #todo\n  1 a #3 ~, marked \\# in C# ## x\n  2 see < # 1>") == """
    jib #todo
      1 a #3 jib #todo, marked # in C# ## x
      2 see jib #todo (sense 1)
        → jib #todo (sense 1): a #3 jib #todo, marked # in C# ## x

    """
}

// Each has an @ where a # and its two neighbors go.
const hash_places: List<Text> = [
  "b@c: x",
  "b@\n  1 x",
  "b [c@d]: x",
  "b:@x",
  "b: x@",
  `b: {c@d}`,
  `b: \<c@d\>`,
  "b: x@<a>",
  "b: <a>@<a>",
  "b: <a # 1>@",
  "  2 x@",
  "  2 [b@c] x",
  "  2 ~@~",
  "  +@b",
  "  + ~s@",
  "  + ~s: x@y",
  "  *@b: x",
  "  * ~ b: x@",
]

table Neighbor     | written: Str    | is_space: Bool {
  nothing          | ""              | false
  space            | " "             | true
  tab              | "\t"            | true
  no_break         | "\u{a0}"        | true
  wide             | " \u{3000}"     | true
  hidden           | "\u{ad} \u{ad}" | true
  escaped_space    | `\ `            | false
  escaped_no_break | "\\\u{a0}"      | false
  digit            | "3"             | false
}

test "a # outside a reference is a plain character, unless it stands alone" (
  page: Page,
  before: Neighbor,
  after: Neighbor,
) {
  place = each(hash_places)
  input = page.text(["a", "  1 x", place.replace("@", "{before.written}@{after.written}")])
  escaped = expand(input.replace("@", `\#`))
  ends_line = after is :nothing and "{place}\n".contains("@\n")
  if before.is_space and (after.is_space or ends_line) {
    expect problems(input.replace("@", "#")) == ["{page.line_number(2)}: {messages.late_comment}"]
  } else {
    expect expand(input.replace("@", "#")) == escaped
  }
}
