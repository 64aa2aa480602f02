// Compares the whole output with a slow model's, on generated glossaries. The model works on the
// generated values, and calls nothing of the program's.
import ./expander

// There are few of each thing, so that they often meet.
pub table Word | written: Str                  | whole: Str       | stem: Str {
  bow          | "bow"                         | "bow"            | "bow"
  moor         | "moor"                        | "moor"           | "moor"
  mooring      | "moor|ing"                    | "mooring"        | "moor"
  sail         | "sa|il"                       | "sail"           | "sa"
  stay         | "éta|i"                       | "étai"           | "éta"
  split_stay   | "e\u{301}t|ai"                | "e\u{301}tai"    | "e\u{301}t"
  anchor       | "якор|ь"                      | "якорь"          | "якор"
  lee          | "lee| shore"                  | "lee shore"      | "lee"
  spaced_lee   | "lee\u{a0} sh|ore"            | "lee shore"      | "lee sh"
  marks        | `\#c\:\[,\|\]|\~\^\{\}\<\>\\` | `#c:[,|]~^{}<>\` | `#c:[,|]`
}

// In a derived form's whole and stem, W is its headword and S is that headword's stem.
pub table Form  | written: Str    | whole: Str  | stem: Str {
  barred_suffix | "~in|g"         | "Sing"      | "Sin"
  suffix        | "~ing"          | "Sing"      | "Sing"
  alone         | "~"             | "W"         | "S"
  prefix        | "re~"           | "reW"       | "reS"
  spaced        | "re  ⁓~\u{a0} " | "re W"      | "re S"
  twice         | "~-~"           | "W-W"       | "W-S"
  barred_prefix | "re|~"          | "reW"       | "re"
  escaped_marks | `a\|\^~`        | "a|^W"      | "a|^S"
  escaped_tilde | `~\~`           | "W~"        | "W~"
  compound      | "~-line"        | "W-line"    | "W-line"
  spelled_out   | "remooring"     | "remooring" | "remooring"
}

pub table Phrase | written: Str                    | title: Str {
  particle       | "~ \u{a0}up "                   | "W up"
  suffix         | "~ing"                          | "Sing"
  alone          | "~"                             | "W"
  compound       | "re⁓"                           | "reW"
  plural         | `all ~~s\|\:`                   | "all Ws|:"
  spelled_out    | "lee shore"                     | "lee shore"
  one_word       | "shore"                         | "shore"
  other_words    | "bow-~, moor,bow mooring"       | "bow-W, moor,bow mooring"
  near_misses    | "якорь e\u{301}tai sails bow's" | "якорь e\u{301}tai sails bow's"
}

// Each of these can be a label, a translation or plain words.
pub type Wording =
  | plain
  | composed
  | decomposed
  | spaced
  | escaped
  | tilde
  | with_ending
  | double_tilde

pub type Piece = words(Wording) | translation(Wording) | reference(u8, Style)
pub type Style = shortest | spelled_out | decomposed | spaced | with_tilde

// What comes before a definition's first word. A headword's line has had its own colon by then.
pub table Lead  | written: Str       | in_sense: Str | in_top: Str {
  space         | " "                | ""            | ""
  colon         | ":"                | ""            | ":"
  spaced_colon  | "\u{a0}: \t\u{a0}" | ""            | ": \u{a0}"
  two_colons    | ": : "             | ": "          | ": : "
  escaped_colon | `\: `              | ": "          | ": "
}

pub data Content {
  labels: [Wording?; 2],
  drops: [u8?; 2],  // These pick among the labels that an entry would inherit.
  lead: Lead,
  pieces: [Piece?; 2],
  shares_brackets: Bool,
}

const all_marks = `p,]}>[{<:#^|~\`
const odd_spaces = "\u{202f} \u{a0}\u{2009}\u{3000}"

pub fn escape(text: Str) -> Text {
  text.char_list().map(c => if all_marks[1..].contains("{c}") { "\\{c}" } else { "{c}" }).join("")
}

fn normalize(text: Str) -> Text { text.replace("e\u{301}", "é").replace(odd_spaces, " ") }

// This is alphabetical order, for the few characters that are generated.
fn order(text: Str) -> (Text, Text) {
  chars = text.replace("é", "e").replace("É", "e").replace("œ", "oe").char_list()
  (Text.from_chars(chars.filter(c => c is 'a'..='z' | 'а'..='я')), text)
}

fn Wording.written(self) -> Text {
  match self {
    :plain => "Écoute"
    :composed => "nœud serré"
    :decomposed => "nœud \t serre\u{301}"
    :spaced => "nœud{odd_spaces}serré"
    :escaped => escape(all_marks)
    :tilde => "~"
    :with_ending => "⁓ées"
    :double_tilde => "~~s"
  }
}

// A sense or a phrase climbs some levels from the place beneath the latest line.
pub type Step =
  | headword(Word)
  | derived_form(Form)
  | sense(climb: Climb)
  | subsense
  | phrase(Phrase, climb: Climb?)

pub type Climb = Int where 1 <= it <= 3

// There's a row for each line of the glossary.
pub data Row {
  entry: Int,   // This is the row that begins the entry.
  word: Int,    // This is the row of the word in scope, which has this whole and stem.
  above: Int?,  // This is the row that it's directly beneath.
  number: List<Int>,
  indent: Text,
  written: Text,
  title: Text,  // This is how the entry is spelled.
  whole: Text,
  stem: Text,
  content: Content,
}

fn rows_of(steps: [(Step, Content)]) -> List<Row> {
  var rows = List<Row>(), headword = 0
  for at, (step, content) in steps {
    if step is :headword(_) { headword = at }
    rows.push(match step {
      :headword(word) => headword_row(at, word, content)
      :derived_form(form) => form_row(rows, headword, form, content)
      :sense(climb) => sense_row(rows, climbed(rows, climb), content)
      :subsense => sense_row(rows, at - 1, content)
      :phrase(phrase, climb) => phrase_row(rows, owner_of(rows, climb else 0), phrase, content)
    })
  }

  rows
}

// A sense can climb out of a phrase, but only into the latest headword or form.
fn climbed(rows: [Row], climb: Int) -> Int {
  word = rows.map(row => row.word).max()
  var at = rows.size - 1
  for _ in 0..climb {
    above = rows[at].above else break
    if rows[above].entry == rows[at].entry or rows[above].entry == word { at = above }
  }

  at
}

fn owner_of(rows: [Row], climb: Int) -> Int {
  var at = rows.size - 1
  while rows[at].is_in_phrase() { at = rows[at].above else panic("a phrase has an owner") }
  for _ in 0..climb { at = rows[at].above else at }
  at
}

pub fn headword_row(at: Int, word: Word, content: Content) -> Row {
  Row {
    entry: at,
    word: at,
    above: none,
    number: [],
    indent: "",
    written: word.written,
    title: word.whole,
    whole: word.whole,
    stem: word.stem,
    content,
  }
}

pub fn form_row(rows: [Row], headword: Int, form: Form, content: Content) -> Row {
  Row {
    entry: rows.size,
    word: rows.size,
    above: headword,
    number: [],
    indent: "  ",
    written: "+ {form.written}",
    title: rows[headword].fill(form.whole),
    whole: rows[headword].fill(form.whole),
    stem: rows[headword].fill(form.stem),
    content,
  }
}

pub fn sense_row(rows: [Row], above: Int, content: Content) -> Row {
  siblings = rows.count(row => row.above == above and not row.number.is_empty())
  number = rows[above].number + [siblings + 1]
  Row { ..rows[above], above, number, indent: rows[above].indent + "  ", content }
}

pub fn phrase_row(rows: [Row], owner: Int, phrase: Phrase, content: Content) -> Row {
  Row {
    ..rows[owner],
    entry: rows.size,
    above: owner,
    number: [],
    indent: rows[owner].indent + "  ",
    written: "* {phrase.written}",
    title: rows[owner].fill(phrase.title),
    content,
  }
}

pub fn Row.is_in_phrase(self) -> Bool { @entry != @word }

pub fn Row.is_phrase(self) -> Bool { @number.is_empty() and @is_in_phrase() }

pub fn Row.is_form(self) -> Bool {
  @number.is_empty() and @above is not none and not @is_in_phrase()
}

fn Row.fill(self, pattern: Str) -> Text { pattern.replace("W", @whole).replace("S", @stem) }

pub fn Row.dotted(self) -> Text { @number.map(part => "{part}").join(".") }

pub fn Row.spelling(self) -> Text { normalize(@title) }

// What a wording says when it's written in this row.
fn Row.says(self, wording: Wording) -> Text {
  match wording {
    :plain => "Écoute"
    :composed => "nœud serré"
    :decomposed => "nœud serre\u{301}"
    :spaced => "nœud{odd_spaces}serré"
    :escaped => all_marks
    :tilde => @whole
    :with_ending => @stem + "ées"
    :double_tilde => @whole + "s"
  }
}

fn Row.own_labels(self) -> List<Wording> { @content.labels.filter_map(label => label) }

fn Row.pieces(self) -> List<Piece> { @content.pieces.filter_map(piece => piece) }

fn Row.translations(self) -> List<Text> {
  @pieces().filter_map(piece => {
    :translation(wording) = piece else return none
    normalize(@says(wording))
  })
}

pub data Model { rows: List<Row> }

// This is what's generated. Any value makes a valid glossary.
pub data Plan { word: Word, content: Content, steps: List<(Step, Content)> }

pub fn Plan.model(self) -> Model {
  first: List<(Step, Content)> = [(:headword(@word), @content)]
  Model { rows: rows_of(first + @steps) }
}

// Homographs are numbered from the last to the first, so that the output has to reorder them.
fn Model.homograph(self, row: Row) -> Int? {
  is_namesake = @rows.map(other => other.number.is_empty() and other.spelling() == row.spelling())
  if is_namesake.count(it => it) == 1 { return none }
  is_namesake[row.entry..].count(it => it)
}

pub fn Model.caret(self, row: Row) -> Text { @homograph(row).map(n => "^{n}") else "" }
fn Model.target(self, pick: u8) -> Row { @rows[Int(pick) % @rows.size] }

fn Model.reference(self, row: Row, target: Row, style: Style) -> Text {
  hash = if style is :spaced { " #\t" } else { " #" }
  sense = if target.number.is_empty() { "" } else { "{hash}{target.dotted()}" }
  is_implied = target.entry == row.word and (row.is_phrase() or not row.is_in_phrase())
  if style is :shortest and is_implied and sense != "" { return "<{sense}>" }

  word = if style is :with_tilde and target.spelling() == normalize(row.whole) {
    "~"
  } else if style is :with_tilde and target.title == row.stem + "ing" {
    "~ing"
  } else if style is :decomposed {
    escape(target.title).replace("é", "e\u{301}")
  } else if style is :spaced {
    escape(target.title).replace(" ", odd_spaces)
  } else {
    escape(target.spelling())
  }

  "<{word}{@caret(target)}{sense}>"
}

pub fn Model.line(self, row: Row) -> Text {
  separator = if row.content.shares_brackets { ", " } else { "] [" }
  drops = row.dropped(@offered(row)).map(label => "-{escape(label)}")
  list = (row.own_labels().map(label => label.written()) + drops).join(separator)
  labels = if list == "" { "" } else { " [{list}]" }
  var text = if row.number.is_empty() {
    "{row.indent}{row.written}{@caret(row)}{labels}:"
  } else {
    "{row.indent}{row.dotted()} {labels}"
  }

  text += "{row.content.lead.written}x"
  for piece in row.pieces() {
    text += match piece {
      :words(wording) => " {wording.written()}"
      :translation(wording) => " \{{wording.written()}}"
      :reference(pick, style) => " {@reference(row, @target(pick), style)}"
    }
  }

  text
}

pub fn Model.input(self) -> Text { @rows.map(row => @line(row) + "\n").join("") }

fn Model.name(self, row: Row) -> Text {
  var raised = @caret(row).replace("^", "")
  for digit, char in "⁰¹²³⁴⁵⁶⁷⁸⁹".char_list() { raised = raised.replace("{digit}", "{char}") }
  row.spelling() + raised
}

fn Model.place(self, row: Row) -> Text {
  @name(row) + if row.number.is_empty() { "" } else { " (sense {row.dotted()})" }
}

fn Model.offered(self, row: Row) -> List<Text> {
  if row.above is some(above) { @covering(@rows[above]) } else { [] }
}

fn Row.dropped(self, offered: [Text]) -> List<Text> {
  if offered.is_empty() or not @number.is_empty() { return [] }
  @content.drops.filter_map(pick => pick).map(pick => offered[Int(pick) % offered.size])
}

fn Model.covering(self, row: Row) -> List<Text> {
  offered = @offered(row)
  var labels = offered.filter(label => not row.dropped(offered).has(label))
  for label in row.own_labels() { labels.push_unique(normalize(row.says(label))) }
  labels
}

fn Model.labels(self, row: Row) -> Text {
  if @covering(row).is_empty() { "" } else { " [{@covering(row).join(", ")}]" }
}

fn Model.definition(self, row: Row) -> Text {
  lead = if row.number.is_empty() { row.content.lead.in_top } else { row.content.lead.in_sense }
  "{lead}x"
    + row.pieces()
      .map(piece => match piece {
        :words(wording) => " {row.says(wording)}"
        :translation(wording) => " {normalize(row.says(wording))}"
        :reference(pick, _) => " {@place(@target(pick))}"
      })
      .join("")
}

fn Model.phrases(self, owner: Int, indent: Str) -> Text {
  names = @rows.filter(row => row.is_phrase() and row.above == owner).map(row => @name(row))
  if names.is_empty() { "" } else { "{indent}Phrases: {names.join("; ")}\n" }
}

fn Model.sense(self, at: Int) -> Text {
  row = @rows[at]
  indent = "  ".repeat(max(1, row.number.size))
  var lines = List<Text>()
  lines.push(
    if row.number.is_empty() {
      "{@name(row)}{@labels(row)}\n  {@definition(row)}\n"
    } else {
      "{indent}{row.dotted()}{@labels(row)} {@definition(row)}\n"
    }
  )
  for piece in row.pieces() {
    :reference(pick, _) = piece else continue
    target = @target(pick)
    lines.push_unique("{indent}  → {@place(target)}{@labels(target)}: {@definition(target)}\n")
  }

  lines.join("") + if row.number.is_empty() { "" } else { @phrases(at, indent + "  ") }
}

// A word has no gap in it, and stands between two gaps or ends of the spelling.
fn Row.has_word(self, word: Str) -> Bool {
  padded = " {@spelling()} ".replace("-", " ").replace(",", " ")
  not word.has(' ') and padded.contains(" {word} ")
}

fn Model.see_also(self, top: Row, sorted: [Row]) -> Text {
  word = top.spelling()
  if sorted.any(row => row.entry != top.entry and row.spelling() == word) { return "" }

  names = sorted
    .filter(row => row.is_phrase() and row.entry != top.entry)
    .filter(row => row.has_word(word) and @rows[row.word].spelling() != word)
    .map(row => @name(row))
  if names.is_empty() { "" } else { "  See also: {names.join("; ")}\n" }
}

fn Model.entry(self, top: Row) -> Text {
  var text = ""
  for at, row in @rows {
    if row.entry == top.entry { text += @sense(at) }
  }

  text += @phrases(top.entry, "  ")
  if top.above is some(above) {
    text += "  {if top.is_phrase() { "Phrase of" } else { "Derived from" }}: {@place(@rows[above])}\n"
  }

  forms = @rows.filter(row => row.is_form() and row.above == top.entry)
  if not forms.is_empty() {
    text += "  Derived forms: {forms.map(row => @name(row)).join(", ")}\n"
  }

  text
}

pub fn Model.output(self) -> Text {
  sorted = @rows.sorted_by(row => (order(row.spelling()), @homograph(row) else 0))
  var list = ""
  translations = Set.of(@rows.flat_map(row => row.translations())).keys()
  for translation in translations.sorted_by(it => order(it)) {
    sources = sorted.filter(row => row.translations().has(translation))
    list += "{translation} → {sources.map(row => @place(row) + @labels(row)).join("; ")}\n"
  }

  tops = sorted.filter(row => row.number.is_empty())
  tops.map(row => @entry(row) + @see_also(row, tops)).join("\n")
    + if list == "" { "" } else { "\nReverse word list\n-----------------\n" + list }
}

test "the output matches a simple model's" (plan: Plan) {
  model = plan.model()
  expect expander.expand(model.input()) == model.output()
}
