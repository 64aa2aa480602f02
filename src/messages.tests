// The messages that several tests expect. They're spelled out here, and never taken from
// `Mistake.message`, so that a slip there fails a test.

pub const bad_homograph = "expected a homograph number after ^, as in bow^2"
pub const bare_hash = `write "# " to begin a comment, or \# to begin a headword`

pub const colon_between_digits =
  `write \: to keep this colon in the word, or put a space after it to end the word`

pub const empty_label = "a label is empty"
pub const empty_translation = "a translation is empty"
pub const late_comment = `give a comment its own line (or write \# for the plain character)`
pub const misplaced_drop = `only a + or * line can drop a label (write \- for a plain hyphen)`

pub const nested_form =
  "a derived form belongs to the headword, and should be lined up with its senses and forms"

pub const sense_outside_form =
  "move this sense above the derived forms, or indent it more than its form's +"

pub const unclosed_reference = "< is never closed"
pub const unclosed_translation = `{ is never closed`
pub const undefined = "there's no definition here, and no sense beneath it"
pub const unindented_phrase = `indent a phrase (or begin with \* if it's a headword)`

pub const unindented_sense_or_form =
  `indent a sense or a derived form (or begin with \ if it's a headword)`

pub fn ambiguous(word: Str) -> Text { "the reference could mean {word}^1 or {word}^2" }

pub fn not_inherited(label: Str) -> Text {
  "\"{label}\" isn't inherited here, so it can't be dropped"
}

// `typed` is the word with its marks escaped, if it has any.
pub fn same_name(word: Str, other_line: Int, typed: Str? = none) -> Text {
  "\"{word}\" is also on line {other_line}: give each its own number, "
    + "as in {typed else word}^1 and {typed else word}^2"
}

pub fn out_of_order(found: Str, expected: Str) -> Text {
  "sense {found} is out of order: expected {expected}"
}

pub fn unknown_entry(name: Str) -> Text { "there's no entry \"{name}\"" }

pub fn unknown_sense(name: Str, number: Str) -> Text { "\"{name}\" has no sense {number}" }
