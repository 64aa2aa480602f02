// What can be wrong in a glossary, and the words that tell its compiler how to mend it.
import ./names { typed_headword }

pub type Mistake =
  | not_utf8
  | control_character
  | trailing_backslash
  | too_many_tildes
  | empty_headword
  | misplaced_bar
  | stray_mark(Char)
  | out_of_order(found: Text, expected: Text)
  | unclosed(Char)
  | empty_label
  | empty_translation
  | misplaced_label
  | misplaced_drop
  | not_inherited(label: Text)
  | missing_colon
  | colon_between_digits
  | no_headword_yet
  | bare_hash
  | late_comment
  | not_a_sense
  | unindented_sense_or_form
  | unindented_phrase
  | sense_outside_form
  | nested_form
  | form_beneath_phrase
  | nested_phrase
  | parted_phrase(owner_line: Int)
  | bar_in_phrase
  | undefined
  | bad_homograph
  | typed_superscript
  | same_name(spelling: Text, other_line: Int)
  | bad_reference
  | unnamed_reference(number: Text)
  | unknown_entry(name: Text)
  | ambiguous(choices: List<Text>)
  | unknown_sense(name: Text, number: Text)

pub data Problem { line: Int, mistake: Mistake }

pub fn Mistake.message(self) -> Text {
  match self {
    :not_utf8 => "the line isn't UTF-8"
    :control_character => "the line has a control character"
    :trailing_backslash => `nothing follows the \ (write \\ for a backslash)`
    :too_many_tildes => `three tildes in a row (write \~ for a plain tilde)`
    :empty_headword => "a headword is missing"
    :misplaced_bar => "a headword takes one bar, right after its stem and before its ending"
    :stray_mark(mark) => "{mark} doesn't belong here (write \\{mark} for the plain character)"
    :out_of_order(found, expected) => "sense {found} is out of order: expected {expected}"
    :unclosed(mark) => "{mark} is never closed"
    :empty_label => "a label is empty"
    :empty_translation => "a translation is empty"
    :misplaced_label => "a label goes right after its headword or sense number"
    :misplaced_drop => `only a + or * line can drop a label (write \- for a plain hyphen)`
    :not_inherited(label) => "\"{label}\" isn't inherited here, so it can't be dropped"
    :missing_colon => "expected a colon between the headword's labels and its definition"
    :colon_between_digits =>
      `write \: to keep this colon in the word, or put a space after it to end the word`
    :no_headword_yet => "this line is indented, but there's no headword above it"
    :bare_hash => `write "# " to begin a comment, or \# to begin a headword`
    :late_comment => `give a comment its own line (or write \# for the plain character)`
    :not_a_sense => "an indented line begins with a sense number, such as 2 or 2.1, or with + or *"
    :unindented_sense_or_form =>
      `indent a sense or a derived form (or begin with \ if it's a headword)`
    :unindented_phrase => `indent a phrase (or begin with \* if it's a headword)`
    :sense_outside_form =>
      "move this sense above the derived forms, or indent it more than its form's +"
    :nested_form =>
      "a derived form belongs to the headword, and should be lined up with its senses and forms"
    :form_beneath_phrase =>
      "a derived form belongs to the headword, so its + can't be indented more than an earlier *"
    :nested_phrase => "a phrase can't be indented beneath another phrase, or beneath its senses"
    :parted_phrase(line) => "this phrase is indented beneath the sense on line {line}, "
      + "but another sense or a derived form comes between them"
    :bar_in_phrase => `a phrase takes no bar (write \| for the plain character)`
    :undefined => "there's no definition here, and no sense beneath it"
    :bad_homograph => "expected a homograph number after ^, as in bow^2"
    :typed_superscript => `write a homograph number as in bow^2 (or \² if it's part of the word)`
    :same_name(word, line) => "\"{word}\" is also on line {line}: give each its own number, "
      + "as in {typed_headword(word)}^1 and {typed_headword(word)}^2"
    :bad_reference => "expected a reference such as <stern>, <bow^1 #2.1> or <#2>"
    :unnamed_reference(number) => "<#{number}> could be a sense of the phrase or of its word: "
      + "name the word, as in <sheet #{number}> or <sheet home #{number}>"
    :unknown_entry(name) => "there's no entry \"{name}\""
    :ambiguous(choices) => "the reference could mean {choices.join(" or ")}"
    :unknown_sense(name, number) => "\"{name}\" has no sense {number}"
  }
}
