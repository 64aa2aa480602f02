// Writes a generated glossary's lines as a file, with any line endings, blank lines and comments.
import ./model { Model }

// Lines that are passed over still count, so they go between the others.
pub table Padding  | lines: Str {
  nothing          | ""
  blank            | "\n"
  spaces           | " \t\r\n\n"
  comment          | "# 1 a [note\n"
  indented_comment | "  # ~~~\r\n"
}

pub data Page { paddings: [Padding; 3], has_bom: Bool, uses_cr_lf: Bool, lacks_last_newline: Bool }

pub fn Page.text(self, lines: [Text]) -> Text {
  ending = if @uses_cr_lf { "\r\n" } else { "\n" }
  var text = if @has_bom { "\u{feff}" } else { "" }
  for at, line in lines { text += "{@paddings[at % 3].lines}{line}{ending}" }
  if @lacks_last_newline { text.trim_suffix(ending) } else { text }
}

pub fn Page.line_number(self, at: Int) -> Int {
  var number = 0
  for above in 0..=at { number += @paddings[above % 3].lines.count("\n") + 1 }
  number
}

pub fn lines_of(model: Model) -> List<Text> { model.rows.map(row => model.line(row)) }
