// Reads the labels on one line. Which senses they cover is in outlines.stet.
import ./mistakes { Mistake }
import ./symbols { Symbol, enclosed, term, trim }

// In `[verb, -noun]`, "verb" is the line's own, and "noun" is dropped.
pub data Labels { own: List<Text> = [], dropped: List<Text> = [] }

// Reads any number of groups such as `[nautical, dated]`, and returns what follows them.
pub fn read_labels(symbols: [Symbol]) -> (Labels, [Symbol]) {
  var labels = Labels {}, rest = trim(symbols)
  while enclosed(rest, '[', ']') is some((group, after)) {
    for label in group.split_where(symbol => symbol == :typed(',')) {
      if trim(label).strip_prefix([Symbol.typed('-')]) is some(dropped) {
        labels.dropped.push(read_label(dropped))
      } else {
        labels.own.push(read_label(label))
      }
    }

    rest = trim(after)
  }

  (labels, rest)
}

fn read_label(symbols: [Symbol]) -> Text {
  if trim(symbols).is_empty() { fail Mistake.empty_label }
  term(symbols)
}
