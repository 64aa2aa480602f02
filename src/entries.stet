// An entry as its compiler wrote it, with the tildes expanded.
import ./names { Name }
import ./outlines { Outline, Sense, SenseNumber }

pub data Entry {
  line: Int,
  name: Name,
  outline: Outline,
  origin: Name? = none,  // This is the headword of a derived form.
  derived: List<Name> = [],

  // Most entries have neither of these, so they're boxed to keep entries small.
  owner: Box<Place>? = none,  // This is the line that a phrase belongs to.
  phrases: Box<Map<SenseNumber, List<Name>>>? = none,
}

// An entry that exists, or one of its senses. Unlike a `Reference`, it has that entry's whole name.
pub data Place { name: Name, number: SenseNumber }

// What follows the spelling on an entry's first line: its top sense, and the labels not to inherit.
pub data Opening { sense: Sense, dropped: List<Text> }

pub fn Entry.new(take name: Name, take top: Sense) -> Entry {
  Entry { line: top.line, name, outline: Outline(Set(), top) }
}

// Makes the entry of a derived form. It stands beneath the headword's line and beside the numbered
// senses, so only that line's labels cover it.
pub fn Entry.derive(edit self, take name: Name, take opening: Opening) -> Entry {
  claim succeeds == every label in opening.dropped { @outline.covers([], label) }
  claim if succeeds {
    every label: Text {
      result.outline.inherited.has(label)
        == (not opening.dropped.has(label)
          and (@outline.inherited.has(label)
            or (@outline.senses.get([]) is some(line) and line.labels.has(label))))
    }
  }

  // The form's own labels, and those that it drops, don't reach back to its headword.
  claim identical(self, Entry { ..old self, derived: @derived })

  inherited = @outline.passed_on([], opening.dropped)
  @derived.push(name)
  Entry {
    line: opening.sense.line,
    name,
    outline: Outline(inherited, opening.sense),
    origin: @name,
  }
}

// Returns the phrases that a sense owns, in the order that they were written.
pub fn Entry.phrases_of(self, number: [Int]) -> [Name] {
  if @phrases is some(phrases) and phrases.value.get(number) is some(names) { names } else { [] }
}

// The sense and the phrase name each other, and the phrase inherits what it doesn't drop.
pub spec fn Entry.owns(self, number: [Int], phrase: Entry, dropped: [Text]) -> Bool {
  phrase.owner is some(owner)
    and owner.name == @name
    and owner.number == number
    and @phrases_of(number).has(phrase.name)
    and every label: Text {
      phrase.outline.inherited.has(label)
        == (@outline.covers(number, label) and not dropped.has(label))
    }
}

// Makes the entry of a phrase, which belongs to the sense with this number.
pub fn Entry.add_phrase(edit self, number: [Int], take name: Name, take opening: Opening) -> Entry {
  claim succeeds == every label in opening.dropped { @outline.covers(number, label) }
  claim if succeeds { @owns(number, result, opening.dropped) }

  // The phrase has the name that it was given, and only its first line so far.
  claim if succeeds {
    identical(result.name, old name)
      and result.outline.senses.get([]) == (old opening).sense
      and result.phrases is none
      and every other, _ in result.outline.senses { other.is_empty() }
  }

  // It's listed last under its owner and nowhere else, and nothing else here changes.
  claim if succeeds {
    @phrases_of(number) == (old self).phrases_of(number) + [name]
  }

  claim every other: SenseNumber {
    other == number or @phrases_of(other) == (old self).phrases_of(other)
  }

  claim identical(self, Entry { ..old self, phrases: @phrases })

  inherited = @outline.passed_on(number, opening.dropped)
  var phrases = @phrases.take() else Box.of(Map<SenseNumber, List<Name>>())
  phrases.value.get_or_insert(number, []).push(name)
  @phrases = phrases
  owner = Box.of(Place { name: @name, number })
  Entry { line: opening.sense.line, name, outline: Outline(inherited, opening.sense), owner }
}

// A sense may be only a heading for senses or phrases, but one with nothing at all is a slip. A
// derived form needs no definition, and nor does a headword that only introduces derived forms.
pub fn Entry.first_undefined_line(self) -> Int? {
  has_relatives = @origin is not none or not @derived.is_empty()
  for number, sense in @outline.senses {
    if not sense.parts.is_empty() or (number.is_empty() and has_relatives) { continue }
    if not @outline.senses.has(number + [1]) and @phrases_of(number).is_empty() {
      return sense.line
    }
  }

  none
}
