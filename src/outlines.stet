// The numbered senses of one entry, and which of them each label covers.
import ./definitions { Part, Reference }
import ./mistakes { Mistake }

// Sense 2.1 is [2, 1]. An entry's first line counts as its top sense, above the others, and is [].
pub type SenseNumber = List<Int>

pub data Sense { line: Int, labels: List<Text>, parts: List<Part> }

pub fn Sense.references(self) -> List<Reference> {
  claim every reference: Reference { result.has(reference) == @parts.has(:reference(reference)) }

  @parts.filter_map(part => if part is :reference(reference) { some(reference) } else { none })
}

pub type Outline {
  pub readonly senses: Map<SenseNumber, Sense>,  // These are in the order that they were written.
  pub readonly inherited: Set<Text>,  // These are from a form's headword or a phrase's owner.
  latest: SenseNumber,
}
  // Every sense has all the senses above it, up to the top one.
  claim @senses.has([]) and @senses.has(@latest)
  claim every number, _ in @senses {
    every depth in 0..number.size { @senses.has(number[..depth]) }
  }

  // No sense is further on than the latest, so the next number is always a new one.
  claim every number, _ in @senses {
    every depth in 0..number.size {
      if @latest.starts_with(number[..depth]) {
        depth < @latest.size and number[depth] <= @latest[depth]
      }
    }
  }

pub fn Outline.new(take inherited: Set<Text>, take top: Sense) -> Outline {
  claim every number: SenseNumber { result.senses.has(number) == number.is_empty() }
  claim result.senses[[]] == old top and identical(result.inherited, old inherited)

  var senses = Map<SenseNumber, Sense>()
  senses[[]] = top
  Outline { senses, inherited, latest: [] }
}

// The next sense is the first one beneath the latest, or the one after it or after any above it.
// This subtracts, since `latest` may come from a faulty line, and be too large to add to.
pub fn is_next(number: [Int], latest: [Int]) -> Bool {
  last = number.last() else return false
  depth = number.size - 1
  latest.starts_with(number[..depth])
    and last - 1 == if depth == latest.size { 0 } else { latest[depth] }
}

pub fn Outline.add(edit self, number: [Int], take sense: Sense) {
  // The sense is kept whole under its own number, which no other sense had.
  claim if succeeds {
    @senses.get(number) == old sense and not (old @senses).has(number)
  }

  // The others are left alone, and so are the labels that the entry inherits.
  claim every other: SenseNumber {
    other == number or @senses.get(other) == (old @senses).get(other)
  }

  claim identical(@inherited, old @inherited)
  claim if fails { identical(self, old self) }

  // It's accepted exactly when it goes on from the latest sense.
  claim succeeds
    == (number == old @latest + [1]
      or any depth, count in old @latest { number == (old @latest)[..depth] + [count + 1] })
  claim if succeeds { @latest == number }

  if not is_next(number, @latest) {
    fail Mistake.out_of_order(dotted(number), @describe_expected())
  }

  @senses[number] = sense
  @latest = number
}

fn Outline.describe_expected(self) -> Text {
  var choices = [dotted(@latest + [1])].list()
  for depth in reverse 0..@latest.size {
    choices.push(dotted(@latest[..depth] + [@latest[depth] + 1]))
  }

  choices.join(" or ")
}

// Returns the labels that cover a sense, outermost first.
pub fn Outline.labels(self, number: [Int]) -> Set<Text> {
  // A label applies to its own sense and those beneath it.
  claim every owner, sense in @senses {
    if owner.is_prefix_of(number) {
      every label in sense.labels { result.has(label) }
    }
  }

  claim every label in @inherited { result.has(label) }

  // No label comes from anywhere else, such as a neighbor or a sense beneath this one.
  claim every label in result {
    @inherited.has(label)
      or any owner, sense in @senses { owner.is_prefix_of(number) and sense.labels.has(label) }
  }

  var labels = copy @inherited
  for depth in 0..number.size + 1 {
    invariant every owner, sense in @senses {
      if owner.is_prefix_of(number) and owner.size < depth {
        every label in sense.labels { labels.has(label) }
      }
    }

    if @senses.get(number[..depth]) is some(above) { labels.extend(above.labels) }
  }

  labels
}

pub spec fn Outline.covers(self, number: [Int], label: Text) -> Bool {
  @inherited.has(label)
    or any above, sense in @senses { above.is_prefix_of(number) and sense.labels.has(label) }
}

// Returns the labels that another entry inherits from a sense, outermost first.
pub fn Outline.passed_on(self, number: [Int], dropped: [Text]) -> Set<Text> {
  claim succeeds == every label in dropped { @covers(number, label) }
  claim if succeeds {
    every label: Text {
      result.has(label) == (@covers(number, label) and not dropped.has(label))
    }
  }

  labels = @labels(number)
  if dropped.first_where(label => not labels.has(label)) is some(missing) {
    fail Mistake.not_inherited(missing)
  }

  labels.difference(Set.of(dropped))
}

// Reads a number such as `2.1`, which may end with a period.
pub fn read_number(text: Str) -> SenseNumber? {
  var number = List<Int>()
  for digits in text.trim_suffix(".").split('.') { number.push(try read_count(digits)) }
  number
}

// Reads 1, 2, 3 and so on. A leading zero is refused, so that each number has one spelling.
pub fn read_count(digits: Str) -> Int? {
  if digits.starts_with("0") { return none }
  Int.of(try digits.parse_digits(10))
}

pub fn dotted(number: [Int]) -> Text { number.map(part => "{part}").join(".") }
