fn labeled(labels: Str) -> Sense {
  Sense { line: 1, labels: labels.words().map(w => "{w}"), parts: [] }
}

fn outline_of(senses: [(Str, Str)]) -> Outline {
  var outline = Outline(Set(), labeled("naut"))
  for (number, labels) in senses {
    outline.add(read_number(number) else panic("a bad number"), labeled(labels))
  }

  outline
}

test "a label covers its own sense and those beneath it, and no other" {
  outline = outline_of([("1", "old"), ("1.1", "US"), ("1.1.1", ""), ("1.2", ""), ("2", "")])
  expect outline.labels([]).keys() == ["naut"]
  expect outline.labels([1]).keys() == ["naut", "old"]
  expect outline.labels([1, 1, 1]).keys() == ["naut", "old", "US"]
  expect outline.labels([1, 2]).keys() == ["naut", "old"]
  expect outline.labels([2]).keys() == ["naut"]
}

test "sense 10 isn't beneath sense 1" {
  var outline = outline_of([("1", "old")])
  for number in 2..=11 { outline.add([number], labeled("")) }
  expect outline.labels([each(10, 11)]).keys() == ["naut"]
}

test "a repeated label counts once" {
  expect outline_of([("1", "old naut old")]).labels([1]).keys() == ["naut", "old"]
}

test "senses are numbered in order, with no gaps or repeats" {
  number = each("1", "1.1", "1.3", "2.1", "3", "1.1.2")
  expect outline_of([("1", ""), ("1.1", ""), (number, "")]) fails :out_of_order(
    number,
    "1.1.1 or 1.2 or 2",
  )
  expect outline_of([("2", "")]) fails :out_of_order("2", "1")
}

test "a sense number is counts with periods between them" {
  expect read_number("2.10") == [2, 10] and read_number("3.") == [3]
  expect read_number(each("", ".", "0", "01", "1..2", "1a", "-1", "+1", "99999999999999999999"))
    is none
}
