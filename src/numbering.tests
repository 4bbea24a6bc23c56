// With so few numbers, lines often touch or overlap.
type Offset = Int where 0 <= it <= 20
type Extra = Int where 0 <= it <= 4

test "it agrees with a plain list of every bar's number" (lines: List<(Offset, Extra)>) {
  lowest = each(0, Int.max_value() - 24)
  var numbering = Numbering.new(), printed = List<Int>()
  for (offset, extra) in lines {
    (first, last) = (lowest + offset, lowest + offset + extra)
    if printed.filter(number => first <= number <= last).min() is some(taken) {
      expect numbering.add(first, last) fails NumberTaken { number } and number == taken
    } else {
      numbering.add(first, last)
      for number in first..=last { printed.push(number) }
    }
  }

  expect List.filled_by(numbering.bar_count(), index => numbering.number_of(index)) == printed
  for number in lowest..=lowest + 24 { expect numbering.index_of(number) == printed.find(number) }
  expect numbering.highest() == printed.max()
  for first in 0..printed.size {
    for end in first + 1..=printed.size {
      multiples = printed[first..end].filter(number => number % 5 == 0)
      expect numbering.first_multiple(5, first, end) == multiples.first()
    }
  }
}

test "lines that count straight on make one run" {
  var numbering = Numbering.new()
  for (first, last) in [(0, 0), (1, 4), (17, 20), (21, 21)] { numbering.add(first, last) }
  expect numbering.runs
    == [Run { start: 0, first: 0, last: 4 }, Run { start: 5, first: 17, last: 21 }]
}
