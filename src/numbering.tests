// With so few numbers, lines often touch or overlap.
type Offset = Int where 0 <= it <= 20
type Extra = Int where 0 <= it <= 4

test "it agrees with a plain list of every bar's number" (lines: List<(Offset, Extra)>) {
  lowest = each(0, Int.max_value() - 24)
  var numbering = Numbering.new(), printed = List<Int>()
  for (offset, extra) in lines {
    (first_number, last_number) = (lowest + offset, lowest + offset + extra)
    if printed.filter(number => first_number <= number <= last_number).min() is some(taken) {
      expect numbering.add(first_number, last_number) fails NumberTaken { number }
        and number == taken
    } else {
      numbering.add(first_number, last_number)
      for number in first_number..=last_number { printed.push(number) }
    }
  }

  expect List.filled_by(numbering.bar_count(), index => numbering.number_of(index)) == printed
  for number in lowest..=lowest + 24 { expect numbering.index_of(number) == printed.find(number) }
  expect numbering.highest() == printed.max()
  for first_index in 0..printed.size {
    for end_index in first_index + 1..=printed.size {
      multiples = printed[first_index..end_index].filter(number => number % 5 == 0)
      expect numbering.first_multiple(5, first_index, end_index) == multiples.first()
    }
  }
}

test "lines that count straight on make one run" {
  var numbering = Numbering.new()
  for (first_number, last_number) in [(0, 0), (1, 4), (17, 20), (21, 21)] {
    numbering.add(first_number, last_number)
  }

  expect numbering.runs == [
    Run { first_index: 0, first_number: 0, last_number: 4 },
    Run { first_index: 5, first_number: 17, last_number: 21 },
  ]
}
