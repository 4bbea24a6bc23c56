// A bar of 2/4 and a bar of 3/8, from 1 s to 4.5 s.
fn two_bars() -> Timeline {
  var timeline = Timeline.new(1s)
  timeline.add_bar(Meter { beats: 2, unit: 4 }, false, [2s, 3s])
  timeline.add_bar(Meter { beats: 3, unit: 8 }, false, [3.5s, 4s, 4.5s])
  timeline
}

test "a written beat has a time" {
  expect two_bars().time_of(Position { bar_index: 0, beat: 1 }) == 1s
  expect two_bars().time_of(Position { bar_index: 1, beat: 3 }) == 4s
  expect two_bars().end_of(Position { bar_index: 1, beat: 3 }) == 4.5s
  expect two_bars().downbeat(1) == 3s
}

test "a beat that isn't written has none" {
  (bar_index, beat) = each((-1, 1), (0, 0), (0, 3), (1, 4), (2, 1), (-2, -1))
  expect two_bars().time_of(Position { bar_index, beat }) is none
}

test "a beat lasts until the next begins" {
  expect two_bars().position_at(3s - 1us) == Position { bar_index: 0, beat: 2 }
  expect two_bars().position_at(3s) == Position { bar_index: 1, beat: 1 }
}

test "there's no beat before the part starts, or once it has ended" {
  expect two_bars().position_at(each(-1s, 1s - 1us, 4.5s, 9h)) is none
}

test "a beat that takes no time is refused" {
  var timeline = two_bars()
  (first, second) = each((4.5s, 5s), (5s, 5s), (6s, 5s))
  expect timeline.add_bar(Meter { beats: 2, unit: 4 }, false, [first, second]) fails BeatTooShort {}
  expect timeline.bars.size == 2 and timeline.end() == 4.5s
}
