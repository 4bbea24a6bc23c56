import ./timeline { Count, Position }

const four_four = Meter { beats: 4, unit: 4 }

fn bars_at(count: Count, meter: Meter, per_minute: F64) -> Draft {
  var draft = Draft.new("Flute")
  draft.add_bars(1, count, meter, false)
  draft.add_tempo(BarOrBeat { number: 1 }, Tempo { per_minute })
  draft
}

test "a tempo carries over a change of meter, from the time that the part starts" {
  var draft = bars_at(2, four_four, 60.0)
  draft.add_bars(3, 4, Meter { beats: 7, unit: 8 }, false)
  draft.start = 10s
  timeline = draft.lay_out().timeline
  expect timeline.time_of(Position { bar_index: 2, beat: 2 }) == 18.5s
  expect timeline.end() == 25s
}

test "a ramp lasts through its last bar, or its last beat" {
  var draft = bars_at(8, four_four, 60.0)
  last = each(BarOrBeat { number: 4 }, BarOrBeat { number: 4, beat: 4 })
  draft.add_ramp(Passage { first: BarOrBeat { number: 2 }, last }, :faster, Tempo {
    per_minute: 120.0,
  })

  part = draft.lay_out()
  expect part.timeline.downbeat(4) == 12s and part.timeline.downbeat(5) == 14s
  expect part.marks.map(mark => mark.time) == [0s, 4s, 12s]
}

test "cues are put in order, whether they're tied to a beat or to a time" {
  var draft = bars_at(4, four_four, 60.0)
  draft.start = 1s
  draft.add_cue(BarOrBeat { number: 3, beat: 2 }, "flutter")
  draft.add_timed_cue(5s, "lights")
  expect draft.lay_out().cues
    == [Cue { time: 5s, text: "lights" }, Cue { time: 10s, text: "flutter" }]
}

test "rounding doesn't add up over a long piece" {
  // A beat lasts 4/7 of a second, which no number of microseconds does.
  timeline = bars_at(70_000, Meter { beats: 5, unit: 6 }, 70.0).lay_out().timeline
  expect timeline.end() == 200_000s
}

test "a part that can't be counted in microseconds is refused" {
  expect bars_at(1, four_four, 1e9).lay_out() fails PartProblem.too_fast
  expect bars_at(1, four_four, 1e-12).lay_out() fails PartProblem.too_long
  expect bars_at(Int.max_value(), four_four, 60.0).lay_out() fails PartProblem.too_long
}

test "a part that starts too late to finish is refused" {
  var draft = bars_at(1, four_four, 60.0)
  draft.start = 1us * (1 << 60) - 4s
  expect draft.lay_out().timeline.end() == 1us * (1 << 60)
  draft.start = 1us * (1 << 60) - 4s + 1us
  expect draft.lay_out() fails PartProblem.too_long
}

test "a bar with more beats than microseconds is refused without laying it out" {
  meter = Meter { beats: Int.max_value(), unit: Int.max_value() }
  expect bars_at(1, meter, 60.0).lay_out() fails PartProblem.too_fast
}
