fn quarters(per_minute: F64) -> Tempo { Tempo { per_minute } }

fn at(whole_notes: F64) -> Mixed { Mixed.of(whole_notes) }

fn TempoMap.seconds_at(self, whole_notes: F64) -> F64 {
  @micros_at(at(whole_notes)).minus(mixed.zero) / 1_000_000.0
}

fn starting_at(per_minute: F64) -> TempoMap {
  var map = TempoMap.new()
  map.set(at(0.0), quarters(per_minute))
  map
}

fn is_close(a: F64, b: F64) -> Bool { (a - b).abs() < 0.000_000_1 }

test "a whole note at 60 takes four seconds" { expect starting_at(60.0).seconds_at(1.0) == 4.0 }

test "a tempo can count dotted quarters" {
  var map = TempoMap.new()
  map.set(at(0.0), Tempo { note: NoteValue { count: 3, unit: 8 }, per_minute: 60.0 })
  expect map.seconds_at(0.75) == 2.0
}

test "an accel from 60 to 120 takes as long as a steady 90, and then stays at 120" {
  var map = starting_at(60.0)
  map.ramp(at(1.0), at(4.0), :faster, quarters(120.0))
  expect is_close(map.seconds_at(4.0), 4.0 + 8.0)
  expect is_close(map.seconds_at(5.0), 4.0 + 8.0 + 2.0)
  expect is_close(map.stretches[1].per_minute_after(4.0), 90.0)
}

test "a new tempo can follow straight on a ramp, but only one" {
  var map = starting_at(120.0)
  map.ramp(at(0.0), at(3.0), :slower, quarters(60.0))
  map.set(at(3.0), quarters(240.0))
  expect is_close(map.seconds_at(4.0), 8.0 + 1.0)
  expect map.set(at(3.0), quarters(90.0)) fails :out_of_order
}

test "marks that make no sense are refused" {
  var empty = TempoMap.new(), map = starting_at(60.0)
  expect empty.set(at(1.0), quarters(60.0)) fails :no_opening_tempo
  expect empty.ramp(at(0.0), at(1.0), :faster, quarters(60.0)) fails :no_opening_tempo
  expect map.ramp(at(0.0), at(1.0), :faster, quarters(60.0)) fails :not_faster
  expect map.ramp(at(0.0), at(1.0), :slower, quarters(61.0)) fails :not_slower

  map.ramp(at(0.0), at(2.0), :faster, quarters(90.0))
  expect map.set(at(1.0), quarters(60.0)) fails :out_of_order
  expect map.ramp(at(1.0), at(3.0), :faster, quarters(99.0)) fails :out_of_order
}

test "a ramp to the same speed is refused, even in another note value" {
  per_minute = F64(each(20..100))
  dotted = Tempo { note: NoteValue { count: 3, unit: 8 }, per_minute }
  var map = starting_at(per_minute * 1.5)
  expect map.ramp(at(0.0), at(1.0), :faster, dotted) fails :not_faster
  expect map.ramp(at(0.0), at(1.0), :slower, dotted) fails :not_slower
  expect map.ramp(at(0.0), at(1.0), :faster, Tempo {
    ..dotted,
    per_minute: per_minute + 1e-9,
  }) succeeds
}

test "a rit can come almost to a standstill" {
  var map = starting_at(F64(each(50..150)))
  map.ramp(at(0.0), at(7.0), :slower, quarters(0.000_000_1))
  expect map.seconds_at(6.75) < map.seconds_at(7.0)
}

type Metronome = Int where 20 <= it <= 400
type Length = Int where 1 <= it <= 2000
type Percent = Int where 0 <= it <= 100

// The model goes the other way. It counts the beats played by some second, in slices that are each
// taken at the tempo in their middle.
test "a ramp agrees with counting along" (
  first: Metronome,
  last: Metronome,
  beats: Length,
  percent: Percent,
) {
  var map = starting_at(F64(first))
  if first != last {
    trend: Trend = if last > first { :faster } else { :slower }
    map.ramp(at(0.0), at(F64(beats) / 4.0), trend, quarters(F64(last)))
  }

  slice_seconds = map.seconds_at(F64(beats) / 4.0) / 100.0
  var played = 0.0
  for slice in 0..100 {
    if slice == percent {
      expect is_close(map.seconds_at(played / 4.0), F64(slice) * slice_seconds)
    }

    tempo = F64(first) + F64(last - first) * (F64(slice) + 0.5) / 100.0
    played += tempo / 60.0 * slice_seconds
  }

  expect is_close(played, F64(beats))
}
