// Works out from a part's tempo marks how long it takes to reach any place in its music.
//
// A place is a distance from the start of the part in whole notes, so that a tempo carries over a
// change of meter. Time counts from the part's first beat.
import ./mixed { Mixed }
import ./timeline { Count }

pub type Rate = F64 where it > 0.0 and it.is_finite()

// A fraction of a whole note. A dotted quarter is 3/8.
pub data NoteValue { count: Count, unit: Count }

pub const quarter_note = NoteValue { count: 1, unit: 4 }

// A metronome mark.
pub data Tempo { note: NoteValue = quarter_note, per_minute: Rate }

// In whole notes a second.
pub fn Tempo.speed(self) -> F64 {
  // In a minute it plays as many of its notes as the mark says.
  claim if 1e-9 <= @per_minute <= 1e9 {
    is_about(result * 60.0 * F64(@note.unit), @per_minute * F64(@note.count))
  }

  @per_minute / 60.0 * F64(@note.count) / F64(@note.unit)
}

spec fn is_about(actual: F64, exact: F64) -> Bool { (actual - exact).abs() <= 1e-14 * exact }

// The same speed in two note values, such as 3/8=22 and 1/4=33, can differ in its last digits.
fn Tempo.is_faster_than(self, other: Tempo) -> Bool { @speed() > other.speed() * (1.0 + 1e-14) }

pub table Trend | word: Str {
  faster        | "accel."
  slower        | "rit."
}

// A gradual change, in which the tempo moves by the same amount every second.
pub data Ramp { trend: Trend, target: Tempo, seconds: F64 }

// The music from one tempo mark to the next.
pub data Stretch { place: Mixed, micros: Mixed, tempo: Tempo, ramp: Ramp? = none }

// From a whole note in 1,000 seconds to 1,000 in one. Errors are only bounded within this range.
spec fn is_ordinary(speed: F64) -> Bool { 1e-3 <= speed <= 1e3 }

// If the speed changes evenly in time, then its average is halfway between the first and the last.
fn seconds_to_play(whole_notes: F64, first_speed: F64, last_speed: F64) -> F64 {
  claim if 1e-9 <= whole_notes <= 1e12 and is_ordinary(first_speed) and is_ordinary(last_speed) {
    is_about(result * (first_speed + last_speed) / 2.0, whole_notes)
  }

  whole_notes / ((first_speed + last_speed) / 2.0)
}

// How many whole notes are played in so long, if the speed grows by `acceleration` each second.
spec fn played_in(seconds: F64, speed: F64, acceleration: F64) -> F64 {
  seconds * speed + acceleration * seconds * seconds / 2.0
}

fn seconds_to_reach(whole_notes: F64, speed: F64, acceleration: F64) -> F64 {
  spec is_in_range =
    1e-9 <= whole_notes <= 1e12 and is_ordinary(speed) and -1e15 <= acceleration <= 1e15

  // Playing for that long gets just that far, at a steady tempo or in an accel.
  claim if is_in_range and acceleration >= 0.0 {
    is_about(played_in(result, speed, acceleration), whole_notes) and result > 0.0
  }

  // So it does in a rit, short of a standstill, after which it would pass each place a second time.
  claim if is_in_range
      and acceleration <= 0.0
      and speed * speed + 2.0 * acceleration * whole_notes >= 1e-7 {
    is_about(played_in(result, speed, acceleration), whole_notes)
      and speed + acceleration * result > 0.0
  }

  last_speed = (speed * speed + 2.0 * acceleration * whole_notes).sqrt()
  seconds_to_play(whole_notes, speed, last_speed)
}

fn Stretch.acceleration(self) -> F64 {
  claim if @ramp is none { result == 0.0 }

  // A ramp arrives at its target just as it ends.
  claim if @ramp is some(ramp) and 1e-12 <= ramp.seconds <= 1e15 {
    (first, last) = (@tempo.speed(), ramp.target.speed())
    if is_ordinary(first) and is_ordinary(last) {
      (first + result * ramp.seconds - last).abs() <= 1e-14 * (first + last)
    }
  }

  ramp = @ramp else return 0.0
  (ramp.target.speed() - @tempo.speed()) / ramp.seconds
}

// `micros` is that long after the stretch begins, to 14 digits, however late in the piece that is.
spec fn Stretch.is_seconds_in(self, micros: Mixed, seconds: F64) -> Bool {
  if 0.0 <= seconds <= 1e11 and @micros.whole <= 1 << 60 {
    mixed.is_close(micros.minus(@micros), seconds * 1e6)
  } else {
    true
  }
}

fn Stretch.micros_after(self, seconds: F64) -> Mixed {
  claim result >= @micros
  claim @is_seconds_in(result, seconds)

  elapsed = Mixed.of(seconds * 1e6)
  sum = @micros.plus(elapsed)
  proof if 0.0 <= seconds <= 1e11 and @micros.whole <= 1 << 60 {
    prove elapsed.whole < 1 << 59
    mixed.errors_add_up(seconds * 1e6, elapsed.minus(mixed.zero), sum.minus(@micros))
  }

  sum
}

// Each place is measured from the start of its stretch, so errors don't add up from beat to beat.
fn Stretch.micros_at(self, place: Mixed) -> Mixed {
  claim result >= @micros
  claim if place == @place { result == @micros }

  spec seconds = seconds_to_reach(place.minus(@place), @tempo.speed(), @acceleration())
  claim if place != @place { @is_seconds_in(result, seconds) }

  if place == @place { return @micros }
  @micros_after(seconds_to_reach(place.minus(@place), @tempo.speed(), @acceleration()))
}

// What a metronome would read this far into the stretch, in the note value that it begins with.
pub fn Stretch.per_minute_after(self, seconds: F64) -> F64 {
  @tempo.per_minute * (1.0 + @acceleration() * seconds / @tempo.speed())
}

pub type TempoProblem = no_opening_tempo | out_of_order | not_faster | not_slower

pub fn TempoProblem.message(self, first_number: Int) -> Text {
  match self {
    :no_opening_tempo =>
      "the part needs a tempo at bar {first_number} first, as in `tempo {first_number} 60`"
    :out_of_order => "this overlaps the tempo mark before it, or comes earlier"
    :not_faster => "an accel has to end faster than it begins"
    :not_slower => "a rit has to end slower than it begins"
  }
}

pub type TempoMap {
  pub readonly stretches: List<Stretch> = [],
  // The last stretch only carries on from a ramp, so a mark at its place may replace it.
  is_after_ramp: Bool = false,
}
  claim if @stretches.first() is some(first) {
    first.place == mixed.zero and first.micros == mixed.zero
  }
  claim every j in 0..@stretches.size {
    every i in 0..j {
      @stretches[i].place < @stretches[j].place and @stretches[i].micros <= @stretches[j].micros
    }
  }
  claim every i in 1..@stretches.size { @stretches[i - 1].leads_to(@stretches[i]) }
  // The last has no end, so it's steady.
  claim if @stretches.last() is some(last) { last.ramp is none }

// `next` begins just as this stretch reaches its place. A ramp takes all of the way there.
spec fn Stretch.leads_to(self, next: Stretch) -> Bool {
  ramp = @ramp else return next.micros == @micros_at(next.place)
  identical(
    ramp.seconds,
    seconds_to_play(next.place.minus(@place), @tempo.speed(), ramp.target.speed()),
  ) and next.micros == @micros_after(ramp.seconds)
}

// The stretches that begin before this place are just as they were, and `added` more follow them.
spec fn TempoMap.extends(self, before: TempoMap, place: Mixed, added: Int) -> Bool {
  kept = @stretches.size - added
  0 <= kept <= before.stretches.size
    and identical(@stretches[..kept], before.stretches[..kept])
    and every index, stretch in before.stretches { (index < kept) == (stretch.place < place) }
}

pub fn TempoMap.new() -> TempoMap { TempoMap {} }

// Takes up a new tempo at once. Marks have to be added in order.
pub fn TempoMap.set(edit self, place: Mixed, tempo: Tempo) {
  claim if succeeds {
    @extends(old self, place, added: 1)
      and @stretches.last() is some(last)
      and last.place == place
      and identical(last.tempo, tempo)
  } else {
    identical(self, old self)
  }

  claim succeeds
    == if (old @stretches).last() is some(last) {
      place > last.place or (place == last.place and old @is_after_ramp)
    } else {
      place == mixed.zero
    }

  last = @stretches.last() else {
    if place > mixed.zero { fail TempoProblem.no_opening_tempo }
    @stretches.push(Stretch { place, micros: mixed.zero, tempo })
    return
  }

  is_replacing = place == last.place and @is_after_ramp
  if place <= last.place and not is_replacing { fail TempoProblem.out_of_order }
  @split_at(place)
  @stretches[@stretches.size - 1].tempo = tempo
  @is_after_ramp = false
}

// Moves from the tempo that's in force at `from`, reaches `target` at `to`, and stays there.
pub fn TempoMap.ramp(edit self, from: Mixed, to: Mixed, trend: Trend, target: Tempo) {
  require from < to

  claim if succeeds {
    @extends(old self, from, added: 2)
      and (old @stretches).last() is some(before)
      and @stretches is [.., changing, after]
      and changing.place == from
      and identical(changing.tempo, before.tempo)
      and changing.ramp is some(ramp)
      and identical(ramp.target, target)
      and after.place == to
      and identical(after.tempo, target)
  } else {
    identical(self, old self)
  }

  claim succeeds
    == ((old @stretches).last() is some(before) and before.place <= from and match trend {
      :faster => target.is_faster_than(before.tempo)
      :slower => before.tempo.is_faster_than(target)
    })

  last = @stretches.last() else fail TempoProblem.no_opening_tempo
  if from < last.place { fail TempoProblem.out_of_order }
  match trend {
    :faster => if not target.is_faster_than(last.tempo) { fail TempoProblem.not_faster }
    :slower => if not last.tempo.is_faster_than(target) { fail TempoProblem.not_slower }
  }

  @split_at(from)
  edit changing = @stretches[@stretches.size - 1]
  seconds = seconds_to_play(to.minus(changing.place), changing.tempo.speed(), target.speed())
  changing.ramp = Ramp { trend, target, seconds }
  after = Stretch { place: to, micros: changing.micros_after(seconds), tempo: target }
  @stretches.push(after)
  @is_after_ramp = true
}

// Has the last stretch begin at this place, if it doesn't already, with no change of tempo.
fn TempoMap.split_at(edit self, place: Mixed) {
  proved require @stretches.last() is some(last) and last.place <= place

  claim @extends(old self, place, added: 1)
  claim @stretches[@stretches.size - 1].place == place
  claim identical(
    @stretches[@stretches.size - 1].tempo,
    (old @stretches)[(old @stretches).size - 1].tempo,
  )

  last = @stretches[@stretches.size - 1]
  if last.place < place {
    @stretches.push(Stretch { place, micros: last.micros_at(place), tempo: last.tempo })
  }
}

pub fn TempoMap.micros_at(self, place: Mixed) -> Mixed {
  require not @stretches.is_empty()

  // It goes by the last mark at that place or before it.
  claim every index, stretch in @stretches {
    if stretch.place <= place
        and (index == @stretches.size - 1 or place < @stretches[index + 1].place) {
      result == stretch.micros_at(place)
    }
  }

  @stretches[@stretches.partition_point(stretch => stretch.place <= place) - 1].micros_at(place)
}
