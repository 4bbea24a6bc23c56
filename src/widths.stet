// How wide the table's columns before the cues have to be, at any moment of the piece.
import extra/tui
import ./extremes { Extremes, most_beats_in }
import ./playback { CountIn, Playback, Speed, full_speed }
import ./score { Part }
import ./tempo { Stretch }
import ./wording { Column, Reading }

pub data Widths { bar: Size, beat: Size, tempo: Size, downbeat: Size }

// Measuring is too slow to do for each frame, so the widths are kept with the settings they're for.
pub type Sizer {
  pub readonly widths: Widths,
  speed: Speed = full_speed,
  count_in: CountIn = :off,
  extremes: Extremes,
}

pub fn Sizer.new(parts: [Part]) -> Sizer {
  extremes = Extremes(parts)
  widths = Widths {
    bar: bar_width(parts, extremes, count: 0s),
    beat: beat_width(parts, extremes, count: 0s),
    tempo: tempo_width(parts, full_speed),
    downbeat: downbeat_width(extremes, count: 0s),
  }

  Sizer { widths, extremes }
}

// Measures again whichever columns go by a setting that has changed.
pub fn Sizer.fit(edit self, parts: [Part], playback: Playback, now: MonotonicTime) {
  if playback.speed != @speed {
    @speed = playback.speed
    @widths.tempo = tempo_width(parts, @speed)
  }

  if playback.count_in != @count_in {
    @count_in = playback.count_in

    // A count that's under way keeps its room.
    count = max(@count_in.length, playback.pass_at(now).count_in.length)
    @widths.bar = bar_width(parts, @extremes, count)
    @widths.beat = beat_width(parts, @extremes, count)
    @widths.downbeat = downbeat_width(@extremes, count)
  }
}

fn heading_width(column: Column) -> Size { column.name.size }

fn widen(edit width: Size, cell: Str) { width = max(width, tui.display_width(cell)) }

fn bar_width(parts: [Part], extremes: Extremes, count: Duration) -> Size {
  var width = heading_width(:bar)
  highest = extremes.highest_number else return width
  widen(edit width, wording.waiting)
  widen(edit width, wording.finished)
  widen(edit width, wording.bar_text(highest, is_rest: false))
  if extremes.highest_rest is some(number) {
    widen(edit width, wording.bar_text(number, is_rest: true))
  }

  if count == 0s { return width }
  for part in parts {
    number = part.numbering.highest() else continue
    beat = most_beats_in(part) else panic("the part has bars")
    widen(edit width, wording.entry_text(number, beat))
  }

  width
}

fn beat_width(parts: [Part], extremes: Extremes, count: Duration) -> Size {
  var width = heading_width(:beat)
  beats = extremes.most_beats else return width
  widen(edit width, wording.beat_text(beats, beats, percent_gone: 99))
  if count == 0s { return width }

  // The latest entry is counted through the wait, and for as long again.
  longest_count = count * 2
  for part in parts {
    if part.timeline.bars.is_empty() { continue }
    beats_left = longest_count.micros().ceil_div(part.timeline.shortest_beat().micros())
    widen(edit width, wording.count_text(beats_left))
  }

  width
}

fn downbeat_width(extremes: Extremes, count: Duration) -> Size {
  var width = heading_width(:downbeat)
  for (number, wait) in extremes.longest_waits {
    widen(edit width, wording.downbeat_text(number, count + wait))
  }

  width
}

fn tempo_width(parts: [Part], speed: Speed) -> Size {
  var width = heading_width(:tempo)

  // Writing a reading out is the slow part, and a part may repeat its tempo at every bar.
  var previous: Reading? = none
  for part in parts {
    for mark in part.marks {
      reading = widest_reading(mark.stretch, speed)
      if previous != reading { widen(edit width, reading.text()) }
      previous = reading
    }
  }

  width
}

// A steady tempo has one reading, but a ramp has all those between its two ends.
fn widest_reading(stretch: Stretch, speed: Speed) -> Reading {
  opening = stretch.tempo.per_minute
  ramp = stretch.ramp else return Reading(stretch, opening, speed)
  closing = stretch.per_minute_after(ramp.seconds)
  fastest = Reading(stretch, max(opening, closing), speed)
  Reading { ..fastest, per_minute: widest_on_the_way_to(fastest.per_minute) }
}

// A tempo is shown to a tenth, but with no `.0`. So on the way to 100 none is wider than 99.9, and
// on the way to 100.3 they get as wide as 100.9.
fn widest_on_the_way_to(per_minute: F64) -> F64 {
  shown = (per_minute * 10.0).round() / 10.0
  shown.ceil() - 0.1
}
