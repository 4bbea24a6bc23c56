// The largest numbers that a score's bars can put in the table, whatever the settings.
import ./numbering { BarNumber }
import ./score { Part }

// Each is none, or empty, if the score has no such bar.
pub data Extremes {
  highest_number: BarNumber?,
  highest_rest: BarNumber?,
  most_beats: Int?,
  // A number and its wait share a cell, so there's one for bars 0 to 9, one for 10 to 99, and so
  // on. Each comes with the lowest of those numbers.
  longest_waits: List<(BarNumber, Duration)>,
}

// This reads every bar.
pub fn Extremes.new(parts: [Part]) -> Extremes {
  highest_number = parts.filter_map(part => part.numbering.highest()).max()
  most_digits = highest_number.map(number => "{number}".size) else 0

  var longest_waits = List<(BarNumber, Duration)>()
  for digits in 1..=most_digits {
    (lowest, highest) = numbers_with(digits)
    wait = parts.filter_map(part => longest_wait(part, lowest, highest)).max() else continue
    longest_waits.push((lowest, wait))
  }

  Extremes {
    highest_number,
    highest_rest: parts.filter_map(part => highest_rest(part)).max(),
    most_beats: parts.filter_map(part => most_beats_in(part)).max(),
    longest_waits,
  }
}

pub fn most_beats_in(part: Part) -> Int? {
  part.timeline.bars.max_by(bar => bar.meter.beats)?.meter.beats
}

fn highest_rest(part: Part) -> BarNumber? {
  last_rests = part.numbering.runs.filter_map(run => {
    bars = part.timeline.bars[run.first_index..run.end_index()]
    offset = try bars.find_last_where(bar => bar.is_rest)
    run.number_of(run.first_index + offset)
  })

  last_rests.max()
}

// The lowest and the highest that have this many digits.
fn numbers_with(digits: Int) -> (BarNumber, BarNumber) {
  lowest = if digits == 1 { 0 } else { 10.pow(digits - 1) }
  too_high = 10.checked_pow(digits) else return (lowest, Int.max_value())
  (lowest, too_high - 1)
}

test numbers_with {
  1  => (0, 9)
  3  => (100, 999)
  19 => (1_000_000_000_000_000_000, Int.max_value())
}

// The longest that the player waits for a bar with one of these numbers, from the bar before it or
// from 0:00.
fn longest_wait(part: Part, lowest: BarNumber, highest: BarNumber) -> Duration? {
  var longest: Duration? = none
  for run in part.numbering.runs {
    for number in max(lowest, run.first_number)..=min(highest, run.last_number) {
      index = run.index_of(number)
      since = if index == 0 { 0s } else { part.timeline.downbeat(index - 1) }
      longest = max(longest else 0s, part.timeline.downbeat(index) - since)
    }
  }

  longest
}
