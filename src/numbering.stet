// The numbers that are printed on one part's bars.
//
// A bar's *index* counts from 0 in playing order, and its *number* is what's printed on it. Timing
// goes by the index. A number is only looked up when someone names a bar or is shown one, so no
// choice of numbers can move a beat.
import sorted { SortedMap }

pub type BarNumber = Int where it >= 0

// Bars whose numbers go up by one.
pub data Run { first_index: Int, first_number: BarNumber, last_number: BarNumber }

// The index of the bar after it.
pub fn Run.end_index(self) -> Int { @first_index + (@last_number - @first_number) + 1 }

pub fn Run.number_of(self, index: Int) -> BarNumber { @first_number + (index - @first_index) }

pub fn Run.index_of(self, number: Int) -> Int { @first_index + (number - @first_number) }

pub type Numbering {
  // In playing order. A part that counts straight through has only one, however many lines it has.
  pub readonly runs: List<Run>,
  // Where each is in `runs`, by its last number.
  by_last_number: SortedMap<Int, Size>,
}
  // The runs share out the bars in order, and no two have a number in common.
  claim every at, run in @runs {
    run.first_number <= run.last_number and 0 <= run.first_index == bars_before(@runs, at)
  }
  claim every j in 0..@runs.size {
    every i in 0..j {
      bars_before(@runs, i + 1) <= @runs[j].first_index
        and (@runs[i].last_number < @runs[j].first_number
          or @runs[j].last_number < @runs[i].first_number)
    }
  }
  claim bars_before(@runs, @runs.size) <= Int.max_value()
  claim @by_last_number.is_valid()
  claim every at, run in @runs { @by_last_number.get(run.last_number) == at }
  claim every entry in @by_last_number.entries() {
    @runs.get(entry.value)?.last_number == entry.key
  }

spec fn bars_before(runs: [Run], at: Int) -> Int {
  if 0 < at <= runs.size {
    runs[at - 1].first_index + runs[at - 1].last_number - runs[at - 1].first_number + 1
  } else {
    0
  }
}

pub data NumberTaken { number: BarNumber }

pub fn Numbering.new() -> Numbering { Numbering { runs: [], by_last_number: SortedMap.new() } }

pub fn Numbering.bar_count(self) -> Int { @runs.last()?.end_index() else 0 }

// The run that has this number, or else the one with the next higher.
fn Numbering.run_from(self, number: Int) -> Run? {
  claim if result is some(found) { @runs.has(found) and found.last_number >= number }
  claim every run in @runs {
    if run.last_number >= number {
      result is some(found) and found.last_number <= run.last_number
    }
  }

  var higher = @by_last_number.iter().at_least(number)
  @runs[(try higher.next()).value]
}

// Numbers the next bars to be played. A number can name only one bar, so it fails with the lowest
// of them that the part already has, if any.
pub fn Numbering.add(edit self, first_number: BarNumber, last_number: BarNumber) {
  require first_number <= last_number, last_number - first_number < Int.max_value() - @bar_count()

  spec count = (old self).bar_count()
  claim fails
    == any index in 0..count { first_number <= (old self).number_of(index) <= last_number }
  claim if succeeds {
    @bar_count() == count + last_number - first_number + 1 and every index in 0..@bar_count() {
      @number_of(index)
        == if index < count { (old self).number_of(index) } else { first_number + index - count }
    }
  } else {
    identical(self, old self)
  }

  if @run_from(first_number) is some(other) and other.first_number <= last_number {
    number = max(first_number, other.first_number)
    prove @number_of(other.first_index + number - other.first_number) == number
    fail NumberTaken { number }
  }

  if @runs.last()?.last_number == first_number - 1 {
    _ = @by_last_number.remove(first_number - 1)
    @runs[@runs.size - 1].last_number = last_number
  } else {
    @runs.push(Run { first_index: @bar_count(), first_number, last_number })
  }

  _ = @by_last_number.put(last_number, @runs.size - 1)
}

// The index of the bar with this number, if the part has one.
pub fn Numbering.index_of(self, number: Int) -> Int? {
  claim if result is some(index) { 0 <= index < @bar_count() and @number_of(index) == number }

  // No bar is missed, or mistaken for another.
  claim every index in 0..@bar_count() {
    if @number_of(index) == number { result == index }
  }

  run = try @run_from(number)
  if run.first_number <= number { run.index_of(number) } else { none }
}

// Which of `runs` has the bar at this index.
fn Numbering.run_at(self, index: Int) -> Size {
  require 0 <= index < @bar_count()

  claim result < @runs.size and @runs[result].first_index <= index < @runs[result].end_index()

  @runs.partition_point(run => run.first_index <= index) - 1
}

pub fn Numbering.number_of(self, index: Int) -> BarNumber {
  require 0 <= index < @bar_count()

  @runs[@run_at(index)].number_of(index)
}

pub fn Numbering.highest(self) -> BarNumber? { @runs.max_by(run => run.last_number)?.last_number }

// The first number to be played that's a multiple of `step`, among the bars from `first_index` up
// to `end_index`.
pub fn Numbering.first_multiple(self, step: Int, first_index: Int, end_index: Int) -> BarNumber? {
  require step > 0, 0 <= first_index < end_index <= @bar_count()

  for run in @runs[@run_at(first_index)..=@run_at(end_index - 1)] {
    index = max(first_index, run.first_index)

    // Rounding the number up could overflow.
    to_next = (-run.number_of(index)).floor_mod(step)
    if to_next < min(end_index, run.end_index()) - index { return run.number_of(index + to_next) }
  }

  none
}
