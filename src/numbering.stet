// The numbers that are printed on one part's bars.
//
// Timing goes by a bar's index, which counts from 0 in playing order. A number is only looked up
// when someone names a bar or is shown one, so no choice of numbers can move a beat.
import sorted { SortedMap }

pub type BarNumber = Int where it >= 0

// Bars whose numbers go up by one, from `first` to `last`. `start` is the index of the first.
pub data Run { start: Int, first: BarNumber, last: BarNumber }

// The index of the bar after it.
pub fn Run.end(self) -> Int { @start + (@last - @first) + 1 }

pub fn Run.number_of(self, index: Int) -> BarNumber { @first + (index - @start) }

pub type Numbering {
  // In playing order. A part that counts straight through has only one, however many lines it has.
  pub readonly runs: List<Run>,
  // Where each is in `runs`, by its last number.
  by_last: SortedMap<Int, Size>,
}
  // The runs share out the bars in order, and no two have a number in common.
  claim every at, run in @runs {
    run.first <= run.last and 0 <= run.start == bars_before(@runs, at)
  }
  claim every j in 0..@runs.size {
    every i in 0..j {
      bars_before(@runs, i + 1) <= @runs[j].start
        and (@runs[i].last < @runs[j].first or @runs[j].last < @runs[i].first)
    }
  }
  claim bars_before(@runs, @runs.size) <= Int.max_value()
  claim @by_last.is_valid()
  claim every at, run in @runs { @by_last.get(run.last) == at }
  claim every entry in @by_last.entries() { @runs.get(entry.value)?.last == entry.key }

spec fn bars_before(runs: [Run], at: Int) -> Int {
  if 0 < at <= runs.size {
    runs[at - 1].start + runs[at - 1].last - runs[at - 1].first + 1
  } else {
    0
  }
}

pub data NumberTaken { number: BarNumber }

pub fn Numbering.new() -> Numbering { Numbering { runs: [], by_last: SortedMap.new() } }

pub fn Numbering.bar_count(self) -> Int { @runs.last()?.end() else 0 }

// The run that has this number, or else the one with the next higher.
fn Numbering.run_from(self, number: Int) -> Run? {
  claim if result is some(found) { @runs.has(found) and found.last >= number }
  claim every run in @runs {
    if run.last >= number { result is some(found) and found.last <= run.last }
  }

  var higher = @by_last.iter().at_least(number)
  @runs[(try higher.next()).value]
}

// Numbers the next bars to be played. A number can name only one bar, so it fails with the lowest
// of them that the part already has, if any.
pub fn Numbering.add(edit self, first: BarNumber, last: BarNumber) {
  require first <= last, last - first < Int.max_value() - @bar_count()

  spec count = (old self).bar_count()
  claim fails == any index in 0..count { first <= (old self).number_of(index) <= last }
  claim if succeeds {
    @bar_count() == count + last - first + 1 and every index in 0..@bar_count() {
      @number_of(index)
        == if index < count { (old self).number_of(index) } else { first + index - count }
    }
  } else {
    identical(self, old self)
  }

  if @run_from(first) is some(other) and other.first <= last {
    number = max(first, other.first)
    prove @number_of(other.start + number - other.first) == number
    fail NumberTaken { number }
  }

  if @runs.last()?.last == first - 1 {
    _ = @by_last.remove(first - 1)
    @runs[@runs.size - 1].last = last
  } else {
    @runs.push(Run { start: @bar_count(), first, last })
  }

  _ = @by_last.put(last, @runs.size - 1)
}

// The index of the bar with this number, if the part has one.
pub fn Numbering.index_of(self, number: Int) -> Int? {
  claim if result is some(index) { 0 <= index < @bar_count() and @number_of(index) == number }

  // No bar is missed, or mistaken for another.
  claim every index in 0..@bar_count() {
    if @number_of(index) == number { result == index }
  }

  run = try @run_from(number)
  if run.first <= number { run.start + (number - run.first) } else { none }
}

// Which of `runs` has the bar at this index.
fn Numbering.run_at(self, index: Int) -> Size {
  require 0 <= index < @bar_count()

  claim result < @runs.size and @runs[result].start <= index < @runs[result].end()

  @runs.partition_point(run => run.start <= index) - 1
}

pub fn Numbering.number_of(self, index: Int) -> BarNumber {
  require 0 <= index < @bar_count()

  @runs[@run_at(index)].number_of(index)
}

pub fn Numbering.highest(self) -> BarNumber? { @runs.max_by(run => run.last)?.last }

// The first number to be played that's a multiple of `step`, among the bars from index `first` up
// to `end`.
pub fn Numbering.first_multiple(self, step: Int, first: Int, end: Int) -> BarNumber? {
  require step > 0, 0 <= first < end <= @bar_count()

  for run in @runs[@run_at(first)..=@run_at(end - 1)] {
    from = max(first, run.start)

    // Rounding the number up could overflow.
    to_next = (-run.number_of(from)).floor_mod(step)
    if to_next < min(end, run.end()) - from { return run.number_of(from + to_next) }
  }

  none
}
