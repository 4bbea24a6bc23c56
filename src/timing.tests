// Tests that every beat stands at the second that its written tempos give it, from the text of a
// score file to the finished part. The model plays a part through, a beat at a time, and shares no
// code with the program.
import ./helpers { score_of }
import ./notation { BarOrBeat }
import ./restarts

type Few = Int where 1 <= it <= 4
type Several = Int where 1 <= it <= 12
type Metronome = Int where 20 <= it <= 400

data WrittenBars { count: Few, beats: Several, unit: Several, is_rest: Bool }

// A tempo of `eighths`/8=`per_minute`, which is taken up at once or reached over all these beats.
data WrittenPassage { beats: Several, is_gradual: Bool, eighths: Few, per_minute: Metronome }

data ModelBeat { written: BarOrBeat, whole_notes: F64 }

// The lines are numbered in order of `rank`, each after skipping so many numbers.
data Printing { rank: Few, skipped: u16 }

// The number that each line begins with.
fn first_numbers(lines: [WrittenBars], printings: [Printing]) -> List<Int> {
  var firsts = List.filled(lines.size, 0), next = 0
  for line in List.filled_by(lines.size, it => it).sorted_by(it => printings[it].rank) {
    firsts[line] = next + printings[line].skipped
    next = firsts[line] + lines[line].count
  }

  firsts
}

const from_one: List<Printing> =
  [1, 0, 0, 0].map(skipped => Printing { rank: 1, skipped: u16(skipped) })

fn write_bars(edit file: Text, lines: [WrittenBars], printings: [Printing]) -> List<ModelBeat> {
  var beats = List<ModelBeat>()
  for index, first in first_numbers(lines, printings) {
    line = lines[index]
    last = first + line.count - 1
    file.add(
      "bars {first}-{last} {line.beats}/{line.unit} {if line.is_rest { "rest" } else { "" }}\n"
    )
    for number in first..=last {
      for beat in 1..=line.beats {
        beats.push(ModelBeat {
          written: BarOrBeat { number, beat },
          whole_notes: 1.0 / F64(line.unit),
        })
      }
    }
  }

  beats
}

fn ModelBeat.text(self) -> Text { "{@written.number}.{@written.beat else 1}" }

// Searches for the second by which this much has been played, where speeds are in whole notes a
// second, and go evenly from `first` to `last` in `seconds`.
fn second_reaching(whole_notes: F64, first: F64, last: F64, seconds: F64) -> F64 {
  var early = 0.0, late = seconds
  for _ in 0..60 {
    middle = (early + late) / 2.0
    played = middle * (first + (last - first) * middle / seconds / 2.0)
    if played < whole_notes { early = middle } else { late = middle }
  }

  early
}

// Returns the second at which each beat begins, and then when the last one ends.
fn write_tempos(edit file: Text, beats: [ModelBeat], passages: [WrittenPassage]) -> List<F64> {
  var seconds: List<F64> = [0.0], eighths_a_minute = 0
  for index, passage in passages {
    done = seconds.size - 1
    covered =
      beats[done..].first_items(if index == passages.size - 1 { beats.size } else { passage.beats })
    if covered.is_empty() { break }

    target = passage.eighths * passage.per_minute
    tempo = "{passage.eighths}/8={passage.per_minute}"
    if passage.is_gradual and index > 0 and target != eighths_a_minute {
      word = if target > eighths_a_minute { "accel" } else { "rit" }
      file.add("{word} {covered[0].text()}-{covered[covered.size - 1].text()} to {tempo}\n")
    } else {
      // A tempo that's already in force needs no mark.
      if target != eighths_a_minute { file.add("tempo {covered[0].text()} {tempo}\n") }
      eighths_a_minute = target
    }

    (first, last) = (F64(eighths_a_minute) / 480.0, F64(target) / 480.0)
    length = covered.sum(beat => beat.whole_notes) * 2.0 / (first + last)
    var played = 0.0
    for beat in covered {
      played += beat.whole_notes
      seconds.push(seconds[done] + second_reaching(played, first, last, length))
    }

    eighths_a_minute = target
  }

  seconds
}

fn is_nearest_microsecond(time: Duration, seconds: F64) -> Bool {
  (F64(time.micros()) - seconds * 1_000_000.0).abs() <= 0.502
}

test "every beat and its cue stand where playing the part through puts them" (
  bars: [WrittenBars; 4],
  passages: [WrittenPassage; 8],
  start_second: Several,
  printings: [Printing; 4],
) {
  var file = "part A\nstarts 0:{start_second}\n"
  beats = write_bars(edit file, bars, if each(true, false) { from_one[..] } else { printings[..] })
  seconds = write_tempos(edit file, beats, passages)
  for beat in beats { file.add("cue {beat.text()} go\n") }

  part = score_of(file).parts[0]
  start = 1s * start_second
  for index, beat in beats {
    position = beat.written.first(part.numbering) else panic("the bar is written")
    time = part.timeline.time_of(position) else panic("the beat is written")
    expect is_nearest_microsecond(time - start, seconds[index])
    expect part.cues[index].time == time
  }

  expect is_nearest_microsecond(part.timeline.end() - start, seconds[beats.size])
}

test "changing only the numbers moves no beat, cue or restart point" (
  players: [([WrittenBars; 4], [WrittenPassage; 8], [Printing; 4]); 2],
) {
  var files: List<Text> = ["", ""]
  for version, edit file in files {
    for index, (bars, passages, printings) in players {
      file.add("part P{index}\n")
      beats = write_bars(edit file, bars, if version == 0 { from_one[..] } else { printings[..] })
      _ = write_tempos(edit file, beats, passages)
      for beat in beats { file.add("cue {beat.text()} go\n") }
    }
  }

  (plain, printed) = (score_of(files[0]).parts, score_of(files[1]).parts)
  for index, part in printed {
    expect part.timeline == plain[index].timeline and part.cues == plain[index].cues
  }

  expect restarts.find(printed, 1s) == restarts.find(plain, 1s)
}

test "a cut that splits a line in two moves no beat" {
  (meter, last) = (each("4/4", "5/6", "1/3", "4/7"), each(1..20))
  whole = score_of("part A\nbars 1-20 {meter}\ntempo 1 70\naccel 1-20 to 133")
  bars = "bars 1-{last} {meter}\nbars {last + 101}-120 {meter}"
  cut = score_of("part A\n{bars}\ntempo 1 70\naccel 1-120 to 133")
  expect cut.parts[0].timeline == whole.parts[0].timeline
}

test "a part that starts late keeps its beats and cues to the microsecond" {
  bars = "bars 1-2 4/4\ntempo 1 70\n"
  part = score_of("part A\nstarts 19000000000:00.002\n{bars}cue 19000000000:01.000001 go").parts[0]
  start = 1m * 19_000_000_000 + 2ms
  expect part.timeline.start() == start and part.timeline.downbeat(1) == start + 3.428571s
  expect part.cues[0].time == start + 998.001ms
}

fn lines(count: Size, line: fn(Int) -> Text) -> Text {
  List.filled_by(count, index => "{line(index + 1)}\n").join("")
}

// Each of these beats takes weeks, so that a few thousand of them show what a million would.
test "rounding doesn't add up from one tempo mark to the next" {
  marks = lines(7000, number => "tempo {number} 0.00007")
  part = score_of("part A\nbars 1-7000 1/4\n{marks}").parts[0]
  expect (part.timeline.end() - 6_000_000_000s).abs() <= 2us
}

test "rounding doesn't add up from one change of meter to the next" {
  bars = lines(6000, number => "bars {number} 1/3")
  part = score_of("part A\n{bars}tempo 1 0.0001").parts[0]
  expect (part.timeline.end() - 4_800_000_000s).abs() <= 2us
}

test "rounding doesn't add up when the tempo changes on beats that no float can hold" {
  marks = lines(6000, number => "tempo {number} {if number % 3 == 2 { "0.0001" } else { "60" }}")
  part = score_of("part A\nbars 1-6000 1/3\n{marks}").parts[0]
  expect part.timeline.end() == 1_600_005_333.333333s
}

// Every other bar begins exactly halfway between two microseconds.
test "the same music has the same times, however it's written" {
  plain = score_of("part A\nbars 1-400 7/16\ntempo 1 128").parts[0].timeline
  unit = each(1..=12)
  other = score_of("part B\nbars 1-400 7/{4 * unit}\ntempo 1 1/{unit}=128").parts[0].timeline
  for index in 0..400 { expect other.downbeat(index) == plain.downbeat(index) }
}
