import ./helpers { gong_and_bell, part_b, pick, score_of }
import ./notation { time_text }
import ./viewer { Viewer, row_of, settings_on, stopped_time, table_on }

test "the table gives every cue of the next moment, in the order they're written" {
  cues = "cue 2 mute on\ncue 0:04 stand\ncue 2.1 pp\ncue 3 sit"
  var viewer = Viewer(score_of(part_b + cues), 120)
  expect row_of(viewer.press(""), "B").ends_with(" in 4.0s: mute on, stand, pp")
  expect row_of(viewer.press("g2\r"), "B").ends_with(" now: mute on, stand, pp")
  expect row_of(viewer.press("g2.2\r"), "B").ends_with(" in 3.0s: sit")
}

// With so few moments, cues often share one. B has a beat every second.
type CueSecond = Int where 0 <= it < 4
data WrittenCue { second: CueSecond, is_timed: Bool }

test "the table has just the cues of the next moment, wherever the playhead is" (
  cues: [WrittenCue; 8],
) {
  var file: Text = part_b
  for index, cue in cues {
    anchor = if cue.is_timed { "0:0{cue.second}" } else { "1.{cue.second + 1}" }
    file.add("cue {anchor} c{index}\n")
  }

  var viewer = Viewer(score_of(file), 120)
  for half_seconds in 0..8 {
    next = cues.map(cue => cue.second).filter(second => second * 2 >= half_seconds).min()
    var expected = List<Text>()
    for index, cue in cues {
      if next == cue.second { expected.push("c{index}") }
    }

    row = row_of(viewer.press("g{time_text(500ms * half_seconds, :tenths)}\r"), "B")
    expect (row.cut_text(": ").1 else "") == expected.join(", ")
  }
}

test "cues and downbeats on either side of the playhead, in its millisecond, are now" {
  (destination, place) =
    each(("0:03.428", "2 1 of 4"), ("2", "2 1 of 4"), ("0:03.4283", "1 4 of 4 +99%"))
  var viewer = Viewer(gong_and_bell())
  screen = viewer.press("g{destination}\r")
  expect row_of(screen, "E") == "E now: bell, gong"
  expect row_of(screen, "A") == "A {place} ♩=70 2 now"
  expect row_of(screen, "B") == "B 1 1 of 4 +0% ♩=60 1 now"
}

test "cues and downbeats of another millisecond aren't now" {
  var viewer = Viewer(gong_and_bell())
  after = viewer.press("g0:03.429\r")
  expect row_of(after, "A").ends_with(" 3 in 3.428s")
  expect row_of(after, "B").ends_with(" 2 in 3.999s")
  expect row_of(after, "E") == "E in 16.6s: drone"
  expect row_of(viewer.press("g0:03.427\r"), "E") == "E in 0.0s: bell"
}

// The edges and the middles of three milliseconds, in microseconds.
const close_times = [0, 400, 999, 1000, 1400, 1999, 2000, 2999]

fn close_time(choice: u8) -> Int { pick(close_times, choice) }

test "all that's in the heading's millisecond is now, and nothing else is" (
  cues: [u8; 4],
  start: u8,
  pace: u8,
) {
  bar_length = pick([250, 600, 1500], pace)
  var file = "part B\nstarts 0:00.{close_time(start).zero_pad(6)}\nbars 1-20 1/4\n"
  file.add("tempo 1 {60_000_000 / bar_length}\n")
  for index, cue in cues {
    file.add("cue 0:00.{close_time(cue).zero_pad(6)} c{index}\n")
  }

  downbeats = List.filled_by(20, index => close_time(start) + index * bar_length)

  var viewer = Viewer(score_of(file), 120)
  for playhead in close_times {
    var due = List<Text>()
    for time in close_times.filter(it => it / 1000 == playhead / 1000) {
      for index, cue in cues {
        if close_time(cue) == time { due.push("c{index}") }
      }
    }

    row = row_of(viewer.press("g0:00.{playhead.zero_pad(6)}\r"), "B") + " "
    expect (row.cut_text("now: ").1 else "").trim() == due.join(", ")
    named = downbeats.find_last_where(time => time / 1000 == playhead / 1000)
    if named is some(index) {
      expect row.contains(" {index + 1} now ")
    } else {
      expect not row.contains(" now ")
    }
  }
}

test "during a count-in, every wait includes what's left of it, at any speed" {
  (slower, stretch) = each((0, 1), (10, 2))
  var viewer = Viewer(score_of("part A\nbars 1-9 4/4\ntempo 1 60\ncue 3 go\npart E\ncue 0:10 bell"))
  tempo = "♩={60 / stretch}"
  stopped = viewer.press("g3\rccc" + "<".repeat(slower))
  expect row_of(stopped, "A") == "A 3 1 of 4 {tempo} 3 now now: go"
  expect row_of(stopped, "E") == "E in 2.0s: bell"

  _ = viewer.press(" ")
  counting = viewer.wait(1.5s * stretch)
  expect row_of(counting, "A") == "A 3.1 count 7 {tempo} 3 in 6.500s in 6.5s: go"
  expect row_of(counting, "E") == "E in 8.5s: bell"

  playing = viewer.wait(7s * stretch)
  expect playing.contains("playing 0:08.500") and row_of(playing, "A").ends_with(" 4 in 3.500s")
  expect row_of(playing, "E") == "E in 1.5s: bell"
}

test "a count-in takes all that's in the heading's millisecond to be at the playhead" {
  var viewer = Viewer(gong_and_bell())
  screen = viewer.press("g{each("2", "0:03.4283", "0:03.4289")}\rc ")
  expect row_of(screen, "A").ends_with(" 2 in 2.000s")
    and row_of(screen, "B").ends_with(" 1 in 2.000s")
  expect row_of(screen, "E") == "E in 2.0s: bell, gong"
  expect row_of(viewer.wait(2s - 1us), "E") == "E in 0.0s: bell, gong"
  expect row_of(viewer.wait(1us), "E") == "E now: bell, gong"
}

// The loop is A's bar 2, and the playhead is at its end.
fn looped_trio() -> Viewer {
  a = "part A\nbars 1-9 4/4\ntempo 1 120\ncue 2 pizz\ncue 3 arco\n"
  var viewer = Viewer(score_of("{a}part E\ncue 0:03 bell\npart F\ncue 0:10 gong"))
  expect settings_on(viewer.press("g2\rag3\rb")) == "loop 0:02.000-0:04.000"
  viewer
}

fn waits_on(screen: Str) -> Text { table_on(screen).waits().join(" | ") }

test "while it plays in a loop, the table gives the cues that will come" {
  var viewer = looped_trio()
  _ = viewer.press(" ")
  expect waits_on(viewer.wait(0.5s)) == "3 in 1.500s in 1.5s: pizz | in 0.5s: bell | "
  expect waits_on(viewer.wait(1s)) == "3 in 0.500s in 0.5s: pizz | in 1.5s: bell | "

  stopped = viewer.press(" ")
  expect stopped_time(stopped) == "0:03.500"
  expect waits_on(stopped) == "3 in 0.500s in 0.5s: arco |  | in 6.5s: gong"
}

test "the wait for a cue in the next turn includes the count that's chosen now" {
  var viewer = looped_trio()
  _ = viewer.press("c ")
  counting = viewer.wait(0.5s)
  expect counting.contains("counting 0:02.000")
  expect waits_on(counting) == "2 in 1.500s in 1.5s: pizz | in 2.5s: bell | "

  playing = viewer.wait(3s)
  expect playing.contains("playing 0:03.500")
  expect waits_on(playing) == "3 in 0.500s in 2.5s: pizz | in 3.5s: bell | "
  expect waits_on(viewer.press("c")) == "3 in 0.500s in 4.5s: pizz | in 5.5s: bell | "
  expect waits_on(viewer.press("x")) == "3 in 0.500s in 0.5s: arco |  | in 6.5s: gong"
}

test "a cue just outside the loop is given only if it shares a millisecond with the playhead" {
  var viewer = Viewer(score_of("part E\ncue 0:01.0001 early\npart F\ncue 0:02.0009 late"))
  opening = viewer.press("g0:01.0005\rag0:02.0005\rb ")
  expect waits_on(opening) == "now: early | "
  expect waits_on(viewer.wait(0.5s)) == "in 0.5s: early | "
  expect waits_on(viewer.wait(499.6ms)) == "in 0.0s: early | now: late"
}
