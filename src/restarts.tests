import ./app { App }
import ./helpers { drifting_duo, score_of }
import ./keys { end_key }
import ./mixed
import ./numbering { Numbering }
import ./score { TempoMark }
import ./tempo { Stretch, Tempo }
import ./timeline { Meter }
import ./viewer { Viewer, row_of, squeezed, stopped_time }

// A part whose beats last a second each.
fn player(name: Str, starts: Str, bars: Str) -> Text {
  "part {name}\nstarts {starts}\nbars {bars.replace(", ", "\nbars ")}\ntempo 1 60\n"
}

fn points(contents: Str, tolerance: Tolerance) -> List<Duration> {
  find(score_of(contents).parts, tolerance)
}

test "three against four meet every twelve beats" {
  duo = player("A", "0:00", "1-9 3/4") + player("B", "0:00", "1-7 4/4")
  expect points(duo, 0s) == [0s, 12s, 24s]
}

test "a gap of exactly the tolerance is close enough" {
  duo = player("A", "0:00", "1 4/4") + player("B", "0:00.05", "1 4/4")
  expect points(duo, 50ms) == [0s] and points(duo, 50ms - 1us) == []
  expect spread(score_of(duo).parts, 0s, 1s) == 50ms
}

test "everyone has to be close to everyone, and not just to a neighbor" {
  trio =
    player("A", "0:00", "1 4/4") + player("B", "0:00.04", "1 4/4") + player("C", "0:00.08", "1 4/4")

  // C isn't in yet, so A and B can begin. B and C can't, since A is under way.
  expect points(trio, 50ms) == [0s]
  expect points(trio.replace("1 4/4", "1-2 4/4"), 50ms) == [0s]
  expect points(trio.replace("1 4/4", "1-2 4/4"), 80ms) == [0s, 4s]
}

test "a player in mid-bar rules a point out, unless they're resting or have finished" {
  duo = player("A", "0:00", "1-4 2/4") + player("B", "0:00", "1-4 2/4")
  expect points(duo + player("C", "0:01", "1 9/4"), 0s) == [0s]
  expect points(duo + player("C", "0:01", "1 2/4 rest, 2 3/4"), 0s) == [0s, 2s, 6s]
}

test "the spread counts a player who stops at the point, but not one who goes on resting" {
  duo = player("A", "0:00", "1-2 4/4") + player("B", "0:00.01", "1-2 4/4")
  (bars, expected) = each(("1 4/4, 2 4/4 rest", 30ms), ("1-2 4/4 rest", 10ms))
  expect spread(score_of(duo + player("C", "0:00.03", bars)).parts, 4s, 50ms) == expected
}

test "a player who comes in after a short rest meets the others" {
  duo = player("A", "0:00", "1 4/4") + player("B", "0:00", "1 1/8 rest, 2 4/4")
  expect points(duo, 500ms) == [0s] and points(duo, 499ms) == []
}

test "the spread counts a player who comes in after a short rest" {
  duo = player("A", "0:00", "1 4/4") + player("B", "0:00", "1 4/4")
  expect spread(score_of(duo + player("C", "0:00", "1 1/8 rest, 2 4/4")).parts, 0s, 1s) == 500ms
}

test "a solo has no meetings" {
  expect points(player("A", "0:00", "1-4 4/4") + player("B", "0:00", "1-4 4/4 rest"), 1s) == []
  expect points("", 1s) == []
}

test "a part with no bars is never in the way" {
  duo = player("A", "0:00", "1 4/4") + player("B", "0:00", "1 4/4")
  expect points(duo + "part Tape\ncue 0:01 drone", 0s) == [0s]
}

// The model counts in whole ticks, so that ties are common, and tries every one of them.
type Ticks = Int where 0 <= it <= 3
data ModelBar { begins: Int, ends: Int, is_rest: Bool }

fn model_points(players: [List<ModelBar>], tolerance: Int) -> List<Duration> {
  var found = List<Duration>()
  for tick in 0..(players.filter_map(bars => bars.last()?.ends).max() else 0) {
    var joining = List<Int>(), is_anyone_left_out = false
    for bars in players {
      is_active = bars.any(bar => not bar.is_rest and bar.begins <= tick < bar.ends)
      near = bars.filter(bar => tick <= bar.begins <= tick + tolerance)
      is_finishing = bars.last() is some(last) and last.ends <= tick + tolerance
      if is_active and near.is_empty() and not is_finishing { is_anyone_left_out = true }
      if near.first_where(it => not it.is_rest) is some(bar) { joining.push(bar.begins) }
    }

    if joining.size >= 2 and joining.has(tick) and not is_anyone_left_out { found.push(tick * 1us) }
  }

  found
}

test "the points are those that a search of every moment finds" (
  written: [(Ticks, List<(Ticks, Bool)>); 3],
  tolerance: Ticks,
) {
  var parts = List<Part>(), players = List<List<ModelBar>>()
  for (start, lengths) in written {
    var timeline = Timeline.new(start * 1us), bars = List<ModelBar>(), begins: Int = start
    for (extra, is_rest) in lengths {
      ends = begins + 1 + extra
      timeline.add_bar(Meter { beats: 1, unit: 4 }, is_rest, [ends * 1us])
      bars.push(ModelBar { begins, ends, is_rest })
      begins = ends
    }

    stretch = Stretch { place: mixed.zero, micros: mixed.zero, tempo: Tempo { per_minute: 60.0 } }
    var numbering = Numbering.new()
    if not bars.is_empty() { numbering.add(1, bars.size) }
    marks: List<TempoMark> = [TempoMark { time: start * 1us, stretch }]
    parts.push(Part.new("", timeline, numbering, marks, cues: []))
    players.push(bars)
  }

  expect find(parts, tolerance * 1us) == model_points(players, tolerance)
}

test "a bar of rest at the end of a part changes no point and no spread" (
  written: [(Ticks, [(Ticks, Bool); 3]); 3],
  tolerance: Ticks,
) {
  var files = List<Text>()
  for index, (start, bars) in written {
    var lines = List<Text>()
    for bar_index, (extra, is_rest) in bars {
      lines.push("{bar_index + 1} {extra + 1}/4 {if is_rest { "rest" } else { "" }}")
    }

    files.push(player("P{index}", "0:0{start}", lines.join(", ")))
  }

  plain = score_of(files.join("")).parts
  files[each(0..3)].add("bars 4 {each(1, 9)}/4 rest\n")
  padded = score_of(files.join("")).parts

  window = tolerance * 1s
  expect find(padded, window) == find(plain, window)
  for point in find(plain, window) {
    expect spread(padded, point, window) == spread(plain, point, window)
  }
}

test "n and p step through the restart points of the chosen tolerance" {
  var viewer = Viewer(drifting_duo())
  expect squeezed(viewer.press("nnnn")).contains("3 restart points within 50ms stopped 0:08.000")
  expect squeezed(viewer.press("]n")).contains("4 restart points within 75ms stopped 0:12.000")
  expect squeezed(viewer.press("[[p")).contains("2 restart points within 30ms stopped 0:04.000")
  expect viewer.press("[[[[[[").contains("1 restart point within 0")
}

// C finishes 30 ms after A's second downbeat, and 10 ms after B's.
const two_bars = "part A\nbars 1-2 4/4\ntempo 1 60\n"
const two_bars_late = "part B\nstarts 0:00.02\nbars 1-2 4/4\ntempo 1 60\n"
const one_bar_late = "part C\nstarts 0:00.03\nbars 1 4/4\ntempo 1 60\n"

test "a player who finishes within the tolerance doesn't spoil a restart point" {
  var viewer = Viewer(score_of(two_bars + two_bars_late + one_bar_late))
  screen = viewer.press(each("", "["))  // 50ms and 30ms
  expect squeezed(screen.lines()[3]) == "restart ◆ 30ms ◆ 30ms"
  expect stopped_time(viewer.press("nn")) == "0:04.000"
  expect stopped_time(viewer.press("p")) == "0:00.000"
}

test "a player who finishes after the tolerance does spoil one" {
  score = score_of(two_bars + two_bars_late + one_bar_late)
  var viewer = Viewer(score)
  viewer.app = App.new(score, 25ms)
  screen = viewer.press("{end_key}p")
  expect squeezed(screen).contains("1 restart point within 25ms stopped 0:00.000")
  expect squeezed(screen.lines()[3]) == "restart ◆ 20ms"
}

test "a player who finishes isn't one of the two who must play" {
  var viewer = Viewer(score_of(two_bars + one_bar_late))
  screen = viewer.press("{end_key}p")
  expect squeezed(screen).contains("1 restart point within 50ms stopped 0:00.000")
}

test "a final barline is no bar to go to, and the table doesn't name it" {
  var viewer = Viewer(score_of(one_bar_late + two_bars + two_bars_late))
  expect row_of(viewer.press("g0:04\r"), "C") == "C 1 4 of 4 +97% ♩=60"
  expect stopped_time(viewer.press(".")) == "0:04.000"
  expect row_of(viewer.press("g0:04.03\r"), "C") == "C finished"
  expect viewer.press("g2\r").contains("C has no bar 2.")
}
