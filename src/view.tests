import ./helpers { drifting_duo, example, nine_bars, part_b, pick, quintet, score_of }
import ./keys { down, end_key, escape, home_key, left, page_down, page_up, right, up }
import ./viewer { Viewer, row_of, squeezed, stopped_time }

test "space plays and stops" {
  var viewer = Viewer(example())
  expect viewer.wait(5s).contains("stopped 0:00.000")
  _ = viewer.press(" ")
  expect viewer.wait(1.5s).contains("playing 0:01.500")
  _ = viewer.press(" ")
  expect viewer.wait(5s).contains("stopped 0:01.500")
}

test "space carries on from where it stopped, and from the top once the piece is over" {
  var viewer = Viewer(example())
  _ = viewer.press("g1:00\r ")
  expect viewer.wait(2s).contains("playing 1:02.000")
  expect viewer.wait(1h).contains("stopped 2:00.")
  _ = viewer.press(" ")
  expect viewer.wait(2s).contains("playing 0:02.000")
}

test "no key but space or a jump disturbs the clock" {
  var viewer = Viewer(example())
  _ = viewer.press(" ")
  _ = viewer.wait(3s)
  _ = viewer.press(
    each(up, down, left, right, page_up, page_down, "f", "+", "-", "[", "]", "g99\r")
  )
  expect viewer.wait(2s).contains("playing 0:05.000")
}

test "End and Home go to the ends of the piece" {
  var viewer = Viewer(example())
  expect viewer.press(end_key).contains("stopped 2:00.")
  expect viewer.press(home_key).contains("stopped 0:00.000")
}

test "a part with no bars doesn't lengthen the piece by starting late" {
  var viewer = Viewer(score_of(part_b + "part Tape\nstarts 5:00\ncue 0:01 drone"))
  expect stopped_time(viewer.press(end_key)) == "0:32.000"
}

test "panning moves a stopped playhead, further when zoomed out, and stays in the piece" {
  var viewer = Viewer(example())
  expect viewer.press(right).contains("stopped 0:01.000")
  expect viewer.press("--{right}").contains("stopped 0:06.000")
  expect viewer.press("+++{left}").contains("stopped 0:05.500")
  expect viewer.press("-".repeat(20) + left).contains("stopped 0:00.000")
}

test "= zooms in as + does" {
  var viewer = Viewer(score_of(nine_bars))
  expect squeezed(viewer.press(each("=", "+")).lines()[1]) == "0:00 0:01 0:02 0:03 0:04 0:05"
  expect viewer.press(right).contains("stopped 0:00.500")
}

test "panning while it plays holds the view still, but not the clock" {
  var viewer = Viewer(example())
  _ = viewer.press(" {right}")
  screen = viewer.wait(30s)
  expect screen.contains("playing 0:30.000") and screen.contains("▲pizz.")
  expect viewer.press("f").contains("▲sine sweep")
}

test "the page keys pan by ten seconds, each its own way" {
  var viewer = Viewer(example())
  expect stopped_time(viewer.press(page_down.repeat(3) + page_up)) == "0:20.000"
}

test "comma and period step through the selected player's bars" {
  var viewer = Viewer(example())
  expect viewer.press(",..").contains("stopped 0:08.000")
  expect viewer.press("{down},").contains("stopped 0:06.000")
  expect viewer.press("{right},").contains("stopped 0:06.000")
}

test "a step past the first or the last bar moves nothing" {
  var viewer = Viewer(score_of(part_b + "starts 0:10"))
  expect stopped_time(viewer.press("{right},")) == "0:01.000"
  expect stopped_time(viewer.press(".,")) == "0:10.000"
  expect stopped_time(viewer.press("g8.2\r.")) == "0:39.000"
  expect stopped_time(viewer.press("{end_key},")) == "0:38.000"
}

test "while the view is panned away, the table and the steps still go by the playhead" {
  var viewer = Viewer(drifting_duo())
  _ = viewer.press(" {page_down}{page_down}")
  expect row_of(viewer.wait(5s), "A").starts_with("A 2 2 of 4 ♩")
  (key, time) = each((".", "0:08.000"), (",", "0:04.000"), ("n", "0:08.000"), ("p", "0:04.000"))
  expect stopped_time(viewer.press(key)) == time
}

test "the piece plays on behind the help" {
  var viewer = Viewer(example())
  expect viewer.press(" ?").contains("tighter or looser tolerance")
  expect viewer.wait(3s).contains("playing 0:03.000")
  expect not viewer.press(each(escape, "?", "q")).contains("tolerance")
  expect not viewer.session.has_quit()
}

test "a player can be chosen behind the help" {
  var viewer = Viewer(example())
  expect viewer.press("?{down}?g").contains("Go to Cello's bar")
}

test "the help lists the keys for rehearsing, and fits 80 by 24" {
  var viewer = Viewer(quintet())
  screen = squeezed(viewer.press("?"))
  expect screen.contains(
    each("Keys and symbols", "< > slower", "c count in", "a b start", "x clear", "on the ruler")
  )
  expect not screen.contains("…") and screen.contains("stopped") and screen.contains("─╯")
}

test "any size of screen can be drawn" {
  var viewer = Viewer(example(), each(0, 1, 7, 8, 30, 200), each(0, 1, 4, 9, 60))
  _ = viewer.press(" ")
  expect not viewer.session.has_quit()
}

const odd_scores: List<Text> = [
  "part Nothing",
  "part Lights\ncue 0:00 up\ncue 19000000000:00 down",
  "part Blur\nbars 1-500 1/4\ntempo 1 9000000\npart Haze\nbars 1-500 2/4\ntempo 1 9000000",
  "part Glacier\nbars 1-2 4/4\ntempo 1 0.0000000005\nrit 2 to 0.0000000004",
  "part 尺八と琴と三味線と太鼓\nbars 1-9 4/4 rest\ntempo 1 60\ncue 1 \x1b[2J息",
]

const typeable: List<Text> = [
  " ",
  up,
  down,
  left,
  right,
  page_up,
  page_down,
  home_key,
  end_key,
  "+++",
  "---",
  "f",
  "g",
  "2\r",
  "1.2\r",
  ",",
  ".",
  "n",
  "p",
  "[",
  "]",
  "<<<<<<<",
  ">>>",
  "a",
  "b",
  "x",
  "c",
  "?",
  escape,
]

test "no keys can upset the viewer, even on an odd score" (score: u8, steps: [(u8, u8); 12]) {
  var viewer = Viewer(score_of(pick(odd_scores, score)), 60, 14)
  for (key, wait) in steps {
    _ = viewer.press(pick(typeable, key))
    expect not viewer.wait(10ms * wait).contains("\x1b")
  }
}

test "the screen is the same however few frames led up to it" (gaps: [u16; 4]) {
  var smooth = Viewer(example()), stalled = Viewer(example())
  _ = (smooth.press(" "), stalled.press(" "))
  for gap in gaps { _ = smooth.wait(Duration.from_ms(gap)) }
  expect stalled.wait(Duration.from_ms(gaps.sum(gap => Int(gap)))) == smooth.press("")
}
