import ./helpers { drifting_duo, example, part_b, pick, printed_parts, quintet, score_of }
import ./keys { down, end_key, escape, home_key, left, page_down, page_up, right, up }
import ./viewer { Viewer, row_of, settings_on, squeezed, stopped_time, table_on }

test "space plays and stops" {
  var viewer = Viewer(example())
  expect viewer.wait(5s).contains("stopped 0:00.000")
  _ = viewer.press(" ")
  expect viewer.wait(1.5s).contains("playing 0:01.500")
  _ = viewer.press(" ")
  expect viewer.wait(5s).contains("stopped 0:01.500")
}

test "space carries on from where it stopped, and from the top once the piece is over" {
  var viewer = Viewer(example())
  _ = viewer.press("g1:00\r ")
  expect viewer.wait(2s).contains("playing 1:02.000")
  expect viewer.wait(1h).contains("stopped 2:00.")
  _ = viewer.press(" ")
  expect viewer.wait(2s).contains("playing 0:02.000")
}

test "no key but space or a jump disturbs the clock" {
  var viewer = Viewer(example())
  _ = viewer.press(" ")
  _ = viewer.wait(3s)
  _ = viewer.press(
    each(up, down, left, right, page_up, page_down, "f", "+", "-", "[", "]", "g99\r")
  )
  expect viewer.wait(2s).contains("playing 0:05.000")
}

test "End and Home go to the ends of the piece" {
  var viewer = Viewer(example())
  expect viewer.press(end_key).contains("stopped 2:00.")
  expect viewer.press(home_key).contains("stopped 0:00.000")
}

test "a part with no bars doesn't lengthen the piece by starting late" {
  var viewer = Viewer(score_of(part_b + "part Tape\nstarts 5:00\ncue 0:01 drone"))
  expect stopped_time(viewer.press(end_key)) == "0:32.000"
}

test "panning moves a stopped playhead, further when zoomed out, and stays in the piece" {
  var viewer = Viewer(example())
  expect viewer.press(right).contains("stopped 0:01.000")
  expect viewer.press("--{right}").contains("stopped 0:06.000")
  expect viewer.press("+++{left}").contains("stopped 0:05.500")
  expect viewer.press("-".repeat(20) + left).contains("stopped 0:00.000")
}

test "panning while it plays holds the view still, but not the clock" {
  var viewer = Viewer(example())
  _ = viewer.press(" {right}")
  screen = viewer.wait(30s)
  expect screen.contains("playing 0:30.000") and screen.contains("▲pizz.")
  expect viewer.press("f").contains("▲sine sweep")
}

test "the page keys pan by ten seconds, each its own way" {
  var viewer = Viewer(example())
  expect stopped_time(viewer.press(page_down.repeat(3) + page_up)) == "0:20.000"
}

test "while the view is panned away, the table and the steps still go by the playhead" {
  var viewer = Viewer(drifting_duo())
  _ = viewer.press(" {page_down}{page_down}")
  expect row_of(viewer.wait(5s), "A").starts_with("A 2 2 of 4 ♩")
  (key, time) = each((".", "0:08.000"), (",", "0:04.000"), ("n", "0:08.000"), ("p", "0:04.000"))
  expect stopped_time(viewer.press(key)) == time
}

test "comma and period step through the selected player's bars" {
  var viewer = Viewer(example())
  expect viewer.press(",..").contains("stopped 0:08.000")
  expect viewer.press("{down},").contains("stopped 0:06.000")
  expect viewer.press("{right},").contains("stopped 0:06.000")
}

test "a step past the first or the last bar moves nothing" {
  var viewer = Viewer(score_of(part_b + "starts 0:10"))
  expect stopped_time(viewer.press("{right},")) == "0:01.000"
  expect stopped_time(viewer.press(".,")) == "0:10.000"
  expect stopped_time(viewer.press("g8.2\r.")) == "0:39.000"
  expect stopped_time(viewer.press("{end_key},")) == "0:38.000"
}

test "any size of screen can be drawn" {
  var viewer = Viewer(example(), each(0, 1, 7, 8, 30, 200), each(0, 1, 4, 9, 60))
  _ = viewer.press(" ")
  expect not viewer.session.has_quit()
}

test "the piece plays on behind the help" {
  var viewer = Viewer(example())
  expect viewer.press(" ?").contains("tighter or looser tolerance")
  expect viewer.wait(3s).contains("playing 0:03.000")
  expect not viewer.press(each(escape, "?", "q")).contains("tolerance")
  expect not viewer.session.has_quit()
}

const odd_scores: List<Text> = [
  "part Nothing",
  "part Lights\ncue 0:00 up\ncue 19000000000:00 down",
  "part Blur\nbars 1-500 1/4\ntempo 1 9000000\npart Haze\nbars 1-500 2/4\ntempo 1 9000000",
  "part Glacier\nbars 1-2 4/4\ntempo 1 0.0000000005\nrit 2 to 0.0000000004",
  "part 尺八と琴と三味線と太鼓\nbars 1-9 4/4 rest\ntempo 1 60\ncue 1 \x1b[2J息",
]

const typeable: List<Text> = [
  " ",
  up,
  down,
  left,
  right,
  page_up,
  page_down,
  home_key,
  end_key,
  "+++",
  "---",
  "f",
  "g",
  "2\r",
  "1.2\r",
  ",",
  ".",
  "n",
  "p",
  "[",
  "]",
  "<<<<<<<",
  ">>>",
  "a",
  "b",
  "x",
  "c",
  "?",
  escape,
]

test "no keys can upset the viewer, even on an odd score" (score: u8, steps: [(u8, u8); 12]) {
  var viewer = Viewer(score_of(pick(odd_scores, score)), 60, 14)
  for (key, wait) in steps {
    _ = viewer.press(pick(typeable, key))
    expect not viewer.wait(10ms * wait).contains("\x1b")
  }
}

test "the screen is the same however few frames led up to it" (gaps: [u16; 4]) {
  var smooth = Viewer(example()), stalled = Viewer(example())
  _ = (smooth.press(" "), stalled.press(" "))
  for gap in gaps { _ = smooth.wait(Duration.from_ms(gap)) }
  expect stalled.wait(Duration.from_ms(gaps.sum(gap => Int(gap)))) == smooth.press("")
}

test "a change of speed acts at once, and doesn't move the playhead" {
  var viewer = Viewer(quintet())
  expect table_on(viewer.press("<".repeat(10))).line_above == "─".repeat(70) + " speed 50%"
  _ = viewer.press(" ")
  slow = viewer.wait(3s)
  expect slow.contains("playing 0:01.500")
  expect row_of(slow, "A").starts_with("A 1 2 of 4 +50% ")
  expect row_of(slow, "A").ends_with(" 2 in 2.500s")

  fast = viewer.press(">".repeat(25))
  expect settings_on(fast) == "speed 150%" and fast.contains("playing 0:01.500")
  expect viewer.wait(2s).contains("playing 0:04.500")
}

test "the speed goes no lower than 25%, outlasts a jump, and isn't shown at 100%" {
  var viewer = Viewer(quintet())
  expect settings_on(viewer.press("<".repeat(20) + "g2\r")) == "speed 25%"
  expect table_on(viewer.press(">".repeat(15))).line_above == "─".repeat(80)
}

test "the table gives tempos as played, and all else stays as written" {
  var viewer = Viewer(quintet())
  before = viewer.press("")
  screen = viewer.press("<".repeat(10))
  expect row_of(screen, "A") == "A 1 1 of 4 ♩=30 1 now"
  expect row_of(screen, "B") == "B 1 1 of 3 ♩=45 1 now"
  expect screen.lines()[4].contains("♩=60") and screen.contains("8 restart points within 50ms")
  expect screen.lines()[..16] == before.lines()[..16]
}

test "an accel and a rit are read as played too" {
  var viewer = Viewer(example())
  screen = squeezed(viewer.press("{down}g15\r" + ">".repeat(10)))
  expect screen.contains("Flute 9 1 of 4 +21% ♩=127.7 accel. 10 in 2.596s")
  expect screen.contains("Cello 15 1 of 4 ♩=142.3 rit. 15 now")
}

// This leaves the playhead at 0:12.
const loop_8_to_12 = "g0:08\rag0:12\rb"

test "a loop goes round until it's cleared, and playback then carries on" {
  var viewer = Viewer(quintet())
  expect settings_on(viewer.press("g0:08\ra")) == "loop 0:08.000-0:32.000"
  expect settings_on(viewer.press("g0:12\rb")) == "loop 0:08.000-0:12.000"
  _ = viewer.press(" ")
  expect viewer.wait(3.999s).contains("playing 0:11.999")
  expect viewer.wait(1ms).contains("playing 0:08.000")
  expect viewer.wait(5.5s).contains("playing 0:09.500")
  expect settings_on(viewer.press("x")) == ""
  expect viewer.wait(4.5s).contains("playing 0:14.000")
}

test "space plays on from inside a loop, which goes round even at the piece's end" {
  var viewer = Viewer(quintet())
  _ = viewer.press("{loop_8_to_12}g0:10\r ")
  expect viewer.wait(1s).contains("playing 0:11.000")
  expect viewer.wait(2s).contains("playing 0:09.000")
  expect settings_on(viewer.press("g0:28\ra ")) == "loop 0:28.000-0:32.000"
  expect viewer.wait(5s).contains("playing 0:29.000")
  expect settings_on(viewer.press("{home_key}b")) == "loop 0:28.000-0:32.000"
  expect settings_on(viewer.press("{end_key}a")) == "loop 0:28.000-0:32.000"
}

test "a jump may leave the loop, and space then plays from its start" {
  var viewer = Viewer(quintet())
  time = each("0:07.999", "0:12.000", "0:20.000", "0:32.000")
  _ = viewer.press("{loop_8_to_12}g{time}\r")
  expect stopped_time(viewer.wait(1s)) == time
  expect viewer.press(" ").contains("playing 0:08.000")
}

test "a mark stops the playback, and goes by the playhead even if the view is panned away" {
  (key, shown) = each(("a", "loop 0:03.000-0:32.000"), ("b", "loop 0:00.000-0:03.000"))
  var viewer = Viewer(quintet())
  _ = viewer.press(" {page_down}")
  _ = viewer.wait(3s)
  expect settings_on(viewer.press(key)) == shown
  expect stopped_time(viewer.wait(1s)) == "0:03.000"
}

test "the ruler shows the loop's ends, except under the playhead" {
  var viewer = Viewer(quintet())
  expect viewer.press("{loop_8_to_12}g0:10\r").contains("─[─────────▼─────────]─")
  expect viewer.press("g0:08\r").lines()[2].contains("─▼─────────┴─────────]─")
  expect viewer.press("-g0:12\r").lines()[2].contains("─[───┴───▼─")
  expect not viewer.press("x").lines()[2].contains("[")
}

test "c steps through the counts, and back to none" {
  var viewer = Viewer(quintet())
  for shown in ["count 2s", "count 4s", "count 8s", ""] {
    expect settings_on(viewer.press("c")) == shown
  }
}

test "the playhead waits even at 0:00, and a change of count applies from the next" {
  var viewer = Viewer(quintet())
  _ = viewer.press("c ")
  expect viewer.wait(0.1s).contains("counting 0:00.000")
  expect viewer.counted() == "A 1.1 count 2, B 1.1 count 3, C 1.1 count 2"
  expect settings_on(viewer.press("c")) == "count 4s"
  expect viewer.wait(2.4s).contains("playing 0:00.500")
  _ = viewer.press("  ")
  expect viewer.wait(4s - 1us).contains("counting 0:00.500")
  expect viewer.wait(1us).contains("playing 0:00.500")
}

test "a slow loop waits for its count each time round, even if nothing is drawn for an hour" {
  var viewer = Viewer(quintet())
  screen = viewer.press("{loop_8_to_12}{"<".repeat(10)}c ")
  expect table_on(screen).line_above.ends_with("─ speed 50%  count 2s  loop 0:08.000-0:12.000")
  expect viewer.wait(3s).contains("counting 0:08.000")
  expect viewer.wait(2s).contains("playing 0:08.500")
  expect viewer.wait(7.5s).contains("counting 0:08.000")
  expect viewer.counted().starts_with("A 3.1 count 2,")
  expect viewer.wait(3592.5s).contains("playing 0:08.500")
}

test "panning during the wait moves only the view" {
  var viewer = Viewer(quintet())
  screen = viewer.press("c {right}")
  expect screen.contains("counting 0:00.000") and screen.contains("Press f to follow")
  expect viewer.wait(3s).contains("playing 0:01.000")
}

test "no setting starts the piece again once it has played to its end" {
  var viewer = Viewer(quintet())
  _ = viewer.press("c ")
  _ = viewer.wait(1m)
  _ = viewer.press(each("<", ">", "c", "a", "b", "x"))
  expect stopped_time(viewer.wait(1s)) == "0:32.000"
}

test "the help lists the keys for rehearsing, and fits 80 by 24" {
  var viewer = Viewer(quintet())
  screen = squeezed(viewer.press("?"))
  expect screen.contains(
    each("Keys and symbols", "< > slower", "c count in", "a b start", "x clear", "on the ruler")
  )
  expect not screen.contains("…") and screen.contains("stopped") and screen.contains("─╯")
}

test "each player is counted in at their own tempo, up to their own entry" {
  var viewer = Viewer(quintet())
  _ = viewer.press("g0:08\rcc ")
  screen = viewer.wait(0.1s)
  expect screen.contains("counting 0:08.000")
  expect viewer.counted() == "A 3.1 count 4, B 5.1 count 6, C 3.1 count 8"
  expect viewer.lit() == "4, 6, 8"
  expect row_of(screen, "C") == "C 3.1 count 8 ♩=120 3 in 3.930s"
  expect row_of(screen, "D").starts_with("D 3 rest ")
  expect row_of(screen, "E").starts_with("E waiting ")

  _ = viewer.wait(3.3s)
  expect viewer.counted() == "A 3.1 count 1, B 5.1 count 1, C 3.1 count 2"
  lit_rows = viewer.render()
    .runs()
    .filter(row => row.any(run => run.style.reverse and run.text.contains("count")))
  expect lit_rows is [row] and row[0].text.starts_with("B")

  set_off = viewer.wait(0.61s)
  expect set_off.contains("playing 0:08.010") and viewer.counted() == "C 3.1 count 1"
  expect row_of(set_off, "A").starts_with("A 3 1 of 4 +1% ")
  expect row_of(viewer.wait(0.02s), "C") == "C 3 1 of 4 ♩=120 3 now"
}

test "players who are resting or waiting are counted in too" {
  var viewer = Viewer(quintet())
  _ = (viewer.press("g0:16\rcc "), viewer.wait(0.1s))
  expect viewer.counted().ends_with("D 5.1 count 4, E 1.1 count 8")
  expect viewer.wait(7.4s).contains("playing 0:19.500") and viewer.counted() == "E 1.1 count 1"
}

test "a later entry isn't counted, and space during the wait stops at the starting place" {
  var viewer = Viewer(quintet())
  _ = viewer.press("g0:16\rc ")
  expect row_of(viewer.wait(0.1s), "E").starts_with("E waiting ")
  expect viewer.counted().ends_with("D 5.1 count 2")
  screen = viewer.press(" ")
  expect stopped_time(screen) == "0:16.000" and row_of(screen, "D") == "D 5 1 of 4 ♩=60 5 now"
}

test "Crossing is counted in from the cello's bar 15" {
  var viewer = Viewer(example())
  _ = (viewer.press("{down}g15\rcc "), viewer.wait(0.1s))
  expect viewer.counted() == "Flute 9.2 count 7, Cello 15.1 count 7, Tape 16.1 count 7"
  screen = viewer.wait(4.2s)
  expect screen.contains("playing 0:29.703")
  expect row_of(screen, "Cello").starts_with("Cello 15 1 of 4 +47% ")
  expect viewer.counted() == "Flute 9.2 count 1, Tape 16.1 count 1"
}

test "any stop or jump ends every count" {
  var viewer = Viewer(quintet())
  _ = (viewer.press("g0:16\rcc "), viewer.wait(each(1s, 5s)))
  expect viewer.counted() != ""
  screen = viewer.press(each(" ", "a", "b", ",", ".", "n", "p", "g0:16\r", home_key, end_key))
  expect screen.contains("stopped") and viewer.counted() == ""
}

test "a change of speed acts on a count at once" {
  var viewer = Viewer(quintet())
  _ = (viewer.press("g0:08\rcc "), viewer.wait(1s))
  expect row_of(viewer.press("<".repeat(10)), "A") == "A 3.1 count 3 ♩=30 3 in 3.000s"
  expect row_of(viewer.wait(6s - 1us), "A") == "A 3.1 count 1 ♩=30 3 in 0.000s"
  expect row_of(viewer.wait(1us), "A") == "A 3 1 of 4 ♩=30 3 now"
}

test "clearing the loop doesn't count in a player whose entry was outside it" {
  var viewer = Viewer(quintet())
  _ = (viewer.press("g0:16\rag0:20\rbcc "), viewer.wait(1s))
  before = viewer.counted()
  expect before.ends_with("D 5.1 count 3")
  expect viewer.press("x").contains("counting 0:16.000") and viewer.counted() == before
  expect viewer.wait(8s).contains("playing 0:21.000")
}

test "a part opens on its first bar, whatever its number" {
  var viewer = Viewer(score_of(printed_parts))
  screen = viewer.press("")
  expect squeezed(screen).contains("5 restart points within 50ms stopped 0:00.000 of 0:26.2")
  expect viewer.app.restart_points[..] == [1s, 5s, 9s, 13s, 19s]
  expect row_of(screen, "Flute") == "Flute 0 1 of 1 ♩=60 0 now in 19.0s: fff"
  expect row_of(screen, "Cello") == "Cello waiting 65 in 1.000s in 20.0s: pizz."

  numbers = [5, 10].map(row => squeezed(screen.lines()[row].replace("│", " ").replace("┊", " ")))
  expect numbers == ["0 1 4/4 2 3", "65 4/4 66 67"]
}

test "skipped numbers take no time" {
  var viewer = Viewer(score_of(printed_parts))
  expect stopped_time(viewer.press("g4\r")) == "0:13.000"
  screen = viewer.press(".")
  expect stopped_time(screen) == "0:16.369"
  expect row_of(screen, "Flute").starts_with("Flute 17 1 of 4 ♩=82.5 accel. 17 now ")
  expect row_of(screen, "Cello").starts_with("Cello 68 4 of 4 +36% ♩=60 57 in 0.631s ")
  expect stopped_time(viewer.press("g{each("0", "0.1")}\r")) == "0:00.000"
}

test "steps go in playing order" {
  var viewer = Viewer(score_of(printed_parts))
  screen = viewer.press("{down}g57\r")
  expect stopped_time(screen) == "0:17.000"
  expect row_of(screen, "Cello").starts_with("Cello 57 1 of 4 ♩=120 ")
  expect row_of(screen, "Flute").starts_with("Flute 17 1 of 4 +89% ")
  back = viewer.press(",")
  expect stopped_time(back) == "0:13.000" and row_of(back, "Cello").starts_with("Cello 68 1 of 4 ♩")
}

test "a count names its entry by the printed number" {
  var viewer = Viewer(score_of(printed_parts))
  _ = (viewer.press("c "), viewer.wait(0.1s))
  expect viewer.counted() == "Flute 0.1 count 2, Cello 65.1 count 3"
  _ = (viewer.press("{down}g57\r "), viewer.wait(0.1s))
  expect viewer.counted() == "Flute 17.2 count 3, Cello 57.1 count 4"
}

test "an accel may end at a lower number than it begins" {
  var viewer = Viewer(score_of(printed_parts.replace("tempo 57 120", "accel 68-57 to 100")))
  screen = viewer.press("{down}g57\r")
  expect screen.contains(" 8 restart points") and stopped_time(screen) == "0:16.369"
}
