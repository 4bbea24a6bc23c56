// Tests the keys for rehearsing: the speed, the loop, the count-in, and then those together.
import ./helpers { example, nine_bars, quintet, score_of }
import ./keys { down, end_key, home_key, left, page_down, right }
import ./viewer { Viewer, row_of, settings_on, squeezed, stopped_time, table_on }

test "a change of speed acts at once, and doesn't move the playhead" {
  var viewer = Viewer(quintet())
  expect table_on(viewer.press("<".repeat(10))).line_above == "─".repeat(70) + " speed 50%"
  _ = viewer.press(" ")
  slow = viewer.wait(3s)
  expect slow.contains("playing 0:01.500")
  expect row_of(slow, "A").starts_with("A 1 2 of 4 +50% ")
  expect row_of(slow, "A").ends_with(" 2 in 2.500s")

  fast = viewer.press(">".repeat(25))
  expect settings_on(fast) == "speed 150%" and fast.contains("playing 0:01.500")
  expect viewer.wait(2s).contains("playing 0:04.500")
}

test "the speed goes no lower than 25%, outlasts a jump, and isn't shown at 100%" {
  var viewer = Viewer(quintet())
  expect settings_on(viewer.press("<".repeat(20) + "g2\r")) == "speed 25%"
  expect table_on(viewer.press(">".repeat(15))).line_above == "─".repeat(80)
}

test "the table gives tempos as played, and all else stays as written" {
  var viewer = Viewer(quintet())
  before = viewer.press("")
  screen = viewer.press("<".repeat(10))
  expect row_of(screen, "A") == "A 1 1 of 4 ♩=30 1 now"
  expect row_of(screen, "B") == "B 1 1 of 3 ♩=45 1 now"
  expect screen.lines()[4].contains("♩=60") and screen.contains("8 restart points within 50ms")
  expect screen.lines()[..16] == before.lines()[..16]
}

test "an accel and a rit are read as played too" {
  var viewer = Viewer(example())
  screen = squeezed(viewer.press("{down}g15\r" + ">".repeat(10)))
  expect screen.contains("Flute 9 1 of 4 +21% ♩=127.7 accel. 10 in 2.596s")
  expect screen.contains("Cello 15 1 of 4 ♩=142.3 rit. 15 now")
}

// This leaves the playhead at 0:12.
const loop_8_to_12 = "g0:08\rag0:12\rb"

test "a loop goes round until it's cleared, and playback then carries on" {
  var viewer = Viewer(quintet())
  expect settings_on(viewer.press("g0:08\ra")) == "loop 0:08.000-0:32.000"
  expect settings_on(viewer.press("g0:12\rb")) == "loop 0:08.000-0:12.000"
  _ = viewer.press(" ")
  expect viewer.wait(3.999s).contains("playing 0:11.999")
  expect viewer.wait(1ms).contains("playing 0:08.000")
  expect viewer.wait(5.5s).contains("playing 0:09.500")
  expect settings_on(viewer.press("x")) == ""
  expect viewer.wait(4.5s).contains("playing 0:14.000")
}

test "space plays on from inside a loop, which goes round even at the piece's end" {
  var viewer = Viewer(quintet())
  _ = viewer.press("{loop_8_to_12}g0:10\r ")
  expect viewer.wait(1s).contains("playing 0:11.000")
  expect viewer.wait(2s).contains("playing 0:09.000")
  expect settings_on(viewer.press("g0:28\ra ")) == "loop 0:28.000-0:32.000"
  expect viewer.wait(5s).contains("playing 0:29.000")
  expect settings_on(viewer.press("{home_key}b")) == "loop 0:28.000-0:32.000"
  expect settings_on(viewer.press("{end_key}a")) == "loop 0:28.000-0:32.000"
}

test "a jump may leave the loop, and space then plays from its start" {
  var viewer = Viewer(quintet())
  time = each("0:07.999", "0:12.000", "0:20.000", "0:32.000")
  _ = viewer.press("{loop_8_to_12}g{time}\r")
  expect stopped_time(viewer.wait(1s)) == time
  expect viewer.press(" ").contains("playing 0:08.000")
}

test "a mark stops the playback, and goes by the playhead even if the view is panned away" {
  (key, shown) = each(("a", "loop 0:03.000-0:32.000"), ("b", "loop 0:00.000-0:03.000"))
  var viewer = Viewer(quintet())
  _ = viewer.press(" {page_down}")
  _ = viewer.wait(3s)
  expect settings_on(viewer.press(key)) == shown
  expect stopped_time(viewer.wait(1s)) == "0:03.000"
}

test "the ruler shows the loop's ends, except under the playhead" {
  var viewer = Viewer(quintet())
  expect viewer.press("{loop_8_to_12}g0:10\r").contains("─[─────────▼─────────]─")
  expect viewer.press("g0:08\r").lines()[2].contains("─▼─────────┴─────────]─")
  expect viewer.press("-g0:12\r").lines()[2].contains("─[───┴───▼─")
  expect not viewer.press("x").lines()[2].contains("[")
}

test "the ruler shows the loop's start if both its ends are in one column" {
  var viewer = Viewer(score_of(nine_bars))
  screen = viewer.press("g0:04\rag0:04.1\rb{home_key}")
  expect settings_on(screen) == "loop 0:04.000-0:04.100"
  (times, ruler) = (screen.lines()[1], screen.lines()[2])
  expect ruler.char_list().find('[') == times.cut_text("0:04").0.size and not ruler.contains("]")
}

test "a view that's panned away stays there as the loop goes round, and as settings change" {
  var viewer = Viewer(score_of(nine_bars))
  times = "{viewer.press("g0:01\rb {page_down}").lines()[1]}"
  expect settings_on(viewer.wait(2.5s)) == "loop 0:00.000-0:01.000"
  for key in ["", "<", ">", "c", "x"] {
    screen = viewer.press(key)
    expect screen.contains("playing 0:00.500") and screen.lines()[1] == times
    expect screen.lines()[23].starts_with("The view has left the playhead.")
  }

  followed = viewer.press("f")
  expect followed.lines()[1] != times and followed.contains("▼")
}

test "c steps through the counts, and back to none" {
  var viewer = Viewer(quintet())
  for shown in ["count 2s", "count 4s", "count 8s", ""] {
    expect settings_on(viewer.press("c")) == shown
  }
}

test "the playhead waits even at 0:00, and a change of count applies from the next" {
  var viewer = Viewer(quintet())
  _ = viewer.press("c ")
  expect viewer.wait(0.1s).contains("counting 0:00.000")
  expect viewer.counted() == "A 1.1 count 2, B 1.1 count 3, C 1.1 count 2"
  expect settings_on(viewer.press("c")) == "count 4s"
  expect viewer.wait(2.4s).contains("playing 0:00.500")
  _ = viewer.press("  ")
  expect viewer.wait(4s - 1us).contains("counting 0:00.500")
  expect viewer.wait(1us).contains("playing 0:00.500")
}

test "panning during the wait moves only the view" {
  var viewer = Viewer(quintet())
  screen = viewer.press("c {right}")
  expect screen.contains("counting 0:00.000") and screen.contains("Press f to follow")
  expect viewer.wait(3s).contains("playing 0:01.000")
}

test "each player is counted in at their own tempo, up to their own entry" {
  var viewer = Viewer(quintet())
  _ = viewer.press("g0:08\rcc ")
  screen = viewer.wait(0.1s)
  expect screen.contains("counting 0:08.000")
  expect viewer.counted() == "A 3.1 count 4, B 5.1 count 6, C 3.1 count 8"
  expect viewer.lit() == "4, 6, 8"
  expect row_of(screen, "C") == "C 3.1 count 8 ♩=120 3 in 3.930s"
  expect row_of(screen, "D").starts_with("D 3 rest ")
  expect row_of(screen, "E").starts_with("E waiting ")

  _ = viewer.wait(3.3s)
  expect viewer.counted() == "A 3.1 count 1, B 5.1 count 1, C 3.1 count 2"
  lit_rows = viewer.render()
    .runs()
    .filter(row => row.any(run => run.style.reverse and run.text.contains("count")))
  expect lit_rows is [row] and row[0].text.starts_with("B")

  set_off = viewer.wait(0.61s)
  expect set_off.contains("playing 0:08.010") and viewer.counted() == "C 3.1 count 1"
  expect row_of(set_off, "A").starts_with("A 3 1 of 4 +1% ")
  expect row_of(viewer.wait(0.02s), "C") == "C 3 1 of 4 ♩=120 3 now"
}

test "players who are resting or waiting are counted in too" {
  var viewer = Viewer(quintet())
  _ = (viewer.press("g0:16\rcc "), viewer.wait(0.1s))
  expect viewer.counted().ends_with("D 5.1 count 4, E 1.1 count 8")
  expect viewer.wait(7.4s).contains("playing 0:19.500") and viewer.counted() == "E 1.1 count 1"
}

test "a later entry isn't counted, and space during the wait stops at the starting place" {
  var viewer = Viewer(quintet())
  _ = viewer.press("g0:16\rc ")
  expect row_of(viewer.wait(0.1s), "E").starts_with("E waiting ")
  expect viewer.counted().ends_with("D 5.1 count 2")
  screen = viewer.press(" ")
  expect stopped_time(screen) == "0:16.000" and row_of(screen, "D") == "D 5 1 of 4 ♩=60 5 now"
}

test "Crossing is counted in from the cello's bar 15" {
  var viewer = Viewer(example())
  _ = (viewer.press("{down}g15\rcc "), viewer.wait(0.1s))
  expect viewer.counted() == "Flute 9.2 count 7, Cello 15.1 count 7, Tape 16.1 count 7"
  screen = viewer.wait(4.2s)
  expect screen.contains("playing 0:29.703")
  expect row_of(screen, "Cello").starts_with("Cello 15 1 of 4 +47% ")
  expect viewer.counted() == "Flute 9.2 count 1, Tape 16.1 count 1"
}

test "at a restart point, a count from the later downbeat misses the earlier, and p doesn't" {
  var viewer = Viewer(score_of(nine_bars + nine_bars.replace("A", "B") + "starts 0:00.02"))
  _ = viewer.press("{down}g2\rc ")
  expect viewer.wait(0.1s).contains("counting 0:04.020")
  expect viewer.counted() == "A 2.2 count 3, B 2.1 count 2"
  _ = viewer.press("p ")
  expect viewer.wait(0.1s).contains("counting 0:04.000")
  expect viewer.counted() == "A 2.1 count 2, B 2.1 count 2"
}

test "any stop or jump ends every count" {
  var viewer = Viewer(quintet())
  _ = (viewer.press("g0:16\rcc "), viewer.wait(each(1s, 5s)))
  expect viewer.counted() != ""
  screen = viewer.press(each(" ", "a", "b", ",", ".", "n", "p", "g0:16\r", home_key, end_key))
  expect screen.contains("stopped") and viewer.counted() == ""
}

test "a change of speed acts on a count at once" {
  var viewer = Viewer(quintet())
  _ = (viewer.press("g0:08\rcc "), viewer.wait(1s))
  expect row_of(viewer.press("<".repeat(10)), "A") == "A 3.1 count 3 ♩=30 3 in 3.000s"
  expect row_of(viewer.wait(6s - 1us), "A") == "A 3.1 count 1 ♩=30 3 in 0.000s"
  expect row_of(viewer.wait(1us), "A") == "A 3 1 of 4 ♩=30 3 now"
}

test "a slow loop waits for its count each time round, even if nothing is drawn for an hour" {
  var viewer = Viewer(quintet())
  screen = viewer.press("{loop_8_to_12}{"<".repeat(10)}c ")
  expect table_on(screen).line_above.ends_with("─ speed 50%  count 2s  loop 0:08.000-0:12.000")
  expect viewer.wait(3s).contains("counting 0:08.000")
  expect viewer.wait(2s).contains("playing 0:08.500")
  expect viewer.wait(7.5s).contains("counting 0:08.000")
  expect viewer.counted().starts_with("A 3.1 count 2,")
  expect viewer.wait(3592.5s).contains("playing 0:08.500")
}

test "clearing the loop doesn't count in a player whose entry was outside it" {
  var viewer = Viewer(quintet())
  _ = (viewer.press("g0:16\rag0:20\rbcc "), viewer.wait(1s))
  before = viewer.counted()
  expect before.ends_with("D 5.1 count 3")
  expect viewer.press("x").contains("counting 0:16.000") and viewer.counted() == before
  expect viewer.wait(8s).contains("playing 0:21.000")
}

test "no setting starts the piece again once it has played to its end" {
  var viewer = Viewer(quintet())
  _ = viewer.press("c ")
  _ = viewer.wait(1m)
  _ = viewer.press(each("<", ">", "c", "a", "b", "x"))
  expect stopped_time(viewer.wait(1s)) == "0:32.000"
}
