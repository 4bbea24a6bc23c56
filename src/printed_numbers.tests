// Tests that the viewer goes by the numbers that are printed on a part's bars.
import ./helpers { printed_parts, score_of }
import ./keys { down }
import ./viewer { Viewer, row_of, squeezed, stopped_time }

test "a part opens on its first bar, whatever its number" {
  var viewer = Viewer(score_of(printed_parts))
  screen = viewer.press("")
  expect squeezed(screen).contains("5 restart points within 50ms stopped 0:00.000 of 0:26.2")
  expect viewer.app.restart_points[..] == [1s, 5s, 9s, 13s, 19s]
  expect row_of(screen, "Flute") == "Flute 0 1 of 1 ♩=60 0 now in 19.0s: fff"
  expect row_of(screen, "Cello") == "Cello waiting 65 in 1.000s in 20.0s: pizz."

  numbers = [5, 10].map(row => squeezed(screen.lines()[row].replace("│", " ").replace("┊", " ")))
  expect numbers == ["0 1 4/4 2 3", "65 4/4 66 67"]
}

test "skipped numbers take no time" {
  var viewer = Viewer(score_of(printed_parts))
  expect stopped_time(viewer.press("g4\r")) == "0:13.000"
  screen = viewer.press(".")
  expect stopped_time(screen) == "0:16.369"
  expect row_of(screen, "Flute").starts_with("Flute 17 1 of 4 ♩=82.5 accel. 17 now ")
  expect row_of(screen, "Cello").starts_with("Cello 68 4 of 4 +36% ♩=60 57 in 0.631s ")
  expect stopped_time(viewer.press("g{each("0", "0.1")}\r")) == "0:00.000"
}

test "steps go in playing order" {
  var viewer = Viewer(score_of(printed_parts))
  screen = viewer.press("{down}g57\r")
  expect stopped_time(screen) == "0:17.000"
  expect row_of(screen, "Cello").starts_with("Cello 57 1 of 4 ♩=120 ")
  expect row_of(screen, "Flute").starts_with("Flute 17 1 of 4 +89% ")
  back = viewer.press(",")
  expect stopped_time(back) == "0:13.000" and row_of(back, "Cello").starts_with("Cello 68 1 of 4 ♩")
}

test "a count names its entry by the printed number" {
  var viewer = Viewer(score_of(printed_parts))
  _ = (viewer.press("c "), viewer.wait(0.1s))
  expect viewer.counted() == "Flute 0.1 count 2, Cello 65.1 count 3"
  _ = (viewer.press("{down}g57\r "), viewer.wait(0.1s))
  expect viewer.counted() == "Flute 17.2 count 3, Cello 57.1 count 4"
}

test "an accel may end at a lower number than it begins" {
  var viewer = Viewer(score_of(printed_parts.replace("tempo 57 120", "accel 68-57 to 100")))
  screen = viewer.press("{down}g57\r")
  expect screen.contains(" 8 restart points") and stopped_time(screen) == "0:16.369"
}
