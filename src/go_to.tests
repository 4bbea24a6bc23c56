import ./helpers { Steady, example, nine_bars, part_a, part_b, pick, printed_parts, score_of }
import ./keys { down, end_key, escape, right, up }
import ./notation { time_text }
import ./score { Score }
import ./timeline { Position }
import ./viewer { Viewer, row_of, squeezed, stopped_time }

test "jumping to one player's bar tells everyone else where they'll be" {
  var viewer = Viewer(example())

  // The cello is 24 beats into its rit, which takes the t seconds for which 2t - t²/64 = 24.
  screen = squeezed(viewer.press(each("{down}g15\r", "g{down} 15.1 \r")))
  expect screen.contains("stopped 0:29.403") and not screen.contains("Go to")
  expect screen.contains("Cello 15 1 of 4 ♩=94.9 rit. 15 now")
  expect screen.contains("Flute 9 1 of 4 +21% ♩=85.1 accel.")
  expect screen.contains("Tape 15 3 of 3 +10% ♩=90 16 in 0.596s")
}

test "a jump to a beat or a time stops the playback there" {
  var viewer = Viewer(example())
  _ = viewer.press(" g2.3\r")
  expect viewer.wait(1s).contains("stopped 0:06.000")
  expect viewer.press("g1:30.5\r").contains("stopped 1:30.500")
}

test "a jump to nowhere says why, and moves nothing" {
  (typed, complaint) = each(
    ("51", "Flute has no bar 51."),
    ("21.8", "That bar has 7 beats."),
    ("9:00", "The piece ends at 2:00."),
    ("q", "Type a bar"),
    ("0", "Flute has no bar 0."),
    ("-1", "Type a bar"),
  )

  var viewer = Viewer(example())
  screen = viewer.press("{right}g{typed}\r")
  expect screen.contains(complaint) and screen.contains("stopped 0:01.000")
  expect not viewer.press(escape).contains("Go to") and not viewer.session.has_quit()
}

test "a number that no bar can have isn't read as a bar" {
  var viewer = Viewer(score_of(nine_bars))
  screen = viewer.press("{right}g9223372036854775808\r")
  expect screen.contains("Type a bar (12), a bar and beat (12.3) or a time (1:30).")
  expect stopped_time(screen) == "0:01.000"
}

test "a number that the part doesn't have moves nothing" {
  (typed, complaint) = each(
    ("9", "Flute has no bar 9."),
    ("9.2", "Flute has no bar 9."),
    ("21", "Flute has no bar 21."),
    ("0.2", "That bar has 1 beat."),
    ("17.5", "That bar has 4 beats."),
    ("{down}1", "Cello has no bar 1."),
    ("{up}1", "Tape has no bar 1."),
  )

  var viewer = Viewer(score_of("{printed_parts}\npart Tape"))
  screen = viewer.press("{right}g{typed}\r")
  expect screen.contains(complaint) and stopped_time(screen) == "0:01.000"
}

fn Steady.row_at(self, tenths: Int) -> Text {
  if tenths < @starts { return "waiting " }
  played = (tenths - @starts) / @tenths_a_beat
  if played >= @bars * @beats { return "finished " }
  into_beat = (tenths - @starts) % @tenths_a_beat
  gone = if into_beat == 0 { "" } else { " +{into_beat * 100 / @tenths_a_beat}%" }
  note = ["♩", "♪"].get(@tenths_a_beat - 1) else "1/{4 * @tenths_a_beat}"
  "{played / @beats + 1} {played % @beats + 1} of {@beats}{gone} {note}=600"
}

test "a jump to anyone's beat tells every player their bar and beat" (
  players: [Steady; 3],
  selected: u8,
  beats_in: u8,
) {
  var file = ""
  for index, player in players {
    file.add("part P{index}\nstarts 0:00.{player.starts}\nbars 1-{player.bars} {player.beats}/4\n")
    file.add("tempo 1 1/{4 * player.tenths_a_beat}=600\n")
  }

  mine = pick(players, selected)
  played = Int(beats_in) % (mine.bars * mine.beats)
  var viewer = Viewer(score_of(file))
  destination = "{played / mine.beats + 1}.{played % mine.beats + 1}"
  screen = viewer.press(" {down.repeat(selected % 3)}g{destination}\r")
  for index, player in players {
    expected = player.row_at(mine.starts + played * mine.tenths_a_beat)
    expect "{row_of(screen, "P{index}")} ".starts_with("P{index} {expected}")
  }
}

test "a bar's time, typed back in, lands on that bar" {
  var viewer = Viewer(score_of(part_a))
  expect stopped_time(viewer.press("g2\r")) == "0:03.428"
  screen = viewer.press("{end_key}g{each("0:03.428", "0:3.4280000")}\r")
  expect stopped_time(screen) == "0:03.428"
  expect row_of(screen, "A") == "A 2 1 of 4 ♩=70 2 now"
}

test "a time stays as typed if no beat begins in its millisecond, or if it's finer than that" {
  (typed, shown, row) = each(
    ("0:03.427", "0:03.427", "A 1 4 of 4 +99% "),
    ("0:03.4283", "0:03.428", "A 1 4 of 4 +99% "),
    ("0:03.4280001", "0:03.428", "A 1 4 of 4 +99% "),
    ("0:03.429", "0:03.429", "A 2 1 of 4 +0% "),
  )

  var viewer = Viewer(score_of(part_a))
  screen = viewer.press("g{typed}\r")
  expect stopped_time(screen) == shown and row_of(screen, "A").starts_with(row)
}

test "the end of the piece isn't a beat, and the millisecond after it is refused" {
  var viewer = Viewer(score_of(part_a))
  expect row_of(viewer.press("g0:27.428\r"), "A").starts_with("A 8 4 of 4 +99% ")
  expect viewer.press("g0:27.429\r").contains("The piece ends at 0:27.428.")
}

test "a typed time lands on the beat of a player who isn't selected" {
  var viewer = Viewer(score_of(part_a + part_b))
  screen = viewer.press("{down}g0:03.428\r")
  expect row_of(screen, "A") == "A 2 1 of 4 ♩=70 2 now"
  expect row_of(screen, "B").starts_with("B 1 4 of 4 +42% ")
}

test "a typed time lands on the last beat in its millisecond, but a typed bar on its own" {
  var viewer = Viewer(score_of(part_b + "part C\nstarts 0:00.0004\nbars 1-8 4/4\ntempo 1 60"))
  by_time = viewer.press("g0:04\r")
  expect stopped_time(by_time) == "0:04.000"
  expect row_of(by_time, "B").starts_with("B 2 1 of 4 +0% ")
  expect row_of(by_time, "C").starts_with("C 2 1 of 4 ♩")

  by_bar = viewer.press("g2\r")
  expect row_of(by_bar, "B").starts_with("B 2 1 of 4 ♩")
  expect row_of(by_bar, "C").starts_with("C 1 4 of 4 +99% ")
}

test "a time is read exactly, even with more digits than a float holds" {
  var viewer = Viewer(score_of(part_a + "starts 19000000000:00"))
  expect stopped_time(viewer.press("g19000000000:00.002\r")) == "19000000000:00.002"
  time = stopped_time(viewer.press("g2\r"))
  expect row_of(viewer.press("{end_key}g{time}\r"), "A") == "A 2 1 of 4 ♩=70 2 now"
}

test "every beat of Crossing comes back from the time that's shown for it" {
  var viewer = Viewer(example())
  part = example().parts[each(0..3)]
  for index, bar in part.timeline.bars {
    for beat in 1..=bar.meter.beats {
      position = Position { bar_index: index, beat }
      begins = part.timeline.time_of(position) else panic("the beat is written")
      _ = viewer.press("g{time_text(begins, :milliseconds)}\r")
      expect part.timeline.position_at(viewer.app.playback.time(viewer.now)) == position
    }
  }
}

// The players start within two milliseconds, at a few tempos, so their beats often share one.
type Lateness = Int where 0 <= it < 2000
data Player { micros_late: Lateness, pace: u8, opens_with_rest: Bool }
type StartMinute = Int where 0 <= it <= 19_000_000_000

fn ensemble(players: [Player], minute: StartMinute) -> Score {
  var file = ""
  for index, player in players {
    file.add("part P{index}\nstarts {minute}:00.{player.micros_late.zero_pad(6)}\n")
    file.add("bars 1 3/4 {if player.opens_with_rest { "rest" } else { "" }}\nbars 2-3 3/4\n")
    file.add("tempo 1 {pick([60, 70, 140, 45_000], player.pace)}\n")
  }

  score_of(file)
}

test "any beat comes back from the time in the heading, whoever is selected" (
  players: [Player; 3],
  minute: StartMinute,
  beats_in: u8,
  selected: u8,
) {
  var viewer = Viewer(ensemble(players, each(0, minute)))
  (number, beat) = (beats_in / 3 % 3 + 1, beats_in % 3 + 1)
  time = stopped_time(viewer.press("g{number}.{beat}\r"))
  screen = viewer.press("{end_key}{down.repeat(selected % 3)}g{time}\r")
  expect stopped_time(screen) == time
  expect row_of(screen, "P0").replace(" rest", "").starts_with("P0 {number} {beat} of 3 ")
}
