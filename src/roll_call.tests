import ./helpers { example, part_b, score_of, twelve_players }
import ./keys { down }
import ./viewer { Table, Viewer, row_of, squeezed, stopped_time, table_on }

const viola = """
  part Viola
  starts 0:10
  bars 1 4/4 rest
  bars 2-4 4/4
  tempo 1 60
  accel 2-4 to 120
  cue 2 arco
  """

fn standing_at(part: Part, time: Duration) -> Whereabouts {
  whereabouts(part, Pass { from: time, count_in: :off, reached: time }, full_speed)
}

fn viola_at(time: Duration) -> Text {
  part = score_of(viola).parts[0]
  cells = standing_at(part, time)
  cue = cue_text(cueing.coming(part, Playback.new(1m).stopped_at(time), Clock.monotonic()), 80)
  [cells.bar, cells.beat, cells.tempo, cells.downbeat, cue].join("|")
}

expect viola_at(7.5s) == "waiting|||1 in 2.500s|in 6.5s: arco"
expect viola_at(12.25s) == "1 rest|3 of 4 +25%|♩=60|2 in 1.750s|in 1.8s: arco"
expect viola_at(14s) == "2|1 of 4|♩=60 accel.|2 now|now: arco"
expect viola_at(22s) == "finished||||"

// Four seconds into the accel, its average has been 75, which makes five beats.
expect viola_at(18s) == "3|2 of 4|♩=90 accel.|4 in 1.856s|"

// This is an accel from ♩=60 to ♩=120 too.
test "the tempo is read in the note value that a ramp begins with" {
  part = score_of(viola.replace("to 120", "to 3/8=80")).parts[0]
  expect standing_at(part, 18s).tempo == "♩=90 accel."
}

test "the table follows the playhead" {
  var viewer = Viewer(example())
  _ = viewer.press(" ")
  screen = squeezed(viewer.wait(5s))
  expect screen.contains("Flute 2 2 of 4 ♩=60 3 in 3.000s")
  expect screen.contains("Tape 3 2 of 3 +50% ♩=90 4 in 1.000s in 26.5s: sine")
}

test "a tempo is shown to one decimal place, but played as written" {
  var viewer = Viewer(score_of("part A\nbars 1-101 4/4\ntempo 1 60.04"))
  screen = viewer.press("g101\r")
  expect screen.lines()[4].words().first() == "♩=60"
  expect row_of(screen, "A") == "A 101 1 of 4 ♩=60 101 now" and stopped_time(screen) == "6:39.733"
}

test "cues that don't fit in the table are cut short" {
  var viewer = Viewer(score_of(part_b + "cue 2 x\n".repeat(each(9, 500))))
  expect row_of(viewer.press(""), "B").ends_with(" in 4.0s: {"x, ".repeat(7)}x,…")
}

test "the table leaves out no cue that it has room for" {
  var viewer = Viewer(score_of(part_b + "cue 2 x\n".repeat(70)), 300)
  expect row_of(viewer.press(""), "B").ends_with(" in 4.0s: {"x, ".repeat(69)}x")
}

fn Table.counts(self) -> Text { squeezed(@line_above.replace("─", "")) }

test "the line above the table counts the players that are hidden each way" {
  var viewer = Viewer(twelve_players())
  top = table_on(viewer.press(""))
  expect top.rows.size == 10 and top.counts() == "↓ 2 more"
  expect top.rows[0].starts_with("Flute") and top.rows[9].starts_with("Violin 2")

  expect table_on(viewer.press(down.repeat(6))).counts() == "↑ 1 more ↓ 1 more"

  bottom = table_on(viewer.press(down.repeat(5)))
  expect bottom.rows.size == 10 and bottom.counts() == "↑ 2 more"
  expect bottom.rows[0].starts_with("Bass Cla") and bottom.rows[9].starts_with("Cello")
}

test "the line above the table is bare if everyone fits" {
  var viewer = Viewer(twelve_players(), 140, 45)
  shown = table_on(viewer.press(""))
  expect shown.rows.size == 12 and shown.line_above == "─".repeat(140)
}

type Players = Int where 1 <= it <= 20

// Four rows have room for the table's headings, and for none of its players.
type Rows = Int where 4 <= it <= 45

test "every player is either in the table or counted as hidden" (
  players: Players,
  rows: Rows,
  steps: u8,
) {
  names = List.filled_by(players, n => "P{n}")
  var viewer = Viewer(score_of(names.map(name => "part {name}\n").join("")), 80, rows)
  shown = table_on(viewer.press(down.repeat(Int(steps) % players)))

  above = shown.counts().cut_text("↑").1?.words().first()?.to_int() else 0
  below = shown.counts().cut_text("↓").1?.words().first()?.to_int() else 0
  expect shown.rows == names[above..players - below]
  expect not shown.counts().contains(" 0 ")
}

test "the counts of hidden players get room before the settings" {
  (columns, line) = each(
    (30, "↑ 1 more ↓ 1 more ── speed 95%"),
    (25, "↑ 1 more ↓ 1 more  speed…"),
    (18, "↑ 1 more ↓ 1 more"),
    (17, "↑ 1 more ↓ 1 mo…"),  // as it is with no settings
  )

  var viewer = Viewer(twelve_players(), columns)
  expect viewer.press(down.repeat(6) + "<").lines().any(it => it.trim_end() == line)
}
