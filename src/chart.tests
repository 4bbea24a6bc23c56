import ./axis { Zoom }
import ./helpers { drifting_duo, example, part_b, score_of, twelve_players }
import ./keys { down, right, up }
import ./score { Score }
import ./viewer { Viewer, squeezed }

fn ruler_numbers(axis: Axis, columns: Size) -> Text {
  var sheet = Frame.new((columns, 2))
  draw_ruler(edit sheet, axis)
  sheet.text().lines()[time_row]
}

test "the ruler leaves out a time that the edge would cut short" {
  // The next is 0:03.5, and has room for its first four characters.
  expect ruler_numbers(Axis.around(2.8s, :half_second, 24), 24) == "0:02.5    0:03.0"
}

type Columns = Int where 40 <= it <= 100

test "every number on the ruler is the time of its column" (
  focus_ms: u32,
  zoom: Zoom,
  columns: Columns,
) {
  axis = Axis.around(Duration.from_ms(focus_ms), zoom, columns)
  row = ruler_numbers(axis, columns)
  expect not row.is_blank()

  var column = 0
  for word in row.split(' ') {
    if not word.is_empty() { expect notation.parse_time(word) == axis.time_at(column) }
    column += word.size + 1
  }
}

test "the score scrolls as it plays" {
  var viewer = Viewer(example())
  expect viewer.press(" ").contains("▲pizz.")
  screen = viewer.wait(14s)
  expect screen.contains("▲arco, sul pont.") and not screen.contains("▲pizz.")
}

test "the playhead is drawn at the clock's time, wherever the view has been panned" {
  var viewer = Viewer(score_of(part_b))
  _ = viewer.press(" {right}")
  rows = viewer.wait(8s).lines().map(line => line.char_list())
  column = rows[2].find('▼') else panic("there's no playhead")
  expect rows[5][column] == '3' and rows[6][column] == '┃'
}

test "restart points are marked above their downbeats" {
  var viewer = Viewer(drifting_duo())
  screen = viewer.press("")
  expect squeezed(screen).contains("restart ◆ exact ◆ 20ms ◆ 40ms ♩")

  rows = screen.lines().map(line => line.char_list())
  for column, symbol in rows[3] {
    if symbol == '◆' { expect rows[6][column] == '┃' and rows[11][column] == '┃' }
  }
}

test "a mark's spread goes by the tolerance that's chosen now" {
  var viewer = Viewer(drifting_duo())
  expect squeezed(viewer.press("]g4\r").lines()[3]) == "restart ◆ 60ms"
}

test "a mark rounds its spread up, so that only an exact meeting says so" {
  (late, label) = each(("000001", "1ms"), ("020000", "20ms"), ("020001", "21ms"))
  var viewer = Viewer(score_of(part_b + "part C\nstarts 0:00.{late}\nbars 1 4/4\ntempo 1 60"))
  expect squeezed(viewer.press("").lines()[3]) == "restart ◆ {label}"
}

test "the marks account for every restart point in view, even where several share a column" {
  // These two meet every four seconds, 12 times in all.
  var viewer =
    Viewer(score_of("part A\nbars 1-12 4/4\ntempo 1 60\npart B\nbars 1-24 2/4\ntempo 1 60"))
  (keys, marks) =
    each(("--", "◆ ".repeat(11) + "◆ exact"), ("-----", "◆◆◆◆ x3"), ("-------", "◆ x12"))

  expect squeezed(viewer.press(keys).lines()[3]) == "restart {marks}"
}

fn orchestra() -> Score {
  parts = List.filled_by(40, n => "part P{n}.\nbars 1-9 4/4\ntempo 1 {60 + n}\ncue 1 go{n}.\n")
  score_of(parts.join(""))
}

test "lanes that don't fit are folded, and scroll to the selected one" {
  var viewer = Viewer(orchestra())
  first = viewer.press(down)
  expect first.contains("▲go1.") and first.contains("P2.") and not first.contains("▲go2.")
  last = viewer.press(up + up)
  expect last.contains("▲go39.") and not last.contains("P2.")
}

// Each name is on the screen twice: beside its lane, and in the table.
test "the two bass clarinets can be told apart" {
  (columns, rows, first, second) = each(
    (80, 24, "Bass Cla…net 1", "Bass Cla…net 2"),
    (140, 45, "Bass Clarinet 1", "Bass Clarinet 2"),
  )

  var viewer = Viewer(twelve_players(), columns, rows)
  screen = viewer.press("")
  expect screen.count("\n{first} ") == 2 and screen.count("\n{second} ") == 2
}

test "a name is cut by columns, and between whole characters" {
  (name, shown) = each(
    ("尺八と琴と三味線と太鼓", "尺八と琴…太鼓"),
    ("1尺八と琴と三味線と太鼓", "1尺八と琴…太鼓"),
    ("Kontrabassflo\u{308}te 1", "Kontraba…o\u{308}te 1"),
    ("Bass\tClarinet\t1", "Bass Cla…net 1"),
  )

  var viewer = Viewer(score_of("part {name}"))
  expect viewer.press("").count("\n{shown}") == 2
}

type NameLength = Int where 1 <= it <= 52
type ScreenColumns = Int where 60 <= it <= 300

test "a name is whole if it may be, and otherwise loses only its middle" (
  length: NameLength,
  columns: ScreenColumns,
) {
  room = max(columns / 6, 14)
  name = "ABCDEFGHIJKLMNOPQRSTUVWXYZabcdefghijklmnopqrstuvwxyz"[..each(length, room, room + 1)]
  shown: Text = if name.size <= room { name } else { "{name[..room - 6]}…{name.last_bytes(5)}" }

  var viewer = Viewer(score_of("part {name}\nbars 1 4/4\ntempo 1 60"), columns)
  expect viewer.press("").count("\n{shown} ") == 2
}
