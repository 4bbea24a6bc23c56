import ./axis { Zoom }
import ./helpers { barlines, pick, score_of }
import ./viewer { Viewer }

const flute = """
  part Flute
  bars 1-2 3/4
  bars 3 2/4 rest
  bars 4-200 4/4
  tempo 1 60
  accel 4-199 to 240
  cue 1.2 breathe
  cue 2 a long remark about this bar
  cue 4 ff
  cue 4 flutter
  """

fn rows(focus: Duration, zoom: Zoom) -> List<Text> {
  var frame = Frame.new((48, height))
  draw(edit frame, 0, score_of(flute).parts[0], Axis.around(focus, zoom, 48), :usual)
  frame.text().lines().map(line => "{line.trim_end()}")
}

test "a lane has tempo marks, numbers, beats, rests and cues, each cut short by the next" {
  expect rows(5s, :two_seconds) == [
    "♩=60                       ♩=60 accel. to ♩=240",
    "  2              3 2/4     4 4/4              5",
    "──┃────•────•────┃    ·    ┃───•────•────•────┃─",
    "  ▲a long remark about th… ▲ff, flutter",
  ]
}

test "beats that are too close to tell apart are left out, and the part ends in a double bar" {
  expect rows(322s, :two_seconds)[1..3] == ["    199   200", "────┃─────┃────║"]
}

test "from far away, only round numbers are shown" {
  numbers = rows(60s, :one_minute)[1].words().map(word => "{word}")
  expect numbers == ["10", "20", "40", "60", "80", "100"]  // Three digits need more room.
}

test "a folded lane with no bars has its cues" {
  var frame = Frame.new((20, 1))
  part = score_of("part Tape\ncue 0:01 drone").parts[0]
  draw_folded(edit frame, 0, part, Axis.around(0s, :two_seconds, 20), :usual)
  expect frame.text().trim_end() == "          ▲drone"
}

test "a folded lane has its numbers among its beats" {
  var frame = Frame.new((20, 1))
  draw_folded(edit frame, 0, score_of(flute).parts[0], Axis.around(3.6s, :two_seconds, 20), :usual)
  expect frame.text().trim() == "──┃2───•────•────┃"
}

test "a folded lane leaves out a meter that would cover the next barline" {
  var frame = Frame.new((24, 1))
  part = score_of("part A\nbars 1-3 2/4\ntempo 1 110").parts[0]
  draw_folded(edit frame, 0, part, Axis.around(0s, :two_seconds, 24), :usual)
  expect frame.text().trim() == "┃1•──┃2─•─┃3─•──║"
}

type Beats = Int where 1 <= it <= 4
type Metronome = Int where 60 <= it <= 150

// A few bars of one meter, whose numbers have from 1 to 7 digits.
data Section { bars: Beats, beats: Beats, unit: u8, digits: u8, is_rest: Bool }

test "folding adds no barline, and hides one only under the number of a narrow bar among others" (
  sections: [Section; 4],
  per_minute: Metronome,
  focus_tenths: u8,
) {
  var file = "part A\n", printed = List<Int>()
  for index, section in sections {
    first = pick([0, 20, 95, 1_000_000], section.digits) + 4 * index
    meter =
      "{section.beats}/{pick([4, 16, 1], section.unit)} {if section.is_rest { "rest" } else { "" }}"
    file.add("bars {first}-{first + section.bars - 1} {meter}\n")
    for number in first..first + section.bars { printed.push(number) }
  }

  part = score_of("{file}tempo {printed[0]} {per_minute}").parts[0]
  for zoom in Zoom.all {
    axis = Axis.around(100ms * focus_tenths, zoom, 90)
    var open = Frame.new((90, height)), folded = Frame.new((90, 1))
    draw(edit open, 0, part, axis, :usual)
    draw_folded(edit folded, 0, part, axis, :usual)

    // A lane that has scrolled out of view has no lines.
    row = (folded.text().lines().get(0) else "").pad_end(90).char_list()
    for column, is_barline in barlines(open.text().lines().get(beat_row) else "") {
      if row[column] is '┃' | '║' {
        expect is_barline
      } else if is_barline {
        expect may_hide(part, axis, row, column)
      }
    }
  }
}

// Whether there's a number in this column whose own bar is narrow, as are all that begin under it.
fn may_hide(part: Part, axis: Axis, row: [Char], column: Int) -> Bool {
  if not row[column].is_digit() { return false }
  barline = row[..column].find_last_where(it => not it.is_digit()) else return false
  end = column + (row[column..].find_where(it => not it.is_digit()) else (row.size - column))
  number = row[barline + 1..end].map(it => "{it}").join("")

  var is_a_number = false
  for index in 0..part.timeline.bars.size {
    (begins, ends) = (part.timeline.downbeat(index), part.timeline.bar_end(index))
    is_own = axis.column_of(begins) == barline and "{part.numbering.number_of(index)}" == number
    is_under = barline < axis.column_of(begins) < end
    if (is_own or is_under) and ends - begins >= axis.per_column * 2 { return false }
    if is_own { is_a_number = true }
  }

  is_a_number
}

// The row of beats in A's lane, and then the folded lanes of three more parts with the same music.
fn four_lanes(music: Str, keys: Str) -> List<Text> {
  names = ["A", "B", "C", "D"]
  var viewer = Viewer(score_of(names.map(name => "part {name}\n{music}\n").join("")))
  lines = viewer.press(keys).lines().map(line => "{line}")
  names.map(name => {
    line = lines.first_where(it => it.starts_with("{name} ")) else panic("no lane for {name}")
    "{line[1..].trim()}"
  })
}

test "the number of a short bar doesn't hide the next barline in a folded lane" {
  lanes = four_lanes("bars 112 1/4\nbars 113-120 4/4\ntempo 112 100", "")
  folded = lanes[each(1..4)]
  expect folded.starts_with("┃──┃") and barlines(folded) == barlines(lanes[0])
  expect not folded.contains("112") and ["114", "115", "116"].all(it => folded.contains(it))
}

test "a folded lane's numbers cover barlines only once bars are less than two columns long" {
  music = "bars 101-400 4/4\ntempo 101 144"
  lanes = four_lanes(music, "-")
  player = each(1..4)
  expect barlines(lanes[player]) == barlines(lanes[0])
  expect ["102", "104", "106", "112"].filter(it => lanes[player].contains(it)) == ["106", "112"]
  expect ["105", "110", "115", "120"].all(it => four_lanes(music, "--")[player].contains(it))
}

fn numbers_of(file: Str, zoom: Zoom) -> Text {
  var frame = Frame.new((48, height))
  draw(edit frame, 0, score_of(file).parts[0], Axis.around(0s, zoom, 48), :usual)
  frame.text().lines()[number_row].words().list().join(" ")
}

test "from far away, it's the printed numbers that are round" {
  file = "part A\nbars 57-83 4/4\nbars 3-31 4/4\ntempo 57 60"
  expect numbers_of(file, :one_minute) == "60 70 80 5 10 20"  // One digit needs less room.
}

test "a pickup gives way to bar 1 if it has no room for its number" {
  file = "part A\nbars 0 1/8\nbars 1-2 4/4\ntempo 0 120"
  expect numbers_of(file, :one_second) == "0 1 4/4 2"
  expect numbers_of(file, :two_seconds) == "1 4/4 2"
}

type Bars = Int where 1 <= it <= 30

test "every number stands over the barline of the bar that has it" (lengths: [Bars; 4]) {
  firsts = [57, Int.max_value() - lengths[1] + 1, 0, 995]
  var file = "part A\n", printed = List<Int>()
  for index, first in firsts {
    last = first + (lengths[index] - 1)
    file.add("bars {first}-{last} 1/4\n")
    for number in first..=last { printed.push(number) }
  }

  // Each bar lasts a second.
  axis = Axis.around(1s * lengths[0], each(Zoom.all), 200)
  var frame = Frame.new((200, height))
  draw(edit frame, 0, score_of("{file}tempo 57 60").parts[0], axis, :usual)

  var column = 0
  for word in frame.text().lines()[number_row].split(' ') {
    if word is not "" | "1/4" {
      index = printed.find_where(number => "{number}" == word) else panic("there's no bar {word}")
      expect axis.column_of(1s * index) == column
    }

    column += word.size + 1
  }
}
