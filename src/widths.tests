import ./helpers { part_b, pick, score_of, twelve_players }
import ./keys { home_key }
import ./score { Score }
import ./viewer { Viewer, row_of, table_on }

test "a short cue is whole in a crowded table" {
  var viewer = Viewer(twelve_players())
  expect row_of(viewer.press(""), "Flute") == "Flute 1 1 of 4 ♩=60 1 now in 8.0s: solo"
}

test "a long wait for bar 1 and a high bar number don't add up in the downbeat column" {
  (start, widest) =
    each(("0:00", "1000 in 4.000s"), ("20:00", "1 in 1200.000s"), ("200:00", "1 in 12000.000s"))
  parts = score_of("part A\nstarts {start}\nbars 1-1000 4/4\ntempo 1 60").parts
  expect Sizer(parts).widths.downbeat == widest.size
}

// These parts differ in all that can make a cell wider.
type BarCount = Int where 2 <= it <= 11

data Varied {
  start: u8,
  bars: BarCount,
  meters: [u8; 2],
  tempo: u8,
  ends_with_rest: Bool,
  numbers: [u8; 2],
}

const varied_tempos: List<Text> = [
  "tempo 1 9",
  "tempo 1 60",
  "tempo 1 3/8=100.5",
  "tempo 1 60\ntempo 2 1/16=400",
  "tempo 1 60\naccel 1 to 100",
  "tempo 1 60\naccel 1 to 3/8=80",
  "tempo 1 130\nrit 1 to 50",
]

fn Varied.lines(self, is_renumbered: Bool) -> Text {
  first = if is_renumbered { pick([1, 9, 95, 999_999_995], @numbers[0]) } else { 1 }
  last = if is_renumbered { pick([0, 57, 1000, Int.max_value()], @numbers[1]) } else { @bars }
  second = if @bars > 2 { first + 1 } else { last }
  tempos = pick(varied_tempos, @tempo)
  meters = @meters.map(meter => pick(["2/4", "9/8", "12/4"], meter))
  """
    starts {pick(["0:00", "0:10", "2:00"], @start)}
    bars {first}-{first + @bars - 2} {meters[0]}
    bars {last} {meters[1]} {if @ends_with_rest { "rest" } else { "" }}
    {tempos.replace(" 1 ", " {first} ").replace(" 2 ", " {second} ")}
    """
}

// Times at which cells are widest: at the ends of the piece and of each bar, and within the ramps.
fn telling_times(score: Score) -> List<Duration> {
  var times: List<Duration> = [0s, score.end()]
  for part in score.parts {
    line = part.timeline
    for index in 0..line.bars.size {
      times.extend([line.downbeat(index) + 1ms, line.bar_end(index) - 1ms])
    }

    for (step, steps) in [(1, 7), (6, 7), (1, 101), (100, 101)] {
      times.push(line.start() + (line.bar_end(0) - line.start()) * step / steps)
    }
  }

  times
}

// The keys that go to 150%, and then down to one of the 26 speeds.
fn any_speed(slower: u8) -> Text { ">".repeat(10) + "<".repeat(slower % 26) }

test "the columns before the cues stay put, and are just as wide as the score needs" (
  parts: [Varied; 2],
  slower: u8,
) {
  is_renumbered = each(false, true)
  score =
    score_of("part A\n{parts[0].lines(is_renumbered)}\npart B\n{parts[1].lines(is_renumbered)}")
  columns: Size = if is_renumbered { 120 } else { 80 }  // Two cells may have 19 digits.
  var viewer = Viewer(score, columns, 8)
  headings = table_on(viewer.press(each("", any_speed(slower)))).headings
  edges = ["bar", "beat", "tempo", "downbeat", "cue"].map(word => headings.cut_text(word).0.size)

  var is_filled = [false; 4]
  for time in telling_times(score) {
    viewer.app.stop_at(time)
    shown = table_on(viewer.press(""))
    expect shown.headings == headings
    for row in shown.rows + [headings] {
      expect not row.contains("…")
      symbols = row.pad_end(columns).char_list()
      for column in 0..4 {
        if symbols[edges[column + 1] - 2] != ' ' { is_filled[column] = true }
      }
    }
  }

  expect is_filled == [true; 4]
}

test "a wide count is whole, and the columns stay put even if it's turned off under way" {
  // Each beat lasts 100 µs.
  var viewer =
    Viewer(score_of("part A\nstarts 0:08\nbars 1-999 1/4\nbars 1000 1000/4\ntempo 1 600000"))
  usual = table_on(viewer.press("")).headings
  headings = table_on(viewer.press("ccc")).headings
  expect table_on(viewer.press(" ")).headings == headings
  expect viewer.counted() == "A 1.1 count 160000"
  expect table_on(viewer.press("g1000.1000\r c")).headings == headings
  expect viewer.counted() == "A 1000.1000 count 80000"
  expect table_on(viewer.wait(1m)).headings == headings
  expect table_on(viewer.press("{home_key}cccc")).headings == usual
}

test "the beat column widens for a count of very short beats" {
  var viewer = Viewer(score_of("part A\nstarts 0:08\nbars 1 4/4\ntempo 1 375000"))
  _ = viewer.press("ccc ")
  expect viewer.counted() == "A 1.1 count 100000"
}

test "the highest number is whole in the table and in a count, even if it isn't the last" {
  top = Int.max_value()
  var viewer = Viewer(score_of("part A\nbars {top - 1}-{top} 4/4\nbars 0 4/4\ntempo {top - 1} 60"))
  expect row_of(viewer.press("g{top}\r"), "A") == "A {top} 1 of 4 ♩=60 {top} now"
  expect row_of(viewer.press("g{top}.4\rc "), "A") == "A {top}.4 count 2 ♩=60 0 in 3.000s"
}

test "the downbeat column has room for the count, even if that's turned off under way" {
  var viewer = Viewer(score_of(part_b))
  headings = table_on(viewer.press("ccc")).headings
  screen = viewer.press("g1.2\r {each("", "c")}")
  expect row_of(screen, "B").ends_with(" 2 in 11.000s") and table_on(screen).headings == headings
}
