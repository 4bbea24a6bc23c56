import ./helpers { pick, printed_parts, score_of }
import ./score { Cue }

test "every kind of line is read" {
  score = score_of("""
    # A comment
    title Zwei Brücken

    part Alto flute
      starts 0:02
      bars 1-4   4/4
      bars 5     6/8  rest
      tempo 1    60
      accel 2-4  to 120
      tempo 5    3/8=60
      rit 5.4-5.6 to 3/8=20
      cue 2.2    trill on  F#
    part Lights
      cue 0:03   fade up
    """)
  [flute, lights] = score.parts else panic("expected two parts")
  expect score.title == "Zwei Brücken" and flute.name == "Alto flute"
  expect flute.timeline.bars.map(bar => bar.is_rest) == [false, false, false, false, true]
  expect flute.timeline.downbeat(4) == 14s and flute.timeline.end() == 16.5s

  // The cue is one beat into the accel, which takes the t seconds for which t + t²/16 = 1.
  expect flute.cues == [Cue { time: 6.944272s, text: "trill on  F#" }]
  expect lights.timeline.bars.is_empty() and lights.cues == [Cue { time: 3s, text: "fade up" }]
}

test "a file from Windows is read, and so are tabs" {
  score = score_of("\u{feff}part\tA\r\n\tbars\t1\t4/4\r\ntempo 1 60 \r\n")
  expect score.parts[0].name == "A" and score.parts[0].timeline.end() == 4s
}

fn mistake_in(contents: Str, take score: Score = Score {}) -> Text {
  read_into(edit score, contents) catch e { return "{e.line}: {e.message}" }
  "none"
}

test "a mistake is reported with its line" {
  (line, message) = each(
    ("coda", "a line begins with one of: title, part, starts, bars, tempo, accel, rit, cue"),
    ("part", "expected something like `part Flute`"),
    ("part A", "another part already has this name"),
    ("starts 0:02", "the part already has a `starts` line"),
    ("bars 5 4/4 tacet", "expected something like `bars 1-16 4/4` or `bars 17 3/4 rest`"),
    ("bars 5.2 4/4", "expected something like `bars 1-16 4/4` or `bars 17 3/4 rest`"),
    ("bars 4-9 4/4", "the part already has a bar 4"),
    ("bars 5-3 4/4", "this ends before it begins"),
    ("tempo 5 60", "no `bars` line above has bar 5"),
    ("tempo 1 70", "this overlaps the tempo mark before it, or comes earlier"),
    ("accel 2-3 120", "expected something like `accel 5-12 to 120`"),
    ("accel 3-2 to 120", "this ends before it begins"),
    ("rit 2-3 to 120", "a rit has to end slower than it begins"),
    ("cue 2.5 late", "bar 2 has no beat 5"),
    ("cue 2", "expected something like `cue 9.3 mute on` or `cue 1:30 lights`"),
  )

  expect mistake_in("part A\nstarts 0:01\nbars 1-4 4/4\ntempo 1 60\n{line}") == "5: {message}"
}

expect mistake_in("\nbars 1 4/4") == "2: this needs a `part` line above it"

expect mistake_in("part A\nbars 2 4/4\nbars 1 4/4")
  == "1: the part needs a tempo at bar 2 first, as in `tempo 2 60`"

expect mistake_in("part A\nbars 1 4/4\ncue 1 go")
  == "1: the part needs a tempo at bar 1 first, as in `tempo 1 60`"

test "a mistake at a `part` line is reported before one further down" {
  expect mistake_in("part A\npart A\ncoda") == "2: another part already has this name"
  expect mistake_in("part A\nbars 1 4/4\npart B\ncoda").starts_with("1: the part needs a tempo")
}

test "a mistake names bars by their printed numbers, and goes by playing order" {
  (line, wrong, mistake) = each(
    ("tempo 57 120", "accel 57-68 to 100", "13: this ends before it begins"),
    ("cue 18 fff", "cue 9 fff", "7: no `bars` line above has bar 9"),
    ("accel 4-17", "accel 4-16", "6: no `bars` line above has bar 16"),
    ("cue 58.3", "cue 58.5", "14: bar 58 has no beat 5"),
    ("tempo 0 60", "tempo 1 60", "5: the part needs a tempo at bar 0 first, as in `tempo 0 60`"),
    ("tempo 65", "rit 65 to", "12: the part needs a tempo at bar 65 first, as in `tempo 65 60`"),
    (
      "cue 58.3 pizz.",
      "tempo 66 90",
      "14: this overlaps the tempo mark before it, or comes earlier",
    ),
    ("bars 57-60", "bars 57-70", "11: the part already has a bar 65"),
  )

  expect mistake_in(printed_parts.replace(line, wrong)) == mistake
}

test "a few bars whose numbers are too large aren't called too many" {
  bars = each(
    "9223372036854775808",
    "9223372036854775807-9223372036854775808",
    "40000000000000000000-40000000000000000001",
  )

  expect mistake_in("part A\nbars {bars} 4/4")
    == "2: a bar's number can't be above 9,223,372,036,854,775,807"
}

const too_many = "this takes the score past its limit of 20,000,000 beats"

// The `coda` keeps these parts from being laid out, should their bars ever be let through.
test "a line with too many beats is refused" {
  bars = each(
    "1-4000000000 4/4",
    "1 1000000000000/4",
    "1-9223372036854775807 9223372036854775807/4",
    "0-9223372036854775807 9223372036854775807/4",
    "0-20000000 1/4",
    "1-40000000000000000000 4/4",
    "1 10000000000000000000/4 rest",
  )

  expect mistake_in("part A\nbars {bars}\ntempo 1 60\ncoda") == "2: {too_many}"
}

type Few = Int where 1 <= it <= 9
type Break = same_part | new_part | new_file
data BarsLine { bars: Few, beats: Few, is_rest: Bool, then: Break }

test "the beat that takes a score past the limit is refused, wherever the others are" (
  lines: [BarsLine; 4],
) {
  var score = Score {}, file = "part P\n", next_bar = 1, total = 0
  for index, line in lines {
    rest = if line.is_rest { "rest" } else { "" }
    file.add(
      "bars {next_bar}-{next_bar + line.bars - 1} {line.beats}/8 {rest}\ntempo {next_bar} 60\n"
    )
    total += line.bars * line.beats
    next_bar += line.bars
    if line.then is :new_file { read_into(edit score, replace(edit file, "")) }
    if line.then is not :same_part {
      file.add("part P{index}\n")
      next_bar = 1
    }
  }

  // The first of these reaches the limit exactly.
  file.add("bars {next_bar} {20_000_000 - total}/4\nbars {next_bar + 1} 1/4 rest")
  expect mistake_in("{file}\ncoda", score) == "{file.lines().size}: {too_many}"
}

const sample_lines: List<Text> = ["part A", "part B", "bars 1 4/4", "tempo 1 999999999", "coda"]

fn file_of(lines: [u8]) -> Text { lines.map(line => "{pick(sample_lines, line)}\n").join("") }

test "no later part changes which mistake is reported" (earlier: [u8; 3], later: [u8; 3]) {
  opening = "part A\n{file_of(earlier[..each(1..=3)])}"
  mistake = mistake_in(opening)
  if mistake != "none" {
    expect mistake_in("{opening}part C\n{file_of(later)}") == mistake
  }
}

const passages: List<Text> = ["1", "2", "2.2", "3-4", "1.2-4.3", "4.4", "5", "5-6", "0:01"]

const values: List<Text> = [
  "60",
  "0.000001",
  "99999999999",
  "3/8",
  "1/9223372036854775807",
  "9223372036854775807/1",
  "to 30",
  "to 200",
  "to 0.00000000001",
  "to 9223372036854775807/1=99999",
  "2/3 rest",
  "",
]

test "any mix of lines is either read in order, or refused" (lines: List<(Keyword, u8, u8)>) {
  var contents = "part A\nbars 1-4 4/4\ntempo 1 60\n"
  for (keyword, passage, value) in lines {
    line = "{keyword.name} {pick(passages, passage)} {pick(values, value)}\n"
    score = score_of(contents + line) catch _ { continue }
    contents += line
    expect score.parts.all(part => part.marks.map(mark => mark.time).is_sorted())
  }
}
