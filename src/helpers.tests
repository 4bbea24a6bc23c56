import ./score { Score }
import ./score_file

pub fn score_of(contents: Str) -> Score {
  var score = Score {}
  score_file.read_into(edit score, contents)
  score
}

const example_file: [u8] = embed "../examples/crossing.score"

pub fn example() -> Score { score_of(example_file.utf8_lossy()) }

// A pickup and a cut, and two pages that are played in the other order.
pub const printed_parts = """
  part Flute
    bars 0 1/4
    bars 1-4 4/4
    bars 17-20 4/4
    tempo 0 60
    accel 4-17 to 100
    cue 18 fff
  part Cello
    starts 0:01
    bars 65-68 4/4
    bars 57-60 4/4
    tempo 65 60
    tempo 57 120
    cue 58.3 pizz.
  """

// A's second bar begins at 3.428571 s, and its last ends at 27.428571 s.
pub const part_a = "part A\nbars 1-8 4/4\ntempo 1 70\n"
pub const part_b = "part B\nbars 1-8 4/4\ntempo 1 60\n"

pub const nine_bars = "part A\nbars 1-9 4/4\ntempo 1 60\n"

// A's bar 2, B's bar 1, the bell and the gong are all in one millisecond.
pub fn gong_and_bell() -> Score {
  b = "part B\nstarts 0:03.428\nbars 1-4 4/4\ntempo 1 60\n"
  score_of(part_a + b + "part E\ncue 0:03.4289 gong\ncue 0:03.428 bell\ncue 0:20 drone")
}

// B falls 20 ms further behind in each bar.
pub fn drifting_duo() -> Score {
  score_of("part A\nbars 1-9 4/4\ntempo 1 60\npart B\nbars 1-9 201/200\ntempo 1 60")
}

// It ends at 0:32.
pub fn quintet() -> Score {
  score_of("""
    part A
      bars 1-8 4/4
      tempo 1 60
    part B
      bars 1-16 3/4
      tempo 1 90
    part C
      starts 0:00.03
      bars 1-10 4/4
      tempo 1 60
      tempo 3 120
    part D
      bars 1-4 4/4 rest
      bars 5-8 4/4
      tempo 1 60
    part E
      starts 0:20
      bars 1-3 4/4
      tempo 1 60
    """)
}

const twelve_names: List<Text> = [
  "Flute", "Oboe", "Bass Clarinet 1", "Bass Clarinet 2", "Horn", "Trumpet", "Trombone", "Piano",
  "Violin 1", "Violin 2", "Viola", "Cello",
]

pub fn twelve_players() -> Score {
  var file = ""
  for index, name in twelve_names {
    file.add("part {name}\nbars 1-40 4/4\ntempo 1 {60 + 6 * index}\ncue 3 solo\n")
  }

  score_of(file)
}

// These players keep a steady beat, of so many tenths of a second, so a model only has to divide.
pub type Small = Int where 1 <= it <= 7
pub data Steady { starts: Small, tenths_a_beat: Small, beats: Small, bars: Small }

pub fn barlines(row: Str) -> List<Bool> { row.char_list().map(symbol => symbol is '┃' | '║') }

// Lets any generated byte stand for one of the choices.
pub fn pick<T: Copy>(choices: [T], choice: u8) -> T { choices[choice % choices.size] }
