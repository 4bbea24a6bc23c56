import ./score { Score }
import ./score_file

pub fn score_of(contents: Str) -> Score {
  var score = Score {}
  score_file.read_into(edit score, contents)
  score
}

const example_file: [u8] = embed "../examples/crossing.score"

pub fn example() -> Score { score_of(example_file.utf8_lossy()) }

// A pickup and a cut, and two pages that are played in the other order.
pub const printed_parts = """
  part Flute
    bars 0 1/4
    bars 1-4 4/4
    bars 17-20 4/4
    tempo 0 60
    accel 4-17 to 100
    cue 18 fff
  part Cello
    starts 0:01
    bars 65-68 4/4
    bars 57-60 4/4
    tempo 65 60
    tempo 57 120
    cue 58.3 pizz.
  """

pub fn barlines(row: Str) -> List<Bool> { row.char_list().map(symbol => symbol is '┃' | '║') }

// Lets any generated byte stand for one of the choices.
pub fn pick<T: Copy>(choices: [T], choice: u8) -> T { choices[choice % choices.size] }
