import ./score { Score }
import ./score_file

pub fn score_of(contents: Str) -> Score {
  var score = Score {}
  score_file.read_into(edit score, contents)
  score
}

const example_file: [u8] = embed "../examples/crossing.score"

pub fn example() -> Score { score_of(example_file.utf8_lossy()) }
