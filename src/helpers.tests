import ./score { Score }
import ./score_file

pub fn score_of(contents: Str) -> Score {
  var score = Score {}
  score_file.read_into(edit score, contents)
  score
}
