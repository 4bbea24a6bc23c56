// Reads a score file, which has an instruction on each line. README.md describes them.
import ./draft { Draft, PartProblem }
import ./notation
import ./score { Score }
import ./tempo { Trend }

// Every beat takes memory, even in a rest. This counts those of all the parts and files.
const max_beats = 20_000_000

pub data Mistake { line: Int, message: Text }

table Keyword | example: Str {
  title       | "title Crossing"
  part        | "part Flute"
  starts      | "starts 0:04.5"
  bars        | "bars 1-16 4/4` or `bars 17 3/4 rest"
  tempo       | "tempo 1 60` or `tempo 9.4 3/8=72"
  accel       | "accel 5-12 to 120"
  rit         | "rit 5-12 to 40"
  cue         | "cue 9.3 mute on` or `cue 1:30 lights"
}

type LineProblem =
  | unknown_keyword
  | malformed(Keyword)
  | outside_part
  | name_taken
  | second_start
  | number_too_large
  | too_many_beats

fn LineProblem.message(self) -> Text {
  match self {
    :unknown_keyword => "a line begins with one of: {Keyword.all.map(it => it.name).join(", ")}"
    :malformed(keyword) => "expected something like `{keyword.example}`"
    :outside_part => "this needs a `part` line above it"
    :name_taken => "another part already has this name"
    :second_start => "the part already has a `starts` line"
    :number_too_large => "a bar's number can't be above {Int.max_value().with_commas()}"
    :too_many_beats => "this takes the score past its limit of {max_beats.with_commas()} beats"
  }
}

// The first word, and what follows it.
fn cut_word(text: Str) -> (Str, Str) {
  word = text.words().first() else ""
  (word, text.trim().trim_prefix(word).trim())
}

// Whether this is a number that's too large for an Int.
fn is_huge(text: Str) -> Bool {
  text.parse_size_clamped() is not none and text.parse_digits(10) is none
}

// Gives the reason, if either end of this range of bars is too large to read.
fn refuse_huge_bars(range: Str) {
  (first, last) = range.cut('-')
  if not is_huge(first) and not is_huge(last else first) { return }

  // If only the last number is huge, the range has every number from its first to beyond the
  // largest Int. Each of those bars has at least one beat.
  has_too_many_bars =
    first.parse_digits(10) is some(number) and Int.max_value() - number >= max_beats
  if has_too_many_bars { fail LineProblem.too_many_beats }
  fail LineProblem.number_too_large
}

// Each of these returns false if it can't make sense of the words.

fn read_start(edit draft: Draft, text: Str) -> Bool {
  time = notation.parse_time(text) else return false
  if draft.start is not none { fail LineProblem.second_start }
  draft.start = time
  true
}

fn read_bars(edit part: OpenPart, text: Str) -> Bool {
  words = text.words().list()
  if not (words is [_, _] | [_, _, "rest"]) { return false }
  refuse_huge_bars(words[0])
  if is_huge(words[1].cut('/').0) { fail LineProblem.too_many_beats }

  passage = notation.parse_passage(words[0]) else return false
  meter = notation.parse_meter(words[1]) else return false
  if passage.first.beat is not none or passage.last.beat is not none { return false }

  (first_number, last_number) = (passage.first.number, passage.last.number)
  beats = (i128(last_number) - first_number + 1) * meter.beats
  if part.earlier_beats + part.draft.beat_count + beats > max_beats {
    fail LineProblem.too_many_beats
  }

  part.draft.add_bars(first_number, last_number, meter, is_rest: words.size == 3)
  true
}

fn read_tempo(edit draft: Draft, text: Str) -> Bool {
  (where_text, tempo_text) = cut_word(text)
  at = notation.parse_bar_or_beat(where_text) else return false
  draft.add_tempo(at, notation.parse_tempo(tempo_text) else return false)
  true
}

fn read_ramp(edit draft: Draft, trend: Trend, text: Str) -> Bool {
  [passage_text, "to", tempo_text] = text.words().list() else return false
  passage = notation.parse_passage(passage_text) else return false
  draft.add_ramp(passage, trend, notation.parse_tempo(tempo_text) else return false)
  true
}

fn read_cue(edit draft: Draft, text: Str) -> Bool {
  (anchor, words) = cut_word(text)
  if words.is_empty() { return false }
  if notation.parse_time(anchor) is some(time) {
    draft.add_timed_cue(time, words)
  } else {
    draft.add_cue(notation.parse_bar_or_beat(anchor) else return false, words)
  }

  true
}

// The part that's being read, with the number of its `part` line, and how many beats the parts
// before it have.
data OpenPart { line: Int, earlier_beats: Int, draft: Draft }

// The score is within its limit, and will be once the open part has been laid out.
spec fn fits(score: Score, open: OpenPart?) -> Bool {
  score.beat_count() <= max_beats
    and if open is some(part) {
      part.earlier_beats == score.beat_count()
        and part.earlier_beats + part.draft.beat_count <= max_beats
    } else {
      true
    }
}

fn read_line(edit score: Score, edit open: OpenPart?, line: Int, word: Str, rest: Str) {
  claim identical(score.parts, (old score).parts)
  claim if succeeds and fits(old score, old open) { fits(score, open) }

  if word.is_empty() or word.starts_with("#") { return }
  keyword = Keyword.from_name(word) else fail LineProblem.unknown_keyword
  if rest.is_empty() { fail LineProblem.malformed(keyword) }

  is_understood = match keyword {
    :title => {
      score.title = rest
      true
    }
    :part => {
      // A part that was loaded twice would meet itself at every bar.
      if score.parts.any(other => other.name == rest) { fail LineProblem.name_taken }
      earlier_beats = score.parts.sum(other => other.timeline.beat_count())
      open = OpenPart { line, earlier_beats, draft: Draft.new(rest) }
      true
    }
    :starts => read_start(edit current(edit open).draft, rest)
    :bars => read_bars(edit current(edit open), rest)
    :tempo => read_tempo(edit current(edit open).draft, rest)
    :accel => read_ramp(edit current(edit open).draft, :faster, rest)
    :rit => read_ramp(edit current(edit open).draft, :slower, rest)
    :cue => read_cue(edit current(edit open).draft, rest)
  }

  if not is_understood { fail LineProblem.malformed(keyword) }
}

fn current(open: OpenPart?) -> edit OpenPart fails LineProblem {
  open else fail LineProblem.outside_part
}

// Runs `step`, and blames this line for whatever goes wrong.
fn on_line(line: Int, step: fn() fails LineProblem | PartProblem) {
  step() catch e {
    message: Text = match e {
      LineProblem(problem) => problem.message()
      PartProblem(problem) => problem.message()
    }

    fail Mistake { line, message }
  }
}

fn close(edit score: Score, edit open: OpenPart?) {
  claim if fits(old score, old open) { fits(score, open) }

  part = open.take() else return
  on_line(part.line, () => score.parts.push(part.draft.lay_out()))
}

// Adds a file's parts to the score. Several files can be read into one score.
pub fn read_into(edit score: Score, contents: Str) {
  // The number is written out, so that a slip in `max_beats` would break this.
  claim if (old score).beat_count() <= 20_000_000 { score.beat_count() <= 20_000_000 }

  var open: OpenPart? = none
  for index, text in contents.trim_prefix("\u{feff}").lines() {
    invariant if (old score).beat_count() <= max_beats { fits(score, open) }

    (word, rest) = cut_word(text)
    if word == Keyword.part.name { close(edit score, edit open) }
    on_line(index + 1, () => read_line(edit score, edit open, index + 1, word, rest))
  }

  close(edit score, edit open)
}
