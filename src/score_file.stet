// Reads a score file, which has an instruction on each line. README.md describes them.
import ./draft { Draft, PartProblem }
import ./notation
import ./score { Score }
import ./tempo { TempoProblem, Trend }

pub data Mistake { line: Int, message: Text }

table Keyword | example: Str {
  title       | "title Crossing"
  part        | "part Flute"
  starts      | "starts 0:04.5"
  bars        | "bars 1-16 4/4` or `bars 17 3/4 rest"
  tempo       | "tempo 1 60` or `tempo 9.4 3/8=72"
  accel       | "accel 5-12 to 120"
  rit         | "rit 5-12 to 40"
  cue         | "cue 9.3 mute on` or `cue 1:30 lights"
}

type LineProblem = unknown_keyword | malformed(Keyword) | outside_part | name_taken | second_start

fn LineProblem.message(self) -> Text {
  match self {
    :unknown_keyword => "a line begins with one of: {Keyword.all.map(it => it.name).join(", ")}"
    :malformed(keyword) => "expected something like `{keyword.example}`"
    :outside_part => "this needs a `part` line above it"
    :name_taken => "another part already has this name"
    :second_start => "the part already has a `starts` line"
  }
}

// The first word, and what follows it.
fn cut_word(text: Str) -> (Str, Str) {
  word = text.words().first() else ""
  (word, text.trim().trim_prefix(word).trim())
}

// Each of these returns false if it can't make sense of the words.

fn read_start(edit draft: Draft, text: Str) -> Bool {
  time = notation.parse_time(text) else return false
  if draft.start is not none { fail LineProblem.second_start }
  draft.start = time
  true
}

fn read_bars(edit draft: Draft, text: Str) -> Bool {
  words = text.words().list()
  if not (words is [_, _] | [_, _, "rest"]) { return false }
  passage = notation.parse_passage(words[0]) else return false
  meter = notation.parse_meter(words[1]) else return false
  if passage.first.beat is not none or passage.last.beat is not none { return false }
  draft.add_bars(passage.first.bar, passage.last.bar, meter, is_rest: words.size == 3)
  true
}

fn read_tempo(edit draft: Draft, text: Str) -> Bool {
  (where_text, tempo_text) = cut_word(text)
  at = notation.parse_bar_or_beat(where_text) else return false
  draft.add_tempo(at, notation.parse_tempo(tempo_text) else return false)
  true
}

fn read_ramp(edit draft: Draft, trend: Trend, text: Str) -> Bool {
  [passage_text, "to", tempo_text] = text.words().list() else return false
  passage = notation.parse_passage(passage_text) else return false
  draft.add_ramp(passage, trend, notation.parse_tempo(tempo_text) else return false)
  true
}

fn read_cue(edit draft: Draft, text: Str) -> Bool {
  (anchor, words) = cut_word(text)
  if words.is_empty() { return false }
  if notation.parse_time(anchor) is some(time) {
    draft.add_timed_cue(time, words)
  } else {
    draft.add_cue(notation.parse_bar_or_beat(anchor) else return false, words)
  }

  true
}

// The parts of one file, each with the number of its `part` line.
type Drafts = List<(Int, Draft)>

fn read_line(edit score: Score, edit drafts: Drafts, line: Int, text: Str) {
  (word, rest) = cut_word(text)
  if word.is_empty() or word.starts_with("#") { return }
  keyword = Keyword.from_name(word) else fail LineProblem.unknown_keyword
  if rest.is_empty() { fail LineProblem.malformed(keyword) }

  is_understood = match keyword {
    :title => {
      score.title = rest
      true
    }
    :part => {
      drafts.push((line, Draft.new(rest)))
      true
    }
    :starts => read_start(edit current(edit drafts), rest)
    :bars => read_bars(edit current(edit drafts), rest)
    :tempo => read_tempo(edit current(edit drafts), rest)
    :accel => read_ramp(edit current(edit drafts), :faster, rest)
    :rit => read_ramp(edit current(edit drafts), :slower, rest)
    :cue => read_cue(edit current(edit drafts), rest)
  }

  if not is_understood { fail LineProblem.malformed(keyword) }
}

fn current(drafts: Drafts) -> edit Draft fails LineProblem {
  if drafts.is_empty() { fail LineProblem.outside_part }
  drafts[drafts.size - 1].1
}

// Runs `step`, and blames this line for whatever goes wrong.
fn on_line(line: Int, step: fn() fails LineProblem | PartProblem | TempoProblem) {
  step() catch e {
    message: Text = match e {
      LineProblem(problem) => problem.message()
      PartProblem(problem) => problem.message()
      TempoProblem(problem) => problem.message
    }

    fail Mistake { line, message }
  }
}

// Adds a file's parts to the score. Several files can be read into one score.
pub fn read_into(edit score: Score, contents: Str) {
  var drafts: Drafts = []
  for index, text in contents.trim_prefix("\u{feff}").lines() {
    on_line(index + 1, () => read_line(edit score, edit drafts, index + 1, text))
  }

  for (line, draft) in drafts {
    on_line(line, () => {
      part = draft.lay_out()

      // A part that was loaded twice would meet itself at every bar.
      if score.parts.any(other => other.name == part.name) { fail LineProblem.name_taken }
      score.parts.push(part)
    })
  }
}
