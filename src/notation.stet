// Reads and writes the small things that a musician writes down: positions, meters, tempos and
// times. Score files and the screen spell them the same way.
import ./numbering { BarNumber, Numbering }
import ./tempo { NoteValue, Rate, Tempo, quarter_note }
import ./timeline { Count, Meter, Position }

pub fn parse_count(text: Str) -> Count? { Count.of(try text.parse_digits(10)) }

// Reads `72` or `72.5`, with no sign or exponent.
fn parse_decimal(text: Str) -> F64? {
  if not text.bytes.all(byte => byte.is_digit() or byte == '.') { return none }
  text.to_float()
}

fn parse_fraction(text: Str) -> (Count, Count)? {
  (above, below) = text.cut('/')
  (try parse_count(above), try parse_count(try below))
}

pub fn parse_meter(text: Str) -> Meter? {
  (beats, unit) = try parse_fraction(text)
  Meter { beats, unit }
}

pub fn meter_text(meter: Meter) -> Text { "{meter.beats}/{meter.unit}" }

// A whole bar, as in `12`, or one beat of it, as in `12.3`. It has the bar's printed number.
pub data BarOrBeat { number: BarNumber, beat: Count? = none }

// The beat that it begins with, if the part has a bar with that number.
pub fn BarOrBeat.first(self, numbering: Numbering) -> Position? {
  Position { bar_index: try numbering.index_of(@number), beat: @beat else 1 }
}

pub fn parse_bar_or_beat(text: Str) -> BarOrBeat? {
  (before, after) = text.cut('.')
  number = try before.parse_digits(10)
  beat = after else return BarOrBeat { number }
  BarOrBeat { number, beat: try parse_count(beat) }
}

// The music from the start of `first` to the end of `last`.
pub data Passage { first: BarOrBeat, last: BarOrBeat }

// Reads `5-12`, `5.3-12.2` or just `5`.
pub fn parse_passage(text: Str) -> Passage? {
  (first, last) = text.cut('-')
  Passage { first: try parse_bar_or_beat(first), last: try parse_bar_or_beat(last else first) }
}

// Reads `3/8=60`, or `60` for quarter notes.
pub fn parse_tempo(text: Str) -> Tempo? {
  (before, after) = text.cut('=')
  per_minute = try Rate.of(try parse_decimal(after else before))
  if after is none { return Tempo { note: quarter_note, per_minute } }
  (count, unit) = try parse_fraction(before)
  Tempo { note: NoteValue { count, unit }, per_minute }
}

pub fn tempo_text(note: NoteValue, per_minute: F64) -> Text {
  symbol = match (note.count, note.unit) {
    (1, 4) => "♩"
    (3, 8) => "♩."
    (1, 8) => "♪"
    (3, 16) => "♪."
    else => "{note.count}/{note.unit}"
  }

  "{symbol}={per_minute.to_fixed(1).trim_suffix(".0")}"
}

// Reads `1:30` or `0:04.25`. It has to undo `time_text` exactly, however late in the piece, so the
// minutes never go through a float.
pub fn parse_time(text: Str) -> Duration? {
  (before, after) = text.cut(':')
  minutes = try before.parse_digits(10)
  seconds = try parse_decimal(try after)
  if seconds >= 60.0 { return none }
  micros = try minutes.checked_mul(1m.micros())?.checked_add((try to_duration(seconds)).micros())
  Duration.checked_from_micros(micros)
}

// `is_whole_ms` goes by the digits, since `time` has been rounded to a microsecond.
pub data TypedTime { time: Duration, is_whole_ms: Bool }

// Reads a time at the prompt.
pub fn parse_typed_time(text: Str) -> TypedTime? {
  decimals = text.cut('.').1 else ""
  TypedTime {
    time: try parse_time(text),
    is_whole_ms: decimals.size <= 3 or decimals.bytes[3..].all(digit => digit == '0'),
  }
}

// The nearest microsecond, or none if a Duration can't hold it.
fn to_duration(seconds: F64) -> Duration? {
  Duration.checked_from_micros(try (seconds * 1_000_000.0).round().to_int())
}

pub table Precision | digits: Int | step: Duration {
  seconds           | 0           | 1s
  tenths            | 1           | 100ms
  milliseconds      | 3           | 1ms
}

// Rounds down, as a stopwatch does.
pub fn time_text(time: Duration, precision: Precision) -> Text {
  require time >= 0s

  whole = "{time / 1m}:{(time / 1s % 60).zero_pad(2)}"
  if precision is :seconds { return whole }
  fraction = (time - time.round_down(1s)) / precision.step
  "{whole}.{fraction.zero_pad(precision.digits)}"
}
