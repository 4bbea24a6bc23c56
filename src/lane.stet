// Draws one part along the axis: its tempo marks, bar numbers, beats and cues.
//
// Each row asks what's in each column, by a binary search. So a frame costs about the same however
// long the piece is, and however much of it is in view. Only the jumps in its numbering are walked.
import extra/tui { Color, Frame, Style }
import ./axis { Axis }
import ./notation { meter_text, tempo_text }
import ./score { Part }
import ./tempo { Stretch }
import ./timeline { Timeline }

pub const height = 4
const tempo_row = 0
const number_row = 1
pub const beat_row = 2
const cue_row = 3

pub fn draw(edit frame: Frame, top: Int, part: Part, axis: Axis, color: Color) {
  draw_tempo_marks(edit frame, top + tempo_row, part, axis)
  draw_bar_numbers(edit frame, top + number_row, part, axis, color, is_folded: false)
  draw_beats(edit frame, top + beat_row, part.timeline, axis, color)
  draw_cues(edit frame, top + cue_row, part, axis)
}

// The lane in one row, with each bar's number just after its barline.
pub fn draw_folded(edit frame: Frame, row: Int, part: Part, axis: Axis, color: Color) {
  draw_beats(edit frame, row, part.timeline, axis, color)
  draw_bar_numbers(edit frame, row, part, axis, color, is_folded: true)
  if part.timeline.bars.is_empty() { draw_cues(edit frame, row, part, axis) }
}

// The symbol for the time from `from` up to `to`, and whether it's in a rest.
fn symbol_between(timeline: Timeline, from: Duration, to: Duration) -> (Str, Bool)? {
  index = timeline.first_bar_from(from)
  if index < timeline.first_bar_from(to) { return ("┃", timeline.bars[index].is_rest) }
  if not timeline.bars.is_empty() and from <= timeline.end() < to { return ("║", false) }

  position = try timeline.position_at(to - 1us)
  (begins, ends) = (try timeline.time_of(position), try timeline.end_of(position))
  is_rest = timeline.bars[position.bar_index].is_rest

  // Beats with no room between them are left out.
  shows_beat = begins >= from and ends - begins >= (to - from) * 2
  match (shows_beat, is_rest) {
    (true, false) => ("•", false)
    (false, false) => ("─", false)
    (true, true) => ("·", true)
    (false, true) => none
  }
}

fn draw_beats(edit frame: Frame, row: Int, timeline: Timeline, axis: Axis, color: Color) {
  for column in 0..frame.columns {
    (symbol, is_rest) =
      symbol_between(timeline, axis.time_at(column), axis.time_at(column + 1)) else continue
    frame.put(column, row, symbol, Style { color, dim: is_rest })
  }
}

// Where bars are too narrow to number them all, every 2nd is numbered, or every 5th, 10th, 20th …
fn numbering_step(bar_length: Duration, room_needed: Duration) -> Int {
  var power = 1
  loop {
    for step in [power, 2 * power, 5 * power] {
      if bar_length * step >= room_needed { return step }
    }

    power *= 10
  }
}

fn is_narrow(timeline: Timeline, index: Int, axis: Axis) -> Bool {
  timeline.bar_end(index) - timeline.downbeat(index) < axis.per_column * 2
}

// 0 is a multiple of every step, so a pickup this short would take the place of the next bar's
// number.
fn is_narrow_pickup(part: Part, index: Int, axis: Axis) -> Bool {
  part.numbering.number_of(index) == 0 and is_narrow(part.timeline, index, axis)
}

// The number of `bars[index]`, and perhaps its meter.
data Label { index: Int, text: Text }

// The label for the bars that begin in this column, if one of them gets a number.
fn bar_label(part: Part, axis: Axis, column: Int, indent: Int) -> Label? {
  timeline = part.timeline
  var first_index = timeline.first_bar_from(axis.time_at(column))
  end_index = timeline.first_bar_from(axis.time_at(column + 1))
  if first_index < end_index and is_narrow_pickup(part, first_index, axis) { first_index += 1 }
  if first_index == end_index { return none }

  length = timeline.bar_end(first_index) - timeline.downbeat(first_index)
  meter = timeline.bars[first_index].meter
  if timeline.bars.get(first_index - 1)?.meter != meter {
    text = "{part.numbering.number_of(first_index)} {meter_text(meter)}"
    if length > axis.per_column * (indent + text.size) { return Label { index: first_index, text } }
  }

  digits = "{part.numbering.number_of(end_index - 1)}".size
  step = numbering_step(length, axis.per_column * (digits + 2))
  number = try part.numbering.first_multiple(step, first_index, end_index)
  index = part.numbering.index_of(number) else panic("the number is one of the part's")
  Label { index, text: "{number}" }
}

// Whether a label may stand among the beats from this column on. It may cover barlines only if its
// own bar is narrow, and so are all that begin under it.
fn fits_among_beats(label: Label, start: Int, timeline: Timeline, axis: Axis) -> Bool {
  is_own_bar_narrow = is_narrow(timeline, label.index, axis)
  for column in start..start + label.text.size {
    (from, to) = (axis.time_at(column), axis.time_at(column + 1))
    if from <= timeline.end() < to and not is_own_bar_narrow { return false }

    // Of the bars that begin in one column, only the last can be wide.
    last_index = timeline.first_bar_from(to) - 1
    if timeline.downbeat(last_index) < from { continue }
    if not (is_own_bar_narrow and is_narrow(timeline, last_index, axis)) { return false }
  }

  true
}

fn draw_bar_numbers(
  edit frame: Frame,
  row: Int,
  part: Part,
  axis: Axis,
  color: Color,
  is_folded: Bool,
) {
  indent = if is_folded { 1 } else { 0 }
  var first_free = 0
  for column in 0..frame.columns {
    if column < first_free { continue }
    label = bar_label(part, axis, column, indent) else continue
    if is_folded and not fits_among_beats(label, column + indent, part.timeline, axis) { continue }

    // Half of a number would be read as another bar's.
    if column + indent + label.text.size > frame.columns { return }
    frame.put(column + indent, row, label.text, Style { color, bold: true })
    first_free = column + label.text.size + 1
  }
}

fn mark_text(stretch: Stretch) -> Text {
  opening = tempo_text(stretch.tempo.note, stretch.tempo.per_minute)
  ramp = stretch.ramp else return opening
  "{opening} {ramp.trend.word} to {tempo_text(ramp.target.note, ramp.target.per_minute)}"
}

// The marks are drawn from the right, so that each knows where the next begins. The one that's in
// force at the left edge stays there.
fn draw_tempo_marks(edit frame: Frame, row: Int, part: Part, axis: Axis) {
  var limit = min(frame.columns, axis.column_of(part.timeline.end()))
  while limit > 0 and part.mark_at(axis.time_at(limit) - 1us) is some(index) {
    mark = part.marks[index]
    column = max(axis.column_of(mark.time), 0)
    room = max(limit - column - 1, 0)
    style = Style { dim: true }
    if mark.stretch.ramp is not none { frame.put(column, row, "╌".repeat(room), style) }
    frame.put(column, row, "{tui.truncate(mark_text(mark.stretch), room)} ", style)
    limit = column
  }
}

fn draw_cues(edit frame: Frame, row: Int, part: Part, axis: Axis) {
  var limit: Int = frame.columns
  var end = part.first_cue_from(axis.time_at(limit))
  while limit > 0 and end > 0 {
    // Cues that share a column share a label, which can't show more of them than it has room for.
    column = axis.column_of(part.cues[end - 1].time)
    first = part.first_cue_from(axis.time_at(column))
    room = max(limit - column - 2, 0)
    text = part.cues[first..end].first_items(frame.columns).map(cue => cue.text).join(", ")
    frame.put(column, row, "▲{tui.truncate(text, room)}", Style { italic: true })
    (limit, end) = (column, first)
  }
}
