// The table that tells every player where they are at the playhead, and what's coming.
import extra/term_ui as ui
import extra/tui { Style }
import ./app { App }
import ./chart
import ./notation { tempo_text }
import ./score { Part }
import ./timeline { Position, Timeline }

data Whereabouts { bar: Text, beat: Text = "", tempo: Text = "", next_bar: Text, next_cue: Text }

fn whereabouts(part: Part, time: Duration, columns: Size) -> Whereabouts {
  // The player is told whichever of their beats has begun and isn't over.
  claim every position: Position {
    if part.timeline.time_of(position) is some(begins)
        and part.timeline.end_of(position) is some(ends)
        and begins <= time < ends {
      written = part.timeline.bars[position.bar - 1]
      count = "{position.beat} of {written.meter.beats}"
      percent = (time.micros() - begins.micros()) * 100 / (ends.micros() - begins.micros())
      result.bar == (if written.is_rest { "{position.bar} rest" } else { "{position.bar}" })
        and result.beat == (if time == begins { count } else { "{count} +{percent}%" })
    }
  }

  // Nobody is told a bar or a beat before they start, or once they've ended.
  claim if part.timeline.bars.is_empty() {
    result.bar == "" and result.beat == ""
  } else if time < part.timeline.start() {
    result.bar == "waiting" and result.beat == ""
  } else if time >= part.timeline.end() {
    result.bar == "finished" and result.beat == ""
  }

  timeline = part.timeline
  (next_bar, next_cue) = (next_bar_text(timeline, time), next_cue_text(part, time, columns))
  position = timeline.position_at(time)
    else return Whereabouts { bar: absence_text(timeline, time), next_bar, next_cue }

  beat = beat_text(timeline, position, time)
  rest = if timeline.bars[position.bar - 1].is_rest { " rest" } else { "" }
  Whereabouts {
    bar: "{position.bar}{rest}",
    beat,
    tempo: pace_text(part, time),
    next_bar,
    next_cue,
  }
}

fn absence_text(timeline: Timeline, time: Duration) -> Text {
  if timeline.bars.is_empty() {
    ""
  } else if time < timeline.start() {
    "waiting"
  } else {
    "finished"
  }
}

// Which beat it is, and how much of it has gone by, unless it's just beginning.
fn beat_text(timeline: Timeline, position: Position, time: Duration) -> Text {
  begins = timeline.time_of(position) else panic("the beat is written")
  ends = timeline.end_of(position) else panic("the beat is written")
  count = "{position.beat} of {timeline.bars[position.bar - 1].meter.beats}"
  if time == begins { return count }
  percent = i128((time - begins).micros()) * 100 / (ends - begins).micros()
  "{count} +{percent}%"
}

fn pace_text(part: Part, time: Duration) -> Text {
  mark = part.marks[part.mark_at(time) else panic("a part opens with a tempo")]
  stretch = mark.stretch
  per_minute = stretch.per_minute_after((time - mark.time).float_seconds())
  reading = tempo_text(stretch.tempo.note, per_minute)
  if stretch.ramp is some(ramp) { "{reading} {ramp.trend.word}" } else { reading }
}

fn wait_text(wait: Duration, digits: u8) -> Text {
  if wait == 0s { "now" } else { "in {wait.float_seconds().to_fixed(digits)}s" }
}

fn next_bar_text(timeline: Timeline, time: Duration) -> Text {
  index = timeline.first_bar_from(time)
  if index == timeline.bars.size { return "" }
  "{index + 1} {wait_text(timeline.downbeat(index) - time, 3)}"
}

// More cues than the screen has columns can't fit, so a frame spends no time joining the rest.
fn next_cue_text(part: Part, time: Duration, columns: Size) -> Text {
  cues = part.next_cues(time)
  first = cues.first() else return ""
  text = cues.first_items(columns).map(cue => cue.text).join(", ")
  "{wait_text(first.time - time, 1)}: {text}"
}

const headings = Whereabouts {
  bar: "bar",
  beat: "beat",
  tempo: "tempo",
  next_bar: "downbeat",
  next_cue: "cue",
}

// Takes a line and at most `max_rows` rows below it, and scrolls with the selected player if that's
// too few.
pub fn show(app: App, time: Duration, columns: Size, max_rows: Int) {
  (first, end) = chart.parts_in_view(app, max_rows - 1)
  show_line_above(hidden_above: first, hidden_below: app.score.parts.size - end)

  name_width = chart.name_width(app, columns)
  ui.row(gap: 1, () => {
    ui.label("", width: :fixed(name_width))
    show_cells(headings, Style { dim: true })
  })

  for index in first..end {
    part = app.score.parts[index]
    name = chart.fit_name(part.name, name_width)
    ui.row(gap: 1, () => {
      ui.label(name, style: chart.name_style(app, index), width: :fixed(name_width))
      show_cells(whereabouts(part, time, columns), Style {})
    })
  }
}

fn show_line_above(hidden_above: Int, hidden_below: Int) {
  ui.row(height: :fixed(1), gap: 1, () => {
    if hidden_above > 0 { ui.label("↑ {hidden_above} more") }
    if hidden_below > 0 { ui.label("↓ {hidden_below} more") }
    ui.column(width: :fill, () => ui.separator())
  })
}

fn show_cells(cells: Whereabouts, style: Style) {
  ui.label(cells.bar, style, width: :fixed(9))
  ui.label(cells.beat, style, width: :fixed(13))
  ui.label(cells.tempo, style, width: :fixed(15))
  ui.label(cells.next_bar, style, width: :fixed(14))
  ui.label(cells.next_cue, style, width: :fill)
}
