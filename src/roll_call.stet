// The table that tells every player where they are at the playhead, and what's coming.
import extra/term_ui as ui
import extra/tui { Style }
import ./app { App }
import ./chart
import ./counting
import ./cueing { Coming }
import ./notation { time_text }
import ./playback { Pass, Playback, Speed, full_speed }
import ./score { Part }
import ./timeline { Position, Timeline }
import ./widths { Widths }
import ./wording { Column, Reading }

data Whereabouts {
  bar: Text,
  beat: Text = "",
  is_beat_lit: Bool = false,
  tempo: Text = "",
  downbeat: Text,
}

// A player who is being counted in is told their entry, in place of where they are.
fn row_cells(part: Part, pass: Pass, speed: Speed) -> Whereabouts {
  claim if counting.countdown(part.timeline, pass) is some(due) {
    result.bar
        == "{part.numbering.number_of(due.entry.position.bar_index)}.{due.entry.position.beat}"
      and result.beat == "count {due.beats_left}"
  } else {
    result == whereabouts(part, pass, speed)
  }

  usual = whereabouts(part, pass, speed)
  count = counting.countdown(part.timeline, pass) else return usual
  entry = count.entry.position
  Whereabouts {
    ..usual,
    bar: wording.entry_text(part.numbering.number_of(entry.bar_index), entry.beat),
    beat: wording.count_text(count.beats_left),
    is_beat_lit: count.is_lit,
    tempo: pace_text(part, count.entry.time, speed),
  }
}

fn whereabouts(part: Part, pass: Pass, speed: Speed) -> Whereabouts {
  spec here = pass.playhead()

  // The player is told whichever of their beats has begun and isn't over.
  claim every position: Position {
    if part.timeline.time_of(position) is some(begins)
        and part.timeline.end_of(position) is some(ends)
        and begins <= here < ends {
      written = part.timeline.bars[position.bar_index]
      number = part.numbering.number_of(position.bar_index)
      count = "{position.beat} of {written.meter.beats}"
      percent = (here.micros() - begins.micros()) * 100 / (ends.micros() - begins.micros())
      result.bar == (if written.is_rest { "{number} rest" } else { "{number}" })
        and result.beat == (if here == begins { count } else { "{count} +{percent}%" })
    }
  }

  // Nobody is told a bar or a beat before they start, or once they've ended.
  claim if part.timeline.bars.is_empty() {
    result.bar == "" and result.beat == ""
  } else if here < part.timeline.start() {
    result.bar == "waiting" and result.beat == ""
  } else if here >= part.timeline.end() {
    result.bar == "finished" and result.beat == ""
  }

  timeline = part.timeline
  time = pass.playhead()
  downbeat = downbeat_cell(part, pass)
  position = timeline.position_at(time)
    else return Whereabouts { bar: absence_text(timeline, time), downbeat }

  bar = timeline.bars[position.bar_index]
  Whereabouts {
    bar: wording.bar_text(part.numbering.number_of(position.bar_index), bar.is_rest),
    beat: wording.beat_text(position.beat, bar.meter.beats, percent_gone(timeline, position, time)),
    tempo: pace_text(part, time, speed),
    downbeat,
  }
}

fn absence_text(timeline: Timeline, time: Duration) -> Text {
  if timeline.bars.is_empty() {
    ""
  } else if time < timeline.start() {
    wording.waiting
  } else {
    wording.finished
  }
}

// How much of the beat has gone by, unless it's just beginning.
fn percent_gone(timeline: Timeline, position: Position, time: Duration) -> i128? {
  begins = timeline.time_of(position) else panic("the beat is written")
  ends = timeline.end_of(position) else panic("the beat is written")
  if time == begins { return none }
  i128((time - begins).micros()) * 100 / (ends - begins).micros()
}

fn pace_text(part: Part, time: Duration, speed: Speed) -> Text {
  mark = part.marks[part.mark_at(time) else panic("a part opens with a tempo")]
  written = mark.stretch.per_minute_after((time - mark.time).float_seconds())
  Reading(mark.stretch, written, speed).text()
}

fn downbeat_cell(part: Part, pass: Pass) -> Text {
  index = part.timeline.bar_now_or_next(pass.playhead()) else return ""
  number = part.numbering.number_of(index)
  wording.downbeat_text(number, pass.wait_for(part.timeline.downbeat(index)))
}

// More cues than the screen has columns can't fit, so a frame spends no time joining the rest.
fn cue_text(coming: Coming?, columns: Size) -> Text {
  due = coming else return ""
  text = due.cues.first_items(columns).map(cue => cue.text).join(", ")
  "{wording.wait_text(due.wait, 1)}: {text}"
}

const headings = Whereabouts {
  bar: Column.bar.name,
  beat: Column.beat.name,
  tempo: Column.tempo.name,
  downbeat: Column.downbeat.name,
}

// Takes a line and at most `max_rows` rows below it, and scrolls with the selected player if that's
// too few.
pub fn show(app: App, widths: Widths, now: MonotonicTime, columns: Size, max_rows: Int) {
  pass = app.playback.pass_at(now)
  (first, end) = chart.parts_in_view(app, max_rows - 1)
  show_line_above(app.playback, hidden_above: first, hidden_below: app.score.parts.size - end)

  name_width = chart.name_width(app, columns)
  ui.row(gap: 1, () => {
    ui.label("", width: :fixed(name_width))
    show_cells(headings, "cue", widths, Style { dim: true })
  })

  for index in first..end {
    part = app.score.parts[index]
    name = chart.fit_name(part.name, name_width)
    cue = cue_text(cueing.coming(part, app.playback, now), columns)
    ui.row(gap: 1, () => {
      ui.label(name, style: chart.name_style(app, index), width: :fixed(name_width))
      show_cells(row_cells(part, pass, app.playback.speed), cue, widths, Style {})
    })
  }
}

// Whichever settings aren't as they started.
fn settings_text(playback: Playback) -> Text {
  var settings = List<Text>()
  if playback.speed != full_speed { settings.push("speed {playback.speed}%") }
  if playback.count_in is not :off { settings.push("count {playback.count_in.length}") }
  if playback.looped is some(looped) {
    (start, end) = (time_text(looped.start, :milliseconds), time_text(looped.end, :milliseconds))
    settings.push("loop {start}-{end}")
  }

  settings.join("  ")
}

fn show_line_above(playback: Playback, hidden_above: Int, hidden_below: Int) {
  settings = settings_text(playback)
  ui.row(height: :fixed(1), gap: 1, () => {
    if hidden_above > 0 { ui.label("↑ {hidden_above} more") }
    if hidden_below > 0 { ui.label("↓ {hidden_below} more") }

    // Unlike a plain row, this takes only the room that the counts leave.
    ui.with_size((_, _) => ui.row(() => {
      ui.column(width: :fill, () => ui.separator())
      if not settings.is_empty() { ui.label(" {settings}") }
    }))
  })
}

fn show_cells(cells: Whereabouts, cue: Str, widths: Widths, style: Style) {
  beat_style = Style { ..style, reverse: cells.is_beat_lit }
  ui.label(cells.bar, style, width: :fixed(widths.bar))
  ui.label(cells.beat, beat_style, width: :fixed(widths.beat))
  ui.label(cells.tempo, style, width: :fixed(widths.tempo))
  ui.label(cells.downbeat, style, width: :fixed(widths.downbeat))
  ui.label(cue, style, width: :fill)
}
