// Draws the score: a ruler of seconds and a lane for each part, crossed by the restart points and
// the playhead.
import unicode
import extra/tui { Color, Frame, Style }
import ./app { App }
import ./axis { Axis }
import ./lane
import ./notation { Precision, time_text }
import ./restarts

const time_row = 0
const ruler_row = 1
const restart_row = 2
const first_lane_row = 3

const columns_per_tick = 10
const restart_title = "restart"
const name_ending_width = 5
const part_colors: List<Color> = [:cyan, :magenta, :yellow, :blue]
pub const restart_style = Style { color: :green }

fn part_color(index: Size) -> Color { part_colors[index % part_colors.size] }

pub fn name_style(app: App, index: Size) -> Style {
  Style { color: part_color(index), bold: true, reverse: index == app.selected }
}

fn max_name_width(screen_columns: Size) -> Size { max(screen_columns / 6, 14) }

pub fn name_width(app: App, screen_columns: Size) -> Size {
  widest = app.score.parts.map(part => tui.display_width(part.name)).max() else 0
  widest.clamp(restart_title.size, max_name_width(screen_columns))
}

// A name that's too wide loses its middle, since its end often tells two players apart.
pub fn fit_name(name: Str, width: Size) -> Text {
  require width > name_ending_width

  if tui.display_width(name) <= width { return name }

  // A tab's width depends on what comes before it, so the two ends couldn't be measured apart.
  if name.has('\t') { return fit_name(name.replace("\t", " "), width) }

  ending = last_columns(name, name_ending_width)
  tui.truncate(name, width - tui.display_width(ending)) + ending
}

// As much of the text's end as fits, in whole characters.
fn last_columns(text: Str, columns: Size) -> Str {
  var start: Size = text.size
  while start > 0 {
    earlier = unicode.grapheme_start(text, start - 1)
    if tui.display_width(text[earlier..]) > columns { break }
    start = earlier
  }

  text[start..]
}

// The first and the end of the run of parts to show, if there's room for only so many.
pub fn parts_in_view(app: App, room: Int) -> (Int, Int) {
  count = room.clamp(0, app.score.parts.size)
  first = (app.selected - count / 2).clamp(0, app.score.parts.size - count)
  (first, first + count)
}

data Slot { part: Size, top: Int, is_folded: Bool }

// If the lanes don't all fit, then all but the selected one are folded, and after that they scroll.
fn arrange_lanes(app: App, rows: Int) -> List<Slot> {
  count = app.score.parts.size
  is_crowded = rows < count * lane.height
  gap = if rows >= count * (lane.height + 1) { 1 } else { 0 }
  (first, end) = parts_in_view(app, max(rows - lane.height, 0) + 1)

  var slots = List<Slot>(), top = first_lane_row
  for part in first..end {
    is_folded = is_crowded and (part != app.selected or rows < lane.height)
    slots.push(Slot { part, top, is_folded })
    top += if is_folded { 1 } else { lane.height + gap }
  }

  slots
}

pub fn draw(edit frame: Frame, app: App, now: MonotonicTime) {
  name_columns = name_width(app, frame.columns)
  margin = name_columns + 1
  var sheet = Frame.new((max(frame.columns - margin, 0), frame.rows))
  axis = Axis.around(app.focus(now), app.zoom, sheet.columns)
  draw_ruler(edit sheet, axis)
  if app.playback.looped is some(looped) {
    sheet.put(axis.column_of(looped.end), ruler_row, "]", Style { bold: true })
    sheet.put(axis.column_of(looped.start), ruler_row, "[", Style { bold: true })
  }

  playhead = axis.column_of(app.playback.time(now))
  playhead_style = Style { color: :red, bold: true }
  draw_upright(edit sheet, playhead, "│", playhead_style)
  sheet.put(playhead, ruler_row, "▼", playhead_style)

  frame.put(0, restart_row, restart_title, restart_style)
  draw_restart_points(edit sheet, app, axis)

  for slot in arrange_lanes(app, frame.rows - first_lane_row) {
    part = app.score.parts[slot.part]
    color = part_color(slot.part)
    if slot.is_folded {
      lane.draw_folded(edit sheet, slot.top, part, axis, color)
    } else {
      lane.draw(edit sheet, slot.top, part, axis, color)
    }

    row = if slot.is_folded { slot.top } else { slot.top + lane.beat_row }
    frame.put(0, row, fit_name(part.name, name_columns), name_style(app, slot.part))
  }

  frame.put_frame(margin, 0, sheet)
}

// A line behind all the lanes.
fn draw_upright(edit sheet: Frame, column: Int, symbol: Str, style: Style) {
  for row in restart_row..sheet.rows { sheet.put(column, row, symbol, style) }
}

fn draw_ruler(edit sheet: Frame, axis: Axis) {
  spacing = axis.per_column * columns_per_tick
  precision: Precision = if spacing < 1s { :tenths } else { :seconds }
  for column in 0..sheet.columns {
    time = axis.time_at(column)
    if time < 0s { continue }
    is_tick = time == time.round_down(spacing)
    if is_tick {
      // Part of a time would be read as another, so a long one goes on every other tick.
      label = time_text(time, precision)
      has_room = label.size < columns_per_tick or time == time.round_down(spacing * 2)
      if has_room and column + label.size <= sheet.columns {
        sheet.put(column, time_row, label, Style {})
      }
    }

    sheet.put(column, ruler_row, if is_tick { "┴" } else { "─" }, Style { dim: true })
  }
}

// Each mark says how far apart its downbeats are, or how many points share its column, if there's
// room before the next.
fn draw_restart_points(edit sheet: Frame, app: App, axis: Axis) {
  var limit: Int = sheet.columns
  for column in reverse 0..sheet.columns {
    first = app.first_restart_from(axis.time_at(column))
    count = app.first_restart_from(axis.time_at(column + 1)) - first
    if count == 0 { continue }

    // From further away a line can't pick out a bar, and is only clutter.
    if axis.per_column < 1s { draw_upright(edit sheet, column, "┊", restart_style) }
    label = if count > 1 { "x{count}" } else { spread_text(app, app.restart_points[first]) }
    text = if column + label.size + 2 < limit { "◆ {label}" } else { "◆" }
    sheet.put(column, restart_row, text, restart_style)
    limit = column
  }
}

fn spread_text(app: App, point: Duration) -> Text {
  spread = restarts.spread(app.score.parts, point, app.tolerance)
  if spread == 0s { "exact" } else { "{spread.round_up(1ms)}" }
}
