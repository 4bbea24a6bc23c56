// Draws the score: a ruler of seconds, a lane for each part, and the playhead across them.
import extra/tui { Color, Frame, Style }
import ./app { App }
import ./axis { Axis }
import ./lane
import ./notation { Precision, time_text }

const ruler_height = 2
const max_name_width = 14
const part_colors: List<Color> = [:cyan, :magenta, :yellow, :blue]

fn part_color(index: Size) -> Color { part_colors[index % part_colors.size] }

pub fn name_style(app: App, index: Size) -> Style {
  Style { color: part_color(index), bold: true, reverse: index == app.selected }
}

pub fn name_width(app: App) -> Size {
  min(app.score.parts.map(part => tui.display_width(part.name)).max() else 0, max_name_width)
}

// The first and the end of the run of parts to show, if there's room for only so many.
pub fn parts_in_view(app: App, room: Int) -> (Int, Int) {
  count = room.clamp(0, app.score.parts.size)
  first = (app.selected - count / 2).clamp(0, app.score.parts.size - count)
  (first, first + count)
}

data Slot { part: Size, top: Int, is_folded: Bool }

// If the lanes don't all fit, then all but the selected one are folded, and after that they scroll.
fn arrange_lanes(app: App, rows: Int) -> List<Slot> {
  count = app.score.parts.size
  is_crowded = rows < count * lane.height
  gap = if rows >= count * (lane.height + 1) { 1 } else { 0 }
  (first, end) = parts_in_view(app, max(rows - lane.height, 0) + 1)

  var slots = List<Slot>(), top = ruler_height
  for part in first..end {
    is_folded = is_crowded and (part != app.selected or rows < lane.height)
    slots.push(Slot { part, top, is_folded })
    top += if is_folded { 1 } else { lane.height + gap }
  }

  slots
}

pub fn draw(edit frame: Frame, app: App, now: MonotonicTime) {
  margin = name_width(app) + 2
  var sheet = Frame.new((max(frame.columns - margin, 0), frame.rows))
  axis = Axis.around(app.focus(now), app.zoom, sheet.columns)
  draw_ruler(edit sheet, axis)

  playhead = axis.column_of(app.playback.time(now))
  playhead_style = Style { color: :red, bold: true }
  draw_upright(edit sheet, playhead, "│", playhead_style)
  sheet.put(playhead, 1, "▼", playhead_style)

  for slot in arrange_lanes(app, frame.rows - ruler_height) {
    part = app.score.parts[slot.part]
    color = part_color(slot.part)
    if slot.is_folded {
      lane.draw_folded(edit sheet, slot.top, part, axis, color)
    } else {
      lane.draw(edit sheet, slot.top, part, axis, color)
    }

    row = if slot.is_folded { slot.top } else { slot.top + lane.beat_row }
    frame.put(0, row, tui.truncate(part.name, max_name_width), name_style(app, slot.part))
  }

  frame.put_frame(margin, 0, sheet)
}

// A line behind all the lanes.
fn draw_upright(edit sheet: Frame, column: Int, symbol: Str, style: Style) {
  for row in ruler_height..sheet.rows { sheet.put(column, row, symbol, style) }
}

fn draw_ruler(edit sheet: Frame, axis: Axis) {
  spacing = axis.per_column * 10
  precision: Precision = if spacing < 1s { :tenths } else { :seconds }
  for column in 0..sheet.columns {
    time = axis.time_at(column)
    if time < 0s { continue }
    is_numbered = time == time.round_down(spacing)
    if is_numbered { sheet.put(column, 0, time_text(time, precision), Style {}) }
    sheet.put(column, 1, if is_numbered { "┴" } else { "─" }, Style { dim: true })
  }
}
