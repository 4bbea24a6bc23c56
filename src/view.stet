// What the screen shows, and what each key does.
import extra/term_ui as ui
import extra/tui { Style }
import ./app { App, Prompt }
import ./chart
import ./go_to
import ./help
import ./notation { time_text }
import ./pacing
import ./roll_call
import ./widths { Sizer }

// How many columns an arrow and a page key pan by.
const short_pan = 5
const long_pan = 50

type State { app: App, sizer: Sizer }

// Runs the viewer on the screen until it's quit or interrupted.
pub fn run(take app: App) -> ui.Ending {
  options = ui.Options { uses_mouse: false, uses_alt: false }
  var state = State { sizer: Sizer(app.score.parts), app }
  pacing.run(edit state, options, (edit draft, edit provider, now) => with ui.View = edit provider {
    show(edit draft.app, edit draft.sizer, now)
    draft.app.playback.is_playing(now)
  })
}

// This runs several times for each key or timer, so it changes the app only inside a handler.
pub fn show(edit app: App, edit sizer: Sizer, now: MonotonicTime) {
  show_heading(app, now)
  ui.with_size((columns, rows) => {
    ui.canvas((edit frame) => chart.draw(edit frame, app, now))
    roll_call.show(app, sizer.widths, now, columns, max_rows: rows / 2)
  })

  if ui.is_pressed(:up) { app.select(:back) }
  if ui.is_pressed(:down) { app.select(:forward) }
  match app.mode {
    :score => {
      show_hint(app)
      handle_keys(edit app, now)
    }
    :go_to(prompt) => go_to.show(edit app, prompt)
    :help => if help.show() { app.mode = :score }
  }

  sizer.fit(app.score.parts, app.playback, now)
}

fn show_hint(app: App) {
  if app.looking_at is not none {
    ui.label("The view has left the playhead. Press f to follow it again.", style: Style {
      bold: true,
    })
  } else {
    ui.label(
      "space play  ←→ pan  +- zoom  ↑↓ player  g go to  n p restart  ? help  q quit",
      style: Style { dim: true },
    )
  }
}

fn show_heading(app: App, now: MonotonicTime) {
  (state, color): (Str, tui.Color) = if app.playback.pass_at(now).is_waiting() {
    ("counting", :yellow)
  } else if app.playback.is_playing(now) {
    ("playing", :green)
  } else {
    ("stopped", :usual)
  }

  time = time_text(app.playback.time(now), :milliseconds)
  points = app.restart_points.size.with_noun("restart point", "restart points")
  ui.row(gap: 1, () => {
    ui.column(width: :fill, () => ui.label(app.score.title, style: Style { bold: true }))
    ui.label("{points} within {app.tolerance} ", style: chart.restart_style)
    ui.label("{state} {time}", style: Style { color, bold: true })
    ui.label("of {time_text(app.playback.end, :tenths)}", style: Style { dim: true })
  })
}

fn handle_keys(edit app: App, now: MonotonicTime) {
  if ui.is_pressed(:char(' ')) { app.play_or_stop(now) }
  if ui.is_pressed(:left) { app.pan(-short_pan, now) }
  if ui.is_pressed(:right) { app.pan(short_pan, now) }
  if ui.is_pressed(:page_up) { app.pan(-long_pan, now) }
  if ui.is_pressed(:page_down) { app.pan(long_pan, now) }
  if ui.is_pressed(:char('f')) { app.follow() }
  if ui.is_pressed(:char('+')) or ui.is_pressed(:char('=')) { app.zoom = app.zoom.closer() }
  if ui.is_pressed(:char('-')) { app.zoom = app.zoom.wider() }
  if ui.is_pressed(:char('g')) { app.mode = :go_to(Prompt {}) }
  if ui.is_pressed(:char(',')) { app.step_bar(:back, now) }
  if ui.is_pressed(:char('.')) { app.step_bar(:forward, now) }
  if ui.is_pressed(:char('p')) { app.step_restart(:back, now) }
  if ui.is_pressed(:char('n')) { app.step_restart(:forward, now) }
  if ui.is_pressed(:char('[')) { app.step_tolerance(:back) }
  if ui.is_pressed(:char(']')) { app.step_tolerance(:forward) }
  if ui.is_pressed(:char('<')) { app.step_speed(:back, now) }
  if ui.is_pressed(:char('>')) { app.step_speed(:forward, now) }
  if ui.is_pressed(:char('c')) { app.step_count_in(now) }
  if ui.is_pressed(:char('a')) { app.mark_loop(:start, now) }
  if ui.is_pressed(:char('b')) { app.mark_loop(:end, now) }
  if ui.is_pressed(:char('x')) { app.clear_loop(now) }
  if ui.is_pressed(:home) { app.stop_at(0s) }
  if ui.is_pressed(:end) { app.stop_at(app.playback.end) }
  if ui.is_pressed(:char('?')) { app.mode = :help }
  if ui.is_pressed(:char('q')) { ui.quit() }
}
