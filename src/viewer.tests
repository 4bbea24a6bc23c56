// Presses keys on the view and reads its screen, for the tests of each part of it.
import extra/term_ui as ui
import extra/tui
import ./app { App }
import ./score { Score }
import ./view
import ./widths { Sizer }

// The view with no terminal, and with a clock that only moves when a test says so.
pub type Viewer { pub app: App, sizer: Sizer, pub session: ui.Session, pub now: MonotonicTime }

pub fn Viewer.new(take score: Score, columns: Size = 80, rows: Size = 24) -> Viewer {
  Viewer {
    sizer: Sizer(score.parts),
    app: App.new(score),
    session: ui.Session.new((columns, rows)),
    now: Clock.monotonic(),
  }
}

pub fn Viewer.render(edit self) -> tui.Frame {
  @session.render((edit provider) => with ui.View = edit provider {
    view.show(edit @app, edit @sizer, @now)
  })
}

// Each of these returns the text on the screen afterwards.
pub fn Viewer.press(edit self, keys: Str) -> Text {
  @session.send_keys(keys)
  @render().text()
}

pub fn Viewer.wait(edit self, time: Duration) -> Text {
  @now += time
  @session.advance(time)
  @press("")
}

// The screen with single spaces between its words.
pub fn squeezed(screen: Str) -> Text { screen.words().list().join(" ") }

// The time in the heading.
pub fn stopped_time(screen: Str) -> Text {
  screen.cut_text("stopped ").1?.words().first() else panic("it hasn't stopped")
}

// A player's row of the table, with single spaces between its words.
pub fn row_of(screen: Str, name: Str) -> Text {
  row = screen.lines().last_where(line => line.starts_with("{name} "))
    else panic("no row for {name}")
  squeezed(row)
}

pub data Table { line_above: Text, headings: Text, rows: List<Text> }

// The table runs from its headings to the line above the hint.
pub fn table_on(screen: Str) -> Table {
  lines = screen.lines().map(line => "{line.trim_end()}")
  top = lines.find_last_where(line => squeezed(line).starts_with("bar beat"))
    else panic("there's no table")
  Table { line_above: lines[top - 1], headings: lines[top], rows: lines[top + 1..lines.size - 1] }
}

// The downbeat and the cue of each row.
pub fn Table.waits(self) -> List<Text> {
  edge = @headings.cut_text("downbeat").0.size
  @rows.map(row => squeezed(row.pad_end(edge).char_list()[edge..].map(it => "{it}").join("")))
}

// What's written on the line above the table.
pub fn settings_on(screen: Str) -> Text { table_on(screen).line_above.replace("─", "").trim() }

// The name, the bar and the beat of each row that has a count.
pub fn Viewer.counted(edit self) -> Text {
  rows = table_on(@press("")).rows.filter(row => row.contains(" count "))
  rows.map(row => row.words().list()[..4].join(" ")).join(", ")
}

// The counts that are in reverse video.
pub fn Viewer.lit(edit self) -> Text {
  rows = ui.highlighted_text(@render())
  rows.lines().filter_map(row => row.cut_text("count ").1.map(it => squeezed(it))).join(", ")
}
