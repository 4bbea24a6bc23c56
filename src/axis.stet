// The common axis of seconds: which stretch of time each column of the screen covers.

// Named for the time across ten columns, which is how far apart the ruler's numbers are.
pub table Zoom   | per_column: Duration {
  tenth_second   | 10ms
  fifth_second   | 20ms
  half_second    | 50ms
  one_second     | 100ms
  two_seconds    | 200ms
  five_seconds   | 500ms
  ten_seconds    | 1s
  twenty_seconds | 2s
  one_minute     | 6s
  two_minutes    | 12s
  five_minutes   | 30s
  ten_minutes    | 1m
}

pub fn Zoom.closer(self) -> Zoom { Zoom.all.get(Int(self) - 1) else self }

pub fn Zoom.wider(self) -> Zoom { Zoom.all.get(Int(self) + 1) else self }

// Columns always begin at a multiple of `per_column`. Otherwise barlines would move at different
// moments as the score scrolls, and two that coincide could drift a column apart and back.
pub type Axis { pub readonly per_column: Duration, columns_scrolled: Int } where per_column > 0s

// Puts `focus` a quarter of the way across, since players read ahead.
pub fn Axis.around(focus: Duration, zoom: Zoom, columns: Size) -> Axis {
  per_column = zoom.per_column
  Axis { per_column, columns_scrolled: focus.micros().floor_div(per_column.micros()) - columns / 4 }
}

pub fn Axis.column_of(self, time: Duration) -> Int {
  time.micros().floor_div(@per_column.micros()) - @columns_scrolled
}

// When this column begins.
pub fn Axis.time_at(self, column: Int) -> Duration { @per_column * (column + @columns_scrolled) }

test "a time is drawn in the column that covers it" (focus: u32, micros: u32, zoom: Zoom) {
  axis = Axis.around(Int(focus) * 1us, zoom, 80)
  time = Int(micros) * 1us
  expect axis.time_at(axis.column_of(time)) <= time < axis.time_at(axis.column_of(time) + 1)
  expect axis.column_of(Int(focus) * 1us) == 20
}
