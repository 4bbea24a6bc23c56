import ./axis { Zoom }

fn ruler_numbers(axis: Axis, columns: Size) -> Text {
  var sheet = Frame.new((columns, 2))
  draw_ruler(edit sheet, axis)
  sheet.text().lines()[time_row]
}

test "the ruler leaves out a time that the edge would cut short" {
  // The next is 0:03.5, and has room for its first four characters.
  expect ruler_numbers(Axis.around(2.8s, :half_second, 24), 24) == "0:02.5    0:03.0"
}

type Columns = Int where 40 <= it <= 100

test "every number on the ruler is the time of its column" (
  focus_ms: u32,
  zoom: Zoom,
  columns: Columns,
) {
  axis = Axis.around(Duration.from_ms(focus_ms), zoom, columns)
  row = ruler_numbers(axis, columns)
  expect not row.is_blank()

  var column = 0
  for word in row.split(' ') {
    if not word.is_empty() { expect notation.parse_time(word) == axis.time_at(column) }
    column += word.size + 1
  }
}
