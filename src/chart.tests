import ./axis { Zoom }

fn ruler_numbers(axis: Axis, columns: Size) -> Text {
  var sheet = Frame.new((columns, 2))
  draw_ruler(edit sheet, axis)
  sheet.text().lines()[time_row]
}

test "the ruler leaves out a time that the edge would cut short" {
  // The next is 0:03.5, and has room for its first four characters.
  expect ruler_numbers(Axis.around(2.8s, :half_second, 24), 24) == "0:02.5    0:03.0"
}
