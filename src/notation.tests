expect parse_meter("7/8") == Meter { beats: 7, unit: 8 }
expect parse_meter("4/6") == Meter { beats: 4, unit: 6 }

test "a meter needs two numbers above zero" {
  expect parse_meter(each("", "4", "4/", "0/4", "4/0", "-3/4", "3/4/4", "3.5/4")) is none
}

expect parse_passage("5")
  == Passage { first: BarOrBeat { number: 5 }, last: BarOrBeat { number: 5 } }

expect parse_passage("5.3-12")
  == Passage { first: BarOrBeat { number: 5, beat: 3 }, last: BarOrBeat { number: 12 } }

test "bars count from 0, and beats from 1" {
  expect parse_bar_or_beat("0.1") == BarOrBeat { number: 0, beat: 1 }
  expect parse_passage(each("0.0", "1.0", "1.", "1-", "-1", "1-2-3", "99999999999999999999"))
    is none
}

expect parse_tempo("72.5") == Tempo { per_minute: 72.5 }
expect parse_tempo("3/8=60") == Tempo { note: NoteValue { count: 3, unit: 8 }, per_minute: 60.0 }

test "a tempo is a plain number above zero" {
  expect parse_tempo(each("", ".", "0", "-60", "inf", "nan", "1e3", "=60", "3/8=", "4=60")) is none
  expect parse_tempo("9".repeat(400)) is none
}

expect tempo_text(quarter_note, 60.0) == "♩=60"
expect tempo_text(NoteValue { count: 3, unit: 8 }, 84.27) == "♩.=84.3"
expect tempo_text(NoteValue { count: 1, unit: 2 }, 100.0) == "1/2=100"

expect parse_time("1:30") == 90s
expect parse_time("0:04.35") == 4350ms
expect parse_time("120:00.000001") == 2h + 1us

test "a time has minutes and seconds" {
  expect parse_time(each("90", ":30", "1:", "1:60", "-1:00", "1:-5", "1:00:00")) is none
  expect parse_time("999999999999:00") is none
}

expect time_text(59.9999s, :seconds) == "0:59"
expect time_text(59.9999s, :tenths) == "0:59.9"
expect time_text(1h + 5.007s, :milliseconds) == "60:05.007"

test "a time that's shown can be typed back in" (ms: u32) {
  time = Duration.from_ms(ms)
  expect parse_time(time_text(time, :milliseconds)) == time
}

test "the prompt reads any time that's shown as exactly its millisecond" (any_time: Duration) {
  time = any_time.abs()
  expect parse_typed_time(time_text(time, :milliseconds))
    == TypedTime { time: time.round_down(1ms), is_whole_ms: true }
}

test parse_typed_time {
  "1:30"            => TypedTime { time: 90s, is_whole_ms: true }
  "0:03.42800"      => TypedTime { time: 3428ms, is_whole_ms: true }
  "0:03.4283"       => TypedTime { time: 3428300us, is_whole_ms: false }
  "0:03.4279999"    => TypedTime { time: 3428ms, is_whole_ms: false }
  "1:60"            => none
  "99999999999:00"  => none
  "999999999999:00" => none
}
