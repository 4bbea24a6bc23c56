test "it waits until it's played, and carries on from where it stopped" {
  start = Clock.monotonic()
  waiting = Playback.new(1m)
  expect waiting.time(start + 5s) == 0s and not waiting.is_playing(start + 5s)

  playing = waiting.playing(start + 5s)
  expect playing.time(start + 7s) == 2s and playing.is_playing(start + 7s)

  stopped = playing.stopped_at(2s)
  expect stopped.time(start + 1h) == 2s
  expect stopped.playing(start + 1h).time(start + 1h + 3s) == 5s
}

test "it stops at the end, and plays again from the top" {
  start = Clock.monotonic()
  playback = Playback.new(1m).playing(start)
  expect playback.time(start + 2m) == 1m and not playback.is_playing(start + 2m)
  expect playback.playing(start + 2m).time(start + 2m + 1s) == 1s
}

test "changes of speed lose no time, however many there are" {
  var now = Clock.monotonic()
  var playback = Playback.new(1m).playing(now)
  for change in 0..20_000 {
    playback = playback.with_speed(if change % 2 == 0 { 25 } else { 30 }, now)
    now += 3us
  }

  expect playback.time(now) == 16.5ms
}
