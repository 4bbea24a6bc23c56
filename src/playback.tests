test "it waits until it's played, and carries on from where it stopped" {
  start = Clock.monotonic()
  waiting = Playback.new(1m)
  expect waiting.time(start + 5s) == 0s and not waiting.is_playing(start + 5s)

  playing = waiting.playing(start + 5s)
  expect playing.time(start + 7s) == 2s and playing.is_playing(start + 7s)

  stopped = playing.stopped_at(2s)
  expect stopped.time(start + 1h) == 2s
  expect stopped.playing(start + 1h).time(start + 1h + 3s) == 5s
}

test "it stops at the end, and plays again from the top" {
  start = Clock.monotonic()
  playback = Playback.new(1m).playing(start)
  expect playback.time(start + 2m) == 1m and not playback.is_playing(start + 2m)
  expect playback.playing(start + 2m).time(start + 2m + 1s) == 1s
}
