// The terminal has answered the first request at once, and been sent three frames.
fn owing_three(start: MonotonicTime) -> Ledger {
  var ledger = Ledger.new(start)
  ledger.count_request(start)
  ledger.count_reply(start)
  for _ in 0..3 { ledger.count_request(start) }
  ledger
}

test "replies are lost after an answer and then twice the longest silence, from 2 s to 7 s" {
  (silence, allowed) = each((10ms, 2s), (1.5s, 3s), (5s, 7s))
  start = Clock.monotonic()
  var ledger = owing_three(start)
  ledger.count_reply(start + silence)
  expect not ledger.has_lost_replies(start + silence + allowed - 1us)
  expect ledger.has_lost_replies(start + silence + allowed)
}

test "a terminal that has been silent since the last request is asked again, and loses nothing" {
  start = Clock.monotonic()
  ledger = owing_three(start)
  expect ledger.next_request() == start + 2.1s and not ledger.has_lost_replies(start + 1h)
}

test "silence after the very first reply means a loss only if that reply was late" {
  (delay, is_lost) = each((1s, false), (3s, true))
  start = Clock.monotonic()
  var ledger = Ledger.new(start)
  ledger.count_request(start)
  ledger.count_request(start + delay)
  ledger.count_reply(start + delay)
  expect ledger.has_lost_replies(start + 1h) == is_lost
}

test "a terminal that has never replied isn't asked again, and is given up on after 7 s" {
  start = Clock.monotonic()
  var ledger = Ledger.new(start)
  ledger.count_request(start)
  expect ledger.next_request() is none
  expect not ledger.has_lost_replies(start + 7s - 1us) and ledger.has_lost_replies(start + 7s)
}
