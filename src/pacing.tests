// These run the whole viewer on a terminal whose speed and faults each test chooses.
import sim
import ./helpers { pick, score_of }
import ./keys { ctrl_l, ctrl_z, down, escape, right }
import ./ledger { patience }
import ./notation { time_text }
import ./replies { status_reply }
import ./score { Score }
import ./simulated_terminal { Plan, Report, Split, run_example, run_score }

// The help and the prompt are opened along the way.
fn play(length: Duration, time_per_frame: Duration, replies: Int) -> Report {
  keys: List<(Duration, Text)> = [(length / 3, "?"), (length * 2 / 3, "?g"), (length, "1\r")]
  run_example(Plan { length, time_per_frame, keys, replies })
}

test "frames don't pile up on their way to a slow terminal, and no reply is left for the shell" {
  time_per_frame = each(150ms, 400ms)
  report = play(20s, time_per_frame, replies: 1000)

  // One frame is being drawn, and a reply, the timer and a key can each put one behind it.
  expect report.worst_lag <= time_per_frame * 4
  expect report.frames >= 19s / time_per_frame and report.unread_inputs == 0
}

test "a slow terminal gets fewer frames, and each is up to date" {
  time_per_frame = each(700ms, 9s)
  plan = Plan { length: 140s, time_per_frame, output: :blocking, replies: 0 }
  frames = run_example(plan).screens.filter(((_, text)) => text.contains("playing"))
  expect frames.size >= 5
  for (drawn, text) in frames {
    expect text.contains("playing {time_text(drawn - frames[0].0, :milliseconds)}")
  }
}

test "a terminal that never replies gets every frame, once that's clear" {
  expect play(patience + 2s, 1ms, replies: 0).frames >= 60
}

test "the score still moves if replies get lost" { expect play(21s, 1ms, replies: 1).frames >= 10 }

test "the score gets back to full speed after some replies are lost" {
  lost_replies = List.filled_by(each(1..=3), index => 5 + index)
  report = run_example(Plan { length: 16s, time_per_frame: 1ms, lost_replies, judged_from: 15s })
  expect report.frames >= 25
}

fn march() -> Score { score_of("part A\nbars 1-40 4/4\ntempo 1 120") }

// The march is counted in for four seconds from `start`, and each beat is seen within 0.1 s.
fn expect_whole_count(report: Report, start: Duration) {
  for beat in 0..8 {
    for into_beat in [100ms, 490ms] {
      expect report.screen_at(start + 500ms * beat + into_beat).contains(" count {8 - beat} ")
    }
  }

  expect report.screen_at(start + 4.1s).contains("playing")
}

test "every count is whole, and quitting is quick, fifteen seconds after replies are lost" {
  lost_replies = List.filled_by(each(1, 3), index => 16 + index)  // from half a second in
  keys: List<(Duration, Text)> = [(15.5s, "g3\rcc "), (20s, "g3\r "), (24.5s, "g3\r ")]
  plan = Plan { length: 29s, time_per_frame: 1ms, keys, lost_replies }
  report = run_score(march(), plan)
  for (start, _) in keys { expect_whole_count(report, start) }
  expect report.time_to_quit < 1s
}

test "replies that went to the shell during a stall aren't waited for" {
  keys: List<(Duration, Text)> = [(2s, ".{ctrl_z}"), (15s, "g3\rcc ")]
  plan = Plan { length: 20s, time_per_frame: 1ms, keys, stall: (1s, 14s) }
  report = run_score(march(), plan)
  expect_whole_count(report, 15s)
  expect report.time_to_quit < 1s
}

test "quitting is quick fifteen seconds after the very first replies are lost" {
  keys: List<(Duration, Text)> = [(0s, " "), (3.6s, "]"), (3.7s, "]")]
  report = run_example(Plan { length: 15s, time_per_frame: 1ms, keys, outage: (0s, 2.5s) })
  expect report.time_to_quit < 100ms
}

test "a lost reply stops the screen once, for two seconds" {
  report = run_example(Plan { length: 15s, time_per_frame: 1ms, lost_replies: [16] })
  drawn = report.screens.map(((time, _)) => time)
  gaps = List.filled_by(drawn.size - 1, index => drawn[index + 1] - drawn[index])
  expect gaps.filter(gap => gap > 100ms) is [pause] and pause < 2.1s
}

test "a distant terminal always owes a reply, and none of them is taken as lost" {
  report = run_example(Plan { length: 20s, time_per_frame: 1ms, latency: 200ms })
  expect 180 <= report.frames <= 200 and report.unread_inputs == 0
}

test "a reply counts once, wherever it's split between two reads" {
  now = Clock.monotonic()
  input = "{escape}{status_reply}n"
  cut = each(0..input.size)
  pacer = Pacer { ledger: Ledger.new(now), redraw: tasks.Notify.new() }
  with Pace = take pacer, Input = Sieve.new(now) {
    for _ in 0..2 { Pace.count_request(now) }
    keys = hear(input.bytes[..cut], now) + hear(input.bytes[cut..], now)
    expect Pace.read_ledger().owed == 1 and keys == "{escape}n".bytes
  }
}

test "a reply in two pieces doesn't stop the playback, though the n key still does" {
  var gaps = [0s; 3]
  gaps[each(0..3)] = each(60ms, 1s)
  split = Split { from: 1s, gaps }
  report = run_example(Plan { length: 4s, time_per_frame: 1ms, keys: [(3.5s, "n")], split })
  expect report.screen_at(3s).contains("14 restart points within 50ms  playing 0:02.9")
  expect report.last_screen.contains("stopped 0:04.000")
}

test "Esc closes the prompt and the help at once, even if the terminal never replies" {
  (key, title) = each(("g", "Go to"), ("?", "Keys and symbols"))
  keys: List<(Duration, Text)> = [(2.5s, "{each("", " ")}{key}"), (3s, escape)]
  report = run_example(Plan { length: 3.2s, time_per_frame: 1ms, keys, replies: each(0, 1000) })
  expect report.screen_at(3s).contains(title) and not report.screen_at(3.1s).contains(title)
}

test "while a reply is owed, Esc acts once it's too late for the rest of one" {
  keys: List<(Duration, Text)> = [(0s, " "), (1s, "g"), (1.1s, escape)]
  report = run_example(Plan { length: 3s, time_per_frame: 1ms, keys, outage: (1s, 1.1s) })
  expect report.screen_at(2.3s).contains("Go to") and not report.screen_at(2.5s).contains("Go to")
}

test "an Esc that was held back doesn't swallow the next key" {
  next = each("[", "]", "n", "O", escape, right)
  keys: List<(Duration, Text)> = [(0s, "."), (1s, "?"), (1.1s, escape), (1.3s, next)]
  prompt = Plan { length: 4s, time_per_frame: 1ms, keys }
  expect run_example(Plan { ..prompt, stall: (1s, 3s) }).last_screen
    == run_example(prompt).last_screen
}

test "a reply that's no longer expected can be in two pieces too" {
  var gaps = [0s; 3]
  gaps[each(0..3)] = 1s
  split = Split { from: 0s, gaps }
  report = run_example(Plan { length: 5s, time_per_frame: 1ms, stall: (0s, 3s), split })
  expect report.last_screen.contains("within 50ms  playing 0:04.9")
}

test "an arrow or a paste can be in two pieces while a reply is owed" {
  (first, second, shown) = each(
    ("\x1b", "[C", "stopped 0:05.000"),
    ("\x1b[", "C", "stopped 0:05.000"),
    ("g\x1b[200~3\x1b", "[201~\r", "stopped 0:08.000"),
  )

  keys: List<(Duration, Text)> = [(0s, "."), (1.1s, first), (1.3s, second)]
  report = run_example(Plan { length: 3s, time_per_frame: 1ms, keys, stall: (0s, 1.5s) })
  expect report.last_screen.contains("within 50ms  {shown}")
}

test "no key is lost while frames are skipped" {
  keys = List.filled_by(40, repeat => (1s + 33ms * repeat, Text(".")))
  report = run_example(Plan { length: 4s, time_per_frame: 150ms, keys })
  expect report.last_screen.contains(" 41 now ")
}

test "what changed in a frame that was skipped still reaches the screen" {
  keys = List.filled_by(6, press => (1s + 10ms * press, Text(if press < 5 { "." } else { "]" })))
  report = run_example(Plan { length: 3s, time_per_frame: 400ms, keys })
  expect report.last_screen.contains("within 75ms  stopped 0:19.777")
}

test "a key that's held down doesn't leave the score behind" {
  keys = List.filled_by(90, repeat => (1s + 33ms * repeat, Text(right)))
  report = run_example(Plan { length: 8s, time_per_frame: 150ms, keys })
  expect report.worst_lag <= 150ms * 4 and report.frames >= 7s / 150ms
}

test "frames don't pile up on a terminal that takes seconds over each" {
  time_per_frame = each(1.5s, 3s, 5s)
  report = run_example(Plan { length: 1m, time_per_frame })
  expect report.worst_lag <= time_per_frame * 4 and report.frames >= 50s / time_per_frame
}

test "the score catches up after the terminal has stalled" {
  report =
    run_example(Plan { length: 40s, time_per_frame: 150ms, stall: (2s, 22s), judged_from: 22.15s })

  expect report.worst_lag <= 150ms * 4 and report.frames >= 15s / 150ms
}

test "no reply is left for the shell after a stall" {
  report = run_example(Plan { length: 12s, time_per_frame: 150ms, stall: (2s, 12s) })
  expect report.unread_inputs == 0
}

test "no reply is left for the shell at Ctrl-Z, and the score moves on as soon as it's resumed" {
  report = run_example(Plan { length: 5s, time_per_frame: 150ms, keys: [(2s, ctrl_z)] })
  expect report.unread_inputs == 0 and report.frames >= 4s / 150ms
}

// None of these moves the playhead, or leaves the help or the prompt open.
const harmless_keys: List<Text> = [right, down, "f", "+", "-", "]", "??", ctrl_l, ctrl_z]

type FrameMs = Int where 100 <= it <= 5000
type Presses = Int where 1 <= it <= 12
data Burst { key: u8, presses: Presses, ms_apart: u8 }

// After Ctrl-Z the user waits for the shell, since what they typed meanwhile would be meant for
// that.
fn timed_keys(bursts: [Burst], time_to_suspend: Duration) -> List<(Duration, Text)> {
  var keys = List<(Duration, Text)>(), time = 0s
  for burst in bursts {
    for _ in 0..burst.presses {
      time += 1ms * burst.ms_apart
      key = pick(harmless_keys, burst.key)
      keys.push((time, key))
      if key == ctrl_z { time += time_to_suspend }
    }
  }

  keys
}

test "whatever the keys and the terminal's speed, the score keeps up, and ends on the right screen" (
  ms_per_frame: FrameMs,
  bursts: [Burst; 3],
) {
  time_per_frame = 1ms * ms_per_frame
  var keys = timed_keys(bursts, time_to_suspend: time_per_frame * 4)
  stop = keys[keys.size - 1].0 + time_per_frame * 8
  keys.push((stop, "g9\r"))
  report = run_example(Plan { length: stop + time_per_frame * 4, time_per_frame, keys })
  expect report.worst_lag <= time_per_frame * 4
  expect report.frames >= 4 and report.unread_inputs == 0

  all_at_once = keys.filter(((_, key)) => key != ctrl_z).map(((_, key)) => (0s, key))
  fast = run_example(Plan { length: 1s, time_per_frame: 0s, keys: all_at_once })
  expect report.last_screen == fast.last_screen
}

// It may take in the very first request, and come while it plays or stands, or after a stall.
data Outage { start: u8, length: u8, is_playing: Bool, follows_stall: Bool, latency: u8 }

type Sequel = quitting | playing | counting

test "fifteen seconds after any loss of replies, all is as though there had been none" (
  outage: Outage,
  tenths_to_keys: [u8; 2],
  sequel: Sequel,
) {
  sim.set_max_delay(0ms)  // The outage and quitting are timed to the millisecond.
  start = if outage.follows_stall { 9s } else { pick([0s, 1s], outage.start) }
  end = start + pick([1ms, 40ms, 2.5s, 11s], outage.length)
  healed = end + 15s

  // The playhead moves as the outage begins, so that there's a frame whose reply can be lost.
  var keys: List<(Duration, Text)> = [(0s, " "), (600ms, "."), (start, ".")]
  if outage.is_playing { keys.push((max(start, 600ms), " ")) }
  for tenths in tenths_to_keys { keys.push((end + 100ms * (tenths % 140), "]")) }
  if sequel is :playing { keys.push((healed, "g3\r ")) }
  if sequel is :counting { keys.push((healed, "g3\rc ")) }

  sound = Plan {
    length: if sequel is :quitting { healed } else { healed + 1s },
    time_per_frame: 1ms,
    keys,
    latency: pick([0s, 30ms, 100ms], outage.latency),
    stall: (500ms, if outage.follows_stall { 8s } else { 500ms }),
    judged_from: healed,
  }

  report = run_score(march(), Plan { ..sound, outage: (start, end) })
  expect report.time_to_quit <= sound.latency + 10ms and report.unread_inputs == 0

  // The two runs may be at different points between frames, at each end of the second.
  expect (report.screens.size - run_score(march(), sound).screens.size).abs() <= 2
}

// They leave it playing, counting, stopped, in the help, or in the prompt with something typed.
const openings: List<Text> = ["f", "c. ", ".", "?", "g1"]

// What these do depends on whether the help or the prompt is still open.
const closings: List<Text> = ["2\r", "?a", "{escape}a"]

test "however a reply is broken up, only the keys have any effect" (
  gaps: [u8; 3],
  opening: u8,
  closing: u8,
  latency: u8,
) {
  sim.set_max_delay(0ms)  // Both runs have to stop on the same millisecond.
  whole = Plan {
    length: 6s,
    time_per_frame: 1ms,
    keys: [(200ms, pick(openings, opening)), (4s, pick(closings, closing)), (4.5s, "{escape}a")],
    latency: pick([0s, 30ms, 100ms], latency),
    judged_from: 4s,
  }

  var split = Split { from: 200ms, gaps: [0s; 3] }
  for index, gap in gaps { split.gaps[index] = pick([0s, 1ms, 60ms, 1s], gap) }
  report = run_example(Plan { ..whole, split })
  expect report.last_screen == run_example(whole).last_screen and report.unread_inputs == 0
  expect report.last_screen.contains("stopped")
}
