// These run the whole viewer on a terminal that takes all output at once, and draws it later.
import colors
import extra/tui
import ./app { App }
import ./helpers { example }
import ./notation
import ./view

shared port Line = Backlog { send, receive, report }

data Report { frames: Int = 0, worst_lag: Duration = 0s, unread_inputs: Int = 0 }

type Backlog {
  time_per_frame: Duration,
  replies_left: Int,
  start: MonotonicTime,
  busy_until: MonotonicTime,
  input: List<(MonotonicTime, Text)>,
  screen: tui.Pane = tui.Pane.new(80, 24, 0),
  seen: Report = Report {},
}

// Space is pressed at once, and q after `length`. Meanwhile the help and the prompt are opened.
fn Backlog.new(time_per_frame: Duration, replies_left: Int, length: Duration) -> Backlog {
  start = Clock.monotonic()
  input: List<(MonotonicTime, Text)> = [
    (start, " "),
    (start + length / 3, "?"),
    (start + length * 2 / 3, "?g"),
    (start + length, "1\rq"),
  ]
  Backlog { time_per_frame, replies_left, start, busy_until: start, input }
}

fn Backlog.send(edit self, now: MonotonicTime, output: Str) {
  @busy_until = max(@busy_until, now)
  if output == status_request {
    if @replies_left > 0 { @input.push((@busy_until, status_reply)) }
    @replies_left -= 1
    return
  }

  @busy_until += @time_per_frame
  _ = @screen.push(output)
  text = @screen.frame(0).text()
  clock = text.cut_text("playing ").1?.words().first() else return
  shown = notation.parse_time(clock) else panic("{clock} isn't a time")
  @seen.frames += 1
  @seen.worst_lag = max(@seen.worst_lag, @busy_until - @start - shown)
}

fn Backlog.receive(edit self, now: MonotonicTime) -> Text? {
  @input.remove(try @input.find_where(((due, _)) => due <= now)).1
}

fn Backlog.report(self) -> Report { Report { ..@seen, unread_inputs: @input.size } }

type BufferedTerminal {}

BufferedTerminal is ScreenIo {
  fn draw(self, text: Str) -> ScreenIo.draw {
    Line.send(Clock.monotonic(), text)
    :done
  }

  fn read(self, _max_bytes: Size) -> ScreenIo.read {
    loop {
      if Line.receive(Clock.monotonic()) is some(text) { return :bytes(copy text.bytes) }
      if tasks.sleep(5ms) is not :woke { return :timed_out }
    }
  }

  fn wait_for_resize(self) -> ScreenIo.wait_for_resize {
    _ = tasks.sleep(1h)
    :resized
  }

  fn size(self) -> (Int, Int) { (80, 24) }
  fn palette(self) -> colors.ColorSupport { :true_color }
  fn is_full_screen(self) -> Bool { true }
  fn hold(self) {}
  fn release(self) {}
  fn write(self, _text: Str) {}
  fn suspend(self) -> ScreenIo.suspend { :unavailable }
}

fn play(length: Duration, time_per_frame: Duration, replies: Int) -> Report {
  run_as_written()  // If a key were lost, nothing would play.
  with Line = Backlog.new(time_per_frame, replies, length) {
    with ScreenIo = BufferedTerminal {} { expect view.run(App.new(example())) is :quit }
    Line.report()
  }
}

test "frames don't pile up on their way to a slow terminal, and no reply is left for the shell" {
  time_per_frame = each(150ms, 400ms)
  report = play(20s, time_per_frame, replies: 1000)

  // One frame is being drawn, and a reply, the timer and a key can each put one behind it.
  expect report.worst_lag <= time_per_frame * 4
  expect report.frames >= 19s / time_per_frame and report.unread_inputs == 0
}

test "a terminal that never replies gets every frame, once that's clear" {
  expect play(patience + 2s, 1ms, replies: 0).frames >= 60
}

test "the score still moves if replies get lost" { expect play(21s, 1ms, replies: 1).frames >= 10 }
