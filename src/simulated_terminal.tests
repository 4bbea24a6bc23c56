// Runs the whole viewer on a terminal that can be slow, stall, and lose or break up its replies.
import colors
import screen_io { ScreenIo }
import tasks
import extra/tui
import ./app { App }
import ./helpers { example }
import ./notation
import ./pacing { status_request }
import ./replies { status_reply }
import ./score { Score }
import ./view

shared port Line = Backlog { send, receive, time_to_input, leave_to_shell, report }

pub data Report {
  frames: Int = 0,
  worst_lag: Duration = 0s,
  unread_inputs: Int = 0,
  last_screen: Text = "",
  screens: List<(Duration, Text)> = [],  // when each had been drawn, and what it showed
  time_to_quit: Duration = 0s,
}

pub fn Report.screen_at(self, time: Duration) -> Text {
  @screens.last_where(((drawn, _)) => drawn <= time)?.1 else ""
}

// The reply to the first request from this time on has these gaps between its four bytes.
pub data Split { from: Duration, gaps: [Duration; 3] }

pub type Output =
  | buffered  // It takes all output at once, and draws it later.
  | blocking  // Each write holds the program up for as long as a frame takes.

// Space is pressed at once, and the viewer is quit after `length`. All times count from the start.
pub data Plan {
  length: Duration,
  time_per_frame: Duration,
  output: Output = :buffered,
  keys: List<(Duration, Text)> = [],
  replies: Int = Int.max_value(),
  lost_replies: List<Int> = [],
  outage: (Duration, Duration) = (0s, 0s),  // Requests that are sent between these get no reply.
  latency: Duration = 0s,                   // how long a reply is on its way
  split: Split? = none,
  stall: (Duration, Duration) = (0s, 0s),  // The terminal draws nothing between these.
  judged_from: Duration = 0s,  // The report leaves out frames that were sent before this.
}

type Backlog {
  plan: Plan,
  start: MonotonicTime,
  busy_until: Duration = 0s,
  last_reply: Duration = 0s,  // when its last byte arrives
  requests: Int = 0,
  input: List<(Duration, Text)>,
  screen: tui.Pane = tui.Pane.new(80, 24, 0),
  seen: Report = Report {},
}

fn Backlog.new(plan: Plan) -> Backlog {
  var input: List<(Duration, Text)> = [(0s, " ")]
  input.extend(plan.keys)
  input.push((plan.length, "q"))
  Backlog { plan, start: Clock.monotonic(), input }
}

fn Backlog.send(edit self, now: MonotonicTime, output: Str) {
  @busy_until = max(@busy_until, now - @start)
  if @plan.stall.0 <= @busy_until < @plan.stall.1 { @busy_until = @plan.stall.1 }
  if output != status_request { @draw(now - @start, output) }
  if output.ends_with(status_request) {
    @requests += 1
    is_lost = @requests > @plan.replies
      or @plan.lost_replies.has(@requests)
      or @plan.outage.0 <= now - @start < @plan.outage.1
    if not is_lost { @reply(asked: now - @start) }
  }
}

fn Backlog.reply(edit self, asked: Duration) {
  @last_reply = max(@last_reply, @busy_until + @plan.latency)
  var sent = 0
  if @plan.split is some(split) and asked >= split.from {
    for index, gap in split.gaps {
      if gap == 0s { continue }
      @input.push((@last_reply, status_reply[sent..index + 1]))
      (sent, @last_reply) = (index + 1, @last_reply + gap)
    }

    @plan.split = none
  }

  @input.push((@last_reply, status_reply[sent..]))
}

fn Backlog.draw(edit self, sent: Duration, output: Str) {
  @busy_until += @plan.time_per_frame
  _ = @screen.push(output)
  if not (@plan.judged_from <= sent < @plan.length) { return }

  @seen.last_screen = @screen.frame(0).text()
  @seen.screens.push((@busy_until, @seen.last_screen))
  clock = @seen.last_screen.cut_text("playing ").1?.words().first() else return
  shown = notation.parse_time(clock) else panic("{clock} isn't a time")
  @seen.frames += 1
  @seen.worst_lag = max(@seen.worst_lag, @busy_until - shown)
}

fn Backlog.receive(edit self, now: MonotonicTime) -> Text? {
  @input.remove(try @input.find_where(((due, _)) => @start + due <= now)).1
}

fn Backlog.time_to_input(self, now: MonotonicTime) -> Duration? {
  @input.map(((due, _)) => @start + due - now).min()
}

// The replies that are still on their way go to the shell.
fn Backlog.leave_to_shell(edit self) {
  @seen.unread_inputs += @input.count(((_, text)) => text == status_reply)
  @input.retain(((_, text)) => text != status_reply)
}

fn Backlog.report(self, now: MonotonicTime) -> Report {
  unread_inputs = @seen.unread_inputs + @input.size
  Report { ..@seen, unread_inputs, time_to_quit: now - @start - @plan.length }
}

type SimulatedTerminal { output: Output, time_per_frame: Duration }

SimulatedTerminal is ScreenIo {
  fn draw(self, text: Str) -> ScreenIo.draw {
    Line.send(Clock.monotonic(), text)
    if @output is :blocking { _ = tasks.sleep(@time_per_frame) }
    :done
  }

  fn read(self, _max_bytes: Size) -> ScreenIo.read {
    loop {
      if Line.receive(Clock.monotonic()) is some(text) { return :bytes(copy text.bytes) }
      wait = Line.time_to_input(Clock.monotonic()) else 1h
      if tasks.sleep(wait) is not :woke { return :timed_out }
    }
  }

  fn wait_for_resize(self) -> ScreenIo.wait_for_resize {
    if tasks.sleep(1h) is :woke { :resized } else { :canceled }
  }

  fn size(self) -> (Int, Int) { (80, 24) }
  fn palette(self) -> colors.ColorSupport { :true_color }
  fn is_full_screen(self) -> Bool { true }
  fn hold(self) {}
  fn release(self) {}
  fn write(self, _text: Str) {}

  fn suspend(self) -> ScreenIo.suspend {
    Line.leave_to_shell()
    :resumed
  }
}

pub fn run_example(plan: Plan) -> Report { run_score(example(), plan) }

pub fn run_score(take score: Score, plan: Plan) -> Report {
  run_as_written()  // If a key were lost, nothing would play.
  terminal = SimulatedTerminal { output: plan.output, time_per_frame: plan.time_per_frame }
  with Line = Backlog.new(plan) {
    with ScreenIo = terminal { expect view.run(App.new(score)) is :quit }
    Line.report(Clock.monotonic())
  }
}
