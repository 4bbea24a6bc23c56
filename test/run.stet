// Types into the built program, PROGRAM, on a terminal of its own, and checks what it draws.
import exec
import io
import settings
import tasks
import extra/tui

const duo = """
  part Oboe
  bars 1-400 4/4
  tempo 1 60
  part Harp
  bars 1-600 3/4
  tempo 1 60
  """

// Twelve million beats, and a month of music.
const marathon = """
  part Oboe
  bars 1-1000000 4/4
  tempo 1 60
  accel 1-999999 to 120
  part Harp
  bars 1-1000000 4/4
  tempo 1 120
  rit 1-999999 to 60
  part Tape
  bars 1-1000000 4/4
  tempo 1 90
  """

// `screen` is a terminal emulator, on which the program's output is played.
type Viewer { child: exec.Child, screen: tui.Pane }

// Starts the program on two files.
fn Viewer.start(score: Str, second_file: Str) -> Viewer {
  program = settings.program("PROGRAM") else panic("PROGRAM isn't set")
  options = exec.Start {
    input: :terminal,
    output: :terminal,
    error: :terminal,
    rows: 24,
    columns: 100,
    input_permit: exec.any_input(),
  }

  io.save("piece.score", score)
  io.save("second.score", second_file)
  :started(child) =
    exec.start("{program} piece.score second.score", options) else panic("it didn't start")
  Viewer { child, screen: tui.Pane.new(100, 24, 0) }
}

fn Viewer.open(score: Str) -> Viewer {
  var viewer = Viewer.start(score, second_file: "")
  viewer.press("", until: "q quit")
  viewer
}

// The screen with single spaces between its words.
fn Viewer.text(self) -> Text { @screen.frame(0).text().words().list().join(" ") }

fn Viewer.press(edit self, keys: Str, until: Str) {
  terminal = Exec.stream(@child, :input) else panic("it has no terminal")
  terminal.add(keys.bytes)
  while not @text().contains(until) {
    output = tasks.limit_waits(60s, () => terminal.next()) catch _ { none }
    replies = @screen.push(output else panic("it didn't show {until}, but {@text()}"))
    terminal.add(replies.bytes)
  }
}

fn Viewer.quit(edit self) {
  terminal = Exec.stream(@child, :input) else panic("it has no terminal")
  terminal.add("q".bytes)
  @wait_for_exit(0)
}

fn Viewer.wait_for_exit(edit self, expected: Int) {
  terminal = Exec.stream(@child, :input) else panic("it has no terminal")

  // Read to the end, since it can't end while the terminal's buffer is full.
  while tasks.limit_waits(60s, () => terminal.next()) is not none {}
  if not (exec.wait_for_end(@child) is :exited(code) and code == expected) {
    panic("it didn't exit with {expected}")
  }
}

fn rehearse() {
  var viewer = Viewer.open(duo)
  viewer.press("g3\r", until: "Harp 3 3 of 3 ♩=60 4 in 1.000s")
  viewer.press("n", until: "stopped 0:12.000")
  viewer.quit()
}

// The program draws nothing at all while it's frozen, and still has to count that time.
fn freeze_while_playing() {
  var viewer = Viewer.open(duo)
  asked_to_play = Clock.monotonic()
  viewer.press(" ", until: "playing")
  seen_playing = Clock.monotonic()

  if Exec.signal(viewer.child, :stop, false) is not :done { panic("it didn't freeze") }
  _ = tasks.sleep(1.5s)
  if Exec.signal(viewer.child, :cont, false) is not :done { panic("it didn't thaw") }

  at_least = (Clock.monotonic() - seen_playing).round_down(1ms)
  viewer.press(" g", until: "Go to")
  at_most = Clock.monotonic() - asked_to_play

  text = viewer.text()
  seconds =
    text.cut_text("stopped 0:").1?.words().first()?.to_float() else panic("no time in {text}")
  if not (at_least.float_seconds() <= seconds <= at_most.float_seconds()) {
    panic("it played {seconds}s, and not between {at_least} and {at_most}")
  }

  viewer.press("1\r", until: "stopped 0:00.000")
  viewer.quit()
}

// The loop is the oboe's 2.1, and the harp has a beat there too.
fn rehearse_a_passage() {
  var viewer = Viewer.open(duo)
  viewer.press("g2\rag2.2\rbc>>>>>>>>>>", until: "speed 150% count 2s loop 0:04.000-0:05.000")
  viewer.press(" ", until: "Harp 2.2 count 1 ♩=90")
  viewer.press("", until: "playing 0:04.")
  viewer.press("", until: "counting 0:04.000")
  viewer.quit()
}

// The accel and the rit both average 90, so after a month they meet the tape exactly.
fn reach_the_end_of_a_marathon() {
  var viewer = Viewer.open(marathon)
  viewer.press("g1000000\r", until: "stopped 44444:24.000")
  viewer.press("", until: "Harp 1000000 1 of 4 ♩=60 1000000 now")
  viewer.press("", until: "◆ exact")

  // This beat of the oboe's isn't on a whole millisecond.
  viewer.press("g999000\r", until: "999000 now")
  time = viewer.text().cut_text("stopped ").1?.words().first() else panic("it shows no time")
  viewer.press("g1\r", until: "stopped 0:00.000")
  viewer.press("g{time}\r", until: "Oboe 999000 1 of 4 ♩")
  viewer.quit()
}

// The same music twice, but the harp's part gives the meter and the tempo again at every bar.
fn stay_together_through_many_marks() {
  var score = "part Oboe\nbars 1-700001 4/3\ntempo 1 70\npart Harp\n"
  for number in 1..=700_001 { score.add("bars {number} 4/3\ntempo {number} 70\n") }

  var viewer = Viewer.open(score)
  viewer.press("g700001\r", until: "stopped 53333:20.000")
  viewer.press("", until: "Harp 700001 1 of 4 ♩=70 700001 now")
  viewer.press("[[[[[", until: "700,001 restart points within 0s")
  viewer.press("<<<<<<<<<<", until: "Harp 700001 1 of 4 ♩=35 700001 now")
  viewer.quit()
}

// Every line skips a number, and has a lower one than all the lines above it.
fn play_many_pages_backwards() {
  var score = "part Harp\n"
  for page in reverse 0..700_000 { score.add("bars {2 * page} 4/4\ntempo {2 * page} 60\n") }

  var viewer = Viewer.open(score)
  viewer.press("g2.4\r", until: "Harp 2 4 of 4 ♩=60 0 in 1.000s")
  viewer.press(".", until: "stopped 46666:36.000")
  viewer.quit()
}

// The lanes are folded and zoomed right out, and every cue but the first is outside the loop.
fn loop_among_many_cues() {
  var score = "{marathon}\npart Lights\n"
  for minute in 0..700_000 { score.add("cue {minute}:01 c{minute}\n") }

  var viewer = Viewer.open(score)
  viewer.press("g1:00\rbg0:10\r-------", until: "Lights in 51.0s: c1")
  viewer.press("ccc ", until: "s: c0")
  viewer.quit()
}

fn load_the_most_beats_and_no_more() {
  largest = "part A\nbars 1-5000000 4/4\ntempo 1 60"
  var viewer = Viewer.open(largest)
  viewer.press("g4999999.4\r", until: "A 4999999 4 of 4 ♩=60 5000000 in 1.000s")
  viewer.press("a<ccc ", until: "A 4999999.4 count")
  viewer.quit()

  var refused = Viewer.start(largest, second_file: "part B\nbars 1 1/4 rest\ntempo 1 60")
  refused.press("", until: "second.score:2: this takes the score past its limit of 20,000,000")
  refused.wait_for_exit(1)
}

fn main() {
  rehearse()
  freeze_while_playing()
  rehearse_a_passage()
  reach_the_end_of_a_marathon()
  stay_together_through_many_marks()
  play_many_pages_backwards()
  loop_among_many_cues()
  load_the_most_beats_and_no_more()
}
