import sockets { FakeSignals }
import system { FakeDisk, FakeEnv, FakeLog, FakeStdin, FakeStdout }
import unix { FakeTerminal }
import extra/tui
import ./helpers { nine_bars, printed_parts }
import ./keys { ctrl_c }
import ./viewer { squeezed }

// These tests run the real main on a fake terminal. Time is simulated, so waiting takes no time.

fn disk_with_parts() -> FakeDisk {
  var disk = FakeDisk.new()
  disk.files["oboe"] = copy "title Duo\npart Oboe\nbars 1-40 4/4\ntempo 1 60".bytes
  disk.files["harp"] = copy "part Harp\nstarts 0:00.08\nbars 1-60 3/4\ntempo 1 60".bytes
  disk
}

with Env = FakeEnv { vars: Map(), arguments: ["oboe", "harp"] },
  Fs, Disk = disk_with_parts(),
  Log = FakeLog.new(),
  Signals = FakeSignals.new(),
  Stdin = FakeStdin { input: [], stays_open: true },
  Stdout, Console = FakeStdout.new(),
  Terminal = FakeTerminal.new()

test "q quits, and the terminal is put back" {
  // If the q were lost, the program would rightly keep running.
  run_as_written()
  Stdin.after(1s, " ")
  Stdin.after(2s, "q")
  expect main() == 0 and Terminal.mode is :normal
  expect Stdout.out.contains("Duo") and Stdout.out.contains("of 3:00.0")
}

test "Ctrl-C isn't a success" {
  run_as_written()
  Stdin.after(1s, ctrl_c)
  expect main() == 130
}

test "the terminal is put back after SIGTERM" {
  run_as_written()  // If the signal were lost, the program would rightly keep running.
  Signals.after(1s, :term)
  _ = main()
  expect Terminal.mode is :normal and Signals.exit_signal == :term
}

test "it says so if there's no terminal" {
  Terminal.attached = false
  expect main() == 1 and Log.lines.any(line => line.contains("can't use the terminal"))
}

test "a mistake is reported with its file and line, and the screen is left alone" {
  Fs.files["harp"] = copy "part Harp\nbars 9-2 3/4".bytes
  expect main() == 1 and Stdout.out.is_empty()
  expect Log.lines == ["tempos: harp:2: this ends before it begins"]
}

test "a cue in a cut is a mistake, and so is a pickup with no tempo" {
  (line, wrong, number) = each(("cue 18", "cue 9", 7), ("tempo 0", "tempo 1", 5))
  Fs.files["harp"] = printed_parts.replace(line, wrong).into_bytes()
  expect main() == 1 and Log.lines is [message] and message.starts_with("tempos: harp:{number}: ")
}

test "a score with too many beats is a mistake like any other" {
  bars = each("1-4000000000 4/4", "1 1000000000000/4")
  Fs.files["harp"] = copy "part A\nbars {bars}\ntempo 1 60".bytes
  Env.arguments = ["harp"]
  expect main() == 1 and Stdout.out.is_empty()
  expect Log.lines == ["tempos: harp:2: this takes the score past its limit of 20,000,000 beats"]
}

test "a cue at a number that no bar can have is a mistake" {
  Fs.files["harp"] = "{nine_bars}cue 9223372036854775808 go".into_bytes()
  expect main() == 1
  expect Log.lines
    == ["tempos: harp:4: expected something like `cue 9.3 mute on` or `cue 1:30 lights`"]
}

test "a missing file is reported" {
  Env.arguments = ["oboe", "tuba"]
  expect main() == 1 and Log.lines == ["tempos: tuba: no such file or folder"]
}

test "there has to be a file, with a part in it" {
  Fs.files["empty"] = []
  Env.arguments = ["empty"]
  expect main() == 1 and Log.lines == ["tempos: the score has no `part` line"]
  Env.arguments = []
  expect main() == 2
}

test "the tolerance can be chosen, and applies across the files" {
  run_as_written()
  (tolerance, count) = each(("79ms", 0), ("80ms", 14))
  Env.arguments = ["oboe", "harp", "--tolerance", tolerance]
  Stdin.after(1s, "q")
  expect main() == 0 and Stdout.out.contains("{count} restart points within {tolerance}")
}

// Runs the program, and gives its top line once these keys have been pressed.
fn heading_after(keys: Str) -> Text {
  run_as_written()
  Stdin.after(3s, keys)
  Stdin.after(4s, "q")
  expect main() == 0

  leave_full_screen = "\x1b[?1049l"
  var screen = tui.Pane.new(80, 24, 0)
  _ = screen.push(Stdout.out.cut_bytes(leave_full_screen).0)
  squeezed(screen.frame(0).text().lines()[0])
}

test "a tolerance from the command line steps to the nearest on either side, if there's one" {
  (tolerance, keys, shown) = each(
    ("25ms", "]", "30ms"),
    ("25ms", "[", "20ms"),
    ("25ms", "]]]]]]]]]]]]]]]]]]]]", "1s"),
    ("2s", "]", "2s"),
    ("2s", "[", "1s"),
  )

  Fs.files["a"] = copy nine_bars.bytes
  Env.arguments = ["a", "-t", tolerance]
  expect heading_after(keys).contains("within {shown} ")
}

test "the title comes from the last file that has one" {
  for (name, title) in [("A", "title First"), ("B", "title Second"), ("C", "")] {
    Fs.files[name] = "{title}\n{nine_bars.replace("A", name)}".into_bytes()
  }

  Env.arguments = ["A", "B", "C"]
  expect heading_after("f").starts_with("Second 9 restart points within 50ms ")
}

test "a negative tolerance is refused" {
  Env.arguments = ["oboe", "--tolerance=-5ms"]
  expect main() == 2
}
