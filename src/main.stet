// tempos
//
// Loads the score files, and shows them on the terminal until the user quits.
import cli
import io
import screen_io { ScreenIo }
import system
import terminal
import extra/term_ui as ui
import ./app { App, usual_tolerance }
import ./restarts { Tolerance }
import ./score { Score }
import ./score_file
import ./view

// Shows a scrolling score whose parts each follow their own changing tempo.
data Options {
  files: Files,                            // score files, each with one part or several
  tolerance: Tolerance = usual_tolerance,  // how far apart downbeats may be at a restart point
}

type Files = List<cli.File> where it.size > 0

Options is cli.Cli { files as "FILE", tolerance as "-t --tolerance" }

// How long the program has to finish after a signal such as SIGTERM. Up to five seconds of it go on
// waiting for the terminal's last replies.
const time_to_stop = 10s

// Takes over the terminal, runs the view until it ends, and then puts the terminal back.
fn run_on_screen(take app: App) -> ui.Ending {
  (ending, received) =
    terminal.full_screen(time_to_stop, screen => with ScreenIo = screen.io() { view.run(app) })

  // If a signal stopped the program, it exits by that signal once main has returned.
  if received is some(signal) { Signals.exit_with_signal(signal) }
  ending
}

data CantLoad { message: Text }

fn load(files: [cli.File]) -> Score {
  var score = Score {}
  for file in files {
    contents = io.read_text(file.path()) catch e { fail CantLoad { message: "{e.unquoted()}" } }
    score_file.read_into(edit score, contents) catch e {
      fail CantLoad { message: "{file.path().display()}:{e.line}: {e.message}" }
    }
  }

  if score.parts.is_empty() { fail CantLoad { message: "the score has no `part` line" } }
  score
}

fn main() -> u8 {
  options = cli.read<Options>("tempos") catch e { return cli.report(e) }
  score = load(options.files) catch e {
    return io.report(1, "tempos: {system.unquoted_line(e.message)}")
  }

  app = App.new(score, options.tolerance)
  ending = run_on_screen(app) catch e { return io.report(1, "tempos: can't use the terminal: {e}") }

  match ending {
    :quit => 0
    :interrupted => 130  // as a shell reports Ctrl-C
  }
}
