// The prompt that jumps to one of the selected player's bars, or to a time.
import extra/term_ui as ui
import extra/tui { Style }
import ./app { App, Prompt }
import ./millisecond { Millisecond }
import ./notation

data Complaint { message: Text }

fn go(edit app: App, destination: Str) {
  if notation.parse_typed_time(destination) is some(typed) {
    end = app.playback.end
    if typed.time > end {
      fail Complaint { message: "The piece ends at {notation.time_text(end, :milliseconds)}." }
    }

    if typed.is_whole_ms {
      app.jump_to_millisecond(Millisecond { start: typed.time })
    } else {
      app.stop_at(typed.time)
    }

    return
  }

  written = notation.parse_bar_or_beat(destination)
    else fail Complaint { message: "Type a bar (12), a bar and beat (12.3) or a time (1:30)." }
  if app.jump_to(written) { return }

  part = app.selected_part()
  index = part.numbering.index_of(written.number)
    else fail Complaint { message: "{part.name} has no bar {written.number}." }
  beats = part.timeline.bars[index].meter.beats
  fail Complaint { message: "That bar has {beats.with_noun("beat", "beats")}." }
}

// Draws the prompt and takes its keys. It closes itself after a jump, or at Esc.
pub fn show(edit app: App, take prompt: Prompt) {
  if not prompt.complaint.is_empty() { ui.label(prompt.complaint, style: Style { color: :red }) }

  var is_closing = ui.is_pressed(:escape)
  ui.row(gap: 1, () => {
    ui.label("Go to {app.selected_part().name}'s bar:", style: Style { bold: true })
    if ui.text_input(
      "bar",
      edit prompt.typed,
      placeholder: "12, 12.3 or 1:30  ↑↓ player  Esc back",
    ) {
      is_closing = true
      go(edit app, prompt.typed.trim()) catch e {
        (prompt.complaint, is_closing) = (e.message, false)
      }
    }
  })

  app.mode = if is_closing { :score } else { :go_to(prompt) }
}
