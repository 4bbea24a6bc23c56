// The box that lists the keys and explains the symbols.
import extra/term_ui as ui
import extra/tui { Style }

const keys: List<(Text, Text)> = [
  ("space", "play or stop"),
  ("← → PgUp PgDn", "pan a little or a lot"),
  ("f", "follow the playhead again"),
  ("+ -", "zoom in or out"),
  ("Home End", "go to the start or the end"),
  ("↑ ↓", "choose a player"),
  ("g", "go to that player's bar, or to a time"),
  (", .", "that player's previous or next bar"),
  ("p n", "previous or next restart point"),
  ("[ ]", "tighter or looser tolerance"),
  ("q", "quit"),
]

const symbols: List<(Text, Text)> = [
  ("┃ • ·", "a downbeat, a beat, a beat of rest"),
  ("▲", "a cue"),
  ("◆ 24ms", "a restart point: downbeats 24 ms apart"),
]

// Returns true when the user closes it.
pub fn show() -> Bool {
  var is_closing = false
  ui.dialog("help", "Keys and symbols (Esc closes this)", width: :fixed(60), () => {
    show_entries(keys)
    ui.separator()
    show_entries(symbols)
    is_closing = ui.is_pressed(:escape) or ui.is_pressed(:char('?')) or ui.is_pressed(:char('q'))
  })

  is_closing
}

fn show_entries(entries: [(Text, Text)]) {
  for (name, meaning) in entries {
    ui.row(() => {
      ui.label(name, style: Style { bold: true }, width: :fixed(15))
      ui.label(meaning)
    })
  }
}
