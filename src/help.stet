// The box that lists the keys and explains the symbols.
import extra/term_ui as ui
import extra/tui { Style }

const keys: List<(Text, Text)> = [
  ("space", "play or stop"),
  ("← → PgUp PgDn", "pan a little or a lot"),
  ("f", "follow the playhead again"),
  ("+ -", "zoom in or out"),
  ("Home End", "go to the start or the end"),
  ("↑ ↓", "choose a player"),
  ("g", "go to that player's bar, or to a time"),
  (", .", "that player's previous or next bar"),
  ("p n", "previous or next restart point"),
  ("[ ]", "tighter or looser tolerance"),
  ("< >", "slower or faster, from 25% to 150%"),
  ("c", "count in for 2, 4 or 8 seconds, or not"),
  ("a b", "start or end the loop at the playhead"),
  ("x", "clear the loop"),
  ("q", "quit"),
]

const symbols: List<(Text, Text)> = [
  ("┃ • ·", "a downbeat, a beat, a beat of rest"),
  ("▲", "a cue"),
  ("◆ 24ms", "a restart point: downbeats 24 ms apart"),
  ("[───]", "the loop, on the ruler"),
]

// Returns true when the user closes it. It isn't a `ui.dialog`, because that would take all the
// keys, and ↑ and ↓ still choose a player behind it.
pub fn show() -> Bool {
  ui.overlay(:center, () => ui.panel("Keys and symbols (Esc closes this)", padding: (1, 0), () => {
    show_entries(keys)
    ui.separator()
    show_entries(symbols)
  }))

  ui.is_pressed(:escape) or ui.is_pressed(:char('?')) or ui.is_pressed(:char('q'))
}

fn show_entries(entries: [(Text, Text)]) {
  for (name, meaning) in entries {
    ui.row(() => {
      ui.label(name, style: Style { bold: true }, width: :fixed(15))
      ui.label(meaning)
    })
  }
}
