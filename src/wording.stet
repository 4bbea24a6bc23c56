// How the table's cells are worded. Filling them and measuring them both go by this.
import ./notation { tempo_text }
import ./playback { Speed, full_speed }
import ./tempo { NoteValue, Stretch, Trend }

// The columns between the names and the cues. Each is headed by its name.
pub type Column = bar | beat | tempo | downbeat

// What the bar column says outside a player's bars.
pub const waiting = "waiting"
pub const finished = "finished"

pub fn bar_text(number: Int, is_rest: Bool) -> Text {
  if is_rest { "{number} rest" } else { "{number}" }
}

pub fn beat_text(beat: Int, beats: Int, percent_gone: i128?) -> Text {
  count = "{beat} of {beats}"
  if percent_gone is some(percent) { "{count} +{percent}%" } else { count }
}

pub fn entry_text(number: Int, beat: Int) -> Text { "{number}.{beat}" }

pub fn count_text(beats_left: Int) -> Text { "count {beats_left}" }

// A metronome's reading, as it's played at the chosen speed.
pub data Reading { note: NoteValue, per_minute: F64, trend: Trend? }

pub fn Reading.new(stretch: Stretch, written: F64, speed: Speed) -> Reading {
  per_minute = written * (F64(speed) / F64(full_speed))
  Reading { note: stretch.tempo.note, per_minute, trend: stretch.ramp?.trend }
}

pub fn Reading.text(self) -> Text {
  text = tempo_text(@note, @per_minute)
  if @trend is some(trend) { "{text} {trend.word}" } else { text }
}

pub fn wait_text(wait: Duration, digits: u8) -> Text {
  if wait == 0s { "now" } else { "in {wait.float_seconds().to_fixed(digits)}s" }
}

pub fn downbeat_text(number: Int, wait: Duration) -> Text { "{number} {wait_text(wait, 3)}" }
