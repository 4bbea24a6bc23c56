import ./helpers { score_of }
import ./playback { CountIn }

// Its played beats begin at 1 s and 2 s, and then at 5 s and 5.5 s.
const horn = """
  part Horn
  starts 0:01
  bars 1 2/4
  bars 2 2/4 rest
  bars 3 2/8
  bars 4 2/4 rest
  tempo 1 60
  """

// The entry and the beats left, with a star if they're lit.
fn count_text(file: Str, pass: Pass) -> Text {
  part = score_of(file).parts[0]
  count = countdown(part.timeline, pass) else return ""
  position = count.entry.position
  number = part.numbering.number_of(position.bar_index)
  "{number}.{position.beat} in {count.beats_left}{if count.is_lit { "*" } else { "" }}"
}

fn opening(from: Duration, count_in: CountIn, loop_end: Duration? = none) -> Pass {
  Pass { from, count_in, loop_end, reached: from - count_in.length }
}

test "the entry is the first played beat that begins at the starting place or after it" {
  expect count_text(horn, opening(0s, :medium)) == "1.1 in 5*"
  expect count_text(horn, opening(1s, :medium)) == "1.1 in 4*"
  expect count_text(horn, opening(1s + 1us, :medium)) == "1.2 in 5*"
  expect count_text(horn, opening(2s, :medium)) == "1.2 in 4*"
  expect count_text(horn, opening(2s + 1us, :medium)) == "3.1 in 14*"
  expect count_text(horn, opening(5.5s + 1us, :medium)) == ""
}

test "an entry is counted if it's within the count's length, and before the loop's end" {
  expect count_text(horn, opening(3s, :short)) == "3.1 in 8*"
  expect count_text(horn, opening(3s - 1us, :short)) == ""
  expect count_text(horn, opening(3s, :short, loop_end: 5s + 1us)) == "3.1 in 8*"
  expect count_text(horn, opening(3s, :short, loop_end: 5s)) == ""
  expect count_text(horn, opening(5s, :off)) == ""
}

expect count_text("part Tape\ncue 0:01 drone", opening(0s, :long)) == ""

test "each beat is lit for its first third, and the last runs out at the entry" {
  (reached, shown) = each(
    (-3s - 1us, "1.1 in 2"),
    (-3s, "1.1 in 1*"),
    (-2s - 1us, "1.1 in 1*"),
    (-2s, "1.1 in 1"),
    (-1us, "1.1 in 1"),
    (0s, ""),
  )

  pass = Pass { ..opening(0s, :medium), reached }
  expect count_text("part Gong\nbars 1 4/4\ntempo 1 20", pass) == shown
}

// This beat lasts 666,666 µs, so six of them are 4 µs short of the count.
test "rounding doesn't open a count with an extra beat" {
  pass = opening(666_667us, :medium)
  expect count_text("part B\nbars 1 3/4\ntempo 1 90", pass) == "1.2 in 6*"
}
