import ./helpers { score_of }

const viola = """
  part Viola
  starts 0:10
  bars 1 4/4 rest
  bars 2-4 4/4
  tempo 1 60
  accel 2-4 to 120
  cue 2 arco
  """

fn standing_at(part: Part, time: Duration) -> Whereabouts {
  whereabouts(part, Pass { from: time, count_in: :off, reached: time }, full_speed)
}

fn viola_at(time: Duration) -> Text {
  part = score_of(viola).parts[0]
  cells = standing_at(part, time)
  cue = cue_text(cueing.coming(part, Playback.new(1m).stopped_at(time), Clock.monotonic()), 80)
  [cells.bar, cells.beat, cells.tempo, cells.next_bar, cue].join("|")
}

expect viola_at(7.5s) == "waiting|||1 in 2.500s|in 6.5s: arco"
expect viola_at(12.25s) == "1 rest|3 of 4 +25%|♩=60|2 in 1.750s|in 1.8s: arco"
expect viola_at(14s) == "2|1 of 4|♩=60 accel.|2 now|now: arco"
expect viola_at(22s) == "finished||||"

// Four seconds into the accel, its average has been 75, which makes five beats.
expect viola_at(18s) == "3|2 of 4|♩=90 accel.|4 in 1.856s|"

// This is an accel from ♩=60 to ♩=120 too.
test "the tempo is read in the note value that a ramp begins with" {
  part = score_of(viola.replace("to 120", "to 3/8=80")).parts[0]
  expect standing_at(part, 18s).tempo == "♩=90 accel."
}

test "a long wait for bar 1 and a high bar number don't add up in the downbeat column" {
  (start, widest) =
    each(("0:00", "1000 in 4.000s"), ("20:00", "1 in 1200.000s"), ("200:00", "1 in 12000.000s"))
  parts = score_of("part A\nstarts {start}\nbars 1-1000 4/4\ntempo 1 60").parts
  expect Widths(parts).next_bar == widest.size
}
