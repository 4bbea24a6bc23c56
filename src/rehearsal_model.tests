// A slow model of a rehearsal, which plays it through a millisecond of the score at a time. All of
// its times are in milliseconds.
import ./helpers { Steady, pick, score_of }
import ./notation { time_text }
import ./score { Score }
import ./viewer { Viewer, table_on }

data PlayedBeat { label: Text, begins: Int, length: Int }

// One player's. A cue's text is its time.
data Landmarks { downbeats: List<Int> = [], cues: List<Int> = [] }

type Model {
  players: List<List<PlayedBeat>>,
  landmarks: List<Landmarks> = [],
  end: Int,
  playhead: Int = 0,
  is_playing: Bool = false,
  speed: Int = 100,
  count: Int = 0,
  wait: Int = 0,
  entries: List<PlayedBeat> = [],
  loop_start: Int? = none,
  loop_end: Int? = none,
}

fn Model.start(edit self, from: Int) {
  (@playhead, @is_playing, @wait) = (from, true, @count)
  entries = @players.filter_map(
    beats => beats.filter(beat => beat.begins >= from).first().map(beat => copy beat)
  )
  @entries =
    entries.filter(beat => beat.begins - from <= @count and beat.begins < (@loop_end else @end))
}

fn Model.stop(edit self) { (@is_playing, @wait, @entries) = (false, 0, []) }

fn Model.tick(edit self) {
  if not @is_playing { return }
  if @wait > 0 { @wait -= 1 } else { @playhead += 1 }
  if @playhead < (@loop_end else @end) { return }
  if @loop_start is none and @loop_end is none { @stop() } else { @start(@loop_start else 0) }
}

fn Model.press(edit self, key: Char) {
  (start, end) = (@loop_start else 0, @loop_end else @end)
  if key is 'a' | 'b' { @stop() }
  match key {
    ' ' if @is_playing => @stop()
    ' ' => @start(if start <= @playhead < end { @playhead } else { start })
    '<' => @speed = max(@speed - 5, 25)
    '>' => @speed = min(@speed + 5, 150)
    'c' => @count = if @count == 0 { 2000 } else { @count * 2 % 16_000 }
    'a' if @playhead < @end => {
      @loop_start = @playhead
      if @playhead >= end { @loop_end = none }
    }
    'b' if @playhead > 0 => {
      @loop_end = @playhead
      if @playhead <= start { @loop_start = none }
    }
    'x' => (@loop_start, @loop_end) = (none, none)
    else => {}
  }
}

fn Model.heading(self) -> Text {
  state = if @wait > 0 { "counting" } else if @is_playing { "playing" } else { "stopped" }
  "{state} {time_text(@playhead * 1ms, :milliseconds)}"
}

// The same as `Viewer.counted` and `Viewer.lit` should give.
fn Model.counts(self) -> (Text, Text) {
  var counted = List<Text>(), lit = List<Text>()
  for entry in @entries {
    var beats = 0, until_beat = @wait + entry.begins - @playhead
    while until_beat > 0 { (beats, until_beat) = (beats + 1, until_beat - entry.length) }
    if beats == 0 { continue }
    counted.push("{entry.label} count {beats}")
    if -until_beat * 3 < entry.length { lit.push("{beats}") }
  }

  (counted.join(", "), lit.join(", "))
}

// How long it takes to play each tenth of a second, if it's played before the piece or the loop's
// next turn is over.
fn Model.arrivals(take self) -> Map<Int, Int> {
  var arrivals = Map<Int, Int>()
  for waited in 0..=@wait + @count + ((@loop_end else @end) - (@loop_start else 0)) * 2 {
    if @wait == 0 and @playhead % 100 == 0 { _ = arrivals.get_or_insert(@playhead, waited) }
    if not @is_playing { break }
    @tick()
  }

  arrivals
}

// Which of these times is played first, and the wait for it.
fn first_of(times: [Int], arrivals: Map<Int, Int>, digits: u8) -> (Int, Text)? {
  index = try times.find_min_by(time => arrivals.get(time) else Int.max_value())
  wait = try arrivals.get(times[index])
  (index, if wait == 0 { "now" } else { "in {(F64(wait) / 1000.0).to_fixed(digits)}s" })
}

// The same as `Table.waits` should give.
fn Model.waits(self) -> List<Text> {
  straight_on = Model { ..self, is_playing: true, loop_start: none, loop_end: none }.arrivals()
  as_played = if @is_playing { @arrivals() } else { straight_on }
  @landmarks.map(mine => {
    var cells = List<Text>()
    if first_of(mine.downbeats, straight_on, 3) is some((bar_index, wait)) {
      cells.push("{bar_index + 1} {wait}")
    }

    if first_of(mine.cues, as_played, 1) is some((cue, wait)) {
      cells.push("{wait}: {mine.cues[cue]}")
    }

    cells.join(" ")
  })
}

// Each bit of a player's number says whether they rest in one bar. The cues are dealt out among
// them, and one more part that has no bars.
fn score_and_model(players: [(Steady, u8)], cue_tenths: [u8]) -> (Score, Model) {
  var file = "", model = Model { players: [], end: 0 }
  for index, (player, rests) in players {
    file.add("part P{index}\nstarts 0:00.{player.starts}\n")
    var beats = List<PlayedBeat>(), begins = player.starts * 100
    length = player.tenths_a_beat * 100
    for number in 1..=player.bars {
      is_rest = (Int(rests) >> number) % 2 == 1
      file.add("bars {number} {player.beats}/4 {if is_rest { "rest" } else { "" }}\n")
      for beat in 1..=player.beats {
        if not is_rest {
          beats.push(PlayedBeat { label: "P{index} {number}.{beat}", begins, length })
        }

        begins += length
      }
    }

    file.add("tempo 1 1/{4 * player.tenths_a_beat}=600\n")
    model.players.push(beats)
    downbeats = List.filled_by(
      player.bars,
      bar_index => player.starts * 100 + bar_index * player.beats * length,
    )
    model.landmarks.push(Landmarks { downbeats })
    model.end = max(model.end, begins)
  }

  file.add("part P{players.size}\n")
  model.landmarks.push(Landmarks {})
  for index, tenths in cue_tenths {
    (player, time) = (index % model.landmarks.size, Int(tenths) * 100 % (model.end + 100))
    if model.landmarks[player].cues.has(time) { continue }
    model.landmarks[player].cues.push(time)
    heading = "part P{player}\n"
    file = file.replace(heading, "{heading}cue {time_text(time * 1ms, :tenths)} {time}\n")
  }

  (score_of(file), model)
}

const rehearsal_keys: List<Text> = ["", " ", " ", "<<<<<", ">>>", "c", "c ", "a", "a ", "b ", "x"]

// One step in four begins with a jump.
data Step { jump: u8, keys: u8, fiftieths: u8 }

test "any rehearsal goes as the model does" (
  players: [(Steady, u8); 3],
  cue_tenths: [u8; 10],
  steps: [Step; 24],
) {
  (score, fresh) = score_and_model(players, cue_tenths)
  var viewer = Viewer(score, 80, 12), model = fresh
  for step in steps {
    headings = table_on(viewer.press("")).headings
    if step.jump % 4 == 3 {
      model.stop()
      model.playhead = Int(step.jump / 4) * 300 % (model.end + 100)
      _ = viewer.press("g{time_text(model.playhead * 1ms, :tenths)}\r")
    }

    keys = pick(rehearsal_keys, step.keys)
    for key in keys.chars { model.press(key) }
    expect viewer.press(keys).contains(model.heading())

    for _ in 0..Int(step.fiftieths) * 20 * model.speed / 100 { model.tick() }
    expect viewer.wait(20ms * step.fiftieths).contains(model.heading())
    expect (viewer.counted(), viewer.lit()) == model.counts()

    shown = table_on(viewer.press(""))
    expect shown.waits() == model.waits()
    if not keys.bytes.any(key => key is 'c' | '<' | '>') { expect shown.headings == headings }
  }
}
