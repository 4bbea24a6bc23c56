// A part as it's written, in bars and beats, until it's complete and can be laid out in time.
import ./mixed { Mixed }
import ./notation { BarOrBeat, Passage }
import ./numbering { BarNumber, Numbering }
import ./score { Cue, Part, TempoMark }
import ./tempo { Tempo, TempoMap, TempoProblem, Trend }
import ./timeline { Meter, Position, Timeline }

pub type PartProblem =
  | number_taken(BarNumber)
  | no_such_bar(BarNumber)
  | no_such_beat(number: BarNumber, beat: Int)
  | backwards
  | bad_tempo(TempoProblem, first_number: BarNumber)
  | too_fast
  | too_long

pub fn PartProblem.message(self) -> Text {
  match self {
    :number_taken(number) => "the part already has a bar {number}"
    :no_such_bar(number) => "no `bars` line above has bar {number}"
    :no_such_beat(number, beat) => "bar {number} has no beat {beat}"
    :backwards => "this ends before it begins"
    :bad_tempo(problem, first_number) => problem.message(first_number)
    :too_fast => "the part has a beat that's shorter than a microsecond"
    :too_long => "the part is too long to count in microseconds"
  }
}

// Bars that follow each other in one meter, from `first_index` up to `end_index`. It begins `place`
// whole notes into the part.
data Section { first_index: Int, end_index: Int, meter: Meter, is_rest: Bool, place: Mixed }

// Where the music is once this many beats of the bar have been played.
fn Section.place_in(self, bar_index: Int, beats_played: Int) -> Mixed {
  // A whole note has as many beats as the meter's lower number, and a bar as many as its upper.
  spec beats = (bar_index - @first_index) * @meter.beats + beats_played
  spec whole_notes = F64(beats / @meter.unit) + F64(beats % @meter.unit) / F64(@meter.unit)
  spec is_in_range = 0 <= beats <= 1 << 50 and @meter.unit <= 1 << 29 and @place.whole <= 1 << 50
  claim if is_in_range { mixed.is_close(result.minus(@place), whole_notes) }

  distance = Mixed.ratio(i128(bar_index - @first_index) * @meter.beats + beats_played, @meter.unit)
  place = @place.plus(distance)
  proof if is_in_range {
    mixed.errors_add_up(whole_notes, distance.minus(mixed.zero), place.minus(@place))
  }

  place
}

fn Section.end(self) -> Mixed { @place_in(@end_index - 1, @meter.beats) }

spec fn Section.has(self, position: Position) -> Bool {
  @first_index <= position.bar_index < @end_index and position.beat <= @meter.beats
}

type Anchor = place(Mixed) | time(Duration)

pub type Draft {
  name: Text,
  pub start: Duration? = none,
  sections: List<Section> = [],
  numbering: Numbering = Numbering.new(),
  pub readonly beat_count: i128 = 0,
  tempos: TempoMap = TempoMap.new(),
  cues: List<(Anchor, Text)> = [],
}
  // The sections share out the bars in order, and each begins where the one before it ends.
  claim every index, section in @sections {
    section.first_index == bars_before(@sections, index)
      and 0 <= section.first_index < section.end_index
      and section.place == if index == 0 { mixed.zero } else { @sections[index - 1].end() }
  }
  claim every j in 0..@sections.size {
    every i in 0..j { @sections[i].end_index <= @sections[j].first_index }
  }
  claim @beat_count == beats_in(@sections)
  claim @numbering.bar_count() == bars_before(@sections, @sections.size)

spec fn beats_in(sections: [Section]) -> Int {
  sections.sum(section => (section.end_index - section.first_index) * section.meter.beats)
}

spec fn bars_before(sections: [Section], index: Int) -> Int {
  if 0 < index <= sections.size { sections[index - 1].end_index } else { 0 }
}

pub fn Draft.new(name: Str) -> Draft { Draft { name } }

// Adds the bars with these numbers, straight after those that it has.
pub fn Draft.add_bars(
  edit self,
  first_number: BarNumber,
  last_number: BarNumber,
  meter: Meter,
  is_rest: Bool,
) {
  spec count = (old @numbering).bar_count()
  claim fails
    == (last_number < first_number or any index in 0..count {
      first_number <= (old @numbering).number_of(index) <= last_number
    })

  claim if succeeds {
    every index in 0..@numbering.bar_count() {
      @numbering.number_of(index)
        == if index < count {
          (old @numbering).number_of(index)
        } else {
          first_number + index - count
        }
    }
  }

  claim if succeeds {
    @sections.last() is some(added)
      and identical(added, Section { ..added, meter, is_rest })
      and added.end_index - added.first_index == last_number - first_number + 1
      and identical(self, Draft {
        ..old self,
        sections: @sections,
        numbering: @numbering,
        beat_count: @beat_count,
      })
      and identical(@sections, old @sections + [added])
  }

  if last_number < first_number { fail PartProblem.backwards }
  first_index = @numbering.bar_count()
  @numbering.add(first_number, last_number) catch e { fail PartProblem.number_taken(e.number) }
  end_index = @numbering.bar_count()
  place = @sections.last().map(section => section.end()) else mixed.zero
  @sections.push(Section { first_index, end_index, meter, is_rest, place })
  @beat_count += i128(end_index - first_index) * meter.beats
}

spec fn Draft.begins(self, written: BarOrBeat, place: Mixed) -> Bool {
  written.first(@numbering) is some(position) and any section in @sections {
    section.has(position) and place == section.place_in(position.bar_index, position.beat - 1)
  }
}

spec fn Draft.ends(self, written: BarOrBeat, place: Mixed) -> Bool {
  written.first(@numbering) is some(position) and any section in @sections {
    section.has(position)
      and place == section.place_in(position.bar_index, written.beat else section.meter.beats)
  }
}

// Where this bar or beat begins, and where it ends.
fn Draft.extent(self, written: BarOrBeat) -> (Mixed, Mixed) {
  claim succeeds
    == (written.first(@numbering) is some(position)
      and any section in @sections { section.has(position) })
  claim if succeeds { @begins(written, result.0) and @ends(written, result.1) }

  bar_index = written.first(@numbering)?.bar_index else fail PartProblem.no_such_bar(written.number)
  section = @sections[@sections.partition_point(it => it.end_index <= bar_index)]
  beats = section.meter.beats
  beat =
    written.beat else return (section.place_in(bar_index, 0), section.place_in(bar_index, beats))
  if beat > beats { fail PartProblem.no_such_beat(written.number, beat) }
  (section.place_in(bar_index, beat - 1), section.place_in(bar_index, beat))
}

fn Draft.bad_tempo(self, problem: TempoProblem) -> PartProblem {
  :bad_tempo(problem, first_number: @numbering.number_of(0))
}

pub fn Draft.add_tempo(edit self, at: BarOrBeat, tempo: Tempo) {
  claim if succeeds {
    @tempos.stretches.last() is some(mark)
      and (old self).begins(at, mark.place)
      and identical(mark.tempo, tempo)
  }

  place = @extent(at).0
  @tempos.set(place, tempo) catch e { fail @bad_tempo(e) }
}

pub fn Draft.add_ramp(edit self, passage: Passage, trend: Trend, target: Tempo) {
  // It runs from the start of the passage's first bar or beat to the end of its last.
  claim if succeeds {
    @tempos.stretches is [.., changing, after]
      and (old self).begins(passage.first, changing.place)
      and (old self).ends(passage.last, after.place)
      and changing.ramp is some(ramp)
      and identical(ramp.target, target)
  }

  from = @extent(passage.first).0
  to = @extent(passage.last).1
  if to <= from { fail PartProblem.backwards }
  @tempos.ramp(from, to, trend, target) catch e { fail @bad_tempo(e) }
}

pub fn Draft.add_cue(edit self, at: BarOrBeat, text: Str) {
  claim if succeeds {
    @cues.last() is some((:place(place), _))
      and (old self).begins(at, place)
      and identical(@cues, old @cues + [(:place(place), text)])
  }

  @cues.push((:place(@extent(at).0), text))
}

pub fn Draft.add_timed_cue(edit self, time: Duration, text: Str) { @cues.push((:time(time), text)) }

// `time` is when the part's tempos reach this place, counting from when it starts.
spec fn Draft.reaches(self, place: Mixed, time: Duration) -> Bool {
  opaque
  not @tempos.stretches.is_empty()
    and time.micros() == (@start else 0s).micros() + @tempos.micros_at(place).rounded()
}

// The timeline has this bar as it's written, and each beat ends when the tempos reach its end.
spec fn Draft.has_laid_out(self, timeline: Timeline, section: Section, bar_index: Int) -> Bool {
  0 <= bar_index < timeline.bars.size
    and timeline.bars[bar_index].meter == section.meter
    and timeline.bars[bar_index].is_rest == section.is_rest
    and every beat in 1..=section.meter.beats {
      timeline.end_of(Position { bar_index, beat }) is some(time)
        and @reaches(section.place_in(bar_index, beat), time)
    }
}

spec fn Draft.has_laid_out_all(self, timeline: Timeline, count: Int) -> Bool {
  timeline.start() == (@start else 0s) and every index, section in @sections {
    if index < count {
      every bar_index in section.first_index..section.end_index {
        @has_laid_out(timeline, section, bar_index)
      }
    }
  }
}

fn Draft.time_at(self, place: Mixed) -> Duration {
  claim if succeeds { @reaches(place, result) }

  @time_after(@tempos.micros_at(place))
}

fn Draft.time_after(self, micros: Mixed) -> Duration {
  Duration.checked_from_micros((@start else 0s).micros() + micros.rounded())
    else fail PartProblem.too_long
}

fn Draft.beat_ends(self, section: Section, bar_index: Int) -> List<Duration> {
  claim if succeeds {
    result.size == section.meter.beats and every beat in 1..=section.meter.beats {
      @reaches(section.place_in(bar_index, beat), result[beat - 1])
    }
  }

  List.filled_by(section.meter.beats, beat => @time_at(section.place_in(bar_index, beat + 1)))
}

fn Draft.timeline(self) -> Timeline {
  claim if succeeds { result.bars.size == bars_before(@sections, @sections.size) }
  claim if succeeds { result.beat_count() == @beat_count }
  claim if succeeds { @has_laid_out_all(result, @sections.size) }
  claim if succeeds { @sections.is_empty() or not @tempos.stretches.is_empty() }

  var timeline = Timeline.new(@start else 0s)
  for index, section in @sections {
    invariant timeline.bars.size == bars_before(@sections, index)
    invariant timeline.beat_count() == beats_in(@sections[..index])
    invariant @has_laid_out_all(timeline, index)

    if @tempos.stretches.is_empty() { fail @bad_tempo(:no_opening_tempo) }

    // A section that can't fit is refused before memory is filled with its beats.
    length = @time_at(section.end()) - @time_at(section.place)
    bar_count = section.end_index - section.first_index
    if length / bar_count / section.meter.beats < 1us { fail PartProblem.too_fast }

    for done in 0..bar_count {
      invariant timeline.bars.size == section.first_index + done
      invariant timeline.beat_count() == beats_in(@sections[..index]) + done * section.meter.beats
      invariant @has_laid_out_all(timeline, index)
      invariant every earlier in section.first_index..section.first_index + done {
        @has_laid_out(timeline, section, earlier)
      }

      bar_index = section.first_index + done
      ends = @beat_ends(section, bar_index)
      timeline.add_bar(section.meter, section.is_rest, ends) catch _ { fail PartProblem.too_fast }
    }
  }

  timeline
}

// Each stretch has its mark, at the time that it begins.
spec fn Draft.has_timed(self, marks: [TempoMark]) -> Bool {
  marks.size == @tempos.stretches.size and every index, mark in marks {
    identical(mark.stretch, @tempos.stretches[index])
      and mark.time.micros() == (@start else 0s).micros() + mark.stretch.micros.rounded()
  }
}

fn Draft.marks(self) -> List<TempoMark> {
  claim if succeeds {
    @has_timed(result) and result.sorted((a, b) => a.time < b.time)
  }

  @tempos.stretches.map(stretch => TempoMark { time: @time_after(stretch.micros), stretch })
}

pub fn Draft.lay_out(self) -> Part {
  claim if succeeds {
    result.timeline.bars.size == bars_before(@sections, @sections.size)
  }

  claim if succeeds { result.timeline.beat_count() == @beat_count }
  claim if succeeds { @has_laid_out_all(result.timeline, @sections.size) }
  claim if succeeds { @has_timed(result.marks) }
  claim if succeeds { identical(result.numbering, @numbering) }

  // Every cue that's written is in the part, at its time, and no other is.
  claim if succeeds { result.cues.size == @cues.size }
  claim if succeeds {
    every (anchor, text) in @cues {
      any cue in result.cues {
        cue.text == text and match anchor {
          :place(place) => @reaches(place, cue.time)
          :time(time) => cue.time == time
        }
      }
    }
  }

  timeline = @timeline()
  marks = @marks()
  cues = @cues.map(((anchor, text)) => match anchor {
    :place(place) => Cue { time: @time_at(place), text }
    :time(time) => Cue { time, text }
  })

  Part.new(@name, timeline, @numbering, marks, cues)
}
