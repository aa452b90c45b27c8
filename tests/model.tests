// Compares the package with a drum machine that counts ticks one at a time, and never divides.

import polymeter { Event, Fill, Grid, Length, Pattern, SectionError, Song }

type Few = Int where 1 <= it <= 5
type Steps = List<Bool> where 1 <= it.size <= 7

type Span = bars(Few) | cycles(Few) | until_realigned

// There are only three drums, so a fill for number 3 has a new name.
type DrumNumber = Int where 0 <= it <= 3
data Roll { drum: DrumNumber, steps: Steps, is_closing: Bool }

data Part { plays: [Bool; 3], span: Span, finishes_bar: Bool, rolls: [Roll?; 3] }

// One step of a fill.
data Cue { name: Text, is_hit: Bool }

data Drum { name: Text, steps: List<Bool>, position: Int = 0 }

data Machine {
  drums: List<Drum>,
  ticks_per_step: Int,
  swing_ticks: Int,
  steps_per_bar: Int,
  tick: Int = 0,
  place_in_bar: Int = 0,
  is_off_beat: Bool = false,
  // The cues for each step that's still to come, with the next step last.
  tape: List<List<Cue>> = [],
}

// Every drum keeps its place, even while it's muted.
fn Machine.play_step(edit self, plays: [Bool], edit heard: List<Event>) {
  cues = @tape.pop() else []
  for elapsed in 0..@ticks_per_step {
    for at, drum in @drums {
      if plays[at] and elapsed == 0 and drum.position == 0 {
        heard.push(Event { tick: @tick, kind: :loop_start, pattern: drum.name })
      }
    }

    is_due = elapsed == if @is_off_beat { @swing_ticks } else { 0 }
    for at, drum in @drums {
      is_muted = not plays[at] or cues.any(cue => cue.name == drum.name)
      if not is_muted and is_due and drum.steps[drum.position] {
        heard.push(Event { tick: @tick, kind: :hit, pattern: drum.name })
      }
    }

    for cue in cues {
      if is_due and cue.is_hit {
        heard.push(Event { tick: @tick, kind: :hit, pattern: cue.name })
      }
    }

    @tick += 1
  }

  @is_off_beat = not @is_off_beat
  @place_in_bar += 1
  if @place_in_bar == @steps_per_bar { (@place_in_bar, @is_off_beat) = (0, false) }

  for edit drum in @drums {
    drum.position += 1
    if drum.position == drum.steps.size { drum.position = 0 }
  }
}

fn Machine.play(edit self, part: Part) -> List<Event> {
  var heard = List<Event>()
  match part.span {
    :bars(count) => for _ in 0..count * @steps_per_bar { @play_step(part.plays, edit heard) }
    :cycles(count) => {
      positions = @drums.map(drum => drum.position)
      for _ in 0..count { @play_until(positions, part.plays, edit heard) }
    }
    :until_realigned => @play_until([0, 0, 0], part.plays, edit heard)
  }

  while part.finishes_bar and @place_in_bar != 0 { @play_step(part.plays, edit heard) }

  heard
}

// Plays until each drum that's playing next comes to its one of these positions.
fn Machine.play_until(edit self, positions: [Int], plays: [Bool], edit heard: List<Event>) {
  loop {
    @play_step(plays, edit heard)
    if [0, 1, 2].all(at => not plays[at] or @drums[at].position == positions[at]) { return }
  }
}

// Rehearses the part with no fills to find its length, and then punches its fills on a tape.
// Returns why not, if they won't go on it.
fn Machine.load(edit self, part: Part) -> SectionError? {
  var rehearsal = copy self, tape = List<List<Cue>>()
  _ = rehearsal.play(part)
  for _ in @tick..rehearsal.tick by @ticks_per_step { tape.push([]) }

  for roll in part.rolls.filter_map(roll => roll) {
    name = "drum {roll.drum}"
    if roll.steps.size > tape.size { return :fill_too_long(name) }
    for at, is_hit in roll.steps {
      edit cues = tape[(if roll.is_closing { roll.steps.size } else { tape.size }) - 1 - at]
      if cues.any(cue => cue.name == name) { return :overlapping_fills(name) }
      cues.push(Cue { name, is_hit })
    }
  }

  @tape = tape
  none
}

fn fill_of(roll: Roll) -> Fill {
  pattern = Pattern("drum {roll.drum}", roll.steps)
  if roll.is_closing { :closing(pattern) } else { :opening(pattern) }
}

test "a song plays what the drum machine does" (
  steps: [Steps; 3],
  parts: [Part; 4],
  swing_plus_one: Few,
  ticks_after_swing: Few,
  steps_per_bar: Few,
) {
  swing_ticks = swing_plus_one - 1
  ticks_per_step = swing_ticks + ticks_after_swing
  drums = [0, 1, 2].map(at => Drum { name: "drum {at}", steps: steps[at] })
  var machine = Machine { drums, ticks_per_step, swing_ticks, steps_per_bar }
  var song = Song(Grid(ticks_per_step, swing_ticks, steps_per_bar))
  for part in parts {
    patterns = [0, 1, 2].filter(at => part.plays[at]).map(at => Pattern(drums[at].name, steps[at]))
    length: Length = match part.span {
      :bars(count) => :bars(count)
      :cycles(count) => :cycles(count)
      :until_realigned => :until_realigned
    }

    if patterns.is_empty() and part.span is not :bars(_) {
      expect song.add("part", patterns, length, part.finishes_bar) fails :nothing_to_realign
      continue
    }

    // A part whose fills are refused is played without them.
    fills = part.rolls.filter_map(roll => roll.map(fill_of))
    var refusal: SectionError? = none
    song.add("part", patterns, length, part.finishes_bar, fills) catch e {
      refusal = e
      song.add("part", patterns, length, part.finishes_bar)
    }

    expect refusal == machine.load(part)
    added = song.sections[song.sections.size - 1]
    expect added.start_tick() == machine.tick
    heard = machine.play(part)
    expect added.events() == heard
    expect List
        .filled_by(added.end_step - added.start_step, at => added.start_step + at)
        .flat_map(step => added.events_at(step))
      == heard
    expect added.end_tick() == machine.tick
  }
}
