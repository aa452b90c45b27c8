// Compares the package with a drum machine that counts ticks one at a time, and never divides.

import grants { fake_folder }
import polymeter { Event, Fill, Grid, Length, Pattern, SectionError, Song, read_song }
import system { FakeDisk }
import ./helpers { clips_of }

with Fs, Disk, FileInfo, FileControl = FakeDisk.new()

type Few = Int where 1 <= it <= 5
type Lateness = Int where 0 <= it <= 5
type Steps = List<Bool> where 1 <= it.size <= 7

type Span = bars(Few) | cycles(Few) | until_realigned

// There are only three drums, so a fill for number 3 has a new name.
type DrumNumber = Int where 0 <= it <= 3
data Roll { drum: DrumNumber, steps: Steps, is_closing: Bool, late: Lateness }

data Part {
  plays: [Bool; 3],
  late: [Lateness; 3],
  span: Span,
  finishes_bar: Bool,
  rolls: [Roll?; 3],
}

// One step of a fill.
data Cue { name: Text, is_hit: Bool, late: Int, player: Int }

// A hit that's counting down to its tick. Players 0 to 2 are the drums, and 3 to 5 are the rolls.
data Stroke { name: Text, player: Int, ticks_left: Int }

data Drum { name: Text, steps: List<Bool>, position: Int = 0 }

data Machine {
  drums: List<Drum>,
  ticks_per_step: Int,
  swing_ticks: Int,
  steps_per_bar: Int,
  tick: Int = 0,
  place_in_bar: Int = 0,
  is_off_beat: Bool = false,
  // The cues for each step that's still to come, with the next step last.
  tape: List<List<Cue>> = [],
  // The players that still had a stroke waiting when its step ended.
  overdue: Set<Int> = Set(),
}

// Every drum keeps its place, even while it's muted.
fn Machine.play_step(edit self, part: Part, edit heard: List<Event>) {
  cues = @tape.pop() else []
  swing = if @is_off_beat { @swing_ticks } else { 0 }
  var waiting = List<Stroke>()
  for at, drum in @drums {
    is_muted = not part.plays[at] or cues.any(cue => cue.name == drum.name)
    if not is_muted and drum.steps[drum.position] {
      waiting.push(Stroke { name: drum.name, player: at, ticks_left: swing + part.late[at] })
    }
  }

  for cue in cues {
    if cue.is_hit {
      waiting.push(Stroke { name: cue.name, player: cue.player, ticks_left: swing + cue.late })
    }
  }

  for elapsed in 0..@ticks_per_step {
    for at, drum in @drums {
      if part.plays[at] and elapsed == 0 and drum.position == 0 {
        heard.push(Event { tick: @tick, kind: :loop_start, pattern: drum.name })
      }
    }

    for stroke in waiting {
      if stroke.ticks_left == 0 {
        heard.push(Event { tick: @tick, kind: :hit, pattern: stroke.name })
      }
    }

    waiting.retain(stroke => stroke.ticks_left > 0)
    for edit stroke in waiting { stroke.ticks_left -= 1 }
    @tick += 1
  }

  for stroke in waiting { @overdue.add(stroke.player) }

  @is_off_beat = not @is_off_beat
  @place_in_bar += 1
  if @place_in_bar == @steps_per_bar { (@place_in_bar, @is_off_beat) = (0, false) }

  for edit drum in @drums {
    drum.position += 1
    if drum.position == drum.steps.size { drum.position = 0 }
  }
}

fn Machine.play(edit self, part: Part) -> List<Event> {
  var heard = List<Event>()
  match part.span {
    :bars(count) => for _ in 0..count * @steps_per_bar { @play_step(part, edit heard) }
    :cycles(count) => {
      positions = @drums.map(drum => drum.position)
      for _ in 0..count { @play_until(positions, part, edit heard) }
    }
    :until_realigned => @play_until([0, 0, 0], part, edit heard)
  }

  while part.finishes_bar and @place_in_bar != 0 { @play_step(part, edit heard) }

  heard
}

// Plays until each drum that's playing next comes to its one of these positions.
fn Machine.play_until(edit self, positions: [Int], part: Part, edit heard: List<Event>) {
  loop {
    @play_step(part, edit heard)
    if [0, 1, 2].all(at => not part.plays[at] or @drums[at].position == positions[at]) { return }
  }
}

// Rehearses the part with no fills to find its length, and then punches its fills on a tape.
// Returns why not, if they won't go on it, or if something is laid back too far.
fn Machine.load(edit self, part: Part) -> SectionError? {
  var rehearsal = copy self, tape = List<List<Cue>>()
  _ = rehearsal.play(part)
  for _ in @tick..rehearsal.tick by @ticks_per_step { tape.push([]) }

  for number, slot in part.rolls {
    roll = slot else continue
    name = "drum {roll.drum}"
    if roll.steps.size > tape.size { return :fill_too_long(name) }
    for at, is_hit in roll.steps {
      edit cues = tape[(if roll.is_closing { roll.steps.size } else { tape.size }) - 1 - at]
      if cues.any(cue => cue.name == name) { return :overlapping_fills(name) }
      cues.push(Cue { name, is_hit, late: roll.late, player: 3 + number })
    }
  }

  var trial = Machine { ..self, tape }
  _ = trial.play(part)
  for player in 0..6 {
    (drum, late) = part.player(player) else continue
    if late >= @ticks_per_step { return :bad_lay_back("drum {drum}") }
    if trial.overdue.has(player) { return :reaches_next_step("drum {drum}") }
  }

  @tape = tape
  none
}

// A player's drum and how late it plays, unless it sits this part out.
fn Part.player(self, player: Int) -> (Int, Int)? {
  if player >= 3 {
    return @rolls[player - 3].map(roll => (Int(roll.drum), Int(roll.late)))
  }

  if @plays[player] { (player, @late[player]) } else { none }
}

// Drops the fills if they were refused, or else lays the drum that was refused back a tick less.
fn Part.mend(edit self, refusal: SectionError) {
  match refusal {
    :bad_lay_back(name) | :reaches_next_step(name) => {
      for at in 0..3 {
        if name == "drum {at}" and @late[at] > 0 { @late[at] -= 1 }
        if edit @rolls[at] is some(roll) and name == "drum {roll.drum}" and roll.late > 0 {
          roll.late -= 1
        }
      }
    }
    else => @rolls = [none, none, none]
  }
}

fn Part.patterns(self, drums: [Drum]) -> List<Pattern> {
  [0, 1, 2]
    .filter(at => @plays[at])
    .map(at => Pattern(drums[at].name, drums[at].steps).laid_back(@late[at]))
}

fn fill_of(roll: Roll) -> Fill {
  pattern = Pattern("drum {roll.drum}", roll.steps).laid_back(roll.late)
  if roll.is_closing { :closing(pattern) } else { :opening(pattern) }
}

test "a song plays what the drum machine does" (
  steps: [Steps; 3],
  parts: [Part; 4],
  swing_plus_one: Few,
  ticks_after_swing: Few,
  steps_per_bar: Few,
) {
  swing_ticks = swing_plus_one - 1
  ticks_per_step = swing_ticks + ticks_after_swing
  drums = [0, 1, 2].map(at => Drum { name: "drum {at}", steps: steps[at] })
  var machine = Machine { drums, ticks_per_step, swing_ticks, steps_per_bar }
  var song = Song(Grid(ticks_per_step, swing_ticks, steps_per_bar))
  for drawn in parts {
    var part = copy drawn
    length: Length = match part.span {
      :bars(count) => :bars(count)
      :cycles(count) => :cycles(count)
      :until_realigned => :until_realigned
    }

    if part.patterns(drums).is_empty() and part.span is not :bars(_) {
      expect song.add("part", [], length, part.finishes_bar) fails :nothing_to_realign
      continue
    }

    // A part that's refused is mended until it can be played.
    loop {
      patterns = part.patterns(drums)
      fills = part.rolls.filter_map(roll => roll.map(fill_of))
      var refusal: SectionError? = none
      song.add("part", patterns, length, part.finishes_bar, fills) catch e { refusal = e }
      expect refusal == machine.load(part)
      part.mend(refusal else break)
    }

    added = song.sections[song.sections.size - 1]
    expect added.start_tick() == machine.tick
    heard = machine.play(part)
    expect added.events() == heard
    expect List
        .filled_by(added.end_step - added.start_step, at => added.start_step + at)
        .flat_map(step => added.events_at(step))
      == heard
    expect added.end_tick() == machine.tick
  }

  song.write(fake_folder())
  expect read_song(fake_folder().readable) == clips_of(song)
}
