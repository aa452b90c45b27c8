// The drums, songs and file edits that the tests in this folder share.

import grants { fake_folder }
import polymeter {
  Clip, Event, EventKind, Fill, Grid, Pattern, Section, Song, SongError, SongProblem, read_section,
  read_song,
}
import system { FakeDisk }

with Fs, Disk, FileInfo, FileControl = FakeDisk.new()

pub fn kick() -> Pattern { Pattern.parse("kick", "x...") }
pub fn clave() -> Pattern { Pattern.parse("clave", "x..x.") }
pub fn hat() -> Pattern { Pattern.parse("hat", "x.xx.x.") }
pub fn snare() -> Pattern { Pattern.parse("snare", "....x...") }
pub fn trio() -> List<Pattern> { [kick(), clave(), hat()] }

pub fn opening(name: Str, steps: Str) -> Fill { :opening(Pattern.parse(name, steps)) }
pub fn closing(name: Str, steps: Str) -> Fill { :closing(Pattern.parse(name, steps)) }

pub fn hit(tick: Int, name: Str) -> Event { Event { tick, kind: :hit, pattern: name } }
pub fn boundary(tick: Int, name: Str) -> Event { Event { tick, kind: :loop_start, pattern: name } }

pub fn empty_song(steps_per_bar: Int = 16) -> Song { Song(Grid(24, swing_ticks: 8, steps_per_bar)) }

// A section for each name, which is one bar of four steps.
pub fn song_of(names: [Str]) -> Song {
  var song = empty_song(steps_per_bar: 4)
  for name in names {
    song.add(name, [kick(), Pattern.parse("open hat", "x.x")], :bars(1))
  }

  song
}

// A song for one drum. Each part is its steps, and a number of bars.
pub fn solo(drum: Str, parts: [(Str, Int)]) -> Song {
  var song = empty_song()
  for at, (steps, bars) in parts {
    song.add("part {at + 1}", [Pattern.parse(drum, steps)], :bars(bars))
  }

  song
}

// Its second file has 16 lines, of which the 10th is "loop 480 kick", the 11th "hit 480 kick" and
// the 16th "end 768".
pub fn kicks() -> Song { solo("kick", [("x...", 1), ("x...", 1), ("x...", 1)]) }

pub fn step_ranges(song: Song) -> List<(Int, Int)> {
  song.sections.map(each => (each.start_step, each.end_step))
}

pub fn ticks_of(section: Section, kind: EventKind, name: Str) -> List<Int> {
  section.events().filter(each => each.kind == kind and each.pattern == name).map(each => each.tick)
}

pub fn clip_of(section: Section) -> Clip {
  Clip {
    name: section.name,
    ticks_per_step: section.grid.ticks_per_step,
    start_tick: section.start_tick(),
    end_tick: section.end_tick(),
    events: section.events(),
  }
}

pub fn clips_of(song: Song) -> List<Clip> { song.sections.map(clip_of) }

pub fn file_names() -> List<Text> { Fs.files.keys().sorted() }

// The contents of the song's files, one after another.
pub fn bytes_of(song: Song) -> List<u8> {
  song.write(fake_folder())
  file_names().flat_map(name => fake_folder().readable.read(name))
}

pub fn expect_reads_back(song: Song) {
  for index, section in song.sections {
    expect read_section(fake_folder().readable, index) == clip_of(section)
  }

  expect read_song(fake_folder().readable) == clips_of(song)
}

// The file that `read_song` names and its problem, if it refuses the folder.
pub fn refusal() -> (Text, SongProblem)? {
  _ = read_song(fake_folder().readable) catch SongError(e) { return (e.file, e.problem) }
  none
}

pub fn edit_file(name: Str, part: Str, replacement: Str) {
  text = fake_folder().readable.read_text(name)
  expect text.contains(part)
  fake_folder().save(name, text.replace(part, replacement))
}

// Writes a song while the power or the disk fails, and then restarts. A test that calls this runs
// once for each kind of fault, and each place where it can come. Returns whether the write
// succeeded.
pub fn write_with_each_fault(song: Song, most_changes: Int) -> Bool {
  changes_before_fault = each(0..=most_changes)
  if each(true, false) {
    Disk.power_loss_after = changes_before_fault
  } else {
    Fs.failing_changes = [changes_before_fault]
  }

  var is_written = true
  song.write(fake_folder()) catch _ { is_written = false }
  if changes_before_fault == 0 { expect not is_written }

  // The last choice comes after the write's last change, so every earlier one has been tried.
  if changes_before_fault == most_changes { expect is_written }

  Fs.failing_changes = []
  Disk.restart(each(0..4))
  is_written
}
