// Drums that play a few ticks late.

import codec
import grants { fake_folder }
import io
import polymeter { Fill, Grid, Pattern, Song, SongError, read_song }
import sha256
import system { FakeDisk }
import ./helpers {
  boundary, bytes_of, clave, clips_of, empty_song, hat, hit, kick, snare, step_ranges, ticks_of,
  trio,
}

with Fs, Disk, FileInfo, FileControl = FakeDisk.new()

fn roll() -> Pattern { Pattern.parse("snare", ".xxx") }
fn crash() -> Pattern { Pattern.parse("crash", "x") }

test "a song with no amounts has the bytes that it had before drums could be laid back" {
  var song = empty_song()
  song.add("drift", trio(), :cycles(1), fills: [:opening(crash())])
  song.add("verse", [kick(), snare(), hat()], :bars(2), fills: [:closing(roll())])
  expect codec.hex(sha256.sha256(bytes_of(song)))
    == "8d2a074fdd03e6bd2b7f3f183d2e237e313fc614aa0f14e5a6c59892700fae6b"
}

test "an amount of 0 is written as the same bytes as none" {
  var plain = empty_song(), zeroed = empty_song()
  plain.add("a", [kick(), snare()], :bars(1))
  zeroed.add("a", [kick().laid_back(0), snare().laid_back(0)], :bars(1))
  expect bytes_of(zeroed) == bytes_of(plain)
}

test "a snare sits behind the kick, and its boundaries don't move" {
  var song = empty_song()
  song.add("a", [kick(), snare().laid_back(5)], :bars(1))
  section = song.sections[0]
  expect ticks_of(section, :hit, "snare") == [101, 293]
  expect ticks_of(section, :loop_start, "snare") == [0, 192]
  expect ticks_of(section, :hit, "kick") == [0, 96, 192, 288]
  expect section.events_at(4) == [boundary(96, "kick"), hit(96, "kick"), hit(101, "snare")]
}

test "a lay-back is on top of swing, and moves a downbeat too" {
  var song = empty_song()
  song.add("a", [hat().laid_back(3)], :bars(1))
  expect ticks_of(song.sections[0], :hit, "hat") == [3, 51, 83, 131, 179, 227, 243, 291, 339]
  expect ticks_of(song.sections[0], :loop_start, "hat") == [0, 168, 336]
}

test "a fill has its own amount" {
  var song = empty_song()
  (fill, ticks) = each((roll(), [98, 320, 336, 368]), (roll().laid_back(6), [98, 326, 342, 374]))
  song.add("a", [snare().laid_back(2)], :bars(1), fills: [:closing(fill)])
  expect ticks_of(song.sections[0], :hit, "snare") == ticks
}

test "events that share a tick keep their order" {
  var song = empty_song()
  song.add("a", [kick().laid_back(4), clave().laid_back(4)], :bars(1))
  expect song.sections[0].events_at(0)
    == [boundary(0, "kick"), boundary(0, "clave"), hit(4, "kick"), hit(4, "clave")]
}

test "a step's hits are in tick order, however many there are" {
  var song = empty_song()
  drums = List.filled_by(100, at => Pattern.parse("drum {at}", ".x").laid_back(1 - at % 2))
  song.add("a", drums, :bars(1), fills: [:opening(Pattern.parse("tom", ".x"))])
  expect song.sections[0].events_at(1)
    == List.filled_by(50, at => hit(32, "drum {2 * at + 1}"))
      + [hit(32, "tom")]
      + List.filled_by(50, at => hit(33, "drum {2 * at}"))
}

test "a drum is laid back in one section's file, and not in the next" {
  var song = empty_song()
  song.add("a", [snare().laid_back(5)], :bars(1))
  song.add("b", [snare()], :bars(1))
  song.write(fake_folder())
  clips = read_song(fake_folder().readable)
  expect clips == clips_of(song) and clips[1].start_tick == 384
  expect clips.map(clip => clip.events.filter(event => event.kind == :hit))
    == [[hit(101, "snare"), hit(293, "snare")], [hit(480, "snare"), hit(672, "snare")]]
}

test "a drum that's never swung can be laid back by all but a tick of a step" {
  var song = Song(Grid(24, swing_ticks: each(0, 8, 23)))
  song.add("a", [snare().laid_back(23)], :bars(1))
  expect ticks_of(song.sections[0], :hit, "snare") == [119, 311]
}

test "a second amount replaces the first" {
  expect snare().laid_back(5).laid_back(2) == snare().laid_back(2)
}

test "an amount that's negative, or a whole step, is refused by name" {
  var song = empty_song()
  song.add("intro", [kick()], :bars(1))
  ticks = each(-1, 24, Int.min_value(), Int.max_value())
  silent = Pattern.parse("tom", ".").laid_back(ticks)
  fills = [Fill.opening(crash().laid_back(ticks))]
  expect song.add("a", [kick(), snare().laid_back(ticks)], :bars(1)) fails :bad_lay_back("snare")
  expect song.add("a", [kick()], :bars(1), fills: fills) fails :bad_lay_back("crash")
  expect song.add("a", [silent], :bars(1), fills: fills) fails :bad_lay_back("tom")
  expect step_ranges(song) == [(0, 16)]
}

test "a hit can be swung and laid back to the last tick of its section, and no further" {
  var song = empty_song()
  (shaker, late) = (Pattern.parse("shaker", ".x"), each(16, 23))
  expect song.add("a", [shaker.laid_back(late)], :bars(1)) fails :reaches_next_step("shaker")
  expect song.add("a", [], :bars(1), fills: [
    :closing(roll().laid_back(late)),
  ]) fails :reaches_next_step("snare")

  song.add("a", [shaker.laid_back(15)], :bars(1))
  song.write(fake_folder())
  expect read_song(fake_folder().readable).map(clip => clip.events.last()) == [hit(383, "shaker")]
}

test "only a hit that's played can reach the next step" {
  var song = empty_song()
  late = Pattern.parse("snare", ".x..x..........x").laid_back(20)
  fills = [Fill.opening(Pattern.parse("snare", "..")), Fill.closing(Pattern.parse("snare", "."))]
  expect song.add("a", [late], :bars(1), fills: [fills[each(0, 1)]]) fails :reaches_next_step(
    "snare"
  )

  song.add("a", [late], :bars(1), fills: fills)
  expect ticks_of(song.sections[0], :hit, "snare") == [116]
}

test "a drum is refused in the section where it first drifts off the beat" {
  var song = empty_song(steps_per_bar: 7)
  late = kick().laid_back(20)
  song.add("a", [late], :bars(1))
  expect song.add("b", [late], :bars(1)) fails :reaches_next_step("kick")
}

test "a lay-back is checked at once, however long the section or the bar" {
  late = kick().laid_back(20)
  var song = empty_song(), odd = empty_song(steps_per_bar: 1_000_000_000_001)
  song.add("ages", [late], :bars(1_000_000_000_000))
  expect odd.add("ages", [late], :bars(2)) fails :reaches_next_step("kick")
  odd.add("ages", [late], :bars(1))
}

test "a hit can be laid back to the last tick that a song can have" {
  var song = Song(Grid(Int.max_value(), swing_ticks: Int.max_value() - 1, steps_per_bar: 1))
  song.add("a", [crash().laid_back(Int.max_value() - 1)], :bars(1))
  expect ticks_of(song.sections[0], :hit, "crash") == [Int.max_value() - 1]
}

test "a section of a song that differs only in a lay-back is named" {
  for (folder, ticks) in [("one", 0), ("other", 5)] {
    var song = empty_song()
    song.add("a", [kick()], :bars(1))
    song.add("b", [snare().laid_back(ticks)], :bars(1))
    song.write(grants.writable("songs/{folder}"))
  }

  Fs.files["songs/one/section-002.drums"] = io.read("songs/other/section-002.drums")
  expect read_song(grants.readable("songs/one")) fails SongError {
    file: "section-002.drums",
    problem: :other_song,
  }
}
