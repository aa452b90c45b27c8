// What a write puts in its files, and that each reads back whole.

import grants { fake_folder }
import io
import polymeter { Grid, Length, Name, Pattern, Song, read_section }
import sim
import system { FakeDisk }
import tasks
import ./helpers {
  bytes_of, clip_of, empty_song, expect_reads_back, file_names, solo, song_of, ticks_of,
  write_with_each_fault,
}

with Fs, Disk, FileInfo, FileControl = FakeDisk.new()

test "the format, worked by hand" {
  song_of(["intro", "verse 1"]).write(fake_folder())
  expect file_names() == ["section-001.drums", "section-002.drums"]
  expect fake_folder().readable.read_text("section-002.drums") == """
    polymeter 2
    song 752271e4a3ab27c4ec1d280cd00435c2e7690329bdb9f7995005433a286d8f88
    section-count 2
    section-number 2
    section verse 1
    ticks-per-step 24
    start 96
    loop 96 kick
    hit 96 kick
    hit 128 open hat
    loop 144 open hat
    hit 144 open hat
    end 192

    """
}

test "writing the same song again gives the same bytes" {
  song_of(["intro", "outro"]).write(fake_folder())
  before = copy Fs.files
  other_song_of(["a", "b", "c"]).write(fake_folder())
  song_of(["intro", "outro"]).write(fake_folder())
  expect Fs.files == before
}

test "a song has the same bytes however its length was asked for, or its hits were spelled" {
  (steps, length, finishes_bar) = each(
    ("x...", Length.cycles(4), false),
    ("x...", Length.until_realigned, true),
    ("X...", Length.bars(1), false),
  )

  var song = empty_song()
  song.add("part 1", [Pattern.parse("kick", steps)], length, finishes_bar)
  expect bytes_of(song) == bytes_of(solo("kick", [("x...", 1)]))
}

test "a longer loop with the same hits is another song" {
  (short, long) = (solo("kick", [("x...", 1)]), solo("kick", [("x...x...", 1)]))
  expect ticks_of(long.sections[0], :hit, "kick") == ticks_of(short.sections[0], :hit, "kick")

  id_lines = [short, long].map(song => copy bytes_of(song).utf8_lossy().lines()[1])
  expect id_lines.all(line => line.starts_with("song ")) and id_lines[0] != id_lines[1]
}

test "a section's name doesn't choose its file" {
  song_of(["../outside", "/etc/passwd", "chorus", "chorus"]).write(fake_folder())
  expect file_names() == [1, 2, 3, 4].map(number => "section-00{number}.drums")
}

test "the folder's size limit stops an endless section, and keeps the old file" {
  song_of(["intro"]).write(fake_folder())
  before = copy Fs.files
  var song = Song(Grid(24))
  song.add("endless", [Pattern.parse("kick", "x")], :bars(1 << 50))
  expect song.write(fake_folder().with_max_file_size(1000)) fails io.Error {
    reason: :too_large,
    ..,
  }

  expect Fs.files == before
}

test "any name reads back" (name: Name) {
  var song = Song(Grid(3, swing_ticks: 2))
  song.add(name, [Pattern.parse(name, "xx.")], :bars(1))
  song.add(" end 7 ", [Pattern.parse(" 12 hit ", ".x")], :until_realigned)
  song.add("rest", [], :bars(1))
  song.write(fake_folder())
  expect_reads_back(song)
}

test "each section of a long chain reads back from its own file" {
  song = song_of(List.filled_by(1001, index => "part {index}").map(name => name[..]))
  song.write(fake_folder())
  expect Fs.files.size == 1001
  expect fake_folder().readable.read_text("section-1001.drums").contains("section part 1000\n")
  expect_reads_back(song)
}

test "a section of several megabytes reads back, unless the grant limits it" {
  var song = Song(Grid(24, swing_ticks: 8))
  song.add("long", [Pattern.parse("a long name ".repeat(100), "xx.")], :bars(200))
  song.write(fake_folder())
  size = fake_folder().readable.read("section-001.drums").size
  expect size > 3_000_000
  expect_reads_back(song)
  expect read_section(fake_folder().with_max_file_size(size).readable, 0) succeeds
  expect read_section(fake_folder().with_max_file_size(size - 1).readable, 0) fails io.Error {
    reason: :too_large,
    ..,
  }
}

test "a step with hundreds of patterns, or a very long name, reads back" {
  var song = Song(Grid(24, swing_ticks: 8, steps_per_bar: 2))
  song.add("crowd", List.filled_by(300, at => Pattern.parse("drum {at}", "x")), :bars(1))
  song.add("é".repeat(100_000), [Pattern.parse("ü".repeat(100_000), "x")], :bars(1))
  song.write(fake_folder())
  expect_reads_back(song)
}

test "a section that was never written is missing" {
  song_of(["intro"]).write(fake_folder())
  expect read_section(fake_folder().readable, 1) fails io.Error { reason: :missing, .. }
}

// This shares no event with `song_of`, so a file that mixed the two would match neither.
fn other_song_of(names: [Str]) -> Song {
  var song = Song(Grid(10, swing_ticks: 3, steps_per_bar: 6))
  for name in names { song.add(name, [Pattern.parse("snare", ".xx")], :bars(1)) }
  song
}

fn expect_whole_files(song: Song, other: Song) {
  for index, section in song.sections {
    clip = read_section(fake_folder().readable, index)
    expect clip == clip_of(section) or clip == clip_of(other.sections[index])
  }
}

test "a crash or a failing disk leaves every file whole, and a success is never partial" {
  earlier = other_song_of(["a", "b", "c"])
  earlier.write(fake_folder())
  song = song_of(["intro", "outro"])
  is_written = simulate(() => sim.with_crashes(() => {
    song.write(fake_folder()) catch _ { return false }
    true
  }))

  Disk.restart(Sim.below(9))
  expect_whole_files(song, earlier)
  if is_written {
    expect_reads_back(song)
    expect not Fs.files.has("section-003.drums")
  }
}

test "wherever the power or the disk fails, files stay whole, and writing again mends the song" {
  earlier = other_song_of(["a", "b", "c", "d"])
  earlier.write(fake_folder())
  song = song_of(["intro", "outro"])
  is_written = write_with_each_fault(song, most_changes: 24)
  expect_whole_files(song, earlier)
  if not is_written { song.write(fake_folder()) }

  expect_reads_back(song)
  expect file_names() == ["section-001.drums", "section-002.drums"]
}

test "a reader sees the old section or the new one while a song is written" {
  earlier = other_song_of(["a", "b"])
  earlier.write(fake_folder())
  song = song_of(["intro", "outro"])
  simulate(only: [], () => {
    _ = tasks.map([true, false, false], is_writer => {
      if is_writer { song.write(fake_folder()) } else { expect_whole_files(song, earlier) }
    })
  })

  expect_reads_back(song)
}

test "two writers at once never mix their lines in a file" {
  songs = [other_song_of(["a", "b"]), song_of(["intro", "outro"])]
  songs[0].write(fake_folder())
  simulate(() => {
    _ = tasks.map(songs, song => song.write(fake_folder()) catch _ {})
  })

  expect_whole_files(songs[0], songs[1])
}
