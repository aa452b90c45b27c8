import grants { fake_folder }
import io
import polymeter { Clip, Grid, Name, Pattern, Song, read_section }
import system { FakeDisk }

with Fs, Disk, FileInfo, FileControl = FakeDisk.new()

// Each section is one bar of four steps.
fn song_of(names: [Str]) -> Song {
  var song = Song(Grid(24, swing_ticks: 8, steps_per_bar: 4))
  patterns = [Pattern.parse("kick", "x..."), Pattern.parse("open hat", "x.x")]
  for name in names { song.add(name, patterns, :bars(1)) }
  song
}

fn file_names() -> List<Text> { Fs.files.keys().sorted() }

test "the format, worked by hand" {
  song_of(["intro", "verse 1"]).write(fake_folder())
  expect file_names() == ["section-001.drums", "section-002.drums"]
  expect fake_folder().readable.read_text("section-002.drums") == """
    polymeter 1
    section verse 1
    ticks-per-step 24
    start 96
    loop 96 kick
    hit 96 kick
    hit 128 open hat
    loop 144 open hat
    hit 144 open hat
    end 192

    """
}

test "a section's name doesn't choose its file" {
  song_of(["../outside", "/etc/passwd", "chorus", "chorus"]).write(fake_folder())
  expect file_names() == [1, 2, 3, 4].map(number => "section-00{number}.drums")
}

test "the folder's size limit stops an endless section, and keeps the old file" {
  song_of(["intro"]).write(fake_folder())
  before = copy Fs.files
  var song = Song(Grid(24))
  song.add("endless", [Pattern.parse("kick", "x")], :bars(1 << 50))
  expect song.write(fake_folder().with_max_file_size(1000)) fails io.Error {
    reason: :too_large,
    ..,
  }

  expect Fs.files == before
}

fn expect_reads_back(song: Song) {
  for index, section in song.sections {
    expect read_section(fake_folder().readable, index) == Clip {
      name: section.name,
      ticks_per_step: song.grid.ticks_per_step,
      start_tick: section.start_tick(),
      end_tick: section.end_tick(),
      events: section.events(),
    }
  }
}

test "any name reads back" (name: Name) {
  var song = Song(Grid(3, swing_ticks: 2))
  song.add(name, [Pattern.parse(name, "xx.")], :bars(1))
  song.add(" end 7 ", [Pattern.parse(" 12 hit ", ".x")], :until_realigned)
  song.add("rest", [], :bars(1))
  song.write(fake_folder())
  expect_reads_back(song)
}

test "a section that was never written is missing" {
  song_of(["intro"]).write(fake_folder())
  expect read_section(fake_folder().readable, 1) fails io.Error { reason: :missing, .. }
}
