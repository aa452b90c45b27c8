import grants { fake_folder }
import io
import polymeter { Grid, Pattern, Song }
import system { FakeDisk }
import ./helpers { read_song }

with Fs, Disk, FileInfo, FileControl = FakeDisk.new()

// Each part is one drum's steps, and a number of bars.
fn song_of(drum: Str, parts: [(Str, Int)]) -> Song {
  var song = Song(Grid(24, swing_ticks: 8))
  for at, (steps, bars) in parts {
    song.add("part {at + 1}", [Pattern.parse(drum, steps)], :bars(bars))
  }

  song
}

fn kicks() -> Song { song_of("kick", [("x...", 1), ("x...", 1), ("x...", 1)]) }
fn snares() -> Song { song_of("snare", [("..x.", 1), ("..x.", 100), ("..x.", 1)]) }

test "a write that fails partway leaves a song that's refused until it's written again" {
  kicks().write(fake_folder())
  expect snares().write(fake_folder().with_max_file_size(1000)) fails io.Error { .. }
  expect read_song(fake_folder().readable) fails _
}
