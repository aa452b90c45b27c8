// Whatever writes fail or overlap, reading a whole song gives all of one that was written, or
// refuses. The songs here are nearly alike, since their mixes are the hardest to notice.

import cores
import grants { fake_folder }
import polymeter { Grid, Pattern, Song, file_name, read_song }
import sim
import system { FakeDisk }
import tasks
import ./helpers { clips_of, write_with_each_fault }

with Fs, Disk, FileInfo, FileControl = FakeDisk.new()

// How a song differs from the plain one, which has three sections of a bar each.
type Version =
  | plain
  | shorter
  | longer
  | less_swing
  | finer_steps
  | renamed_section
  | renamed_drum
  | other_steps
  | longer_loop
  | swapped_drums
  | longer_ending

fn variation(version: Version) -> Song {
  ticks_per_step = if version == :finer_steps { 48 } else { 24 }
  swing_ticks = if version == :less_swing { 7 } else { 8 }
  var song = Song(Grid(ticks_per_step, swing_ticks, steps_per_bar: 2))
  kick = Pattern.parse("kick", "xx")
  hat = Pattern.parse(
    if version == :renamed_drum { "ride" } else { "hat" },
    if version == :other_steps { ".x" } else if version == :longer_loop { "x.." } else { "x." },
  )

  patterns = if version == :swapped_drums { [hat, kick] } else { [kick, hat] }
  name = if version == :renamed_section { "other" } else { "part" }
  for _ in 0..2 { song.add(name, patterns, :bars(1)) }
  if version == :shorter { return song }

  song.add(name, patterns, :bars(if version == :longer_ending { 2 } else { 1 }))
  if version == :longer { song.add(name, patterns, :bars(1)) }
  song
}

fn expect_one_of(songs: [Song]) {
  clips = read_song(fake_folder().readable) catch _ { return }
  expect songs.any(song => clips == clips_of(song))
}

test "a folder with files from two songs, or some missing, is one of the songs or is refused" {
  songs = [variation(:plain), variation(each(Version.all))]
  for at, song in songs { song.write(grants.writable("song {at}")) }
  for index in 0..4 {
    // There's no song 2, so that leaves the file out.
    if Fs.files.get("song {each(0..=2)}/{file_name(index)}") is some(bytes) {
      Fs.files[file_name(index)] = copy bytes
    }
  }

  if Fs.files.keys().any(path => path.starts_with("section-")) { expect_one_of(songs) }
}

test "wherever a write stops, the folder is the old song or the new one, or is refused" {
  songs = [variation(:plain), variation(each(:shorter, :longer, :other_steps))]
  songs[0].write(fake_folder())
  is_written = write_with_each_fault(songs[1], most_changes: 32)
  expect_one_of(songs)
  if not is_written { songs[1].write(fake_folder()) }

  expect read_song(fake_folder().readable) == clips_of(songs[1])
}

test "a write that's killed leaves one song, or one that's refused" {
  songs = [variation(:longer), variation(:other_steps)]
  songs[0].write(fake_folder())
  simulate(() => sim.with_crashes(() => {
    expect_one_of(songs)
    songs[1].write(fake_folder()) catch _ {}
  }))

  expect_one_of(songs)
}

test "a save that a deadline stops leaves one song, or one that's refused until it's saved again" {
  songs = [variation(:longer), variation(:other_steps)]
  songs[0].write(fake_folder())
  deadline = 5ms * each(0..=8)
  simulate(() => tasks.limit_waits(deadline, () => {
    cores.without_blocking(() => songs[1].write(fake_folder())) catch _ {}
  }))

  expect_one_of(songs)
  cores.without_blocking(() => songs[1].write(fake_folder()))
  expect read_song(fake_folder().readable) == clips_of(songs[1])
}

test "readers get one song or a refusal, while two others are written at once and afterward" {
  songs = [
    variation(:plain),
    variation(:other_steps),
    variation(each(:shorter, :longer, :less_swing)),
  ]
  songs[0].write(fake_folder())
  simulate(() => {
    _ = tasks.map([1, 2, 0, 0], at => {
      if at > 0 {
        songs[at].write(fake_folder()) catch _ {}
      } else {
        for _ in 0..4 { expect_one_of(songs) }
      }
    })
  })

  expect_one_of(songs)
}
