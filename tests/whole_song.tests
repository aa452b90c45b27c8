// What `read_song` gives for a folder, and which file it names if it refuses.

import codec
import grants { fake_folder }
import io
import polymeter {
  Event, FormatError, Pattern, Song, SongError, SongProblem, file_name, read_section, read_song,
}
import sha256
import system { FakeDisk }
import ./helpers {
  bytes_of, clave, clips_of, closing, empty_song, kick, kicks, opening, refusal, snare, solo,
}

with Fs, Disk, FileInfo, FileControl = FakeDisk.new()

fn snares() -> Song { solo("snare", [("..x.", 1), ("..x.", 100), ("..x.", 1)]) }

fn spans() -> List<(Int, Int)> {
  read_song(fake_folder().readable).map(clip => (clip.start_tick, clip.end_tick))
}

test "a whole song is read, whatever other files and folders are beside it" {
  Fs.write_file(each("notes.txt", "section-4.drums", "section-000.drums"), "keep")
  io.make_folders("section-004.drums")
  kicks().write(fake_folder())
  clips = read_song(fake_folder().readable)
  expect clips == [0, 1, 2].map(index => read_section(fake_folder().readable, index))
  expect clips.map(clip => clip.events.size) == [8, 8, 8]
  expect spans() == [(0, 384), (384, 768), (768, 1152)]

  solo("kick", []).write(fake_folder())
  expect read_song(fake_folder().readable) == []
}

test "a write that fails partway leaves a song that's refused until it's written again" {
  kicks().write(fake_folder())
  expect snares().write(fake_folder().with_max_file_size(1000)) fails io.Error { .. }
  expect refusal() == ("section-002.drums", :other_song)
  expect [0, 1, 2].map(index => read_section(fake_folder().readable, index).events[0].pattern)
    == ["snare", "kick", "kick"]

  snares().write(fake_folder())
  expect spans() == [(0, 384), (384, 38784), (38784, 39168)]
}

test "a missing section is named, even if a folder has its name" {
  kicks().write(fake_folder())
  index = each(0..3)
  fake_folder().remove(file_name(index))
  if each(false, true) { fake_folder().make_folders(file_name(index)) }

  expect refusal() == (file_name(index), :missing)
}

test "a section under another's number is named" {
  kicks().write(fake_folder())
  Fs.files["section-002.drums"] = io.read("section-001.drums")
  expect refusal() == ("section-002.drums", :wrong_number)
}

test "a section of another song is named, though its names and ticks are the same" {
  solo("kick", [("x...", 1), ("x.x.", 1), ("x...", 1)]).write(grants.writable("other"))
  kicks().write(fake_folder())
  Fs.files["section-002.drums"] = io.read("other/section-002.drums")
  expect refusal() == ("section-002.drums", :other_song)
}

test "a file in the old format is read by itself, but not as a song" {
  Fs.write_file(
    "section-001.drums",
    "polymeter 1\nsection old\nticks-per-step 24\nstart 0\nhit 0 kick\nend 384\n",
  )

  expect read_section(fake_folder().readable, 0).events
    == [Event { tick: 0, kind: :hit, pattern: "kick" }]
  expect refusal() == ("section-001.drums", :old_format)
}

test "a file or a folder that can't be read isn't taken for a shorter song" {
  snares().write(fake_folder())
  expect read_song(fake_folder().with_max_file_size(1000).readable) fails io.Error {
    path: "section-002.drums",
    reason: :too_large,
    ..,
  }

  expect read_song(grants.readable("nowhere")) fails io.Error { reason: :missing, .. }
}

test "on a disk that ignores case, a song is read whole however its files are spelled" {
  Fs.ignores_case = true
  Fs.write_file(each("Section-001.drums", "Section-002.drums"), "")
  song = solo("kick", [("x...", 1), ("x.x.", 1)][..each(0..=2)])
  song.write(fake_folder())
  expect read_song(fake_folder().readable) == clips_of(song)
}

test "README.md's whole song reads back, and has the bytes that it always had" {
  hi_hat = Pattern.parse("hi-hat", "x.xx.x.")
  (roll, crash) = (closing("snare", "x.xxxxxx"), opening("crash", "x"))
  var song = empty_song()
  song.add("intro", [kick()], :bars(8))
  song.add("drift", [kick(), clave(), hi_hat], :cycles(1), finishes_bar: true, fills: [roll])
  song.add("chorus", [kick(), snare().laid_back(5), hi_hat], :bars(8), fills: [crash])
  expect codec.hex(sha256.sha256(bytes_of(song)))
    == "538cd3daca789b40655cc1a9acd73b8ec511d20e4630ccb3be0ef1b7e7e3388f"
  expect spans() == [(0, 3072), (3072, 6528), (6528, 9600)]
  expect read_song(fake_folder().readable).map(clip => clip.events.size) == [64, 269, 189]
}

test "a new folder whose first write failed reads as a song with no sections" {
  folder = grants.writable("new").with_max_file_size(1000)
  expect not Fs.is_folder("new")
  expect solo("kick", [("x", 100)]).write(folder) fails io.Error { reason: :too_large, .. }
  expect io.list_names("new").is_empty()
  expect read_song(folder.readable) == []
}

fn message_for(problem: SongProblem) -> Text { "{SongError { file: "a.drums", problem }}" }

test message_for {
  :missing      => "a.drums is missing"
  :damaged(FormatError { line_number: 5, problem: :unexpected_line }) =>
    "a.drums is damaged at line 5: this line doesn't belong here"
  :old_format   => "a.drums is in a format that doesn't say whose it is, so write the song again"
  :other_song   => "a.drums isn't from the same song as the files before it"
  :wrong_number => "a.drums holds a section that goes elsewhere in its song"
  :bad_start    => "a.drums doesn't start where the sections before it end"
  :past_the_end => "a.drums is left over past the song's end"
}
