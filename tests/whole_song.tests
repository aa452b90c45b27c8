import file_details { make_symlink }
import grants { fake_folder }
import io
import polymeter {
  Event, FormatError, Grid, Pattern, Song, SongError, SongProblem, file_name, read_section,
  read_song,
}
import system { FakeDisk }
import ./helpers { clips_of, edit_file, kicks, refusal, solo }

with Fs, Disk, FileInfo, FileControl = FakeDisk.new()

fn snares() -> Song { solo("snare", [("..x.", 1), ("..x.", 100), ("..x.", 1)]) }

fn spans() -> List<(Int, Int)> {
  read_song(fake_folder().readable).map(clip => (clip.start_tick, clip.end_tick))
}

test "a whole song is read, whatever other files and folders are beside it" {
  Fs.write_file(each("notes.txt", "section-4.drums", "section-000.drums"), "keep")
  io.make_folders("section-004.drums")
  kicks().write(fake_folder())
  clips = read_song(fake_folder().readable)
  expect clips == [0, 1, 2].map(index => read_section(fake_folder().readable, index))
  expect clips.map(clip => clip.events.size) == [8, 8, 8]
  expect spans() == [(0, 384), (384, 768), (768, 1152)]

  solo("kick", []).write(fake_folder())
  expect read_song(fake_folder().readable) == []
}

test "a write that fails partway leaves a song that's refused until it's written again" {
  kicks().write(fake_folder())
  expect snares().write(fake_folder().with_max_file_size(1000)) fails io.Error { .. }
  expect refusal() == ("section-002.drums", :other_song)
  expect [0, 1, 2].map(index => read_section(fake_folder().readable, index).events[0].pattern)
    == ["snare", "kick", "kick"]

  snares().write(fake_folder())
  expect spans() == [(0, 384), (384, 38784), (38784, 39168)]
}

test "a missing section is named, even if a folder has its name" {
  kicks().write(fake_folder())
  index = each(0..3)
  fake_folder().remove(file_name(index))
  if each(false, true) { fake_folder().make_folders(file_name(index)) }

  expect refusal() == (file_name(index), :missing)
}

test "a section under another's number is named" {
  kicks().write(fake_folder())
  Fs.files["section-002.drums"] = io.read("section-001.drums")
  expect refusal() == ("section-002.drums", :wrong_number)
}

test "a leftover past the song's end is named, and not the gap before it" {
  kicks().write(fake_folder())
  Fs.files["section-005.drums"] = io.read("section-003.drums")
  expect refusal() == ("section-005.drums", :past_the_end)
}

test "the leftover with the lowest number is named" {
  kicks().write(fake_folder())
  for name in ["section-1000.drums", "section-999.drums", "section-004.drums"] {
    Fs.files[name] = []
    expect refusal() == (name, :past_the_end)
  }
}

test "a section of another song is named, though its names and ticks are the same" {
  solo("kick", [("x...", 1), ("x.x.", 1), ("x...", 1)]).write(grants.writable("other"))
  kicks().write(fake_folder())
  Fs.files["section-002.drums"] = io.read("other/section-002.drums")
  expect refusal() == ("section-002.drums", :other_song)
}

test "a file whose hits were deleted or moved is still read in its song" {
  kicks().write(fake_folder())
  edit_file("section-002.drums", "hit 480 kick\n", "")
  expect read_song(fake_folder().readable).map(clip => clip.events.size) == [8, 7, 8]

  edit_file("section-001.drums", "hit 96 kick\n", "hit 100 kick\n")
  expect read_song(fake_folder().readable)[0].events[3].tick == 100
}

test "a file that's been edited out of its song is named" {
  kicks().write(fake_folder())
  (part, replacement, refused) = each(
    ("end 768", "end 792", ("section-003.drums", SongProblem.bad_start)),
    ("start 384", "start 360", ("section-002.drums", SongProblem.bad_start)),
    ("step 24", "step 12", ("section-002.drums", SongProblem.other_song)),
    ("count 3", "count 2", ("section-002.drums", SongProblem.other_song)),
  )

  edit_file("section-002.drums", part, replacement)
  expect refusal() == refused
}

test "a song has to start at tick 0" {
  kicks().write(fake_folder())
  edit_file("section-001.drums", "start 0\nloop 0 kick\nhit 0 kick\n", "start 24\n")
  expect refusal() == ("section-001.drums", :bad_start)
}

test "a damaged file is named before any later one that's wrong" {
  kicks().write(fake_folder())
  edit_file("section-002.drums", "end 768\n", "")
  fake_folder().remove("section-003.drums")
  Fs.files["section-004.drums"] = []
  expect refusal()
    == ("section-002.drums", :damaged(FormatError { line_number: 16, problem: :cut_short }))
}

test "a file in the old format is read by itself, but not as a song" {
  Fs.write_file(
    "section-001.drums",
    "polymeter 1\nsection old\nticks-per-step 24\nstart 0\nhit 0 kick\nend 384\n",
  )

  expect read_section(fake_folder().readable, 0).events
    == [Event { tick: 0, kind: :hit, pattern: "kick" }]
  expect refusal() == ("section-001.drums", :old_format)
}

test "a file or a folder that can't be read isn't taken for a shorter song" {
  snares().write(fake_folder())
  expect read_song(fake_folder().with_max_file_size(1000).readable) fails io.Error {
    path: "section-002.drums",
    reason: :too_large,
    ..,
  }

  expect read_song(grants.readable("nowhere")) fails io.Error { reason: :missing, .. }
}

test "a link past the song's end is a leftover, wherever it leads" {
  kicks().write(fake_folder())
  make_symlink(each("section-001.drums", ".", "nowhere"), at: "section-004.drums")
  expect refusal() == ("section-004.drums", :past_the_end)
}

test "on a disk that ignores case, a song is read whole however its files are spelled" {
  Fs.ignores_case = true
  Fs.write_file(each("Section-001.drums", "Section-002.drums"), "")
  song = solo("kick", [("x...", 1), ("x.x.", 1)][..each(0..=2)])
  song.write(fake_folder())
  expect read_song(fake_folder().readable) == clips_of(song)
}

fn message_for(problem: SongProblem) -> Text { "{SongError { file: "a.drums", problem }}" }

test message_for {
  :missing      => "a.drums is missing"
  :damaged(FormatError { line_number: 5, problem: :unexpected_line }) =>
    "a.drums is damaged at line 5: this line doesn't belong here"
  :old_format   => "a.drums is in a format that doesn't say whose it is, so write the song again"
  :other_song   => "a.drums isn't from the same song as the files before it"
  :wrong_number => "a.drums holds a section that goes elsewhere in its song"
  :bad_start    => "a.drums doesn't start where the sections before it end"
  :past_the_end => "a.drums is left over past the song's end"
}
