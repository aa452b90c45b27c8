// Whatever is already in the folder under the names past a song's end, a write succeeds, no old
// section can be read afterward, and nothing else is lost. Until then, `read_song` refuses an old
// section.

import file_changes
import file_details { make_symlink }
import grants { fake_folder }
import io
import polymeter { Grid, Song, file_name, read_section, read_song }
import system { FakeDisk }
import ./helpers { expect_reads_back, file_names, kicks, refusal, song_of }

with Fs, Disk, FileInfo, FileControl = FakeDisk.new()

type Leftover = nothing | section | link_to_file | link_to_folder | empty_folder | full_folder

const old_section = "polymeter 1\nsection old\nticks-per-step 24\nstart 0\nend 384\n"

fn leave(leftover: Leftover, name: Str) {
  match leftover {
    :nothing => {}
    :section => io.save("song/{name}", old_section)
    :link_to_file => make_symlink("takes/first", at: "song/{name}")
    :link_to_folder => make_symlink("takes", at: "song/{name}")
    :empty_folder => io.make_folders("song/{name}")
    :full_folder => Fs.write_file("song/{name}/take.wav", "keep")
  }
}

test "a write removes every old section, and no folder" {
  leftovers = [each(Leftover.all), each(Leftover.all), each(Leftover.all)]
  Fs.write_file("song/takes/first", old_section)
  for at, leftover in leftovers { leave(leftover, file_name(1 + at)) }

  folder = grants.writable("song")
  var song = Song(Grid(24))
  song.add("new", [], :bars(1))
  song.write(folder)

  expect read_section(folder.readable, 0).name == "new"
  expect read_song(folder.readable).map(clip => clip.name) == ["new"]
  expect io.read_text("song/takes/first") == old_section
  for at, leftover in leftovers {
    name = file_name(1 + at)
    expect read_section(folder.readable, 1 + at) fails io.Error { .. }
    expect folder.readable.list_names(".").has(name) == (leftover is :empty_folder | :full_folder)
    if leftover == :full_folder { expect io.read_text("song/{name}/take.wav") == "keep" }
  }
}

test "a song with no sections keeps a folder that has the first section's name" {
  leave(each(:empty_folder, :full_folder), file_name(0))
  Song(Grid(24)).write(grants.writable("song"))
  expect Fs.is_folder("song/section-001.drums") and read_song(grants.readable("song")) == []
}

test "a write fails if a folder has a name that the song needs, and keeps the folder" {
  leave(each(:empty_folder, :full_folder), file_name(0))
  before = copy Fs.files
  var song = Song(Grid(24))
  song.add("new", [], :bars(1))
  expect song.write(grants.writable("song")) fails io.Error { reason: :is_folder, .. }
  expect Fs.is_folder("song/section-001.drums") and Fs.files == before
}

test "a killed write's hidden file is ignored, and is cleared up as README.md says" {
  var song = Song(Grid(24))
  song.add("new", [], :bars(1))
  song.write(grants.writable("song"))
  Fs.write_file("song/.section-002.drums.dabf5ab01e9f8719.saving~", "polymeter 2\n")
  expect read_song(grants.readable("song")).size == 1
  expect file_changes.remove_temps("song") == 1
  expect io.list_names("song") == ["section-001.drums"]
  expect file_changes.remove_temps("nowhere") fails io.Error { reason: :missing, .. }
}

test "a shorter song leaves no old sections behind, and other files alone" {
  others: List<Text> = [
    "notes.txt", "section-000.drums", "section-003.drums.bak", "section-3.drums",
  ]
  for other in others { Fs.files[other] = [] }
  song_of(List<Str>.filled(1001, "old")).write(fake_folder())
  expect Fs.files.has("section-1001.drums")

  song = song_of(["intro", "outro"])
  song.write(fake_folder())
  expect file_names() == (others + ["section-001.drums", "section-002.drums"]).sorted()
  expect_reads_back(song)
}

test "a song with no sections removes every section file" {
  song_of(["intro", "outro"]).write(fake_folder())
  Fs.files["notes.txt"] = copy "keep".bytes
  song_of([]).write(fake_folder())
  expect file_names() == ["notes.txt"]
}

test "old sections are removed even if their numbers have gaps" {
  for name in ["section-002.drums", "section-007.drums", "section-12345.drums"] {
    Fs.files[name] = []
  }

  song_of(["intro"]).write(fake_folder())
  expect file_names() == ["section-001.drums"]
}

test "a folder that's named like an old section doesn't keep later ones from being removed" {
  Fs.files["section-003.drums/take.wav"] = copy "keep".bytes
  Fs.files["section-004.drums"] = []
  song_of(["intro", "outro"]).write(fake_folder())
  expect file_names() == ["section-001.drums", "section-002.drums", "section-003.drums/take.wav"]
}

test "a leftover past the song's end is named, and not the gap before it" {
  kicks().write(fake_folder())
  Fs.files["section-005.drums"] = io.read("section-003.drums")
  expect refusal() == ("section-005.drums", :past_the_end)
}

test "the leftover with the lowest number is named" {
  kicks().write(fake_folder())
  for name in ["section-1000.drums", "section-999.drums", "section-004.drums"] {
    Fs.files[name] = []
    expect refusal() == (name, :past_the_end)
  }
}

test "a link past the song's end is a leftover, wherever it leads" {
  kicks().write(fake_folder())
  make_symlink(each("section-001.drums", ".", "nowhere"), at: "section-004.drums")
  expect refusal() == ("section-004.drums", :past_the_end)
}
