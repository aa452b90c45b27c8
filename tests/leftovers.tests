// Whatever is already in the folder under the names past a song's end, a write succeeds, no old
// section can be read afterward, and nothing else is lost.

import file_changes
import file_details { make_symlink }
import grants
import io
import polymeter { Grid, Song, file_name, read_section, read_song }
import system { FakeDisk }

with Fs, Disk, FileInfo, FileControl = FakeDisk.new()

type Leftover = nothing | section | link_to_file | link_to_folder | empty_folder | full_folder

const old_section = "polymeter 1\nsection old\nticks-per-step 24\nstart 0\nend 384\n"

fn leave(leftover: Leftover, name: Str) {
  match leftover {
    :nothing => {}
    :section => io.save("song/{name}", old_section)
    :link_to_file => make_symlink("takes/first", at: "song/{name}")
    :link_to_folder => make_symlink("takes", at: "song/{name}")
    :empty_folder => io.make_folders("song/{name}")
    :full_folder => Fs.write_file("song/{name}/take.wav", "keep")
  }
}

test "a write removes every old section, and no folder" {
  leftovers = [each(Leftover.all), each(Leftover.all), each(Leftover.all)]
  Fs.write_file("song/takes/first", old_section)
  for at, leftover in leftovers { leave(leftover, file_name(1 + at)) }

  folder = grants.writable("song")
  var song = Song(Grid(24))
  song.add("new", [], :bars(1))
  song.write(folder)

  expect read_section(folder.readable, 0).name == "new"
  expect read_song(folder.readable).map(clip => clip.name) == ["new"]
  expect io.read_text("song/takes/first") == old_section
  for at, leftover in leftovers {
    name = file_name(1 + at)
    expect read_section(folder.readable, 1 + at) fails io.Error { .. }
    expect folder.readable.list_names(".").has(name) == (leftover is :empty_folder | :full_folder)
    if leftover == :full_folder { expect io.read_text("song/{name}/take.wav") == "keep" }
  }
}

test "a song with no sections keeps a folder that has the first section's name" {
  leave(each(:empty_folder, :full_folder), file_name(0))
  Song(Grid(24)).write(grants.writable("song"))
  expect Fs.is_folder("song/section-001.drums") and read_song(grants.readable("song")) == []
}

test "a write fails if a folder has a name that the song needs, and keeps the folder" {
  leave(each(:empty_folder, :full_folder), file_name(0))
  before = copy Fs.files
  var song = Song(Grid(24))
  song.add("new", [], :bars(1))
  expect song.write(grants.writable("song")) fails io.Error { reason: :is_folder, .. }
  expect Fs.is_folder("song/section-001.drums") and Fs.files == before
}

test "a killed write's hidden file is ignored, and is cleared up as README.md says" {
  var song = Song(Grid(24))
  song.add("new", [], :bars(1))
  song.write(grants.writable("song"))
  Fs.write_file("song/.section-002.drums.dabf5ab01e9f8719.saving~", "polymeter 2\n")
  expect read_song(grants.readable("song")).size == 1
  expect file_changes.remove_temps("song") == 1
  expect io.list_names("song") == ["section-001.drums"]
  expect file_changes.remove_temps("nowhere") fails io.Error { reason: :missing, .. }
}
