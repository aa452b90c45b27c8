// Links that someone has left in the granted folder mustn't let the package reach outside it.

import file_details { make_symlink }
import grants
import io
import polymeter { read_section, read_song }
import system { FakeDisk }
import ./helpers { song_of }

with Fs, Disk, FileInfo, FileControl = FakeDisk.new()

// Makes an empty folder to grant, beside one that holds another song.
fn granted_folder() -> grants.Writable {
  song_of(["private"]).write(grants.writable("outside"))
  io.make_folders("song")
  grants.writable("song")
}

fn files_outside() -> List<(Text, List<u8>)> {
  Fs.files.filter_map((path, bytes) => if path.starts_with("song/") { none } else { (path, bytes) })
}

test "a section isn't written through a link that leads out of the folder" {
  folder = granted_folder()
  make_symlink(
    each("../outside/section-001.drums", "/here/outside/section-001.drums", "../outside/new"),
    at: "song/section-002.drums",
  )

  before = files_outside()
  expect song_of(["intro", "outro"]).write(folder) fails io.Error {
    path: "section-002.drums",
    reason: :denied,
    ..,
  }

  expect files_outside() == before
}

test "a section isn't read through a link that leads out of the folder" {
  folder = granted_folder()
  make_symlink("../outside/section-001.drums", at: "song/section-001.drums")
  expect io.read_text(Path.any_links("song/section-001.drums")).contains("section private\n")
  expect read_section(folder.readable, 0) fails io.Error { reason: :denied, .. }
  expect read_song(folder.readable) fails io.Error {
    path: "section-001.drums",
    reason: :denied,
    ..,
  }
}

test "an old section that's a link is removed, and what it leads to is kept" {
  folder = granted_folder()
  make_symlink(each("../outside/section-001.drums", "../outside"), at: "song/section-002.drums")
  before = files_outside()
  song_of(["intro"]).write(folder)
  expect folder.readable.list_names(".") == ["section-001.drums"]
  expect files_outside() == before
}

test "a link with any other name is left alone, and isn't followed" {
  folder = granted_folder()
  make_symlink("../outside", at: "song/samples")
  before = files_outside()
  song_of([]).write(folder)
  expect folder.readable.list_names(".") == ["samples"]
  expect files_outside() == before
}

test "a link between two sections' files doesn't let one overwrite the other" {
  folder = granted_folder()
  make_symlink("section-001.drums", at: "song/section-002.drums")
  expect song_of(["intro", "outro"]).write(folder) fails io.Error { reason: :denied, .. }
  expect read_section(folder.readable, 0).name == "intro"
}

test "a file that also has a name outside the folder keeps its contents there" {
  folder = granted_folder()
  file_details.make_hard_link("outside/section-001.drums", at: "song/section-001.drums")
  song_of(["intro"]).write(folder)
  expect read_section(folder.readable, 0).name == "intro"
  expect read_section(grants.readable("outside"), 0).name == "private"
}
