// Plays drum patterns of different lengths against each other, chains them into a song, and writes
// each section to a text file.

pub module

must be proved
must only panic explicitly

import grants
import io
import system
import ./src/event
import ./src/fill
import ./src/grid
import ./src/joining
import ./src/name { is_name }
import ./src/pattern
import ./src/identity { Place, song_id }
import ./src/reading { SectionFile }
import ./src/section
import ./src/writing

pub type Grid = grid.Grid
pub type GridError = grid.GridError
pub type Name = name.Name
pub type Pattern = pattern.Pattern
pub type PatternError = pattern.PatternError
pub type Fill = fill.Fill
pub type Length = section.Length
pub type Section = section.Section
pub type SectionError = section.SectionError
pub type Event = event.Event
pub type EventKind = event.EventKind
pub type Clip = reading.Clip
pub type FormatError = reading.FormatError
pub type FormatProblem = reading.FormatProblem
pub type SongError = joining.SongError
pub type SongProblem = joining.SongProblem

// A chain of sections on one grid. The patterns follow the song's clock, so one that's in two
// sections plays straight across the join.
pub type Song { pub readonly grid: Grid, pub readonly sections: List<Section> }
  claim every each in @sections { each.grid == @grid }
  claim every at, each in @sections {
    each.start_step == if at == 0 { 0 } else { @sections[at - 1].end_step }
  }

pub fn Song.new(grid: Grid) -> Song {
  claim result.grid == grid and result.sections.is_empty()

  Song { grid, sections: [] }
}

// How many steps the song lasts so far.
pub fn Song.end_step(self) -> Int {
  claim result == @sections.sum(each => each.end_step - each.start_step)

  proof lengths_add_up(self, @sections.size)
  @sections.last()?.end_step else 0
}

proof fn lengths_add_up(song: Song, count: Int) {
  require 0 <= count <= song.sections.size
  decreases count
  claim song.sections[..count].sum(each => each.end_step - each.start_step)
    == if count == 0 { 0 } else { song.sections[count - 1].end_step }

  if count > 0 { lengths_add_up(song, count - 1) }
}

// Adds a section to the end of the song. One with no patterns is a rest, apart from its fills. With
// `finishes_bar`, it plays on to the next bar line, unless it would end on one anyway.
pub fn Song.add(
  edit self,
  name: Str,
  patterns: [Pattern],
  length: Length,
  finishes_bar: Bool = false,
  fills: [Fill] = [],
) fails SectionError {
  spec start = (old self).end_step()

  claim @grid == old @grid
  claim if fails { @sections == old @sections }
  claim if succeeds {
    @sections.last() is some(added)
      and @sections == old @sections + [added]
      and added.name == name
      and added.patterns == patterns
      and added.fills == fills
      and section.is_planned_end(@grid, patterns, length, finishes_bar, start, added.end_step)
  }

  // A section that makes sense is only refused if its ticks wouldn't fit in an Int.
  claim every end: Int {
    if section.is_planned_end(@grid, patterns, length, finishes_bar, start, end)
        and @grid.reaches(end) {
      succeeds
        == (is_name(name)
          and section.have_distinct_names(patterns)
          and fill.do_fit(fills, start, end)
          and section.can_lay_back(@grid, patterns, fills, start, end))
    }
  }

  @sections.push(section.plan(name, @grid, patterns, length, @end_step(), finishes_bar, fills))
}

// Saves each section in a file of its own, in place of any song that the folder held. The folder is
// created if it's missing. Each file is replaced whole or not at all, but a failure can leave some
// files from each song, which `read_song` refuses until it's written again.
pub fn Song.write(self, folder: grants.Writable) fails io.Error uses files {
  claim never uses files except [grants.Writable.make_folders, save_section, remove_sections]

  // The only folder that it asks for is the granted one.
  claim before grants.Writable.make_folders(_, made, _) { made == "." }
  claim if succeeds { grants.Writable.make_folders returned _ }

  // Every section is saved under its own index, marked as this song's, and nothing else is saved.
  claim before save_section(_, index, place, saved) {
    @sections.get(index) == saved and place == place_in(self, index)
  }

  claim if succeeds {
    every at in 0..@sections.size { save_section(index: at) returned _ }
  }

  // Only an earlier song's extra sections are removed, and they are even if this song has none.
  claim before remove_sections(_, first) { first == @sections.size }
  claim if succeeds { remove_sections returned _ }

  folder.make_folders(".")
  id = song_id(@sections)
  for index, each in @sections {
    place = Place { song_id: id, number: index + 1, section_count: @sections.size }
    save_section(folder, index, place, each)
  }

  remove_sections(folder, first: @sections.size)
}

spec fn place_in(song: Song, index: Int) -> Place? {
  if not (0 <= index < song.sections.size) { return none }
  Place { song_id: song_id(song.sections), number: index + 1, section_count: song.sections.size }
}

fn save_section(folder: grants.Writable, index: Size, place: Place, saved: Section) fails io.Error {
  // It makes one save, to that section's file, and only succeeds if all of its text was saved.
  claim never uses files except [grants.Writable.save_with]
  claim grants.Writable.save_with.calls.size == 1 and writing.write.calls.size <= 1
  claim before grants.Writable.save_with(_, file, _) { file == file_name(index) }
  claim if succeeds {
    grants.Writable.save_with returned _
      and any writing.write returned text { text == writing.file_bytes(place, saved) }
  }

  folder.save_with(file_name(index), add => { _ = writing.write(place, saved, add) })
}

// Removes the files for the sections from the index `first` on. A folder with such a name isn't a
// section, so it's left alone.
fn remove_sections(folder: grants.Writable, first: Size) fails io.Error {
  // No other file is touched.
  claim never uses files except [
    grants.Readable.list_names,
    grants.Readable.stat,
    grants.Writable.remove,
  ]
  claim before grants.Writable.remove(_, removed, _) {
    is_file_from(first, removed) and is_folder(name: removed) returned false
  }

  // None that the folder lists is left.
  claim before grants.Readable.list_names(_, place) { place == "." }
  claim if succeeds {
    last grants.Readable.list_names returned names and every found in names {
      if is_file_from(first, found) { is_cleared(found) }
    }
  }

  // `read_song` looks for the first file by name, so it has to go even if a disk that ignores case
  // would list it as Section-001.drums.
  if first == 0 and not is_folder(folder.readable, file_name(0)) { folder.remove(file_name(0)) }

  listed = folder.readable.list_names(".")
  for at, found in listed {
    invariant every done in listed[..at] {
      if is_file_from(first, done) { is_cleared(done) }
    }

    if index_of_file(found) is some(index) and index >= first {
      if not is_folder(folder.readable, found) { folder.remove(found) }
    }
  }
}

spec fn is_cleared(found: Str) -> Bool {
  grants.Writable.remove(name: found) returned _ or is_folder(name: found) returned true
}

// A link to a folder doesn't count as one.
fn is_folder(folder: grants.Readable, name: Str) -> Bool fails io.Error {
  claim before grants.Readable.stat(_, asked) { asked == name }
  claim if succeeds {
    last grants.Readable.stat returned stat and result == (stat?.kind == :folder)
  }

  folder.stat(name)?.kind == :folder
}

spec fn is_file_from(first: Int, found: Str) -> Bool {
  any index: Size { index >= first and found == file_name(index) }
}

// The file for `song.sections[index]`, so the first is section-001.drums. A section's own name is
// left out, since it could hold a slash, or be used twice.
pub fn file_name(index: Size) -> Text { "section-{(index + 1).zero_pad(3)}.drums" }

// Undoes `file_name`. It's none for any other file, even one such as section-1.drums.
fn index_of_file(found: Str) -> Size? {
  claim if result is some(index) { found == file_name(index) }
  claim every index: Size {
    if found == file_name(index) { result == index }
  }

  number = try found.strip_prefix("section-")?.strip_suffix(".drums")?.to_int()
  if number < 1 { return none }
  index = try Size.of(number - 1)
  if found == file_name(index) { index } else { none }
}

// Reads back the file that was written for `song.sections[index]`.
pub fn read_section(folder: grants.Readable, index: Size) -> Clip fails io.Error | FormatError
    uses files.read {
  // It reads that section's file and no other, and the only limit on its size is the grant's.
  claim never uses files except [grants.Readable.read]
  claim grants.Readable.read.calls.size == 1
  claim before grants.Readable.read(_, file, max_bytes) {
    file == file_name(index) and max_bytes == system.no_limit
  }

  // If the file holds a section's text, in either version, the result is that section.
  claim every grants.Readable.read returned bytes {
    every place: Place? {
      every written: Section {
        if bytes == writing.file_bytes(place, written) { succeeds and result.is_copy_of(written) }
      }
    }
  }

  // Whatever it holds, the events are in order, inside a section that ends after it starts.
  claim if succeeds { grants.Readable.read returned _ and result.is_in_order() }
  claim if succeeds { result.is_on_grid() }

  reading.parse(folder.read(file_name(index))).clip
}

// Reads every section of the song in a folder, in order. It refuses unless the folder's section
// files are all of one song. If there are none, that's a song with no sections.
pub fn read_song(folder: grants.Readable) -> List<Clip> fails io.Error | SongError uses files.read {
  claim never uses files except [has_file, read_sections, first_file_from]

  // The result is what `read_sections` gave, and is only empty if there's no first file.
  claim if succeeds {
    (last read_sections returned sections and result == sections)
      or (result.is_empty() and has_file(name: file_name(0)) returned false)
  }

  // No section file is left over, and it has no other reason of its own to refuse.
  claim if succeeds { first_file_from(first: result.size) returned none }
  claim if fails SongError(_) { read_sections failed _ or first_file_from returned some(_) }
  claim before read_sections(_) { has_file(name: file_name(0)) returned true }
  claim before first_file_from(_, first) {
    (last read_sections returned sections and first == sections.size)
      or (first == 0 and has_file(name: file_name(0)) returned false)
  }

  // The song's own files are looked up by name. A listing can miss one that's being replaced, and
  // on a disk that ignores case, it can spell one differently.
  clips = if has_file(folder, file_name(0)) { read_sections(folder) } else { [] }
  if first_file_from(folder, first: clips.size) is some(index) {
    if clips.is_empty() { refuse(0, :missing) }
    refuse(index, :past_the_end)
  }

  clips
}

// Reads the first section, and as many more as it says that its song has.
fn read_sections(folder: grants.Readable) -> List<Clip> fails io.Error | SongError {
  claim never uses files except [read_file]

  // However the files of some songs are mixed up, and even if they change as it reads, the result
  // is all of one of those songs. Keeping them by id supposes that no two have the same one.
  claim every written: Map<Text, Song> {
    if succeeds and are_reads_from(written) {
      any _, song in written { are_copy_of(result, song) }
    }
  }

  // If a song's files are all in place, and can be read, the result is that song.
  claim every song: Song {
    every id: Text {
      if song.sections.size >= 1 and are_reads_in_place(song, id) {
        (succeeds and are_copy_of(result, song))
          or any read_file(_, index) failed _ { index < song.sections.size }
      }
    }
  }

  // Even if the files have been edited, the sections' ticks make sense, and join up.
  claim if succeeds { result.size >= 1 and joining.are_joined(result) }
  claim if succeeds {
    every clip in result { clip.is_in_order() and clip.is_on_grid() }
  }

  var clips = List<Clip>(), previous: Place? = none
  while clips.size < (previous?.section_count else 1) {
    invariant (previous?.number else 0) == clips.size
    invariant every written: Map<Text, Song> {
      if are_reads_from(written) and previous is some(place) {
        written.get(place.song_id) is some(song)
          and song.sections.size == place.section_count
          and are_start_of(clips, song)
      }
    }

    invariant every song: Song {
      every id: Text {
        if song.sections.size >= 1 and are_reads_in_place(song, id) and previous is some(place) {
          place.song_id == id
            and song.sections.size == place.section_count
            and are_start_of(clips, song)
        }
      }
    }

    file = read_file(folder, clips.size)
    if joining.refusal(previous, clips, file) is some(problem) { refuse(clips.size, problem) }
    previous = file.place
    clips.push(take file.clip)
  }

  clips
}

spec fn are_copy_of(clips: [Clip], song: Song) -> Bool {
  clips.size == song.sections.size and are_start_of(clips, song)
}

spec fn are_start_of(clips: [Clip], song: Song) -> Bool {
  clips.size <= song.sections.size
    and every at, clip in clips { clip.is_copy_of(song.sections[at]) }
}

// Whether each file that's been read is one that was written for one of these songs.
spec fn are_reads_from(songs: Map<Text, Song>) -> Bool {
  every read_file returned file {
    file.place is some(place) and songs.get(place.song_id) is some(song) and is_from(file, song)
  }
}

// Whether each of this song's names that's been read held the file that was written under it.
spec fn are_reads_in_place(song: Song, id: Str) -> Bool {
  every read_file(_, index) returned file {
    if index < song.sections.size {
      file.place is some(place)
        and place.song_id == id
        and place.number == index + 1
        and is_from(file, song)
    }
  }
}

spec fn is_from(file: SectionFile, song: Song) -> Bool {
  file.place is some(place)
    and place.section_count == song.sections.size
    and file.clip.is_copy_of(song.sections[place.number - 1])
}

fn read_file(folder: grants.Readable, index: Size) -> SectionFile fails io.Error | SongError {
  // As in `read_section`, it makes one read, and a section's text gives that section and its place.
  claim never uses files except [grants.Readable.read]
  claim grants.Readable.read.calls.size == 1
  claim before grants.Readable.read(_, file, max_bytes) {
    file == file_name(index) and max_bytes == system.no_limit
  }

  claim every grants.Readable.read returned bytes {
    every place: Place? {
      every written: Section {
        if bytes == writing.file_bytes(place, written) {
          succeeds and result.place == place and result.clip.is_copy_of(written)
        }
      }
    }
  }

  claim if succeeds { grants.Readable.read returned _ }
  claim if succeeds { result.clip.is_in_order() and result.clip.is_on_grid() }

  bytes = folder.read(file_name(index)) catch error {
    if error.reason is :missing | :is_folder { refuse(index, :missing) }
    fail error
  }

  reading.parse(bytes) catch error { refuse(index, :damaged(error)) }
}

// The lowest index from `first` on that has a file in the folder.
fn first_file_from(folder: grants.Readable, first: Size) -> Size? fails io.Error {
  claim before grants.Readable.list_names(_, listed) { listed == "." }
  claim if succeeds and result is some(index) {
    index >= first and has_file(name: file_name(index)) returned true
  }

  claim if succeeds {
    last grants.Readable.list_names returned names and is_none_before(result, first, names)
  }

  var lowest: Size? = none
  for found in folder.list_names(".") {
    invariant if lowest is some(index) {
      index >= first and has_file(name: file_name(index)) returned true
    }

    if index_of_file(found) is some(index) and index >= first and has_file(folder, found) {
      lowest = min(index, lowest else index)
    }
  }

  lowest
}

// Whether none of the names is a section's file from the index `first` up to `end`, if there is
// one.
spec fn is_none_before(end: Size?, first: Int, names: [Text]) -> Bool {
  every found in names {
    if index_of_file(found) is some(index) and first <= index < (end else index + 1) {
      has_file(name: found) returned false
    }
  }
}

// Like `write`, this takes anything but a folder for a file, even a link that leads nowhere.
fn has_file(folder: grants.Readable, name: Str) -> Bool fails io.Error {
  claim before grants.Readable.stat(_, asked) { asked == name }
  claim if succeeds {
    last grants.Readable.stat returned stat
      and result == (stat is not none and stat?.kind != :folder)
  }

  folder.stat(name) is some(stat) and stat.kind != :folder
}

fn refuse(index: Size, problem: SongProblem) -> never fails SongError {
  fail SongError { file: file_name(index), problem }
}
