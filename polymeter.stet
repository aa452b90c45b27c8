// Plays drum patterns of different lengths against each other, chains them into a song, and writes
// each section to a text file.

pub module

must be proved
must only panic explicitly

import grants
import io
import ./src/event
import ./src/fill
import ./src/grid
import ./src/joining
import ./src/name { is_name }
import ./src/pattern
import ./src/identity { Place, song_id }
import ./src/reading { SectionFile }
import ./src/section
import ./src/section_files { entry_at, listed_from, read_file, remove_sections, save_section }

pub type Grid = grid.Grid
pub type GridError = grid.GridError
pub type Name = name.Name
pub type Pattern = pattern.Pattern
pub type PatternError = pattern.PatternError
pub type Fill = fill.Fill
pub type Length = section.Length
pub type Section = section.Section
pub type SectionError = section.SectionError
pub type Event = event.Event
pub type EventKind = event.EventKind
pub type Clip = reading.Clip
pub type FormatError = reading.FormatError
pub type FormatProblem = reading.FormatProblem
pub type SongError = joining.SongError
pub type SongProblem = joining.SongProblem

// A chain of sections on one grid. The patterns follow the song's clock, so one that's in two
// sections plays straight across the join.
pub type Song { pub readonly grid: Grid, pub readonly sections: List<Section> }
  claim every each in @sections { each.grid == @grid }
  claim every at, each in @sections {
    each.start_step == if at == 0 { 0 } else { @sections[at - 1].end_step }
  }

pub fn Song.new(grid: Grid) -> Song {
  claim result.grid == grid and result.sections.is_empty()

  Song { grid, sections: [] }
}

// How many steps the song lasts so far.
pub fn Song.end_step(self) -> Int {
  claim result == @sections.sum(each => each.end_step - each.start_step)

  proof lengths_add_up(self, @sections.size)
  @sections.last()?.end_step else 0
}

proof fn lengths_add_up(song: Song, count: Int) {
  require 0 <= count <= song.sections.size
  decreases count
  claim song.sections[..count].sum(each => each.end_step - each.start_step)
    == if count == 0 { 0 } else { song.sections[count - 1].end_step }

  if count > 0 { lengths_add_up(song, count - 1) }
}

// Adds a section to the end of the song. One with no patterns is a rest, apart from its fills. With
// `finishes_bar`, it plays on to the next bar line, unless it would end on one anyway.
pub fn Song.add(
  edit self,
  name: Str,
  patterns: [Pattern],
  length: Length,
  finishes_bar: Bool = false,
  fills: [Fill] = [],
) fails SectionError {
  spec start = (old self).end_step()

  claim @grid == old @grid
  claim if fails { @sections == old @sections }
  claim if succeeds {
    @sections.last() is some(added)
      and @sections == old @sections + [added]
      and added.name == name
      and added.patterns == patterns
      and added.fills == fills
      and section.is_planned_end(@grid, patterns, length, finishes_bar, start, added.end_step)
  }

  // A section that makes sense is only refused if its ticks wouldn't fit in an Int.
  claim every end: Int {
    if section.is_planned_end(@grid, patterns, length, finishes_bar, start, end)
        and @grid.reaches(end) {
      succeeds
        == (is_name(name)
          and section.have_distinct_names(patterns)
          and fill.do_fit(fills, start, end)
          and section.can_lay_back(@grid, patterns, fills, start, end))
    }
  }

  @sections.push(section.plan(name, @grid, patterns, length, @end_step(), finishes_bar, fills))
}

// Saves each section in a file of its own, in place of any song that the folder held. The folder is
// created if it's missing. Each file is replaced whole or not at all, but a failure can leave some
// files from each song, which `read_song` refuses until it's written again.
pub fn Song.write(self, folder: grants.Writable) fails io.Error uses files {
  claim never uses files except [grants.Writable.make_folders, save_section, remove_sections]

  // The only folder that it asks for is the granted one.
  claim before grants.Writable.make_folders(_, made, _) { made == "." }
  claim if succeeds { grants.Writable.make_folders returned _ }

  // Every section is saved under its own index, marked as this song's, and nothing else is saved.
  claim before save_section(_, index, place, saved) {
    @sections.get(index) == saved and place == place_in(self, index)
  }

  claim if succeeds {
    every at in 0..@sections.size { save_section(index: at) returned _ }
  }

  // Only an earlier song's extra sections are removed, and they are even if this song has none.
  claim before remove_sections(_, first) { first == @sections.size }
  claim if succeeds { remove_sections returned _ }

  folder.make_folders(".")
  id = song_id(@sections)
  for index, each in @sections {
    place = Place { song_id: id, number: index + 1, section_count: @sections.size }
    save_section(folder, index, place, each)
  }

  remove_sections(folder, first: @sections.size)
}

spec fn place_in(song: Song, index: Int) -> Place? {
  if not (0 <= index < song.sections.size) { return none }
  Place { song_id: song_id(song.sections), number: index + 1, section_count: song.sections.size }
}

// The file for `song.sections[index]`, so the first is section-001.drums.
pub fn file_name(index: Size) -> Text { section_files.file_name(index) }

// Reads back the file that was written for `song.sections[index]`.
pub fn read_section(folder: grants.Readable, index: Size) -> Clip fails io.Error | FormatError
    uses files.read {
  // It gives what `read_file` does for that index, and has no reason of its own to fail.
  claim never uses files except [read_file]
  claim read_file.calls.size == 1
  claim before read_file(_, asked) { asked == index }
  claim if succeeds { last read_file returned file and result == file.clip }
  claim if fails { read_file failed _ }

  // Even if the file has been edited, its ticks make sense.
  claim if succeeds { result.is_in_order() and result.is_on_grid() }

  read_file(folder, index).clip
}

// Reads every section of the song in a folder, in order. It refuses unless the folder's section
// files are all of one song. If there are none, that's a song with no sections.
pub fn read_song(folder: grants.Readable) -> List<Clip> fails io.Error | SongError uses files.read {
  claim never uses files except [entry_at, read_sections, first_file_from]

  // The result is what `read_sections` gave, and is only empty if there's no first file.
  claim if succeeds {
    (last read_sections returned sections and result == sections)
      or (result.is_empty() and has_no_file(0))
  }

  // No section file is left over, and it has no other reason of its own to refuse.
  claim if succeeds { first_file_from(first: result.size) returned none }
  claim if fails SongError(_) { read_sections failed _ or first_file_from returned some(_) }
  claim before read_sections(_) { entry_at(index: 0) returned :file }
  claim before first_file_from(_, first) {
    (last read_sections returned sections and first == sections.size)
      or (first == 0 and has_no_file(0))
  }

  // The song's own files are looked up by name. A listing can miss one that's being replaced, and
  // on a disk that ignores case, it can spell one differently.
  clips = if entry_at(folder, 0) == :file { read_sections(folder) } else { [] }
  if first_file_from(folder, first: clips.size) is some(index) {
    if clips.is_empty() { refuse(0, :missing) }
    refuse(index, :past_the_end)
  }

  clips
}

// Reads the first section, and as many more as it says that its song has.
fn read_sections(folder: grants.Readable) -> List<Clip> fails io.Error | SongError {
  claim never uses files except [read_file]

  // However the files of some songs are mixed up, and even if they change as it reads, the result
  // is all of one of those songs. Keeping them by id supposes that no two have the same one.
  claim every written: Map<Text, Song> {
    if succeeds and are_reads_from(written) {
      any _, song in written { are_copy_of(result, song) }
    }
  }

  // If a song's files are all in place, and can be read, the result is that song.
  claim every song: Song {
    every id: Text {
      if song.sections.size >= 1 and are_reads_in_place(song, id) {
        (succeeds and are_copy_of(result, song))
          or any read_file(_, index) failed _ { index < song.sections.size }
      }
    }
  }

  // Even if the files have been edited, the sections' ticks make sense, and join up.
  claim if succeeds { result.size >= 1 and joining.are_joined(result) }
  claim if succeeds {
    every clip in result { clip.is_in_order() and clip.is_on_grid() }
  }

  var clips = List<Clip>(), previous: Place? = none
  while clips.size < (previous?.section_count else 1) {
    invariant (previous?.number else 0) == clips.size
    invariant every written: Map<Text, Song> {
      if are_reads_from(written) and previous is some(place) {
        written.get(place.song_id) is some(song)
          and song.sections.size == place.section_count
          and are_start_of(clips, song)
      }
    }

    invariant every song: Song {
      every id: Text {
        if song.sections.size >= 1 and are_reads_in_place(song, id) and previous is some(place) {
          place.song_id == id
            and song.sections.size == place.section_count
            and are_start_of(clips, song)
        }
      }
    }

    file = read_needed_file(folder, clips.size)
    if joining.refusal(previous, clips, file) is some(problem) { refuse(clips.size, problem) }
    previous = file.place
    clips.push(take file.clip)
  }

  clips
}

spec fn are_copy_of(clips: [Clip], song: Song) -> Bool {
  clips.size == song.sections.size and are_start_of(clips, song)
}

spec fn are_start_of(clips: [Clip], song: Song) -> Bool {
  clips.size <= song.sections.size
    and every at, clip in clips { clip.is_copy_of(song.sections[at]) }
}

// Whether each file that's been read is one that was written for one of these songs.
spec fn are_reads_from(songs: Map<Text, Song>) -> Bool {
  every read_file returned file {
    file.place is some(place) and songs.get(place.song_id) is some(song) and is_from(file, song)
  }
}

// Whether each of this song's names that's been read held the file that was written under it.
spec fn are_reads_in_place(song: Song, id: Str) -> Bool {
  every read_file(_, index) returned file {
    if index < song.sections.size {
      file.place is some(place)
        and place.song_id == id
        and place.number == index + 1
        and is_from(file, song)
    }
  }
}

spec fn is_from(file: SectionFile, song: Song) -> Bool {
  file.place is some(place)
    and place.section_count == song.sections.size
    and file.clip.is_copy_of(song.sections[place.number - 1])
}

// Reads a file that the song has to have, so if it's missing or damaged, the song is refused.
fn read_needed_file(folder: grants.Readable, index: Size) -> SectionFile
    fails io.Error | SongError {
  read_file(folder, index) catch error {
    match error {
      FormatError(damage) => refuse(index, :damaged(damage))
      io.Error(failure) => {
        if failure.reason is :missing | :is_folder { refuse(index, :missing) }
        fail failure
      }
    }
  }
}

// The lowest index from `first` on that has a file in the folder.
fn first_file_from(folder: grants.Readable, first: Size) -> Size? fails io.Error {
  claim before listed_from(_, from) { from == first }
  claim if succeeds and result is some(found) {
    found >= first and entry_at(index: found) returned :file
  }

  // Nothing that the folder lists before it is a file.
  claim if succeeds {
    last listed_from returned indexes and every index in indexes {
      if index < (result else index + 1) { has_no_file(index) }
    }
  }

  var lowest: Size? = none
  for index in listed_from(folder, first) {
    invariant if lowest is some(found) { found >= first and entry_at(index: found) returned :file }

    if entry_at(folder, index) == :file { lowest = min(index, lowest else index) }
  }

  lowest
}

spec fn has_no_file(asked: Size) -> Bool {
  any entry_at(_, index) returned entry { index == asked and entry != :file }
}

fn refuse(index: Size, problem: SongProblem) -> never fails SongError {
  fail SongError { file: file_name(index), problem }
}
