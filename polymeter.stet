// Plays drum patterns of different lengths against each other, chains them into a song, and writes
// each section to a text file.

pub module

must be proved
must only panic explicitly

import grants
import io
import ./src/event
import ./src/fill
import ./src/grid
import ./src/identity { Place, song_id }
import ./src/joining { read_whole_song }
import ./src/name { is_name }
import ./src/pattern
import ./src/reading
import ./src/section
import ./src/section_files { read_file, remove_sections, save_section }

pub type Grid = grid.Grid
pub type GridError = grid.GridError
pub type Name = name.Name
pub type Pattern = pattern.Pattern
pub type PatternError = pattern.PatternError
pub type Fill = fill.Fill
pub type Length = section.Length
pub type Section = section.Section
pub type SectionError = section.SectionError
pub type Event = event.Event
pub type EventKind = event.EventKind
pub type Clip = reading.Clip
pub type FormatError = reading.FormatError
pub type FormatProblem = reading.FormatProblem
pub type SongError = joining.SongError
pub type SongProblem = joining.SongProblem

// A chain of sections on one grid. The patterns follow the song's clock, so one that's in two
// sections plays straight across the join.
pub type Song { pub readonly grid: Grid, pub readonly sections: List<Section> }
  claim every each in @sections { each.grid == @grid }
  claim every at, each in @sections {
    each.start_step == if at == 0 { 0 } else { @sections[at - 1].end_step }
  }

pub fn Song.new(grid: Grid) -> Song {
  claim result.grid == grid and result.sections.is_empty()

  Song { grid, sections: [] }
}

// How many steps the song lasts so far.
pub fn Song.end_step(self) -> Int {
  claim result == @sections.sum(each => each.end_step - each.start_step)

  proof lengths_add_up(self, @sections.size)
  @sections.last()?.end_step else 0
}

proof fn lengths_add_up(song: Song, count: Int) {
  require 0 <= count <= song.sections.size
  decreases count
  claim song.sections[..count].sum(each => each.end_step - each.start_step)
    == if count == 0 { 0 } else { song.sections[count - 1].end_step }

  if count > 0 { lengths_add_up(song, count - 1) }
}

// Adds a section to the end of the song. One with no patterns is a rest, apart from its fills. With
// `finishes_bar`, it plays on to the next bar line, unless it would end on one anyway.
pub fn Song.add(
  edit self,
  name: Str,
  patterns: [Pattern],
  length: Length,
  finishes_bar: Bool = false,
  fills: [Fill] = [],
) fails SectionError {
  spec start = (old self).end_step()

  claim @grid == old @grid
  claim if fails { @sections == old @sections }
  claim if succeeds {
    @sections.last() is some(added)
      and @sections == old @sections + [added]
      and added.name == name
      and added.patterns == patterns
      and added.fills == fills
      and section.is_planned_end(@grid, patterns, length, finishes_bar, start, added.end_step)
  }

  // A section that makes sense is only refused if its ticks wouldn't fit in an Int.
  claim every end: Int {
    if section.is_planned_end(@grid, patterns, length, finishes_bar, start, end)
        and @grid.reaches(end) {
      succeeds
        == (is_name(name)
          and section.have_distinct_names(patterns)
          and fill.do_fit(fills, start, end)
          and section.can_lay_back(@grid, patterns, fills, start, end))
    }
  }

  @sections.push(section.plan(name, @grid, patterns, length, @end_step(), finishes_bar, fills))
}

// Saves each section in a file of its own, in place of any song that the folder held. The folder is
// created if it's missing. Each file is replaced whole or not at all, but a failure can leave some
// files from each song, which `read_song` refuses until it's written again.
pub fn Song.write(self, folder: grants.Writable) fails io.Error uses files {
  claim never uses files except [grants.Writable.make_folders, save_section, remove_sections]

  // The only folder that it asks for is the granted one.
  claim before grants.Writable.make_folders(_, made, _) { made == "." }
  claim if succeeds { grants.Writable.make_folders returned _ }

  // Every section is saved under its own index, marked as this song's, and nothing else is saved.
  claim before save_section(_, index, place, saved) {
    @sections.get(index) == saved and place == place_in(self, index)
  }

  claim if succeeds {
    every at in 0..@sections.size { save_section(index: at) returned _ }
  }

  // Only an earlier song's extra sections are removed, and they are even if this song has none.
  claim before remove_sections(_, first) { first == @sections.size }
  claim if succeeds { remove_sections returned _ }

  folder.make_folders(".")
  id = song_id(@sections)
  for index, each in @sections {
    place = Place { song_id: id, number: index + 1, section_count: @sections.size }
    save_section(folder, index, place, each)
  }

  remove_sections(folder, first: @sections.size)
}

spec fn place_in(song: Song, index: Int) -> Place? {
  if not (0 <= index < song.sections.size) { return none }
  Place { song_id: song_id(song.sections), number: index + 1, section_count: song.sections.size }
}

// The file for `song.sections[index]`, so the first is section-001.drums.
pub fn file_name(index: Size) -> Text { section_files.file_name(index) }

// Reads back the file that was written for `song.sections[index]`.
pub fn read_section(folder: grants.Readable, index: Size) -> Clip fails io.Error | FormatError
    uses files.read {
  // It gives what `read_file` does for that index, and has no reason of its own to fail.
  claim never uses files except [read_file]
  claim read_file.calls.size == 1
  claim before read_file(_, asked) { asked == index }
  claim if succeeds { last read_file returned file and result == file.clip }
  claim if fails { read_file failed _ }

  // Even if the file has been edited, its ticks make sense.
  claim if succeeds { result.is_well_formed() }

  read_file(folder, index).clip
}

// Reads every section of the song in a folder, in order. It refuses unless the folder's section
// files are all of one song. If there are none, that's a song with no sections.
pub fn read_song(folder: grants.Readable) -> List<Clip> fails io.Error | SongError uses files.read {
  // It gives what `read_whole_song` does, and has no reason of its own to fail.
  claim never uses files except [read_whole_song]
  claim if succeeds { last read_whole_song returned clips and result == clips }
  claim if fails { read_whole_song failed _ }
  claim if fails SongError(_) { read_whole_song failed SongError(_) }

  read_whole_song(folder)
}
