// Reads the files in a folder, and decides whether they make up one song.

import grants
import io
import ../polymeter { Song }
import ./identity { Place }
import ./reading { Clip, FormatError, SectionFile }
import ./section_files { entry_at, file_name, listed_from, read_file }

// Why a folder isn't one whole song, and the first file that shows it.
pub data SongError { file: Text, problem: SongProblem }

pub type SongProblem =
  | missing
  | damaged(FormatError)
  | old_format
  | other_song
  | wrong_number
  | bad_start
  | past_the_end

SongError is Shown {
  fn text(self) -> Text {
    match @problem {
      :missing => "{@file} is missing"
      :damaged(error) => "{@file} is damaged at {error}"
      :old_format => "{@file} is in a format that doesn't say whose it is, so write the song again"
      :other_song => "{@file} isn't from the same song as the files before it"
      :wrong_number => "{@file} holds a section that goes elsewhere in its song"
      :bad_start => "{@file} doesn't start where the sections before it end"
      :past_the_end => "{@file} is left over past the song's end"
    }
  }
}

// Reads a folder's sections in order, unless a file is missing, damaged, out of place or left over.
pub fn read_whole_song(folder: grants.Readable) -> List<Clip> fails io.Error | SongError {
  claim never uses files except [entry_at, read_sections, first_file_from]

  // The result is what `read_sections` gave, and is only empty if there's no first file.
  claim if succeeds {
    (last read_sections returned sections and result == sections)
      or (result.is_empty() and has_no_file(0))
  }

  // No section file is left over, and it has no other reason of its own to refuse.
  claim if succeeds { first_file_from(first: result.size) returned none }
  claim if fails SongError(_) { read_sections failed _ or first_file_from returned some(_) }
  claim before read_sections(_) { entry_at(index: 0) returned :file }
  claim before first_file_from(_, first) {
    (last read_sections returned sections and first == sections.size)
      or (first == 0 and has_no_file(0))
  }

  // The song's own files are looked up by name. A listing can miss one that's being replaced, and
  // on a disk that ignores case, it can spell one differently.
  clips = if entry_at(folder, 0) == :file { read_sections(folder) } else { [] }
  if first_file_from(folder, first: clips.size) is some(index) {
    if clips.is_empty() { refuse(0, :missing) }
    refuse(index, :past_the_end)
  }

  clips
}

// Reads the first section, and as many more as it says that its song has.
fn read_sections(folder: grants.Readable) -> List<Clip> fails io.Error | SongError {
  claim never uses files except [read_file]

  // However the files of some songs are mixed up, and even if they change as it reads, the result
  // is all of one of those songs. Keeping them by id supposes that no two have the same one.
  claim every written: Map<Text, Song> {
    if succeeds and are_reads_from(written) {
      any _, song in written { are_copy_of(result, song) }
    }
  }

  // If a song's files are all in place, and can be read, the result is that song.
  claim every song: Song {
    every id: Text {
      if song.sections.size >= 1 and are_reads_in_place(song, id) {
        (succeeds and are_copy_of(result, song))
          or any read_file(_, index) failed _ { index < song.sections.size }
      }
    }
  }

  // Even if the files have been edited, the sections' ticks make sense, and join up.
  claim if succeeds { result.size >= 1 and are_joined(result) }
  claim if succeeds {
    every clip in result { clip.is_well_formed() }
  }

  var clips = List<Clip>(), previous: Place? = none
  while clips.size < (previous?.section_count else 1) {
    invariant (previous?.number else 0) == clips.size
    invariant every written: Map<Text, Song> {
      if are_reads_from(written) and previous is some(place) {
        written.get(place.song_id) is some(song)
          and song.sections.size == place.section_count
          and are_start_of(clips, song)
      }
    }

    invariant every song: Song {
      every id: Text {
        if song.sections.size >= 1 and are_reads_in_place(song, id) and previous is some(place) {
          place.song_id == id
            and song.sections.size == place.section_count
            and are_start_of(clips, song)
        }
      }
    }

    file = read_needed_file(folder, clips.size)
    if refusal(previous, clips, file) is some(problem) { refuse(clips.size, problem) }
    previous = file.place
    clips.push(take file.clip)
  }

  clips
}

// Returns why a file can't be a song's next section, or none if it can. `clips` are the sections so
// far, and `previous` is the last one's place.
fn refusal(previous: Place?, clips: [Clip], file: SectionFile) -> SongProblem? {
  place = file.place else return :old_format
  if previous is some(song) {
    if place.song_id != song.song_id or place.section_count != song.section_count {
      return :other_song
    }
  }

  // A song has one grid, and its ticks only join up if they're all the same length.
  if clips.last() is some(last) and file.clip.ticks_per_step != last.ticks_per_step {
    return :other_song
  }

  if place.number != clips.size + 1 { return :wrong_number }
  if file.clip.start_tick != (clips.last()?.end_tick else 0) { return :bad_start }
  none
}

// Reads a file that the song has to have, so if it's missing or damaged, the song is refused.
fn read_needed_file(folder: grants.Readable, index: Size) -> SectionFile
    fails io.Error | SongError {
  read_file(folder, index) catch error {
    match error {
      FormatError(damage) => refuse(index, :damaged(damage))
      io.Error(failure) => {
        if failure.reason is :missing | :is_folder { refuse(index, :missing) }
        fail failure
      }
    }
  }
}

// The lowest index from `first` on that has a file in the folder.
fn first_file_from(folder: grants.Readable, first: Size) -> Size? fails io.Error {
  claim before listed_from(_, from) { from == first }
  claim if succeeds and result is some(found) {
    found >= first and entry_at(index: found) returned :file
  }

  // Nothing that the folder lists before it is a file.
  claim if succeeds {
    last listed_from returned indexes and every index in indexes {
      if index < (result else index + 1) { has_no_file(index) }
    }
  }

  var lowest: Size? = none
  for index in listed_from(folder, first) {
    if entry_at(folder, index) == :file { lowest = min(index, lowest else index) }
  }

  lowest
}

fn refuse(index: Size, problem: SongProblem) -> never fails SongError {
  fail SongError { file: file_name(index), problem }
}

// Each section starts where the last one ended, and the first at tick 0.
spec fn are_joined(clips: [Clip]) -> Bool {
  every at, clip in clips {
    clip.start_tick == if at == 0 { 0 } else { clips[at - 1].end_tick }
  }
}

spec fn are_copy_of(clips: [Clip], song: Song) -> Bool {
  clips.size == song.sections.size and are_start_of(clips, song)
}

spec fn are_start_of(clips: [Clip], song: Song) -> Bool {
  clips.size <= song.sections.size
    and every at, clip in clips { clip.is_copy_of(song.sections[at]) }
}

// Whether each file that's been read is one that was written for one of these songs.
spec fn are_reads_from(songs: Map<Text, Song>) -> Bool {
  every read_file returned file {
    file.place is some(place) and songs.get(place.song_id) is some(song) and is_from(file, song)
  }
}

// Whether each of this song's names that's been read held the file that was written under it.
spec fn are_reads_in_place(song: Song, id: Str) -> Bool {
  every read_file(_, index) returned file {
    if index < song.sections.size {
      file.place is some(place)
        and place.song_id == id
        and place.number == index + 1
        and is_from(file, song)
    }
  }
}

spec fn is_from(file: SectionFile, song: Song) -> Bool {
  file.place is some(place)
    and place.section_count == song.sections.size
    and file.clip.is_copy_of(song.sections[place.number - 1])
}

spec fn has_no_file(asked: Size) -> Bool {
  any entry_at(_, index) returned entry { index == asked and entry != :file }
}
