// Decides whether the files in a folder make up one song.

import ./identity { Place }
import ./reading { Clip, FormatError, SectionFile }

// Why a folder isn't one whole song, and the first file that shows it.
pub data SongError { file: Text, problem: SongProblem }

pub type SongProblem =
  | missing
  | damaged(FormatError)
  | old_format
  | other_song
  | wrong_number
  | bad_start
  | past_the_end

SongError is Shown {
  fn text(self) -> Text {
    match @problem {
      :missing => "{@file} is missing"
      :damaged(error) => "{@file} is damaged at {error}"
      :old_format => "{@file} is in a format that doesn't say whose it is, so write the song again"
      :other_song => "{@file} isn't from the same song as the files before it"
      :wrong_number => "{@file} holds a section that goes elsewhere in its song"
      :bad_start => "{@file} doesn't start where the sections before it end"
      :past_the_end => "{@file} is left over past the song's end"
    }
  }
}

// Each section starts where the last one ended, and the first at tick 0.
pub spec fn are_joined(clips: [Clip]) -> Bool {
  every at, clip in clips {
    clip.start_tick == if at == 0 { 0 } else { clips[at - 1].end_tick }
  }
}

// Returns why a file can't be a song's next section, or none if it can. `clips` are the sections so
// far, and `previous` is the last one's place.
pub fn refusal(previous: Place?, clips: [Clip], file: SectionFile) -> SongProblem? {
  place = file.place else return :old_format
  if previous is some(song) {
    if place.song_id != song.song_id or place.section_count != song.section_count {
      return :other_song
    }
  }

  // A song has one grid, and its ticks only join up if they're all the same length.
  if clips.last() is some(last) and file.clip.ticks_per_step != last.ticks_per_step {
    return :other_song
  }

  if place.number != clips.size + 1 { return :wrong_number }
  if file.clip.start_tick != (clips.last()?.end_tick else 0) { return :bad_start }
  none
}
