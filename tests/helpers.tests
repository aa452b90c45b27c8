import grants
import polymeter { Clip, Section, Song, read_section }

pub fn clip_of(section: Section) -> Clip {
  Clip {
    name: section.name,
    ticks_per_step: section.grid.ticks_per_step,
    start_tick: section.start_tick(),
    end_tick: section.end_tick(),
    events: section.events(),
  }
}

pub fn clips_of(song: Song) -> List<Clip> { song.sections.map(clip_of) }

// All that a sequencer can do so far is read sections until one is missing.
pub fn read_song(folder: grants.Readable) -> List<Clip> {
  var clips = List<Clip>()
  while folder.exists(polymeter.file_name(clips.size)) {
    clips.push(read_section(folder, clips.size))
  }

  clips
}
