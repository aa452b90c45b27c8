import polymeter { Clip, Section, Song }

pub fn clip_of(section: Section) -> Clip {
  Clip {
    name: section.name,
    ticks_per_step: section.grid.ticks_per_step,
    start_tick: section.start_tick(),
    end_tick: section.end_tick(),
    events: section.events(),
  }
}

pub fn clips_of(song: Song) -> List<Clip> { song.sections.map(clip_of) }
