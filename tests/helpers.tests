import polymeter { Clip, EventKind, Grid, Pattern, Section, Song }

pub fn kick() -> Pattern { Pattern.parse("kick", "x...") }
pub fn hat() -> Pattern { Pattern.parse("hat", "x.xx.x.") }
pub fn trio() -> List<Pattern> { [kick(), Pattern.parse("clave", "x..x."), hat()] }

pub fn empty_song(steps_per_bar: Int = 16) -> Song { Song(Grid(24, swing_ticks: 8, steps_per_bar)) }

pub fn step_ranges(song: Song) -> List<(Int, Int)> {
  song.sections.map(each => (each.start_step, each.end_step))
}

pub fn ticks_of(section: Section, kind: EventKind, name: Str) -> List<Int> {
  section.events().filter(each => each.kind == kind and each.pattern == name).map(each => each.tick)
}

pub fn clip_of(section: Section) -> Clip {
  Clip {
    name: section.name,
    ticks_per_step: section.grid.ticks_per_step,
    start_tick: section.start_tick(),
    end_tick: section.end_tick(),
    events: section.events(),
  }
}

pub fn clips_of(song: Song) -> List<Clip> { song.sections.map(clip_of) }
