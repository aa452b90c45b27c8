// Goes through a section's events a step at a time, and skips its long silences. Those can last
// billions of steps and add nothing to a file, so no limit on its size would end them.

part of section

// A search costs as much as trying a few steps, so it would slow a busy section if it came sooner.
const silent_steps_before_skip = 8

// `step` is the first that hasn't been played. The tracks are made when they're first needed.
//
// A program that imports the package and says `must terminate` has to see that each loop over a
// walk ends. Its check only uses claims that are quick to prove, so the range of `step` is a
// `where`, which it can always rely on. As a claim it would still pass `stet prove` here, but that
// program couldn't be released, which test/readme.sh checks.
pub type Walk { pub readonly section: read Section, pub readonly step: Int, tracks: List<Track>? }
  where section.start_step <= step <= section.end_step
  claim if @tracks is some(tracks) { are_tracks_of(tracks, @section) }

pub fn Walk.new(section: Section) -> Walk {
  claim result.section == section and result.step == section.start_step

  Walk { section, step: section.start_step, tracks: none }
}

// The events of the next step that has any, or none at the section's end.
pub fn Walk.next(edit self) -> List<Event>? {
  claim @section == old @section
  claim events_before(@section, @step) == events_before(@section, old @step) + (result else [])
  claim if result is none { @step == @section.end_step }

  // It moves forward. That stands apart so that it's quick enough for `must terminate` to use.
  claim result is none or @step > old @step

  // However long a silence is, only its first few steps are tried.
  claim Section.events_at.calls.size <= silent_steps_before_skip + 1

  var silent_steps = 0
  while @step < @section.end_step {
    decreases @section.end_step - @step

    events = @section.events_at(@step)
    @step += 1
    if not events.is_empty() { return events }

    silent_steps += 1
    if silent_steps == silent_steps_before_skip {
      tracks = @tracks.take() else tracks_of(@section)
      @step = skip_silence(@section, tracks, @step)
      @tracks = tracks
    }
  }

  none
}

// The first step from `step` on that has events, or else the section's end.
fn skip_silence(section: Section, tracks: [Track], step: Int) -> Int {
  require section.start_step <= step <= section.end_step
  proved require are_tracks_of(tracks, section)
  claim step <= result <= section.end_step
  claim events_before(section, result) == events_before(section, step)
  claim result == section.end_step or step_events(section, result).size > 0

  var next = section.end_step
  for track in tracks { next = track.next(step, end: next) }

  proof gap_is_silent(section, step, next)
  next
}

// A track for each pattern's loops, and for the hits that are heard of each pattern and each fill.
fn tracks_of(section: Section) -> List<Track> {
  claim are_tracks_of(result, section)

  (start, end) = (section.start_step, section.end_step)
  heard = voices(section.patterns, section.fills, start, end, _ => true)
  var tracks = List<Track>()
  tracks.reserve(section.patterns.size + heard.size)
  for at, each in section.patterns {
    invariant every step in start..end {
      is_tracked(tracks, step) == has_boundary(section.patterns[..at], step)
    }

    tracks.push(Track.of_loops(each, start, end))
  }

  for at, voice in heard {
    invariant every step in start..end {
      is_tracked(tracks, step)
        == (has_boundary(section.patterns, step) or has_hit(heard[..at], step))
    }

    tracks.push(Track.of_hits(voice))
  }

  prove every step in start..end {
    (step_events(section, step).size > 0) == is_tracked(tracks, step)
  } by {
    has_events_when_due(section, step)
  }

  tracks
}

// The section's steps that have events are just those that are on one of the tracks.
spec fn are_tracks_of(tracks: [Track], section: Section) -> Bool {
  every step in section.start_step..section.end_step {
    (step_events(section, step).size > 0) == is_tracked(tracks, step)
  }
}

spec fn is_tracked(tracks: [Track], step: Int) -> Bool {
  any track in tracks { track.has(step) }
}

spec fn has_boundary(patterns: [Pattern], step: Int) -> Bool {
  any each in patterns { step % each.steps.size == 0 }
}

spec fn has_hit(heard: [Voice], step: Int) -> Bool {
  any voice in heard { voice.strikes(step) }
}

spec fn has_pattern_event(section: Section, patterns: [Pattern], step: Int) -> Bool {
  step >= 0 and any each in patterns {
    step % each.steps.size == 0
      or (each.steps[step % each.steps.size] and not is_replaced(section, each.name, step))
  }
}

spec fn has_fill_hit(section: Section, fills: [Fill], step: Int) -> Bool {
  any each in fills { strikes(each, section.start_step, section.end_step, step) }
}

proof fn has_events_when_due(section: Section, step: Int) {
  require section.start_step <= step < section.end_step
  claim (step_events(section, step).size > 0)
    == (has_pattern_event(section, section.patterns, step)
      or has_fill_hit(section, section.fills, step))

  kinds = given_by_kind(section, step)
  prove step_events(section, step).size
    == kinds.boundaries.size + kinds.hits.size + kinds.fill_hits.size
  prove (kinds.boundaries.size + kinds.hits.size > 0)
    == has_pattern_event(section, section.patterns, step)

  // The fills' hits are the rest of the step's events.
  prove (kinds.fill_hits.size > 0) == has_fill_hit(section, section.fills, step)
}

proof fn gap_is_silent(section: Section, start: Int, end: Int) {
  require section.start_step <= start <= end
  require every step in start..end { step_events(section, step).size == 0 }
  decreases end
  claim events_before(section, end) == events_before(section, start)

  if end > start { gap_is_silent(section, start, end - 1) }
}
