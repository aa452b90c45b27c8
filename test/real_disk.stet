// Tries what a fake disk might get wrong or is too slow for: a real link that leads out of the
// folder, and a section of over a million events.
import file_details { make_symlink }
import grants
import io
import polymeter { Grid, Pattern, Song, read_section, read_song }
import ./checking { check }

fn check_link_out(place: Path) {
  io.make_folders("{place}/song")
  io.save("{place}/outside", "keep")
  make_symlink("../outside", at: "{place}/song/section-001.drums")

  folder = grants.writable("{place}/song")
  var song = Song(Grid(24))
  song.add("intro", [Pattern.parse("kick", "x...")], :bars(1))
  var is_denied = false
  song.write(folder) catch e { is_denied = e.reason == :denied }
  check(is_denied, "a write through the link is denied")

  Song(Grid(24)).write(folder)
  check(folder.readable.list_names(".").is_empty(), "an empty song removes the link")
  check(io.read_text("{place}/outside") == "keep", "the file outside is as it was")
}

fn check_large_section(place: Path, lay_backs: [Int; 5]) {
  var patterns = List<Pattern>()
  for at, steps in [7, 11, 13, 17, 19] {
    patterns.push(Pattern.parse("drum {steps}", "x".repeat(steps)).laid_back(lay_backs[at]))
  }

  var song = Song(Grid(24, swing_ticks: 8))
  song.add("drift", patterns, :until_realigned)

  // None of these folders exists yet.
  folder = grants.writable("{place}/songs/large")
  song.write(folder)

  // There are 323,323 steps, with five hits on each, and 136,489 loops.
  clip = read_section(folder.readable, 0)
  check(clip.end_tick == 323_323 * 24, "the section ends where its patterns realign")
  check(clip.events.size == 5 * 323_323 + 136_489, "every hit and loop is there")
  check(clip.events == song.sections[0].events(), "the events read back as they were written")
  check(read_song(folder.readable) == [clip], "the whole song is that one section")
}

fn main() {
  io.with_temp_folder(place => {
    check_link_out(place)
    check_large_section("{place}/straight", lay_backs: [0, 0, 0, 0, 0])
    check_large_section("{place}/laid back", lay_backs: [15, 9, 9, 0, 3])
  })
}
