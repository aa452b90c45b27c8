// Times the built package on a real disk, since a test's clock stands still while it computes.
import grants
import io
import polymeter { Grid, Pattern, Song, read_song }

data Mismatch { expected: Text }

fn check(holds: Bool, expected: Str) {
  if not holds { fail Mismatch { expected } }
}

fn check_time(since: MonotonicTime, limit: Duration, job: Str) {
  taken = Clock.monotonic() - since
  check(taken < limit, "{job} takes under {limit}, and not {taken}")
}

// Plays patterns until they realign. Each has a hit on its first step only.
fn sparse_song(drums: [(Str, Size)]) -> Song {
  patterns = drums.map(((name, size)) => Pattern(name, List.filled_by(size, at => at == 0)))
  var song = Song(Grid(24, swing_ticks: 8))
  song.add("sparse", patterns, :until_realigned)
  song
}

fn check_sparse_section(place: Path) {
  song = sparse_song([("gong", 100_003), ("bell", 100_019)])
  folder = grants.writable(place)
  start = Clock.monotonic()
  events = song.sections[0].events()
  song.write(folder)
  [clip] = read_song(folder.readable) else fail Mismatch { expected: "there's one section" }
  check_time(start, 10s, "playing, writing and reading a sparse section")

  check(clip.end_tick == 240_052_801_368, "it ends where its patterns realign")
  check(events.size == 400_044 and clip.events == events, "every hit and loop reads back")
  gongs = events.filter(each => each.pattern == "gong")[2..4].map(each => (each.kind, each.tick))
  check(gongs == [(:loop_start, 2_400_072), (:hit, 2_400_080)], "the gong's second hit is swung")
}

fn check_size_limit(place: Path) {
  song = sparse_song([("gong", 10_007), ("bell", 10_009), ("chime", 10_037)])
  start = Clock.monotonic()
  var is_too_large = false
  song.write(grants.writable(place).with_max_file_size(100_000_000)) catch e {
    is_too_large = e.reason == :too_large
  }

  check(is_too_large, "a size limit stops a sparse section")
  check_time(start, 10s, "reaching the size limit")
}

fn main() {
  io.with_temp_folder(place => {
    check_size_limit("{place}/limited")
    check_sparse_section("{place}/sparse")
  })
}
