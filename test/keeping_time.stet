// Times the built package on a real disk, since a test's clock stands still while it computes.
import cores
import file_changes
import grants
import io
import polymeter { Grid, Pattern, Song, file_name, read_song }
import tasks
import ./checking { Mismatch, check }

fn check_time(since: MonotonicTime, limit: Duration, job: Str) {
  taken = Clock.monotonic() - since
  check(taken < limit, "{job} takes under {limit}, and not {taken}")
}

// Plays patterns until they realign. Each has a hit on its first step only.
fn sparse_song(drums: [(Str, Size)]) -> Song {
  patterns = drums.map(((name, size)) => Pattern(name, List.filled_by(size, at => at == 0)))
  var song = Song(Grid(24, swing_ticks: 8))
  song.add("sparse", patterns, :until_realigned)
  song
}

fn check_sparse_section(place: Path) {
  song = sparse_song([("gong", 100_003), ("bell", 100_019)])
  folder = grants.writable(place)
  start = Clock.monotonic()
  events = song.sections[0].events()
  song.write(folder)
  [clip] = read_song(folder.readable) else fail Mismatch { expected: "there's one section" }
  check_time(start, 10s, "playing, writing and reading a sparse section")

  check(clip.end_tick == 240_052_801_368, "it ends where its patterns realign")
  check(events.size == 400_044 and clip.events == events, "every hit and loop reads back")
  gongs = events.filter(each => each.pattern == "gong")[2..4].map(each => (each.kind, each.tick))
  check(gongs == [(:loop_start, 2_400_072), (:hit, 2_400_080)], "the gong's second hit is swung")
}

fn check_size_limit(place: Path) {
  song = sparse_song([("gong", 10_007), ("bell", 10_009), ("chime", 10_037)])
  start = Clock.monotonic()
  var is_too_large = false
  song.write(grants.writable(place).with_max_file_size(100_000_000)) catch e {
    is_too_large = e.reason == :too_large
  }

  check(is_too_large, "a size limit stops a sparse section")
  check_time(start, 10s, "reaching the size limit")
}

// This is README.md's example, so keep the two alike.
fn save(song: Song, path: Path, folder: grants.Writable, deadline: Duration) {
  tasks.limit_waits(deadline, () => cores.without_blocking(() => {
    song.write(folder)
    _ = file_changes.remove_temps(path)
  }))
}

// Stands in for live playback until it's canceled, and returns the longest that it was held up.
fn play() -> Duration {
  var longest = 0ms
  loop {
    start = Clock.monotonic()
    end = tasks.sleep(10ms)
    longest = max(longest, Clock.monotonic() - start)
    if end is not :woke { return longest }
  }
}

// Returns false if the deadline stopped the save.
fn save_while_playing(song: Song, place: Path, deadline: Duration) -> Bool {
  folder = grants.writable(place)
  var is_saved = true, failure: io.Error? = none
  (_, longest) = tasks.race(() => {
    save(song, place, folder, deadline) catch e {
      match e {
        cores.Interrupted(_) => is_saved = false
        io.Error(error) => failure = error
      }
    }
  }, play)

  if failure is some(error) { fail error }

  // That leaves room for a busy machine. A plain write of the drift holds it up for seconds.
  check(longest < 250ms, "the other task keeps waking, and doesn't wait {longest}")
  is_saved
}

fn kicks(sections: Int, bars: Int) -> Song {
  var song = Song(Grid(24, swing_ticks: 8))
  for _ in 0..sections {
    song.add("part", [Pattern.parse("kick", "x...")], :bars(bars))
  }

  song
}

fn check_saves_while_playing(place: Path) {
  sizes = [7, 11, 13, 16, 17, 19]
  patterns = sizes.map(size => Pattern("drum {size}", List.filled_by(size, at => at % 2 == 0)))
  var drift = Song(Grid(24, swing_ticks: 8))
  drift.add("drift", patterns, :until_realigned)
  check(drift.end_step() == 5_173_168, "the drift realigns after 5 million steps")

  folder = grants.readable(place)
  kicks(sections: 3, bars: 1).write(grants.writable(place))
  earlier = read_song(folder)
  start = Clock.monotonic()
  check(not save_while_playing(drift, place, deadline: 100ms), "a deadline stops a long save")
  check_time(start, 500ms, "a save under a deadline of 100 ms")
  check(read_song(folder) == earlier, "the folder still holds the earlier song")

  check(save_while_playing(drift, place, deadline: forever), "with no deadline, it's saved")
  check(folder.list_names(".") == [file_name(0)], "nothing is left of the stopped save")

  // Its events would take a gigabyte to read.
  last_line = "\nend {5_173_168 * 24}\n"
  size = folder.stat(file_name(0))?.size else fail Mismatch { expected: "the drift has a file" }
  ending = folder.read_bytes_at(file_name(0), size - last_line.size, last_line.size)
  check(ending == last_line, "the drift's file is whole")

  check(save_while_playing(kicks(sections: 12, bars: 16), place, forever), "a dozen are saved")
  check(read_song(folder).size == 12, "all twelve sections read back")
}

fn main() {
  io.with_temp_folder(place => {
    check_size_limit("{place}/limited")
    check_sparse_section("{place}/sparse")
    check_saves_while_playing("{place}/live")
  })
}
