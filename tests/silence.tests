// Sections whose silences are long enough to be skipped, which the drum machine's seldom are.

import grants { fake_folder }
import polymeter { Fill, Grid, Pattern, Song, read_song }
import system { FakeDisk }
import ./helpers { clips_of, empty_song, ticks_of }

with Fs, Disk, FileInfo, FileControl = FakeDisk.new()

fn sparse(name: Str, size: Size, hits: [Int]) -> Pattern {
  Pattern(name, List.filled_by(size, at => hits.has(at)))
}

type Count = Int where 0 <= it <= 60
data Lane { extra_steps: Count, hits: [Count?; 3] }

fn Lane.pattern(self, name: Str) -> Pattern {
  size = @extra_steps + 1
  sparse(name, size, @hits.filter_map(hit => hit.map(at => at % size)))
}

test "skipping silence drops no event, wherever the section starts and whatever its fills cover" (
  lanes: [Lane; 4],
  steps_before: Count,
  extra_steps: Count,
  is_last: Bool,
) {
  patterns = [lanes[0].pattern("gong"), lanes[1].pattern("bell")][..each(0..=2)]
  fills: List<Fill> = [:opening(lanes[2].pattern("gong")), :closing(lanes[3].pattern("gong"))]
  steps = 122 + 3 * extra_steps

  var song = Song(Grid(1, steps_per_bar: 1))
  song.add("rest", [], :bars(if is_last { Int.max_value() - steps } else { steps_before + 1 }))
  song.add("sparse", patterns, :bars(steps), fills: fills[..each(0..=2)])
  section = song.sections[1]
  expect section.events() == List
    .filled_by(steps, at => section.start_step + at)
    .flat_map(step => section.events_at(step))

  song.write(fake_folder())
  expect read_song(fake_folder().readable) == clips_of(song)
}

test "a hundred million silent steps are skipped, under a long fill and between loops" {
  var song = empty_song()
  gong = sparse("gong", 100_003, [0, 50_000])
  song.add("sparse", [gong], :cycles(1000), fills: [:opening(sparse("gong", 200_000, [199_998]))])
  hits = ticks_of(song.sections[0], :hit, "gong")
  expect hits.size == 1997 and hits[..3] == [199_998 * 24, 200_006 * 24, 250_006 * 24]

  song.write(fake_folder())
  expect read_song(fake_folder().readable) == clips_of(song)
}
