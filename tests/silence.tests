// Sections whose silences are long enough to be skipped, which the drum machine's seldom are.

import grants { fake_folder }
import polymeter { Fill, Grid, Pattern, Song, read_song }
import system { FakeDisk }
import ./helpers { clips_of, closing, empty_song, expect_reads_back, hit, opening, ticks_of }

with Fs, Disk, FileInfo, FileControl = FakeDisk.new()

fn sparse(name: Str, size: Size, hits: [Int]) -> Pattern {
  Pattern(name, List.filled_by(size, at => hits.has(at)))
}

type Count = Int where 0 <= it <= 60
data Lane { extra_steps: Count, hits: [Count?; 3] }

fn Lane.pattern(self, name: Str) -> Pattern {
  size = @extra_steps + 1
  sparse(name, size, @hits.filter_map(hit => hit.map(at => at % size)))
}

test "skipping silence drops no event, wherever the section starts and whatever its fills cover" (
  lanes: [Lane; 4],
  steps_before: Count,
  extra_steps: Count,
  is_last: Bool,
) {
  patterns = [lanes[0].pattern("gong"), lanes[1].pattern("bell")][..each(0..=2)]
  fills: List<Fill> = [:opening(lanes[2].pattern("gong")), :closing(lanes[3].pattern("gong"))]
  steps = 122 + 3 * extra_steps

  var song = Song(Grid(1, steps_per_bar: 1))
  song.add("rest", [], :bars(if is_last { Int.max_value() - steps } else { steps_before + 1 }))
  song.add("sparse", patterns, :bars(steps), fills: fills[..each(0..=2)])
  section = song.sections[1]
  expect section.events() == List
    .filled_by(steps, at => section.start_step + at)
    .flat_map(step => section.events_at(step))

  song.write(fake_folder())
  expect read_song(fake_folder().readable) == clips_of(song)
}

test "a sparse pattern and its closing fill are swung and laid back across their silences" {
  var song = empty_song()
  fill = Fill.closing(sparse("gong", 20, [19]).laid_back(3))
  song.add("a", [sparse("gong", 25, [1]).laid_back(5)], :bars(5), fills: [fill])
  section = song.sections[0]
  expect ticks_of(section, :loop_start, "gong") == [0, 600, 1200, 1800]
  expect ticks_of(section, :hit, "gong") == [37, 629, 1237, 1907]
  expect section.events().size == 8
}

test "a hundred million silent steps are skipped, under a long fill and between loops" {
  var song = empty_song()
  gong = sparse("gong", 100_003, [0, 50_000])
  song.add("sparse", [gong], :cycles(1000), fills: [:opening(sparse("gong", 200_000, [199_998]))])
  hits = ticks_of(song.sections[0], :hit, "gong")
  expect hits.size == 1997 and hits[..3] == [199_998 * 24, 200_006 * 24, 250_006 * 24]

  song.write(fake_folder())
  expect read_song(fake_folder().readable) == clips_of(song)
}

test "a very long rest is written at once" {
  var song = Song(Grid(24))
  song.add("ages", [], :bars(1 << 50))
  song.write(fake_folder().with_max_file_size(1000))
  expect_reads_back(song)
}

test "the silence before a fill takes no time to write" {
  var song = empty_song()
  song.add("ages", [], :bars(1_000_000_000_000), fills: [closing("tom", "x.")])
  song.write(fake_folder())
  expect read_song(fake_folder().readable).map(clip => clip.events)
    == [[hit(383_999_999_999_952, "tom")]]
}

test "the silence after a fill, or between two, takes no time to write" {
  var song = empty_song()
  fills = [opening("stick", "x"), opening("tom", "..x."), closing("tom", "x.")][..each(2, 3)]
  song.add("ages", [], :bars(1_000_000_000_000), fills: fills)
  song.write(fake_folder())
  expect read_song(fake_folder().readable) == clips_of(song)
  expect song.sections[0].events()
    == [hit(0, "stick"), hit(48, "tom"), hit(383_999_999_999_952, "tom")][..fills.size]
}

test "a write under a size limit soon ends, however long the section is and whatever plays" {
  var song = Song(Grid(24, swing_ticks: 8, steps_per_bar: 1))
  if each(false, true) { song.add("intro", [], :bars(3)) }

  notations: List<Text> = [each(".", ".......", "x.x"), each(".....", "x")]
  patterns = notations[..each(0..=2)].map(steps => Pattern.parse(steps, steps))
  song.add("long", patterns, :bars(each(1, 100, 1 << 20, 1 << 58)))
  song.write(fake_folder().with_max_file_size(1000)) catch e {
    expect e.reason == :too_large and not patterns.is_empty()
    return
  }

  expect_reads_back(song)
}
