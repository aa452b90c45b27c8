import ./fill { Fill }
import ./grid { Grid }
import ./pattern { Pattern }
import ./section { plan }

// These names could be taken for other parts of the text that's digested.
const names: List<Text> = ["a", "x", "a steps x", "pattern a", "ends 4"]

test "songs that differ in any way have different ids" {
  var pattern_lists: List<List<Pattern>> = [[]]
  for name in names {
    for steps in ["x", ".", "x.", ".x", "x.x."] {
      (pattern, other) = (Pattern.parse(name, steps), Pattern.parse("other", "x"))
      pattern_lists.append([[pattern], [pattern, other], [other, pattern]])
    }
  }

  var songs = List<List<Section>>()
  for grid in [Grid(24, 1, 12), Grid(24, 11, 2), Grid(24, 1, 2), Grid(241, 1, 2), Grid(24, 1, 4)] {
    for name in names {
      for patterns in pattern_lists {
        for bars in 1..=2 {
          first = plan(name, grid, patterns, :bars(bars), start_step: 0)
          songs.push([first])
          songs.push([first, plan("a", grid, [], :bars(1), first.end_step)])
        }
      }
    }
  }

  expect Set.of(songs.map(song => song_id(song))).size == songs.size
}

test "songs that differ only in their fills have different ids, even if they sound the same" {
  other = Pattern.parse("other", "x")
  var parts: List<(List<Pattern>, List<Fill>)> = [([], [])]
  for name in names {
    for steps in ["x", ".", "x.", ".x"] {
      pattern = Pattern.parse(name, steps)
      parts.push(([pattern], []))
      for fill in [Fill.opening(pattern), Fill.closing(pattern)] {
        parts.append([([], [fill]), ([pattern], [fill]), ([other], [fill])])
        parts.append([([], [fill, :opening(other)]), ([], [:opening(other), fill])])
      }
    }
  }

  grid = Grid(24, steps_per_bar: 2)
  var songs = List<List<Section>>()
  for (patterns, fills) in parts {
    first = plan("a", grid, patterns, :bars(1), start_step: 0, fills: fills)
    songs.push([first, plan("a", grid, [], :bars(1), start_step: 2)])
    if not fills.is_empty() {
      unfilled = plan("a", grid, patterns, :bars(1), start_step: 0)
      songs.push([unfilled, plan("a", grid, [], :bars(1), start_step: 2, fills: fills)])
    }
  }

  expect Set.of(songs.map(song => song_id(song))).size == songs.size
}

test "songs that differ only in their lay-backs have different ids, even if they sound the same" {
  (drum, silent) = (Pattern.parse("a", "x."), Pattern.parse("b", "."))
  var ids = List<Text>()
  for first in [0, 1, 11] {
    for second in [0, 1, 11] {
      (one, other) = (drum.laid_back(first), silent.laid_back(second))
      parts: List<(List<Pattern>, List<Fill>)> = [
        ([one, other], []),
        ([one], [:opening(other)]),
        ([], [:opening(one), :closing(other)]),
      ]
      for (patterns, fills) in parts {
        ids.push(song_id([plan("a", Grid(24), patterns, :bars(1), start_step: 0, fills: fills)]))
      }
    }
  }

  expect Set.of(ids).size == ids.size
}
