// Which song a section's file is from, and where in that song it goes.

import codec
import sha256 { Sha256 }
import ./pattern { Pattern }
import ./section { Section }

// A SHA-256 digest, in lowercase hex.
pub type SongId = Text where it.size == 64, it.bytes.all(digit => digit is '0'..='9' | 'a'..='f')

// Sections are numbered from 1, as their files are.
pub data Place { song_id: SongId, number: Int, section_count: Int }
  where 1 <= number <= section_count

// Tells songs apart, and is the same each time that one is written. It digests all that decides a
// song's files, and not the files themselves, so it's quick however long the song lasts, and
// editing a file's hits leaves it in its song. If a later version of the package plays the same
// patterns differently, it has to give them another id.
pub fn song_id(sections: [Section]) -> SongId {
  // Each line begins with a keyword, and no name has a line break, so no two songs give one text.
  var hash = Sha256.new()
  for each in sections {
    hash.add("section {each.name}\nends {each.end_step}\n")
    hash.add("grid {each.grid.ticks_per_step} {each.grid.swing_ticks} {each.grid.steps_per_bar}\n")
    for pattern in each.patterns { add_pattern(edit hash, "pattern", pattern) }
    for fill in each.fills {
      match fill {
        :opening(pattern) => add_pattern(edit hash, "opening", pattern)
        :closing(pattern) => add_pattern(edit hash, "closing", pattern)
      }
    }
  }

  // allow(slow-guard): it tests 64 digits, once for each write.
  codec.hex(hash.digest())
}

fn add_pattern(edit hash: Sha256, keyword: Str, pattern: Pattern) {
  hash.add("{keyword} {pattern.name}\nsteps ")
  hash.add(pattern.steps.map(is_hit => if is_hit { u8('x') } else { u8('.') }))
  hash.add("\n")

  // An amount of 0 has no line, so a song keeps the id that it had before there were amounts.
  if pattern.lay_back_ticks != 0 { hash.add("laid-back {pattern.lay_back_ticks}\n") }
}
