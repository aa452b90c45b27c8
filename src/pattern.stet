// Drum patterns, and when several of them line up.

import ./multiples { least_common_multiple }
import ./name { Name, is_name }

// One drum's loop. Each step is true for a hit and false for a rest.
pub type Pattern {
  pub readonly name: Name,
  pub readonly steps: List<Bool>,
  pub readonly lay_back_ticks: Int = 0,
} where steps.size >= 1

// A `bad_step` holds the first character that's neither a hit nor a rest.
pub type PatternError = bad_name | no_steps | bad_step(Char)

PatternError is Shown {
  fn text(self) -> Text {
    match self {
      :bad_name => "a pattern's name has to be one line, and can't be empty"
      :no_steps => "a pattern has to have at least one step"
      :bad_step(symbol) => "a step has to be 'x' or '.', and not '{symbol}'"
    }
  }
}

pub fn Pattern.new(name: Str, steps: [Bool]) -> Pattern fails PatternError {
  claim succeeds == (is_name(name) and steps.size >= 1)
  claim if succeeds { result.name == name and result.steps == steps }
  claim if succeeds { result.lay_back_ticks == 0 }

  if not is_name(name) { fail :bad_name }
  if steps.is_empty() { fail :no_steps }
  Pattern { name, steps }
}

// Reads steps such as "x..x.", where an x is a hit and a dot is a rest.
pub fn Pattern.parse(name: Str, notation: Str) -> Pattern fails PatternError {
  // Each symbol is one step, in order, and a mistyped one is never skipped or taken for a rest.
  claim succeeds == (is_name(name) and notation.size >= 1 and is_notation(notation))
  claim if succeeds {
    result.name == name and result.steps == notation.bytes.map(symbol => symbol != '.')
  }

  claim if succeeds { result.lay_back_ticks == 0 }

  var steps = List<Bool>()
  for symbol in notation.chars {
    invariant steps.size <= notation.size and _rest == notation.bytes[steps.size..]
    invariant is_notation(notation.bytes[..steps.size])
    invariant steps == notation.bytes[..steps.size].map(each => each != '.')

    match symbol {
      'x' | 'X' => steps.push(true)
      '.' => steps.push(false)
      else => fail :bad_step(symbol)
    }
  }

  Pattern.new(name, steps)
}

spec fn is_notation(text: [u8]) -> Bool {
  every symbol in text { symbol is 'x' | 'X' | '.' }
}

// The same pattern, with each hit played this many ticks late, on top of any swing. That replaces
// any amount that it had. A pattern doesn't know how long a step is, so `Song.add` checks it.
pub fn Pattern.laid_back(self, ticks: Int) -> Pattern {
  claim result.name == @name and result.steps == @steps and result.lay_back_ticks == ticks

  Pattern { ..self, lay_back_ticks: ticks }
}

// Whether one of the pattern's loops begins on this step of the song.
pub fn Pattern.loops_at(self, step: Int) -> Bool { step % @steps.size == 0 }

// Whether the pattern has a hit on this step of the song.
pub fn Pattern.hits_at(self, step: Int) -> Bool {
  require step >= 0

  @steps[step % @steps.size]
}

pub spec fn are_aligned(patterns: [Pattern], step: Int) -> Bool {
  every pattern in patterns { step % pattern.steps.size == 0 }
}

// Whether this is the least common multiple of the patterns' lengths.
pub spec fn is_cycle(patterns: [Pattern], steps: Int) -> Bool {
  steps >= 1
    and are_aligned(patterns, steps)
    and every fewer in 1..steps { not are_aligned(patterns, fewer) }
}

// The number of steps from one time that the patterns all begin a loop together to the next. It's
// none if that's too large for an Int.
pub fn cycle_steps(patterns: [Pattern]) -> Int? {
  claim if result is some(cycle) { cycle >= 1 }
  claim every step: Int {
    if step >= 1 {
      are_aligned(patterns, step) == (result is some(cycle) and step % cycle == 0)
    }
  }

  var cycle = 1
  for at, pattern in patterns {
    invariant every step: Int {
      if step >= 1 { are_aligned(patterns[..at], step) == (step % cycle == 0) }
    }

    cycle = try least_common_multiple(cycle, pattern.steps.size)
  }

  cycle
}
