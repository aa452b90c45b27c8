// Plays drum patterns of different lengths against each other, chains them into a song, and writes
// each section to a text file.

pub module

must be proved
must only panic explicitly

import ./src/grid
import ./src/name
import ./src/pattern

pub type Grid = grid.Grid
pub type GridError = grid.GridError
pub type Name = name.Name
pub type Pattern = pattern.Pattern
pub type PatternError = pattern.PatternError
