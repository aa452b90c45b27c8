// Plays drum patterns of different lengths against each other, chains them into a song, and writes
// each section to a text file.

pub module

must be proved
must only panic explicitly

import ./src/grid

pub type Grid = grid.Grid
pub type GridError = grid.GridError
