// Rhombus tilings from families of parallel lines, by de Bruijn's multigrid method. Every crossing
// of two lines becomes one rhombus, and every line becomes a ribbon of tiles.

pub module

import ./src/direction

pub type Direction = direction.Direction
pub type BadAngle = direction.BadAngle
