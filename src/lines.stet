// Decides which side of a line a crossing is on. Every tile's place follows from such calls, so
// they're made in whole numbers, with a margin that covers all of the rounding.

import ./direction { Direction }

// An offset, and a sine or a gap, are whole numbers of steps, with this many steps to 1.
pub const offset_unit = 1 << 50
pub const sine_unit = 1 << 60

// The sine of just under a thousandth of a degree. Families have to differ by this much, so that
// the margin stays well below the gap between one line and the next.
pub const least_sine = 20_000_000_000_000

pub const max_line = 1_000_000_000_000
pub const max_offset = 1000

// About 1e-12. It covers an offset such as 0.1, which as a float is a little off from what was
// meant.
const least_margin = 1 << 20

pub type LineNumber = Int where -max_line <= it <= max_line
pub type Offset = Int where -max_offset * offset_unit <= it <= max_offset * offset_unit

// Parallel lines, one apart. Line k passes k + offset to the left of the origin.
pub data Family { direction: Direction, offset: Offset }

// One line of a family, with all that's needed to place it.
pub data Placed { direction: Direction, offset: Offset, number: LineNumber }

// Where a crossing lies among the lines of a third family.
pub data Strip {
  next: LineNumber,  // The first line to its left, which is only certain if none is too close.
  too_close: LineNumber?,
}

pub fn Family.line(self, number: LineNumber) -> Placed {
  Placed { direction: @direction, offset: @offset, number }
}

// The sine of the angle from a to b. Halves round away from 0, so a swap changes only the sign.
pub fn sine(a: Direction, b: Direction) -> Int {
  cross = i128(a.x) * b.y - i128(a.y) * b.x
  Int((cross + cross.sign() * (1 << 63)) / (1 << 64))
}

pub fn can_cross(a: Direction, b: Direction) -> Bool { sine(a, b).abs() >= least_sine }

// How far c is to the left of the crossing of a and b, times the size of the sine between those
// two. With that factor it needs no division, and is the same size whichever of the three lines is
// c.
pub fn gap(a: Placed, b: Placed, c: Placed) -> i128 {
  turn = sine(a.direction, b.direction)
  determinant = weighted(a, sine(b.direction, c.direction))
    + weighted(b, sine(c.direction, a.direction))
    + weighted(c, turn)

  if turn > 0 { determinant } else { -determinant }
}

// A line's distance from the origin, times a sine.
fn weighted(line: Placed, weight: Int) -> i128 {
  i128(weight) * line.number + i128(weight) * line.offset / offset_unit
}

// A gap no larger than this is too close to call. Each sine is off by less than one step, and is
// multiplied by a line's number.
pub fn margin(a: Placed, b: Placed, c: Placed) -> Int {
  least_margin + a.number.abs() + b.number.abs() + c.number.abs()
}

// Finds the crossing of a and b among a family's lines, or returns none if it's beyond the last.
pub fn locate(a: Placed, b: Placed, family: Family) -> Strip? {
  require can_cross(a.direction, b.direction)

  spacing = sine(a.direction, b.direction).abs()
  gap_at_zero = gap(a, b, family.line(0))
  number = -gap_at_zero.floor_div(spacing)
  if number <= -max_line or number > max_line { return none }

  next = Int(number)
  gap_to_next = gap_at_zero + number * spacing
  too_close: LineNumber? = if gap_to_next <= margin(a, b, family.line(next)) {
    next
  } else if spacing - gap_to_next <= margin(a, b, family.line(next - 1)) {
    next - 1
  } else {
    none
  }

  Strip { next, too_close }
}

// The offset at which c would pass through the crossing of a and b, and the most that it's out by.
// The crossing has to be within a few lines of c.
pub fn meeting_offset(a: Placed, b: Placed, c: Placed) -> (Int, Int) {
  require can_cross(a.direction, b.direction)

  spacing = sine(a.direction, b.direction).abs()
  offset = c.offset - gap(a, b, c) * offset_unit / spacing
  doubt = i128(margin(a, b, c)) * offset_unit / spacing + 2
  (Int(offset), Int(doubt))
}
