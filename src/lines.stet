// Decides which side of a line a crossing is on. Every tile's place follows from such calls, so
// they're made in whole numbers, with a margin that covers all of the rounding.

part proofs/lines

import ./direction { Direction }

// An offset, and a sine or a gap, are whole numbers of steps, with this many steps to 1.
pub const offset_unit = 1 << 50
pub const sine_unit = 1 << 60

// The sine of just under a thousandth of a degree. Families have to differ by this much, so that
// the margin stays well below the gap between one line and the next.
pub const least_sine = 20_000_000_000_000

pub const max_line = 1_000_000_000_000
pub const max_offset = 1000

// About 1e-12. It covers an offset such as 0.1, which as a float is a little off from what was
// meant.
const least_margin = 1 << 20

pub type LineNumber = Int where -max_line <= it <= max_line
pub type Offset = Int where -max_offset * offset_unit <= it <= max_offset * offset_unit

// Parallel lines, one apart. Line k passes k + offset to the left of the origin.
pub data Family { direction: Direction, offset: Offset }

// One line of a family, with all that's needed to place it.
pub data Placed { direction: Direction, offset: Offset, number: LineNumber }

// Where a crossing lies among the lines of a third family.
pub data Strip {
  next: LineNumber,  // The first line to its left, which is only certain if none is too close.
  too_close: LineNumber?,
}

pub fn Family.line(self, number: LineNumber) -> Placed {
  Placed { direction: @direction, offset: @offset, number }
}

// The sine of the angle from a to b. Halves round away from 0, so a swap changes only the sign.
pub fn sine(a: Direction, b: Direction) -> Int {
  claim never panics
  claim size_of(result * (1 << 64) - cross(a, b)) <= 1 << 63

  product = i128(a.x) * b.y - i128(a.y) * b.x
  Int((product + product.sign() * (1 << 63)) / (1 << 64))
}

pub fn can_cross(a: Direction, b: Direction) -> Bool { sine(a, b).abs() >= least_sine }

// How far c is to the left of the crossing of a and b, times the size of the sine between those
// two. With that factor it needs no division, and is the same size whichever of the three lines is
// c.
pub fn gap(a: Placed, b: Placed, c: Placed) -> i128 {
  claim if can_cross(a.direction, b.direction) {
    2 * size_of(result * exact_step - exact_gap(a, b, c)) < margin(a, b, c) * exact_step
  }

  proof weighted_is_near(a, b.direction, c.direction)
  proof weighted_is_near(b, c.direction, a.direction)
  proof weighted_is_near(c, a.direction, b.direction)
  turn = sine(a.direction, b.direction)
  determinant = weighted(a, sine(b.direction, c.direction))
    + weighted(b, sine(c.direction, a.direction))
    + weighted(c, turn)

  if turn > 0 { determinant } else { -determinant }
}

// A line's distance from the origin, times a sine.
fn weighted(line: Placed, weight: Int) -> i128 {
  i128(weight) * line.number + i128(weight) * line.offset / offset_unit
}

// A gap no larger than this is too close to call. Each sine is off by less than one step, and is
// multiplied by a line's number.
pub fn margin(a: Placed, b: Placed, c: Placed) -> Int {
  // The claims on refusals go by the margin, so it's held to the figure that users are given: at
  // most 1e-12, and 1e-18 for each unit of the lines' numbers.
  claim result * 1_000_000_000_000_000_000
    <= sine_unit * (1_000_000 + size_of(a.number) + size_of(b.number) + size_of(c.number))

  least_margin + a.number.abs() + b.number.abs() + c.number.abs()
}

// Finds the crossing of a and b among a family's lines, or returns none if it's beyond the last.
pub fn locate(a: Placed, b: Placed, family: Family) -> Strip? {
  require can_cross(a.direction, b.direction)

  // A call that's made is the one that exact arithmetic would make.
  claim if result is some(strip) and strip.too_close is none { is_before(a, b, family, strip.next) }

  // No line of the family is within the margin then.
  claim if result is some(strip) and strip.too_close is none { is_clear(a, b, family, strip.next) }

  // Even a guess goes by the gaps, so it never moves back as an offset slides.
  claim if result is some(strip) { is_guess(a, b, family, strip.next) }

  // It only declines to make one for a line that really is close, or beyond the last lines.
  claim if result is some(strip) and strip.too_close is some(near) {
    is_close(a, b, family.line(near))
  }

  claim (result is none)
    == (gap(a, b, family.line(-max_line)) >= 0 or gap(a, b, family.line(max_line)) < 0)

  spacing = sine(a.direction, b.direction).abs()
  gap_at_zero = gap(a, b, family.line(0))
  number = -gap_at_zero.floor_div(spacing)
  proof gaps_are_evenly_spaced(a, b, family, -max_line)
  proof gaps_are_evenly_spaced(a, b, family, max_line)
  if number <= -max_line or number > max_line { return none }

  next = Int(number)
  proof gaps_are_evenly_spaced(a, b, family, next)
  gap_to_next = gap_at_zero + number * spacing
  too_close: LineNumber? = if gap_to_next <= margin(a, b, family.line(next)) {
    next
  } else if spacing - gap_to_next <= margin(a, b, family.line(next - 1)) {
    next - 1
  } else {
    none
  }

  Strip { next, too_close }
}

// The offset at which c would pass through the crossing of a and b, and the most that it's out by.
// The crossing has to be within a few lines of c.
pub fn meeting_offset(a: Placed, b: Placed, c: Placed) -> (Int, Int) {
  require can_cross(a.direction, b.direction)
  proved require is_near(a, b, c)

  claim meets_within(a, b, c, result.0, result.1)
  claim if gap(a, b, c) < 0 { result.0 >= c.offset } else { result.0 <= c.offset }

  spacing = sine(a.direction, b.direction).abs()
  offset = c.offset - gap(a, b, c) * offset_unit / spacing
  doubt = i128(margin(a, b, c)) * offset_unit / spacing + 2
  proof meeting_is_near(a, b, c, offset, doubt)
  (Int(offset), Int(doubt))
}

// The claims are written in terms of these definitions, which have no rounding and are never built.

// One step of `gap`, in the units of `exact_gap`.
const exact_step: i128 = 1 << 114

pub spec fn cross(a: Direction, b: Direction) -> Int { a.x * b.y - a.y * b.x }

pub spec fn distance(line: Placed) -> Int { line.number * offset_unit + line.offset }

// It's positive if c passes to the left of the crossing of a and b, and 0 if the three lines meet.
// By Cramer's rule the crossing is at (distance(a) b - distance(b) a) / cross(a, b).
pub spec fn exact_gap(a: Placed, b: Placed, c: Placed) -> Int {
  turn = cross(a.direction, b.direction)
  level =
    distance(a) * cross(c.direction, b.direction) - distance(b) * cross(c.direction, a.direction)
  if turn > 0 { distance(c) * turn - level } else { level - distance(c) * turn }
}

// Whether a and b cross strictly between a family's lines `next - 1` and `next`.
pub spec fn is_before(a: Placed, b: Placed, family: Family, next: Int) -> Bool {
  -max_line < next <= max_line
    and exact_gap(a, b, family.line(next - 1)) < 0
    and exact_gap(a, b, family.line(next)) > 0
}

// Whether the margin also separates the crossing from both of those lines.
pub spec fn is_clear(a: Placed, b: Placed, family: Family, next: Int) -> Bool {
  -max_line < next <= max_line
    and gap(a, b, family.line(next - 1)) < -margin(a, b, family.line(next - 1))
    and gap(a, b, family.line(next)) > margin(a, b, family.line(next))
}

// Whether three lines come within twice the margin of meeting.
pub spec fn is_close(a: Placed, b: Placed, c: Placed) -> Bool {
  size_of(exact_gap(a, b, c)) < 2 * margin(a, b, c) * exact_step
}

// Whether the rounded gaps put a crossing between a family's lines `next - 1` and `next`.
pub spec fn is_guess(a: Placed, b: Placed, family: Family, next: Int) -> Bool {
  -max_line < next <= max_line
    and gap(a, b, family.line(next - 1)) < 0
    and gap(a, b, family.line(next)) >= 0
}

// Whether c is within two lines of the crossing of a and b.
pub spec fn is_near(a: Placed, b: Placed, c: Placed) -> Bool {
  size_of(gap(a, b, c)) <= 2 * size_of(sine(a.direction, b.direction))
}

// The exact gap that c would have at another offset.
pub spec fn gap_at(a: Placed, b: Placed, c: Placed, offset: Int) -> Int {
  exact_gap(a, b, Placed { ..c, offset: 0 }) + offset * size_of(cross(a.direction, b.direction))
}

// Whether c comes within the margin of the crossing of a and b at some offset in a range.
pub spec fn meets_between(a: Placed, b: Placed, c: Placed, low: Int, high: Int) -> Bool {
  gap_at(a, b, c, low) < margin(a, b, c) * exact_step
    and gap_at(a, b, c, high) > -margin(a, b, c) * exact_step
}

// Whether c is within the margin at an offset, and passes right through within `doubt` of it.
pub spec fn meets_within(a: Placed, b: Placed, c: Placed, offset: Int, doubt: Int) -> Bool {
  size_of(offset) <= 2 * max_offset * offset_unit
    and 0 <= doubt <= offset_unit
    and meets_between(a, b, c, offset, offset)
    and gap_at(a, b, c, offset - doubt) < 0
    and gap_at(a, b, c, offset + doubt) > 0
}

pub spec fn size_of(n: Int) -> Int { max(n, -n) }
