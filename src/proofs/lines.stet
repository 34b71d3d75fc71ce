// Lemmas for the claims about a crossing's place.

part of lines

// Half a step for each unit of the line's distance, which its offset adds up to 1000 to, and one
// for the division.
proof fn weighted_is_near(line: Placed, a: Direction, b: Direction) {
  spec error = weighted(line, sine(a, b)) * exact_step - distance(line) * cross(a, b)
  claim size_of(error) <= (size_of(line.number) + max_offset + 2) * exact_step / 2

  spec weight = sine(a, b)
  spec sine_error = weight * (1 << 64) - cross(a, b)
  product_is_bounded(sine_error, distance(line), 1 << 63)
}

proof fn product_is_bounded(a: Int, b: Int, bound: Int) {
  require size_of(a) <= bound

  claim size_of(a * b) <= bound * size_of(b)
}

proof fn quotient_is_bounded(a: Int, b: Int, bound: Int) {
  require b > 0, size_of(a) <= bound * b

  claim size_of(a / b) <= bound
}

proof fn gaps_are_evenly_spaced(a: Placed, b: Placed, family: Family, number: LineNumber) {
  spec spacing = size_of(sine(a.direction, b.direction))
  claim gap(a, b, family.line(number)) == gap(a, b, family.line(0)) + number * spacing
}

// From one of a family's lines to the next, the exact gap grows by far more than any margin.
pub proof fn exact_gaps_grow(
  a: Placed,
  b: Placed,
  family: Family,
  low: LineNumber,
  high: LineNumber,
) {
  require can_cross(a.direction, b.direction), low < high

  claim exact_gap(a, b, family.line(high)) - exact_gap(a, b, family.line(low))
    >= (least_sine - 1) * exact_step

  spec spacing = size_of(cross(a.direction, b.direction))
  prove exact_gap(a, b, family.line(high)) - exact_gap(a, b, family.line(low))
    == (high - low) * offset_unit * spacing
}

// A crossing is on both of its lines.
pub proof fn own_gaps_are_zero(a: Placed, b: Placed) {
  claim exact_gap(a, b, a) == 0 and exact_gap(a, b, b) == 0
}

proof fn sine_is_odd(a: Direction, b: Direction) { claim sine(a, b) == -sine(b, a) }

// It doesn't matter which of a crossing's two lines is named first.
pub proof fn crossing_is_symmetric(a: Placed, b: Placed, c: Placed) {
  require can_cross(a.direction, b.direction)

  claim gap(a, b, c) == gap(b, a, c) and exact_gap(a, b, c) == exact_gap(b, a, c)

  sine_is_odd(a.direction, b.direction)
}

// If the two nearest lines of a family are outside the margin, then so are all the others.
pub proof fn every_line_is_clear(
  a: Placed,
  b: Placed,
  family: Family,
  next: LineNumber,
  number: LineNumber,
) {
  require can_cross(a.direction, b.direction), is_clear(a, b, family, next)

  spec line = family.line(number)
  claim if number >= next {
    gap(a, b, line) > margin(a, b, line)
  } else {
    gap(a, b, line) < -margin(a, b, line)
  }

  // From one line to the next, the gap changes by far more than the margin does.
  gaps_are_evenly_spaced(a, b, family, next - 1)
}

// It's positive if a walk along `path` crosses a before b.
pub spec fn lead(path: Placed, is_forward: Bool, a: Placed, b: Placed) -> Int {
  is_leftward = (sine(a.direction, path.direction) > 0) == is_forward
  if is_leftward { -exact_gap(path, b, a) } else { exact_gap(path, b, a) }
}

spec fn determinant(a: Placed, b: Placed, c: Placed) -> Int {
  distance(a) * cross(b.direction, c.direction)
    + distance(b) * cross(c.direction, a.direction)
    + distance(c) * cross(a.direction, b.direction)
}

// Which side of one line of a triangle the opposite corner is on settles it for the other two.
pub proof fn sides_of_triangle(a: Placed, b: Placed, c: Placed) {
  require can_cross(a.direction, b.direction),
    can_cross(b.direction, c.direction),
    can_cross(c.direction, a.direction)

  spec turns_left = sine(b.direction, c.direction) > 0
  spec gap = exact_gap(b, c, a)
  claim exact_gap(c, a, b)
    == if (sine(c.direction, a.direction) > 0) == turns_left { gap } else { -gap }
  claim exact_gap(a, b, c)
    == if (sine(a.direction, b.direction) > 0) == turns_left { gap } else { -gap }
}

proof fn lead_is_a_determinant(path: Placed, is_forward: Bool, a: Placed, b: Placed) {
  require can_cross(path.direction, a.direction), can_cross(path.direction, b.direction)

  spec (to_a, to_b) = (cross(path.direction, a.direction), cross(path.direction, b.direction))
  spec is_negated = ((to_a > 0) == (to_b > 0)) == is_forward
  claim to_a != 0 and to_b != 0
  claim lead(path, is_forward, a, b)
    == if is_negated { -determinant(path, a, b) } else { determinant(path, a, b) }
}

pub proof fn lead_is_odd(path: Placed, is_forward: Bool, a: Placed, b: Placed) {
  require can_cross(path.direction, a.direction), can_cross(path.direction, b.direction)

  claim lead(path, is_forward, a, b) == -lead(path, is_forward, b, a)
}

pub proof fn lead_is_transitive(path: Placed, is_forward: Bool, a: Placed, b: Placed, c: Placed) {
  require can_cross(path.direction, a.direction),
    can_cross(path.direction, b.direction),
    can_cross(path.direction, c.direction)
  require lead(path, is_forward, a, b) >= 0, lead(path, is_forward, b, c) > 0

  claim lead(path, is_forward, a, c) > 0

  lead_is_a_determinant(path, is_forward, a, b)
  lead_is_a_determinant(path, is_forward, b, c)
  lead_is_a_determinant(path, is_forward, a, c)
  distances_add_up(path, a, b, c)
}

// Along a line, the distance from a to c is that from a to b and that from b to c.
proof fn distances_add_up(path: Placed, a: Placed, b: Placed, c: Placed) {
  claim determinant(path, a, c) * cross(path.direction, b.direction)
    == determinant(path, a, b) * cross(path.direction, c.direction)
      + determinant(path, b, c) * cross(path.direction, a.direction)
}

proof fn gap_at_own_offset(a: Placed, b: Placed, c: Placed) {
  claim gap_at(a, b, c, c.offset) == exact_gap(a, b, c)
}

pub proof fn gap_grows_with_offset(a: Placed, b: Placed, c: Placed, low: Int, high: Int) {
  require low <= high

  claim gap_at(a, b, c, low) <= gap_at(a, b, c, high)
}

// The gap's own rounding is at most half of the margin. The sine's and the division's are far less.
proof fn meeting_is_near(a: Placed, b: Placed, c: Placed, offset: Int, doubt: Int) {
  spec spacing = size_of(sine(a.direction, b.direction))

  require can_cross(a.direction, b.direction), is_near(a, b, c)
  require offset == c.offset - gap(a, b, c) * offset_unit / spacing
  require doubt == margin(a, b, c) * offset_unit / spacing + 2

  claim meets_within(a, b, c, offset, doubt)

  gap_at_own_offset(a, b, c)
  (slope, shift) = (size_of(cross(a.direction, b.direction)), c.offset - offset)
  error = slope - spacing * (1 << 64)
  quotient_is_bounded(gap(a, b, c) * offset_unit, spacing, 2 * offset_unit)
  product_is_bounded(error, shift, 1 << 63)
  prove 4 * size_of(gap_at(a, b, c, offset)) < 3 * margin(a, b, c) * exact_step

  prove 0 <= doubt <= offset_unit and doubt * spacing >= margin(a, b, c) * offset_unit
  product_is_bounded(error, doubt, 1 << 63)
}

// A line that the guesses at two nearby offsets differ on is one that passes the crossing.
pub proof fn line_is_passing(
  a: Placed,
  b: Placed,
  family: Family,
  to: Offset,
  before: Int,
  after: Int,
  number: LineNumber,
) {
  spec (line, moved) = (family.line(number), Family { ..family, offset: to })

  require can_cross(a.direction, b.direction), size_of(to - family.offset) <= offset_unit
  require is_guess(a, b, family, before), is_guess(a, b, moved, after)
  require min(before, after) <= number < max(before, after)

  claim is_near(a, b, line) and (gap(a, b, line) < 0) == (to > family.offset)
  claim meets_between(a, b, line, min(family.offset, to), max(family.offset, to))

  guess_gives_side(a, b, family, before, number)
  guess_gives_side(a, b, moved, after, number)
  gap_follows_offset(a, b, line, to)
}

proof fn guess_gives_side(a: Placed, b: Placed, family: Family, next: Int, number: LineNumber) {
  require is_guess(a, b, family, next)

  claim (gap(a, b, family.line(number)) < 0) == (number < next)
}

proof fn gap_follows_offset(a: Placed, b: Placed, c: Placed, to: Offset) {
  require can_cross(a.direction, b.direction), size_of(to - c.offset) <= offset_unit

  spec change = gap(a, b, Placed { ..c, offset: to }) - gap(a, b, c)
  claim if to > c.offset { change >= 0 } else { change <= 0 }
  claim size_of(change) <= 2 * size_of(sine(a.direction, b.direction))

  spacing = size_of(sine(a.direction, b.direction))
  product_is_bounded(to - c.offset, spacing, offset_unit)
}
