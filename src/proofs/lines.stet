// Lemmas for the claims about a crossing's place.

part of lines

// Half a step for each unit of the line's distance, which its offset adds up to 1000 to, and one
// for the division.
proof fn weighted_is_near(line: Placed, a: Direction, b: Direction) {
  spec error = weighted(line, sine(a, b)) * exact_step - distance(line) * cross(a, b)
  claim size_of(error) <= (size_of(line.number) + max_offset + 2) * exact_step / 2

  spec weight = sine(a, b)
  spec sine_error = weight * (1 << 64) - cross(a, b)
  spec remainder = weight * line.offset - weight * line.offset / offset_unit * offset_unit
  prove size_of(remainder) < offset_unit
  prove error == sine_error * distance(line) - remainder * (1 << 64)
  product_is_bounded(sine_error, distance(line), 1 << 63)
}

proof fn product_is_bounded(a: Int, b: Int, bound: Int) {
  require size_of(a) <= bound

  claim size_of(a * b) <= bound * size_of(b)
}

pub proof fn gaps_are_evenly_spaced(a: Placed, b: Placed, family: Family, number: LineNumber) {
  spec spacing = size_of(sine(a.direction, b.direction))
  claim gap(a, b, family.line(number)) == gap(a, b, family.line(0)) + number * spacing
}

pub proof fn sine_is_odd(a: Direction, b: Direction) { claim sine(a, b) == -sine(b, a) }

// It doesn't matter which of a crossing's two lines is named first.
pub proof fn crossing_is_symmetric(a: Placed, b: Placed, c: Placed) {
  require can_cross(a.direction, b.direction)

  claim gap(a, b, c) == gap(b, a, c) and exact_gap(a, b, c) == exact_gap(b, a, c)

  sine_is_odd(a.direction, b.direction)
  sine_is_odd(b.direction, c.direction)
  sine_is_odd(c.direction, a.direction)
  weighted_is_odd(a, sine(b.direction, c.direction))
  weighted_is_odd(b, sine(c.direction, a.direction))
  weighted_is_odd(c, sine(a.direction, b.direction))
}

proof fn weighted_is_odd(line: Placed, weight: Int) {
  require size_of(weight) <= 2 * sine_unit

  claim weighted(line, -weight) == -weighted(line, weight)
}

// If the two nearest lines of a family are outside the margin, then so are all the others.
pub proof fn every_line_is_clear(
  a: Placed,
  b: Placed,
  family: Family,
  next: LineNumber,
  number: LineNumber,
) {
  require can_cross(a.direction, b.direction), is_clear(a, b, family, next)

  spec line = family.line(number)
  claim if number >= next {
    gap(a, b, line) > margin(a, b, line)
  } else {
    gap(a, b, line) < -margin(a, b, line)
  }

  spec spacing = size_of(sine(a.direction, b.direction))
  gaps_are_evenly_spaced(a, b, family, number)
  if number >= next {
    gaps_are_evenly_spaced(a, b, family, next)
    mul_monotonic(1, spacing, number - next)
  } else {
    gaps_are_evenly_spaced(a, b, family, next - 1)
    mul_monotonic(1, spacing, next - 1 - number)
  }
}

// It's positive if a walk along `path` crosses a before b.
pub spec fn lead(path: Placed, is_forward: Bool, a: Placed, b: Placed) -> Int {
  is_leftward = (sine(a.direction, path.direction) > 0) == is_forward
  if is_leftward { -exact_gap(path, b, a) } else { exact_gap(path, b, a) }
}

spec fn determinant(a: Placed, b: Placed, c: Placed) -> Int {
  distance(a) * cross(b.direction, c.direction)
    + distance(b) * cross(c.direction, a.direction)
    + distance(c) * cross(a.direction, b.direction)
}

proof fn lead_is_a_determinant(path: Placed, is_forward: Bool, a: Placed, b: Placed) {
  require can_cross(path.direction, a.direction), can_cross(path.direction, b.direction)

  spec (to_a, to_b) = (cross(path.direction, a.direction), cross(path.direction, b.direction))
  spec is_negated = ((to_a > 0) == (to_b > 0)) == is_forward
  claim to_a != 0 and to_b != 0
  claim lead(path, is_forward, a, b)
    == if is_negated { -determinant(path, a, b) } else { determinant(path, a, b) }

  sine_is_odd(path.direction, a.direction)
}

pub proof fn lead_is_odd(path: Placed, is_forward: Bool, a: Placed, b: Placed) {
  require can_cross(path.direction, a.direction), can_cross(path.direction, b.direction)

  claim lead(path, is_forward, a, b) == -lead(path, is_forward, b, a)

  lead_is_a_determinant(path, is_forward, a, b)
  lead_is_a_determinant(path, is_forward, b, a)
}

pub proof fn lead_is_transitive(path: Placed, is_forward: Bool, a: Placed, b: Placed, c: Placed) {
  require can_cross(path.direction, a.direction),
    can_cross(path.direction, b.direction),
    can_cross(path.direction, c.direction)
  require lead(path, is_forward, a, b) >= 0, lead(path, is_forward, b, c) > 0

  claim lead(path, is_forward, a, c) > 0

  lead_is_a_determinant(path, is_forward, a, b)
  lead_is_a_determinant(path, is_forward, b, c)
  lead_is_a_determinant(path, is_forward, a, c)
  distances_add_up(path, a, b, c)
  signs_agree(
    is_forward,
    cross(path.direction, a.direction),
    cross(path.direction, b.direction),
    cross(path.direction, c.direction),
    determinant(path, a, b),
    determinant(path, b, c),
    determinant(path, a, c),
  )
}

// Along a line, the distance from a to c is that from a to b and that from b to c.
proof fn distances_add_up(path: Placed, a: Placed, b: Placed, c: Placed) {
  claim determinant(path, a, c) * cross(path.direction, b.direction)
    == determinant(path, a, b) * cross(path.direction, c.direction)
      + determinant(path, b, c) * cross(path.direction, a.direction)
}

proof fn signs_agree(is_forward: Bool, a: Int, b: Int, c: Int, ab: Int, bc: Int, ac: Int) {
  require a != 0, b != 0, c != 0, ac * b == ab * c + bc * a
  require if ((a > 0) == (b > 0)) == is_forward { ab <= 0 } else { ab >= 0 }
  require if ((b > 0) == (c > 0)) == is_forward { bc < 0 } else { bc > 0 }

  claim if ((a > 0) == (c > 0)) == is_forward { ac < 0 } else { ac > 0 }
}

// A walk crosses one family's lines in the order of their numbers, up or down.
pub proof fn parallels_come_in_order(
  path: Placed,
  is_forward: Bool,
  family: Family,
  a: LineNumber,
  b: LineNumber,
) {
  require can_cross(path.direction, family.direction)

  spec is_leftward = (sine(family.direction, path.direction) > 0) == is_forward
  spec order = lead(path, is_forward, family.line(a), family.line(b))
  claim if a == b { order == 0 }
  claim if b == a + (if is_leftward { 1 } else { -1 }) { order > 0 }
}
