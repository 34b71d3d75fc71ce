// Lemmas for the claims about a crossing's place.

part of lines

// Half a step for each unit of the line's distance, which its offset adds up to 1000 to, and one
// for the division.
proof fn weighted_is_near(line: Placed, a: Direction, b: Direction) {
  spec error = weighted(line, sine(a, b)) * exact_step - distance(line) * cross(a, b)
  claim size_of(error) <= (size_of(line.number) + max_offset + 2) * exact_step / 2

  spec weight = sine(a, b)
  spec sine_error = weight * (1 << 64) - cross(a, b)
  spec remainder = weight * line.offset - weight * line.offset / offset_unit * offset_unit
  prove size_of(remainder) < offset_unit
  prove error == sine_error * distance(line) - remainder * (1 << 64)
  product_is_bounded(sine_error, distance(line), 1 << 63)
}

proof fn product_is_bounded(a: Int, b: Int, bound: Int) {
  require size_of(a) <= bound

  claim size_of(a * b) <= bound * size_of(b)
}

pub proof fn gaps_are_evenly_spaced(a: Placed, b: Placed, family: Family, number: LineNumber) {
  spec spacing = size_of(sine(a.direction, b.direction))
  claim gap(a, b, family.line(number)) == gap(a, b, family.line(0)) + number * spacing
}
