fn family(degrees: F64, offset: F64) -> Family {
  steps = (offset * F64(offset_unit)).round().to_int() else panic("the offset is a number")
  Family { direction: Direction.degrees(degrees), offset: steps }
}

// The horizontal line y = 2.5 crosses the vertical line x = 3 at (3, 2.5).
fn locate_among(third: Family) -> Strip? {
  locate(family(0.0, 0.5).line(2), family(90.0, 0.0).line(-3), third)
}

test "a crossing is found between two lines of a third family" {
  // It's (2.5 - 3) / √2 = -0.354 to the left of the diagonal.
  expect locate_among(family(45.0, 0.0)) == Strip { next: 0, too_close: none }
  expect locate_among(family(45.0, -0.4)) == Strip { next: 1, too_close: none }
  expect locate_among(family(225.0, 0.0)) == Strip { next: 1, too_close: none }
}

test "a line within the margin is too close, on either side" {
  through = -0.5 / 2.0.sqrt()
  expect locate_among(family(45.0, through + each(-5e-13, 0.0, 5e-13)))?.too_close == 0
  expect locate_among(family(45.0, through + each(1e-12, 2e-12)))
    == Strip { next: 0, too_close: none }
  expect locate_among(family(45.0, through - each(1e-12, 2e-12)))
    == Strip { next: 1, too_close: none }
}

test "three lines that meet far from the origin are still seen to meet" (k: i32, m: i32) {
  // Among lines at 0, 60 and 120 degrees, the middle one's number is the sum of the others'.
  (first, second) = (Int(k) * 200, Int(m) * 200)
  strip = locate(family(0.0, 0.1).line(first), family(120.0, 0.2).line(second), family(60.0, 0.3))
  expect strip?.too_close == first + second
}

test "a crossing beyond the last line isn't located" {
  a = family(0.0, 0.0).line(max_line)
  expect locate(a, family(1.0, 0.0).line(-max_line), family(90.0, 0.0)) is none
}

test "directions cross unless they're within a thousandth of a degree of parallel" {
  east = Direction.degrees(0.0)
  expect can_cross(east, Direction.degrees(each(0.001, -0.001, 90.0, 180.001)))
  expect not can_cross(east, Direction.degrees(each(0.0, 0.0009, 180.0, 179.9991)))
}
