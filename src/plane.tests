// A square on its point, which reaches 0.707 from the origin along each axis.
const reach = 0.5.sqrt()
const diagonals = [Point { x: reach, y: reach }, Point { x: -reach, y: reach }]

fn meets(left: F64, bottom: F64, right: F64, top: F64) -> (Bool, Bool) {
  diamond = Zonogon { center: Point { x: 0.0, y: 0.0 }, edges: diagonals }
  window = Window { left, bottom, right, top }
  (diamond.overlaps(window), diamond.touches(window))
}

test "a shape overlaps a window that holds it, cuts it or is inside it" {
  expect meets(-1e300, -1e300, 1e300, 1e300) == (true, true)
  expect meets(0.7, -1.0, 2.0, 1.0) == (true, true)
  expect meets(0.1, 0.1, 0.1, 0.1) == (true, true)
}

test "a window can be clear of a shape and still inside its bounding box" {
  expect meets(0.4, 0.4, 1.0, 1.0) == (false, false)
  expect meets(-1.0, 0.4, -0.4, 1.0) == (false, false)
  expect meets(0.3, 0.3, 1.0, 1.0) == (true, true)
}

test "a shape on the border touches a window without overlapping it" {
  expect meets(reach, -1.0, 2.0, 1.0) == (false, true)
  expect meets(-1.0, -2.0, 1.0, -reach) == (false, true)
  expect meets(reach / 2.0, reach / 2.0, 1.0, 1.0) == (false, true)
}

test "a window is valid if it's finite and not inside out" {
  origin = Point { x: 0.0, y: 0.0 }
  expect Window.around(origin, each(0.0, 3.0), 2.0).is_valid()
  expect not Window.around(origin, each(-1.0, F64.nan(), F64.infinity()), 2.0).is_valid()
  expect not Window.around(origin, 2.0, each(-1.0, F64.nan(), F64.infinity())).is_valid()
}
