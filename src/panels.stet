// A shape to be tiled, with an outline and any number of holes.

import ./border { Border }
import ./plane { Point }
import ./segments { Segment }

// Each side of the border has the panel on its left, and a ring's sides come together, in order.
pub type Panel { border: Border }

// Holes are numbered from 0, in the order that they were given.
pub type Ring = outline | hole(Size)

Ring is Shown {
  fn text(self) -> Text {
    match self {
      :outline => "the outline"
      :hole(number) => "hole {number}"
    }
  }
}

pub type BadPanel =
  | too_few_points(Ring)
  | not_finite(Ring)
  | meets_itself(Ring)
  | hole_not_inside(Size)
  | holes_meet(Size, Size)

BadPanel is Shown {
  fn text(self) -> Text {
    match self {
      :too_few_points(ring) => "{ring} has fewer than three different points"
      :not_finite(ring) => "{ring} has a point that isn't finite"
      :meets_itself(ring) => "{ring} crosses or touches itself"
      :hole_not_inside(hole) => "hole {hole} isn't strictly inside the outline"
      :holes_meet(a, b) => "holes {a} and {b} share a point"
    }
  }
}

// Each ring may run either way round. A point that repeats the one before it, or a last that
// repeats the first, is ignored.
pub fn Panel.new(outline: [Point], holes: [List<Point>] = []) -> Panel fails BadPanel {
  var rings: List<List<Segment>> = [sides_of(:outline, outline)]
  for number, hole in holes { rings.push(sides_of(:hole(number), hole)) }

  border = Border(rings.flat_map(ring => ring))
  check_meetings(border, rings)
  check_nesting(border, rings)
  Panel { border }
}

// An outline's sides run counterclockwise, and a hole's clockwise.
fn sides_of(ring: Ring, given: [Point]) -> List<Segment> fails BadPanel {
  if not given.all(point => point.x.is_finite() and point.y.is_finite()) { fail :not_finite(ring) }

  var points = copy given
  points.dedup()
  if points.size > 1 and points.last() == points[0] { _ = points.pop() }
  if points.size < 3 or points.all(point => point == points[0] or point == points[1]) {
    fail :too_few_points(ring)
  }

  if segments.is_counterclockwise(points) != (ring is :outline) { points.reverse() }
  segments.sides_of(points)
}

// Refuses any two sides that share a point, apart from the corner between one and the next.
fn check_meetings(border: Border, rings: [List<Segment>]) fails BadPanel {
  var places = List<(Size, Size)>()  // Each side's ring, and its number there.
  for ring, sides in rings {
    for number in 0..sides.size { places.push((ring, number)) }
  }

  // The least of these is reported, so a ring that meets itself comes before two that meet.
  var fault: (Bool, Size, Size)? = none
  border.each_meeting((earlier, later) => {
    ((a, i), (b, j)) = (places[earlier], places[later])
    if a == b and j == i + 1 and not folds_back(rings[a][i], rings[a][j]) { return }
    if a == b and j == i + rings[a].size - 1 and not folds_back(rings[a][j], rings[a][i]) { return }
    found = (a != b, a, b)
    if found < (fault else (true, rings.size, 0)) { fault = found }
  })

  (_, first, second) = fault else return
  if first == second {
    fail :meets_itself(if first == 0 { :outline } else { :hole(first - 1) })
  }

  if first == 0 { fail :hole_not_inside(second - 1) }
  fail :holes_meet(first - 1, second - 1)
}

// Whether a side runs back along the one before it.
fn folds_back(side: Segment, next: Segment) -> Bool {
  side.turn(next.to) == 0 and precedes(side.from, side.to) != precedes(next.from, next.to)
}

fn precedes(a: Point, b: Point) -> Bool { (a.x, a.y) < (b.x, b.y) }

// Refuses a hole that's outside the outline or inside another hole. No two rings meet, so any one
// of its points tells where it is.
fn check_nesting(border: Border, rings: [List<Segment>]) fails BadPanel {
  holes = rings[1..]
  for number, hole in holes {
    // If every hole is in an odd number of other rings, then each is in the outline alone.
    point = hole[0].from
    if border.contains(point) != segments.encloses(hole, point) { continue }

    if not segments.encloses(rings[0], point) { fail :hole_not_inside(number) }
    for other, around in holes {
      if other != number and segments.encloses(around, point) {
        fail :holes_meet(min(number, other), max(number, other))
      }
    }
  }
}
