// A shape to be tiled, with an outline and any number of holes, and the checks on those rings.

import ./border { Border }
import ./extents { Extent }
import ./plane { Point, Window }
import ./segments { Segment }

pub type Panel {
  // Each side has the panel on its left, and a ring's sides come together, in order.
  border: Border,
  is_rectangle: Bool,  // An upright one.
}

// Holes are numbered from 0, in the order that they were given.
pub type Ring = outline | hole(Size)

Ring is Shown {
  fn text(self) -> Text {
    match self {
      :outline => "the outline"
      :hole(number) => "hole {number}"
    }
  }
}

pub type BadPanel =
  | too_few_points(Ring)
  | not_finite(Ring)
  | meets_itself(Ring)
  | hole_not_inside(Size)
  | holes_meet(Size, Size)

BadPanel is Shown {
  fn text(self) -> Text {
    match self {
      :too_few_points(ring) => "{ring} has fewer than three different points"
      :not_finite(ring) => "{ring} has a point that isn't finite"
      :meets_itself(ring) => "{ring} crosses or touches itself"
      :hole_not_inside(hole) => "hole {hole} isn't strictly inside the outline"
      :holes_meet(a, b) => "holes {a} and {b} share a point"
    }
  }
}

// Each ring may run either way round. A point that repeats the one before it, or a last that
// repeats the first, is ignored.
pub fn Panel.new(outline: [Point], holes: [List<Point>] = []) -> Panel fails BadPanel {
  var rings: List<List<Segment>> = [sides_of(:outline, outline)]
  for number, hole in holes { rings.push(sides_of(:hole(number), hole)) }

  border = Border(rings.flat_map(ring => ring))
  check_meetings(border, rings)
  check_nesting(border, rings)
  bounds = border.bounds()
  Panel { is_rectangle: border.sides.all(side => runs_along(side, bounds)), border }
}

// These two aren't methods, or the package's users would have them too.
pub fn border_of(panel: Panel) -> read Border { panel.border }

// An upright rectangle goes by its window, so that the two agree to the last bit.
pub fn extent_of(panel: Panel) -> Extent {
  if panel.is_rectangle { :window(panel.border.bounds()) } else { :border(panel.border) }
}

fn runs_along(side: Segment, window: Window) -> Bool {
  own = side.bounds()
  own.right == window.left
    or own.left == window.right
    or own.top == window.bottom
    or own.bottom == window.top
}

// An outline's sides run counterclockwise, and a hole's clockwise.
fn sides_of(ring: Ring, given: [Point]) -> List<Segment> fails BadPanel {
  if not given.all(point => point.x.is_finite() and point.y.is_finite()) { fail :not_finite(ring) }

  var points = segments.without_repeats(given)
  if points.size < 3 or points.all(point => point == points[0] or point == points[1]) {
    fail :too_few_points(ring)
  }

  if segments.is_counterclockwise(points) != (ring is :outline) { points.reverse() }
  segments.sides_of(points)
}

// Refuses any two sides that share a point, apart from the corner between one and the next.
fn check_meetings(border: Border, rings: [List<Segment>]) fails BadPanel {
  var places = List<(Size, Size)>()  // Each side's ring, and its number there.
  for ring, sides in rings {
    for number in 0..sides.size { places.push((ring, number)) }
  }

  var fault: (Bool, Size, Size)? = none
  for group in border.groups() {
    for index, earlier in group {
      (side, (a, i), after) = (border.sides[earlier], places[earlier], group[index + 1..])

      // Every two sides may meet, so it only tries those that would make a lesser fault.
      least = fault else (true, rings.size, 0)
      for later in after[..after.partition_point(other => rank(a, places[other].0) < least)] {
        if not side.meets(border.sides[later]) { continue }
        (b, j) = places[later]
        if a != b or segments.clash(rings[a], i, j) {
          fault = rank(a, b)
          break
        }
      }
    }
  }

  (_, first, second) = fault else return
  if first == second {
    fail :meets_itself(if first == 0 { :outline } else { :hole(first - 1) })
  }

  if first == 0 { fail :hole_not_inside(second - 1) }
  fail :holes_meet(first - 1, second - 1)
}

// The least of these is reported, so a ring that meets itself comes before two that meet.
fn rank(first: Size, second: Size) -> (Bool, Size, Size) { (first != second, first, second) }

// Refuses a hole that's outside the outline or inside another hole. No two rings meet, so any one
// of its points tells where it is.
fn check_nesting(border: Border, rings: [List<Segment>]) fails BadPanel {
  holes = rings[1..]
  for number, hole in holes {
    // If every hole is in an odd number of other rings, then each is in the outline alone.
    point = hole[0].from
    if border.contains(point) != segments.encloses(hole, point) { continue }

    if not segments.encloses(rings[0], point) { fail :hole_not_inside(number) }
    for other, around in holes {
      if other != number and segments.encloses(around, point) {
        fail :holes_meet(min(number, other), max(number, other))
      }
    }
  }
}
