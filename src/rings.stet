// What's known about a ring, which is a closed path that's given by its points or its sides.

import ./border { Border }
import ./plane { Point }
import ./segments { Segment }

// A ring without each point that repeats the one before it, or a last that repeats the first.
pub fn without_repeats(ring: [Point]) -> List<Point> {
  var points = copy ring
  points.dedup()
  if points.size > 1 and points.last() == points[0] { _ = points.pop() }
  points
}

// The sides of a ring, in order.
pub fn sides_of(ring: [Point]) -> List<Segment> {
  List.filled_by(ring.size, i => Segment { from: ring[i], to: ring[(i + 1) % ring.size] })
}

// A ring's area, which is negative if it runs clockwise.
pub fn area_of(ring: [Point]) -> F64 {
  var twice = 0.0
  for i in 2..ring.size { twice += (ring[i - 1] - ring[0]).cross(ring[i] - ring[0]) }
  twice / 2.0
}

pub fn length_of(path: [Point]) -> F64 {
  var length = 0.0
  for i in 1..path.size { length += path[i].distance_to(path[i - 1]) }
  length
}

pub fn perimeter_of(ring: [Point]) -> F64 {
  length_of(ring) + ring[0].distance_to(ring[ring.size - 1])
}

// At its leftmost point, a ring turns the way that it runs.
pub fn is_counterclockwise(ring: [Point]) -> Bool {
  tip = ring.find_min_by(point => (point.x, point.y)) else panic("a ring has points")
  (before, after) = (ring[(tip + ring.size - 1) % ring.size], ring[(tip + 1) % ring.size])
  Segment { from: before, to: ring[tip] }.turn(after) > 0
}

// Whether a point is inside a ring. One that's on a side counts as nudged off it.
pub fn encloses(ring: [Segment], point: Point) -> Bool {
  outside = Point { x: F64.max_value(), y: point.y }
  ring.count(side => side.is_crossed(point, outside)) % 2 == 1
}

// How far a point is inside a ring, which is negative if it's outside.
pub fn depth_in(ring: [Point], point: Point) -> F64 {
  sides = sides_of(ring)
  nearest = sides.map(side => side.distance_to(point)).min() else F64.infinity()
  if encloses(sides, point) { nearest } else { -nearest }
}

// Whether a ring would do as a panel's outline.
pub fn is_simple(ring: [Point]) -> Bool {
  points = without_repeats(ring)
  points.size >= 3 and clashes_in(sides_of(points)).is_empty()
}

// Pairs of sides that clash, each pair wholly after the one before, so that a ring with many
// whiskers loses them all at once. It's only empty if no sides clash.
pub fn clashes_in(sides: [Segment]) -> List<(Size, Size)> {
  border = Border(copy sides)
  var found = List<(Size, Size)>()
  for group in border.groups() {
    for index, later in group {
      nearest = group[..index].last_where(earlier => clash(sides, earlier, later))
      if nearest is some(earlier) { found.push((earlier, later)) }
    }
  }

  found.sort_by(((earlier, later)) => (later, -earlier))
  var apart = List<(Size, Size)>()
  for pair in found {
    if pair.0 > (apart.last()?.1 else -1) { apart.push(pair) }
  }

  apart
}

// Whether two sides of a ring share a point, apart from the corner between one and the next.
pub fn clash(ring: [Segment], earlier: Size, later: Size) -> Bool {
  if later == earlier + 1 { return folds_back(ring[earlier], ring[later]) }
  if later == earlier + ring.size - 1 { return folds_back(ring[later], ring[earlier]) }
  ring[earlier].meets(ring[later])
}

// Whether a side runs back along the one before it.
fn folds_back(side: Segment, next: Segment) -> Bool {
  precedes(side.from, side.to) != precedes(next.from, next.to) and side.turn(next.to) == 0
}

fn precedes(a: Point, b: Point) -> Bool { (a.x, a.y) < (b.x, b.y) }
