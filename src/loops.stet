// Parts a ring that touches or crosses itself into loops that don't.

import ./plane { Point }
import ./rings { clashes_in, sides_of, without_repeats }
import ./segments { Segment }

// Each loop runs the way that its part of the ring did, and a part that only runs out and back is
// left out. The ring is parted at one of its own points, if that's within `near` of the place.
pub fn loops_of(ring: [Point], near: F64) -> List<List<Point>> {
  var loops = List<List<Point>>(), pending: List<List<Point>> = [copy ring]

  // A new point is rounded, so it may make another clash. But each part has fewer points than the
  // ring that it came from, so this ends.
  while pending.pop() is some(next) {
    points = without_repeats(next)
    if points.size < 3 { continue }

    sides = sides_of(points)
    clashes = clashes_in(sides)
    if clashes.is_empty() {
      loops.push(points)
    } else if clashes[0] == (0, sides.size - 1) {
      pending.push(copy points[1..])  // It folds back at its first point.
    } else {
      var rest = List<Point>(), done = 0
      for (i, j) in clashes {
        rest.extend(points[done..i + 1])
        done = j + 1
        if j == i + 1 { continue }  // It folds back at the point that this skips.

        joint = meeting_of(sides[i], sides[j], near)
        pending.push(points[i + 1..j + 1] + [joint])
        rest.push(joint)
      }

      pending.push(rest + points[done..])
    }
  }

  loops
}

// A point that two sides share, or one of their ends that's near to that.
fn meeting_of(side: Segment, other: Segment, near: F64) -> Point {
  (before, after) = (other.height(side.from).abs(), other.height(side.to).abs())
  share = if before == 0.0 { 0.0 } else { before / (before + after) }

  // If they're in line, this finds where they begin to overlap.
  point = plane.nearest_in(other.bounds(), side.from + (side.to - side.from) * share)
  ends = [side.from, side.to, other.from, other.to]
  ends.first_where(end => end.distance_to(point) <= near) else point
}
