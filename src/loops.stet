// Parts a ring that touches or crosses itself into loops that don't.

import ./border { Border }
import ./plane { Point }
import ./segments { Segment }

// Whether a ring would do as a panel's outline.
pub fn is_simple(ring: [Point]) -> Bool {
  points = segments.without_repeats(ring)
  points.size >= 3 and find_clash(segments.sides_of(points)) is none
}

// Each loop runs the way that its part of the ring did, and a part that only runs out and back is
// left out. The ring is parted at one of its own points, if that's within `near` of the place.
pub fn loops_of(ring: [Point], near: F64) -> List<List<Point>> {
  var loops = List<List<Point>>(), pending: List<List<Point>> = [copy ring]

  // A new point is rounded, so it may make another clash. But each part has fewer points than the
  // ring that it came from, so this ends.
  while pending.pop() is some(next) {
    var points = segments.without_repeats(next)
    if points.size < 3 { continue }

    sides = segments.sides_of(points)
    match find_clash(sides) {
      none => loops.push(points)
      some((i, j)) if j == i + 1 or j == i + sides.size - 1 => {
        _ = points.remove(if j == i + 1 { j } else { i })
        pending.push(points)
      }
      some((i, j)) => {
        joint = meeting_of(sides[i], sides[j], near)
        pending.push(points[i + 1..j + 1] + [joint])
        pending.push(points[..i + 1] + [joint] + points[j + 1..])
      }
    }
  }

  loops
}

// Two sides of a ring that clash, the earlier one first.
fn find_clash(sides: [Segment]) -> (Size, Size)? {
  border = Border(copy sides)
  for group in border.groups() {
    for index, later in group {
      for earlier in group[..index] {
        if segments.clash(sides, earlier, later) { return (earlier, later) }
      }
    }
  }

  none
}

// A point that two sides share, or one of their ends that's near to that.
fn meeting_of(side: Segment, other: Segment, near: F64) -> Point {
  (before, after) = (other.height(side.from).abs(), other.height(side.to).abs())
  share = if before == 0.0 { 0.0 } else { before / (before + after) }

  // If they're in line, this finds where they begin to overlap.
  point = plane.nearest_in(other.bounds(), side.from + (side.to - side.from) * share)
  ends = [side.from, side.to, other.from, other.to]
  ends.first_where(end => end.distance_to(point) <= near) else point
}
