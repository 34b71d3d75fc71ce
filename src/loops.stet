// Parts a ring that touches or crosses itself into loops that don't.

import ./border { Border }
import ./plane { Point }
import ./segments { Segment }

// Whether a ring would do as a panel's outline.
pub fn is_simple(ring: [Point]) -> Bool {
  points = segments.without_repeats(ring)
  points.size >= 3 and clashes_in(segments.sides_of(points)).is_empty()
}

// Each loop runs the way that its part of the ring did, and a part that only runs out and back is
// left out. The ring is parted at one of its own points, if that's within `near` of the place.
pub fn loops_of(ring: [Point], near: F64) -> List<List<Point>> {
  var loops = List<List<Point>>(), pending: List<List<Point>> = [copy ring]

  // A new point is rounded, so it may make another clash. But each part has fewer points than the
  // ring that it came from, so this ends.
  while pending.pop() is some(next) {
    points = segments.without_repeats(next)
    if points.size < 3 { continue }

    sides = segments.sides_of(points)
    clashes = clashes_in(sides)
    if clashes.is_empty() {
      loops.push(points)
    } else if clashes[0] == (0, sides.size - 1) {
      pending.push(copy points[1..])  // It folds back at its first point.
    } else {
      var rest = List<Point>(), done = 0
      for (i, j) in clashes {
        rest.extend(points[done..i + 1])
        done = j + 1
        if j == i + 1 { continue }  // It folds back at the point that this skips.

        joint = meeting_of(sides[i], sides[j], near)
        pending.push(points[i + 1..j + 1] + [joint])
        rest.push(joint)
      }

      pending.push(rest + points[done..])
    }
  }

  loops
}

// Pairs of sides that clash, each pair wholly after the one before, so that a ring with many
// whiskers loses them all at once. It's only empty if no sides clash.
fn clashes_in(sides: [Segment]) -> List<(Size, Size)> {
  border = Border(copy sides)
  var found = List<(Size, Size)>()
  for group in border.groups() {
    for index, later in group {
      nearest = group[..index].last_where(earlier => segments.clash(sides, earlier, later))
      if nearest is some(earlier) { found.push((earlier, later)) }
    }
  }

  found.sort_by(((earlier, later)) => (later, -earlier))
  var apart = List<(Size, Size)>()
  for pair in found {
    if pair.0 > (apart.last()?.1 else -1) { apart.push(pair) }
  }

  apart
}

// A point that two sides share, or one of their ends that's near to that.
fn meeting_of(side: Segment, other: Segment, near: F64) -> Point {
  (before, after) = (other.height(side.from).abs(), other.height(side.to).abs())
  share = if before == 0.0 { 0.0 } else { before / (before + after) }

  // If they're in line, this finds where they begin to overlap.
  point = plane.nearest_in(other.bounds(), side.from + (side.to - side.from) * share)
  ends = [side.from, side.to, other.from, other.to]
  ends.first_where(end => end.distance_to(point) <= near) else point
}
