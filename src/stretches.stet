// Finds where a straight track runs through a panel or close by it, for the panel's search.

import ./border { Border }
import ./plane { Point }
import ./segments { Segment }

// The ranges of t, in order, for which `start + t * step` is inside a border or within `reach` of
// it along each axis.
pub fn find(border: Border, start: Point, step: Point, reach: Point) -> List<(F64, F64)> {
  near =
    border.sides_in(bounds => plane.clip(plane.widened(bounds, reach), start, step) is not none)
  var passes = near.filter_map(index => stretch_by(border.sides[index], start, step, reach))
  passes.sort_by(pass => pass.0)

  // Between one pass by the border and the next, the line is all inside or all outside.
  var found = List<(F64, F64)>()
  for (low, high) in passes {
    if edit found.last() is some(last)
        and (low <= last.1 or border.contains(start + step * ((last.1 + low) / 2.0))) {
      last.1 = max(last.1, high)
    } else {
      found.push((low, high))
    }
  }

  found
}

// The range of t for which `start + t * step` is within `reach` of a side.
fn stretch_by(side: Segment, start: Point, step: Point, reach: Point) -> (F64, F64)? {
  by_ends = try plane.clip(plane.widened(side.bounds(), reach), start, step)
  (along, height) = (side.direction(), side.height(start))
  width = along.y.abs() * reach.x + along.x.abs() * reach.y
  by_line = try plane.clip_between(-width - height, width - height, along.cross(step))
  (low, high) = (max(by_ends.0, by_line.0), min(by_ends.1, by_line.1))
  if low > high { none } else { (low, high) }
}
