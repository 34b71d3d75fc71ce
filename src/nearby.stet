// How a border lies against a tile, a hexagon or a spot, to within rounding.

import ./border { Border }
import ./plane { Point, Window, Zonogon }
import ./segments { Segment }

// The sides that may touch a shape, in order, and what counts as rounding between it and them.
pub data Nearby { sides: List<Segment>, rounding: F64 }

pub fn Nearby.new(border: Border, shape: Zonogon) -> Nearby {
  (width, height) =
    (shape.half_width(Point { x: 0.0, y: 1.0 }), shape.half_width(Point { x: 1.0, y: 0.0 }))
  slack = 2.0 * shape.rounding() + most_blur
  around = Window.around(shape.center, 2.0 * (width + slack), 2.0 * (height + slack))

  var sides = List<Segment>(), blur = 0.0
  for index in border.sides_in(bounds => plane.windows_meet(bounds, around)) {
    side = border.sides[index]
    if not side.meets_window(around) { continue }
    sides.push(side)
    blur = max(blur, blur_of(side, shape.center))
  }

  Nearby { sides, rounding: shape.rounding() + blur }
}

// Whether a side reaches into the shape by more than rounding, as a window has to.
pub fn Nearby.enters(self, shape: Zonogon) -> Bool {
  @sides.any(side => depth_of(side, shape) > @rounding)
}

// Whether a side meets the shape, or may do but for rounding.
pub fn Nearby.touches(self, shape: Zonogon) -> Bool {
  @sides.any(side => depth_of(side, shape) >= -@rounding)
}

// About the rounding at the last lines. A side whose ends are further off follows no tile's edge.
const most_blur = 0.001

// How far the rounding of a slanting side's ends may have moved it, near a point. That matters
// where a long side passes closer to the origin than its ends are.
fn blur_of(side: Segment, point: Point) -> F64 {
  // This is a quarter of the way to the nearer end, since the whole of it could overflow.
  quarter = min(
    plane.magnitude(side.from / 4.0 - point / 4.0),
    plane.magnitude(side.to / 4.0 - point / 4.0),
  )

  // So 16 epsilons of it are 4 of the whole, as in a shape's own rounding. A level or upright side
  // stays so when it's rounded, and the product of its direction's parts is then 0.
  along = side.direction()
  min(16.0 * F64.epsilon() * (along.x * along.y).abs() * quarter, most_blur)
}

// How far a shape would have to move to be clear of a side, which is negative if it already is.
fn depth_of(side: Segment, shape: Zonogon) -> F64 {
  var depth = shape.half_width(side.direction()) - side.height(shape.center).abs()
  for edge in shape.edges {
    (from, to) = (edge.cross(side.from - shape.center), edge.cross(side.to - shape.center))
    depth = min(depth, shape.half_width(edge) + min(max(from, to), -min(from, to)))
  }

  min(depth, shape.depth_in(side.bounds()))
}
