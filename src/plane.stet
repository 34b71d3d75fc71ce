// The plane that tiles are laid in. Its unit is a tile's edge, and y points up.

pub data Point { x: F64, y: F64 }

pub Point is vector

pub fn Point.distance_to(self, other: Point) -> F64 { (@x - other.x).hypot(@y - other.y) }

internal fn Point.cross(self, other: Point) -> F64 { @x * other.y - @y * other.x }

internal fn Point.dot(self, other: Point) -> F64 { @x * other.x + @y * other.y }

// How far a point is from the origin, in the direction of a unit vector.
pub fn level(direction: Point, point: Point) -> F64 { direction.dot(point) }

// The sum of the coordinates' sizes, which is what a rounding error scales with.
pub fn magnitude(point: Point) -> F64 { point.x.abs() + point.y.abs() }

// An upright rectangle.
pub data Window { left: F64, bottom: F64, right: F64, top: F64 }

pub fn Window.around(center: Point, width: F64, height: F64) -> Window {
  Window {
    left: center.x - width / 2.0,
    bottom: center.y - height / 2.0,
    right: center.x + width / 2.0,
    top: center.y + height / 2.0,
  }
}

pub fn Window.is_valid(self) -> Bool {
  [@left, @bottom, @right, @top].all(side => side.is_finite())
    and @left <= @right
    and @bottom <= @top
}

// Moves each side outward.
pub fn widened(window: Window, by: Point) -> Window {
  Window {
    left: window.left - by.x,
    bottom: window.bottom - by.y,
    right: window.right + by.x,
    top: window.top + by.y,
  }
}

// The smallest window that holds two others.
pub fn joined(a: Window, b: Window) -> Window {
  Window {
    left: min(a.left, b.left),
    bottom: min(a.bottom, b.bottom),
    right: max(a.right, b.right),
    top: max(a.top, b.top),
  }
}

pub fn nearest_in(window: Window, point: Point) -> Point {
  Point { x: point.x.clamp(window.left, window.right), y: point.y.clamp(window.bottom, window.top) }
}

// Whether two windows share any point.
pub fn windows_meet(a: Window, b: Window) -> Bool {
  a.left <= b.right and b.left <= a.right and a.bottom <= b.top and b.bottom <= a.top
}

// Where a window is, compared with some shape.
pub type Place = inside | outside | on_border

pub fn place_in(outer: Window, window: Window) -> Place {
  if not windows_meet(outer, window) { return :outside }
  if joined(outer, window) == outer { :inside } else { :on_border }
}

// The least and greatest t for which `start + t * step` is in the window, if there are any.
pub fn clip(window: Window, start: Point, step: Point) -> (F64, F64)? {
  across = try clip_between(window.left - start.x, window.right - start.x, step.x)
  up = try clip_between(window.bottom - start.y, window.top - start.y, step.y)
  (low, high) = (max(across.0, up.0), min(across.1, up.1))
  if low > high { none } else { (low, high) }
}

// The least and greatest t for which `t * step` is in a range, if there are any.
pub fn clip_between(low: F64, high: F64, step: F64) -> (F64, F64)? {
  if step > 0.0 { return (low / step, high / step) }
  if step < 0.0 { return (high / step, low / step) }
  if low <= 0.0 <= high { (-F64.infinity(), F64.infinity()) } else { none }
}

// The least and greatest of `direction.cross(point - origin)`, over the window's points.
pub fn span_across(window: Window, direction: Point, origin: Point) -> (F64, F64) {
  (left, right) =
    (-direction.y * (window.left - origin.x), -direction.y * (window.right - origin.x))
  (bottom, top) = (direction.x * (window.bottom - origin.y), direction.x * (window.top - origin.y))
  (min(left, right) + min(bottom, top), max(left, right) + max(bottom, top))
}

// A polygon that has two opposite sides for each of some unit vectors, such as a tile or a spot.
pub data Zonogon { center: Point, edges: [Point] }

// Whether it's partly inside a window, by more than rounding could account for.
pub fn Zonogon.overlaps(self, window: Window) -> Bool { @depth_in(window) > @rounding() }

// Whether it overlaps a window or touches its border, or may do but for rounding.
pub fn Zonogon.touches(self, window: Window) -> Bool { @depth_in(window) >= -@rounding() }

pub fn Zonogon.rounding(self) -> F64 {
  4.0 * F64.epsilon() * (magnitude(@center) + F64(@edges.size))
}

// How far it would have to move to be clear of a window, which is negative if it already is. Two
// convex shapes that are apart have a side of one or the other between them.
pub fn Zonogon.depth_in(self, window: Window) -> F64 {
  var depth = @depth_across(Point { x: 1.0, y: 0.0 }, window)
  depth = min(depth, @depth_across(Point { x: 0.0, y: 1.0 }, window))
  for edge in @edges { depth = min(depth, @depth_across(edge, window)) }
  depth
}

fn Zonogon.depth_across(self, side: Point, window: Window) -> F64 {
  (low, high) = span_across(window, side, @center)
  @half_width(side) + min(high, -low)
}

// How far it reaches to either side of a line through its center.
pub fn Zonogon.half_width(self, direction: Point) -> F64 {
  var half_width = 0.0
  for edge in @edges { half_width += direction.cross(edge).abs() / 2.0 }
  half_width
}
