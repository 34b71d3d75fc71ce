// A shape to be tiled, with an outline and any number of holes.

import ./border { Border }
import ./pieces { Cutter, Fit }
import ./plane { Place, Point, Window, Zonogon }
import ./segments { Segment }

pub type Panel {
  // Each side has the panel on its left, and a ring's sides come together, in order.
  border: Border,

  // The same shape, if it's an upright rectangle. The window then says what's in it, so that the
  // two agree to the last bit.
  window: Window?,
}

// Holes are numbered from 0, in the order that they were given.
pub type Ring = outline | hole(Size)

Ring is Shown {
  fn text(self) -> Text {
    match self {
      :outline => "the outline"
      :hole(number) => "hole {number}"
    }
  }
}

pub type BadPanel =
  | too_few_points(Ring)
  | not_finite(Ring)
  | meets_itself(Ring)
  | hole_not_inside(Size)
  | holes_meet(Size, Size)

BadPanel is Shown {
  fn text(self) -> Text {
    match self {
      :too_few_points(ring) => "{ring} has fewer than three different points"
      :not_finite(ring) => "{ring} has a point that isn't finite"
      :meets_itself(ring) => "{ring} crosses or touches itself"
      :hole_not_inside(hole) => "hole {hole} isn't strictly inside the outline"
      :holes_meet(a, b) => "holes {a} and {b} share a point"
    }
  }
}

// Each ring may run either way round. A point that repeats the one before it, or a last that
// repeats the first, is ignored.
pub fn Panel.new(outline: [Point], holes: [List<Point>] = []) -> Panel fails BadPanel {
  var rings: List<List<Segment>> = [sides_of(:outline, outline)]
  for number, hole in holes { rings.push(sides_of(:hole(number), hole)) }

  border = Border(rings.flat_map(ring => ring))
  check_meetings(border, rings)
  check_nesting(border, rings)
  bounds = border.bounds()
  is_rectangle = border.sides.all(side => runs_along(side, bounds))
  Panel { border, window: if is_rectangle { bounds } else { none } }
}

fn runs_along(side: Segment, window: Window) -> Bool {
  own = side.bounds()
  own.right == window.left
    or own.left == window.right
    or own.top == window.bottom
    or own.bottom == window.top
}

// An outline's sides run counterclockwise, and a hole's clockwise.
fn sides_of(ring: Ring, given: [Point]) -> List<Segment> fails BadPanel {
  if not given.all(point => point.x.is_finite() and point.y.is_finite()) { fail :not_finite(ring) }

  var points = segments.without_repeats(given)
  if points.size < 3 or points.all(point => point == points[0] or point == points[1]) {
    fail :too_few_points(ring)
  }

  if segments.is_counterclockwise(points) != (ring is :outline) { points.reverse() }
  segments.sides_of(points)
}

// Refuses any two sides that share a point, apart from the corner between one and the next.
fn check_meetings(border: Border, rings: [List<Segment>]) fails BadPanel {
  var places = List<(Size, Size)>()  // Each side's ring, and its number there.
  for ring, sides in rings {
    for number in 0..sides.size { places.push((ring, number)) }
  }

  var fault: (Bool, Size, Size)? = none
  for group in border.groups() {
    for index, earlier in group {
      (side, (a, i), after) = (border.sides[earlier], places[earlier], group[index + 1..])

      // Every two sides may meet, so it only tries those that would make a lesser fault.
      least = fault else (true, rings.size, 0)
      for later in after[..after.partition_point(other => rank(a, places[other].0) < least)] {
        if not side.meets(border.sides[later]) { continue }
        (b, j) = places[later]
        if a != b or segments.clash(rings[a], i, j) {
          fault = rank(a, b)
          break
        }
      }
    }
  }

  (_, first, second) = fault else return
  if first == second {
    fail :meets_itself(if first == 0 { :outline } else { :hole(first - 1) })
  }

  if first == 0 { fail :hole_not_inside(second - 1) }
  fail :holes_meet(first - 1, second - 1)
}

// The least of these is reported, so a ring that meets itself comes before two that meet.
fn rank(first: Size, second: Size) -> (Bool, Size, Size) { (first != second, first, second) }

// Refuses a hole that's outside the outline or inside another hole. No two rings meet, so any one
// of its points tells where it is.
fn check_nesting(border: Border, rings: [List<Segment>]) fails BadPanel {
  holes = rings[1..]
  for number, hole in holes {
    // If every hole is in an odd number of other rings, then each is in the outline alone.
    point = hole[0].from
    if border.contains(point) != segments.encloses(hole, point) { continue }

    if not segments.encloses(rings[0], point) { fail :hole_not_inside(number) }
    for other, around in holes {
      if other != number and segments.encloses(around, point) {
        fail :holes_meet(min(number, other), max(number, other))
      }
    }
  }
}

// How much of a tile is in a panel, or none if it at most touches it. The tile is given both as a
// shape and by its corners.
pub fn fit(panel: Panel, tile: Zonogon, corners: [Point; 4]) -> Fit? {
  if panel.window is some(window) and not tile.overlaps(window) { return none }

  (sides, rounding) = panel.sides_near(tile)
  found: Fit? = match cutter_for(tile, corners, sides, rounding) {
    some(cutter) => cutter.fit(rounding)
    none => if panel.border.contains(tile.center) { :whole } else { none }
  }

  if found is not none or panel.window is none { return found }

  // A window also has a tile that one of its corners only just reaches into.
  :cut(Cutter(corners, sides, 0.0).map(cutter => cutter.pieces(rounding / 2.0)) else [])
}

// Returns none unless a side reaches into the tile by more than rounding, as a window has to.
fn cutter_for(tile: Zonogon, corners: [Point; 4], sides: [Segment], rounding: F64) -> Cutter? {
  if not sides.any(side => depth_of(side, tile) > rounding) { return none }

  // A thin tile's tips are too narrow for a margin, and a side may cut off just one of those.
  Cutter(corners, sides, rounding) else Cutter(corners, sides, 0.0)
}

// Whether a panel meets a shape's inside, if only with a sliver.
pub fn overlaps(panel: Panel, shape: Zonogon) -> Bool {
  if panel.window is some(window) { return shape.overlaps(window) }

  (sides, rounding) = panel.sides_near(shape)
  sides.any(side => depth_of(side, shape) > rounding) or panel.border.contains(shape.center)
}

// Whether a shape overlaps a panel or touches its border, or may do but for rounding.
pub fn touches(panel: Panel, shape: Zonogon) -> Bool {
  if panel.window is some(window) { return shape.touches(window) }

  (sides, rounding) = panel.sides_near(shape)
  sides.any(side => depth_of(side, shape) >= -rounding) or panel.border.contains(shape.center)
}

// The sides that may touch a shape, in order, and what counts as rounding between it and them.
fn Panel.sides_near(self, shape: Zonogon) -> (List<Segment>, F64) {
  (width, height) =
    (shape.half_width(Point { x: 0.0, y: 1.0 }), shape.half_width(Point { x: 1.0, y: 0.0 }))
  slack = 2.0 * shape.rounding() + most_blur
  around = Window.around(shape.center, 2.0 * (width + slack), 2.0 * (height + slack))

  var sides = List<Segment>(), blur = 0.0
  for index in @border.sides_in(bounds => plane.windows_meet(bounds, around)) {
    side = @border.sides[index]
    if not side.meets_window(around) { continue }
    sides.push(side)
    blur = max(blur, blur_of(side, shape.center))
  }

  (sides, shape.rounding() + blur)
}

// About the rounding at the last lines. A side whose ends are further off follows no tile's edge.
const most_blur = 0.001

// How far the rounding of a slanting side's ends may have moved it, near a point. That matters
// where a long side passes closer to the origin than its ends are.
fn blur_of(side: Segment, point: Point) -> F64 {
  along = side.direction()
  to_end = min(
    plane.magnitude(side.from / 4.0 - point / 4.0),
    plane.magnitude(side.to / 4.0 - point / 4.0),
  )
  min(16.0 * F64.epsilon() * (along.x * along.y).abs() * to_end, most_blur)
}

// How far a shape would have to move to be clear of a side, which is negative if it already is.
fn depth_of(side: Segment, shape: Zonogon) -> F64 {
  var depth = shape.half_width(side.direction()) - side.height(shape.center).abs()
  for edge in shape.edges {
    (from, to) = (edge.cross(side.from - shape.center), edge.cross(side.to - shape.center))
    depth = min(depth, shape.half_width(edge) + min(max(from, to), -min(from, to)))
  }

  min(depth, shape.depth_in(side.bounds()))
}

pub fn place_in(panel: Panel, window: Window) -> Place {
  if panel.window is some(own) { return plane.place_in(own, window) }
  if panel.border.meets(window) { return :on_border }
  if panel.border.contains(Point { x: window.left, y: window.bottom }) { :inside } else { :outside }
}

pub fn bounds_of(panel: Panel) -> Window { panel.border.bounds() }

pub fn points_of(panel: Panel) -> List<Point> { panel.border.sides.map(side => side.from) }

// The ranges of t, in order, for which `start + t * step` is in a panel or within `reach` of it
// along each axis.
pub fn stretches(panel: Panel, start: Point, step: Point, reach: Point) -> List<(F64, F64)> {
  near = panel.border.sides_in(
    bounds => plane.clip(plane.widened(bounds, reach), start, step) is not none
  )
  var passes = near.filter_map(index => stretch_by(panel.border.sides[index], start, step, reach))
  passes.sort_by(pass => pass.0)

  // Between one pass by the border and the next, the line is all inside or all outside.
  var found = List<(F64, F64)>()
  for (low, high) in passes {
    if edit found.last() is some(last)
        and (low <= last.1 or panel.border.contains(start + step * ((last.1 + low) / 2.0))) {
      last.1 = max(last.1, high)
    } else {
      found.push((low, high))
    }
  }

  found
}

// The range of t for which `start + t * step` is within `reach` of a side.
fn stretch_by(side: Segment, start: Point, step: Point, reach: Point) -> (F64, F64)? {
  by_ends = try plane.clip(plane.widened(side.bounds(), reach), start, step)
  (along, height) = (side.direction(), side.height(start))
  width = along.y.abs() * reach.x + along.x.abs() * reach.y
  by_line = try plane.clip_between(-width - height, width - height, along.cross(step))
  (low, high) = (max(by_ends.0, by_line.0), min(by_ends.1, by_line.1))
  if low > high { none } else { (low, high) }
}
