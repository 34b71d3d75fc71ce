// A shape to be tiled, with an outline and any number of holes, and the checks on those rings.

import ./border { Border }
import ./extents { Extent }
import ./plane { Point, Window }
import ./rings { clash, encloses, is_counterclockwise, sides_of, without_repeats }
import ./segments { Segment }

pub type Panel {
  // Each side has the panel on its left, and a ring's sides come together, in order.
  border: Border,
  is_rectangle: Bool,  // An upright one.
}

// Holes are numbered from 0, in the order that they were given.
pub type Ring = outline | hole(Size)

Ring is Shown {
  fn text(self) -> Text {
    match self {
      :outline => "the outline"
      :hole(number) => "hole {number}"
    }
  }
}

pub type BadPanel =
  | too_few_points(Ring)
  | not_finite(Ring)
  | meets_itself(Ring)
  | hole_not_inside(Size)
  | holes_meet(Size, Size)

BadPanel is Shown {
  fn text(self) -> Text {
    match self {
      :too_few_points(ring) => "{ring} has fewer than three different points"
      :not_finite(ring) => "{ring} has a point that isn't finite"
      :meets_itself(ring) => "{ring} crosses or touches itself"
      :hole_not_inside(hole) => "hole {hole} isn't strictly inside the outline"
      :holes_meet(a, b) => "holes {a} and {b} share a point"
    }
  }
}

// Each ring may run either way round. A point that repeats the one before it, or a last that
// repeats the first, is ignored.
pub fn Panel.new(outline: [Point], holes: [List<Point>] = []) -> Panel fails BadPanel {
  var rings: List<Sides> = [checked_sides(:outline, outline, 0)]
  for number, hole in holes {
    rings.push(checked_sides(:hole(number), hole, rings[rings.size - 1].end()))
  }

  border = Border(rings.flat_map(own => own.sides))
  check_meetings(border, rings)
  check_nesting(border, rings)
  bounds = border.bounds()
  Panel { is_rectangle: border.sides.all(side => runs_along(side, bounds)), border }
}

// These two aren't methods, or the package's users would have them too.
pub fn border_of(panel: Panel) -> read Border { panel.border }

// An upright rectangle goes by its window, so that the two agree to the last bit.
pub fn extent_of(panel: Panel) -> Extent {
  if panel.is_rectangle { :window(panel.border.bounds()) } else { :border(panel.border) }
}

fn runs_along(side: Segment, window: Window) -> Bool {
  own = side.bounds()
  own.right == window.left
    or own.left == window.right
    or own.top == window.bottom
    or own.bottom == window.top
}

// An outline's sides run counterclockwise, and a hole's clockwise.
data Sides {
  ring: Ring,
  sides: List<Segment>,
  start: Size,  // Where they are among the border's.
}

fn Sides.end(self) -> Size { @start + @sides.size }

fn checked_sides(ring: Ring, given: [Point], start: Size) -> Sides fails BadPanel {
  if not given.all(point => point.x.is_finite() and point.y.is_finite()) { fail :not_finite(ring) }

  var points = without_repeats(given)
  if points.size < 3 or points.all(point => point == points[0] or point == points[1]) {
    fail :too_few_points(ring)
  }

  if is_counterclockwise(points) != (ring is :outline) { points.reverse() }
  Sides { ring, sides: sides_of(points), start }
}

// Refuses any two sides that share a point, apart from the corner between one and the next.
fn check_meetings(border: Border, rings: [Sides]) fails BadPanel {
  var owners = List<read Sides>()  // Each side's ring.
  for own in rings { owners.grow_by(own.sides.size, own) }

  var found: Meeting? = none
  for group in border.groups() {
    for index, earlier in group {
      // Every two sides may meet, so it only tries those that would be reported sooner.
      (side, own) = (border.sides[earlier], owners[earlier])
      limit = found?.limit_for(own) else border.sides.size
      after = group[index + 1..]
      for later in after[..after.partition_point(other => other < limit)] {
        if not side.meets(border.sides[later]) { continue }
        if later >= own.end() or clash(own.sides, earlier - own.start, later - own.start) {
          found = Meeting { first: own, second: owners[later] }
          break
        }
      }
    }
  }

  if found is some(meeting) { fail meeting.fault() }
}

// Two rings that share a point, in the order that they were given, or twice one that meets itself.
data Meeting { first: read Sides, second: read Sides }

// A ring that meets itself is reported before two that meet, and otherwise they go in order. So to
// be reported sooner than this, a ring has to meet a side that's before this limit, if there's one.
fn Meeting.limit_for(self, own: Sides) -> Size? {
  is_sooner = own.start < @first.start
  if @first.ring == @second.ring {
    return if is_sooner { own.end() } else { 0 }
  }

  if is_sooner { return none }
  if own.ring == @first.ring { @second.start } else { own.end() }
}

fn Meeting.fault(self) -> BadPanel {
  if @first.ring == @second.ring { return :meets_itself(@first.ring) }
  :hole(second) = @second.ring else panic("the outline is given first")
  match @first.ring {
    :outline => :hole_not_inside(second)
    :hole(first) => :holes_meet(first, second)
  }
}

// Refuses a hole that's outside the outline or inside another hole. No two rings meet, so any one
// of its points tells where it is.
fn check_nesting(border: Border, rings: [Sides]) fails BadPanel {
  holes = rings[1..]
  for number, hole in holes {
    // If every hole is in an odd number of other rings, then each is in the outline alone.
    point = hole.sides[0].from
    if border.contains(point) != encloses(hole.sides, point) { continue }

    if not encloses(rings[0].sides, point) { fail :hole_not_inside(number) }
    for other, around in holes {
      if other != number and encloses(around.sides, point) {
        fail :holes_meet(min(number, other), max(number, other))
      }
    }
  }
}
