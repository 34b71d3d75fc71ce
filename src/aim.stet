// Works back from a window to the line numbers that can reach it, in a time that doesn't depend on
// where the window is.
//
// The crossing at p becomes a tile near M p + shift, where M is the sum of e eᵀ over the families'
// edges e. The tile, or the spot, is never further from there than half of each edge put together.
// So the window is widened by that much, to give the area where M p has to be. This uses floats,
// since it only proposes crossings.

part of multigrid

data Aim {
  grid: read Multigrid,
  area: Window,  // Where M p has to be.
  shift: Point,
  stray: Point,          // How far a tile or a spot can reach from M p + shift.
  courses: List<Point>,  // M times each family's direction, which is the way that its ribbons run.
  determinant: F64,      // Of M.
  furthest: F64,         // The greatest distance from the origin of any line in the area.
  slack: F64,            // Far more than the rounding in a course times a line's distance.
}

// The numbers from `first` to `last`, of which there may be none.
data Numbers { first: LineNumber, last: LineNumber }

const no_numbers = Numbers { first: 1, last: 0 }

fn Multigrid.aim(self, window: Window) -> Aim {
  claim result.courses.size == @families.size

  zero = Point { x: 0.0, y: 0.0 }
  var courses = List.filled(@families.size, zero), determinant = 0.0, shift = zero, stray = zero
  var uncanceled = 0.0  // The most that the sizes of any one course's terms add up to.
  for family, offset in @offsets() {
    edge = @edge(family).point()
    shift += edge * (0.5 - offset)
    stray += Point { x: edge.x.abs(), y: edge.y.abs() } / 2.0
    var sines = 0.0
    for other in 0..@families.size {
      sine = @float_sine(family, other)
      courses[other] += edge * sine
      determinant += sine * sine / 2.0
      sines += sine.abs()
    }

    uncanceled = max(uncanceled, sines)
  }

  area = area_for(window, shift, stray)
  var furthest = 0.0
  for course in courses {
    (low, high) = plane.span_across(area, course, zero)
    furthest = max(furthest, max(-low, high) / determinant)
  }

  // A ribbon's window may go on past the last lines, but there's nothing to allow for out there.
  furthest = min(furthest, F64(lines.max_line))

  // Rounding goes by the sizes of a sum's terms. The sum itself can be far smaller, as a course is
  // if its family lies between nearly parallel ones, and as M p is if their distances cancel.
  slack = uncanceled * (1e-6 + 1e-12 * furthest)
  Aim { grid: self, area, shift, stray, courses, determinant, furthest, slack }
}

fn area_for(window: Window, shift: Point, stray: Point) -> Window {
  shifted = Window {
    left: window.left - shift.x,
    bottom: window.bottom - shift.y,
    right: window.right - shift.x,
    top: window.top - shift.y,
  }

  plane.widened(shifted, stray)
}

fn Multigrid.float_sine(self, from: Size, to: Size) -> F64 {
  F64(@sine(from, to)) / F64(lines.sine_unit)
}

// The lines of a family whose ribbons may reach the window.
fn Aim.lines_of(self, family: Size) -> Numbers fails Refusal {
  (low, high) = plane.span_across(@area, @courses[family], Point { x: 0.0, y: 0.0 })

  // That multiplied a course by M p, which is the sum of a distance for each family.
  slack = @slack * F64(@courses.size)
  @numbers_between(family, (low - slack) / @determinant, (high + slack) / @determinant)
}

// The lines of a family that may cross this line in the window.
fn Aim.lines_across(self, line: Line, family: Size) -> Numbers fails Refusal {
  (low, high) = @span_across(line, family) else return no_numbers
  @numbers_between(family, low, high)
}

// The least and greatest distances from the origin that those lines can have.
fn Aim.span_across(self, line: Line, family: Size) -> (F64, F64)? {
  Track { start, step, slack } = @track(line, family)
  plane.clip(plane.widened(@area, slack), start, step)
}

// Where another family's line crosses one, M p is within `slack` of `start + d * step`, if that
// line is d from the origin.
data Track { start: Point, step: Point, slack: Point }

fn Aim.track(self, line: Line, family: Size) -> Track {
  sine = @grid.float_sine(line.family, family)
  distance = F64(line.number) + from_steps(@grid.families[line.family].offset)
  Track {
    start: @courses[family] * (distance / sine),
    step: -@courses[line.family] / sine,
    slack: Point { x: 1.0, y: 1.0 } * (@slack / sine.abs()),
  }
}

// The lines of a family whose distances from the origin are in a range.
fn Aim.numbers_between(self, family: Size, low: F64, high: F64) -> Numbers fails Refusal {
  offset = from_steps(@grid.families[family].offset)
  first = (low - offset).ceil().to_int(-lines.max_line, lines.max_line) else fail :too_far
  last = (high - offset).floor().to_int(-lines.max_line, lines.max_line) else fail :too_far
  Numbers { first, last }
}

// The claims are written in terms of these definitions, which are never built.

spec fn Aim.proposes(self, id: TileId) -> Bool {
  id.first.family < @courses.size
    and @lines_of(id.first.family) returns firsts
    and firsts.first <= id.first.number <= firsts.last
    and @proposes_across(id.first, id.second)
}

spec fn Aim.proposes_across(self, line: Line, other: Line) -> Bool {
  other.family < @courses.size
    and @lines_across(line, other.family) returns crossed
    and crossed.first <= other.number <= crossed.last
}
