// Straight segments between points. Which side of one a point is on is decided exactly, for any
// finite floats, so that answers about the same points never contradict each other.

import ./plane { Point, Window }

// Its ends are different points.
pub data Segment { from: Point, to: Point }

// It's 1 if the point is to the left of the segment's line, -1 if it's to the right, and 0 on it.
pub fn Segment.turn(self, point: Point) -> Int {
  (step, reach) = (@to - @from, point - @from)
  (left, right) = (step.x * reach.y, step.y * reach.x)

  // Floats nearly always settle it. If they've overflowed, neither comparison holds.
  doubt = 4.0 * F64.epsilon() * (left.abs() + right.abs()) + F64.smallest_normal()
  if left - right > doubt { return 1 }
  if right - left > doubt { return -1 }
  Int(twice_area(@from, @to, point).digits.sign())
}

// How far a point is to the left of the segment's line, however distant the segment's ends are.
pub fn Segment.height(self, point: Point) -> F64 {
  area = twice_area(@from, @to, point)
  (step, shrunk) = @step()
  (length, exponent) = step.x.hypot(step.y).frexp()
  (F64(area.digits) / length).ldexp(area.exponent - exponent - shrunk)
}

// How far a point is from the nearest of the segment's own.
pub fn Segment.distance_to(self, point: Point) -> F64 {
  (along, reach) = (@direction(), point - @from)
  reach.distance_to(along * along.dot(reach).clamp(0.0, @from.distance_to(@to)))
}

// The unit vector along it.
pub fn Segment.direction(self) -> Point {
  (step, _) = @step()
  step / step.x.hypot(step.y)
}

// The way from one end to the other, and how often that was halved to keep its length finite.
fn Segment.step(self) -> (Point, Int) {
  step = @to - @from
  if plane.magnitude(step).is_finite() { (step, 0) } else { (@to / 4.0 - @from / 4.0, 2) }
}

pub fn Segment.reversed(self) -> Segment { Segment { from: @to, to: @from } }

pub fn Segment.bounds(self) -> Window {
  Window {
    left: min(@from.x, @to.x),
    bottom: min(@from.y, @to.y),
    right: max(@from.x, @to.x),
    top: max(@from.y, @to.y),
  }
}

// Whether the two share any point. It's inline since a panel's check mostly ends at the bounds.
pub inline fn Segment.meets(self, other: Segment) -> Bool {
  plane.windows_meet(@bounds(), other.bounds())
    and @turn(other.from) * @turn(other.to) <= 0
    and other.turn(@from) * other.turn(@to) <= 0
}

// Whether it shares any point with a window.
pub fn Segment.meets_window(self, window: Window) -> Bool {
  if not plane.windows_meet(@bounds(), window) { return false }

  // These are the window's two corners that are furthest to either side.
  is_rising = (@from.x < @to.x) == (@from.y < @to.y)
  (a, b) = if is_rising { (window.top, window.bottom) } else { (window.bottom, window.top) }
  @turn(Point { x: window.left, y: a }) * @turn(Point { x: window.right, y: b }) <= 0
}

// Whether a straight path crosses it. The path is taken to be nudged a vanishing distance to the
// right, and far less than that upward, so that it never just touches. Then it crosses a ring an
// odd number of times if just one of its ends is inside.
pub fn Segment.is_crossed(self, start: Point, end: Point) -> Bool {
  path = Segment { from: start, to: end }
  plane.windows_meet(@bounds(), path.bounds())
    and @nudged_turn(start, 1) != @nudged_turn(end, 1)
    and path.nudged_turn(@from, -1) != path.nudged_turn(@to, -1)
}

// The turn to a point that's nudged that way if `nudge` is 1, or the opposite way if it's -1.
fn Segment.nudged_turn(self, point: Point, nudge: Int) -> Int {
  turn = @turn(point)
  if turn != 0 { return turn }
  if @to.y < @from.y or (@to.y == @from.y and @to.x > @from.x) { nudge } else { -nudge }
}

// The number digits * 2^exponent.
data Scaled { digits: i128, exponent: Int }

// Twice the area of a triangle, which is negative if it runs clockwise. Its sign is exact, and its
// size is good to more digits than a float has.
fn twice_area(a: Point, b: Point, c: Point) -> Scaled {
  // Coordinates are usually of about one size, and then this is many times faster.
  if steps_from(a.x, b.x, c.x) is some(x) and steps_from(a.y, b.y, c.y) is some(y) {
    digits = i128(x.first) * y.second - i128(y.first) * x.second
    return Scaled { digits, exponent: x.exponent + y.exponent }
  }

  [ax, ay, bx, by, cx, cy] = [
    scaled(a.x),
    scaled(a.y),
    scaled(b.x),
    scaled(b.y),
    scaled(c.x),
    scaled(c.y),
  ]
  var terms = [
    ax.times(by, 1),
    ay.times(bx, -1),
    bx.times(cy, 1),
    by.times(cx, -1),
    cx.times(ay, 1),
    cy.times(ax, -1),
  ]

  terms.sort_with((first, second) => first.exponent > second.exponent)
  var sum = terms[0]
  for term in terms[1..] { sum = sum.plus_finer(term) }
  sum
}

// How far two numbers are from another, in units of 2^exponent.
data Steps { first: Int, second: Int, exponent: Int }

// Returns none unless one unit makes whole numbers of all three, with 61 bits at most.
fn steps_from(start: F64, first: F64, second: F64) -> Steps? {
  exponent = max(start.abs(), max(first.abs(), second.abs())).frexp().1 - 61
  (unit, scale) = (1.0.ldexp(exponent), 1.0.ldexp(-exponent))
  (a, b, c) =
    (try (start * scale).to_int(), try (first * scale).to_int(), try (second * scale).to_int())
  if F64(a) * unit != start or F64(b) * unit != first or F64(c) * unit != second { return none }
  Steps { first: b - a, second: c - a, exponent }
}

fn scaled(number: F64) -> Scaled {
  (fraction, exponent) = number.frexp()
  digits = fraction.ldexp(53).to_int() else panic("a point is finite")
  Scaled { digits, exponent: exponent - 53 }
}

fn Scaled.times(self, other: Scaled, sign: Int) -> Scaled {
  Scaled { digits: @digits * other.digits * sign, exponent: @exponent + other.exponent }
}

// Adds a product of two floats whose exponent is no higher. Its last digits are only dropped once
// the sum has over 120 bits, and no later terms of 106 bits can cancel that.
fn Scaled.plus_finer(self, term: Scaled) -> Scaled {
  if @digits == 0 { return term }
  room = 123 - F64(@digits).frexp().1
  shift = (@exponent - term.exponent).clamp(0, max(room, 0))
  exponent = @exponent - shift
  Scaled {
    digits: @digits * (i128(1) << shift) + (term.digits >> min(exponent - term.exponent, 127)),
    exponent,
  }
}
