// Directions as whole-number vectors. A float's 53 bits would leave the lines of a distant window
// too uncertain, and a seventh of a turn isn't a float to begin with.

// The length of a Direction's vector.
pub const length = 1 << 62

// A cosine and a sine, each rounded to the nearest multiple of 1 / length.
pub type Direction { pub readonly x: Int, pub readonly y: Int }
  where -length <= x <= length and -length <= y <= length

pub Direction is Equal

// An angle that isn't a number, such as NaN degrees or a fraction whose denominator is 0.
pub data BadAngle {}

BadAngle is Shown {
  fn text(self) -> Text { "the angle isn't a finite number" }
}

// The series is summed with 38 bits to spare, so that its own rounding doesn't show in the result.
const fine_one: i128 = 1 << 100
const fine_quarter_turn: i128 = 0x19_21fb_5444_2d18_4698_98cc_5170  // π / 2

// The term after these is below 1 / fine_one for any angle up to a quarter turn.
const series_terms = 34

// An exact fraction of a full turn, counterclockwise from the x axis, as in `turns(1, 7)`.
pub fn Direction.turns(numerator: Int, denominator: Int) -> Direction fails BadAngle {
  if denominator == 0 { fail BadAngle {} }

  quarters = i128(numerator) * 4
  rest = quarters.floor_mod(denominator)
  radians =
    fine_quarter_turn.mul_div(rest, denominator, :half_even) else panic("rest is a proper fraction")
  var direction = in_first_quadrant(radians)
  for _ in 0..Int(quarters.floor_div(denominator).floor_mod(4)) { direction = direction.left() }
  direction
}

// An angle counterclockwise from the x axis. The float is taken at its word, so use `turns` for an
// angle such as 360 / 7 that no float holds exactly.
pub fn Direction.degrees(degrees: F64) -> Direction fails BadAngle {
  steps = (degrees % 360.0).ldexp(54).round().to_int() else fail BadAngle {}
  Direction.turns(steps, 360 << 54)
}

// The direction that's a quarter turn counterclockwise from this one.
pub fn Direction.left(self) -> Direction { Direction { x: -@y, y: @x } }

// Sums the Taylor series of the cosine and the sine, whose terms take turns.
fn in_first_quadrant(radians: i128) -> Direction {
  var cosine: i128 = 0, sine: i128 = 0, term = fine_one
  for power in 0..series_terms {
    signed = if power % 4 < 2 { term } else { -term }
    if power % 2 == 0 { cosine += signed } else { sine += signed }
    term =
      term.mul_div(radians, fine_one * (power + 1), :half_even) else panic("terms stay below 2")
  }

  Direction { x: to_component(cosine), y: to_component(sine) }
}

fn to_component(fine: i128) -> Int {
  step = fine_one / length
  Int((fine + step / 2).floor_div(step))
}
