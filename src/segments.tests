import big { Integer, Nat }
import random
import /test/helpers/figures { at }
import ./rings { sides_of }

fn between(x0: F64, y0: F64, x1: F64, y1: F64) -> Segment {
  Segment { from: at(x0, y0), to: at(x1, y1) }
}

// A float as a whole number of steps, which are so small that every float has one.
fn whole(number: F64) -> Integer {
  (fraction, exponent) = number.abs().frexp()
  digits = fraction.ldexp(53).to_int() else panic("it's finite")
  Integer { negative: number < 0.0, magnitude: Nat.from_u64(u64(digits)).shl(exponent + 1100) }
}

fn plain_turn(a: Point, b: Point, c: Point) -> Int {
  left = whole(b.x).sub(whole(a.x)).mul(whole(c.y).sub(whole(a.y)))
  left.compare(whole(b.y).sub(whole(a.y)).mul(whole(c.x).sub(whole(a.x))))
}

fn any_number(edit rng: random.Rng) -> F64 {
  exponent = [0, 0, 30, rng.below(120) - 60, rng.below(2090) - 1074][rng.below(5)]
  [F64(rng.below(7) - 3), 2.0 * rng.float() - 1.0][rng.below(2)].ldexp(exponent)
}

test "a turn is the one that whole numbers of any size give" (seed: u64) {
  var rng = random.new(seed)
  for _ in 0..20 {
    [a, b, c] = List.filled_by(3, _ => at(any_number(edit rng), any_number(edit rng)))
      else panic("there are three")
    for point in [c, a, b, (a + b) / 2.0, a + (b - a) * rng.float(), at(a.x, c.y)] {
      expect Segment { from: a, to: b }.turn(point) == plain_turn(a, b, point)
    }
  }
}

test "a height is accurate beside a segment whose ends are far away" {
  end = each(1.0, 1e20, F64.max_value())
  diagonal = between(-end, -end, end, end)
  expect diagonal.height(at(3.0, 4.0)).is_near(0.5.sqrt(), 1e-15)
  expect diagonal.turn(at(0.0, -5e-324)) == -1
  expect diagonal.direction().distance_to(at(0.5.sqrt(), 0.5.sqrt())) < 1e-15
  expect between(end, 2.0, -end, 2.0).height(at(0.1, 2.25)) == -0.25
}

test "segments meet if they cross, touch or overlap" {
  base = between(0.0, 0.0, 2.0, 2.0)
  expect base.meets(between(0.0, 2.0, 2.0, 0.0)) and base.meets(between(1.0, 1.0, 2.0, 0.0))
  expect base.meets(between(2.0, 2.0, 3.0, 3.0)) and base.meets(between(0.5, 0.5, 1.0, 1.0))
  expect not base.meets(between(2.5, 2.5, 3.0, 3.0))
  expect not base.meets(between(1.0.nextafter(2.0), 1.0, 2.0, 0.0))
}

type Small = Int where 0 <= it < 4

fn on_lattice(pair: (Small, Small)) -> Point { at(F64(pair.0), F64(pair.1)) }

test "a segment meets a window if it starts in it or meets a side" (ends: [(Small, Small); 2]) {
  segment = Segment { from: on_lattice(ends[0]), to: on_lattice(ends[1]) }
  if segment.from == segment.to { return }
  corners = [at(1.0, 1.0), at(2.0, 1.0), at(2.0, 2.0), at(1.0, 2.0)]
  expect segment.meets_window(Window { left: 1.0, bottom: 1.0, right: 2.0, top: 2.0 })
    == sides_of(corners).any(side => side.meets(segment))
}

test "a path crosses what it would if it were really nudged" {
  (side, path) = (each(0..81), each(0..81))
  [a, b, start, end] = [side / 9, side % 9, path / 9, path % 9].map(n => at(F64(n / 3), F64(n % 3)))
    else panic("there are four")
  if a == b { return }
  nudge = at(1e-3, 1e-6)
  expect Segment { from: a, to: b }.is_crossed(start, end)
    == (start != end
      and Segment { from: a, to: b }.meets(Segment { from: start + nudge, to: end + nudge }))
}
