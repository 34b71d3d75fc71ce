import random
import ./rings { area_of, encloses, is_simple }
import ./panels { Panel }

fn holds(ring: [Point], point: Point) -> Bool { encloses(sides_of(ring), point) }

test "any ring is parted into outlines that enclose what it did" (seed: u64) {
  // On a small lattice, sides often overlap and pass through each other's ends.
  var rng = random.new(seed)
  (scale, span) = ([1.0, 0.1][rng.below(2)], 2 + rng.below(6))
  ring = List.filled_by(1 + rng.below(14), _ => {
    Point { x: F64(rng.below(span)), y: F64(rng.below(span)) } * scale
  })

  found = loops_of(ring, 1e-15)
  for part in found { expect Panel(part) succeeds }
  expect found.sum(part => area_of(part)).is_near(area_of(ring), 1e-12)
  expect is_simple(ring) == (found == [without_repeats(ring)])

  point = Point { x: rng.float(), y: rng.float() } * (scale * F64(span))
  expect (found.count(part => holds(part, point)) % 2 == 1) == holds(ring, point)
}
