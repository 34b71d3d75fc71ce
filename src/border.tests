import random
import ./rings { sides_of }

// On a small lattice, sides often run along the cells' borders and through their corners.
fn lattice_point(edit rng: random.Rng, scale: F64) -> Point {
  Point { x: F64(rng.below(17) - 8), y: F64(rng.below(17) - 8) } * scale
}

fn tangle(edit rng: random.Rng, scale: F64) -> List<Segment> {
  ring = List.filled_by(10 + rng.below(20), _ => lattice_point(edit rng, scale))
  sides_of(ring).filter(side => side.from != side.to)
}

test "a border answers as a search of all its sides does" (seed: u64) {
  var rng = random.new(seed)
  scale = [1.0, 1.0, 0.1, 1e-320, 2e307][rng.below(5)]
  sides = tangle(edit rng, scale)
  border = Border(sides)
  outside = Point { x: 8.5, y: 0.0 } * scale
  for _ in 0..30 {
    (point, other) = (lattice_point(edit rng, scale), lattice_point(edit rng, scale))
    expect border.contains(point) == (sides.count(side => side.is_crossed(outside, point)) % 2 == 1)

    window = Segment { from: point, to: other }.bounds()
    expect border.meets(window) == sides.any(side => side.meets_window(window))
    found = border.sides_in(bounds => plane.windows_meet(bounds, window))
    for i, side in sides {
      if side.meets_window(window) { expect found.count(index => index == i) == 1 }
    }
  }

  groups = border.groups()
  expect groups.all(group => group.is_sorted())
  for later, side in sides {
    for earlier in 0..later {
      if sides[earlier].meets(side) {
        expect groups.any(group => group.has(earlier) and group.has(later))
      }
    }
  }
}

test "long sides that run close together are only filed so many times" {
  zigzag = List.filled_by(40, i => {
    Point { x: F64(i), y: 0.0 } + Point { x: 1e9, y: 1e9 } * F64(i % 2)
  })

  // The last halving can double the count.
  cells = Border(sides_of(zigzag)).cells
  filed = cells.sum(cell => if cell.content is :sides(members) { members.size } else { 0 })
  expect F64(filed) <= 2.0 * most_copies * 40.0
}
