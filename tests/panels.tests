// Which panels are refused, and why.
import multigrid { BadPanel, Panel, Point }
import random
import /test/helpers/figures { at, box, ring }
import ./model { dot, sides, turn, winds_around }

fn floor() -> List<Point> { box(0.0, 0.0, 10.0, 10.0) }

test "a ring needs three different points" {
  few = each(
    ring([]),
    ring([(1.0, 1.0)]),
    ring([(0.0, 0.0), (1.0, 0.0), (0.0, 0.0)]),
    ring([(0.0, 0.0), (1.0, 0.0), (-0.0, 0.0), (1.0, 0.0)]),
  )

  expect Panel(few) fails :too_few_points(:outline)
  expect Panel(floor(), [box(2.0, 2.0, 3.0, 3.0), few]) fails :too_few_points(:hole(1))
}

test "a ring's points have to be finite" {
  bad = each(F64.nan(), F64.infinity(), -F64.infinity())
  expect Panel(box(0.0, 0.0, bad, 1.0)) fails :not_finite(:outline)
  expect Panel(floor(), [box(1.0, bad, 2.0, 2.0)]) fails :not_finite(:hole(0))
}

test "repeated points and points along a side are let by" {
  expect Panel(ring([
    (0.0, 0.0),
    (0.0, 0.0),
    (1.0, 0.0),
    (2.0, 0.0),
    (0.0, 2.0),
    (0.0, 0.0),
    (0.0, 0.0),
  ])) succeeds
}

test "a ring can't cross or touch itself" {
  bad = each(
    ring([(0.0, 0.0), (2.0, 2.0), (2.0, 0.0), (0.0, 2.0)]),
    ring([(0.0, 0.0), (1.0, 1.0), (2.0, 2.0)]),
    ring([(0.0, 0.0), (4.0, 0.0), (4.0, 4.0), (2.0, 0.0), (0.0, 4.0)]),
    ring([(0.0, 0.0), (2.0, 2.0), (4.0, 0.0), (4.0, 4.0), (2.0, 2.0), (0.0, 4.0)]),
    ring([(0.0, 0.0), (4.0, 0.0), (3.0, 0.0), (0.0, 4.0)]),
  )

  expect Panel(bad) fails :meets_itself(:outline)
  expect Panel(floor(), [bad]) fails :meets_itself(:hole(0))
}

test "a hole has to be strictly inside the outline" {
  hole = each(
    box(0.0, 4.0, 2.0, 6.0),
    box(-1.0, 4.0, 2.0, 6.0),
    box(11.0, 4.0, 12.0, 6.0),
    box(-1.0, -1.0, 11.0, 11.0),
    ring([(9.0, 8.0), (10.0, 10.0), (8.0, 9.0)]),
    floor(),
  )

  expect Panel(floor(), [hole]) fails :hole_not_inside(0)
  expect Panel(floor(), [box(5e-324, 4.0, 10.0.nextafter(0.0), 6.0)]) succeeds
}

test "holes can't share a point" {
  (a, b) = (box(1.0, 1.0, 5.0, 5.0), each(box(2.0, 2.0, 3.0, 3.0), box(5.0, 5.0, 6.0, 6.0)))
  expect Panel(floor(), [a, b]) fails :holes_meet(0, 1)
  expect Panel(floor(), [b, box(7.0, 7.0, 8.0, 8.0), a]) fails :holes_meet(0, 2)
}

test "too few points come before rings that meet, and those before a hole that's out of place" {
  crossed = ring([(0.0, 0.0), (10.0, 10.0), (10.0, 0.0), (0.0, 10.0)])
  expect Panel(crossed) fails :meets_itself(:outline)
  expect Panel(crossed, [ring([(1.0, 4.0), (1.0, 6.0)])]) fails :too_few_points(:hole(0))

  holes = [box(11.0, 1.0, 12.0, 2.0), box(1.0, 1.0, 3.0, 3.0), box(2.0, 2.0, 4.0, 4.0)]
  expect Panel(floor(), holes) fails :holes_meet(1, 2)
  expect Panel(floor(), holes[..2]) fails :hole_not_inside(0)
}

test "a refusal says which ring and why" {
  expect "{BadPanel.too_few_points(:outline)}"
    == "the outline has fewer than three different points"
  expect "{BadPanel.meets_itself(:hole(2))}" == "hole 2 crosses or touches itself"
}

// The rest is a plain model, for rings whose points are small whole numbers.

// Whether any point of a ring is on a side of another, or their sides cross. A ring's own corners
// are let off for the two sides that end at them.
fn rings_meet(first: [Point], second: [Point], is_same: Bool) -> Bool {
  for i, (a, b) in sides(first) {
    for j, (c, d) in sides(second) {
      if turn(a, b, c) * turn(a, b, d) < 0.0 and turn(c, d, a) * turn(c, d, b) < 0.0 { return true }
      is_own = is_same and (j == i or j == (i + 1) % first.size)
      is_between = dot(a - c, b - c) <= 0.0
      if not is_own and turn(a, b, c) == 0.0 and is_between { return true }
    }
  }

  false
}

fn is_sound(rings: [List<Point>]) -> Bool {
  for i, first in rings {
    for j, second in rings {
      if rings_meet(first, second, i == j) { return false }
      if i != j and winds_around(first, second[0]) != (i == 0) { return false }
    }
  }

  true
}

// Of the rings that meet, one that meets itself comes first, and then they go in the order given.
fn first_meeting(rings: [List<Point>]) -> BadPanel? {
  for i, points in rings {
    if rings_meet(points, points, true) {
      return :meets_itself(if i == 0 { :outline } else { :hole(i - 1) })
    }
  }

  for i, first in rings {
    for j in i + 1..rings.size {
      if rings_meet(first, rings[j], false) or rings_meet(rings[j], first, false) {
        return if i == 0 { :hole_not_inside(j - 1) } else { :holes_meet(i - 1, j - 1) }
      }
    }
  }

  none
}

fn lattice_ring(edit rng: random.Rng, low: Int, span: Int) -> List<Point> {
  var points = List<Point>()
  count = 3 + rng.below(3)
  while points.size < count {
    point = at(F64(low + rng.below(span)), F64(low + rng.below(span)))
    if points.last() != point and points.first() != point { points.push(point) }
  }

  points
}

test "a panel is refused just if a plain model finds a fault, at any scale" (seed: u64) {
  var rng = random.new(seed)
  for _ in 0..30 {
    outline = if rng.below(2) == 0 { floor() } else { lattice_ring(edit rng, -5, 21) }
    holes = List.filled_by(rng.below(4), _ => {
      span = 2 + rng.below(7)
      lattice_ring(edit rng, rng.below(11 - span), span)
    })

    scale = 1.0.ldexp([0, -1070, 1019][rng.below(3)])
    (given, cut_out) = (outline.map(p => p * scale), holes.map(hole => hole.map(p => p * scale)))
    is_made = {
      _ = Panel(given, cut_out)
      true
    } catch _ {
      false
    }

    expect is_made == is_sound([outline] + holes)
  }
}

test "of many rings that meet, the refusal names those that a plain model finds first" (seed: u64) {
  var rng = random.new(seed)
  var holes = List<List<Point>>()
  for _ in 0..2 + rng.below(20) {
    shift = at(F64(rng.below(30)), F64(rng.below(30)))
    hole = lattice_ring(edit rng, 0, 6).map(point => point + shift)
    if Set.of(hole.map(point => "{point}")).size < 3 { continue }
    if is_sound([hole]) or rng.below(20) == 0 { holes.grow_by(1 + rng.below(8) / 7, hole) }
  }

  outline = box(0.0, -1.0, 40.0, 40.0)
  fault = first_meeting([outline] + holes) else return
  expect Panel(outline, holes) fails fault
}
