// Which calls a spot refuses, and what they report of it.
import multigrid { Multigrid, Point, TileId, Window }
import random
import ./model { Model, area_inside, middle }
import ./samples { expect_spot, grid_of, line, random_spot, refusal_of, square, with_offset }

// Each crossing of the first three families is a spot: lines k, k + m and m meet.
fn honeycomb() -> Model {
  Model { degrees: [0.0, 60.0, 120.0, 25.0], offsets: [0.1, 0.3, 0.2, 0.37] }
}

test "a window is refused just if a spot's hole reaches it, and reports that spot" (seed: u64) {
  var rng = random.new(seed)
  (model, meeting) = random_spot(edit rng)
  (grid, hole) = (grid_of(model), model.hole(meeting))

  // About half of the small windows at the hole's corners are clear of it.
  for corner in hole {
    window = square(corner.x + rng.float() - 0.5, corner.y + rng.float() - 0.5, 0.2)
    reported = refusal_of(() => grid.tiles(window))
    if area_inside(hole, window) > 0.0 {
      expect_spot(reported, model, meeting)
    } else {
      expect reported is none
    }
  }
}

test "a window that only touches a corner of a spot's hole is refused" (seed: u64) {
  var rng = random.new(seed)
  (model, meeting) = random_spot(edit rng)
  (grid, hole) = (grid_of(model), model.hole(meeting))
  for corner in hole {
    outward = (corner - middle(hole)) * 1e-10
    expect_spot(
      refusal_of(() => grid.tiles(Window.around(corner - outward, 0.0, 0.0))),
      model,
      meeting,
    )
    expect grid.tiles(Window.around(corner + outward, 0.0, 0.0)) succeeds
  }
}

test "each crossing of a spot's lines reports the same spot" (seed: u64) {
  var rng = random.new(seed)
  (model, meeting) = random_spot(edit rng)
  grid = grid_of(model)
  for i, first in meeting {
    for second in meeting[i + 1..] {
      expect_spot(refusal_of(() => grid.tile(TileId(first, second))), model, meeting)
      expect_spot(refusal_of(() => grid.neighbors(TileId(first, second))), model, meeting)
    }
  }
}

test "a distant window reports a spot that's in it" {
  distance = each(1e3, 1e6, 1e9, 1e11)
  (model, window) = (honeycomb(), square(distance, -0.7 * distance, 3.0))
  grid = grid_of(model)
  spot = refusal_of(() => grid.tiles(window)) else panic("spots are everywhere")
  (k, m) = (spot.lines[0].number, spot.lines[2].number)
  expect_spot(spot, model, [line(0, k), line(1, k + m), line(2, m)])
  expect area_inside(model.hole(spot.lines), window) > 0.0
}

test "of several spots, a window reports the first in order of identity" {
  (model, window) = (honeycomb(), square(0.3, 0.4, 6.0))
  var reaching = List<(Int, Int)>()
  for k in -8..=8 {
    for m in -8..=8 {
      hole = model.hole([line(0, k), line(1, k + m), line(2, m)])
      if area_inside(hole, window) > 0.0 { reaching.push((k, m)) }
    }
  }

  expect reaching.size > 5
  (k, m) = reaching[0]
  grid = grid_of(model)
  reported = refusal_of(() => grid.tiles(window))
  expect_spot(reported, model, [line(0, k), line(1, k + m), line(2, m)])
}

test "a ribbon is refused only for a spot that's on its line and in its window" (seed: u64) {
  var rng = random.new(seed)
  (model, meeting) = random_spot(edit rng)
  grid = grid_of(model)
  center = middle(model.hole(meeting))
  window = Window.around(center, 8.0, 8.0)
  elsewhere = Window.around(center + Point { x: 9.0, y: 0.0 }, 8.0, 8.0)

  // This parts the spot's lines, and changes no tile that's outside its hole.
  parted = grid.with_offsets(model.offsets.map(offset => offset + 1e-8 * rng.float()))
  for family, nearest in model.corners(TileId(meeting[0], meeting[1]))[0] {
    for number in nearest - 1..=nearest + 1 {
      path = line(family, number)
      expect grid.ribbon(path, elsewhere) == parted.ribbon(path, elsewhere)
      if meeting.has(path) {
        expect_spot(refusal_of(() => grid.ribbon(path, window)), model, meeting)
      } else {
        expect grid.ribbon(path, window) == parted.ribbon(path, window)
      }
    }
  }
}

test "a window that's a corner of a spot's hole is refused, however far away" (seed: u64) {
  // Line 0 of the middle family halves the angle between the others, so it has a spot for each k.
  var rng = random.new(seed)
  (middle_angle, spread) = (F64(rng.below(360)), each(0.125, 10.0, 50.0))
  degrees = [middle_angle - spread, middle_angle, middle_angle + spread]
  grid = grid_of(Model { degrees, offsets: [0.0, 0.0, 0.0] })
  k = rng.below([10, 1_000_000, 1_000_000_000, 900_000_000_000][rng.below(4)])
  meeting = [line(0, k), line(1, 0), line(2, -k)]

  // With its lines parted, three tiles fill the hole.
  parted = grid.with_offsets([0.0, 0.01, 0.0])
  for (a, b) in [(0, 1), (0, 2), (1, 2)] {
    for corner in parted.tile(TileId(meeting[a], meeting[b])).outline {
      expect grid.tiles(Window.around(corner, 0.0, 0.0)) fails :too_close(_)
    }
  }
}

test "a ribbon between nearly parallel families is refused at the tip of a distant spot" {
  degrees = [180.01, 180.01999999999998, 180.0]
  offsets = [-0.36096880643424, -0.7566113757558304, 0.0360387780664464]
  grid = grid_of(Model { degrees, offsets })
  spot = refusal_of(() => grid.tile(TileId(line(0, 1), line(2, 138_724_748_998))))
  expect spot is not none

  tip = Window.around(Point { x: -48424071.49552805, y: -8457.59493403246 }, 0.0, 0.0)
  expect refusal_of(() => grid.ribbon(line(0, 1), tip))?.lines == spot?.lines
}

test "moving one family leaves a spot of the other six, and moving all seven clears it" {
  (grid, window) = (Multigrid.symmetric(7).with_offsets([0.0; 7]), square(0.0, 0.0, 1.0))
  meeting = List.filled_by(7, family => line(family, 0))
  expect refusal_of(() => grid.tiles(window))?.lines == meeting

  one_moved = grid.with_offsets([0.0001, 0.0, 0.0, 0.0, 0.0, 0.0, 0.0])
  expect refusal_of(() => one_moved.tiles(window))?.lines == copy meeting[1..]
  expect grid.with_offsets([0.0001; 7]).tiles(window).size == 7
}

// README.md's advice for getting past a spot.
fn nudged(edit rng: random.Rng, grid: Multigrid) -> Multigrid {
  grid.with_offsets(grid.offsets().map(offset => offset + 0.0001 * rng.float()))
}

test "moving each offset by its own small amount gets a window past a spot" {
  var rng = random.new(each(0..20))
  (model, meeting) = random_spot(edit rng)
  center = middle(model.hole(meeting))
  bunched = grid_of(Model { degrees: [0.0, 0.002, 0.004, 90.0], offsets: [0.0, 0.0, 0.0, 0.3] })
  (grid, window) = each(
    (grid_of(model), square(center.x, center.y, 4.0)),
    (Multigrid.symmetric(7).with_offsets([0.0; 7]), square(0.0, 0.0, 10.0)),
    (grid_of(honeycomb()), square(0.0, 0.0, 10.0)),
    (bunched, square(0.0, 0.0, 4.0)),
  )

  expect grid.tiles(window) fails :too_close(_)
  expect nudged(edit rng, grid).tiles(window) succeeds
}

test "that gets a slide past a spot on its way, though moving the sliding family doesn't" {
  var rng = random.new(each(0..20))
  grid = grid_of(Model { degrees: [0.0, 50.0, 110.0, 155.0], offsets: [-2.5, 0.0, 0.0, 0.0] })
  window = square(0.0, 0.0, 0.2)
  expect grid.slide(0, 2.5, window) fails :too_close(_)
  expect with_offset(grid, 0, -2.4999).slide(0, 2.5001, window) fails :too_close(_)
  expect nudged(edit rng, grid).slide(0, 2.5, window) succeeds
}
