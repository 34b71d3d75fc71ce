import multigrid { Flip, Multigrid, Panel, Point, TileId, Window }
import random
import /test/helpers/figures { at, box, ring }
import ./model { Model, middle, sides, turn }
import ./replay { View, expect_replay }
import ./samples {
  expect_spot, grid_of, line, random_model, random_spot, random_window, refusal_of,
  singular_penrose, square, with_offset,
}
import ./shapes { loose_shape, ring_around, room }

test "a line that passes over a crossing flips one hexagon" {
  grid = grid_of(Model { degrees: [0.0, 90.0, 40.0], offsets: [0.0, 0.0, -0.01] })
  [flip] = grid.slide(2, 0.01, square(0.0, 0.0, 4.0)).flips else panic("there's one flip")
  expect flip.offset == 0.0
  expect flip.lines == [line(2, 0), line(0, 0), line(1, 0)]
  expect flip.removed == [0, 0, 1] and flip.added == [1, 1, 0]
  expect flip.before.all(tile => tile == grid.tile(tile.id) and tile.corners().has(flip.removed))
  expect flip.after.all(tile => tile.corners().has(flip.added))
  expect flip.before.map(tile => tile.id) == flip.after.map(tile => tile.id)
}

test "making the flips in order gives the tiling at each offset on the way" (seed: u64) {
  var rng = random.new(seed)
  model = random_model(edit rng)
  family = rng.below(model.degrees.size)
  to = model.offsets[family] + 5.0 * rng.float() - 2.5
  _ = expect_replay(grid_of(model), family, to, random_window(edit rng, each(3.0, 1e6)))
}

test "a slide replays a billion edges out" (seed: u64) {
  var rng = random.new(seed)
  model = random_model(edit rng)
  family = rng.below(model.degrees.size)
  to = model.offsets[family] + 5.0 * rng.float() - 2.5
  _ = expect_replay(grid_of(model), family, to, random_window(edit rng, 1e9), blur: 0.02)
}

test "a slide replays a trillion edges out" {
  (order, family) = each((5, 0), (7, 3), (12, 5))
  window = each(square(1e12, 3e11, 4.0), square(-7e11, -9e11, 4.0))
  flips = expect_replay(Multigrid.symmetric(order), family, each(-1.37, 1.61), window, blur: 0.02)
  expect flips.sum(flip => flip.before.count(tile => View { window }.shows(tile))) > 20
}

test "a flip's offset is the one that puts its line through the model's crossing" (seed: u64) {
  var rng = random.new(seed)
  model = random_model(edit rng)
  family = rng.below(model.degrees.size)
  to = model.offsets[family] + 5.0 * rng.float() - 2.5
  reach = each(3.0, 1e6)
  for flip in grid_of(model).slide(family, to, random_window(edit rng, reach)).flips {
    [moving, a, b] = flip.lines
    expect moving.family == family
    expected = model.meeting_offset(moving, TileId { first: a, second: b })
    expect (flip.offset - expected).abs() < 1e-13 * (10.0 + reach)
  }
}

test "a flip's offset is the golden ratio's, however far away" {
  // In a Penrose grid, lines that are d and e from the origin in families 0 and 2 cross at φ (d +
  // e) along family 1. For a Fibonacci number f, φ f misses the next one by a power of -1 / φ.
  golden = (1.0 + 5.0.sqrt()) / 2.0
  grid = Multigrid.symmetric(5).with_offsets([0.1, -0.2, 0.15, 0.31, 0.43])
  var fibonacci = 1, next = 2, miss = golden - 2.0
  while next < 1_000_000_000_000 {
    trio = [line(1, next), line(0, fibonacci), line(2, 0)]
    window = Window.around(grid.tile(TileId(trio[1], trio[2])).center(), 3.0, 3.0)
    [flip] = grid.slide(1, 0.7, window).flips.filter(found => found.lines == trio)
      else panic("the line passes the crossing once")
    expect (flip.offset - (0.25 * golden + miss)).abs() < 1e-14 + 2e-18 * F64(next)
    (fibonacci, next, miss) = (next, fibonacci + next, -miss / golden)
  }
}

test "a window with no size sees a flip wherever it is in the hexagon" {
  // On a side that two tiles share, it overlaps neither, so only the other three are in view.
  grid = grid_of(Model { degrees: [0.0, 90.0, 40.0], offsets: [0.0, 0.0, -0.01] })
  [flip] = grid.slide(2, 0.01, square(0.0, 0.0, 4.0)).flips else panic("there's one flip")
  tile = each(flip.before, flip.after)[each(0..3)]
  inner = tile.corners().find_where(corner => corner == flip.removed or corner == flip.added)
  side = inner else panic("each tile has the inner corner")
  point = tile.outline[side] * 0.3 + tile.outline[(side + 1) % 4] * 0.7
  expect grid.slide(2, 0.01, Window.around(point, 0.0, 0.0)).flips == [flip]
}

test "whole rows of a symmetric tiling flip at once" {
  grid = Multigrid.symmetric(each(3, 5, 8, 12))
  flips = expect_replay(grid, 1, -1.93, square(0.13, 0.27, 7.0))
  expect flips.size.any_below(i => i > 0 and flips[i].offset.is_near(flips[i - 1].offset, 1e-12))
}

test "a flip that falls exactly between two legs of a slide is listed once" {
  // The lines 0 meet when the offset is 0, which is 1 from the start. The grid has a spot at the
  // start too, but that's an edge away, and misses the window.
  (start, window) = each((1.0, square(-0.8, 1.7, 0.1)), (-1.0, square(-0.8, 0.1, 0.1)))
  grid = grid_of(Model { degrees: [0.0, 90.0, 40.0], offsets: [0.0, 0.0, start] })
  flips = expect_replay(grid, 2, -0.5 * start, window)
  expect flips.count(flip => flip.offset == 0.0) == 1
}

test "sliding back undoes each flip" (seed: u64) {
  var rng = random.new(seed)
  model = random_model(edit rng)
  window = random_window(edit rng, 100.0)
  out = grid_of(model).slide(0, model.offsets[0] + 1.5, window)
  back = out.grid.slide(0, model.offsets[0], window)
  undone = back.flips.map(flip => (flip.added, flip.removed))
  expect undone.sorted() == out.flips.map(flip => (flip.removed, flip.added)).sorted()
}

test "a slide that goes nowhere, or has only two families, has no flips" {
  window = square(0.0, 0.0, 10.0)
  expect Multigrid.symmetric(7).slide(3, 0.2, window).flips.is_empty()
  expect Multigrid.symmetric(4).slide(0, -1000.0, window).flips.is_empty()
}

test "a slide is refused if it starts or ends at a spot" {
  window = square(0.0, 0.0, 4.0)
  grid = grid_of(Model { degrees: [0.0, 90.0, 40.0], offsets: [0.0, 0.0, 0.0] })
  expect grid.slide(2, 0.3, window) fails :too_close(_)
  expect with_offset(grid, 2, 0.3).slide(2, 0.0, window) fails :too_close(_)
  expect singular_penrose().slide(0, 0.0, window) fails :too_close(_)
}

test "a slide is refused if it carries a spot through the window" {
  // The first three families have one spot, which moves by an edge for each line that passes it.
  grid = grid_of(Model { degrees: [0.0, 90.0, 40.0, 110.0], offsets: [0.0, 0.0, 0.0, -5.5] })
  window = square(-0.8, 0.9, 1.0)
  expect grid.tiles(window) succeeds
  expect with_offset(grid, 3, 5.5).tiles(window) succeeds
  expect grid.slide(3, 5.5, window) fails :too_close(_)
  _ = expect_replay(grid, 3, 5.5, square(-0.8, 6.0, 1.0))
}

test "a slide is refused if two flips of one tile are too close to put in order" {
  // The first three families come just far enough from meeting for their own tiles to be clear.
  degrees = [0.0, 90.0, 40.0, 1.0]
  window = square(-0.8, 0.9, 1.0)
  close = grid_of(Model { degrees, offsets: [0.0, 0.0, 1e-11, -0.001] })
  expect close.tiles(window) succeeds
  expect with_offset(close, 3, 0.001).tiles(window) succeeds
  expect close.slide(3, 0.001, window) fails :too_close(_)
  _ = expect_replay(with_offset(close, 2, 1e-9), 3, 0.001, window)
}

test "a slide's family, offset and window are checked" {
  grid = Multigrid.symmetric(5)
  window = square(0.0, 0.0, 4.0)
  family = each(-1, 5)
  expect grid.slide(family, 0.3, window) fails :no_such_family(family)
  expect grid.slide(0, each(1000.5, F64.nan()), window) fails :bad_offset
  expect grid.slide(0, 0.3, square(0.0, 0.0, -1.0)) fails :bad_window
  expect grid.slide(0, 0.3, square(1e14, 0.0, 1.0)) fails :too_far
}

test "a spot that stays just outside the window doesn't refuse a slide" {
  // The spot's top is at 1.77, or at 1.42 before line 0 of the last family has passed it.
  grid = grid_of(Model { degrees: [0.0, 90.0, 40.0, 110.0], offsets: [0.0, 0.0, 0.0, -0.5] })
  expect not expect_replay(grid, 3, 0.5, square(-0.8, 2.8, 2.0)).is_empty()
  expect grid.slide(3, 0.5, square(-0.8, 2.7, 2.0)) fails :too_close(_)
}

test "a slide past a near miss is refused or in the right order" (seed: u64) {
  // Every other line 0 passes within a few margins of the origin, so their flips nearly tie.
  var rng = random.new(seed)
  degrees = random_model(edit rng).degrees
  var offsets = degrees.map(_ => 1e-10 * rng.float())
  offsets[0] = -0.3
  grid = grid_of(Model { degrees, offsets })
  window = random_window(edit rng, 1.0)
  _ = grid.slide(0, 0.3, window) catch :too_close(_) { return }
  _ = expect_replay(grid, 0, 0.3, window)
}

test "a slide reports the spot that it starts or ends at" (seed: u64) {
  var rng = random.new(seed)
  (model, meeting) = random_spot(edit rng)
  grid = grid_of(model)
  window = Window.around(middle(model.hole(meeting)), 1.0, 1.0)

  // With more than three lines there's a spot at both ends, and the start's is reported.
  family = meeting[rng.below(meeting.size)].family
  offset = model.offsets[family]
  expect_spot(refusal_of(() => grid.slide(family, offset + 0.01, window)), model, meeting)
  if meeting.size == 3 {
    apart = with_offset(grid, family, offset + 0.01)
    expect_spot(refusal_of(() => apart.slide(family, offset, window)), model, meeting)
  }
}

test "a spot that a slide carries into the window is reported with the line that's passing it" {
  // Line 2 of the last family passes over the origin when its offset is -2.
  passing = Model { degrees: [0.0, 90.0, 40.0, 110.0], offsets: [0.0, 0.0, 0.0, -2.0] }
  meeting = [line(0, 0), line(1, 0), line(2, 0), line(3, 2)]
  hole = passing.hole(meeting)

  // The window is in the part of that hole that only the spot's next place covers.
  (from, to, tip) =
    each((-1.5, -7.5, hole.min_by(at => at.x)), (-2.5, 3.5, hole.max_by(at => at.x)))
  window = Window.around(tip else panic("the hole has corners"), 0.1, 0.1)
  grid = with_offset(grid_of(passing), 3, from)
  expect_spot(refusal_of(() => grid.slide(3, to, window)), passing, meeting)
}

test "two flips that are too close to order are reported as the spot of their four lines" {
  // The family at 1 degree is the one that slides, and the one at 140 degrees takes no part. Whole
  // offsets renumber the lines, and so move the spot away from the origin.
  (family, shift) = (each(0..5), each(0, 700))
  var degrees: List<F64> = [0.0, 90.0, 40.0, 140.0], offsets: List<F64> = [0.0, 0.0, 1e-11, 0.3]
  degrees.insert(family, 1.0)
  offsets.insert(family, 0.0)
  model = Model { degrees, offsets: offsets.map(offset => offset - F64(shift)) }
  meeting =
    List.filled_by(5, other => line(other, shift)).filter(near => degrees[near.family] != 140.0)

  // In the larger slide, other flips come before the tie.
  (side, by) = each((1.0, -0.001), (1.0, 0.001), (12.0, 0.3))
  window = Window.around(middle(model.hole(meeting)), side, side)
  grid = with_offset(grid_of(model), family, model.offsets[family] - by)
  expect grid.tiles(window) succeeds
  reported = refusal_of(() => grid.slide(family, model.offsets[family] + by, window))
  expect_spot(reported, model, meeting)
}

test "a slide in a panel leaves out the flips in its notch and its hole" {
  grid = Multigrid.symmetric(5)
  flips = grid.panel_slide(0, 0.3, room()).flips
  expect flips.size == 25
  expect (flips[0].offset.round_to(4), flips[24].offset.round_to(4)) == (0.2154, 0.2652)
  expect grid.slide(0, 0.3, Window { left: 0.0, bottom: 0.0, right: 20.0, top: 15.0 }).flips.size
    == 31
}

test "a panel's flips are those of a window around it whose hexagons overlap it" (seed: u64) {
  var rng = random.new(seed)
  (model, shape) = (random_model(edit rng), loose_shape(edit rng, [3.0, 1e6][rng.below(2)]))
  (grid, family) = (grid_of(model), rng.below(model.degrees.size))
  to = model.offsets[family] + 5.0 * rng.float() - 2.5
  around = grid.slide(family, to, shape.surroundings())
  slide = grid.panel_slide(family, to, shape.panel())
  expect slide.grid == around.grid

  // The model's areas are a little out, so a flip that it can hardly see may go either way.
  expect slide.flips == around.flips.filter(flip => {
    overlap = flip.before.sum(tile => shape.area_of(tile.outline))
    overlap > 1e-14 or (overlap > 0.0 and slide.flips.has(flip))
  })
}

test "a panel's slide is refused for a spot at either end or on the way, unless it's in a hole" {
  // The first three families have one spot, which moves by an edge for each line that passes it.
  grid = grid_of(Model { degrees: [0.0, 90.0, 40.0, 110.0], offsets: [0.0, 0.0, 0.0, -0.5] })
  floor = box(-12.0, -12.0, 12.0, 12.0)
  hidden = Panel(floor, [box(-4.0, -3.0, 3.0, 3.0)])
  expect not grid.panel_slide(3, 0.5, hidden).flips.is_empty()
  expect grid.panel_slide(3, 5.5, hidden) fails :too_close(_)
  expect with_offset(grid, 3, 5.5).panel_slide(3, 0.5, hidden) fails :too_close(_)

  on_the_way = Panel(ring([(-1.0, 0.5), (0.0, 0.5), (-0.5, 1.0)]))
  start = with_offset(grid, 3, -5.5)
  expect start.layout(on_the_way) succeeds
  expect with_offset(grid, 3, 5.5).layout(on_the_way) succeeds
  expect start.panel_slide(3, 5.5, on_the_way) fails :too_close(_)
}

test "a panel's slide has its family, offset and distance checked" {
  grid = Multigrid.symmetric(5)
  expect grid.panel_slide(5, 0.3, room()) fails :no_such_family(5)
  expect grid.panel_slide(0, 1000.5, room()) fails :bad_offset
  expect grid.panel_slide(0, 0.3, room(1e14)) fails :too_far
}

test "a point at the center of a hexagon sees its flip, though it has no tiles" {
  (grid, point) = (Multigrid.symmetric(3), square(0.0, 0.0, 0.0))
  expect grid.slide(0, -0.5, point).flips.map(flip => (flip.offset.round_to(4), flip.lines))
    == [(-0.4, [line(0, 0), line(1, 0), line(2, 0)])]
  expect grid.tiles(point).is_empty()
}

test "a point sees the flips whose hexagons are around it, and not those that only touch it" {
  grid = grid_of(Model { degrees: [0.0, 90.0, 30.0], offsets: [0.5, -0.3, 0.2] })
  flips = grid.slide(0, 6.25, square(-0.5, -7.0, 0.0)).flips
  expect flips.map(flip => flip.offset.round_to(4)) == [1.3627, 2.3627, 3.5174, 4.5174, 6.2494]
  expect flips[4].lines == [line(0, -7), line(1, 0), line(2, -1)]
}

// The corners of a flip's tiles, and the points where an edge before it crosses one after it.
fn points_on_edges(flip: Flip) -> List<Point> {
  var points = (flip.before[..] + flip.after).flat_map(tile => copy tile.outline[..])
  for (a, b) in flip.before.flat_map(tile => sides(tile.outline)) {
    for (c, d) in flip.after.flat_map(tile => sides(tile.outline)) {
      (from, to) = (turn(c, d, a), turn(c, d, b))
      if from * to < 0.0 and turn(a, b, c) * turn(a, b, d) < 0.0 {
        points.push(a + (b - a) * (from / (from - to)))
      }
    }
  }

  points
}

fn is_in_hexagon(point: Point, flip: Flip) -> Bool {
  hexagon = ring_around(flip.before) else panic("the tiles make one patch")
  sides(hexagon).all(((from, to)) => turn(from, to, point) > 1e-11)
}

test "the least window or panel has the flips of just the hexagons that it's inside" (seed: u64) {
  var rng = random.new(seed)
  grid = if rng.below(3) == 0 {
    Multigrid.symmetric([3, 5, 6, 8][rng.below(4)])
  } else {
    grid_of(random_model(edit rng))
  }

  to = grid.offsets()[0] + [-0.73, 0.73][rng.below(2)]
  all_flips = grid.slide(0, to, square(0.0, 0.0, 10.0)).flips
  nearest = all_flips.min_by(flip => flip.before[0].center().distance_to(at(0.0, 0.0)))
  points = points_on_edges(nearest else return).filter(point => point.x.hypot(point.y) < 5.0)
  if points.is_empty() { return }

  for _ in 0..6 {
    Point { x, y } = points[rng.below(points.size)]
    (right, top) = (x.nextafter(9.0), y.nextafter(9.0))
    around = all_flips.filter(flip => is_in_hexagon(at(x, y), flip))
    expect grid.slide(0, to, square(x, y, 0.0)).flips == around
    expect grid.panel_slide(0, to, Panel(box(x, y, right, top))).flips == around
    expect grid.panel_slide(0, to, Panel([at(x, y), at(right, y), at(x, top)])).flips == around
  }
}
