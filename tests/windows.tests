import multigrid { Multigrid, Point, Tile, TileId, Window }
import random
import ./model { Model, area_inside }
import ./samples {
  grid_of, line, random_id, random_model, random_window, refusal_of, singular_penrose, square,
}

// The tiles' areas add up to the window's, and no edge has two tiles on the same side of it.
fn expect_covered(tiles: [Tile], window: Window, tolerance: F64) {
  var covered = 0.0, edges = Set<(List<Int>, List<Int>)>()
  for tile in tiles {
    covered += area_inside(tile.outline, window)
    for side in 0..4 { edges.add((tile.corner(side), tile.corner((side + 1) % 4))) }
  }

  expect covered.is_near((window.right - window.left) * (window.top - window.bottom), tolerance)
  expect edges.size == 4 * tiles.size
}

test "a window of squares leaves out those that only touch it" {
  tiles = Multigrid.symmetric(4).tiles(Window { left: 0.0, bottom: 0.0, right: 4.0, top: 3.0 })
  expect tiles.size == 12
}

test "a window has the tiles that the model finds by trying every crossing" (seed: u64) {
  var rng = random.new(seed)
  model = random_model(edit rng)
  window = random_window(edit rng, 1.0)
  grid = grid_of(model)
  ids = grid.tiles(window).map(tile => tile.id)

  // Were a tile missing with a line beyond this reach, the test of cover would find its gap.
  reach = ids.map(id => max(id.first.number.abs(), id.second.number.abs())).max() else 0
  expect ids == model.ids_in(window, reach + 1)
}

test "the tiles cover a window, near or far" (seed: u64) {
  var rng = random.new(seed)
  grid = grid_of(random_model(edit rng))
  reach = each(1.0, 1e3, 1e7)
  window = random_window(edit rng, reach)
  expect_covered(grid.tiles(window), window, 1e-9 + reach * 1e-13)
}

test "a window a trillion edges away is covered" {
  window = square(1e12, -1e12, 10.0)
  expect_covered(Multigrid.symmetric(each(5, 7, 12)).tiles(window), window, 0.02)
}

test "nearly parallel families cover a window" {
  degrees: List<F64> = each([0.0, 0.001, 90.0], [30.0, 30.001, 30.0025], [45.0, 225.001, 100.0])
  window = square(each(0.0, 1e4), 0.3, 0.01)
  expect_covered(grid_of(Model { degrees, offsets: [0.1, 0.25, 0.7] }).tiles(window), window, 1e-9)
}

test "a long thin window is covered" {
  window = Window.around(Point { x: 0.0, y: 0.0 }, 2000.0, 0.01)
  expect_covered(Multigrid.symmetric(7).tiles(window), window, 1e-9)
}

test "a tile is the same in every window" (seed: u64) {
  var rng = random.new(seed)
  grid = grid_of(random_model(edit rng))
  wide = Map.of(grid.tiles(square(0.0, 0.0, 12.0)), tile => (tile.id, tile))
  for tile in grid.tiles(random_window(edit rng, 3.0)) {
    expect wide.get(tile.id) == tile and grid.tile(tile.id) == tile
  }
}

test "each order's tiling looks the same after a turn" {
  order = each(3..=32)
  window = square(0.0, 0.0, 10.0)
  tiles = Multigrid.symmetric(order).tiles(window)
  expect_covered(tiles, window, 1e-9)

  radians = (360.0 / F64(order)).to_radians()
  centers = tiles.map(tile => tile.center())
  for at in centers.filter(center => center.x.hypot(center.y) < 5.0) {
    turned = at * radians.cos() + Point { x: -at.y, y: at.x } * radians.sin()
    expect centers.any(center => center.distance_to(turned) < 1e-9)
  }
}

test "a Penrose tiling has thick and thin tiles in the golden ratio" {
  tiles = Multigrid.symmetric(5).tiles(square(500.0, 0.0, 100.0))
  thick = tiles.count(tile => tile.id.second.family - tile.id.first.family is 1 | 4)
  expect (F64(thick) / F64(tiles.size - thick)).is_near(1.618, 0.02)
}

test "a window with no size has the tile that it's in" {
  grid = Multigrid.symmetric(7)
  for tile in grid.tiles(square(20.0, 30.0, 3.0)) {
    expect grid.tiles(Window.around(tile.center(), 0.0, 0.0)) == [tile]
  }
}

test "a spot refuses the windows that it reaches, and no others" {
  // The only spot is a hexagon. Its bottom runs from x = -1 to 0, and its top is at 1 + cos 40°.
  grid = grid_of(Model { degrees: [0.0, 90.0, 40.0], offsets: [0.0, 0.0, 0.0] })
  expect grid.tiles(square(-0.8, 0.9, each(0.0, 1.0, 50.0))) fails :too_close(_)
  expect grid.tiles(square(-1.0, 2.76, 2.0)) fails :too_close(_)
  expect grid.tiles(square(-1.0, -1.0, 2.0)) fails :too_close(_)

  clear = each(square(-1.0, 2.77, 2.0), square(-1.0, -1.001, 2.0), square(0.9, 2.4, 2.0))
  expect_covered(grid.tiles(clear), clear, 1e-9)
}

test "the spots of a singular Penrose grid run along ten rays, however far" {
  grid = singular_penrose()
  distance = each(30.0, 1e9)
  expect grid.tiles(square(distance, 0.0, 8.0)) fails :too_close(_)
  between_rays = square(0.0, distance, 8.0)
  expect_covered(grid.tiles(between_rays), between_rays, 1e-9 + distance * 1e-13)
}

test "a window that's malformed or beyond the last line is refused" {
  grid = Multigrid.symmetric(5)
  expect grid.tiles(square(0.0, 0.0, each(-1.0, F64.nan(), F64.infinity()))) fails :bad_window
  expect grid.tiles(square(each(1e13, -1e300, F64.max_value()), 0.0, 1.0)) fails :too_far
  expect grid.tiles(square(0.0, 0.0, each(1e13, F64.max_value()))) fails :too_far
}

test "no tile is missed far from the origin, where families are nearly parallel" (seed: u64) {
  var rng = random.new(seed)
  angle = 360.0 * rng.float()
  degrees = [angle, angle + 0.0011 + 0.01 * rng.float(), angle + 40.0, angle + 110.0]
  grid = grid_of(Model { degrees, offsets: degrees.map(_ => 2000.0 * rng.float() - 1000.0) })
  reach = each(1e4, 1e9)
  window = random_window(edit rng, reach)

  // Any tile that was missed would be beside one that wasn't.
  tiles = grid.tiles(window)
  expect not tiles.is_empty()
  for tile in tiles {
    for neighbor in grid.neighbors(tile.id) {
      expect tiles.has(neighbor) or area_inside(neighbor.outline, window) < 1e-14 * reach
    }
  }
}

test "a window that barely reaches a tile's tip has it, however far away" (seed: u64) {
  // The fewer the families, the nearer a tip is to the limit of what the search allows for.
  var rng = random.new(seed)
  angle = 360.0 * rng.float()
  var degrees: List<F64> = [angle, angle + [0.0011, 1.0, 70.0][rng.below(3)], angle + 100.0]
  degrees.truncate(2 + rng.below(2))
  grid = grid_of(Model { degrees, offsets: degrees.map(_ => 2000.0 * rng.float() - 1000.0) })
  id = random_id(edit rng, degrees.size, [10, 1_000_000, 100_000_000_000][rng.below(3)])
  tile = grid.tile(id) catch :too_far { return }

  size = tile.center().x.abs() + tile.center().y.abs() + 2.0
  inward = 32.0 * F64.epsilon() * size / grid.sharp_angle(id).to_radians().sin()
  if inward > 1.0 { return }  // The whole tile is thinner than the rounding.
  for tip in tile.outline {
    expect grid.tiles(Window.around(tip + (tile.center() - tip) * inward, 0.0, 0.0)) == [tile]
  }
}

test "a window that only touches tiles has none, however far away" (seed: u64) {
  var rng = random.new(seed)
  grid = grid_of(random_model(edit rng))
  tile = grid.tile(random_id(edit rng, grid.family_count(), each(10, 1_000_000_000)))
  for corner in tile.outline {
    expect grid.tiles(Window.around(corner, 0.0, 0.0)).is_empty()
  }
}

test "a distant window has the tiles of a family that lies between nearly parallel ones" {
  grid = grid_of(Model { degrees: [59.001, 59.0, 59.002], offsets: [0.0, 0.0, 0.3] })
  tile = grid.tile(TileId(line(0, 100_000_000_000), line(1, 100_000_000_000)))
  expect grid.tiles(Window.around(tile.outline[0], 0.02, 0.02)).has(tile)
}

// A window that's just so far out in some direction that its furthest line is at this distance.
fn window_at_line(model: Model, radians: F64, distance: F64) -> Window {
  normals = List.filled_by(model.degrees.size, family => model.normal(family))
  levels = normals.map(normal => normal.x * radians.cos() + normal.y * radians.sin())
  scale = distance / (levels.map(level => level.abs()).max() else panic("there are families"))
  var center = Point { x: 0.0, y: 0.0 }
  for family, normal in normals { center += normal * (levels[family] * scale) }
  Window.around(center, 2.0, 2.0)
}

test "a call is too far just past the last lines, and not just short of them" (seed: u64) {
  var rng = random.new(seed)
  (model, radians) = (random_model(edit rng), (360.0 * rng.float()).to_radians())
  (grid, family) = (grid_of(model), rng.below(model.degrees.size))
  to = model.offsets[family] + 0.1

  past = window_at_line(model, radians, 1e12 + 1000.0)
  expect grid.tiles(past) fails :too_far
  expect grid.slide(family, to, past) fails :too_far

  // This far out there's a spot now and then, but that's the only refusal that's let by.
  short = window_at_line(model, radians, 1e12 - 1000.0)
  tiles = grid.tiles(short) catch :too_close(_) { return }
  expect grid.ribbon(tiles[0].id.second, short).has(tiles[0])
  _ = refusal_of(() => grid.neighbors(tiles[0].id))
  _ = refusal_of(() => grid.slide(family, to, short))
}
