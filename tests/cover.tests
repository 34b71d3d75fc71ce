// Layouts of drawn panels, compared with a plain model and with windows.
import multigrid { Layout, Multigrid, Panel, PanelTile, Point, Spot, Tile, TileId, Window }
import random
import /test/helpers/figures { at, box }
import ./model { Model, area, distance_from, middle, sides }
import ./samples {
  expect_spot, grid_of, line, random_id, random_model, random_spot, refusal_of, square,
}
import ./shapes { Shape, loose_shape, random_shape, ring_around }

fn parts_of(laid: PanelTile) -> List<Shape> {
  match laid.fit {
    :whole => [Shape { outline: copy laid.tile.outline[..] }]
    :cut(pieces) => pieces.map(piece => Shape { outline: piece.outline, holes: piece.holes })
  }
}

// A piece is all one part, since its outline never meets itself. And it's no less than a whole
// part, since it ends only at the tile's edges and the panel's border.
fn expect_pieces(laid: PanelTile, shape: Shape, tolerance: F64) {
  :cut(pieces) = laid.fit else return
  expect not pieces.is_empty()
  for piece in pieces {
    expect area(piece.outline) > 0.0 and piece.holes.all(hole => area(hole) < 0.0)
    expect (piece.area - area(piece.outline) - piece.holes.sum(hole => area(hole))).abs() < 1e-14
    for ring in [piece.outline] + piece.holes {
      expect Panel(ring) succeeds
      for (from, to) in sides(ring) {
        point = (from + to) / 2.0
        expect min(distance_from(laid.tile.outline, point), shape.distance_to_border(point))
          < tolerance
      }
    }
  }
}

// Each tile of a window around the shape is laid as the model's clipped area says, and each point
// of the shape is in just one whole tile or piece.
fn expect_laid(edit rng: random.Rng, grid: Multigrid, shape: Shape, tolerance: F64) -> Layout {
  (layout, window) = (grid.layout(shape.panel()), shape.surroundings())
  var next = 0
  for tile in grid.tiles(window) {
    var covered = 0.0
    if layout.tiles.get(next) is some(laid) and laid.tile == tile {
      expect_pieces(laid, shape, tolerance)
      covered = parts_of(laid).sum(part => part.area())
      next += 1
    }

    expect (covered - shape.area_of(tile.outline)).abs() < tolerance
  }

  expect next == layout.tiles.size

  parts = layout.tiles.flat_map(parts_of)
  for _ in 0..10 {
    x = window.left + (window.right - window.left) * rng.float()
    point = at(x, window.bottom + (window.top - window.bottom) * rng.float())
    if parts.any(part => part.distance_to_border(point) < tolerance) { continue }
    expect parts.count(part => part.contains(point)) == Int(shape.contains(point))
  }

  layout
}

test "a layout covers its panel with a window's tiles, near or far" (seed: u64) {
  var rng = random.new(seed)
  (grid, reach) = (grid_of(random_model(edit rng)), [3.0, 1e3, 1e7][rng.below(3)])
  shape = loose_shape(edit rng, reach)
  for laid in expect_laid(edit rng, grid, shape, 1e-13 + 1e-14 * reach).tiles {
    // Nothing that's drawn at random comes this close to an edge.
    inside = shape.area_of(laid.tile.outline)
    expect inside > 0.0
    if laid.fit is :cut(_) { expect inside < area(laid.tile.outline) }
  }
}

test "a cut list adds up its layout's tiles, shape by shape" (seed: u64) {
  var rng = random.new(seed)
  (grid, shape) = (Multigrid.symmetric(3 + rng.below(14)), loose_shape(edit rng, 100.0))
  layout = grid.layout(shape.panel())
  expect layout.cut_list.sum(row => row.whole + row.cut) == layout.tiles.size
  expect layout.cut_list.sum(row => row.area).is_near(shape.area(), 1e-11)
  for i, row in layout.cut_list {
    expect i == 0 or layout.cut_list[i - 1].sharp_angle < row.sharp_angle
    sine = row.sharp_angle.to_radians().sin()
    own = layout.tiles.filter(laid => area(laid.tile.outline).is_near(sine, 1e-6))
    expect row.whole == own.count(laid => laid.fit is :whole) and row.whole + row.cut == own.size
    expect row.area.is_near(own.sum(laid => shape.area_of(laid.tile.outline)), 1e-11)
  }
}

// Each tile's fit, by its place among the squares: whether it's whole, and how many points and
// holes each of its pieces has.
fn summary(layout: Layout, origin: Tile) -> List<(Int, Int, Bool, List<(Int, Int)>)> {
  layout.tiles.map(laid => {
    id = laid.tile.id
    parts = parts_of(laid).map(part => (part.outline.size, part.holes.size))
    (
      id.first.number - origin.id.first.number,
      id.second.number - origin.id.second.number,
      laid.fit is :whole,
      parts.sorted(),
    )
  })
}

// The place that's so many tiles on from one, in a grid of two families.
fn place_among(grid: Multigrid, origin: TileId, steps: Point) -> Point {
  (x, y) = (steps.x.floor(), steps.y.floor())
  id = TileId(
    line(0, origin.first.number + x.to_int_clamped()),
    line(1, origin.second.number + y.to_int_clamped()),
  )
  [base, along, _, up] = grid.tile(id).outline
  base + ((along - base) * (steps.x - x) + (up - base) * (steps.y - y))
}

test "a border through corners and along edges cuts the same pieces when it's rounded" (seed: u64) {
  // On squares near the origin, these points and sides are exact.
  var rng = random.new(seed)
  steps = [1, 2, 4][rng.below(3)]
  exact = random_shape(edit rng, (edit own) => {
    at(F64(own.below(3 * steps + 1)), F64(own.below(3 * steps + 1))) / F64(steps)
  })

  squares = grid_of(Model { degrees: [-90.0, 0.0], offsets: [0.5, 0.5] })
  expected = summary(
    expect_laid(edit rng, squares, exact, 1e-13),
    squares.tile(TileId(line(0, 0), line(1, 0))),
  )

  // Any two families make the same tiling, but for a slant.
  start = 360.0 * rng.float()
  model = Model {
    degrees: [start, start + [1.0, 36.0, 90.0, 170.0][rng.below(4)]],
    offsets: [0.5, 0.5],
  }

  grid = grid_of(model)
  origin = grid.tile(random_id(edit rng, 2, [1, 1000, 1_000_000_000][rng.below(3)]))
  slanted = exact.moved(point => place_among(grid, origin.id, point))
  expect summary(grid.layout(slanted.panel()), origin) == expected
}

test "a border that follows tile edges cuts nothing, however far out" (seed: u64) {
  var rng = random.new(seed)
  grid = grid_of(random_model(edit rng))
  reach = [3.0, 1e6, 1e9, 1e10][rng.below(4)]
  (x, y) = (reach * rng.float(), -reach * rng.float())
  (patch, middle_tiles) = (grid.tiles(square(x, y, 7.0)), grid.tiles(square(x, y, 1.0)))
  (outline, hole) = (ring_around(patch) else return, ring_around(middle_tiles) else return)

  layout = grid.layout(Panel(outline, [hole]))
  expect layout.tiles.all(laid => laid.fit is :whole)
  expect layout.tiles.map(laid => laid.tile) == patch.filter(tile => not middle_tiles.has(tile))
}

test "a long side that follows tile edges cuts nothing where it passes the origin" {
  grid = grid_of(Model { degrees: [each(10.0, 47.3), 100.0], offsets: [0.5, 0.5] })
  (low, high) =
    (grid.tile(TileId(line(0, -1500), line(1, 0))), grid.tile(TileId(line(0, 999), line(1, 0))))
  layout = grid.layout(Panel([low.outline[0], high.outline[1], high.outline[2], low.outline[3]]))
  expect layout.tiles.size == 2500 and layout.tiles.all(laid => laid.fit is :whole)
}

test "a rectangle has its window's tiles, even with a corner within rounding of a tile's" (
  seed: u64,
) {
  var rng = random.new(seed)
  grid = grid_of(random_model(edit rng))
  tile = grid.tile(random_id(edit rng, grid.family_count(), [3, 1_000_000_000][rng.below(2)]))
  step = F64.epsilon() * (tile.center().x.abs() + tile.center().y.abs() + 2.0)
  for corner in tile.outline {
    near = corner + at(F64(rng.below(25) - 12), F64(rng.below(25) - 12)) * step
    far = near + at(4.0 * rng.float() - 2.0, 4.0 * rng.float() - 2.0)
    (left, bottom, right, top) =
      (min(near.x, far.x), min(near.y, far.y), max(near.x, far.x), max(near.y, far.y))
    layout = grid.layout(Panel(box(left, bottom, right, top)))
    expect layout.tiles.map(laid => laid.tile) == grid.tiles(Window { left, bottom, right, top })
  }
}

test "nearly parallel families cover a panel" (seed: u64) {
  var rng = random.new(seed)
  degrees: List<F64> =
    [[0.0, 0.001, 90.0], [30.0, 30.01, 30.025], [45.0, 225.001, 100.0]][rng.below(3)]
  grid = grid_of(Model { degrees, offsets: [0.1, 0.25, 0.7] })
  shape = loose_shape(edit rng, 100.0).moved(point => point * 0.01)
  covered = grid.layout(shape.panel()).tiles.flat_map(parts_of).sum(part => part.area())
  expect (covered - shape.area()).abs() < 1e-13
}

fn spot_in(grid: Multigrid, panel: Panel) -> Spot? { refusal_of(() => grid.layout(panel)) }

test "a panel is refused just if a spot's hole reaches it, and reports that spot" (seed: u64) {
  var rng = random.new(seed)
  (model, meeting) = random_spot(edit rng)
  (grid, hole) = (grid_of(model), model.hole(meeting))
  offset = middle(hole) - at(rng.float(), rng.float()) * 4.0
  shape = loose_shape(edit rng, 1.0).moved(point => point + offset)
  reported = spot_in(grid, shape.panel())
  if shape.area_of(hole) > 1e-12 {
    expect_spot(reported, model, meeting)
  } else {
    expect reported is none
  }
}

test "a spot in a hole refuses a panel only if it touches the border" (seed: u64) {
  var rng = random.new(seed)
  (model, meeting) = random_spot(edit rng)
  (grid, hole) = (grid_of(model), model.hole(meeting))
  center = middle(hole)
  floor = box(center.x - 4.0, center.y - 4.0, center.x + 4.0, center.y + 4.0)

  // With its lines parted, tiles fill the spot, and their corners are exactly the spot's.
  window = square(center.x, center.y, 8.0)
  var parted = grid
  while refusal_of(() => parted.tiles(window)) is not none {
    parted = grid.with_offsets(model.offsets.map(offset => offset + 1e-8 * rng.float()))
  }

  filling =
    parted.tiles(window).filter(tile => meeting.has(tile.id.first) and meeting.has(tile.id.second))
  rim = ring_around(filling) else panic("they make one patch")
  expect_spot(spot_in(grid, Panel(floor, [rim])), model, meeting)

  clear = rim.map(corner => corner + (corner - center) * 1e-10)
  expect grid.layout(Panel(floor, [clear])) == parted.layout(Panel(floor, [clear]))

  var touching = clear
  index = rng.below(rim.size)
  touching[index] = rim[index]
  expect_spot(spot_in(grid, Panel(floor, [touching])), model, meeting)
}

test "of several spots, a panel reports the one that its window does" {
  grid = grid_of(Model { degrees: [0.0, 60.0, 120.0, 25.0], offsets: [0.1, 0.3, 0.2, 0.37] })
  panel = Panel(box(-3.0, -2.0, 4.0, 5.0), [box(0.0, 0.0, 0.1, 0.1)])
  window = Window { left: -3.0, bottom: -2.0, right: 4.0, top: 5.0 }
  spot = spot_in(grid, panel)
  expect spot is not none and spot == refusal_of(() => grid.tiles(window))
}

// A tile's parts run counterclockwise, and add up to its share of a shape, to within a rounding for
// each side.
fn expect_share(parts: [Shape], shape: Shape, tile: Tile, rounding: F64) {
  expect parts.all(part => area(part.outline) > 0.0)
  side_count = shape.outline.size + shape.holes.sum(hole => hole.size)
  missed = parts.sum(part => part.area()) - shape.area_of(tile.outline)
  expect missed.abs() < rounding * F64(4 + side_count)
}

test "a border that's a few roundings off the tiles' edges is covered to within rounding" (
  seed: u64,
) {
  var rng = random.new(seed)
  (grid, reach) = (grid_of(random_model(edit rng)), [1.0, 1e6, 1e10][rng.below(3)])
  tiles = grid.tiles(square(reach, -0.3 * reach, 1.5))
  rounding = 4.0 * F64.epsilon() * (1.3 * reach + 6.0)

  // Points often all but repeat, which makes spikes and slits about as thick as rounding.
  shape = random_shape(edit rng, (edit own) => {
    (outline, side) = (tiles[own.below(tiles.size)].outline, own.below(4))
    along = (outline[(side + 1) % 4] - outline[side]) * [0.0, 0.0, 0.5][own.below(3)]
    outline[side]
      + along
      + at(own.float() - 0.5, own.float() - 0.5) * (rounding * F64(own.below(8)))
  })

  laid = Map.of(grid.layout(shape.panel()).tiles, placed => (placed.tile.id, placed))
  for tile in grid.tiles(shape.surroundings()) {
    parts = laid.get(tile.id).map(parts_of) else []
    expect parts.is_empty() != laid.has(tile.id)
    expect_share(parts, shape, tile, rounding)
  }
}

// A point that's a few roundings from a tile's corner, edge or diagonal, or in line with one.
fn point_by(edit rng: random.Rng, tile: Tile, rounding: F64) -> Point {
  [base, along, _, up] = tile.outline
  steps = [0.0, 0.0, 0.0, 1.0, 1.0, 1.0, 0.5, 0.25, -0.5, 1.5, 2.0 * rng.float() - 0.5]
  (x, y) = (steps[rng.below(steps.size)], steps[rng.below(steps.size)])
  miss = at(rng.float() - 0.5, rng.float() - 0.5) * (rounding * F64(rng.below(7)))
  base + ((along - base) * x + (up - base) * y + miss)
}

test "each ring of a piece is a sound outline, however near the border runs to edges" (seed: u64) {
  var rng = random.new(seed)
  grid = if rng.below(4) == 0 { Multigrid.symmetric(4) } else { grid_of(random_model(edit rng)) }
  reach = [1, 1, 1000, 100_000_000][rng.below(4)]
  tile = grid.tile(random_id(edit rng, grid.family_count(), reach))
  rounding = 4.0 * F64.epsilon() * (tile.center().x.abs() + tile.center().y.abs() + 2.0)
  for _ in 0..8 {
    shape = random_shape(edit rng, (edit own) => point_by(edit own, tile, rounding))
    laid = grid.layout(shape.panel()).tiles.filter(own => own.tile == tile)
    parts = laid.flat_map(parts_of)
    for part in parts {
      expect part.holes.all(hole => area(hole) < 0.0)
      for ring in [part.outline] + part.holes {
        expect Panel(ring) succeeds
        for point in ring {
          expect min(distance_from(tile.outline, point), shape.distance_to_border(point))
            < 4.0 * rounding
        }
      }
    }

    // They still cover the tile's share of the panel, and none of it twice.
    expect_share(parts, shape, tile, rounding)
    for _ in 0..5 {
      [base, along, _, up] = tile.outline
      point = base + ((along - base) * rng.float() + (up - base) * rng.float())
      if min(distance_from(tile.outline, point), shape.distance_to_border(point)) > 4.0 * rounding {
        expect parts.count(part => part.contains(point)) == Int(shape.contains(point))
      }
    }
  }
}
