import multigrid { Multigrid, Point, TileId }
import random
import ./model { area }
import ./samples { grid_of, line, random_id, random_model, singular_penrose }

test "two families at right angles make unit squares" {
  tile = Multigrid.symmetric(4).tile(TileId(line(1, -3), line(0, 5)))
  expect tile.id == TileId { first: line(0, 5), second: line(1, -3) }
  expect tile.corners() == [[5, -3], [6, -3], [6, -2], [5, -2]]
  expect tile.outline[0] == Point { x: 3.0, y: 5.0 }
  expect tile.outline[2] == Point { x: 2.0, y: 6.0 }
  expect tile.line_through(0) == line(0, 5) and tile.line_through(1) == line(1, -3)
}

test "a tile has the model's corners, counterclockwise" (seed: u64) {
  var rng = random.new(seed)
  model = random_model(edit rng)
  id = random_id(edit rng, model.degrees.size, 50)
  tile = grid_of(model).tile(id)

  expect tile.corners().sorted() == model.corners(id).sorted()
  expect area(tile.outline) > 0.0
  for index, corner in tile.corners() {
    miss = tile.outline[index] - model.position(corner)
    expect miss.x.hypot(miss.y) < 1e-9
  }
}

test "a Penrose tiling's shapes have angles of 72 and 36 degrees" {
  (family, degrees) = each((1, 72.0), (2, 36.0), (3, 36.0), (4, 72.0))
  angle = Multigrid.symmetric(5).sharp_angle(TileId(line(0, 0), line(family, 0)))
  expect angle.is_near(degrees, 1e-12)
}

test "a spot is reported with every line that passes through it" {
  id = TileId(line(each(0, 1), 0), line(each(2, 3, 4), 0))
  _ = singular_penrose().tile(id) catch :too_close(spot) {
    expect spot.lines == [line(0, 0), line(1, 0), line(2, 0), line(3, 0), line(4, 0)]
    expect spot.center.x.hypot(spot.center.y) < 1e-12
    return
  }

  expect false
}

test "a refusal says where and why" {
  grid = Multigrid.symmetric(6).with_offsets([0.1, 0.3, 0.2])
  _ = grid.tile(TileId(line(0, 0), line(2, 0))) catch refusal {
    names = "line 0 of family 0, line 0 of family 1, line 0 of family 2"
    expect "{refusal}" == "lines meet or come too close to call at (-0.87, 0.50): {names}"
    return
  }

  expect false
}

test "a tile has to be of the grid's families, and within its lines" {
  grid = Multigrid.symmetric(5)
  expect grid.tile(TileId(line(0, 0), line(5, 0))) fails :no_such_family(5)
  expect grid.sharp_angle(TileId(line(0, 0), line(5, 0))) fails :no_such_family(5)
  expect grid.tile(TileId(line(0, 1_000_000_000_000), line(2, 1_000_000_000_000))) fails :too_far
}

test "a near miss with an irrational slope is called rightly or refused, however far away" {
  // In a Penrose grid, lines f of family 0 and 0 of family 2 cross at φ f along family 1. If f is a
  // Fibonacci number, that misses the next one by about 1 / 2f, on each side in turn.
  grid = Multigrid.symmetric(5).with_offsets([0.0, 0.0, 0.0, 0.3, 0.4])
  var fibonacci = 1, next = 2, is_short = true, refused = List<Int>()
  while next < 1_000_000_000_000 {
    id = TileId(line(0, fibonacci), line(2, 0))
    expected = if is_short { next } else { next + 1 }
    (fibonacci, next, is_short) = (next, fibonacci + next, not is_short)
    tile = grid.tile(id) catch :too_close(_) {
      refused.push(id.first.number)
      continue
    }

    expect tile.corner(0)[1] == expected
  }

  expect refused.first() == 433_494_437
}
