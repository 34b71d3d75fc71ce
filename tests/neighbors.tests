import multigrid { Multigrid, TileId }
import random
import ./model { Model }
import ./samples { grid_of, line, random_id, random_model, square }

test "a square's neighbors are the next crossings along its lines" {
  neighbors = Multigrid.symmetric(4).neighbors(TileId(line(0, 5), line(1, 7)))
  numbers = neighbors.map(tile => (tile.id.first.number, tile.id.second.number))
  expect numbers == [(5, 6), (6, 7), (5, 8), (4, 7)]
}

test "neighbors share exactly the two corners of the side between them" (seed: u64) {
  var rng = random.new(seed)
  grid = grid_of(random_model(edit rng))
  tile = grid.tile(random_id(edit rng, grid.family_count(), each(3, 1_000_000_000)))

  for side in 0..4 {
    neighbor = grid.neighbor(tile.id, side)
    ends = [side, (side + 1) % 4]
    shared = neighbor.corners().filter(corner => tile.corners().has(corner))
    expect shared.sorted() == ends.map(end => tile.corner(end)).sorted()
    expect ends.all(end => neighbor.outline.has(tile.outline[end]))
    expect grid.neighbors(neighbor.id).count(back => back == tile) == 1
  }
}

test "the tiles of a window that share a side are each other's neighbors" {
  grid = Multigrid.symmetric(each(3, 5, 7, 12))
  tiles = grid.tiles(square(each(0.0, 1e10), 0.0, 8.0))
  var by_side = Map<(List<Int>, List<Int>), TileId>(), pairs = 0
  for tile in tiles {
    for side in 0..4 {
      by_side[(tile.corner(side), tile.corner((side + 1) % 4))] = tile.id
    }
  }

  for tile in tiles {
    for side, neighbor in grid.neighbors(tile.id) {
      across = by_side.get((tile.corner((side + 1) % 4), tile.corner(side)))
      expect across == if tiles.has(neighbor) { some(neighbor.id) } else { none }
      if across is not none { pairs += 1 }
    }
  }

  expect pairs > 3 * tiles.size
}

test "only a step into a spot is refused" {
  // The only spot is a hexagon, which has six tiles around it.
  grid = grid_of(Model { degrees: [0.0, 90.0, 40.0], offsets: [0.0, 0.0, 0.0] })
  hexagon = [line(0, 0), line(1, 0), line(2, 0)]
  var refused = 0
  for tile in grid.with_offsets([0.0, 0.0, 1e-6]).tiles(square(0.0, 0.0, 10.0)) {
    if hexagon.has(tile.id.first) and hexagon.has(tile.id.second) { continue }
    for side in 0..4 {
      _ = grid.neighbor(tile.id, side) catch :too_close(spot) {
        expect spot.lines == hexagon
        refused += 1
        continue
      }
    }
  }

  expect refused == 6
  expect grid.neighbor(TileId(hexagon[0], hexagon[1]), 0) fails :too_close(_)
}

test "a step near a spot is refused or right, however close the lines come" (seed: u64) {
  // Every line 0 passes within a few margins of the origin, so some calls are clear and some
  // aren't.
  var rng = random.new(seed)
  degrees = random_model(edit rng).degrees
  grid = grid_of(Model { degrees, offsets: degrees.map(_ => 2e-11 * rng.float()) })
  for first in 0..degrees.size {
    for second in first + 1..degrees.size {
      tile = grid.tile(TileId(line(first, 0), line(second, 0))) catch :too_close(_) { continue }
      for side in 0..4 {
        neighbor = grid.neighbor(tile.id, side) catch :too_close(_) { continue }
        expect neighbor.corners().count(corner => tile.corners().has(corner)) == 2
      }
    }
  }
}

test "a step past the last line is refused" {
  grid = Multigrid.symmetric(4)
  last = TileId(line(0, 1_000_000_000_000), line(1, -1_000_000_000_000))
  expect grid.neighbor(last, each(0, 1)) fails :too_far
  expect grid.neighbor(last, each(2, 3)) succeeds
}
