// A step to a neighbor should cost no more than a few tiles, however high the order.
import multigrid { Line, Multigrid, TileId }
import random

data TooSlow { id: TileId, tile: Duration, neighbors: Duration }

const order = 4001

// Four steps cost about as much as 12 tiles.
const most_tiles = 150

fn main() {
  grid = Multigrid.symmetric(order)
  check(grid, TileId(Line { family: 0, number: 0 }, Line { family: 1, number: 0 }))

  // The order in which a walk would meet the other families depends on where it is.
  var rng = random.new(1)
  for reach in [0, 1, 10, 1000] {
    for _ in 0..10 {
      first = rng.below(order)
      second = (first + 1 + rng.below(order - 1)) % order
      (a, b) = (rng.below(2 * reach + 1) - reach, rng.below(2 * reach + 1) - reach)
      check(grid, TileId(Line { family: first, number: a }, Line { family: second, number: b }))
    }
  }
}

fn check(grid: Multigrid, id: TileId) {
  // The best of several tries leaves out whatever else the machine was doing.
  var tile = 1h, neighbors = 1h
  for _ in 0..5 {
    start = Clock.monotonic()
    own = grid.tile(id)
    middle = Clock.monotonic()
    beside = grid.neighbors(id)
    tile = min(tile, middle - start)
    neighbors = min(neighbors, Clock.monotonic() - middle)
    if beside.has(own) { panic("a tile isn't its own neighbor") }
  }

  if neighbors > tile * most_tiles { fail TooSlow { id, tile, neighbors } }
}
