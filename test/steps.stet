// A step to a neighbor looks at each family a few times, so it should cost a few tiles at any
// order.
import multigrid { Line, Multigrid, TileId }

data TooSlow { id: TileId, tile: Duration, neighbors: Duration }

// Four steps cost about as much as 15 tiles.
const most_tiles = 150

fn main() {
  grid = Multigrid.symmetric(4001)
  check(grid, TileId(Line { family: 0, number: 0 }, Line { family: 1, number: 0 }))
}

fn check(grid: Multigrid, id: TileId) {
  // The best of several tries leaves out whatever else the machine was doing.
  var tile = 1h, neighbors = 1h
  for _ in 0..5 {
    start = Clock.monotonic()
    own = grid.tile(id)
    middle = Clock.monotonic()
    beside = grid.neighbors(id)
    tile = min(tile, middle - start)
    neighbors = min(neighbors, Clock.monotonic() - middle)
    if beside.has(own) { panic("a tile isn't its own neighbor") }
  }

  if neighbors > tile * most_tiles { fail TooSlow { id, tile, neighbors } }
}
