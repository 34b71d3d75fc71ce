// A million tiles a billion edges from the origin, and slides with a few hundred thousand flips.
import multigrid { Multigrid, Point, Window }
import ./helpers/scripts { Wrong }

fn main() {
  grid = Multigrid.symmetric(7)
  center = Point { x: 1e9, y: -3e8 }

  // By Euler's formula, tiles that make one patch with no hole have this many corners and edges.
  tiles = grid.tiles(Window.around(center, 900.0, 900.0))
  var corners = Map<List<Int>, Int>(), edges = Set<(Int, Int)>()
  for tile in tiles {
    numbers = tile.corners().map(corner => corners.get_or_insert(corner, corners.size))
    for side, from in numbers {
      to = numbers[(side + 1) % 4]
      edges.add((min(from, to), max(from, to)))
    }
  }

  if tiles.size < 1_000_000 { fail Wrong { what: "there are too few tiles" } }
  if corners.size - edges.size + tiles.size != 1 { fail Wrong { what: "the tiles leave a hole" } }

  // A slide by one whole line passes each crossing of the other families once, in a window's worth.
  window = Window.around(center, 500.0, 500.0)
  crossings = grid.tiles(window).count(tile => tile.id.first.family != 0)
  offsets = grid.slide(0, 1.2, window).flips.map(flip => flip.offset)
  flips = offsets.size
  if (flips - crossings).abs() > crossings / 100 { fail Wrong { what: "{flips} flips" } }

  // This count runs out in a row of flips that happen at once. At this distance, offsets
  // within 1e-8 of each other are too close to call.
  made = offsets.count(offset => offset < offsets[99_999] + 1e-8)
  first = grid.slide(0, 1.2, window, count: 100_000)
  rest = first.grid.slide(0, 1.2, window).flips.size
  if first.flips.size != made or rest != flips - made {
    fail Wrong { what: "{first.flips.size} flips and then {rest}, of which {made} are due" }
  }

  // At order 3 every flip happens at once, so there's nowhere to stop.
  tied = Multigrid.symmetric(3).slide(0, 1.2, window, count: 1)
  if not tied.is_at_target {
    fail Wrong { what: "it stopped after {tied.flips.size} flips" }
  }
}
