// A narrow strip takes at most three times as long as a square with as many tiles.
import multigrid { Multigrid, Panel, Window }
import ./helpers/figures { box, ring }
import ./helpers/scripts { Wrong, time_used }

fn main() {
  grid = Multigrid.symmetric(101)
  (square, level, slanting) = (rectangle(150.0, 150.0), rectangle(10_000.0, 1.0), slanting_strip())
  check_layout(grid, square, 28_290, 791, 22_500.0)
  check_layout(grid, level, 594, 28_400, 10_000.0)
  check_layout(grid, slanting, 723, 28_568, 10_500.0)
  if grid.tiles(window(10_000.0, 1.0)) != grid.layout(level).tiles.map(laid => laid.tile) {
    fail Wrong { what: "the level strip's window has other tiles" }
  }

  check_times(101)
  check_times(501)
}

fn check_layout(grid: Multigrid, panel: Panel, whole: Int, cut: Int, area: F64) {
  rows = grid.layout(panel).cut_list
  found = (rows.sum(row => row.whole), rows.sum(row => row.cut), rows.sum(row => row.area))
  if found.0 != whole or found.1 != cut or not found.2.is_near(area, 1e-6) {
    fail Wrong { what: "a panel with an area of {area} has {found}" }
  }
}

fn check_times(order: Int) {
  grid = Multigrid.symmetric(order)
  windows = [window(10_000.0, 1.0), window(1.0, 10_000.0)]
  compare("windows at order {order}", window(150.0, 150.0), windows, own => grid.tiles(own).size)

  panels = [rectangle(10_000.0, 1.0), rectangle(1.0, 10_000.0), slanting_strip()]
  compare(
    "panels at order {order}",
    rectangle(150.0, 150.0),
    panels,
    own => grid.layout(own).tiles.size,
  )
}

// `lay` returns the number of tiles. The machine's speed wanders, so the strips have a few tries.
fn compare<T, E>(name: Str, square: T, strips: [T], lay: fn(T) -> Int fails E) {
  for _ in 0..5 {
    unit = time_per_tile(() => lay(square))
    ratios = strips.map(strip => time_per_tile(() => lay(strip)) / unit)
    Console.print("{name}: {ratios.map(ratio => ratio.round_to(2))} times as long as the square")
    if ratios.all(ratio => ratio <= 3.0) { return }
  }

  fail Wrong { what: "{name} are too slow" }
}

fn time_per_tile<E>(lay: fn() -> Int fails E) -> F64 {
  start = time_used()
  tiles = lay()
  (time_used() - start).float_seconds() / F64(tiles)
}

fn window(right: F64, top: F64) -> Window { Window { left: 0.0, bottom: 0.0, right, top } }

fn rectangle(right: F64, top: F64) -> Panel { Panel(box(0.0, 0.0, right, top)) }

fn slanting_strip() -> Panel {
  Panel(ring([(0.0, 0.0), (7000.0, 7000.0), (7000.0, 7001.5), (0.0, 1.5)]))
}
