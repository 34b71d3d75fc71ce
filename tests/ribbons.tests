import multigrid { Multigrid, Panel, Point, TileId, Window }
import random
import /test/helpers/figures { box, ring }
import ./model { Model }
import ./samples { grid_of, line, random_model, random_window, singular_penrose, square }
import ./shapes { loose_shape }

test "a ribbon has just the window's tiles that are on its line" (seed: u64) {
  var rng = random.new(seed)
  grid = grid_of(random_model(edit rng))
  window = random_window(edit rng, 1000.0)
  tiles = grid.tiles(window)
  path = each(tiles[0].id.first, tiles[0].id.second)

  ribbon = grid.ribbon(path, window)
  on_path = tiles.filter(tile => tile.id.first == path or tile.id.second == path)
  expect ribbon.size == on_path.size and on_path.all(tile => ribbon.has(tile))
}

test "a ribbon runs from neighbor to neighbor, in its line's direction" {
  grid = Multigrid.symmetric(7)
  family = each(0..7)
  direction = grid.directions()[family]
  ribbon = grid.ribbon(line(family, 0), square(0.0, 0.0, 30.0))
  expect ribbon.size > 30

  for i in 1..ribbon.size {
    step = ribbon[i].center() - ribbon[i - 1].center()
    expect step.x * F64(direction.x) + step.y * F64(direction.y) > 0.0
    expect grid.neighbors(ribbon[i - 1].id).has(ribbon[i])
  }
}

test "a line that misses the window has no tiles in it" {
  far = line(each(0..5), each(-1_000_000_000_000, 50))
  expect Multigrid.symmetric(5).ribbon(far, square(0.0, 0.0, 10.0)).is_empty()
}

test "a ribbon is refused for a spot on its line, a bad window or an unknown family" {
  grid = singular_penrose()
  expect grid.ribbon(line(0, 0), square(0.0, 0.0, 10.0)) fails :too_close(_)
  expect grid.ribbon(line(0, 0), square(0.0, 0.0, -1.0)) fails :bad_window
  expect grid.ribbon(line(5, 0), square(0.0, 0.0, 10.0)) fails :no_such_family(5)
}

test "a ribbon crosses a strip that's as good as endless" {
  (grid, path) = (Multigrid.symmetric(5), line(1, 0))
  end = each(1e20, 1e300)
  expect grid.ribbon(path, Window { left: -end, bottom: 0.0, right: end, top: 10.0 })
    == grid.ribbon(path, Window { left: -100.0, bottom: 0.0, right: 100.0, top: 10.0 })
}

// Draws a window out at both ends, along whichever axis a course is further from.
fn strip_across(course: Point, window: Window, low: F64, high: F64) -> Window {
  if course.x.abs() < course.y.abs() {
    Window { ..window, left: window.left - low, right: window.right + high }
  } else {
    Window { ..window, bottom: window.bottom - low, top: window.top + high }
  }
}

// From a thousand edges to the largest float.
fn any_length(edit rng: random.Rng) -> F64 {
  [10.0.powi(3 + rng.below(20)), 10.0.powi(3 + rng.below(306)), F64.max_value()][rng.below(3)]
}

test "a ribbon doesn't depend on how far off the sides are that it never reaches" (seed: u64) {
  var rng = random.new(seed)
  grid = grid_of(random_model(edit rng))
  window = random_window(edit rng, each(3.0, 1e9))
  path = grid.tiles(window)[0].id.first
  stretch = grid.ribbon(path, square(window.left, window.bottom, 60.0))
  course = stretch[stretch.size - 1].center() - stretch[0].center()

  long = strip_across(course, window, any_length(edit rng), any_length(edit rng))
  expect grid.ribbon(path, long) == grid.ribbon(path, strip_across(course, window, 100.0, 100.0))
}

test "a ribbon leaves a panel at a hole and comes back" {
  panel = Panel(box(0.0, 0.0, 5.0, 3.0), [box(1.0, 1.0, 4.0, 2.0)])
  expect Multigrid.symmetric(4).panel_ribbon(line(0, 1), panel).map(tile => tile.center())
    == ring([(0.5, 1.5), (4.5, 1.5)])
}

test "a panel's ribbon has its layout's tiles, in the order that a window has them" (seed: u64) {
  var rng = random.new(seed)
  (grid, shape) = (grid_of(random_model(edit rng)), loose_shape(edit rng, each(3.0, 1e9)))
  panel = shape.panel()
  laid = grid.layout(panel).tiles.map(placed => placed.tile)
  id = laid[rng.below(laid.size)].id
  for path in [id.first, id.second, line(id.first.family, id.first.number + 2)] {
    expect grid.panel_ribbon(path, panel)
      == grid.ribbon(path, shape.surroundings()).filter(tile => laid.has(tile))
  }
}

test "a panel's ribbon is refused only for a spot on its line and in the panel" {
  grid = grid_of(Model { degrees: [0.0, 50.0, 110.0], offsets: [0.0, 0.0, 0.0] })
  floor = box(-10.0, -10.0, 10.0, 10.0)
  expect grid.panel_ribbon(line(0, 0), Panel(floor, [box(-1.0, -1.0, 3.0, 3.0)])) fails :too_close(
    _
  )
  expect grid.panel_ribbon(line(0, 0), Panel(floor, [box(-3.0, -3.0, 3.0, 3.0)])).size > 10
  expect grid.panel_ribbon(line(0, 1), Panel(floor)).size > 10
  expect grid.panel_ribbon(line(3, 0), Panel(floor)) fails :no_such_family(3)
}

test "a ribbon's panel may reach past the last lines, if the ribbon's part in it doesn't" {
  (grid, path) = (Multigrid.symmetric(5), line(1, 0))
  end = each(1e13, 1e20, 1e300, F64.max_value())
  roof = Panel(
    ring([(-end, 0.0), (end, 0.0), (end, 10.0), (0.0, 10.0), (-end, 10.0), (-end, 5.0)]),
    [box(900.0, 1.0, 901.0, 2.0)],
  )
  expect grid.panel_ribbon(path, roof)
    == grid.ribbon(path, Window { left: -100.0, bottom: 0.0, right: 100.0, top: 10.0 })
  expect grid.panel_ribbon(line(0, 1), roof) fails :too_far
  expect grid.panel_ribbon(line(0, 50), roof) == []

  wedge = Panel(ring([
    (-end, end),
    (-10.0, 10.0),
    (10.0, -10.0),
    (end, -end),
    (end, 0.0),
    (10.0, 0.0),
    (0.0, 10.0),
    (-end / 2.0, end),
  ]))
  near = Panel(ring([(-10.0, 10.0), (10.0, -10.0), (10.0, 0.0), (0.0, 10.0)]))
  expect grid.panel_ribbon(path, wedge) == grid.panel_ribbon(path, near)
  expect not grid.panel_ribbon(path, near).is_empty()
}

test "a ribbon among many families is the same in a window and a panel" {
  (grid, path) = (Multigrid.symmetric(22), line(0, 0))
  window = Window { left: 0.0, bottom: 0.0, right: 30.0, top: 1.0 }
  ribbon = grid.ribbon(path, window)
  expect grid.tiles(window).size == 84 and ribbon.size == 7
  expect ribbon[0].id == TileId(path, line(10, -1)) and ribbon[6].id == TileId(path, line(6, -6))
  expect grid.panel_ribbon(path, Panel(box(0.0, 0.0, 30.0, 1.0))) == ribbon
}
