import /test/helpers/figures { box, ring }

// A tile that runs from (0, 0) along the x axis, and whose other edges rise to `height`.
fn tile_in(panel: Panel, height: F64 = 1.0) -> (Text, Bool) {
  edges = [Point { x: 1.0, y: 0.0 }, Point { x: (1.0 - height * height).sqrt(), y: height }]
  corners = [Point { x: 0.0, y: 0.0 }, edges[0], edges[0] + edges[1], edges[1]]
  tile = Zonogon { center: corners[2] / 2.0, edges }
  name: Text = match fit(panel, tile, corners) {
    none => "out"
    some(:whole) => "whole"
    some(:cut(pieces)) => "cut in {pieces.size}"
  }

  (name, panels.extent_of(panel).touches(tile))
}

// A panel whose right side is at x, and that isn't a rectangle.
fn left_of(x: F64) -> Panel { Panel(ring([(x, -5.0), (x, 5.0), (-9.0, 0.0)])) }

test "a tile is out, cut or whole, and a side within rounding of its edge cuts nothing" {
  miss = each(0.0, 2e-15, -2e-15)
  expect tile_in(left_of(-1e-14)) == ("out", false)
  expect tile_in(left_of(miss)) == ("out", true)
  expect tile_in(left_of(each(1e-14, 0.5, 1.0 - 1e-14))) == ("cut in 1", true)
  expect tile_in(left_of(each(1.0 + miss, 3.0))) == ("whole", true)
}

test "a tile in a hole is out, and one around a hole or a whole panel is cut" {
  floor = box(-5.0, -5.0, 5.0, 5.0)
  expect tile_in(Panel(floor, [box(-1.0, -1.0, 2.0, 2.0)])) == ("out", false)
  expect tile_in(Panel(floor, [box(0.0, 0.0, 1.0, 1.0)])) == ("out", true)
  expect tile_in(Panel(floor, [box(0.5, 0.5, 0.5 + 1e-12, 0.5 + 1e-12)])) == ("cut in 1", true)
  expect tile_in(Panel(ring([(0.5, 0.5), (0.5 + 1e-12, 0.5), (0.5, 0.5 + 1e-12)])))
    == ("cut in 1", true)
}

test "a slit that's thinner than rounding cuts nothing, and such a spike takes no tile" {
  hair = 0.5 + 1e-15
  expect tile_in(Panel(box(-5.0, -5.0, 5.0, 5.0), [box(0.5, -1.0, hair, 2.0)])) == ("whole", true)
  expect tile_in(Panel(ring([(0.5, -1.0), (hair, -1.0), (0.5, 2.0)]))) == ("out", true)
}

test "a rectangle that's thinner than rounding has its window's tile, with no pieces" {
  expect tile_in(Panel(box(0.5, -1.0, 0.5 + 1e-15 / 2.0, 2.0))) == ("cut in 0", true)
}

test "a thin tile's tip is a piece if it reaches in by more than rounding" {
  height = each(0.4, 0.01, 2e-5)
  expect tile_in(left_of(1e-14), height) == ("cut in 1", true)
  expect tile_in(left_of(1e-15), height) == ("out", true)
  expect tile_in(left_of(-1e-14), height) == ("out", false)
}

test "a side whose ends are as far off as floats go still cuts a tile" {
  end = each(1e20, F64.max_value())
  expect tile_in(Panel(ring([(-end, -end), (end, end), (-end, end)]))) == ("cut in 1", true)
  expect tile_in(Panel(ring([(-end, 0.5), (end, 0.5), (0.0, end)]))) == ("cut in 1", true)
  expect tile_in(Panel(ring([(-end, 1.5), (end, 1.5), (0.0, end)]))) == ("out", false)
}
