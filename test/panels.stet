// Large panels take seconds, whatever the rectangle around them and however their sides run.
import math { tau }
import multigrid { Multigrid, Panel, Point }
import ./helpers/figures { at, circle, ring }
import ./helpers/scripts { Wrong }

// Many times what any of them needs.
const time_limit = 45s

fn main() {
  check(
    "slanting border",
    ring([(0.0, 0.0), (1e5, 1e5), (1e5, 100_003.0), (0.0, 3.0)]),
    [],
    300_000.0,
  )
  check("round table", circle(2000, 500.0, at(0.0, 0.0)), [], 785_396.87)
  check(
    "distant hoop",
    circle(2000, 30_001.0, at(1e9, 0.0)),
    [circle(2000, 30_000.0, at(1e9, 0.0))],
    1000.0 * (tau / 2000.0).sin() * 60_001.0,
  )

  // Every side of this comb has most of the panel in its own rectangle.
  var comb: List<Point> = [Point { x: 0.0, y: -1.0 }]
  for tooth in 0..1000 {
    comb.extend(ring([(F64(tooth), 0.0), (F64(tooth) + 800.0, 800.0)]))
  }

  comb.extend(ring([(1000.0, 0.0), (1000.0, -1.0)]))
  check("slanting comb", comb, [], 401_000.0)

  // These slits are one float wide, and leave thousands of whiskers on the outline of one piece.
  var slit: List<Point> = ring([(0.05, 3.0), (0.05, -5.0), (5.05, -5.0), (5.05, 3.0)])
  for i in reverse 0..4000 {
    x = 0.1 + 0.0002 * F64(i)
    slit.extend(ring([(x.nextafter(1.0), 3.0), (x, 0.5), (x, 3.0)]))
  }

  check("hairline slits", slit, [], 40.0)
}

fn check(name: Str, outline: [Point], holes: [List<Point>], area: F64) {
  start = Clock.monotonic()
  layout = Multigrid.symmetric(7).layout(Panel(outline, holes))
  took = Clock.monotonic() - start
  covered = layout.cut_list.sum(row => row.area)
  Console.print("{name}: {layout.tiles.size} tiles cover {covered.to_fixed(4)}, in {took}")

  if not covered.is_near(area, 0.005) { fail Wrong { what: "{name}: its area is {covered}" } }
  if took > time_limit { fail Wrong { what: "{name}: it took {took}" } }
}
