// Slides with a count.
import multigrid { Flip, Multigrid, Panel, Refusal, Slide, Window }
import random
import tasks
import /test/helpers/figures { box, ring }
import ./model { Model }
import ./replay { View }
import ./samples { grid_of, line, random_model, random_window, refusal_of, square, with_offset }
import ./shapes { loose_shape, room }

fn uneven(offsets: [F64] = [0.1, 0.2, 0.4]) -> Multigrid {
  grid_of(Model { degrees: [0.0, 50.0, 110.0], offsets })
}

fn six_square(x: F64 = 0.0) -> Window { Window { left: x, bottom: 0.0, right: x + 6.0, top: 6.0 } }

// The offsets of a slide's flips and of its stop, to four places.
fn expect_stop(slide: Slide, family: Int, flips: [F64], stop: F64) {
  expect slide.flips.map(flip => flip.offset.round_to(4)) == flips
  expect slide.grid.offsets()[family].round_to(4) == stop
  expect not slide.is_at_target
}

test "a slide stops after its count of flips, halfway to the next" {
  one = uneven().slide(0, 0.5, six_square(), count: 1)
  expect_stop(one, 0, [0.1158], 0.1310)
  expect one.flips[0].lines == [line(0, 2), line(1, -2), line(2, -5)]

  three = uneven().slide(0, 0.5, six_square(), count: 3)
  expect_stop(three, 0, [0.1158, 0.1462, 0.2009], 0.2161)
  expect each(one, three).grid.offsets()[1..] == uneven().offsets()[1..]
}

test "a slide goes on from where a count stopped it" {
  stopped = uneven().slide(0, 0.5, six_square(), count: 3).grid
  expect_stop(stopped.slide(0, 0.5, six_square(), count: 2), 0, [0.2313, 0.2860], 0.3011)

  five = uneven().slide(0, 0.5, six_square(), count: 5)
  expect_stop(five, 0, [0.1158, 0.1462, 0.2009, 0.2313, 0.2860], 0.3011)
}

test "a slide with no flip left to make reaches its target" {
  whole = uneven().slide(0, 0.5, six_square())
  expect whole.flips.size == 11 and whole.is_at_target and whole.grid == uneven([0.5, 0.2, 0.4])
  expect uneven().slide(0, 0.5, six_square(), count: each(11, 100, Int.max_value())) == whole

  ten = uneven().slide(0, 0.5, six_square(), count: 10)
  expect_stop(ten, 0, whole.flips[..10].map(flip => flip.offset.round_to(4)), 0.4743)
}

test "a slide with no flips reaches its target" {
  to = each(0.9, 0.5)
  slide = Multigrid.symmetric(4).slide(0, to, six_square(), count: 1)
  expect slide.flips.is_empty() and slide.is_at_target
  expect slide.grid == Multigrid.symmetric(4).with_offsets([to, 0.5])
}

test "a count stops a slide downward" {
  expect_stop(uneven().slide(1, -0.2, six_square(), count: 2), 1, [0.1854, 0.1574], 0.1322)
}

test "only the flips in a panel are counted" {
  in_room = uneven().panel_slide(0, 0.5, room(), count: 4)
  expect_stop(in_room, 0, [0.1097, 0.1133, 0.1158, 0.1376], 0.1388)

  around = uneven().slide(0, 0.5, Window { left: 0.0, bottom: 0.0, right: 20.0, top: 15.0 }, 4)
  expect_stop(around, 0, [0.1072, 0.1097, 0.1133, 0.1158], 0.1267)
}

test "a count stops a slide in a narrow, slanting panel" {
  grid = Multigrid.symmetric(9)
  panel = Panel(ring([(100.0, 0.0), (112.0, 9.0), (112.0, 9.5), (100.0, 0.5)]))
  flips = grid.panel_slide(4, -0.1, panel).flips
  offsets = flips.map(flip => flip.offset.round_to(4))
  expect flips.size == 8 and offsets[0] == 0.1899 and offsets[7] == -0.0701
  expect flips[0].lines == [line(4, -8), line(0, 0), line(6, 19)]

  two = grid.panel_slide(4, -0.1, panel, count: 2)
  expect two.flips == flips[..2]
  expect_stop(two, 4, offsets[..2], 0.1638)
}

test "the grid where a count stops may be refused in a larger window" {
  slide = Multigrid.symmetric(12).slide(0, 0.95, six_square(), count: 10)
  expect slide.flips.size == 10 and slide.grid.offsets()[0].round_to(4) == 0.7811
  expect slide.grid.tiles(six_square()).size == 58

  spot = refusal_of(() => slide.grid.tiles(square(0.0, 0.0, 40.0))) else panic("it's refused")
  expect spot.lines == [line(0, 0), line(1, 3), line(4, 4)]
  expect (spot.center.x.round_to(2), spot.center.y.round_to(2)) == (-16.98, 2.05)
}

test "a count stops a slide a billion edges out" {
  expect_stop(uneven().slide(0, 0.5, six_square(1e9), count: 2), 0, [0.1303, 0.1607], 0.1880)
}

test "the offsets where a slide stops give the same grid again" {
  // A float this large has fewer than 50 binary places.
  stopped = uneven([999.1, 0.2, 0.4]).slide(0, 999.5, six_square(), count: each(1..=8)).grid
  expect stopped.with_offsets(stopped.offsets()) == stopped
}

test "a count below 1 is refused" {
  count = each(0, -1, Int.min_value())
  expect uneven().slide(0, 0.5, six_square(), count) fails :bad_count
  expect uneven().panel_slide(0, 0.5, room(), count) fails :bad_count
  expect uneven().slide(3, 0.5, six_square(), count) fails :bad_count
  expect "{Refusal.bad_count}" == "a count of flips has to be 1 or more"
}

test "a slide with a count is refused for a spot at its target" {
  (grid, window) = (uneven([-0.5, 0.0, 0.0]), square(0.0, 0.0, 6.0))
  spot = refusal_of(() => grid.slide(0, 0.0, window)) else panic("the whole slide is refused")
  expect (spot.center.x.round_to(2), spot.center.y.round_to(2)) == (-0.85, 0.65)
  expect refusal_of(() => grid.slide(0, 0.0, window, count: 1)) == spot
}

test "a slide with a count is refused for a spot that's lines away" {
  (grid, window) = (uneven([-0.5, 0.0, 0.0]), square(0.0, 0.0, 6.0))
  spot = refusal_of(() => grid.slide(0, 2.0, window)) else panic("the whole slide is refused")
  expect (spot.center.x.round_to(2), spot.center.y.round_to(2)) == (-0.85, -1.35)
  expect refusal_of(() => grid.slide(0, 2.0, window, count: 1)) == spot
}

test "a slide with a count is refused for a spot or a tie that's beyond its stop" {
  // The first carries a spot through the window, and the second has two flips of one tile at 0.
  (model, to, side) = each(
    (Model { degrees: [0.0, 90.0, 40.0, 110.0], offsets: [0.0, 0.0, 0.0, -5.5] }, 5.5, 1.0),
    (Model { degrees: [0.0, 90.0, 40.0, 1.0], offsets: [0.0, 0.0, 1e-11, -0.3] }, 0.3, 12.0),
  )

  (grid, window) = (grid_of(model), square(-0.8, 0.9, side))
  expect not grid.slide(3, model.offsets[3] * 0.8, window, count: 1).is_at_target
  spot = refusal_of(() => grid.slide(3, to, window)) else panic("the whole slide is refused")
  expect refusal_of(() => grid.slide(3, to, window, count: 1)) == spot
}

// A plain model of a count, for flips that either happen at once or are well apart.
fn expect_first_of(whole: Slide, slide: Slide, family: Int, count: Int) {
  offsets = whole.flips.map(flip => flip.offset)
  var made = count
  while made < offsets.size and offsets[made].is_near(offsets[made - 1], 1e-13) { made += 1 }
  if made >= offsets.size {
    expect slide == whole
    return
  }

  stop = slide.grid.offsets()[family]
  expect slide.flips == whole.flips[..made] and not slide.is_at_target
  expect stop.is_near((offsets[made - 1] + offsets[made]) / 2.0, 2e-15)
  expect slide.grid == with_offset(whole.grid, family, stop)
}

fn changes(flips: [Flip]) -> List<(List<Int>, List<Int>)> {
  flips.map(flip => (flip.removed, flip.added)).sorted()
}

// Steps to the target, making the flips, and compares with the window's own tiles at each stop.
fn expect_steps(start: Multigrid, family: Int, to: F64, window: Window, count: Int) {
  view = View { window }
  var grid = start, tiles = view.tiling(start), made = List<Flip>()
  loop {
    step = grid.slide(family, to, window, count)
    expect_first_of(grid.slide(family, to, window), step, family, count)
    for flip in step.flips { view.make_flip(edit tiles, flip) }
    expect tiles == view.tiling(step.grid)
    made.extend(step.flips)
    grid = step.grid
    if step.is_at_target { break }
  }

  whole = start.slide(family, to, window)
  expect grid == whole.grid and changes(made) == changes(whole.flips)
}

test "stepping to the target makes each flip once, and gives the tiling at each stop" (seed: u64) {
  var rng = random.new(seed)
  model = random_model(edit rng)
  (family, window) = (rng.below(model.degrees.size), random_window(edit rng, 100.0))
  to = model.offsets[family] + 3.0 * rng.float() - 1.5
  count = 1 + rng.below(1 + grid_of(model).slide(family, to, window).flips.size)
  expect_steps(grid_of(model), family, to, window, count)
}

test "a panel's slide with a count lists the first flips of the whole slide" (seed: u64) {
  var rng = random.new(seed)
  (model, panel) = (random_model(edit rng), loose_shape(edit rng, 100.0).panel())
  (grid, family) = (grid_of(model), rng.below(model.degrees.size))
  to = model.offsets[family] + 5.0 * rng.float() - 2.5
  whole = grid.panel_slide(family, to, panel)
  count = 1 + rng.below(whole.flips.size + 1)
  slide = grid.panel_slide(family, to, panel, count)
  expect_first_of(whole, slide, family, count)
  expect slide.grid.layout(panel) succeeds
}

// As a sevenfold grid's family 0 rises, the first two flips here are mirror images.
const strip = Window { left: -4.0, bottom: 0.0, right: 4.0, top: 1.0 }

test "a count that runs out among flips that happen at once makes them all" {
  slide = Multigrid.symmetric(7).slide(0, 0.93, strip, count: 1)
  expect_stop(slide, 0, [0.2659, 0.2659], 0.2757)

  // At order 3 they all happen at once, so none is left.
  whole = Multigrid.symmetric(3).slide(0, 0.9, six_square())
  expect whole.flips.size > 1
  expect Multigrid.symmetric(3).slide(0, 0.9, six_square(), count: 1) == whole
}

test "a symmetric tiling can be stepped to its target" {
  grid = Multigrid.symmetric(each(3, 5, 7, 8, 12))
  expect_steps(grid, 1, each(-0.93, 1.37), square(0.13, 0.27, 4.0), each(1, 3))
}

test "a count goes past flips that are too close to stop between" {
  // The nudge parts the first two flips by about half its own size.
  (nudge, made) = each((1e-13, 2), (1e-12, 2), (1e-11, 1))
  grid = with_offset(Multigrid.symmetric(7), 2, 0.2 + nudge)
  slide = grid.slide(0, 0.93, strip, count: 1)
  expect slide.flips == grid.slide(0, 0.93, strip).flips[..made]
  expect slide.grid.slide(0, 0.93, strip) succeeds
}

test "a slide keeps its count and stops sooner, if a spot touches the border halfway" {
  // The window's first flips are at 0.5566 and 0.5981, and one that sits on its top is at 0.5774.
  (grid, window) =
    (Multigrid.symmetric(12), Window { left: -3.0, bottom: -3.0, right: 3.0, top: 0.0 })
  whole = grid.slide(1, 0.93, window)
  halfway = (whole.flips[0].offset + whole.flips[1].offset) / 2.0
  expect with_offset(grid, 1, halfway).tiles(window) fails :too_close(_)

  slide = grid.slide(1, 0.93, window, count: 1)
  expect_stop(slide, 1, [0.5566], 0.5670)
  expect changes(slide.grid.slide(1, 0.93, window).flips) == changes(whole.flips[1..])
  expect grid.panel_slide(1, 0.93, Panel(box(-3.0, -3.0, 3.0, 0.0)), count: 1) == slide
}

test "a slide can go on from any stop, where hexagons sit on the border" {
  grid = Multigrid.symmetric(each(5, 8, 12))
  window = Window { left: -1.0, bottom: -1.0, right: F64(each(1..=5)), top: 0.0 }
  whole = grid.slide(0, 0.93, window)
  for count in 1..whole.flips.size {
    slide = grid.slide(0, 0.93, window, count)
    rest = slide.grid.slide(0, 0.93, window)
    expect changes(slide.flips + rest.flips) == changes(whole.flips)
    expect slide.flips.last()?.offset.round_to(9) == whole.flips[count - 1].offset.round_to(9)
  }
}

test "a flip that isn't made takes a few hundred bytes at most, at any order" {
  grid = Multigrid.symmetric(each(5, 8, 13))
  (to, is_panel) = each((60.07, false), (-60.07, true))
  (window, panel) = (Window { left: 0.0, bottom: 0.0, right: 20.0, top: 15.0 }, room())
  whole = if is_panel { grid.panel_slide(1, to, panel) } else { grid.slide(1, to, window) }
  expect whole.flips.size > 10_000

  limits = tasks.Limits { memory: 400 * whole.flips.size }
  first = tasks.isolated(limits, () => {
    if is_panel { grid.panel_slide(1, to, panel, 1) } else { grid.slide(1, to, window, 1) }
  })

  expect_first_of(whole, first, 1, 1)
}
