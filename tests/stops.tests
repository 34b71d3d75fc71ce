// Slides with a count.
import multigrid { Multigrid, Refusal, Slide, Window }
import ./model { Model }
import ./samples { grid_of, line, refusal_of, square }
import ./shapes { room }

fn uneven(offsets: [F64] = [0.1, 0.2, 0.4]) -> Multigrid {
  grid_of(Model { degrees: [0.0, 50.0, 110.0], offsets })
}

fn six_square(x: F64 = 0.0) -> Window { Window { left: x, bottom: 0.0, right: x + 6.0, top: 6.0 } }

// The offsets of a slide's flips and of its stop, to four places.
fn expect_stop(slide: Slide, family: Int, flips: [F64], stop: F64) {
  expect slide.flips.map(flip => flip.offset.round_to(4)) == flips
  expect slide.grid.offsets()[family].round_to(4) == stop
  expect not slide.is_at_target
}

test "a slide stops after its count of flips, halfway to the next" {
  one = uneven().slide(0, 0.5, six_square(), count: 1)
  expect_stop(one, 0, [0.1158], 0.1310)
  expect one.flips[0].lines == [line(0, 2), line(1, -2), line(2, -5)]

  three = uneven().slide(0, 0.5, six_square(), count: 3)
  expect_stop(three, 0, [0.1158, 0.1462, 0.2009], 0.2161)
  expect each(one, three).grid.offsets()[1..] == uneven().offsets()[1..]
}

test "a slide goes on from where a count stopped it" {
  stopped = uneven().slide(0, 0.5, six_square(), count: 3).grid
  expect_stop(stopped.slide(0, 0.5, six_square(), count: 2), 0, [0.2313, 0.2860], 0.3011)

  five = uneven().slide(0, 0.5, six_square(), count: 5)
  expect_stop(five, 0, [0.1158, 0.1462, 0.2009, 0.2313, 0.2860], 0.3011)
}

test "a slide with no flip left to make reaches its target" {
  whole = uneven().slide(0, 0.5, six_square())
  expect whole.flips.size == 11 and whole.is_at_target and whole.grid == uneven([0.5, 0.2, 0.4])
  expect uneven().slide(0, 0.5, six_square(), count: each(11, 100, Int.max_value())) == whole

  ten = uneven().slide(0, 0.5, six_square(), count: 10)
  expect_stop(ten, 0, whole.flips[..10].map(flip => flip.offset.round_to(4)), 0.4743)
}

test "a slide with no flips reaches its target" {
  to = each(0.9, 0.5)
  slide = Multigrid.symmetric(4).slide(0, to, six_square(), count: 1)
  expect slide.flips.is_empty() and slide.is_at_target
  expect slide.grid == Multigrid.symmetric(4).with_offsets([to, 0.5])
}

test "a count stops a slide downward" {
  expect_stop(uneven().slide(1, -0.2, six_square(), count: 2), 1, [0.1854, 0.1574], 0.1322)
}

test "only the flips in a panel are counted" {
  in_room = uneven().panel_slide(0, 0.5, room(), count: 4)
  expect_stop(in_room, 0, [0.1097, 0.1133, 0.1158, 0.1376], 0.1388)

  around = uneven().slide(0, 0.5, Window { left: 0.0, bottom: 0.0, right: 20.0, top: 15.0 }, 4)
  expect_stop(around, 0, [0.1072, 0.1097, 0.1133, 0.1158], 0.1267)
}

test "a count stops a slide a billion edges out" {
  expect_stop(uneven().slide(0, 0.5, six_square(1e9), count: 2), 0, [0.1303, 0.1607], 0.1880)
}

test "the offsets where a slide stops give the same grid again" {
  // A float this large has fewer than 50 binary places.
  stopped = uneven([999.1, 0.2, 0.4]).slide(0, 999.5, six_square(), count: each(1..=8)).grid
  expect stopped.with_offsets(stopped.offsets()) == stopped
}

test "a count below 1 is refused" {
  count = each(0, -1, Int.min_value())
  expect uneven().slide(0, 0.5, six_square(), count) fails :bad_count
  expect uneven().panel_slide(0, 0.5, room(), count) fails :bad_count
  expect uneven().slide(3, 0.5, six_square(), count) fails :bad_count
  expect "{Refusal.bad_count}" == "a count of flips has to be 1 or more"
}

test "a slide with a count is refused for a spot at its target" {
  (grid, window) = (uneven([-0.5, 0.0, 0.0]), square(0.0, 0.0, 6.0))
  spot = refusal_of(() => grid.slide(0, 0.0, window)) else panic("the whole slide is refused")
  expect (spot.center.x.round_to(2), spot.center.y.round_to(2)) == (-0.85, 0.65)
  expect refusal_of(() => grid.slide(0, 0.0, window, count: 1)) == spot
}

test "a slide with a count is refused for a spot or a tie that's beyond its stop" {
  // The first carries a spot through the window, and the second has two flips of one tile at 0.
  (model, to, side) = each(
    (Model { degrees: [0.0, 90.0, 40.0, 110.0], offsets: [0.0, 0.0, 0.0, -5.5] }, 5.5, 1.0),
    (Model { degrees: [0.0, 90.0, 40.0, 1.0], offsets: [0.0, 0.0, 1e-11, -0.3] }, 0.3, 12.0),
  )

  (grid, window) = (grid_of(model), square(-0.8, 0.9, side))
  expect not grid.slide(3, model.offsets[3] * 0.8, window, count: 1).is_at_target
  spot = refusal_of(() => grid.slide(3, to, window)) else panic("the whole slide is refused")
  expect refusal_of(() => grid.slide(3, to, window, count: 1)) == spot
}
