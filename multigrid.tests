fn in_degrees(angles: [F64]) -> List<Direction> { angles.map(angle => Direction.degrees(angle)) }

test "an odd order has that many families, and an even order half as many" {
  expect Multigrid.symmetric(7).family_count() == 7
  expect Multigrid.symmetric(12).directions() == in_degrees([0.0, 30.0, 60.0, 90.0, 120.0, 150.0])
  expect Multigrid.symmetric(4).offsets() == [0.5, 0.5]
}

test "an order that makes no tiling is refused" {
  expect Multigrid.symmetric(each(Int.min_value(), 0, 1, 2, 180_001)) fails :order_out_of_range
}

test "a high order has its families too" { expect Multigrid.symmetric(1002).family_count() == 501 }

test "directions have to cross" {
  expect Multigrid.new([], []) fails :too_few_directions
  expect Multigrid.new(in_degrees([10.0]), [0.5]) fails :too_few_directions
  expect Multigrid.new(in_degrees([10.0, 70.0, 190.0]), [0.1, 0.2, 0.3]) fails :parallel(0, 2)
}

test "each direction needs an offset that's in range" {
  grid = Multigrid.symmetric(4)
  expect grid.with_offsets([-1000.0, 0.25]).offsets() == [-1000.0, 0.25]
  expect grid.with_offsets([0.5]) fails :wrong_offset_count
  expect grid.with_offsets([0.5, 0.5, 0.5]) fails :wrong_offset_count

  bad = each(1000.001, -1e300, F64.nan(), F64.infinity())
  expect grid.with_offsets([0.5, bad]) fails :offset_out_of_range(1)
}

test "an offset is kept to the nearest of 50 binary places" (steps: i32) {
  (kept, step) = (F64(steps).ldexp(-50), 1.0.ldexp(-50))
  given = kept + each(-0.49, 0.0, 0.49) * step
  grid = Multigrid.symmetric(4)
  expect grid.with_offsets([given, 0.5]).offsets() == [kept, 0.5]
  expect grid.slide(0, given, Window { left: 0.0, bottom: 0.0, right: 1.0, top: 1.0 }).grid
      .offsets()
    == [kept, 0.5]
}

test "offsets that are read from a grid give the same grid again" (offset: F64) {
  grid = Multigrid.symmetric(4).with_offsets([offset, 0.2]) catch _ { return }
  expect grid.with_offsets(grid.offsets()) == grid
}

test "a failure's message gives the limit that was passed" {
  expect "{BadGrid.order_out_of_range}" == "the order has to be from 3 to 180000"
  expect "{BadGrid.offset_out_of_range(2)}" == "the offset of family 2 has to be from -1000 to 1000"
  expect "{Refusal.too_far}" == "that's more than 1,000,000,000,000 lines from the origin"
}
