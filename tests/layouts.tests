// Layouts of particular panels.
import multigrid { Layout, Multigrid, Panel, Piece, TileId, Window }
import /test/helpers/figures { at, box, ring }
import ./model { Model }
import ./samples { expect_spot, grid_of, line, refusal_of, square }
import ./shapes { room }

fn on_squares(panel: Panel) -> Layout { Multigrid.symmetric(4).layout(panel) }

// How many tiles are whole, and how many are cut.
fn counts(layout: Layout) -> (Int, Int) {
  (layout.tiles.count(laid => laid.fit is :whole), layout.tiles.count(laid => laid.fit is :cut(_)))
}

// The cut list, to four places.
fn rows(layout: Layout) -> List<(F64, Int, Int, F64)> {
  layout.cut_list.map(
    row => (row.sharp_angle.round_to(4), row.whole, row.cut, row.area.round_to(4))
  )
}

fn pieces_by_tile(layout: Layout) -> List<List<Piece>> {
  layout.tiles.filter_map(laid => if laid.fit is :cut(pieces) { pieces } else { none })
}

test "a border that follows the edges of squares cuts none, whichever way it's given" {
  outline = ring([(0.0, 0.0), (3.0, 0.0), (3.0, 1.0), (1.0, 1.0), (1.0, 3.0), (0.0, 3.0)])
  layout = on_squares(Panel(outline))
  expect counts(layout) == (5, 0)
  expect on_squares(Panel(each(outline.reversed(), outline + [at(0.0, 0.0)]))) == layout
}

test "a diagonal cuts squares into triangles" {
  layout = on_squares(Panel(ring([(0.0, 0.0), (3.0, 0.0), (0.0, 3.0)])))
  expect counts(layout) == (3, 3)
  for pieces in pieces_by_tile(layout) {
    expect pieces.map(piece => (piece.area, piece.outline.size, piece.holes.size)) == [(0.5, 3, 0)]
  }
}

test "a distant tile's own outline has just that tile, whole" {
  grid = Multigrid.symmetric(7)
  for tile in grid.tiles(square(each(1e9, -1e12), each(0.0, 7e8), 4.0)) {
    [laid] = grid.layout(Panel(tile.outline)).tiles else panic("there's one tile")
    expect laid.tile == tile and laid.fit is :whole
  }
}

test "a slot cuts one tile in two, and leaves the other in one piece" {
  outline = [
    (0.0, 0.0),
    (1.0, 0.0),
    (1.0, 2.0),
    (0.6, 2.0),
    (0.6, 0.5),
    (0.4, 0.5),
    (0.4, 2.0),
    (0.0, 2.0),
  ]
  layout = on_squares(Panel(ring(outline)))
  expect layout.tiles.map(laid => laid.tile.center().y) == [0.5, 1.5]
  areas = pieces_by_tile(layout).map(pieces => pieces.map(piece => piece.area.round_to(12)))
  expect areas == [[0.9], [0.4, 0.4]]
  expect rows(layout) == [(90.0, 0, 2, 1.7)]
}

test "a piece keeps a hole that's inside it" {
  layout = on_squares(Panel(box(0.0, 0.0, 2.0, 1.0), [box(0.25, 0.25, 0.75, 0.75)]))
  expect counts(layout) == (1, 1)
  [[piece]] = pieces_by_tile(layout) else panic("there's one piece")
  expect piece.area == 0.75 and piece.holes == [box(0.25, 0.25, 0.75, 0.75).reversed()]
}

test "the room has so many whole and cut tiles, near and far" {
  expect counts(Multigrid.symmetric(5).layout(room())) == (214, 106)
  expect counts(Multigrid.symmetric(7).layout(room(1e9))) == (204, 122)
}

test "a cut list has a row for each shape, thinnest first" {
  expect rows(Multigrid.symmetric(5).layout(room()))
    == [(36.0, 79, 44, 60.4409), (72.0, 135, 62, 156.5591)]
  expect rows(Multigrid.symmetric(7).layout(room(1e9)))
    == [(25.7143, 38, 23, 22.5429), (51.4286, 69, 46, 74.8717), (77.1429, 97, 53, 119.5854)]
}

test "a cut list has no row for a shape that isn't in the panel" {
  grid = Multigrid.symmetric(7)
  tile = grid.tiles(square(5.0, 5.0, 1.0))[0]
  expect grid.layout(Panel(tile.outline)).cut_list.map(row => (row.sharp_angle, row.whole, row.cut))
    == [(grid.sharp_angle(tile.id), 1, 0)]
}

test "tiles are one shape if their angles agree to a billionth of a degree" {
  (apart, shapes) = each((0.0, 2), (0.9e-9, 2), (-0.9e-9, 2), (1.1e-9, 3), (-1.1e-9, 3))
  grid = grid_of(Model { degrees: [0.0, 40.0, 260.0 + apart], offsets: [0.1, 0.2, 0.4] })
  expect grid.layout(room()).cut_list.size == shapes
}

test "a shape carries on from one angle to the next, and its row gives the least" {
  degrees = [0.0, 40.0, 80.0000000008, 120.0000000024]
  grid = grid_of(Model { degrees, offsets: [0.1, 0.2, 0.4, 0.7] })
  layout = grid.layout(Panel(box(0.0, 0.0, 10.0, 10.0)))
  expect layout.cut_list.map(row => row.sharp_angle.round_to(10))
    == [40.0, 59.9999999976, 80.0000000008, 80.0000000024]
  expect rows(layout) == [
    (40.0, 38, 25, 32.4487),
    (60.0, 17, 9, 20.2243),
    (80.0, 19, 12, 23.9282),
    (80.0, 18, 12, 23.3988),
  ]
}

test "a sliver has tiles and a cut list only if it's an upright rectangle" {
  right = 0.5000000000000001
  rectangle = on_squares(Panel(box(0.5, 0.25, right, 1.75)))
  expect rectangle.tiles.map(laid => laid.fit) == [:cut([]), :cut([])]
  expect rows(rectangle) == [(90.0, 0, 2, 0.0)]

  triangle = on_squares(Panel(ring([(0.5, 0.25), (right, 0.25), (0.5, 1.75)])))
  expect triangle.tiles.is_empty() and triangle.cut_list.is_empty()
}

test "a rectangle has the same tiles as its window" {
  grid = Multigrid.symmetric(5)
  tiles = grid.layout(Panel(box(0.0, 0.0, 20.0, 15.0))).tiles.map(laid => laid.tile)
  expect tiles.size == 419
  expect tiles == grid.tiles(Window { left: 0.0, bottom: 0.0, right: 20.0, top: 15.0 })
}

test "a spot refuses a panel unless it's hidden in a hole" {
  model = Model { degrees: [0.0, 50.0, 110.0], offsets: [0.0, 0.0, 0.0] }
  (grid, floor) = (grid_of(model), box(-10.0, -10.0, 10.0, 10.0))
  for panel in [Panel(floor), Panel(floor, [box(-1.0, -1.0, 3.0, 3.0)])] {
    spot = refusal_of(() => grid.layout(panel))
    expect_spot(spot, model, [line(0, 0), line(1, 0), line(2, 0)])
    expect spot.map(found => found.center.distance_to(at(-0.85, 0.65)) < 0.01) == true
  }

  layout = grid.layout(Panel(floor, [box(-3.0, -3.0, 3.0, 3.0)]))
  expect counts(layout) == (345, 153)
  expect layout.cut_list.sum(row => row.area).is_near(364.0, 1e-9)
}

test "a layout that reaches past the last lines is refused at once" {
  far = each(1e13, -1e20, 1e300, F64.max_value())
  panel = each(Panel(ring([(0.0, 0.0), (far, far), (0.0, 1.0)])), Panel(box(-far, -far, far, far)))
  expect Multigrid.symmetric(5).layout(panel) fails :too_far
}

test "a panel can run along the last lines, though the rectangle around it is past them" {
  grid = grid_of(Model { degrees: [45.0, 135.0], offsets: [0.5, 0.5] })
  corner = grid.tile(TileId(line(0, 999_999_999_900), line(1, 0))).outline[0]
  strip =
    ring([(0.0, 0.0), (500.0, 500.0), (500.0, 501.0), (0.0, 1.0)]).map(point => corner + point)
  expect grid.layout(Panel(strip)).cut_list[0].area.is_near(500.0, 0.1)
  expect grid.layout(Panel(strip.map(point => point + at(0.0, 200.0)))) fails :too_far
  expect grid.tiles(Window.around(corner + at(250.0, 250.0), 500.0, 500.0)) fails :too_far
}

test "a tip that's a few roundings from a corner leaves no whisker" {
  layout = on_squares(Panel(ring([(0.5, -0.25), (3e-15, 0.999999999999997), (0.75, -0.25)])))
  expect counts(layout) == (0, 2)
  [[lower], [upper]] = pieces_by_tile(layout) else panic("each tile has a piece")
  expect lower.area.is_near(0.05625, 1e-14) and upper.area.is_near(0.1, 1e-14)
  expect Panel(each(lower, upper).outline) succeeds
}

test "a side that runs a few roundings from an edge leaves no crossing" {
  triangle =
    ring([(-4e-15, 0.999999999999996), (-0.3254128043381726, -1.126211084878026), (-3e-15, 2e-15)])
  layout = Multigrid.symmetric(7).layout(Panel(triangle))
  laid = layout.tiles.first_where(own => own.tile.id == TileId(line(0, 0), line(1, 0)))
  some(:cut(pieces)) = laid?.fit else panic("that tile is cut")
  expect pieces.sum(piece => piece.area).round_to(4) == 0.0682

  all_pieces = pieces_by_tile(layout).flat_map(own => own)
  expect all_pieces.sum(piece => piece.area).round_to(4) == 0.1627
  for piece in all_pieces { expect Panel(piece.outline) succeeds }
}
