import /test/helpers/figures { box, ring }
import ./cutter { Cutter }
import ./rings { sides_of }

const rounding = 1e-12

// The pieces of the unit square that are to the left of some rings, smallest first.
fn cut(rings: [List<Point>]) -> List<Piece> {
  [a, b, c, d] = box(0.0, 0.0, 1.0, 1.0) else panic("it has four corners")
  sides = rings.flat_map(points => sides_of(points))
  cutter = Cutter([a, b, c, d], sides, rounding) else panic("a side enters the square")
  cutter.left_pieces(rounding).sorted_by(piece => piece.area)
}

// Each piece's area to nine places, how many points its outline has, and how many holes.
fn summary(rings: [List<Point>]) -> List<(F64, Int, Int)> {
  cut(rings).map(piece => (piece.area.round_to(9), piece.outline.size, piece.holes.size))
}

test "a cut from corner to corner leaves a triangle" {
  [piece] = cut([ring([(-1.0, -1.0), (2.0, -1.0), (-1.0, 2.0)])]) else panic("there's one")
  expect piece
    == Piece { area: 0.5, outline: ring([(1.0, 0.0), (0.0, 1.0), (0.0, 0.0)]), holes: [] }
}

test "it doesn't matter where a ring starts" {
  (points, start) =
    (ring([(0.25, 0.25), (2.0, 0.25), (2.0, 0.75), (0.25, 0.75), (0.5, 0.5)]), each(0..5))
  expect summary([points[start..] + points[..start]]) == [(0.3125, 5, 0)]
}

test "a ring that's wholly in the tile is a piece or a hole" {
  (outer, inner) = (box(0.1, 0.1, 0.9, 0.9), box(0.25, 0.25, 0.75, 0.75).reversed())
  expect summary([outer]) == [(0.64, 4, 0)]
  expect summary([inner]) == [(0.75, 4, 1)]
  expect summary([outer, inner]) == [(0.39, 4, 1)]
}

test "each hole goes to the piece that it's in" {
  slot = box(0.4, -1.0, 0.5, 2.0).reversed()
  (left, right) =
    (box(0.1, 0.1, 0.4.nextafter(0.0), 0.2).reversed(), box(0.6, 0.1, 0.7, 0.2).reversed())
  expect summary([slot, left]) == [(0.37, 4, 1), (0.5, 4, 0)]
  expect summary([right, slot, left]) == [(0.37, 4, 1), (0.49, 4, 1)]
}

test "parts that meet at a point on an edge or a corner are separate, to within rounding" {
  miss = each(0.0, 1e-13, -1e-13)
  notch = ring([(0.5, miss), (0.0, 2.0), (1.0, 2.0)])
  expect summary([notch]) == [(0.375, 4, 0), (0.375, 4, 0)]
  wedge = ring([(miss, each(0.0, 1e-13, -1e-13)), (1.0, 2.0), (2.0, 1.0)])
  expect summary([wedge]) == [(0.25, 3, 0), (0.25, 3, 0)]
}

test "a hole that touches an edge at a point is still a hole" {
  hole = ring([(0.5, each(0.0, 1e-13, -1e-13)), (0.25, 0.5), (0.75, 0.5)])
  expect summary([hole]) == [(0.875, 5, 1)]
  expect cut([hole])[0].holes[0].size == 3
}

test "a hole that touches a corner leaves it in the outline" {
  expect summary([ring([(0.0, 0.0), (0.25, 0.5), (0.5, 0.5)])]) == [(0.9375, 4, 1)]
}

test "a sliver along an edge doesn't join two pieces" {
  expect summary([box(0.25, 1e-13, 0.5, 2.0).reversed()]) == [(0.25, 4, 0), (0.5, 4, 0)]
  expect summary([box(0.25, 1e-11, 0.5, 2.0).reversed()]) == [(0.75, 8, 0)]
}

test "a sliver across the middle isn't a piece or a hole" {
  expect summary([box(0.5, -1.0, 0.5 + 5e-13, 2.0)]) == []
  expect summary([box(0.5, -1.0, 0.5 + 2e-12, 2.0)]) == [(0.0, 4, 0)]
  expect summary([box(0.5, 0.1, 0.5 + 5e-13, 0.9).reversed()]) == [(1.0, 4, 0)]
}

test "a tile that's no thicker than its margins has no core" {
  [a, b, c, d] =
    ring([(0.0, 0.0), (1.0, 0.0), (2.0, 1e-5), (1.0, 1e-5)]) else panic("there are four")
  sides = sides_of(box(-1.0, -1.0, 1.0, 1.0))
  expect Cutter([a, b, c, d], sides, 4e-6) is not none
  expect Cutter([a, b, c, d], sides, each(6e-6, 1.0)) is none
}

// Each piece's area and how many holes it has, once some rings are untangled.
fn untangled_summary(outline: List<Point>, holes: List<List<Point>> = []) -> List<(F64, Int)> {
  part = Part { piece: Piece { area: area_of(outline), outline, holes }, cut: 4.0 }
  untangled([part], rounding).map(piece => (piece.area.round_to(9), piece.holes.size)).sorted()
}

test "a piece is split where its outline is pinched, and each half keeps its holes" {
  pinched = ring([(0.0, 0.0), (1.0, 0.0), (1.0, 1.0), (0.25, each(0.0, -1e-13)), (0.0, 1.0)])
  expect untangled_summary(pinched, [box(0.8, 0.1, 0.9, 0.2).reversed()])
    == [(0.125, 0), (0.365, 1)]
}

test "a hole that's pinched around a part leaves that as a piece, with its own holes" {
  moat = ring([(0.1, 0.1), (0.1, 0.9), (0.9, 0.9), (0.9, 0.1), (0.1, 0.1), (0.7, 0.3), (0.3, 0.7)])
  expect untangled_summary(box(0.0, 0.0, 1.0, 1.0), [moat, box(0.3, 0.3, 0.4, 0.4).reversed()])
    == [(0.15, 1), (0.36, 1)]
}

test "a whisker whose sides have moved past each other isn't a hole" {
  crossed = [(0.5 - 1e-12, 0.9), (0.5 - 1e-12, 2.0), (0.5 + 1e-12, 2.0), (0.5 + 1e-12, 0.9)]
  outline = ring([(0.0, 0.0), (1.0, 0.0), (1.0, 0.8), (0.5, 0.8)])
    + ring(crossed)
    + ring([(0.5 - 1e-13, 0.8), (0.0, 0.8)])
  expect untangled_summary(outline) == [(0.8, 0)]
}
