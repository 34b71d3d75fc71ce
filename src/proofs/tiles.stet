// Lemmas about tiles and spots, and a law that the claims on each call that returns a tile lead to.

part of multigrid

// Two tiles of one grid with the same identity are the same in every way.
pub proof fn identity_decides(grid: Multigrid, a: Tile, b: Tile) {
  require grid.has_tile(a), grid.has_tile(b), a.id == b.id

  claim identical(a, b)

  prove every family in 0..a.base.size { a.base[family] == b.base[family] } by {
    if family != a.id.first.family and family != a.id.second.family {
      prove grid.is_next_left(a.id, family, a.base[family])
        and grid.is_next_left(a.id, family, b.base[family])
      lines.every_line_is_clear(
        grid.placed(a.id.first),
        grid.placed(a.id.second),
        grid.families[family],
        a.base[family],
        b.base[family],
      )
    }
  }

  // With the same corners, they have the same outline.
  laid_alike(grid, grid, a, b)
}

// A line that passes through a crossing is one of its own, or one that the survey found too close.
proof fn spot_is_complete(grid: Multigrid, crossing: Crossing, meeting: [Line]) {
  spec id = crossing.id

  require id.second.family < grid.families.size, crossing.base.size == grid.families.size
  require every family in 0..grid.families.size {
    grid.is_next_left(id, family, crossing.base[family])
      or any line in crossing.too_close { line.family == family }
  }

  require every line in crossing.too_close { grid.crowds(id, line) }
  require is_permutation(meeting, crossing.too_close + [id.first, id.second])
  require crossing.too_close.size > 0

  claim grid.is_spot_at(id, meeting)

  prove every line: Line { not grid.passes_through(id, line) or meeting.has(line) } by {
    if grid.passes_through(id, line) {
      if crossing.too_close.first_where(near => near.family == line.family) is some(near) {
        only_line_through(grid, id, line, near)
      } else if line.family == id.first.family {
        only_line_through(grid, id, line, id.first)
      } else if line.family == id.second.family {
        only_line_through(grid, id, line, id.second)
      } else {
        // The survey found this family clear, so none of its lines passes through.
        side_of_line(grid, id, line, crossing.base[line.family])
      }
    }
  }
}

// No other line of its family comes close to a crossing that a line passes through.
proof fn only_line_through(grid: Multigrid, id: TileId, line: Line, near: Line) {
  require grid.passes_through(id, line), near.family == line.family
  require near == id.first or near == id.second or grid.crowds(id, near)

  claim near == line

  (a, b, family) = (grid.placed(id.first), grid.placed(id.second), grid.families[line.family])

  // A crossing's own two lines pass through it.
  lines.own_gaps_are_zero(a, b)

  // Any other line of the family is at least a whole spacing away, on one side or the other.
  if near.number < line.number {
    lines.exact_gaps_grow(a, b, family, near.number, line.number)
  }

  if near.number > line.number {
    lines.exact_gaps_grow(a, b, family, line.number, near.number)
  }
}

// The number that a tile has for a family settles which side of it each of those lines is on.
proof fn side_of_line(grid: Multigrid, id: TileId, line: Line, next: Int) {
  require id.second.family < grid.families.size, line.family < grid.families.size
  require grid.is_next_left(id, line.family, next)

  spec is_own = line.family == id.first.family or line.family == id.second.family
  claim (grid.exact_gap(id, line) < 0) == (line.number < next)
  claim (grid.exact_gap(id, line) == 0) == (is_own and line.number == next)

  (a, b, family) = (grid.placed(id.first), grid.placed(id.second), grid.families[line.family])
  if line.number > next { lines.exact_gaps_grow(a, b, family, next, line.number) }
  if line.number < next - 1 { lines.exact_gaps_grow(a, b, family, line.number, next - 1) }
}

// Raising one of a corner's numbers moves it by that family's edge.
proof fn edge_is_added(grid: Multigrid, from: [Int], to: [Int], family: Size, count: Int) {
  require family < grid.families.size,
    from.size == grid.families.size,
    to.size == from.size,
    count <= from.size
  require every i in 0..from.size {
    to[i] == from[i] + if i == family { 1 } else { 0 }
  }

  spec (x, y) = (grid.sum_of_edges(from, count).0, grid.sum_of_edges(from, count).1)
  spec direction = grid.families[family].direction
  claim grid.sum_of_edges(to, count)
    == if family < count { (x - direction.y, y + direction.x) } else { (x, y) }

  if count > 0 { edge_is_added(grid, from, to, family, count - 1) }
}

// Whether one point is an edge of a family on from another.
spec fn Multigrid.is_step(self, from: ExactPoint, to: ExactPoint, family: Size) -> Bool {
  family < @families.size
    and to.x == from.x - @families[family].direction.y
    and to.y == from.y + @families[family].direction.x
}

proof fn corners_are_placed(grid: Multigrid, tile: Tile, points: [ExactPoint; 4]) {
  spec (along, up) = (tile.line_through(0).family, tile.line_through(1).family)
  spec count = grid.families.size

  require tile.base.size == count, (points[0].x, points[0].y) == grid.sum_of_edges(tile.base, count)
  require grid.is_step(points[0], points[1], along),
    grid.is_step(points[1], points[2], up),
    grid.is_step(points[0], points[3], up)
  require every index in 0..4 { identical(tile.outline[index], points[index].point()) }

  claim if every number in tile.base { number < Int.max_value() } {
    every index in 0..4 { grid.is_place_of(tile.corner(index), tile.outline[index]) }
  } by {
    edge_is_added(grid, tile.base, tile.corner(1), along, count)
    edge_is_added(grid, tile.corner(1), tile.corner(2), up, count)
    edge_is_added(grid, tile.base, tile.corner(3), up, count)
  }
}

// A tile's identity and one corner settle the rest of it, whatever the offsets are.
proof fn laid_alike(grid: Multigrid, other: Multigrid, a: Tile, b: Tile) {
  require grid.is_laid(a), other.is_laid(b), a.id == b.id, a.base == b.base
  require every i in 0..grid.families.size {
    grid.families[i].direction == other.families[i].direction
  }

  claim identical(a, b)

  prove every index in 0..4 { identical(a.outline[index], b.outline[index]) } by {
    edges_are_kept(grid, other, a.corner(index), a.base.size)
  }
}

proof fn edges_are_kept(grid: Multigrid, other: Multigrid, corner: [Int], count: Int) {
  require count <= corner.size,
    corner.size == grid.families.size,
    corner.size == other.families.size
  require every i in 0..corner.size { grid.families[i].direction == other.families[i].direction }

  claim grid.sum_of_edges(corner, count) == other.sum_of_edges(corner, count)
}
