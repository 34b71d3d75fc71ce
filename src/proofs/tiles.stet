// Lemmas about tiles and spots, and a law that the claims on each call that returns a tile lead to.

part of multigrid

// Two tiles of one grid with the same identity are the same in every way.
pub proof fn identity_decides(grid: Multigrid, a: Tile, b: Tile) {
  require grid.has_tile(a), grid.has_tile(b), a.id == b.id

  claim identical(a, b)

  prove every family in 0..a.base.size { a.base[family] == b.base[family] } by {
    if family != a.id.first.family and family != a.id.second.family {
      prove grid.is_next_left(a.id, family, a.base[family])
        and grid.is_next_left(a.id, family, b.base[family])
      lines.every_line_is_clear(
        grid.placed(a.id.first),
        grid.placed(a.id.second),
        grid.families[family],
        a.base[family],
        b.base[family],
      )
    }
  }
}

// A line that passes through a crossing is one of its own, or one that the survey found too close.
proof fn spot_is_complete(grid: Multigrid, crossing: Crossing, meeting: [Line]) {
  spec id = crossing.id

  require id.second.family < grid.families.size, crossing.base.size == grid.families.size
  require every family in 0..grid.families.size {
    grid.is_next_left(id, family, crossing.base[family])
      or any line in crossing.too_close { line.family == family }
  }

  require every line in crossing.too_close { grid.crowds(id, line) }
  require is_permutation(meeting, crossing.too_close + [id.first, id.second])
  require crossing.too_close.size > 0

  claim grid.is_spot_at(id, meeting)

  prove meeting.has(crossing.too_close[0])
  prove every line: Line { not grid.passes_through(id, line) or meeting.has(line) } by {
    if grid.passes_through(id, line) {
      if crossing.too_close.first_where(near => near.family == line.family) is some(near) {
        only_line_through(grid, id, line, near)
        prove meeting.has(near)
      } else if line.family == id.first.family {
        only_line_through(grid, id, line, id.first)
      } else if line.family == id.second.family {
        only_line_through(grid, id, line, id.second)
      } else {
        side_of_line(grid, id, line, crossing.base[line.family])
      }
    }
  }
}

// No other line of its family comes close to a crossing that a line passes through.
proof fn only_line_through(grid: Multigrid, id: TileId, line: Line, near: Line) {
  require grid.passes_through(id, line), near.family == line.family
  require near == id.first or near == id.second or grid.crowds(id, near)

  claim near == line

  (a, b, family) = (grid.placed(id.first), grid.placed(id.second), grid.families[line.family])
  families_cross(grid, id.first, id.second)
  lines.own_gaps_are_zero(a, b)
  if near.number < line.number {
    lines.exact_gaps_grow(a, b, family, near.number, line.number)
  }

  if near.number > line.number {
    lines.exact_gaps_grow(a, b, family, line.number, near.number)
  }
}

// The number that a tile has for a family settles which side of it each of those lines is on.
proof fn side_of_line(grid: Multigrid, id: TileId, line: Line, next: Int) {
  require id.second.family < grid.families.size, line.family < grid.families.size
  require grid.is_next_left(id, line.family, next)

  spec is_own = line.family == id.first.family or line.family == id.second.family
  claim (grid.exact_gap(id, line) < 0) == (line.number < next)
  claim (grid.exact_gap(id, line) == 0) == (is_own and line.number == next)

  (a, b, family) = (grid.placed(id.first), grid.placed(id.second), grid.families[line.family])
  families_cross(grid, id.first, id.second)
  lines.own_gaps_are_zero(a, b)
  if line.number > next { lines.exact_gaps_grow(a, b, family, next, line.number) }
  if is_own and line.number < next { lines.exact_gaps_grow(a, b, family, line.number, next) }
  if line.number < next - 1 { lines.exact_gaps_grow(a, b, family, line.number, next - 1) }
}
