// Definitions and lemmas for the claims about a ribbon.

part of multigrid

// Whether these are a ribbon's tiles, from its crossings with the lines before a given one.
spec fn Multigrid.has_ribbon_up_to(
  self,
  window: Window,
  line: Line,
  tiles: [Tile],
  family: Int,
  number: Int,
) -> Bool {
  tiles.all_distinct(tile => tile.id)
    and (every tile in tiles {
      tile.id.is_on(line) and tile.id.across(line).is_before(family, number)
    })
    and every other: Line {
      if other.family != line.family
          and other.is_before(family, number)
          and @aim(window).proposes_across(line, other) {
        @is_settled(:window(window), TileId(line, other), tiles)
      }
    }
}

// What one family adds to a tile's progress.
spec fn Multigrid.progress_in(self, path: Line, tile: Tile, family: Int) -> Int {
  require tile.base.size == @families.size,
    path.family < @families.size,
    0 <= family < @families.size

  is_on_line = family == tile.id.first.family or family == tile.id.second.family
  steps = 2 * tile.base[family] + if is_on_line { 1 } else { 0 }
  sine = lines.sine(@families[family].direction, @families[path.family].direction)
  if sine > 0 { steps } else if sine < 0 { -steps } else { 0 }
}

spec fn Multigrid.progress_over(self, path: Line, tile: Tile, count: Int) -> Int {
  require tile.base.size == @families.size, path.family < @families.size, count <= @families.size

  if count <= 0 { return 0 }
  @progress_over(path, tile, count - 1) + @progress_in(path, tile, count - 1)
}

// `side_of_line`, for a tile whose lines are named in either order.
proof fn side_along(grid: Multigrid, path: Line, tile: Tile, line: Line) {
  require grid.is_true_tile(tile), tile.id.is_on(path), line.family < grid.families.size

  spec across = tile.id.across(path)
  spec gap = lines.exact_gap(grid.placed(path), grid.placed(across), grid.placed(line))
  spec is_own = line.family == path.family or line.family == across.family
  claim (gap < 0) == (line.number < tile.base[line.family])
  claim (gap == 0) == (is_own and line.number == tile.base[line.family])

  side_of_line(grid, tile.id, line, tile.base[line.family])
}

// A line that the walk has reached at one tile is behind it at a later one.
proof fn family_progresses(grid: Multigrid, path: Line, a: Tile, b: Tile, family: Size) {
  require grid.is_true_tile(a), grid.is_true_tile(b), grid.meets_first(path, a.id, b.id)
  require family < grid.families.size

  spec (at_a, at_b) = (a.id.across(path), b.id.across(path))
  claim grid.progress_in(path, a, family) <= grid.progress_in(path, b, family)
  claim if family == at_a.family {
    grid.progress_in(path, a, family) < grid.progress_in(path, b, family)
  }

  if family == path.family { return }

  number = if grid.sine(family, path.family) > 0 { b.base[family] } else { a.base[family] }
  line = Line { family, number }
  families_cross(grid, path, line)
  families_cross(grid, path, at_a)
  side_along(grid, path, a, line)
  side_along(grid, path, b, line)
  if lines.lead(grid.placed(path), true, grid.placed(line), grid.placed(at_a)) >= 0 {
    lines.lead_is_transitive(
      grid.placed(path),
      true,
      grid.placed(line),
      grid.placed(at_a),
      grid.placed(at_b),
    )
  }
}

proof fn progress_grows(grid: Multigrid, path: Line, a: Tile, b: Tile, count: Int) {
  require grid.is_true_tile(a), grid.is_true_tile(b), grid.meets_first(path, a.id, b.id)
  require 0 <= count <= grid.families.size

  spec gain = grid.progress_over(path, b, count) - grid.progress_over(path, a, count)
  claim gain >= if a.id.across(path).family < count { 1 } else { 0 }

  if count > 0 {
    progress_grows(grid, path, a, b, count - 1)
    family_progresses(grid, path, a, b, count - 1)
  }
}

// Two tiles of a ribbon are never at one place, so the one with less progress comes first.
proof fn progress_gives_order(grid: Multigrid, path: Line, a: Tile, b: Tile) {
  spec count = grid.families.size

  require grid.is_true_tile(a),
    grid.is_true_tile(b),
    a.id.is_on(path),
    b.id.is_on(path),
    a.id != b.id
  require grid.progress_over(path, a, count) <= grid.progress_over(path, b, count)

  claim grid.meets_first(path, a.id, b.id)

  (at_a, at_b) = (a.id.across(path), b.id.across(path))
  families_cross(grid, path, at_a)
  families_cross(grid, path, at_b)
  side_along(grid, path, b, at_a)

  // If a isn't first, then b is, and would have less progress.
  lines.lead_is_odd(grid.placed(path), true, grid.placed(at_a), grid.placed(at_b))
  if grid.meets_first(path, b.id, a.id) { progress_grows(grid, path, b, a, count) }
}
