// Why the first line that a walk crosses makes the tile beside the one that it left. The gap that
// it leaves by lies between a line of each family that's behind it and one that's ahead. Up to the
// first line ahead, the walk is still between each of the other pairs, so both tiles have that gap.

part of multigrid

spec fn Multigrid.is_exit(self, exit: Exit, corner: [Int], path: Line, is_forward: Bool) -> Bool {
  family = exit.line.family
  family < @families.size
    and path.family < @families.size
    and family < corner.size
    and family != path.family
    and exit.is_leftward == ((@sine(family, path.family) > 0) == is_forward)
    and exit.line.number == if exit.is_leftward { corner[family] } else { corner[family] - 1 }
}

// Whether these are exits, and include one for each family but the path's.
spec fn Multigrid.are_exits(
  self,
  exits: [Exit],
  corner: [Int],
  path: Line,
  is_forward: Bool,
) -> Bool {
  (every exit in exits { @is_exit(exit, corner, path, is_forward) })
    and every family in 0..@families.size {
      family == path.family or any exit in exits { exit.line.family == family }
    }
}

proof fn families_cross(grid: Multigrid, a: Line, b: Line) {
  require a.family < grid.families.size, b.family < grid.families.size, a.family != b.family

  claim lines.can_cross(grid.placed(a).direction, grid.placed(b).direction)
  claim grid.sine(a.family, b.family) == -grid.sine(b.family, a.family)
}

// What `is_true_tile` says of a third family, with the tile's lines in either order.
proof fn strip_of(grid: Multigrid, tile: Tile, a: Line, b: Line, family: Size) {
  require grid.is_true_tile(tile), a.family != b.family, tile.id == TileId(a, b)
  require family < grid.families.size, family != a.family, family != b.family

  claim lines.is_before(grid.placed(a), grid.placed(b), grid.families[family], tile.base[family])
  claim lines.is_clear(grid.placed(a), grid.placed(b), grid.families[family], tile.base[family])

  prove grid.is_next_left(tile.id, family, tile.base[family])

  lines.crossing_is_symmetric(
    grid.placed(a),
    grid.placed(b),
    grid.families[family].line(tile.base[family]),
  )
}

// The line of an exit's family that the walk crossed last.
spec fn Exit.behind(self) -> Int {
  if @is_leftward { @line.number - 1 } else { @line.number + 1 }
}

// A tile's crossing comes before each exit, and not before the line behind that exit.
proof fn exit_is_ahead(grid: Multigrid, tile: Tile, side: Side, exit: Exit) {
  require grid.is_true_tile(tile)
  require grid.is_exit(
    exit,
    tile.corner(side),
    tile.line_through(side),
    grid.leaves_forward(tile, side),
  )

  spec (path, other) = (tile.line_through(side), tile.line_through((side + 1) % 4))
  spec is_forward = grid.leaves_forward(tile, side)
  spec family = grid.families[exit.line.family]
  claim -lines.max_line <= exit.behind() <= lines.max_line
  claim lines.lead(grid.placed(path), is_forward, grid.placed(other), grid.placed(exit.line)) > 0
  claim lines.lead(grid.placed(path), is_forward, family.line(exit.behind()), grid.placed(other))
    >= 0

  families_cross(grid, path, other)
  families_cross(grid, path, exit.line)
  if exit.line.family == other.family {
    // The tile's own other line is the one that the walk has just left.
    prove exit.behind() == other.number
  } else {
    strip_of(grid, tile, path, other, exit.line.family)
  }
}

// At the first exit, the walk is still short of another, and past the line behind that one.
proof fn strip_is_kept(
  grid: Multigrid,
  tile: Tile,
  side: Side,
  first: Exit,
  exit: Exit,
  next: Tile,
) {
  spec (path, other) = (tile.line_through(side), tile.line_through((side + 1) % 4))
  spec is_forward = grid.leaves_forward(tile, side)

  require grid.is_true_tile(tile), grid.is_true_tile(next)
  require grid.is_exit(first, tile.corner(side), path, is_forward),
    grid.is_exit(exit, tile.corner(side), path, is_forward)
  require next.id == TileId(path, first.line), exit.line.family != first.line.family
  require not grid.is_clearly_before(path, exit, first.line)

  claim next.base[exit.line.family] == tile.corner(side)[exit.line.family]

  families_cross(grid, path, other)
  exit_is_ahead(grid, tile, side, first)
  exit_is_ahead(grid, tile, side, exit)
  strip_of(grid, next, path, first.line, exit.line.family)

  spec family = grid.families[exit.line.family]
  spec (along, across) = (grid.placed(path), grid.placed(first.line))
  lines.lead_is_transitive(
    along,
    is_forward,
    family.line(exit.behind()),
    grid.placed(other),
    across,
  )
  lines.every_line_is_clear(along, across, family, next.base[exit.line.family], exit.behind())
  lines.every_line_is_clear(along, across, family, next.base[exit.line.family], exit.line.number)
}

// A tile's corners are its base, with either number or both raised for its own two families.
spec fn Tile.is_corner(self, corner: [Int]) -> Bool {
  corner.size == @base.size and every family, number in corner {
    number == @base[family]
      or (number == @base[family] + 1
        and (family == @id.first.family or family == @id.second.family))
  }
}

proof fn corners_are_listed(grid: Multigrid, tile: Tile, corner: Corner) {
  require grid.is_laid(tile)

  claim tile.corners().has(corner) == tile.is_corner(corner)
}

proof fn first_exit_is_beside(
  grid: Multigrid,
  tile: Tile,
  side: Side,
  exits: [Exit],
  first: Line,
  next: Tile,
) {
  spec (path, other) = (tile.line_through(side), tile.line_through((side + 1) % 4))
  spec corner = tile.corner(side)

  require grid.is_true_tile(tile), grid.has_tile(next)
  require grid.are_exits(exits, corner, path, grid.leaves_forward(tile, side))
  require exits.any(exit => exit.line == first)
  require next.id == TileId(path, first)
  require every exit in exits { not grid.is_clearly_before(path, exit, first) }

  claim next.shares_only(tile, side)

  winner = exits.first_where(exit => exit.line == first) else return
  prove every exit in exits {
    exit.line.family == first.family or next.base[exit.line.family] == corner[exit.line.family]
  } by {
    if exit.line.family != first.family { strip_is_kept(grid, tile, side, winner, exit, next) }
  }

  prove every family in 0..corner.size {
    family == path.family or family == first.family or next.base[family] == corner[family]
  }

  prove grid.is_next_left(next.id, path.family, next.base[path.family])
    and grid.is_next_left(next.id, first.family, next.base[first.family])
  prove grid.is_next_left(tile.id, path.family, tile.base[path.family])
    and grid.is_next_left(tile.id, other.family, tile.base[other.family])
  prove next.is_corner(corner)
  prove next.is_corner(tile.corner((side + 1) % 4))
  prove not next.is_corner(tile.corner((side + 2) % 4))
  prove not next.is_corner(tile.corner((side + 3) % 4))
  corners_are_listed(grid, next, tile.corner(0))
  corners_are_listed(grid, next, tile.corner(1))
  corners_are_listed(grid, next, tile.corner(2))
  corners_are_listed(grid, next, tile.corner(3))
}
