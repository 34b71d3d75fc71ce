// Steps from a tile to the one beside it, which is the next crossing along one of its two lines.

part of multigrid

// The tile on the other side of one of this tile's sides. It has that side's two corners, and no
// other corner in common. It's refused if either tile is part of a spot.
pub fn Multigrid.neighbor(self, id: TileId, side: Side) -> Tile fails Refusal {
  claim if succeeds {
    @tile(id) returns tile and @has_tile(result) and result.shares_only(tile, side)
  }

  @beside(@tile(id), side)
}

// The tiles across sides 0 to 3.
pub fn Multigrid.neighbors(self, id: TileId) -> [Tile; 4] fails Refusal {
  claim if succeeds {
    @tile(id) returns tile and every side in 0..4 {
      @has_tile(result[side]) and result[side].shares_only(tile, side)
    }
  }

  tile = @tile(id)
  [@beside(tile, 0), @beside(tile, 1), @beside(tile, 2), @beside(tile, 3)]
}

fn Multigrid.beside(self, tile: Tile, side: Side) -> Tile fails Refusal {
  proved require @is_true_tile(tile)

  claim if succeeds { @has_tile(result) and result.shares_only(tile, side) }

  path = tile.line_through(side)
  exits = @exits(tile.corner(side), path, @leaves_forward(tile, side))
  first = @first_exit(path, exits)
  next = @tile(TileId(path, first))
  proof first_exit_is_beside(self, tile, side, exits, first, next)
  next
}

// Whether a walk out through a side goes the way that its line runs. Sides 1 and 2 are to the left
// of the other line.
fn Multigrid.leaves_forward(self, tile: Tile, side: Side) -> Bool {
  (path, other) = (tile.line_through(side), tile.line_through((side + 1) % 4))
  (@sine(other.family, path.family) > 0) == (side is 1 | 2)
}

// A line that a walk along another will cross, and whether from its right to its left.
data Exit { line: Line, is_leftward: Bool }

// The next line of each other family, for a walk along `path` from the gap that a corner stands
// for.
fn Multigrid.exits(self, corner: [Int], path: Line, is_forward: Bool) -> List<Exit> fails Refusal {
  proved require corner.size == @families.size

  claim if succeeds { @are_exits(result, corner, path, is_forward) }

  var exits = List<Exit>()
  for family, next_left in corner {
    if family == path.family { continue }
    is_leftward = (@sine(family, path.family) > 0) == is_forward
    number = LineNumber.of(if is_leftward { next_left } else { next_left - 1 }) else fail :too_far
    exits.push(Exit { line: Line { family, number }, is_leftward })
  }

  exits
}

// An exit that no other clearly comes before. If one ties with it, their crossing is a spot.
fn Multigrid.first_exit(self, path: Line, exits: [Exit]) -> Line {
  claim exits.any(exit => exit.line == result)
  claim every exit in exits { not @is_clearly_before(path, exit, result) }

  // One pass isn't enough: an exit that tied with an early choice may be clearly before a later
  // one.
  var first = exits[0].line
  while exits.any(exit => @is_clearly_before(path, exit, first)) {
    for exit in exits {
      if @is_clearly_before(path, exit, first) { first = exit.line }
    }
  }

  first
}

// Whether a walk along `path` has clearly crossed the exit by the time that it reaches `line`.
fn Multigrid.is_clearly_before(self, path: Line, exit: Exit, line: Line) -> Bool {
  (a, b, c) = (@placed(path), @placed(line), @placed(exit.line))
  gap = lines.gap(a, b, c)
  (if exit.is_leftward { -gap } else { gap }) > lines.margin(a, b, c)
}

// Whether this tile has the two corners at the ends of another's side, and neither of its others.
pub spec fn Tile.shares_only(self, other: Tile, side: Side) -> Bool {
  every index in 0..4 {
    @corners().has(other.corner(index)) == (index == side or index == (side + 1) % 4)
  }
}
