// Steps from a tile to the one beside it, which is the next crossing along one of its two lines.

part of multigrid

// The tile on the other side of one of this tile's sides. It has that side's two corners, and no
// other corner in common. It's refused if either tile is part of a spot.
pub fn Multigrid.neighbor(self, id: TileId, side: Side) -> Tile fails Refusal {
  @beside(@tile(id), side)
}

// The tiles across sides 0 to 3.
pub fn Multigrid.neighbors(self, id: TileId) -> [Tile; 4] fails Refusal {
  tile = @tile(id)
  [@beside(tile, 0), @beside(tile, 1), @beside(tile, 2), @beside(tile, 3)]
}

fn Multigrid.beside(self, tile: Tile, side: Side) -> Tile fails Refusal {
  path = tile.line_through(side)
  other = tile.line_through((side + 1) % 4)

  // Sides 1 and 2 are to the left of the other line.
  is_forward = (@sine(other.family, path.family) > 0) == (side is 1 | 2)
  exits = @exits(tile.corner(side), path, is_forward)
  next = @tile(TileId(path, @first_exit(path, exits)))

  if not next.has_side_of(tile, side) { panic("the first line crossed makes the neighbor") }
  next
}

// A line that a walk along another will cross, and whether from its right to its left.
data Exit { line: Line, is_leftward: Bool }

// The next line of each other family, for a walk along `path` from the gap that a corner stands
// for.
fn Multigrid.exits(self, corner: [Int], path: Line, is_forward: Bool) -> List<Exit> fails Refusal {
  var exits = List<Exit>()
  for family, next_left in corner {
    if family == path.family { continue }
    is_leftward = (@sine(family, path.family) > 0) == is_forward
    number = LineNumber.of(if is_leftward { next_left } else { next_left - 1 }) else fail :too_far
    exits.push(Exit { line: Line { family, number }, is_leftward })
  }

  exits
}

// An exit that no other clearly comes before. If one ties with it, their crossing is a spot.
fn Multigrid.first_exit(self, path: Line, exits: [Exit]) -> Line {
  // One pass isn't enough: an exit that tied with an early choice may be clearly before a later
  // one.
  var first = exits[0].line
  while exits.first_where(exit => @is_clearly_before(path, exit, first)) is some(earlier) {
    first = earlier.line
  }

  first
}

// Whether a walk along `path` has clearly crossed the exit by the time that it reaches `line`.
fn Multigrid.is_clearly_before(self, path: Line, exit: Exit, line: Line) -> Bool {
  (a, b, c) = (@placed(path), @placed(line), @placed(exit.line))
  gap = lines.gap(a, b, c)
  (if exit.is_leftward { -gap } else { gap }) > lines.margin(a, b, c)
}

// Whether this tile has another's side, which runs the other way round it.
fn Tile.has_side_of(self, other: Tile, side: Side) -> Bool {
  (from, to) = (other.corner(side), other.corner((side + 1) % 4))
  4.any_below(index => @corner(index) == to and @corner((index + 1) % 4) == from)
}
