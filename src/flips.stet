// Lays the tiles of a flip. Each time a moving line passes over the crossing of two others, the
// three tiles that they make change places within their hexagon.

part of multigrid

pub data Flip {
  offset: F64,       // The moving family's offset when it happens.
  lines: [Line; 3],  // The moving line, and then the two whose crossing it passes over.

  // The same three identities, in the same order. Each tile moves by one edge.
  before: [Tile; 3],
  after: [Tile; 3],

  // The corner inside the hexagon, before and after. No other corner changes.
  removed: Corner,
  added: Corner,
}

// Lays the tiles of the flips that are made on the way to an offset.
fn Multigrid.flips_of(self, passes: [Pass], family: Size, to: Offset) -> List<Flip> {
  proved require family < @families.size and @has_passes(passes, family, to)

  spec is_rising = @families[family].offset < to
  claim result.size == passes.size and every i, flip in result {
    identical(flip, @flip_of(passes[i], is_rising)) and @is_flip_of(flip, passes[i], is_rising)
  }

  claim every j in 0..result.size {
    every i in 0..j { @is_in_order(result[i], result[j], is_rising) }
  }

  start = @families[family].offset
  var flips = List<Flip>()
  for pass in passes { flips.push(@flip_of(pass, start < to)) }
  prove every j in 0..flips.size {
    every i in 0..j { @is_in_order(flips[i], flips[j], is_rising) }
  } by {
    order_is_exact(self, passes[i], passes[j], flips[i], flips[j], family, start, to)
  }

  flips
}

fn Multigrid.flip_of(self, pass: Pass, is_rising: Bool) -> Flip {
  proved require @is_trio(pass.lines)

  claim @is_flip_of(result, pass, is_rising)

  (trio, base) = (pass.lines, @corner_beside(pass.lines))
  removed = @inner_corner(base, trio, is_rising)
  added = @inner_corner(base, trio, not is_rising)
  (before, after) = (@tiles_around(removed, trio), @tiles_around(added, trio))
  flip = Flip { offset: from_steps(pass.offset), lines: trio, before, after, removed, added }
  proof flip_is_true(self, flip, is_rising)
  flip
}

// A corner beside a pass's crossing, but for the moving family's number.
fn Multigrid.corner_beside(self, trio: [Line; 3]) -> Corner {
  proved require @is_trio(trio)

  claim @is_in_range(result) and every family in 0..@families.size {
    is_among(family, trio) or @is_next_left(crossing_of(trio, 0), family, result[family])
  }

  // `pass_in` made the same survey, and only gave a pass if it was clear. Its grid differed from
  // this one in just the moving family, which the survey leaves out.
  id = TileId { first: trio[1], second: trio[2] }
  crossing = @survey(id, moving: trio[0].family) catch _ { panic("a pass isn't too far") }
  if not crossing.too_close.is_empty() { panic("a pass isn't at a spot") }
  take crossing.base
}

// The corner for the small triangle among three lines, given which side of the first line the other
// two cross on. That settles which side of each of them the triangle is on too.
fn Multigrid.inner_corner(self, base: [Int], trio: [Line; 3], is_left_of_first: Bool) -> Corner {
  proved require @is_trio(trio) and @is_in_range(base)

  claim @is_in_range(result) and @is_inner(result, trio, is_left_of_first)
  claim every family in 0..base.size { is_among(family, trio) or result[family] == base[family] }

  [a, b, c] = [trio[0].family, trio[1].family, trio[2].family]
  turns_left = [@sine(b, c) > 0, @sine(c, a) > 0, @sine(a, b) > 0]
  var corner = copy base
  for i, line in trio {
    is_left = is_left_of_first == (turns_left[i] == turns_left[0])
    corner[line.family] = line.number + Int(is_left)
  }

  corner
}

fn Multigrid.tiles_around(self, corner: [Int], trio: [Line; 3]) -> [Tile; 3] {
  proved require @is_trio(trio) and @is_in_range(corner)

  claim has_ids_of(result, trio) and every index in 0..3 { @is_laid_at(result[index], corner) }

  [a, b, c] = ids_of(trio)
  [@tile_at(corner, a), @tile_at(corner, b), @tile_at(corner, c)]
}

// The identities of the tiles that three lines make, in the order that a flip has them.
fn ids_of(trio: [Line; 3]) -> [TileId; 3] {
  [a, b, c] = trio
  [TileId(b, c), TileId(a, b), TileId(a, c)]
}

// The tile with this identity that has this corner.
fn Multigrid.tile_at(self, corner: [Int], id: TileId) -> Tile {
  proved require @is_in_range(corner)

  claim result.id == id and @is_laid_at(result, corner)

  var base = copy corner
  base[id.first.family] = id.first.number
  base[id.second.family] = id.second.number
  @lay_tile(id, base)
}

// The claims are written in terms of these definitions, which are never built.

// Whether a flip changes just one corner, and has the tiles that `tile` gives at every offset
// that's near enough to it.
pub spec fn Multigrid.has_flip(self, flip: Flip, family: Int, is_rising: Bool) -> Bool {
  opaque
  flip.lines[0].family == family
    and @is_trio(flip.lines)
    and has_ids_of(flip.before, flip.lines)
    and has_ids_of(flip.after, flip.lines)
    and (every index in 0..3 { @is_laid(flip.before[index]) and @is_laid(flip.after[index]) })
    and loses_only(flip.before, flip.after, flip.removed)
    and loses_only(flip.after, flip.before, flip.added)
    and every grid: Multigrid {
      if @is_moved(grid, family) and grid.is_uncut(flip.lines) { grid.agrees_with(flip, is_rising) }
    }
}

// Whether these are a line and the two of a crossing, from three of the grid's families.
pub spec fn Multigrid.is_trio(self, trio: [Line; 3]) -> Bool {
  [a, b, c] = [trio[0].family, trio[1].family, trio[2].family]
  a < @families.size and b < c < @families.size and a != b and a != c
}

// The crossing of the two lines other than `trio[index]`, in the order of a flip's tiles.
pub spec fn crossing_of(trio: [Line; 3], index: Int) -> TileId {
  require trio[0].family != trio[1].family,
    trio[0].family != trio[2].family,
    trio[1].family != trio[2].family

  if index == 0 {
    TileId(trio[1], trio[2])
  } else if index == 1 {
    TileId(trio[0], trio[1])
  } else {
    TileId(trio[0], trio[2])
  }
}

pub spec fn has_ids_of(tiles: [Tile; 3], trio: [Line; 3]) -> Bool {
  require trio[0].family != trio[1].family,
    trio[0].family != trio[2].family,
    trio[1].family != trio[2].family

  every index in 0..3 { tiles[index].id == crossing_of(trio, index) }
}

// Whether a corner is shared by three tiles, and is the only one of theirs that three others lack.
pub spec fn loses_only(tiles: [Tile; 3], others: [Tile; 3], lost: Corner) -> Bool {
  opaque
  every tile in tiles {
    tile.corners().has(lost) and every corner in tile.corners() {
      (corner == lost) == not any other in others { other.corners().has(corner) }
    }
  }
}

// Whether no fourth line cuts the triangle among three, as none does near a flip's offset.
pub spec fn Multigrid.is_uncut(self, trio: [Line; 3]) -> Bool {
  @is_trio(trio) and every line: Line {
    if line.family < @families.size and not trio.has(line) {
      every index in 1..3 {
        (@exact_gap(crossing_of(trio, index), line) < 0)
          == (@exact_gap(crossing_of(trio, 0), line) < 0)
      }
    }
  }
}

// Whether this grid's tiles are a flip's `before` if its line is short of the crossing, and
// otherwise its `after`.
pub spec fn Multigrid.agrees_with(self, flip: Flip, is_rising: Bool) -> Bool {
  require @is_trio(flip.lines)

  is_short = (@exact_gap(crossing_of(flip.lines, 0), flip.lines[0]) < 0) == is_rising
  tiles = if is_short { flip.before } else { flip.after }
  every index in 0..3 { @has_no_other(tiles[index]) }
}

// Whether any tile that this grid has with the same identity is just this one.
pub spec fn Multigrid.has_no_other(self, tile: Tile) -> Bool {
  opaque
  every own: Tile {
    if @has_tile(own) and own.id == tile.id { identical(own, tile) }
  }
}

// Whether one flip may be listed before another. If they share a tile, exact arithmetic has to have
// an offset at which the first has happened and the second hasn't.
pub spec fn Multigrid.is_in_order(self, first: Flip, second: Flip, is_rising: Bool) -> Bool {
  opaque
  (low, high) = if is_rising { (first, second) } else { (second, first) }
  low.offset <= high.offset
    and @is_trio(low.lines)
    and @is_trio(high.lines)
    and (not first.shares_tile(second) or any offset: Int {
      @gap_at(low.lines, offset) > 0 and @gap_at(high.lines, offset) < 0
    })
}

pub spec fn Flip.shares_tile(self, other: Flip) -> Bool {
  any i in 0..3 {
    any j in 0..3 { @before[i].id == other.before[j].id }
  }
}
