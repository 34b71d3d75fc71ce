// The ribbon of tiles that a line becomes.

part of multigrid

// The tiles of a line's ribbon that overlap a window, in the order that the line's direction meets
// them. Where the ribbon leaves the window and comes back, the list skips the tiles outside. It's
// refused only for a spot on this line.
pub fn Multigrid.ribbon(self, line: Line, window: Window) -> List<Tile> fails Refusal {
  claim if succeeds {
    every tile in result {
      @has_tile(tile) and @is_tile_of(:window(window), tile) and tile.id.is_on(line)
    }
  }

  // The order is the one that exact arithmetic gives, so no tile is listed twice.
  claim if succeeds {
    every j in 0..result.size {
      every i in 0..j { @meets_first(line, result[i].id, result[j].id) }
    }
  }

  // No crossing that the search proposes leaves a hole, whether as a missing tile or as a spot.
  claim if succeeds {
    every other: Line {
      if other.family != line.family and @aim(window).proposes_across(line, other) {
        @is_settled(:window(window), TileId(line, other), result)
      }
    }
  }

  claim if fails Refusal.too_close(spot) {
    spot.lines.has(line)
      and any id: TileId { id.is_on(line) and @is_refused_at(:window(window), id, spot) }
  }

  claim (fails Refusal.bad_window) == (line.family < @families.size and not window.is_valid())

  @check_family(line.family)
  if not window.is_valid() { fail :bad_window }

  // This doesn't sift. A ribbon has just one stretch near a window, and the crossings there that
  // miss only cost a few times what the aim does.
  aim = @aim(window)
  var tiles = List<Tile>()
  for family in 0..@families.size {
    invariant @has_ribbon_up_to(window, line, tiles, family, -lines.max_line)

    if family == line.family { continue }
    crossed = aim.lines_across(line, family)
    for number in crossed.first..crossed.last + 1 {
      invariant @has_ribbon_up_to(window, line, tiles, family, number)

      if @tile_in(:window(window), TileId(line, Line { family, number })) is some(tile) {
        tiles.push(tile)
      }
    }
  }

  @sort_along(line, edit tiles)
  tiles
}

// The same for a panel. The ribbon may leave it and come back any number of times.
pub fn Multigrid.panel_ribbon(self, line: Line, panel: Panel) -> List<Tile> fails Refusal {
  claim if succeeds {
    every tile in result {
      @has_tile(tile) and @is_tile_of(:panel(panel), tile) and tile.id.is_on(line)
    }
  }

  claim if succeeds {
    every j in 0..result.size {
      every i in 0..j { @meets_first(line, result[i].id, result[j].id) }
    }
  }

  claim if succeeds {
    @search(:panel(panel)).panel_lines_across(panel, line, 0) returns crossed
      and every other in crossed { @is_settled(:panel(panel), TileId(line, other), result) }
  }

  claim if fails Refusal.too_close(spot) {
    spot.lines.has(line)
      and any id: TileId { id.is_on(line) and @is_refused_at(:panel(panel), id, spot) }
  }

  @check_family(line.family)

  // This sifts, since it would pay for the crossings that miss each time that it met the border.
  crossed = @search(:panel(panel)).panel_lines_across(panel, line, 0)
  var tiles = List<Tile>()
  for index, other in crossed {
    // No crossing comes twice, so no tile does.
    invariant tiles.all_distinct(tile => tile.id)
    invariant every tile in tiles {
      tile.id.is_on(line)
        and every later in index..crossed.size { tile.id.across(line) != crossed[later] }
    }

    // None that has been tried leaves a hole.
    invariant every done in crossed[..index] {
      @is_settled(:panel(panel), TileId(line, done), tiles)
    }

    if @tile_in(:panel(panel), TileId(line, other)) is some(tile) { tiles.push(tile) }
  }

  @sort_along(line, edit tiles)
  tiles
}

fn Multigrid.sort_along(self, path: Line, edit tiles: List<Tile>) {
  proved require tiles.all_distinct(tile => tile.id)
  proved require every tile in tiles { @is_true_tile(tile) and tile.id.is_on(path) }

  claim is_permutation(tiles, old tiles)
  claim every j in 0..tiles.size {
    every i in 0..j { @meets_first(path, tiles[i].id, tiles[j].id) }
  }

  tiles.sort_by(tile => @progress(path, tile))
  prove every j in 0..tiles.size {
    every i in 0..j {
      @progress_over(path, tiles[i], @families.size)
        <= @progress_over(path, tiles[j], @families.size)
    }
  }

  prove every j in 0..tiles.size {
    every i in 0..j { @meets_first(path, tiles[i].id, tiles[j].id) }
  } by {
    progress_gives_order(self, path, tiles[i], tiles[j])
  }
}

// A count that goes up by one as a walk along `path` reaches each line, and again as it leaves it.
fn Multigrid.progress(self, path: Line, tile: Tile) -> i128 {
  require path.family < @families.size, tile.base.size == @families.size

  claim never panics
  claim result == @progress_over(path, tile, @families.size)

  var count: i128 = 0
  for family, number in tile.base {
    invariant lines.size_of(count) <= family * (1 << 65)

    is_on_line = family == tile.id.first.family or family == tile.id.second.family
    steps = 2 * i128(number) + Int(is_on_line)
    count += @sine(family, path.family).sign() * steps
  }

  count
}

// The claims are written in terms of these definitions, which are never built.

pub spec fn TileId.is_on(self, line: Line) -> Bool { @first == line or @second == line }

// The other line of a crossing that's on this one.
pub spec fn TileId.across(self, line: Line) -> Line {
  if @first == line { @second } else { @first }
}

// Whether a walk along a line, in its direction, comes to one of its crossings before another.
pub spec fn Multigrid.meets_first(self, path: Line, a: TileId, b: TileId) -> Bool {
  a.second.family < @families.size
    and b.second.family < @families.size
    and a.is_on(path)
    and b.is_on(path)
    and lines.lead(@placed(path), true, @placed(a.across(path)), @placed(b.across(path))) > 0
}
