// The ribbon of tiles that a line becomes.

part of multigrid

// The tiles of a line's ribbon that overlap a window, in the order that the line's direction meets
// them. Where the ribbon leaves the window and comes back, the list skips the tiles outside. It's
// refused only for a spot on this line.
pub fn Multigrid.ribbon(self, line: Line, window: Window) -> List<Tile> fails Refusal {
  claim if succeeds {
    every tile in result {
      @has_tile(tile) and @overlaps(window, tile) and tile.id.is_on(line)
    }
  }

  claim if succeeds { result.all_distinct(tile => tile.id) }

  // No crossing that the search proposes leaves a hole, whether as a missing tile or as a spot.
  claim if succeeds {
    every other: Line {
      if other.family != line.family and @search(window).proposes_across(line, other) {
        @is_settled(window, TileId(line, other), result)
      }
    }
  }

  claim if fails Refusal.too_close(spot) {
    spot.lines.has(line) and any id: TileId { id.is_on(line) and @is_refused_at(window, id, spot) }
  }

  claim (fails Refusal.bad_window) == (line.family < @families.size and not window.is_valid())

  @check_family(line.family)
  if not window.is_valid() { fail :bad_window }

  search = @search(window)
  var tiles = List<Tile>()
  for family in 0..@families.size {
    invariant @has_ribbon_up_to(window, line, tiles, family, -lines.max_line)

    if family == line.family { continue }
    crossed = search.lines_across(line, family)
    for number in crossed.first..crossed.last + 1 {
      invariant @has_ribbon_up_to(window, line, tiles, family, number)

      if @tile_in(window, TileId(line, Line { family, number })) is some(tile) { tiles.push(tile) }
    }
  }

  tiles.sort_by_int(tile => @progress(line, tile.corner(0)) + @progress(line, tile.corner(2)))
  tiles
}

// A count that goes up by one for each line that's crossed on a walk along `path`.
fn Multigrid.progress(self, path: Line, corner: [Int]) -> Int {
  var count = 0
  for family, number in corner { count += @sine(family, path.family).sign() * number }
  count
}

// The claims are written in terms of these definitions, which are never built.

pub spec fn TileId.is_on(self, line: Line) -> Bool { @first == line or @second == line }

// The other line of a crossing that's on this one.
pub spec fn TileId.across(self, line: Line) -> Line {
  if @first == line { @second } else { @first }
}
