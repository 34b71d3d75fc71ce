// The ribbon of tiles that a line becomes.

part of multigrid

// The tiles of a line's ribbon that overlap a window, in the order that the line's direction meets
// them. Where the ribbon leaves the window and comes back, the list skips the tiles outside. It's
// refused only for a spot on this line.
pub fn Multigrid.ribbon(self, line: Line, window: Window) -> List<Tile> fails Refusal {
  claim if succeeds {
    every tile in result { @has_tile(tile) }
  }

  @check_family(line.family)
  if not window.is_valid() { fail :bad_window }

  search = @search(window)
  var tiles = List<Tile>()
  for family in 0..@families.size {
    if family == line.family { continue }
    crossed = search.lines_across(line, family)
    for number in crossed.first..=crossed.last {
      if @tile_in(window, TileId(line, Line { family, number })) is some(tile) { tiles.push(tile) }
    }
  }

  tiles.sort_by_int(tile => @progress(line, tile.corner(0)) + @progress(line, tile.corner(2)))
  tiles
}

// A count that goes up by one for each line that's crossed on a walk along `path`.
fn Multigrid.progress(self, path: Line, corner: [Int]) -> Int {
  var count = 0
  for family, number in corner { count += @sine(family, path.family).sign() * number }
  count
}
