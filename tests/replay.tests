// Makes a slide's flips one by one, and compares the tiles that they leave with a window's.
import multigrid { Flip, Multigrid, Tile, TileId, Window }
import ./model { area_inside }
import ./samples { with_offset }

// The tiles that are followed. Far out, rounding blurs a window's border, so the package is asked
// about one that's wider by `blur`, and just the tiles that reach this one are followed.
pub data View { window: Window, blur: F64 = 0.0 }

fn View.asked(self) -> Window {
  Window {
    left: @window.left - @blur,
    bottom: @window.bottom - @blur,
    right: @window.right + @blur,
    top: @window.top + @blur,
  }
}

pub fn View.shows(self, tile: Tile) -> Bool { area_inside(tile.outline, @window) > 0.0 }

pub fn View.tiling(self, grid: Multigrid) -> Map<TileId, Tile> {
  var tiles = Map.of(grid.tiles(@asked()), tile => (tile.id, tile))
  if @blur > 0.0 { tiles.retain((_, tile) => @shows(tile)) }
  tiles
}

pub fn View.make_flip(self, edit tiles: Map<TileId, Tile>, flip: Flip) {
  shown = flip.before.filter(tile => @shows(tile))
  expect @blur > 0.0 or not shown.is_empty()
  for tile in shown { expect tiles.swap_remove(tile.id) == tile }
  for tile in flip.after {
    if @shows(tile) { tiles[tile.id] = tile }
  }
}

// Compares with the window's own tiles between the flips and at the end, and returns the flips.
pub fn expect_replay(
  grid: Multigrid,
  family: Int,
  to: F64,
  window: Window,
  blur: F64 = 0.0,
) -> List<Flip> {
  view = View { window, blur }
  slide = grid.slide(family, to, view.asked())
  start = grid.offsets()[family]
  var tiles = view.tiling(grid), offset = start
  for flip in slide.flips {
    expect (flip.offset - offset) * (to - start) >= 0.0
    if (flip.offset - offset).abs() > 1e-3 {
      expect tiles == view.tiling(with_offset(grid, family, (offset + flip.offset) / 2.0))
    }

    view.make_flip(edit tiles, flip)
    offset = flip.offset
  }

  expect slide.grid == with_offset(grid, family, to)
  expect tiles == view.tiling(slide.grid)
  slide.flips
}
