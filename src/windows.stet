// The tiles that cover a window.

part of multigrid

// The tiles that overlap a window, in order of their identities. One that only touches the border
// is left out. The window is refused if a spot overlaps or touches it.
pub fn Multigrid.tiles(self, window: Window) -> List<Tile> fails Refusal {
  // A tile is the same in every window, since it's the one that its identity alone gives.
  claim if succeeds {
    every tile in result { @has_tile(tile) and @is_tile_of(:window(window), tile) }
  }

  // The order is strict, so no tile is listed twice.
  claim if succeeds {
    every j in 0..result.size {
      every i in 0..j { result[i].id.precedes(result[j].id) }
    }
  }

  // No crossing that the search proposes leaves a hole, whether as a missing tile or as a spot.
  claim if succeeds {
    every id: TileId {
      if @search(:window(window)).proposes(id) { @is_settled(:window(window), id, result) }
    }
  }

  // A spot refuses the window if it reaches it, and only then.
  claim if succeeds { @has_no_spot(:window(window)) }
  claim if fails Refusal.too_close(spot) {
    any id: TileId { @is_refused_at(:window(window), id, spot) }
  }

  claim (fails Refusal.bad_window) == not window.is_valid()

  if not window.is_valid() { fail :bad_window }

  var tiles = List<Tile>()
  for id in @search(:window(window)).ids() {
    invariant every j in 0..tiles.size {
      every i in 0..j { tiles[i].id.precedes(tiles[j].id) }
    }

    invariant every tile in tiles {
      every later: TileId {
        if _rest.has_left(later) { tile.id.precedes(later) }
      }
    }

    invariant every done: TileId {
      if @search(:window(window)).proposes(done) and not _rest.has_left(done) {
        @is_settled(:window(window), done, tiles) and @is_no_spot(:window(window), done)
      }
    }

    if @tile_in(:window(window), id) is some(tile) { tiles.push(tile) }
  }

  tiles
}
