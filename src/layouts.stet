// The tiles that cover a panel, and how to cut them.

part of multigrid

pub data Layout {
  tiles: List<PanelTile>,  // In order of their identities.
  cut_list: List<CutRow>,  // A row for each shape, thinnest first.
}

// A tile that's cut is still given in full, just as a window has it.
pub data PanelTile { tile: Tile, fit: Fit }

// The tiles of one shape.
pub data CutRow {
  sharp_angle: F64,  // In degrees.
  whole: Int,
  cut: Int,   // Each counts once, however many pieces it has.
  area: F64,  // How much of the panel they cover.
}

// Tiles are one shape if their sharp angles agree to this many degrees.
const same_angle = 1e-9

// The tiles that overlap a panel. One that only touches its border is left out. The panel is
// refused if a spot overlaps or touches it.
pub fn Multigrid.layout(self, panel: Panel) -> Layout fails Refusal {
  // A tile is the same in every panel and window, since it's the one that its identity alone gives.
  claim if succeeds {
    every laid in result.tiles {
      @has_tile(laid.tile) and @is_tile_of(:panel(panel), laid.tile)
    }
  }

  // The order is strict, so no tile is listed twice.
  claim if succeeds {
    every j in 0..result.tiles.size {
      every i in 0..j { result.tiles[i].tile.id.precedes(result.tiles[j].tile.id) }
    }
  }

  // No crossing that the search proposes leaves a hole, whether as a missing tile or as a spot.
  claim if succeeds {
    every id: TileId {
      if @search(:panel(panel)).proposes(id) { @is_laid_out(panel, id, result.tiles) }
    }
  }

  // A spot refuses the panel if it reaches it, and only then.
  claim if succeeds { @has_no_spot(:panel(panel)) }
  claim if fails Refusal.too_close(spot) {
    any id: TileId { @is_refused_at(:panel(panel), id, spot) }
  }

  // Nobody orders too few tiles or too many.
  claim if succeeds { counts_each_once(result.cut_list, result.tiles) }

  var tiles = List<PanelTile>()
  for id in @search(:panel(panel)).ids() {
    invariant every laid in tiles {
      every later: TileId {
        if _rest.has_left(later) { laid.tile.id.precedes(later) }
      }
    }

    invariant every done: TileId {
      if @search(:panel(panel)).proposes(done) and not _rest.has_left(done) {
        @is_laid_out(panel, done, tiles) and @is_no_spot(:panel(panel), done)
      }
    }

    tile = @tile_unless_spot(:panel(panel), id) else continue
    if @fit(panel, tile) is some(fit) { tiles.push(PanelTile { tile, fit }) }
  }

  Layout { cut_list: @cut_list(tiles), tiles }
}

fn Multigrid.cut_list(self, tiles: [PanelTile]) -> List<CutRow> {
  claim counts_each_once(result, tiles)

  var rows = @rows_by_families(tiles)
  rows.sort_by(row => row.sharp_angle)

  var merged = List<CutRow>()
  for i, row in rows {
    invariant merged.sum(shape => shape.whole) == rows[..i].sum(done => done.whole)
    invariant merged.sum(shape => shape.cut) == rows[..i].sum(done => done.cut)

    if edit merged.last() is some(shape)
        and row.sharp_angle - rows[i - 1].sharp_angle <= same_angle {
      shape.whole += row.whole
      shape.cut += row.cut
      shape.area += row.area
    } else {
      merged.push(row)
    }
  }

  merged
}

// A row for each two families that have tiles.
fn Multigrid.rows_by_families(self, tiles: [PanelTile]) -> List<CutRow> {
  claim counts_each_once(result, tiles)

  var rows = Map<(Size, Size), CutRow>()
  for index, laid in tiles {
    invariant counts_each_once(rows.values(), tiles[..index])

    (first, second) = (laid.tile.id.first.family, laid.tile.id.second.family)
    edit row = rows.get_or_insert_by((first, second), () => {
      CutRow { sharp_angle: @angle_between(first, second), whole: 0, cut: 0, area: 0.0 }
    })

    match laid.fit {
      :whole => row.whole += 1
      :cut(pieces) => {
        row.cut += 1
        row.area += pieces.sum(piece => piece.area)
      }
    }
  }

  // One product rounds less than a million sums would.
  for (first, second), edit row in rows {
    row.area += F64(row.whole) * @float_sine(first, second).abs()
  }

  rows.values()
}

// The claims are written in terms of these definitions, which are never built.

// Whether a crossing's tile is listed, unless it has no part in the panel.
spec fn Multigrid.is_laid_out(self, panel: Panel, id: TileId, tiles: [PanelTile]) -> Bool {
  @misses(:panel(panel), id) or any laid in tiles { laid.tile.id == id }
}

// Whether some rows count every whole tile once as whole, and every other once as cut.
pub spec fn counts_each_once(rows: [CutRow], tiles: [PanelTile]) -> Bool {
  rows.sum(row => row.whole) == tiles.count(laid => laid.fit is :whole)
    and rows.sum(row => row.cut) == tiles.count(laid => laid.fit is :cut(_))
}
