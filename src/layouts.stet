// The tiles that cover a panel, and how to cut them.

part of multigrid

pub data Layout {
  tiles: List<PanelTile>,  // In order of their identities.
  cut_list: List<CutRow>,  // A row for each shape, thinnest first.
}

// A tile that's cut is still given in full, just as a window has it.
pub data PanelTile { tile: Tile, fit: Fit }

// The tiles of one shape.
pub data CutRow {
  sharp_angle: F64,  // In degrees.
  whole: Int,
  cut: Int,   // Each counts once, however many pieces it has.
  area: F64,  // How much of the panel they cover.
}

// Tiles are one shape if their sharp angles agree to this many degrees.
const same_angle = 1e-9

// The tiles that overlap a panel. One that only touches its border is left out. The panel is
// refused if a spot overlaps or touches it.
pub fn Multigrid.layout(self, panel: Panel) -> Layout fails Refusal {
  var tiles = List<PanelTile>()
  for id in @panel_search(panel, 0.0).ids() {
    tile = @tile_unless_spot(:panel(panel), id) else continue
    if @fit(panel, tile) is some(fit) { tiles.push(PanelTile { tile, fit }) }
  }

  Layout { cut_list: @cut_list(tiles), tiles }
}

fn Multigrid.cut_list(self, tiles: [PanelTile]) -> List<CutRow> fails Refusal {
  var rows = @rows_by_families(tiles)
  rows.sort_by(row => row.sharp_angle)

  var merged = List<CutRow>()
  for i, row in rows {
    if edit merged.last() is some(shape)
        and row.sharp_angle - rows[i - 1].sharp_angle <= same_angle {
      shape.whole += row.whole
      shape.cut += row.cut
      shape.area += row.area
    } else {
      merged.push(row)
    }
  }

  merged
}

// A row for each two families that have tiles.
fn Multigrid.rows_by_families(self, tiles: [PanelTile]) -> List<CutRow> fails Refusal {
  var rows = Map<(Size, Size), CutRow>()
  for laid in tiles {
    id = laid.tile.id
    edit row = rows.get_or_insert_by((id.first.family, id.second.family), () => {
      CutRow { sharp_angle: @sharp_angle(id), whole: 0, cut: 0, area: 0.0 }
    })

    match laid.fit {
      :whole => row.whole += 1
      :cut(pieces) => {
        row.cut += 1
        row.area += pieces.sum(piece => piece.area)
      }
    }
  }

  // One product rounds less than a million sums would.
  for (first, second), edit row in rows {
    row.area += F64(row.whole) * @float_sine(first, second).abs()
  }

  rows.values()
}
