// The tiles that cover a panel, and how to cut them.

part of multigrid

pub data Layout {
  tiles: List<PanelTile>,  // In order of their identities.
}

// A tile that's cut is still given in full, just as a window has it.
pub data PanelTile { tile: Tile, fit: Fit }

// The tiles that overlap a panel. One that only touches its border is left out. The panel is
// refused if a spot overlaps or touches it.
pub fn Multigrid.layout(self, panel: Panel) -> Layout fails Refusal {
  var tiles = List<PanelTile>()
  for id in @panel_search(panel, 0.0).ids() {
    if @panel_tile(panel, id) is some(tile) { tiles.push(tile) }
  }

  Layout { tiles }
}

// The same as `tile_in`, but it keeps the pieces that it found.
fn Multigrid.panel_tile(self, panel: Panel, id: TileId) -> PanelTile? fails Refusal {
  tile = @tile(id) catch :too_close(spot) {
    @refuse_if_reached(:panel(panel), spot)
    return none
  }

  fit = try @fit(panel, tile)
  PanelTile { tile, fit }
}
