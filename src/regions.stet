// What windows and panels have in common: which tiles are in one, and which spots refuse it.

part of multigrid

type Region = window(Window) | panel(read Panel)

fn Region.extent(self) -> Extent {
  match self {
    :window(window) => :window(window)
    :panel(panel) => panels.extent_of(panel)
  }
}

// Refuses the region if `tiles` or `layout` would, without the time or the room for their answer.
fn Multigrid.check_region(self, region: Region) fails Refusal {
  claim if succeeds { @has_no_spot(region) }
  claim if fails Refusal.too_close(spot) {
    any id: TileId { @is_refused_at(region, id, spot) }
  }

  if region is :window(window) and not window.is_valid() { fail :bad_window }
  for id in @search(region).ids() {
    invariant every done: TileId {
      if @search(region).proposes(done) and not _rest.has_left(done) { @is_no_spot(region, done) }
    }

    _ = @tile_unless_spot(region, id)
  }
}

// The tile with this identity, if it's one of the region's.
fn Multigrid.tile_in(self, region: Region, id: TileId) -> Tile? fails Refusal {
  claim if succeeds and result is some(tile) {
    tile.id == id and @has_tile(tile) and @is_tile_of(region, tile)
  }

  claim if succeeds and result is none { @misses(region, id) }
  claim if succeeds { @is_no_spot(region, id) }
  claim if fails Refusal.too_close(spot) { @is_refused_at(region, id, spot) }
  claim never fails Refusal.bad_window

  tile = try @tile_unless_spot(region, id)
  if @is_tile_of(region, tile) { tile } else { none }
}

// The tile with this identity, or none if it's part of a spot that doesn't reach the region.
inline fn Multigrid.tile_unless_spot(self, region: Region, id: TileId) -> Tile? fails Refusal {
  @tile(id) catch :too_close(spot) {
    @refuse_if_reached(region, spot)
    return none
  }
}

// Whether `tiles` or `layout` lists a tile. That's not quite whether the region meets its inside,
// since a panel leaves out a tile that has only slivers in it.
fn Multigrid.is_tile_of(self, region: Region, tile: Tile) -> Bool {
  match region {
    :window(window) => Zonogon { center: tile.center(), edges: @edges_of(tile) }.overlaps(window)
    :panel(panel) => @fit(panel, tile) is not none
  }
}

fn Multigrid.fit(self, panel: Panel, tile: Tile) -> Fit? {
  fits.fit(panel, Zonogon { center: tile.center(), edges: @edges_of(tile) }, tile.outline)
}

fn Multigrid.edges_of(self, tile: Tile) -> [Point; 2] {
  [@edge(tile.id.first.family).point(), @edge(tile.id.second.family).point()]
}

fn Multigrid.refuse_if_reached(self, region: Region, spot: Spot) fails Refusal {
  if @reaches(region, spot) { fail :too_close(spot) }
}

fn Multigrid.reaches(self, region: Region, spot: Spot) -> Bool {
  edges = spot.lines.map(line => @edge(line.family).point())
  region.extent().touches(Zonogon { center: spot.center, edges })
}

// The claims are written in terms of these definitions, which are never built.

// Whether a crossing's tile is listed, unless it has no part in the region.
spec fn Multigrid.is_settled(self, region: Region, id: TileId, tiles: [Tile]) -> Bool {
  @misses(region, id) or any tile in tiles { tile.id == id }
}

// Whether a crossing makes a tile that's outside a region, or else a spot that doesn't reach it.
spec fn Multigrid.misses(self, region: Region, id: TileId) -> Bool {
  (@tile(id) returns tile and not @is_tile_of(region, tile))
    or (@tile(id) fails :too_close(spot) and not @reaches(region, spot))
}

// Whether no crossing that the search proposes is a spot that reaches the region.
spec fn Multigrid.has_no_spot(self, region: Region) -> Bool {
  @search(region).ids() succeeds and every id: TileId {
    if @search(region).proposes(id) { @is_no_spot(region, id) }
  }
}

spec fn Multigrid.is_no_spot(self, region: Region, id: TileId) -> Bool {
  @tile(id) succeeds or (@tile(id) fails :too_close(spot) and not @reaches(region, spot))
}

// Whether this is the spot that `tile` reports for a crossing, and it reaches a region.
spec fn Multigrid.is_refused_at(self, region: Region, id: TileId, spot: Spot) -> Bool {
  @tile(id) fails :too_close(own)
    and identical(own, spot)
    and @is_spot_at(id, spot.lines)
    and @reaches(region, spot)
}
