// Definitions and lemmas for the claims about a ribbon.

part of multigrid

// Whether these are a ribbon's tiles, from its crossings with the lines before a given one.
spec fn Multigrid.has_ribbon_up_to(
  self,
  window: Window,
  line: Line,
  tiles: [Tile],
  family: Int,
  number: Int,
) -> Bool {
  tiles.all_distinct(tile => tile.id)
    and (every tile in tiles {
      tile.id.is_on(line) and tile.id.across(line).is_before(family, number)
    })
    and every other: Line {
      if other.family != line.family
          and other.is_before(family, number)
          and @search(window).proposes_across(line, other) {
        @is_settled(window, TileId(line, other), tiles)
      }
    }
}
