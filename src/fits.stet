// Says whether a tile is out of a panel, cut or whole.

import ./border { Border }
import ./cutter { Cutter }
import ./nearby { Nearby }
import ./panels { Panel }
import ./pieces { Fit }
import ./plane { Point, Zonogon }

// How much of a tile is in a panel, or none if it at most touches it. The tile is given both as a
// shape and by its corners.
pub fn fit(panel: Panel, tile: Zonogon, corners: [Point; 4]) -> Fit? {
  border = panels.border_of(panel)
  match panels.extent_of(panel) {
    :border(_) => fit_by(border, Nearby(border, tile), tile, corners)
    :window(window) => {
      // A rectangle has just its window's tiles, even those that its border would leave out.
      if not tile.overlaps(window) { return none }
      near = Nearby(border, tile)
      fit_by(border, near, tile, corners) else least_fit(near, corners)
    }
  }
}

fn fit_by(border: Border, near: Nearby, tile: Zonogon, corners: [Point; 4]) -> Fit? {
  match cutter_for(near, tile, corners) {
    some(cutter) => cutter.fit(near.rounding)
    none => if border.contains(tile.center) { :whole } else { none }
  }
}

fn cutter_for(near: Nearby, tile: Zonogon, corners: [Point; 4]) -> Cutter? {
  if not near.enters(tile) { return none }

  // A thin tile's tips are too narrow for a margin, and a side may cut off just one of those.
  Cutter(corners, near.sides, near.rounding) else Cutter(corners, near.sides, 0.0)
}

// For a tile that a rectangle only just reaches into. A square corner that's one rounding deep
// makes a part that's at least 0.7 roundings thick. So the limit on slivers is halved, to keep that
// as a piece. If the rectangle is itself thinner than that limit, the tile has no pieces.
fn least_fit(near: Nearby, corners: [Point; 4]) -> Fit {
  cutter = Cutter(corners, near.sides, 0.0) else return :cut([])
  :cut(cutter.left_pieces(near.rounding / 2.0))
}
