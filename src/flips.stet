// The rearrangements that sliding an offset causes. Each time a moving line passes over the
// crossing of two others, the three tiles that they make change places within their hexagon.

part of multigrid

pub data Flip {
  offset: F64,       // The moving family's offset when it happens.
  lines: [Line; 3],  // The moving line, and then the two whose crossing it passes over.

  // The same three identities, in the same order. Each tile moves by one edge.
  before: [Tile; 3],
  after: [Tile; 3],

  // The corner inside the hexagon, before and after. No other corner changes.
  removed: Corner,
  added: Corner,
}

pub data Slide {
  flips: List<Flip>,
  grid: Multigrid,  // The grid that the slide ends at.
}

// Slides one family's offset to a new value, and lists each flip whose hexagon overlaps the window,
// in the order that they happen. Flips that happen at once share no tile, so any order does for
// them.
//
// It's refused if a spot reaches the window at either end, or a spot of the other families does on
// the way.
pub fn Multigrid.slide(self, family: Int, to: F64, window: Window) -> Slide fails Refusal {
  @check_family(family)
  end = to_steps(to) else fail :bad_offset
  end_grid = @moved(family, end)
  @check_window(window)
  end_grid.check_window(window)

  // The crossings that are in view change as the lines move, so it goes at most one line at a time.
  start = @families[family].offset
  var passes = List<Pass>(), at = start
  while at != end {
    next = end.clamp(at - lines.offset_unit, at + lines.offset_unit)
    @moved(family, at).add_passes(family, next, window, edit passes)
    at = next
  }

  passes.sort_by_int(pass => (pass.offset - start).abs())
  @check_order(passes)

  var flips = List<Flip>()
  for pass in take passes { flips.push(take pass.flip) }
  Slide { flips, grid: end_grid }
}

// A flip, with the offset at which it happens and how far out that may be, both in steps.
data Pass { flip: Flip, offset: Int, doubt: Int }

fn Multigrid.moved(self, family: Size, offset: Offset) -> Multigrid {
  var families = @families
  families[family].offset = offset
  Multigrid { families }
}

// Refuses the window if `tiles` would.
fn Multigrid.check_window(self, window: Window) fails Refusal {
  if not window.is_valid() { fail :bad_window }
  for id in @search(window).ids() { _ = @tile_in(window, id) }
}

// Adds the flips in a window as a family moves to a nearby offset, in no particular order.
fn Multigrid.add_passes(self, family: Size, to: Offset, window: Window, edit passes: List<Pass>)
    fails Refusal {
  moving = @families[family]
  reach = Point { x: 1.0, y: 1.0 } * from_steps(to - moving.offset).abs()
  for id in @search(plane.widened(window, reach)).ids() {
    if id.first.family == family or id.second.family == family { continue }

    // A line that's too close at `to` counts in just one of the two legs that meet there, since
    // both take the same guess.
    (first, second) = (@placed(id.first), @placed(id.second))
    before = lines.locate(first, second, moving) else fail :too_far
    after = lines.locate(first, second, Family { ..moving, offset: to }) else fail :too_far
    for number in min(before.next, after.next)..max(before.next, after.next) {
      if @pass_in(window, Line { family, number }, id, to > moving.offset) is some(pass) {
        passes.push(pass)
      }
    }
  }
}

// What happens when a line passes over a crossing, if it shows in the window.
fn Multigrid.pass_in(self, window: Window, line: Line, id: TileId, is_rising: Bool) -> Pass?
    fails Refusal {
  var crossing = @survey(id)
  crossing.too_close.retain(near => near.family != line.family)
  if not crossing.too_close.is_empty() {
    crossing.too_close.push(line)
    @refuse_if_reached(window, @spot(crossing))
    return none
  }

  trio = [line, id.first, id.second]
  removed = @inner_corner(crossing.base, trio, is_rising)
  added = @inner_corner(crossing.base, trio, not is_rising)
  (before, after) = (@tiles_around(removed, trio), @tiles_around(added, trio))
  is_in_view =
    before.any(tile => @overlaps(window, tile)) or after.any(tile => @overlaps(window, tile))
  if not is_in_view { return none }

  (offset, doubt) = lines.meeting_offset(@placed(id.first), @placed(id.second), @placed(line))
  flip = Flip { offset: from_steps(offset), lines: trio, before, after, removed, added }
  Pass { flip, offset, doubt }
}

// The corner for the small triangle among three lines, given which side of the first line the other
// two cross on. That settles which side of each of them the triangle is on too.
fn Multigrid.inner_corner(self, base: [Int], trio: [Line; 3], is_left_of_first: Bool) -> Corner {
  [a, b, c] = [trio[0].family, trio[1].family, trio[2].family]
  turns_left = [@sine(b, c) > 0, @sine(c, a) > 0, @sine(a, b) > 0]
  var corner = copy base
  for i, line in trio {
    is_left = is_left_of_first == (turns_left[i] == turns_left[0])
    corner[line.family] = line.number + Int(is_left)
  }

  corner
}

fn Multigrid.tiles_around(self, corner: [Int], trio: [Line; 3]) -> [Tile; 3] {
  [a, b, c] = trio
  [@tile_at(corner, b, c), @tile_at(corner, a, b), @tile_at(corner, a, c)]
}

// The tile of two lines that has this corner.
fn Multigrid.tile_at(self, corner: [Int], a: Line, b: Line) -> Tile {
  var base = copy corner
  base[a.family] = a.number
  base[b.family] = b.number
  @lay_tile(TileId(a, b), base)
}

// Two flips of one tile have to be made in the right order. If that's too close to call, then so is
// the place where their four lines come together.
fn Multigrid.check_order(self, passes: [Pass]) fails Refusal {
  var latest = Map<TileId, Size>()
  for index, pass in passes {
    for tile in pass.flip.before {
      if latest.get(tile.id) is some(previous) {
        earlier = passes[previous]
        if (pass.offset - earlier.offset).abs() <= pass.doubt + earlier.doubt {
          meeting = Set.of(pass.flip.lines).union(Set.of(earlier.flip.lines)).keys()
          fail :too_close(@spot_of(meeting, pass.flip.removed))
        }
      }

      latest[tile.id] = index
    }
  }
}
