// The rearrangements that sliding an offset causes. Each time a moving line passes over the
// crossing of two others, the three tiles that they make change places within their hexagon.

part of multigrid

pub data Flip {
  offset: F64,       // The moving family's offset when it happens.
  lines: [Line; 3],  // The moving line, and then the two whose crossing it passes over.

  // The same three identities, in the same order. Each tile moves by one edge.
  before: [Tile; 3],
  after: [Tile; 3],

  // The corner inside the hexagon, before and after. No other corner changes.
  removed: Corner,
  added: Corner,
}

pub data Slide {
  flips: List<Flip>,
  grid: Multigrid,     // The grid that the slide ends at.
  is_at_target: Bool,  // It's false if a count stopped the slide on the way.
}

// Slides one family's offset to a new value, and lists each flip whose hexagon overlaps the window,
// in the order that they happen. Flips that happen at once share no tile, so any order does for
// them.
//
// With a count, it stops once it has made that many flips, halfway to the next. It can't stop among
// flips that happen at once, so it makes the rest of those too.
//
// It's refused if a spot reaches the window at the start or the target, or a spot of the other
// families does on the way, even if a count would have stopped it sooner.
pub fn Multigrid.slide(self, family: Int, to: F64, window: Window, count: Int? = none) -> Slide
    fails Refusal {
  claim if succeeds {
    @is_slide(result, family, to) and (result.is_at_target or count is not none)
  }

  claim if succeeds {
    @has_no_spot(:window(window)) and result.grid.has_no_spot(:window(window))
  }

  @slide_in(family, to, :window(window), count)
}

// The same for a panel. A flip is listed if its hexagon overlaps the panel.
pub fn Multigrid.panel_slide(self, family: Int, to: F64, panel: Panel, count: Int? = none) -> Slide
    fails Refusal {
  claim if succeeds {
    @is_slide(result, family, to) and (result.is_at_target or count is not none)
  }

  claim if succeeds {
    @has_no_spot(:panel(panel)) and result.grid.has_no_spot(:panel(panel))
  }

  @slide_in(family, to, :panel(panel), count)
}

fn Multigrid.slide_in(self, family: Int, to: F64, region: Region, count: Int?) -> Slide
    fails Refusal {
  claim if succeeds {
    @is_slide(result, family, to) and (result.is_at_target or count is not none)
  }

  claim if succeeds { @has_no_spot(region) and result.grid.has_no_spot(region) }
  claim if succeeds and not result.is_at_target and to_steps(to) is some(target) {
    if @passes_in_order(family, target, region) returns whole {
      @is_divided(
        whole,
        Stop { made: result.flips.size, offset: result.grid.families[family].offset },
        @families[family].offset < target,
      )
    }
  }

  if count is some(wanted) and wanted < 1 { fail :bad_count }
  @check_family(family)
  end = to_steps(to) else fail :bad_offset
  var passes = @passes_in_order(family, end, region)
  var offset = end
  if count is some(wanted) and @stop_after(wanted, passes, family, end, region) is some(stop) {
    proof stop_is_exact(self, stop, passes, family, end)
    passes.truncate(stop.made)
    offset = stop.offset
  }

  flips = @flips_of(passes, family, offset)
  Slide { flips, grid: @moved(family, offset), is_at_target: offset == end }
}

// The flips of a whole slide.
fn Multigrid.passes_in_order(self, family: Size, end: Offset, region: Region) -> List<Pass>
    fails Refusal {
  require family < @families.size

  claim if succeeds {
    @has_no_spot(region) and @moved(family, end).has_no_spot(region)
  }

  claim if succeeds { @has_passes(result, family, end) }

  @check_region(region)
  @moved(family, end).check_region(region)

  start = @families[family].offset
  var passes = @passes_to(family, end, region)
  sort_from(start, edit passes)
  prove every pass in passes { @has_pass(pass, family, start, end) }

  // They're all on one side of the start, so that has sorted them by their offsets.
  prove is_one_way(passes, start < end)
  @check_order(passes)
  passes
}

// A flip's lines, with the offset at which it happens and how far out that may be, both in steps.
// It has no tiles, since a slide may have millions of these and make only one.
data Pass { lines: [Line; 3], offset: Int, doubt: Int }
  where lines[0].family != lines[1].family
    and lines[0].family != lines[2].family
    and lines[1].family != lines[2].family

// The identities of the tiles that it moves.
fn Pass.ids(self) -> [TileId; 3] {
  [a, b, c] = @lines
  [TileId(b, c), TileId(a, b), TileId(a, c)]
}

fn Multigrid.moved(self, family: Size, offset: Offset) -> Multigrid {
  claim @is_moved(result, family) and result.families[family].offset == offset

  var families = @families
  families[family].offset = offset
  Multigrid { families }
}

// The flips in a region as a family slides to an offset, in no particular order.
fn Multigrid.passes_to(self, family: Size, end: Offset, region: Region) -> List<Pass>
    fails Refusal {
  require family < @families.size

  claim if succeeds {
    every pass in result { @has_pass(pass, family, @families[family].offset, end) }
  }

  // The crossings that are in view change as the lines move, so it goes at most one line at a time.
  start = @families[family].offset
  var passes = List<Pass>(), at = start
  while at != end {
    next = end.clamp(at - lines.offset_unit, at + lines.offset_unit)
    leg = @moved(family, at)
    leg.add_passes(family, next, region, edit passes)
    prove every pass: Pass {
      if leg.has_pass(pass, family, at, next) { @has_pass(pass, family, start, end) }
    } by {
      if leg.has_pass(pass, family, at, next) {
        pass_is_kept(leg, self, pass, family, at, next, start, end)
      }
    }

    at = next
  }

  passes
}

fn sort_from(start: Offset, edit passes: List<Pass>) {
  proved require every pass in passes {
    lines.size_of(pass.offset) <= 2 * lines.max_offset * lines.offset_unit
  }

  claim is_permutation(passes, old passes)
  claim every j in 0..passes.size {
    every i in 0..j {
      lines.size_of(passes[i].offset - start) <= lines.size_of(passes[j].offset - start)
    }
  }

  passes.sort_by_int(pass => (pass.offset - start).abs())
}

// Lays the tiles of the flips that are made on the way to an offset.
fn Multigrid.flips_of(self, passes: [Pass], family: Size, to: Offset) -> List<Flip> {
  proved require family < @families.size and @has_passes(passes, family, to)

  spec is_rising = @families[family].offset < to
  claim result.size == passes.size and every i, flip in result {
    identical(flip, @flip_of(passes[i], is_rising)) and @is_flip_of(flip, passes[i], is_rising)
  }

  claim every j in 0..result.size {
    every i in 0..j { @is_in_order(result[i], result[j], is_rising) }
  }

  start = @families[family].offset
  var flips = List<Flip>()
  for pass in passes { flips.push(@flip_of(pass, start < to)) }
  prove every j in 0..flips.size {
    every i in 0..j { @is_in_order(flips[i], flips[j], is_rising) }
  } by {
    order_is_exact(self, passes[i], passes[j], flips[i], flips[j], family, start, to)
  }

  flips
}

fn Multigrid.flip_of(self, pass: Pass, is_rising: Bool) -> Flip {
  proved require @is_trio(pass.lines)

  claim @is_flip_of(result, pass, is_rising)

  (trio, base) = (pass.lines, @corner_beside(pass.lines))
  removed = @inner_corner(base, trio, is_rising)
  added = @inner_corner(base, trio, not is_rising)
  (before, after) = (@tiles_around(removed, trio), @tiles_around(added, trio))
  flip = Flip { offset: from_steps(pass.offset), lines: trio, before, after, removed, added }
  proof flip_is_true(self, flip, is_rising)
  flip
}

// A corner beside a pass's crossing, but with 0 for its own three families. The moving family isn't
// looked at, since this grid may have it far from there.
fn Multigrid.corner_beside(self, trio: [Line; 3]) -> Corner {
  proved require @is_trio(trio)

  claim @is_in_range(result) and every family in 0..@families.size {
    is_among(family, trio) or @is_next_left(crossing_of(trio, 0), family, result[family])
  }

  (first, second) = (@placed(trio[1]), @placed(trio[2]))
  var corner = List.filled(@families.size, 0)
  for family in 0..@families.size {
    if family == trio[0].family or family == trio[1].family or family == trio[2].family { continue }
    strip = lines.locate(first, second, @families[family]) else panic("a pass isn't too far")
    if strip.too_close is not none { panic("a pass isn't at a spot") }
    corner[family] = strip.next
  }

  corner
}

// Adds the flips in a region as a family moves to a nearby offset, in no particular order.
fn Multigrid.add_passes(self, family: Size, to: Offset, region: Region, edit passes: List<Pass>)
    fails Refusal {
  require family < @families.size
  proved require lines.size_of(to - @families[family].offset) <= lines.offset_unit

  claim (old passes).is_prefix_of(passes)
  claim every i in (old passes).size..passes.size {
    @has_pass(passes[i], family, @families[family].offset, to)
  }

  reach = from_steps(to - @families[family].offset).abs()
  for id in @search(region, reach).ids() { @add_passes_over(id, family, to, region, edit passes) }
}

// The same, for just one crossing.
fn Multigrid.add_passes_over(
  self,
  id: TileId,
  family: Size,
  to: Offset,
  region: Region,
  edit passes: List<Pass>,
) fails Refusal {
  require family < @families.size
  proved require lines.size_of(to - @families[family].offset) <= lines.offset_unit

  claim (old passes).is_prefix_of(passes)
  claim every i in (old passes).size..passes.size {
    @has_pass(passes[i], family, @families[family].offset, to)
  }

  if id.first.family == family or id.second.family == family { return }

  // A line that's too close at `to` counts in just one of the two legs that meet there, since both
  // take the same guess.
  (first, second, moving) = (@placed(id.first), @placed(id.second), @families[family])
  before = lines.locate(first, second, moving) else fail :too_far
  after = lines.locate(first, second, Family { ..moving, offset: to }) else fail :too_far
  for number in min(before.next, after.next)..max(before.next, after.next) {
    proof lines.line_is_passing(first, second, moving, to, before.next, after.next, number)
    if @pass_in(region, Line { family, number }, id, to > moving.offset) is some(pass) {
      passes.push(pass)
    }
  }
}

// What happens when a line passes over a crossing, if it shows in the region.
fn Multigrid.pass_in(self, region: Region, line: Line, id: TileId, is_rising: Bool) -> Pass?
    fails Refusal {
  proved require @is_trio([line, id.first, id.second])
  proved require lines.is_near(@placed(id.first), @placed(id.second), @placed(line))
  proved require is_rising == (lines.gap(@placed(id.first), @placed(id.second), @placed(line)) < 0)

  claim if succeeds and result is some(pass) {
    pass.lines == [line, id.first, id.second]
      and @is_timed(pass, @families[line.family].offset, is_rising)
  }

  var crossing = @survey(id)
  crossing.too_close.retain(near => near.family != line.family)
  if not crossing.too_close.is_empty() {
    crossing.too_close.push(line)
    @refuse_if_reached(region, @spot(crossing))
    return none
  }

  trio = [line, id.first, id.second]
  if not @is_in_view(region, trio, crossing.base) { return none }

  (offset, doubt) = lines.meeting_offset(@placed(id.first), @placed(id.second), @placed(line))
  Pass { lines: trio, offset, doubt }
}

// Whether a region meets the inside of a flip's hexagon, given a corner that's beside its crossing.
fn Multigrid.is_in_view(self, region: Region, trio: [Line; 3], base: [Int]) -> Bool {
  proved require @is_trio(trio) and @is_in_range(base)

  (one, other) = (@inner_corner(base, trio, true), @inner_corner(base, trio, false))
  [a, b, c] = trio
  edges = [@edge(a.family).point(), @edge(b.family).point(), @edge(c.family).point()]
  hexagon = Zonogon { center: @position(one).plus(@position(other)).point() / 2.0, edges }
  if region.overlaps(hexagon) { return true }
  if not region.touches(hexagon) { return false }

  // Rounding isn't quite the same for a tile, and none that's in the region may move unlisted.
  @tiles_around(one, trio).any(tile => @overlaps(region, tile))
    or @tiles_around(other, trio).any(tile => @overlaps(region, tile))
}

// The corner for the small triangle among three lines, given which side of the first line the other
// two cross on. That settles which side of each of them the triangle is on too.
fn Multigrid.inner_corner(self, base: [Int], trio: [Line; 3], is_left_of_first: Bool) -> Corner {
  proved require @is_trio(trio) and @is_in_range(base)

  claim @is_in_range(result) and @is_inner(result, trio, is_left_of_first)
  claim every family in 0..base.size { is_among(family, trio) or result[family] == base[family] }

  [a, b, c] = [trio[0].family, trio[1].family, trio[2].family]
  turns_left = [@sine(b, c) > 0, @sine(c, a) > 0, @sine(a, b) > 0]
  var corner = copy base
  for i, line in trio {
    is_left = is_left_of_first == (turns_left[i] == turns_left[0])
    corner[line.family] = line.number + Int(is_left)
  }

  corner
}

fn Multigrid.tiles_around(self, corner: [Int], trio: [Line; 3]) -> [Tile; 3] {
  proved require @is_trio(trio) and @is_in_range(corner)

  claim has_ids_of(result, trio) and every index in 0..3 { @is_laid_at(result[index], corner) }

  [a, b, c] = trio
  [@tile_at(corner, b, c), @tile_at(corner, a, b), @tile_at(corner, a, c)]
}

// The tile of two lines that has this corner.
fn Multigrid.tile_at(self, corner: [Int], a: Line, b: Line) -> Tile {
  proved require a.family != b.family and @is_in_range(corner)

  claim result.id == TileId(a, b) and @is_laid_at(result, corner)

  var base = copy corner
  base[a.family] = a.number
  base[b.family] = b.number
  @lay_tile(TileId(a, b), base)
}

// Two flips of one tile have to be made in the right order. If that's too close to call, then so is
// the place where their four lines come together.
fn Multigrid.check_order(self, passes: [Pass]) fails Refusal {
  proved require every pass in passes { @is_trio(pass.lines) }
  proved require is_one_way(passes, true) or is_one_way(passes, false)

  claim if succeeds { are_apart(passes, passes.size) }

  // It's only refused for a real tie, and the spot names the lines of both flips.
  claim if fails Refusal.too_close(spot) {
    any earlier in passes {
      any later in passes { earlier.is_tied(later, spot.lines) }
    }
  }

  var latest = Map<TileId, Size>()
  for index, pass in passes {
    invariant are_apart(passes, index) and has_latest(passes, index, 0, latest)

    for slot, id in pass.ids() {
      invariant has_latest(passes, index, slot, latest)

      if latest.get(id) is some(previous) {
        earlier = passes[previous]
        if (pass.offset - earlier.offset).abs() <= pass.doubt + earlier.doubt {
          meeting = pass.lines + earlier.lines.filter(line => not pass.lines.has(line))
          spot = @spot_of(meeting, @corner_beside(pass.lines))
          prove every line: Line {
            meeting.has(line) == (earlier.lines.has(line) or pass.lines.has(line))
          }

          prove every line: Line { spot.lines.has(line) == meeting.has(line) }
          fail :too_close(spot)
        }
      }

      latest[id] = index
    }
  }
}

// The claims are written in terms of these definitions, which are never built.

// Whether a slide moves just one offset, to its target or part of the way, and its flips are true
// ones, in order.
pub spec fn Multigrid.is_slide(self, slide: Slide, family: Int, to: F64) -> Bool {
  is_rising = @is_below(slide.grid, family)
  @is_moved(slide.grid, family)
    and to_steps(to) is some(end)
    and (if slide.is_at_target {
      slide.grid.families[family].offset == end
    } else {
      is_between(@families[family].offset, slide.grid.families[family].offset, end)
    })
    and (every flip in slide.flips { @has_flip(flip, family, is_rising) })
    // Each flip's line meets the crossing on the way, and does so at the offset that it gives.
    and (every flip in slide.flips {
      @meets_between(flip.lines, @families[family].offset, slide.grid.families[family].offset)
        and any steps: Int {
          identical(flip.offset, from_steps(steps)) and @meets_between(flip.lines, steps, steps)
        }
    })
    and every j in 0..slide.flips.size {
      every i in 0..j { @is_in_order(slide.flips[i], slide.flips[j], is_rising) }
    }
}

pub spec fn is_between(start: Int, offset: Int, end: Int) -> Bool {
  start < offset < end or start > offset > end
}

// Whether another grid is this one, but for one family's offset.
pub spec fn Multigrid.is_moved(self, other: Multigrid, family: Int) -> Bool {
  0 <= family < @families.size
    and other.families.size == @families.size
    and every i in 0..@families.size {
      other.families[i].direction == @families[i].direction
        and (i == family or other.families[i].offset == @families[i].offset)
    }
}

pub spec fn Multigrid.is_below(self, other: Multigrid, family: Int) -> Bool {
  @is_moved(other, family) and @families[family].offset < other.families[family].offset
}

// Whether a flip changes just one corner, and has the tiles that `tile` gives at every offset
// that's near enough to it.
pub spec fn Multigrid.has_flip(self, flip: Flip, family: Int, is_rising: Bool) -> Bool {
  opaque
  flip.lines[0].family == family
    and @is_trio(flip.lines)
    and has_ids_of(flip.before, flip.lines)
    and has_ids_of(flip.after, flip.lines)
    and (every index in 0..3 { @is_laid(flip.before[index]) and @is_laid(flip.after[index]) })
    and loses_only(flip.before, flip.after, flip.removed)
    and loses_only(flip.after, flip.before, flip.added)
    and every grid: Multigrid {
      if @is_moved(grid, family) and grid.is_uncut(flip.lines) { grid.agrees_with(flip, is_rising) }
    }
}

// Whether these are a line and the two of a crossing, from three of the grid's families.
pub spec fn Multigrid.is_trio(self, trio: [Line; 3]) -> Bool {
  [a, b, c] = [trio[0].family, trio[1].family, trio[2].family]
  a < @families.size and b < c < @families.size and a != b and a != c
}

// The crossing of the two lines other than `trio[index]`, in the order of a flip's tiles.
pub spec fn crossing_of(trio: [Line; 3], index: Int) -> TileId {
  require trio[0].family != trio[1].family,
    trio[0].family != trio[2].family,
    trio[1].family != trio[2].family

  if index == 0 {
    TileId(trio[1], trio[2])
  } else if index == 1 {
    TileId(trio[0], trio[1])
  } else {
    TileId(trio[0], trio[2])
  }
}

pub spec fn has_ids_of(tiles: [Tile; 3], trio: [Line; 3]) -> Bool {
  require trio[0].family != trio[1].family,
    trio[0].family != trio[2].family,
    trio[1].family != trio[2].family

  every index in 0..3 { tiles[index].id == crossing_of(trio, index) }
}

// Whether a corner is shared by three tiles, and is the only one of theirs that three others lack.
pub spec fn loses_only(tiles: [Tile; 3], others: [Tile; 3], lost: Corner) -> Bool {
  opaque
  every tile in tiles {
    tile.corners().has(lost) and every corner in tile.corners() {
      (corner == lost) == not any other in others { other.corners().has(corner) }
    }
  }
}

// Whether no fourth line cuts the triangle among three, as none does near a flip's offset.
pub spec fn Multigrid.is_uncut(self, trio: [Line; 3]) -> Bool {
  @is_trio(trio) and every line: Line {
    if line.family < @families.size and not trio.has(line) {
      every index in 1..3 {
        (@exact_gap(crossing_of(trio, index), line) < 0)
          == (@exact_gap(crossing_of(trio, 0), line) < 0)
      }
    }
  }
}

// Whether this grid's tiles are a flip's `before` if its line is short of the crossing, and
// otherwise its `after`.
pub spec fn Multigrid.agrees_with(self, flip: Flip, is_rising: Bool) -> Bool {
  require @is_trio(flip.lines)

  is_short = (@exact_gap(crossing_of(flip.lines, 0), flip.lines[0]) < 0) == is_rising
  tiles = if is_short { flip.before } else { flip.after }
  every index in 0..3 { @has_no_other(tiles[index]) }
}

// Whether any tile that this grid has with the same identity is just this one.
pub spec fn Multigrid.has_no_other(self, tile: Tile) -> Bool {
  opaque
  every own: Tile {
    if @has_tile(own) and own.id == tile.id { identical(own, tile) }
  }
}

// Whether the first of three lines comes within the margin of the others' crossing, as its offset
// goes from one value to another.
pub spec fn Multigrid.meets_between(self, trio: [Line; 3], from: Int, to: Int) -> Bool {
  @is_trio(trio)
    and lines.meets_between(
      @placed(trio[1]),
      @placed(trio[2]),
      @placed(trio[0]),
      min(from, to),
      max(from, to),
    )
}

// Whether one flip may be listed before another. If they share a tile, exact arithmetic has to have
// an offset at which the first has happened and the second hasn't.
pub spec fn Multigrid.is_in_order(self, first: Flip, second: Flip, is_rising: Bool) -> Bool {
  opaque
  (low, high) = if is_rising { (first, second) } else { (second, first) }
  low.offset <= high.offset
    and @is_trio(low.lines)
    and @is_trio(high.lines)
    and (not first.shares_tile(second) or any offset: Int {
      @gap_at(low.lines, offset) > 0 and @gap_at(high.lines, offset) < 0
    })
}

pub spec fn Multigrid.gap_at(self, trio: [Line; 3], offset: Int) -> Int {
  require @is_trio(trio)

  lines.gap_at(@placed(trio[1]), @placed(trio[2]), @placed(trio[0]), offset)
}

pub spec fn Flip.shares_tile(self, other: Flip) -> Bool {
  any i in 0..3 {
    any j in 0..3 { @before[i].id == other.before[j].id }
  }
}
