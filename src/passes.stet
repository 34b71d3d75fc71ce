// Finds where a sliding family's lines pass over the crossings of the others, and in what order.

part of multigrid

// A flip's lines, with the offset at which it happens and how far out that may be, both in steps.
// It has no tiles, since a slide may have millions of these and make only one.
data Pass { lines: [Line; 3], offset: Int, doubt: Int }
  where lines[0].family != lines[1].family
    and lines[0].family != lines[2].family
    and lines[1].family != lines[2].family

// The identities of the tiles that it moves.
fn Pass.ids(self) -> [TileId; 3] { ids_of(@lines) }

// The passes that show in a region during a whole slide, in the order that they happen. Whatever
// can refuse a slide on its way is checked here.
fn Multigrid.passes_in_order(self, family: Size, end: Offset, region: Region) -> List<Pass>
    fails Refusal {
  require family < @families.size

  claim if succeeds {
    @has_no_spot(region) and @moved(family, end).has_no_spot(region)
  }

  claim if succeeds { @has_passes(result, family, end) }

  @check_region(region)
  @moved(family, end).check_region(region)

  start = @families[family].offset
  var passes = @passes_to(family, end, region)
  sort_from(start, edit passes)
  prove every pass in passes { @has_pass(pass, family, start, end) }

  // They're all on one side of the start, so that has sorted them by their offsets.
  prove is_one_way(passes, start < end)
  @check_order(passes)
  passes
}

// The passes that show in a region as a family slides to an offset, in no particular order.
fn Multigrid.passes_to(self, family: Size, end: Offset, region: Region) -> List<Pass>
    fails Refusal {
  require family < @families.size

  claim if succeeds {
    every pass in result { @has_pass(pass, family, @families[family].offset, end) }
  }

  // The crossings that are in view change as the lines move, so it goes at most one line at a time.
  start = @families[family].offset
  var passes = List<Pass>(), at = start
  while at != end {
    next = end.clamp(at - lines.offset_unit, at + lines.offset_unit)
    leg = @moved(family, at)
    leg.add_passes(family, next, region, edit passes)
    prove every pass: Pass {
      if leg.has_pass(pass, family, at, next) { @has_pass(pass, family, start, end) }
    } by {
      if leg.has_pass(pass, family, at, next) {
        pass_is_kept(leg, self, pass, family, at, next, start, end)
      }
    }

    at = next
  }

  passes
}

// Adds the passes for one leg of that, which moves the offset by 1 at most.
fn Multigrid.add_passes(self, family: Size, to: Offset, region: Region, edit passes: List<Pass>)
    fails Refusal {
  require family < @families.size
  proved require lines.size_of(to - @families[family].offset) <= lines.offset_unit

  claim (old passes).is_prefix_of(passes)
  claim every i in (old passes).size..passes.size {
    @has_pass(passes[i], family, @families[family].offset, to)
  }

  reach = from_steps(to - @families[family].offset).abs()
  for id in @search(region, reach).ids() { @add_passes_over(id, family, to, region, edit passes) }
}

// The same, for just one crossing.
fn Multigrid.add_passes_over(
  self,
  id: TileId,
  family: Size,
  to: Offset,
  region: Region,
  edit passes: List<Pass>,
) fails Refusal {
  require family < @families.size
  proved require lines.size_of(to - @families[family].offset) <= lines.offset_unit

  claim (old passes).is_prefix_of(passes)
  claim every i in (old passes).size..passes.size {
    @has_pass(passes[i], family, @families[family].offset, to)
  }

  if id.first.family == family or id.second.family == family { return }

  // A line that's too close at `to` counts in just one of the two legs that meet there, since both
  // take the same guess.
  (first, second, moving) = (@placed(id.first), @placed(id.second), @families[family])
  before = lines.locate(first, second, moving) else fail :too_far
  after = lines.locate(first, second, Family { ..moving, offset: to }) else fail :too_far
  for number in min(before.next, after.next)..max(before.next, after.next) {
    proof lines.line_is_passing(first, second, moving, to, before.next, after.next, number)
    if @pass_in(region, Line { family, number }, id, to > moving.offset) is some(pass) {
      passes.push(pass)
    }
  }
}

// The pass of a line over a crossing, if it shows in the region.
fn Multigrid.pass_in(self, region: Region, line: Line, id: TileId, is_rising: Bool) -> Pass?
    fails Refusal {
  proved require @is_trio([line, id.first, id.second])
  proved require lines.is_near(@placed(id.first), @placed(id.second), @placed(line))
  proved require is_rising == (lines.gap(@placed(id.first), @placed(id.second), @placed(line)) < 0)

  claim if succeeds and result is some(pass) {
    pass.lines == [line, id.first, id.second]
      and @is_timed(pass, @families[line.family].offset, is_rising)
  }

  var crossing = @survey(id, moving: line.family)
  if not crossing.too_close.is_empty() {
    crossing.too_close.push(line)
    @refuse_if_reached(region, @spot(crossing))
    return none
  }

  trio = [line, id.first, id.second]
  if not @is_in_view(region, trio, crossing.base) { return none }

  (offset, doubt) = lines.meeting_offset(@placed(id.first), @placed(id.second), @placed(line))
  Pass { lines: trio, offset, doubt }
}

// Whether a region meets the inside of a flip's hexagon, given a corner that's beside its crossing.
fn Multigrid.is_in_view(self, region: Region, trio: [Line; 3], base: [Int]) -> Bool {
  proved require @is_trio(trio) and @is_in_range(base)

  (one, other) = (@inner_corner(base, trio, true), @inner_corner(base, trio, false))
  [a, b, c] = trio
  edges = [@edge(a.family).point(), @edge(b.family).point(), @edge(c.family).point()]
  hexagon = Zonogon { center: @position(one).plus(@position(other)).point() / 2.0, edges }
  if region.extent().meets_inside(hexagon) { return true }
  if not region.extent().touches(hexagon) { return false }

  // Rounding isn't quite the same for a tile, and none that's in the region may move unlisted.
  @tiles_around(one, trio).any(tile => @is_tile_of(region, tile))
    or @tiles_around(other, trio).any(tile => @is_tile_of(region, tile))
}

fn sort_from(start: Offset, edit passes: List<Pass>) {
  proved require every pass in passes {
    lines.size_of(pass.offset) <= 2 * lines.max_offset * lines.offset_unit
  }

  claim is_permutation(passes, old passes)
  claim every j in 0..passes.size {
    every i in 0..j {
      lines.size_of(passes[i].offset - start) <= lines.size_of(passes[j].offset - start)
    }
  }

  passes.sort_by_int(pass => (pass.offset - start).abs())
}

// Two flips of one tile have to be made in the right order. If that's too close to call, then so is
// the place where their four lines come together.
fn Multigrid.check_order(self, passes: [Pass]) fails Refusal {
  proved require every pass in passes { @is_trio(pass.lines) }
  proved require is_one_way(passes, true) or is_one_way(passes, false)

  claim if succeeds { are_apart(passes, passes.size) }

  // It's only refused for a real tie, and the spot names the lines of both flips.
  claim if fails Refusal.too_close(spot) {
    any earlier in passes {
      any later in passes { earlier.is_tied(later, spot.lines) }
    }
  }

  var latest = Map<TileId, Size>()
  for index, pass in passes {
    invariant are_apart(passes, index) and has_latest(passes, index, 0, latest)

    for slot, id in pass.ids() {
      invariant has_latest(passes, index, slot, latest)

      if latest.get(id) is some(previous) {
        earlier = passes[previous]
        if (pass.offset - earlier.offset).abs() <= pass.doubt + earlier.doubt {
          meeting = pass.lines + earlier.lines.filter(line => not pass.lines.has(line))
          spot = @spot_of(meeting, @corner_beside(pass.lines))
          prove every line: Line {
            meeting.has(line) == (earlier.lines.has(line) or pass.lines.has(line))
          }

          prove every line: Line { spot.lines.has(line) == meeting.has(line) }
          fail :too_close(spot)
        }
      }

      latest[id] = index
    }
  }
}

// The claims are written in terms of these definitions, which are never built.

// Whether the first of three lines comes within the margin of the others' crossing, as its offset
// goes from one value to another.
pub spec fn Multigrid.meets_between(self, trio: [Line; 3], from: Int, to: Int) -> Bool {
  @is_trio(trio)
    and lines.meets_between(
      @placed(trio[1]),
      @placed(trio[2]),
      @placed(trio[0]),
      min(from, to),
      max(from, to),
    )
}

pub spec fn Multigrid.gap_at(self, trio: [Line; 3], offset: Int) -> Int {
  require @is_trio(trio)

  lines.gap_at(@placed(trio[1]), @placed(trio[2]), @placed(trio[0]), offset)
}
