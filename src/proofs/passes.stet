// Why a slide's passes are on its way, and in their exact order.

part of multigrid

// Whether a pass is one of those on the way from one offset to another.
spec fn Multigrid.has_pass(self, pass: Pass, family: Int, from: Int, to: Int) -> Bool {
  pass.lines[0].family == family
    and @meets_between(pass.lines, from, to)
    and @is_timed(pass, from, from < to)
}

// Whether these passes are on the way to an offset, and in order.
spec fn Multigrid.has_passes(self, passes: [Pass], family: Size, end: Int) -> Bool {
  require family < @families.size

  start = @families[family].offset
  (every pass in passes { @has_pass(pass, family, start, end) })
    and is_one_way(passes, start < end)
    and are_apart(passes, passes.size)
}

// Whether a pass has its flip's offset, which is on the way from another.
spec fn Multigrid.is_timed(self, pass: Pass, from: Int, is_rising: Bool) -> Bool {
  trio = pass.lines
  @is_trio(trio)
    and lines.meets_within(
      @placed(trio[1]),
      @placed(trio[2]),
      @placed(trio[0]),
      pass.offset,
      pass.doubt,
    )
    and if is_rising { pass.offset >= from } else { pass.offset <= from }
}

// A pass on one leg of a slide is a pass of the whole slide.
proof fn pass_is_kept(
  leg: Multigrid,
  grid: Multigrid,
  pass: Pass,
  family: Int,
  at: Int,
  next: Int,
  start: Int,
  end: Int,
) {
  require leg.has_pass(pass, family, at, next), grid.is_moved(leg, family)
  require start <= at < next <= end or start >= at > next >= end

  claim grid.has_pass(pass, family, start, end)

  trio = pass.lines
  (a, b, c) = (grid.placed(trio[1]), grid.placed(trio[2]), grid.placed(trio[0]))
  lines.gap_grows_with_offset(a, b, c, min(start, end), min(at, next))
  lines.gap_grows_with_offset(a, b, c, max(at, next), max(start, end))
}

spec fn is_one_way(passes: [Pass], is_rising: Bool) -> Bool {
  (every pass in passes { pass.doubt >= 0 }) and every j in 0..passes.size {
    every i in 0..j {
      if is_rising {
        passes[i].offset <= passes[j].offset
      } else {
        passes[i].offset >= passes[j].offset
      }
    }
  }
}

spec fn Pass.shares_tile(self, other: Pass) -> Bool {
  any i in 0..3 {
    any j in 0..3 { @ids()[i] == other.ids()[j] }
  }
}

spec fn Pass.is_apart(self, other: Pass) -> Bool {
  lines.size_of(@offset - other.offset) > @doubt + other.doubt
}

// Whether two flips of one tile are too close to put in order, and these are their lines.
spec fn Pass.is_tied(self, other: Pass, meeting: [Line]) -> Bool {
  opaque
  @shares_tile(other) and not @is_apart(other) and every line: Line {
    meeting.has(line) == (@lines.has(line) or other.lines.has(line))
  }
}

// Whether each two of the first few passes are clearly apart, if they share a tile.
spec fn are_apart(passes: [Pass], count: Int) -> Bool {
  count <= passes.size and every j in 0..count {
    every i in 0..j {
      not passes[i].shares_tile(passes[j]) or passes[i].is_apart(passes[j])
    }
  }
}

// Whether a Map has each tile's latest pass, up to a tile of the one at `index`, and the tile's
// earlier passes are apart from that.
spec fn has_latest(passes: [Pass], index: Int, slot: Int, latest: Map<TileId, Size>) -> Bool {
  (every id, last in latest {
    last <= index and last < passes.size and any k in 0..3 { passes[last].ids()[k] == id }
  })
    and every i in 0..passes.size {
      every k in 0..3 {
        if i < index or (i == index and k < slot) {
          latest.get(passes[i].ids()[k]) is some(last)
            and last < passes.size
            and (last == i or (last > i and passes[i].is_apart(passes[last])))
        }
      }
    }
}

proof fn steps_keep_order(low: Int, high: Int) {
  require Int.min_value() <= low <= high <= Int.max_value()

  claim from_steps(low) <= from_steps(high)
}

proof fn order_is_exact(
  grid: Multigrid,
  first: Pass,
  second: Pass,
  earlier: Flip,
  later: Flip,
  family: Int,
  start: Int,
  end: Int,
) {
  require grid.has_pass(first, family, start, end), grid.has_pass(second, family, start, end)
  require if start < end { first.offset <= second.offset } else { first.offset >= second.offset }
  require not first.shares_tile(second) or first.is_apart(second)
  require grid.is_flip_of(earlier, first, start < end), grid.is_flip_of(later, second, start < end)

  claim grid.is_in_order(earlier, later, start < end)

  (low, high) = if start < end { (first, second) } else { (second, first) }
  steps_keep_order(low.offset, high.offset)
  if first.is_apart(second) {
    (between, trio) = (low.offset + low.doubt, high.lines)
    lines.gap_grows_with_offset(
      grid.placed(trio[1]),
      grid.placed(trio[2]),
      grid.placed(trio[0]),
      between,
      high.offset - high.doubt,
    )
  }
}
