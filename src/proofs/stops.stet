// Why a slide with a count is the start of the whole slide. Both work out the same flips, and a
// stop is further from each than its doubt, so exact arithmetic agrees on which of them have
// happened.

part of multigrid

// A slide with a count is the start of the whole slide, and is refused just as that is.
pub proof fn count_only_stops_a_slide(
  grid: Multigrid,
  family: Int,
  to: F64,
  window: Window,
  count: Int,
) {
  require count >= 1

  claim if grid.slide(family, to, window) returns whole
      and grid.slide(family, to, window, count) returns slide {
    grid.is_start_of(slide, whole, family, count)
  }

  claim not (grid.slide(family, to, window) succeeds
    and grid.slide(family, to, window, count) fails _)
  claim not (grid.slide(family, to, window) fails _
    and grid.slide(family, to, window, count) succeeds)
  claim if grid.slide(family, to, window) fails reason
      and grid.slide(family, to, window, count) fails own {
    identical(own, reason)
  }
}

// The same for a panel.
pub proof fn count_only_stops_a_panel_slide(
  grid: Multigrid,
  family: Int,
  to: F64,
  panel: Panel,
  count: Int,
) {
  require count >= 1

  claim if grid.panel_slide(family, to, panel) returns whole
      and grid.panel_slide(family, to, panel, count) returns slide {
    grid.is_start_of(slide, whole, family, count)
  }

  claim not (grid.panel_slide(family, to, panel) succeeds
    and grid.panel_slide(family, to, panel, count) fails _)
  claim not (grid.panel_slide(family, to, panel) fails _
    and grid.panel_slide(family, to, panel, count) succeeds)
  claim if grid.panel_slide(family, to, panel) fails reason
      and grid.panel_slide(family, to, panel, count) fails own {
    identical(own, reason)
  }
}

// Whether the flips that were made are behind a stop by more than their doubt, and the rest ahead.
spec fn Stop.divides(self, passes: [Pass], is_rising: Bool) -> Bool {
  every i, pass in passes {
    if (i < @made) == is_rising {
      @offset > pass.offset + pass.doubt
    } else {
      @offset < pass.offset - pass.doubt
    }
  }
}

// The same by exact arithmetic.
spec fn Multigrid.is_divided(self, passes: [Pass], stop: Stop, is_rising: Bool) -> Bool {
  every i, pass in passes {
    @is_on_side(pass.lines, stop.offset, (i < stop.made) == is_rising)
  }
}

proof fn stop_is_exact(grid: Multigrid, stop: Stop, passes: [Pass], family: Size, end: Int) {
  require family < grid.families.size, 1 <= stop.made < passes.size

  spec start = grid.families[family].offset

  require grid.has_passes(passes, family, end), stop.divides(passes, start < end)

  claim every i, pass in passes {
    grid.is_on_side(pass.lines, stop.offset, (i < stop.made) == (start < end))
  }

  claim every i in 0..stop.made { grid.has_pass(passes[i], family, start, stop.offset) }
}
