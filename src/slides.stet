// Slides a family's offset. It finds the passes on the way, chooses where to stop, and then lays
// the flips that it has made.

part of multigrid

pub data Slide {
  flips: List<Flip>,
  grid: Multigrid,     // The grid that the slide ends at.
  is_at_target: Bool,  // It's false if a count stopped the slide on the way.
}

// Slides one family's offset to a new value, and lists each flip whose hexagon overlaps the window,
// in the order that they happen. Flips that happen at once share no tile, so any order does for
// them.
//
// With a count, it stops once it has made that many flips, halfway to the next. It can't stop among
// flips that happen at once, so it makes the rest of those too.
//
// It's refused if a spot reaches the window at the start or the target, or a spot of the other
// families does on the way, even if a count would have stopped it sooner.
pub fn Multigrid.slide(self, family: Int, to: F64, window: Window, count: Int? = none) -> Slide
    fails Refusal {
  claim if succeeds {
    @is_slide(result, family, to) and (result.is_at_target or count is not none)
  }

  claim if succeeds {
    @has_no_spot(:window(window)) and result.grid.has_no_spot(:window(window))
  }

  @slide_in(family, to, :window(window), count)
}

// The same for a panel. A flip is listed if its hexagon overlaps the panel.
pub fn Multigrid.panel_slide(self, family: Int, to: F64, panel: Panel, count: Int? = none) -> Slide
    fails Refusal {
  claim if succeeds {
    @is_slide(result, family, to) and (result.is_at_target or count is not none)
  }

  claim if succeeds {
    @has_no_spot(:panel(panel)) and result.grid.has_no_spot(:panel(panel))
  }

  @slide_in(family, to, :panel(panel), count)
}

fn Multigrid.slide_in(self, family: Int, to: F64, region: Region, count: Int?) -> Slide
    fails Refusal {
  claim if succeeds {
    @is_slide(result, family, to) and (result.is_at_target or count is not none)
  }

  claim if succeeds { @has_no_spot(region) and result.grid.has_no_spot(region) }
  claim if succeeds and not result.is_at_target and to_steps(to) is some(target) {
    if @passes_in_order(family, target, region) returns whole {
      @is_divided(
        whole,
        Stop { made: result.flips.size, offset: result.grid.families[family].offset },
        @families[family].offset < target,
      )
    }
  }

  if count is some(wanted) and wanted < 1 { fail :bad_count }
  @check_family(family)
  end = to_steps(to) else fail :bad_offset
  var passes = @passes_in_order(family, end, region)
  var offset = end
  if count is some(wanted) and @stop_after(wanted, passes, family, end, region) is some(stop) {
    proof stop_is_exact(self, stop, passes, family, end)
    passes.truncate(stop.made)
    offset = stop.offset
  }

  flips = @flips_of(passes, family, offset)
  Slide { flips, grid: @moved(family, offset), is_at_target: offset == end }
}

fn Multigrid.moved(self, family: Size, offset: Offset) -> Multigrid {
  claim @is_moved(result, family) and result.families[family].offset == offset

  var families = @families
  families[family].offset = offset
  Multigrid { families }
}

// The claims are written in terms of these definitions, which are never built.

// Whether a slide moves just one offset, to its target or part of the way, and its flips are true
// ones, in order.
pub spec fn Multigrid.is_slide(self, slide: Slide, family: Int, to: F64) -> Bool {
  is_rising = @is_below(slide.grid, family)
  @is_moved(slide.grid, family)
    and to_steps(to) is some(end)
    and (if slide.is_at_target {
      slide.grid.families[family].offset == end
    } else {
      is_between(@families[family].offset, slide.grid.families[family].offset, end)
    })
    and (every flip in slide.flips { @has_flip(flip, family, is_rising) })
    // Each flip's line meets the crossing on the way, and does so at the offset that it gives.
    and (every flip in slide.flips {
      @meets_between(flip.lines, @families[family].offset, slide.grid.families[family].offset)
        and any steps: Int {
          identical(flip.offset, from_steps(steps)) and @meets_between(flip.lines, steps, steps)
        }
    })
    and every j in 0..slide.flips.size {
      every i in 0..j { @is_in_order(slide.flips[i], slide.flips[j], is_rising) }
    }
}

pub spec fn is_between(start: Int, offset: Int, end: Int) -> Bool {
  start < offset < end or start > offset > end
}

// Whether another grid is this one, but for one family's offset.
pub spec fn Multigrid.is_moved(self, other: Multigrid, family: Int) -> Bool {
  0 <= family < @families.size
    and other.families.size == @families.size
    and every i in 0..@families.size {
      other.families[i].direction == @families[i].direction
        and (i == family or other.families[i].offset == @families[i].offset)
    }
}

pub spec fn Multigrid.is_below(self, other: Multigrid, family: Int) -> Bool {
  @is_moved(other, family) and @families[family].offset < other.families[family].offset
}
