// Where a count stops a slide. It has to be at an offset where the region has a tiling, for the
// flips to lead to and the next slide to start from.

part of multigrid

// How many flips a slide has made when it stops, and its offset then.
data Stop { made: Size, offset: Offset }

// Where to stop among all of a slide's flips, or none if it goes on to its target. There's no room
// between flips that happen at once, or very nearly, so it makes them all.
fn Multigrid.stop_after(
  self,
  count: Int,
  passes: [Pass],
  family: Size,
  end: Offset,
  region: Region,
) -> Stop? {
  require count >= 1, family < @families.size

  claim if result is some(stop) {
    count <= stop.made < passes.size
      and stop.divides(passes, @families[family].offset < end)
      and stop.lead(end, @families[family].offset < end) < 0
      and @moved(family, stop.offset).has_no_spot(region)
  }

  is_rising = @families[family].offset < end
  for made in count..passes.size {
    last = passes[made - 1].offset
    var stop = Stop { made, offset: halfway(last, passes[made].offset) }
    while stop.is_clear(passes, is_rising) and stop.lead(end, is_rising) < 0 {
      if @moved(family, stop.offset).has_tiling(region) { return stop }

      // A hexagon that only touches the border isn't listed, but it's a spot while it flips.
      stop.offset = halfway(last, stop.offset)
    }
  }

  none
}

fn Multigrid.has_tiling(self, region: Region) -> Bool {
  claim if result { @has_no_spot(region) }

  @check_region(region) catch _ { return false }
  true
}

// It's rounded to a float, as every offset that's given is, so that `offsets` loses nothing.
fn halfway(from: Int, to: Int) -> Offset {
  to_steps(from_steps((from + to) / 2)) else panic("a slide's flips are between its ends")
}

// Whether the flips that were made are behind it beyond doubt, and the rest are ahead. The nearest
// are tried first, since they rule most stops out, but one that's further off may have more doubt.
fn Stop.is_clear(self, passes: [Pass], is_rising: Bool) -> Bool {
  require @made <= passes.size

  claim if result { @divides(passes, is_rising) }

  for i in reverse 0..@made {
    if @lead(passes[i].offset, is_rising) <= passes[i].doubt { return false }
  }

  passes[@made..].all(pass => @lead(pass.offset, is_rising) < -pass.doubt)
}

// How far it is past an offset, going the way that the slide does.
fn Stop.lead(self, offset: Int, is_rising: Bool) -> Int {
  if is_rising { @offset - offset } else { offset - @offset }
}

// The claims are written in terms of these definitions, which are never built.

// Whether a slide lists the first flips of a whole one, and no fewer than its count unless that's
// all of them. If it stops short, exact arithmetic has those flips behind it and the rest ahead.
pub spec fn Multigrid.is_start_of(
  self,
  slide: Slide,
  whole: Slide,
  family: Int,
  count: Int,
) -> Bool {
  if slide.is_at_target {
    return identical(slide.grid, whole.grid)
      and slide.flips.size == whole.flips.size
      and every i, flip in slide.flips { identical(flip, whole.flips[i]) }
  }

  @is_moved(slide.grid, family)
    and count <= slide.flips.size < whole.flips.size
    and (every i, flip in slide.flips { identical(flip, whole.flips[i]) })
    and every i, flip in whole.flips {
      @is_on_side(
        flip.lines,
        slide.grid.families[family].offset,
        (i < slide.flips.size) == @is_below(whole.grid, family),
      )
    }
}

// Whether a flip's line is strictly to one side of its crossing at an offset.
pub spec fn Multigrid.is_on_side(self, trio: [Line; 3], offset: Int, is_left: Bool) -> Bool {
  @is_trio(trio) and if is_left { @gap_at(trio, offset) > 0 } else { @gap_at(trio, offset) < 0 }
}
