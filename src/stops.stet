// Where a count stops a slide. It has to be at an offset where the region has a tiling, for the
// flips to lead to and the next slide to start from.

part of multigrid

// How many flips a slide has made when it stops, and its offset then.
data Stop { made: Size, offset: Offset }

// Where to stop among all of a slide's flips, or none if it goes on to its target. There's no room
// between flips that happen at once, or very nearly, so it makes them all.
fn Multigrid.stop_after(
  self,
  count: Int,
  passes: [Pass],
  family: Size,
  is_rising: Bool,
  region: Region,
) -> Stop? {
  require count >= 1

  for made in count..passes.size {
    last = passes[made - 1].offset
    var stop = Stop { made, offset: halfway(last, passes[made].offset) }
    while stop.is_clear(passes, is_rising) {
      if @moved(family, stop.offset).has_tiling(region) { return stop }

      // A hexagon that only touches the border isn't listed, but it's a spot while it flips.
      stop.offset = halfway(last, stop.offset)
    }
  }

  none
}

fn Multigrid.has_tiling(self, region: Region) -> Bool {
  @check_region(region) catch _ { return false }
  true
}

// It's rounded to a float, as every offset that's given is, so that `offsets` loses nothing.
fn halfway(from: Int, to: Int) -> Offset {
  to_steps(from_steps((from + to) / 2)) else panic("a slide's flips are between its ends")
}

// Whether the flips that were made are behind it beyond doubt, and the rest are ahead. The nearest
// are tried first, since they rule most stops out, but one that's further off may have more doubt.
fn Stop.is_clear(self, passes: [Pass], is_rising: Bool) -> Bool {
  for i in reverse 0..@made {
    if @lead(passes[i].offset, is_rising) <= passes[i].doubt { return false }
  }

  passes[@made..].all(pass => @lead(pass.offset, is_rising) < -pass.doubt)
}

// How far it is past an offset, going the way that the slide does.
fn Stop.lead(self, offset: Int, is_rising: Bool) -> Int {
  if is_rising { @offset - offset } else { offset - @offset }
}
