// Where a count stops a slide.

part of multigrid

// How many flips a slide has made when it stops, and its offset then.
data Stop { made: Size, offset: Offset }

// Where to stop among all of a slide's flips, or none if it goes on to its target.
fn stop_after(count: Int, passes: [Pass]) -> Stop? {
  require count >= 1

  if count >= passes.size { return none }
  Stop { made: count, offset: halfway(passes[count - 1].offset, passes[count].offset) }
}

// It's rounded to a float, as every offset that's given is, so that `offsets` loses nothing.
fn halfway(from: Int, to: Int) -> Offset {
  to_steps(from_steps((from + to) / 2)) else panic("a slide's flips are between its ends")
}
