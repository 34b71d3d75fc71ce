// Sifts out the crossings that a search proposes, but whose tiles are clear of the region.
//
// A search allows for the furthest that a tile can stray, which is about a third of the order. Most
// stray far less, so around a narrow region nearly all that it proposes miss. But between two
// places on a line, each family's number only rises or only falls, which puts a rectangle around
// that piece of its ribbon. So each ribbon is halved until its pieces are in the region, out of it
// or short. Like the search, this uses floats, and keeps whatever it's in doubt about.

part of multigrid

data Sieve {
  extent: Extent,
  spare: F64,  // How far outside the region a tile is still kept.
  families: List<FloatFamily>,
  least_sine: F64,  // Between any two families.
}

data FloatFamily { edge: Point, offset: F64 }

// The parts of a line whose crossings are kept. A place on it goes by d, which is how far from the
// origin the guide's line would be that crossed there.
data Sifted {
  line: Line,
  levels: List<Level>,  // One for each family.

  // A line that's further than this from a crossing isn't too close to it, whatever the rounding.
  doubt: F64,
  kept: List<(F64, F64)>,  // Ranges of d, in order.
}

// A family's line would cross at d if its number were `start + d * slope`.
data Level {
  start: F64,
  slope: F64,
  edge: Point,
  travel: Point,  // The edge's size along each axis, with the slope's sign.
}

// Where a ribbon has got to, at some place on its line.
data Mark {
  d: F64,
  middle: Point,  // Of the edge that it's crossing.
  travel: Point,  // How far it has gone along each axis, counting both ways, from some fixed start.
  blur: F64,      // How far out those may be, for lines that cross too near to call.
}

// A piece isn't halved if it has just one crossing, whose edge goes at most √2 along the two axes.
const one_edge = 1.5

// Nor is it if it's this much of its span, or a vast region would take forever to be refused.
const least_share = 1e-6

// More than the steps that round a piece's rectangle, apart from the adding up: making an edge a
// float, multiplying it, and the few from two marks to the rectangle's sides.
const other_steps = 16.0

// More than a tile can be clear of a region and still be said to touch it.
const most_rounding = 0.01

// A line that slides by up to `reach` moves a tile by a whole edge, or not at all.
fn Multigrid.sieve(self, region: Region, reach: F64) -> Sieve {
  families = List.filled_by(@families.size, family => {
    FloatFamily { edge: @edge(family).point(), offset: from_steps(@families[family].offset) }
  })

  var least_sine = lines.sine_unit
  for second in 0..@families.size {
    for first in 0..second { least_sine = min(least_sine, @sine(first, second).abs()) }
  }

  Sieve {
    extent: region.extent(),
    spare: reach.ceil() + most_rounding,
    families,
    least_sine: F64(least_sine) / F64(lines.sine_unit),
  }
}

// The spans are the ranges of d, in order, outside which the line's ribbon can't reach the region.
fn Sieve.sift(self, line: Line, guide: Size, spans: [(F64, F64)]) -> Sifted {
  claim result.line == line

  own = @families[line.family]
  (across, distance) = (@families[guide].edge, F64(line.number) + own.offset)
  along = Point { x: -own.edge.y, y: own.edge.x }
  sine = plane.level(across, along)
  (start, step) = (Point { x: across.y, y: -across.x } * (distance / sine), along / sine)
  var levels = @families.map(family => {
    FloatFamily { edge, offset, .. } = family
    slope = plane.level(edge, step)
    travel = Point { x: edge.x.copysign(slope), y: edge.y.copysign(slope) }
    Level { start: plane.level(edge, start) - offset, slope, edge, travel }
  })

  // The line's own family has no crossings on it. A mark goes by the corner that's to its right.
  levels[line.family].start = F64(line.number) - 0.5
  levels[line.family].slope = 0.0

  // No crossing in the spans is further than this from the origin. The doubt is over twice the
  // margin at the least sine, and several times the rounding.
  size = (distance.abs() + (spans.map(span => max(-span.0, span.1)).max() else 0.0)) / sine.abs()
  doubt = (1e-11 + 1e-17 * size) / @least_sine + 1e-14 * size
  var sifted = Sifted { line, levels, doubt, kept: [] }

  // A mark's sums have a term for each family, so they can reach `count` times the size. Each term
  // that's added may round that by an epsilon, as may each other step, at both ends of a piece.
  count = F64(@families.size)
  steps = count + other_steps
  spare = @spare + 2.0 * count * steps * F64.epsilon() * (size + F64(lines.max_offset))

  // The ribbon has a width too.
  width = Point { x: own.edge.x.abs() + 2.0 * spare, y: own.edge.y.abs() + 2.0 * spare }

  var ahead = List<Mark>()
  for (low, high) in spans {
    least = max(doubt, least_share * (high - low))
    var from = sifted.mark(low)
    ahead.push(sifted.mark(high))
    while ahead.last() is some(to) {
      place = @extent.place_of(bounds_between(from, to, width))
      is_long = plane.magnitude(to.travel - from.travel) > one_edge and to.d - from.d > least
      if place is :on_border and is_long {
        ahead.push(sifted.mark((from.d + to.d) / 2.0))
        continue
      }

      if place is not :outside { sifted.keep(from.d, to.d) }
      from = to
      _ = ahead.pop()
    }
  }

  sifted
}

fn Sifted.keep(edit self, low: F64, high: F64) {
  if edit @kept.last() is some(last) and last.1 == low {
    last.1 = high
  } else {
    @kept.push((low, high))
  }
}

fn Sifted.mark(self, d: F64) -> Mark {
  var corner = Point { x: 0.0, y: 0.0 }, travel = Point { x: 0.0, y: 0.0 }, close = 0
  for level in @levels {
    passed = level.start + d * level.slope
    next = passed.ceil()
    corner += level.edge * next
    travel += level.travel * next
    if (next - passed - 0.5).abs() >= 0.5 - @doubt { close += 1 }
  }

  middle = corner + @levels[@line.family].edge / 2.0
  Mark { d, middle, travel, blur: F64(close) * (1.0 + @doubt) }
}

// A rectangle around a ribbon's tiles and spots, in whatever order it crosses the lines on the way.
fn bounds_between(from: Mark, to: Mark, width: Point) -> Window {
  size = to.travel - from.travel + width
  blur = 2.0 * (from.blur + to.blur)
  Window.around((from.middle + to.middle) / 2.0, size.x + blur, size.y + blur)
}

// Whether the line's crossing with another may reach the region.
fn Sifted.keeps(self, other: Line) -> Bool {
  Level { start, slope, .. } = @levels[other.family]
  (at, blur) = ((F64(other.number) - start) / slope, @doubt / slope.abs())
  next = @kept.partition_point(range => range.1 < at - blur)
  next < @kept.size and @kept[next].0 <= at + blur
}
