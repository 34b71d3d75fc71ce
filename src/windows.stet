// Finds the tiles of a window directly, in a time that doesn't depend on where the window is.
//
// The crossing at p becomes a tile near M p + shift, where M is the sum of e eᵀ over the families'
// edges e. The tile, or the spot, is never further from there than half of each edge put together.
// So the search widens the window by that much, and works back to the line numbers that can reach
// it. It uses floats, since it only proposes crossings, and a few too many do no harm.

part of multigrid

// The tiles that overlap a window, in order of their identities. One that only touches the border
// is left out. The window is refused if a spot overlaps or touches it.
pub fn Multigrid.tiles(self, window: Window) -> List<Tile> fails Refusal {
  // A tile is the same in every window, since it's the one that its identity alone gives.
  claim if succeeds {
    every tile in result { @has_tile(tile) }
  }

  if not window.is_valid() { fail :bad_window }

  var tiles = List<Tile>()
  @search(window).each_id(id => {
    if @tile_in(window, id) is some(tile) { tiles.push(tile) }
  })

  tiles
}

// The tile with this identity, if it overlaps the window.
fn Multigrid.tile_in(self, window: Window, id: TileId) -> Tile? fails Refusal {
  claim if succeeds and result is some(tile) { @has_tile(tile) }

  crossing = @survey(id)
  if not crossing.too_close.is_empty() {
    @refuse_if_reached(window, @spot(crossing))
    return none
  }

  tile = @lay_tile(id, take crossing.base)
  if @overlaps(window, tile) { tile } else { none }
}

fn Multigrid.overlaps(self, window: Window, tile: Tile) -> Bool {
  edges = [@edge(tile.id.first.family).point(), @edge(tile.id.second.family).point()]
  Zonogon { center: tile.center(), edges }.overlaps(window)
}

fn Multigrid.refuse_if_reached(self, window: Window, spot: Spot) fails Refusal {
  edges = spot.lines.map(line => @edge(line.family).point())
  if Zonogon { center: spot.center, edges }.touches(window) { fail :too_close(spot) }
}

data Search {
  grid: read Multigrid,
  area: Window,          // Where M p has to be.
  courses: List<Point>,  // M times each family's direction, which is the way that its ribbons run.
  determinant: F64,      // Of M.
}

// The numbers from `first` to `last`, of which there may be none.
data Numbers { first: LineNumber, last: LineNumber }

const no_numbers = Numbers { first: 1, last: 0 }

fn Multigrid.search(self, window: Window) -> Search {
  zero = Point { x: 0.0, y: 0.0 }
  var courses = List.filled(@families.size, zero), determinant = 0.0, shift = zero, stray = zero
  for family, offset in @offsets() {
    edge = @edge(family).point()
    shift += edge * (0.5 - offset)
    stray += Point { x: edge.x.abs(), y: edge.y.abs() } / 2.0
    for other in 0..@families.size {
      sine = @float_sine(family, other)
      courses[other] += edge * sine
      determinant += sine * sine / 2.0
    }
  }

  area = Window {
    left: window.left - shift.x,
    bottom: window.bottom - shift.y,
    right: window.right - shift.x,
    top: window.top - shift.y,
  }

  stray += Point { x: 1.0, y: 1.0 } * slack(plane.extent(area))
  Search { grid: self, area: plane.widened(area, stray), courses, determinant }
}

fn Multigrid.float_sine(self, from: Size, to: Size) -> F64 {
  F64(@sine(from, to)) / F64(lines.sine_unit)
}

// Far more than the search's rounding, on numbers of this size.
fn slack(size: F64) -> F64 { 1e-6 + 1e-12 * size }

// Visits the crossings whose tiles or spots may reach the window, in order of their identities.
fn Search.each_id(self, visit: fn(TileId) fails Refusal) fails Refusal {
  for family in 0..@courses.size {
    firsts = @lines_of(family)
    for first_number in firsts.first..=firsts.last {
      first = Line { family, number: first_number }
      for other in family + 1..@courses.size {
        seconds = @lines_across(first, other)
        for number in seconds.first..=seconds.last {
          visit(TileId { first, second: Line { family: other, number } })
        }
      }
    }
  }
}

// The lines of a family whose ribbons may reach the window.
fn Search.lines_of(self, family: Size) -> Numbers fails Refusal {
  (low, high) = plane.span_across(@area, @courses[family], Point { x: 0.0, y: 0.0 })
  @numbers_between(family, low / @determinant, high / @determinant)
}

// The lines of a family that may cross this line in the window.
fn Search.lines_across(self, line: Line, family: Size) -> Numbers fails Refusal {
  // If the other line is d from the origin, their crossing has M p = start + d * step.
  sine = @grid.float_sine(line.family, family)
  distance = F64(line.number) + from_steps(@grid.families[line.family].offset)
  start = @courses[family] * (distance / sine)
  step = -@courses[line.family] / sine

  area = plane.widened(@area, Point { x: 1.0, y: 1.0 } * slack(plane.magnitude(start)))
  (low, high) = plane.clip(area, start, step) else return no_numbers
  @numbers_between(family, low, high)
}

// The lines of a family whose distances from the origin are in a range.
fn Search.numbers_between(self, family: Size, low: F64, high: F64) -> Numbers fails Refusal {
  offset = from_steps(@grid.families[family].offset)
  first = (low - offset).ceil().to_int(-lines.max_line, lines.max_line) else fail :too_far
  last = (high - offset).floor().to_int(-lines.max_line, lines.max_line) else fail :too_far
  Numbers { first, last }
}
