// Finds the tiles of a window directly, in a time that doesn't depend on where the window is.
//
// The crossing at p becomes a tile near M p + shift, where M is the sum of e eᵀ over the families'
// edges e. The tile, or the spot, is never further from there than half of each edge put together.
// So the search widens the window by that much, and works back to the line numbers that can reach
// it. It uses floats, since it only proposes crossings, and a few too many do no harm.
// At a high order there are far too many, so a sieve then thins them out.

part of multigrid

// The tiles that overlap a window, in order of their identities. One that only touches the border
// is left out. The window is refused if a spot overlaps or touches it.
pub fn Multigrid.tiles(self, window: Window) -> List<Tile> fails Refusal {
  // A tile is the same in every window, since it's the one that its identity alone gives.
  claim if succeeds {
    every tile in result { @has_tile(tile) and @overlaps(:window(window), tile) }
  }

  // The order is strict, so no tile is listed twice.
  claim if succeeds {
    every j in 0..result.size {
      every i in 0..j { result[i].id.precedes(result[j].id) }
    }
  }

  // No crossing that the search proposes leaves a hole, whether as a missing tile or as a spot.
  claim if succeeds {
    every id: TileId {
      if @window_search(window, 0.0).proposes(id) { @is_settled(:window(window), id, result) }
    }
  }

  // A spot refuses the window if it reaches it, and only then.
  claim if succeeds { @has_no_spot(:window(window)) }
  claim if fails Refusal.too_close(spot) {
    any id: TileId { @is_refused_at(:window(window), id, spot) }
  }

  claim (fails Refusal.bad_window) == not window.is_valid()

  if not window.is_valid() { fail :bad_window }

  var tiles = List<Tile>()
  for id in @window_search(window, 0.0).ids() {
    invariant every j in 0..tiles.size {
      every i in 0..j { tiles[i].id.precedes(tiles[j].id) }
    }

    invariant every tile in tiles {
      every later: TileId {
        if _rest.has_left(later) { tile.id.precedes(later) }
      }
    }

    invariant every done: TileId {
      if @window_search(window, 0.0).proposes(done) and not _rest.has_left(done) {
        @is_settled(:window(window), done, tiles) and @is_no_spot(:window(window), done)
      }
    }

    if @tile_in(:window(window), id) is some(tile) { tiles.push(tile) }
  }

  tiles
}

data WindowSearch { search: Search, sieve: Sieve }

// It allows for one family's lines sliding by up to `reach`.
fn Multigrid.window_search(self, window: Window, reach: F64) -> WindowSearch {
  search = @search(plane.widened(window, Point { x: reach, y: reach }))
  WindowSearch { sieve: @sieve(:window(window), reach, search.furthest), search }
}

// The crossings whose tiles or spots may reach the window, in order of their identities.
fn WindowSearch.ids(take self) -> SiftedIds {
  claim every id: TileId { result.has_left(id) == @proposes(id) }

  SiftedIds { all: (take @search).ids(), sieve: take @sieve, latest: none }
}

// A line's crossings come together, so only the latest line's sifting is kept.
type SiftedIds { all: SearchIds, sieve: Sieve, latest: Sifted? }
  claim if @latest is some(sifted) {
    @all.search.sift(@sieve, sifted.line) returns _
      and identical(sifted, @all.search.sift(@sieve, sifted.line))
  }

SiftedIds is Iterator {
  fn next(edit self) -> TileId? fails Refusal {
    claim if fails { fails Refusal.too_far }
    claim if succeeds {
      every id: TileId { (old self).has_left(id) == (result == id or @has_left(id)) }
    }

    claim if succeeds {
      every id: TileId {
        if @has_left(id) { result is some(given) and given.precedes(id) }
      }
    }

    loop {
      // It only skips crossings that the sieve doesn't keep.
      invariant every id: TileId { @has_left(id) == (old self).has_left(id) }

      id = try @all.next()
      if @latest?.line != id.first { @latest = @all.search.sift(@sieve, id.first) }
      if @latest is some(sifted) and @sieve.keeps(sifted, id.second) { return id }
    }
  }
}

fn Search.sift(self, sieve: Sieve, line: Line) -> Sifted {
  span = @span_across(line, sieve.families[line.family].guide) else return sieve.sift(line, [])
  sieve.sift(line, [span])
}

data Search {
  grid: read Multigrid,
  area: Window,  // Where M p has to be.
  shift: Point,
  stray: Point,          // How far a tile or a spot can reach from M p + shift.
  courses: List<Point>,  // M times each family's direction, which is the way that its ribbons run.
  determinant: F64,      // Of M.
  furthest: F64,         // The greatest distance from the origin of any line in the area.
  slack: F64,            // Far more than the rounding in a course times a line's distance.
}

// The numbers from `first` to `last`, of which there may be none.
data Numbers { first: LineNumber, last: LineNumber }

const no_numbers = Numbers { first: 1, last: 0 }

fn Multigrid.search(self, window: Window) -> Search {
  claim result.courses.size == @families.size

  zero = Point { x: 0.0, y: 0.0 }
  var courses = List.filled(@families.size, zero), determinant = 0.0, shift = zero, stray = zero
  var uncanceled = 0.0  // The most that the sizes of any one course's terms add up to.
  for family, offset in @offsets() {
    edge = @edge(family).point()
    shift += edge * (0.5 - offset)
    stray += Point { x: edge.x.abs(), y: edge.y.abs() } / 2.0
    var sines = 0.0
    for other in 0..@families.size {
      sine = @float_sine(family, other)
      courses[other] += edge * sine
      determinant += sine * sine / 2.0
      sines += sine.abs()
    }

    uncanceled = max(uncanceled, sines)
  }

  area = area_for(window, shift, stray)
  var furthest = 0.0
  for course in courses {
    (low, high) = plane.span_across(area, course, zero)
    furthest = max(furthest, max(-low, high) / determinant)
  }

  // A ribbon's window may go on past the last lines, but there's nothing to allow for out there.
  furthest = min(furthest, F64(lines.max_line))

  // Rounding goes by the sizes of a sum's terms. The sum itself can be far smaller, as a course is
  // if its family lies between nearly parallel ones, and as M p is if their distances cancel.
  slack = uncanceled * (1e-6 + 1e-12 * furthest)
  Search { grid: self, area, shift, stray, courses, determinant, furthest, slack }
}

fn area_for(window: Window, shift: Point, stray: Point) -> Window {
  shifted = Window {
    left: window.left - shift.x,
    bottom: window.bottom - shift.y,
    right: window.right - shift.x,
    top: window.top - shift.y,
  }

  plane.widened(shifted, stray)
}

fn Multigrid.float_sine(self, from: Size, to: Size) -> F64 {
  F64(@sine(from, to)) / F64(lines.sine_unit)
}

// The crossings for which M p may be in the area, in order of their identities.
fn Search.ids(take self) -> SearchIds {
  claim every id: TileId { result.has_left(id) == @proposes(id) }

  SearchIds {
    first: Cursor { family: -1, number: 0, last: 0 },
    second: Cursor { family: @courses.size - 1, number: 0, last: 0 },
    search: self,
  }
}

data SearchIds { search: Search, first: Cursor, second: Cursor }

// A place among a family's lines. Those after `number`, up to `last`, are still to come.
data Cursor { family: Int, number: Int, last: LineNumber }

fn Cursor.before(family: Size, numbers: Numbers) -> Cursor {
  Cursor { family, number: numbers.first - 1, last: numbers.last }
}

fn Cursor.line(self) -> Line { Line { family: @family, number: @number } }

SearchIds is Iterator {
  // It counts like an odometer, whose fastest wheel is the second line's number.
  fn next(edit self) -> TileId? fails Refusal {
    claim if fails { fails Refusal.too_far }
    claim identical(@search, old @search)
    claim if succeeds {
      every id: TileId { (old self).has_left(id) == (result == id or @has_left(id)) }
    }

    claim if succeeds {
      every id: TileId {
        if @has_left(id) { result is some(given) and given.precedes(id) }
      }
    }

    while @second.number >= @second.last {
      // Turning a slower wheel skips no crossing.
      invariant every id: TileId { @has_left(id) == (old self).has_left(id) }

      if @second.family + 1 < @search.courses.size {
        family = @second.family + 1
        @second = Cursor.before(family, @search.lines_across(@first.line(), family))
      } else if @first.number < @first.last {
        @first.number += 1
        @second.family = @first.family
      } else if @first.family + 1 < @search.courses.size {
        family = @first.family + 1
        @first = Cursor.before(family, @search.lines_of(family))
      } else {
        return none
      }
    }

    @second.number += 1
    TileId { first: @first.line(), second: @second.line() }
  }
}

// The lines of a family whose ribbons may reach the window.
fn Search.lines_of(self, family: Size) -> Numbers fails Refusal {
  (low, high) = plane.span_across(@area, @courses[family], Point { x: 0.0, y: 0.0 })

  // That multiplied a course by M p, which is the sum of a distance for each family.
  slack = @slack * F64(@courses.size)
  @numbers_between(family, (low - slack) / @determinant, (high + slack) / @determinant)
}

// The lines of a family that may cross this line in the window.
fn Search.lines_across(self, line: Line, family: Size) -> Numbers fails Refusal {
  (low, high) = @span_across(line, family) else return no_numbers
  @numbers_between(family, low, high)
}

// The least and greatest distances from the origin that those lines can have.
fn Search.span_across(self, line: Line, family: Size) -> (F64, F64)? {
  Track { start, step, slack } = @track(line, family)
  plane.clip(plane.widened(@area, slack), start, step)
}

// Where another family's line crosses one, M p is within `slack` of `start + d * step`, if that
// line is d from the origin.
data Track { start: Point, step: Point, slack: Point }

fn Search.track(self, line: Line, family: Size) -> Track {
  sine = @grid.float_sine(line.family, family)
  distance = F64(line.number) + from_steps(@grid.families[line.family].offset)
  Track {
    start: @courses[family] * (distance / sine),
    step: -@courses[line.family] / sine,
    slack: Point { x: 1.0, y: 1.0 } * (@slack / sine.abs()),
  }
}

// The lines of a family whose distances from the origin are in a range.
fn Search.numbers_between(self, family: Size, low: F64, high: F64) -> Numbers fails Refusal {
  offset = from_steps(@grid.families[family].offset)
  first = (low - offset).ceil().to_int(-lines.max_line, lines.max_line) else fail :too_far
  last = (high - offset).floor().to_int(-lines.max_line, lines.max_line) else fail :too_far
  Numbers { first, last }
}

// The claims are written in terms of these definitions, which are never built.

// Whether the search tries a crossing. That it tries all those that reach the window is only
// tested.
spec fn WindowSearch.proposes(self, id: TileId) -> Bool {
  @search.proposes(id) and @search.is_kept(@sieve, id)
}

spec fn Search.is_kept(self, sieve: Sieve, id: TileId) -> Bool {
  @sift(sieve, id.first) returns _
    and sieve.keeps(@sift(sieve, id.first), id.second) returns _
    and sieve.keeps(@sift(sieve, id.first), id.second)
}

spec fn SiftedIds.has_left(self, id: TileId) -> Bool {
  @all.has_left(id) and @all.search.is_kept(@sieve, id)
}

spec fn Search.proposes(self, id: TileId) -> Bool {
  id.first.family < @courses.size
    and @lines_of(id.first.family) returns firsts
    and firsts.first <= id.first.number <= firsts.last
    and @proposes_across(id.first, id.second)
}

spec fn Search.proposes_across(self, line: Line, other: Line) -> Bool {
  other.family < @courses.size
    and @lines_across(line, other.family) returns crossed
    and crossed.first <= other.number <= crossed.last
}

spec fn TileId.precedes(self, other: TileId) -> Bool {
  if @first == other.first {
    return @second.is_before(other.second.family, other.second.number)
  }

  @first.is_before(other.first.family, other.first.number)
}

spec fn Line.is_before(self, family: Int, number: Int) -> Bool {
  @family < family or (@family == family and @number < number)
}

// Whether a crossing is still to come.
spec fn SearchIds.has_left(self, id: TileId) -> Bool {
  if id.first.family > @first.family { return @search.proposes(id) }
  if id.first.family < @first.family or id.first.number < @first.number { return false }
  if id.first.number > @first.number {
    return id.first.number <= @first.last and @search.proposes_across(id.first, id.second)
  }

  if id.second.family > @second.family { return @search.proposes_across(id.first, id.second) }
  id.second.family == @second.family and @second.number < id.second.number <= @second.last
}
