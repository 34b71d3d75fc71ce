// Proposes the crossings for a window. It gives them one at a time, so a large window takes no room
// for them, and a vast one can still be refused for its first spot.

part of multigrid

// The crossings whose tiles or spots may reach the aim's window, in order of their identities.
fn Search.window_ids(take self) -> WindowIds {
  claim every id: TileId { result.has_left(id) == (@aim.proposes(id) and @is_kept(id)) }

  WindowIds {
    first: Cursor { family: -1, number: 0, last: 0 },
    second: Cursor { family: @aim.courses.size - 1, number: 0, last: 0 },
    search: self,
    latest: none,
  }
}

// A line's crossings come together, so only the latest line's sifting is kept.
type WindowIds { search: Search, first: Cursor, second: Cursor, latest: Sifted? }
  claim if @latest is some(sifted) and @search.sieve is some(sieve) {
    @search.sift(sieve, sifted.line) returns _
      and identical(sifted, @search.sift(sieve, sifted.line))
  }

// A place among a family's lines. Those after `number`, up to `last`, are still to come.
data Cursor { family: Int, number: Int, last: LineNumber }

fn Cursor.before(family: Size, numbers: Numbers) -> Cursor {
  Cursor { family, number: numbers.first - 1, last: numbers.last }
}

fn Cursor.line(self) -> Line { Line { family: @family, number: @number } }

// It counts like an odometer, whose fastest wheel is the second line's number.
fn WindowIds.next(edit self) -> TileId? fails Refusal {
  claim if fails { fails Refusal.too_far }
  claim identical(@search, old @search)
  claim if succeeds {
    every id: TileId { (old self).has_left(id) == (result == id or @has_left(id)) }
  }

  claim if succeeds {
    every id: TileId {
      if @has_left(id) { result is some(given) and given.precedes(id) }
    }
  }

  loop {
    // It only skips crossings that the sieve doesn't keep.
    invariant every id: TileId { @has_left(id) == (old self).has_left(id) }

    if @second.number < @second.last {
      @second.number += 1
      id = TileId { first: @first.line(), second: @second.line() }
      sieve = @search.sieve else return id
      if @latest?.line != id.first { @latest = @search.sift(sieve, id.first) }
      if @latest is some(sifted) and sifted.keeps(id.second) { return id }
    } else if @second.family + 1 < @search.aim.courses.size {
      family = @second.family + 1
      @second = Cursor.before(family, @search.aim.lines_across(@first.line(), family))
    } else if @first.number < @first.last {
      @first.number += 1
      @second.family = @first.family
    } else if @first.family + 1 < @search.aim.courses.size {
      family = @first.family + 1
      @first = Cursor.before(family, @search.aim.lines_of(family))
    } else {
      return none
    }
  }
}

// Sifts the one stretch of a line that crosses the window, if it has one.
fn Search.sift(self, sieve: Sieve, line: Line) -> Sifted {
  guide = @guides[line.family]
  span = @aim.span_across(line, guide) else return sieve.sift(line, guide, [])
  sieve.sift(line, guide, [span])
}

// The claims are written in terms of these definitions, which are never built.

// Whether the sieve lets a window's crossing through.
spec fn Search.is_kept(self, id: TileId) -> Bool {
  sieve = @sieve else return true
  @sift(sieve, id.first) returns _
    and @sift(sieve, id.first).keeps(id.second) returns _
    and @sift(sieve, id.first).keeps(id.second)
}

// Whether a crossing is still to come.
spec fn WindowIds.has_left(self, id: TileId) -> Bool { @is_ahead(id) and @search.is_kept(id) }

// Whether the wheels will come to a crossing, be it kept or not.
spec fn WindowIds.is_ahead(self, id: TileId) -> Bool {
  aim = @search.aim
  if id.first.family > @first.family { return aim.proposes(id) }
  if id.first.family < @first.family or id.first.number < @first.number { return false }
  if id.first.number > @first.number {
    return id.first.number <= @first.last and aim.proposes_across(id.first, id.second)
  }

  if id.second.family > @second.family { return aim.proposes_across(id.first, id.second) }
  id.second.family == @second.family and @second.number < id.second.number <= @second.last
}
