// Proposes the crossings for a window, one at a time.

part of multigrid

data WindowSearch { aim: Aim, sieve: Sieve }

// It allows for one family's lines sliding by up to `reach`.
fn Multigrid.window_search(self, window: Window, reach: F64) -> WindowSearch {
  aim = @aim(plane.widened(window, Point { x: reach, y: reach }))
  WindowSearch { sieve: @sieve(:window(window), reach, aim.furthest), aim }
}

// The crossings whose tiles or spots may reach the window, in order of their identities.
fn WindowSearch.ids(take self) -> SiftedIds {
  claim every id: TileId { result.has_left(id) == @proposes(id) }

  SiftedIds { all: (take @aim).ids(), sieve: take @sieve, latest: none }
}

// A line's crossings come together, so only the latest line's sifting is kept.
type SiftedIds { all: AimIds, sieve: Sieve, latest: Sifted? }
  claim if @latest is some(sifted) {
    @all.aim.sift(@sieve, sifted.line) returns _
      and identical(sifted, @all.aim.sift(@sieve, sifted.line))
  }

SiftedIds is Iterator {
  fn next(edit self) -> TileId? fails Refusal {
    claim if fails { fails Refusal.too_far }
    claim if succeeds {
      every id: TileId { (old self).has_left(id) == (result == id or @has_left(id)) }
    }

    claim if succeeds {
      every id: TileId {
        if @has_left(id) { result is some(given) and given.precedes(id) }
      }
    }

    loop {
      // It only skips crossings that the sieve doesn't keep.
      invariant every id: TileId { @has_left(id) == (old self).has_left(id) }

      id = try @all.next()
      if @latest?.line != id.first { @latest = @all.aim.sift(@sieve, id.first) }
      if @latest is some(sifted) and @sieve.keeps(sifted, id.second) { return id }
    }
  }
}

fn Aim.sift(self, sieve: Sieve, line: Line) -> Sifted {
  span = @span_across(line, sieve.families[line.family].guide) else return sieve.sift(line, [])
  sieve.sift(line, [span])
}

// The crossings for which M p may be in the area, in order of their identities.
fn Aim.ids(take self) -> AimIds {
  claim every id: TileId { result.has_left(id) == @proposes(id) }

  AimIds {
    first: Cursor { family: -1, number: 0, last: 0 },
    second: Cursor { family: @courses.size - 1, number: 0, last: 0 },
    aim: self,
  }
}

data AimIds { aim: Aim, first: Cursor, second: Cursor }

// A place among a family's lines. Those after `number`, up to `last`, are still to come.
data Cursor { family: Int, number: Int, last: LineNumber }

fn Cursor.before(family: Size, numbers: Numbers) -> Cursor {
  Cursor { family, number: numbers.first - 1, last: numbers.last }
}

fn Cursor.line(self) -> Line { Line { family: @family, number: @number } }

AimIds is Iterator {
  // It counts like an odometer, whose fastest wheel is the second line's number.
  fn next(edit self) -> TileId? fails Refusal {
    claim if fails { fails Refusal.too_far }
    claim identical(@aim, old @aim)
    claim if succeeds {
      every id: TileId { (old self).has_left(id) == (result == id or @has_left(id)) }
    }

    claim if succeeds {
      every id: TileId {
        if @has_left(id) { result is some(given) and given.precedes(id) }
      }
    }

    while @second.number >= @second.last {
      // Turning a slower wheel skips no crossing.
      invariant every id: TileId { @has_left(id) == (old self).has_left(id) }

      if @second.family + 1 < @aim.courses.size {
        family = @second.family + 1
        @second = Cursor.before(family, @aim.lines_across(@first.line(), family))
      } else if @first.number < @first.last {
        @first.number += 1
        @second.family = @first.family
      } else if @first.family + 1 < @aim.courses.size {
        family = @first.family + 1
        @first = Cursor.before(family, @aim.lines_of(family))
      } else {
        return none
      }
    }

    @second.number += 1
    TileId { first: @first.line(), second: @second.line() }
  }
}

// The claims are written in terms of these definitions, which are never built.

// Whether the search tries a crossing. That it tries all those that reach the window is only
// tested.
spec fn WindowSearch.proposes(self, id: TileId) -> Bool {
  @aim.proposes(id) and @aim.is_kept(@sieve, id)
}

spec fn Aim.is_kept(self, sieve: Sieve, id: TileId) -> Bool {
  @sift(sieve, id.first) returns _
    and sieve.keeps(@sift(sieve, id.first), id.second) returns _
    and sieve.keeps(@sift(sieve, id.first), id.second)
}

spec fn SiftedIds.has_left(self, id: TileId) -> Bool {
  @all.has_left(id) and @all.aim.is_kept(@sieve, id)
}

// Whether a crossing is still to come.
spec fn AimIds.has_left(self, id: TileId) -> Bool {
  if id.first.family > @first.family { return @aim.proposes(id) }
  if id.first.family < @first.family or id.first.number < @first.number { return false }
  if id.first.number > @first.number {
    return id.first.number <= @first.last and @aim.proposes_across(id.first, id.second)
  }

  if id.second.family > @second.family { return @aim.proposes_across(id.first, id.second) }
  id.second.family == @second.family and @second.number < id.second.number <= @second.last
}
