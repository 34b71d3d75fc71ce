// Proposes the crossings for a panel, in a time that doesn't depend on the rectangle around it.
//
// A ribbon keeps close to a straight track. So each line's track is cut down to the stretches that
// are near the panel, and the search is aimed at each of those in turn.

part of multigrid

// A panel's crossings are all found before any is tried. So one that's too far is refused for that,
// whatever spots it has.
type PanelIds { ids: List<TileId>, given: Size }
  claim are_in_order(@ids)

fn PanelIds.next(edit self) -> TileId? {
  id = try @ids.get(@given)
  @given += 1
  id
}

// The crossings whose tiles or spots may reach the panel, in order of their identities.
fn Search.panel_ids(self, panel: Panel) -> List<TileId> fails Refusal {
  claim if fails { fails Refusal.too_far }
  claim if succeeds { are_in_order(result) }

  var ids = List<TileId>()
  for family, numbers in @panel_lines(panel) {
    for number in numbers.first..numbers.last + 1 {
      invariant are_in_order(ids) and every id in ids { id.first.is_before(family, number) }

      first = Line { family, number }
      ids.append(@panel_lines_across(panel, first, family + 1)
        .map(second => TileId { first, second }))
    }
  }

  ids
}

// Each family's lines whose ribbons may reach the panel. The furthest of them pass by its points,
// so a panel that's too far is refused here, before any time is spent on it.
fn Search.panel_lines(self, panel: Panel) -> List<Numbers> fails Refusal {
  var found =
    List.filled(@aim.courses.size, Numbers { first: lines.max_line, last: -lines.max_line })
  var aim = copy @aim
  for side in panels.border_of(panel).sides {
    window = plane.widened(Window.around(side.from, 0.0, 0.0), @reach)
    aim.area = area_for(window, aim.shift, aim.stray)
    for family, edit numbers in found {
      own = aim.lines_of(family)
      numbers = Numbers { first: min(numbers.first, own.first), last: max(numbers.last, own.last) }
    }
  }

  found
}

// The lines that may cross this one in the panel, in order, from the families that aren't before
// `first_family`.
fn Search.panel_lines_across(self, panel: Panel, line: Line, first_family: Size) -> List<Line>
    fails Refusal {
  claim if fails { fails Refusal.too_far }
  claim if succeeds {
    are_all_before(result, max(first_family, @aim.courses.size), -lines.max_line)
      and every other in result { other.family >= first_family and other.family != line.family }
  }

  (aims, sifted) = @stretches(panel, line)
  var found = List<Line>()
  for family in first_family..@aim.courses.size {
    if family == line.family { continue }

    // Two stretches may propose the same line.
    var next = -lines.max_line
    for numbers in aims
        .map(aim => aim.lines_across(line, family))
        .sorted_by(numbers => numbers.first) {
      invariant are_all_before(found, family, next)

      for number in max(next, numbers.first)..numbers.last + 1 {
        invariant are_all_before(found, family, number)

        other = Line { family, number }
        if sifted?.keeps(other) else true { found.push(other) }
      }

      next = max(next, numbers.last + 1)
    }
  }

  found
}

// An aim at each stretch of a line's ribbon that's near the panel, and what the sieve keeps of
// them, if there's a sieve.
fn Search.stretches(self, panel: Panel, line: Line) -> (List<Aim>, Sifted?) fails Refusal {
  guide = @guides[line.family]
  Track { start, step, slack } = @aim.track(line, guide)
  reach = @aim.stray + @reach + slack
  spans = stretches.find(panels.border_of(panel), start + @aim.shift, step, reach)
  aims = spans.map(((low, high)) => {
    // Far past the last lines, rounding could lose a stretch where it should be refused.
    _ = @aim.numbers_between(guide, low, high)
    ends = Segment { from: start + step * low, to: start + step * high }
    Aim { ..@aim, area: plane.widened(ends.bounds(), slack) }
  })

  (aims, @sieve.map(sieve => sieve.sift(line, guide, spans)))
}

// The claims are written in terms of these definitions, which are never built.

spec fn PanelIds.has_left(self, id: TileId) -> Bool {
  any i in @given..@ids.size { @ids[i] == id }
}

spec fn are_in_order(ids: [TileId]) -> Bool {
  every j in 0..ids.size {
    every i in 0..j { ids[i].precedes(ids[j]) }
  }
}

// Whether some lines are in order, and come before a given one.
spec fn are_all_before(found: [Line], family: Int, number: Int) -> Bool {
  every j, line in found {
    line.is_before(family, number)
      and every i in 0..j { found[i].is_before(line.family, line.number) }
  }
}
