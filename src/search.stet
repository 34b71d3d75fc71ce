// Proposes the crossings whose tiles or spots may reach a region. Exact arithmetic then decides
// about each, so a few too many do no harm.
//
// An aim gives the line numbers that can reach the rectangle around the region. At a high order
// that's far too many, so a sieve then thins them out.

part of multigrid

data Search {
  region: Region,
  reach: Point,  // How far outside the region to look, along each axis.
  aim: Aim,      // At the rectangle around all of that.

  // For each family, the one that crosses it most squarely, and so gives its truest track.
  guides: List<Size>,
  sieve: Sieve?,
}

// With no more than this many, a tile strays so little that sifting costs more than it saves.
const few_families = 6

// It allows for one family's lines sliding by up to `reach`.
fn Multigrid.search(self, region: Region, reach: F64 = 0.0) -> Search {
  both_ways = Point { x: reach, y: reach }
  aim = @aim(plane.widened(region.extent().bounds(), both_ways))

  // Near the last lines any crossing may be too far, so none can be passed over.
  can_sift = @families.size > few_families and aim.furthest < 0.999 * F64(lines.max_line)
  sieve: Sieve? = if can_sift { @sieve(region, reach) } else { none }
  Search { region, reach: both_ways, aim, guides: @guides(), sieve }
}

// A sine has the same size either way round, so each pair of families is only tried once.
fn Multigrid.guides(self) -> List<Size> {
  var guides = List<Size>.filled(@families.size, 0), best = List.filled(@families.size, 0)
  for second in 0..@families.size {
    for first in 0..second {
      sine = @sine(first, second).abs()
      if sine > best[first] { (guides[first], best[first]) = (second, sine) }
      if sine > best[second] { (guides[second], best[second]) = (first, sine) }
    }
  }

  guides
}

// The crossings whose tiles or spots may reach the region, in order of their identities.
fn Search.ids(take self) -> Proposals fails Refusal {
  claim if fails { fails Refusal.too_far }
  claim if succeeds {
    every id: TileId { result.has_left(id) == @proposes(id) }
  }

  match @region {
    :window(_) => :window(@window_ids())
    :panel(panel) => :panel(PanelIds { ids: @panel_ids(panel), given: 0 })
  }
}

type Proposals = window(WindowIds) | panel(PanelIds)

Proposals is Iterator {
  fn next(edit self) -> TileId? fails Refusal {
    claim if fails { fails Refusal.too_far }
    claim if succeeds {
      every id: TileId { (old self).has_left(id) == (result == id or @has_left(id)) }
    }

    claim if succeeds {
      every id: TileId {
        if @has_left(id) { result is some(given) and given.precedes(id) }
      }
    }

    match edit self {
      :window(ids) => ids.next()
      :panel(ids) => ids.next()
    }
  }
}

// The claims are written in terms of these definitions, which are never built.

// Whether the search tries a crossing. That it tries all those that reach the region is only
// tested.
spec fn Search.proposes(self, id: TileId) -> Bool {
  match @region {
    :window(_) => @aim.proposes(id) and @is_kept(id)
    :panel(panel) => @panel_ids(panel) returns ids and ids.has(id)
  }
}

// Whether a crossing is still to come.
spec fn Proposals.has_left(self, id: TileId) -> Bool {
  match self {
    :window(ids) => ids.has_left(id)
    :panel(ids) => ids.has_left(id)
  }
}
