// Cuts a tile along a panel's border, into a draft of its pieces.
//
// Which parts there are is settled exactly, but for the tile's core, which is the tile less a
// margin for rounding all round. So a border that runs along an edge leaves no sliver, and parts
// that are joined only at an edge come apart. Each part is then drawn out to the tile's own edges.

import ./pieces { Draft, Fit, Part, Piece }
import ./plane { Point }
import ./rings { area_of, length_of, without_repeats }
import ./segments { Segment }

pub type Cutter {
  corners: [Point; 4],
  core: [Segment; 4],  // Edge i of the core is beside the tile's edge from corner i to the next.
  margin: F64,
  sides: List<Segment>,  // Those that enter the core.
}

// A stretch of the border that passes through the core, from one edge of the tile to another.
data Chain { points: List<Point>, entry: Gate, exit: Gate }

// Where a side crosses an edge of the core. It's turned, if need be, to point inward.
data Gate { edge: Int, inward: Segment }

// The corners are a rhombus's, counterclockwise, with edges 1 long. The sides are all of a border's
// that are near it, in the order of their rings. Returns none if the margin leaves no core, or no
// side enters it.
pub fn Cutter.new(corners: [Point; 4], near: [Segment], margin: F64) -> Cutter? {
  shrink = 2.0 * margin / area_of(corners)
  if not (0.0 <= shrink < 1.0) { return none }

  center = (corners[0] + corners[2]) / 2.0
  var inner = corners
  for edit corner in inner { corner += (center - corner) * shrink }
  [a, b, c, d] = inner
  core = [
    Segment { from: a, to: b },
    Segment { from: b, to: c },
    Segment { from: c, to: d },
    Segment { from: d, to: a },
  ]
  if 4.any_below(edge => core[edge].turn(core[(edge + 1) % 4].to) <= 0) { return none }

  sides = near.filter(side => enters(side, core))
  if sides.is_empty() { none } else { Cutter { corners, core, margin, sides } }
}

// Whether any of a side is strictly inside a convex ring.
fn enters(side: Segment, ring: [Segment]) -> Bool {
  ring.all(edge => edge.turn(side.from) > 0 or edge.turn(side.to) > 0)
    and ring.any(edge => side.turn(edge.from) > 0)
    and ring.any(edge => side.turn(edge.from) < 0)
}

fn Cutter.holds(self, point: Point) -> Bool { @core.all(edge => edge.turn(point) > 0) }

// It's none if the border has only slivers on its left, and whole if it has only slivers on its
// right.
pub fn Cutter.fit(self, rounding: F64) -> Fit? {
  parts = @draft().assembled(rounding)
  if parts.is_empty() { return none }

  // If more is missing than slivers could add up to, there's no need to look at the offcuts.
  missing = area_of(@corners) - parts.sum(part => part.piece.area)
  if missing <= rounding * F64(2 * @sides.size + 4) {
    other_side = Cutter { ..self, sides: @sides.reversed().map(side => side.reversed()) }
    if other_side.draft().assembled(rounding).is_empty() { return :whole }
  }

  found = pieces.untangled(parts, rounding)
  if found.is_empty() { none } else { :cut(found) }
}

// The pieces that are to the left of the border. Unlike `fit`, it never takes the tile to be whole.
pub fn Cutter.left_pieces(self, rounding: F64) -> List<Piece> {
  pieces.untangled(@draft().assembled(rounding), rounding)
}

// The outlines and holes that are to the left of the border.
fn Cutter.draft(self) -> Draft {
  (chains, rings) = @trace()
  var draft = Draft { parts: @link(chains), holes: [] }
  for ring in take rings { draft.add(ring) }

  // If the border only makes holes, they're in the whole tile, which takes no cut to free.
  if draft.parts.is_empty() { draft.parts.push(Part(copy @corners[..], 0.0)) }
  draft
}

// Joins the sides into the chains that pass through the core, and the rings that are wholly in it.
fn Cutter.trace(self) -> (List<Chain>, List<List<Point>>) {
  var chains = List<Chain>(), rings = List<List<Point>>()
  var head = List<Segment>()  // The run that starts a ring in the core, until its last run comes.
  var start = 0
  for index, side in @sides {
    ends_inside = @holds(side.to)
    if ends_inside and @sides.get(index + 1)?.from == side.to { continue }

    run = @sides[start..index + 1]
    start = index + 1
    match (@holds(run[0].from), ends_inside) {
      (false, false) => chains.push(@chain(run))
      (true, false) => head = copy run
      (false, true) => chains.push(@chain(run + replace(edit head, [])))
      (true, true) => rings.push(run.map(inner => inner.from))
    }
  }

  (chains, rings)
}

fn Cutter.chain(self, run: [Segment]) -> Chain {
  (entry, exit) = (@gate(run[0]), @gate(run[run.size - 1].reversed()))
  var points: List<Point> = [@landing(entry)]
  for side in run[1..] { points.push(side.from) }
  points.push(@landing(exit))
  Chain { points, entry, exit }
}

// A corner of the core belongs to the edge that starts there.
fn Cutter.gate(self, inward: Segment) -> Gate {
  edge = @core.find_where(edge => inward.turn(edge.from) >= 0 and inward.turn(edge.to) < 0)
  Gate { edge: edge else panic("the side enters the core"), inward }
}

// Follows a side back from its gate to the tile's edge. If it comes within the margin of one of the
// tile's corners, or of its own end, it stops at that.
fn Cutter.landing(self, gate: Gate) -> Point {
  (side, edge) = (gate.inward, @edge(gate.edge))
  if side.from.distance_to(edge.from) <= @margin { return edge.from }
  if side.from.distance_to(edge.to) <= @margin { return edge.to }
  is_outside = 4.any_below(index => @edge(index).turn(side.from) < 0)
  if not is_outside or edge.distance_to(side.from) <= @margin { return side.from }

  (left, right) = (side.height(edge.from), -side.height(edge.to))
  if left <= @margin { return edge.from }
  if right <= @margin { return edge.to }

  // This keeps a level or upright cut exactly so.
  plane.nearest_in(side.bounds(), edge.from + (edge.to - edge.from) * (left / (left + right)))
}

fn Cutter.edge(self, index: Int) -> Segment {
  Segment { from: @corners[index], to: @corners[(index + 1) % 4] }
}

// Whether a walk counterclockwise from the core's corner 0 comes to this gate before another.
fn Gate.precedes(self, other: Gate) -> Bool {
  if @edge != other.edge { return @edge < other.edge }

  // Sides never cross, so one of the two is wholly to one side of the other's line.
  (a, b) = (@inward, other.inward)
  turns = a.turn(b.from) + a.turn(b.to)
  if turns != 0 { turns < 0 } else { b.turn(a.from) + b.turn(a.to) > 0 }
}

// Closes chains into parts, by going counterclockwise around the tile from each exit to the next
// gate, which is always an entry.
fn Cutter.link(self, chains: [Chain]) -> List<Part> {
  var entries = List.filled_by(chains.size, index => index)
  entries.sort_with((a, b) => chains[a].entry.precedes(chains[b].entry))

  var parts = List<Part>(), is_used = List.filled(chains.size, false)
  for first in entries {
    if is_used[first] { continue }
    var outline = List<Point>(), holes = List<List<Point>>(), cut = 0.0, index = first
    while not is_used[index] {
      is_used[index] = true
      Chain { points, exit, .. } = chains[index]
      if points[0].distance_to(points[points.size - 1]) <= @margin and area_of(points) < 0.0 {
        // It's a hole that only touches the edge, perhaps at a corner.
        holes.push(copy points[..points.size - 1])
        outline.push(points[0])
      } else {
        outline.extend(points)
        cut += length_of(points)
      }

      passed = entries.partition_point(other => chains[other].entry.precedes(exit))
      index = entries[passed % entries.size]
      last_edge = chains[index].entry.edge + if passed == entries.size { 4 } else { 0 }
      for edge in exit.edge..last_edge { outline.push(@corners[(edge + 1) % 4]) }
    }

    outline = without_repeats(outline)
    parts.push(Part { piece: Piece { area: area_of(outline), outline, holes }, cut })
  }

  parts
}
