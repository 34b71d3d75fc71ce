// Turns the rings that a cut leaves into pieces, in three steps:
//
// 1. A `Draft` sorts the rings into parts and holes, by which way they run.
// 2. `assembled` gives each hole to its part, and leaves out the slivers.
// 3. `untangled` splits any part whose rings meet themselves. Drawing a part out to its tile's
//    edges moves its sides a little, so where they were very close they may have met.

import ./loops
import ./plane { Point }
import ./rings { area_of, depth_in, is_counterclockwise, is_simple, perimeter_of }

// A connected part of a tile that's in a panel. None of its rings touches or crosses itself.
pub data Piece {
  area: F64,
  outline: List<Point>,      // Counterclockwise.
  holes: List<List<Point>>,  // Clockwise.
}

// How much of a tile is in a panel.
pub type Fit = whole | cut(List<Piece>)

// A piece that may still be a sliver or tangled, and the length of the cut that frees it.
pub data Part { piece: Piece, cut: F64 }

pub fn Part.new(take outline: List<Point>, cut: F64) -> Part {
  Part { piece: Piece { area: area_of(outline), outline, holes: [] }, cut }
}

// Some parts, and the holes that haven't been given to one yet.
pub data Draft { parts: List<Part>, holes: List<List<Point>> }

// A part is taken to be cut all round, unless its cut is known to be no longer than `most_cut`.
pub fn Draft.add(edit self, take ring: List<Point>, most_cut: F64 = F64.infinity()) {
  if is_counterclockwise(ring) {
    cut = min(most_cut, perimeter_of(ring))
    @parts.push(Part(ring, cut))
  } else {
    @holes.push(ring)
  }
}

// The parts with their holes, apart from slivers that are no thicker than `rounding`.
pub fn Draft.assembled(take self, rounding: F64) -> List<Part> {
  var parts = take @parts
  for hole in take @holes {
    // A part may be in another's hole, so of those that are around this one, the least has it.
    // A hole may be just outside its own part, which moved when it was drawn out to the edges.
    edit owner = parts.max_by(part => {
      depth = hole.sum(point => depth_in(part.piece.outline, point))
      if depth > 0.0 { (true, -part.piece.area) } else { (false, depth) }
    }) else panic("there's a part")

    owner.piece.holes.push(hole)
  }

  for edit part in parts {
    part.piece.holes.retain(hole => not is_sliver_hole(hole, rounding))
    for hole in part.piece.holes {
      part.piece.area += area_of(hole)
      part.cut += perimeter_of(hole)
    }
  }

  parts.retain(part => not is_sliver(part.piece.area, part.cut, rounding))
  parts
}

// The pieces that some parts make, once each ring that meets itself has been split there.
pub fn untangled(take parts: List<Part>, rounding: F64) -> List<Piece> {
  var pieces = List<Piece>()
  for part in take parts {
    if is_simple(part.piece.outline) and part.piece.holes.all(is_simple) {
      pieces.push(take part.piece)
    } else {
      for own in part.split(rounding) { pieces.push(own.piece) }
    }
  }

  pieces
}

// Parts its rings into loops, and takes those through the first two steps again.
fn Part.split(self, rounding: F64) -> List<Part> {
  // The place where two sides meet is itself rounded, by up to a quarter of a rounding or so. A
  // point of the ring that's within twice that stands in for it, which moves a side by less than a
  // sliver's thickness.
  near = rounding / 2.0

  var draft = Draft { parts: [], holes: [] }
  for ring in [@piece.outline] + @piece.holes {
    for own in take loops.loops_of(ring, near) { draft.add(own, most_cut: @cut) }
  }

  if draft.parts.is_empty() { return [] }
  draft.holes.retain(hole => not is_sliver_hole(hole, most_crossed * rounding))
  draft.assembled(rounding)
}

// Two sides that have moved past each other make a clockwise loop that isn't a hole. It's no more
// than this many roundings thick.
const most_crossed = 3.0

// A strip between two cuts is this thick. It's also how far a tile's tip reaches past a cut.
fn is_sliver(area: F64, cut: F64, rounding: F64) -> Bool { 2.0 * area <= rounding * cut }

fn is_sliver_hole(hole: [Point], rounding: F64) -> Bool {
  is_sliver(-area_of(hole), perimeter_of(hole), rounding)
}
