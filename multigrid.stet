// Rhombus tilings from families of parallel lines, by de Bruijn's multigrid method. Every crossing
// of two lines becomes one rhombus, and every line becomes a ribbon of tiles.

pub module

part src/tiles
part src/regions
part src/search
part src/aim
part src/sieve
part src/window_search
part src/panel_search
part src/windows
part src/layouts
part src/neighbors
part src/ribbons
part src/slides
part src/passes
part src/flips
part src/stops
part src/proofs/tiles
part src/proofs/neighbors
part src/proofs/ribbons
part src/proofs/passes
part src/proofs/flips
part src/proofs/stops

import ./src/direction
import ./src/extents { Extent }
import ./src/fits
import ./src/lines { Family, Offset, Placed }
import ./src/panels
import ./src/pieces
import ./src/plane { Zonogon }
import ./src/segments { Segment }
import ./src/stretches

pub type Direction = direction.Direction
pub type BadAngle = direction.BadAngle
pub type LineNumber = lines.LineNumber
pub type Point = plane.Point
pub type Window = plane.Window
pub type Panel = panels.Panel
pub type Ring = panels.Ring
pub type BadPanel = panels.BadPanel
pub type Fit = pieces.Fit
pub type Piece = pieces.Piece

// Families of parallel lines, numbered from 0 in the order that their directions were given.
// Looking along its direction, a family's line k passes k + offset to the left of the origin.
pub type Multigrid { families: List<Family> }
  claim @families.size >= 2
  claim every second in 0..@families.size {
    every first in 0..second {
      lines.can_cross(@families[first].direction, @families[second].direction)
    }
  }

pub Multigrid is Equal

// Why a grid can't be made. The numbers are those of the families at fault.
pub type BadGrid =
  | order_out_of_range
  | too_few_directions
  | parallel(Size, Size)
  | wrong_offset_count
  | offset_out_of_range(Size)

BadGrid is Shown {
  fn text(self) -> Text {
    match self {
      :order_out_of_range => "the order has to be from 3 to {max_order}"
      :too_few_directions => "a tiling needs at least two directions"
      :parallel(a, b) => "families {a} and {b} are within a thousandth of a degree of parallel"
      :wrong_offset_count => "there has to be one offset for each direction"
      :offset_out_of_range(family) =>
        "the offset of family {family} has to be from -{lines.max_offset} to {lines.max_offset}"
    }
  }
}

// Any higher, and an odd order's lines would be within a thousandth of a degree of parallel.
const max_order = 180_000

// A grid with a family for each direction that lines run in.
pub fn Multigrid.new(directions: [Direction], offsets: [F64]) -> Multigrid fails BadGrid {
  if directions.size < 2 { fail :too_few_directions }
  for second in 0..directions.size {
    invariant every b in 0..second {
      every a in 0..b { lines.can_cross(directions[a], directions[b]) }
    }

    for first in 0..second {
      if not lines.can_cross(directions[first], directions[second]) {
        fail :parallel(first, second)
      }
    }
  }

  Multigrid { families: families_of(directions, offsets) }
}

// A grid whose tiling looks the same after 1 / order of a turn about the origin. Order 5 gives a
// Penrose tiling, and order 8 an Ammann-Beenker tiling. Only orders 3, 4 and 6 repeat.
//
// Family j runs at j / order of a turn. An even order has half as many families, since a half turn
// brings each onto itself, and for that its offsets are 0.5. An odd order's are 0.2.
pub fn Multigrid.symmetric(order: Int) -> Multigrid fails BadGrid {
  if order < 3 or order > max_order { fail :order_out_of_range }

  (count, offset) = if order % 2 == 0 { (order / 2, 0.5) } else { (order, 0.2) }
  directions = List.filled_by(count, family => {
    Direction.turns(family, order) catch _ { panic("the order isn't 0") }
  })

  Multigrid.new(directions, List.filled(count, offset))
}

pub fn Multigrid.family_count(self) -> Size { @families.size }

pub fn Multigrid.directions(self) -> List<Direction> { @families.map(family => family.direction) }

pub fn Multigrid.offsets(self) -> List<F64> { @families.map(family => from_steps(family.offset)) }

// The same directions, with a new offset for each.
pub fn Multigrid.with_offsets(self, offsets: [F64]) -> Multigrid fails BadGrid {
  Multigrid { families: families_of(@directions(), offsets) }
}

fn families_of(directions: [Direction], offsets: [F64]) -> List<Family> fails BadGrid {
  claim if succeeds {
    result.size == directions.size
      and every i, family in result { family.direction == directions[i] }
  }

  if offsets.size != directions.size { fail :wrong_offset_count }

  var families = List<Family>()
  for family, offset in offsets {
    steps = to_steps(offset) else fail :offset_out_of_range(family)
    families.push(Family { direction: directions[family], offset: steps })
  }

  families
}

fn to_steps(offset: F64) -> Offset? {
  Offset.of(try (offset * F64(lines.offset_unit)).round().to_int())
}

fn from_steps(steps: Int) -> F64 { F64(steps) / F64(lines.offset_unit) }
