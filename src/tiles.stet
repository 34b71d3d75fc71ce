// The tile that a crossing becomes. It's worked out from its two lines alone, so it can't depend on
// the window or the neighbor that led to it.

part of multigrid

pub data Line { family: Size, number: LineNumber }

// A tile's identity is the two lines that cross to make it.
pub data TileId { first: Line, second: Line } where first.family < second.family

// A corner's identity has a whole number for each family. The corner stands for a gap among the
// lines, and these are the numbers of the first lines to that gap's left.
pub type Corner = List<Int>

// A tile's corners and sides are numbered counterclockwise. Side i runs from corner i to the next.
pub type Side = Int where 0 <= it < 4

pub type Tile {
  pub readonly id: TileId,

  // Where its corners are. A corner is at exactly the same point in every tile that has it.
  pub readonly outline: [Point; 4],

  // Corner 0, which is to the right of both lines.
  base: Corner,

  // Whether the second line's direction is less than a half turn counterclockwise from the first's.
  turns_left: Bool,
}

pub Tile is Equal

// Three or more lines that meet, or come too close to call. They leave a hole in the tiling, with
// two sides for each line, that could be filled in several ways.
pub data Spot { lines: List<Line>, center: Point }

pub type Refusal =
  | too_close(Spot)
  | too_far
  | bad_window
  | bad_offset
  | bad_count
  | no_such_family(Int)

Refusal is Shown {
  fn text(self) -> Text {
    match self {
      :too_close(spot) => {
        names = spot.lines.map(line => "line {line.number} of family {line.family}").join(", ")
        place = "({spot.center.x.to_fixed(2)}, {spot.center.y.to_fixed(2)})"
        "lines meet or come too close to call at {place}: {names}"
      }
      :too_far => "that's more than {lines.max_line.with_commas()} lines from the origin"
      :bad_window => "a window has to be finite, with left <= right and bottom <= top"
      :bad_offset => "an offset has to be from -{lines.max_offset} to {lines.max_offset}"
      :bad_count => "a count of flips has to be 1 or more"
      :no_such_family(family) => "the grid has no family {family}"
    }
  }
}

// The identity of the tile where two lines cross, in either order.
pub fn TileId.new(a: Line, b: Line) -> TileId {
  require a.family != b.family

  if a.family < b.family { TileId { first: a, second: b } } else { TileId { first: b, second: a } }
}

// The line whose ribbon passes through a side, and the side opposite.
pub fn Tile.line_through(self, side: Side) -> Line {
  if (side % 2 == 0) == @turns_left { @id.first } else { @id.second }
}

pub fn Tile.corner(self, index: Side) -> Corner {
  var corner = @base
  if index is 1 | 2 { corner[@line_through(0).family] += 1 }
  if index is 2 | 3 { corner[@line_through(1).family] += 1 }
  corner
}

// The identities of the corners, in the same order as `outline`.
pub fn Tile.corners(self) -> [Corner; 4] { [@corner(0), @corner(1), @corner(2), @corner(3)] }

pub fn Tile.center(self) -> Point { (@outline[0] + @outline[2]) / 2.0 }

// The tile with this identity. It's refused if a third line is too close to its crossing.
pub fn Multigrid.tile(self, id: TileId) -> Tile fails Refusal {
  claim if succeeds { result.id == id and @has_tile(result) }

  // It's only refused as too close if some third line really is, and the spot names the lines.
  claim if fails Refusal.too_close(spot) { @is_spot_at(id, spot.lines) }

  @check_family(id.second.family)
  crossing = @survey(id)
  if not crossing.too_close.is_empty() {
    spot = @spot(crossing)
    proof spot_is_complete(self, crossing, spot.lines)
    fail :too_close(spot)
  }

  @lay_tile(id, take crossing.base)
}

// A tile's smaller angle in degrees, which tells its shape.
pub fn Multigrid.sharp_angle(self, id: TileId) -> F64 fails Refusal {
  @check_family(id.second.family)
  @angle_between(id.first.family, id.second.family)
}

fn Multigrid.angle_between(self, first: Size, second: Size) -> F64 {
  (a, b) = (@families[first].direction, @families[second].direction)
  F64(lines.sine(a, b).abs()).atan2(F64(lines.sine(a, b.left()).abs())).to_degrees()
}

fn Multigrid.check_family(self, family: Int) fails Refusal {
  if family < 0 or family >= @families.size { fail :no_such_family(family) }
}

// Where two lines cross among all the others. For a family with a line that's too close, `base` has
// the number of the first line to the left as far as the arithmetic can tell.
data Crossing { id: TileId, base: Corner, too_close: List<Line> }

// A third family that's moving is left out, and gets 0, since its lines may be anywhere.
fn Multigrid.survey(self, id: TileId, moving: Size? = none) -> Crossing fails Refusal {
  require id.second.family < @families.size

  // This always holds, but stating it here saves `locate` from testing it for each third family.
  require @families.size == 2
    or lines.can_cross(@placed(id.first).direction, @placed(id.second).direction)

  claim if fails { fails Refusal.too_far }
  claim if succeeds { result.id == id and @is_in_range(result.base) }
  claim if succeeds {
    every family in 0..@families.size {
      family == moving
        or @is_next_left(id, family, result.base[family])
        or any line in result.too_close { line.family == family }
    }
  }

  claim if succeeds {
    every line in result.too_close { @crowds(id, line) }
  }

  (first, second) = (@placed(id.first), @placed(id.second))
  var base = List.filled(@families.size, 0), too_close = List<Line>()
  for family in 0..@families.size {
    if family == id.first.family {
      base[family] = id.first.number
    } else if family == id.second.family {
      base[family] = id.second.number
    } else if family != moving {
      strip = lines.locate(first, second, @families[family]) else fail :too_far
      base[family] = strip.next
      if strip.too_close is some(number) { too_close.push(Line { family, number }) }
    }
  }

  Crossing { id, base, too_close }
}

fn Multigrid.placed(self, line: Line) -> Placed { @families[line.family].line(line.number) }

fn Multigrid.sine(self, from: Size, to: Size) -> Int {
  lines.sine(@families[from].direction, @families[to].direction)
}

fn Multigrid.lay_tile(self, id: TileId, take base: Corner) -> Tile {
  claim result.id == id and result.base == base
  claim if every number in base { number < Int.max_value() } { @is_laid(result) }

  turns_left = @sine(id.first.family, id.second.family) > 0
  (a, b) = if turns_left { (id.first, id.second) } else { (id.second, id.first) }
  (along, up) = (@edge(a.family), @edge(b.family))
  start = @position(base)
  (right, far, left) = (start.plus(along), start.plus(along).plus(up), start.plus(up))
  tile = Tile {
    id,
    outline: [start.point(), right.point(), far.point(), left.point()],
    base,
    turns_left,
  }

  proof corners_are_placed(self, tile, [start, right, far, left])
  tile
}

fn Multigrid.spot(self, crossing: Crossing) -> Spot {
  claim is_permutation(result.lines, crossing.too_close + [crossing.id.first, crossing.id.second])

  @spot_of(crossing.too_close + [crossing.id.first, crossing.id.second], crossing.base)
}

// The spot where some lines meet, given a corner for any of the gaps that are beside it.
fn Multigrid.spot_of(self, meeting: [Line], corner: [Int]) -> Spot {
  claim is_permutation(result.lines, meeting)

  var base = copy corner
  for line in meeting { base[line.family] = line.number }
  var center = @position(base).point()
  for line in meeting { center += @edge(line.family).point() / 2 }
  Spot { lines: meeting.sorted_by(line => line.family), center }
}

// A sum of edges, in steps of 1 / direction.length. It's exact, so it doesn't matter which tile's
// edges led to a corner.
data ExactPoint { x: i128, y: i128 }

fn ExactPoint.plus(self, other: ExactPoint) -> ExactPoint {
  ExactPoint { x: @x + other.x, y: @y + other.y }
}

fn ExactPoint.point(self) -> Point { Point { x: F64(@x), y: F64(@y) } / F64(direction.length) }

// The edge that crosses a family's lines from right to left.
fn Multigrid.edge(self, family: Size) -> ExactPoint {
  left = @families[family].direction.left()
  ExactPoint { x: left.x, y: left.y }
}

fn Multigrid.position(self, corner: [Int]) -> ExactPoint {
  require corner.size == @families.size

  claim (result.x, result.y) == @sum_of_edges(corner, corner.size)

  var sum = ExactPoint { x: 0, y: 0 }
  for family, count in corner {
    edge = @edge(family)
    sum = sum.plus(ExactPoint { x: edge.x * count, y: edge.y * count })
  }

  sum
}

// The claims are written in terms of these definitions, which are never built.

// Whether a tile is the one that this grid has for its identity.
pub spec fn Multigrid.has_tile(self, tile: Tile) -> Bool { @is_true_tile(tile) and @is_laid(tile) }

// Whether each point of a tile's outline is where that corner's identity puts it.
pub spec fn Multigrid.is_laid(self, tile: Tile) -> Bool {
  tile.id.second.family < @families.size
    and tile.base.size == @families.size
    and tile.turns_left == (@sine(tile.id.first.family, tile.id.second.family) > 0)
    and (every family in 0..@families.size { tile.base[family] < Int.max_value() })
    and every index in 0..4 { @is_place_of(tile.corner(index), tile.outline[index]) }
}

// Whether a point is the exact sum of a corner's edges, rounded only at the end.
pub spec fn Multigrid.is_place_of(self, corner: [Int], point: Point) -> Bool {
  corner.size == @families.size and any exact: ExactPoint {
    (exact.x, exact.y) == @sum_of_edges(corner, corner.size) and identical(point, exact.point())
  }
}

// Whether a tile's corners are the four gaps around its crossing, as arithmetic
// with no rounding would find them.
pub spec fn Multigrid.is_true_tile(self, tile: Tile) -> Bool {
  tile.id.second.family < @families.size
    and tile.base.size == @families.size
    and tile.turns_left == (@sine(tile.id.first.family, tile.id.second.family) > 0)
    and every family in 0..@families.size { @is_next_left(tile.id, family, tile.base[family]) }
}

// Whether a number is that of a family's line through a crossing, or else of its first to the left.
spec fn Multigrid.is_next_left(self, id: TileId, family: Size, number: Int) -> Bool {
  if family == id.first.family { return number == id.first.number }
  if family == id.second.family { return number == id.second.number }
  (first, second) = (@placed(id.first), @placed(id.second))
  lines.is_before(first, second, @families[family], number)
    and lines.is_clear(first, second, @families[family], number)
}

// Whether a corner has a number for each family, and none that's far past the last line.
spec fn Multigrid.is_in_range(self, corner: [Int]) -> Bool {
  corner.size == @families.size and every number in corner { number <= lines.max_line + 1 }
}

// Whether a line of a third family nearly passes through a crossing.
pub spec fn Multigrid.crowds(self, id: TileId, line: Line) -> Bool {
  id.second.family < @families.size
    and line.family < @families.size
    and line.family != id.first.family
    and line.family != id.second.family
    and lines.is_close(@placed(id.first), @placed(id.second), @placed(line))
}

// Whether these are the lines of a spot at a crossing. A third line has to be among them, with each
// one that passes exactly through the crossing, and none that isn't close to it.
pub spec fn Multigrid.is_spot_at(self, id: TileId, meeting: [Line]) -> Bool {
  (any line in meeting { @crowds(id, line) })
    and meeting.has(id.first)
    and meeting.has(id.second)
    and (every line in meeting { line == id.first or line == id.second or @crowds(id, line) })
    and every line: Line { not @passes_through(id, line) or meeting.has(line) }
}

pub spec fn Multigrid.passes_through(self, id: TileId, line: Line) -> Bool {
  id.second.family < @families.size and line.family < @families.size and @exact_gap(id, line) == 0
}

// It's positive if a line passes to the left of a crossing, and negative if it passes to the right.
pub spec fn Multigrid.exact_gap(self, id: TileId, line: Line) -> Int {
  require id.second.family < @families.size, line.family < @families.size

  lines.exact_gap(@placed(id.first), @placed(id.second), @placed(line))
}

// Where a corner is, going by just its first few families.
spec fn Multigrid.sum_of_edges(self, corner: [Int], count: Int) -> (Int, Int) {
  require count <= corner.size, count <= @families.size

  if count <= 0 { return (0, 0) }
  (x, y) = @sum_of_edges(corner, count - 1)
  direction = @families[count - 1].direction
  (x - direction.y * corner[count - 1], y + direction.x * corner[count - 1])
}

// Whether one identity comes before another, going by the first line and then the second.
spec fn TileId.precedes(self, other: TileId) -> Bool {
  if @first == other.first {
    return @second.is_before(other.second.family, other.second.number)
  }

  @first.is_before(other.first.family, other.first.number)
}

spec fn Line.is_before(self, family: Int, number: Int) -> Bool {
  @family < family or (@family == family and @number < number)
}
