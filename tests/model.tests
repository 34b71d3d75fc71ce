// De Bruijn's method in plain floats, for the package to be compared with. It calls none of the
// package's code, and is only good near the origin, for lines that don't nearly meet.
import multigrid { Corner, Line, Point, TileId, Window }

pub data Model { degrees: List<F64>, offsets: List<F64> }

pub fn Model.normal(self, family: Size) -> Point {
  radians = @degrees[family].to_radians()
  Point { x: -radians.sin(), y: radians.cos() }
}

// Where two lines cross, by Cramer's rule.
fn Model.crossing(self, id: TileId) -> Point {
  (a, b) = (@normal(id.first.family), @normal(id.second.family))
  (p, q) = (@distance(id.first), @distance(id.second))
  Point { x: p * b.y - q * a.y, y: q * a.x - p * b.x } / (a.x * b.y - a.y * b.x)
}

fn Model.distance(self, line: Line) -> F64 { F64(line.number) + @offsets[line.family] }

// The offset at which a line would pass through a crossing.
pub fn Model.meeting_offset(self, line: Line, id: TileId) -> F64 {
  (normal, at) = (@normal(line.family), @crossing(id))
  normal.x * at.x + normal.y * at.y - F64(line.number)
}

// The four gaps around a crossing, in order around it, though perhaps clockwise.
pub fn Model.corners(self, id: TileId) -> List<Corner> {
  at = @crossing(id)
  gap = List.filled_by(@degrees.size, family => {
    normal = @normal(family)
    level = normal.x * at.x + normal.y * at.y - @offsets[family]
    level.ceil().to_int() else panic("the level is a number")
  })

  [(0, 0), (1, 0), (1, 1), (0, 1)].map(((past_first, past_second)) => {
    var corner = gap
    corner[id.first.family] = id.first.number + past_first
    corner[id.second.family] = id.second.number + past_second
    corner
  })
}

pub fn Model.position(self, corner: [Int]) -> Point {
  var sum = Point { x: 0.0, y: 0.0 }
  for family, count in corner { sum += @normal(family) * F64(count) }
  sum
}

// The outline of the hole that some lines leave where they meet. Its corners are the gaps between
// one line and the next, on a walk around that place.
pub fn Model.hole(self, meeting: [Line]) -> List<Point> {
  around = @corners(TileId { first: meeting[0], second: meeting[1] })[0]
  rays = meeting.flat_map(line => [0.0, 180.0].map(turn => @degrees[line.family] % 180.0 + turn))
  rays.sorted_by(degrees => degrees).map(degrees => {
    radians = (degrees + 0.1).to_radians()
    var corner = copy around
    for line in meeting {
      normal = @normal(line.family)
      is_left = normal.x * radians.cos() + normal.y * radians.sin() > 0.0
      corner[line.family] = line.number + Int(is_left)
    }

    @position(corner)
  })
}

// The mean of a polygon's corners.
pub fn middle(polygon: [Point]) -> Point {
  var sum = Point { x: 0.0, y: 0.0 }
  for point in polygon { sum += point }
  sum / F64(polygon.size)
}

// A polygon's area, which is negative if it runs clockwise.
pub fn area(polygon: [Point]) -> F64 {
  var twice = 0.0
  for i, point in polygon {
    (a, b) = (point - polygon[0], polygon[(i + 1) % polygon.size] - polygon[0])
    twice += a.x * b.y - a.y * b.x
  }

  twice / 2.0
}

// How much of a convex polygon is inside a window, by cutting off what's past each side in turn.
pub fn area_inside(polygon: [Point], window: Window) -> F64 {
  var rest = cut(polygon, point => point.x - window.left)
  rest = cut(rest, point => window.right - point.x)
  rest = cut(rest, point => point.y - window.bottom)
  area(cut(rest, point => window.top - point.y)).abs()
}

// How much of any ring is inside a convex, counterclockwise one.
pub fn area_shared(ring: [Point], convex: [Point]) -> F64 {
  origin = convex[0]
  var rest = ring.map(point => point - origin)
  for (from, to) in sides(convex) {
    rest = cut(rest, point => turn(from - origin, to - origin, point))
  }

  area(rest).abs()
}

pub fn sides(ring: [Point]) -> List<(Point, Point)> {
  List.filled_by(ring.size, i => (ring[i], ring[(i + 1) % ring.size]))
}

pub fn turn(a: Point, b: Point, c: Point) -> F64 {
  (b.x - a.x) * (c.y - a.y) - (b.y - a.y) * (c.x - a.x)
}

pub fn dot(a: Point, b: Point) -> F64 { a.x * b.x + a.y * b.y }

pub fn winds_around(ring: [Point], center: Point) -> Bool {
  sides(ring).sum(((a, b)) => turn(center, a, b).atan2(dot(a - center, b - center))).abs() > 3.0
}

// How far a point is from the nearest side of a ring.
pub fn distance_from(ring: [Point], point: Point) -> F64 {
  distances = sides(ring).map(((a, b)) => {
    share = (dot(point - a, b - a) / dot(b - a, b - a)).clamp(0.0, 1.0)
    (point - a).distance_to((b - a) * share)
  })

  distances.min() else panic("a ring has sides")
}

fn cut(polygon: [Point], height: fn(Point) -> F64) -> List<Point> {
  var kept = List<Point>()
  for i, from in polygon {
    to = polygon[(i + 1) % polygon.size]
    (start, end) = (height(from), height(to))
    if start >= 0.0 { kept.push(from) }
    if (start >= 0.0) != (end >= 0.0) { kept.push(from + (to - from) * (start / (start - end))) }
  }

  kept
}

// Tries every crossing of the lines numbered up to `reach`.
pub fn Model.ids_in(self, window: Window, reach: Int) -> List<TileId> {
  var all_lines = List<Line>(), ids = List<TileId>()
  for family in 0..@degrees.size {
    for number in -reach..=reach { all_lines.push(Line { family, number }) }
  }

  for first in all_lines {
    for second in all_lines.filter(line => line.family > first.family) {
      id = TileId { first, second }
      outline = @corners(id).map(corner => @position(corner))
      if area_inside(outline, window) > 0.0 { ids.push(id) }
    }
  }

  ids
}
