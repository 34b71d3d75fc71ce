// De Bruijn's method in plain floats, for the package to be compared with. It calls none of the
// package's code, and is only good near the origin, for lines that don't nearly meet.
import multigrid { Corner, Line, Point, TileId }

pub data Model { degrees: List<F64>, offsets: List<F64> }

fn Model.normal(self, family: Size) -> Point {
  radians = @degrees[family].to_radians()
  Point { x: -radians.sin(), y: radians.cos() }
}

// Where two lines cross, by Cramer's rule.
fn Model.crossing(self, id: TileId) -> Point {
  (a, b) = (@normal(id.first.family), @normal(id.second.family))
  (p, q) = (@distance(id.first), @distance(id.second))
  Point { x: p * b.y - q * a.y, y: q * a.x - p * b.x } / (a.x * b.y - a.y * b.x)
}

fn Model.distance(self, line: Line) -> F64 { F64(line.number) + @offsets[line.family] }

// The four gaps around a crossing, in order around it, though perhaps clockwise.
pub fn Model.corners(self, id: TileId) -> List<Corner> {
  at = @crossing(id)
  gap = List.filled_by(@degrees.size, family => {
    normal = @normal(family)
    level = normal.x * at.x + normal.y * at.y - @offsets[family]
    level.ceil().to_int() else panic("the level is a number")
  })

  [(0, 0), (1, 0), (1, 1), (0, 1)].map(((past_first, past_second)) => {
    var corner = gap
    corner[id.first.family] = id.first.number + past_first
    corner[id.second.family] = id.second.number + past_second
    corner
  })
}

pub fn Model.position(self, corner: [Int]) -> Point {
  var sum = Point { x: 0.0, y: 0.0 }
  for family, count in corner { sum += @normal(family) * F64(count) }
  sum
}

// A polygon's area, which is negative if it runs clockwise.
pub fn area(polygon: [Point]) -> F64 {
  var twice = 0.0
  for i, point in polygon {
    (a, b) = (point - polygon[0], polygon[(i + 1) % polygon.size] - polygon[0])
    twice += a.x * b.y - a.y * b.x
  }

  twice / 2.0
}
