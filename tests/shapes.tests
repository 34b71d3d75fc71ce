// Rings and panels that the tests share.
import multigrid { Panel, Point }

pub fn at(x: F64, y: F64) -> Point { Point { x, y } }

pub fn ring(points: [(F64, F64)]) -> List<Point> { points.map(((x, y)) => at(x, y)) }

pub fn box(left: F64, bottom: F64, right: F64, top: F64) -> List<Point> {
  ring([(left, bottom), (right, bottom), (right, top), (left, top)])
}

// An L-shaped floor with an area of 217, moved to the right.
pub fn room(x: F64 = 0.0) -> Panel {
  outline = ring([(0.0, 0.0), (20.0, 0.0), (20.0, 8.0), (9.0, 8.0), (9.0, 15.0), (0.0, 15.0)])
  Panel(outline.map(point => point + at(x, 0.0)), [box(x + 3.0, 3.0, x + 6.0, 5.0)])
}
