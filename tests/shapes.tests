// Rings and panels that the tests share.
import multigrid { Point }

pub fn at(x: F64, y: F64) -> Point { Point { x, y } }

pub fn ring(points: [(F64, F64)]) -> List<Point> { points.map(((x, y)) => at(x, y)) }

pub fn box(left: F64, bottom: F64, right: F64, top: F64) -> List<Point> {
  ring([(left, bottom), (right, bottom), (right, top), (left, top)])
}
