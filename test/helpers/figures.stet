// Points and rings for the tests and the scripts. A script can't import a .tests file.
import math { tau }
import /src/plane { Point }

pub fn at(x: F64, y: F64) -> Point { Point { x, y } }

pub fn ring(points: [(F64, F64)]) -> List<Point> { points.map(((x, y)) => at(x, y)) }

pub fn box(left: F64, bottom: F64, right: F64, top: F64) -> List<Point> {
  ring([(left, bottom), (right, bottom), (right, top), (left, top)])
}

pub fn circle(count: Size, radius: F64, center: Point) -> List<Point> {
  List.filled_by(count, i => {
    radians = tau * F64(i) / F64(count)
    center + at(radians.cos(), radians.sin()) * radius
  })
}
