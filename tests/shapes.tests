// Rings and panels that the tests share.
import multigrid { Panel, Point, Tile, Window }
import random
import /test/helpers/figures { at, box, ring }
import ./model { area, area_shared, distance_from, sides, winds_around }

// The ring around some tiles, if they make one patch with no hole or pinch.
pub fn ring_around(tiles: [Tile]) -> List<Point>? {
  edges = tiles.flat_map(tile => sides(tile.outline))
  outer = edges.filter(((from, to)) => not edges.has((to, from)))
  var ring: List<Point> = [outer[0].0]
  loop {
    [(_, next)] = outer.filter(edge => edge.0 == ring[ring.size - 1]) else return none
    if next == ring[0] {
      return if ring.size == outer.size { ring } else { none }
    }

    ring.push(next)
  }
}

// An L-shaped floor with an area of 217, moved to the right.
pub fn room(x: F64 = 0.0) -> Panel {
  outline = ring([(0.0, 0.0), (20.0, 0.0), (20.0, 8.0), (9.0, 8.0), (9.0, 15.0), (0.0, 15.0)])
  Panel(outline.map(point => point + at(x, 0.0)), [box(x + 3.0, 3.0, x + 6.0, 5.0)])
}

// A panel's rings, for the plain model to work with.
pub data Shape { outline: List<Point>, holes: List<List<Point>> = [] }

pub fn Shape.panel(self) -> Panel { Panel(@outline, @holes) }

pub fn Shape.is_panel(self) -> Bool {
  _ = @panel() catch _ { return false }
  true
}

pub fn Shape.moved<E>(self, move: fn(Point) -> Point fails E) -> Shape {
  Shape { outline: @outline.map(move), holes: @holes.map(hole => hole.map(move)) }
}

pub fn Shape.area(self) -> F64 { area(@outline).abs() - @holes.sum(hole => area(hole).abs()) }

// How much of a convex, counterclockwise ring is in it.
pub fn Shape.area_of(self, convex: [Point]) -> F64 {
  area_shared(@outline, convex) - @holes.sum(hole => area_shared(hole, convex))
}

pub fn Shape.contains(self, point: Point) -> Bool {
  winds_around(@outline, point) and not @holes.any(hole => winds_around(hole, point))
}

pub fn Shape.distance_to_border(self, point: Point) -> F64 {
  var distance = distance_from(@outline, point)
  for hole in @holes { distance = min(distance, distance_from(hole, point)) }
  distance
}

// A window with room to spare around it.
pub fn Shape.surroundings(self) -> Window {
  var window = Window.around(@outline[0], 0.0, 0.0)
  for point in @outline {
    window = Window {
      left: min(window.left, point.x - 0.5),
      bottom: min(window.bottom, point.y - 0.5),
      right: max(window.right, point.x + 0.5),
      top: max(window.top, point.y + 0.5),
    }
  }

  window
}

// Grows a shape from a triangle, by trying new points and holes and keeping those that fit. So it's
// full of thin spikes and notches. It's never given the same point twice.
pub fn random_shape(edit rng: random.Rng, draw: fn(edit random.Rng) -> Point) -> Shape {
  var shape = Shape { outline: [] }
  while not shape.is_panel() { shape.outline = List.filled_by(3, _ => draw(edit rng)) }

  for _ in 0..rng.below(40) {
    var grown = shape
    point = draw(edit rng)
    if shape.outline.has(point) or shape.holes.any(hole => hole.has(point)) { continue }
    if rng.below(2) == 0 {
      grown.outline.insert(rng.below(grown.outline.size), point)
    } else if rng.below(3) == 0 and not grown.holes.is_empty() {
      edit hole = grown.holes[rng.below(shape.holes.size)]
      hole.insert(rng.below(hole.size), point)
    } else {
      nearby = List.filled_by(12, _ => draw(edit rng)).sorted_by(other => other.distance_to(point))
      grown.holes.push([point, nearby[0], nearby[1]])
    }

    if grown.is_panel() { shape = grown }
  }

  shape
}

// A shape that's from half an edge to 8 across, and within `reach` of the origin on each axis.
pub fn loose_shape(edit rng: random.Rng, reach: F64) -> Shape {
  corner = at(2.0 * rng.float() - 1.0, 2.0 * rng.float() - 1.0) * reach
  size = 0.5 + 7.5 * rng.float()
  random_shape(edit rng, (edit own) => corner + at(own.float(), own.float()) * size)
}
