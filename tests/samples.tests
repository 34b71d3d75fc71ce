// Grids and names that the tests share.
import multigrid { Direction, Line, Multigrid, Point, TileId, Window }
import random
import ./model { Model }

pub fn line(family: Size, number: Int) -> Line { Line { family, number } }

pub fn grid_of(model: Model) -> Multigrid {
  Multigrid.new(model.degrees.map(angle => Direction.degrees(angle)), model.offsets)
}

// Two to seven families, in any order and facing either way, and at least 5 degrees apart.
pub fn random_model(edit rng: random.Rng) -> Model {
  var slots = List.filled_by(18, slot => slot)
  rng.shuffle(edit slots)
  count = 2 + rng.below(6)
  degrees = slots[..count].map(slot => F64(10 * slot + 180 * rng.below(2)) + 5.0 * rng.float())
  Model { degrees, offsets: List.filled_by(count, _ => 4.0 * rng.float() - 2.0) }
}

pub fn random_id(edit rng: random.Rng, family_count: Int, reach: Int) -> TileId {
  first = rng.below(family_count)
  second = (first + 1 + rng.below(family_count - 1)) % family_count
  TileId(line(first, rng.below(2 * reach) - reach), line(second, rng.below(2 * reach) - reach))
}

// Five lines pass through the origin.
pub fn singular_penrose() -> Multigrid { Multigrid.symmetric(5).with_offsets([0.0; 5]) }

pub fn square(x: F64, y: F64, side: F64) -> Window { Window.around(Point { x, y }, side, side) }

// A window that's up to 6 by 6, and centered within `reach` of the origin on each axis.
pub fn random_window(edit rng: random.Rng, reach: F64) -> Window {
  center = Point { x: 2.0 * rng.float() - 1.0, y: 2.0 * rng.float() - 1.0 } * reach
  Window.around(center, 0.1 + 5.9 * rng.float(), 0.1 + 5.9 * rng.float())
}
