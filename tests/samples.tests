// Grids and names that the tests share.
import multigrid { Direction, Line, Multigrid, Point, Refusal, Spot, TileId, Window }
import random
import ./model { Model, middle }

pub fn line(family: Size, number: Int) -> Line { Line { family, number } }

pub fn grid_of(model: Model) -> Multigrid {
  Multigrid.new(model.degrees.map(angle => Direction.degrees(angle)), model.offsets)
}

pub fn with_offset(grid: Multigrid, family: Int, offset: F64) -> Multigrid {
  var offsets = grid.offsets()
  offsets[family] = offset
  grid.with_offsets(offsets)
}

// Two to seven families, in any order and facing either way, and at least 5 degrees apart.
pub fn random_model(edit rng: random.Rng) -> Model {
  var slots = List.filled_by(18, slot => slot)
  rng.shuffle(edit slots)
  count = 2 + rng.below(6)
  degrees = slots[..count].map(slot => F64(10 * slot + 180 * rng.below(2)) + 5.0 * rng.float())
  Model { degrees, offsets: List.filled_by(count, _ => 4.0 * rng.float() - 2.0) }
}

// A grid with just one spot, and the three or more lines that meet there.
pub fn random_spot(edit rng: random.Rng) -> (Model, List<Line>) {
  var model = random_model(edit rng)
  while model.degrees.size < 3 { model = random_model(edit rng) }

  var families = List.filled_by(model.degrees.size, family => family)
  rng.shuffle(edit families)
  families.truncate(3 + rng.below(families.size - 2))

  (x, y) = (60.0 * rng.float() - 30.0, 60.0 * rng.float() - 30.0)
  var meeting = List<Line>()
  for family in families.sorted() {
    normal = model.normal(family)
    level = normal.x * x + normal.y * y
    number = (level - model.offsets[family]).round().to_int() else panic("the level is a number")
    model.offsets[family] = level - F64(number)
    meeting.push(line(family, number))
  }

  (model, meeting)
}

// The spot that a call is refused for, or none if it succeeds.
pub fn refusal_of<T>(call: fn() -> T fails Refusal) -> Spot? {
  _ = call() catch :too_close(spot) { return spot }
  none
}

// A spot has to name just these lines, and the middle of the hole that the model has for them.
pub fn expect_spot(reported: Spot?, model: Model, meeting: [Line]) {
  expect reported?.lines == copy meeting
  center = reported?.center else panic("it has lines")
  expect center.distance_to(middle(model.hole(meeting))) < 1e-9 + 1e-14 * center.x.hypot(center.y)
}

pub fn random_id(edit rng: random.Rng, family_count: Int, reach: Int) -> TileId {
  first = rng.below(family_count)
  second = (first + 1 + rng.below(family_count - 1)) % family_count
  TileId(line(first, rng.below(2 * reach) - reach), line(second, rng.below(2 * reach) - reach))
}

// Five lines pass through the origin.
pub fn singular_penrose() -> Multigrid { Multigrid.symmetric(5).with_offsets([0.0; 5]) }

pub fn square(x: F64, y: F64, side: F64) -> Window { Window.around(Point { x, y }, side, side) }

// A window that's up to 6 by 6, and centered within `reach` of the origin on each axis.
pub fn random_window(edit rng: random.Rng, reach: F64) -> Window {
  center = Point { x: 2.0 * rng.float() - 1.0, y: 2.0 * rng.float() - 1.0 } * reach
  Window.around(center, 0.1 + 5.9 * rng.float(), 0.1 + 5.9 * rng.float())
}
