// The claims about windows, ribbons and slides stop at the crossings that the search proposes.
// These tests ask it about one crossing at a time, which is cheap enough to try on many odd grids.
import random
import /test/helpers/figures { box, ring }

fn one_of<T: Copy>(edit rng: random.Rng, choices: [T]) -> T { choices[rng.below(choices.size)] }

// Two to six families in any order, facing either way. Some or all of them are nearly parallel.
fn bunched_grid(edit rng: random.Rng) -> Multigrid {
  count = 2 + rng.below(5)
  bunched = one_of(edit rng, [count, count, 1 + rng.below(count)])
  step = one_of(edit rng, [0.001, 0.001, 0.01, 1.0])
  start = one_of(edit rng, [0.0, 90.0, 360.0 * rng.float(), 360.0 * rng.float()])
  var degrees = List.filled_by(count, i => {
    apart = if i < bunched { step * F64(i) } else { 25.0 * (F64(i) + 0.5 * rng.float()) }
    start + apart + 180.0 * F64(rng.below(2))
  })

  rng.shuffle(edit degrees)
  reach = one_of(edit rng, [1.0, 990.0])
  offsets = degrees.map(_ => reach * (2.0 * rng.float() - 1.0))
  Multigrid.new(degrees.map(angle => Direction.degrees(angle)), offsets)
}

fn any_size(edit rng: random.Rng) -> Int {
  reach = one_of(edit rng, [1, 1000, 1_000_000, 1_000_000_000, 450_000_000_000])
  rng.below(2 * reach + 1) - reach
}

// Its two numbers may be unrelated, or nearly cancel each other.
fn any_crossing(edit rng: random.Rng, count: Int) -> TileId {
  (first, number) = (rng.below(count), any_size(edit rng))
  second = (first + 1 + rng.below(count - 1)) % count
  other = one_of(edit rng, [0, number, -number]) + any_size(edit rng)
  TileId(Line { family: first, number }, Line { family: second, number: other })
}

// Moves a line of each other family to just inside or outside the margin of a crossing, which puts
// its tile or spot as far from M p as it can be. Returns none if that's near the last lines.
fn crowded(edit rng: random.Rng, take grid: Multigrid, id: TileId) -> Multigrid? {
  (a, b) = (grid.placed(id.first), grid.placed(id.second))
  var moved = grid
  for index, family in grid.families {
    if index == id.first.family or index == id.second.family { continue }
    strip = try lines.locate(a, b, family)
    if strip.next.abs() > 999_000_000_000 { return none }
    (offset, doubt) = lines.meeting_offset(a, b, family.line(strip.next))
    moved = moved.moved(index, offset + doubt * one_of(edit rng, [-101, -99, 99, 101]) / 100)
  }

  moved
}

// The places of the gaps around a crossing, which include each corner of its tile or its spot.
fn points_around(grid: Multigrid, id: TileId) -> List<Point> {
  crossing = grid.survey(id)
  meeting = crossing.too_close + [id.first, id.second]
  List.filled_by(1 << meeting.size, sides => {
    var corner = copy crossing.base
    for i, line in meeting { corner[line.family] = line.number + ((sides >> i) & 1) }
    grid.position(corner).point()
  })
}

fn Numbers.has(self, line: Line) -> Bool { @first <= line.number <= @last }

test "the search proposes a crossing for a window at any corner of its tile or spot" (seed: u64) {
  var rng = random.new(seed)
  for _ in 0..100 {
    loose = bunched_grid(edit rng)
    id = any_crossing(edit rng, loose.family_count())
    grid = crowded(edit rng, loose, id) else continue
    for point in points_around(grid, id) {
      aim = grid.aim(Window.around(point, 0.0, 0.0))

      // A ribbon can come to it along either line.
      for (line, other) in [(id.first, id.second), (id.second, id.first)] {
        expect aim.lines_of(line.family).has(line)
        expect aim.lines_across(line, other.family).has(other)
      }
    }
  }
}

test "the sieve keeps a crossing for a window at any corner of its tile or spot" (seed: u64) {
  var rng = random.new(seed)
  for _ in 0..20 {
    loose = bunched_grid(edit rng)
    id = any_crossing(edit rng, loose.family_count())
    grid = crowded(edit rng, loose, id) else continue
    point = one_of(edit rng, points_around(grid, id))
    region = Region.window(Window.around(point, 0.0, 0.0))
    (search, sieve) = (grid.search(region), grid.sieve(region, 0.0))
    for (line, other) in [(id.first, id.second), (id.second, id.first)] {
      expect search.sift(sieve, line).keeps(other)
    }
  }
}

// A thin triangle that points at a place, or a square whose hole does.
fn panel_touching(edit rng: random.Rng, point: Point) -> Panel? {
  (radians, size) = (6.3 * rng.float(), one_of(edit rng, [0.01, 1.0, 1000.0]))
  tip = [point]
    + [radians, radians + 0.2].map(angle => point + Point { x: angle.cos(), y: angle.sin() } * size)
  square = box(-2.0, -2.0, 2.0, 2.0).map(corner => point + corner * size)
  (if rng.below(2) == 0 { Panel(tip) } else { Panel(square, [tip]) }) catch _ { none }
}

test "the search proposes a crossing for a panel at any corner of its tile or spot" (seed: u64) {
  var rng = random.new(seed)
  for _ in 0..10 {
    loose = bunched_grid(edit rng)
    id = any_crossing(edit rng, loose.family_count())
    grid = crowded(edit rng, loose, id) else continue
    points = points_around(grid, id)
    panel = panel_touching(edit rng, one_of(edit rng, points)) else continue
    search = Search { ..grid.search(:panel(panel)), sieve: grid.sieve(:panel(panel), 0.0) }
    for (line, other) in [(id.first, id.second), (id.second, id.first)] {
      expect search.panel_lines(panel)[line.family].has(line)
      (parts, sifted) = search.stretches(panel, line)
      expect parts.any(part => part.lines_across(line, other.family).has(other))
      expect sifted?.keeps(other) == true
    }
  }
}

test "a slanting panel has few more crossings proposed than an upright one, and none twice" {
  grid = Multigrid.symmetric(7)
  strip = ring([(0.0, 0.0), (300.0, 400.0), (296.0, 403.0), (-4.0, 3.0)])
  ids = grid.search(:panel(Panel(strip))).ids().list()
  window = Window { left: 0.0, bottom: 0.0, right: 500.0, top: 5.0 }
  upright = Search { ..grid.search(:window(window)), sieve: none }.ids().count()
  expect ids.size < upright * 3 / 2 and Set.of(ids).size == ids.size
}

test "at a high order, a window or panel of any shape has few crossings proposed" (seed: u64) {
  var rng = random.new(seed)
  even = Multigrid.symmetric(2 * (40 + rng.below(40)))
  grid = even.with_offsets(even.offsets().map(_ => rng.float()))
  corner = Point { x: rng.float(), y: -rng.float() } * one_of(edit rng, [0.0, 1e3, 1e8])
  (length, width, radians) = (60.0 * rng.float() + 1.0, rng.float() + 0.01, 6.3 * rng.float())

  window =
    one_of(edit rng, [Window.around(corner, length, width), Window.around(corner, width, length)])
  expect grid.search(:window(window)).ids().count() <= 2 * grid.tiles(window).size + 20

  // A frame has a narrow border all round, and a ribbon may cross it twice.
  along = Point { x: radians.cos(), y: radians.sin() }
  across = Point { x: -along.y, y: along.x }
  (long, wide) = (along * length, across * width)
  strip = Panel([corner, corner + long, corner + long + wide, corner + wide])
  ways = [along, across, -along, -across]
  frame = Panel(ways.map(way => corner + way * (length / 4.0 + width)), [
    ways.map(way => corner + way * (length / 4.0)),
  ])
  panel = one_of(edit rng, [strip, frame])
  expect grid.search(:panel(panel)).ids().count() <= 3 * grid.layout(panel).tiles.size + 20
}

// Seven or more families, whose offsets often make spots and flips that happen at once.
fn sifted_grid(edit rng: random.Rng) -> Multigrid {
  grid = Multigrid.symmetric(one_of(edit rng, [7, 9, 14, 16, 24]))
  is_loose = rng.below(2) == 0
  grid.with_offsets(grid.offsets()
    .map(_ => if is_loose { rng.float() } else { F64(rng.below(4)) / 4.0 }))
}

test "a crossing that's sifted out has no tile, spot or flip in the region" (seed: u64) {
  var rng = random.new(seed)
  grid = sifted_grid(edit rng)
  center = Point { x: rng.float(), y: rng.float() } * one_of(edit rng, [0.0, 20.0, 1e9, 1e12])
  window = Window.around(center, one_of(edit rng, [0.0, 6.0 * rng.float()]), rng.float())
  (family, reach) = (rng.below(grid.family_count()), one_of(edit rng, [0.0, 0.01, 0.3, 1.0]))
  to = grid.families[family].offset
    + (to_steps(reach) else panic("it's small")) * one_of(edit rng, [-1, 1])

  panel = Panel(List.filled_by(3, _ => center + Point { x: rng.float(), y: rng.float() } * 6.0))
  for region in [Region.window(window), Region.panel(panel)] {
    kept = Set.of(grid.search(region, reach).ids().list())
    for id in (Search { ..grid.search(region, reach), sieve: none }).ids() {
      if kept.has(id) { continue }
      var passes = List<Pass>()
      grid.add_passes_over(id, family, to, region, edit passes)
      expect passes.is_empty() and grid.tile_in(region, id) is none
    }
  }
}

test "a vast strip is refused for its first spot, without sifting all of it" {
  grid = Multigrid.symmetric(7).with_offsets([0.0; 7])
  expect grid.tiles(Window { left: 0.0, bottom: 0.0, right: 1e11, top: 1.0 }) fails :too_close(_)
}
