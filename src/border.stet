// The sides of some rings, filed by where they are, so that a question about one place only has to
// look at the sides that are near it.

import ./plane { Point, Window }
import ./segments { Segment }

// Cell 0 is the rectangle around all of the sides.
pub type Border { pub readonly sides: List<Segment>, cells: List<Cell> }

data Cell {
  bounds: Window,
  is_inside: Bool,  // Whether the top right corner is in an odd number of rings.
  content: Content,
}

// Where its two halves are among the cells, or else the sides that meet it.
type Content = halves(Size, Size) | sides(List<Size>)

// A cell with more sides than this is halved.
const few_sides = 8

// But halving stops once a side is filed in about this many cells, or long sides that run close
// together would take memory for all of their length.
const most_copies = 64.0

// The sides have to make up whole rings.
pub fn Border.new(take sides: List<Segment>) -> Border {
  require sides.size > 0

  var bounds = sides[0].bounds()
  for side in sides { bounds = plane.joined(bounds, side.bounds()) }

  root = Cell { bounds, is_inside: false, content: :sides(List.filled_by(sides.size, i => i)) }
  var border = Border { sides, cells: [root] }
  var pending: List<(Size, F64)> = [(0, 1.0)]
  while pending.pop() is some((index, copies)) {
    :sides(members) = border.cells[index].content else panic("a cell is only halved once")
    if members.size <= few_sides or copies > most_copies { continue }
    halves = halves_of(border.cells[index].bounds) else continue

    var filed = 0, parts = List<Cell>()
    for half in halves {
      inner = members.filter(side => border.sides[side].meets_window(half))
      filed += inner.size
      is_inside = border.contains_from(border.cells[index], members, top_right(half))
      parts.push(Cell { bounds: half, is_inside, content: :sides(inner) })
    }

    (first, growth) = (border.cells.size, F64(filed) / F64(members.size))
    border.cells[index].content = :halves(first, first + 1)
    border.cells.append(parts)
    pending.extend([(first, copies * growth), (first + 1, copies * growth)])
  }

  border
}

// Cuts a window across its longer side, unless there's no float to cut it at.
fn halves_of(window: Window) -> [Window; 2]? {
  (x, y) = (window.left / 2.0 + window.right / 2.0, window.bottom / 2.0 + window.top / 2.0)
  if window.right - x > window.top - y {
    if not (window.left < x < window.right) { return none }
    [Window { ..window, right: x }, Window { ..window, left: x }]
  } else {
    if not (window.bottom < y < window.top) { return none }
    [Window { ..window, top: y }, Window { ..window, bottom: y }]
  }
}

fn top_right(window: Window) -> Point { Point { x: window.right, y: window.top } }

pub fn Border.bounds(self) -> Window { @cells[0].bounds }

// Whether a point is inside an odd number of the rings. One that's on a side counts as nudged off
// it, as in `Segment.is_crossed`.
pub fn Border.contains(self, point: Point) -> Bool {
  place = Window.around(point, 0.0, 0.0)
  if not plane.windows_meet(@bounds(), place) { return false }

  var index = 0
  loop {
    match @cells[index].content {
      :halves(low, high) => index = if plane.windows_meet(@cells[low].bounds, place) {
        low
      } else {
        high
      }
      :sides(members) => return @contains_from(@cells[index], members, point)
    }
  }
}

// A path from a cell's corner to a point in the cell can only cross the cell's own sides.
fn Border.contains_from(self, cell: Cell, members: [Size], point: Point) -> Bool {
  crossed = members.count(side => @sides[side].is_crossed(top_right(cell.bounds), point))
  cell.is_inside != (crossed % 2 == 1)
}

// Whether any side shares a point with a window. Unlike `sides_in`, it stops at the first.
pub fn Border.meets(self, window: Window) -> Bool {
  var pending = List<Size>(), index = 0
  loop {
    if plane.windows_meet(@cells[index].bounds, window) {
      match @cells[index].content {
        :halves(low, high) => pending.extend([low, high])
        :sides(members) => if members.any(side => @sides[side].meets_window(window)) { return true }
      }
    }

    index = pending.pop() else return false
  }
}

// The sides that may be in some area, in order, given a test of whether a window meets that area.
pub fn Border.sides_in(self, meets: fn(Window) -> Bool) -> List<Size> {
  var found = List<Size>(), pending = List<Size>(), index = 0
  loop {
    if meets(@cells[index].bounds) {
      match @cells[index].content {
        :halves(low, high) => pending.extend([low, high])
        :sides(members) => for side in members {
          if meets(@sides[side].bounds()) { found.push(side) }
        }
      }
    }

    index = pending.pop() else break
  }

  found.sort()
  found.dedup()
  found
}

// Lists of sides that are near each other, each in order. Any two that meet are together in one.
pub fn Border.groups(self) -> List<[Size]> {
  var groups = List<[Size]>()
  for cell in @cells {
    if cell.content is :sides(members) { groups.push(members) }
  }

  groups
}
