// Why a flip has the tiles that `tile` gives. While no fourth line cuts the small triangle among
// its lines, their three crossings are in the same strip of every other family. What's left is
// which side of each line the opposite crossing is on, and one determinant settles all three.

part of multigrid

spec fn is_among(family: Int, trio: [Line; 3]) -> Bool {
  family == trio[0].family or family == trio[1].family or family == trio[2].family
}

// Whether a corner has the triangle's numbers for the families of its three lines.
spec fn Multigrid.is_inner(self, corner: [Int], trio: [Line; 3], is_left: Bool) -> Bool {
  require @is_trio(trio), corner.size == @families.size

  [a, b, c] = trio
  turns_left = @sine(b.family, c.family) > 0
  corner[a.family] == a.number + Int(is_left)
    and corner[b.family]
      == b.number + Int(is_left == ((@sine(c.family, a.family) > 0) == turns_left))
    and corner[c.family]
      == c.number + Int(is_left == ((@sine(a.family, b.family) > 0) == turns_left))
}

// Whether a tile has a corner's numbers for all but its own families, and is laid to match.
spec fn Multigrid.is_laid_at(self, tile: Tile, corner: [Int]) -> Bool {
  tile.base.size == @families.size
    and corner.size == @families.size
    and tile.id.second.family < @families.size
    and tile.base[tile.id.first.family] == tile.id.first.number
    and tile.base[tile.id.second.family] == tile.id.second.number
    and (every family in 0..corner.size {
      family == tile.id.first.family
        or family == tile.id.second.family
        or tile.base[family] == corner[family]
    })
    and @is_laid(tile)
}

// Whether three tiles are laid around the corner that stands for a triangle.
spec fn Multigrid.is_hexagon(
  self,
  tiles: [Tile; 3],
  corner: [Int],
  trio: [Line; 3],
  is_left: Bool,
) -> Bool {
  @is_trio(trio)
    and corner.size == @families.size
    and @is_inner(corner, trio, is_left)
    and has_ids_of(tiles, trio)
    and (every index in 0..3 { @is_laid_at(tiles[index], corner) })
    and every family in 0..corner.size {
      is_among(family, trio) or @is_next_left(crossing_of(trio, 0), family, corner[family])
    }
}

proof fn flip_is_true(grid: Multigrid, flip: Flip, is_rising: Bool) {
  require grid.is_hexagon(flip.before, flip.removed, flip.lines, is_rising)
  require grid.is_hexagon(flip.after, flip.added, flip.lines, not is_rising)
  require every family in 0..flip.added.size {
    is_among(family, flip.lines) or flip.added[family] == flip.removed[family]
  }

  claim grid.has_flip(flip, flip.lines[0].family, is_rising)

  only_inner_corner_moves(
    grid, flip.lines, is_rising, flip.before, flip.removed, flip.after, flip.added,
  )
  only_inner_corner_moves(
    grid,
    flip.lines,
    not is_rising,
    flip.after,
    flip.added,
    flip.before,
    flip.removed,
  )
  prove every other: Multigrid {
    if grid.is_moved(other, flip.lines[0].family) and other.is_uncut(flip.lines) {
      other.agrees_with(flip, is_rising)
    }
  } by {
    if grid.is_moved(other, flip.lines[0].family) and other.is_uncut(flip.lines) {
      if (other.exact_gap(crossing_of(flip.lines, 0), flip.lines[0]) < 0) == is_rising {
        hexagon_is_true(grid, other, flip.before, flip.removed, flip.lines, is_rising)
      } else {
        hexagon_is_true(grid, other, flip.after, flip.added, flip.lines, not is_rising)
      }
    }
  }
}

proof fn hexagon_is_true(
  grid: Multigrid,
  other: Multigrid,
  tiles: [Tile; 3],
  corner: [Int],
  trio: [Line; 3],
  is_left: Bool,
) {
  require grid.is_hexagon(tiles, corner, trio, is_left),
    grid.is_moved(other, trio[0].family),
    other.is_uncut(trio)
  require is_left == (other.exact_gap(crossing_of(trio, 0), trio[0]) < 0)

  claim every index in 0..3 { other.has_no_other(tiles[index]) } by {
    prove other.is_inner(corner, trio, is_left)
    prove every tile: Tile {
      if other.has_tile(tile) and tile.id == tiles[index].id { identical(tile, tiles[index]) }
    } by {
      if other.has_tile(tile) and tile.id == tiles[index].id {
        prove every family in 0..corner.size { tile.base[family] == tiles[index].base[family] } by {
          prove other.is_next_left(tile.id, family, tile.base[family])
          if not is_among(family, trio) {
            prove grid.is_next_left(crossing_of(trio, 0), family, corner[family])
            outer_number(other, trio, index, family, tile.base[family], corner[family])
          } else if family != tile.id.first.family and family != tile.id.second.family {
            inner_number(other, trio, index, tile.base[family], corner, is_left)
          }
        }

        laid_alike(grid, other, tiles[index], tile)
      }
    }
  }
}

// A family that's not among the three has all of the triangle in one strip.
proof fn outer_number(
  grid: Multigrid,
  trio: [Line; 3],
  index: Int,
  family: Size,
  number: Int,
  expected: Int,
) {
  require grid.is_uncut(trio),
    0 <= index < 3,
    family < grid.families.size,
    not is_among(family, trio)
  require grid.is_next_left(crossing_of(trio, index), family, number)
  require grid.is_next_left(crossing_of(trio, 0), family, expected)

  claim number == expected

  between = Line { family, number: min(number, expected) }
  side_of_line(grid, crossing_of(trio, index), between, number)
  side_of_line(grid, crossing_of(trio, 0), between, expected)
}

// A crossing is just to one side of the triangle's third line, and that's the triangle's side.
proof fn inner_number(
  grid: Multigrid,
  trio: [Line; 3],
  index: Int,
  number: Int,
  corner: [Int],
  is_left: Bool,
) {
  require grid.is_uncut(trio), 0 <= index < 3, corner.size == grid.families.size

  spec third = third_of(trio, index)

  require grid.is_next_left(crossing_of(trio, index), third.family, number)
  require grid.is_inner(corner, trio, is_left),
    is_left == (grid.exact_gap(crossing_of(trio, 0), trio[0]) < 0)

  claim number == corner[third.family]

  (id, on_third) = (crossing_of(trio, index), crossing_of(trio, if index == 0 { 1 } else { 0 }))
  (left, right) = (Line { ..third, number }, Line { ..third, number: number - 1 })
  side_of_line(grid, id, left, number)
  side_of_line(grid, id, right, number)
  side_of_line(grid, on_third, left, third.number)
  side_of_line(grid, on_third, right, third.number)
  prove third.number <= number <= third.number + 1

  families_cross(grid, trio[0], trio[1])
  families_cross(grid, trio[2], trio[0])
  (a, b, c) = (grid.placed(trio[0]), grid.placed(trio[1]), grid.placed(trio[2]))
  lines.sides_of_triangle(a, b, c)
  lines.crossing_is_symmetric(a, b, c)
}

// The two inner corners differ for all three lines, and each outer one is like both in some way.
proof fn only_inner_corner_moves(
  grid: Multigrid,
  trio: [Line; 3],
  is_left: Bool,
  tiles: [Tile; 3],
  lost: Corner,
  others: [Tile; 3],
  gained: Corner,
) {
  require grid.is_hexagon(tiles, lost, trio, is_left),
    grid.is_hexagon(others, gained, trio, not is_left)
  require every family in 0..lost.size { is_among(family, trio) or lost[family] == gained[family] }

  claim loses_only(tiles, others, lost)

  prove every i, tile in tiles { tile.corners().has(lost) } by {
    corners_in_hexagon(grid, tiles, lost, trio, is_left, i, lost)
  }

  prove every i in 0..3 {
    every corner in tiles[i].corners() {
      (corner == lost) == not any other in others { other.corners().has(corner) }
    }
  } by {
    corners_in_hexagon(grid, tiles, lost, trio, is_left, i, corner)
    corners_in_hexagon(grid, others, gained, trio, not is_left, 0, corner)
    corners_in_hexagon(grid, others, gained, trio, not is_left, 1, corner)
    corners_in_hexagon(grid, others, gained, trio, not is_left, 2, corner)
  }
}

// Whether a corner is to one side or the other of three lines, and otherwise the same as `inner`.
spec fn Multigrid.is_in_hexagon(self, corner: [Int], inner: [Int], trio: [Line; 3]) -> Bool {
  @is_trio(trio)
    and corner.size == @families.size
    and inner.size == corner.size
    and (every line in trio { line.number <= corner[line.family] <= line.number + 1 })
    and every family in 0..corner.size { is_among(family, trio) or corner[family] == inner[family] }
}

// The line of a trio that isn't in `crossing_of(trio, index)`.
spec fn third_of(trio: [Line; 3], index: Int) -> Line {
  if index == 0 { trio[0] } else if index == 1 { trio[2] } else { trio[1] }
}

// A hexagon's tile has the corners that are on the triangle's side of the third line.
proof fn corners_in_hexagon(
  grid: Multigrid,
  tiles: [Tile; 3],
  inner: Corner,
  trio: [Line; 3],
  is_left: Bool,
  index: Int,
  corner: Corner,
) {
  require grid.is_hexagon(tiles, inner, trio, is_left), 0 <= index < 3

  spec third = third_of(trio, index).family
  claim tiles[index].corners().has(corner)
    == (grid.is_in_hexagon(corner, inner, trio) and corner[third] == inner[third])

  prove tiles[index].is_corner(corner)
    == (grid.is_in_hexagon(corner, inner, trio) and corner[third] == inner[third])
}

// Whether a flip is the true one for a pass.
spec fn Multigrid.is_flip_of(self, flip: Flip, pass: Pass, is_rising: Bool) -> Bool {
  flip.lines == pass.lines
    and identical(flip.offset, from_steps(pass.offset))
    and @has_flip(flip, pass.lines[0].family, is_rising)
}
