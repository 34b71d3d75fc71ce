// A law about tiles, which the claims on each call that returns one lead to.

part of multigrid

// Two tiles of one grid with the same identity are the same in every way.
pub proof fn identity_decides(grid: Multigrid, a: Tile, b: Tile) {
  require grid.has_tile(a), grid.has_tile(b), a.id == b.id

  claim identical(a, b)

  prove every family in 0..a.base.size { a.base[family] == b.base[family] } by {
    if family != a.id.first.family and family != a.id.second.family {
      prove grid.is_next_left(a.id, family, a.base[family])
        and grid.is_next_left(a.id, family, b.base[family])
      lines.every_line_is_clear(
        grid.placed(a.id.first),
        grid.placed(a.id.second),
        grid.families[family],
        a.base[family],
        b.base[family],
      )
    }
  }
}
