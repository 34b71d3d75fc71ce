# multigrid
Nonrepeating rhombus tilings of any rotational order, made by de Bruijn's multigrid method. You choose some directions, and an offset for the evenly spaced lines that run in each. Every crossing of two lines becomes one rhombus, and every line becomes a ribbon of tiles. A window a billion tiles away costs no more than one at the origin.

Add it to your project with `stet add PATH_TO_THIS_FOLDER patterns/multigrid`, and then:

```stet
import patterns/multigrid { Multigrid, Point, Window }

fn main() {
  grid = Multigrid.symmetric(7)
  window = Window.around(Point { x: 1e9, y: 0.0 }, 20.0, 10.0)
  tiles = grid.tiles(window)
  Console.print("{tiles.size} tiles")

  tile = tiles[0]
  neighbor = grid.neighbor(tile.id, 0)
  shared = tile.corners().count(corner => neighbor.corners().has(corner))
  Console.print("neighbors share {shared} corners")

  slide = grid.slide(0, 0.25, window)  // Family 0's offset goes from 0.2 to 0.25.
  Console.print("{slide.flips.size} flips")

  // With these offsets, seven lines meet at the origin.
  singular = grid.with_offsets([0.0; 7])
  _ = singular.tiles(Window.around(Point { x: 0.0, y: 0.0 }, 1.0, 1.0)) catch :too_close(spot) {
    Console.print("{spot.lines.size} lines meet")
    return
  }
}
```

A *panel* is any shape with straight sides, and may have holes. Its *layout* says which tiles to order, and how to cut them:

```stet
import patterns/multigrid { Multigrid, Panel, Point }

fn ring(points: [(F64, F64)]) -> List<Point> { points.map(((x, y)) => Point { x, y }) }

fn main() {
  floor = ring([(0.0, 0.0), (20.0, 0.0), (20.0, 8.0), (9.0, 8.0), (9.0, 15.0), (0.0, 15.0)])
  hearth = ring([(3.0, 3.0), (6.0, 3.0), (6.0, 5.0), (3.0, 5.0)])
  layout = Multigrid.symmetric(5).layout(Panel(floor, [hearth]))

  // 36 degrees: 79 whole, 44 cut
  // 72 degrees: 135 whole, 62 cut
  for row in layout.cut_list {
    Console.print("{row.sharp_angle.to_fixed(0)} degrees: {row.whole} whole, {row.cut} cut")
  }

  for laid in layout.tiles {
    :cut(pieces) = laid.fit else continue
    for piece in pieces { Console.print("cut {laid.tile.id} to {piece.outline}") }
  }
}
```

A slide can be given a *count* of flips to stop after. This steps one to its target:

```stet
import patterns/multigrid { Direction, Multigrid, Window }

fn main() {
  directions = [0.0, 50.0, 110.0].map(angle => Direction.degrees(angle))
  var grid = Multigrid.new(directions, [0.1, 0.2, 0.4])
  window = Window { left: 0.0, bottom: 0.0, right: 6.0, top: 6.0 }

  // 5 flips, to 0.3011
  // 5 flips, to 0.4743
  // 1 flips, to 0.5000
  loop {
    step = grid.slide(0, 0.5, window, count: 5)
    grid = step.grid
    Console.print("{step.flips.size} flips, to {grid.offsets()[0].to_fixed(4)}")
    if step.is_at_target { break }
  }
}
```

demo/ is a program that draws a tiling or a panel, or prints a cut list:

    stet build demo/main.stet -o tmp/demo
    tmp/demo --order 12 > twelve.svg
    tmp/demo --order 5 --x 1e9 --slide 0.27 > flips.svg
    tmp/demo --x 30 --slide 0.5 --count 2 > two_flips.svg
    tmp/demo --outline "0,0 20,0 20,8 9,8 9,15 0,15" --hole "3,3 6,3 6,5 3,5" > room.svg
    tmp/demo --outline "0,0 20,0 20,8 9,8 9,15 0,15" --cut-list

## Calls
| Call | What it gives |
|-|-|
| `Multigrid.symmetric(order)` | A grid whose tiling has that rotational symmetry about the origin. Order 5 is Penrose's. Orders 3, 4 and 6 repeat, and the others never do. |
| `Multigrid.new(directions, offsets)` | A grid of your own. A direction is `Direction.degrees(22.5)`, or `Direction.turns(1, 7)` for an exact seventh. |
| `grid.with_offsets(offsets)` | The same directions with other offsets. `offsets()`, `directions()` and `family_count()` read a grid. |
| `grid.tiles(window)` | The tiles that overlap a rectangle. |
| `grid.tile(id)` | One tile, by its identity. |
| `grid.neighbor(id, side)`, `grid.neighbors(id)` | The tile across one side, or across all four. |
| `grid.ribbon(line, window)` | A line's tiles in a window, in order. |
| `grid.sharp_angle(id)` | A tile's smaller angle in degrees, to color it by. |
| `grid.slide(family, to, window)` | The `flips` in a window as one offset slides, in order, and the `grid` that it ends at. |
| `grid.slide(family, to, window, count)` | Just the first of those flips, and the `grid` where it stopped. `is_at_target` says whether it got all the way. A count below 1 fails with `:bad_count`. |
| `Panel.new(outline, holes)` | A panel, from rings of points that run either way round. It fails with a `BadPanel` that says which ring and why, if one has too few points, isn't finite, or meets itself or another, or if a hole is out of place. |
| `grid.layout(panel)` | The `tiles` that overlap a panel, in order of identity, and their `cut_list`. |
| `grid.panel_ribbon(line, panel)`, `grid.panel_slide(family, to, panel)` | The same as `ribbon` and `slide`, in a panel. This slide can take a count too. |

- **Lines.** Each direction's lines are a *family*, and families are numbered from 0. Looking along its direction, line k passes k + offset to the left of the origin.
- **Tiles.** A tile's `id` is its two lines, each a family and a number. Its edges are 1 long, and at right angles to those lines. `outline` has its four points, counterclockwise with y up, and `corners()` has their identities, each a whole number for every family. Side i runs from corner i to the next.
- **Flips.** When a moving line passes over a crossing, three tiles change places in a hexagon. They keep their identities. A flip has the `offset` at which it happens, the tiles `before` and `after`, and the one corner that's `removed` and the one that's `added`. It's listed if the window or panel meets the inside of its hexagon, even at a single point that's in no tile.
- **Counts.** A slide stops halfway from its last flip to the next, or goes on to its target if none is left. It only stops where there's a tiling to slide on from. So if its count runs out among flips that happen at once, or too nearly to call, it makes them all and lists *more than its count*. That's usual in a symmetric grid, where whole rows flip together. And if a spot would touch the border halfway, it stops nearer to its last flip.
- **Layouts.** Each of a layout's tiles has the `tile`, just as a window gives it, and its `fit`, which is `:whole` or `:cut(pieces)`. A piece has an `area`, a counterclockwise `outline` and clockwise `holes`. The cut list has a row for each shape, thinnest first, with its `sharp_angle`, how many tiles are `whole` and `cut`, and the `area` that they cover.
- **Spots.** Where three lines meet or come too close to call, a call fails with `:too_close(spot)`, which has the `lines` and the `center` of the hole that they leave. Windows and panels that the spot doesn't reach still work, so a hole can hide one. To get past it, move the offset of one of those lines' families by a little, such as 0.0001.

## Rounding in a panel
Points are floats, so a border can't follow a tile's edge exactly. At a tile whose center is (x, y), *rounding* is about 1e-15 times |x| + |y| + 2, as it is for a window. That's a millionth of an edge at a billion edges out. Beside a slanting side it's more, by up to about 6e-16 of the distance to that side's nearer end, since the ends were rounded too. That adds 0.001 at most.

- A border that reaches no further than that into a tile doesn't cut it. The tile is whole or left out, by which side its center is on.
- A border that comes that near to a tile's edge or corner is taken to reach it. So parts that are joined only there are separate pieces.
- A *sliver* is a part that's no thicker than rounding, on average along its cuts. It isn't a piece. A tile with only slivers in the panel is left out, and one with only slivers outside is whole.
- No ring of a piece touches or crosses itself, so each one, taken alone, is accepted as a panel's outline. Where rounding would make one do so, it's parted at that point, which may move a side by a few roundings. Each loop that this leaves is a piece or a hole of its own, unless it's a sliver, or a hole that's no more than three roundings thick. So a whisker is dropped, and a piece may be split where it's that narrow. Two different rings may still touch, or overlap by that little.
- An upright rectangle always has just its window's tiles. So if it's a sliver itself, they're cut and have no pieces.
- A spot that comes within rounding of a panel touches it.
- Whether a panel's own rings meet is decided exactly, with no allowance.

## Limits
Lines are numbered up to a trillion either way, offsets are from -1000 to 1000, and directions have to be a thousandth of a degree from parallel. Anything else is refused.

Three lines are too close when one's distance from the crossing of the others, times the sine between those two, is within about 1e-12, plus 1e-18 for each unit of their line numbers. So chance refusals grow with a window's size and its distance. Of windows with a million sevenfold tiles, about one in ten is refused at 1e11 edges out, and more than half at 1e12. Points are floats, good to about 16 digits, and identities are exact.

A window's size has no limit but memory. A million sevenfold tiles take about 0.4 s and 200 MB, and a million flips about 4 s and 2 GB. Take a larger area in pieces, and match the tiles by identity. A tile's time grows with the order, to about 30 µs at order 501. Even a small window takes time that grows with the square of the order, which is 0.1 s at order 501 and 0.2 s at 1001. Up to order 501, a narrow window takes about twice as long as a square with as many tiles. Making a grid grows with the square, and takes 15 s at order 64,001. `tile` and `neighbor` grow with the order itself.

A slide with a count is refused whenever the whole slide is, so it still finds every flip on the way to its target, though it only lays the tiles of those that it makes. Each that it doesn't make costs about 1 µs at order 7, more at higher orders, and 130 bytes at any order. So in a sevenfold window 80 by 80, one flip takes about 6 s and 760 MB with a target 1000 away, and 0.01 s with one that's 0.1 away. To step faster, give it a nearer target.

A layout's time and memory follow its tiles and pieces, and not the rectangle around it. A round table of 2,000 points and a million sevenfold tiles takes about 0.5 s. Cutting adds 1 or 2 µs a tile: a slanting border of 600,000 tiles takes 1.2 s, and a fine comb of 2,000 points over a million tiles takes 7 s and 550 MB. So a narrow strip, whose tiles are nearly all cut, takes two or three times as long as a square with as many. With fewer than about 20 families, a whole tile is so quick that it can be four times, or six at order 3.

## What's proved
The proofs show that the tiles and flips you're given are the right ones. **That none is missing, so that a window or a panel is covered, is only tested.** All of the rules below share these gaps:

- A search in floats *proposes* the crossings to try, and a test in floats says whether a tile or a spot *reaches* a window. The proofs take both on trust.
- They don't say that a call succeeds. They would allow any call to panic or be refused as too far, and a slide or a step to a neighbor to be refused for no good reason.
- *Exact* means with no rounding, for directions as they're stored, to 62 bits, and offsets to 50 binary places. Converting your numbers to those, and the answers to floats, is only tested.

What's said of a window holds for a panel too. The *margin* is the distance at which three lines are too close, as given under Limits.

**Tiles**
- No tile is placed by a guess. Each tile from `tile`, `tiles`, `layout`, `ribbon`, `panel_ribbon`, `neighbor` and `neighbors` has the exact corner identities, and no third line passes through its crossing.
- Each point of an outline is the exact sum of the edges that its corner's identity counts, turned into floats at the end.
- In one grid, a tile's identity settles its corners and outline, whichever of those calls gave it.
- A neighbor has the two corner identities of the side that it's across, and neither of the tile's other two.

**Spots**
- `tile` only refuses a tile as too close if a third line is within twice the margin. The spot names the tile's two lines, every line that passes exactly through their crossing, and none that's further off than twice the margin.
- `tiles`, `layout`, `ribbon` and `panel_ribbon` only refuse a window as too close for a spot that reaches it, and report it just as `tile` does. A ribbon's spot is on its own line.

**Windows, layouts and ribbons**
- Every tile listed reaches into the window, and none is listed twice. A window's tiles come in order of identity. A ribbon's are on its line, in the exact order that the line meets them.
- No proposed crossing is passed over. If its tile reaches into the window it's listed, and if it's a spot that reaches the window, the call is refused.
- A cut list's totals match the numbers of tiles that its layout marks as whole and as cut. Whether those marks are right, the pieces, the areas and each tile's row are only tested.

**Slides.** That the flips listed are all of those in the window, and no others, is only tested.
- A slide changes just the one offset. With no count it reaches its target, and `is_at_target` is true just when it has.
- It's refused if a proposed crossing is a spot that reaches the window at the start or the target. Spots on the way are only tested.
- A flip's `before` and `after` are the tiles that `tile` gives on either side of it. That holds wherever `tile` succeeds and no fourth line cuts the small triangle among the flip's three lines.
- A flip changes just one corner. `removed` is a corner of all three tiles before and of none after, and `added` is the reverse.
- A flip's three lines meet at its `offset`, and between the slide's ends, both to within the margin.
- Flips are in order of their offsets. Two that share a tile never happen at once, and are in their exact order.

**Slides with a count of 1 or more.** That a count stops a slide at all, and does so as soon as it can and halfway to the next flip, is only tested.
- The slide is refused just when the whole slide is, and for the same reason.
- It lists the whole slide's first flips, in the same order. If it reaches the target, its flips and grid are the whole slide's. If not, it has made at least its count, and some are left.
- If it stops early, it's short of the target, with every flip that it lists behind it and the whole slide's others ahead. No proposed crossing is a spot that reaches this window there, though a larger window may have one. This rule is checked on every call, before a stop is taken.

## What's only tested
- That the search proposes every crossing that reaches a window, so that its tiles cover it with no gap or overlap. They're compared with a plain model that tries every crossing, and tried at the very tips of tiles and spots, out to the last lines, with up to six nearly parallel families. With more than six families, the search also sifts out crossings that are clear of the window. The tests check that those have no tile, spot or flip in it, and that few others are left.
- Whether a tile overlaps a window or a spot reaches it. That's compared with the model's clipped polygons.
- A spot's `center`, and the spots that a slide meets on the way. They're compared with the hole that the model has for their lines.
- That a slide lists every flip in the window and none outside it, and is refused only as NOTES.md says. The flips are made one by one, and the result is compared with the window's own tiles along the way, up to a trillion edges out.
- That a slide stops as soon as it can after its count, and halfway to the next flip. The proofs would allow it to go further. It's compared with a plain model, and stepped to its target, with the tiles compared at each stop. That a count below 1 is refused is only tested too.
- That a step to a neighbor is refused only if it's into or out of a spot.
- That nothing well within the limits is refused as too far. The proofs would allow any call to be. It's tried a thousand lines short of the last, and with ribbons across endless strips.
- Which panels are refused. That's compared with a plain model, on rings of small whole numbers at three scales. The side of a line that a point is on is compared with whole numbers of any size.
- That a layout covers its panel with no gap or overlap: its search, which tiles are whole, their pieces, and the cut list's rows and areas. Each tile of a window around a drawn panel is compared with the model's clipped area. Borders are also drawn through corners, along edges and a few roundings off them, up to ten billion edges out.
- That no ring of a piece meets itself. Each is checked as it's made, and the tests give those of drawn borders to `Panel.new`.
- That a rectangle has its window's tiles, and that a panel's spots, ribbons and flips are those of a window around it that reach the panel.
- Time and memory, by the scripts in test/: large panels, strips at orders 101 and 501, refusals of panels whose sides meet many times, and a far target.
- That the stored directions and offsets are accurate, and the symmetry of orders 3 to 32.
