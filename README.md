# multigrid
This package makes rhombus tilings that never repeat, with any rotational symmetry. It's for pattern designers who want a sevenfold or a twelvefold tiling as easily as a square one, and a list of the tiles to cut for a floor.

It uses de Bruijn's multigrid method. A *grid* has several *families* of evenly spaced parallel lines, each with a direction and an offset. Every crossing of two lines becomes a tile whose edges are 1 long, and every line becomes a *ribbon* of tiles.

Add it to your project with `stet add PATH_TO_THIS_FOLDER patterns/multigrid`.

## Getting a tiling
Ask a grid for the tiles in a *window*, which is an upright rectangle. A window a billion tiles away costs no more than one at the origin, and a tile has the same `id` in every window.

```stet
import patterns/multigrid { Multigrid, Point, Window }

fn main() {
  grid = Multigrid.symmetric(7)
  tiles = grid.tiles(Window.around(Point { x: 0.0, y: 0.0 }, 20.0, 10.0))
  Console.print("{tiles.size} tiles")
  for point in tiles[0].outline { Console.print("{point.x.to_fixed(2)}, {point.y.to_fixed(2)}") }
}
```

This prints the number of tiles, and the four corners of the first:

```text
294 tiles
9.65, -3.65
9.65, -2.65
8.87, -2.02
8.87, -3.02
```

## Getting a cut list
A *panel* is any shape with straight sides, and it may have holes. Its *layout* says which tiles to order, and how to cut those on the border.

```stet
import patterns/multigrid { Multigrid, Panel, Point }

fn ring(points: [(F64, F64)]) -> List<Point> { points.map(((x, y)) => Point { x, y }) }

fn main() {
  floor = ring([(0.0, 0.0), (20.0, 0.0), (20.0, 8.0), (9.0, 8.0), (9.0, 15.0), (0.0, 15.0)])
  hearth = ring([(3.0, 3.0), (6.0, 3.0), (6.0, 5.0), (3.0, 5.0)])
  layout = Multigrid.symmetric(5).layout(Panel(floor, [hearth]))
  for row in layout.cut_list {
    Console.print("{row.sharp_angle.to_fixed(0)} degrees: {row.whole} whole, {row.cut} cut")
  }
}
```

```text
36 degrees: 79 whole, 44 cut
72 degrees: 135 whole, 62 cut
```

The cut list has a row for each shape, thinnest first, which also gives the `area` that it covers. Each of `layout.tiles` has its `tile` and its `fit`, which is `:whole` or `:cut(pieces)`. A piece has an `area`, a counterclockwise `outline` and clockwise `holes`.

## What's proved and what's only tested
The proofs show that the tiles you're given are the right ones. **That none is missing, so that a window or a panel is covered, is only tested.**

In what follows, a *spot* is a place where three lines meet or nearly do. A *flip* is a rearrangement of three tiles as an offset *slides*, and a *count* stops a slide after so many flips. Each has a section below.

These things are proved, for windows and panels alike:

- **No tile is placed by a guess.** Its corners have the identities that exact arithmetic gives, and their places are only rounded at the end. In one grid, a tile is the same whichever call gave it.
- **Neighbors share exactly two corners,** which are those of the side between them.
- **Every tile that's listed reaches into the window, and is listed once.** A window's tiles are in order of identity, and a ribbon's are on its line, in the order that the line meets them.
- **No crossing that the search proposes is passed over.** Its tile is listed if it reaches into the window, and if it's a spot that reaches the window, the call is refused. A slide checks for those spots at its start and its target.
- **A spot that `tile`, `tiles`, `layout` or a ribbon reports is real.** It has a third line within twice the margin of a crossing (see Limits), and names every line that passes through that crossing and none that's further off. It reaches the window, and a ribbon's is on its own line.
- **A cut list's totals match** the numbers of tiles that its layout marks as whole and as cut.
- **Each flip is a true one.** It changes just one corner, and its lines meet at its offset, between the slide's ends, to within the margin. Its tiles are those that `tile` gives on either side of it, wherever that succeeds and no fourth line cuts the small triangle among its lines.
- **Flips are in order of their offsets.** Two that share a tile never happen at once. A slide changes just one offset, and with no count it reaches its target. `is_at_target` is true just when it has.
- **A count only stops a slide early.** The slide lists the whole slide's first flips, at least as many as its count unless it reaches the target, and it's refused just as the whole slide is. That a stop is between those flips and the rest, with no proposed spot in the window, is checked on every call.

The proofs take two steps in floats on trust: the search that proposes crossings, and the test of whether a tile or a spot reaches a window. They don't say that a call succeeds, so they would allow a panic or a needless refusal. And *exact* is for directions and offsets as they're stored, to 62 and 50 binary places.

These things are only tested, mostly by comparing them with plain models, near the origin and far from it:

- The search proposes every crossing that matters, so the tiles leave no gap or overlap, and it's right about what reaches a window.
- A layout marks the right tiles as whole, and has the right pieces, rows and areas. That no ring of a piece meets itself is also checked as each is made.
- The right panels are refused, and a rectangle has the same tiles as its window.
- A slide lists every flip in the window and no other, and finds the spots on its way. A spot's `center` is right.
- A count stops a slide as soon as it can, halfway to the next flip, and a count below 1 is refused.
- Nothing is refused needlessly, whether as too far, in a slide or in a step to a neighbor.
- Your numbers are stored accurately, the answers are turned into floats accurately, and orders 3 to 32 are symmetric.
- Large windows, panels and slides keep to their time and memory, which the scripts in test/ measure.

## The calls
| Call | What it gives |
|-|-|
| `Multigrid.symmetric(order)` | A grid whose tiling has that symmetry about the origin. Order 5 is Penrose's. Only orders 3, 4 and 6 repeat. |
| `Multigrid.new(directions, offsets)` | A grid of your own. A direction is `Direction.degrees(22.5)`, or `Direction.turns(1, 7)` for an exact seventh. |
| `grid.with_offsets(offsets)` | The same directions with other offsets. `offsets()`, `directions()` and `family_count()` read a grid. |
| `grid.tiles(window)`, `grid.tile(id)` | The tiles that overlap a window, or one tile by its identity. |
| `grid.neighbor(id, side)`, `grid.neighbors(id)` | The tile across one side, or across all four. |
| `grid.sharp_angle(id)` | A tile's smaller angle in degrees, to color it by. |
| `grid.ribbon(line, window)` | A line's tiles in a window, in order. |
| `grid.slide(family, to, window, count)` | The `flips` in a window as one offset slides, and the `grid` that it ends at. The count is optional. |
| `Panel.new(outline, holes)` | A panel, from rings of points that run either way round. A `BadPanel` says which ring is wrong, and why. |
| `grid.layout(panel)` | The `tiles` that overlap a panel, and their `cut_list`. |
| `grid.panel_ribbon(…)`, `grid.panel_slide(…)` | The same as `ribbon` and `slide`, with a panel in place of the window. |

Families are numbered from 0. Looking along a family's direction, its line k passes k + offset to the left of the origin.

A tile's `id` is its two lines, each a family and a number, and its edges are at right angles to them. Its `outline` runs counterclockwise, with y up, and side i runs from corner i to the next. `corners()` gives the corners' identities, each of which has a whole number for every family.

demo/ is a program that draws a tiling or a panel, or prints a cut list:

    stet build demo/main.stet -o tmp/demo
    tmp/demo --order 12 > twelve.svg
    tmp/demo --x 30 --slide 0.5 --count 2 > two_flips.svg
    tmp/demo --outline "0,0 20,0 20,8 9,8 9,15 0,15" --hole "3,3 6,3 6,5 3,5" > room.svg
    tmp/demo --outline "0,0 20,0 20,8 9,8 9,15 0,15" --cut-list

## Spots
Where three lines meet or come too close to call, there's no one way to lay the tiles. A call then fails with `:too_close(spot)`, which has the `lines` and the `center` of the gap that they leave. Windows and panels that the spot doesn't reach still work, so a hole can hide one.

To get past a spot, move *every* family's offset, each by a different small amount, such as a random one up to 0.0001. If the spot is at a slide's target, move the target too. Moving one family may not be enough: where seven lines meet it leaves six, and moving the family that slides does nothing for a spot on its way.

## Slides and counts
When a sliding line passes over a crossing, three tiles change places in a hexagon, and keep their identities. That flip has the `offset` at which it happens, the tiles `before` and `after`, and the one corner that's `removed` and the one that's `added`.

Give a slide a *count*, and it stops after that many flips in the window, halfway to the next. If none is left, it goes on to its target. Otherwise you can slide on from its `grid`, as this does:

```stet
import patterns/multigrid { Direction, Multigrid, Window }

fn main() {
  directions = [0.0, 50.0, 110.0].map(angle => Direction.degrees(angle))
  var grid = Multigrid.new(directions, [0.1, 0.2, 0.4])
  window = Window { left: 0.0, bottom: 0.0, right: 6.0, top: 6.0 }
  loop {
    step = grid.slide(0, 0.5, window, count: 5)
    grid = step.grid
    Console.print("{step.flips.size} flips, to {grid.offsets()[0].to_fixed(4)}")
    if step.is_at_target { break }
  }
}
```

```text
5 flips, to 0.3011
5 flips, to 0.4743
1 flips, to 0.5000
```

- **A slide may list more flips than its count.** It can't stop among flips that happen at once, so it makes them all. That's usual in a symmetric grid, where whole rows flip together.
- **The grid where a count stops may be refused in a larger window.** Halfway between two flips can be just where another happens outside the window. So before you choose a stop in a sample, try it on the whole floor.
- **A count doesn't shorten the search.** The slide still finds every flip on the way to its target, and is refused whenever the whole slide is. To step faster, give it a nearer target.

## Limits
Lines are numbered up to a trillion either way, offsets are from -1000 to 1000, and directions have to be a thousandth of a degree from parallel. Anything else is refused. A window's size is limited only by memory, and you can take a larger area in parts and match the tiles by identity.

Identities are exact, but points are floats. They're rounded by about 1e-15 of their distance from the origin, so a border that's that close to a tile's edge doesn't cut it. NOTES.md has the rules for such borders, and for other rare cases.

The *margin* at which three lines are too close is about 1e-12, plus 1e-18 for each unit of their numbers. It applies to one line's distance from the crossing of the others, times the sine between those two. So spots turn up by chance in large, distant windows. Of those with a million sevenfold tiles, about one in ten is refused at 1e11 edges out, and more than half at 1e12.

Far out, a slide of a nearly parallel family is refused much more often than its window, because its flips come too close to put in order. With two families 0.001 degrees apart, in windows 40 by 28, 1 slide of 40 was refused within 1e9 of the origin, and 28 of 40 within 1e11.

### Time and memory
| Job | About what it takes |
|-|-|
| A million sevenfold tiles | 0.4 s and 200 MB |
| A million flips | 4 s and 2 GB |
| Each flip that a count leaves unmade | 130 bytes, and 1 µs at order 7 |
| One flip in a sevenfold window 80 by 80 | 0.01 s with a target 0.1 away, but 6 s and 760 MB with one 1000 away |
| A round panel of a million tiles | 0.5 s |
| A slanting border of 600,000 tiles | 1.2 s |
| A fine comb over a million tiles | 7 s and 550 MB |
| A window at order 501 | 0.1 s, and 30 µs for each tile |
| Making a grid of order 64,001 | 15 s |

A tile's time grows with the order, and the time to make a grid or start on a window grows with its square. A layout's time and memory follow its tiles and pieces, and not its distance or the rectangle around it.

Up to order 501, a narrow window or panel at any slant takes at most three times as long as a square with as many tiles. The exception is a strip of cut tiles with fewer than about 20 families, which can take four times as long, or six times at order 3.
