# Notes

## Rules that must always hold
1. The tiles of a window cover it, with no gap and no overlap.
2. A tile has the same identity, corners and place in every panel and window, whether it's whole or cut.
3. Neighbors share exactly the same two corner identities.
4. No tile is placed by a guess. Where three lines meet or come too close to call, the spot is reported and the window or panel is refused.
5. A spot refuses just the windows and panels that it reaches.
6. Making a slide's flips in the order listed turns the tiling before it into the tiling after it.
7. A layout's whole tiles and pieces cover its panel, with no gap, no overlap and nothing outside, to within rounding.
8. The flips of a slide with a count are the first of those that the whole slide lists, in the same order.
9. No ring of a piece touches or crosses itself. Each, taken alone, is accepted as a panel's outline.

## Other rules that a user would notice
- A window is a part of the finished tiling, and not of the plane of lines.
- Three lines are too close to call at the figure in README.md.
- A tile's identity is several whole numbers: a family and a number for each of its two lines.
- Orders up to the hundreds are enough. Higher ones are accepted, but a window is slower, and by order 64,001 the default offsets leave spots at the origin.
- At orders up to 501, a long, narrow window or panel, whether upright, level or slanting, takes at most three times as long as a square with as many tiles. With fewer than about 20 families, a strip of cut tiles may take longer, and README.md gives the figure.
- A tile that only touches a window's border, to within rounding, is left out. Rounding is about 1e-15 of the distance from the origin, so a window that's smaller than that may have no tiles. A spot that touches the border refuses the window.
- A window may have no width or height. It then has the tiles whose insides it meets.
- A window's tiles come in order of their identities. If it has several spots, only the first in that order is reported.
- A neighbor is returned whether or not it's in any window. `neighbors` is refused if any of the four is part of a spot.
- A spot's lines come in order of their families.
- A ribbon is refused only for a spot on its own line. Its window may reach past the last lines, as an endless strip does, so long as the ribbon's part in it doesn't.
- A symmetric grid's family j runs at j / order of a turn. An odd order has that many families, with offsets of 0.2, and an even order half as many, with offsets of 0.5. The order is from 3 to 180,000.
- A flip is listed if the window meets the inside of its hexagon, even where no tile's inside is met, as with a point or a panel's sliver. So some or all of its tiles may be outside. One whose hexagon only touches the window is left out.
- Flips that happen at once share no tile, and come in no particular order.
- A slide is refused if a spot reaches the window at either end, if it carries a spot of the other families into the window, or if two flips of one tile are too close to put in order. A spot that's carried in is reported with the moving line that's passing it, and a tie with the four lines of its two flips.
- `TileId(a, b)` panics if both lines are of one family, since they never cross.

### Slides with a count
- A slide stops once it has made its count of flips in the window or panel, halfway from the last of them to the next that the whole slide would make. If no flip is left to make, it's the whole slide.
- It says whether it reached its target. If it didn't, it can slide on from its grid.
- A count that runs out among flips that happen at once makes them all, so the slide lists more than its count.
- If halfway is too close to call for one of the slide's flips, it makes the next flip too, and so on until it can stop.
- If a spot touches the border at halfway, the slide keeps its count. It stops half as far from its last flip, and halves that again if it has to. If that comes too close to a flip, it makes the next one too.
- The offset where it stops is rounded to a float, so the grid's `offsets()` give the same grid again.
- Flips that aren't made take little room. A sevenfold window 80 by 80 takes under 1 GB with a target 1000 away.
- A count below 1 is refused, before anything else is checked. With any other, a slide is refused just as the whole slide is, even for what lies beyond its stop.

### Panels
- A panel is an outline and any number of holes, each a ring that runs either way round. A point that repeats the one before it, or a last that repeats the first, is ignored.
- A panel is refused, with the ring and the reason, if a ring has fewer than three different points or one that isn't finite, if a ring crosses or touches itself, or if a hole isn't strictly inside the outline or shares a point with another hole.
- Whether rings meet is decided exactly, so those that only come within rounding of each other are accepted.
- Of several faults, one in a ring's points is reported first, then a ring that meets itself, then two rings that meet, and then a hole in the wrong place. Holes are numbered from 0.
- A refusal doesn't wait on how many sides meet. A panel with 1,000 copies of a hole is refused within a second.
- A layout has the tiles that overlap its panel, in order of identity, and a rectangle has the same tiles as its window. A tile is whole if none of it is outside, to within rounding, and any other is cut.
- A cut tile's pieces are its connected parts in the panel, in no particular order. Parts that meet only at a point are separate, as may be those that a neck a few roundings wide joins. A sliver thinner than rounding isn't a piece.
- A rectangle that's thinner than rounding keeps its window's tiles, cut and with no pieces. Any other panel leaves out a tile that has only slivers in it.
- A piece's outline runs counterclockwise, and its holes clockwise. A hole that touches the tile's edge at just one point is still a hole.
- A cut list has a row for each shape, thinnest first, and counts a cut tile once. Tiles are one shape if their sharp angles agree to a billionth of a degree. That carries on from one angle to the next, and the row gives the least of them.
- A spot that overlaps or touches a panel refuses it, and one that's wholly in a hole or a notch doesn't.
- Ribbons and slides follow the same rules in a panel as in a window. So a ribbon's panel may reach past the last lines, but a layout's or a slide's is refused as too far.
- A layout's time and memory follow the number of tiles in the panel, and not the rectangle around it or its distance from the origin.
