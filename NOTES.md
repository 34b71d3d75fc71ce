# Notes

## Rules that must always hold
1. A window's tiles cover it, with no gap and no overlap. A layout's whole tiles and pieces cover its panel in the same way, with nothing outside, to within rounding.
2. A tile has the same identity, corners and place in every panel and window, whether it's whole or cut.
3. Neighbors share exactly the same two corner identities.
4. No tile is placed by a guess. Where three lines meet or come too close to call, the spot is reported, and it refuses just the windows and panels that it reaches.
5. Making a slide's flips in the order listed turns the tiling before it into the tiling after it.
6. The flips of a slide with a count are the first of those that the whole slide lists, in the same order.
7. No ring of a piece touches or crosses itself. Each, taken alone, is accepted as a panel's outline.

## Other rules that a user would notice

### Grids, windows and ribbons
- A symmetric grid's order is from 3 to 180,000, and its family j runs at j / order of a turn. An odd order has that many families, with offsets of 0.2, and an even order half as many, with offsets of 0.5.
- Orders up to the hundreds are enough. By order 64,001 the default offsets leave spots at the origin.
- `TileId(a, b)` panics if both lines are of one family, since they never cross.
- A window is a part of the finished tiling, and not of the plane of lines. One with no width or height has the tiles whose insides it meets.
- A spot's lines come in order of their families. Of several spots, the first in order of identity is reported.
- A neighbor is returned whether or not it's in any window. `neighbors` is refused if any of the four is part of a spot.
- A ribbon's window or panel may reach past the last lines, as an endless strip does, so long as the ribbon's part in it doesn't. Any other call's is refused as too far.

### Slides
- A flip is listed if the window or panel meets the inside of its hexagon, even where no tile's inside is met, as with a point or a sliver. So some or all of its tiles may be outside. One whose hexagon only touches the border is left out.
- Flips that happen at once come in no particular order.
- Besides a spot at either end, a slide is refused if it carries a spot of the other families into the window, or if two flips of one tile are too close to put in order. The first is reported with the moving line that's passing it, and the second with the four lines of its two flips.
- A count below 1 is refused with `:bad_count`, before anything else is checked.
- If halfway is too close to call for one of its flips, a slide with a count makes the next flip too, and so on until it can stop.
- If a spot touches the border at halfway, the slide keeps its count. It stops half as far from its last flip, and halves that again if it has to. If that comes too close to a flip, it makes the next one too.
- The offset where a slide stops is rounded to a float, so the grid's `offsets()` give the same grid again.

### Panels
- A ring's point is ignored if it repeats the one before it, or is the last and repeats the first.
- A panel is refused for the first of these that it has: a ring with a point that isn't finite or fewer than three different points, a ring that crosses or touches itself, two rings that share a point, and a hole that's outside the outline or inside another hole. Holes are numbered from 0.
- Whether rings meet is decided exactly, so those that only come within rounding of each other are accepted.
- A refusal doesn't wait on how many sides meet. A panel with 1,000 copies of a hole is refused within a second.
- A cut tile's pieces are its connected parts in the panel, in no particular order. Parts that meet only at a point are separate, but a hole that touches the tile's edge at just one point is still a hole.
- A cut list counts a cut tile once. Tiles are one shape if their sharp angles agree to a billionth of a degree. That carries on from one angle to the next, and the row gives the least of them.

### Rounding
- At a tile whose center is (x, y), *rounding* is about 1e-15 times |x| + |y| + 2. Beside a panel's slanting side it's more, by up to about 6e-16 of the distance to that side's nearer end, and by 0.001 at most.
- A border that reaches no further than rounding into a tile doesn't cut it. The tile is whole or left out, by which side its center is on, so a window that's smaller than rounding may have no tiles.
- A spot that comes within rounding of a window or a panel refuses it.
- A border that comes within rounding of a tile's edge or corner is taken to reach it, so parts that are joined only there are separate pieces.
- A *sliver* is a part that's no thicker than rounding, on average along its cuts, and it isn't a piece. A tile with only slivers in the panel is left out, and one with only slivers outside is whole.
- But an upright rectangle always has just its window's tiles. If it's a sliver itself, they're cut and have no pieces.
- Where rounding would make a piece's ring meet itself, it's parted there, which may move a side by a few roundings. Each loop that this leaves is a piece or a hole of its own, unless it's a sliver, or a hole that's no more than three roundings thick. So a whisker is dropped, and a piece may be split at a neck that's a few roundings wide. Two different rings may still touch, or overlap by that little.
