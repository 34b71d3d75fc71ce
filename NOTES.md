# Notes

## Open questions about the spec
- **Is a window a piece of the tiling, or of the plane of lines?** It's taken to be a rectangle of the finished tiling, since that's what a designer cuts out.
- **How close is too close to call?** The spec gives no distance. It's taken to be about as small as the arithmetic can answer for, so that as few offsets as possible are refused. README.md has the figure.
- **Is a tile's whole-number identity one number?** It's taken to be several: a family and a number for each of its two lines. One Int couldn't hold them far from the origin.
- **How high does "any rotational order" have to go?** It's taken to mean orders that a designer could see, up to the hundreds. Higher ones are accepted, but a window is slow (README.md has the times), and by order 64,001 the default offsets leave spots at the origin. A faster window would need another kind of search.

## Rules that must always hold
1. The tiles of a window cover it, with no gap and no overlap.
2. A tile has the same identity, corners and place in every window.
3. Neighbors share exactly the same two corner identities.
4. No tile is placed by a guess. Where three lines meet or come too close to call, the spot is reported and the window is refused.
5. A spot refuses only the windows that it reaches.
6. Making a slide's flips in the order listed turns the tiling before it into the tiling after it.

## Other rules that a user would notice
- A tile that only touches a window's border, to within rounding, is left out. Rounding is about 1e-15 of the distance from the origin, so a window that's smaller than that may have no tiles. A spot that touches the border refuses the window.
- A window may have no width or height. It then has the tiles whose insides it meets.
- A window's tiles come in order of their identities. If it has several spots, only the first in that order is reported.
- A neighbor is returned whether or not it's in any window. `neighbors` is refused if any of the four is part of a spot.
- A spot's lines come in order of their families.
- A ribbon is refused only for a spot on its own line. Its window may reach past the last lines, as an endless strip does, so long as the ribbon's part in it doesn't.
- A symmetric grid's family j runs at j / order of a turn. An odd order has that many families, with offsets of 0.2, and an even order half as many, with offsets of 0.5. The order is from 3 to 180,000.
- A flip is listed if its hexagon overlaps the window, so some of its tiles may be outside. Flips that happen at once share no tile, and come in no particular order.
- A slide is refused if a spot reaches the window at either end, if it carries a spot of the other families into the window, or if two flips of one tile are too close to put in order. A spot that's carried in is reported with the moving line that's passing it, and a tie with the four lines of its two flips.
- `TileId(a, b)` panics if both lines are of one family, since they never cross.
