# Notes

## Open questions about the spec
- **Is a window a piece of the tiling, or of the plane of lines?** It's taken to be a rectangle of the finished tiling, since that's what a designer cuts out.
- **How close is too close to call?** The spec gives no distance. It's taken to be as small as the arithmetic can answer for, so that as few offsets as possible are refused.

## Rules that must always hold
1. The tiles of a window cover it, with no gap and no overlap.
2. A tile has the same identity, corners and place in every window.
3. Neighbors share exactly the same two corner identities.
4. No tile is placed by a guess. Where three lines meet or come too close to call, the spot is reported and the window is refused.
5. A spot refuses only the windows that it reaches.
6. Making a slide's flips in the order listed turns the tiling before it into the tiling after it.
