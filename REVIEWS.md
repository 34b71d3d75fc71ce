# Reviews

## 2027-01-09, at 7610d59
I found one bug, which is slowness. I found no panic and no wrong tile, flip or refusal.

### Bug
**A long, narrow panel takes minutes at a high order.** Both of these are at order 501:

    tmp/demo --order 501 --cut-list --outline "0,0 150,0 150,150 0,150"    # 31,878 tiles, 10 s
    tmp/demo --order 501 --cut-list --outline "0,0 10000,0 10000,1 0,1"    # 29,363 tiles, 184 s

- *What it should do:* take about as long for the strip as for the square, which has more tiles. NOTES.md says that a layout's time follows the number of tiles in the panel, and that orders in the hundreds are meant to work. README.md warns only of 2 s for a small window at this order.
- *What it did:* took about 18 times as long, in both of two runs. The area is right. At order 301 it's 41 s against 3 s, and `tiles` is as slow on the same strip as a window. A slanting strip of that size takes 0.2 s at order 7, and 13 s at order 101.

### For the owner to decide
1. **A count of 1 can make hundreds of flips.** This is NOTES.md's first open question, and it departs from the ticket's "stops once it has made that many". In the demo's own window, `--count 1` draws 24 flips with `--order 5 --slide 0.3`, 12 with `--order 8 --slide 0.9`, and 490 with `--order 3 --slide 1.5`. So a designer with a symmetric grid may be unable to get just a few.
2. **The grid where a slide stops may be refused in a larger window.** Halfway between two flips can be just where another happens outside the window. At order 12, slide family 0 to 0.95 with a count of 10, in the window from (0, 0) to (6, 6). It stops at 0.7811, and that grid is refused from (-20, -20) to (20, 20), for a spot near (-16.98, 2.05). So a variation that's chosen in a sample may not fit the whole floor. The ticket asks for halfway, and README.md doesn't warn of this.
3. **Stepping a slide takes time that grows with the square of its flips.** README.md says that each step works out the whole slide. With its example's grid, in a window 100 by 100, 1,614 steps of one flip take 16 s, and the whole slide takes 0.01 s.
4. **A tile that's thinner than rounding can be called whole with nearly an edge's length of it outside.** It takes nearly parallel families, very far out, and the area is still right to within rounding. Take directions 30, 120 and 30.001, offsets 0.1, 0.2 and 0.3, and the rectangle from (-100001532885, 173204195751.66) to (-100001532879, 173204195754.66). The tile of line 100000000018 of family 0 and line 100000000003 of family 2 is whole, and reaches 0.83 above it. README.md's rule on slivers allows that. I saw none out to 1e10.

### What I tried
I used a throwaway caller, and checked its answers with a separate model.
- **Windows:** 78,000, at orders 3 to 70 and on drawn grids, some nearly parallel, out to 9e11. I checked that they're covered, their corners against exact fractions, their neighbors and ribbons, and the same rectangle as a panel. The demo's window has no spot at orders 3 to 130.
- **Layouts:** 35,000 panels with holes, drawn through tiles' corners and edges and a little off them, with each tile's area and pieces checked. Also points at -0, details down to 5e-324, and ribbons across strips as long as floats allow.
- **Slides:** 26,000, in windows and panels, stepped to their targets with mixed counts. I made the flips one by one, and compared the tiles at each stop. Also a count from each of the ticket's cases, extreme counts and targets, and windows with no width.
- **Size:** combs and stars of up to 20,000 points, a circle of 300,000, 40,000 holes, and a thin ring 60,000 across. None took over 20 s at order 7.
- README.md's three examples, from another project, and the demo's options.
