# Reviews

## 2027-01-09, at 1fe8dff
This one looked where the review below didn't. I found two bugs, both small: a slow refusal, and a missing flip in a window with no size. I found no panic, and no wrong tile or area. The code hasn't changed since that review, so its bug is still open.

### Bugs
**1. A panel that's given the same hole many times takes minutes to be refused.** A loop that forgets to move its hole would do that. In bash:

    holes=(); for i in $(seq 1000); do holes+=(--hole "3,3 6,3 6,5 3,5"); done
    tmp/demo --cut-list --outline "0,0 200,0 200,200 0,200" "${holes[@]}"

- *What it should do:* refuse the panel at once, since it has only 4,004 points. With the same 1,000 holes side by side, the whole layout takes 0.1 s, and 1,000 round holes that overlap are refused in 0.3 s.
- *What it did:* gave the right refusal, "holes 0 and 1 share a point", after 82 s. It's 1 s for 100 copies and 9 s for 300. With a round hole of 20 points, `Panel.new` takes 21 s for 200 copies and 125 s for 500, and I stopped it after 4 minutes with 2,000.

**2. A window that's a single point can miss a flip whose hexagon is around it.**

    Multigrid.symmetric(3).slide(0, -0.5, Window { left: 0.0, bottom: 0.0, right: 0.0, top: 0.0 })

- *What it should do:* list one flip, at -0.4, of line 0 of each family. The point is the very center of its hexagon. NOTES.md allows a window with no width or height, and says that a flip is listed if its hexagon overlaps the window.
- *What it did:* listed none. With `right: 1e-9` it lists that flip. It also missed one away from the center: with directions 0, 90 and 30 and offsets 0.5, -0.3 and 0.2, slide family 0 to 6.25 at the point (-0.5, -7), and the flip of lines -7, 0 and -1 is left out. The first of these windows has no tiles, so little harm is done.

### For the owner to decide
1. **One flip can take gigabytes, if the target is far off.** At order 7, in the window from (0, 0) to (80, 80), sliding family 0 to 1000 with a count of 1 takes 11 s and 8 GB. Sliding it to 0.3 gives the same answer in 0.01 s. A far target is a natural way to say "the next flip, wherever it is". README.md says that the whole slide is worked out, but under counts it speaks only of time.
2. **README.md's advice for getting past a spot doesn't always work.** It says to move one of the spot's families by 0.0001. Take directions 0, 50, 110 and 155, with offsets -2.5, 0, 0 and 0, and slide family 0 to 2.5 in the window from (-0.1, -0.1) to (0.1, 0.1). The spot names family 0 first, but moving that one changes nothing, while moving family 1 works. And where seven lines meet, as in README.md's own example, moving one leaves a spot of six.
3. **Sliding a nearly parallel family is refused far more often than README.md's figures for windows suggest.** Take directions 0, 0.001, 70 and 130, with offsets 0.1, 0.2, 0.3 and 0.45. Of 40 windows 40 by 28 within 1e11 of the origin, none was refused, but 28 slides of family 0 were, and 2 of 40 within 1e9. One that's refused is to 0.7, from (1e10, 0) to (1e10 + 40, 28). NOTES.md allows it, for flips that are too close to put in order.
4. **A piece's outline may touch or cross itself,** which a cutter's software might reject. It takes a border that's a few roundings from a tile's edge or corner, and then it was 61 pieces of 243,000. At order 4, lay out the triangle (0.5, -0.25), (3e-15, 0.999999999999997), (0.75, -0.25). The upper tile's piece has that tip twice, with a whisker out to (0, 1), and `Panel.new` refuses that outline. The area is right. Such pieces also reach up to 1.8 roundings outside their tiles.

### What I tried
I used a throwaway caller in another project, and separate models.
- **Long slides on grids full of coincidences:** 14,000, of up to 10 lines, with directions at multiples of 15 or 36 degrees and round offsets. I compared their flips and refusals with a list of every crossing, stepped them with counts, and slid them back. That found bug 2.
- **Many holes in one tile:** 18,000 panels with points on the tiles' edges and corners, out to 1e8, with each piece's area compared with exact fractions and its rings checked. Another 18,000 were moved by a few roundings, out to 1e10, and each piece was fed back in as a panel.
- **Time:** 8,000 small windows, panels and slides on clusters of nearly parallel families, out to the last lines, and none took over 3 s. Also spirals, sunbursts, 10,000 slanting slots (17 s), slides at orders up to 301, and large panels that have to be refused. Two more inputs were slow, but I doubt that a user has them: 14,400 round holes within seven tiles (56 s), and an outline of 100,000 points in shuffled order (stopped after 60 s).
- Walks from neighbor to neighbor at orders up to 10,001, extreme and negative fractions of a turn, a window put together from 100 parts in separate tasks, and bad options for the demo.

## 2027-01-09, at 7610d59
I found one bug, which is slowness. I found no panic and no wrong tile, flip or refusal.

### Bug
**A long, narrow panel takes minutes at a high order.** Both of these are at order 501:

    tmp/demo --order 501 --cut-list --outline "0,0 150,0 150,150 0,150"    # 31,878 tiles, 10 s
    tmp/demo --order 501 --cut-list --outline "0,0 10000,0 10000,1 0,1"    # 29,363 tiles, 184 s

- *What it should do:* take about as long for the strip as for the square, which has more tiles. NOTES.md says that a layout's time follows the number of tiles in the panel, and that orders in the hundreds are meant to work. README.md warns only of 2 s for a small window at this order.
- *What it did:* took about 18 times as long, in both of two runs. The area is right. At order 301 it's 41 s against 3 s, and `tiles` is as slow on the same strip as a window. A slanting strip of that size takes 0.2 s at order 7, and 13 s at order 101.

### For the owner to decide
1. **A count of 1 can make hundreds of flips.** This is NOTES.md's first open question, and it departs from the ticket's "stops once it has made that many". In the demo's own window, `--count 1` draws 24 flips with `--order 5 --slide 0.3`, 12 with `--order 8 --slide 0.9`, and 490 with `--order 3 --slide 1.5`. So a designer with a symmetric grid may be unable to get just a few.
2. **The grid where a slide stops may be refused in a larger window.** Halfway between two flips can be just where another happens outside the window. At order 12, slide family 0 to 0.95 with a count of 10, in the window from (0, 0) to (6, 6). It stops at 0.7811, and that grid is refused from (-20, -20) to (20, 20), for a spot near (-16.98, 2.05). So a variation that's chosen in a sample may not fit the whole floor. The ticket asks for halfway, and README.md doesn't warn of this.
3. **Stepping a slide takes time that grows with the square of its flips.** README.md says that each step works out the whole slide. With its example's grid, in a window 100 by 100, 1,614 steps of one flip take 16 s, and the whole slide takes 0.01 s.
4. **A tile that's thinner than rounding can be called whole with nearly an edge's length of it outside.** It takes nearly parallel families, very far out, and the area is still right to within rounding. Take directions 30, 120 and 30.001, offsets 0.1, 0.2 and 0.3, and the rectangle from (-100001532885, 173204195751.66) to (-100001532879, 173204195754.66). The tile of line 100000000018 of family 0 and line 100000000003 of family 2 is whole, and reaches 0.83 above it. README.md's rule on slivers allows that. I saw none out to 1e10.

### What I tried
I used a throwaway caller, and checked its answers with a separate model.
- **Windows:** 78,000, at orders 3 to 70 and on drawn grids, some nearly parallel, out to 9e11. I checked that they're covered, their corners against exact fractions, their neighbors and ribbons, and the same rectangle as a panel. The demo's window has no spot at orders 3 to 130.
- **Layouts:** 35,000 panels with holes, drawn through tiles' corners and edges and a little off them, with each tile's area and pieces checked. Also points at -0, details down to 5e-324, and ribbons across strips as long as floats allow.
- **Slides:** 26,000, in windows and panels, stepped to their targets with mixed counts. I made the flips one by one, and compared the tiles at each stop. Also a count from each of the ticket's cases, extreme counts and targets, and windows with no width.
- **Size:** combs and stars of up to 20,000 points, a circle of 300,000, 40,000 holes, and a thin ring 60,000 across. None took over 20 s at order 7.
- README.md's three examples, from another project, and the demo's options.
