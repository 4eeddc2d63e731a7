# Notes
README.md defines the words that are used here, and gives the main rules and the limits.

## Rules that must always hold
They hold for a click, a lasso and a drag, with any spread.
1. Paint stays out of the open areas that I didn't choose. It never escapes into one through a gap narrower than
   the size I chose. A lasso never paints one that it doesn't enclose, and a drag never paints one that it doesn't
   touch. A spread never enters another open area or its tips, whether the line between is broken or not.
2. The area that I chose is filled completely: under the soft edge of its ink, and into its sharp tips. A tip
   between unbroken lines is filled however slender it is, with no gap reported. Only specks may be left: those
   that are 2 or more pixels of ink further on or beyond the tuck, and all of them at a gap size of 0 or 1.
3. My ink layer is never changed. Nor is any pixel outside my selection, or any that I've colored when I ask to
   keep my colors.
4. A call that's refused leaves my colors as they were.
5. Doing the same thing again changes nothing further.
6. I'm told of each gap that was closed for me.
7. A spread keeps every pixel that would be painted without it, and adds none that's further than the spread from
   the region that I'd get without it.

## Other rules
### Areas and tips
- The ball has play where it can roll around a square of four positions, or a pixel in each of the four directions.
  The 20 pixels that make a stretch are measured across or down.
- The smaller ball that makes a stretch a tip may step diagonally. The stretch goes to the area at the other end of
  that way, and never through a narrower door. Between two such ways, it's divided at the narrowest.
- Such a stretch stays an open area if another one's ball bulges into it through a narrower door. Stretches with
  no way to any open area are a strand of their own, which a spread leaves.
- The ball bulges through a gap that it can't pass. If it has no room on the far side, all that it covers
  there belongs to the open area.
- Narrow paper is a strand if it's at least half as wide again as the gap into it, and about 4 pixels wider.
- Neighboring areas meet with no bare paper between them, whichever is clicked first.

### Gaps
- A gap's width is the distance between the centers of the ink pixels at its ends, less 1. An upright or
  level gap of exactly the chosen size stays open. A slanted one may be closed until it's 1.5 pixels wider.
- The canvas's edge counts as ink, so a line that stops just short of it is closed too.
- A gap that the ball can get around by another way isn't closed or reported. Nor is one reported between two of a
  gesture's own areas. The selection doesn't change the gaps.
- A gap's ends are the region's pixels where its bare edge meets ink or the canvas's edge, however that edge bends.
  An edge that meets neither, around a clicked pixel in the middle of a junction, is reported by its farthest pixels.
- Breaks with any ink between them are reported separately, if the fill's edge touches that ink.

### The tuck
- With a gap size of 2 or more, a speck that's just 1 pixel of ink beyond a tip's last paper, counting diagonal
  steps, is part of that tip, and so is the next one beyond it. Each step, over ink or a speck, uses up a pixel
  of the tuck. The nearest tip gets those specks, and no other area's tuck takes them.
- With a gap size of 3 or more, the tuck also paints other specks, even in a line between two areas. But behind 2
  or more pixels of ink of opacity 224 or more, such a speck or paler ink is a highlight, and is left. Where two
  pixels of pale ink touch at a corner, the ink beside them only counts if it's 255.
- Pale ink that's at least 7 pixels across and down is shading. The tuck doesn't cross a line to it, however
  wide it is, if the line is at least 32 more opaque. Thinner pale ink is a crease between strokes, and is painted.
- A gesture's tuck starts from all of its paper at once, by a click's rules, and may go outside a lasso's loop. So
  its depth is counted afresh from a speck that the gesture itself fills.

### Lassos and drags
- To a lasso, an area is the paper that a click fills with a tuck of 0, with all its tips. A tip isn't an area by
  itself, and the loop is never a wall.
- A lasso's points are joined in order by straight lines, and the last to the first. A pixel is inside if
  its center is on that loop, or the loop's net number of turns around it isn't zero.
- A drag has no closing line. It touches each of its points, and in each column that a line spans (each
  row, if it's steeper than 45 degrees) the pixel nearest the line, or both on a tie. It passes over ink and
  anything off the canvas.
- A gesture that finds nothing succeeds, with empty bounds, no gaps and no change, whatever its spread.

### The spread
- A spread may be from 0 to 4,294,967,295 pixels. It's measured from center to center, and a distance of exactly
  the spread counts.
- The only pixels that it leaves are those that a click in another open area, or in a strand that the ball can
  roll 20 pixels along, would fill with a tuck of 0. What it leaves isn't a wall.
- The selection and kept colors limit the paint afterwards, so the spread of a region that isn't selected can still
  paint pixels that are.

### Painting, and refusals
- Paint replaces what's on the color layer, with no blending, and colors that are there don't stop it.
  A partly selected pixel is painted in full, since blending would change it again at each click.
- A canvas of more than 2^32 pixels, or 2^29 on a side, is refused.
- A call with several faults names a bad canvas or ink layer first. Next comes a click that's off the canvas or on
  ink, or a gesture with no points or one too far. A bad color layer comes after those, and a bad selection last.
