# Notes

## Rules that must always hold
They hold for a click, a lasso and a drag, with any spread.
1. Paint stays out of the open areas that I didn't choose. It never escapes into one through a gap narrower than
   the size I chose. A lasso never paints one that it doesn't enclose, and a drag never paints one that it doesn't
   touch. A spread never enters another open area or its tips, whether the line between is broken or not.
2. The area that I chose is filled completely: under the soft edge of its ink, and into its sharp tips. A tip
   between unbroken lines is filled however slender it is, with no gap reported. Only specks may be left: those
   that are 2 or more pixels of ink further on or beyond the tuck, and all of them at a gap size of 0 or 1.
3. My ink layer is never changed. Nor is any pixel outside my selection, or any that I've colored when I ask to
   keep my colors.
4. A call that's refused leaves my colors as they were.
5. Doing the same thing again changes nothing further.
6. I'm told of each gap that was closed for me.
7. A spread keeps every pixel that would be painted without it, and adds none that's further than the spread from
   the region that I'd get without it.

## Other rules
- The selection is the artist's own, as an optional mask. It only clips the paint: its edge isn't a wall,
  and it doesn't choose areas or change the gaps.
- An open area is any place where the ball fits, unless it's *cramped*: the ball has no play there (it
  can't roll around a square of four positions, or a pixel in each of the four directions), and it can't
  roll 20 pixels across or down either. A cramped spot is shared out as narrow paper is.
- A longer stretch with no play is a tip, and not an open area, if a ball that's one size smaller can get into it
  from another place where the ball fits. That ball may step diagonally. The stretch goes to the area at the
  other end of that way, and never through a narrower door. Between two such ways, it's divided at the narrowest.
- Such a stretch stays an open area if another one's ball bulges into it through a narrower door. Stretches with
  no way to any open area are a strand of their own, which a spread leaves.
- A click in a tip or a corner fills just the narrow part, and reports the place where it stopped as a gap.
- The ball bulges through a gap that it can't pass. If it has no room on the far side, all that it covers
  there belongs to the open area.
- Shading on the ink layer is ink if it's above the tolerance, so color goes only as far under it as the tuck
  and the spread.
- A gap's width is the distance between the centers of the ink pixels at its ends, less 1. An upright or
  level gap of exactly the chosen size stays open. A slanted one may be closed until it's 1.5 pixels wider.
- The canvas's edge counts as ink, so a line that stops just short of it is closed too.
- A gap that the ball can get around by another way isn't closed or reported.
- A gap's ends are the region's pixels where its bare edge meets ink or the canvas's edge, however that edge bends.
  An edge that meets neither, around a clicked pixel in the middle of a junction, is reported by its farthest pixels.
- Breaks with any ink between them are reported separately, if the fill's edge touches that ink.
- A strand that's too thin for the ball is an area of its own if it's at least half as wide again as the
  gap into it, and about 4 pixels wider. Otherwise it's a tip of the area that it opens into.
- Neighboring areas meet with no bare paper between them, whichever is clicked first.
- With a gap size of 2 or more, a speck that's just 1 pixel of ink beyond a tip's last paper, counting diagonal
  steps, is part of that tip, and so is the next one beyond it. Each step, over ink or a speck, uses up a pixel
  of the tuck. No other area's tuck takes those specks. The nearest tip gets them, and a corner is a tip too.
- With a gap size of 3 or more, the tuck also paints enclosed slivers of paper up to 2 pixels wide, even
  in a line between two areas. Behind 2 or more pixels of ink of opacity 224 or more, any other sliver or paler
  ink is a highlight, and is left. Where two pixels of pale ink touch at a corner, the ink beside them only counts
  if it's 255.
- Pale ink that's at least 7 pixels across and down is shading. The tuck doesn't cross a line to it, however
  wide it is, if the line is at least 32 more opaque. Thinner pale ink is a crease between strokes, and is painted.
- Paint replaces what's on the color layer, with no blending, and colors that are there don't stop it.
  A partly selected pixel is painted in full, since blending would change it again at each click.
- A click on ink or off the canvas is refused. So is a canvas of more than 2^32 pixels, or 2^29 on a side.

### Lassos, drags and kept colors
- An area is the paper that a click fills with a tuck of 0, with all its tips. A tip or a corner isn't an
  area by itself.
- A lasso's points are joined in order by straight lines, and the last to the first. A pixel is inside if
  its center is on that loop, or the loop's net number of turns around it isn't zero. The lasso fills each
  area whose paper is all inside, however small, and no other. The loop is never a wall.
- A drag has no closing line. It touches each of its points, and in each column that a line spans (each
  row, if it's steeper than 45 degrees) the pixel nearest the line, or both on a tie. It fills what clicks
  on all the touched paper would, and passes over ink and anything off the canvas.
- A gesture makes one region. The tuck starts from all of its paper at once, by a click's rules, and may go
  outside the loop. So its depth is counted afresh from a sliver that the gesture itself fills.
- A gap is reported wherever a gesture's region ends on bare paper, so not between two of its own areas.
- A gesture that finds nothing succeeds, with empty bounds, no gaps and no change.
- A gesture with no points, or with a coordinate beyond 2^29 either side of zero, is refused. A bad canvas
  or ink layer is named ahead of those, and a bad color layer or selection after them.
- To keep colors, the caller names the one value that means "not colored yet". Only selected pixels that
  hold exactly that value are painted. The region, its bounds and its gaps are the same either way.

### The spread
- A click, a lasso or a drag may have a spread, from 0 to 4,294,967,295 pixels. Its region is found with its
  tuck, and then takes each pixel of the canvas that's within the spread of one of its own. That's measured in a
  straight line from center to center, and a distance of exactly the spread counts.
- The only pixels that it leaves are those that a click in another open area, or in a strand that the ball can
  roll 20 pixels along, would fill with a tuck of 0. It takes ink of any darkness, pinholes, highlights, specks
  (even those of a neighbor's tip), and thinner strands that are areas of their own. What it leaves isn't a wall,
  so a large spread takes the ink on the far side of another area.
- The bounds and the count of changed pixels include the spread. The selection and kept colors limit the paint
  afterwards, so the spread of a region that isn't selected can still paint pixels that are.
- The gaps and the refusals are the same as with no spread, and an empty region stays empty.
- On an A4 page at 600 dpi, a spread of any size adds a few seconds at most.
