# Notes

## Open questions
- **What is "the selection"?** The brief names one, but doesn't list it among what the program passes.
  It's taken to be the artist's own selection, as an optional mask. It only clips the paint: its
  edge isn't a wall, and the ink alone decides the region and the gaps, wherever the click is.
- **How small can an "open area" be?** Here it's any place where the ball fits, unless it's *cramped*:
  the ball has no play there (it can't roll around a square of four positions, or a pixel in each of the
  four directions), and it can't roll 20 pixels across or down either. The pixel grid leaves such spots in
  every slanted hair tip, so if they counted, tips would be cut off. The price is that a cramped spot can
  be taken for a tip, and painted, if its gap is within about 4 pixels of its own width, or within a sixth
  of it, when the ball reaches its middle from outside. At a gap size of 48, a round eye 48 wide is painted
  through a break of 43. Should every spot that holds the ball count, at the cost of clicking tips again?
- **Should a click in a tip fill the whole lock of hair?** It fills just the narrow part, and reports the
  place where it stopped as a gap. A tip can't always be told from a thin strand with a break in it,
  and filling onward from one of those would break rule 1. Corners are tips too: at a gap size of 20, a
  click in the very corner of a blank canvas paints 17 pixels.
- **Whose is the paper just behind a wide break?** The ball bulges through a gap that it can't pass. If it
  has no room on the far side, all that it covers there belongs to the open area. So at a gap size of 20, a
  click in a thin strand, 5 pixels behind a break of 19, fills the background. Closing every break straight
  across would stop that, but would cut off tips at their roots, which look the same to the ball.
- **Should color run all the way under shading that's on the ink layer?** Above the tolerance it's ink, so
  color goes only as far under it as the tuck. A higher tolerance fills it, but overlooks lines that faint.

## Rules that must always hold
1. Paint never escapes into a neighboring open area through a gap narrower than the size I chose.
2. My ink layer is never changed.
3. No pixel outside my selection is changed.
4. Clicking the same spot again changes nothing further.
5. The area that I clicked is filled completely: into its sharp tips, and under the soft edge of its ink.
6. I'm told of each gap that was closed for me.
7. A click that's refused leaves my colors as they were.

## Other rules
- A gap's width is the distance between the centers of the ink pixels at its ends, less 1. An upright or
  level gap of exactly the chosen size stays open. A slanted one may be closed until it's 1.5 pixels wider.
- The canvas's edge counts as ink, so a line that stops just short of it is closed too.
- A gap that the ball can get around by another way isn't closed or reported.
- Breaks with any ink between them are reported separately, if the fill's edge touches that ink.
- A strand that's too thin for the ball is an area of its own if it's at least half as wide again as the
  gap into it, and about 4 pixels wider. Otherwise it's a tip of the area that it opens into.
- Neighboring areas meet with no bare paper between them, whichever is clicked first.
- With a gap size of 3 or more, the tuck also paints enclosed slivers of paper up to 2 pixels wide, even
  in a line between two areas. Behind 2 or more pixels of solid ink, a sliver or ink of opacity 223 or less
  is a highlight, and is left.
- Pale ink that's at least 7 pixels across and down is shading. The tuck doesn't cross a line to it, if the
  line is at least 32 more opaque. Thinner pale ink is a crease between strokes, and is painted.
- Paint replaces what's on the color layer, with no blending, and colors that are there don't stop it.
  A partly selected pixel is painted in full, since blending would change it again at each click.
- A click on ink or off the canvas is refused. So is a canvas of more than 2^32 pixels, or 2^29 on a side.
