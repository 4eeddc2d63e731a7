# Paint Bucket for Sketchy Lines

This is a library that a paint program in C++ calls to color hand-drawn line art. An ordinary bucket leaks
through every tiny break in the ink, and leaves a pale fringe along each line. This one fills the area around a
click as if the small breaks were closed, reaches into sharp hair tips, carries the color beneath the ink's soft
edges, and tells you which breaks it closed.

A lasso or a drag fills many areas at once. Any fill can keep the colors that are already there, or spread its own
a little further for print. Your program keeps the layers and the undo history.

## Filling an area
You pass an *ink layer*, which gives each pixel an opacity from 0 to 255, and a *color layer* to paint. You also
choose three settings.

- The **tolerance** is the highest opacity that still counts as bare *paper*. Anything more opaque is *ink*, and
  holds paint back. Start with `bucket_usual_tolerance`, which is 63. Raise it if smudges or a gray scan stop the
  paint, and lower it if paint runs over faint lines.
- The **gap size** says which breaks in a line, or *gaps*, to close. Those that are fewer than this many pixels
  wide are closed, so 0 and 1 close none. Choose a size that's a little more than your widest break. A much larger
  one is slower, and makes small areas harder to tell apart.
- The **tuck** is the most pixels that the color may go beneath the ink, so that no fringe shows. The color stops
  sooner at the darkest part of a line, so a generous tuck is safe. Start with `bucket_usual_tuck`, which is 32.
  Raise it if you have lines more than 64 pixels thick, and use 0 to paint only paper.

This example draws two rooms with a broken line between them, and fills the left one. Put it in main.cpp, in this
folder.
```cpp
#include <cstdio>
#include <vector>

#include "bucket.h"

int main() {
  const int width = 40, height = 20;
  std::vector<uint8_t> opacity(width * height);
  std::vector<uint32_t> colors(width * height);
  for (int y = 0; y < height; y++) {
    if (y < 8 || y > 10) opacity[y * width + 20] = 255;  // A line with a gap of 3 pixels.
  }

  bucket_Plane plane = {.bytes = {opacity.data(), opacity.size()}, .pixel_step = 1, .row_step = width};
  bucket_Ink ink = {.width = width, .height = height, .opacity = plane, .tolerance = bucket_usual_tolerance};
  bucket_Click click = {.x = 5, .y = 5, .gap = 6, .tuck = bucket_usual_tuck};
  bucket_Paint paint = {.color = 0xffff8800, .selection = {}};

  auto filled = bucket_fill(&ink, &click, {colors.data(), colors.size()}, width, &paint);
  if (filled.kind != bucket_FilledOrProblem_ok) return 1;  // filled.failed says why.
  std::printf("%lld pixels, %zu gap\n", (long long)filled.ok.changed, filled.ok.gaps.size);  // 420 pixels, 1 gap
  bucket_drop_Filled(&filled.ok);
}
```
Then build the library and the example, and run it. The first build takes a few minutes, since it checks the proofs.
```sh
stet release bucket.stet --lib c -o out
c++ -std=c++20 -O2 -Iout main.cpp out/libbucket.a -pthread -o out/main && out/main
```
It prints `420 pixels, 1 gap`. Those are the left room's 400 pixels, and the 20 of the line and its gap.

The header out/bucket.h documents each call and field. The paint may have a *selection*, which is a layer that
says which pixels may change. The ink and the selection can be 8-bit planes or the alpha of RGBA layers, and colors
can be in any 32-bit format. Layers are used where they lie, and rows may be padded.

### Lassos, drags and keeping your colors
A lasso fills each area whose paper is all inside its loop, however small, and leaves the others. A drag
fills what clicks on all the paper that it touches would. Both are *gestures*, and their points may be repeated, or
off the canvas. The pixels that a click or a gesture finds are its *region*, which you can paint at once or later.

To keep your colors, name the value that means "not colored yet", and only pixels that hold it are painted.

Add this to the end of `main`:
```cpp
  bucket_MutableU32Slice layer = {colors.data(), colors.size()};
  bucket_U32OrNone uncolored = {.is_some = true, .value = 0};  // With {}, colors are painted over.
  paint.color = 0xff0088ff;

  // A lasso around both rooms fills the right one, and keeps the left one's color.
  bucket_Point loop[] = {{-5, -5}, {45, -5}, {45, 25}, {-5, 25}};
  bucket_Gesture lasso = {.tool = bucket_Tool_lasso, .points = {loop, 4}, .gap = 6, .tuck = bucket_usual_tuck};
  filled = bucket_fill_gesture(&ink, &lasso, layer, width, &paint, uncolored);
  if (filled.kind != bucket_FilledOrProblem_ok) return 1;
  std::printf("%lld pixels\n", (long long)filled.ok.changed);  // 380 pixels
  bucket_drop_Filled(&filled.ok);

  // A drag through both rooms that doesn't keep colors. This one is found first, and painted afterwards.
  bucket_Point stroke[] = {{5, 5}, {30, 5}};
  bucket_Gesture drag = {.tool = bucket_Tool_drag, .points = {stroke, 2}, .gap = 6, .tuck = bucket_usual_tuck};
  auto region = bucket_Region_find_gesture(&ink, &drag);
  if (region.kind != bucket_RegionOrProblem_ok) return 1;
  // For undo, save the pixels in bucket_Region_bounds(&region.ok) here.
  auto painted = bucket_Region_paint(&region.ok, layer, width, &paint);
  bucket_drop_Region(&region.ok);
  if (painted.kind != bucket_IntOrProblem_ok) return 1;
  std::printf("%lld pixels\n", (long long)painted.ok);  // 420 pixels
```
For a click that keeps colors, call `bucket_fill_keeping`.

### Spreading the color, for print
A spread takes the color a number of pixels further than the tuck, measured in a straight line. It goes past the
middle of a line, and covers pinholes, highlights and shading. **It never enters a neighboring area** that's wide
enough for the gap size, or that area's tips, whether through a closed gap or over a thin line. The reported bounds
and count of pixels include the spread, and the gaps are the same as without it.

Add this to the end of `main` too:
```cpp
  // A click in the right room stops short of the line. With a spread, it goes beneath it too.
  click = {.x = 30, .y = 5, .gap = 6, .tuck = 0};
  paint.color = 0xff00cc44;
  const uint32_t spread = 3;
  filled = bucket_fill_spreading(&ink, &click, spread, layer, width, &paint, {});
  if (filled.kind != bucket_FilledOrProblem_ok) return 1;
  std::printf("%lld pixels\n", (long long)filled.ok.changed);  // 397 pixels: 380 of paper, and 17 of ink
  bucket_drop_Filled(&filled.ok);
```
For a lasso or a drag, call `bucket_fill_gesture_spreading`. To find a region first, call
`bucket_Region_find_spreading` or `bucket_Region_find_gesture_spreading`. The other calls have no spread.

### Undo, and calls that abort
For undo, call one of the `bucket_Region_find` functions, save the pixels in `bucket_Region_bounds`,
and then call `bucket_Region_paint` or `bucket_Region_paint_keeping`, as hosts/cpp/canvas.hpp does. A whole
gesture is one region, with its spread, so it's one step to undo.

Running out of memory, or passing a call a color layer that overlaps its ink or its selection, aborts the
process unless the call is inside `bucket_TRY`, as in hosts/cpp/tests.cpp. So to select by the color layer's
own alpha, pass a copy of it.

### The demo
The demo colors a sketched face with clicks, a drag and a lasso, undoes a drag that spoils it, spreads the
hair's color, and writes the picture to out/demo.ppm:
```sh
c++ -std=c++17 -O2 -fvisibility=hidden -Iout hosts/cpp/demo.cpp out/libbucket.a -pthread -o out/demo
(cd out && ./demo)
```

## How it sees a drawing
The library imagines a *ball* as wide as the gap size, which rolls over the paper and can't pass a narrower gap.
The limits and the proofs below use these words.

- The ball has *play* where it has at least a pixel to spare, both across and down.
- An *open area* is all the paper that the ball can cover as it rolls about a place where it has play.
- *Narrow paper* is the rest. It belongs to the area that it opens out into, up to its narrowest point, and is
  then a *tip* of that area. The point of a lock of hair is a tip, and so is the corner of a room.
- A *strand* is narrow paper that's an area of its own, since it's closed or is much wider than the gap into it.
- A *cramped spot* is a place where the ball fits, but has no play and can't roll 20 pixels. It's narrow paper.
- A *stretch* is a place where the ball has no play, but can roll 20 pixels or more. It's part of a tip if a ball
  one size smaller can get into it from another place where the ball fits. Otherwise it's an open area.
- A *speck* is a sliver of paper, up to 2 pixels wide, that's cut off by ink, as where a tip's two lines merge.
- A *highlight* is a speck or pale ink that's behind dark ink, and *shading* is a wide patch of pale ink.

A fill takes five steps.
1. The ball rolls from the click, to find its open area (ball.stet and areas.stet).
2. The narrow paper is shared out, which gives the area its tips (basins.stet and snug.stet).
3. Wherever the area ends on bare paper, a gap is reported (gaps.stet).
4. The tuck takes the specks beyond each tip, and creeps beneath the ink (specks.stet and tuck.stet). It leaves
   highlights, and doesn't cross a line to shading (highlights.stet and shading.stet).
5. Any spread adds the pixels near all that, but for those of other open areas (spread.stet).

A gesture's points are turned into the pixels that it encloses or touches (paths.stet). Steps 1 and 2 then
find all of its areas together (gestures.stet), and steps 3 to 5 treat them as one. NOTES.md has the finer rules.

## Limits
### Paint goes where you didn't want it
Inking over the break cures each of these that has one, and a selection can always keep paint out.
- **A small, round area is painted through a break.** A cramped spot is taken for a tip if its gap is within about
  4 pixels of its own width, or within a sixth of it. At a gap size of 48, a round eye 48 wide is painted through
  a break of 43. Choose a gap size between the two widths, such as 45.
- **A corridor is painted through its door.** That happens at any length, if the ball has no play in it and the door
  is only about a pixel narrower than the gap size. At a gap size of 8, a corridor 8 wide is painted through a
  door of 7, but not of 6. One that's 9 wide isn't painted through either.
- **A hair's tip takes its neighbor's color,** or needs a click of its own, if a break beside the tip is wider
  than the hair is there.
- **A click just behind a wide break fills the area in front of it.** At a gap size of 20, a click in a thin strand,
  5 pixels behind a break of 19, fills the background. So does a drag through there. Click further from the break.
- **Color passes a break that has shading right behind it,** and can enter the thin tip of a shaded hair. A
  tolerance above the shading's opacity closes that break.
- **A tip's specks take a neighbor's color.** A neighbor's spread can cover them, and in pale ink its tuck can take
  those that the tip leaves. Fill the tip first, and keep your colors when you fill the neighbor.
- **A spread paints into a neighboring strand** that's too thin for the ball, and a large one takes the ink on the
  far side of other areas. Use a smaller spread, or fill those first and keep your colors.
- **Paint appears in a separate part of the selection.** The selection only clips the paint. Its edge isn't a wall,
  and it doesn't choose a gesture's areas.

### White is left
- **A tip keeps white specks,** if they're 2 or more pixels of ink beyond its last painted paper, counting diagonal
  steps, or are further than the tuck goes. At a gap size of 0 or 1 it keeps them all. Use a gap size of 2 or more
  and a larger tuck, or cover them with a spread.
- **A click fills only a tip,** and reports the place where it stopped as a gap, if the click is in that tip. So
  does a drag that touches only the tip. At a gap size of 20, a click in the very corner of a blank canvas paints
  17 pixels. A hair's root is a tip too, if it's too thin for the ball and the ball can roll along the hair further
  on. Click where the area is widest.
- **A lasso leaves a whole area** if one of its tips or corners is outside the loop. Go around those too.
- **Color stops partway under shading.** If the shading is on the ink layer and above the tolerance, color goes
  only as far under it as the tuck. A spread takes it further. A higher tolerance fills it, but overlooks lines
  that faint.
- **A spread leaves a white spot** that's large enough to be an open area. At a gap size of 0 or 1, a pinhole of
  2 by 2 pixels is. Use a larger gap size, or click the spot.

### A fill is slow
These times are for an A4 page at 600 dpi, which has 35 million pixels. Paper that's too narrow for the ball takes
the longest, so a smaller gap size is the usual remedy.
- **A click** takes about 0.1 s for a small area, and 0.2 to 1 s for the whole background. A whole page of slender
  tips, or of hatching that's just as wide as the ball, takes 1 to 2 s. A gap size so large that the ball fits
  nowhere takes about 5 s and 700 MB, and a dusty page at a gap size of 300 takes about 12 s.
- **A gesture** of 4,000 points over 14,100 areas takes about 1 s at a gap size of 6. On scribbles it takes 1 to 3 s
  at a gap size of 20, and about 5 s at 60. Where the gap size leaves most of the page too narrow for the ball, or
  is in the thousands, it takes 5 to 11 s and up to 900 MB.
- **A spread** of any size adds under 1 s at gap sizes up to 20 on line art. If it reaches a lot of narrow paper,
  it has to find whose tips those are. That adds about 3 s for a page of screentone, or of scribbles at a gap size
  of 60, and about 5 s at 300.

## What's proved, and what's tested
The proofs protect open areas. **They don't say who gets the narrow paper, such as a hair's tip.** The limits above
say where that goes wrong.

These rules are proved for every drawing, gap size, tolerance, tuck and spread, for calls that return. A region
here is what's found before your selection and kept colors limit the paint.
- **Paint doesn't leak into another open area.** The ball can be put down on the click, so that it can roll to
  every painted pixel that's in an open area. rolling.stet states this from the pixels alone.
- **A broken line holds.** Say that a level or upright line crosses the canvas, and each break in it is narrower
  than the gap size. Then a click on one side never paints a pixel on the other that has bare paper all around it.
  Both have to be more than half the gap size from the line, and the bare paper has to reach that far on every
  side (proved.stet).
- **The clicked area is filled, as far as the ball goes.** The region has the clicked pixel. If that's in an open
  area, it also has all that the ball can cover as it rolls from there.
- **A lasso paints no open area that it doesn't enclose.** Nor does it fill one part of an open area without the
  rest. So a pixel outside the loop that has bare paper all around it, as above, is never painted.
- **A drag paints no open area that it doesn't touch.** A broken line holds, as above, if all of the drag's points
  are on one side. Each touched pixel of paper is in the region, and so is its open area, as for a click.
- **A spread only adds what's near.** The region keeps each pixel that it has with no spread, and gains none
  that's further from those than the spread. It gains all the ink that's within the spread, and the gaps and
  the clicks and gestures that are refused stay the same.
- The pixels that a lasso encloses, or a drag touches, are just those that NOTES.md says.
- Each selected pixel of the region gets the color, unless you're keeping the one it has. No other pixel changes.
- **Your colors are kept.** If you name the value for "not colored yet", no pixel that holds another changes.
  The bounds and the gaps are the same either way.
- The reported bounds are on the canvas, and hold the whole region.
- A pixel counts as paper just when it's no more opaque than your tolerance. Any click on paper is accepted
  if the canvas and layers are well formed, and no other is. The same goes for any gesture that has a point,
  and no coordinate beyond 2^29 either side of zero. A refused click or gesture changes nothing.
- Repeating a click or a gesture that worked changes nothing further, and reports that no pixel changed.

The proofs of which areas a gesture fills rest on two facts that are checked on every call, and would panic:
that a ball which was found for a pixel covers it, and that no open pixel was missed.

**Where the proofs about areas stop.** This goes for a click, a lasso and a drag alike.
- Like narrow paper, ink isn't part of an open area. Nor is a cramped spot, or a stretch that a ball one size
  smaller can get into from another place where the ball fits.
- They take a gap to be closed if the ball can't roll through it. That every gap narrower than the chosen size
  stops the ball is proved for level and upright lines, and only tested for others.
- The ball bulges through a gap that it can't pass, by up to half its size, and the proofs let paint go that far.
  Where it can cover a pixel from both sides, in the *mouth* of a gap, they don't say which side gets it. For a click
  or a drag there, they don't promise that either side is filled. A click may fill one side, and a drag both.

**These rules are only tested.**
- Narrow paper goes to the right area. That covers tips, corners, strands, cramped spots and the mouth of a gap. A
  slender tip is filled to its end, and its stretches aren't painted through a narrower door.
- A lasso does fill each area that's all inside it, and leaves one that has only a tip outside. A drag fills
  exactly what its clicks would.
- The color is tucked as far as it should be beneath the ink. It takes the right specks, and leaves shading and
  highlights.
- A spread covers pinholes and thin strands, and leaves the tips of other areas.
- Each closed gap is reported, and its ends are where the fill's bare edge meets ink or the canvas's edge.
- The count of changed pixels is exact, a refusal names the right `Problem`, and the bounds are no larger than
  they need to be.
- Calls return. Indexes, sums and a few rules about masks are checked at run time, and would panic. Only the
  checks of a layer's shape are proved not to.

The compiler ensures that the ink layer is only read, and each `bucket_fill` call checks that the color layer
doesn't overlap it. The `bucket_Region_paint` calls aren't given the ink, so there it's up to you to pass the
right layer.

The tests compare fills with a slow, simple model of the ball on random sketches and mazes, and try gap sizes up to
1201 and every tolerance. They compare gestures with separate clicks, at gap sizes up to 70, and spreads with
measuring to each pixel. Every drawing is synthetic.

## Working on the library
Run `stet prove --thorough` to check the proofs, and `stet test --thorough --scripts` to run the tests.

The exported calls and their claims are in bucket.stet. The words of those claims are defined in rolling.stet and
layers.stet, the rules about several calls are in proved.stet, and the longer lemmas are in proofs/. Each module's
own tests are beside it, and the tests of whole fills are in tests/, by topic. The script test/hosts.sh builds and
runs the C++ tests, the demo and the full-size pages.
