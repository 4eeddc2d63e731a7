# Paint Bucket for Sketchy Lines

A paint bucket for hand-drawn line art, as a library for C++. It fills the area around a click without
leaking through small gaps, reaches into sharp tips, tucks the color beneath the ink's soft edges, and
reports the gaps that it closed. Your program keeps the layers and the undo history.

## Using it
Put this in main.cpp.
```cpp
#include <cstdio>
#include <vector>

#include "bucket.h"

int main() {
  const int width = 40, height = 20;
  std::vector<uint8_t> opacity(width * height);
  std::vector<uint32_t> colors(width * height);
  for (int y = 0; y < height; y++) {
    if (y < 8 || y > 10) opacity[y * width + 20] = 255;  // A line with a gap of 3 pixels.
  }

  bucket_Plane plane = {.bytes = {opacity.data(), opacity.size()}, .pixel_step = 1, .row_step = width};
  bucket_Ink ink = {.width = width, .height = height, .opacity = plane, .tolerance = bucket_usual_tolerance};
  bucket_Click click = {.x = 5, .y = 5, .gap = 6, .tuck = bucket_usual_tuck};
  bucket_Paint paint = {.color = 0xffff8800, .selection = {}};

  auto filled = bucket_fill(&ink, &click, {colors.data(), colors.size()}, width, &paint);
  if (filled.kind != bucket_FilledOrProblem_ok) return 1;  // filled.failed says why.
  std::printf("%lld pixels, %zu gap\n", (long long)filled.ok.changed, filled.ok.gaps.size);  // 420 pixels, 1 gap
  bucket_drop_Filled(&filled.ok);
}
```
```sh
stet release bucket.stet --lib c -o out
c++ -std=c++20 -O2 -Iout main.cpp out/libbucket.a -pthread -o out/main && out/main
```
out/bucket.h documents each call and field. The ink and the selection can be 8-bit planes or the alpha of
RGBA layers, and colors are any 32-bit format. Layers are used where they lie, and rows may be padded.

For undo, call `bucket_Region_find`, save the pixels in `bucket_Region_bounds`, and then call
`bucket_Region_paint`, as hosts/cpp/canvas.hpp does. Running out of memory, or passing a call a color layer
that overlaps its ink or its selection, aborts the process unless the call is inside `bucket_TRY`, as in
hosts/cpp/tests.cpp. So to select by the color layer's own alpha, pass a copy of it.

The demo colors a sketched face, and writes the picture to out/demo.ppm:
```sh
c++ -std=c++17 -O2 -fvisibility=hidden -Iout hosts/cpp/demo.cpp out/libbucket.a -pthread -o out/demo
(cd out && ./demo)
```

## How it works
1. A ball as wide as the gap size rolls from the click (ball.stet). All that it can cover is an *open
   area* (areas.stet).
2. Paper that's too narrow for the ball goes to the area that it opens out into, up to its narrowest
   point (basins.stet).
3. Wherever the area ends on bare paper, a gap is reported (gaps.stet).
4. The color creeps beneath the ink as far as each line's darkest part (tuck.stet).

On an A4 page at 600 dpi (35 million pixels), a click takes about 0.1 s for a small area, and 0.2 to 1 s
for the whole background. A gap size so large that the ball fits nowhere takes about 5 s and 700 MB.
NOTES.md has the finer rules.

## What's proved, and what's tested
These are proved for every drawing, gap size and tolerance, for calls that return:
- **Paint doesn't leak.** A ball as wide as the gap size can be put down on the click, so that it can roll
  to every painted pixel that's in any open area. rolling.stet states this from the pixels alone.
- **A broken line holds.** If a level or upright line crosses the canvas, and each break in it is narrower
  than the gap size, then a click on one side never paints the middle of a bare patch on the other. The
  click and that pixel have to be more than half the gap size from the line, and the patch has to reach
  that far on every side (proved.stet).
- **The clicked area is filled.** The region has the clicked pixel. If the click is in an open area, it also
  has all that the ball can cover from there. This leaves out a pixel, or a click, that the ball could
  also cover from somewhere that it can't roll to, as it can in the mouth of a gap.
- Each selected pixel of the region gets the color, and no other pixel changes.
- The reported bounds are on the canvas, and hold the whole region.
- A pixel counts as paper just when it's no more opaque than your tolerance. Any click on paper is accepted
  if the canvas and layers are well formed, and no other is. A refused click changes nothing.
- Repeating a click that worked changes nothing further, and reports that no pixel changed.

**Where the no-leak proof stops.** It only protects open areas. It says nothing about paper that's too
narrow for the ball, about ink, or about a *cramped* spot, where the ball has no play and can't roll 20
pixels (NOTES.md). The proof takes a gap to be closed if the ball can't roll through it. That this is so of
every gap narrower than the chosen size is proved for level and upright lines, and only tested for others.
The ball also bulges through a gap that it can't pass, by up to half its size. The proof lets paint go that
far, and lets a click in the bulge fill the area that the ball is in.

These are only tested:
- Who gets the narrow paper: tips, corners, thin strands, cramped spots and the mouth of a gap.
- How far the color is tucked beneath the ink, which specks it takes, and that it leaves shading and highlights.
- The gap reports, the exact count of changed pixels, which `Problem` a refusal names, and that the bounds
  are no larger than they need to be.
- That calls return. Indexes, sums and a few rules about masks are checked at run time, and would panic.
  Only the checks of a layer's shape are proved not to.

The compiler ensures that the ink layer is only read, and `bucket_fill` checks that the color layer doesn't
overlap it. `bucket_Region_paint` isn't given the ink, so there it's up to you to pass the right layer.

The tests compare fills with a plain ball on random sketches and mazes, and try gap sizes up to 1201 and
every tolerance. Every drawing is synthetic. test/hosts.sh builds and runs the C++ tests, the demo and the
full-size pages. The longer lemmas are in proofs/.
