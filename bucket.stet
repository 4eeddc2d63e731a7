// A paint bucket for hand-drawn line art, for a paint program in C++ to call.
import ./areas { Areas }
import ./ball { Ball }
import ./gaps { Gap, gaps_around }
import ./layers { Paint, Plane, has_rows }
import ./mask { Mask, Point, Rect, Side, cell_of_point, max_side }
import ./paths { enclosed_by, is_in_range, touched_by }
import ./rolling {
  fills_its_area, fills_touched_areas, gains_nothing_open, growing_keeps_rules, has_no_leak,
  has_only_enclosed_areas, has_only_touched_areas,
}
import ./spread { is_spread, spread_out }
import ./tuck { tucked }

// A `tolerance` that ignores faint smudges, and still sees a thin antialiased line.
export const usual_tolerance: u8 = 63

// A `tuck` that reaches the middle of most lines, and the end of most tips.
export const usual_tuck: u32 = 32

// Pixels are numbered in 32 bits. That's enough for a color layer of 16 GiB.
export const max_pixels = 1 << 32

// The line art. The canvas is `width` by `height` pixels, and so is every other layer.
pub data Ink {
  width: Int,
  height: Int,
  // 0 is bare paper, and 255 is solid ink.
  opacity: Plane,
  // Ink that's no more opaque than this doesn't hold paint back.
  tolerance: u8,
}

// Whether a pixel is on the canvas, and has no ink that holds paint back.
pub spec fn Ink.is_paper(self, x: Int, y: Int) -> Bool {
  0 <= x < @width and 0 <= y < @height and @opacity.byte_at(x, y) <= @tolerance
}

pub spec fn Ink.has_valid_size(self) -> Bool {
  1 <= @width <= 1 << 29 and 1 <= @height <= 1 << 29 and @width * @height <= 1 << 32
}

pub spec fn Ink.is_well_formed(self) -> Bool {
  @has_valid_size() and @opacity.has_bytes_for(@width, @height)
}

fn Ink.check(self) fails Problem {
  claim succeeds == @is_well_formed()

  width = Side.of(@width) else fail :bad_canvas_size
  height = Side.of(@height) else fail :bad_canvas_size
  if width * height > max_pixels { fail :bad_canvas_size }
  if not @opacity.covers(width, height) { fail :bad_ink_layer }
}

// Whether a click at this pixel has a region.
pub spec fn Ink.can_be_clicked(self, x: Int, y: Int) -> Bool {
  @is_well_formed() and @is_paper(x, y)
}

// The pixels that are paper.
pub fn Ink.paper(self) -> Mask {
  claim result.width == @width and result.height == @height
  claim every at: Point { result.has_point(at) == @is_paper(at.x, at.y) }

  @opacity.above(@tolerance, @width, @height).inverted()
}

pub data Click {
  x: Int,
  y: Int,
  // Gaps in the ink that are fewer than this many pixels wide are closed, so 0 and 1 close none.
  gap: u32,
  // The most pixels that the color may go beneath the ink. It stops sooner, at a line's darkest
  // part.
  tuck: u32,
}

// A lasso fills each area whose paper is all on its loop or inside it. A drag fills what clicks on
// all the paper that it touches would.
pub type Tool = lasso | drag

// A lasso or a drag, which fills many areas at once.
pub data Gesture {
  tool: Tool,
  // Straight lines join these in order, and a lasso's last to its first. They may be repeated, or
  // be off the canvas by as far as `max_coordinate` allows.
  points: [Point],
  // These two are as for a click.
  gap: u32,
  tuck: u32,
}

pub spec fn Gesture.has_valid_points(self) -> Bool {
  @points.size > 0 and every at in @points { at.x.abs() <= 1 << 29 and at.y.abs() <= 1 << 29 }
}

// The ball that closes gaps. A gap of 0 is no different from 1, and no ball that's larger than the
// canvas fits on it.
pub fn ball_for(gap: u32) -> Ball {
  claim result.size == min(max(Int(gap), 1), 1 << 29)

  Ball { size: Int(gap).clamp(1, max_side) }
}

// Why a call was refused. Nothing has been painted.
pub type Problem =
  | bad_canvas_size
  | bad_ink_layer
  | bad_color_layer
  | bad_selection
  | off_canvas
  | on_ink
  | no_points
  | point_too_far

// The pixels that a click or a gesture fills, and the gaps that were closed to find them.
pub type Region { pixels: Mask, bounds: Rect, gaps: List<Gap> }
  // The bounds hold the whole region, and are on the canvas.
  claim every x in 0..@pixels.width {
    every y in 0..@pixels.height {
      if @pixels.has_pixel(x, y) { @bounds.has(x, y) }
    }
  }
  claim 0 <= @bounds.left <= @bounds.right <= @pixels.width
    and 0 <= @bounds.top <= @bounds.bottom <= @pixels.height

// Whether a pixel is in the region.
pub spec fn Region.has(self, x: Int, y: Int) -> Bool { @pixels.has_pixel(x, y) }

// Whether the region has all of one that wasn't spread, all the ink that's within `spread` of that,
// and nothing that's further. It has the same gaps.
pub spec fn Region.is_spread_from(self, plain: Region, paper: Mask, spread: Int) -> Bool {
  is_spread(@pixels, plain.pixels, paper, spread) and @gaps == plain.gaps
}

pub data Filled {
  // How many pixels now have a different color. If it's 0, there's nothing to undo.
  changed: Int,
  // No pixel outside this has changed.
  bounds: Rect,
  gaps: List<Gap>,
}

// Whether a fill has painted a region, and reports that region's bounds and gaps. Colors aren't
// walls, so keeping them makes no difference to those.
pub spec fn Filled.is_fill_of(
  self,
  region: Region,
  colors: [u32],
  before: [u32],
  row_step: u32,
  paint: Paint,
  uncolored: u32?,
) -> Bool {
  paint.has_painted(region.pixels, colors, before, row_step, uncolored)
    and (@changed == 0) == (colors == before)
    and @bounds == region.bounds
    and @gaps == region.gaps
}

// Finds the region that a click would fill, and paints nothing.
export fn Region.find(ink: Ink, click: Click) -> Region fails Problem {
  claim succeeds == ink.can_be_clicked(click.x, click.y)

  // So all that's claimed of `Region.find_spreading` holds here too.
  claim if succeeds { identical(result, Region.find_spreading(ink, click, 0)) }

  Region.find_spreading(ink, click, 0)
}

// Finds a click's region as `Region.find` does, and then spreads it for print. It takes each pixel
// that's at most `spread` from one of its own, however dark, but leaves other open areas and their
// tips. The bounds include the spread, and the gaps are the same as without it.
//
// It isn't a field of `Click`, since a caller that sets those one by one would leave it undefined.
export fn Region.find_spreading(ink: Ink, click: Click, spread: u32) -> Region fails Problem {
  spec clicked = Point { x: click.x, y: click.y }

  // Any click on the paper of a well-formed canvas is accepted, and no other is.
  claim succeeds == ink.can_be_clicked(click.x, click.y)
  claim if succeeds {
    result.pixels.width == ink.width and result.pixels.height == ink.height
  }

  // Paint doesn't escape into another open area, through a gap that the ball can't pass.
  claim if succeeds {
    has_no_leak(ball_for(click.gap), ink.paper(), clicked, result.pixels)
  }

  // The region has the clicked pixel, and all of the open area that it belongs to.
  claim if succeeds { result.has(click.x, click.y) }
  claim if succeeds {
    fills_its_area(ball_for(click.gap), ink.paper(), clicked, result.pixels)
  }

  ink.check()
  if not (0 <= click.x < ink.width and 0 <= click.y < ink.height) { fail :off_canvas }
  if ink.opacity.at(click.x, click.y) > ink.tolerance { fail :on_ink }

  areas = Areas(ink.paper(), ball_for(click.gap))
  proof cell_of_point(areas.paper, clicked)
  area = areas.at(areas.paper.cell(click.x, click.y))
  spec before = area
  region = Region.grown_from(area, areas, ink.opacity, click.tuck, spread)
  proof growing_keeps_rules(region.pixels, before, areas.ball, areas.paper)
  region
}

// Finds the region that a lasso or a drag would fill, and paints nothing. It may be empty.
export fn Region.find_gesture(ink: Ink, gesture: Gesture) -> Region fails Problem {
  claim succeeds == (ink.is_well_formed() and gesture.has_valid_points())

  // So all that's claimed of `Region.find_gesture_spreading` holds here too.
  claim if succeeds {
    identical(result, Region.find_gesture_spreading(ink, gesture, 0))
  }

  Region.find_gesture_spreading(ink, gesture, 0)
}

// Finds a lasso's or a drag's region, and spreads it as `Region.find_spreading` does.
export fn Region.find_gesture_spreading(ink: Ink, gesture: Gesture, spread: u32) -> Region
    fails Problem {
  claim succeeds == (ink.is_well_formed() and gesture.has_valid_points())
  claim if succeeds {
    result.pixels.width == ink.width and result.pixels.height == ink.height
  }

  // A lasso paints no open area that it doesn't enclose, and no part of one without the rest.
  claim if succeeds and gesture.tool == :lasso {
    has_only_enclosed_areas(
      ball_for(gesture.gap),
      ink.paper(),
      enclosed_by(gesture.points, ink.paper()),
      result.pixels,
    )
  }

  // A drag paints each open area that it touches, and no other.
  claim if succeeds and gesture.tool == :drag {
    touched = touched_by(gesture.points, ink.paper())
    has_only_touched_areas(ball_for(gesture.gap), ink.paper(), touched, result.pixels)
      and fills_touched_areas(ball_for(gesture.gap), ink.paper(), touched, result.pixels)
  }

  ink.check()
  if gesture.points.is_empty() { fail :no_points }
  if not gesture.points.all(is_in_range) { fail :point_too_far }

  areas = Areas(ink.paper(), ball_for(gesture.gap))
  area = match gesture.tool {
    :lasso => areas.within(enclosed_by(gesture.points, areas.paper))
    :drag => areas.at_each(touched_by(gesture.points, areas.paper))
  }

  spec before = area
  region = Region.grown_from(area, areas, ink.opacity, gesture.tuck, spread)
  proof growing_keeps_rules(region.pixels, before, areas.ball, areas.paper)
  region
}

// The steps from the paper that a click or a gesture chose to its region. The gaps are found first,
// so neither the tuck nor the spread changes them.
fn Region.grown_from(
  take area: Mask,
  areas: Areas,
  opacity: Plane,
  tuck: u32,
  spread: u32,
) -> Region {
  proved require area.has_same_canvas(areas.paper)
  claim result.pixels.has_same_canvas(areas.paper)
  claim gains_nothing_open(result.pixels, old area, areas.ball, areas.paper)

  gaps = gaps_around(area, areas.paper)
  unspread = tucked(area, areas.paper, areas.specks(), opacity, tuck)
  pixels = spread_out(unspread, areas, spread)
  Region { bounds: pixels.bounds(), pixels, gaps }
}

// The part of the color layer to save for undo, before the region is painted.
export fn Region.bounds(self) -> Rect {
  claim every at: Point {
    if @has(at.x, at.y) { result.has(at.x, at.y) }
  }

  claim 0 <= result.left <= result.right <= @pixels.width
    and 0 <= result.top <= result.bottom <= @pixels.height

  @bounds
}

// The gaps that were closed, from the top down. They last as long as the region does.
export fn Region.gaps(self) -> [Gap] { @gaps }

// Paints the selected part of the region, and returns how many pixels now have a different color.
// A pixel is at `colors[y * row_step + x]`.
export fn Region.paint(self, edit colors: [u32], row_step: u32, paint: Paint) -> Int fails Problem {
  claim succeeds == paint.fits(colors.size, row_step, @pixels.width, @pixels.height)
  claim if fails { colors == old colors }
  claim if succeeds {
    paint.has_painted(@pixels, colors, old colors, row_step, none)
  }

  claim if succeeds { (result == 0) == (colors == old colors) }

  @paint_keeping(edit colors, row_step, paint, none)
}

// Paints as `Region.paint` does, but keeps your colors. `uncolored` is the one value that means
// "not colored yet", and only pixels that hold it are painted. With none, no color is kept.
//
// It isn't a field of `Paint`, since a caller that sets those one by one would leave it undefined.
export fn Region.paint_keeping(
  self,
  edit colors: [u32],
  row_step: u32,
  paint: Paint,
  uncolored: u32?,
) -> Int fails Problem {
  claim succeeds == paint.fits(colors.size, row_step, @pixels.width, @pixels.height)
  claim if fails { colors == old colors }
  claim if succeeds {
    paint.has_painted(@pixels, colors, old colors, row_step, uncolored)
  }

  claim if succeeds { (result == 0) == (colors == old colors) }

  // No pixel that's been colored changes.
  claim if uncolored is some(blank) {
    every at in 0..colors.size { (old colors)[at] == blank or colors[at] == (old colors)[at] }
  }

  if not has_rows(colors.size, row_step, @pixels.width, @pixels.height) { fail :bad_color_layer }
  if paint.selection is some(selection) and not selection.covers(@pixels.width, @pixels.height) {
    fail :bad_selection
  }

  paint.apply(@pixels, @bounds, edit colors, row_step, uncolored)
}

// Paints the region, and reports what was done.
fn Region.fill(
  take self,
  edit colors: [u32],
  row_step: u32,
  paint: Paint,
  uncolored: u32?,
) -> Filled {
  changed = @paint_keeping(edit colors, row_step, paint, uncolored)
  Filled { changed, bounds: @bounds, gaps: @gaps }
}

// Finds a click's region and paints it. A pixel is at `colors[y * row_step + x]`.
export fn fill(ink: Ink, click: Click, edit colors: [u32], row_step: u32, paint: Paint) -> Filled
    fails Problem {
  claim succeeds
    == (ink.can_be_clicked(click.x, click.y)
      and paint.fits(colors.size, row_step, ink.width, ink.height))
  claim if fails { colors == old colors }
  claim if succeeds {
    region = Region.find(ink, click)
    result.is_fill_of(region, colors, old colors, row_step, paint, none)
  }

  fill_keeping(ink, click, edit colors, row_step, paint, none)
}

// Fills as `fill` does, but keeps your colors as `Region.paint_keeping` does.
export fn fill_keeping(
  ink: Ink,
  click: Click,
  edit colors: [u32],
  row_step: u32,
  paint: Paint,
  uncolored: u32?,
) -> Filled fails Problem {
  claim succeeds
    == (ink.can_be_clicked(click.x, click.y)
      and paint.fits(colors.size, row_step, ink.width, ink.height))
  claim if fails { colors == old colors }
  claim if succeeds {
    region = Region.find(ink, click)
    result.is_fill_of(region, colors, old colors, row_step, paint, uncolored)
  }

  fill_spreading(ink, click, 0, edit colors, row_step, paint, uncolored)
}

// Fills as `fill_keeping` does, with a spread as for `Region.find_spreading`.
export fn fill_spreading(
  ink: Ink,
  click: Click,
  spread: u32,
  edit colors: [u32],
  row_step: u32,
  paint: Paint,
  uncolored: u32?,
) -> Filled fails Problem {
  claim succeeds
    == (ink.can_be_clicked(click.x, click.y)
      and paint.fits(colors.size, row_step, ink.width, ink.height))
  claim if fails { colors == old colors }
  claim if succeeds {
    region = Region.find_spreading(ink, click, spread)
    result.is_fill_of(region, colors, old colors, row_step, paint, uncolored)
  }

  Region.find_spreading(ink, click, spread).fill(edit colors, row_step, paint, uncolored)
}

// Finds a lasso's or a drag's region, and paints it as `Region.paint_keeping` does.
export fn fill_gesture(
  ink: Ink,
  gesture: Gesture,
  edit colors: [u32],
  row_step: u32,
  paint: Paint,
  uncolored: u32?,
) -> Filled fails Problem {
  claim succeeds
    == (ink.is_well_formed()
      and gesture.has_valid_points()
      and paint.fits(colors.size, row_step, ink.width, ink.height))
  claim if fails { colors == old colors }
  claim if succeeds {
    region = Region.find_gesture(ink, gesture)
    result.is_fill_of(region, colors, old colors, row_step, paint, uncolored)
  }

  fill_gesture_spreading(ink, gesture, 0, edit colors, row_step, paint, uncolored)
}

// Fills as `fill_gesture` does, with a spread as for `Region.find_spreading`.
export fn fill_gesture_spreading(
  ink: Ink,
  gesture: Gesture,
  spread: u32,
  edit colors: [u32],
  row_step: u32,
  paint: Paint,
  uncolored: u32?,
) -> Filled fails Problem {
  claim succeeds
    == (ink.is_well_formed()
      and gesture.has_valid_points()
      and paint.fits(colors.size, row_step, ink.width, ink.height))
  claim if fails { colors == old colors }
  claim if succeeds {
    region = Region.find_gesture_spreading(ink, gesture, spread)
    result.is_fill_of(region, colors, old colors, row_step, paint, uncolored)
  }

  Region.find_gesture_spreading(ink, gesture, spread).fill(edit colors, row_step, paint, uncolored)
}
