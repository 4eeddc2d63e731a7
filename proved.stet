// Rules that take more than one call to state, or that are about one kind of drawing.
part proofs/proved

import ./ball { Ball, covers_by_ring, covers_its_width, fits_on_canvas }
import ./bucket {
  Click, Filled, Gesture, Ink, Region, ball_for, fill, fill_gesture, fill_gesture_spreading,
  fill_keeping, fill_spreading,
}
import ./layers { Paint }
import ./mask { Mask, Point, cell_of_point }
import ./paths { encloses, touches }
import ./rolling {
  can_reach, can_roll, has_no_leak, has_play, is_in_the_open, is_open_position, is_pen,
}

// One of the five calls that find a region and paint it, with the arguments that set it apart.
pub type Call =
  | click(Click)
  | keeping_click(Click, u32?)
  | spreading_click(Click, u32, u32?)
  | gesture(Gesture, u32?)
  | spreading_gesture(Gesture, u32, u32?)

fn Call.make(self, ink: Ink, edit colors: [u32], row_step: u32, paint: Paint) -> Filled {
  match self {
    :click(click) => fill(ink, click, edit colors, row_step, paint)
    :keeping_click(click, uncolored) =>
      fill_keeping(ink, click, edit colors, row_step, paint, uncolored)
    :spreading_click(click, spread, uncolored) =>
      fill_spreading(ink, click, spread, edit colors, row_step, paint, uncolored)
    :gesture(gesture, uncolored) =>
      fill_gesture(ink, gesture, edit colors, row_step, paint, uncolored)
    :spreading_gesture(gesture, spread, uncolored) =>
      fill_gesture_spreading(ink, gesture, spread, edit colors, row_step, paint, uncolored)
  }
}

// A fill that worked once works again, and changes nothing further.
pub fn repeating_a_fill_changes_nothing(
  call: Call,
  ink: Ink,
  edit colors: [u32],
  row_step: u32,
  paint: Paint,
) -> Bool {
  claim result

  _ = call.make(ink, edit colors, row_step, paint) catch _ { return true }
  once = copy colors
  again = call.make(ink, edit colors, row_step, paint) catch _ { return false }
  colors == once and again.changed == 0
}

// Nothing outside the selection changes, and undo only needs what's inside the bounds.
pub fn a_fill_keeps_to_its_selection_and_bounds(
  call: Call,
  ink: Ink,
  edit colors: [u32],
  row_step: u32,
  paint: Paint,
) -> ProofOnly<Bool> {
  claim result

  before = copy colors
  filled = call.make(ink, edit colors, row_step, paint) catch _ { return proof_only(true) }
  proof_only(
    every at in 0..colors.size {
      if colors[at] != before[at] {
        colors[at] == paint.color
          and paint.selects(at, row_step)
          and filled.bounds.has(at % row_step, at / row_step)
      }
    }
  )
}

// The clicked pixel is painted, if it's selected.
pub fn a_click_paints_its_own_pixel(
  ink: Ink,
  click: Click,
  edit colors: [u32],
  row_step: u32,
  paint: Paint,
) -> ProofOnly<Bool> {
  spec clicked = click.y * row_step + click.x
  claim result

  _ = fill(ink, click, edit colors, row_step, paint) catch _ { return proof_only(true) }
  proof_only(not paint.selects(clicked, row_step) or colors.get(clicked) == paint.color)
}

// A level or upright line across the whole canvas. Its near side is at the top or the left, unless
// `is_reversed`.
pub data Line { at: u32, is_level: Bool, is_reversed: Bool }

// How many pixels beyond the line a point is. It's negative on the near side.
spec fn Line.distance_to(self, point: Point) -> Int {
  distance = (if @is_level { point.y } else { point.x }) - @at
  if @is_reversed { -distance } else { distance }
}

spec fn Line.has_paper(self, ink: Ink, along: Int) -> Bool {
  if @is_level { ink.is_paper(along, @at) } else { ink.is_paper(@at, along) }
}

// Whether each break in the line is fewer than `size` pixels wide.
spec fn Line.has_only_small_breaks(self, ink: Ink, size: Int) -> Bool {
  every first: Int { not @has_break(ink, first, size) }
}

spec fn Line.has_break(self, ink: Ink, first: Int, size: Int) -> Bool {
  every along in first..first + size { @has_paper(ink, along) }
}

spec fn is_bare_around(ink: Ink, pixel: Point, margin: Int) -> Bool {
  every x in pixel.x - margin..=pixel.x + margin {
    every y in pixel.y - margin..=pixel.y + margin { ink.is_paper(x, y) }
  }
}

// Whether a line with small breaks has the click on its near side, and a bare patch on its far
// side.
spec fn Line.divides(self, ink: Ink, size: Int, click: Point, patch: Point) -> Bool {
  @has_only_small_breaks(ink, size)
    and @distance_to(click) < -size / 2
    and @distance_to(patch) > size / 2
    and is_bare_around(ink, patch, size / 2 + 1)
}

// The harm that the no-leak rule is there to stop, in words that have no ball or open area in them.
// If each break in a line is narrower than the gap size, then a click on one side never paints the
// middle of a bare patch on the other, whatever else is drawn and however large the spread is.
pub fn paints_past_a_broken_line(
  ink: Ink,
  click: Click,
  spread: u32,
  line: Line,
  pixel: Point,
) -> ProofOnly<Bool> {
  spec size = Int(click.gap)
  spec clicked = Point { x: click.x, y: click.y }
  claim if 1 <= size <= 1 << 29 and line.divides(ink, size, clicked, pixel) { not result }

  region = Region.find_spreading(ink, click, spread) catch _ { return proof_only(false) }
  paper = ink.paper()
  near_side = line.near_side(paper)
  proof line_holds(ink, paper, ball_for(click.gap), line, near_side, clicked, pixel)
  proof_only(region.has(pixel.x, pixel.y))
}

// The same harm for a gesture. A drag whose points are all on one side of such a line never paints
// the middle of a bare patch on the other. Nor does a lasso paint one that's outside its loop.
pub fn gesture_paints_a_patch(
  ink: Ink,
  gesture: Gesture,
  spread: u32,
  line: Line,
  pixel: Point,
) -> ProofOnly<Bool> {
  spec size = Int(gesture.gap)
  claim if gesture.tool == :drag
      and 1 <= size <= 1 << 29
      and (every at in gesture.points { line.divides(ink, size, at, pixel) }) {
    not result
  }

  claim if gesture.tool == :lasso
      and size <= 1 << 29
      and is_bare_around(ink, pixel, size / 2 + 1)
      and not encloses(gesture.points, pixel) {
    not result
  }

  region = Region.find_gesture_spreading(ink, gesture, spread) catch _ { return proof_only(false) }
  paper = ink.paper()
  near_side = line.near_side(paper)
  proof line_holds_a_drag(ink, paper, ball_for(gesture.gap), line, near_side, gesture.points, pixel)
  proof_only(region.has(pixel.x, pixel.y))
}

// A spread loses no pixel, takes none that's too far, and makes no difference to the gaps.
pub fn a_click_spreads_from_its_plain_region(
  ink: Ink,
  click: Click,
  spread: u32,
) -> ProofOnly<Bool> {
  claim result

  plain = Region.find_spreading(ink, click, 0) catch _ { return proof_only(true) }
  wider = Region.find_spreading(ink, click, spread) catch _ { return proof_only(false) }
  prove wider.gaps() == plain.gaps()
  proof_only(wider.is_spread_from(plain, ink.paper(), spread))
}

pub fn a_gesture_spreads_from_its_plain_region(
  ink: Ink,
  gesture: Gesture,
  spread: u32,
) -> ProofOnly<Bool> {
  claim result

  plain = Region.find_gesture_spreading(ink, gesture, 0) catch _ { return proof_only(true) }
  wider = Region.find_gesture_spreading(ink, gesture, spread) catch _ { return proof_only(false) }
  prove wider.gaps() == plain.gaps()
  proof_only(wider.is_spread_from(plain, ink.paper(), spread))
}
