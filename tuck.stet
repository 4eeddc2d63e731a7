// Extends an area beneath the ink, so that no pale fringe shows through a line's soft edge.
//
// Every area's color creeps in at once, always where the ink is faintest. So two colors meet at the
// darkest part of a line, or the middle of a solid one, and neither shows on the far side. A tip's
// color also follows the pale crease where its two lines merge. Shading that no color has
// covered holds its own side of a line, as paper does.
part highlights, shading

import ./layers { Plane }
import ./mask { Cell, Mask, Point, Rect }
import ./specks { Specks, Step }

const solid = 255

// Opacities that differ by less than this are taken for the grain of a single stroke.
const contrast = 32

// Returns `area` with its share of the ink and of `specks`, up to `depth` steps in. The rest of
// `paper` competes for them.
pub fn tucked(take area: Mask, paper: Mask, specks: Specks, opacity: Plane, depth: u32) -> Mask {
  proved require area.has_same_canvas(paper), specks.pixels.has_same_canvas(paper)
  claim result.has_same_canvas(paper)

  // The area loses nothing, and gains nothing but ink and specks.
  claim every at: Point {
    if (old area).has_point(at) or (paper.has_point(at) and not specks.pixels.has_point(at)) {
      result.has_point(at) == (old area).has_point(at)
    }
  }

  if depth == 0 { return area }

  // Paper that's outside this window can't reach any ink that the area can.
  window = area.bounds().grown(2 * Int(depth))
  ink = paper.inverted()
  (shared_specks, tip_steps) = specks.at_stake(area, paper, window, depth)
  var creep = Creep { area, unclaimed: shared_specks.union(ink) }
  spec start = creep
  creep.start_from_paper(paper, window, opacity, depth)
  creep.start_beyond_tips(tip_steps, opacity)

  middles = shading_by_level(ink, window, opacity)
  for level in 0..solid + 1 {
    invariant creep.follows(start)

    shading = still_shading(middles[level], level, creep.unclaimed, ink, opacity)
    creep.start_from_shading(shading, level, depth)
    creep.advance(level, specks.pixels, opacity)
  }

  take creep.area
}

// A pixel that some color has reached.
data Front { cell: Cell, steps_left: u32, trail: Trail = Trail {} }

// The colors as they creep in. Only the area that's being filled keeps a record of its pixels.
type Creep {
  area: Mask,
  // The ink and the specks that no color has reached yet.
  unclaimed: Mask,
  // The fronts at each *level*, which is the opacity of the darkest ink that they've been under.
  fronts: List<List<Front>> = List.filled(solid + 1, List<Front>()),
}
  claim @area.has_same_canvas(@unclaimed)

// Whether all that the area has gained since `earlier` was unclaimed then, and it has lost nothing.
spec fn Creep.follows(self, earlier: Creep) -> Bool {
  @unclaimed.is_part_of(earlier.unclaimed) and every cell: Cell {
    if earlier.area.contains(cell) or not earlier.unclaimed.contains(cell) {
      @area.contains(cell) == earlier.area.contains(cell)
    }
  }
}

// Starts a front at each pixel of paper in the window that's next to an unclaimed one.
fn Creep.start_from_paper(edit self, paper: Mask, window: Rect, opacity: Plane, depth: u32) {
  claim @follows(old self)

  shore = paper.without(@unclaimed).touching(@unclaimed)
  shore.each_in(window, (x, y) => {
    @fronts[opacity.at(x, y)].push(Front { cell: shore.cell(x, y), steps_left: depth })
  })
}

// Gives each speck beyond a tip to that tip, before any other color can get there.
fn Creep.start_beyond_tips(edit self, steps: [Step], opacity: Plane) {
  claim @follows(old self)

  for step in steps {
    if step.is_ours and @unclaimed.has(step.cell) { @area.add(step.cell) }
    @unclaimed.remove(step.cell)
    at = @area.point(step.cell)
    @fronts[opacity.at(at.x, at.y)].push(Front { cell: step.cell, steps_left: step.steps_left })
  }
}

// Shading competes as another area's color would. It has a few more steps, to get to its own rim.
fn Creep.start_from_shading(edit self, shading: [Cell], level: Int, depth: u32) {
  claim @follows(old self)

  steps_left = depth.saturating_add(shading_radius)
  trail = Trail { is_in_pale_ink: true }
  for cell in shading {
    if not @unclaimed.has(cell) { continue }
    @unclaimed.remove(cell)
    @fronts[level].push(Front { cell, steps_left, trail })
  }
}

// Moves the fronts of one level as far as they can go. One that meets darker ink claims it, and
// waits there for that level.
fn Creep.advance(edit self, level: Int, specks: Mask, opacity: Plane) {
  claim @follows(old self)

  var done = 0
  while done < @fronts[level].size {
    front = @fronts[level][done]
    done += 1
    if front.steps_left == 0 { continue }

    for cell in specks.neighbors(front.cell) {
      if not @unclaimed.has(cell) { continue }
      at = specks.point(cell)
      darkness = opacity.at(at.x, at.y)
      tone = Tone.of(darkness, specks.has(cell))
      trail = front.trail.onto(tone, Axis.of(cell - front.cell)) else continue
      @unclaimed.remove(cell)
      if @area.has(front.cell) { @area.add(cell) }
      @fronts[max(level, darkness)].push(Front { cell, steps_left: front.steps_left - 1, trail })
    }
  }
}
