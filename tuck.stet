// Extends an area beneath the ink, so that no pale fringe shows through a line's soft edge.
//
// Every area's color creeps in at once, always where the ink is faintest. So two colors meet at the
// darkest part of a line, or the middle of a solid one, and neither shows on the far side. A tip's
// color also follows the pale crease where its two lines merge. Shading that no color has
// covered holds its own side of a line, as paper does.
part highlights, shading

import ./layers { Plane }
import ./mask { Cell, Mask, Rect }
import ./specks { Specks }

const solid = 255

// Opacities that differ by less than this are taken for the grain of a single stroke.
const contrast = 32

// A pixel that some color has reached.
data Front { cell: Cell, steps_left: u32, trail: Trail = Trail {} }

// Whether `area` has all of `before`, and has gained nothing but ink and specks.
pub spec fn is_extended(area: Mask, before: Mask, ink: Mask, specks: Mask) -> Bool {
  area.has_same_canvas(before) and every cell: Cell {
    if not (ink.contains(cell) or specks.contains(cell)) or before.contains(cell) {
      area.contains(cell) == before.contains(cell)
    }
  }
}

// Returns `area` with its share of `ink` and of `specks`, up to `depth` steps in. The rest of
// `paper` competes for them.
pub fn tucked(
  take area: Mask,
  paper: Mask,
  ink: Mask,
  specks: Specks,
  opacity: Plane,
  depth: u32,
) -> Mask {
  require area.width == ink.width, area.height == ink.height
  claim is_extended(result, old area, ink, specks.pixels)

  if depth == 0 { return area }

  // Paper that's outside this window can't reach any ink that the area can.
  window = area.bounds().grown(2 * Int(depth))
  (loose, in_tips) = specks.at_stake(area, paper, window, depth)
  var unclaimed = loose.union(ink)
  spec at_stake = unclaimed

  shore = paper.without(unclaimed).touching(unclaimed)
  var queues = queues_by_opacity(shore, window, opacity, depth)
  for step in in_tips {
    invariant unclaimed.is_part_of(at_stake)

    if step.is_ours and unclaimed.has(step.cell) { area.add(step.cell) }
    unclaimed.remove(step.cell)
    at = paper.point(step.cell)
    queues[opacity.at(at.x, at.y)].push(Front { cell: step.cell, steps_left: step.steps_left })
  }

  shading = shading_by_level(ink, window, opacity)
  for level in 0..queues.size {
    // The area only gains pixels that were unclaimed, and those are all ink or specks.
    invariant is_extended(area, old area, ink, specks.pixels)
    invariant unclaimed.is_part_of(at_stake)

    for cell in still_shading(shading[level], level, unclaimed, ink, opacity) {
      if unclaimed.has(cell) {
        unclaimed.remove(cell)
        queues[level].push(Front {
          cell,
          steps_left: depth.saturating_add(shading_radius),
          trail: Trail { place: :in_pale_ink },
        })
      }
    }

    var done = 0
    while done < queues[level].size {
      front = queues[level][done]
      done += 1
      if front.steps_left == 0 { continue }

      for cell in ink.neighbors(front.cell) {
        if not unclaimed.has(cell) { continue }
        at = ink.point(cell)
        darkness = opacity.at(at.x, at.y)
        tone = Tone.of(darkness, specks.pixels.has(cell))
        trail = front.trail.onto(tone, Axis.of(cell - front.cell)) else continue
        unclaimed.remove(cell)
        if area.has(front.cell) { area.add(cell) }
        queues[max(level, darkness)].push(Front { cell, steps_left: front.steps_left - 1, trail })
      }
    }
  }

  area
}

// Starts a front at each pixel of `shore` that's in the window.
fn queues_by_opacity(shore: Mask, window: Rect, opacity: Plane, depth: u32) -> List<List<Front>> {
  var queues = List.filled(solid + 1, List<Front>())
  shore.each_in(window, (x, y) => {
    queues[opacity.at(x, y)].push(Front { cell: shore.cell(x, y), steps_left: depth })
  })

  queues
}
