// Specks are slivers of paper, at most two pixels wide, that ink has cut off on every side. They're
// left where the lines of a tip merge, or sketchy strokes overlap.
import ./mask { Cell, Mask, Rect }

// `Areas.specks` says what these are at each gap size.
pub data Specks {
  pixels: Mask,
  // Whether the tuck only takes the specks beyond a tip. Any other is then ordinary paper to it.
  are_only_for_tips: Bool,
}

// A pixel that a tip's color has got to, and whether that's the color of the area being filled.
pub data Step { cell: Cell, steps_left: u32, is_ours: Bool }

// The specks that the tuck shares out when it fills `area`, and the steps to those beyond a tip.
pub fn Specks.at_stake(
  self,
  area: Mask,
  paper: Mask,
  window: Rect,
  depth: u32,
) -> (Mask, List<Step>) {
  claim result.0.is_part_of(@pixels)

  unfilled = @pixels.without(area)
  steps = beyond_tips(area, paper, unfilled, window, depth)
  (if @are_only_for_tips { unfilled.among(steps.map(step => step.cell)) } else { unfilled }, steps)
}

// The pixels of `specks` that are up to `depth` steps beyond a tip in the window, with no more than
// a pixel of ink at a time on the way. Each goes to the nearest tip, whoever's that is.
//
// Specks lie along a slant, so this takes diagonal steps, as the rest of the tuck doesn't. It only
// starts from the thin end of a tip. From any other paper, those steps would cross a slanted line.
fn beyond_tips(area: Mask, paper: Mask, take specks: Mask, window: Rect, depth: u32) -> List<Step> {
  var found = List<Step>(), pending = Deque<Step>()
  if specks.is_empty() { return found }

  var bridges = paper.inverted().around(specks)
  interior = paper.interior()
  thin = paper.around(bridges).without(specks).without(interior).without(paper.touching(interior))
  thin.each_in(window, (x, y) => {
    cell = paper.cell(x, y)
    pending.push_back(Step { cell, steps_left: depth, is_ours: area.has(cell) })
  })

  while pending.pop_front() is some(from) {
    if from.steps_left == 0 { continue }

    is_on_paper = paper.has(from.cell)
    for cell in paper.neighbors_with_diagonals(from.cell) {
      step = Step { ..from, cell, steps_left: from.steps_left - 1 }
      if specks.has(cell) {
        specks.remove(cell)
        found.push(step)
        pending.push_back(step)
      } else if is_on_paper and bridges.has(cell) {
        bridges.remove(cell)
        pending.push_back(step)
      }
    }
  }

  found
}
