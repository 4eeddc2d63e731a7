// Extends an area beneath the ink, so that no pale fringe shows through a line's soft edge.
//
// Every area's color creeps in at once, always where the ink is faintest. So two colors meet at the
// darkest part of a line, or the middle of a solid one, and neither shows on the far side. A tip's
// color also follows the pale crease where its two lines merge.
import ./layers { Plane }
import ./mask { Cell, Mask }

// A pixel that some color has reached, and how many more steps that color may take from it.
data Front { cell: Cell, steps_left: u32 }

// Returns `area` with its share of `ink`, up to `depth` steps in. The rest of `paper` competes for
// it.
pub fn tucked(take area: Mask, paper: Mask, ink: Mask, opacity: Plane, depth: u32) -> Mask {
  if depth == 0 { return area }

  // There's a queue for each opacity.
  var queues = List.filled(256, List<Front>())

  // Paper that's farther away than this can't reach any ink that the area can.
  window = area.bounds().grown(2 * Int(depth))
  paper.touching(ink).each_run((start, end) => {
    first = paper.point(start)
    if window.top <= first.y < window.bottom {
      for x in max(first.x, window.left)..min(first.x + end - start, window.right) {
        queues[opacity.at(x, first.y)].push(Front {
          cell: paper.cell(x, first.y),
          steps_left: depth,
        })
      }
    }
  })

  var unclaimed = copy ink
  for level in 0..queues.size {
    var done = 0
    while done < queues[level].size {
      front = queues[level][done]
      done += 1
      for cell in ink.neighbors(front.cell) {
        if not unclaimed.has(cell) { continue }
        unclaimed.remove(cell)
        if area.has(front.cell) { area.add(cell) }
        if front.steps_left > 1 {
          at = ink.point(cell)
          queues[max(level, opacity.at(at.x, at.y))].push(Front {
            cell,
            steps_left: front.steps_left - 1,
          })
        }
      }
    }
  }

  area
}
