// Turns a gesture's points into pixels. The points can be far off the canvas, so the work depends
// on the canvas's size and never on a line's length.
import ./mask { Mask, Point }

// How far from 0 a gesture's x and y may be, to either side.
export const max_coordinate = 1 << 29

pub fn is_in_range(point: Point) -> Bool {
  -max_coordinate <= point.x <= max_coordinate and -max_coordinate <= point.y <= max_coordinate
}

// The pixels of a canvas that a drag touches.
pub fn touched_by(points: [Point], canvas: Mask) -> Mask {
  var touched = canvas.blank()
  for at, to in points { add_line(edit touched, points[max(at - 1, 0)], to, :nearest) }
  touched
}

// The pixels of a canvas that are on a lasso's loop, or that it turns around.
pub fn enclosed_by(points: [Point], canvas: Mask) -> Mask {
  var inside = canvas.blank()
  for at, to in points { add_line(edit inside, point_before(points, at), to, :exact) }

  // How the net number of turns changes at each pixel of a row, from the pixel on its left.
  var changes = List.filled(canvas.width, 0)
  for y in 0..canvas.height {
    changes.fill(0)
    for at, to in points { add_crossing(edit changes, point_before(points, at), to, y) }

    var turns = 0
    for x, change in changes {
      turns += change
      if turns != 0 { inside.add(inside.cell(x, y)) }
    }
  }

  inside
}

fn point_before(loop_points: [Point], at: Int) -> Point {
  loop_points[if at == 0 { loop_points.size - 1 } else { at - 1 }]
}

// Counts a turn at the first pixel that's to the right of a line, if that crosses row `y`. A line
// doesn't cross its lowest row, so a corner that the loop passes through is counted once.
fn add_crossing(edit changes: [Int], from: Point, to: Point, y: Int) {
  if (from.y <= y) == (to.y <= y) { return }

  (top, bottom, turn) = if from.y < to.y { (from, to, 1) } else { (to, from, -1) }
  x = top.x + ((y - top.y) * (bottom.x - top.x)).floor_div(bottom.y - top.y) + 1
  if x < changes.size { changes[max(x, 0)] += turn }
}

// Which pixels a line has: those whose centers it goes through, or those that are nearest to it.
type Closeness = exact | nearest

// Adds a line's pixels, in each column that it spans, or each row if it's steep.
fn add_line(edit pixels: Mask, from: Point, to: Point, closeness: Closeness) {
  is_steep = (to.y - from.y).abs() > (to.x - from.x).abs()

  // A steep line is worked out with x and y swapped.
  (a, b) = (swapped_if(is_steep, from), swapped_if(is_steep, to))
  (left, right) = if a.x <= b.x { (a, b) } else { (b, a) }
  run = max(right.x - left.x, 1)
  slack = if closeness == :exact { 0 } else { run / 2 }
  columns = if is_steep { pixels.height } else { pixels.width }
  for x in max(left.x, 0)..min(right.x + 1, columns) {
    // The line is `past / run` of the way from row `y` to the next.
    rise = (x - left.x) * (right.y - left.y)
    (y, past) = (left.y + rise.floor_div(run), rise.floor_mod(run))
    if past <= slack {
      add_if_on_canvas(edit pixels, swapped_if(is_steep, Point { x, y }))
    }

    if run - past <= slack {
      add_if_on_canvas(edit pixels, swapped_if(is_steep, Point { x, y: y + 1 }))
    }
  }
}

fn swapped_if(is_swapped: Bool, point: Point) -> Point {
  if is_swapped { Point { x: point.y, y: point.x } } else { point }
}

fn add_if_on_canvas(edit pixels: Mask, at: Point) {
  if 0 <= at.x < pixels.width and 0 <= at.y < pixels.height { pixels.add(pixels.cell(at.x, at.y)) }
}
