// Turns a gesture's points into pixels. The points can be far off the canvas, so the work depends
// on the canvas's size and never on a line's length.
import ./mask { Mask, Point }

// Twice the product of two distances between points has to fit in an Int.
pub const max_coordinate = 1 << 29

pub fn is_in_range(point: Point) -> Bool {
  -max_coordinate <= point.x <= max_coordinate and -max_coordinate <= point.y <= max_coordinate
}

// The pixels of a canvas that a drag touches.
pub fn touched_by(points: [Point], canvas: Mask) -> Mask {
  var touched = canvas.blank()
  for at, to in points { add_line(edit touched, points[max(at - 1, 0)], to) }
  touched
}

// Adds the pixels nearest to a line, in each column that it spans, or each row if it's steep.
fn add_line(edit pixels: Mask, from: Point, to: Point) {
  is_steep = (to.y - from.y).abs() > (to.x - from.x).abs()

  // A steep line is worked out with x and y swapped.
  (a, b) = (swapped_if(is_steep, from), swapped_if(is_steep, to))
  (left, right) = if a.x <= b.x { (a, b) } else { (b, a) }
  run = max(right.x - left.x, 1)
  columns = if is_steep { pixels.height } else { pixels.width }
  for x in max(left.x, 0)..min(right.x + 1, columns) {
    // The line is `past / run` of the way from row `y` to the next.
    rise = (x - left.x) * (right.y - left.y)
    (y, past) = (left.y + rise.floor_div(run), rise.floor_mod(run))
    if 2 * past <= run {
      add_if_on_canvas(edit pixels, swapped_if(is_steep, Point { x, y }))
    }

    if 2 * past >= run {
      add_if_on_canvas(edit pixels, swapped_if(is_steep, Point { x, y: y + 1 }))
    }
  }
}

fn swapped_if(is_swapped: Bool, point: Point) -> Point {
  if is_swapped { Point { x: point.y, y: point.x } } else { point }
}

fn add_if_on_canvas(edit pixels: Mask, at: Point) {
  if 0 <= at.x < pixels.width and 0 <= at.y < pixels.height { pixels.add(pixels.cell(at.x, at.y)) }
}
