// Turns a gesture's points into pixels. The points can be far off the canvas, so the work depends
// on the canvas's size and never on a line's length.
part proofs/paths

import ./mask { Mask, Point }

// How far from 0 a gesture's x and y may be, to either side.
export const max_coordinate = 1 << 29

pub fn is_in_range(point: Point) -> Bool {
  -max_coordinate <= point.x <= max_coordinate and -max_coordinate <= point.y <= max_coordinate
}

// Whether a drag touches a pixel. Its first point counts as a line with no length.
pub spec fn touches(points: [Point], pixel: Point) -> Bool {
  any at in 0..points.size {
    is_on_line(pixel, points[max(at - 1, 0)], points[at], :nearest)
  }
}

// Whether a pixel is on a lasso's loop, or the loop's net number of turns around it isn't zero.
pub spec fn encloses(points: [Point], pixel: Point) -> Bool {
  is_on_loop(points, points.size, pixel) or turns_around(points, points.size, pixel) != 0
}

// How far a pixel is to one side of a line, times the line's length.
spec fn offset_from(pixel: Point, from: Point, to: Point) -> Int {
  (pixel.x - from.x) * (to.y - from.y) - (pixel.y - from.y) * (to.x - from.x)
}

// A pixel is the nearest in its column or row if it's at most half a pixel from the line.
spec fn is_on_line(pixel: Point, from: Point, to: Point, closeness: Closeness) -> Bool {
  length = max((to.x - from.x).abs(), (to.y - from.y).abs())
  min(from.x, to.x) <= pixel.x <= max(from.x, to.x)
    and min(from.y, to.y) <= pixel.y <= max(from.y, to.y)
    and 2 * offset_from(pixel, from, to).abs() <= if closeness == :exact { 0 } else { length }
}

spec fn line_start(points: [Point], at: Int) -> Point {
  points.get(if at == 0 { points.size - 1 } else { at - 1 }) else Point { x: 0, y: 0 }
}

spec fn line_end(points: [Point], at: Int) -> Point { points.get(at) else Point { x: 0, y: 0 } }

spec fn is_on_loop(points: [Point], lines: Int, pixel: Point) -> Bool {
  any at in 0..lines {
    is_on_line(pixel, line_start(points, at), line_end(points, at), :exact)
  }
}

// Of a loop's first lines, those that go down past a pixel's left, less those that go up.
spec fn turns_around(points: [Point], lines: Int, pixel: Point) -> Int {
  if lines <= 0 { return 0 }
  turns_around(points, lines - 1, pixel)
    + turn_at(pixel, line_start(points, lines - 1), line_end(points, lines - 1))
}

spec fn turn_at(pixel: Point, from: Point, to: Point) -> Int {
  if from.y <= pixel.y < to.y and offset_from(pixel, from, to) > 0 { return 1 }
  if to.y <= pixel.y < from.y and offset_from(pixel, from, to) < 0 { return -1 }
  0
}

// The pixels of a canvas that a drag touches.
pub fn touched_by(points: [Point], canvas: Mask) -> Mask {
  claim result.has_same_canvas(canvas)
  claim every pixel: Point {
    result.has_point(pixel) == (canvas.is_on_canvas(pixel) and touches(points, pixel))
  }

  var touched = canvas.blank()
  for at, to in points { add_line(edit touched, points[max(at - 1, 0)], to, :nearest) }

  touched
}

// The pixels of a canvas that are on a lasso's loop, or that it turns around.
pub fn enclosed_by(points: [Point], canvas: Mask) -> Mask {
  claim result.has_same_canvas(canvas)
  claim every pixel: Point {
    result.has_point(pixel) == (canvas.is_on_canvas(pixel) and encloses(points, pixel))
  }

  var inside = canvas.blank()
  for at, to in points {
    invariant every pixel: Point {
      inside.has_point(pixel) == (canvas.is_on_canvas(pixel) and is_on_loop(points, at, pixel))
    }

    add_line(edit inside, point_before(points, at), to, :exact)
  }

  var changes = List.filled(canvas.width, 0)
  for y in 0..canvas.height {
    find_changes(edit changes, points, y)
    var turns = 0
    for x, change in changes {
      invariant has_rows_to(inside, points, x, y) and inside.has_same_canvas(canvas)
      invariant turns == changes[..x].sum()

      turns += change

      // The changes so far add up to the turns around this pixel.
      prove turns == turns_around(points, points.size, Point { x, y })
      if turns != 0 { add_if_on_canvas(edit inside, Point { x, y }) }
    }
  }

  inside
}

// Whether `inside` has the loop itself, and what it turns around up to a pixel in reading order.
spec fn has_rows_to(inside: Mask, points: [Point], x: Int, y: Int) -> Bool {
  every pixel: Point {
    is_done = pixel.y < y or (pixel.y == y and pixel.x < x)
    inside.has_point(pixel)
      == (inside.is_on_canvas(pixel)
        and if is_done { encloses(points, pixel) } else { is_on_loop(points, points.size, pixel) })
  }
}

// Finds how the net number of turns changes at each pixel of a row, from the pixel on its left.
fn find_changes(edit changes: [Int], points: [Point], y: Int) {
  claim every x in 0..changes.size {
    changes[..x + 1].sum() == turns_around(points, points.size, Point { x, y })
  }

  changes.fill(0)
  for at, to in points {
    invariant every x in 0..changes.size {
      changes[..x + 1].sum() == turns_around(points, at, Point { x, y })
    }

    add_crossing(edit changes, point_before(points, at), to, y)
  }
}

fn point_before(loop_points: [Point], at: Int) -> Point {
  loop_points[if at == 0 { loop_points.size - 1 } else { at - 1 }]
}

// Counts a turn at the first pixel that's to the right of a line, if that crosses row `y`. A line
// doesn't cross its lowest row, so a corner that the loop passes through is counted once.
fn add_crossing(edit changes: [Int], from: Point, to: Point, y: Int) {
  claim every x in 0..changes.size {
    changes[..x + 1].sum() == (old changes)[..x + 1].sum() + turn_at(Point { x, y }, from, to)
  }

  if (from.y <= y) == (to.y <= y) { return }

  (top, bottom, turn) = if from.y < to.y { (from, to, 1) } else { (to, from, -1) }
  x = top.x + ((y - top.y) * (bottom.x - top.x)).floor_div(bottom.y - top.y) + 1
  proof finds_the_crossing(top, bottom, y, x)
  if x < changes.size { changes[max(x, 0)] += turn }
}

// Which pixels a line has: those whose centers it goes through, or those that are nearest to it.
type Closeness = exact | nearest

// Adds a line's pixels, in each column that it spans, or each row if it's steep.
fn add_line(edit pixels: Mask, from: Point, to: Point, closeness: Closeness) {
  claim pixels.has_same_canvas(old pixels)
  claim every pixel: Point {
    pixels.has_point(pixel)
      == ((old pixels).has_point(pixel)
        or (pixels.is_on_canvas(pixel) and is_on_line(pixel, from, to, closeness)))
  }

  is_steep = (to.y - from.y).abs() > (to.x - from.x).abs()

  // A steep line is worked out with x and y swapped.
  (a, b) = (swapped_if(is_steep, from), swapped_if(is_steep, to))
  (left, right) = if a.x <= b.x { (a, b) } else { (b, a) }
  proof either_way(from, to, is_steep, left, right, closeness)
  run = max(right.x - left.x, 1)
  slack = if closeness == :exact { 0 } else { run / 2 }
  columns = if is_steep { pixels.height } else { pixels.width }
  for x in max(left.x, 0)..min(right.x + 1, columns) {
    invariant every pixel: Point {
      is_done = pixels.is_on_canvas(pixel) and (if is_steep { pixel.y } else { pixel.x }) < x
      pixels.has_point(pixel)
        == ((old pixels).has_point(pixel) or (is_done and is_on_line(pixel, from, to, closeness)))
    }

    // The line is `past / run` of the way from row `y` to the next.
    rise = (x - left.x) * (right.y - left.y)
    (y, past) = (left.y + rise.floor_div(run), rise.floor_mod(run))
    proof finds_the_line(left, right, closeness, x, y, past)
    if past <= slack {
      add_if_on_canvas(edit pixels, swapped_if(is_steep, Point { x, y }))
    }

    if run - past <= slack {
      add_if_on_canvas(edit pixels, swapped_if(is_steep, Point { x, y: y + 1 }))
    }
  }
}

fn swapped_if(is_swapped: Bool, point: Point) -> Point {
  if is_swapped { Point { x: point.y, y: point.x } } else { point }
}

fn add_if_on_canvas(edit pixels: Mask, at: Point) {
  claim pixels.has_same_canvas(old pixels)
  claim every pixel: Point {
    pixels.has_point(pixel)
      == ((old pixels).has_point(pixel) or (pixel == at and pixels.is_on_canvas(at)))
  }

  if 0 <= at.x < pixels.width and 0 <= at.y < pixels.height { pixels.add(pixels.cell(at.x, at.y)) }
}
