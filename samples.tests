// Ways for tests to make masks, and to look at them.
import random
import ./mask { Mask, Point }

// A mask of the places where a picture has one of `marks`.
pub fn marked(picture: Str, marks: Str) -> Mask {
  rows = picture.lines()
  Mask.of(rows[0].size, rows.size, (x, y) => marks.has(rows[y][x]))
}

// A mask of scattered pixels. It can be up to three words wide, and of any density.
pub fn scattered(seed: u32) -> Mask {
  var rng = random.new(seed)
  width = if rng.chance(0.5) { 1 + rng.below(140) } else { 61 + rng.below(5) }
  density = rng.float().powi(1 + rng.below(4))
  Mask.of(width, 1 + rng.below(12), (_, _) => rng.chance(density))
}

pub fn points(mask: Mask) -> List<Point> {
  var found = List<Point>()
  for y in 0..mask.height {
    for x in 0..mask.width {
      if mask.has(mask.cell(x, y)) { found.push(Point { x, y }) }
    }
  }

  found
}

pub fn beside(point: Point) -> List<Point> {
  [(-1, 0), (1, 0), (0, -1), (0, 1)].map(((dx, dy)) => Point { x: point.x + dx, y: point.y + dy })
}

// A flood fill that takes one pixel at a time.
pub fn plain_flood(within: Set<Point>, start: Point) -> Set<Point> {
  var reached = Set<Point>(), pending: List<Point> = [start]
  while pending.pop() is some(point) {
    if within.has(point) and not reached.has(point) {
      reached.add(point)
      pending.append(beside(point))
    }
  }

  reached
}

// The pixels that a ball covers from a position, in reading order.
pub fn pixels_under_ball(position: Point, size: Int) -> List<Point> {
  shift = if size % 2 == 0 { 0.5 } else { 0.0 }
  var pixels = List<Point>()
  for dy in -size..=size {
    for dx in -size..=size {
      if (F64(dx) - shift).powi(2) + (F64(dy) - shift).powi(2) < (F64(size + 1) / 2.0).powi(2) {
        pixels.push(Point { x: position.x + dx, y: position.y + dy })
      }
    }
  }

  pixels
}
