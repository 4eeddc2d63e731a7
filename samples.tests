// Ways for tests to make masks, and to look at them.
import random
import ./mask { Mask, Point, Side }

// Makes a mask of the pixels whose x and y pass a test.
pub fn mask_of(width: Side, height: Side, is_member: fn(Int, Int) -> Bool) -> Mask {
  var mask = Mask.new(width, height)
  for y in 0..height {
    for x in 0..width {
      if is_member(x, y) { mask.add(mask.cell(x, y)) }
    }
  }

  mask
}

// A mask of the places where a picture has one of `marks`.
pub fn marked(picture: Str, marks: Str) -> Mask {
  rows = picture.lines()
  mask_of(rows[0].size, rows.size, (x, y) => marks.has(rows[y][x]))
}

// A mask of scattered pixels. It can be up to three words wide, and of any density.
pub fn scattered(seed: u32) -> Mask {
  var rng = random.new(seed)
  width = if rng.chance(0.5) { 1 + rng.below(140) } else { 61 + rng.below(5) }
  density = rng.float().powi(1 + rng.below(4))
  mask_of(width, 1 + rng.below(12), (_, _) => rng.chance(density))
}

pub fn points(mask: Mask) -> List<Point> {
  var found = List<Point>()
  for y in 0..mask.height {
    for x in 0..mask.width {
      if mask.has(mask.cell(x, y)) { found.push(Point { x, y }) }
    }
  }

  found
}

pub fn beside(point: Point) -> List<Point> {
  [(-1, 0), (1, 0), (0, -1), (0, 1)].map(((dx, dy)) => Point { x: point.x + dx, y: point.y + dy })
}

// A flood fill that takes one pixel at a time.
pub fn plain_flood(within: Set<Point>, start: Point) -> Set<Point> {
  var reached = Set<Point>(), pending: List<Point> = [start]
  while pending.pop() is some(point) {
    if within.has(point) and not reached.has(point) {
      reached.add(point)
      pending.append(beside(point))
    }
  }

  reached
}

// The pixels that a ball covers from a position, in reading order.
pub fn pixels_under_ball(position: Point, size: Int) -> List<Point> {
  shift = if size % 2 == 0 { 0.5 } else { 0.0 }
  var pixels = List<Point>()
  for dy in -size..=size {
    for dx in -size..=size {
      if (F64(dx) - shift).powi(2) + (F64(dy) - shift).powi(2) < (F64(size + 1) / 2.0).powi(2) {
        pixels.push(Point { x: position.x + dx, y: position.y + dy })
      }
    }
  }

  pixels
}

// The paper that's left by some random straight strokes, which leave gaps of many sizes.
pub fn sketch(seed: u32) -> Mask {
  var rng = random.new(seed)
  (width, height) = (10 + rng.below(60), 10 + rng.below(20))
  var strokes = List<Stroke>()
  for _ in 0..rng.below(10) {
    from = (rng.float() * F64(width), rng.float() * F64(height))
    strokes.push(Stroke.heading(from, rng.float() * 360.0, 30.0 * rng.float(), 1.0 + rng.float()))
  }

  paper_around(strokes, width, height)
}

pub data Stroke { x: F64, y: F64, dx: F64, dy: F64, length: F64, thickness: F64 }

pub fn Stroke.heading(from: (F64, F64), degrees: F64, length: F64, thickness: F64) -> Stroke {
  angle = degrees.to_radians()
  Stroke { x: from.0, y: from.1, dx: angle.cos(), dy: angle.sin(), length, thickness }
}

pub fn paper_around(strokes: [Stroke], width: Int, height: Int) -> Mask {
  mask_of(width, height, (x, y) => strokes.all(stroke => {
    (right, down) = (F64(x) - stroke.x, F64(y) - stroke.y)
    along = (right * stroke.dx + down * stroke.dy).clamp(0.0, stroke.length)
    away = ((right - along * stroke.dx).powi(2) + (down - along * stroke.dy).powi(2)).sqrt()
    away > stroke.thickness / 2.0
  }))
}

// The pixels of each open area, found by trying the ball at every pixel. They overlap at gaps.
pub fn plain_open_areas(paper: Mask, size: Int) -> List<Set<Point>> {
  bare = Set.of(points(paper))
  shape = pixels_under_ball(Point { x: 0, y: 0 }, size)
  fitting = Set.of(points(paper).filter(at => shape.all(step => bare.has(moved(at, step)))))

  var areas = List<Set<Point>>(), seen = Set<Point>()
  for position in fitting {
    if seen.has(position) or not beside(position).all(next => fitting.has(next)) { continue }
    rolled = plain_flood(fitting, position)
    seen.add_all(rolled)
    areas.push(Set.of(rolled.keys().flat_map(at => shape.map(step => moved(at, step)))))
  }

  areas
}

fn moved(point: Point, step: Point) -> Point { Point { x: point.x + step.x, y: point.y + step.y } }
