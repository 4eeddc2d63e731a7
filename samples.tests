// Ways for tests to make masks, and to look at them.
import random
import ./mask { Mask, Point, Rect, Side }

// Makes a mask of the pixels whose x and y pass a test.
pub fn mask_of(width: Side, height: Side, is_member: fn(Int, Int) -> Bool) -> Mask {
  var mask = Mask.new(width, height)
  for y in 0..height {
    for x in 0..width {
      if is_member(x, y) { mask.add(mask.cell(x, y)) }
    }
  }

  mask
}

// A mask of the places where a picture has one of `marks`.
pub fn marked(picture: Str, marks: Str) -> Mask {
  rows = picture.lines()
  mask_of(rows[0].size, rows.size, (x, y) => marks.has(rows[y][x]))
}

// A mask of scattered pixels. It can be up to three words wide, and of any density.
pub fn scattered(seed: u32) -> Mask {
  var rng = random.new(seed)
  width = if rng.chance(0.5) { 1 + rng.below(140) } else { 61 + rng.below(5) }
  density = rng.float().powi(1 + rng.below(4))
  mask_of(width, 1 + rng.below(12), (_, _) => rng.chance(density))
}

pub fn points(mask: Mask) -> List<Point> {
  var found = List<Point>()
  for y in 0..mask.height {
    for x in 0..mask.width {
      if mask.has(mask.cell(x, y)) { found.push(Point { x, y }) }
    }
  }

  found
}

pub fn beside(point: Point) -> List<Point> {
  [(-1, 0), (1, 0), (0, -1), (0, 1)].map(((dx, dy)) => Point { x: point.x + dx, y: point.y + dy })
}

// A flood fill that takes one pixel at a time.
pub fn plain_flood(within: Set<Point>, start: Point) -> Set<Point> {
  var reached = Set<Point>(), pending: List<Point> = [start]
  while pending.pop() is some(point) {
    if within.has(point) and not reached.has(point) {
      reached.add(point)
      pending.append(beside(point))
    }
  }

  reached
}

// The pixels that a ball covers from a position, in reading order.
pub fn pixels_under_ball(position: Point, size: Int) -> List<Point> {
  shift = if size % 2 == 0 { 0.5 } else { 0.0 }
  var pixels = List<Point>()
  for dy in -size..=size {
    for dx in -size..=size {
      if (F64(dx) - shift).powi(2) + (F64(dy) - shift).powi(2) < (F64(size + 1) / 2.0).powi(2) {
        pixels.push(Point { x: position.x + dx, y: position.y + dy })
      }
    }
  }

  pixels
}

// The paper that's left by some random straight strokes, which leave gaps of many sizes.
pub fn sketch(seed: u32) -> Mask {
  var rng = random.new(seed)
  (width, height) = (10 + rng.below(60), 10 + rng.below(20))
  var strokes = List<Stroke>()
  for _ in 0..rng.below(10) {
    from = (rng.float() * F64(width), rng.float() * F64(height))
    strokes.push(Stroke.heading(from, rng.float() * 360.0, 30.0 * rng.float(), 1.0 + rng.float()))
  }

  paper_around(strokes, width, height)
}

// Rooms and corridors that are cut out of solid ink, with many that are about `size` wide.
fn maze(seed: u32, size: Int) -> Mask {
  var rng = random.new(seed), cuts = List<Rect>()
  (width, height) = (30 + rng.below(40), 20 + rng.below(20))
  for _ in 0..2 + rng.below(10) {
    (left, top) = (rng.below(width), rng.below(height))
    (long, short) = (1 + rng.below(50), max(1, size - 2 + rng.below(5)))
    (across, down) = if rng.chance(0.5) { (long, short) } else { (short, long) }
    cuts.push(Rect {
      left: left - across / 2,
      top: top - down / 2,
      right: left + (across + 1) / 2,
      bottom: top + (down + 1) / 2,
    })
  }

  mask_of(
    width,
    height,
    (x, y) => cuts.any(cut => cut.left <= x < cut.right and cut.top <= y < cut.bottom),
  )
}

// One of the two kinds of drawing.
pub fn sketch_or_maze(seed: u32, size: Int) -> Mask {
  if seed % 2 == 0 { sketch(seed / 2) } else { maze(seed / 2, size) }
}

// An opacity for each pixel, in reading order. It's random, but within the usual tolerance on
// `paper`, and above it elsewhere.
pub fn grainy_opacity(paper: Mask, edit rng: random.Rng) -> List<u8> {
  List.filled_by(paper.width * paper.height, at => {
    is_paper = paper.has(paper.cell(at % paper.width, at / paper.width))
    u8(if is_paper { rng.below(64) } else { 64 + rng.below(192) })
  })
}

pub data Stroke { x: F64, y: F64, dx: F64, dy: F64, length: F64, thickness: F64 }

pub fn Stroke.heading(from: (F64, F64), degrees: F64, length: F64, thickness: F64) -> Stroke {
  angle = degrees.to_radians()
  Stroke { x: from.0, y: from.1, dx: angle.cos(), dy: angle.sin(), length, thickness }
}

pub fn Stroke.between(from: (F64, F64), to: (F64, F64), thickness: F64) -> Stroke {
  (right, down) = (to.0 - from.0, to.1 - from.1)
  length = (right.powi(2) + down.powi(2)).sqrt()
  Stroke { x: from.0, y: from.1, dx: right / length, dy: down / length, length, thickness }
}

// How far a pixel's center is inside the stroke's edge. It's negative outside.
pub fn Stroke.depth_at(self, x: Int, y: Int) -> F64 {
  (right, down) = (F64(x) - @x, F64(y) - @y)
  along = (right * @dx + down * @dy).clamp(0.0, @length)
  @thickness / 2.0 - ((right - along * @dx).powi(2) + (down - along * @dy).powi(2)).sqrt()
}

pub fn paper_around(strokes: [Stroke], width: Int, height: Int) -> Mask {
  mask_of(width, height, (x, y) => strokes.all(stroke => stroke.depth_at(x, y) < 0.0))
}

// A place where the ball fits, with all the positions that it can roll to and the pixels under
// them.
pub data Place { positions: Set<Point>, pixels: Set<Point> }

// Where the ball fits, found by trying it at each pixel.
fn plain_positions(paper: Mask, size: Int) -> Set<Point> {
  bare = Set.of(points(paper))
  shape = pixels_under_ball(Point { x: 0, y: 0 }, size)
  Set.of(points(paper).filter(at => shape.all(step => bare.has(moved(at, step)))))
}

// Every place where the ball has play or can roll 20 pixels. They overlap at gaps.
pub fn plain_places(paper: Mask, size: Int) -> List<Place> {
  shape = pixels_under_ball(Point { x: 0, y: 0 }, size)
  fitting = plain_positions(paper, size)

  var places = List<Place>(), seen = Set<Point>()
  for position in fitting {
    if seen.has(position) { continue }
    positions = plain_flood(fitting, position)
    seen.add_all(positions)
    pixels = Set.of(positions.keys().flat_map(at => shape.map(step => moved(at, step))))
    places.push(Place { positions, pixels })
  }

  places.filter(place => place.has_play() or place.is_long())
}

// Whether the ball isn't held to a single track.
pub fn Place.has_play(self) -> Bool {
  square = [(1, 0), (0, 1), (1, 1)].map(((x, y)) => Point { x, y })
  @positions.any(at => {
    beside(at).all(next => @positions.has(next))
      or square.all(step => @positions.has(moved(at, step)))
  })
}

fn Place.is_long(self) -> Bool {
  @positions.any(at => @positions.any(other => other.x - at.x >= 20 or other.y - at.y >= 20))
}

// The ball's positions anywhere else that a ball one size smaller can get to from here. It may step
// diagonally, but not through a line.
pub fn Place.entrances(self, paper: Mask, size: Int) -> Set<Point> {
  if size == 1 { return Set() }

  fitting = plain_positions(paper, size)
  passable = plain_positions(paper, size - 1).union(fitting)
  var reached = Set<Point>(), pending = @positions.keys()
  while pending.pop() is some(at) {
    if not passable.has(at) or reached.has(at) { continue }
    reached.add(at)
    pending.append(beside(at))
    if size > 2 {
      pending.append([(-1, -1), (1, -1), (-1, 1), (1, 1)].map(((x, y)) => moved(at, Point {
        x,
        y,
      })))
    }
  }

  reached.intersection(fitting).difference(@positions)
}

// The pixels of each open area. Those places are left out that README.md lets count as tips.
pub fn plain_open_areas(paper: Mask, size: Int) -> List<Set<Point>> {
  plain_places(paper, size)
    .filter(place => place.has_play() or place.entrances(paper, size).is_empty())
    .map(place => place.pixels)
}

fn moved(point: Point, step: Point) -> Point { Point { x: point.x + step.x, y: point.y + step.y } }

pub fn path_of(pairs: [(Int, Int)]) -> List<Point> { pairs.map(((x, y)) => Point { x, y }) }

// A gesture's points. Most are on or near the canvas, some are repeated, and some are the ends of a
// line that crosses it from as far away as they may be.
pub fn random_path(edit rng: random.Rng, canvas: Mask) -> List<Point> {
  var path = List<Point>()
  for _ in 0..1 + rng.below(7) {
    near = Point { x: rng.below(canvas.width + 20) - 10, y: rng.below(canvas.height + 20) - 10 }
    match rng.below(8) {
      0 => path.extend([near, near])
      1 => {
        far = 1 << 29
        (x, y) = if rng.chance(0.5) { (far, rng.below(far)) } else { (-rng.below(far), far) }
        path.extend([
          Point { x, y },
          Point { x: (near.x - x).clamp(-far, far), y: (near.y - y).clamp(-far, far) },
        ])
      }
      else => path.push(near)
    }
  }

  path
}

// The pixels within `radius` of a member, found by measuring to each.
pub fn plain_grown(mask: Mask, radius: u32) -> Mask {
  members = points(mask)
  mask_of(mask.width, mask.height, (x, y) => members.any(at => {
    i128((at.x - x).pow(2) + (at.y - y).pow(2)) <= i128(radius) * i128(radius)
  }))
}
