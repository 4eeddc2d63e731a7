import random
import ./samples { marked, mask_of, path_of, points, random_path }

// Whether no other pixel in its column, or its row if the line is steep, is nearer to the line.
fn is_nearest_to_line(at: Point, a: Point, b: Point) -> Bool {
  if a == b { return at == a }
  (dx, dy) = (b.x - a.x, b.y - a.y)
  is_steep = dy.abs() > dx.abs()
  is_spanned = if is_steep {
    min(a.y, b.y) <= at.y <= max(a.y, b.y)
  } else {
    min(a.x, b.x) <= at.x <= max(a.x, b.x)
  }

  distances = [-1, 0, 1].map(step => {
    (x, y) = if is_steep { (at.x + step, at.y) } else { (at.x, at.y + step) }
    ((x - a.x) * dy - (y - a.y) * dx).abs()
  })

  is_spanned and distances[1] <= min(distances[0], distances[2])
}

fn expect_plain_drag(path: [Point], canvas: Mask) {
  plain = mask_of(canvas.width, canvas.height, (x, y) => {
    at = Point { x, y }
    path.has(at) or any i in 1..path.size { is_nearest_to_line(at, path[i - 1], path[i]) }
  })

  expect points(touched_by(path, canvas)) == points(plain)
}

test "a drag touches both pixels on a tie, and has no closing line" {
  picture = """
    ##.....#
    .###..##
    ...####.
    """

  path = path_of([(0, 0), (4, 2), (6, 2), (7, 0)])
  expect points(touched_by(path, Mask.new(8, 3))) == points(marked(picture, "#"))
}

test "each short line, on the canvas or off it, touches the pixels nearest to it" {
  spots = points(Mask.new(7, 6).inverted()).map(at => Point { x: at.x - 2, y: at.y - 2 })
  for a in spots {
    for b in spots { expect_plain_drag([a, b], Mask.new(4, 3)) }
  }
}

test "a drag touches what a plain search finds, however far away its points are" (seed: u32) {
  var rng = random.new(seed)
  canvas = Mask.new(1 + rng.below(70), 1 + rng.below(20))
  expect_plain_drag(random_path(edit rng, canvas), canvas)
}

// Adds up the angles that the loop's lines take up, as seen from the pixel.
fn is_plainly_inside(at: Point, path: [Point]) -> Bool {
  var degrees = 0.0
  for i, from in path {
    to = path[(i + 1) % path.size]
    (ax, ay, bx, by) = (from.x - at.x, from.y - at.y, to.x - at.x, to.y - at.y)
    (cross, dot) = (ax * by - ay * bx, ax * bx + ay * by)
    if cross == 0 and dot <= 0 { return true }
    degrees += F64(cross).atan2(F64(dot)).to_degrees()
  }

  degrees.abs() > 180.0
}

fn expect_plain_lasso(path: [Point], canvas: Mask) {
  plain = mask_of(canvas.width, canvas.height, (x, y) => is_plainly_inside(Point { x, y }, path))
  expect points(enclosed_by(path, canvas)) == points(plain)
}

test "a loop that's drawn twice has its inside, and one that's then undrawn has just its edge" {
  picture = """
    ####.
    #oo#.
    ####.
    """

  square = path_of([(0, 0), (3, 0), (3, 2), (0, 2), (0, 0)])
  canvas = Mask.new(5, 3)
  expect points(enclosed_by(square + square, canvas)) == points(marked(picture, "#o"))
  expect points(enclosed_by(square + square.reversed(), canvas)) == points(marked(picture, "#"))
}

test "each small triangle, line and point encloses what its angles say" {
  spots = points(Mask.new(5, 4).inverted()).map(at => Point { x: at.x - 1, y: at.y - 1 })
  for a in spots {
    for b in spots {
      for c in spots { expect_plain_lasso([a, b, c], Mask.new(3, 2)) }
    }
  }
}

test "a lasso encloses what its angles say, however it crosses itself" (seed: u32) {
  var rng = random.new(seed)
  canvas = Mask.new(1 + rng.below(70), 1 + rng.below(20))
  expect_plain_lasso(random_path(edit rng, canvas), canvas)
}
