import random
import ./samples { marked, mask_of, path_of, points, random_path }

// Whether no other pixel in its column, or its row if the line is steep, is nearer to the line.
fn is_nearest_to_line(at: Point, a: Point, b: Point) -> Bool {
  if a == b { return at == a }
  (dx, dy) = (b.x - a.x, b.y - a.y)
  is_steep = dy.abs() > dx.abs()
  is_spanned = if is_steep {
    min(a.y, b.y) <= at.y <= max(a.y, b.y)
  } else {
    min(a.x, b.x) <= at.x <= max(a.x, b.x)
  }

  distances = [-1, 0, 1].map(step => {
    (x, y) = if is_steep { (at.x + step, at.y) } else { (at.x, at.y + step) }
    ((x - a.x) * dy - (y - a.y) * dx).abs()
  })

  is_spanned and distances[1] <= min(distances[0], distances[2])
}

fn expect_plain_drag(path: [Point], canvas: Mask) {
  plain = mask_of(canvas.width, canvas.height, (x, y) => {
    at = Point { x, y }
    path.has(at) or any i in 1..path.size { is_nearest_to_line(at, path[i - 1], path[i]) }
  })

  expect points(touched_by(path, canvas)) == points(plain)
}

test "a drag touches both pixels on a tie, and has no closing line" {
  picture = """
    ##.....#
    .###..##
    ...####.
    """

  path = path_of([(0, 0), (4, 2), (6, 2), (7, 0)])
  expect points(touched_by(path, Mask.new(8, 3))) == points(marked(picture, "#"))
}

test "each short line, on the canvas or off it, touches the pixels nearest to it" {
  spots = points(Mask.new(7, 6).inverted()).map(at => Point { x: at.x - 2, y: at.y - 2 })
  for a in spots {
    for b in spots { expect_plain_drag([a, b], Mask.new(4, 3)) }
  }
}

test "a drag touches what a plain search finds, however far away its points are" (seed: u32) {
  var rng = random.new(seed)
  canvas = Mask.new(1 + rng.below(70), 1 + rng.below(20))
  expect_plain_drag(random_path(edit rng, canvas), canvas)
}
