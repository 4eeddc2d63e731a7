import ./mask { Point }
import ./samples { marked, mask_of, pixels_under_ball, points, scattered }

type SmallSize = Int where 1 <= it <= 9

test "positions and their cover match a ball that's tried at each pixel" (
  seed: u32,
  size: SmallSize,
) {
  ink = scattered(seed)
  paper = ink.inverted()
  bare = Set.of(points(paper))
  fitting = points(paper).filter(at => pixels_under_ball(at, size).all(pixel => bare.has(pixel)))

  ball = Ball { size }
  positions = ball.positions(paper)
  expect points(positions) == fitting

  covered = Set.of(fitting.flat_map(at => pixels_under_ball(at, size)))
  expect Set.of(points(ball.cover(positions))) == covered
}

test "a ball fits a square of its own size in just one place, and no smaller one" {
  size = each(1, 2, 3, 8, 63, 64, 65, 150)
  square = mask_of(size, size, (_, _) => true)
  middle = Point { x: (size - 1) / 2, y: (size - 1) / 2 }
  ball = Ball { size }
  expect points(ball.positions(square)) == [middle]
  expect points(ball.cover(ball.positions(square))) == pixels_under_ball(middle, size)
  expect points(Ball { size: size + 1 }.positions(square)) == []
}

test "a ball is round" {
  picture = """
    ..ooooo..
    .ooooooo.
    ooooooooo
    ooooooooo
    oooo*oooo
    ooooooooo
    ooooooooo
    .ooooooo.
    ..ooooo..
    """

  expect points(Ball { size: 9 }.cover(marked(picture, "*"))) == points(marked(picture, "o*"))
}
