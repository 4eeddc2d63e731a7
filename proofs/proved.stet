// Why a line with only small breaks holds paint back.
part of proved

fn Line.near_side(self, canvas: Mask) -> Mask {
  claim result.has_same_canvas(canvas)
  claim every point: Point {
    result.has_point(point) == (canvas.is_on_canvas(point) and @distance_to(point) < 0)
  }

  var side = canvas.blank()
  for y in 0..canvas.height {
    for x in 0..canvas.width {
      invariant every point: Point {
        side.has_point(point)
          == (canvas.is_on_canvas(point)
            and @distance_to(point) < 0
            and (point.y < y or (point.y == y and point.x < x)))
      }

      proof cell_of_point(side, Point { x, y })
      across = if @is_level { y } else { x }
      if across != @at and (across > @at) == @is_reversed { side.add(side.cell(x, y)) }
    }
  }

  side
}

spec fn is_paper_of(paper: Mask, ink: Ink) -> Bool {
  every at: Point { paper.has_point(at) == ink.is_paper(at.x, at.y) }
}

proof fn line_holds(
  ink: Ink,
  paper: Mask,
  ball: Ball,
  line: Line,
  near_side: Mask,
  click: Point,
  patch: Point,
) {
  require is_paper_of(paper, ink), near_side.has_same_canvas(paper)
  require every at: Point {
    near_side.has_point(at) == (paper.is_on_canvas(at) and line.distance_to(at) < 0)
  }

  claim if line.divides(ink, ball.size, click, patch) {
    every painted: Mask {
      if has_no_leak(ball, paper, click, painted) { not painted.has_point(patch) }
    }
  }

  if line.divides(ink, ball.size, click, patch) {
    line_is_a_pen(ink, paper, ball, line, near_side)
    bare_patch_is_open(ink, paper, ball, patch)
    stays_near(ball, line)
    prove every at: Point {
      if ball.fits(paper, at) { paper.has_point(at) }
    } by {
      fits_on_canvas(ball, paper, at)
    }

    prove every start: Point {
      if ball.covers(start, click) { not can_reach(ball, paper, start, patch) }
    }
  }
}

proof fn line_holds_a_drag(
  ink: Ink,
  paper: Mask,
  ball: Ball,
  line: Line,
  near_side: Mask,
  points: [Point],
  patch: Point,
) {
  require is_paper_of(paper, ink), near_side.has_same_canvas(paper), points.size > 0
  require every at: Point {
    near_side.has_point(at) == (paper.is_on_canvas(at) and line.distance_to(at) < 0)
  }

  spec is_divided = every at in points { line.divides(ink, ball.size, at, patch) }
  claim if is_bare_around(ink, patch, ball.size / 2 + 1) { is_in_the_open(ball, paper, patch) }
  claim if is_divided {
    is_in_the_open(ball, paper, patch) and every start: Point {
      every click: Point {
        if touches(points, click) and ball.covers(start, click) {
          not can_reach(ball, paper, start, patch)
        }
      }
    }
  }

  if is_bare_around(ink, patch, ball.size / 2 + 1) { bare_patch_is_open(ink, paper, ball, patch) }
  if is_divided {
    prove line.divides(ink, ball.size, points[0], patch)
    line_is_a_pen(ink, paper, ball, line, near_side)
    stays_near(ball, line)
    prove every click: Point {
      if touches(points, click) { line.distance_to(click) < -ball.size / 2 }
    }

    prove every at: Point {
      if ball.fits(paper, at) { paper.has_point(at) }
    }
  }
}

// A ball that's centered on the line would cover `size` pixels of it, so it can't get across.
proof fn line_is_a_pen(ink: Ink, paper: Mask, ball: Ball, line: Line, near_side: Mask) {
  require is_paper_of(paper, ink),
    line.has_only_small_breaks(ink, ball.size),
    near_side.has_same_canvas(paper)
  require every at: Point {
    near_side.has_point(at) == (paper.is_on_canvas(at) and line.distance_to(at) < 0)
  }

  claim is_pen(near_side, ball, paper)

  prove every at: Point {
    if ball.fits(paper, at) { paper.has_point(at) and line.distance_to(at) != 0 }
  } by {
    if line.distance_to(at) == 0 { fits_only_in_a_break(ink, paper, ball, line, at) }
  }
}

proof fn fits_only_in_a_break(ink: Ink, paper: Mask, ball: Ball, line: Line, at: Point) {
  require is_paper_of(paper, ink),
    ball.fits(paper, at),
    paper.has_point(at),
    line.distance_to(at) == 0

  spec first = (if line.is_level { at.x } else { at.y }) - (ball.size - 1) / 2
  claim line.has_break(ink, first, ball.size)

  prove every along in first..first + ball.size { line.has_paper(ink, along) } by {
    under = if line.is_level { Point { x: along, y: at.y } } else { Point { x: at.x, y: along } }
    covers_its_width(ball, at, under)
  }
}

proof fn stays_near(ball: Ball, line: Line) {
  claim every at: Point {
    every pixel: Point {
      if ball.covers(at, pixel) {
        (line.distance_to(at) - line.distance_to(pixel)).abs() <= ball.size / 2
      }
    }
  } by {
    covers_by_ring(ball, at, pixel)
  }
}

proof fn bare_patch_is_open(ink: Ink, paper: Mask, ball: Ball, pixel: Point) {
  require is_paper_of(paper, ink), is_bare_around(ink, pixel, ball.size / 2 + 1)
  claim is_in_the_open(ball, paper, pixel)

  prove every at: Point {
    every under: Point {
      if (at.x - pixel.x).abs() <= 1 and (at.y - pixel.y).abs() <= 1 and ball.covers(at, under) {
        paper.has_point(under)
      }
    }
  } by {
    covers_by_ring(ball, at, under)
  }

  prove has_play(ball, paper, pixel) and can_roll(ball, paper, pixel, pixel)
}
