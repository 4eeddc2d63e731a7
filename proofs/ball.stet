// Why sweeping a row ring by ring finds just what a round ball covers.
part of ball

// Whether the ball covers the pixels that are `across` columns out from its middle, in a ring.
spec fn Ball.reaches(self, ring: Int, across: Int) -> Bool {
  opaque
  right = 2 * across + @offset()
  down = 2 * ring + @offset()
  right * right + down * down < (@size + 1) * (@size + 1)
}

// How far out from the ball's middle row or two a pixel is, given its distance from the position.
spec fn Ball.ring_of(self, distance: Int) -> Int {
  if distance <= 0 { -distance } else { distance - @offset() }
}

proof fn reach_shrinks(ball: Ball) {
  claim every ring: Int {
    every across: Int {
      every inner: Int {
        every nearer: Int {
          if ball.reaches(ring, across) and 0 <= inner <= ring and 0 <= nearer <= across {
            ball.reaches(inner, nearer)
          }
        }
      }
    }
  }
}

proof fn reach_is_the_radius(ball: Ball, ring: Int, across: Int) {
  require ring >= 0, across >= 0
  claim if ball.reaches(ring, across) {
    ring < (ball.size + 1) / 2 and across < (ball.size + 1) / 2
  }

  claim ball.reaches((ball.size - 1) / 2, 0)
    and ball.reaches(0, (ball.size - 1) / 2)
    and ball.reaches(0, 0)
}

pub proof fn covers_by_ring(ball: Ball, position: Point, pixel: Point) {
  claim ball.covers(position, pixel)
    == ball.reaches(ball.ring_of(pixel.y - position.y), ball.ring_of(pixel.x - position.x))
  claim if ball.covers(position, pixel) {
    -(ball.size - 1) / 2 <= pixel.y - position.y <= ball.size / 2
      and -(ball.size - 1) / 2 <= pixel.x - position.x <= ball.size / 2
  }

  reach_is_the_radius(ball, ball.ring_of(pixel.y - position.y), ball.ring_of(pixel.x - position.x))
}

// The ball is a full `size` pixels across, in the row and the column of its position.
pub proof fn covers_its_width(ball: Ball, position: Point, pixel: Point) {
  require pixel.x == position.x or pixel.y == position.y
  require -(ball.size - 1) / 2 <= pixel.x - position.x + pixel.y - position.y <= ball.size / 2
  claim ball.covers(position, pixel)

  covers_by_ring(ball, position, pixel)
  reach_is_the_radius(ball, 0, 0)
  reach_shrinks(ball)
}

pub proof fn covers_by_rings(ball: Ball) {
  claim every position: Point {
    every pixel: Point {
      if ball.covers(position, pixel) {
        -(ball.size - 1) / 2 <= pixel.y - position.y <= ball.size / 2
      }
    }
  } by {
    covers_by_ring(ball, position, pixel)
  }
}

proof fn stays_on_canvas(ball: Ball, paper: Mask) {
  claim every position: Point {
    if ball.fits(paper, position) {
      paper.has_point(position)
        and ball.size <= paper.width
        and (ball.size - 1) / 2 <= position.y < paper.height - ball.size / 2
    }
  } by {
    fits_on_canvas(ball, paper, position)
  }
}

pub proof fn fits_on_canvas(ball: Ball, paper: Mask, position: Point) {
  require ball.fits(paper, position)
  claim paper.has_point(position)
  claim (ball.size - 1) / 2 <= position.x < paper.width - ball.size / 2
  claim (ball.size - 1) / 2 <= position.y < paper.height - ball.size / 2

  prove ball.covers(position, Point { ..position, x: position.x - (ball.size - 1) / 2 })
  prove ball.covers(position, Point { ..position, x: position.x + ball.size / 2 })
  prove ball.covers(position, Point { ..position, y: position.y - (ball.size - 1) / 2 })
  prove ball.covers(position, Point { ..position, y: position.y + ball.size / 2 })
}

// Whether the source has the bit at `at` of a row, where bit 0 is the frame's.
spec fn Source.has(self, at: Int, y: Int) -> Bool {
  0 <= at < @mask.row_words * 64
    and @top <= y < @bottom
    and @mask.has_pixel(at - 1, y) != @is_inverted
}

spec fn Ball.has_in_ring(self, source: Source, middle: Int, ring: Int, at: Int) -> Bool {
  source.has(at, middle - ring) or source.has(at, middle + ring + @offset())
}

// Whether one of the first `rings` rings has a bit that would reach `at` with `spare` steps left
// over.
spec fn Ball.sweeps(self, source: Source, middle: Int, rings: Int, spare: Int, at: Int) -> Bool {
  any ring in 0..rings {
    any from: Int {
      @has_in_ring(source, middle, ring, from) and @reaches(ring, (at - from).abs() + spare)
    }
  }
}

spec fn Ball.has_swept(
  self,
  row: [u64],
  source: Source,
  middle: Int,
  rings: Int,
  spare: Int,
) -> Bool {
  row.size == source.mask.row_words and every at in 0..row.size * 64 {
    bit_at(row, at) == @sweeps(source, middle, rings, spare, at)
  }
}

proof fn adds_a_ring(
  ball: Ball,
  before: [u64],
  row: [u64],
  source: Source,
  middle: Int,
  ring: Int,
  reach: Int,
) {
  require ball.has_swept(before, source, middle, ring, reach), row.size == before.size
  require 0 <= ring < ball.size,
    0 <= reach,
    ball.reaches(ring, reach),
    not ball.reaches(ring, reach + 1)
  require every at in 0..row.size * 64 {
    bit_at(row, at) == (bit_at(before, at) or ball.has_in_ring(source, middle, ring, at))
  }

  claim ball.has_swept(row, source, middle, ring + 1, reach)
}

proof fn smears_a_step(
  ball: Ball,
  before: [u64],
  row: [u64],
  source: Source,
  middle: Int,
  ring: Int,
  reach: Int,
) {
  require ball.has_swept(before, source, middle, ring + 1, reach), row.size == before.size
  require 0 <= ring < ball.size, 0 < reach, ball.reaches(ring, reach)
  require every at in 0..row.size * 64 {
    bit_at(row, at) == (bit_at(before, at - 1) or bit_at(before, at) or bit_at(before, at + 1))
  }

  claim ball.has_swept(row, source, middle, ring + 1, reach - 1)

  reach_shrinks(ball)
}

spec fn Ball.sweeps_all(self, source: Source, middle: Int, at: Int) -> Bool {
  @sweeps(source, middle, (@size + 1) / 2, 0, at)
}

// Whether the sweep for a position's row finds something at the ball's middle column or two.
spec fn Ball.is_blocked(self, walls: Source, position: Point) -> Bool {
  @sweeps_all(walls, position.y, position.x + 1)
    or @sweeps_all(walls, position.y, position.x + 1 + @offset())
}

spec fn Ball.is_clear_of_edges(self, walls: Source, position: Point) -> Bool {
  walls.is_inverted
    and walls.top == 0
    and walls.bottom == walls.mask.height
    and 0 <= position.x < walls.mask.width
    and (@size - 1) / 2 <= position.y < walls.mask.height - @size / 2
}

proof fn fits_unless_swept(ball: Ball, walls: Source, position: Point) {
  require ball.is_clear_of_edges(walls, position)
  claim ball.fits(walls.mask, position) != ball.is_blocked(walls, position)

  prove every pixel: Point {
    if ball.covers(position, pixel) and not walls.mask.has_point(pixel) {
      ball.is_blocked(walls, position)
    }
  } by {
    wall_is_swept(ball, walls, position, pixel)
  }

  // A ball of even size has two middle columns, and nothing is swept to either.
  if ball.fits(walls.mask, position) {
    paper_is_not_swept(ball, walls, position, position.x + 1)
    paper_is_not_swept(ball, walls, position, position.x + 1 + ball.offset())
  }
}

proof fn is_swept(ball: Ball, source: Source, middle: Int, at: Int, ring: Int, from: Cell) {
  require ring >= 0,
    ball.has_in_ring(source, middle, ring, from),
    ball.reaches(ring, (at - from).abs())
  claim ball.sweeps_all(source, middle, at)
}

proof fn wall_is_swept(ball: Ball, walls: Source, position: Point, pixel: Point) {
  require ball.is_clear_of_edges(walls, position),
    ball.covers(position, pixel),
    not walls.mask.has_point(pixel)
  claim ball.is_blocked(walls, position)

  // If the pixel is off the canvas, the ball covers some of the frame too.
  x = min(max(pixel.x, -1), walls.mask.width)
  at = position.x + 1 + if x > position.x { ball.offset() } else { 0 }
  covers_by_ring(ball, position, pixel)
  reach_shrinks(ball)
  is_swept(ball, walls, position.y, at, ball.ring_of(pixel.y - position.y), x + 1)
}

proof fn paper_is_not_swept(ball: Ball, walls: Source, position: Point, at: Int) {
  require ball.is_clear_of_edges(walls, position), ball.fits(walls.mask, position)
  require position.x + 1 <= at <= position.x + 1 + ball.offset()
  claim not ball.sweeps_all(walls, position.y, at)

  reach_shrinks(ball)
  prove every ring in 0..(ball.size + 1) / 2 {
    every from in 0..walls.mask.row_words * 64 {
      if ball.reaches(ring, (at - from).abs()) {
        not ball.has_in_ring(walls, position.y, ring, from)
      }
    }
  } by {
    upper = Point { x: from - 1, y: position.y - ring }
    covers_by_ring(ball, position, upper)
  }
}

spec fn Ball.is_touched(self, centers: Source, pixel: Point) -> Bool {
  @sweeps_all(centers, pixel.y - @offset(), pixel.x + 1)
    or @sweeps_all(centers, pixel.y - @offset(), pixel.x + 1 - @offset())
}

proof fn covered_if_swept(ball: Ball, centers: Source, pixel: Point) {
  require centers.mask.is_on_canvas(pixel), not centers.is_inverted
  require every position: Point {
    if centers.mask.has_point(position) { centers.top <= position.y < centers.bottom }
  }

  claim ball.covers_from_any(centers.mask, pixel) == ball.is_touched(centers, pixel)

  prove every position: Point {
    if centers.mask.has_point(position) and ball.covers(position, pixel) {
      ball.is_touched(centers, pixel)
    }
  } by {
    covers_by_ring(ball, position, pixel)
  }

  if not ball.covers_from_any(centers.mask, pixel) {
    bare_is_not_swept(ball, centers, pixel, pixel.x + 1)
    bare_is_not_swept(ball, centers, pixel, pixel.x + 1 - ball.offset())
  }
}

proof fn bare_is_not_swept(ball: Ball, centers: Source, pixel: Point, at: Int) {
  require centers.mask.is_on_canvas(pixel),
    not centers.is_inverted,
    not ball.covers_from_any(centers.mask, pixel)
  require pixel.x + 1 - ball.offset() <= at <= pixel.x + 1
  claim not ball.sweeps_all(centers, pixel.y - ball.offset(), at)

  reach_shrinks(ball)
  prove every ring in 0..(ball.size + 1) / 2 {
    every from in 0..centers.mask.row_words * 64 {
      if ball.reaches(ring, (at - from).abs()) {
        not ball.has_in_ring(centers, pixel.y - ball.offset(), ring, from)
      }
    }
  }
}
