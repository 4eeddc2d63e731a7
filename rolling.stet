// The no-leak rule, and the words that it's stated in. None of this is ever run.
//
// It's all in terms of pixels and a round ball, and shares no code with the fill that it judges.
import ./ball { Ball }
import ./mask { Mask, Point }

// Whether a set of positions is one that the ball can't roll into or out of, by a step of a pixel.
pub spec fn is_pen(pen: Mask, ball: Ball, paper: Mask) -> Bool {
  pen.has_same_canvas(paper) and every a: Point {
    every b: Point {
      if a.is_beside(b) and ball.fits(paper, a) and ball.fits(paper, b) {
        pen.has_point(a) == pen.has_point(b)
      }
    }
  }
}

// The ball can roll between two positions where it fits, unless some pen has just one of them.
pub spec fn can_roll(ball: Ball, paper: Mask, from: Point, to: Point) -> Bool {
  ball.fits(paper, from) and ball.fits(paper, to) and every pen: Mask {
    if is_pen(pen, ball, paper) { pen.has_point(from) == pen.has_point(to) }
  }
}

// Whether the ball can roll around a square of four positions, or a pixel in each direction.
pub spec fn has_play(ball: Ball, paper: Mask, at: Point) -> Bool {
  (x, y) = (at.x, at.y)
  0 <= x < paper.width
    and 0 <= y < paper.height
    and ball.fits(paper, Point { x: x + 1, y })
    and ball.fits(paper, Point { x, y: y - 1 })
    and (ball.fits(paper, Point { x: x + 1, y: y - 1 })
      or (ball.fits(paper, Point { x: x - 1, y }) and ball.fits(paper, Point { x, y: y + 1 })))
}

// Whether the ball can roll 20 pixels to the left or up.
pub spec fn can_roll_far(ball: Ball, paper: Mask, from: Point) -> Bool {
  any to: Point {
    can_roll(ball, paper, from, to) and (from.x - to.x >= 20 or from.y - to.y >= 20)
  }
}

// Whether the ball fits at a position, or one that's a size smaller does.
pub spec fn nearly_fits(ball: Ball, paper: Mask, at: Point) -> Bool {
  ball.fits(paper, at) or (ball.size > 1 and Ball { size: ball.size - 1 }.fits(paper, at))
}

// A way is where the ball nearly fits, with the paper at the corner of each diagonal step.
pub spec fn is_on_a_way(ball: Ball, paper: Mask, at: Point) -> Bool {
  (x, y) = (at.x, at.y)
  nearly_fits(ball, paper, at)
    or (paper.has_point(at)
      and nearly_fits(ball, paper, Point { x, y: y - 1 })
      and (nearly_fits(ball, paper, Point { x: x - 1, y })
        or nearly_fits(ball, paper, Point { x: x + 1, y })))
}

// Whether no step along a way goes into a set of positions, or out of it.
pub spec fn holds_ways(pen: Mask, ball: Ball, paper: Mask) -> Bool {
  pen.has_same_canvas(paper) and every a: Point {
    every b: Point {
      if a.is_beside(b) and is_on_a_way(ball, paper, a) and is_on_a_way(ball, paper, b) {
        pen.has_point(a) == pen.has_point(b)
      }
    }
  }
}

pub spec fn has_way_between(ball: Ball, paper: Mask, from: Point, to: Point) -> Bool {
  every pen: Mask {
    if holds_ways(pen, ball, paper) { pen.has_point(from) == pen.has_point(to) }
  }
}

// Whether there's a way here from another place where the ball fits, which is only about a pixel
// too narrow for it.
pub spec fn has_way_in(ball: Ball, paper: Mask, at: Point) -> Bool {
  any from: Point {
    ball.fits(paper, from)
      and not can_roll(ball, paper, from, at)
      and has_way_between(ball, paper, from, at)
  }
}

// An open area is anywhere that the ball fits, except for the cramped spots and the snug stretches
// of tips that README.md explains.
pub spec fn is_open_position(ball: Ball, paper: Mask, position: Point) -> Bool {
  any at: Point {
    can_roll(ball, paper, position, at)
      and (has_play(ball, paper, at)
        or (can_roll_far(ball, paper, at) and not has_way_in(ball, paper, at)))
  }
}

pub spec fn is_in_the_open(ball: Ball, paper: Mask, pixel: Point) -> Bool {
  any position: Point {
    is_open_position(ball, paper, position) and ball.covers(position, pixel)
  }
}

// Whether the ball can roll from `start` to somewhere that it covers a pixel.
pub spec fn can_reach(ball: Ball, paper: Mask, start: Point, pixel: Point) -> Bool {
  any position: Point {
    can_roll(ball, paper, start, position) and ball.covers(position, pixel)
  }
}

// The no-leak rule. There's one way to put the ball down on the click, such that it can roll to
// every painted pixel that's in any open area.
pub spec fn has_no_leak(ball: Ball, paper: Mask, click: Point, painted: Mask) -> Bool {
  any start: Point {
    ball.covers(start, click) and every pixel: Point {
      if painted.has_point(pixel) and is_in_the_open(ball, paper, pixel) {
        can_reach(ball, paper, start, pixel)
      }
    }
  }
}

// Whether the ball can reach a pixel from `start`, and from nowhere that it can't roll to.
pub spec fn belongs_to(ball: Ball, paper: Mask, start: Point, pixel: Point) -> Bool {
  can_reach(ball, paper, start, pixel) and every position: Point {
    if ball.fits(paper, position) and ball.covers(position, pixel) {
      can_roll(ball, paper, start, position)
    }
  }
}

// If the click belongs to an open area, then all that belongs to that area is painted.
pub spec fn fills_its_area(ball: Ball, paper: Mask, click: Point, painted: Mask) -> Bool {
  every start: Point {
    every pixel: Point {
      if is_open_position(ball, paper, start)
          and belongs_to(ball, paper, start, click)
          and belongs_to(ball, paper, start, pixel) {
        painted.has_point(pixel)
      }
    }
  }
}

// The no-leak rule for a drag. The ball can roll to each painted pixel that's in an open area, from
// somewhere that it covers a touched one.
pub spec fn has_only_touched_areas(ball: Ball, paper: Mask, touched: Mask, painted: Mask) -> Bool {
  every pixel: Point {
    if painted.has_point(pixel) and is_in_the_open(ball, paper, pixel) {
      can_reach_from_any(ball, paper, touched, pixel)
    }
  }
}

pub spec fn can_reach_from_any(ball: Ball, paper: Mask, clicks: Mask, pixel: Point) -> Bool {
  any start: Point {
    covers_any(ball, start, clicks) and can_reach(ball, paper, start, pixel)
  }
}

pub spec fn covers_any(ball: Ball, position: Point, pixels: Mask) -> Bool {
  any pixel: Point { pixels.has_point(pixel) and ball.covers(position, pixel) }
}

// Each touched pixel of paper is painted, and so is all that a click there has to fill.
pub spec fn fills_touched_areas(ball: Ball, paper: Mask, touched: Mask, painted: Mask) -> Bool {
  every click: Point {
    if touched.has_point(click) and paper.has_point(click) {
      painted.has_point(click) and fills_its_area(ball, paper, click, painted)
    }
  }
}

// The no-leak rule for a lasso. Each painted pixel that's in an open area is inside the loop, and
// is in an area that's all inside and all painted.
pub spec fn has_only_enclosed_areas(ball: Ball, paper: Mask, inside: Mask, painted: Mask) -> Bool {
  every pixel: Point {
    if painted.has_point(pixel) and is_in_the_open(ball, paper, pixel) {
      inside.has_point(pixel) and any start: Point {
        can_reach(ball, paper, start, pixel)
          and has_area(ball, paper, start, inside)
          and has_area(ball, paper, start, painted)
      }
    }
  }
}

// Whether `pixels` has all that belongs to the area where the ball is at `start`.
pub spec fn has_area(ball: Ball, paper: Mask, start: Point, pixels: Mask) -> Bool {
  every pixel: Point {
    if belongs_to(ball, paper, start, pixel) { pixels.has_point(pixel) }
  }
}

// Whether `after` has all of `before`, and has gained no pixel of an open area.
pub spec fn gains_nothing_open(after: Mask, before: Mask, ball: Ball, paper: Mask) -> Bool {
  every at: Point {
    if before.has_point(at) or is_in_the_open(ball, paper, at) {
      after.has_point(at) == before.has_point(at)
    }
  }
}

// A region that gains no open pixel keeps its rules, since they only forbid pixels of open areas,
// and otherwise only ask for more. That's why neither the tuck nor a spread can make a leak.
// `chosen` is the pixels that a gesture encloses or touches.
pub proof fn growing_keeps_rules(after: Mask, before: Mask, ball: Ball, paper: Mask) {
  require gains_nothing_open(after, before, ball, paper)
  claim every click: Point {
    if has_no_leak(ball, paper, click, before) { has_no_leak(ball, paper, click, after) }
  }

  claim every click: Point {
    if fills_its_area(ball, paper, click, before) { fills_its_area(ball, paper, click, after) }
  }

  claim every chosen: Mask {
    if has_only_enclosed_areas(ball, paper, chosen, before) {
      has_only_enclosed_areas(ball, paper, chosen, after)
    }
  }

  claim every chosen: Mask {
    if has_only_touched_areas(ball, paper, chosen, before) {
      has_only_touched_areas(ball, paper, chosen, after)
    }
  }

  claim every chosen: Mask {
    if fills_touched_areas(ball, paper, chosen, before) {
      fills_touched_areas(ball, paper, chosen, after)
    }
  }
}
