// Why a flood of the ball's positions finds just where it can roll.
part of areas

// Whether a mask is a pen that has only positions where the ball fits.
spec fn is_track(track: Mask, ball: Ball, paper: Mask) -> Bool {
  is_pen(track, ball, paper) and every at: Point {
    if track.has_point(at) { ball.fits(paper, at) }
  }
}

proof fn sealed_part_is_track(part: Mask, track: Mask, ball: Ball, paper: Mask) {
  require is_track(track, ball, paper), part.is_part_of(track), part.is_sealed_in(track)
  claim is_track(part, ball, paper)

  prove every a: Point {
    every b: Point {
      if a.is_beside(b) and track.has_point(a) and track.has_point(b) {
        part.has_point(a) == part.has_point(b)
      }
    }
  } by {
    steps_of_points(part, track, a, b)
  }
}

proof fn pen_is_sealed(pen: Mask, track: Mask, ball: Ball, paper: Mask) {
  require is_track(track, ball, paper), is_pen(pen, ball, paper)
  claim pen.is_sealed_in(track)

  seals_by_points(pen, track)
}

proof fn linked_can_roll(track: Mask, ball: Ball, paper: Mask, a: Point, b: Point) {
  require is_track(track, ball, paper), track.has_point(a), track.has_point(b)
  claim can_roll(ball, paper, a, b) == track.links(track.cell_at(a.x, a.y), track.cell_at(b.x, b.y))

  if track.links(track.cell_at(a.x, a.y), track.cell_at(b.x, b.y)) {
    prove every pen: Mask {
      if is_pen(pen, ball, paper) { pen.has_point(a) == pen.has_point(b) }
    } by {
      pen_is_sealed(pen, track, ball, paper)
    }
  }

  if can_roll(ball, paper, a, b) {
    prove every side: Mask {
      if side.is_sealed_in(track) { side.has_point(a) == side.has_point(b) }
    } by {
      part = side.intersection(track)
      sealed_part_is_track(part, track, ball, paper)
      prove part.has_point(a) == part.has_point(b)
    }
  }
}

spec fn has_all_fitting(fitting: Mask, ball: Ball, paper: Mask) -> Bool {
  fitting.has_same_canvas(paper)
    and every at: Point { fitting.has_point(at) == ball.fits(paper, at) }
}

spec fn is_the_rest(rest: Mask, whole: Mask, part: Mask) -> Bool {
  rest.has_same_canvas(whole) and every cell: Cell {
    rest.contains(cell) == (whole.contains(cell) and not part.contains(cell))
  }
}

proof fn are_tracks(
  fitting: Mask,
  roomy: Mask,
  snug: Mask,
  stretches: Mask,
  ball: Ball,
  paper: Mask,
) {
  require has_all_fitting(fitting, ball, paper), is_the_rest(snug, fitting, roomy)
  require roomy.is_part_of(fitting), roomy.is_sealed_in(fitting)
  require stretches.is_part_of(snug), stretches.is_sealed_in(snug)
  claim is_track(roomy, ball, paper)
    and is_track(snug, ball, paper)
    and is_track(stretches, ball, paper)

  sealed_part_is_track(snug, fitting, ball, paper)
}

// `roomy` has each position with play, and `stretches` has each long part of the rest. `corridors`
// has those of them that have no way in.
proof fn are_open_positions(
  fitting: Mask,
  roomy: Mask,
  snug: Mask,
  stretches: Mask,
  corridors: Mask,
  ball: Ball,
  paper: Mask,
) {
  require has_all_fitting(fitting, ball, paper), is_the_rest(snug, fitting, roomy)
  require is_track(roomy, ball, paper),
    roomy.is_part_of(fitting),
    has_those_with_play(roomy, fitting)
  require is_track(snug, ball, paper),
    is_track(stretches, ball, paper),
    has_long_ones(stretches, snug)
  require corridors.is_part_of(stretches),
    corridors.is_sealed_in(stretches),
    every at: Point {
      if stretches.has_point(at) and not corridors.has_point(at) { has_way_in(ball, paper, at) }
    }

  spec positions = corridors.union(roomy)
  claim is_track(positions, ball, paper)
  claim every at: Point {
    if is_open_position(ball, paper, at) { positions.has_point(at) }
  }

  sealed_part_is_track(corridors, stretches, ball, paper)
  prove every at: Point {
    positions.has_point(at) == (roomy.has_point(at) or corridors.has_point(at))
  }

  prove every at: Point {
    fitting.has_point(at) == (roomy.has_point(at) or snug.has_point(at))
  }

  prove every at: Point {
    if ball.fits(paper, at) and has_play(ball, paper, at) { roomy.has_point(at) }
  } by {
    play_is_roomy(fitting, roomy, ball, paper, at)
  }

  prove every from: Point {
    every to: Point {
      if snug.has_point(from)
          and can_roll(ball, paper, from, to)
          and (from.x - to.x >= 20 or from.y - to.y >= 20) {
        stretches.has_point(from)
      }
    }
  } by {
    far_is_long(snug, stretches, ball, paper, from, to)
  }
}

spec fn has_those_with_play(roomy: Mask, fitting: Mask) -> Bool {
  stride = fitting.row_words * 64
  every cell: Cell {
    if fitting.contains(cell)
        and fitting.contains(cell + 1)
        and fitting.contains(cell - stride)
        and (fitting.contains(cell - stride + 1)
          or (fitting.contains(cell - 1) and fitting.contains(cell + stride))) {
      roomy.contains(cell)
    }
  }
}

spec fn has_long_ones(stretches: Mask, snug: Mask) -> Bool {
  every a: Cell {
    every b: Cell {
      if snug.contains(a)
          and snug.contains(b)
          and snug.links(a, b)
          and snug.are_apart(a, b, long_roll) {
        stretches.contains(a)
      }
    }
  }
}

proof fn play_is_roomy(fitting: Mask, roomy: Mask, ball: Ball, paper: Mask, at: Point) {
  require fitting.has_same_canvas(paper),
    every other: Point { fitting.has_point(other) == ball.fits(paper, other) }
  require roomy.has_same_canvas(paper), has_those_with_play(roomy, fitting)
  require ball.fits(paper, at), has_play(ball, paper, at)
  claim roomy.has_point(at)
}

proof fn far_is_long(snug: Mask, stretches: Mask, ball: Ball, paper: Mask, from: Point, to: Point) {
  require is_track(snug, ball, paper),
    stretches.has_same_canvas(snug),
    has_long_ones(stretches, snug)
  require snug.has_point(from),
    can_roll(ball, paper, from, to),
    from.x - to.x >= 20 or from.y - to.y >= 20
  claim stretches.has_point(from)

  linked_can_roll(snug, ball, paper, from, to)
  cell_of_point(snug, from)
  cell_of_point(snug, to)
  prove snug.are_apart(snug.cell_at(from.x, from.y), snug.cell_at(to.x, to.y), long_roll)
}

// What's known of the positions that the ball was rolled to from `start`.
spec fn has_rolled(rolled: Mask, ball: Ball, paper: Mask, start: Point) -> Bool {
  every at: Point { rolled.has_point(at) == can_roll(ball, paper, start, at) }
}

proof fn flood_is_rolling(rolled: Mask, positions: Mask, ball: Ball, paper: Mask, start: Cell) {
  require is_track(positions, ball, paper),
    rolled.is_part_of(positions),
    rolled.is_sealed_in(positions)
  require rolled.contains(start),
    every cell: Cell {
      if rolled.contains(cell) { positions.links(start, cell) }
    }

  claim has_rolled(rolled, ball, paper, paper.point_at(start))

  sealed_part_is_track(rolled, positions, ball, paper)
  prove every at: Point {
    if rolled.has_point(at) { can_roll(ball, paper, paper.point_at(start), at) }
  } by {
    linked_can_roll(positions, ball, paper, paper.point_at(start), at)
  }
}

// If some position covers a pixel, then the nearest one does.
proof fn nearest_covers(positions: Mask, ball: Ball, cell: Cell, site: Cell) {
  require ball.covers_from_any(positions, positions.point_at(cell))
  require is_nearest(positions, ball.offset(), ball.size, cell, site)
  claim ball.covers(positions.point_at(site), positions.point_at(cell))

  pixel = positions.point_at(cell)
  covers_by_rings(ball)
  prove every at: Point {
    ball.covers(at, pixel)
      == (squared_distance(pixel, at, ball.offset()) < (ball.size + 1) * (ball.size + 1))
  }
}

spec fn has_only_lost(area: Mask, before: Mask, disputed: Mask) -> Bool {
  area.is_part_of(before) and every cell: Cell {
    if before.contains(cell) and not disputed.contains(cell) { area.contains(cell) }
  }
}

// Whether `area` has only what the ball can reach from `start`, and all that belongs to it.
spec fn Areas.is_area_of(self, start: Point, area: Mask) -> Bool {
  @ball.fits(@paper, start)
    and (every pixel: Point {
      if area.has_point(pixel) { can_reach(@ball, @paper, start, pixel) }
    })
    and every pixel: Point {
      if belongs_to(@ball, @paper, start, pixel) { area.has_point(pixel) }
    }
}

spec fn is_cover(cover: Mask, ball: Ball, positions: Mask) -> Bool {
  cover.has_same_canvas(positions) and every pixel: Point {
    cover.has_point(pixel)
      == (positions.is_on_canvas(pixel) and ball.covers_from_any(positions, pixel))
  }
}

proof fn reached_is_open(areas: Areas, rolled: Mask, reached: Mask, start: Point, cell: Cell) {
  require rolled.is_part_of(areas.positions),
    is_cover(reached, areas.ball, rolled),
    areas.open.contains(cell)
  require rolled.has_point(start), areas.ball.covers(start, areas.paper.point_at(cell))
  claim reached.is_part_of(areas.open) and reached.contains(cell)

  part_by_points(reached, areas.open)
  point_of_cell(areas.open, cell)
  prove reached.has_point(areas.paper.point_at(cell))
}

proof fn keeps_what_belongs(
  areas: Areas,
  rolled: Mask,
  rivals: Mask,
  reached: Mask,
  disputed: Mask,
  area: Mask,
  start: Point,
) {
  spec ball = areas.ball
  spec paper = areas.paper

  require has_rolled(rolled, ball, paper, start),
    rolled.has_point(start),
    rolled.has_same_canvas(paper)
  require is_cover(reached, ball, rolled),
    has_only_lost(area, reached, disputed),
    disputed.has_same_canvas(paper)
  require every at: Point {
    if rivals.has_point(at) { areas.positions.has_point(at) and not rolled.has_point(at) }
  }

  require every pixel: Point {
    if disputed.has_point(pixel) { ball.covers_from_any(rivals, pixel) }
  }

  claim areas.is_area_of(start, area)

  prove every pixel: Point {
    reached.has_point(pixel) == can_reach(ball, paper, start, pixel)
  }

  prove every pixel: Point {
    if belongs_to(ball, paper, start, pixel) { not disputed.has_point(pixel) }
  }
}

proof fn narrow_is_not_open(areas: Areas, part: Mask) {
  require part.is_part_of(areas.narrow)
  claim every pixel: Point {
    if part.has_point(pixel) { not is_in_the_open(areas.ball, areas.paper, pixel) }
  }
}

proof fn narrow_click_keeps_rules(areas: Areas, click: Point, strand: Mask) {
  spec ball = areas.ball
  spec paper = areas.paper

  require strand.is_part_of(areas.narrow), strand.has_point(click)

  claim has_no_leak(ball, paper, click, strand) and fills_its_area(ball, paper, click, strand)

  narrow_is_not_open(areas, strand)
  prove every start: Point {
    if is_open_position(ball, paper, start) { not can_reach(ball, paper, start, click) }
  }
}

proof fn open_click_keeps_rules(areas: Areas, click: Point, area: Mask, filled: Mask) {
  spec ball = areas.ball
  spec paper = areas.paper

  require any start: Point { ball.covers(start, click) and areas.is_area_of(start, area) }
  require area.is_part_of(filled), filled.has_same_canvas(paper)
  require every cell: Cell {
    if filled.contains(cell) { area.contains(cell) or areas.narrow.contains(cell) }
  }

  claim has_no_leak(ball, paper, click, filled) and fills_its_area(ball, paper, click, filled)

  narrow_is_not_open(areas, areas.narrow)
  prove every pixel: Point {
    if filled.has_point(pixel) and is_in_the_open(ball, paper, pixel) { area.has_point(pixel) }
  }

  prove every a: Point {
    every b: Point {
      every pixel: Point {
        if can_roll(ball, paper, a, b) and belongs_to(ball, paper, a, pixel) {
          belongs_to(ball, paper, b, pixel)
        }
      }
    }
  }
}
