// Why a flood from many positions finds whole areas, and only those that it should.
part of areas

// Whether each of `starts` is a position where the ball covers one of `pixels`.
spec fn Areas.are_starts(self, starts: Mask, pixels: Mask) -> Bool {
  starts.is_part_of(@positions) and every cell: Cell {
    if starts.contains(cell) { covers_any(@ball, @paper.point_at(cell), pixels) }
  }
}

// Whether `area` is some of the open areas. Each open pixel goes with all that belongs to an area
// that can reach it, whether it's in `area` or not.
spec fn Areas.are_whole_areas(self, area: Mask) -> Bool {
  area.is_part_of(@open) and every pixel: Point {
    if @open.has_point(pixel) {
      any start: Point {
        can_reach(@ball, @paper, start, pixel) and @goes_with(start, area, area.has_point(pixel))
      }
    }
  }
}

spec fn Areas.goes_with(self, start: Point, area: Mask, is_in: Bool) -> Bool {
  every other: Point {
    if belongs_to(@ball, @paper, start, other) {
      @open.has_point(other) and area.has_point(other) == is_in
    }
  }
}

proof fn own_positions_are_starts(areas: Areas, starts: Mask, pixels: Mask) {
  require starts.is_part_of(areas.positions), starts.is_part_of(pixels)
  claim areas.are_starts(starts, pixels)

  prove every cell: Cell {
    if starts.contains(cell) { covers_any(areas.ball, areas.paper.point_at(cell), pixels) }
  }
}

proof fn rolled_from_pixels(areas: Areas, pixels: Mask, starts: Mask, rolled: Mask, reached: Mask) {
  spec ball = areas.ball
  spec paper = areas.paper

  require areas.are_starts(starts, pixels),
    rolled.is_part_of(areas.positions),
    is_cover(reached, ball, rolled)
  require every cell: Cell {
    if rolled.contains(cell) {
      any seed: Cell { starts.contains(seed) and areas.positions.links(seed, cell) }
    }
  }

  claim every pixel: Point {
    if reached.has_point(pixel) { can_reach_from_any(ball, paper, pixels, pixel) }
  }

  prove every seed: Cell {
    every at: Point {
      if starts.contains(seed)
          and rolled.has_point(at)
          and areas.positions.links(seed, paper.cell_at(at.x, at.y)) {
        can_roll(ball, paper, paper.point_at(seed), at)
      }
    }
  } by {
    point_of_cell(areas.positions, seed)
    linked_can_roll(areas.positions, ball, paper, paper.point_at(seed), at)
  }

  prove every at: Point {
    if rolled.has_point(at) {
      any start: Point {
        covers_any(ball, start, pixels) and can_roll(ball, paper, start, at)
      }
    }
  }
}

proof fn takes_whole_areas(
  areas: Areas,
  rolled: Mask,
  rivals: Mask,
  reached: Mask,
  theirs: Mask,
  area: Mask,
) {
  spec ball = areas.ball
  spec paper = areas.paper

  require rolled.is_part_of(areas.positions), rolled.is_sealed_in(areas.positions)
  require rivals.has_same_canvas(paper),
    every cell: Cell {
      rivals.contains(cell) == (areas.positions.contains(cell) and not rolled.contains(cell))
    }

  require is_cover(reached, ball, rolled),
    is_cover(theirs, ball, rivals),
    has_only_lost(area, reached, theirs)

  claim areas.are_whole_areas(area)

  sealed_part_is_track(rolled, areas.positions, ball, paper)
  prove every at: Point {
    rivals.has_point(at) == (areas.positions.has_point(at) and not rolled.has_point(at))
  }

  prove every at: Point {
    if rolled.has_point(at) { areas.positions.has_point(at) }
  }

  prove every at: Point {
    if area.has_point(at) { reached.has_point(at) }
  }

  prove every at: Point {
    if reached.has_point(at) and not theirs.has_point(at) { area.has_point(at) }
  }

  part_by_points(area, areas.open)
  prove every start: Point {
    if areas.positions.has_point(start) { areas.goes_with(start, area, rolled.has_point(start)) }
  } by {
    prove every at: Point {
      if can_roll(ball, paper, start, at) {
        areas.positions.has_point(at) and rolled.has_point(at) == rolled.has_point(start)
      }
    }
  }

  prove every start: Point {
    every pixel: Point {
      if areas.positions.has_point(start) and ball.covers(start, pixel) {
        can_reach(ball, paper, start, pixel)
      }
    }
  }

  prove every pixel: Point {
    if areas.open.has_point(pixel) {
      any start: Point {
        areas.positions.has_point(start)
          and ball.covers(start, pixel)
          and rolled.has_point(start) == area.has_point(pixel)
      }
    }
  }
}

proof fn lasso_keeps_rules(areas: Areas, inside: Mask, left: Mask, filled: Mask) {
  spec ball = areas.ball
  spec paper = areas.paper

  require areas.are_whole_areas(left), inside.has_same_canvas(paper), filled.has_same_canvas(paper)
  require every cell: Cell {
    if areas.open.contains(cell) {
      filled.contains(cell) != left.contains(cell)
        and (left.contains(cell) or inside.contains(cell))
    }
  }

  claim has_only_enclosed_areas(ball, paper, inside, filled)

  prove every pixel: Point {
    if is_in_the_open(ball, paper, pixel) { areas.open.has_point(pixel) }
  }

  prove every pixel: Point {
    if areas.open.has_point(pixel) {
      filled.has_point(pixel) != left.has_point(pixel)
        and (left.has_point(pixel) or inside.has_point(pixel))
    }
  }

  prove every start: Point {
    if areas.goes_with(start, left, false) {
      has_area(ball, paper, start, inside) and has_area(ball, paper, start, filled)
    }
  }
}

proof fn drag_keeps_rules(areas: Areas, clicks: Mask, area: Mask, filled: Mask) {
  spec ball = areas.ball
  spec paper = areas.paper

  require areas.are_whole_areas(area), clicks.has_same_canvas(paper), filled.has_same_canvas(paper)
  require every cell: Cell {
    if clicks.contains(cell) and paper.contains(cell) { filled.contains(cell) }
  }

  require every cell: Cell {
    if areas.open.contains(cell) { filled.contains(cell) == area.contains(cell) }
  }

  require every pixel: Point {
    if area.has_point(pixel) { can_reach_from_any(ball, paper, clicks, pixel) }
  }

  claim has_only_touched_areas(ball, paper, clicks, filled)
  claim fills_touched_areas(ball, paper, clicks, filled)

  prove every pixel: Point {
    if is_in_the_open(ball, paper, pixel) { areas.open.has_point(pixel) }
  }

  prove every pixel: Point {
    if areas.open.has_point(pixel) { filled.has_point(pixel) == area.has_point(pixel) }
  }

  prove every click: Point {
    if clicks.has_point(click) and paper.has_point(click) { filled.has_point(click) }
  }

  prove every start: Point {
    every click: Point {
      if is_open_position(ball, paper, start)
          and belongs_to(ball, paper, start, click)
          and filled.has_point(click) {
        has_area(ball, paper, start, filled)
      }
    }
  } by {
    prove areas.open.has_point(click)
    prove every other: Point {
      if can_reach(ball, paper, other, click) and areas.goes_with(other, area, true) {
        has_area(ball, paper, start, filled)
      }
    } by {
      prove can_roll(ball, paper, start, other)
      prove every pixel: Point {
        if belongs_to(ball, paper, start, pixel) { belongs_to(ball, paper, other, pixel) }
      }
    }
  }
}
