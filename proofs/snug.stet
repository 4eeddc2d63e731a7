// Why a stretch is only taken for a tip if it has a way in.
part of areas

spec fn has_only_ways(ways: Mask, ball: Ball, paper: Mask) -> Bool {
  ways.has_same_canvas(paper) and every at: Point {
    if ways.has_point(at) { is_on_a_way(ball, paper, at) }
  }
}

// Whether `part` is some of the `stretches`, whole, and each with a way in.
spec fn are_entered(part: Mask, stretches: Mask, ball: Ball, paper: Mask) -> Bool {
  part.is_part_of(stretches) and part.is_sealed_in(stretches) and every at: Point {
    if part.has_point(at) { has_way_in(ball, paper, at) }
  }
}

proof fn corner_is_on_a_way(positions: Mask, corners: Mask, ball: Ball, paper: Mask, at: Point) {
  spec stride = paper.row_words * 64

  require positions.has_same_canvas(paper), corners.has_same_canvas(paper)
  require every other: Point {
    positions.has_point(other) == nearly_fits(ball, paper, other)
  }

  require every cell: Cell {
    if corners.contains(cell) {
      paper.contains(cell)
        and positions.contains(cell - stride)
        and (positions.contains(cell - 1) or positions.contains(cell + 1))
    }
  }

  require corners.has_point(at)

  claim is_on_a_way(ball, paper, at)

  spec cell = paper.cell_at(at.x, at.y)
  neighbor_is_a_point(positions, cell - stride, Point { x: at.x, y: at.y - 1 })
  neighbor_is_a_point(positions, cell - 1, Point { x: at.x - 1, y: at.y })
  neighbor_is_a_point(positions, cell + 1, Point { x: at.x + 1, y: at.y })
}

// A step off the canvas ends in the frame, which is empty.
proof fn neighbor_is_a_point(mask: Mask, cell: Cell, at: Point) {
  require -1 <= at.x <= mask.width, -1 <= at.y <= mask.height, cell == mask.cell_at(at.x, at.y)
  claim mask.contains(cell) == mask.has_point(at)
}

proof fn link_is_a_way_in(
  stretches: Mask,
  ways: Mask,
  ball: Ball,
  paper: Mask,
  from: Cell,
  at: Point,
) {
  require is_track(stretches, ball, paper), has_only_ways(ways, ball, paper)
  require stretches.has_point(at), ways.links(from, ways.cell_at(at.x, at.y))
  require paper.is_pixel(from), ball.fits(paper, paper.point_at(from)), not stretches.contains(from)
  claim has_way_in(ball, paper, at)

  spec start = paper.point_at(from)
  prove not stretches.has_point(start)
  prove every pen: Mask {
    if holds_ways(pen, ball, paper) { pen.has_point(start) == pen.has_point(at) }
  } by {
    seals_by_points(pen, ways)
  }
}

proof fn part_is_entered(entered: Mask, part: Mask, stretches: Mask, ball: Ball, paper: Mask) {
  require part.is_part_of(stretches), part.is_sealed_in(stretches)
  require are_entered(entered, part, ball, paper)
  claim are_entered(entered, stretches, ball, paper)
}
