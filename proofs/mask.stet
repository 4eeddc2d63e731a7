// How a mask's cells and its pixels correspond.
part of mask

pub proof fn cell_of_point(mask: Mask, at: Point) {
  require mask.is_on_canvas(at)
  claim mask.is_pixel(mask.cell_at(at.x, at.y)) and mask.point_at(mask.cell_at(at.x, at.y)) == at
}

pub proof fn point_of_cell(mask: Mask, cell: Cell) {
  require mask.contains(cell)

  spec at = mask.point_at(cell)
  claim mask.is_pixel(cell)
    and mask.is_on_canvas(at)
    and mask.cell_at(at.x, at.y) == cell
    and mask.has_point(at) == mask.contains(cell)
}

pub proof fn part_by_points(part: Mask, whole: Mask) {
  require part.has_same_canvas(whole),
    every at: Point {
      if part.has_point(at) { whole.has_point(at) }
    }

  claim part.is_part_of(whole)

  prove every cell: Cell {
    if part.contains(cell) { whole.contains(cell) }
  } by {
    point_of_cell(part, cell)
  }
}

pub proof fn steps_of_points(side: Mask, within: Mask, a: Point, b: Point) {
  require side.is_sealed_in(within), a.is_beside(b), within.has_point(a), within.has_point(b)
  claim side.has_point(a) == side.has_point(b)

  prove within.are_neighbors(within.cell_at(a.x, a.y), within.cell_at(b.x, b.y))
}

// Cells that are next to each other are on one row or in one column, since rows end in the frame.
proof fn neighbors_are_beside(mask: Mask, a: Cell, b: Cell) {
  require mask.is_pixel(a), mask.is_pixel(b), mask.are_neighbors(a, b)
  claim mask.point_at(a).is_beside(mask.point_at(b))
}

pub proof fn seals_by_points(side: Mask, within: Mask) {
  require side.has_same_canvas(within),
    every a: Point {
      every b: Point {
        if a.is_beside(b) and within.has_point(a) and within.has_point(b) {
          side.has_point(a) == side.has_point(b)
        }
      }
    }

  claim side.is_sealed_in(within)

  prove every a: Cell {
    every b: Cell {
      if within.contains(a) and within.contains(b) and within.are_neighbors(a, b) {
        side.contains(a) == side.contains(b)
      }
    }
  } by {
    neighbors_are_beside(within, a, b)
    point_of_cell(within, a)
    point_of_cell(within, b)
  }
}
