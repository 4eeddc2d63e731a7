// Why a division finds where a line is in a column or a row.
part of paths

// In a column that a line spans, it's `past / run` of the way from row `y` to the next.
proof fn finds_the_line(
  left: Point,
  right: Point,
  closeness: Closeness,
  x: Int,
  y: Int,
  past: Int,
) {
  spec run = max(right.x - left.x, 1)
  spec slack = if closeness == :exact { 0 } else { run / 2 }

  require left.x <= x <= right.x, (right.y - left.y).abs() <= right.x - left.x
  require 0 <= past < run, (x - left.x) * (right.y - left.y) == (y - left.y) * run + past

  claim every row: Int {
    is_on_line(Point { x, y: row }, left, right, closeness)
      == ((row == y and past <= slack) or (row == y + 1 and run - past <= slack))
  } by {
    if left.x < right.x {
      prove offset_from(Point { x, y: row }, left, right) == (y - row) * run + past
      prove min(right.y - left.y, 0) * run
        <= (x - left.x) * (right.y - left.y)
        <= max(right.y - left.y, 0) * run
    }
  }
}

// A line has the same pixels from either end, and with x and y swapped.
proof fn either_way(
  from: Point,
  to: Point,
  is_steep: Bool,
  left: Point,
  right: Point,
  closeness: Closeness,
) {
  spec a = swapped_if(is_steep, from)
  spec b = swapped_if(is_steep, to)

  require (left == a and right == b) or (left == b and right == a)

  claim every pixel: Point {
    is_on_line(pixel, from, to, closeness)
      == is_on_line(swapped_if(is_steep, pixel), left, right, closeness)
  }
}

proof fn finds_the_crossing(top: Point, bottom: Point, y: Int, first: Int) {
  require top.y <= y < bottom.y
  require first == top.x + ((y - top.y) * (bottom.x - top.x)).floor_div(bottom.y - top.y) + 1
  claim every x: Int {
    turn_at(Point { x, y }, top, bottom) == Int(x >= first)
      and turn_at(Point { x, y }, bottom, top) == -Int(x >= first)
  }
}
