// Why two passes find just the pixels that are near.
part of spread

spec fn are_half_widths(half_widths: [Int], radius: Int, rows: Int) -> Bool {
  half_widths.size == min(radius + 1, rows) and every rise in 0..half_widths.size {
    half = half_widths[rise]
    half >= 0
      and half * half + rise * rise <= radius * radius
      and radius * radius < (half + 1) * (half + 1) + rise * rise
  }
}

// Whether each rise leads back to its column's last member, for a pass that has come to row `y` by
// steps of 1 or -1. A rise of `limit` or more only says that there's none nearer than that.
spec fn are_rises(rises: [Int], members: Mask, y: Int, step: Int, limit: Int) -> Bool {
  rises.size == members.width and every x in 0..rises.size {
    rises[x] >= 0
      and (rises[x] >= limit
        or members.has_pixel(x, if step == 1 { y - rises[x] } else { y + rises[x] }))
      and every row: Int {
        if 0 <= rise_from(row, y, step) < min(rises[x], limit) { not members.has_pixel(x, row) }
      }
  }
}

spec fn rise_from(row: Int, y: Int, step: Int) -> Int {
  if step == 1 { y - row } else { row - y }
}

// Whether a pixel is near a member that a pass has met by the time it comes to the pixel's row.
spec fn is_reached(members: Mask, at: Point, step: Int, radius: Int) -> Bool {
  any member: Point {
    members.has_point(member)
      and 0 <= rise_from(member.y, at.y, step) <= radius
      and is_within_distance(member, at, radius)
  }
}

// Whether the disc of a column's last member covers the pixel at `x`.
spec fn spans(column: Int, x: Int, rises: [Int], half_widths: [Int]) -> Bool {
  0 <= column < rises.size
    and 0 <= rises[column] < half_widths.size
    and (x - column).abs() <= half_widths[rises[column]]
}

spec fn is_spanned(x: Int, rises: [Int], half_widths: [Int]) -> Bool {
  any column in 0..rises.size { spans(column, x, rises, half_widths) }
}

proof fn squares_grow(a: Int, b: Int) {
  require a.abs() <= b
  claim a * a <= b * b
}

proof fn near_is_in_span(member: Point, at: Point, half: Int, rise: Int, radius: Int) {
  require is_within_distance(member, at, radius), 0 <= rise <= (at.y - member.y).abs(), half >= 0
  require radius * radius < (half + 1) * (half + 1) + rise * rise
  claim (at.x - member.x).abs() <= half
}

proof fn row_is_reached(
  rises: [Int],
  members: Mask,
  y: Int,
  step: Int,
  half_widths: [Int],
  radius: Int,
) {
  require step.abs() == 1, 0 <= y < members.height, radius >= 0
  require are_half_widths(half_widths, radius, members.height)
  require are_rises(rises, members, y, step, half_widths.size)
  claim every at: Point {
    if at.y == y {
      is_spanned(at.x, rises, half_widths) == is_reached(members, at, step, radius)
    }
  }

  prove every at: Point {
    every column in 0..rises.size {
      if at.y == y and spans(column, at.x, rises, half_widths) {
        is_reached(members, at, step, radius)
      }
    }
  }

  prove every at: Point {
    every member: Point {
      if at.y == y
          and members.has_point(member)
          and 0 <= rise_from(member.y, y, step) <= radius
          and is_within_distance(member, at, radius) {
        spans(member.x, at.x, rises, half_widths)
      }
    }
  } by {
    rise = rises[member.x]
    near_is_in_span(member, at, half_widths[rise], rise, radius)
  }
}

proof fn passes_add_up(members: Mask, reach: Int, radius: Int) {
  require radius >= 0, reach == min(radius, members.width + members.height)
  claim every at: Point {
    if members.is_on_canvas(at) {
      is_near(members, at, radius)
        == (is_reached(members, at, 1, reach) or is_reached(members, at, -1, reach))
    }
  }

  squares_grow(reach, radius)
  prove every at: Point {
    every member: Point {
      if members.is_on_canvas(at)
          and members.has_point(member)
          and is_within_distance(member, at, radius) {
        is_within_distance(member, at, reach) and (member.y - at.y).abs() <= reach
      }
    }
  } by {
    squares_grow(member.x - at.x, members.width)
    squares_grow(member.y - at.y, members.height)
  }
}
