// Spreads a region a little further, so that no white shows if the color slips in print.
part proofs/spread

import ./areas { Areas }
import ./mask { Mask, Point, cell_of_point }
import ./rolling { gains_nothing_open }

// Whether two pixels are at most `distance` apart, in a straight line from center to center.
pub spec fn is_within_distance(a: Point, b: Point, distance: Int) -> Bool {
  (a.x - b.x) * (a.x - b.x) + (a.y - b.y) * (a.y - b.y) <= distance * distance
}

pub spec fn is_near(members: Mask, at: Point, distance: Int) -> Bool {
  any member: Point {
    members.has_point(member) and is_within_distance(member, at, distance)
  }
}

// Whether `after` has all of `before`, all the ink that's near it, and nothing that isn't near it.
pub spec fn is_spread(after: Mask, before: Mask, paper: Mask, spread: Int) -> Bool {
  after.has_same_canvas(before) and every at: Point {
    if after.has_point(at) {
      is_near(before, at, spread)
    } else {
      not before.has_point(at)
        and (paper.has_point(at) or not before.is_on_canvas(at) or not is_near(before, at, spread))
    }
  }
}

// Returns `region` with each pixel that's within `spread` of it, but for those of other open areas.
// Taking those would let paint escape, through a closed gap or over a thin line.
pub fn spread_out(take region: Mask, areas: Areas, spread: u32) -> Mask {
  proved require region.has_same_canvas(areas.paper)
  claim is_spread(result, old region, areas.paper, spread)
  claim gains_nothing_open(result, old region, areas.ball, areas.paper)
  claim if spread == 0 { result == old region }

  if spread == 0 { return region }

  nearby = grown(region, spread)
  neighbors = areas.others_among(nearby, region)
  nearby.without(neighbors)
}

// The pixels of the canvas that are at most `radius` from a member, from center to center.
//
// Each member has a disc around it. Of one column's members, the nearest to a row has the widest
// disc there. So a pass down the canvas and another one up it will do, however large the discs are.
fn grown(members: Mask, radius: u32) -> Mask {
  claim result.has_same_canvas(members)
  claim every at: Point {
    result.has_point(at) == (members.is_on_canvas(at) and is_near(members, at, radius))
  }

  // No two pixels are further apart than this, and its square fits in an Int.
  reach = min(Int(radius), members.width + members.height)
  half_widths = half_widths_of(reach, members.height)
  bounds = members.bounds()

  var covered = members.blank(), rises = List.filled(members.width, half_widths.size)
  for y in bounds.top..min(bounds.bottom + reach, members.height) {
    // Each column's rise leads back to its last member above this row.
    invariant are_rises(rises, members, y - 1, 1, half_widths.size)
    invariant every at: Point {
      covered.has_point(at)
        == (members.is_on_canvas(at) and at.y < y and is_reached(members, at, 1, reach))
    }

    step_to_row(edit rises, members, y)
    proof row_is_reached(rises, members, y, 1, half_widths, reach)
    cover_row(edit covered, y, rises, half_widths)
  }

  rises.fill(half_widths.size)
  for y in reverse max(bounds.top - reach, 0)..bounds.bottom {
    // And now to its last member below.
    invariant are_rises(rises, members, y, -1, half_widths.size)
    invariant every at: Point {
      covered.has_point(at)
        == (members.is_on_canvas(at)
          and (is_reached(members, at, 1, reach)
            or (at.y >= y and is_reached(members, at, -1, reach))))
    }

    step_to_row(edit rises, members, y)
    proof row_is_reached(rises, members, y, -1, half_widths, reach)
    cover_row(edit covered, y, rises, half_widths)
  }

  proof passes_add_up(members, reach, radius)
  covered
}

// How far a disc reaches to each side, in each of its first `rows` rows from the middle.
fn half_widths_of(radius: Int, rows: Int) -> List<Int> {
  proved require radius >= 0, rows >= 1
  claim are_half_widths(result, radius, rows)

  List.filled_by(min(radius + 1, rows), rise => (radius * radius - rise * rise).isqrt())
}

// A column's rise is how many rows ago the pass met a member there.
fn step_to_row(edit rises: [Int], members: Mask, y: Int) {
  proved require rises.size == members.width, 0 <= y < members.height
  claim every x in 0..rises.size {
    rises[x] == if members.has_pixel(x, y) { 0 } else { (old rises)[x] + 1 }
  }

  for x, edit rise in rises {
    rise = if members.has(members.cell(x, y)) { 0 } else { rise + 1 }
  }
}

// Adds the pixels of a row that a disc covers from their left, and then from their right.
fn cover_row(edit covered: Mask, y: Int, rises: [Int], half_widths: [Int]) {
  proved require rises.size == covered.width, 0 <= y < covered.height
  claim covered.has_same_canvas(old covered)
  claim every at: Point {
    covered.has_point(at)
      == ((old covered).has_point(at)
        or (at.y == y and 0 <= at.x < rises.size and is_spanned(at.x, rises, half_widths)))
  }

  var right = -1
  for x, rise in rises {
    invariant every other in x..rises.size {
      (other <= right) == any column in 0..x { spans(column, other, rises, half_widths) }
    }

    invariant every at: Point {
      covered.has_point(at)
        == ((old covered).has_point(at)
          or (at.y == y
            and 0 <= at.x < x
            and any column in 0..=at.x { spans(column, at.x, rises, half_widths) }))
    }

    proof cell_of_point(covered, Point { x, y })
    if rise < half_widths.size { right = max(right, x + half_widths[rise]) }
    if x <= right { covered.add(covered.cell(x, y)) }
  }

  spec from_left = covered
  var left = rises.size
  for x, rise in reverse rises {
    invariant every other in 0..x {
      (other >= left) == any column in x..rises.size { spans(column, other, rises, half_widths) }
    }

    invariant every at: Point {
      covered.has_point(at)
        == (from_left.has_point(at)
          or (at.y == y
            and x <= at.x < rises.size
            and any column in at.x..rises.size { spans(column, at.x, rises, half_widths) }))
    }

    proof cell_of_point(covered, Point { x, y })
    if rise < half_widths.size { left = min(left, x - half_widths[rise]) }
    if x >= left { covered.add(covered.cell(x, y)) }
  }
}
