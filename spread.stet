// Spreads a region a little further, so that no white shows if the color slips in print.
import ./areas { Areas }
import ./mask { Mask, Point }

// Returns `region` with each pixel that's within `spread` of it, but for those of other open areas.
// Taking those would let paint escape, through a closed gap or over a thin line.
pub fn spread_out(take region: Mask, areas: Areas, spread: u32) -> Mask {
  if spread == 0 { return region }

  nearby = grown(region, spread)
  neighbors = areas.others_among(nearby, region)
  nearby.without(neighbors)
}

// The pixels of the canvas that are at most `radius` from a member, from center to center.
//
// Each member has a disc around it. Of one column's members, the nearest to a row has the widest
// disc there. So a pass down the canvas and another one up it will do, however large the discs are.
fn grown(members: Mask, radius: u32) -> Mask {
  // No two pixels are further apart than this, and its square fits in an Int.
  reach = min(Int(radius), members.width + members.height)
  half_widths = half_widths_of(reach, members.height)
  bounds = members.bounds()

  var covered = members.blank(), rises = List.filled(members.width, half_widths.size)
  for y in bounds.top..min(bounds.bottom + reach, members.height) {
    step_to_row(edit rises, members, y)
    cover_row(edit covered, y, rises, half_widths)
  }

  rises.fill(half_widths.size)
  for y in reverse max(bounds.top - reach, 0)..bounds.bottom {
    step_to_row(edit rises, members, y)
    cover_row(edit covered, y, rises, half_widths)
  }

  covered
}

// How far a disc reaches to each side, in each of its first `rows` rows from the middle.
fn half_widths_of(radius: Int, rows: Int) -> List<Int> {
  List.filled_by(min(radius + 1, rows), rise => (radius * radius - rise * rise).isqrt())
}

// A column's rise is how many rows ago the pass met a member there.
fn step_to_row(edit rises: [Int], members: Mask, y: Int) {
  for x, edit rise in rises {
    rise = if members.has(members.cell(x, y)) { 0 } else { rise + 1 }
  }
}

// Adds the pixels of a row that a disc covers from their left, and then from their right.
fn cover_row(edit covered: Mask, y: Int, rises: [Int], half_widths: [Int]) {
  var right = -1
  for x, rise in rises {
    if rise < half_widths.size { right = max(right, x + half_widths[rise]) }
    if x <= right { covered.add(covered.cell(x, y)) }
  }

  var left = rises.size
  for x, rise in reverse rises {
    if rise < half_widths.size { left = min(left, x - half_widths[rise]) }
    if x >= left { covered.add(covered.cell(x, y)) }
  }
}
