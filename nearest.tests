import random
import ./samples { mask_of, points, scattered }

fn plain_distance(from: Point, site: Point, offset: Int) -> F64 {
  shift = F64(offset) / 2.0
  ((F64(site.x - from.x) + shift).powi(2) + (F64(site.y - from.y) + shift).powi(2)).sqrt()
}

fn expect_nearest(sites: Sites, plain_sites: [Point], pixels: Mask) {
  var visited = List<Point>()
  sites.each_nearest(pixels, (cell, site, distance) => {
    from = pixels.point(cell)
    best = plain_sites.min_by(at => (plain_distance(from, at, sites.offset), at.x, at.y))
    expect best == pixels.point(site) and site == sites.nearest(cell)
    expect distance == plain_distance(from, pixels.point(site), sites.offset)
    visited.push(from)
  })

  expect visited == points(pixels)
}

test "finds what trying every site does" (seed: u32, is_offset: Bool, is_tall: Bool) {
  var rng = random.new(seed)
  (long, short) = (1 + rng.below(200), 1 + rng.below(8))
  (width, height) = if is_tall { (short, long) } else { (long, short) }
  var members = Mask.new(width, height)
  for _ in 0..1 + rng.below(30) {
    members.add(members.cell(rng.below(width), rng.below(height)))
  }

  pixels = mask_of(width, height, (_, _) => rng.chance(0.9))
  sites = points(members)
  expect_nearest(Sites.members(members, Int(is_offset), reach: 210), sites, pixels)

  reach = 1 + rng.below(70)
  near = mask_of(
    width,
    height,
    (x, y) => sites.any(site => plain_distance(Point { x, y }, site, Int(is_offset)) <= F64(reach)),
  )
  expect_nearest(Sites.members(members, Int(is_offset), reach), sites, near)
}

test "what's outside a mask includes the frame" {
  ink = scattered(u32(each(0..10)))
  paper = ink.inverted()
  var walls = points(ink)
  for x in 0..ink.width {
    walls.extend([Point { x, y: -1 }, Point { x, y: ink.height }])
  }

  for y in 0..ink.height {
    walls.extend([Point { x: -1, y }, Point { x: ink.width, y }])
  }

  expect_nearest(Sites.outside(paper, reach: 12), walls, paper)
}
