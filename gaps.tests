import random
import ./areas { Areas }
import ./ball { Ball }
import ./samples { Stroke, beside, mask_of, paper_around, points, sketch }

type SmallSize = Int where 1 <= it <= 7

fn distance(a: Point, b: Point) -> F64 { F64((a.x - b.x).pow(2) + (a.y - b.y).pow(2)).sqrt() }

test "a break in a line at any angle is one gap, from end to end" (seed: u32) {
  var rng = random.new(seed)
  degrees = rng.float() * 360.0
  half = 2.0 + rng.float() * 6.0
  line = Stroke.heading((35.0 + rng.float(), 35.0), degrees, 0.0, 0.0)
  ends = [half, -half].map(along => (line.x + line.dx * along, line.y + line.dy * along))
  strokes = [
    Stroke.heading(ends[0], degrees, 99.0, 2.0),
    Stroke.heading(ends[1], degrees + 180.0, 99.0, 2.0),
  ]
  paper = paper_around(strokes, 70, 70)
  x = (line.x + line.dy * 15.0).to_int_clamped(0, 69)
  y = (line.y - line.dx * 15.0).to_int_clamped(0, 69)

  gaps = gaps_around(Areas(paper, Ball { size: 16 }).at(paper.cell(x, y)), paper)
  expect gaps.size == 1
  expect (gaps[0].from.y, gaps[0].from.x) <= (gaps[0].to.y, gaps[0].to.x)
  for (end_x, end_y) in ends {
    end = Point { x: end_x.round().to_int_clamped(0, 69), y: end_y.round().to_int_clamped(0, 69) }
    expect min(distance(gaps[0].from, end), distance(gaps[0].to, end)) <= 3.0
  }
}

test "wherever an area ends on bare paper, a gap is reported" (seed: u32, size: SmallSize) {
  paper = sketch(seed)
  bare = points(paper)
  click = bare[seed % bare.size]
  area = Areas(paper, Ball { size }).at(paper.cell(click.x, click.y))
  gaps = gaps_around(area, paper)

  unpainted = Set.of(points(paper.without(area)))
  edge = points(area).filter(at => beside(at).any(next => unpainted.has(next)))
  for gap in gaps { expect edge.has(gap.from) and edge.has(gap.to) }
  for at in edge {
    expect gaps.any(gap => distance(at, gap.from) <= distance(gap.from, gap.to) + 1.0)
  }
}

test "each break in a diagonal row of dots is a gap of its own, from either side" {
  paper = mask_of(30, 30, (x, y) => x != y or (8 < x < 20 and x % 2 == 1))
  (x, y) = each((22, 5), (5, 22))
  expect gaps_around(Areas(paper, Ball { size: 5 }).at(paper.cell(x, y)), paper).size == 6
}

test "a grainy line at any slope has as many gaps as breaks" (seed: u32, is_steep: Bool) {
  var rng = random.new(seed)
  slope = rng.float() * 2.0 - 1.0
  var is_inked = List.filled(70, true), breaks = 0, next = 20
  while next < 48 {
    length = 1 + rng.below(3)
    is_inked[next..next + length].fill(false)
    breaks += 1
    next += length + 1 + rng.below(2)
  }

  paper = mask_of(70, 70, (x, y) => {
    (along, across) = if is_steep { (y, x) } else { (x, y) }
    not (is_inked[along] and F64(across - 35) == (F64(along - 35) * slope).round())
  })

  areas = Areas(paper, Ball { size: 6 + rng.below(4) })
  for side in [15, 55] {
    click = if is_steep { paper.cell(side, 35) } else { paper.cell(35, side) }
    expect gaps_around(areas.at(click), paper).size == breaks
  }
}
