import random
import ./areas { Areas }
import ./ball { Ball }
import ./samples { Stroke, beside, mask_of, paper_around, points, sketch }

type SmallSize = Int where 1 <= it <= 7

fn distance(a: Point, b: Point) -> F64 { F64((a.x - b.x).pow(2) + (a.y - b.y).pow(2)).sqrt() }

test "a break in a line at any angle is one gap, from end to end" (seed: u32) {
  var rng = random.new(seed)
  degrees = rng.float() * 360.0
  half = 2.0 + rng.float() * 6.0
  line = Stroke.heading((35.0 + rng.float(), 35.0), degrees, 0.0, 0.0)
  ends = [half, -half].map(along => (line.x + line.dx * along, line.y + line.dy * along))
  strokes = [
    Stroke.heading(ends[0], degrees, 99.0, 2.0),
    Stroke.heading(ends[1], degrees + 180.0, 99.0, 2.0),
  ]
  paper = paper_around(strokes, 70, 70)
  x = (line.x + line.dy * 15.0).to_int_clamped(0, 69)
  y = (line.y - line.dx * 15.0).to_int_clamped(0, 69)

  gaps = gaps_around(Areas(paper, Ball { size: 16 }).at(paper.cell(x, y)), paper)
  expect gaps.size == 1
  expect (gaps[0].from.y, gaps[0].from.x) <= (gaps[0].to.y, gaps[0].to.x)
  for (end_x, end_y) in ends {
    end = Point { x: end_x.round().to_int_clamped(0, 69), y: end_y.round().to_int_clamped(0, 69) }
    expect min(distance(gaps[0].from, end), distance(gaps[0].to, end)) <= 3.0
  }
}

test "wherever an area ends on bare paper, a gap is reported" (seed: u32, size: SmallSize) {
  paper = sketch(seed)
  bare = points(paper)
  click = bare[seed % bare.size]
  area = Areas(paper, Ball { size }).at(paper.cell(click.x, click.y))
  gaps = gaps_around(area, paper)

  unpainted = Set.of(points(paper.without(area)))
  edge = points(area).filter(at => beside(at).any(next => unpainted.has(next)))
  for gap in gaps { expect edge.has(gap.from) and edge.has(gap.to) }
  for at in edge {
    expect gaps.any(gap => distance(at, gap.from) <= distance(gap.from, gap.to) + 1.0)
  }
}

test "each break in a diagonal row of dots is a gap of its own, from either side" {
  paper = mask_of(30, 30, (x, y) => x != y or (8 < x < 20 and x % 2 == 1))
  (x, y) = each((22, 5), (5, 22))
  expect gaps_around(Areas(paper, Ball { size: 5 }).at(paper.cell(x, y)), paper).size == 6
}

test "a grainy line at any slope has as many gaps as breaks" (seed: u32, is_steep: Bool) {
  var rng = random.new(seed)
  slope = rng.float() * 2.0 - 1.0
  var is_inked = List.filled(70, true), breaks = 0, next = 20
  while next < 48 {
    length = 1 + rng.below(3)
    is_inked[next..next + length].fill(false)
    breaks += 1
    next += length + 1 + rng.below(2)
  }

  paper = mask_of(70, 70, (x, y) => {
    (along, across) = if is_steep { (y, x) } else { (x, y) }
    not (is_inked[along] and F64(across - 35) == (F64(along - 35) * slope).round())
  })

  areas = Areas(paper, Ball { size: 6 + rng.below(4) })
  for side in [15, 55] {
    click = if is_steep { paper.cell(side, 35) } else { paper.cell(35, side) }
    expect gaps_around(areas.at(click), paper).size == breaks
  }
}

// Some lines that stop short of the middle of the canvas, each by a different amount.
fn junction(edit rng: random.Rng, size: Int) -> Mask {
  count = 3 + rng.below(3)
  strokes = List.filled_by(count, i => {
    ray = Stroke.heading((40.0, 40.0), (F64(i) + rng.float()) * 360.0 / F64(count), 0.0, 0.0)
    short = F64(size) * (0.2 + 0.6 * rng.float())
    from = (ray.x + short * ray.dx, ray.y + short * ray.dy)
    Stroke.heading(from, ray.dy.atan2(ray.dx).to_degrees() + 40.0 * rng.float(), 99.0, 1.5)
  })

  paper_around(strokes, 80, 80)
}

// The corners of the pixel grid where an area's bare edge meets ink or the canvas's edge, each
// named by the pixel to its lower right.
fn bare_edge_ends(area: Mask, paper: Mask) -> List<Point> {
  points(mask_of(paper.width + 1, paper.height + 1, (x, y) => {
    around = [(x - 1, y - 1), (x, y - 1), (x, y), (x - 1, y)].map(at => paper.cell(at.0, at.1))
    not around.all(cell => paper.has(cell)) and [0, 1, 2, 3].any(i => {
      (a, b) = (around[i], around[(i + 1) % 4])
      paper.has(a) and paper.has(b) and area.has(a) != area.has(b)
    })
  }))
}

fn is_at_corner(pixel: Point, corner: Point) -> Bool {
  0 <= corner.x - pixel.x <= 1 and 0 <= corner.y - pixel.y <= 1
}

test "the gaps' ends are just the places where an area's bare edge meets ink" (seed: u32) {
  var rng = random.new(seed)
  size = 4 + rng.below(24)
  paper = if rng.chance(0.8) { junction(edit rng, size) } else { sketch(seed) }
  areas = Areas(paper, Ball { size })
  for _ in 0..6 {
    click = rng.choice(points(paper)) else return
    area = areas.at(paper.cell(click.x, click.y))
    corners = bare_edge_ends(area, paper)
    ends = gaps_around(area, paper).flat_map(gap => [gap.from, gap.to])
    expect corners.all(corner => ends.any(end => is_at_corner(end, corner)))

    // An area that's an island in a junction has an edge with no ends.
    if not corners.is_empty() {
      expect ends.all(end => corners.any(corner => is_at_corner(end, corner)))
    }
  }
}
