import random
import ./samples { beside, grainy_opacity, mask_of, points, sketch }

type SmallDepth = u32 where it <= 6

fn no_specks(paper: Mask) -> Specks { Specks { pixels: paper.blank(), are_only_for_tips: false } }

test "tucking covers the near edge of the ink, and nothing it shouldn't" (
  seed: u32,
  depth: SmallDepth,
) {
  paper = sketch(seed)
  (width, height) = (paper.width, paper.height)
  ink = paper.inverted()
  var rng = random.new(seed)
  bytes = grainy_opacity(paper, edit rng)
  opacity = Plane { bytes, pixel_step: 1, row_step: u32(width) }
  area = mask_of(width, height, (x, _) => x < width / 2).intersection(paper)

  mine = Set.of(points(area))
  theirs = Set.of(points(paper.without(area)))
  painted = Set.of(points(tucked(area, paper, no_specks(paper), opacity, depth)))
  expect painted.has_all(mine) and not painted.has_any(theirs)

  for at in points(ink) {
    is_near_edge = beside(at).any(next => mine.has(next))
    is_far_edge = beside(at).any(next => theirs.has(next))
    if is_near_edge and not is_far_edge and depth > 0 { expect painted.has(at) }
    if is_far_edge and not is_near_edge { expect not painted.has(at) }
    if painted.has(at) {
      expect mine.any(from => (from.x - at.x).abs() + (from.y - at.y).abs() <= depth)
    }
  }
}

type Depth = u32 where it <= 20

fn steps_between(a: Point, b: Point) -> Int { (a.x - b.x).abs() + (a.y - b.y).abs() }

test "solid ink goes to the nearest paper, however far that is from the area" (
  seed: u32,
  depth: Depth,
) {
  var rng = random.new(seed)
  (width, height) = (2 + rng.below(70), 2 + rng.below(40))
  var spots =
    List.filled_by(2 + rng.below(5), _ => Point { x: rng.below(width), y: rng.below(height) })

  mine = spots[0]
  spots.retain(spot => spot != mine)
  area = mask_of(width, height, (x, y) => Point { x, y } == mine)
  paper = mask_of(width, height, (x, y) => spots.has(Point { x, y })).union(area)
  ink = paper.inverted()
  var bytes = List.filled(width * height, u8(255))
  for at in points(paper) { bytes[at.y * width + at.x] = 0 }
  opacity = Plane { bytes, pixel_step: 1, row_step: u32(width) }

  painted = tucked(area, paper, no_specks(paper), opacity, depth)
  for at in points(ink) {
    near = steps_between(at, mine)
    rival = spots.map(spot => steps_between(at, spot)).min() else Int.max_value()
    if near != rival {
      expect painted.has(painted.cell(at.x, at.y)) == (near < rival and near <= depth)
    }
  }
}
