import random
import ./mask { Point, Side }
import ./paths { enclosed_by, touched_by }
import ./samples {
  Stroke, beside, marked, mask_of, paper_around, pixels_under_ball, plain_flood, plain_open_areas,
  plain_places, points, random_path, scattered, sketch, sketch_or_maze,
}

type SmallSize = Int where 1 <= it <= 7

fn Areas.pixels_at(self, click: Point) -> Set<Point> {
  Set.of(points(@at(@paper.cell(click.x, click.y))))
}

test "a click fills its own open area, and none of another" (
  seed: u32,
  size: SmallSize,
  pick: u32,
) {
  paper = sketch_or_maze(seed, size)
  bare = points(paper)
  click = bare[(Int(pick) + seed) % bare.size]
  filled = Areas(paper, Ball { size }).pixels_at(click)
  expect filled.has(click) and plain_flood(Set.of(bare), click).has_all(filled)

  open_areas = plain_open_areas(paper, size)
  places = plain_places(paper, size)
  owned = open_areas.map(area => {
    area.filter(pixel => places.count(other => other.pixels.has(pixel)) == 1)
  })

  expect owned.count(pixels => filled.has_any(pixels)) <= 1
  for i, pixels in owned {
    if pixels.has(click) { expect filled.has_all(pixels) }
    if not open_areas[i].has(click) { expect not filled.has_any(pixels) }
  }
}

test "an open area's paint only enters a snug stretch by a way that's about a pixel too narrow" (
  seed: u32,
  size: SmallSize,
) {
  paper = sketch_or_maze(seed, size)
  areas = Areas(paper, Ball { size })
  places = plain_places(paper, size)
  for room in places.filter(place => place.has_play()) {
    click = room.pixels.keys()
        .first_where(at => { places.count(place => place.pixels.has(at)) == 1 })
      else continue
    filled = areas.pixels_at(click)
    for stretch in places.filter(place => not place.has_play()) {
      if not stretch.entrances(paper, size).has_any(room.positions) {
        expect not filled.has_any(stretch.pixels.difference(room.pixels))
      }
    }
  }
}

test "a line at any angle holds paint back until its gap is as wide as the ball" {
  degrees = F64(each(0..12)) * 15.0 + 2.0
  size = each(2, 3, 6, 9)
  gap = each(size - 2, size - 1, size + 2)

  // The strokes' ends are round and 2 pixels thick, and the gap is between those.
  line = Stroke.heading((25.3, 25.0), degrees, 0.0, 2.0)
  half = F64(gap) / 2.0 + 1.0
  paper = paper_around(
    [
      Stroke.heading((line.x + line.dx * half, line.y + line.dy * half), degrees, 99.0, 2.0),
      Stroke.heading(
        (line.x - line.dx * half, line.y - line.dy * half),
        degrees + 180.0,
        99.0,
        2.0,
      ),
    ],
    50,
    50,
  )

  // This measures the gap as it came out in pixels, without the help of a ball.
  ink = points(paper.inverted())
  ahead = ink.filter(at => (F64(at.x) - line.x) * line.dx + (F64(at.y) - line.y) * line.dy > 0.0)
  behind = Set.of(ink).difference(Set.of(ahead)).keys()
  squares = ahead.flat_map(a => behind.map(b => (a.x - b.x).pow(2) + (a.y - b.y).pow(2)))
  width = F64(squares.min() else panic("both strokes have ink")).sqrt() - 1.0

  (right, down) =
    ((line.dy * 12.0).to_int_clamped(-12, 12), (line.dx * -12.0).to_int_clamped(-12, 12))
  filled = Areas(paper, Ball { size }).pixels_at(Point { x: 25 + right, y: 25 + down })
  has_leaked = filled.has(Point { x: 25 - right, y: 25 - down })
  if width < F64(size) { expect not has_leaked }
  if width >= F64(size) + 1.5 { expect has_leaked }
}

// Two lines run from a tip near one side of the canvas, and off its other side.
fn expect_tip_filled(heading: F64, half_angle: F64, size: Side) {
  middle = Stroke.heading((60.3, 60.6), heading, 0.0, 0.0)
  tip = (middle.x - 55.0 * middle.dx, middle.y - 55.0 * middle.dy)
  sides = [heading - half_angle, heading + half_angle].map(
    angle => Stroke.heading(tip, angle, 300.0, 2.0)
  )
  paper = paper_around(sides, 120, 120)
  x = (middle.x + 50.0 * middle.dx).to_int_clamped(0, 119)
  y = (middle.y + 50.0 * middle.dy).to_int_clamped(0, 119)
  inside = paper.reached_from(paper.only(paper.cell(x, y)))

  // The click is where the ball fits, if it fits anywhere.
  areas = Areas(paper, Ball { size })
  click = points(inside.intersection(areas.open)).first() else Point { x, y }
  expect points(areas.at(paper.cell(click.x, click.y))) == points(inside)
}

test "a sharp tip is filled to its end, whichever way it points" (seed: u32) {
  var rng = random.new(seed)
  expect_tip_filled(rng.float() * 360.0, 1.5 + rng.float() * 12.0, 1 + rng.below(20))
}

test "the pixel grid doesn't pinch off a slender tip" {
  for degrees in 0..90 { expect_tip_filled(F64(degrees), 1.8, 3) }
}

// Paper between two lines that only converge, from `root` pixels apart at the left to nothing. It
// starts at a slope, and may bend.
fn slender_hair(edit rng: random.Rng, root: F64) -> Mask {
  length = 200 + rng.below(1_000)
  slope = if rng.chance(0.8) { 0.06 * rng.float() } else { 0.9 + 0.2 * rng.float() }
  bend = if rng.chance(0.5) { 0.0 } else { 0.1 * rng.float() / F64(length) }
  top = root + rng.float()
  height = (2.0 * top + F64(length) * (slope + bend * F64(length))).to_int_clamped(1, 2_000)
  mask_of(length, height, (x, y) => {
    along = F64(x)
    below = F64(y) - top - along * (slope + bend * along)
    across = below / (1.0 + (slope + 2.0 * bend * along).powi(2)).sqrt()
    across.abs() < root / 2.0 * (1.0 - along / F64(length))
  })
}

type HairSize = Int where 2 <= it <= 16

test "where two lines only converge, a click at the root fills all between them" (
  seed: u32,
  size: HairSize,
) {
  var rng = random.new(seed)

  // The ball may have plenty of play at the root, or none.
  paper = slender_hair(edit rng, F64(size) + 4.0 * rng.float().powi(2))
  ball = Ball { size }
  root = points(ball.positions(paper)).min_by(at => at.x) else return
  clicked = paper.only(paper.cell(root.x, root.y))
  areas = Areas(paper, ball)
  hair = paper.reached_from(clicked)
  expect points(hair.without(areas.at(paper.cell(root.x, root.y)))).size == 0
  expect areas.at_each(clicked).words == hair.words and areas.within(hair).words == hair.words
}

test "clicks on neighboring areas leave no seam, and don't overlap" (seed: u32, size: SmallSize) {
  paper = sketch_or_maze(seed, size)
  areas = Areas(paper, Ball { size })
  var painted = Set<Point>()
  for click in points(areas.open) + points(areas.narrow) {
    if painted.has(click) { continue }
    filled = areas.pixels_at(click)
    expect filled.has(click) and not painted.has_any(filled)
    painted.add_all(filled)
  }

  expect painted == Set.of(points(paper))
}

const broken_strand = """
  #########################
  .........................
  .........................
  ...s.....................
  .........................
  .........................
  ###########..############
  .........................
  .........................
  .........................
  .........................
  .........................
  .........................
  .........................
  .........................
  .........................
  .........................
  """

test "paint doesn't leak into or out of a strand that's too thin for the ball" {
  paper = marked(broken_strand, ".s")
  areas = Areas(paper, Ball { size: each(4, 5, 8, 30) })
  strand = areas.pixels_at(Point { x: 3, y: 3 })
  room = areas.pixels_at(Point { x: 12, y: 12 })
  for at in points(paper) {
    if at.y < 6 { expect strand.has(at) and not room.has(at) }
    if at.y > 6 { expect room.has(at) and not strand.has(at) }
  }
}

test "a click in a tip fills just the tip" {
  picture = """
    .....######
    .....tttttt
    .....######
    .....######
    .....######
    """

  areas = Areas(marked(picture, ".t"), Ball { size: 3 })
  expect areas.pixels_at(Point { x: 9, y: 1 }) == Set.of(points(marked(picture, "t")))
}

test "a speck is thin and enclosed, and the ball doesn't fit there" (seed: u32, size: SmallSize) {
  paper = if seed % 2 == 0 { sketch(seed) } else { scattered(seed) }
  bare = Set.of(points(paper))
  specks = Set.of(points(Areas(paper, Ball { size }).specks().pixels))
  for speck in specks {
    expect beside(speck).any(next => not bare.has(next))
    expect beside(speck).all(next => specks.has(next) or not bare.has(next))
    expect not bare.has_all(Set.of(pixels_under_ball(speck, size)))
  }
}

test "a spot with no room to roll is kept clear if its gap is 4 pixels narrower than it" {
  size = each(5..14)
  side = size + each(0, 1)
  gap = side - 4
  paper = mask_of(40, 40, (x, y) => {
    if x < 20 {
      true
    } else if x == 20 {
      12 <= y < 12 + gap
    } else {
      x <= 20 + side and 10 <= y < 10 + side
    }
  })

  filled = Areas(paper, Ball { size }).pixels_at(Point { x: 10, y: 10 })
  expect filled.all(at => at.x <= 21)
}

test "a click in a tip that opens out in two places fills all of that tip" {
  picture = """
    .....#####
    .....ttttt
    .....####t
    .....####t
    .....ttttt
    .....#####
    """

  tip = points(marked(picture, "t"))
  areas = Areas(marked(picture, ".t"), Ball { size: 3 })
  for click in tip { expect areas.pixels_at(click) == Set.of(tip) }
}

test "a thin strand stands alone if it's half as wide again as its gap, and 4 pixels wider" {
  (gap, width, is_alone) =
    each((1, 3, false), (1, 5, true), (3, 7, true), (11, 15, false), (11, 17, true))
  paper =
    mask_of(71, 40, (x, y) => x < 40 or (y - 20).abs() <= if x == 40 { gap / 2 } else { width / 2 })
  filled = Areas(paper, Ball { size: 25 }).pixels_at(Point { x: 20, y: 20 })
  expect filled.has(Point { x: 60, y: 20 }) != is_alone
}

test "a tip that swells by less than an unsteady hand would make it is still a tip" {
  picture = """
    .........#####.###
    .........####...##
    ..................
    .........####...##
    .........#####.###
    """

  paper = marked(picture, ".")
  expect Areas(paper, Ball { size: 5 }).pixels_at(Point { x: 4, y: 2 }) == Set.of(points(paper))
}

test "a cross-shaped spot where the ball can move a pixel each way is an open area" {
  paper = mask_of(20, 9, (x, y) => {
    (across, down) = ((x - 12).abs(), (y - 4).abs())
    x < 9 or (x == 9 and y == 4) or (max(across, down) <= 2 and across + down < 4)
  })

  areas = Areas(paper, Ball { size: 3 })
  expect areas.open.has(paper.cell(12, 4))
  expect not areas.pixels_at(Point { x: 4, y: 4 }).has(Point { x: 12, y: 4 })
}

// A ring of ink in the middle of a canvas that has room for the ball all around it. `opening`
// starts at the ring's center, and erases the ink that it crosses.
fn broken_ring(side: Int, radius: F64, opening: Stroke) -> Mask {
  erased = paper_around([opening], side, side).inverted()
  erased.union(mask_of(side, side, (x, y) => {
    away = ((F64(x) - opening.x).powi(2) + (F64(y) - opening.y).powi(2)).sqrt()
    not (radius <= away < radius + 2.0)
  }))
}

test "with a gap size of 28, paint doesn't pass a gap of 20 into a round eye that's 28 wide" {
  paper = broken_ring(100, 14.5, Stroke.heading((50.5, 50.5), 0.0, 99.0, 20.0))
  filled = Areas(paper, Ball { size: 28 }).pixels_at(Point { x: 15, y: 15 })
  expect not filled.has(Point { x: 50, y: 50 })
}

type EyeSize = Int where 8 <= it <= 48

test "no spot that holds the ball is painted through a gap that's 4 pixels and a fifth narrower" (
  seed: u32,
  size: EyeSize,
) {
  var rng = random.new(seed)
  middle = 3 * size / 2 + 6
  center = F64(middle) + if size % 2 == 0 { 0.5 } else { 0.0 }
  radius = F64(size + 1) / 2.0 + rng.float().powi(4)

  // The pixel grid can make the gap up to a pixel wider than this.
  gap = min(F64(size - 4), F64(size) * 0.8) - 1.0
  opening = Stroke.heading((center, center), rng.float() * 360.0, 99.0, gap)
  paper = broken_ring(2 * middle + 1, radius, opening)
  areas = Areas(paper, Ball { size })
  (inside, outside) = (paper.cell(middle, middle), paper.cell(size / 2, size / 2))
  expect not areas.at(outside).has(inside) and not areas.at(inside).has(outside)
}

// Every area with its tips, found by a click on each. A tip is never the first to be clicked.
fn Areas.clicked_one_by_one(self) -> List<Mask> {
  var found = List<Mask>(), painted = @paper.blank()
  for click in points(@open) + points(@narrow) {
    cell = @paper.cell(click.x, click.y)
    if painted.has(cell) { continue }
    area = @at(cell)
    painted = painted.union(area)
    found.push(area)
  }

  found
}

// A sketch, a maze, or grainy paper with many small areas.
fn any_paper(seed: u32, size: Int) -> Mask {
  if seed % 3 == 0 { scattered(seed / 3).inverted() } else { sketch_or_maze(seed / 3, size) }
}

test "a loop takes just the areas that it has all of, down to the last pixel" (
  seed: u32,
  size: SmallSize,
) {
  var rng = random.new(seed)
  paper = any_paper(seed, size)
  areas = Areas(paper, Ball { size })
  clicked = areas.clicked_one_by_one()
  for _ in 0..6 {
    // Each area is left out, or is inside, or is inside but for one pixel.
    var inside = if rng.chance(0.5) { paper.inverted() } else { paper.blank() }
    var expected = paper.blank()
    for area in clicked {
      choice = rng.below(4)
      if choice > 0 { inside = inside.union(area) }
      if choice > 1 { expected = expected.union(area) }
      if choice == 1 {
        pixels = points(area)
        stray = pixels[rng.below(pixels.size)]
        inside.remove(paper.cell(stray.x, stray.y))
      }
    }

    expect points(areas.within(inside)) == points(expected)
  }
}

// With a ball of size 2, the pixel where these rooms meet is a position in one, but it's the
// other's.
const rooms_that_share_a_corner = """
  aaa##
  aaa##
  aaabb
  ##bbb
  ##bbb
  """

test "a pixel that two areas can cover is only missed by the one that a click gives it to" {
  paper = marked(rooms_that_share_a_corner, "ab")
  inside = paper.without(paper.only(paper.cell(2, 2)))
  expect points(Areas(paper, Ball { size: 2 }).within(inside))
    == points(marked(rooms_that_share_a_corner, "b"))
}

fn Areas.expect_same_as_clicks(self, clicks: [Point]) {
  var clicked = @paper.blank(), expected = @paper.blank()
  for click in clicks {
    clicked.add(@paper.cell(click.x, click.y))
    expected = expected.union(@at(@paper.cell(click.x, click.y)))
  }

  expect points(@at_each(clicked)) == points(expected)
}

test "many clicks at once fill what they would one at a time" (seed: u32, size: SmallSize) {
  var rng = random.new(seed)
  areas = Areas(any_paper(seed, size), Ball { size })
  (bare, narrow) = (points(areas.paper), points(areas.narrow))
  for count in [0, 1, 1, 2, 3, 8] {
    var clicks = List<Point>()
    for _ in 0..count {
      if rng.choice(if rng.chance(0.7) { narrow } else { bare }) is some(click) {
        clicks.push(click)
      }
    }

    areas.expect_same_as_clicks(clicks)
  }
}

test "a tip ends at the tip of another area, and not at another of its own area's" {
  paper = marked(
    """
      .....#######.....
      .................
      .....#######.....
      ........####.....
      .....##.####.....
      ........####.....
      .....#######.....
      """,
    ".",
  )

  areas = Areas(paper, Ball { size: 3 })
  for click in points(paper) { areas.expect_same_as_clicks([click]) }
  areas.expect_same_as_clicks(points(areas.narrow))
}

type LargeSize = Int where 8 <= it <= 70

test "gestures agree with clicks on a larger drawing, with a larger ball" (
  seed: u32,
  size: LargeSize,
) {
  var rng = random.new(seed)
  (width, height) = (60 + rng.below(90), 60 + rng.below(90))
  strokes = List.filled_by(2 + rng.below(12), _ => {
    from = (rng.float() * F64(width), rng.float() * F64(height))
    Stroke.heading(from, rng.float() * 360.0, 100.0 * rng.float(), 1.0 + rng.float())
  })

  paper = paper_around(strokes, width, height)
  areas = Areas(paper, Ball { size })

  // A random loop seldom holds a whole area, so this takes what's outside one.
  cut = random_path(edit rng, paper)
  inside = enclosed_by(cut, paper).inverted()
  var enclosed = paper.blank()
  for area in areas.clicked_one_by_one() {
    if area.without(inside).is_empty() { enclosed = enclosed.union(area) }
  }

  expect areas.within(inside).words == enclosed.words

  // This keeps just a few of the touched pixels, so that the clicks don't take long.
  areas.expect_same_as_clicks(
    points(touched_by(cut, paper).intersection(paper)).filter(_ => rng.chance(0.03))
  )
}

test "the other open areas and their tips are what clicks in them fill" (
  seed: u32,
  size: SmallSize,
) {
  paper = any_paper(seed, size)
  areas = Areas(paper, Ball { size })
  var filled = paper.blank()
  for at in plain_places(paper, size).flat_map(place => place.pixels.keys()) {
    click = paper.cell(at.x, at.y)
    if not filled.has(click) { filled = filled.union(areas.at(click)) }
  }

  var rng = random.new(seed)
  density = each(0.02, 1.0)
  asked = mask_of(paper.width, paper.height, (_, _) => rng.chance(density))
  some_clicks = mask_of(paper.width, paper.height, (_, _) => rng.chance(0.003))
  for region in [paper.blank(), areas.at_each(some_clicks)] {
    expect points(areas.others_among(asked, region))
      == points(filled.intersection(asked).without(region))
  }
}
