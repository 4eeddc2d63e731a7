// Which pixels a spread adds, and which it leaves.
import random
import ../bucket { Click, Filled, Region, Tool, fill_spreading, usual_tuck }
import ../layers { Paint }
import ../mask { Mask, Point, Rect }
import ../samples {
  mask_of, path_of, plain_grown, plain_places, points, random_path, sketch_or_maze,
}
import ./drawings {
  Action, Drawing, SmallGap, drag, gap_between, lasso, loop_to, red, red_everywhere, three_rooms,
}

// Solid ink, but for the square of paper from (10, 10) to (19, 19).
fn one_room(tuck: u32 = 0) -> Drawing {
  Drawing.of(30, 30, Click { x: 15, y: 15, gap: 6, tuck }, (x, y) => {
    if 10 <= x < 20 and 10 <= y < 20 { 0 } else { 255 }
  })
}

test "a spread takes each pixel within its distance, and the bounds include it" {
  (spread, changed, margin) = each(
    (0, 100, 10),
    (1, 140, 9),
    (2, 184, 8),
    (3, 236, 7),
    (5, 360, 5),
    (12, 860, 0),
    (4_294_967_295, 900, 0),
  )

  bounds = Rect { left: margin, top: margin, right: 30 - margin, bottom: 30 - margin }
  expect one_room().fill(spread: u32(spread)).filled == Filled { changed, bounds, gaps: [] }
  expect Region.find_spreading(one_room().ink(), one_room().click, u32(spread)).bounds() == bounds
}

test "a distance of exactly the spread counts" {
  painted = one_room().fill(spread: 5).pixels()
  expect painted.has(Point { x: 7, y: 6 }) and not painted.has(Point { x: 6, y: 6 })
}

test "a spread starts from where the tuck ends" {
  expect one_room(tuck: 2).fill().filled.changed == 184
  expect one_room(tuck: 2).fill(spread: 1).filled.changed == 232
}

test "a click on ink is refused, though the spread would reach paper" {
  drawing = Drawing { ..one_room(), click: Click { ..one_room().click, x: 9 } }
  expect drawing.fill(spread: 3) fails :on_ink
}

test "the selection limits the paint after the spread" {
  selection = Drawing.of(30, 30, one_room().click, (x, _) => u8(x < 10))
  painted =
    one_room().fill(spread: 3, paint: Paint { color: red, selection: selection.plane() }).pixels()
  expect painted.size == 38 and painted.all(at => at.x < 10)
}

test "a spread covers a pinhole that the tuck leaves" {
  var tucking = one_room(usual_tuck), spreading = one_room()
  tucking.opacity[15 * 30 + 22] = 0
  spreading.opacity[15 * 30 + 22] = 0
  pinhole = Point { x: 22, y: 15 }
  expect tucking.fill().pixels().size == 899 and not tucking.fill().pixels().has(pinhole)
  expect spreading.fill(spread: 3).pixels().size == 236
    and spreading.fill(spread: 3).pixels().has(pinhole)
}

test "a spread goes past the middle of a line, and over colors unless they're kept" {
  blue = Paint { color: 0xffff0000, selection: none }
  left = Click { x: 5, y: 5, gap: 6, tuck: usual_tuck }
  drawing = Drawing.of(46, 20, left, (x, _) => if 19 <= x <= 26 { 255 } else { 0 })
  expect drawing.fill().pixels() == points(mask_of(46, 20, (x, _) => x <= 22))
  expect drawing.fill(spread: 3).pixels() == points(mask_of(46, 20, (x, _) => x <= 25))

  (is_kept, changed, first_blue) = each((false, 520, 20), (true, 400, 26))
  uncolored: u32? = if is_kept { 0 } else { none }
  var colors = drawing.blank_colors()
  _ = fill_spreading(drawing.ink(), left, 3, edit colors, 46, red_everywhere(), none)
  right = Click { ..left, x: 40 }
  expect fill_spreading(drawing.ink(), right, 3, edit colors, 46, blue, uncolored).changed
    == changed
  expect colors
    == List.filled_by(46 * 20, at => if at % 46 < first_blue { red } else { blue.color })
}

test "a spread leaves other open areas and their corners, behind a gap or an unbroken line" {
  near = three_rooms().fill(spread: each(3, 20))
  expect near.pixels() == points(mask_of(62, 20, (x, _) => x <= 20))
  expect near.filled.bounds == Rect { right: 21, bottom: 20 }
  expect near.filled.gaps == [gap_between(20, 8, 20, 10)]

  // It still takes the ink beyond them.
  expect three_rooms().fill(spread: u32.max_value()).pixels()
    == points(mask_of(62, 20, (x, _) => x <= 20 or x == 41))
}

test "a spread takes a strand that's too thin for the ball, even if it leads to an open area" {
  // The strand is columns 21 to 27, and each of its walls has a break of one pixel.
  drawing = Drawing.of(49, 20, Click { x: 5, y: 5, gap: 12, tuck: 0 }, (x, y) => {
    if (x == 20 or x == 28) and y != 10 { 255 } else { 0 }
  })

  expect drawing.fill().filled.bounds.right == 21
  expect drawing.fill(spread: 6).pixels().count(at => at.x == 25) == 20
}

test "a lasso and a drag spread as a click does" {
  clicked = one_room().fill(spread: 3)
  expect one_room().fill(lasso([(10, 10), (19, 10), (19, 19), (10, 19)]), spread: 3) == clicked
  expect one_room().fill(drag([(0, 15), (15, 15)]), spread: 3) == clicked
}

test "a gesture that finds nothing has nothing to spread, and a bad one is still refused" {
  (tool, spread) = (each(Tool.all), each(3, u32.max_value()))
  expect one_room().fill(:gesture(tool, path_of([(0, 8), (15, 8)])), spread).is_nothing()
  expect one_room().fill(:gesture(tool, []), spread) fails :no_points
  expect one_room().fill(:gesture(tool, path_of([(536_870_913, 0)])), spread) fails :point_too_far
}

test "a gesture's spread leaves the rooms that it doesn't enclose or touch" {
  action = each(lasso(loop_to(50)), drag([(5, 5), (30, 5)]))
  expect three_rooms().fill(action, spread: each(3, u32.max_value())).pixels()
    == points(mask_of(62, 20, (x, _) => x <= 41))
}

// The paper that clicks fill with no tuck, wherever the ball has play or can roll a long way.
fn Drawing.open_areas_with_tips(self) -> Mask {
  var found = Mask.new(@width, @height)
  for at in plain_places(@ink().paper(), @click.gap).flat_map(place => place.pixels.keys()) {
    if found.has(found.cell(at.x, at.y)) { continue }
    click = Click { x: at.x, y: at.y, gap: @click.gap, tuck: 0 }
    found = found.union(Drawing { ..self, click }.fill().painted)
  }

  found
}

test "a spread adds all that's near but for other open areas, and keeps the gaps" (
  seed: u32,
  gap: SmallGap,
) {
  var rng = random.new(seed)
  paper = sketch_or_maze(seed, gap)
  clicked = rng.choice(points(paper)) else panic("each drawing has paper")
  click = Click { x: clicked.x, y: clicked.y, gap, tuck: u32(rng.below(4)) }
  drawing = Drawing.grainy(paper, click, edit rng)
  spread = if rng.chance(0.1) { u32.max_value() } else { u32(rng.below(12)) }
  path = random_path(edit rng, paper)
  actions: List<Action> = [:click, :gesture(:lasso, path), :gesture(:drag, path)]
  action = actions[rng.below(3)]
  (before, after) = (drawing.fill(action), drawing.fill(action, spread))

  region = before.painted
  expected = plain_grown(region, spread).without(drawing.open_areas_with_tips()).union(region)
  expect after.pixels() == points(expected)
  expect after.filled.bounds == expected.bounds() and after.filled.gaps == before.filled.gaps
}
