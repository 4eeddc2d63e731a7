import random
import ./samples {
  mask_of, path_of, plain_grown, plain_places, points, random_path, sketch_or_maze,
}
import ./tests/drawings {
  Action, Drawing, SmallGap, after_click, broken_wall, drag, gap_between, lasso, loop_to, red,
  red_everywhere, three_rooms, two_rooms,
}

test "paint covers faint ink, and stops at a line" {
  expect after_click(two_rooms) == """
    ooo+#+-..
    ooo+#+-..
    ooo+#+-..
    """
}

// One row that goes from bare paper to solid ink, so that each pixel's opacity is its x.
fn ramp(tolerance: Int, clicked: Int) -> Drawing {
  click = Click { x: clicked, y: 0, gap: 0, tuck: 0 }
  Drawing { ..Drawing.of(256, 1, click, (x, _) => u8(x)), tolerance: u8(tolerance) }
}

test "the caller's tolerance is the most ink that's painted over, or that can be clicked" {
  for tolerance in 0..=255 {
    for clicked in [0, tolerance] {
      expect ramp(tolerance, clicked).fill().painted.bounds()
        == Rect { right: tolerance + 1, bottom: 1 }
    }

    if tolerance < 255 { expect ramp(tolerance, tolerance + 1).fill() fails :on_ink }
  }
}

test "the smallest canvases are filled, whatever the gap size" {
  picture = each("*", "*.", "*\n.", "*.\n..", "...\n.*.\n...")
  gap = each(0, 1, 2, 3, u32.max_value())
  expect after_click(picture, gap, usual_tuck) == picture.replace(".", "o").replace("*", "o")
}

test "the selection clips the paint, and isn't a wall" {
  selection = Drawing("""
    #.-######
    #.-######
    ...######
    """)

  expect after_click(two_rooms, paint: Paint { color: red, selection: selection.plane() }) == """
    o.o+#+-..
    o*o+#+-..
    ..-+#+-..
    """
}

test "a second click changes nothing" {
  drawing = Drawing(two_rooms)
  var colors = drawing.blank_colors()
  first = fill(drawing.ink(), drawing.click, edit colors, 9, red_everywhere())
  expect first.changed == 9 and first.bounds == Rect { right: 3, bottom: 3 }

  once = copy colors
  expect fill(drawing.ink(), drawing.click, edit colors, 9, red_everywhere()).changed == 0
  expect colors == once
}

test "keeping colors paints just the selected pixels that hold the uncolored value" (seed: u32) {
  var rng = random.new(seed)
  values: List<u32> = [0, 1, red, 0xff000000, u32.max_value()]
  uncolored = values[each(0..5)]
  drawing = Drawing(broken_wall, gap: 4, tuck: usual_tuck)
  selection = Drawing.of(15, 7, drawing.click, (_, _) => u8(rng.below(3)))
  paint = Paint { color: red, selection: selection.plane() }
  before = List.filled_by(15 * 7, _ => values[rng.below(values.size)])

  var plain = drawing.blank_colors(), colors = copy before
  unkept = fill(drawing.ink(), drawing.click, edit plain, 15, paint)
  kept = fill_keeping(drawing.ink(), drawing.click, edit colors, 15, paint, uncolored)
  expect kept.bounds == unkept.bounds and kept.gaps == unkept.gaps

  var changed = 0
  for at, color in colors {
    expect color == if plain[at] == red and before[at] == uncolored { red } else { before[at] }
    changed += Int(color != before[at])
  }

  expect kept.changed == changed
  expect fill_keeping(drawing.ink(), drawing.click, edit colors, 15, paint, uncolored).changed == 0
}

test "layers can be interleaved and padded, with no padding after the last row" {
  rgba: List<u8> = [9, 9, 9, 0, 99, 99, 99, 255, 77, 99, 99, 99, 0, 99, 99, 99, 0]
  opacity = Plane { bytes: rgba[3..], pixel_step: 4, row_step: 9 }
  ink = Ink { width: 2, height: 2, opacity, tolerance: usual_tolerance }
  var colors: List<u32> = [1, 2, 3, 4, 5]
  _ = fill(ink, Drawing("*").click, edit colors, 3, red_everywhere())
  expect colors == [red, 2, 3, red, red]
}

test "a bad call says what's wrong, and paints nothing" {
  drawing = Drawing(two_rooms)
  ink = drawing.ink()
  click = drawing.click
  var colors = drawing.blank_colors()

  for width in [0, -1, Int.max_value()] {
    expect Region.find(Ink { ..ink, width }, click) fails :bad_canvas_size
  }

  expect Region.find(Ink { ..ink, width: 65_537, height: 65_536 }, click) fails :bad_canvas_size

  for (x, y) in [(-1, 0), (9, 0), (0, 3), (0, Int.min_value())] {
    expect Region.find(ink, Click { ..click, x, y }) fails :off_canvas
  }

  expect fill(ink, Click { ..click, x: 3 }, edit colors, 9, red_everywhere()) fails :on_ink
  expect fill(ink, click, edit colors[1..], 9, red_everywhere()) fails :bad_color_layer
  expect fill(ink, click, edit colors, 8, red_everywhere()) fails :bad_color_layer

  for bad in [
    Plane { ..ink.opacity, bytes: drawing.opacity[1..] },
    Plane { ..ink.opacity, pixel_step: 0 },
    Plane { ..ink.opacity, row_step: 8 },
    Plane { ..ink.opacity, row_step: u32.max_value() },
  ] {
    expect Region.find(Ink { ..ink, opacity: bad }, click) fails :bad_ink_layer
    expect fill(ink, click, edit colors, 9, Paint {
      color: red,
      selection: bad,
    }) fails :bad_selection
  }

  expect colors == drawing.blank_colors()
}

test "a layer whose steps are absurd is refused, however wide the canvas is" {
  drawing = Drawing(two_rooms)

  // This is what a step of -4 becomes.
  opacity = Plane { ..drawing.plane(), pixel_step: u32.max_value() - 3 }
  ink = Ink { ..drawing.ink(), width: each(9, 1 << 25, 1 << 29), opacity }
  expect Region.find(ink, drawing.click) fails :bad_ink_layer
}

test "a lasso fills the room that it goes around, and not the one that it cuts through" {
  drawing = three_rooms(gap: each(6, 30))
  left_room = drawing.fill(lasso(loop_to(30)))
  expect left_room.pixels() == drawing.fill().pixels()
  expect left_room.filled == Filled {
    changed: 403,
    bounds: Rect { right: 21, bottom: 20 },
    gaps: [gap_between(20, 8, 20, 10)],
  }

  var colors = drawing.blank_colors()
  for changed in [403, 0] {
    expect drawing.fill_layer(edit colors, lasso(loop_to(30))).changed == changed
  }
}

test "a lasso's color is tucked as a click's is, even outside the loop" {
  drawing = three_rooms(tuck: usual_tuck)
  expect drawing.fill(lasso(loop_to(30))).pixels() == drawing.fill().pixels()
  expect drawing.fill(lasso(loop_to(30))).filled.changed == 420
  expect drawing.fill(lasso(loop_to(each(40, 50)))).pixels()
    == points(mask_of(62, 20, (x, _) => x <= 41))
}

test "a lasso's loop isn't a wall" {
  expect three_rooms(gap: 0).fill(lasso(loop_to(30))).is_nothing()
}

test "pixels on the loop are inside it, whichever way and however often it goes around" {
  edge: List<(Int, Int)> = [(42, 0), (61, 0), (61, 19), (42, 19)]
  for path in [edge, edge.reversed(), edge + edge] {
    expect three_rooms().fill(lasso(path)).pixels() == points(mask_of(62, 20, (x, _) => x >= 42))
  }

  expect three_rooms().fill(lasso([(43, 0), (61, 0), (61, 19), (43, 19)])).is_nothing()
}

test "a corner isn't an area to a lasso, but a drag fills it as a click does" {
  expect three_rooms().fill(lasso([(-2, -2), (3, -2), (3, 3), (-2, 3)])).is_nothing()

  drawing = Drawing { ..three_rooms(), click: Click { x: 0, y: 0, gap: 6, tuck: 0 } }
  expect drawing.fill().pixels() == [Point { x: 0, y: 0 }]
  expect drawing.fill(drag([(0, 0)])).pixels() == [Point { x: 0, y: 0 }]
}

test "a drag fills each room that it touches, and passes over ink and what's off the canvas" {
  across = three_rooms().fill(drag([(30, 5), (90, 5)]))
  expect across.pixels() == points(mask_of(62, 20, (x, _) => x > 20 and x != 41))
  expect across.filled.changed == 800 and across.filled.gaps == [gap_between(21, 8, 21, 10)]

  over = three_rooms().fill(drag([(5, 5), (5, -9), (50, -9), (50, 5)]))
  expect over.pixels().all(at => at.x <= 20 or at.x >= 42)
  expect over.filled.changed == 803 and over.filled.gaps == [gap_between(20, 8, 20, 10)]

  expect three_rooms(tuck: each(0, usual_tuck)).fill(drag([(41, 2), (41, 17)])).is_nothing()
}

test "a drag that passes midway between two pixels touches both" {
  (picture, changed) = each(("#.#\n###", 1), ("###\n#.#", 1), ("###\n.##", 0))
  expect Drawing(picture).fill(drag([(0, 0), (2, 1)])).filled.changed == changed
}

test "a lasso can fill the rooms around one that's been colored" {
  blue: u32 = 0xffff0000
  drawing = three_rooms()
  middle = Click { ..drawing.click, x: 30 }
  var before = drawing.blank_colors()
  _ = fill(drawing.ink(), middle, edit before, 62, red_everywhere())

  top_half = Drawing.of(62, 20, middle, (_, y) => u8(y < 10))
  (is_kept, is_selected, changed) =
    each((true, false, 803), (true, true, 402), (false, false, 1_203))
  paint = Paint { color: blue, selection: if is_selected { top_half.plane() } else { none } }
  var colors = copy before
  uncolored: u32? = if is_kept { 0 } else { none }
  expect drawing.fill_layer(edit colors, lasso(loop_to(70)), paint: paint, uncolored: uncolored)
    == Filled { changed, bounds: Rect { right: 62, bottom: 20 }, gaps: [] }
  expect colors.count(color => color == red) == if is_kept { 400 } else { 0 }

  again = fill_keeping(drawing.ink(), middle, edit before, 62, paint, 0)
  expect again.changed == 0 and again.gaps == [gap_between(21, 8, 21, 10)]
}

test "a bad gesture says what's wrong, and paints nothing" {
  tool = each(Tool.all)
  drawing = three_rooms()
  var colors = drawing.blank_colors()
  expect drawing.fill_layer(edit colors, :gesture(tool, [])) fails :no_points
  for far in [536_870_913, -536_870_913, Int.max_value(), Int.min_value()] {
    for point in [(far, 0), (0, far)] {
      for path in [[point], loop_to(70) + [point]] {
        expect drawing.fill_layer(edit colors, :gesture(tool, path_of(path))) fails :point_too_far
      }
    }
  }

  // The layers are checked even if the gesture finds nothing.
  gesture = Action.gesture(tool, path_of(if each(false, true) { loop_to(70) } else { [(-9, -9)] }))
  expect Drawing { ..drawing, height: 0 }.fill_layer(edit colors, gesture) fails :bad_canvas_size
  expect Drawing { ..drawing, height: 21 }.fill_layer(edit colors, gesture) fails :bad_ink_layer
  expect drawing.fill_layer(edit colors[1..], gesture) fails :bad_color_layer
  paint = Paint { color: red, selection: Plane { ..drawing.plane(), pixel_step: 0 } }
  expect drawing.fill_layer(edit colors, gesture, paint: paint) fails :bad_selection
  expect colors == drawing.blank_colors()
}

test "a gesture's points can be as far as 2^29 from zero" {
  far = 536_870_912
  expect three_rooms().fill(drag([(-far, 5), (far, 5)])).filled.changed == 1_203
  expect three_rooms()
      .fill(lasso([(-far, -far), (far, -far), (far, far), (-far, far)])).filled.changed
    == 1_203
}

fn expect_drag_matches_clicks(seed: u32, gap: u32, tuck: u32) {
  var rng = random.new(seed)
  paper = sketch_or_maze(seed, gap)
  drawing = Drawing.grainy(paper, Click { x: 0, y: 0, gap, tuck }, edit rng)
  path = random_path(edit rng, paper)
  touched = touched_by(path, paper).intersection(paper)
  var colors = drawing.blank_colors()
  for at in points(touched) { _ = drawing.clicked_at(at.x, at.y).fill_layer(edit colors) }

  // A drag tucks from a speck that it touches, where another click would creep through it. So the
  // tuck's depth can run out in other places, and then only the rest of the paper is the same.
  specks = Areas(paper, ball_for(gap)).specks()
  is_exact = tuck == 0 or touched.intersection(specks).is_empty()
  compared = if is_exact { paper.blank().inverted() } else { paper.without(specks).union(touched) }
  expect drawing.fill(:gesture(:drag, path))
      .pixels()
      .filter(at => compared.has(paper.cell(at.x, at.y)))
    == points(compared).filter(at => colors[at.y * paper.width + at.x] == red)
}

test "a drag paints what its clicks would, with their tucks" (seed: u32, gap: SmallGap) {
  expect_drag_matches_clicks(seed, gap, each(0, usual_tuck))
}

test "a drag over specks in grainy ink paints the paper that its clicks would" {
  expect_drag_matches_clicks(4_024_833_777, 3, usual_tuck)
}

// Solid ink, but for the square of paper from (10, 10) to (19, 19).
fn one_room(tuck: u32 = 0) -> Drawing {
  Drawing.of(30, 30, Click { x: 15, y: 15, gap: 6, tuck }, (x, y) => {
    if 10 <= x < 20 and 10 <= y < 20 { 0 } else { 255 }
  })
}

test "a spread takes each pixel within its distance, and the bounds include it" {
  (spread, changed, margin) = each(
    (0, 100, 10),
    (1, 140, 9),
    (2, 184, 8),
    (3, 236, 7),
    (5, 360, 5),
    (12, 860, 0),
    (4_294_967_295, 900, 0),
  )

  bounds = Rect { left: margin, top: margin, right: 30 - margin, bottom: 30 - margin }
  expect one_room().fill(spread: u32(spread)).filled == Filled { changed, bounds, gaps: [] }
  expect Region.find_spreading(one_room().ink(), one_room().click, u32(spread)).bounds() == bounds
}

test "a distance of exactly the spread counts" {
  painted = one_room().fill(spread: 5).pixels()
  expect painted.has(Point { x: 7, y: 6 }) and not painted.has(Point { x: 6, y: 6 })
}

test "a spread starts from where the tuck ends" {
  expect one_room(tuck: 2).fill().filled.changed == 184
  expect one_room(tuck: 2).fill(spread: 1).filled.changed == 232
}

test "a click on ink is refused, though the spread would reach paper" {
  drawing = Drawing { ..one_room(), click: Click { ..one_room().click, x: 9 } }
  expect drawing.fill(spread: 3) fails :on_ink
}

test "the selection limits the paint after the spread" {
  selection = Drawing.of(30, 30, one_room().click, (x, _) => u8(x < 10))
  painted =
    one_room().fill(spread: 3, paint: Paint { color: red, selection: selection.plane() }).pixels()
  expect painted.size == 38 and painted.all(at => at.x < 10)
}

test "a spread covers a pinhole that the tuck leaves" {
  var tucking = one_room(usual_tuck), spreading = one_room()
  tucking.opacity[15 * 30 + 22] = 0
  spreading.opacity[15 * 30 + 22] = 0
  pinhole = Point { x: 22, y: 15 }
  expect tucking.fill().pixels().size == 899 and not tucking.fill().pixels().has(pinhole)
  expect spreading.fill(spread: 3).pixels().size == 236
    and spreading.fill(spread: 3).pixels().has(pinhole)
}

test "a spread goes past the middle of a line, and over colors unless they're kept" {
  blue = Paint { color: 0xffff0000, selection: none }
  left = Click { x: 5, y: 5, gap: 6, tuck: usual_tuck }
  drawing = Drawing.of(46, 20, left, (x, _) => if 19 <= x <= 26 { 255 } else { 0 })
  expect drawing.fill().pixels() == points(mask_of(46, 20, (x, _) => x <= 22))
  expect drawing.fill(spread: 3).pixels() == points(mask_of(46, 20, (x, _) => x <= 25))

  (is_kept, changed, first_blue) = each((false, 520, 20), (true, 400, 26))
  uncolored: u32? = if is_kept { 0 } else { none }
  var colors = drawing.blank_colors()
  _ = fill_spreading(drawing.ink(), left, 3, edit colors, 46, red_everywhere(), none)
  right = Click { ..left, x: 40 }
  expect fill_spreading(drawing.ink(), right, 3, edit colors, 46, blue, uncolored).changed
    == changed
  expect colors
    == List.filled_by(46 * 20, at => if at % 46 < first_blue { red } else { blue.color })
}

test "a spread leaves other open areas and their corners, behind a gap or an unbroken line" {
  near = three_rooms().fill(spread: each(3, 20))
  expect near.pixels() == points(mask_of(62, 20, (x, _) => x <= 20))
  expect near.filled.bounds == Rect { right: 21, bottom: 20 }
  expect near.filled.gaps == [gap_between(20, 8, 20, 10)]

  // It still takes the ink beyond them.
  expect three_rooms().fill(spread: u32.max_value()).pixels()
    == points(mask_of(62, 20, (x, _) => x <= 20 or x == 41))
}

test "a spread takes a strand that's too thin for the ball, even if it leads to an open area" {
  // The strand is columns 21 to 27, and each of its walls has a break of one pixel.
  drawing = Drawing.of(49, 20, Click { x: 5, y: 5, gap: 12, tuck: 0 }, (x, y) => {
    if (x == 20 or x == 28) and y != 10 { 255 } else { 0 }
  })

  expect drawing.fill().filled.bounds.right == 21
  expect drawing.fill(spread: 6).pixels().count(at => at.x == 25) == 20
}

test "a lasso and a drag spread as a click does" {
  clicked = one_room().fill(spread: 3)
  expect one_room().fill(lasso([(10, 10), (19, 10), (19, 19), (10, 19)]), spread: 3) == clicked
  expect one_room().fill(drag([(0, 15), (15, 15)]), spread: 3) == clicked
}

test "a gesture that finds nothing has nothing to spread, and a bad one is still refused" {
  (tool, spread) = (each(Tool.all), each(3, u32.max_value()))
  expect one_room().fill(:gesture(tool, path_of([(0, 8), (15, 8)])), spread).is_nothing()
  expect one_room().fill(:gesture(tool, []), spread) fails :no_points
  expect one_room().fill(:gesture(tool, path_of([(536_870_913, 0)])), spread) fails :point_too_far
}

test "a gesture's spread leaves the rooms that it doesn't enclose or touch" {
  action = each(lasso(loop_to(50)), drag([(5, 5), (30, 5)]))
  expect three_rooms().fill(action, spread: each(3, u32.max_value())).pixels()
    == points(mask_of(62, 20, (x, _) => x <= 41))
}

// The paper that clicks fill with no tuck, wherever the ball has play or can roll a long way.
fn Drawing.open_areas_with_tips(self) -> Mask {
  var found = Mask.new(@width, @height)
  for at in plain_places(@ink().paper(), @click.gap).flat_map(place => place.pixels.keys()) {
    if found.has(found.cell(at.x, at.y)) { continue }
    click = Click { x: at.x, y: at.y, gap: @click.gap, tuck: 0 }
    found = found.union(Drawing { ..self, click }.fill().painted)
  }

  found
}

test "a spread adds all that's near but for other open areas, and keeps the gaps" (
  seed: u32,
  gap: SmallGap,
) {
  var rng = random.new(seed)
  paper = sketch_or_maze(seed, gap)
  clicked = rng.choice(points(paper)) else panic("each drawing has paper")
  click = Click { x: clicked.x, y: clicked.y, gap, tuck: u32(rng.below(4)) }
  drawing = Drawing.grainy(paper, click, edit rng)
  spread = if rng.chance(0.1) { u32.max_value() } else { u32(rng.below(12)) }
  path = random_path(edit rng, paper)
  actions: List<Action> = [:click, :gesture(:lasso, path), :gesture(:drag, path)]
  action = actions[rng.below(3)]
  (before, after) = (drawing.fill(action), drawing.fill(action, spread))

  region = before.painted
  expected = plain_grown(region, spread).without(drawing.open_areas_with_tips()).union(region)
  expect after.pixels() == points(expected)
  expect after.filled.bounds == expected.bounds() and after.filled.gaps == before.filled.gaps
}
