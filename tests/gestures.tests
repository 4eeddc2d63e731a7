// Which areas a lasso or a drag fills.
import random
import ../areas { Areas }
import ../bucket { Click, Filled, ball_for, fill, fill_keeping, usual_tuck }
import ../layers { Paint }
import ../mask { Point, Rect }
import ../paths { touched_by }
import ../samples { mask_of, points, random_path, sketch_or_maze }
import ./drawings {
  Drawing, SmallGap, drag, gap_between, lasso, loop_to, red, red_everywhere, three_rooms,
}

test "a lasso fills the room that it goes around, and not the one that it cuts through" {
  drawing = three_rooms(gap: each(6, 30))
  left_room = drawing.fill(lasso(loop_to(30)))
  expect left_room.pixels() == drawing.fill().pixels()
  expect left_room.filled == Filled {
    changed: 403,
    bounds: Rect { right: 21, bottom: 20 },
    gaps: [gap_between(20, 8, 20, 10)],
  }

  var colors = drawing.blank_colors()
  for changed in [403, 0] {
    expect drawing.fill_layer(edit colors, lasso(loop_to(30))).changed == changed
  }
}

test "a lasso's color is tucked as a click's is, even outside the loop" {
  drawing = three_rooms(tuck: usual_tuck)
  expect drawing.fill(lasso(loop_to(30))).pixels() == drawing.fill().pixels()
  expect drawing.fill(lasso(loop_to(30))).filled.changed == 420
  expect drawing.fill(lasso(loop_to(each(40, 50)))).pixels()
    == points(mask_of(62, 20, (x, _) => x <= 41))
}

test "a lasso's loop isn't a wall" {
  expect three_rooms(gap: 0).fill(lasso(loop_to(30))).is_nothing()
}

test "pixels on the loop are inside it, whichever way and however often it goes around" {
  edge: List<(Int, Int)> = [(42, 0), (61, 0), (61, 19), (42, 19)]
  for path in [edge, edge.reversed(), edge + edge] {
    expect three_rooms().fill(lasso(path)).pixels() == points(mask_of(62, 20, (x, _) => x >= 42))
  }

  expect three_rooms().fill(lasso([(43, 0), (61, 0), (61, 19), (43, 19)])).is_nothing()
}

test "a corner isn't an area to a lasso, but a drag fills it as a click does" {
  expect three_rooms().fill(lasso([(-2, -2), (3, -2), (3, 3), (-2, 3)])).is_nothing()

  drawing = Drawing { ..three_rooms(), click: Click { x: 0, y: 0, gap: 6, tuck: 0 } }
  expect drawing.fill().pixels() == [Point { x: 0, y: 0 }]
  expect drawing.fill(drag([(0, 0)])).pixels() == [Point { x: 0, y: 0 }]
}

test "a drag fills each room that it touches, and passes over ink and what's off the canvas" {
  across = three_rooms().fill(drag([(30, 5), (90, 5)]))
  expect across.pixels() == points(mask_of(62, 20, (x, _) => x > 20 and x != 41))
  expect across.filled.changed == 800 and across.filled.gaps == [gap_between(21, 8, 21, 10)]

  over = three_rooms().fill(drag([(5, 5), (5, -9), (50, -9), (50, 5)]))
  expect over.pixels().all(at => at.x <= 20 or at.x >= 42)
  expect over.filled.changed == 803 and over.filled.gaps == [gap_between(20, 8, 20, 10)]

  expect three_rooms(tuck: each(0, usual_tuck)).fill(drag([(41, 2), (41, 17)])).is_nothing()
}

test "a drag that passes midway between two pixels touches both" {
  (picture, changed) = each(("#.#\n###", 1), ("###\n#.#", 1), ("###\n.##", 0))
  expect Drawing(picture).fill(drag([(0, 0), (2, 1)])).filled.changed == changed
}

test "a lasso can fill the rooms around one that's been colored" {
  blue: u32 = 0xffff0000
  drawing = three_rooms()
  middle = Click { ..drawing.click, x: 30 }
  var before = drawing.blank_colors()
  _ = fill(drawing.ink(), middle, edit before, 62, red_everywhere())

  top_half = Drawing.of(62, 20, middle, (_, y) => u8(y < 10))
  (is_kept, is_selected, changed) =
    each((true, false, 803), (true, true, 402), (false, false, 1_203))
  paint = Paint { color: blue, selection: if is_selected { top_half.plane() } else { none } }
  var colors = copy before
  uncolored: u32? = if is_kept { 0 } else { none }
  expect drawing.fill_layer(edit colors, lasso(loop_to(70)), paint: paint, uncolored: uncolored)
    == Filled { changed, bounds: Rect { right: 62, bottom: 20 }, gaps: [] }
  expect colors.count(color => color == red) == if is_kept { 400 } else { 0 }

  again = fill_keeping(drawing.ink(), middle, edit before, 62, paint, 0)
  expect again.changed == 0 and again.gaps == [gap_between(21, 8, 21, 10)]
}

test "a gesture's points can be as far as 2^29 from zero" {
  far = 536_870_912
  expect three_rooms().fill(drag([(-far, 5), (far, 5)])).filled.changed == 1_203
  expect three_rooms()
      .fill(lasso([(-far, -far), (far, -far), (far, far), (-far, far)])).filled.changed
    == 1_203
}

fn expect_drag_matches_clicks(seed: u32, gap: u32, tuck: u32) {
  var rng = random.new(seed)
  paper = sketch_or_maze(seed, gap)
  drawing = Drawing.grainy(paper, Click { x: 0, y: 0, gap, tuck }, edit rng)
  path = random_path(edit rng, paper)
  touched = touched_by(path, paper).intersection(paper)
  var colors = drawing.blank_colors()
  for at in points(touched) { _ = drawing.clicked_at(at.x, at.y).fill_layer(edit colors) }

  // A drag tucks from a speck that it touches, where another click would creep through it. So the
  // tuck's depth can run out in other places, and then only the rest of the paper is the same.
  specks = Areas(paper, ball_for(gap)).specks().pixels
  is_exact = tuck == 0 or touched.intersection(specks).is_empty()
  compared = if is_exact { paper.blank().inverted() } else { paper.without(specks).union(touched) }
  expect drawing.fill(:gesture(:drag, path))
      .pixels()
      .filter(at => compared.has(paper.cell(at.x, at.y)))
    == points(compared).filter(at => colors[at.y * paper.width + at.x] == red)
}

test "a drag paints what its clicks would, with their tucks" (seed: u32, gap: SmallGap) {
  expect_drag_matches_clicks(seed, gap, each(0, usual_tuck))
}

test "a drag over specks in grainy ink paints the paper that its clicks would" {
  expect_drag_matches_clicks(4_024_833_777, 3, usual_tuck)
}
