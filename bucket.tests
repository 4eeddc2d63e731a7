// The layers, the paint and the refusals. The tests of what a fill finds are in tests/, by topic.
import random
import ./samples { path_of }
import ./tests/drawings {
  Action, Drawing, after_click, broken_wall, drag, lasso, loop_to, red, red_everywhere, three_rooms,
  two_rooms,
}

test "paint covers faint ink, and stops at a line" {
  expect after_click(two_rooms) == """
    ooo+#+-..
    ooo+#+-..
    ooo+#+-..
    """
}

// One row that goes from bare paper to solid ink, so that each pixel's opacity is its x.
fn ramp(tolerance: Int, clicked: Int) -> Drawing {
  click = Click { x: clicked, y: 0, gap: 0, tuck: 0 }
  Drawing { ..Drawing.of(256, 1, click, (x, _) => u8(x)), tolerance: u8(tolerance) }
}

test "the caller's tolerance is the most ink that's painted over, or that can be clicked" {
  for tolerance in 0..=255 {
    for clicked in [0, tolerance] {
      expect ramp(tolerance, clicked).fill().painted.bounds()
        == Rect { right: tolerance + 1, bottom: 1 }
    }

    if tolerance < 255 { expect ramp(tolerance, tolerance + 1).fill() fails :on_ink }
  }
}

test "the smallest canvases are filled, whatever the gap size" {
  picture = each("*", "*.", "*\n.", "*.\n..", "...\n.*.\n...")
  gap = each(0, 1, 2, 3, u32.max_value())
  expect after_click(picture, gap, usual_tuck) == picture.replace(".", "o").replace("*", "o")
}

test "the selection clips the paint, and isn't a wall" {
  selection = Drawing("""
    #.-######
    #.-######
    ...######
    """)

  expect after_click(two_rooms, paint: Paint { color: red, selection: selection.plane() }) == """
    o.o+#+-..
    o*o+#+-..
    ..-+#+-..
    """
}

test "a second click changes nothing" {
  drawing = Drawing(two_rooms)
  var colors = drawing.blank_colors()
  first = fill(drawing.ink(), drawing.click, edit colors, 9, red_everywhere())
  expect first.changed == 9 and first.bounds == Rect { right: 3, bottom: 3 }

  once = copy colors
  expect fill(drawing.ink(), drawing.click, edit colors, 9, red_everywhere()).changed == 0
  expect colors == once
}

test "keeping colors paints just the selected pixels that hold the uncolored value" (seed: u32) {
  var rng = random.new(seed)
  values: List<u32> = [0, 1, red, 0xff000000, u32.max_value()]
  uncolored = values[each(0..5)]
  drawing = Drawing(broken_wall, gap: 4, tuck: usual_tuck)
  selection = Drawing.of(15, 7, drawing.click, (_, _) => u8(rng.below(3)))
  paint = Paint { color: red, selection: selection.plane() }
  before = List.filled_by(15 * 7, _ => values[rng.below(values.size)])

  var plain = drawing.blank_colors(), colors = copy before
  unkept = fill(drawing.ink(), drawing.click, edit plain, 15, paint)
  kept = fill_keeping(drawing.ink(), drawing.click, edit colors, 15, paint, uncolored)
  expect kept.bounds == unkept.bounds and kept.gaps == unkept.gaps

  var changed = 0
  for at, color in colors {
    expect color == if plain[at] == red and before[at] == uncolored { red } else { before[at] }
    changed += Int(color != before[at])
  }

  expect kept.changed == changed
  expect fill_keeping(drawing.ink(), drawing.click, edit colors, 15, paint, uncolored).changed == 0
}

test "layers can be interleaved and padded, with no padding after the last row" {
  rgba: List<u8> = [9, 9, 9, 0, 99, 99, 99, 255, 77, 99, 99, 99, 0, 99, 99, 99, 0]
  opacity = Plane { bytes: rgba[3..], pixel_step: 4, row_step: 9 }
  ink = Ink { width: 2, height: 2, opacity, tolerance: usual_tolerance }
  var colors: List<u32> = [1, 2, 3, 4, 5]
  _ = fill(ink, Drawing("*").click, edit colors, 3, red_everywhere())
  expect colors == [red, 2, 3, red, red]
}

test "a bad call says what's wrong, and paints nothing" {
  drawing = Drawing(two_rooms)
  ink = drawing.ink()
  click = drawing.click
  var colors = drawing.blank_colors()

  for width in [0, -1, Int.max_value()] {
    expect Region.find(Ink { ..ink, width }, click) fails :bad_canvas_size
  }

  expect Region.find(Ink { ..ink, width: 65_537, height: 65_536 }, click) fails :bad_canvas_size

  for (x, y) in [(-1, 0), (9, 0), (0, 3), (0, Int.min_value())] {
    expect Region.find(ink, Click { ..click, x, y }) fails :off_canvas
  }

  expect fill(ink, Click { ..click, x: 3 }, edit colors, 9, red_everywhere()) fails :on_ink
  expect fill(ink, click, edit colors[1..], 9, red_everywhere()) fails :bad_color_layer
  expect fill(ink, click, edit colors, 8, red_everywhere()) fails :bad_color_layer

  for bad in [
    Plane { ..ink.opacity, bytes: drawing.opacity[1..] },
    Plane { ..ink.opacity, pixel_step: 0 },
    Plane { ..ink.opacity, row_step: 8 },
    Plane { ..ink.opacity, row_step: u32.max_value() },
  ] {
    expect Region.find(Ink { ..ink, opacity: bad }, click) fails :bad_ink_layer
    expect fill(ink, click, edit colors, 9, Paint {
      color: red,
      selection: bad,
    }) fails :bad_selection
  }

  expect colors == drawing.blank_colors()
}

test "a layer whose steps are absurd is refused, however wide the canvas is" {
  drawing = Drawing(two_rooms)

  // This is what a step of -4 becomes.
  opacity = Plane { ..drawing.plane(), pixel_step: u32.max_value() - 3 }
  ink = Ink { ..drawing.ink(), width: each(9, 1 << 25, 1 << 29), opacity }
  expect Region.find(ink, drawing.click) fails :bad_ink_layer
}

test "a bad gesture says what's wrong, and paints nothing" {
  tool = each(Tool.all)
  drawing = three_rooms()
  var colors = drawing.blank_colors()
  expect drawing.fill_layer(edit colors, :gesture(tool, [])) fails :no_points
  for far in [536_870_913, -536_870_913, Int.max_value(), Int.min_value()] {
    for point in [(far, 0), (0, far)] {
      for path in [[point], loop_to(70) + [point]] {
        expect drawing.fill_layer(edit colors, :gesture(tool, path_of(path))) fails :point_too_far
      }
    }
  }

  // The layers are checked even if the gesture finds nothing.
  gesture = Action.gesture(tool, path_of(if each(false, true) { loop_to(70) } else { [(-9, -9)] }))
  expect Drawing { ..drawing, height: 0 }.fill_layer(edit colors, gesture) fails :bad_canvas_size
  expect Drawing { ..drawing, height: 21 }.fill_layer(edit colors, gesture) fails :bad_ink_layer
  expect drawing.fill_layer(edit colors[1..], gesture) fails :bad_color_layer
  paint = Paint { color: red, selection: Plane { ..drawing.plane(), pixel_step: 0 } }
  expect drawing.fill_layer(edit colors, gesture, paint: paint) fails :bad_selection
  expect colors == drawing.blank_colors()
}

test "a call with several faults names its ink, then its points, its colors and its selection" {
  blank = Drawing.of(10, 10, Click { x: 10, y: 0, gap: 6, tuck: usual_tuck }, (_, _) => 0)
  short = Drawing { ..blank, opacity: List.filled(99, u8(0)) }
  var colors = List.filled(90, u32(0))
  expect short.fill_layer(edit colors, lasso([])) fails :bad_ink_layer
  expect blank.fill_layer(edit colors, lasso([])) fails :no_points
  expect blank.fill_layer(edit colors, drag([(536_870_913, 0)])) fails :point_too_far
  expect blank.fill_layer(edit colors) fails :off_canvas

  paint = Paint { color: red, selection: short.plane() }
  expect blank.fill_layer(edit colors, drag([(1, 1)]), paint: paint) fails :bad_color_layer
  expect colors.all(color => color == 0)
}
