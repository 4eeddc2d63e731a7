// The tuck leaves the highlights in solid ink.
import random
import ../bucket { Click, usual_tuck }
import ../samples { points }
import ./drawings {
  Action, Drawing, Pen, any_sharp_tip, crease_after_click, drag, painted_by_depth,
}

test "a highlight in solid ink is left white, and so is a speck that the ball fits" {
  expect crease_after_click("*..##..####", 3) == "ooooo..oooo"
  expect crease_after_click("*..%%%..####", 3) == "oooooo..oooo"
  expect crease_after_click("*..+++..###", 1) == "ooooo+..###"
}

// A square of ink with rows of small highlights in it, and a click outside.
fn dotted_square(opacity: u8) -> Drawing {
  Drawing.of(60, 60, Click { x: 2, y: 2, gap: 6, tuck: usual_tuck }, (x, y) => {
    is_highlight = 16 <= x <= 43 and 16 <= y <= 43 and x % 4 < 2 and y % 4 < 2
    if 10 <= x <= 49 and 10 <= y <= 49 and not is_highlight { opacity } else { 0 }
  })
}

test "ink that's nearly solid guards highlights" {
  drawing = dotted_square(each(255, 254, 240, 224))
  highlights = Set.of(points(drawing.enclosed_paper()))
  expect highlights.size == 196
  for action in [Action.click, drag([(2, 2), (57, 2)])] {
    outcome = drawing.fill(action)
    expect outcome.pixels().count(at => highlights.has(at)) == 0
  }
}

test "ink of opacity 224 is the faintest that guards highlights" {
  expect dotted_square(224).fill().filled.changed == 3_404
  expect dotted_square(223).fill().filled.changed == 3_600
}

test "a highlight of any size and paleness is left, behind 2 pixels of nearly solid ink" (
  seed: u32,
) {
  var rng = random.new(seed)
  (wall, size, palest) = (2.0 + 9.0 * rng.float(), 1.0 + 6.0 * rng.float(), 220.0 * rng.float())

  // The wall's opacity is anything from 224 up, and may be grainy.
  faintest = each(255, 224 + rng.below(32), 224)
  grain = rng.below(256 - faintest)
  pixels = painted_by_depth(wall + size, usual_tuck, depth => {
    highlight = 220.0 - (220.0 - palest) * (depth - wall) / size
    if depth < 0.0 {
      0.0
    } else if depth <= wall {
      F64(faintest + rng.below(grain + 1))
    } else {
      highlight
    }
  })

  for (depth, is_painted) in pixels {
    if depth < 0.5 { expect is_painted }
    if depth > wall { expect not is_painted }
  }
}

test "the background paints no paper inside a nearly solid outline, however sharp its tip" (
  seed: u32,
) {
  var rng = random.new(seed)
  pen = Pen.hard(u8(224 + rng.below(32)))
  hair = any_sharp_tip(edit rng, 2.0 + 3.0 * rng.float(), pen, 6, u32(1 + rng.below(40)))
  expect points(hair.clicked_at(0, 80).fill().painted.intersection(hair.enclosed_paper())) == []
}
