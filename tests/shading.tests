// The tuck doesn't cross a line to the shading behind it.
import random
import ../bucket { Click, usual_tuck }
import ../samples { mask_of, points }
import ./drawings {
  Action, Drawing, after_click, crease_after_click, drag, lasso, painted_by_depth,
}

test "color doesn't cross an unbroken line to shading, or to the soft edge of a highlight" {
  expect after_click("*..####++++++++++", tuck: usual_tuck) == "ooooo##++++++++++"
  expect after_click("*..%%++++++++++", tuck: usual_tuck) == "oooo%++++++++++"
  expect crease_after_click("*..##+.+####", 3) == "ooooo+.+oooo"
}

test "color covers the near edge of any outline, and none of the paler shading in it" (seed: u32) {
  var rng = random.new(seed)
  shade = 64 + rng.below(160)
  darkest = F64(shade + 32 + rng.below(224 - shade))
  (softness, core) = (0.1 + 3.0 * rng.float(), 1.0 + 3.0 * rng.float())
  tuck = each(usual_tuck, 3, 8, u32.max_value())
  pixels = painted_by_depth(16.0 + 8.0 * rng.float(), tuck, depth => {
    line = darkest * (min(depth, 2.0 * softness + core - depth) / softness).clamp(0.0, 1.0)
    if depth > softness { max(line, F64(shade)) } else { line }
  })

  for (depth, is_painted) in pixels {
    if depth < min(softness - 1.0, F64(tuck) / 2.0) { expect is_painted }
    if depth > softness + core + min(softness, 1.0) { expect not is_painted }
  }
}

// Bare paper, a line from column 30 on, a band of shading, and then bare paper again.
fn shaded_band(line: u8, thickness: Int, band: Int, tuck: u32 = usual_tuck) -> Drawing {
  Drawing.of(130, 40, Click { x: 5, y: 5, gap: 6, tuck }, (x, _) => {
    if x < 30 or x >= 30 + thickness + band { 0 } else if x < 30 + thickness { line } else { 100 }
  })
}

test "color stops in a line that has a band of shading behind it, of any width" {
  drawing = shaded_band(230, 3, each(7..70))
  around = [(-1, -1), (31, -1), (31, 40), (-1, 40)]
  for action in [Action.click, drag([(5, 5)]), lasso(around)] {
    outcome = drawing.fill(action)
    expect outcome.pixels().count(at => at.x <= 30) == 31 * 40
    expect outcome.filled.bounds.right <= 33
  }
}

test "a line holds the shading's side if it's at least 32 more opaque" {
  (line, last_column) = each((132, 31), (131, 33))
  expect shaded_band(u8(line), 3, 97).fill().pixels()
    == points(mask_of(130, 40, (x, _) => x <= last_column))
}

test "pale ink is shading if it's 7 pixels wide, and a crease if it's 6" {
  (band, last_column) = each((7, 31), (6, 61))
  drawing = Drawing.of(130, 40, Click { x: 5, y: 5, gap: 6, tuck: usual_tuck }, (x, _) => {
    if x < 30 { 0 } else if x < 33 { 200 } else if x < 33 + band { 100 } else { 255 }
  })

  expect drawing.fill().pixels() == points(mask_of(130, 40, (x, _) => x <= last_column))
}

test "color never crosses a line to shading, wherever the color from beyond it runs out" (
  seed: u32,
) {
  var rng = random.new(seed)
  shade = 64 + rng.below(160)
  darkest = shade + 32 + rng.below(224 - shade)
  tuck = 1 + rng.below(14)
  thickness = 1.0 + 5.0 * rng.float()
  band = max(F64(tuck) * (0.6 + 0.5 * rng.float()) + 4.0 * rng.float(), 7.0)

  // The line and the band are rings, around bare paper.
  pixels = painted_by_depth(27.0 + rng.float(), u32(tuck), depth => {
    F64(
      if depth < 0.0 or depth >= thickness + band {
        0
      } else if depth < thickness {
        darkest
      } else {
        shade
      }
    )
  })

  expect pixels.count(((depth, is_painted)) => is_painted and depth >= thickness) == 0
}
