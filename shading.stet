// Finds the shading on the ink layer, which holds its own side of a line as paper does.
part of tuck

// Pale ink is shading if it reaches this far to each side of some pixel, its *middle*. Anything
// thinner is a crease between strokes, which would show as a pale streak if it weren't painted.
const shading_radius = 3

// The level at which ink of this opacity counts as shading, if no color has covered it by then.
// It's just below the faintest line that could outline it.
fn shading_level(opacity: u8) -> Int { Int(opacity) + contrast - 1 }

// The middles of the patches of pale ink, each listed at the level of the darkest ink around it.
fn shading_by_level(ink: Mask, window: Rect, opacity: Plane) -> List<List<Cell>> {
  var middles = List.filled(solid + 1, List<Cell>())
  ink.each_in(window.grown(shading_radius), (x, y) => {
    var darkest = opacity.at(x, y)
    for step in 1..=shading_radius {
      if shading_level(darkest) >= solid { return }
      across = max(opacity.at(max(x - step, 0), y), opacity.at(min(x + step, ink.width - 1), y))
      down = max(opacity.at(x, max(y - step, 0)), opacity.at(x, min(y + step, ink.height - 1)))
      darkest = max(darkest, max(across, down))
    }

    level = shading_level(darkest)
    if level < solid { middles[level].push(ink.cell(x, y)) }
  })

  middles
}

// Where the shading of one level holds its side from. That's its unclaimed middles. But a color may
// take a middle and run out before the patch's rim, and then it's what is left of the rim.
fn still_shading(
  middles: [Cell],
  level: Int,
  unclaimed: Mask,
  ink: Mask,
  opacity: Plane,
) -> List<Cell> {
  var found = List<Cell>()
  for middle in middles {
    if unclaimed.has(middle) {
      found.push(middle)
      continue
    }

    at = ink.point(middle)
    for y in [at.y - shading_radius, at.y, at.y + shading_radius] {
      for x in [at.x - shading_radius, at.x, at.x + shading_radius] {
        if not (0 <= x < ink.width and 0 <= y < ink.height) { continue }

        cell = ink.cell(x, y)
        if unclaimed.has(cell) and ink.has(cell) and shading_level(opacity.at(x, y)) <= level {
          found.push(cell)
        }
      }
    }
  }

  found
}
