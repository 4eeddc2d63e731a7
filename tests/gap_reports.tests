// Which gaps a fill reports, and where their ends are.
import ../bucket { Click, Filled, Region, fill }
import ../mask { Rect }
import ./drawings {
  Action, Drawing, broken_wall, drag, gap_between, lasso, loop_to, red, red_everywhere, three_rooms,
  two_rooms,
}

test "a gap is reported only if it was closed" {
  expect Drawing(broken_wall, gap: 4).fill().filled.gaps == [gap_between(7, 2, 7, 4)]
  expect Drawing(broken_wall, gap: 3).fill().filled.gaps == []
  expect Drawing(two_rooms, gap: 2).fill().filled.gaps == []
}

test "each gap is reported, including one at the canvas's edge" {
  picture = """
    ..............
    .*............
    ..............
    ..............
    ..............
    ###.#..#####..
    ..............
    ..............
    ..............
    ..............
    ..............
    """

  expect Drawing(picture, gap: 3).fill().filled.gaps
    == [gap_between(3, 5, 3, 5), gap_between(5, 5, 6, 5), gap_between(12, 5, 13, 5)]
}

test "a region has the same bounds and gaps as a fill, with no limit on how many" {
  click = Click { x: 0, y: 0, gap: 2, tuck: 0 }
  drawing = Drawing.of(3_000, 7, click, (x, y) => if y == 3 and x % 2 == 0 { 255 } else { 0 })
  region = Region.find(drawing.ink(), click)
  expect region.gaps() == List.filled_by(1_500, i => gap_between(2 * i + 1, 3, 2 * i + 1, 3))
  expect region.bounds() == Rect { right: 3_000, bottom: 4 }

  var colors = drawing.blank_colors()
  whole = fill(drawing.ink(), click, edit colors, 3_000, red_everywhere())
  expect whole == Filled { changed: 10_500, bounds: region.bounds(), gaps: region.gaps() }
  expect colors.count(color => color == red) == whole.changed
}

test "a gap between two of a gesture's own areas isn't reported" {
  both = Filled { changed: 803, bounds: Rect { right: 41, bottom: 20 }, gaps: [] }
  expect three_rooms().fill(lasso(loop_to(50))).filled == both
  expect three_rooms().fill(drag([(5, 5), (30, 5)])).filled == both
}

test "a gap at a junction ends at the two lines that the fill's edge runs between" {
  drawing = Drawing.of(100, 100, Click { x: 17, y: 17, gap: 31, tuck: 0 }, (x, y) => {
    is_level = (y == 64 and x <= 26) or (y == 44 and x >= 74)
    is_upright = (x == 44 and y <= 42) or (x == 56 and y >= 58)
    if is_level or is_upright { 255 } else { 0 }
  })

  around = [(-1, -1), (60, -1), (60, 70), (-1, 70)]
  for action in [Action.click, drag([(17, 17)]), lasso(around)] {
    outcome = drawing.fill(action)
    expect outcome.filled.changed == 2_841
    expect outcome.filled.gaps == [gap_between(44, 43, 27, 63)]
  }
}

test "an island in the middle of a junction is reported by its farthest pixels" {
  drawing = Drawing.of(60, 60, Click { x: 32, y: 29, gap: 15, tuck: 0 }, (x, y) => {
    is_level = (y == 32 and x <= 18) or (y == 28 and x >= 44)
    is_upright = x == 31 and (y <= 25 or y >= 38)
    if is_level or is_upright { 255 } else { 0 }
  })

  outcome = drawing.fill()
  expect outcome.filled.changed == 7 and outcome.filled.gaps == [gap_between(32, 27, 32, 31)]
  expect drawing.ink().paper().inverted().around(outcome.painted).is_empty()
}
