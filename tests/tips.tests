// Tips are filled to their ends, through their creases and their specks.
import random
import ../bucket { Click, fill, usual_tuck }
import ../mask { Mask, Point }
import ../samples { mask_of, path_of, points }
import ./drawings {
  Action, Drawing, Pen, after_click, any_sharp_tip, crease_after_click, drag, lasso,
}

test "a hair tip is filled up to where it's left open, and no further" {
  picture = """
    ########..................
    .*......#####.............
    .............####.........
    .................###......
    ..........................
    .................###......
    .............####.........
    ........#####.............
    ########..................
    """

  expect after_click(picture, gap: 4) == """
    ########..................
    oooooooo#####.............
    ooooooooooooo####.........
    ooooooooooooooooo###......
    ooooooooooooooooooo.......
    ooooooooooooooooo###......
    ooooooooooooo####.........
    oooooooo#####.............
    ########..................
    """
}

// The drawing's click, a drag there, and a lasso of all but the canvas's edge each have to paint
// all of `inside` and none of the background, and report no gap.
fn Drawing.expect_each_tool_fills(self, inside: Mask) {
  (right, bottom) = (@width - 2, @height - 2)
  (wanted, background) = (Set.of(points(inside)), Set.of(points(@paper_at(0, 0))))
  around = [(1, 1), (right, 1), (right, bottom), (1, bottom)]
  for action in [Action.click, drag([(@click.x, @click.y)]), lasso(around)] {
    outcome = @fill(action)
    painted = Set.of(outcome.pixels())
    expect wanted.difference(painted).size == 0
    expect not painted.has_any(background) and outcome.filled.gaps == []
  }
}

test "a long, slender tip is filled at each gap size, with no gap reported" {
  click = Click { x: 500, y: 20, gap: u32(each(2..13)), tuck: usual_tuck }
  corners = [(10.0, 10.0), (510.0, 11.0), (510.0, 29.0)]
  hair = Drawing.outlined((525, 40), corners, 3.0, :hard(255), click)
  expect points(hair.paper_at(500, 20)).size == 3_095
  hair.expect_each_tool_fills(hair.paper_at(500, 20))
}

test "a long, slender tip is filled in antialiased ink too" {
  click = Click { x: 515, y: 24, gap: 8, tuck: usual_tuck }
  corners = [(10.0, 10.0), (525.0, 15.0), (525.0, 33.0)]
  hair = Drawing.outlined((540, 45), corners, 3.0, :soft, click)
  expect points(hair.paper_at(515, 24)).size == 2_962
  hair.expect_each_tool_fills(hair.paper_at(515, 24))
}

test "a tip's color follows the crease where its lines merge, though the outside is nearer" {
  picture = """
    ............
    ###########.
    ###########.
    *..++++++##.
    ###########.
    ###########.
    ............
    """

  expect after_click(picture, tuck: usual_tuck) == """
    ............
    ###########.
    ooooooooo##.
    oooooooooo#.
    ooooooooo##.
    ###########.
    ............
    """
}

test "a tip's color follows a slanted crease, though the ink beside it is nearly solid" {
  picture = """
    *.#######
    .+%######
    #%+%#####
    ##%+%####
    ###%+%###
    ####%####
    #####+###
    """

  expect after_click(picture, tuck: usual_tuck).bytes.count(mark => mark == '+') == 1
}

test "specks that are cut off from a tip are filled with it" {
  expect crease_after_click("*..++..+.+##", 3) == "oooooooooooo"
  expect crease_after_click("*..#..#.####", 3) == "oooooooooooo"
  expect crease_after_click("*..%..%.####", 3) == "oooooooooooo"
}

fn sharp_triangle(thickness: F64, opacity: u8, gap: u32 = 6, tuck: u32 = usual_tuck) -> Drawing {
  corners = [(10.0, 10.0), (210.0, 110.0), (200.0, 120.0)]
  Drawing.outlined((220, 140), corners, thickness, :hard(opacity), Click {
    x: 195,
    y: 109,
    gap,
    tuck,
  })
}

// The specks in that triangle if its lines are 3 thick, from the nearest on. The paper that's
// connected to the click ends at (69, 42).
fn triangle_specks() -> List<Point> {
  path_of([(68, 41), (67, 41), (66, 40), (65, 40), (64, 39), (62, 38), (60, 37), (58, 36)])
}

test "a sharp tip in hard-edged ink keeps no white specks, and the background paints none" {
  (thickness, opacity, count) =
    each((3.0, 255, 881), (3.0, 254, 881), (3.0, 230, 881), (5.0, 255, 582))
  hair = sharp_triangle(thickness, u8(opacity))
  inside = hair.enclosed_paper()
  expect points(inside).size == count
  hair.expect_each_tool_fills(inside)
  expect points(hair.clicked_at(200, 20).fill().painted.intersection(inside)) == []
}

// The paper that's connected to the click, each speck that's just 1 pixel of ink beyond that
// counting diagonal steps, the next ones beyond those, and so on.
fn Drawing.tip_with_specks(self) -> Mask {
  enclosed = Set.of(points(@enclosed_paper()))
  var reached = Set<Point>(), pending: List<Point> = [Point { x: @click.x, y: @click.y }]
  while pending.pop() is some(at) {
    if not enclosed.has(at) or reached.has(at) { continue }
    reached.add(at)
    pending.append(List.filled_by(25, i => Point { x: at.x + i % 5 - 2, y: at.y + i / 5 - 2 }))
  }

  mask_of(@width, @height, (x, y) => reached.has(Point { x, y }))
}

test "a tip's specks get its color and not the background's, whatever the ink" (seed: u32) {
  var rng = random.new(seed)
  pens: List<Pen> = [:hard(255), :hard(u8(64 + rng.below(192))), :soft]
  pen = pens[rng.below(3)]
  hair = any_sharp_tip(edit rng, 1.5 + 3.5 * rng.float(), pen, u32(2 + rng.below(5)), 100)
  tip = hair.tip_with_specks()
  hair.expect_each_tool_fills(tip)
  expect points(hair.clicked_at(0, 80).fill().painted.intersection(tip)) == []
}

test "a tip's specks are painted as far as the tuck goes, counting diagonal steps" {
  specks = triangle_specks()
  (tuck, count) = each((0, 0), (1, 1), (2, 2), (3, 3), (6, 5), (7, 6), (10, 7), (11, 8))
  outcome = sharp_triangle(3.0, 255, u32(each(2, 6)), u32(tuck)).fill()
  expect specks.filter(at => outcome.has(at.x, at.y)) == specks[..count]
}

test "at a gap size of 0 or 1, a tip's specks stay white" {
  hair = sharp_triangle(3.0, 255, gap: each(0, 1))
  (inside, painted) = (hair.enclosed_paper(), hair.fill().painted)
  expect points(painted.intersection(inside)).size == 873
  expect Set.of(points(inside.without(painted))) == Set.of(triangle_specks())
}

test "a neighbor's spread covers a tip's specks, and none of its other paper" {
  background = sharp_triangle(3.0, 255).clicked_at(200, 20)
  spread: u32 = each(1, 2, 5)
  painted = background.fill(spread: spread).painted.intersection(background.enclosed_paper())
  expect Set.of(points(painted)) == if spread == 1 { Set() } else { Set.of(triangle_specks()) }
}

test "a pinhole that's beyond no tip is only painted at a gap size of 3 or more" {
  (gap, changed) = each((2, 544), (3, 600))
  drawing = Drawing.of(30, 20, Click { x: 5, y: 5, gap: u32(gap), tuck: usual_tuck }, (x, y) => {
    if x < 15 or (x == 16 and y == 10) { 0 } else { 255 }
  })

  outcome = drawing.fill()
  expect outcome.filled.changed == changed and outcome.has(16, 10) == (gap == 3)
}

test "diagonal steps only start from a tip, so they don't cross a slanted line to a highlight" {
  drawing = Drawing.of(30, 30, Click { x: 2, y: 2, gap: each(2, 6), tuck: usual_tuck }, (x, y) => {
    if x + y < 28 or (x == 15 and y == 15) { 0 } else { 255 }
  })

  expect not drawing.fill().has(15, 15)
}
