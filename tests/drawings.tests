// Drawings for the tests of whole fills, and the way that those tests fill one.
import random
import ../bucket {
  Click, Filled, Gesture, Ink, Tool, fill, fill_gesture, fill_gesture_spreading, fill_keeping,
  fill_spreading, usual_tolerance, usual_tuck,
}
import ../gaps { Gap }
import ../layers { Paint, Plane }
import ../mask { Mask, Point, Rect }
import ../samples { Stroke, grainy_opacity, mask_of, path_of, points }

// A drawing's characters: # is solid ink, % is nearly solid, + is soft ink that holds paint back,
// and - is ink that's too faint to. * is where the click is, and anything else is bare paper.
pub data Drawing {
  width: Int,
  height: Int,
  opacity: List<u8>,
  click: Click,
  tolerance: u8 = usual_tolerance,
}

table opacity_of(mark: u8) -> u8 {
  '#'  => 255
  '%'  => 254
  '+'  => 150
  '-'  => 40
  else => 0
}

// Whether some text has rows, all of one length.
fn is_picture(text: Str) -> Bool {
  rows = text.lines()
  rows.size > 0 and rows.all(row => row.size == rows[0].size)
}

pub fn Drawing.new(picture: Str, gap: u32 = 0, tuck: u32 = 0) -> Drawing {
  require is_picture(picture)

  rows = picture.lines()
  marks = rows.join("")
  clicked = marks.find('*') else 0
  width = rows[0].size
  click = Click { x: clicked % width, y: clicked / width, gap, tuck }
  Drawing { width, height: rows.size, opacity: marks.bytes.map(opacity_of), click }
}

// A drawing that's too large to write out.
pub fn Drawing.of(
  width: Int,
  height: Int,
  click: Click,
  opacity_at: fn(Int, Int) -> u8,
) -> Drawing {
  opacity = List.filled_by(width * height, at => opacity_at(at % width, at / width))
  Drawing { width, height, opacity, click }
}

// A drawing with grainy ink wherever there's no `paper`.
pub fn Drawing.grainy(paper: Mask, click: Click, edit rng: random.Rng) -> Drawing {
  opacity = grainy_opacity(paper, edit rng)
  Drawing { width: paper.width, height: paper.height, opacity, click }
}

// Turns a drawing so that its left edge is at the top.
fn Drawing.transposed(self) -> Drawing {
  click = Click { ..@click, x: @click.y, y: @click.x }
  turned = Drawing.of(@height, @width, click, (x, y) => @opacity[x * @width + y])
  Drawing { ..turned, tolerance: @tolerance }
}

pub fn Drawing.clicked_at(self, x: Int, y: Int) -> Drawing {
  Drawing { ..self, click: Click { ..@click, x, y } }
}

pub fn Drawing.plane(self) -> Plane {
  Plane { bytes: @opacity, pixel_step: 1, row_step: u32(@width) }
}

pub fn Drawing.ink(self) -> Ink {
  Ink { width: @width, height: @height, opacity: @plane(), tolerance: @tolerance }
}

pub fn Drawing.blank_colors(self) -> List<u32> { List.filled(@width * @height, u32(0)) }

// The paper that's connected to a pixel.
pub fn Drawing.paper_at(self, x: Int, y: Int) -> Mask {
  paper = @ink().paper()
  paper.reached_from(paper.only(paper.cell(x, y)))
}

// All the paper that isn't connected to the canvas's corner.
pub fn Drawing.enclosed_paper(self) -> Mask { @ink().paper().without(@paper_at(0, 0)) }

pub const red: u32 = 0xff0000ff

pub fn red_everywhere() -> Paint { Paint { color: red, selection: none } }

// What the artist does. A gesture has the gap size and the tuck of the drawing's click.
pub type Action = click | gesture(Tool, List<Point>)

pub fn lasso(path: [(Int, Int)]) -> Action { :gesture(:lasso, path_of(path)) }
pub fn drag(path: [(Int, Int)]) -> Action { :gesture(:drag, path_of(path)) }

// Fills a color layer, by the simplest of the library's calls that takes these arguments.
pub fn Drawing.fill_layer(
  self,
  edit colors: [u32],
  action: Action = :click,
  spread: u32? = none,
  paint: Paint = red_everywhere(),
  uncolored: u32? = none,
) -> Filled {
  (ink, row_step) = (@ink(), u32(@width))
  match action {
    :click => if spread is some(distance) {
      fill_spreading(ink, @click, distance, edit colors, row_step, paint, uncolored)
    } else if uncolored is not none {
      fill_keeping(ink, @click, edit colors, row_step, paint, uncolored)
    } else {
      fill(ink, @click, edit colors, row_step, paint)
    }
    :gesture(tool, path) => {
      gesture = Gesture { tool, points: path, gap: @click.gap, tuck: @click.tuck }
      if spread is some(distance) {
        fill_gesture_spreading(ink, gesture, distance, edit colors, row_step, paint, uncolored)
      } else {
        fill_gesture(ink, gesture, edit colors, row_step, paint, uncolored)
      }
    }
  }
}

// What a fill reported, and the pixels that it painted.
pub data Outcome { filled: Filled, painted: Mask }

pub fn Outcome.pixels(self) -> List<Point> { points(@painted) }
pub fn Outcome.has(self, x: Int, y: Int) -> Bool { @painted.has(@painted.cell(x, y)) }

pub fn Outcome.is_nothing(self) -> Bool {
  @filled == Filled { changed: 0, bounds: Rect {}, gaps: [] } and @painted.is_empty()
}

// Fills a fresh layer, and reads it back. The count has to be right, and a repeat has to change
// nothing.
pub fn Drawing.fill(
  self,
  action: Action = :click,
  spread: u32? = none,
  paint: Paint = red_everywhere(),
) -> Outcome {
  var colors = @blank_colors()
  filled = @fill_layer(edit colors, action, spread, paint)
  painted = mask_of(@width, @height, (x, y) => colors[y * @width + x] == paint.color)
  expect filled.changed == colors.count(color => color == paint.color)
  expect @fill_layer(edit colors, action, spread, paint).changed == 0
  Outcome { filled, painted }
}

// The pixels that the click paints, with the drawing turned for the fill if `is_turned`.
pub fn Drawing.painted_turned(self, is_turned: Bool) -> Mask {
  if not is_turned { return @fill().painted }
  turned = @transposed().fill()
  mask_of(@width, @height, (x, y) => turned.has(y, x))
}

// The picture after its click, with o for each painted pixel.
pub fn after_click(
  picture: Str,
  gap: u32 = 0,
  tuck: u32 = 0,
  paint: Paint = red_everywhere(),
) -> Text {
  require is_picture(picture)

  outcome = Drawing(picture, gap, tuck).fill(paint: paint)
  var rows = List<Text>()
  for y, row in picture.lines() {
    var shown = ""
    for x, mark in row.bytes {
      shown.push_char(if outcome.has(x, y) { 'o' } else { Char(mark) })
    }

    rows.push(shown)
  }

  rows.join("\n")
}

// The middle row of a picture that has solid ink above and below it, once it's filled.
pub fn crease_after_click(row: Str, gap: u32) -> Text {
  wall = "#".repeat(row.size)
  after_click([wall, copy row, wall].join("\n"), gap, usual_tuck).lines()[1]
}

pub fn gap_between(x1: Int, y1: Int, x2: Int, y2: Int) -> Gap {
  Gap { from: Point { x: x1, y: y1 }, to: Point { x: x2, y: y2 } }
}

pub type SmallGap = u32 where 1 <= it <= 8

pub const two_rooms = """
  ..-+#+-..
  .*-+#+-..
  ..-+#+-..
  """

pub const broken_wall = """
  .......#.......
  .*.....#.......
  ...............
  ...............
  ...............
  .......#.......
  .......#.......
  """

// The wall down column 20 has a break in rows 8 to 10, and the one down column 41 has none.
pub fn three_rooms(gap: u32 = 6, tuck: u32 = 0) -> Drawing {
  Drawing.of(62, 20, Click { x: 5, y: 5, gap, tuck }, (x, y) => {
    if x == 41 or (x == 20 and not (8 <= y <= 10)) { 255 } else { 0 }
  })
}

// A loop from off the left of the three rooms, to a column.
pub fn loop_to(right: Int) -> List<(Int, Int)> { [(-5, -5), (right, -5), (right, 25), (-5, 25)] }

// Hard ink has one opacity. Soft ink fades out over a pixel, as the small caller's does.
pub type Pen = hard(u8) | soft

fn Pen.opacity_at(self, depth: F64) -> u8 {
  match self {
    :hard(opacity) => if depth >= 0.0 { opacity } else { 0 }
    :soft => u8((255.0 * (depth + 0.5)).to_int_clamped(0, 255))
  }
}

// A closed outline through some corners.
pub fn Drawing.outlined(
  size: (Int, Int),
  corners: [(F64, F64)],
  thickness: F64,
  pen: Pen,
  click: Click,
) -> Drawing {
  sides = List.filled_by(corners.size, i => {
    Stroke.between(corners[i], corners[(i + 1) % corners.size], thickness)
  })

  Drawing.of(size.0, size.1, click, (x, y) => {
    var opacity: u8 = 0
    for side in sides { opacity = max(opacity, pen.opacity_at(side.depth_at(x, y))) }
    opacity
  })
}

// A closed triangle with a sharp tip that points any way, and a click near its root.
pub fn any_sharp_tip(
  edit rng: random.Rng,
  thickness: F64,
  pen: Pen,
  gap: u32,
  tuck: u32,
) -> Drawing {
  axis = Stroke.heading((80.0 + rng.float(), 80.0 + rng.float()), 360.0 * rng.float(), 0.0, 0.0)
  half = 7.0 + 16.0 * rng.float().powi(2)
  corners = [(-66.0, 0.0), (66.0, half), (66.0, -half)].map(((along, across)) => {
    (axis.x + along * axis.dx - across * axis.dy, axis.y + along * axis.dy + across * axis.dx)
  })

  x = (axis.x + 58.0 * axis.dx).to_int_clamped(0, 160)
  y = (axis.y + 58.0 * axis.dy).to_int_clamped(0, 160)
  Drawing.outlined((161, 161), corners, thickness, pen, Click { x, y, gap, tuck })
}

// Clicks outside a round shape, whose opacity depends on how far in from its edge a pixel is.
// Returns that depth for each pixel, and whether it was painted.
pub fn painted_by_depth(radius: F64, tuck: u32, opacity_at: fn(F64) -> F64) -> List<(F64, Bool)> {
  depths = List.filled_by(60 * 60, at => {
    radius - ((F64(at % 60) - 30.3).powi(2) + (F64(at / 60) - 29.6).powi(2)).sqrt()
  })

  opacity = depths.map(depth => u8(opacity_at(depth).to_int_clamped(0, 255)))
  drawing = Drawing { width: 60, height: 60, opacity, click: Click { x: 2, y: 2, gap: 3, tuck } }
  outcome = drawing.fill()
  List.filled_by(60 * 60, at => (depths[at], outcome.has(at % 60, at / 60)))
}
