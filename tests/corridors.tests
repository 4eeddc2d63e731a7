// A corridor that's about as wide as the ball is a tip or an open area, depending on its door.
import ../bucket { Click, usual_tuck }
import ../mask { Point }
import ../samples { points }
import ./drawings { Action, Drawing, drag }

// A room 30 pixels square, with a door that leads to a straight corridor.
fn corridor(gap: Int, door: Int, width: Int, length: Int) -> Drawing {
  click = Click { x: 15, y: 15, gap: u32(gap), tuck: usual_tuck }
  Drawing.of(32 + length, 30, click, (x, y) => {
    is_paper =
      x < 30 or (x == 30 and 5 <= y < 5 + door) or (30 < x <= 30 + length and 5 <= y < 5 + width)
    if is_paper { 0 } else { 255 }
  })
}

fn expect_corridor_left_bare(drawing: Drawing, is_turned: Bool) {
  painted = points(drawing.painted_turned(is_turned))
  expect painted.has(Point { x: 29, y: 5 })
  expect painted.all(at => at.x <= 31 or drawing.plane().at(at.x, at.y) > 0)
}

test "with a gap size of 8, paint doesn't pass a gap of 7 into a corridor 9 wide and 159 long" {
  expect_corridor_left_bare(corridor(8, 7, 9, 159), each(false, true))
}

test "paint stays out of a corridor where the ball has play, however little" {
  gap = each(2, 3, 4, 7, 8, 15)
  door = max(gap - each(1, 2, 3), 1)
  (width, length) = each((gap + 1, gap + 1), (gap + 2, gap + 2), (gap + 1, 90))
  expect_corridor_left_bare(corridor(gap, door, width, length), each(false, true))
}

test "paint stays out of a corridor that the ball can roll along, if the door is 2 pixels too narrow" {
  gap = each(3, 4, 7, 8, 15)
  door = max(gap - each(2, 3), 1)
  expect_corridor_left_bare(corridor(gap, door, gap, each(gap + 20, 90)), each(false, true))
}

test "a corridor stays bare if the ball has play there, or its door is 2 pixels too narrow" {
  (last_row, changed) = each((18, 2_407), (17, 2_406))
  drawing = Drawing.of(200, 60, Click { x: 10, y: 30, gap: 8, tuck: 0 }, (x, y) => {
    is_paper = x < 40 or if x == 40 { 11 <= y < last_row } else { 10 <= y <= last_row }
    if is_paper { 0 } else { 255 }
  })

  for action in [Action.click, drag([(10, 30)])] {
    outcome = drawing.fill(action)
    expect outcome.filled.changed == changed and outcome.filled.gaps.size == 1
    expect outcome.filled.bounds.right == 41
  }
}

test "a spot with no play is a tip at any length, behind a pinch of one pixel" {
  gap = each(2, 3, 4, 7, 8, 15)
  drawing = corridor(gap, gap - 1, gap, gap + each(18, 19, 20, 90))
  paper = drawing.ink().paper()
  expect drawing.painted_turned(each(false, true)).intersection(paper).words == paper.words
}

// Two rooms 30 pixels wide, and a corridor between them in columns 31 to 130 that's just as wide as
// the ball. It has a door at each end, and may be pinched in the middle.
fn corridor_between_rooms(gap: Int, doors: (Int, Int), pinch: Int) -> Drawing {
  Drawing.of(162, 30, Click { x: 15, y: 15, gap: u32(gap), tuck: 0 }, (x, y) => {
    width = match x {
      30 => doors.0
      80 => pinch
      131 => doors.1
      else => gap
    }

    top = 5 + (gap - width) / 2
    if x < 30 or x > 131 or top <= y < top + width { 0 } else { 255 }
  })
}

test "a snug corridor doesn't carry paint between two rooms" {
  gap = each(2, 3, 4, 7, 8, 15)
  drawing = corridor_between_rooms(gap, (gap - 1, gap - 1), gap - each(0, 1))
  (left, right) = (drawing.fill().painted, drawing.clicked_at(146, 15).fill().painted)
  expect left.bounds().right <= 132 and right.bounds().left >= 30
  expect left.intersection(right).is_empty()
    and left.union(right).words == drawing.ink().paper().words

  // Nor does a click in the corridor fill either.
  inside = drawing.clicked_at(50, 5 + gap / 2).fill().painted.bounds()
  expect inside.left >= 30 and inside.right <= 132
}

test "a way into a snug corridor from elsewhere doesn't let paint through a narrower door" {
  gap = each(3, 4, 7, 8, 15, 24)
  (other_door, pinch) = each((gap - 1, gap), (gap - 1, gap - 1), (1, gap - 1), (0, gap - 1))
  door = max(gap - each(2, 3, 6), 1)
  drawing = corridor_between_rooms(gap, (door, other_door), pinch)
  expect drawing.painted_turned(each(false, true)).bounds().right <= 31
  expect drawing.fill(spread: 100)
    .pixels()
    .all(at => at.x <= 30 or drawing.plane().at(at.x, at.y) > 0)
}

test "a closed strand that the ball can roll along is one area, and a spread leaves it" {
  gap = each(2, 3, 8)
  drawing = corridor_between_rooms(gap, (0, 0), gap - 1)
  strand = drawing.paper_at(50, 5)
  expect drawing.clicked_at(each(31, 50, 100), 5).fill().painted.words == strand.words
  expect drawing.fill(spread: 200).pixels().all(at => not strand.has(strand.cell(at.x, at.y)))
}
