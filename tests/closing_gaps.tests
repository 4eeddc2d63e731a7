// A gap that's narrower than the chosen size holds paint back.
import ../bucket { Click, usual_tuck }
import ../mask { Rect }
import ../samples { plain_open_areas, points, sketch_or_maze }
import ./drawings { Drawing, SmallGap, after_click, broken_wall }

test "a gap that's narrower than the chosen size is closed" {
  expect after_click(broken_wall, gap: 4) == """
    ooooooo#.......
    ooooooo#.......
    oooooooo.......
    oooooooo.......
    oooooooo.......
    ooooooo#.......
    ooooooo#.......
    """
}

test "a gap of the chosen size stays open" { expect not after_click(broken_wall, gap: 3).has('.') }

// The bounds of the paint in two square rooms, with a door in the wall between them.
fn painted_through_door(room: Int, door: Int, gap: u32, is_turned: Bool) -> Rect {
  top = (room - door) / 2
  click = Click { x: room / 2, y: room / 2, gap, tuck: 0 }
  drawing = Drawing.of(2 * room + 1, room, click, (x, y) => {
    if x == room and not (top <= y < top + door) { 255 } else { 0 }
  })

  drawing.painted_turned(is_turned).bounds()
}

test "at any gap size, a door that's a pixel narrower is closed, and one of that size is open" {
  gap = each(2, 5, 16, 30, 31, 32, 63, 64, 65, 100, 129, 257)
  is_turned = each(false, true)
  room = gap + 6
  closed = painted_through_door(room, gap - 1, u32(gap), is_turned)
  expect closed.left == 0 and room <= closed.right <= room + 1
  expect painted_through_door(room, gap, u32(gap), is_turned).right == 2 * room + 1
}

test "a slanted line holds paint back at large gap sizes too" {
  gap = each(33, 70)
  (dx, dy) = each((1, 1), (3, -1), (-1, 2))
  length = F64(dx * dx + dy * dy).sqrt()
  middle = 3 * gap / 2
  click = Click {
    x: middle + dy * gap / 3,
    y: middle - dx * gap / 3,
    gap: u32(gap),
    tuck: usual_tuck,
  }

  for (opening, is_closed) in [(gap - 2, true), (gap + 3, false)] {
    drawing = Drawing.of(3 * gap, 3 * gap, click, (x, y) => {
      along = F64((x - middle) * dx + (y - middle) * dy) / length
      across = F64((x - middle) * dy - (y - middle) * dx) / length
      if across.abs() <= 1.5 and along.abs() >= F64(opening) / 2.0 { 255 } else { 0 }
    })

    expect drawing.fill().has(2 * middle - click.x, 2 * middle - click.y) != is_closed
  }
}

test "a whole fill, with its tips and its tuck, stays out of other open areas" (
  seed: u32,
  gap: SmallGap,
) {
  paper = sketch_or_maze(seed, gap)
  (width, height) = (paper.width, paper.height)
  var opacity = List.filled(width * height, u8(150))
  bare = points(paper)
  for at in bare { opacity[at.y * width + at.x] = 0 }
  clicked = bare[seed % bare.size]
  click = Click { x: clicked.x, y: clicked.y, gap, tuck: usual_tuck }

  outcome = Drawing { width, height, opacity, click }.fill()
  painted = Set.of(bare.filter(at => outcome.has(at.x, at.y)))
  expect painted.has(clicked)

  // All of the painted open paper has to be in one open area, which has the click.
  open_areas = plain_open_areas(paper, gap)
  in_the_open = painted.filter(at => open_areas.any(area => area.has(at)))
  expect in_the_open.is_empty()
    or open_areas.any(area => area.has(clicked) and area.has_all(in_the_open))
}
