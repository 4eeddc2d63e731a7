// How far the color goes beneath a line.
import ../bucket { Click, Tool, usual_tuck }
import ../mask { Rect }
import ../samples { path_of }
import ./drawings { Drawing, after_click }

test "color goes under a line's soft edge to its darkest part, and never out the other side" {
  expect after_click("*.-++#+-..", tuck: usual_tuck) == "ooooo#+-.."
  expect after_click("..-++#+-.*", tuck: usual_tuck) == "..-++ooooo"
  expect after_click("*.+######+..", tuck: u32.max_value()) == "oooooo###+.."
  expect after_click("..+######+.*", tuck: u32.max_value()) == "..+###oooooo"
}

test "a line that's one pixel thick goes to the side with the paler paper" {
  expect after_click("*.#-.", tuck: usual_tuck) == "ooo-."
  expect after_click("*-#..", tuck: usual_tuck) == "oo#.."
}

test "color stops at the middle of a thick line, from whichever side it comes" {
  thickness = each(2, 34, 40, 62, 64, 66, 80)
  tuck = each(usual_tuck, 5, 100)
  is_turned = each(false, true)
  width = thickness + 6
  depth = min(Int(tuck), thickness / 2)
  for (x, left) in [(0, 0), (width - 1, width - 3 - depth)] {
    click = Click { x, y: 0, gap: 0, tuck }
    drawing = Drawing.of(width, 2, click, (at, _) => if 3 <= at < width - 3 { 255 } else { 0 })
    expect drawing.painted_turned(is_turned).bounds()
      == Rect { left, right: left + 3 + depth, bottom: 2 }
  }
}

test "color goes no deeper than it's asked to" {
  expect after_click("*.+########", tuck: 1) == "ooo########"
  expect after_click("*.+########", tuck: 3) == "ooooo######"
}

test "a gesture's tuck takes specks as a click's does, and starts from those that it fills" {
  tool = each(Tool.all)
  wall = "#".repeat(13)
  crease = Drawing("{wall}\n...+.+++##.##\n{wall}", gap: 3, tuck: 2)
  for (right, reached) in [(2, 5), (4, 7)] {
    painted = crease.fill(:gesture(tool, path_of([(0, 1), (right, 1)]))).pixels()
    expect painted.filter(at => at.y == 1).map(at => at.x) == List.filled_by(reached, x => x)
  }
}
