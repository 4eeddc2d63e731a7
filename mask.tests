import ./samples { marked, mask_of, plain_flood, points, scattered }

test "a flood doesn't step diagonally, or around the canvas's edge" {
  picture = """
    ss#..
    s#...
    ss#..
    """

  paper = marked(picture, "s.")
  expect points(paper.reached_from(paper.only(paper.cell(0, 0)))) == points(marked(picture, "s"))
}

test "a flood reaches what a plain one does" (seed: u32, x: u8, y: u8) {
  mask = scattered(seed)
  start = Point { x: x % mask.width, y: y % mask.height }
  reached = mask.reached_from(mask.only(mask.cell(start.x, start.y)))
  expect Set.of(points(reached)) == plain_flood(Set.of(points(mask)), start)
}

test "runs have each pixel once, in reading order" (seed: u32) {
  mask = scattered(seed)
  var visited = List<Point>()
  mask.each_run((start, end) => {
    for cell in start..end { visited.push(mask.point(cell)) }
  })

  expect visited == points(mask)
}

test "bounds are tight" {
  picture = """
    .....
    ...#.
    .##..
    .....
    """

  expect marked(picture, "#").bounds() == Rect { left: 1, top: 1, right: 4, bottom: 3 }
  expect marked(picture, "x").bounds() == Rect {}
}

test "one pixel is found in each long part, and none in a short one" (seed: u32, distance: u8) {
  mask = scattered(seed)
  members = Set.of(points(mask))
  found = points(mask.one_of_each_long_part(distance % 12))
  var seen = Set<Point>()
  for start in members {
    if seen.has(start) { continue }
    part = plain_flood(members, start)
    seen.add_all(part)
    is_long = part.any(a => part.any(b => max(a.x - b.x, a.y - b.y) >= distance % 12))
    expect found.count(at => part.has(at)) == Int(is_long)
  }

  expect found.all(at => members.has(at))
}

test "two marks have the same number just when they're in one part" (seed: u32) {
  mask = scattered(seed)
  marked_pixels = mask_of(mask.width, mask.height, (x, y) => (x + 2 * y) % 5 < 2).intersection(mask)
  (members, marks) = (Set.of(points(mask)), points(marked_pixels))
  parts = mask.parts_at(Numbering(marked_pixels))
  var seen = Set<Int>()
  for i, start in marks {
    if seen.has(parts[i]) { continue }
    seen.add(parts[i])
    part = plain_flood(members, start)
    for j, other in marks { expect (parts[i] == parts[j]) == part.has(other) }
  }
}

test "the pixels around a mask are those a step from it, counting diagonal steps" (seed: u32) {
  mask = scattered(seed)
  members = points(mask)
  others = mask_of(mask.width, mask.height, (x, y) => (x + 2 * y) % 5 > 0)
  expect points(others.around(mask)) == points(others).filter(at => {
    members.any(member => (member.x - at.x).abs() <= 1 and (member.y - at.y).abs() <= 1)
  })
}

test "a window has just the members inside it, wherever it is" (seed: u32, x: i8, y: i8, side: u8) {
  mask = scattered(seed)
  window = Rect { left: x, top: y / 8, right: Int(x) + side, bottom: Int(y) / 8 + side / 8 }
  var visited = List<Point>()
  mask.each_in(window, (column, row) => visited.push(Point { x: column, y: row }))
  expect visited == points(mask).filter(at => {
    window.left <= at.x < window.right and window.top <= at.y < window.bottom
  })
}
