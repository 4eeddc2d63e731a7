// Tells a slender tip from a snug corridor behind a door.
//
// Where a tip is just as wide as the ball, the pixel grid pinches it into *stretches* that the ball
// can roll a long way along, with no play. Each pinch is only about a pixel too narrow. So a
// stretch is a tip if a ball that's one size smaller has a *way* into it, from another place where
// the ball fits.
part of areas

// The ball's positions in the stretches that are tips, and the ways that lead to them.
data SnugTips { positions: Mask, ways: Mask }

// `long` is the ball's positions in all the stretches, and `roomy` is those in areas with play.
fn SnugTips.find(long: Mask, roomy: Mask, fitting: Mask, ball: Ball, paper: Mask) -> SnugTips? {
  proved require has_all_fitting(fitting, ball, paper), is_track(long, ball, paper)
  proved require roomy.is_part_of(fitting), long.is_part_of(fitting)
  proved require every cell: Cell { not (long.contains(cell) and roomy.contains(cell)) }
  claim if result is some(tips) { are_entered(tips.positions, long, ball, paper) }

  if ball.size == 1 or long.is_empty() { return none }

  // Each way is cut short where it gets to an area with play, so the floods below are small.
  outside = ways_for(ball, fitting, paper).without(roomy).reached_from(long)
  ends = roomy.touching(outside)
  ways = outside.union(ends)

  // Stretches may have a way in from nowhere but each other, so they're taken in two lots.
  firsts = long.reached_from(one_on_each_way(long, ways))
  others = long.without(firsts)
  proof sealed_part_is_track(firsts, long, ball, paper)
  proof sealed_part_is_track(others, long, ball, paper)
  prove has_only_ways(ways, ball, paper)
  first_lot = with_way_in(firsts, fitting, ways, ball, paper)
  second_lot = with_way_in(others, fitting, ways, ball, paper)
  spec first = first_lot
  entered = first_lot.union(second_lot)
  proof lots_add_up(entered, first, second_lot, firsts, others, long, ball, paper)
  if entered.is_empty() { return none }

  // An open area takes all that its ball covers of a tip. So if one bulges into a stretch anywhere
  // but on a way, that's a narrower door, and the stretch stays an open area to keep it shut.
  covered = ball.cover(entered)
  mouths = ball.cover(long.without(entered).union(roomy)).intersection(covered)
  doors = mouths.without(mouths.reached_from(ball.cover(ends)))
  exposed = entered.reached_from(covered.reached_from(doors))
  spec all = entered
  positions = entered.without(exposed)
  proof rest_is_entered(positions, all, exposed, long, ball, paper)
  SnugTips { positions, ways }
}

// Where the ball fits, or one that's a size smaller does, with a corner for each diagonal step.
fn ways_for(ball: Ball, fitting: Mask, paper: Mask) -> Mask {
  proved require ball.size > 1, has_all_fitting(fitting, ball, paper)
  claim has_only_ways(result, ball, paper) and fitting.is_part_of(result)

  positions = Ball { size: ball.size - 1 }.positions(paper).union(fitting)
  corners = paper.corners_between(positions)
  prove every at: Point {
    if corners.has_point(at) { is_on_a_way(ball, paper, at) }
  } by {
    corner_is_on_a_way(positions, corners, ball, paper, at)
  }

  corners.union(positions)
}

// For each set of stretches that have ways between them, a position in one of them.
fn one_on_each_way(long: Mask, ways: Mask) -> Mask {
  marks = Numbering(long.one_of_each_long_part(long_roll))
  parts = ways.parts_at(marks)
  var kept = copy marks.members, seen = Set<Int>()
  marks.members.each_run((start, end) => {
    for mark in start..end {
      part = parts[marks.get(mark) else panic("it's a mark")]
      if seen.has(part) { kept.remove(mark) }
      seen.add(part)
    }
  })

  kept
}

// Those of some stretches that have a way in from any other place where the ball fits.
fn with_way_in(stretches: Mask, fitting: Mask, ways: Mask, ball: Ball, paper: Mask) -> Mask {
  proved require has_all_fitting(fitting, ball, paper), is_track(stretches, ball, paper)
  proved require has_only_ways(ways, ball, paper), stretches.is_part_of(ways)
  claim are_entered(result, stretches, ball, paper)

  elsewhere = fitting.without(stretches)
  reached = ways.reached_from(elsewhere)
  prove every from: Cell {
    every at: Point {
      if elsewhere.contains(from)
          and stretches.has_point(at)
          and ways.links(from, ways.cell_at(at.x, at.y)) {
        has_way_in(ball, paper, at)
      }
    }
  } by {
    point_of_cell(elsewhere, from)
    link_is_a_way_in(stretches, ways, ball, paper, from, at)
  }

  reached.intersection(stretches)
}

// The ways through narrow paper that these tips are on, with the pixel of an open area at each end.
// One that only runs into an area's bulge, and doesn't go on to its positions, has no end there.
fn SnugTips.lanes(self, open_positions: Mask, open: Mask) -> Mask {
  lanes = @ways.without(open).reached_from(@positions)
  @ways.intersection(open).reached_from(open_positions).touching(lanes).union(lanes)
}
