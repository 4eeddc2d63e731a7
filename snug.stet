// Tells a slender tip from a snug corridor behind a door.
//
// Where a tip is just as wide as the ball, the pixel grid pinches it into *stretches* that the ball
// can roll a long way along, with no play. Each pinch is only about a pixel too narrow. So a
// stretch is a tip if a ball that's one size smaller has a *way* into it, from another place where
// the ball fits. Any other stretch is a *corridor*, which is an open area.
part of areas

// The ball's positions in the stretches that are tips, and the ways that lead to them.
data SnugTips { positions: Mask, ways: Mask }

// These masks are of the ball's positions: in all the stretches, in the areas where it has play,
// and anywhere that it fits.
fn SnugTips.find(
  stretches: Mask,
  roomy: Mask,
  fitting: Mask,
  ball: Ball,
  paper: Mask,
) -> SnugTips? {
  proved require has_all_fitting(fitting, ball, paper), is_track(stretches, ball, paper)
  proved require roomy.is_part_of(fitting), stretches.is_part_of(fitting)
  proved require every cell: Cell { not (stretches.contains(cell) and roomy.contains(cell)) }
  claim if result is some(tips) { are_entered(tips.positions, stretches, ball, paper) }

  if ball.size == 1 or stretches.is_empty() { return none }

  // Each way is cut short where it gets to an area with play, so the floods below are small.
  outside = ways_for(ball, fitting, paper).without(roomy).reached_from(stretches)
  ends = roomy.touching(outside)
  ways = outside.union(ends)
  entered = with_way_in(stretches, fitting, ways, ball, paper)
  if entered.is_empty() { return none }

  open_positions = stretches.without(entered).union(roomy)
  SnugTips { positions: without_doors(entered, open_positions, ends, ball), ways }
}

// Where the ball fits, or one that's a size smaller does, with a corner for each diagonal step.
fn ways_for(ball: Ball, fitting: Mask, paper: Mask) -> Mask {
  proved require ball.size > 1, has_all_fitting(fitting, ball, paper)
  claim has_only_ways(result, ball, paper) and fitting.is_part_of(result)

  positions = Ball { size: ball.size - 1 }.positions(paper).union(fitting)
  corners = paper.corners_between(positions)
  prove every at: Point {
    if corners.has_point(at) { is_on_a_way(ball, paper, at) }
  } by {
    corner_is_on_a_way(positions, corners, ball, paper, at)
  }

  corners.union(positions)
}

// The stretches that have a way in from any other place where the ball fits.
//
// A flood for each stretch would be too slow, and one flood for many can't see the ways between
// them. So the stretches that have ways between them are a group, with one as its *leader*, and two
// floods are enough. No way joins two leaders, so the leaders' flood misses none. Each follower has
// a way in from its leader, so the followers' flood finds them all.
fn with_way_in(stretches: Mask, fitting: Mask, ways: Mask, ball: Ball, paper: Mask) -> Mask {
  proved require has_all_fitting(fitting, ball, paper), is_track(stretches, ball, paper)
  proved require has_only_ways(ways, ball, paper), stretches.is_part_of(ways)
  claim are_entered(result, stretches, ball, paper)

  leaders = stretches.reached_from(one_in_each_group(stretches, ways))
  followers = stretches.without(leaders)
  proof sealed_part_is_track(leaders, stretches, ball, paper)
  proof sealed_part_is_track(followers, stretches, ball, paper)
  entered_leaders = entered_from_elsewhere(leaders, fitting, ways, ball, paper)
  entered_followers = entered_from_elsewhere(followers, fitting, ways, ball, paper)
  proof part_is_entered(entered_leaders, leaders, stretches, ball, paper)
  proof part_is_entered(entered_followers, followers, stretches, ball, paper)
  entered_leaders.union(entered_followers)
}

// For each group of stretches that have ways between them, a position in one of them.
fn one_in_each_group(stretches: Mask, ways: Mask) -> Mask {
  marks = Numbering(stretches.one_of_each_long_part(long_roll))
  groups = ways.parts_at(marks)
  var chosen = copy marks.members, seen = Set<Int>()
  marks.members.each_run((start, end) => {
    for mark in start..end {
      group = groups[marks.get(mark) else panic("it's a mark")]
      if seen.has(group) { chosen.remove(mark) }
      seen.add(group)
    }
  })

  chosen
}

// Those of some stretches that have a way in from a place where the ball fits, outside all of them.
fn entered_from_elsewhere(
  stretches: Mask,
  fitting: Mask,
  ways: Mask,
  ball: Ball,
  paper: Mask,
) -> Mask {
  proved require has_all_fitting(fitting, ball, paper), is_track(stretches, ball, paper)
  proved require has_only_ways(ways, ball, paper), stretches.is_part_of(ways)
  claim are_entered(result, stretches, ball, paper)

  elsewhere = fitting.without(stretches)
  reached = ways.reached_from(elsewhere)
  prove every from: Cell {
    every at: Point {
      if elsewhere.contains(from)
          and stretches.has_point(at)
          and ways.links(from, ways.cell_at(at.x, at.y)) {
        has_way_in(ball, paper, at)
      }
    }
  } by {
    point_of_cell(elsewhere, from)
    link_is_a_way_in(stretches, ways, ball, paper, from, at)
  }

  reached.intersection(stretches)
}

// An open area takes all that its ball covers of a tip. So if one bulges into an `entered` stretch
// anywhere but at the `ends` of the ways, that's a narrower door. This leaves out such a stretch,
// which stays a corridor to keep its door shut.
fn without_doors(take entered: Mask, open_positions: Mask, ends: Mask, ball: Ball) -> Mask {
  claim result.is_part_of(old entered) and result.is_sealed_in(old entered)

  covered = ball.cover(entered)
  mouths = ball.cover(open_positions).intersection(covered)
  doors = mouths.without(mouths.reached_from(ball.cover(ends)))
  behind_doors = entered.reached_from(covered.reached_from(doors))
  entered.without(behind_doors)
}

// A *lane* is a line of pixels along the middle of a snug tip, through its stretches and the
// pinches between them. It's the narrow paper on those ways, with a pixel of the open area at each
// end. A way that runs into an area's bulge, and doesn't go on to its positions, has no end there.
fn SnugTips.lanes(self, open_positions: Mask, open: Mask) -> Mask {
  lanes = @ways.without(open).reached_from(@positions)
  @ways.intersection(open).reached_from(open_positions).touching(lanes).union(lanes)
}
