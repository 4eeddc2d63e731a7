// Divides the paper into the areas that an artist sees, as if the gaps in the ink were closed.
import ./ball { Ball }
import ./basins { Basins }
import ./mask { Cell, Mask }
import ./nearest { Sites }

// An open area is all that the ball can cover as it rolls about. The rest of the paper is narrow.
pub type Areas {
  paper: Mask,
  ball: Ball,
  // The ball's positions in all the open areas, and the pixels that it covers from them.
  positions: Mask,
  open: Mask,
  narrow: Mask,
}

// How far the ball has to roll for a snug corridor to be an open area. In a tip whose lines are at
// least 3 degrees apart, it never rolls this far beyond a pinch that the pixel grid made.
const long_roll = 20

pub fn Areas.new(take paper: Mask, ball: Ball) -> Areas {
  // Where a slanted tip narrows to the ball's size, the pixel grid leaves stray spots where the
  // ball just fits and can't roll out. Counting those as open areas would cut the tip off. So
  // somewhere in an open area, the ball has to have a pixel of play both across and down, or else
  // it has to be able to roll a long way.
  fitting = ball.positions(paper)
  roomy = fitting.reached_from(fitting.interior().union(fitting.square_corners()))
  snug = fitting.without(roomy)
  positions = snug.reached_from(snug.one_of_each_long_part(long_roll)).union(roomy)
  open = ball.cover(positions)
  Areas { narrow: paper.without(open), paper, ball, positions, open }
}

// The pixels that a click on this bit of paper fills.
pub fn Areas.at(self, click: Cell) -> Mask {
  if not @open.has(click) { return @narrow_area_at(click) }

  area = @open_area_at(click)
  tips = @basins_from(@narrow.touching(area)).pixels_draining(outlet => area.has(outlet))
  tips.union(area)
}

// The slivers of paper, at most two pixels wide, that ink has cut off on every side. They're left
// where the lines of a tip merge, or sketchy strokes overlap. To a ball that small they're real
// areas.
pub fn Areas.specks(self) -> Mask {
  if @ball.size <= 2 { return @paper.blank() }
  @narrow.without(@narrow.reached_from(@narrow.touching(@open).union(@paper.interior())))
}

// The way from a narrow place to an open area is always narrower than the ball, so this never
// enters one. If the click is in an open area's tip, it fills just that tip.
fn Areas.narrow_area_at(self, click: Cell) -> Mask {
  clicked = @paper.only(click)
  basins = @basins_from(clicked)
  outlet = basins.outlet(click)
  owner = if @open.has(outlet) { @open_area_at(outlet) } else { @paper.only(outlet) }
  basins.pixels_draining(other => owner.has(other)).intersection(@narrow).reached_from(clicked)
}

// Divides up the narrow paper that's connected to `seeds`.
fn Areas.basins_from(self, seeds: Mask) -> Basins {
  pockets = @narrow.reached_from(seeds)
  rim = @open.touching(pockets)

  // Paper that's much more than the ball's radius from any ink is well inside an open area.
  Basins(pockets, rim, Sites.outside(@paper, reach: @ball.size + 4), @ball)
}

// A ball bulges through a gap from each side, so some pixels can be covered from two open areas.
// Each goes to the area with the nearest position, which closes the gap straight across.
fn Areas.open_area_at(self, cell: Cell) -> Mask {
  centers = Sites.members(@positions, @ball.offset(), reach: @ball.size)
  rolled = @positions.reached_from(@paper.only(centers.nearest(cell)))
  var area = @ball.cover(rolled)
  disputed = @ball.cover(@positions.without(rolled)).intersection(area)
  centers.each_nearest(disputed, (pixel, position, _) => {
    if not rolled.has(position) { area.remove(pixel) }
  })

  area
}
