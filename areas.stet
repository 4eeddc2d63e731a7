// Divides the paper into the areas that an artist sees, as if the gaps in the ink were closed.
part snug, gestures, proofs/areas, proofs/snug, proofs/gestures

import ./ball { Ball, covers_by_rings, fits_on_canvas }
import ./basins { Basins }
import ./mask {
  Cell, Mask, Numbering, Point, cell_of_point, part_by_points, point_of_cell, seals_by_points,
  steps_of_points,
}
import ./nearest { Sites, is_nearest, squared_distance }
import ./rolling {
  belongs_to, can_reach, can_reach_from_any, covers_any, fills_touched_areas, has_area,
  has_only_enclosed_areas, has_only_touched_areas, can_roll, fills_its_area, has_no_leak, has_play,
  is_in_the_open, is_open_position, is_pen, has_way_between, has_way_in, holds_ways, is_on_a_way,
  nearly_fits,
}
import ./specks { Specks }

// An open area is all that the ball can cover as it rolls about. The rest of the paper is narrow.
pub type Areas {
  pub readonly paper: Mask,
  pub readonly ball: Ball,
  // The ball's positions in all the open areas, and the pixels that it covers from them.
  positions: Mask,
  open: Mask,
  narrow: Mask,
  // The lanes along the middle of the snug tips. See `SnugTips.lanes`.
  lanes: Mask,
}
  claim is_track(@positions, @ball, @paper)
  claim every at: Point {
    if is_open_position(@ball, @paper, at) { @positions.has_point(at) }
  }
  claim @open.is_part_of(@paper) and every pixel: Point {
    @open.has_point(pixel) == @ball.covers_from_any(@positions, pixel)
  }
  claim @narrow.has_same_canvas(@paper) and every cell: Cell {
    @narrow.contains(cell) == (@paper.contains(cell) and not @open.contains(cell))
  }

// How far the ball has to roll for a place with no play to be a stretch.
const long_roll = 20

pub fn Areas.new(take paper: Mask, ball: Ball) -> Areas {
  claim result.paper == old paper and result.ball == ball

  // The ball fits in three kinds of place. Where it has a pixel of play both across and down,
  // that's an open area. Where it has none but can roll a long way, that's a stretch, which is
  // either a tip or a corridor (snug.stet). The rest are cramped spots, such as the pixel grid
  // leaves where a slanted tip narrows to the ball's size. Counting those as open areas would cut
  // the tip off.
  fitting = ball.positions(paper)
  roomy = fitting.reached_from(fitting.interior().union(fitting.square_corners()))
  snug = fitting.without(roomy)
  stretches = snug.reached_from(snug.one_of_each_long_part(long_roll))
  proof are_tracks(fitting, roomy, snug, stretches, ball, paper)

  tips = SnugTips.find(stretches, roomy, fitting, ball, paper)
  spec all_stretches = stretches
  corridors = if tips is some(found) { stretches.without(found.positions) } else { stretches }
  proof are_open_positions(fitting, roomy, snug, all_stretches, corridors, ball, paper)
  positions = corridors.union(roomy)
  open = ball.cover(positions)
  proof part_by_points(open, paper)
  lanes = if tips is some(found) { found.lanes(positions, open) } else { paper.blank() }
  Areas { narrow: paper.without(open), paper, ball, positions, open, lanes }
}

// The pixels that a click on this bit of paper fills.
pub fn Areas.at(self, click: Cell) -> Mask {
  proved require @paper.contains(click)
  claim result.is_part_of(@paper) and result.contains(click)
  claim has_no_leak(@ball, @paper, @paper.point_at(click), result)
  claim fills_its_area(@ball, @paper, @paper.point_at(click), result)

  if not @open.has(click) {
    strand = @narrow_area_at(click)
    proof narrow_click_keeps_rules(self, @paper.point_at(click), strand)
    return strand
  }

  area = @open_area_at(click)
  tips = @basins_from(@narrow.touching(area)).pixels_draining(outlet => area.has(outlet))
  filled = tips.intersection(@narrow).union(area)
  proof open_click_keeps_rules(self, @paper.point_at(click), area, filled)
  filled
}

// The specks at this gap size, and which of them the tuck may take.
pub fn Areas.specks(self) -> Specks {
  claim result.pixels.has_same_canvas(@paper)
  claim every pixel: Point {
    if result.pixels.has_point(pixel) { not is_in_the_open(@ball, @paper, pixel) }
  }

  // A sliver that the ball fits in is a real area. The smallest ball fits in any, and one of size 2
  // fits in a square of four pixels.
  match @ball.size {
    1 => Specks { pixels: @paper.blank(), are_only_for_tips: true }
    2 => {
      wide = @paper.interior().union(@paper.square_corners())
      Specks { pixels: @slivers(wide), are_only_for_tips: true }
    }
    else => Specks { pixels: @slivers(@paper.interior()), are_only_for_tips: false }
  }
}

// The narrow paper that's cut off from the open areas, and from any pixel that's `wide`.
fn Areas.slivers(self, wide: Mask) -> Mask {
  claim result.is_part_of(@narrow)

  @narrow.without(@narrow.reached_from(@narrow.touching(@open).union(wide)))
}

// Those of `pixels` that are outside a filled region, and in an open area or one of its tips. A
// strand with a lane in it counts as an open area here, since it isn't too thin for the ball.
pub fn Areas.others_among(self, pixels: Mask, region: Mask) -> Mask {
  proved require pixels.has_same_canvas(@paper), region.has_same_canvas(@paper)
  claim result.has_same_canvas(@paper)
  claim every at: Point {
    if result.has_point(at) { @paper.has_point(at) and not region.has_point(at) }
  }

  claim every at: Point {
    if is_in_the_open(@ball, @paper, at) and pixels.has_point(at) and not region.has_point(at) {
      result.has_point(at)
    }
  }

  // Sharing out narrow paper is slow, so this skips what can't be a tip of one of those areas.
  others = @lanes.intersection(@narrow).union(@open).without(region)
  wanted = pixels.without(region)
  pockets = @narrow.reached_from(@narrow.touching(others))
  basins = @basins_from(pockets.intersection(wanted))
  tips = basins.pixels_draining(outlet => others.has(outlet)).intersection(@narrow)
  tips.union(others).intersection(wanted)
}

// The way from a narrow place to an open area is always narrower than the ball, so this never
// enters one. If the click is in an open area's tip, it fills just that tip.
fn Areas.narrow_area_at(self, click: Cell) -> Mask {
  proved require @narrow.contains(click)
  claim result.is_part_of(@narrow) and result.contains(click)

  clicked = @paper.only(click)
  basins = @basins_from(clicked)
  outlet = basins.outlet(click)
  owner = if @open.has(outlet) { @open_area_at(outlet) } else { @paper.only(outlet) }
  drained = basins.pixels_draining(other => owner.has(other)).intersection(@narrow)
  drained.union(clicked).reached_from(clicked)
}

// Divides up the narrow paper that's connected to `seeds`.
fn Areas.basins_from(self, seeds: Mask) -> Basins {
  pockets = @narrow.reached_from(seeds)
  rim = @open.touching(pockets)

  // Paper that's much more than the ball's radius from any ink is well inside an open area. And
  // no pixel is farther from the frame than the canvas is wide.
  reach = min(@ball.size + 4, @paper.width)
  Basins(pockets, rim, @lanes, Sites.outside(@paper, reach), @ball)
}

// A ball bulges through a gap from each side, so some pixels can be covered from two open areas.
// Each goes to the area with the nearest position, which closes the gap straight across.
fn Areas.open_area_at(self, cell: Cell) -> Mask {
  proved require @open.contains(cell)
  claim result.is_part_of(@open) and result.contains(cell)
  claim any start: Point {
    @ball.covers(start, @paper.point_at(cell)) and @is_area_of(start, result)
  }

  centers = @centers()
  start = centers.nearest(cell)
  proof point_of_cell(@open, cell)
  proof nearest_covers(@positions, @ball, cell, start)
  rolled = @positions.reached_from(@paper.only(start))
  proof flood_is_rolling(rolled, @positions, @ball, @paper, start)
  var area = @ball.cover(rolled)
  spec reached = area
  proof reached_is_open(self, rolled, reached, @paper.point_at(start), cell)

  rivals = @positions.without(rolled)
  var disputed = @ball.cover(rivals).intersection(area)
  disputed.remove(cell)  // Its nearest position is where the ball started.
  yield_disputed(edit area, disputed, centers, rolled)
  proof keeps_what_belongs(self, rolled, rivals, reached, disputed, area, @paper.point_at(start))
  area
}

// The ball's center at each of its positions.
fn Areas.centers(self) -> Sites { Sites.members(@positions, @ball.offset(), reach: @ball.size) }

// Removes each disputed pixel whose nearest position isn't one that the ball `rolled` to.
fn yield_disputed(edit area: Mask, disputed: Mask, centers: Sites, rolled: Mask) {
  claim has_only_lost(area, old area, disputed)

  centers.each_nearest(disputed, (pixel, position, _) => {
    if not rolled.has(position) { area.remove(pixel) }
  })
}
