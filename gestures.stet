// Picks out many areas at once, in a few passes over the canvas however many there are.
part of areas

// The areas whose paper is all among these pixels, with their tips.
pub fn Areas.within(self, inside: Mask) -> Mask {
  proved require inside.has_same_canvas(@paper)
  claim result.is_part_of(@paper) and has_only_enclosed_areas(@ball, @paper, inside, result)

  basins = @basins_from(@narrow.touching(inside).union(inside))

  // An area is left if it has one of these: a pixel that's outside, or the outlet of one.
  outside = @paper.without(inside)
  strays = basins.outlets_of(outside).union(outside)
  left = @open_areas_at(strays)
  area = @open.without(left)
  outlets = @narrow.without(strays).union(area)
  filled = basins.pixels_draining(outlet => outlets.has(outlet)).intersection(@narrow).union(area)
  proof lasso_keeps_rules(self, inside, left, filled)
  filled
}

// The pixels that clicks on all of these would fill. Any that are ink are passed over.
pub fn Areas.at_each(self, clicks: Mask) -> Mask {
  proved require clicks.has_same_canvas(@paper)
  claim result.is_part_of(@paper)
  claim has_only_touched_areas(@ball, @paper, clicks, result)
  claim fills_touched_areas(@ball, @paper, clicks, result)

  area = @open_areas_at(clicks)
  basins = @basins_from(@narrow.touching(area).union(clicks))
  outlets = basins.outlets_of(clicks).intersection(@narrow).union(area)
  whole = basins.pixels_draining(outlet => outlets.has(outlet))

  // The clicks that are left are in tips, and don't fill the open areas that those belong to.
  tips = @tips_at(clicks.intersection(@narrow).without(whole), basins)
  filled = whole.union(tips).intersection(@narrow).union(area)
  proof drag_keeps_rules(self, clicks, area, filled)
  filled
}

// The tips that have these pixels. A tip ends where it meets the narrow paper of another area.
fn Areas.tips_at(self, clicks: Mask, basins: Basins) -> Mask {
  proved require clicks.is_part_of(@narrow)
  claim clicks.is_part_of(result)

  if clicks.is_empty() { return copy clicks }

  owners = @owners_of(basins.outlets_of(@narrow).intersection(@open))
  var rest = copy @narrow, pending = Deque<Cell>()
  clicks.each_run((start, end) => {
    for click in start..end {
      if not rest.has(click) { continue }

      owner = owners.get(basins.outlet(click))
      rest.remove(click)
      pending.push_back(click)
      while pending.pop_front() is some(cell) {
        for next in rest.neighbors(cell) {
          if rest.has(next) and owners.get(basins.outlet(next)) == owner {
            rest.remove(next)
            pending.push_back(next)
          }
        }
      }
    }
  })

  @narrow.without(rest).union(clicks)
}

// A number for each of some pixels, which is the same for those of one open area.
data Owners { pixels: Numbering, areas: List<Int> }

fn Owners.get(self, pixel: Cell) -> Int? { @areas[try @pixels.get(pixel)] }

fn Areas.owners_of(self, take pixels: Mask) -> Owners {
  var nearest = List<Cell>(), marked = @paper.blank()
  @centers().each_nearest(pixels, (pixel, position, _) => {
    invariant marked.has_same_canvas(@paper)

    @check_nearest(pixel, position)
    nearest.push(position)
    marked.add(position)
  })

  marks = Numbering(marked)
  parts = @positions.parts_at(marks)
  areas = nearest.map(position => parts[marks.get(position) else panic("it was marked")])
  Owners { pixels: Numbering(pixels), areas }
}

// The open areas that have any of these pixels, without their tips.
fn Areas.open_areas_at(self, pixels: Mask) -> Mask {
  proved require pixels.has_same_canvas(@paper)
  claim @are_whole_areas(result)
  claim every cell: Cell {
    if pixels.contains(cell) and @open.contains(cell) { result.contains(cell) }
  }

  claim every pixel: Point {
    if result.has_point(pixel) { can_reach_from_any(@ball, @paper, pixels, pixel) }
  }

  centers = @centers()
  starts = @starts_for(pixels, centers)
  rolled = @positions.reached_from(starts)
  var area = @ball.cover(rolled)
  spec reached = area
  proof rolled_from_pixels(self, pixels, starts, rolled, reached)

  rivals = @positions.without(rolled)
  contested = @ball.cover(rivals)
  spec theirs = contested
  disputed = contested.intersection(area)
  yield_disputed(edit area, disputed, centers, rolled)
  proof takes_whole_areas(self, rolled, rivals, reached, theirs, area)

  // `each_nearest` is only tested, and if it missed a pixel, a lasso could paint outside its loop.
  if not pixels.intersection(@open).without(area).is_empty() {
    panic("each pixel is in its own area")
  }

  area
}

// For each of these pixels that's in an open area, a position of the ball in that area.
fn Areas.starts_for(self, pixels: Mask, centers: Sites) -> Mask {
  proved require pixels.has_same_canvas(@paper)
  claim @are_starts(result, pixels)

  // Where the ball can move each way, a pixel's own position will do. At any other, an even ball's
  // nearest position could be a diagonal step away, in another area.
  core = @positions.interior()
  var starts = pixels.intersection(core)
  proof own_positions_are_starts(self, starts, pixels)

  // This asks about more than `pixels`, since each run costs a search, and a gesture can have far
  // more runs than the drawing does.
  fringe = @open.without(core).reached_from(pixels)
  centers.each_nearest(fringe, (pixel, position, _) => {
    invariant @are_starts(starts, pixels)

    if pixels.has(pixel) and not starts.has(position) {
      @add_start(edit starts, pixels, pixel, position)
    }
  })

  starts
}

fn Areas.add_start(self, edit starts: Mask, pixels: Mask, pixel: Cell, position: Cell) {
  proved require @are_starts(starts, pixels), pixels.has_same_canvas(@paper), pixels.contains(pixel)
  claim @are_starts(starts, pixels)

  @check_nearest(pixel, position)
  starts.add(position)
}

// `each_nearest` is only tested, so this checks what the no-leak rules need of its answer.
fn Areas.check_nearest(self, pixel: Cell, position: Cell) {
  claim @positions.contains(position) and @paper.is_pixel(position)
  claim @ball.covers(@paper.point_at(position), @paper.point_at(pixel))

  if not (@positions.has(position) and @ball.is_over(@paper.point(position), @paper.point(pixel))) {
    panic("the nearest position covers an open pixel")
  }
}
