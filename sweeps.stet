// Picks out many areas at once, in a few passes over the canvas however many there are.
part of areas

// The areas whose paper is all among these pixels, with their tips.
pub fn Areas.within(self, inside: Mask) -> Mask {
  basins = @basins_from(@narrow.touching(inside).union(inside))

  // An area is left if it has one of these: a pixel that's outside, or the outlet of one.
  outside = @paper.without(inside)
  strays = basins.outlets_of(outside).union(outside)
  area = @open.without(@open_areas_at(strays))
  outlets = @narrow.without(strays).union(area)
  basins.pixels_draining(outlet => outlets.has(outlet)).intersection(@narrow).union(area)
}

// The pixels that clicks on all of this paper would fill.
pub fn Areas.at_each(self, clicks: Mask) -> Mask {
  area = @open_areas_at(clicks)
  basins = @basins_from(@narrow.touching(area).union(clicks))
  outlets = basins.outlets_of(clicks).intersection(@narrow).union(area)
  whole = basins.pixels_draining(outlet => outlets.has(outlet))

  // The clicks that are left are in tips, and don't fill the open areas that those belong to.
  tips = @tips_at(clicks.intersection(@narrow).without(whole), basins)
  whole.union(tips).intersection(@narrow).union(area)
}

// The tips that have these pixels. A tip ends where it meets the narrow paper of another area.
fn Areas.tips_at(self, clicks: Mask, basins: Basins) -> Mask {
  var tips = @paper.blank(), pending = Deque<Cell>()
  if clicks.is_empty() { return tips }

  owners = @owners_of(basins.outlets_of(@narrow).intersection(@open))
  clicks.each_run((start, end) => {
    for click in start..end {
      if tips.has(click) { continue }

      owner = owners.get(basins.outlet(click))
      tips.add(click)
      pending.push_back(click)
      while pending.pop_front() is some(cell) {
        for next in tips.neighbors(cell) {
          if @narrow.has(next) and not tips.has(next) and owners.get(basins.outlet(next)) == owner {
            tips.add(next)
            pending.push_back(next)
          }
        }
      }
    }
  })

  tips
}

// A number for each of some pixels, which is the same for those of one open area.
data Owners { pixels: Numbering, areas: List<Int> }

fn Owners.get(self, pixel: Cell) -> Int? { @areas[try @pixels.get(pixel)] }

fn Areas.owners_of(self, take pixels: Mask) -> Owners {
  var nearest = List<Cell>(), marked = @paper.blank()
  @centers().each_nearest(pixels, (_, position, _) => {
    nearest.push(position)
    marked.add(position)
  })

  marks = Numbering(marked)
  parts = @positions.parts_at(marks)
  areas = nearest.map(position => parts[marks.get(position) else panic("it was marked")])
  Owners { pixels: Numbering(pixels), areas }
}

// The open areas that have any of these pixels, without their tips.
fn Areas.open_areas_at(self, pixels: Mask) -> Mask {
  centers = @centers()
  rolled = @positions.reached_from(@starts_for(pixels, centers))
  var area = @ball.cover(rolled)
  disputed = @ball.cover(@positions.without(rolled)).intersection(area)
  yield_disputed(edit area, disputed, centers, rolled)
  area
}

// For each of these pixels that's in an open area, a position of the ball in that area.
fn Areas.starts_for(self, pixels: Mask, centers: Sites) -> Mask {
  // Where the ball can move each way, a pixel's own position will do. At any other, an even ball's
  // nearest position could be a diagonal step away, in another area.
  core = @positions.interior()
  var starts = pixels.intersection(core)

  // This asks about more than `pixels`, since each run costs a search, and a gesture can have far
  // more runs than the drawing does.
  fringe = @open.without(core).reached_from(pixels)
  centers.each_nearest(fringe, (pixel, position, _) => {
    if pixels.has(pixel) { starts.add(position) }
  })

  starts
}
