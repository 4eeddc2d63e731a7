// Picks out many areas at once, in a few passes over the canvas however many there are.
part of areas

// The areas whose paper is all among these pixels, with their tips.
pub fn Areas.within(self, inside: Mask) -> Mask {
  basins = @basins_from(@narrow.touching(inside).union(inside))

  // An area is left if it has one of these: a pixel that's outside, or the outlet of one.
  outside = @paper.without(inside)
  strays = basins.outlets_of(outside).union(outside)
  area = @open.without(@open_areas_at(strays))
  outlets = @narrow.without(strays).union(area)
  basins.pixels_draining(outlet => outlets.has(outlet)).intersection(@narrow).union(area)
}

// The open areas that have any of these pixels, without their tips.
fn Areas.open_areas_at(self, pixels: Mask) -> Mask {
  centers = Sites.members(@positions, @ball.offset(), reach: @ball.size)
  rolled = @positions.reached_from(@starts_for(pixels, centers))
  var area = @ball.cover(rolled)
  disputed = @ball.cover(@positions.without(rolled)).intersection(area)
  yield_disputed(edit area, disputed, centers, rolled)
  area
}

// For each of these pixels that's in an open area, a position of the ball in that area.
fn Areas.starts_for(self, pixels: Mask, centers: Sites) -> Mask {
  // Where the ball can move each way, a pixel's own position will do. At any other, an even ball's
  // nearest position could be a diagonal step away, in another area.
  core = @positions.interior()
  var starts = pixels.intersection(core)

  // This asks about more than `pixels`, since each run costs a search, and a gesture can have far
  // more runs than the drawing does.
  fringe = @open.without(core).reached_from(pixels)
  centers.each_nearest(fringe, (pixel, position, _) => {
    if pixels.has(pixel) { starts.add(position) }
  })

  starts
}
