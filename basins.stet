// Shares out the paper that's too narrow for the ball, such as tips, corners and thin strands.
//
// This is a watershed. Pixels are taken from the roomiest to the tightest, and each joins the basin
// of its roomiest neighbor. So a tip is filled from its root, however long it is, and two basins
// meet at the narrowest place between them. The result doesn't depend on which side was clicked.
import ./ball { Ball }
import ./mask { Cell, Mask, Numbering }
import ./nearest { Sites }

// A pixel's clearance is the distance from its center to the nearest ink's, in these parts of a
// pixel.
const parts_per_pixel = 16

// The clearance along a smooth tip wavers by up to the first of these from the pixel grid
// alone, and the second allows for an unsteady hand too.
const grid_noise = parts_per_pixel
const hand_noise = parts_per_pixel * 3 / 2

// A ball of even size is centered on a corner, which is this far from the nearest pixel's center.
// It's half a diagonal, rounded up.
const corner_to_center = parts_per_pixel * 3 / 4

// Each pixel of a lane counts as having this much more clearance than it does. Its real clearance
// is at most about 2 pixels under the ball's radius, and no pixel that's shared out is more than
// about 2 over. So a lane comes out some 4 pixels roomier than any other pixel, with two effects:
// - It's taken first, so it's joined to the open area at its end before another can get to it.
// - Any neck that's off the lane is far tighter than it, so `is_chamber` keeps that door shut.
const lane_bonus = parts_per_pixel * 8

// A pixel's number among those being shared out. There can be millions, so these are kept small.
type Id = u32

// The basins are a union-find forest. A root is either a pixel of an open area or, in a basin that
// stands alone, the roomiest pixel.
data Node { cell: Cell, clearance: u32, parent: Id }

pub type Basins { numbering: Numbering, rim: Mask, nodes: List<Node> }
  claim every node in @nodes { @numbering.members.contains(node.cell) }

// `pockets` is the narrow paper to share out, and `rim` is the pixels of open areas that touch it.
// `lanes` are the lanes along the middle of the snug tips. See `SnugTips.lanes`.
pub fn Basins.new(
  take pockets: Mask,
  take rim: Mask,
  lanes: Mask,
  walls: Sites,
  ball: Ball,
) -> Basins {
  numbering = Numbering(pockets.union(rim))
  var nodes = List<Node>()
  nodes.reserve(numbering.count)
  walls.each_nearest(numbering.members, (cell, _, distance) => {
    invariant every node in nodes { numbering.members.contains(node.cell) }

    clearance = (distance * F64(parts_per_pixel)).to_int() else panic("a distance is finite")
    bonus = if lanes.has(cell) { lane_bonus } else { 0 }
    nodes.push(Node { cell, clearance: u32(clearance + bonus), parent: Id(nodes.size) })
  })

  var basins = Basins { numbering, rim, nodes }
  for node in roomiest_first(basins.nodes) { basins.join_neighbors(node, lanes, ball) }
  for node in 0..basins.nodes.size { basins.nodes[node].parent = basins.root(Id(node)) }
  basins
}

// The pixel that stands for a pixel's basin. It's in an open area if the basin is a tip of that
// area.
pub fn Basins.outlet(self, cell: Cell) -> Cell {
  node = @numbering.get(cell) else panic("the cell is in a pocket")
  @nodes[@nodes[node].parent].cell
}

// The outlets of those of `pixels` that were shared out.
pub fn Basins.outlets_of(self, pixels: Mask) -> Mask {
  var outlets = @numbering.members.blank()
  for node in @nodes {
    if pixels.has(node.cell) { outlets.add(@nodes[node.parent].cell) }
  }

  outlets
}

// The pixels, including the rim's, whose outlet passes a test.
pub fn Basins.pixels_draining(self, is_wanted: fn(Cell) -> Bool) -> Mask {
  var pixels = @numbering.members.blank()
  for node in @nodes {
    if is_wanted(@nodes[node.parent].cell) { pixels.add(node.cell) }
  }

  pixels
}

// This is a counting sort, so ties stay in reading order.
fn roomiest_first(nodes: [Node]) -> List<Id> {
  var places = List<Int>()
  for node in nodes {
    places.grow_to(Int(node.clearance) + 1, 0)
    places[node.clearance] += 1
  }

  var placed = 0
  for clearance in reverse 0..places.size { placed += replace(edit places[clearance], placed) }

  var order = List.filled(nodes.size, Id(0))
  for id, node in nodes {
    order[places[node.clearance]] = Id(id)
    places[node.clearance] += 1
  }

  order
}

fn Basins.comes_before(self, a: Id, b: Id) -> Bool {
  (@nodes[a].clearance, b) > (@nodes[b].clearance, a)
}

fn Basins.is_open(self, node: Id) -> Bool { @rim.has(@nodes[node].cell) }

// Joins a pixel to the neighbors that have been taken already, from the roomiest on.
fn Basins.join_neighbors(edit self, node: Id, lanes: Mask, ball: Ball) {
  var taken = [Id(0); 4], count = 0
  for cell in @rim.neighbors(@nodes[node].cell) {
    neighbor = Id(@numbering.get(cell) else continue)
    if not @comes_before(neighbor, node) { continue }

    var at = count
    while at > 0 and @comes_before(neighbor, taken[at - 1]) {
      taken[at] = taken[at - 1]
      at -= 1
    }

    taken[at] = neighbor
    count += 1
  }

  for neighbor in taken[..count] { @join(node, neighbor, lanes, ball) }
}

// Two basins meet at `neck`. The lesser joins the greater, unless it's an area in its own right. A
// neck on a lane is only a pinch of the pixel grid, so it never sets one apart.
fn Basins.join(edit self, neck: Id, neighbor: Id, lanes: Mask, ball: Ball) {
  a = @root(neck)
  b = @root(neighbor)
  if a == b or (@is_open(a) and @is_open(b)) { return }

  is_a_greater = @is_open(a) or (not @is_open(b) and @comes_before(a, b))
  (greater, lesser) = if is_a_greater { (a, b) } else { (b, a) }
  if lanes.has(@nodes[neck].cell)
      or not is_chamber(@nodes[lesser].clearance, @nodes[neck].clearance, ball) {
    @nodes[lesser].parent = greater
  }
}

// Whether a place widens so much behind a neck that the neck must be a break in a line. That keeps
// paint out of a strand that's too thin for the ball, or a spot where the ball has no room to roll.
fn is_chamber(widest: Int, neck: Int, ball: Ball) -> Bool {
  holds_ball = 2 * (widest + ball.offset() * corner_to_center) > ball.size * parts_per_pixel
  if holds_ball {
    widest - neck > grid_noise
  } else {
    widest - neck > hand_noise and 2 * widest >= 3 * neck
  }
}

fn Basins.root(edit self, start: Id) -> Id {
  var node = start
  while @nodes[node].parent != node {
    @nodes[node].parent = @nodes[@nodes[node].parent].parent
    node = @nodes[node].parent
  }

  node
}
