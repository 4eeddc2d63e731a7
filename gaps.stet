// Works out which gaps were closed, from where a region ends without meeting ink.
import ./mask { Cell, Mask, Point }

// A place where the fill stopped though there's no ink. `from` and `to` are the region's last
// pixels at the two ends of the opening, where its bare edge meets ink or the canvas's edge.
// They're in reading order.
pub data Gap { from: Point, to: Point }

// The side that two pixels of paper share, when just one of them is in the area. A seam is a chain
// of these, which ends wherever it touches ink, if only at a corner.
data Edge { inside: Cell, outside: Cell }

// The gaps around an area of the paper, from the top down.
pub fn gaps_around(area: Mask, paper: Mask) -> List<Gap> {
  bare = paper.without(area)
  var reported = Set<Edge>(), gaps = List<Gap>()
  area.touching(bare).each_run((start, end) => {
    for inside in start..end {
      for outside in area.neighbors(inside) {
        edge = Edge { inside, outside }
        if bare.has(outside) and not reported.has(edge) {
          gaps.push(follow_seam(edge, area, paper, edit reported))
        }
      }
    }
  })

  gaps
}

// Returns the gap for the seam that `start` is in, and adds its edges to `reported`.
fn follow_seam(start: Edge, area: Mask, paper: Mask, edit reported: Set<Edge>) -> Gap {
  var seam = List<Point>(), ends = List<Point>(), pending: List<Edge> = [start]
  while pending.pop() is some(edge) {
    if reported.has(edge) { continue }
    reported.add(edge)
    seam.push(area.point(edge.inside))
    along = if (edge.outside - edge.inside).abs() == 1 { area.stride() } else { 1 }
    for step in [along, -along] {
      if edge.next(step, area, paper) is some(next) {
        pending.push(next)
      } else {
        ends.push(area.point(edge.inside))
      }
    }
  }

  [a, b] = ends else return gap_across_ring(seam)
  gap_between(a, b)
}

// The edge that carries on from one end of this one, unless there's ink at that corner.
fn Edge.next(self, step: Int, area: Mask, paper: Mask) -> Edge? {
  ahead = Edge { inside: @inside + step, outside: @outside + step }
  if not (paper.has(ahead.inside) and paper.has(ahead.outside)) { return none }
  if not area.has(ahead.inside) { return Edge { inside: @inside, outside: ahead.inside } }
  if area.has(ahead.outside) { return Edge { inside: ahead.outside, outside: @outside } }
  ahead
}

// A seam that never meets ink has no ends. It goes around an island in the middle of a junction.
fn gap_across_ring(seam: [Point]) -> Gap {
  a = farthest(seam, seam[0])
  gap_between(a, farthest(seam, a))
}

fn gap_between(a: Point, b: Point) -> Gap {
  if (a.y, a.x) <= (b.y, b.x) { Gap { from: a, to: b } } else { Gap { from: b, to: a } }
}

fn farthest(seam: [Point], from: Point) -> Point {
  seam.max_by(to => (to.x - from.x).pow(2) + (to.y - from.y).pow(2))
    else panic("a seam has a pixel")
}
