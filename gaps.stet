// Works out which gaps were closed, from where a region ends without meeting ink.
import ./mask { Mask, Point }

// A place where the fill stopped though there's no ink. `from` and `to` are the region's last
// pixels at the two ends of the opening, in reading order.
pub data Gap { from: Point, to: Point }

// The gaps around an area of the paper, from the top down.
pub fn gaps_around(area: Mask, paper: Mask) -> List<Gap> {
  seams = area.touching(paper.without(area))
  var unreported = copy seams, gaps = List<Gap>()
  seams.each_run((start, _) => {
    if unreported.has(start) {
      gaps.push(gap_across(take_seam(edit unreported, seams.point(start))))
    }
  })

  gaps
}

// Removes and returns the pixels that are connected to `start`, including diagonally.
fn take_seam(edit seams: Mask, start: Point) -> List<Point> {
  var seam: List<Point> = [start], done = 0
  seams.remove(seams.cell(start.x, start.y))
  while done < seam.size {
    around = seam[done]
    done += 1
    for y in around.y - 1..=around.y + 1 {
      for x in around.x - 1..=around.x + 1 {
        if seams.has(seams.cell(x, y)) {
          seams.remove(seams.cell(x, y))
          seam.push(Point { x, y })
        }
      }
    }
  }

  seam
}

// A seam is nearly straight, so the pixel that's farthest from any of its pixels is one of its
// ends.
fn gap_across(seam: [Point]) -> Gap {
  a = farthest(seam, seam[0])
  b = farthest(seam, a)
  if (a.y, a.x) <= (b.y, b.x) { Gap { from: a, to: b } } else { Gap { from: b, to: a } }
}

fn farthest(seam: [Point], from: Point) -> Point {
  seam.max_by(to => (to.x - from.x).pow(2) + (to.y - from.y).pow(2))
    else panic("a seam has a pixel")
}
