// The ball that's rolled around the drawing, and where it fits.
//
// A ball of odd size is centered on the pixel that names its position. One of even size is centered
// on that pixel's lower right corner. It covers each pixel whose center is less than (size + 1) / 2
// from its own. So it's exactly `size` pixels across, and by steps of one pixel it can't pass
// between two ink pixels whose centers are less than size + 1 apart, in any direction.
part proofs/ball

import ./bits { bit_at }
import ./mask { Cell, Mask, Point, Side }

pub data Ball { size: Side }

// How many half pixels the center is to the right of the ball's position, and below it.
pub fn Ball.offset(self) -> Int { 1 - @size % 2 }

// Whether the ball covers a pixel from a position. The distances here are in half pixels.
pub spec fn Ball.covers(self, position: Point, pixel: Point) -> Bool {
  offset = if @size % 2 == 0 { 1 } else { 0 }
  right = 2 * (pixel.x - position.x) - offset
  down = 2 * (pixel.y - position.y) - offset
  right * right + down * down < (@size + 1) * (@size + 1)
}

// This is `covers` for code.
pub fn Ball.is_over(self, position: Point, pixel: Point) -> Bool {
  claim result == @covers(position, pixel)

  right = 2 * (pixel.x - position.x) - @offset()
  down = 2 * (pixel.y - position.y) - @offset()
  right * right + down * down < (@size + 1) * (@size + 1)
}

// Whether the ball covers nothing but paper from a position.
pub spec fn Ball.fits(self, paper: Mask, position: Point) -> Bool {
  every pixel: Point {
    if @covers(position, pixel) { paper.has_point(pixel) }
  }
}

// Every position where the ball covers nothing but paper.
pub fn Ball.positions(self, paper: Mask) -> Mask {
  claim result.has_same_canvas(paper)
  claim every position: Point { result.has_point(position) == @fits(paper, position) }

  proof stays_on_canvas(self, paper)
  if @size > paper.width { return paper.blank() }

  walls = Source { mask: paper, is_inverted: true, top: 0, bottom: paper.height }
  var positions = paper.blank(), blocked = List.filled(paper.row_words, u64(0))
  for y in (@size - 1) / 2..paper.height - @size / 2 {
    invariant every position: Point {
      positions.has_point(position) == (position.y < y and @fits(paper, position))
    }

    @sweep(edit blocked, walls, y)
    if @offset() == 1 { smear_left(edit blocked) }
    invert(edit blocked)
    prove every x in 0..paper.width { bit_at(blocked, x + 1) == @fits(paper, Point { x, y }) } by {
      fits_unless_swept(self, walls, Point { x, y })
    }

    positions.set_row(y, blocked)
  }

  positions
}

// The pixels that the ball covers from any of these positions, where it has to fit on the canvas.
pub fn Ball.cover(self, positions: Mask) -> Mask {
  claim result.has_same_canvas(positions)
  claim every pixel: Point {
    result.has_point(pixel)
      == (positions.is_on_canvas(pixel) and @covers_from_any(positions, pixel))
  }

  var covered = positions.blank(), touched = List.filled(positions.row_words, u64(0))
  bounds = positions.bounds()
  if bounds.bottom == 0 { return covered }

  centers = Source { mask: positions, is_inverted: false, top: bounds.top, bottom: bounds.bottom }
  proof covers_by_rings(self)
  for y in bounds.top - (@size - 1) / 2..bounds.bottom + @size / 2 {
    invariant every pixel: Point {
      covered.has_point(pixel)
        == (pixel.y < y and positions.is_on_canvas(pixel) and @covers_from_any(positions, pixel))
    }

    @sweep(edit touched, centers, y - @offset())
    if @offset() == 1 { smear_right(edit touched) }
    covered.set_row(y, touched)
    prove every x in 0..positions.width {
      bit_at(touched, x + 1) == @covers_from_any(positions, Point { x, y })
    } by {
      covered_if_swept(self, centers, Point { x, y })
    }
  }

  covered
}

pub spec fn Ball.covers_from_any(self, positions: Mask, pixel: Point) -> Bool {
  any position: Point { positions.has_point(position) and @covers(position, pixel) }
}

// The ball's rows come in pairs, or rings, from ring 0 in the middle. This is how far a ring
// reaches to each side of the middle column or two.
fn Ball.reach(self, ring: Int) -> Int {
  proved require 0 <= ring < (@size + 1) / 2
  claim result >= 0 and @reaches(ring, result) and not @reaches(ring, result + 1)

  rise = 2 * ring + @offset()
  (((@size + 1) * (@size + 1) - 1 - rise * rise).isqrt() - @offset()) / 2
}

// What a sweep smears: a mask's members in the rows `top..bottom`, or else its other cells there.
type Source { mask: read Mask, is_inverted: Bool, top: Int, bottom: Int }

fn Source.add_row(self, edit row: [u64], y: Int) {
  require row.size == @mask.row_words
  claim every at: Int { bit_at(row, at) == (bit_at(old row, at) or @has(at, y)) }

  if not (@top <= y < @bottom) { return }
  if @is_inverted {
    add_missing(edit row, @mask.row(y))
  } else {
    add_present(edit row, @mask.row(y))
  }
}

// Makes `row` the union of the source's rows in each ring, smeared sideways by that ring's reach.
// `middle` is the upper row of ring 0. The widest ring goes first, so that each step of smearing
// serves all the rings so far.
fn Ball.sweep(self, edit row: [u64], source: Source, middle: Int) {
  require row.size == source.mask.row_words
  claim @has_swept(row, source, middle, (@size + 1) / 2, 0)

  row.fill(0)
  rings = (@size + 1) / 2
  var reach = @reach(0)
  for ring in 0..rings {
    // The rings so far are in the row, and each has `reach` steps still to smear.
    invariant @has_swept(row, source, middle, ring, reach)
    invariant if ring < rings {
      reach >= 0 and @reaches(ring, reach) and not @reaches(ring, reach + 1)
    } else {
      reach == 0
    }

    spec before = row
    source.add_row(edit row, middle - ring)
    source.add_row(edit row, middle + ring + @offset())
    proof adds_a_ring(self, before, row, source, middle, ring, reach)
    next_reach = if ring + 1 < rings { @reach(ring + 1) } else { 0 }
    while reach > next_reach {
      spec narrower = row
      smear_left(edit row)
      smear_right(edit row)
      proof smears_a_step(self, narrower, row, source, middle, ring, reach)
      reach -= 1
    }
  }
}

simd fn add_present(edit row: [u64], source: [u64]) {
  require source.size == row.size
  claim every at: Int {
    bit_at(row, at) == (bit_at(old row, at) or bit_at(source, at))
  }

  for at in 0..row.size { row[at] |= source[at] }
}

simd fn add_missing(edit row: [u64], source: [u64]) {
  require source.size == row.size
  claim every at in 0..row.size * 64 {
    bit_at(row, at) == (bit_at(old row, at) or not bit_at(source, at))
  }

  for at in 0..row.size { row[at] |= ~source[at] }
}

fn invert(edit row: [u64]) {
  claim every at in 0..row.size * 64 { bit_at(row, at) != bit_at(old row, at) }

  for edit word in row { word = ~word }
}

fn smear_left(edit row: [u64]) {
  claim every at in 0..row.size * 64 {
    bit_at(row, at) == (bit_at(old row, at) or bit_at(old row, at + 1))
  }

  var carry: u64 = 0
  for at in reverse 0..row.size {
    invariant carry == if at < row.size { (old row)[at] <<% 63 } else { 0 }
    invariant every i in 0..at { row[i] == (old row)[i] }
    invariant every i in at * 64..row.size * 64 {
      bit_at(row, i) == (bit_at(old row, i) or bit_at(old row, i + 1))
    }

    word = row[at]
    row[at] = word | (word >> 1) | carry
    carry = word <<% 63
  }
}

fn smear_right(edit row: [u64]) {
  claim every at in 0..row.size * 64 {
    bit_at(row, at) == (bit_at(old row, at) or bit_at(old row, at - 1))
  }

  var carry: u64 = 0
  for at in 0..row.size {
    invariant carry == if at > 0 { (old row)[at - 1] >> 63 } else { 0 }
    invariant every i in at..row.size { row[i] == (old row)[i] }
    invariant every i in 0..at * 64 {
      bit_at(row, i) == (bit_at(old row, i) or bit_at(old row, i - 1))
    }

    word = row[at]
    row[at] = word | (word <<% 1) | carry
    carry = word >> 63
  }
}
