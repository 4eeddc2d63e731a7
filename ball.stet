// The ball that's rolled around the drawing, and where it fits.
//
// A ball of odd size is centered on the pixel that names its position. One of even size is centered
// on that pixel's lower right corner. It covers each pixel whose center is less than (size + 1) / 2
// from its own. So it's exactly `size` pixels across, and by steps of one pixel it can't pass
// between two ink pixels whose centers are less than size + 1 apart, in any direction.
import ./mask { Mask, Side }

pub data Ball { size: Side }

// How many half pixels the center is to the right of the ball's position, and below it.
pub fn Ball.offset(self) -> Int { 1 - @size % 2 }

// Every position where the ball covers nothing but paper.
pub fn Ball.positions(self, paper: Mask) -> Mask {
  var positions = paper.blank(), blocked = List.filled(paper.row_words, u64(0))
  for y in (@size - 1) / 2..paper.height - @size / 2 {
    @sweep(edit blocked, (ring, edit row) => {
      add_missing(edit row, paper.row(y - ring))
      add_missing(edit row, paper.row(y + ring + @offset()))
    })

    if @offset() == 1 { spread_left(edit blocked) }
    for edit word in blocked { word = ~word }
    positions.set_row(y, blocked)
  }

  positions
}

// The pixels that the ball covers from any of these positions, where it has to fit on the canvas.
pub fn Ball.cover(self, positions: Mask) -> Mask {
  var covered = positions.blank(), touched = List.filled(positions.row_words, u64(0))
  bounds = positions.bounds()
  if bounds.bottom == 0 { return covered }

  for y in bounds.top - (@size - 1) / 2..bounds.bottom + @size / 2 {
    @sweep(edit touched, (ring, edit row) => {
      for source in [y - ring - @offset(), y + ring] {
        if bounds.top <= source < bounds.bottom { add_present(edit row, positions.row(source)) }
      }
    })

    if @offset() == 1 { spread_right(edit touched) }
    covered.set_row(y, touched)
  }

  covered
}

// The ball's rows come in pairs, or rings, from ring 0 in the middle. This is how far a ring
// reaches to each side of the middle column or two.
fn Ball.reach(self, ring: Int) -> Int {
  rise = 2 * ring + @offset()
  (((@size + 1) * (@size + 1) - 1 - rise * rise).isqrt() - @offset()) / 2
}

// Makes `row` the union of what `add_ring` adds for each ring, spread sideways by that ring's
// reach. The widest ring goes first, so that each step of spreading serves all the rings so far.
fn Ball.sweep(self, edit row: [u64], add_ring: fn(Int, edit [u64])) {
  row.fill(0)
  rings = (@size + 1) / 2
  for ring in 0..rings {
    add_ring(ring, edit row)
    next_reach = if ring + 1 < rings { @reach(ring + 1) } else { 0 }
    for _ in next_reach..@reach(ring) {
      spread_left(edit row)
      spread_right(edit row)
    }
  }
}

simd fn add_present(edit row: [u64], source: [u64]) {
  require source.size == row.size

  for at in 0..row.size { row[at] |= source[at] }
}

simd fn add_missing(edit row: [u64], source: [u64]) {
  require source.size == row.size

  for at in 0..row.size { row[at] |= ~source[at] }
}

fn spread_left(edit row: [u64]) {
  var carry: u64 = 0
  for at in reverse 0..row.size {
    word = row[at]
    row[at] = word | (word >> 1) | carry
    carry = word <<% 63
  }
}

fn spread_right(edit row: [u64]) {
  var carry: u64 = 0
  for at in 0..row.size {
    word = row[at]
    row[at] = word | (word <<% 1) | carry
    carry = word >> 63
  }
}
