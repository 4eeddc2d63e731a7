// Finds the nearest of a set of sites for each of a few pixels. It's an exact distance transform
// that only does the work for the pixels that it's asked about.
import ./mask { Cell, Mask }

// The sites, with each column's bits together. Columns and rows count from the frame here, and
// distances are in half pixels.
pub type Sites {
  columns: Size,
  column_words: Size,
  bits: List<u64>,
  offset: Int,
  // Each pixel that's asked about has to have a site within this many whole pixels. Searching no
  // farther keeps a tall canvas from taking quadratic time.
  reach: Size,
}

// A site at each member, `offset` half pixels to the right of its center and below it.
pub fn Sites.members(mask: Mask, offset: Int, reach: Size) -> Sites {
  Sites.transposed(mask, 0, offset, reach)
}

// A site at each cell that isn't a member, including the frame.
pub fn Sites.outside(mask: Mask, reach: Size) -> Sites {
  Sites.transposed(mask, u64.max_value(), 0, reach)
}

fn Sites.transposed(mask: Mask, flip: u64, offset: Int, reach: Size) -> Sites {
  rows = mask.height + 2
  column_words = rows.ceil_div(64)
  var bits = List.filled(mask.stride() * column_words, u64(0))
  for down in 0..column_words {
    for across in 0..mask.row_words {
      var block = [u64(0); 64]
      for i in 0..min(64, rows - down * 64) {
        block[i] = mask.words[(down * 64 + i) * mask.row_words + across] ^ flip
      }

      transpose(edit block)
      for i in 0..64 { bits[(across * 64 + i) * column_words + down] = block[i] }
    }
  }

  Sites { columns: mask.stride(), column_words, bits, offset, reach }
}

// Swaps the upper right and lower left quarters of a square of bits, then of each quarter, and so
// on.
fn transpose(edit block: [u64; 64]) {
  var half = 32, low_bits: u64 = 0xffff_ffff
  while half > 0 {
    for corner in 0..64 by 2 * half {
      for i in corner..corner + half {
        difference = ((block[i] >> half) ^ block[i + half]) & low_bits
        block[i] ^= difference <<% half
        block[i + half] ^= difference
      }
    }

    half /= 2
    low_bits ^= low_bits <<% half
  }
}

// The nearest site in one column, as seen from one row.
data Candidate { column: Int, row: Int, rise_squared: Int }

fn Sites.span(self, from: Int, site: Int) -> Int { 2 * (site - from) + @offset }

fn Sites.distance_squared(self, column: Int, site: Candidate) -> Int {
  @span(column, site.column) * @span(column, site.column) + site.rise_squared
}

fn Sites.nearest_in_column(self, column: Int, row: Int) -> Candidate? {
  words = @bits[column * @column_words..(column + 1) * @column_words]
  from_row = u64.max_value() <<% (row & 63)
  var up = row >> 6, above = words[up] & ~from_row, down = up, below = words[down] & from_row
  while above == 0 and up * 64 > max(row - @reach, 0) {
    up -= 1
    above = words[up]
  }

  while below == 0 and down + 1 < words.size and (down + 1) * 64 <= row + @reach {
    down += 1
    below = words[down]
  }

  if above == 0 and below == 0 { return none }
  upper = up * 64 + above.bit_width() - 1
  lower = down * 64 + below.trailing_zeros()
  is_upper = below == 0 or (above != 0 and -@span(row, upper) <= @span(row, lower))
  found = if is_upper { upper } else { lower }
  Candidate { column, row: found, rise_squared: @span(row, found) * @span(row, found) }
}

// Tries columns on each side in turn, until they're too far away to have anything nearer.
fn Sites.search(self, column: Int, row: Int) -> Candidate {
  var best: Candidate? = none, best_distance = Int.max_value()
  for step in 0..@columns {
    if step > 0 and (2 * step - @offset) * (2 * step - @offset) > best_distance { break }
    for other in [column - step, column + step] {
      if 0 <= other < @columns and @nearest_in_column(other, row) is some(site) {
        distance = @distance_squared(column, site)
        if distance < best_distance or (distance == best_distance and other < column) {
          best = site
          best_distance = distance
        }
      }
    }
  }

  best else panic("a site is within reach")
}

// The first column that's nearer to `right` than to `left`.
fn Sites.border(self, left: Candidate, right: Candidate) -> Int {
  lead = @distance_squared(0, right) - @distance_squared(0, left)
  lead.floor_div(8 * (right.column - left.column)) + 1
}

// The site that's nearest to a cell. Of several, it's the leftmost and then the uppermost.
pub fn Sites.nearest(self, cell: Cell) -> Cell {
  site = @search(cell % @columns, cell / @columns)
  site.row * @columns + site.column
}

// Visits each of `pixels` in reading order, with its `nearest` site and the distance in pixels.
pub fn Sites.each_nearest(self, pixels: Mask, visit: fn(Cell, Cell, F64)) {
  // Each site that's the nearest to some part of the row, with the column where that part begins.
  var parts = List<(Int, Candidate)>()
  pixels.each_run((start, end) => {
    row = start / @columns
    first = start % @columns
    last = first + end - start - 1

    // The nearest site never moves left as the pixel moves right, so the run's ends bound it.
    leftmost = @search(first, row)
    rightmost = if last == first { leftmost } else { @search(last, row) }
    parts.clear()
    parts.push((first, leftmost))
    for column in leftmost.column + 1..=rightmost.column {
      site = @nearest_in_column(column, row) else continue
      while parts.size > 1 and @border(parts[parts.size - 1].1, site) <= parts[parts.size - 1].0 {
        _ = parts.pop()
      }

      parts.push((@border(parts[parts.size - 1].1, site), site))
    }

    var part = 0
    for column in first..=last {
      while part + 1 < parts.size and parts[part + 1].0 <= column { part += 1 }
      site = parts[part].1
      distance = F64(@distance_squared(column, site)).sqrt() / 2.0
      visit(row * @columns + column, site.row * @columns + site.column, distance)
    }
  })
}
