// Finds the nearest of a set of sites for each of a few pixels. It's an exact distance transform
// that only does the work for the pixels that it's asked about.
import ./bits { bit_at, transpose }
import ./mask { Cell, Mask, Point }

// The sites, with each column's bits together. Columns and rows count from the frame here, and
// distances are in half pixels.
pub type Sites {
  columns: Size,
  column_words: Size,
  bits: List<u64>,
  offset: Int,
  // Each pixel that's asked about has to have a site within this many whole pixels. Searching no
  // farther keeps a tall canvas from taking quadratic time.
  reach: Size,
}
  claim @bits.size == @columns * @column_words and 0 <= @offset <= 1

spec fn Sites.has(self, column: Int, row: Int) -> Bool {
  0 <= column < @columns
    and 0 <= row < @column_words * 64
    and @bits.get(column * @column_words + row / 64) is some(word)
    and has_bit(word, row % 64)
}

// Whether there's a site at each of the mask's members and nowhere else, seen from up to `reach`
// away.
pub spec fn Sites.are_members(self, mask: Mask, offset: Int, reach: Int) -> Bool {
  @columns == mask.row_words * 64
    and @offset == offset
    and @reach == reach
    and every column in 0..@columns {
      every row: Int { @has(column, row) == mask.has_pixel(column - 1, row - 1) }
    }
}

// A site at each member, `offset` half pixels to the right of its center and below it.
pub fn Sites.members(mask: Mask, offset: Int, reach: Size) -> Sites {
  require 0 <= offset <= 1
  claim result.are_members(mask, offset, reach)

  Sites.transposed(mask, 0, offset, reach)
}

// A site at each cell that isn't a member, including the frame.
pub fn Sites.outside(mask: Mask, reach: Size) -> Sites {
  Sites.transposed(mask, u64.max_value(), 0, reach)
}

fn Sites.transposed(mask: Mask, flip: u64, offset: Int, reach: Size) -> Sites {
  require 0 <= offset <= 1
  claim if flip == 0 { result.are_members(mask, offset, reach) }

  rows = mask.height + 2
  column_words = rows.ceil_div(64)
  var bits = List.filled(mask.stride() * column_words, u64(0))
  for down in 0..column_words {
    for across in 0..mask.row_words {
      invariant if flip == 0 { is_transposed(bits, mask, column_words, down, across * 64) }

      block = transposed_block(mask, flip, down, across)
      for i in 0..64 {
        invariant if flip == 0 {
          is_transposed(bits, mask, column_words, down, across * 64 + i)
        }

        bits[(across * 64 + i) * column_words + down] = block[i]
      }
    }
  }

  Sites { columns: mask.stride(), column_words, bits, offset, reach }
}

// Whether a word has 64 cells of a column, from row `down * 64` on.
spec fn is_column_word(word: u64, mask: Mask, column: Int, down: Int) -> Bool {
  every k in 0..64 {
    has_bit(word, k) == mask.has_pixel(column - 1, down * 64 + k - 1)
  }
}

// Whether each column's words are right up to `down`, and so is that one in the first `columns`.
spec fn is_transposed(bits: [u64], mask: Mask, column_words: Int, down: Int, columns: Int) -> Bool {
  every column in 0..mask.row_words * 64 {
    every at in 0..column_words {
      if at < down or (at == down and column < columns) {
        bits.get(column * column_words + at) is some(word)
          and is_column_word(word, mask, column, at)
      }
    }
  }
}

// A square of 64 by 64 cells, with a word for each column.
inline fn transposed_block(mask: Mask, flip: u64, down: Int, across: Int) -> [u64; 64] {
  require 0 <= down * 64 < mask.height + 2, 0 <= across < mask.row_words
  claim if flip == 0 {
    every i in 0..64 { is_column_word(result[i], mask, across * 64 + i, down) }
  }

  var block = [u64(0); 64]
  for i in 0..min(64, mask.height + 2 - down * 64) {
    invariant if flip == 0 {
      every row in 0..i {
        every k in 0..64 {
          has_bit(block[row], k) == mask.has_pixel(across * 64 + k - 1, down * 64 + row - 1)
        }
      }
    }

    words = mask.row(down * 64 + i - 1)
    block[i] = words[across] ^ flip
  }

  transpose(edit block)
  block
}

// The nearest site in one column, as seen from one row.
data Candidate { column: Int, row: Int, rise_squared: Int }

// Whether a candidate is one of the sites, as seen from `row`.
spec fn Sites.is_site(self, site: Candidate, row: Int) -> Bool {
  @has(site.column, site.row)
    and site.rise_squared == @exact_span(row, site.row) * @exact_span(row, site.row)
}

spec fn Sites.exact_span(self, from: Int, site: Int) -> Int { 2 * (site - from) + @offset }

fn Sites.span(self, from: Int, site: Int) -> Int { 2 * (site - from) + @offset }

fn Sites.distance_squared(self, column: Int, site: Candidate) -> Int {
  @span(column, site.column) * @span(column, site.column) + site.rise_squared
}

fn Sites.nearest_in_column(self, column: Int, row: Int) -> Candidate? {
  claim if result is some(site) { site.column == column and @is_site(site, row) }
  claim every other in row - @reach..row + @reach + 1 {
    if @has(column, other) {
      result is some(site) and @exact_span(row, site.row).abs() <= @exact_span(row, other).abs()
    }
  }

  words = @bits[column * @column_words..(column + 1) * @column_words]
  prove every other: Int { @has(column, other) == bit_at(words, other) }
  from_row = u64.max_value() <<% (row & 63)
  var up = row >> 6, above = words[up] & ~from_row, down = up, below = words[down] & from_row
  while above == 0 and up * 64 > max(row - @reach, 0) {
    invariant every k in 0..64 {
      has_bit(above, k) == (up * 64 + k < row and bit_at(words, up * 64 + k))
    }

    invariant every other in (up + 1) * 64..row { not bit_at(words, other) }

    up -= 1
    above = words[up]
  }

  while below == 0 and down + 1 < words.size and (down + 1) * 64 <= row + @reach {
    invariant every k in 0..64 {
      has_bit(below, k) == (down * 64 + k >= row and bit_at(words, down * 64 + k))
    }

    down += 1
    below = words[down]
  }

  if above == 0 and below == 0 { return none }
  upper = up * 64 + above.bit_width() - 1
  lower = down * 64 + below.trailing_zeros()
  prove if above != 0 { upper < row and bit_at(words, upper) }
  prove every other in row - @reach..row {
    if bit_at(words, other) { above != 0 and other <= upper }
  }

  prove every other in row..row + @reach + 1 {
    if bit_at(words, other) { below != 0 and other >= lower }
  }

  is_upper = below == 0 or (above != 0 and -@span(row, upper) <= @span(row, lower))
  found = if is_upper { upper } else { lower }
  Candidate { column, row: found, rise_squared: @span(row, found) * @span(row, found) }
}

// Tries columns on each side in turn, until they're too far away to have anything nearer.
fn Sites.search(self, column: Int, row: Int) -> Candidate {
  require 0 <= column < @columns
  claim @is_site(result, row)
  claim @has_none_nearer(
    column,
    row,
    @exact_distance(column, row, result.column, result.row),
    0,
    @columns,
  )

  var best: Candidate? = none, best_distance = Int.max_value()
  for step in 0..@columns {
    invariant @is_best(best, best_distance, column, row)
    invariant @has_none_nearer(column, row, best_distance, column - step + 1, column + step)

    if step > 0 and (2 * step - @offset) * (2 * step - @offset) > best_distance {
      proof far_columns_have_none_nearer(self, column, row, best_distance, step)
      break
    }

    for side, other in [column - step, column + step] {
      invariant @is_best(best, best_distance, column, row)
      invariant @has_none_nearer(
        column,
        row,
        best_distance,
        column - step + Int(side == 0),
        column + step + Int(side == 2),
      )

      if 0 <= other < @columns and @nearest_in_column(other, row) is some(site) {
        distance = @distance_squared(column, site)
        prove @has_none_nearer(column, row, distance, other, other + 1)
        if distance < best_distance or (distance == best_distance and other < column) {
          best = site
          best_distance = distance
        }
      }
    }
  }

  best else panic("a site is within reach")
}

// The square of the distance from a pixel to a site, in half pixels.
spec fn Sites.exact_distance(self, column: Int, row: Int, site_column: Int, site_row: Int) -> Int {
  @exact_span(column, site_column) * @exact_span(column, site_column)
    + @exact_span(row, site_row) * @exact_span(row, site_row)
}

spec fn Sites.is_best(self, best: Candidate?, distance: Int, column: Int, row: Int) -> Bool {
  if best is some(site) {
    @is_site(site, row) and distance == @exact_distance(column, row, site.column, site.row)
  } else {
    true
  }
}

// Whether the sites within reach in the columns `from..to` are all at least `distance` away.
spec fn Sites.has_none_nearer(
  self,
  column: Int,
  row: Int,
  distance: Int,
  from: Int,
  to: Int,
) -> Bool {
  every x in from..to {
    every y in row - @reach..row + @reach + 1 {
      if @has(x, y) { @exact_distance(column, row, x, y) >= distance }
    }
  }
}

proof fn far_columns_have_none_nearer(
  sites: Sites,
  column: Int,
  row: Int,
  distance: Int,
  step: Int,
) {
  require step > 0, (2 * step - sites.offset) * (2 * step - sites.offset) > distance
  require sites.has_none_nearer(column, row, distance, column - step + 1, column + step)
  claim sites.has_none_nearer(column, row, distance, 0, sites.columns)
}

// The first column that's nearer to `right` than to `left`.
fn Sites.border(self, left: Candidate, right: Candidate) -> Int {
  lead = @distance_squared(0, right) - @distance_squared(0, left)
  lead.floor_div(8 * (right.column - left.column)) + 1
}

// The site that's nearest to a cell. Of several, it's the leftmost and then the uppermost.
pub fn Sites.nearest(self, cell: Cell) -> Cell {
  claim every mask: Mask {
    if @are_members(mask, @offset, @reach) and mask.is_pixel(cell) {
      is_nearest(mask, @offset, @reach, cell, result)
    }
  }

  site = @search(cell % @columns, cell / @columns)
  prove (site.row * @columns + site.column) % @columns == site.column
  prove (site.row * @columns + site.column) / @columns == site.row
  site.row * @columns + site.column
}

// Whether `site` is a member that's as near to `cell` as any other within `reach` rows of it.
pub spec fn is_nearest(mask: Mask, offset: Int, reach: Int, cell: Cell, site: Cell) -> Bool {
  from = mask.point_at(cell)
  mask.has_point(mask.point_at(site)) and every other: Point {
    if mask.has_point(other) and (other.y - from.y).abs() <= reach {
      squared_distance(from, mask.point_at(site), offset) <= squared_distance(from, other, offset)
    }
  }
}

pub spec fn squared_distance(from: Point, site: Point, offset: Int) -> Int {
  right = 2 * (site.x - from.x) + offset
  down = 2 * (site.y - from.y) + offset
  right * right + down * down
}

// Visits each of `pixels` in reading order, with its `nearest` site and the distance in pixels.
pub fn Sites.each_nearest(self, pixels: Mask, visit: fn(Cell, Cell, F64)) {
  // Each site that's the nearest to some part of the row, with the column where that part begins.
  var parts = List<(Int, Candidate)>()
  pixels.each_run((start, end) => {
    row = start / @columns
    first = start % @columns
    last = first + end - start - 1

    // The nearest site never moves left as the pixel moves right, so the run's ends bound it.
    leftmost = @search(first, row)
    rightmost = if last == first { leftmost } else { @search(last, row) }
    parts.clear()
    parts.push((first, leftmost))
    for column in leftmost.column + 1..=rightmost.column {
      site = @nearest_in_column(column, row) else continue
      while parts.size > 1 and @border(parts[parts.size - 1].1, site) <= parts[parts.size - 1].0 {
        _ = parts.pop()
      }

      parts.push((@border(parts[parts.size - 1].1, site), site))
    }

    var part = 0
    for column in first..=last {
      while part + 1 < parts.size and parts[part + 1].0 <= column { part += 1 }
      site = parts[part].1
      distance = F64(@distance_squared(column, site)).sqrt() / 2.0
      visit(row * @columns + column, site.row * @columns + site.column, distance)
    }
  })
}
