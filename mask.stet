// A set of a canvas's pixels, at one bit each, so that most operations take 64 pixels at a time.
part flood, proofs/mask

import ./bits { bit_at }

// Squared distances across a canvas, counted in half pixels, have to fit in an Int.
pub const max_side = 1 << 29

pub type Side = Int where 1 <= it <= max_side

// The position of a bit in a mask. Rows are `stride` cells apart, and there's a frame of spare
// cells all around the canvas, so every pixel has eight neighbors and no run of pixels spans two
// rows.
pub type Cell = Int

pub data Point { x: Int, y: Int }

pub spec fn Point.is_beside(self, other: Point) -> Bool {
  (@x - other.x).abs() + (@y - other.y).abs() == 1
}

// `right` and `bottom` are just past the last column and row.
pub data Rect { left: Int = 0, top: Int = 0, right: Int = 0, bottom: Int = 0 }

pub spec fn Rect.has(self, x: Int, y: Int) -> Bool { @left <= x < @right and @top <= y < @bottom }

pub fn Rect.grown(self, margin: Int) -> Rect {
  Rect {
    left: @left - margin,
    top: @top - margin,
    right: @right + margin,
    bottom: @bottom + margin,
  }
}

pub type Mask {
  pub readonly width: Side,
  pub readonly height: Side,
  pub readonly row_words: Size,
  pub readonly words: List<u64>,
}
  claim @row_words == (@width + 65) / 64 and @words.size == @row_words * (@height + 2)
  // The frame is always empty.
  claim every cell: Cell {
    if bit_at(@words, cell) { is_pixel_cell(cell, @width, @height) }
  }

// Whether a cell is one of the pixels of a canvas, and not part of its frame.
pub spec fn is_pixel_cell(cell: Int, width: Int, height: Int) -> Bool {
  stride = max((width + 65) / 64 * 64, 64)
  1 <= cell % stride <= width and 1 <= cell / stride <= height
}

pub spec fn Mask.is_pixel(self, cell: Int) -> Bool { is_pixel_cell(cell, @width, @height) }

pub spec fn Mask.point_at(self, cell: Cell) -> Point {
  Point { x: cell % (@row_words * 64) - 1, y: cell / (@row_words * 64) - 1 }
}

// Whether a cell's pixel is inside a rectangle.
spec fn Mask.is_in_rect(self, cell: Int, bounds: Rect) -> Bool {
  bounds.has(cell % (@row_words * 64) - 1, cell / (@row_words * 64) - 1)
}

pub spec fn Mask.cell_at(self, x: Int, y: Int) -> Int { (y + 1) * (@row_words * 64) + x + 1 }

// Whether a cell is a member. This is `has` for claims, where a cell can be any number.
pub spec fn Mask.contains(self, cell: Int) -> Bool { bit_at(@words, cell) }

pub spec fn Mask.has_same_canvas(self, other: Mask) -> Bool {
  @width == other.width and @height == other.height
}

pub spec fn Mask.is_part_of(self, whole: Mask) -> Bool {
  @has_same_canvas(whole) and every cell: Cell {
    if @contains(cell) { whole.contains(cell) }
  }
}

pub fn Mask.new(width: Side, height: Side) -> Mask {
  claim result.width == width and result.height == height
  claim every cell: Cell { not result.contains(cell) }

  row_words = (width + 2).ceil_div(64)
  Mask { width, height, row_words, words: List.filled(row_words * (height + 2), u64(0)) }
}

// An empty mask for the same canvas.
pub fn Mask.blank(self) -> Mask { Mask.new(@width, @height) }

// A mask for the same canvas, with just one cell.
pub fn Mask.only(self, cell: Cell) -> Mask {
  require 0 <= @point(cell).x < @width, 0 <= @point(cell).y < @height
  claim result.has_same_canvas(self)
  claim every other: Cell { result.contains(other) == (other == cell) }

  var mask = @blank()
  mask.add(cell)
  mask
}

// The members that are among some cells.
pub fn Mask.among(self, cells: [Cell]) -> Mask {
  claim result.is_part_of(self)

  var found = @blank()
  for cell in cells {
    if @has(cell) { found.add(cell) }
  }

  found
}

pub fn Mask.is_empty(self) -> Bool {
  claim if result {
    every cell: Cell { not @contains(cell) }
  }

  @words.all(word => word == 0)
}

pub fn Mask.stride(self) -> Int { @row_words * 64 }
pub fn Mask.cell(self, x: Int, y: Int) -> Cell { (y + 1) * @stride() + x + 1 }

pub fn Mask.point(self, cell: Cell) -> Point {
  Point { x: cell % @stride() - 1, y: cell / @stride() - 1 }
}

pub fn Mask.neighbors(self, cell: Cell) -> [Cell; 4] {
  [cell - @stride(), cell - 1, cell + 1, cell + @stride()]
}

pub fn Mask.neighbors_with_diagonals(self, cell: Cell) -> [Cell; 8] {
  (above, below) = (cell - @stride(), cell + @stride())
  [above - 1, above, above + 1, cell - 1, cell + 1, below - 1, below, below + 1]
}

fn bit(cell: Cell) -> u64 { u64(1) << (cell & 63) }

// The bits of a cell's word, from that cell on.
fn bits_from(cell: Cell) -> u64 { u64.max_value() <<% (cell & 63) }

pub fn Mask.has(self, cell: Cell) -> Bool {
  claim result == @contains(cell)

  (@words[cell >> 6] & bit(cell)) != 0
}

pub fn Mask.add(edit self, cell: Cell) {
  proved require @is_pixel(cell)
  claim @has_same_canvas(old self)
  claim every other: Cell {
    @contains(other) == (other == cell or (old self).contains(other))
  }

  @words[cell >> 6] |= bit(cell)
}

pub fn Mask.remove(edit self, cell: Cell) {
  claim @has_same_canvas(old self)
  claim every other: Cell {
    @contains(other) == (other != cell and (old self).contains(other))
  }

  @words[cell >> 6] &= ~bit(cell)
}

pub spec fn Mask.has_pixel(self, x: Int, y: Int) -> Bool {
  0 <= x < @width and 0 <= y < @height and @contains(@cell_at(x, y))
}

pub spec fn Mask.has_point(self, at: Point) -> Bool { @has_pixel(at.x, at.y) }

pub spec fn Mask.is_on_canvas(self, at: Point) -> Bool {
  0 <= at.x < @width and 0 <= at.y < @height
}

// The words of a row, from -1 to `height`, since the frame's rows count.
pub fn Mask.row(self, y: Int) -> [u64] {
  claim result.size == @row_words
  claim every at: Int { bit_at(result, at) == @has_pixel(at - 1, y) }

  @words[(y + 1) * @row_words..(y + 2) * @row_words]
}

// Replaces a row's words. The bits for the frame have to be 0.
pub fn Mask.set_row(edit self, y: Int, words: [u64]) {
  require 0 <= y < @height, words.size == @row_words
  require (words[0] & 1) == 0, (words[@row_words - 1] & bits_from(@width + 1)) == 0
  claim @has_same_canvas(old self)
  claim every x in 0..@width {
    every row in 0..@height {
      @has_pixel(x, row)
        == if row == y { bit_at(words, x + 1) } else { (old self).has_pixel(x, row) }
    }
  }

  prove every at: Int {
    if bit_at(words, at) { 1 <= at <= @width }
  }

  spec first = (y + 1) * (@row_words * 64)
  @words[(y + 1) * @row_words..(y + 2) * @row_words].copy_from(words)
  prove every cell: Cell {
    bit_at(@words, cell)
      == if first <= cell < first + @row_words * 64 {
        bit_at(words, cell - first)
      } else {
        (old self).contains(cell)
      }
  }
}

// The canvas's other pixels.
pub fn Mask.inverted(self) -> Mask {
  claim result.has_same_canvas(self)
  claim every x in 0..@width {
    every y in 0..@height { result.has_pixel(x, y) != @has_pixel(x, y) }
  }

  var whole_row = List.filled(@row_words, u64(0)), inverted = @blank()
  for x in 0..@width {
    invariant every done in 0..x { bit_at(whole_row, done + 1) }

    whole_row[(x + 1) >> 6] |= bit(x + 1)
  }

  for y in 0..@height {
    invariant every x in 0..@width {
      every done in 0..y { inverted.has_pixel(x, done) }
    }

    inverted.set_row(y, whole_row)
  }

  inverted.without(self)
}

pub fn Mask.union(take self, other: Mask) -> Mask {
  require @width == other.width, @height == other.height
  claim result.has_same_canvas(old self)
  claim every cell: Cell {
    result.contains(cell) == ((old self).contains(cell) or other.contains(cell))
  }

  for at, edit word in @words { word |= other.words[at] }
  self
}

pub fn Mask.intersection(take self, other: Mask) -> Mask {
  require @width == other.width, @height == other.height
  claim never panics
  claim result.has_same_canvas(old self)
  claim every cell: Cell {
    result.contains(cell) == ((old self).contains(cell) and other.contains(cell))
  }

  for at, edit word in @words { word &= other.words[at] }
  self
}

pub fn Mask.without(take self, other: Mask) -> Mask {
  claim result.has_same_canvas(old self)
  claim every cell: Cell {
    result.contains(cell) == ((old self).contains(cell) and not other.contains(cell))
  }

  for at, edit word in @words { word &= ~other.words[at] }
  self
}

// For each bit of the word at `at`, whether the cell to its left, to its right, above it and below
// it is in the mask.
fn Mask.neighbor_bits(self, at: Int) -> (u64, u64, u64, u64) {
  claim every k in 0..64 { has_bit(result.0, k) == @contains(at * 64 + k - 1) }
  claim every k in 0..64 { has_bit(result.1, k) == @contains(at * 64 + k + 1) }
  claim every k in 0..64 { has_bit(result.2, k) == @contains(at * 64 + k - @stride()) }
  claim every k in 0..64 { has_bit(result.3, k) == @contains(at * 64 + k + @stride()) }

  left = (@words[at] <<% 1) | (@words[at - 1] >> 63)
  right = (@words[at] >> 1) | (@words[at + 1] <<% 63)
  (left, right, @words[at - @row_words], @words[at + @row_words])
}

// The members whose four neighbors are members too.
pub fn Mask.interior(self) -> Mask {
  claim result.has_same_canvas(self)
  claim every cell: Cell {
    result.contains(cell)
      == (@contains(cell)
        and @contains(cell - 1)
        and @contains(cell + 1)
        and @contains(cell - @stride())
        and @contains(cell + @stride()))
  }

  var interior = @blank()
  for at in @row_words..@words.size - @row_words {
    (left, right, above, below) = @neighbor_bits(at)
    interior.words[at] = @words[at] & left & right & above & below
  }

  interior
}

// The members that are the lower left corner of a square of four.
pub fn Mask.square_corners(self) -> Mask {
  claim result.has_same_canvas(self)
  claim every cell: Cell {
    result.contains(cell)
      == (@contains(cell)
        and @contains(cell + 1)
        and @contains(cell - @stride())
        and @contains(cell - @stride() + 1))
  }

  var corners = @blank()
  for at in @row_words..@words.size - @row_words {
    (_, right, above, _) = @neighbor_bits(at)
    above_right = (above >> 1) | (@words[at - @row_words + 1] <<% 63)
    corners.words[at] = @words[at] & right & above & above_right
  }

  corners
}

// The members that have a member of `other` above them, and one to their left or right.
pub fn Mask.corners_between(self, other: Mask) -> Mask {
  require @width == other.width, @height == other.height
  claim result.has_same_canvas(self)
  claim every cell: Cell {
    result.contains(cell)
      == (@contains(cell)
        and other.contains(cell - @stride())
        and (other.contains(cell - 1) or other.contains(cell + 1)))
  }

  var corners = @blank()
  for at in @row_words..@words.size - @row_words {
    (left, right, above, _) = other.neighbor_bits(at)
    corners.words[at] = @words[at] & above & (left | right)
  }

  corners
}

// The members that have a member of `other` as one of their four neighbors.
pub fn Mask.touching(self, other: Mask) -> Mask {
  claim result.has_same_canvas(self)
  claim every cell: Cell {
    if result.contains(cell) { @contains(cell) }
  }

  var touching = @blank()
  for at in @row_words..@words.size - @row_words {
    (left, right, above, below) = other.neighbor_bits(at)
    touching.words[at] = @words[at] & (left | right | above | below)
  }

  touching
}

// The members that are in `other`, or are a step from it counting diagonal steps.
pub fn Mask.around(self, other: Mask) -> Mask {
  require @width == other.width, @height == other.height

  var around = @blank()
  for at in @row_words..@words.size - @row_words {
    column = other.with_rows_beside(at)
    left = (column <<% 1) | (other.with_rows_beside(at - 1) >> 63)
    right = (column >> 1) | (other.with_rows_beside(at + 1) <<% 63)
    around.words[at] = @words[at] & (left | column | right)
  }

  around
}

// The union of a word and those above and below it. There's nothing beyond the frame.
fn Mask.with_rows_beside(self, at: Int) -> u64 {
  (@words.get(at - @row_words) else 0) | @words[at] | (@words.get(at + @row_words) else 0)
}

// The first cell in `from..to` that's in the mask, or else `to`.
fn Mask.next_member(self, from: Cell, to: Cell) -> Cell {
  claim if from <= to { from <= result <= to }
  claim result == to or @contains(result)
  claim every cell in from..result { not @contains(cell) }

  var cell = from
  while cell < to {
    found = @words[cell >> 6] & bits_from(cell)
    if found != 0 { return min((cell & ~63) + found.trailing_zeros(), to) }
    cell = (cell | 63) + 1
  }

  to
}

// The first cell from `from` on that isn't in the mask. The frame ensures that there is one.
fn Mask.run_end(self, from: Cell) -> Cell {
  claim from <= result and not @contains(result)
  claim every cell in from..result { @contains(cell) }

  var at = from >> 6, missing = ~@words[at] & bits_from(from)
  while missing == 0 {
    at += 1
    missing = ~@words[at]
  }

  at * 64 + missing.trailing_zeros()
}

// The first cell of the run that `member` is in.
fn Mask.run_start(self, member: Cell) -> Cell {
  claim result <= member and not @contains(result - 1)
  claim every cell in result..member { @contains(cell) }

  var at = member >> 6, missing = ~@words[at] & ~bits_from(member)
  while missing == 0 {
    invariant 0 <= at <= member / 64
    invariant every cell in (at + 1) * 64..member { @contains(cell) }
    invariant missing
      == ~@words[at] & if at == member / 64 { ~bits_from(member) } else { u64.max_value() }

    at -= 1
    missing = ~@words[at]
  }

  at * 64 + missing.bit_width()
}

// Visits each horizontal run of cells, as `start..end`, in reading order.
pub fn Mask.each_run(self, visit: fn(Cell, Cell)) {
  limit = @words.size * 64
  var start = @next_member(0, limit)
  while start < limit {
    end = @run_end(start)
    visit(start, end)
    start = @next_member(end, limit)
  }
}

// Visits the x and y of each member that's in a window, in reading order.
pub fn Mask.each_in(self, window: Rect, visit: fn(Int, Int)) {
  (left, right) = (max(window.left, 0), min(window.right, @width))
  for y in max(window.top, 0)..min(window.bottom, @height) {
    (first, limit) = (@cell(0, y), @cell(right, y))
    var start = @next_member(first + left, limit)
    while start < limit {
      end = min(@run_end(start), limit)
      for x in start - first..end - first { visit(x, y) }
      start = @next_member(end, limit)
    }
  }
}

// The smallest rectangle that has both `bounds` and the run of cells `start..end`.
fn Mask.bounds_with(self, bounds: Rect, start: Cell, end: Cell) -> Rect {
  proved require start < end, every cell in start..end { @is_pixel(cell) }
  claim every cell in start..end { @is_in_rect(cell, result) }
  claim result.left <= bounds.left and result.top <= bounds.top
  claim result.right >= bounds.right and result.bottom >= bounds.bottom
  claim result.left >= min(bounds.left, 0) and result.top >= min(bounds.top, 0)
  claim result.right <= max(bounds.right, @width) and result.bottom <= max(bounds.bottom, @height)

  // A run can't go on to the next row, since the frame is in the way.
  spec row_end = (start / @stride() + 1) * @stride()
  prove @is_pixel(start) and not @is_pixel(row_end)

  // So it ends on the row where it starts.
  prove end <= row_end
  first = @point(start)
  Rect {
    left: min(bounds.left, first.x),
    top: min(bounds.top, first.y),
    right: max(bounds.right, first.x + end - start),
    bottom: max(bounds.bottom, first.y + 1),
  }
}

// The smallest rectangle that has every pixel, or an empty one if there are none.
pub fn Mask.bounds(self) -> Rect {
  claim every x in 0..@width {
    every y in 0..@height {
      if @has_pixel(x, y) { result.has(x, y) }
    }
  }

  claim 0 <= result.left <= result.right <= @width and 0 <= result.top <= result.bottom <= @height

  limit = @words.size * 64
  var bounds = Rect { left: @width, top: @height }, start = @next_member(0, limit)
  while start < limit {
    invariant start == limit or @contains(start)
    invariant every cell in 0..start {
      if @contains(cell) { @is_in_rect(cell, bounds) }
    }

    invariant 0 <= bounds.left
      and bounds.right <= @width
      and 0 <= bounds.top
      and bounds.bottom <= @height
    invariant bounds.bottom == 0 or (bounds.left <= bounds.right and bounds.top <= bounds.bottom)

    end = @run_end(start)
    bounds = @bounds_with(bounds, start, end)
    start = @next_member(end, limit)
  }

  if bounds.bottom == 0 { Rect {} } else { bounds }
}

// Numbers a mask's members from 0 in reading order, so that a short list can hold something for
// each.
pub type Numbering { pub readonly members: Mask, before_word: List<Int>, pub readonly count: Int }

pub fn Numbering.new(take members: Mask) -> Numbering {
  var before_word = List<Int>(), count = 0
  for word in members.words {
    before_word.push(count)
    count += word.count_ones()
  }

  Numbering { members, before_word, count }
}

pub fn Numbering.get(self, cell: Cell) -> Int? {
  if not @members.has(cell) { return none }
  @count_before(cell)
}

fn Numbering.count_before(self, cell: Cell) -> Int {
  @before_word[cell >> 6] + (@members.words[cell >> 6] & ~bits_from(cell)).count_ones()
}
