// A set of a canvas's pixels, at one bit each, so that most operations take 64 pixels at a time.

// Squared distances across a canvas, counted in half pixels, have to fit in an Int.
pub const max_side = 1 << 29

pub type Side = Int where 1 <= it <= max_side

// The position of a bit in a mask. Rows are `stride` cells apart, and there's a frame of spare
// cells all around the canvas, so every pixel has eight neighbors and no run of pixels spans two
// rows.
pub type Cell = Int

pub data Point { x: Int, y: Int }

// `right` and `bottom` are just past the last column and row.
pub data Rect { left: Int = 0, top: Int = 0, right: Int = 0, bottom: Int = 0 }

pub fn Rect.grown(self, margin: Int) -> Rect {
  Rect {
    left: @left - margin,
    top: @top - margin,
    right: @right + margin,
    bottom: @bottom + margin,
  }
}

pub type Mask {
  pub readonly width: Side,
  pub readonly height: Side,
  pub readonly row_words: Size,
  pub readonly words: List<u64>,
}

pub fn Mask.new(width: Side, height: Side) -> Mask {
  row_words = (width + 2).ceil_div(64)
  Mask { width, height, row_words, words: List.filled(row_words * (height + 2), u64(0)) }
}

// An empty mask for the same canvas.
pub fn Mask.blank(self) -> Mask { Mask.new(@width, @height) }

// A mask for the same canvas, with just one cell.
pub fn Mask.only(self, cell: Cell) -> Mask {
  var mask = @blank()
  mask.add(cell)
  mask
}

pub fn Mask.stride(self) -> Int { @row_words * 64 }
pub fn Mask.cell(self, x: Int, y: Int) -> Cell { (y + 1) * @stride() + x + 1 }

pub fn Mask.point(self, cell: Cell) -> Point {
  Point { x: cell % @stride() - 1, y: cell / @stride() - 1 }
}

pub fn Mask.neighbors(self, cell: Cell) -> [Cell; 4] {
  [cell - @stride(), cell - 1, cell + 1, cell + @stride()]
}

fn bit(cell: Cell) -> u64 { u64(1) << (cell & 63) }

// The bits of a cell's word, from that cell on.
fn bits_from(cell: Cell) -> u64 { u64.max_value() <<% (cell & 63) }

pub fn Mask.has(self, cell: Cell) -> Bool { (@words[cell >> 6] & bit(cell)) != 0 }
pub fn Mask.add(edit self, cell: Cell) { @words[cell >> 6] |= bit(cell) }
pub fn Mask.remove(edit self, cell: Cell) { @words[cell >> 6] &= ~bit(cell) }

pub spec fn Mask.has_pixel(self, x: Int, y: Int) -> Bool {
  cell = (y + 1) * (@row_words * 64) + x + 1
  @words.get(cell >> 6) is some(word) and (word & (u64(1) << (cell & 63))) != 0
}

// The words of a row, from -1 to `height`, since the frame's rows count.
pub fn Mask.row(self, y: Int) -> [u64] { @words[(y + 1) * @row_words..(y + 2) * @row_words] }

// Replaces a row's words. The bits for the frame have to be 0.
pub fn Mask.set_row(edit self, y: Int, words: [u64]) {
  @words[(y + 1) * @row_words..(y + 2) * @row_words].copy_from(words)
}

// The canvas's other pixels.
pub fn Mask.inverted(self) -> Mask {
  var whole_row = List.filled(@row_words, u64(0)), inverted = @blank()
  for cell in 1..=@width { whole_row[cell >> 6] |= bit(cell) }
  for y in 0..@height { inverted.set_row(y, whole_row) }
  inverted.without(self)
}

pub fn Mask.union(take self, other: Mask) -> Mask {
  for at, edit word in @words { word |= other.words[at] }
  self
}

pub fn Mask.intersection(take self, other: Mask) -> Mask {
  for at, edit word in @words { word &= other.words[at] }
  self
}

pub fn Mask.without(take self, other: Mask) -> Mask {
  for at, edit word in @words { word &= ~other.words[at] }
  self
}

// For each bit of the word at `at`, whether the cell to its left, to its right, above it and below
// it is in the mask.
fn Mask.neighbor_bits(self, at: Int) -> (u64, u64, u64, u64) {
  left = (@words[at] <<% 1) | (@words[at - 1] >> 63)
  right = (@words[at] >> 1) | (@words[at + 1] <<% 63)
  (left, right, @words[at - @row_words], @words[at + @row_words])
}

// The members whose four neighbors are members too.
pub fn Mask.interior(self) -> Mask {
  var interior = @blank()
  for at in @row_words..@words.size - @row_words {
    (left, right, above, below) = @neighbor_bits(at)
    interior.words[at] = @words[at] & left & right & above & below
  }

  interior
}

// The members that are the lower left corner of a square of four.
pub fn Mask.square_corners(self) -> Mask {
  var corners = @blank()
  for at in @row_words..@words.size - @row_words {
    (_, right, above, _) = @neighbor_bits(at)
    above_right = (above >> 1) | (@words[at - @row_words + 1] <<% 63)
    corners.words[at] = @words[at] & right & above & above_right
  }

  corners
}

// The members that have a member of `other` as one of their four neighbors.
pub fn Mask.touching(self, other: Mask) -> Mask {
  var touching = @blank()
  for at in @row_words..@words.size - @row_words {
    (left, right, above, below) = other.neighbor_bits(at)
    touching.words[at] = @words[at] & (left | right | above | below)
  }

  touching
}

// The first cell in `from..to` that's in the mask, or else `to`.
fn Mask.next_member(self, from: Cell, to: Cell) -> Cell {
  var cell = from
  while cell < to {
    found = @words[cell >> 6] & bits_from(cell)
    if found != 0 { return min((cell & ~63) + found.trailing_zeros(), to) }
    cell = (cell | 63) + 1
  }

  to
}

// The first cell from `from` on that isn't in the mask. The frame ensures that there is one.
fn Mask.run_end(self, from: Cell) -> Cell {
  var at = from >> 6, missing = ~@words[at] & bits_from(from)
  while missing == 0 {
    at += 1
    missing = ~@words[at]
  }

  at * 64 + missing.trailing_zeros()
}

// The first cell of the run that `member` is in.
fn Mask.run_start(self, member: Cell) -> Cell {
  var at = member >> 6, missing = ~@words[at] & ~bits_from(member)
  while missing == 0 {
    at -= 1
    missing = ~@words[at]
  }

  at * 64 + missing.bit_width()
}

// Visits each horizontal run of cells, as `start..end`, in reading order.
pub fn Mask.each_run(self, visit: fn(Cell, Cell)) {
  limit = @words.size * 64
  var start = @next_member(0, limit)
  while start < limit {
    end = @run_end(start)
    visit(start, end)
    start = @next_member(end, limit)
  }
}

// The smallest rectangle that has both `bounds` and the run of cells `start..end`.
fn Mask.bounds_with(self, bounds: Rect, start: Cell, end: Cell) -> Rect {
  first = @point(start)
  Rect {
    left: min(bounds.left, first.x),
    top: min(bounds.top, first.y),
    right: max(bounds.right, first.x + end - start),
    bottom: max(bounds.bottom, first.y + 1),
  }
}

// The smallest rectangle that has every pixel, or an empty one if there are none.
pub fn Mask.bounds(self) -> Rect {
  var bounds = Rect { left: @width, top: @height }
  @each_run((start, end) => { bounds = @bounds_with(bounds, start, end) })
  if bounds.bottom == 0 { Rect {} } else { bounds }
}

// Removes the run that `member` is in, and returns its start and end.
fn Mask.remove_run(edit self, member: Cell) -> (Cell, Cell) {
  start = @run_start(member)
  end = @run_end(member)
  var cell = start
  while cell < end {
    before_end = if cell >> 6 == end >> 6 { ~bits_from(end) } else { u64.max_value() }
    @words[cell >> 6] &= ~(bits_from(cell) & before_end)
    cell = (cell | 63) + 1
  }

  (start, end)
}

// Removes all that can be reached from `member`, and returns its bounds. `pending` is scratch
// space.
fn Mask.remove_part(edit self, member: Cell, edit pending: List<(Cell, Cell)>) -> Rect {
  var bounds = Rect { left: @width, top: @height }
  pending.clear()
  pending.push(@remove_run(member))
  while pending.pop() is some((start, end)) {
    bounds = @bounds_with(bounds, start, end)
    @remove_runs(start - @stride(), end - @stride(), edit pending)
    @remove_runs(start + @stride(), end + @stride(), edit pending)
  }

  bounds
}

// Removes each run that has a cell in `from..to`, and adds it to `removed`.
fn Mask.remove_runs(edit self, from: Cell, to: Cell, edit removed: List<(Cell, Cell)>) {
  var cell = @next_member(from, to)
  while cell < to {
    removed.push(@remove_run(cell))
    cell = @next_member(cell, to)
  }
}

// The part of the mask that can be reached from those of `seeds` that are in it, by steps to the
// left, to the right, up and down.
pub fn Mask.reached_from(self, seeds: Mask) -> Mask {
  var unreached = copy self, pending = List<(Cell, Cell)>()
  for at, word in seeds.words {
    while (word & unreached.words[at]) != 0 {
      _ = unreached.remove_part(
        at * 64 + (word & unreached.words[at]).trailing_zeros(),
        edit pending,
      )
    }
  }

  @without(unreached)
}

// A member of each connected part that has two pixels at least `distance` columns or rows apart.
pub fn Mask.one_of_each_long_part(take self, distance: Int) -> Mask {
  var found = @blank(), pending = List<(Cell, Cell)>()
  for at in 0..@words.size {
    while @words[at] != 0 {
      member = at * 64 + @words[at].trailing_zeros()
      part = @remove_part(member, edit pending)
      if max(part.right - part.left, part.bottom - part.top) > distance { found.add(member) }
    }
  }

  found
}

// Numbers a mask's members from 0 in reading order, so that a short list can hold something for
// each.
pub type Numbering { pub readonly members: Mask, before_word: List<Int>, pub readonly count: Int }

pub fn Numbering.new(take members: Mask) -> Numbering {
  var before_word = List<Int>(), count = 0
  for word in members.words {
    before_word.push(count)
    count += word.count_ones()
  }

  Numbering { members, before_word, count }
}

pub fn Numbering.get(self, cell: Cell) -> Int? {
  if not @members.has(cell) { return none }
  @before_word[cell >> 6] + (@members.words[cell >> 6] & ~bits_from(cell)).count_ones()
}
