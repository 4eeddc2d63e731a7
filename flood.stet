// Finds the connected parts of a mask, a run of pixels at a time.
part of mask

// Removes the run that `member` is in, and returns its start and end.
fn Mask.remove_run(edit self, member: Cell) -> (Cell, Cell) {
  require @has(member)
  claim @has_same_canvas(old self)
  claim result.0 <= member < result.1
  claim not (old self).contains(result.0 - 1) and not (old self).contains(result.1)
  claim every cell in result.0..result.1 { (old self).contains(cell) }
  claim every cell: Cell {
    @contains(cell) == ((old self).contains(cell) and not (result.0 <= cell < result.1))
  }

  start = @run_start(member)
  end = @run_end(member)
  var cell = start
  while cell < end {
    invariant start <= cell
    invariant every other: Cell {
      bit_at(@words, other)
        == ((old self).contains(other) and not (start <= other < min(cell, end)))
    }

    before_end = if cell >> 6 == end >> 6 { ~bits_from(end) } else { u64.max_value() }
    prove every k in 0..64 {
      has_bit(bits_from(cell) & before_end, k) == (cell <= cell / 64 * 64 + k < end)
    }

    prove (cell | 63) + 1 == cell / 64 * 64 + 64
    @words[cell >> 6] &= ~(bits_from(cell) & before_end)
    cell = (cell | 63) + 1
  }

  (start, end)
}

// Removes all that can be reached from `member`, and returns its bounds. `pending` is scratch
// space.
fn Mask.remove_part(edit self, member: Cell, edit pending: List<(Cell, Cell)>) -> Rect {
  claim @has_same_canvas(old self)

  var bounds = Rect { left: @width, top: @height }
  pending.clear()
  pending.push(@remove_run(member))
  while pending.pop() is some((start, end)) {
    invariant @has_same_canvas(old self)
    invariant every run in pending {
      run.0 < run.1 and every cell in run.0..run.1 { @is_pixel(cell) }
    }

    bounds = @bounds_with(bounds, start, end)
    @remove_runs(start - @stride(), end - @stride(), edit pending)
    @remove_runs(start + @stride(), end + @stride(), edit pending)
  }

  bounds
}

// Removes each run that has a cell in `from..to`, and adds it to `removed`.
fn Mask.remove_runs(edit self, from: Cell, to: Cell, edit removed: List<(Cell, Cell)>) {
  proved require every run in removed {
    run.0 < run.1 and every cell in run.0..run.1 { @is_pixel(cell) }
  }

  claim @has_same_canvas(old self)
  claim every run in removed {
    run.0 < run.1 and every cell in run.0..run.1 { @is_pixel(cell) }
  }

  var cell = @next_member(from, to)
  while cell < to {
    removed.push(@remove_run(cell))
    cell = @next_member(cell, to)
  }
}

// The part of the mask that can be reached from those of `seeds` that are in it, by steps to the
// left, to the right, up and down.
pub fn Mask.reached_from(self, seeds: Mask) -> Mask {
  var unreached = copy self, pending = List<(Cell, Cell)>()
  for at, word in seeds.words {
    while (word & unreached.words[at]) != 0 {
      _ = unreached.remove_part(
        at * 64 + (word & unreached.words[at]).trailing_zeros(),
        edit pending,
      )
    }
  }

  @without(unreached)
}

// A member of each connected part that has two pixels at least `distance` columns or rows apart.
pub fn Mask.one_of_each_long_part(take self, distance: Int) -> Mask {
  var found = @blank(), pending = List<(Cell, Cell)>()
  for at in 0..@words.size {
    while @words[at] != 0 {
      member = at * 64 + @words[at].trailing_zeros()
      part = @remove_part(member, edit pending)
      if max(part.right - part.left, part.bottom - part.top) > distance { found.add(member) }
    }
  }

  found
}
