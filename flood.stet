// Finds the connected parts of a mask, a run of pixels at a time.
part of mask

spec fn Mask.are_neighbors(self, a: Cell, b: Cell) -> Bool {
  b == a + 1 or b == a - 1 or b == a + @row_words * 64 or b == a - @row_words * 64
}

// Whether no step between two members of `within` goes into this mask or out of it.
pub spec fn Mask.is_sealed_in(self, within: Mask) -> Bool {
  @has_same_canvas(within) and every a: Cell {
    every b: Cell {
      if within.contains(a) and within.contains(b) and within.are_neighbors(a, b) {
        @contains(a) == @contains(b)
      }
    }
  }
}

// Whether there's a way between two members, which is so if nothing can seal one off from the
// other.
pub spec fn Mask.links(self, a: Cell, b: Cell) -> Bool {
  every side: Mask {
    if side.is_sealed_in(self) { side.contains(a) == side.contains(b) }
  }
}

// Whether two cells are at least `distance` columns or rows apart.
pub spec fn Mask.are_apart(self, a: Cell, b: Cell, distance: Int) -> Bool {
  stride = @row_words * 64
  a % stride - b % stride >= distance or a / stride - b / stride >= distance
}

proof fn run_is_linked(mask: Mask, start: Cell, last: Cell) {
  require start <= last, every cell in start..=last { mask.contains(cell) }
  decreases last - start
  claim every cell in start..=last { mask.links(start, cell) }

  if start < last {
    run_is_linked(mask, start, last - 1)
    prove mask.contains(last - 1) and mask.contains(last)
  }
}

pub proof fn links_in_part(part: Mask, whole: Mask) {
  require part.is_part_of(whole)
  claim every a: Cell {
    every b: Cell {
      if part.links(a, b) { whole.links(a, b) }
    }
  }
}

spec fn is_in_a_run(runs: [(Cell, Cell)], cell: Cell) -> Bool {
  any i in 0..runs.size { runs[i].0 <= cell < runs[i].1 }
}

// Whether a flood from `origin` could have left `rest` of `whole`, with `pending` still to go on
// from.
spec fn is_flooding(whole: Mask, rest: Mask, origin: Cell, pending: [(Cell, Cell)]) -> Bool {
  rest.is_part_of(whole)
    and (every cell: Cell {
      if whole.contains(cell) and not rest.contains(cell) {
        whole.links(origin, cell) and not rest.contains(cell - 1) and not rest.contains(cell + 1)
      }
    })
    and every i in 0..pending.size {
      pending[i].0 < pending[i].1 and every cell in pending[i].0..pending[i].1 {
        whole.contains(cell) and not rest.contains(cell)
      }
    }
}

// Removes the run that `member` is in, and returns its start and end.
fn Mask.remove_run(edit self, member: Cell) -> (Cell, Cell) {
  require @has(member)
  claim @has_same_canvas(old self)
  claim result.0 <= member < result.1
  claim not (old self).contains(result.0 - 1) and not (old self).contains(result.1)
  claim every cell in result.0..result.1 { (old self).contains(cell) }
  claim every cell in result.0..result.1 { (old self).links(member, cell) }
  claim every cell: Cell {
    @contains(cell) == ((old self).contains(cell) and not (result.0 <= cell < result.1))
  }

  start = @run_start(member)
  end = @run_end(member)
  proof run_is_linked(self, start, end - 1)
  var cell = start
  while cell < end {
    invariant start <= cell
    invariant every other: Cell {
      bit_at(@words, other)
        == ((old self).contains(other) and not (start <= other < min(cell, end)))
    }

    before_end = if cell >> 6 == end >> 6 { ~bits_from(end) } else { u64.max_value() }
    prove every k in 0..64 {
      has_bit(bits_from(cell) & before_end, k) == (cell <= cell / 64 * 64 + k < end)
    }

    prove (cell | 63) + 1 == cell / 64 * 64 + 64
    @words[cell >> 6] &= ~(bits_from(cell) & before_end)
    cell = (cell | 63) + 1
  }

  (start, end)
}

// Removes all that can be reached from `member`, and returns its bounds. `pending` is scratch
// space.
fn Mask.remove_part(edit self, member: Cell, edit pending: List<(Cell, Cell)>) -> Rect {
  claim @is_part_of(old self) and @is_sealed_in(old self) and not @contains(member)
  claim every cell: Cell {
    if (old self).contains(cell) and not @contains(cell) {
      (old self).links(member, cell) and @is_in_rect(cell, result)
    }
  }

  spec whole = self
  var bounds = Rect { left: @width, top: @height }
  pending.clear()
  pending.push(@remove_run(member))
  while pending.pop() is some((start, end)) {
    invariant is_flooding(whole, self, member, pending) and not @contains(member)
    invariant every cell: Cell {
      if whole.contains(cell) and not @contains(cell) and not is_in_a_run(pending, cell) {
        whole.is_in_rect(cell, bounds)
          and not @contains(cell - @stride())
          and not @contains(cell + @stride())
      }
    }

    bounds = @bounds_with(bounds, start, end)
    @remove_runs(start, end, -@stride(), edit pending, proof_only(whole), proof_only(member))
    @remove_runs(start, end, @stride(), edit pending, proof_only(whole), proof_only(member))
  }

  bounds
}

// Removes each run that touches `start..end` from the row that's `step` cells away, and adds it to
// `pending`.
fn Mask.remove_runs(
  edit self,
  start: Cell,
  end: Cell,
  step: Int,
  edit pending: List<(Cell, Cell)>,
  whole: ProofOnly<Mask>,
  origin: ProofOnly<Cell>,
) {
  proved require is_flooding(whole, self, origin, pending),
    step.abs() == whole.row_words * 64,
    start <= end
  proved require every cell in start..end { whole.contains(cell) and whole.links(origin, cell) }
  claim is_flooding(whole, self, origin, pending) and @is_part_of(old self)
  claim every cell in start + step..end + step { not @contains(cell) }
  claim every cell: Cell {
    if is_in_a_run(old pending, cell) or ((old self).contains(cell) and not @contains(cell)) {
      is_in_a_run(pending, cell)
    }
  }

  var next = @next_member(start + step, end + step)
  while next < end + step {
    invariant is_flooding(whole, self, origin, pending) and @is_part_of(old self)
    invariant start + step <= next <= end + step and (next == end + step or @contains(next))

    proof links_in_part(self, whole)
    prove whole.contains(next - step) and whole.links(next - step, next)
    prove whole.links(origin, next)
    pending.push(@remove_run(next))
    next = @next_member(next, end + step)
  }
}

// The part of the mask that can be reached from those of `seeds` that are in it, by steps to the
// left, to the right, up and down.
pub fn Mask.reached_from(self, seeds: Mask) -> Mask {
  claim result.is_part_of(self) and result.is_sealed_in(self)
  claim every seed: Cell {
    if seeds.contains(seed) and @contains(seed) { result.contains(seed) }
  }

  claim every cell: Cell {
    if result.contains(cell) {
      any seed: Cell { seeds.contains(seed) and @links(seed, cell) }
    }
  }

  var unreached = copy self, pending = List<(Cell, Cell)>()
  for at, word in seeds.words {
    while (word & unreached.words[at]) != 0 {
      invariant is_unreached(unreached, self, seeds, at * 64)

      seed = at * 64 + (word & unreached.words[at]).trailing_zeros()
      proof links_in_part(unreached, self)
      _ = unreached.remove_part(seed, edit pending)
    }
  }

  @without(unreached)
}

// Whether `rest` is what's left of `whole` after floods from seeds, including each one before
// `next`.
spec fn is_unreached(rest: Mask, whole: Mask, seeds: Mask, next: Int) -> Bool {
  rest.is_part_of(whole)
    and rest.is_sealed_in(whole)
    and (every seed in 0..next { not (seeds.contains(seed) and rest.contains(seed)) })
    and every cell: Cell {
      if whole.contains(cell) and not rest.contains(cell) {
        any seed: Cell { seeds.contains(seed) and whole.links(seed, cell) }
      }
    }
}

// A member of each connected part that has two pixels at least `distance` columns or rows apart.
pub fn Mask.one_of_each_long_part(self, distance: Int) -> Mask {
  claim every a: Cell {
    every b: Cell {
      if @contains(a) and @contains(b) and @links(a, b) and @are_apart(a, b, distance) {
        any member: Cell {
          result.contains(member) and @contains(member) and @links(member, a)
        }
      }
    }
  }

  var rest = copy self, found = @blank(), pending = List<(Cell, Cell)>()
  for at in 0..@words.size {
    invariant has_long_parts(found, self, rest, distance)

    while rest.words[at] != 0 {
      invariant has_long_parts(found, self, rest, distance)
      invariant every cell in 0..at * 64 { not rest.contains(cell) }

      member = at * 64 + rest.words[at].trailing_zeros()
      prove rest.contains(member)
      proof links_in_part(rest, self)
      spec before = rest
      part = rest.remove_part(member, edit pending)
      prove rest.is_sealed_in(self)
      prove every a: Cell {
        every b: Cell {
          if before.contains(a) and not rest.contains(a) and @links(a, b) {
            before.contains(b) and not rest.contains(b)
          }
        }
      }

      if max(part.right - part.left, part.bottom - part.top) > distance { found.add(member) }
    }
  }

  found
}

// Whether `found` has a member of each long part of `whole`, apart from those that are still in
// `rest`.
spec fn has_long_parts(found: Mask, whole: Mask, rest: Mask, distance: Int) -> Bool {
  found.has_same_canvas(whole)
    and rest.is_part_of(whole)
    and rest.is_sealed_in(whole)
    and every a: Cell {
      every b: Cell {
        if whole.contains(a)
            and not rest.contains(a)
            and whole.links(a, b)
            and whole.are_apart(a, b, distance) {
          any member: Cell {
            found.contains(member) and whole.contains(member) and whole.links(member, a)
          }
        }
      }
    }
}

// Numbers the connected parts that have a mark, and returns the part's number for each mark. The
// marks have to be members.
pub fn Mask.parts_at(self, marks: Numbering) -> List<Int> {
  var rest = copy self
  var parts = List.filled(marks.count, 0)
  var pending = List<(Cell, Cell)>()
  var count = 0
  marks.members.each_run((first, _) => {
    if not rest.has(first) { return }

    pending.push(rest.remove_run(first))
    while pending.pop() is some((start, end)) {
      parts[marks.count_before(start)..marks.count_before(end)].fill(count)
      for step in [-@stride(), @stride()] {
        var next = rest.next_member(start + step, end + step)
        while next < end + step {
          pending.push(rest.remove_run(next))
          next = rest.next_member(next, end + step)
        }
      }
    }

    count += 1
  })

  parts
}
