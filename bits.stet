// Rows and squares of bits, which are kept 64 to a word.

// Whether a bit is set, counting from the lowest of the first word. None is set beyond the ends.
pub spec fn bit_at(words: [u64], at: Int) -> Bool {
  0 <= at < words.size * 64 and has_bit(words[at / 64], at % 64)
}

// Swaps the upper right and lower left quarters of a square of bits, then of each quarter, and so
// on.
pub fn transpose(edit block: [u64; 64]) {
  claim every i in 0..64 {
    every j in 0..64 { has_bit(block[i], j) == has_bit((old block)[j], i) }
  }

  var half = 32, low_bits: u64 = 0xffff_ffff
  while half > 0 {
    invariant half == 0 or is_low_bits(low_bits, half)
    invariant is_swapped(block, old block, 64 - max(2 * half, 1))

    spec before = block
    swap_quarters(edit block, half, low_bits)
    proof swaps_add_up(old block, before, block, half)
    half /= 2
    low_bits ^= low_bits <<% half
  }

  prove every i in 0..64 {
    every j in 0..64 { traded(i, j, 63) == j }
  } by bits
}

inline fn swap_quarters(edit block: [u64; 64], half: Int, low_bits: u64) {
  proved require is_low_bits(low_bits, half)
  claim is_swapped(block, old block, half)

  for corner in 0..64 by 2 * half {
    invariant is_swapped_up_to(block, old block, half, corner)

    for i in corner..corner + half {
      invariant is_swapped_up_to(block, old block, half, i)

      proof swaps_two_rows(old block, half, low_bits, corner, i)
      difference = ((block[i] >> half) ^ block[i + half]) & low_bits
      block[i] ^= difference <<% half
      block[i + half] ^= difference
    }

    prove every k in 0..64 {
      ((k & ~half) < corner + half) == ((k & ~half) < corner + 2 * half)
    }
  }
}

// Whether `low_bits` has the lower half of each group of `2 * half` bits.
spec fn is_low_bits(low_bits: u64, half: Int) -> Bool {
  match half {
    32 => low_bits == 0x0000_0000_ffff_ffff
    16 => low_bits == 0x0000_ffff_0000_ffff
    8 => low_bits == 0x00ff_00ff_00ff_00ff
    4 => low_bits == 0x0f0f_0f0f_0f0f_0f0f
    2 => low_bits == 0x3333_3333_3333_3333
    1 => low_bits == 0x5555_5555_5555_5555
    else => false
  }
}

// `i`, with the binary digits that are in `digits` taken from `j`.
spec fn traded(i: Int, j: Int, digits: Int) -> Int { ((i & ~digits) | (j & digits)) & 63 }

// Whether row `i` has the bits of `start` whose row and column numbers have traded those digits.
spec fn is_swapped_row(word: u64, start: [u64; 64], digits: Int, i: Int) -> Bool {
  every j in 0..64 {
    has_bit(word, j) == has_bit(start[traded(i, j, digits)], traded(j, i, digits))
  }
}

spec fn is_swapped(block: [u64; 64], start: [u64; 64], digits: Int) -> Bool {
  every i in 0..64 { is_swapped_row(block[i], start, digits, i) }
}

spec fn is_swapped_up_to(block: [u64; 64], start: [u64; 64], half: Int, next: Int) -> Bool {
  every i in 0..64 {
    if (i & ~half) < next { is_swapped_row(block[i], start, half, i) } else { block[i] == start[i] }
  }
}

proof fn swaps_two_rows(start: [u64; 64], half: Int, low_bits: u64, corner: Int, i: Int) {
  require is_low_bits(low_bits, half),
    0 <= corner < 64,
    corner % (2 * half) == 0,
    corner <= i < corner + half

  spec difference = ((start[i] >> half) ^ start[i + half]) & low_bits
  claim i + half < 64 and (i & half) == 0
  claim every k in 0..64 { ((k & ~half) == i) == (k == i or k == i + half) } by bits
  claim is_swapped_row(start[i] ^ (difference <<% half), start, half, i)
  claim is_swapped_row(start[i + half] ^ difference, start, half, i + half)

  prove i + half < 64 and (i & half) == 0
  prove every j in 0..64 {
    traded(i, j, half) == i + (j & half)
      and traded(i + half, j, half) == i + (j & half)
      and traded(j, i, half) == (j & ~half)
      and traded(j, i + half, half) == (j | half)
  } by bits

  swaps_two_words(start[i], start[i + half], half, low_bits)
}

proof fn swaps_two_words(upper: u64, lower: u64, half: Int, low_bits: u64) {
  require is_low_bits(low_bits, half)

  spec difference = ((upper >> half) ^ lower) & low_bits
  claim every j in 0..64 {
    source = if (j & half) == 0 { upper } else { lower }
    ((j & half) == 0 or (j & half) == half)
      and has_bit(upper ^ (difference <<% half), j) == has_bit(source, j & ~half)
      and has_bit(lower ^ difference, j) == has_bit(source, j | half)
  } by bits
}

proof fn swaps_add_up(start: [u64; 64], before: [u64; 64], block: [u64; 64], half: Int) {
  require half is 1 | 2 | 4 | 8 | 16 | 32
  require is_swapped(before, start, 64 - 2 * half), is_swapped(block, before, half)
  claim is_swapped(block, start, 64 - half)

  prove every i in 0..64 {
    every j in 0..64 {
      traded(traded(i, j, half), traded(j, i, half), 64 - 2 * half) == traded(i, j, 64 - half)
    }
  } by bits
}
