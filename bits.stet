// The words that claims use for a row of bits, and facts about the tricks that work on 64 at a
// time.

// Whether a bit is set, counting from the lowest of the first word. None is set beyond the ends.
pub spec fn bit_at(words: [u64], at: Int) -> Bool {
  0 <= at < words.size * 64 and has_bit(words[at / 64], at % 64)
}
