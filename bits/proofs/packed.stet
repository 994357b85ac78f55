part of packed

// How many of a word's lowest n bits are set.
spec fn bits_below(word: u64, n: Int) -> Int {
  claim 0 <= result <= max(n, 0)
  claim if n > 0 and has_bit(word, 0) { result > 0 }

  if n <= 0 { 0 } else { bits_below(word, n - 1) + Int(has_bit(word, n - 1)) }
}

// Where a plane's words end.
spec fn Runs.stop(self) -> Int { @offset + bits_below(@starts, side) }

spec fn Runs.word_in(self, words: [u64], y: Int) -> u64 {
  words.get(@offset + bits_below(@starts, y + 1) - 1) else 0
}

proof fn more_bits_below(word: u64, n: Int, m: Int) {
  about bits_below(word, n), bits_below(word, m)
  claim if n <= m { bits_below(word, n) <= bits_below(word, m) }
}

proof fn counts_bits(word: u64, n: Int) {
  require 1 <= n <= 64
  decreases n
  claim (word <<% (64 - n)).count_ones() == bits_below(word, n)

  top_bit_counts(word <<% (64 - n))
  prove has_bit(word <<% (64 - n), 63) == has_bit(word, n - 1) by bits
  if n > 1 { counts_bits(word, n - 1) } else { prove (word <<% 63) <<% 1 == 0 by bits }
}

proof fn top_bit_counts(word: u64) {
  claim word.count_ones() == (word <<% 1).count_ones() + Int(has_bit(word, 63)) by bits
}

proof fn same_row(packed: Packed, first: Offset, y: Offset) {
  require first <= y
  require every row in first + 1..y + 1 {
    not has_bit(packed.ones.starts | packed.twos.starts | packed.fours.starts, row)
  }

  decreases y

  claim packed.at(y) == packed.at(first)

  if first < y { same_row(packed, first, y - 1) }
}
