part of bits

pub proof fn same_word(a: u64, b: u64) {
  claim if every k in 0..64 { has_bit(a, k) == has_bit(b, k) } { a == b } by bits
}

pub proof fn word_has_bits(bytes: [u8], at: Int) {
  require 0 <= at, at + 8 <= bytes.size
  claim has_field(bytes, 8 * at, bytes.load_le64(at), 64)

  loaded_word_has_bytes(bytes, at)
}

pub proof fn rank_skips(word: u64, start: Int, end: Int) {
  require 0 <= start <= end, every k in start..end { not has_bit(word, k) }
  claim rank(word, end) == rank(word, start)
}

pub proof fn rank_counts(word: u64) { claim rank(word, 64) == word.count_ones() }
