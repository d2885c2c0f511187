// Fields of up to 64 bits, packed into bytes with the lowest bit first.

part proofs/bits

import cursor/low_bits

pub spec fn bit_in(bytes: [u8], at: Int) -> Bool {
  0 <= at < 8 * bytes.size and has_bit(bytes[at / 8], at % 8)
}

// The low bits of a word are at a position.
pub spec fn has_field(bytes: [u8], at: Int, word: u64, count: Int) -> Bool {
  0 <= at and every k in at..at + count { bit_in(bytes, k) == has_bit(word, k - at) }
}

// How many of a word's bits are set below a position.
pub spec fn rank(word: u64, end: Int) -> Int {
  decreases end
  claim 0 <= result <= max(end, 0)

  if end <= 0 { 0 } else { rank(word, end - 1) + Int(has_bit(word, end - 1)) }
}
