// Fields of up to 64 bits, packed into bytes with the lowest bit first.

part proofs/bits

import cursor/low_bits

pub spec fn bit_in(bytes: [u8], at: Int) -> Bool {
  0 <= at < 8 * bytes.size and has_bit(bytes[at / 8], at % 8)
}

// The low bits of a word are at a position.
pub spec fn has_field(bytes: [u8], at: Int, word: u64, count: Int) -> Bool {
  0 <= at and every k in at..at + count { bit_in(bytes, k) == has_bit(word, k - at) }
}

// How many of a word's bits are set below a position.
pub spec fn rank(word: u64, end: Int) -> Int {
  decreases end
  claim 0 <= result <= max(end, 0)

  if end <= 0 { 0 } else { rank(word, end - 1) + Int(has_bit(word, end - 1)) }
}

// Returns at least 57 bits from a position on. Any that are past the end are zero.
pub inline fn short_word_at(bytes: [u8], at: Size) -> u64 {
  claim has_field(bytes, at, result, 57)

  low_bits.peek_at(bytes, at)
}

pub inline fn word_at(bytes: [u8], at: Size) -> u64 {
  claim has_field(bytes, at, result, 64)

  short_word_at(bytes, at) & 0xffff_ffff | short_word_at(bytes, at + 32) <<% 32
}

// Appends fields to some bytes. The last bits that were written wait in `pending`.
pub type Writer {
  out: List<u8>,
  start: Size,
  at: Size,
  pending: u64 = 0,
  pending_bits: Int where 0 <= it < 64 = 0,
}
  claim @start <= @at <= @out.size and @pending >> @pending_bits == 0

// The bytes that it was given.
pub spec fn Writer.prefix(self) -> [u8] { @out[..@start] }

// How many bits have been written after those.
pub spec fn Writer.end(self) -> Int { 8 * (@at - @start) + @pending_bits }

spec fn Writer.bit(self, k: Int) -> Bool {
  if k < 8 * (@at - @start) {
    bit_in(@out, 8 * @start + k)
  } else {
    has_bit(@pending, k - 8 * (@at - @start))
  }
}

pub spec fn Writer.has_field(self, at: Int, word: u64, count: Int) -> Bool {
  0 <= at
    and at + count <= @end()
    and every k in at..at + count { @bit(k) == has_bit(word, k - at) }
}

pub spec fn Writer.extends(self, before: Writer) -> Bool {
  @prefix() == before.prefix()
    and before.end() <= @end()
    and every k in 0..before.end() { @bit(k) == before.bit(k) }
}

// Makes room for up to `size` more bytes.
pub inline fn Writer.new(take out: List<u8>, size: Size) -> Writer {
  claim result.prefix() == out and result.end() == 0

  start = out.size
  out.grow_by(size + 8, 0)  // Each store is of eight bytes, however few of them count.
  Writer { out, start, at: start }
}

pub inline fn Writer.put(edit self, word: u64, count: Int) {
  proved require 0 <= count <= 64 and every k in count..64 { not has_bit(word, k) }
  claim @extends(old self) and @end() == (old self).end() + count
  claim @has_field((old self).end(), word, count)

  joined = @pending | word <<% @pending_bits
  @out.store_le64(@at, joined)
  proof word_has_bits(@out, @at)
  total = @pending_bits + count
  @pending = if total >= 64 { word >> 1 >> (63 - @pending_bits) } else { joined }
  @at += total / 64 * 8
  @pending_bits = total % 64
  proof same_word(@pending >> @pending_bits, 0)
}

pub inline fn Writer.finish(take self) -> List<u8> {
  claim @prefix().is_prefix_of(result) and result.size == @prefix().size + (@end() + 7) / 8
  claim @is_in(result[@prefix().size..])

  Writer { out: written, at, pending, pending_bits, .. } = take self
  var out = written
  out.store_le64(at, pending)
  proof word_has_bits(out, at)
  out.truncate(at + (pending_bits + 7) / 8)
  out
}

// Some bytes have all the bits that were written.
pub spec fn Writer.is_in(self, bytes: [u8]) -> Bool {
  every k in 0..@end() { bit_in(bytes, k) == @bit(k) }
}
