// Numbers in few bits, written one after another.
//
// A number is a 4-bit tag and then twice that many bits, in zigzag form. The last tag means 64
// bits.

import leb128
import ./bits { bit_in, same_word, word_has_bits }
import ./reader { Reader }

const tag_bits = 4
const wide_tag = 15

pub type Tape {
  bytes: List<u8> = [],

  // The bit where the next number will start.
  pub readonly end: Size = 0,
}
  claim @end <= 8 * @bytes.size
  claim every at in @end..8 * @bytes.size { not bit_in(@bytes, at) }

pub fn Tape.new() -> Tape {
  claim result.end == 0

  Tape {}
}

pub spec fn Tape.bit(self, at: Int) -> Bool { bit_in(@bytes, at) }

// It has the low bits of a word at a position.
spec fn Tape.has_bits(self, at: Int, word: u64, count: Int) -> Bool {
  0 <= at and at + count <= @end and every k in at..at + count { @bit(k) == has_bit(word, k - at) }
}

pub spec fn Tape.has_number(self, at: Int, number: Int) -> Bool {
  opaque

  Int.min_value() <= number <= Int.max_value()
    and @has_bits(at, u64(tag_of(number)), tag_bits)
    and @has_bits(at + tag_bits, leb128.zigzag(number), size_of(number) - tag_bits)
}

spec fn tag_of(number: Int) -> Int {
  if not (Int.min_value() <= number <= Int.max_value()) { return wide_tag }
  min((leb128.zigzag(number).bit_width() + 1) / 2, wide_tag)
}

// The bits that a number takes.
pub spec fn size_of(number: Int) -> Int {
  claim result >= tag_bits

  tag_bits + if tag_of(number) < wide_tag { 2 * tag_of(number) } else { 64 }
}

// It still has all that was written on an earlier one.
pub spec fn Tape.extends(self, before: Tape) -> Bool {
  before.end <= @end and every at in 0..before.end { @bit(at) == before.bit(at) }
}

pub proof fn numbers_stay(before: Tape, after: Tape, at: Int, number: Int) {
  about after.extends(before), before.has_number(at, number)
  claim if after.extends(before) and before.has_number(at, number) { after.has_number(at, number) }
}

// The bytes that it takes, including room that it has reserved.
pub fn Tape.allocated(self) -> Size { @bytes.size }

// Writing needs room for its bits, and for the whole of its last 8-byte store.
pub inline fn Tape.has_room(self, size: u8) -> Bool { @end / 8 + size <= @bytes.size }

pub fn Tape.grow(edit self, size: u8) {
  claim @extends(old self) and @end == old @end

  more = max(Int(size), @bytes.size / 8)
  @bytes.reserve_exact(more)
  @bytes.grow_by(more, 0)
}

// Writes a flag and then a number, which usually takes one store.
pub inline fn Tape.put_flagged(edit self, flag: Bool, number: Int) {
  claim @extends(old self) and @end == old @end + 1 + size_of(number)
  claim @bit(old @end) == flag and @has_number(old @end + 1, number)

  @put_after(u64(Int(flag)), 1, number)
}

pub inline fn Tape.put(edit self, number: Int) {
  claim @extends(old self) and @end == old @end + size_of(number)
  claim @has_number(old @end, number)

  @put_after(0, 0, number)
}

inline fn Tape.put_after(edit self, prefix: u64, prefix_bits: Int, number: Int) {
  proved require 0 <= prefix_bits <= 1 and prefix >> prefix_bits == 0
  claim @extends(old self) and @end == old @end + prefix_bits + size_of(number)
  claim @has_bits(old @end, prefix, prefix_bits) and @has_number(old @end + prefix_bits, number)

  zigzag = leb128.zigzag(number)
  tag = (zigzag.bit_width() + 1) / 2
  if tag < wide_tag {
    @put_bits(
      (zigzag << tag_bits | u64(tag)) << prefix_bits | prefix,
      prefix_bits + tag_bits + 2 * tag,
    )
  } else {
    @put_bits(u64(wide_tag) << prefix_bits | prefix, prefix_bits + tag_bits)
    @put_bits(zigzag & 0xffff_ffff, 32)
    @put_bits(zigzag >> 32, 32)
  }

  prove @has_bits(old @end + prefix_bits + tag_bits, zigzag, size_of(number) - tag_bits)
}

inline fn Tape.put_bits(edit self, field: u64, count: Int) {
  proved require 0 <= count <= 56 and field >> count == 0
  claim @extends(old self) and @end == old @end + count and @has_bits(old @end, field, count)

  at = @end / 8
  word = u64(@bytes[at]) | field << (@end % 8)
  @bytes.store_le64(at, word)
  proof word_has_bits(@bytes, at)

  @end += count
}

inline fn Tape.bits_at(self, at: Size) -> u64 {
  claim every k in 0..56 { has_bit(result, k) == @bit(at + k) }

  word = @bytes.load_le64(at / 8)
  proof word_has_bits(@bytes, at / 8)
  word >> (at % 8)
}

pub inline fn Tape.read_flag(self, edit at: Size) -> Bool {
  claim result == @bit(old at) and at == old at + 1

  at += 1
  @bits_at(at - 1) & 1 == 1
}

pub inline fn Tape.read(self, edit at: Size) -> Int {
  claim every number: Int {
    if @has_number(old at, number) { result == number and at == old at + size_of(number) }
  }

  claim at > old at

  field = @bits_at(at)
  tag = Int(field & wide_tag)
  zigzag = if tag < wide_tag {
    (field >> tag_bits) & ((u64(1) << (2 * tag)) - 1)
  } else {
    (field >> tag_bits) & 0xffff_ffff | @bits_at(at + tag_bits + 32) <<% 32
  }

  prove every number: Int {
    if @has_number(at, number) { tag == tag_of(number) }
  } by {
    same_word(u64(tag), u64(tag_of(number)))
  }

  prove every number: Int {
    if @has_number(at, number) { zigzag == leb128.zigzag(number) }
  } by {
    same_word(zigzag, leb128.zigzag(number))
  }

  at += tag_bits + if tag < wide_tag { 2 * tag } else { 64 }
  leb128.from_zigzag(zigzag)
}

// Appends it to a full save.
pub fn Tape.put_saved(self, edit out: List<u8>) {
  leb128.put(edit out, u64(@end))
  out.extend(@bytes[..@end.ceil_div(8)])
}

// Returns a tape to read from, and where its numbers end. It goes on with zeros for an 8-byte load.
pub fn read_saved(edit reader: Reader) -> (Tape, Size) {
  end = reader.size()
  bytes = concat([reader.bytes(end.ceil_div(8)), [u8(0); 8]])
  (Tape { end: 8 * bytes.size, bytes }, end)
}
