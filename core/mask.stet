// Sets of cells inside one chunk, as bitmasks.
//
// A chunk is a cube of 16 cells a side. Its cells are numbered with x changing fastest, then z and
// then y, so a 64-bit word of a mask covers four rows, and four words cover a level layer.

part proofs/mask

import masks
import ./bits { rank }

pub const side = 16
pub const cell_count = side * side * side
pub const word_count = cell_count / 64
pub const words_per_layer = word_count / side
pub const mask_size = cell_count / 8
pub const full_word = u64.max_value()

// The first cell of each of a word's four rows.
const row_starts: u64 = 0x0001_0001_0001_0001

// A distance from a chunk's low corner along one axis.
pub type Offset = Int where 0 <= it < side

// The number of a cell in its chunk.
pub type Slot = Int where 0 <= it < cell_count
pub type WordIndex = Int where 0 <= it < word_count

pub fn slot_at(x: Offset, y: Offset, z: Offset) -> Slot {
  claim offsets_of(result) == (x, y, z)

  (y * side + z) * side + x
}

// Returns a slot's x, y and z.
pub fn offsets_of(slot: Slot) -> (Offset, Offset, Offset) {
  (slot % side, slot / (side * side), slot / side % side)
}

// Calls visit with the position of each bit that's set, lowest first.
pub inline fn each_bit<E>(word: u64, visit: fn(Int) fails E) fails E {
  var left = word
  proof bits.rank_skips(word, 0, masks.first_set_bit(word))
  while left != 0 {
    invariant every k in 0..64 {
      has_bit(left, k) == (has_bit(word, k) and k >= masks.first_set_bit(left))
    }

    visit(masks.first_set_bit(left))
    spec visited = masks.first_set_bit(left)
    left = masks.clear_first_set_bit(left)

    // A caller may count its calls by their rank.
    prove rank(word, masks.first_set_bit(left)) == rank(word, visited) + 1 by {
      bits.rank_skips(word, visited + 1, masks.first_set_bit(left))
    }
  }
}

pub data Mask { words: [u64; word_count] = [0; word_count] }

pub fn Mask.full() -> Mask {
  claim every slot: Slot { result.has(slot) }

  Mask { words: [full_word; word_count] }
}

// Says whether a slot is one of some cells of one word.
pub spec fn is_among(slot: Slot, index: Int, cells: u64) -> Bool {
  slot / 64 == index and has_bit(cells, slot % 64)
}

// Makes the mask of the cells whose flags aren't zero.
pub inline fn Mask.of_flags(flags: [u8; cell_count]) -> Mask {
  claim every slot: Slot { result.has(slot) == (flags[slot] != 0) }

  var cells = Mask {}
  for index in 0..word_count {
    cells.words[index] = masks.bitmask_x64(bit => flags[index * 64 + bit] != 0)
  }

  cells
}

pub fn Mask.add(edit self, slot: Slot) {
  claim every other: Slot { @has(other) == (other == slot or (old self).has(other)) }

  @words[slot / 64] |= u64(1) << (slot % 64)
}

pub fn Mask.remove(edit self, slot: Slot) {
  claim every other: Slot { @has(other) == (other != slot and (old self).has(other)) }

  @words[slot / 64] &= ~(u64(1) << (slot % 64))
}

pub inline fn Mask.bit(self, slot: Slot) -> u64 { (@words[slot / 64] >> (slot % 64)) & 1 }
pub fn Mask.has(self, slot: Slot) -> Bool { (@words[slot / 64] >> (slot % 64)) & 1 == 1 }

pub spec fn Mask.includes(self, other: Mask) -> Bool {
  every slot: Slot { @has(slot) or not other.has(slot) }
}

pub inline fn Mask.is_empty(self) -> Bool {
  claim result == every slot: Slot { not @has(slot) }

  var bits = u64(0)
  for word in @words { bits |= word }

  bits == 0
}

pub inline fn Mask.is_full(self) -> Bool {
  claim if result {
    every slot: Slot { @has(slot) }
  }

  var all = full_word
  for word in @words { all &= word }

  all == full_word
}

// Returns a bit for each word that isn't zero.
pub inline fn Mask.used_words(self) -> u64 {
  claim every index in 0..word_count { has_bit(result, index) == (@words[index] != 0) }
  claim every slot: Slot { has_bit(result, slot / 64) or not @has(slot) }

  masks.bitmask_x64(index => @words[index] != 0)
}

// Takes some cells' bits from other words.
pub inline fn Mask.blend(edit self, cells: Mask, word_at: pure fn(WordIndex) -> u64) {
  claim every slot: Slot {
    @has(slot)
      == if cells.has(slot) { has_bit(word_at(slot / 64), slot % 64) } else { (old self).has(slot) }
  }

  for index in 0..word_count {
    @words[index] ^= (@words[index] ^ word_at(index)) & cells.words[index]
  }
}

pub inline fn Mask.add_all(edit self, other: Mask) {
  claim every slot: Slot { @has(slot) == ((old self).has(slot) or other.has(slot)) }

  for index in 0..word_count { @words[index] |= other.words[index] }
}

pub inline fn Mask.remove_all(edit self, other: Mask) {
  claim every slot: Slot { @has(slot) == ((old self).has(slot) and not other.has(slot)) }

  for index in 0..word_count { @words[index] &= ~other.words[index] }
}

pub inline fn Mask.common(self, other: Mask) -> Mask {
  claim every slot: Slot { result.has(slot) == (@has(slot) and other.has(slot)) }

  var both = Mask {}
  for index in 0..word_count { both.words[index] = @words[index] & other.words[index] }
  both
}

// How many of its cells come before a slot.
pub spec fn Mask.count_below(self, end: Int) -> Int {
  decreases end
  claim 0 <= result <= max(end, 0)

  if 0 < end <= cell_count { @count_below(end - 1) + Int(@has(end - 1)) } else { 0 }
}

pub inline fn Mask.count(self) -> Size {
  claim result == @count_below(cell_count)

  var total = 0
  for index, word in @words {
    proof counts_word(self, index)
    total += word.count_ones()
  }

  total
}

pub inline fn Mask.first(self) -> Slot? {
  claim if result is some(slot) {
    @has(slot)
  } else {
    every slot: Slot { not @has(slot) }
  }

  index = @used_words().trailing_zeros()
  if index == word_count { none } else { index * 64 + @words[index].trailing_zeros() }
}

// Returns the first and last slots, unless the mask is empty.
pub fn Mask.ends(self) -> (Slot, Slot)? {
  claim if result is some((first, _)) { @has(first) }
  claim every slot: Slot {
    not @has(slot) or result is some((first, last)) and first <= slot <= last
  }

  first = try @words.find_where(word => word != 0)
  last = try @words.find_last_where(word => word != 0)
  (first * 64 + @words[first].trailing_zeros(), last * 64 + 63 - @words[last].leading_zeros())
}

// The offsets from low to high, with both included.
pub data Span { low: Offset, high: Offset } where low <= high

pub fn Span.has(self, offset: Offset) -> Bool { @low <= offset <= @high }
fn Span.covers(self, other: Span) -> Bool { @low <= other.low and other.high <= @high }
fn Span.meets(self, other: Span) -> Bool { @low <= other.high and other.low <= @high }

fn Span.bits(self) -> u64 { (u64(2) << @high) - (u64(1) << @low) }

// A box of cells inside a chunk.
pub data Cuboid { x: Span, y: Span, z: Span }

// Makes a cuboid from its low and high corners.
pub inline fn Cuboid.between(low: Slot, high: Slot) -> Cuboid {
  (x, y, z) = offsets_of(low)
  (high_x, high_y, high_z) = offsets_of(high)
  Cuboid {
    x: Span { low: x, high: high_x },
    y: Span { low: y, high: high_y },
    z: Span { low: z, high: high_z },
  }
}

pub fn Cuboid.corners(self) -> (Slot, Slot) {
  claim Cuboid.between(result.0, result.1) == self

  (slot_at(@x.low, @y.low, @z.low), slot_at(@x.high, @y.high, @z.high))
}

pub fn Cuboid.covers(self, other: Cuboid) -> Bool {
  claim result == every slot: Slot { @has(slot) or not other.has(slot) }

  prove other.has(other.corners().0) and other.has(other.corners().1)
  @x.covers(other.x) and @y.covers(other.y) and @z.covers(other.z)
}

pub fn Cuboid.meets(self, other: Cuboid) -> Bool {
  claim every slot: Slot { result or not (@has(slot) and other.has(slot)) }

  @x.meets(other.x) and @y.meets(other.y) and @z.meets(other.z)
}

pub fn Cuboid.has(self, slot: Slot) -> Bool {
  (x, y, z) = offsets_of(slot)
  @x.has(x) and @y.has(y) and @z.has(z)
}

// Returns one word of the cuboid's mask.
pub fn Cuboid.word(self, index: WordIndex) -> u64 {
  claim every bit in 0..64 { ((result >> bit) & 1 == 1) == @has(index * 64 + bit) }

  if not @y.has(index / words_per_layer) { return 0 }

  // Four bits say which of the word's rows are inside. Multiplying moves each to its row's start.
  rows = (@z.bits() >> (index % words_per_layer * 4)) & 0b1111
  starts = (rows * 0x2000_4000_8001) & row_starts
  (starts *% 0xffff) & (@x.bits() *% row_starts)
}

// Makes the cuboid's mask two layers at a time, which is the widest vector.
pub inline fn Cuboid.mask(self) -> Mask {
  claim every slot: Slot { result.has(slot) == @has(slot) }

  first = @y.low * words_per_layer
  (a, b, c, d) = (@word(first), @word(first + 1), @word(first + 2), @word(first + 3))
  pair = [a, b, c, d, a, b, c, d]
  var mask = Mask {}
  levels = @y.bits()
  proof layers_repeat(self)
  for two_layers in 0..word_count / 8 {
    invariant every index in 0..8 * two_layers { mask.words[index] == @word(index) }

    start = 8 * two_layers
    for k in 0..8 {
      invariant every index in 0..start + k { mask.words[index] == @word(index) }

      is_inside = levels & (u64(1) << ((start + k) / words_per_layer)) != 0
      prove is_inside == @y.has((start + k) / words_per_layer)
      mask.words[start + k] = if is_inside { pair[k] } else { 0 }
    }
  }

  mask
}
