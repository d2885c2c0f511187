// A small number for each cell of a chunk, held as one mask for each of its bits.
//
// Filling, comparing and copying then work on 64 cells a word, and a chunk with few kinds of block
// takes little of the cache.

import masks
import ./mask { Mask, Slot, WordIndex, is_among, word_count }

// A block's position in its chunk's palette.
pub type Code = u16

pub const max_width = 16

pub type Width = Int where 0 <= it <= max_width

// How many kinds of block a palette has.
pub type KindCount = Int where 1 <= it <= 1 << max_width

// The bits that so many codes need.
pub fn width_for(count: KindCount) -> Width {
  claim count <= 1 << result and (result == 0 or count > 1 << (result - 1))

  u64(count - 1).bit_width()
}

// A cell's code is `only` if there are no planes. Otherwise planes[n] has its bit n, and `only`
// is 0.
pub type Planes { pub readonly planes: List<Mask> = [], pub readonly only: Code = 0 }
  where planes.size <= max_width
  claim @planes.is_empty() or @only == 0

// One bit of a cell's code.
pub spec fn Planes.bit(self, slot: Slot, bit: Int) -> Bool {
  if 0 <= bit < @planes.size { @planes[bit].has(slot) } else { has_bit(@only, bit) }
}

pub spec fn Planes.holds(self, slot: Slot, code: Code) -> Bool {
  every bit in 0..max_width { has_bit(code, bit) == @bit(slot, bit) }
}

pub spec fn Planes.has_room_for(self, code: Code) -> Bool {
  @planes.size > 0 and u64(code) >> @planes.size == 0
}

// It's wide enough for the codes that some cells have in other planes.
pub spec fn Planes.can_take(self, source: Planes, cells: Mask) -> Bool {
  every slot: Slot { not cells.has(slot) or @has_room_for(source.get(slot)) }
}

// Some cells have been given their codes from other planes, and nothing else has changed.
pub spec fn Planes.has_taken(self, before: Planes, source: Planes, cells: Mask) -> Bool {
  @planes.size >= before.planes.size and @has_codes_of(before, source, cells)
}

pub spec fn Planes.has_codes_of(self, before: Planes, source: Planes, cells: Mask) -> Bool {
  every slot: Slot {
    @get(slot) == if cells.has(slot) { source.get(slot) } else { before.get(slot) }
  }
}

// Some cells' codes are all below a limit.
pub spec fn Planes.are_below(self, limit: Int, cells: Mask) -> Bool {
  every slot: Slot { not cells.has(slot) or @get(slot) < limit }
}

pub proof fn has_room(codes: Planes, width: Width) {
  require codes.planes.size >= max(width, 1)
  claim every code: Code { code >= 1 << width or codes.has_room_for(code) }
}

pub proof fn one_code(codes: Planes, slot: Slot, a: Code, b: Code) {
  about codes.holds(slot, a), codes.holds(slot, b)
  claim if codes.holds(slot, a) and codes.holds(slot, b) { a == b }
}

pub proof fn same_bits(a: Code, b: Code) {
  claim if every bit in 0..max_width { has_bit(a, bit) == has_bit(b, bit) } { a == b } by bits
}

pub fn Planes.all(code: Code) -> Planes {
  claim every slot: Slot { result.get(slot) == code }

  Planes { only: code }
}

// Returns a word whose bits are all the same as one bit of a code.
pub inline fn spread(code: Code, bit: Width) -> u64 {
  claim result == if has_bit(code, bit) { mask.full_word } else { 0 }

  0 -% ((u64(code) >> bit) & 1)
}

pub inline fn Planes.get(self, slot: Slot) -> Code {
  claim @holds(slot, result)

  var code = u64(0)
  for at, plane in reverse @planes {
    invariant every k in 0..max_width {
      has_bit(code, k) == (at + k < @planes.size and @planes[at + k].has(slot))
    }

    code = code <<% 1 | plane.bit(slot)
  }

  Code.wrap(code) | @only
}

// Sets one cell's code, and returns the one that it had.
pub inline fn Planes.swap(edit self, slot: Slot, code: Code) -> ignorable Code {
  claim result == (old self).get(slot)
  claim every other: Slot {
    @get(other) == if other == slot { code } else { (old self).get(other) }
  }

  claim @planes.size >= old @planes.size

  if @planes.is_empty() or u64(code) >> @planes.size != 0 {
    if @planes.is_empty() and code == @only { return code }
    @widen(u64(code).bit_width())
  }

  var flips = u64(0)
  spec wide = @planes
  for bit, edit plane in @planes {
    invariant every b in 0..max_width {
      has_bit(flips, b) == (b < bit and wide[b].has(slot) != has_bit(code, b))
    }

    invariant every b in bit..wide.size { @planes[b] == wide[b] }
    invariant every b in 0..bit {
      every other: Slot {
        @planes[b].has(other) == if other == slot { has_bit(code, b) } else { wide[b].has(other) }
      }
    }

    flip = (plane.bit(slot) ^ (u64(code) >> bit)) & 1
    plane.words[slot / 64] ^= flip << (slot % 64)
    flips |= flip <<% bit
  }

  prove (old self).holds(slot, code ^ Code.wrap(flips)) and @holds(slot, code)
  code ^ Code.wrap(flips)
}

// Makes sure that there are at least so many planes, and at least one. No cell's code changes.
pub fn Planes.widen(edit self, width: Width) {
  claim @planes.size >= max(max(width, 1), old @planes.size)
  claim every slot: Slot { @get(slot) == (old self).get(slot) }
  claim every slot: Slot {
    every bit in 0..max_width { @bit(slot, bit) == (old self).bit(slot, bit) }
  }

  needed = max(width, (u64(@only) | 1).bit_width())
  if needed <= @planes.size { return }
  @planes.reserve_exact(needed - @planes.size)
  for bit in @planes.size..needed {
    invariant @planes.size == bit and @only == old @only
    invariant every b in 0..bit {
      every slot: Slot { @planes[b].has(slot) == (old self).bit(slot, b) }
    }

    @planes.push(Mask { words: [spread(@only, bit); word_count] })
  }

  @only = 0
}

// Returns the same codes in as few planes as their highest bit allows.
pub fn Planes.narrowed(self) -> Planes {
  claim every slot: Slot { result.get(slot) == @get(slot) }

  width = (@planes.find_last_where(plane => not plane.is_empty()) else -1) + 1
  Planes { planes: copy @planes[..width], only: @only }
}

// Readies scratch space for codes of a width. What it holds afterward means nothing.
pub fn Planes.reuse(edit self, width: Width) {
  claim @planes.size >= max(width, 1)

  @only = 0
  @planes.truncate(max(width, 1))
  @widen(width)
}

// Returns those of some cells that don't have a code.
pub inline fn Planes.unlike(self, cells: Mask, code: Code) -> Mask {
  claim every slot: Slot { result.has(slot) == (cells.has(slot) and @get(slot) != code) }

  if @planes.is_empty() {
    return if code == @only { Mask {} } else { cells }
  }

  if u64(code) >> @planes.size != 0 { return cells }
  var found = Mask {}
  for bit, plane in @planes {
    invariant every slot: Slot {
      found.has(slot) == any b in 0..bit { @bit(slot, b) != has_bit(code, b) }
    }

    wanted = spread(code, bit)
    for index in 0..word_count { found.words[index] |= plane.words[index] ^ wanted }
  }

  found.common(cells)
}

// Says whether some cells' codes are all below a limit.
pub inline fn Planes.stay_below(self, limit: KindCount, cells: Mask) -> Bool {
  claim if result { @are_below(limit, cells) }

  last = Code(limit - 1)
  if @planes.is_empty() { return @only <= last }
  if u64(last) >> @planes.size != 0 { return true }

  // From the lowest bit up, the cells whose bits so far make a larger number than those of `last`.
  var above = Mask {}
  for bit, plane in @planes {
    invariant every slot: Slot { above.has(slot) == is_above(@get(slot), last, bit) }

    zero = ~spread(last, bit)
    spec lower_bits = above
    for index in 0..word_count {
      (own, lower) = (plane.words[index], above.words[index])
      above.words[index] = own & lower | (own | lower) & zero
    }

    prove every slot: Slot {
      above.has(slot)
        == if has_bit(last, bit) {
          plane.has(slot) and lower_bits.has(slot)
        } else {
          plane.has(slot) or lower_bits.has(slot)
        }
    }
  }

  prove every slot: Slot { above.has(slot) or @get(slot) <= last } by {
    compares_by_bits(@get(slot), last, @planes.size)
  }

  above.common(cells).is_empty()
}

// One code's bits below a position make a larger number than another's.
spec fn is_above(a: Code, b: Code, end: Int) -> Bool {
  decreases end

  if end <= 0 { return false }
  if has_bit(a, end - 1) == has_bit(b, end - 1) {
    is_above(a, b, end - 1)
  } else {
    has_bit(a, end - 1)
  }
}

proof fn compares_by_bits(a: Code, b: Code, end: Width) {
  decreases end
  claim is_above(a, b, end) or u64(a) >> end != u64(b) >> end or a <= b

  if end > 0 { compares_by_bits(a, b, end - 1) }
}

// Returns those of some cells whose codes differ from another's.
pub inline fn Planes.differences(self, other: Planes, cells: Mask) -> Mask {
  claim every slot: Slot {
    result.has(slot) == (cells.has(slot) and @get(slot) != other.get(slot))
  }

  if other.planes.is_empty() { return @unlike(cells, other.only) }
  if @planes.is_empty() { return other.unlike(cells, @only) }
  shared = min(@planes.size, other.planes.size)
  var found = Mask {}
  for bit in 0..shared {
    invariant every slot: Slot {
      found.has(slot) == any b in 0..bit { @bit(slot, b) != other.bit(slot, b) }
    }

    (ours, theirs) = (@planes[bit], other.planes[bit])
    for index in 0..word_count {
      found.words[index] |= ours.words[index] ^ theirs.words[index]
    }
  }

  for at, plane in @planes[shared..] {
    invariant every slot: Slot {
      found.has(slot) == any b in 0..shared + at { @bit(slot, b) != other.bit(slot, b) }
    }

    found.add_all(plane)
  }

  for at, plane in other.planes[shared..] {
    invariant every slot: Slot {
      found.has(slot) == any b in 0..@planes.size + at { @bit(slot, b) != other.bit(slot, b) }
    }

    found.add_all(plane)
  }

  found.common(cells)
}

// Gives some cells one code, and keeps its planes whatever they then hold.
pub inline fn Planes.paint(edit self, cells: Mask, code: Code) {
  claim every slot: Slot {
    @get(slot) == if cells.has(slot) { code } else { (old self).get(slot) }
  }

  claim @planes.size >= old @planes.size

  if @planes.is_empty() or u64(code) >> @planes.size != 0 { @widen(u64(code).bit_width()) }
  spec wide = @planes
  for bit, edit plane in @planes {
    invariant every b in 0..bit {
      every slot: Slot {
        @planes[b].has(slot) == if cells.has(slot) { has_bit(code, b) } else { wide[b].has(slot) }
      }
    }

    word = spread(code, bit)
    plane.blend(cells, _ => word)
  }

  prove every slot: Slot {
    @holds(slot, if cells.has(slot) { code } else { (old self).get(slot) })
  }
}

// Gives some cells a word of bits each in one plane.
pub inline fn Planes.paint_plane(
  edit self,
  bit: Size,
  cells: Mask,
  word_at: pure fn(WordIndex) -> u64,
) {
  claim @planes.size == old @planes.size
  claim every slot: Slot {
    every b in 0..max_width {
      @bit(slot, b)
        == if b == bit and cells.has(slot) {
          has_bit(word_at(slot / 64), slot % 64)
        } else {
          (old self).bit(slot, b)
        }
    }
  }

  @planes[bit].blend(cells, word_at)
}

// Does that for the cells of one word.
pub inline fn Planes.paint_plane_word(
  edit self,
  bit: Size,
  index: WordIndex,
  cells: u64,
  word: u64,
) {
  claim @planes.size == old @planes.size
  claim every slot: Slot {
    every b in 0..max_width {
      @bit(slot, b)
        == if b == bit and is_among(slot, index, cells) {
          has_bit(word, slot % 64)
        } else {
          (old self).bit(slot, b)
        }
    }
  }

  edit own = @planes[bit].words[index]
  own ^= (own ^ word) & cells
}

// Gives some cells of one word a code.
pub inline fn Planes.paint_word(edit self, index: WordIndex, cells: u64, code: Code) {
  claim every slot: Slot {
    @get(slot) == if is_among(slot, index, cells) { code } else { (old self).get(slot) }
  }

  if @planes.is_empty() or u64(code) >> @planes.size != 0 { @widen(u64(code).bit_width()) }
  spec wide = @planes
  for bit, edit plane in @planes {
    invariant every b in 0..bit {
      every slot: Slot {
        @planes[b].has(slot)
          == if is_among(slot, index, cells) { has_bit(code, b) } else { wide[b].has(slot) }
      }
    }

    plane.words[index] ^= (plane.words[index] ^ spread(code, bit)) & cells
  }

  prove every slot: Slot {
    @holds(slot, if is_among(slot, index, cells) { code } else { (old self).get(slot) })
  }
}

// Gives some cells of one word a code each. It has to be wide enough for them.
pub inline fn Planes.paint_codes(edit self, index: WordIndex, cells: u64, codes: [Code; 64]) {
  claim @planes.size == old @planes.size
  claim every slot: Slot {
    if is_among(slot, index, cells) {
      not @has_room_for(codes[slot % 64]) or @get(slot) == codes[slot % 64]
    } else {
      @get(slot) == (old self).get(slot)
    }
  }

  for plane in 0..@planes.size {
    invariant every slot: Slot {
      every b in 0..max_width {
        @bit(slot, b)
          == if b < plane and is_among(slot, index, cells) {
            has_bit(codes[slot % 64], b)
          } else {
            (old self).bit(slot, b)
          }
      }
    }

    picked = Code(1) << plane
    @paint_plane_word(plane, index, cells, masks.bitmask_x64(bit => codes[bit] & picked != 0))
  }

  prove every slot: Slot {
    if is_among(slot, index, cells) {
      not @has_room_for(codes[slot % 64]) or @holds(slot, codes[slot % 64])
    } else {
      @holds(slot, (old self).get(slot))
    }
  }
}

// Returns eight bits of the code of some cells of one word, from a plane up, and 0 for its other
// cells.
pub inline fn Planes.bytes_of_word(self, index: WordIndex, cells: u64, lowest: Size) -> [u8; 64] {
  claim every bit in 0..64 {
    every k in 0..8 {
      has_bit(result[bit], k)
        == (has_bit(cells, bit)
          and lowest + k < @planes.size
          and @bit(index * 64 + bit, lowest + k))
    }
  }

  var found = [u8(0); 64]
  end = min(lowest + 8, @planes.size)
  for plane in reverse lowest..end {
    invariant every bit in 0..64 {
      every k in 0..8 {
        has_bit(found[bit], k)
          == (has_bit(cells, bit) and plane + k < end and @bit(index * 64 + bit, plane + k))
      }
    }

    bytes = (@planes[plane].words[index] & cells).le_bytes()
    spec before = found
    for bit in 0..64 {
      invariant every b in bit..64 { found[b] == before[b] }
      invariant every b in 0..bit {
        found[b] == before[b] <<% 1 | u8(Int(has_bit(@planes[plane].words[index] & cells, b)))
      }

      is_set = bytes[bit / 8] & (u8(1) << (bit % 8)) != 0
      found[bit] = found[bit] <<% 1 | if is_set { 1 } else { 0 }
    }
  }

  found
}

// Does the same for whole codes.
pub inline fn Planes.codes_of_word(self, index: WordIndex, cells: u64) -> [Code; 64] {
  claim every bit in 0..64 {
    if has_bit(cells, bit) and @planes.size > 0 { result[bit] == @get(index * 64 + bit) }
  }

  (low, high) = (@bytes_of_word(index, cells, 0), @bytes_of_word(index, cells, 8))
  var found = [Code(0); 64]
  for bit in 0..64 { found[bit] = Code(low[bit]) | Code(high[bit]) << 8 }

  found
}

// Returns how many different codes the cells have.
pub simd fn Planes.count_codes(self) -> Size {
  if @planes.is_empty() { return 1 }
  var is_used = List.filled(1 << @planes.size, false)
  for index in 0..word_count {
    for code in @codes_of_word(index, mask.full_word) { is_used[code] = true }
  }

  is_used.count(used => used)
}

// Copies some cells from other planes, and gives its memory back if all cells are then alike.
pub simd fn Planes.write(edit self, cells: Mask, source: Planes) {
  claim every slot: Slot {
    @get(slot) == if cells.has(slot) { source.get(slot) } else { (old self).get(slot) }
  }

  if source.planes.is_empty() and (cells.is_full() or @planes.is_empty() and @only == source.only) {
    self = Planes.all(source.only)
    return
  }

  if source.planes.is_empty() {
    @paint(cells, source.only)
  } else {
    @widen(source.planes.size)
    spec wide = @planes
    for bit, edit plane in @planes {
      invariant every b in bit..wide.size { @planes[b] == wide[b] }
      invariant every b in 0..bit {
        every slot: Slot {
          @planes[b].has(slot)
            == if cells.has(slot) { source.bit(slot, b) } else { wide[b].has(slot) }
        }
      }

      if source.planes.get(bit) is some(other) {
        plane.blend(cells, index => other.words[index])
      } else {
        plane.remove_all(cells)
      }
    }

    prove every slot: Slot {
      @holds(slot, if cells.has(slot) { source.get(slot) } else { (old self).get(slot) })
    }
  }

  if @planes.all(plane => plane.is_empty() or plane.is_full()) {
    prove every slot: Slot { @holds(slot, @get(0)) }
    self = Planes.all(@get(0))
  }
}
