// A small number for each cell of a chunk, held as one mask for each of its bits.
//
// Filling, comparing and copying then work on 64 cells a word, and a chunk with few kinds of block
// takes little of the cache.

import masks
import ./mask { Mask, Slot, WordIndex, word_count }

// A block's position in its chunk's palette.
pub type Code = u16

pub const max_width = 16

// The bits that so many codes need.
pub fn width_for(count: Size) -> Size { u64(count - 1).bit_width() }

// A cell's code is `only` if there are no planes. Otherwise planes[n] has its bit n, and `only`
// is 0.
pub type Planes { pub readonly planes: List<Mask> = [], pub readonly only: Code = 0 }

pub fn Planes.all(code: Code) -> Planes { Planes { only: code } }

// Returns a word whose bits are all the same as one bit of a code.
pub inline fn spread(code: Code, bit: Int) -> u64 { 0 -% ((u64(code) >> bit) & 1) }

pub inline fn Planes.get(self, slot: Slot) -> Code {
  var code = u64(0)
  for plane in reverse @planes { code = code <<% 1 | plane.bit(slot) }
  Code.wrap(code) | @only
}

// Sets one cell's code, and returns the one that it had.
pub inline fn Planes.swap(edit self, slot: Slot, code: Code) -> ignorable Code {
  if @planes.is_empty() or u64(code) >> @planes.size != 0 {
    if @planes.is_empty() and code == @only { return code }
    @widen(u64(code).bit_width())
  }

  var flips = u64(0)
  for bit, edit plane in @planes {
    flip = (plane.bit(slot) ^ (u64(code) >> bit)) & 1
    plane.words[slot / 64] ^= flip << (slot % 64)
    flips |= flip <<% bit
  }

  code ^ Code.wrap(flips)
}

// Makes sure that there are at least so many planes, and at least one. No cell's code changes.
pub fn Planes.widen(edit self, width: Size) {
  needed = max(width, (u64(@only) | 1).bit_width())
  if needed <= @planes.size { return }
  @planes.reserve_exact(needed - @planes.size)
  for bit in @planes.size..needed {
    @planes.push(Mask { words: [spread(@only, bit); word_count] })
  }

  @only = 0
}

// Readies scratch space for codes of a width. What it holds afterward means nothing.
pub fn Planes.reuse(edit self, width: Size) {
  @only = 0
  @planes.truncate(max(width, 1))
  @widen(width)
}

// Returns those of some cells that don't have a code.
pub inline fn Planes.unlike(self, cells: Mask, code: Code) -> Mask {
  if @planes.is_empty() {
    return if code == @only { Mask {} } else { cells }
  }

  if u64(code) >> @planes.size != 0 { return cells }
  var found = Mask {}
  for bit, plane in @planes {
    wanted = spread(code, bit)
    for index in 0..word_count { found.words[index] |= plane.words[index] ^ wanted }
  }

  found.common(cells)
}

// Returns those of some cells whose codes differ from another's.
pub inline fn Planes.differences(self, other: Planes, cells: Mask) -> Mask {
  if other.planes.is_empty() { return @unlike(cells, other.only) }
  if @planes.is_empty() { return other.unlike(cells, @only) }
  shared = min(@planes.size, other.planes.size)
  var found = Mask {}
  for bit in 0..shared {
    (ours, theirs) = (@planes[bit], other.planes[bit])
    for index in 0..word_count {
      found.words[index] |= ours.words[index] ^ theirs.words[index]
    }
  }

  for plane in @planes[shared..] { found.add_all(plane) }
  for plane in other.planes[shared..] { found.add_all(plane) }
  found.common(cells)
}

// Gives some cells one code, and keeps its planes whatever they then hold.
pub inline fn Planes.paint(edit self, cells: Mask, code: Code) {
  if @planes.is_empty() or u64(code) >> @planes.size != 0 { @widen(u64(code).bit_width()) }
  for bit, edit plane in @planes {
    word = spread(code, bit)
    plane.blend(cells, _ => word)
  }
}

// Gives some cells a word of bits each in one plane.
pub inline fn Planes.paint_plane(edit self, bit: Size, cells: Mask, word_at: fn(WordIndex) -> u64) {
  @planes[bit].blend(cells, word_at)
}

// Does that for the cells of one word.
pub inline fn Planes.paint_plane_word(
  edit self,
  bit: Size,
  index: WordIndex,
  cells: u64,
  word: u64,
) {
  edit own = @planes[bit].words[index]
  own ^= (own ^ word) & cells
}

// Gives some cells of one word a code.
pub inline fn Planes.paint_word(edit self, index: WordIndex, cells: u64, code: Code) {
  if @planes.is_empty() or u64(code) >> @planes.size != 0 { @widen(u64(code).bit_width()) }
  for bit, edit plane in @planes {
    plane.words[index] ^= (plane.words[index] ^ spread(code, bit)) & cells
  }
}

// Gives some cells of one word a code each. It has to be wide enough for them.
pub inline fn Planes.paint_codes(edit self, index: WordIndex, cells: u64, codes: [Code; 64]) {
  for plane in 0..@planes.size {
    picked = Code(1) << plane
    @paint_plane_word(plane, index, cells, masks.bitmask_x64(bit => codes[bit] & picked != 0))
  }
}

// Returns eight bits of the code of some cells of one word, from a plane up, and 0 for its other
// cells.
pub inline fn Planes.bytes_of_word(self, index: WordIndex, cells: u64, lowest: Size) -> [u8; 64] {
  var found = [u8(0); 64]
  for plane in reverse lowest..min(lowest + 8, @planes.size) {
    bytes = (@planes[plane].words[index] & cells).le_bytes()
    for bit in 0..64 {
      is_set = bytes[bit / 8] & (u8(1) << (bit % 8)) != 0
      found[bit] = found[bit] <<% 1 | if is_set { 1 } else { 0 }
    }
  }

  found
}

// Does the same for whole codes.
pub inline fn Planes.codes_of_word(self, index: WordIndex, cells: u64) -> [Code; 64] {
  (low, high) = (@bytes_of_word(index, cells, 0), @bytes_of_word(index, cells, 8))
  var found = [Code(0); 64]
  for bit in 0..64 { found[bit] = Code(low[bit]) | Code(high[bit]) << 8 }
  found
}

// Copies some cells from other planes, and gives its memory back if all cells are then alike.
pub simd fn Planes.write(edit self, cells: Mask, source: Planes) {
  if source.planes.is_empty() and (cells.is_full() or @planes.is_empty() and @only == source.only) {
    self = Planes.all(source.only)
    return
  }

  if source.planes.is_empty() {
    @paint(cells, source.only)
  } else {
    @widen(source.planes.size)
    for bit, edit plane in @planes {
      if source.planes.get(bit) is some(other) {
        plane.blend(cells, index => other.words[index])
      } else {
        plane.remove_all(cells)
      }
    }
  }

  if @planes.all(plane => plane.is_empty() or plane.is_full()) { self = Planes.all(@get(0)) }
}
