// The kinds of block that a chunk has held, each with a small code.
//
// The chunk's cells and its history both hold codes, so an undo never has to translate them. That's
// why a code is never given to another block while the chunk has a journal.

import hint
import masks
import ./mask { Mask, WordIndex, cell_count, full_word }
import ./planes { Code, Planes }

// A kind of block. What each number means is up to the host.
pub type Block = u16

pub const air: Block = 0

// A block for each slot of a chunk.
pub type Grid = [Block; cell_count]

pub type Palette {
  pub readonly blocks: List<Block>,

  // A hash table of the codes, which is at most half full. An empty place holds 0, which is also
  // how the first block is found.
  table: List<Code>,
}

// Makes a palette in which code 0 is this block.
pub fn Palette.new(first: Block) -> Palette {
  Palette { blocks: [first], table: List.filled(8, 0) }
}

// The bits that its codes need.
pub fn Palette.width(self) -> Size { u64(@blocks.size - 1).bit_width() }

// Returns a block's code, which is the next one if it's new.
pub inline fn Palette.code_for(edit self, block: Block) -> Code {
  code = @table[@home_of(block)]
  if @blocks[code] == block { code } else { @find_or_add(block) }
}

inline fn Palette.home_of(self, block: Block) -> Size {
  Int((u64(u32(block) *% 0x9e37_79b1) *% u64(@table.size)) >> 32)
}

// Returns the place in the table that has a block's code, or else the empty place for it.
inline fn Palette.place_of(self, block: Block) -> Size {
  var place = @home_of(block)
  while @table[place] != 0 and @blocks[@table[place]] != block {
    place = (place + 1) & (@table.size - 1)
  }

  place
}

fn Palette.find_or_add(edit self, block: Block) -> Code {
  hint.no_inline()
  place = @place_of(block)
  if @blocks[@table[place]] == block { return @table[place] }
  code = Code(@blocks.size)
  @blocks.push(block)
  @table[place] = code
  if 2 * @blocks.size > @table.size {
    @table = List.filled(2 * @table.size, 0)
    for other in 1..@blocks.size {
      free = @place_of(@blocks[other])
      @table[free] = Code(other)
    }
  }

  code
}

// Gives some cells the codes of their blocks in a grid. All of a word's cells that have the same
// block are done together.
pub simd fn Palette.encode(edit self, grid: Grid, cells: Mask, edit codes: Planes) {
  for index, word in cells.words {
    var left = word
    while left != 0 {
      block = grid[index * 64 + left.trailing_zeros()]
      alike = left & masks.bitmask_x64(bit => grid[index * 64 + bit] == block)
      codes.paint_word(index, alike, @code_for(block))
      left ^= alike
    }
  }
}

// Up to this many odd cells in a word are quicker to look up one at a time.
const few_cells = 6

// Writes the blocks that some cells of one word have. It may write anything for the others.
pub inline fn decode_word(
  blocks: [Block],
  codes: Planes,
  index: WordIndex,
  cells: u64,
  edit out: [Block],
) {
  require cells != 0, out.size == 64

  first = codes.get(index * 64 + cells.trailing_zeros())
  odd = cells & ~codes.matches(index, first)
  if odd.count_ones() <= few_cells {
    block = blocks[first]
    for bit in 0..64 { out[bit] = block }
    mask.each_bit(odd, bit => { out[bit] = blocks[codes.get(index * 64 + bit)] })
    return
  }

  var found = [Code(0); 64]
  for plane in reverse codes.planes {
    word = plane.words[index] & cells
    for row in 0..4 {
      bits = u16.wrap(word >> (16 * row))
      for x in 0..16 {
        found[16 * row + x] = found[16 * row + x] <<% 1
          | if bits & (u16(1) << x) != 0 { 1 } else { 0 }
      }
    }
  }

  for bit in 0..64 { out[bit] = blocks[found[bit]] }
}
