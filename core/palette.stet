// The kinds of block that a chunk has held, each with a small code.
//
// The chunk's cells and its history both hold codes, so an undo never has to translate them. That's
// why a code is never given to another block while the chunk has a journal.

import hint
import masks
import ./mask { Mask, WordIndex, cell_count, full_word }
import ./planes { Code, Planes }

// A kind of block. What each number means is up to the host.
pub type Block = u16

pub const air: Block = 0

// A block for each slot of a chunk.
pub type Grid = [Block; cell_count]

const near_size = 64

// The first kinds are kept in the chunk itself, which spares each read and placement a cache miss.
// Places that aren't in use yet repeat the first block.
pub type Palette { size: u32, all: Box<LargePalette>? = none, near: [Block; near_size] }

// Every kind, once there are too many to keep near. The table holds their codes by hash, and is at
// most half full. An empty place holds 0, since the first block is never looked up here.
type LargePalette { blocks: List<Block>, table: List<Code> = [] }

// Makes a palette in which code 0 is this block.
pub fn Palette.new(first: Block) -> Palette { Palette { size: 1, near: [first; near_size] } }

// The bits that its codes need.
pub fn Palette.width(self) -> Size { (@size - 1).bit_width() }

// Its blocks, in the order of their codes.
pub fn Palette.blocks(self) -> [Block] {
  if @all is some(all) { all.blocks[..] } else { @near[..@size] }
}

pub inline fn Palette.block(self, code: Code) -> Block {
  if code < near_size { @near[code] } else { @blocks()[code] }
}

// Returns a block's code, which is the next one if it's new.
pub inline fn Palette.code_for(edit self, block: Block) -> Code {
  found = masks.bitmask_x64(code => @near[code] == block)
  if found != 0 { Code(found.trailing_zeros()) } else { @find_or_add(block) }
}

fn Palette.find_or_add(edit self, block: Block) -> Code {
  hint.no_inline()
  if @size < near_size {
    @near[@size] = block
    @size += 1
    return Code(@size - 1)
  }

  if @all is none { @all = Box.of(LargePalette { blocks: @near.list() }) }
  edit all = @all else panic("it has just been made")
  code = all.find_or_add(block)
  @size = u32(all.blocks.size)
  code
}

fn LargePalette.find_or_add(edit self, block: Block) -> Code {
  if @table.size < 2 * @blocks.size {
    @table = List.filled(max(2 * @table.size, 4 * near_size), 0)
    for code in near_size..@blocks.size {
      free = @place_of(@blocks[code])
      @table[free] = Code(code)
    }
  }

  place = @place_of(block)
  if @table[place] == 0 {
    @table[place] = Code(@blocks.size)
    @blocks.push(block)
  }

  @table[place]
}

// Returns the place in the table that has a block's code, or else the empty place for it.
fn LargePalette.place_of(self, block: Block) -> Size {
  var place = Int((u64(u32(block) *% 0x9e37_79b1) * u64(@table.size)) >> 32)
  while @table[place] != 0 and @blocks[@table[place]] != block {
    place = (place + 1) & (@table.size - 1)
  }

  place
}

// Gives some cells the codes of their blocks in a grid. All of a word's cells that have the same
// block are done together.
pub simd fn Palette.encode(edit self, grid: Grid, cells: Mask, edit codes: Planes) {
  for index, word in cells.words {
    var left = word
    while left != 0 {
      block = grid[index * 64 + left.trailing_zeros()]
      alike = left & masks.bitmask_x64(bit => grid[index * 64 + bit] == block)
      codes.paint_word(index, alike, @code_for(block))
      left ^= alike
    }
  }
}

// Up to this many odd cells in a word are quicker to look up one at a time.
const few_cells = 6

// Writes the blocks that some cells of one word have. It may write anything for the others.
pub inline fn decode_word(
  blocks: [Block],
  codes: Planes,
  index: WordIndex,
  cells: u64,
  edit out: [Block],
) {
  require cells != 0, out.size == 64

  first = codes.get(index * 64 + cells.trailing_zeros())
  odd = cells & ~codes.matches(index, first)
  if odd.count_ones() <= few_cells {
    block = blocks[first]
    for bit in 0..64 { out[bit] = block }
    mask.each_bit(odd, bit => { out[bit] = blocks[codes.get(index * 64 + bit)] })
    return
  }

  var found = [Code(0); 64]
  for plane in reverse codes.planes {
    word = plane.words[index] & cells
    for row in 0..4 {
      bits = u16.wrap(word >> (16 * row))
      for x in 0..16 {
        found[16 * row + x] = found[16 * row + x] <<% 1
          | if bits & (u16(1) << x) != 0 { 1 } else { 0 }
      }
    }
  }

  for bit in 0..64 { out[bit] = blocks[found[bit]] }
}
