// The kinds of block that a chunk has held, each with a small code.
//
// The chunk's cells and its history both hold codes, so an undo never has to translate them. That's
// why a code is never given to another block while the chunk has a journal.

import masks
import ./mask { Mask, WordIndex, cell_count, full_word }
import ./planes { Code, Planes, Width }

// A kind of block. What each number means is up to the host.
pub type Block = u16

pub const air: Block = 0

// A block for each slot of a chunk.
pub type Grid = [Block; cell_count]

const near_size = 64
const few_kinds = 4

// The first kinds are kept in the chunk itself, which spares each read and placement a cache miss.
// Places that aren't in use yet repeat the first block.
pub type Palette { size: u32, all: Box<LargePalette>? = none, near: [Block; near_size] }

// Every kind, once there are too many to keep near. The table holds their codes by hash, and is at
// most half full. An empty place holds 0, since the first block is never looked up here.
type LargePalette { blocks: List<Block>, table: List<Code> = [] }

// Makes a palette in which code 0 is this block.
pub fn Palette.new(first: Block) -> Palette { Palette { size: 1, near: [first; near_size] } }

// The bits that its codes need.
pub fn Palette.width(self) -> Width { planes.width_for(@size) }

// Its blocks, in the order of their codes.
pub fn Palette.blocks(self) -> [Block] {
  if @all is some(all) { all.blocks[..] } else { @near[..@size] }
}

pub inline fn Palette.block(self, code: Code) -> Block {
  if code < near_size { @near[code] } else { @blocks()[code] }
}

// Returns a block's code, which is the next one if it's new.
pub inline fn Palette.code_for(edit self, block: Block) -> Code {
  found = masks.bitmask_x64(code => @near[code] == block)
  if found != 0 { Code(found.trailing_zeros()) } else { @find_or_add(block) }
}

fn Palette.find_or_add(edit self, block: Block) -> Code {
  if @size < near_size {
    @near[@size] = block
    @size += 1
    return Code(@size - 1)
  }

  if @all is none { @all = Box.of(LargePalette { blocks: @near.list() }) }
  edit all = @all else panic("it has just been made")
  code = all.find_or_add(block)
  @size = u32(all.blocks.size)
  code
}

fn LargePalette.find_or_add(edit self, block: Block) -> Code {
  if @table.size < 2 * @blocks.size {
    @table = List.filled(max(2 * @table.size, 4 * near_size), 0)
    for code in near_size..@blocks.size {
      free = @place_of(@blocks[code])
      @table[free] = Code(code)
    }
  }

  place = @place_of(block)
  if @table[place] == 0 {
    @table[place] = Code(@blocks.size)
    @blocks.push(block)
  }

  @table[place]
}

// Returns the place in the table that has a block's code, or else the empty place for it.
fn LargePalette.place_of(self, block: Block) -> Size {
  var place = Int((u64(u32(block) *% 0x9e37_79b1) * u64(@table.size)) >> 32)
  while @table[place] != 0 and @blocks[@table[place]] != block {
    place = (place + 1) & (@table.size - 1)
  }

  place
}

// Gives some cells the codes of their blocks in a grid. It goes a kind at a time, until a word has
// so many kinds that the grid looks like noise.
pub simd fn Palette.encode(edit self, grid: Grid, cells: Mask, edit codes: Planes) {
  var is_noisy = false
  mask.each_bit(cells.used_words(), index => {
    blocks = grid.chunk(index, 64)
    var left = cells.words[index], kinds = 0
    while left != 0 and not is_noisy {
      block = blocks[left.trailing_zeros()]
      alike = left & masks.bitmask_x64(bit => blocks[bit] == block)
      codes.paint_word(index, alike, @code_for(block))
      left ^= alike
      kinds += 1
      is_noisy = kinds > few_kinds
    }

    if left != 0 { @encode_noise(blocks, index, left, edit codes) }
  })
}

// Looks up the cells of a word side by side, and then any that aren't kept near one by one.
inline fn Palette.encode_noise(
  edit self,
  blocks: [Block],
  index: WordIndex,
  cells: u64,
  edit codes: Planes,
) {
  require blocks.size == 64

  var found = [Code(near_size); 64]
  for code, block in @near[..min(@size, near_size)] {
    for bit in 0..64 {
      found[bit] = if blocks[bit] == block { Code.wrap(code) } else { found[bit] }
    }
  }

  missing = cells & masks.bitmask_x64(bit => found[bit] == near_size)
  mask.each_bit(missing, bit => { found[bit] = @code_for(blocks[bit]) })
  if codes.planes.size < @width() { codes.widen(@width()) }
  codes.paint_codes(index, cells, found)
}

// Writes the blocks of some cells to a grid, given a palette's blocks. It may write anything for
// the other cells.
pub simd fn decode(blocks: [Block], codes: Planes, cells: Mask, edit grid: Grid) {
  if codes.planes.is_empty() {
    block = blocks[codes.only]
    mask.each_bit(cells.used_words(), index => grid.chunk(index, 64).fill(block))
  } else if blocks.size <= near_size {
    decode_near(blocks, codes, cells, edit grid)
  } else {
    mask.each_bit(cells.used_words(), index => {
      found = codes.codes_of_word(index, cells.words[index])
      for bit in 0..64 { grid[index * 64 + bit] = blocks[found[bit]] }
    })
  }
}

// Tables this small are read by vector shuffles.
inline fn decode_near(blocks: [Block], codes: Planes, cells: Mask, edit grid: Grid) {
  var low = [u8(0); near_size], high = [u8(0); near_size]
  for code, block in blocks { (low[code], high[code]) = (u8.wrap(block), u8(block >> 8)) }
  mask.each_bit(cells.used_words(), index => {
    found = codes.bytes_of_word(index, mask.full_word, 0)
    for bit in 0..64 {
      code = Int(found[bit] % near_size)
      grid[index * 64 + bit] = Block(low[code]) | Block(high[code]) << 8
    }
  })
}
