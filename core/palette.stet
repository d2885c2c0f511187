// The kinds of block that a chunk has held, each with a small code.
//
// The chunk's cells and its history both hold codes, so an undo never has to translate them. That's
// why a code is never given to another block while the chunk has a journal.

import leb128
import masks
import ./footprint
import ./mask { Mask, Slot, WordIndex, cell_count, full_word, is_among }
import ./planes { Code, Planes, Width }
import ./reader { Reader }

// A kind of block. What each number means is up to the host.
pub type Block = u16

pub const air: Block = 0

// A block for each slot of a chunk.
pub type Grid = [Block; cell_count]

const near_size = 64
const few_kinds = 4

// The first kinds are kept in the chunk itself, which spares each read and placement a cache miss.
// Places that aren't in use yet repeat the first block.
pub type Palette { size: u32, all: Box<LargePalette>? = none, near: [Block; near_size] }
  where 1 <= size <= 1 << planes.max_width
  claim if @all is some(all) {
    @size == all.blocks.size and every code in 0..near_size { all.blocks[code] == @near[code] }
  } else {
    @size <= near_size
      and (every code in @size..near_size { @near[code] == @near[0] })
      and are_distinct(@near[..@size])
  }

pub spec fn are_distinct(blocks: [Block]) -> Bool {
  every a in 0..blocks.size {
    every b in 0..a { blocks[a] != blocks[b] }
  }
}

// Every kind, once there are too many to keep near. The table holds their codes by hash, and is at
// most half full. An empty place holds 0, since the first block is never looked up here.
type LargePalette { blocks: List<Block>, table: List<Code> = [] }
  claim @blocks.size >= near_size and are_distinct(@blocks)
  claim @blocks.size == near_size or 2 * @blocks.size <= @table.size + 2
  claim is_table_of(@table, @blocks, @blocks.size)

// The table has just the codes from near_size up to `end`, each where a search for it will get to.
spec fn is_table_of(table: [Code], blocks: [Block], end: Int) -> Bool {
  end <= blocks.size
    and table.count(code => code != 0) <= end - near_size
    and (every code in near_size..end {
      any at in 0..table.size { table[at] == code }
    })
    and every at, code in table {
      code == 0
        or near_size <= code < end and is_taken(table, home_of(blocks[code], table.size), at)
    }
}

// No place is empty from one up to another, going round the table's end.
spec fn is_taken(table: [Code], from: Int, to: Int) -> Bool {
  every at in 0..table.size { table[at] != 0 or not is_between(at, from, to) }
}

spec fn is_between(at: Int, from: Int, to: Int) -> Bool {
  if from <= to { from <= at < to } else { from <= at or at < to }
}

// Makes a palette in which code 0 is this block.
pub fn Palette.new(first: Block) -> Palette {
  claim result.blocks() == [first]

  Palette { size: 1, near: [first; near_size] }
}

// The bits that its codes need.
pub fn Palette.width(self) -> Width {
  claim @blocks().size <= 1 << result

  planes.width_for(@size)
}

// Its blocks, in the order of their codes.
pub fn Palette.blocks(self) -> [Block] {
  // No block has two codes, so cells differ just when their codes do.
  claim result.size > 0 and are_distinct(result)

  if @all is some(all) { all.blocks[..] } else { @near[..@size] }
}

// The bytes of a LargePalette itself.
const large_size = 48

// The bytes that it takes outside its chunk, including room that it has reserved.
pub fn Palette.allocated(self) -> Size {
  all = @all else return 0
  large_size + footprint.of_list(all.blocks.size, 2) + 2 * all.table.size
}

pub inline fn Palette.block(self, code: Code) -> Block {
  claim if code < @blocks().size { result == @blocks()[code] }

  if code < near_size { @near[code] } else { @blocks()[code] }
}

// Returns a block's code, which is the next one if it's new.
pub inline fn Palette.code_for(edit self, block: Block) -> Code {
  claim result < @blocks().size and @blocks()[result] == block
  claim (old self).blocks().is_prefix_of(@blocks())

  found = masks.bitmask_x64(code => @near[code] == block)
  if found != 0 { Code(found.trailing_zeros()) } else { @find_or_add(block) }
}

fn Palette.find_or_add(edit self, block: Block) -> Code {
  proved require every code in 0..near_size { @near[code] != block }
  claim result < @blocks().size and @blocks()[result] == block
  claim (old self).blocks().is_prefix_of(@blocks())

  if @size < near_size {
    @near[@size] = block
    @size += 1
    return Code(@size - 1)
  }

  if @all is none { @all = Box.of(LargePalette { blocks: @near.list() }) }
  edit all = @all else panic("it has just been made")
  code = all.find_or_add(block)
  @size = u32(all.blocks.size)
  code
}

fn LargePalette.find_or_add(edit self, block: Block) -> Code {
  proved require every code in 0..near_size { @blocks[code] != block }
  claim result < @blocks.size and @blocks[result] == block
  claim (old @blocks).is_prefix_of(@blocks)

  if @table.size < 2 * @blocks.size {
    @table = table_of(@blocks, max(2 * @table.size, 4 * near_size))
  }

  place = place_of(@table, @blocks, block, proof_only(@blocks.size))
  if @table[place] == 0 {
    @table[place] = Code(@blocks.size)
    @blocks.push(block)
  }

  @table[place]
}

fn table_of(blocks: [Block], size: Size) -> List<Code> {
  proved require near_size <= blocks.size <= size and are_distinct(blocks)
  claim result.size == size and is_table_of(result, blocks, blocks.size)

  var table = List.filled(size, Code(0))
  for code in near_size..blocks.size {
    free = place_of(table, blocks, blocks[code], proof_only(code))
    table[free] = Code(code)
  }

  table
}

fn home_of(block: Block, size: Size) -> Size {
  claim size == 0 or result < size

  Int((u64(u32(block) *% 0x9e37_79b1) *% u64(size)) >> 32)
}

// Returns the place in a table that has a block's code, or else the empty place for it.
fn place_of(table: [Code], blocks: [Block], block: Block, end: ProofOnly<Int>) -> Size {
  proved require end <= table.size and is_table_of(table, blocks, end)
  claim never panics
  claim result < table.size and is_taken(table, home_of(block, table.size), result)
  claim if table[result] == 0 {
    every code in near_size..end { blocks[code] != block }
  } else {
    blocks[table[result]] == block
  }

  home = home_of(block, table.size)
  for step in 0..table.size {
    invariant every at in 0..table.size {
      if at - home + (if at < home { table.size } else { 0 }) < step {
        table[at] != 0 and blocks[table[at]] != block
      }
    }

    place = if home + step < table.size { home + step } else { home + step - table.size }
    if table[place] == 0 or blocks[table[place]] == block { return place }
  }

  panic("the table is at most half full")
}

// Appends its blocks to a piece.
pub fn Palette.put_saved(self, edit out: List<u8>) {
  leb128.put(edit out, u64(@size))
  out.put_le16s(@blocks(), block => block)
}

pub simd fn read_saved(edit reader: Reader) -> Palette {
  count = reader.size()
  var kinds = Palette.new(reader.le16())
  for _ in 1..count { _ = kinds.code_for(reader.le16()) }
  kinds
}

pub spec fn is_code_for(code: Code, blocks: [Block], block: Block) -> Bool {
  code < blocks.size and blocks[code] == block
}

// Gives some cells the codes of their blocks in a grid. It goes a kind at a time, until a word has
// so many kinds that the grid looks like noise.
pub simd fn Palette.encode(edit self, grid: Grid, cells: Mask, edit codes: Planes) {
  claim (old self).blocks().is_prefix_of(@blocks())
  claim every slot: Slot {
    if cells.has(slot) { is_code_for(codes.get(slot), @blocks(), grid[slot]) }
  }

  var is_noisy = false
  mask.each_bit(cells.used_words(), index => {
    invariant (old self).blocks().is_prefix_of(@blocks())
    invariant every slot: Slot {
      if cells.has(slot) and slot / 64 < index {
        is_code_for(codes.get(slot), @blocks(), grid[slot])
      }
    }

    blocks = grid.chunk(index, 64)
    var left = cells.words[index]
    for kind in 0..few_kinds + 1 {
      invariant every slot: Slot {
        if cells.has(slot) and slot / 64 <= index and not is_among(slot, index, left) {
          is_code_for(codes.get(slot), @blocks(), grid[slot])
        }
      }

      if left == 0 or is_noisy { break }
      block = blocks[left.trailing_zeros()]
      alike = left & masks.bitmask_x64(bit => blocks[bit] == block)
      codes.paint_word(index, alike, @code_for(block))
      left ^= alike
      is_noisy = kind == few_kinds
    }

    if left != 0 { @encode_noise(blocks, index, left, edit codes) }
  })
}

// Looks up the cells of a word side by side, and then any that aren't kept near one by one.
inline fn Palette.encode_noise(
  edit self,
  blocks: [Block],
  index: WordIndex,
  cells: u64,
  edit codes: Planes,
) {
  require blocks.size == 64
  claim (old self).blocks().is_prefix_of(@blocks())
  claim every slot: Slot {
    if is_among(slot, index, cells) {
      is_code_for(codes.get(slot), @blocks(), blocks[slot % 64])
    } else {
      codes.get(slot) == (old codes).get(slot)
    }
  }

  var found = [Code(near_size); 64]
  for code, block in @near[..min(@size, near_size)] {
    invariant every b in 0..64 {
      found[b] == near_size or is_code_for(found[b], @blocks(), blocks[b])
    }

    for bit in 0..64 {
      invariant every b in 0..64 {
        found[b] == near_size or is_code_for(found[b], @blocks(), blocks[b])
      }

      found[bit] = if blocks[bit] == block { Code.wrap(code) } else { found[bit] }
    }
  }

  missing = cells & masks.bitmask_x64(bit => found[bit] == near_size)
  mask.each_bit(missing, bit => {
    invariant (old self).blocks().is_prefix_of(@blocks())
    invariant every b in 0..64 {
      if has_bit(cells, b) and (b < bit or not has_bit(missing, b)) {
        is_code_for(found[b], @blocks(), blocks[b])
      }
    }

    found[bit] = @code_for(blocks[bit])
  })

  if codes.planes.size < max(@width(), 1) { codes.widen(@width()) }
  codes.paint_codes(index, cells, found)
}

// Writes the blocks of some cells to a grid, given a palette's blocks. It may write anything for
// the other cells.
pub simd fn decode(blocks: [Block], codes: Planes, cells: Mask, edit grid: Grid) {
  claim is_decoded(blocks, codes, cells, grid, mask.word_count)

  if codes.planes.is_empty() {
    block = blocks[codes.only]
    prove every slot: Slot {
      codes.holds(slot, codes.only) and codes.get(slot) == codes.only
    }

    mask.each_bit(cells.used_words(), index => {
      invariant every slot: Slot {
        if cells.has(slot) and slot / 64 < index { grid[slot] == block }
      }

      grid.chunk(index, 64).fill(block)
    })
  } else if blocks.size <= near_size {
    decode_near(blocks, codes, cells, edit grid)
  } else {
    mask.each_bit(cells.used_words(), index => {
      invariant is_decoded(blocks, codes, cells, grid, index)

      found = codes.codes_of_word(index, cells.words[index])
      for bit in 0..64 { grid[index * 64 + bit] = blocks[found[bit]] }
    })
  }
}

spec fn is_decoded(blocks: [Block], codes: Planes, cells: Mask, grid: Grid, words: Int) -> Bool {
  every slot: Slot {
    if cells.has(slot) and slot / 64 < words and codes.get(slot) < blocks.size {
      grid[slot] == blocks[codes.get(slot)]
    }
  }
}

// Tables this small are read by vector shuffles.
inline fn decode_near(blocks: [Block], codes: Planes, cells: Mask, edit grid: Grid) {
  proved require blocks.size <= near_size and codes.planes.size > 0
  claim is_decoded(blocks, codes, cells, grid, mask.word_count)

  var low = [u8(0); near_size], high = [u8(0); near_size]
  for code, block in blocks {
    invariant every done in 0..code { Block(low[done]) | Block(high[done]) << 8 == blocks[done] }

    (low[code], high[code]) = (u8.wrap(block), u8(block >> 8))
  }

  mask.each_bit(cells.used_words(), index => {
    invariant is_decoded(blocks, codes, cells, grid, index)

    found = codes.bytes_of_word(index, mask.full_word, 0)
    prove every slot in index * 64..index * 64 + 64 {
      found[slot % 64] == u8.wrap(codes.get(slot))
    } by {
      planes.same_bits(Code(found[slot % 64]), codes.get(slot) & 0xff)
    }

    for bit in 0..64 {
      code = Int(found[bit] % near_size)
      grid[index * 64 + bit] = Block(low[code]) | Block(high[code]) << 8
    }
  })
}
