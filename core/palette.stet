// The blocks of a mask's cells in few bytes, in the order of their slots.
//
// They start with a varint. If it's even, every cell has the same block, which is half of it.
// Otherwise half of it is the size of the rest:
//
//   16 bits       how many kinds of block there are
//   16 bits each  those kinds, which are the palette
//   the rest      each cell's position in the palette, in as few bits as the largest needs
//
// If a palette would cost more than it saves, there are 0 kinds, and each cell's block follows
// whole.

import leb128
import cursor/low_bits
import ./blocks { Block, Grid, View }
import ./mask { Mask, WordIndex, cell_count }
import ./reader { Reader }

const block_bits = 16

// The bits in a position. A palette has no more kinds than a chunk has cells.
type Width = Int where 0 <= it <= 12

pub type PackedBlocks = uniform(Block) | indexed(Indexed) | plain([u8])

pub type Indexed { palette: [u8], width: Width, positions: [u8] }

// Scratch space for packing, which is kept from one chunk to the next.
pub type Packer {
  palette: List<Block> = [],

  // For each block, one more than its position in the palette, or 0 if it isn't there.
  numbers: Box<[u16; 1 << block_bits]> = Box.of([0; 1 << block_bits]),
  positions: Box<[u16; cell_count]> = Box.of([0; cell_count]),
}

pub fn Packer.new() -> Packer { Packer {} }

// Appends the blocks that some cells have in a view.
pub fn Packer.put(edit self, edit out: List<u8>, cells: Mask, source: View) {
  match source {
    :uniform(block) => put_uniform(edit out, block)
    :mixed(grid) => match blocks.view_of(grid, cells) {
      :uniform(block) => put_uniform(edit out, block)
      :mixed(_) => @put_mixed(edit out, cells, grid)
    }
  }
}

// Appends a block that every cell has.
pub fn put_uniform(edit out: List<u8>, block: Block) { leb128.put(edit out, u64(block) * 2) }

fn Packer.put_mixed(edit self, edit out: List<u8>, cells: Mask, grid: Grid) {
  count = @build_palette(cells, grid)
  width = width_for(@palette.size)
  indexed_size = 2 * @palette.size + (count * width).ceil_div(8)
  if indexed_size < 2 * count {
    put_head(edit out, @palette.size, indexed_size)
    out.put_le16s(@palette, block => block)
    put_positions(edit out, @positions[..count], width)
  } else {
    put_head(edit out, 0, 2 * count)
    out.put_le16s(@positions[..count], position => @palette[position])
  }
}

fn put_head(edit out: List<u8>, kinds: Size, size_after: Size) {
  leb128.put(edit out, u64(2 + size_after) * 2 + 1)
  out.put_le16(u16(kinds))
}

// Sets the palette and each cell's position in it, and returns how many cells there are.
fn Packer.build_palette(edit self, cells: Mask, grid: Grid) -> Size {
  for block in @palette { @numbers[block] = 0 }
  @palette.clear()

  var count = 0
  cells.each_slot(slot => {
    block = grid[slot]
    if @numbers[block] == 0 {
      @palette.push(block)
      @numbers[block] = u16(@palette.size)
    }

    @positions[count] = @numbers[block] - 1
    count += 1
  })

  count
}

fn width_for(kinds: Size) -> Width { u64(kinds - 1).bit_width() }

// A position has at most 12 bits, so four of them are written with each store.
fn put_positions(edit out: List<u8>, positions: [u16], width: Width) {
  var at = out.size, word = u64(0), bits = 0
  end = at + (positions.size * width).ceil_div(8)
  out.grow_to(end + 8, 0)  // Each store is of eight bytes, however few of them count.
  grouped = positions.size / 4 * 4
  for start in 0..grouped by 4 {
    var group = u64(0)
    for k in 0..4 { group |= u64(positions[start + k]) << (k * width) }
    low_bits.add_bits(edit word, edit bits, group, 4 * width)
    low_bits.flush_bytes(edit out, edit at, edit word, edit bits)
  }

  for position in positions[grouped..] { low_bits.add_bits(edit word, edit bits, position, width) }
  out.store_le64(at, word)
  out.truncate(end)
}

pub inline fn read(edit reader: Reader) -> PackedBlocks {
  head = reader.varint()
  if head % 2 == 0 { return :uniform(Block(head / 2)) }
  kinds = Int(reader.le16())
  rest = reader.bytes(Int(head / 2) - 2)
  if kinds == 0 { return :plain(rest) }
  :indexed(Indexed {
    palette: rest[..2 * kinds],
    width: width_for(kinds),
    positions: rest[2 * kinds..],
  })
}

// Unpacks the wanted cells of one word of the mask. `skipped` counts the cells in earlier words.
pub simd fn PackedBlocks.unpack_word(
  self,
  edit grid: Grid,
  index: WordIndex,
  word: u64,
  wanted: u64,
  skipped: Size,
) {
  require wanted & ~word == 0

  match self {
    :uniform(block) => blocks.blend(edit grid, index, wanted, _ => block)
    :indexed(indexed) if wanted == mask.full_word => indexed.unpack_run(edit grid, index, skipped)
    :indexed(indexed) => blocks.blend(
      edit grid,
      index,
      wanted,
      slot => indexed.get(skipped + count_below(word, slot % 64)),
    )
    :plain(bytes) => blocks.blend(
      edit grid,
      index,
      wanted,
      slot => bytes.load_le16(2 * (skipped + count_below(word, slot % 64))),
    )
  }
}

inline fn count_below(word: u64, bit: Int) -> Int { (word & ((u64(1) << bit) - 1)).count_ones() }

inline fn Indexed.get(self, rank: Size) -> Block {
  position = low_bits.peek_at(@positions, rank * @width) & ((u64(1) << @width) - 1)
  @palette.load_le16(2 * Int(position))
}

// Unpacks a whole word's 64 cells, four with each load.
inline fn Indexed.unpack_run(self, edit grid: Grid, index: WordIndex, skipped: Size) {
  (palette, positions, width) = (@palette, @positions, @width)
  for start in 0..64 by 4 {
    var group = low_bits.peek_at(positions, (skipped + start) * width)
    for k in 0..4 {
      grid[index * 64 + start + k] = palette.load_le16(2 * Int(group & ((u64(1) << width) - 1)))
      group >>= width
    }
  }
}
