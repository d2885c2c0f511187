// The blocks that an undo changes.
//
// A host goes through these once and drops them, so they're packed the quick way, in layers. For
// each chunk there's its palette, the mask of the cells that change, and their codes before and
// after.

import ./mask { Mask, cell_count, full_word }
import ./packed_mask
import ./packed_codes { Packer }
import ./palette { Block, Grid, Palette, air }
import ./planes { Planes }
import ./reader { Reader }
import ./space { Cell, ChunkKey }

// A chunk's palette is the next `kinds` of the blocks.
data Part { key: ChunkKey, kinds: u32 }

pub type Changes {
  // How many cells change. One that ends up with the block it already had isn't counted.
  pub readonly count: Size = 0,
  parts: List<Part> = [],
  blocks: List<Block> = [],
  bytes: List<u8> = [],
}

pub fn empty() -> Changes { Changes {} }

// Adds those of a chunk's cells whose codes differ.
pub simd fn add(
  edit changes: Changes,
  edit packer: Packer,
  key: ChunkKey,
  kinds: Palette,
  cells: Mask,
  before: Planes,
  after: Planes,
) {
  changed = before.differences(after, cells)
  if changed.is_empty() { return }
  changes.count += changed.count()
  changes.parts.push(Part { key, kinds: u32(kinds.blocks().size) })
  changes.blocks.extend(kinds.blocks())
  packed_mask.put_layers(edit changes.bytes, changed)
  packer.survey(changed, before)
  packer.put_layered(edit changes.bytes)
  packer.survey(changed, after)
  packer.put_layered(edit changes.bytes)
}

// Unpacks one chunk after another.
type Unpacker {
  reader: Reader,
  blocks: [Block],
  codes: Planes = Planes.all(0),
  cells: Mask = Mask {},
  before: Grid = [air; cell_count],
  after: Grid = [air; cell_count],
}

simd fn Unpacker.next(edit self, part: Part) {
  kinds = @blocks[..part.kinds]
  @blocks = @blocks[part.kinds..]
  @cells = packed_mask.read(edit @reader).mask()
  unpack(edit @reader, kinds, @cells, edit @codes, edit @before)
  unpack(edit @reader, kinds, @cells, edit @codes, edit @after)
}

inline fn unpack(
  edit reader: Reader,
  kinds: [Block],
  cells: Mask,
  edit codes: Planes,
  edit grid: Grid,
) {
  packed = packed_codes.read(edit reader)
  if packed.only() is some(code) {
    return palette.decode(kinds, Planes.all(code), cells, edit grid)
  }

  codes.reuse(u64(kinds.size - 1).bit_width())
  packed.unpack(cells, cells, edit codes)
  palette.decode(kinds, codes, cells, edit grid)
}

// Calls visit with each cell that changes, its block before and its block after, a chunk at a time.
pub inline fn Changes.each<E>(self, visit: fn(Cell, Block, Block) fails E) fails E {
  var unpacker = Unpacker { reader: Reader.new(@bytes), blocks: @blocks }
  for part in @parts {
    unpacker.next(part)
    for index, word in unpacker.cells.words {
      corner = part.key.cell(index * 64)
      (before, after) = (unpacker.before.chunk(index, 64), unpacker.after.chunk(index, 64))
      if word == full_word {
        for z in 0..4 {
          for x in 0..16 {
            visit(space.along(corner, x, z), before[16 * z + x], after[16 * z + x])
          }
        }
      } else {
        mask.each_bit(
          word,
          bit => visit(space.along(corner, bit % 16, bit / 16), before[bit], after[bit]),
        )
      }
    }
  }
}
