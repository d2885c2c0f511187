// The blocks that an undo changes.
//
// A host goes through these once and drops them, so they're packed the quick way, in layers. For
// each chunk there's its palette, the mask of the cells that change, and their codes before and
// after.

import ./mask { Mask, full_word }
import ./packed_mask
import ./packed_codes { Packer }
import ./palette { Block, Palette, air }
import ./planes { Planes }
import ./reader { Reader }
import ./space { Cell, ChunkKey }

// A chunk's palette is the next `kinds` of the blocks.
data Part { key: ChunkKey, kinds: u32 }

pub type Changes {
  // How many cells change. One that ends up with the block it already had isn't counted.
  pub readonly count: Size = 0,
  parts: List<Part> = [],
  blocks: List<Block> = [],
  bytes: List<u8> = [],
}

pub fn empty() -> Changes { Changes {} }

// Adds those of a chunk's cells whose codes differ.
pub simd fn add(
  edit changes: Changes,
  edit packer: Packer,
  key: ChunkKey,
  kinds: Palette,
  cells: Mask,
  before: Planes,
  after: Planes,
) {
  changed = before.differences(after, cells)
  if changed.is_empty() { return }
  changes.count += changed.count()
  changes.parts.push(Part { key, kinds: u32(kinds.blocks().size) })
  changes.blocks.extend(kinds.blocks())
  packed_mask.put_layers(edit changes.bytes, changed)
  packer.survey(changed, before)
  packer.put_layered(edit changes.bytes)
  packer.survey(changed, after)
  packer.put_layered(edit changes.bytes)
}

// Calls visit with each cell that changes, its block before and its block after, a chunk at a time.
pub simd fn Changes.each<E>(self, visit: fn(Cell, Block, Block) fails E) fails E {
  var reader = Reader.new(@bytes), blocks = @blocks[..]
  var before = Planes.all(0), after = Planes.all(0), was = [air; 64], now = [air; 64]
  for part in @parts {
    kinds = blocks[..part.kinds]
    blocks = blocks[part.kinds..]
    cells = packed_mask.read(edit reader).mask()
    width = u64(kinds.size - 1).bit_width()
    before.reuse(width)
    after.reuse(width)
    packed_codes.read(edit reader).unpack(cells, cells, edit before)
    packed_codes.read(edit reader).unpack(cells, cells, edit after)
    mask.each_bit(cells.used_words(), index => {
      word = cells.words[index]
      palette.decode_word(kinds, before, index, word, edit was)
      palette.decode_word(kinds, after, index, word, edit now)
      corner = part.key.cell(index * 64)
      if word == full_word {
        for z in 0..4 {
          for x in 0..16 {
            visit(space.along(corner, x, z), was[16 * z + x], now[16 * z + x])
          }
        }
      } else {
        mask.each_bit(
          word,
          bit => visit(space.along(corner, bit % 16, bit / 16), was[bit], now[bit]),
        )
      }
    })
  }
}
