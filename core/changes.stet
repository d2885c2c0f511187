// The blocks that an undo changes.
//
// A host goes through these once and drops them, so they're packed the quick way, in layers. For
// each chunk there's its palette, the mask of the cells that change, and their codes before and
// after.

import ./chunk { Chunk }
import ./mask { Mask, cell_count, full_word }
import ./packed_mask
import ./packed_codes { Packer }
import ./palette { Block, Grid, air }
import ./planes { Planes }
import ./reader { Reader }
import ./space { Cell, ChunkKey }

// The changes in one chunk.
pub type Part { pub readonly key: ChunkKey, count: u16, bytes: List<u8> }

pub type Changes {
  // How many cells change. One that ends up with the block it already had isn't counted.
  pub readonly count: Size,
  parts: List<Part>,
}

pub fn of_parts(take parts: List<Part>) -> Changes {
  Changes { count: parts.sum(part => Int(part.count)), parts }
}

// Scratch space for packing parts.
pub type PartMaker { packer: Packer = Packer.new(), bytes: List<u8> = [] }

pub fn PartMaker.new() -> PartMaker { PartMaker {} }

// Packs the change of some of a chunk's cells to other codes.
pub inline fn PartMaker.part(edit self, chunk: Chunk, changed: Mask, after: Planes) -> Part {
  kinds = chunk.kinds.blocks()
  @bytes.clear()
  @bytes.put_le16(u16(kinds.size - 1))
  @bytes.put_le16s(kinds, block => block)
  packed_mask.put_layers(edit @bytes, changed)
  @packer.survey(changed, chunk.codes)
  @packer.put_layered(edit @bytes)
  @packer.survey(changed, after)
  @packer.put_layered(edit @bytes)
  Part { key: chunk.key, count: u16(changed.count()), bytes: @bytes }
}

// Holds one part after another, unpacked.
type Unpacker {
  kinds: List<Block> = [],
  codes: Planes = Planes.all(0),
  cells: Mask = Mask {},
  before: Grid = [air; cell_count],
  after: Grid = [air; cell_count],
}

simd fn Unpacker.load(edit self, part: Part) {
  var reader = Reader.new(part.bytes)
  kinds = reader.bytes(2 * Int(reader.le16()) + 2)
  @kinds.clear()
  for code in 0..kinds.size / 2 { @kinds.push(kinds.load_le16(2 * code)) }
  @cells = packed_mask.read(edit reader).mask()
  unpack(edit reader, @kinds, @cells, edit @codes, edit @before)
  unpack(edit reader, @kinds, @cells, edit @codes, edit @after)
}

inline fn unpack(
  edit reader: Reader,
  kinds: [Block],
  cells: Mask,
  edit codes: Planes,
  edit grid: Grid,
) {
  packed = packed_codes.read(edit reader)
  if packed.only() is some(code) {
    return palette.decode(kinds, Planes.all(code), cells, edit grid)
  }

  codes.reuse(planes.width_for(kinds.size))
  packed.unpack(cells, cells, edit codes)
  palette.decode(kinds, codes, cells, edit grid)
}

// Calls visit with each cell that changes, its block before and its block after, a chunk at a time.
pub inline fn Changes.each<E>(self, visit: fn(Cell, Block, Block) fails E) fails E {
  var unpacker = Unpacker {}
  for part in @parts {
    unpacker.load(part)
    for index, word in unpacker.cells.words {
      corner = part.key.cell(index * 64)
      (before, after) = (unpacker.before.chunk(index, 64), unpacker.after.chunk(index, 64))
      if word == full_word {
        for z in 0..4 {
          for x in 0..16 {
            visit(space.along(corner, x, z), before[16 * z + x], after[16 * z + x])
          }
        }
      } else {
        mask.each_bit(
          word,
          bit => visit(space.along(corner, bit % 16, bit / 16), before[bit], after[bit]),
        )
      }
    }
  }
}
