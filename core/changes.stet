// The blocks that an undo changes.
//
// A host goes through these once and drops them, so they're packed the quick way, in layers. For
// each chunk there's its palette, the mask of the cells that change, and their codes before and
// after.

import ./chunk { Chunk }
import ./mask { Mask, Slot, cell_count, full_word }
import ./packed_mask
import ./packed_codes { Packer }
import ./palette { Block, Grid, air }
import ./patch { Edit, after_pair, has_pair }
import ./planes { Planes }
import ./reader { Reader }
import ./space { Cell, ChunkKey }

// The changes in one chunk.
pub type Part {
  pub readonly key: ChunkKey,
  pub readonly count: u16,
  bytes: List<u8>,

  // What was packed.
  kinds: ProofOnly<List<Block>>,
  change: ProofOnly<Edit>,
}
  claim @count == @change.cells.count_below(cell_count)
  claim is_packing(@bytes, @kinds, @change)

spec fn is_packing(bytes: [u8], kinds: [Block], change: Edit) -> Bool {
  start = 2 + 2 * kinds.size
  start <= bytes.size
    and bytes.le16(0) is some(last)
    and last + 1 == kinds.size
    and (every code, block in kinds { bytes.le16(2 + 2 * code) == block })
    and has_pair(bytes[start..], change.cells, change.before)
    and packed_codes.starts(after_pair(bytes[start..]), change.cells, change.after)
    and change.before.are_below(kinds.size, change.cells)
    and change.after.are_below(kinds.size, change.cells)
}

// The blocks of a cell before and after, if it's one that changes.
pub spec fn Part.listed(self, slot: Slot) -> (Block, Block)? {
  if not @change.cells.has(slot) { return none }
  (try @kinds.get(@change.before.get(slot)), try @kinds.get(@change.after.get(slot)))
}

pub type Changes {
  // How many cells change. One that ends up with the block it already had isn't counted.
  pub readonly count: Size,
  parts: List<Part>,
}

pub spec fn count_of(parts: [Part]) -> Int { parts.sum(part => Int(part.count)) }

pub fn of_parts(take parts: List<Part>) -> Changes {
  claim result.count == count_of(parts)

  Changes { count: parts.sum(part => Int(part.count)), parts }
}

// Scratch space for packing parts.
pub type PartMaker { packer: Packer = Packer.new(), bytes: List<u8> = [] }

pub fn PartMaker.new() -> PartMaker { PartMaker {} }

// Packs the change of some of a chunk's cells to other codes.
pub inline fn PartMaker.part(edit self, chunk: Chunk, changed: Mask, after: Planes) -> Part {
  proved require chunk.codes.are_below(chunk.kinds.blocks().size, changed)
    and after.are_below(chunk.kinds.blocks().size, changed)
  claim result.key == chunk.key and result.count == changed.count_below(cell_count)
  claim every slot: Slot {
    result.listed(slot)
      == if changed.has(slot) {
        some((chunk.block(slot), chunk.block_of(after.get(slot))))
      } else {
        none
      }
  }

  kinds = chunk.kinds.blocks()
  @bytes.clear()
  @bytes.put_le16(u16(kinds.size - 1))
  @bytes.put_le16s(kinds, block => block)
  spec (head, start) = (@bytes, @bytes.size)
  packed_mask.put_layers(edit @bytes, changed)
  @packer.survey(changed, chunk.codes)
  @packer.put_layered(edit @bytes)
  spec pair = @bytes[start..]
  @packer.survey(changed, after)
  @packer.put_layered(edit @bytes)
  proof patch.still_has_pair(pair, @bytes[start..], changed, chunk.codes)
  Part {
    key: chunk.key,
    count: u16(changed.count()),
    bytes: @bytes,
    kinds: proof_only(kinds),
    change: proof_only(Edit { cells: changed, before: chunk.codes, after }),
  }
}

// Holds one part after another, unpacked.
type Unpacker {
  kinds: List<Block> = [],
  codes: Planes = Planes.all(0),
  cells: Mask = Mask {},
  before: Grid = [air; cell_count],
  after: Grid = [air; cell_count],
}

simd fn Unpacker.load(edit self, part: Part) {
  claim every slot: Slot {
    part.listed(slot) == if @cells.has(slot) { some((@before[slot], @after[slot])) } else { none }
  }

  var reader = Reader.new(part.bytes)
  kinds = reader.bytes(2 * Int(reader.le16()) + 2)
  @kinds.clear()
  for code in 0..kinds.size / 2 {
    invariant @kinds == part.kinds[..code]

    @kinds.push(kinds.load_le16(2 * code))
  }

  @cells = packed_mask.read(edit reader).mask(proof_only(part.change.cells))
  unpack(edit reader, @kinds, @cells, edit @codes, edit @before, proof_only(part.change.before))
  unpack(edit reader, @kinds, @cells, edit @codes, edit @after, proof_only(part.change.after))
}

inline fn unpack(
  edit reader: Reader,
  kinds: [Block],
  cells: Mask,
  edit codes: Planes,
  edit grid: Grid,
  source: ProofOnly<Planes>,
) {
  proved require packed_codes.starts(reader.rest, cells, source)
    and source.are_below(kinds.size, cells)
  claim reader.rest == (old reader.rest)[packed_codes.size_at(old reader.rest)..]
  claim every slot: Slot { not cells.has(slot) or grid[slot] == kinds[source.get(slot)] }

  packed = packed_codes.read(edit reader)
  if packed.only() is some(code) {
    return palette.decode(kinds, Planes.all(code), cells, edit grid)
  }

  codes.reuse(planes.width_for(kinds.size))
  packed.unpack(cells, cells, edit codes, source)
  palette.decode(kinds, codes, cells, edit grid)
}

// Calls visit with each cell that changes, its block before and its block after, a chunk at a time.
pub inline fn Changes.each<E>(self, visit: fn(Cell, Block, Block) fails E) fails E {
  var unpacker = Unpacker {}
  for part in @parts {
    unpacker.load(part)
    for index, word in unpacker.cells.words {
      corner = part.key.cell(index * 64)
      (before, after) = (unpacker.before.chunk(index, 64), unpacker.after.chunk(index, 64))
      if word == full_word {
        for z in 0..4 {
          for x in 0..16 {
            visit(space.along(corner, x, z), before[16 * z + x], after[16 * z + x])
          }
        }
      } else {
        mask.each_bit(
          word,
          bit => visit(space.along(corner, bit % 16, bit / 16), before[bit], after[bit]),
        )
      }
    }
  }
}
