// The blocks that an undo changes, packed as tightly as history is.

import ./blocks { Block, View }
import ./mask { Mask }
import ./palette { Packer }
import ./patch { Patch }
import ./space { Cell, ChunkKey }

// A chunk's patch is bytes[start..end].
type Part { key: ChunkKey, start: Size, end: Size }

pub type Changes {
  // How many cells change. One that ends up with the block it already had isn't counted.
  pub readonly count: Size = 0,
  parts: List<Part> = [],
  bytes: List<u8> = [],
}

pub fn empty() -> Changes { Changes {} }

// Adds those of a chunk's cells in which two views differ.
pub fn add(
  edit changes: Changes,
  edit packer: Packer,
  key: ChunkKey,
  cells: Mask,
  before: View,
  after: View,
) {
  changed = blocks.differences(before, after, cells)
  if changed.is_empty() { return }
  start = changes.bytes.size
  changes.count += patch.put(edit changes.bytes, edit packer, changed, before, after).count()
  changes.parts.push(Part { key, start, end: changes.bytes.size })
}

// Calls visit with each cell that changes, its block before and its block after, a chunk at a time.
pub fn Changes.each<E>(self, visit: fn(Cell, Block, Block) fails E) fails E {
  var before = blocks.new_grid(), after = blocks.new_grid()
  for part in @parts {
    packed = Patch { bytes: @bytes[part.start..part.end] }
    var cells = Mask {}
    packed.touched().each_word((index, word) => { cells.words[index] = word })
    packed.unpack_old(edit before, (_, word) => word)
    packed.unpack_new(edit after, (_, word) => word)
    cells.each_slot(slot => visit(part.key.cell(slot), before[slot], after[slot]))
  }
}
