// What one edit did to one chunk, packed. Its parts are:
//
//   the mask of the cells that were touched
//   their new blocks
//   the old blocks of those that changed, unless none did
//   the mask of those that changed, unless all or none did
//
// A cell that's given the block it already had still counts as touched, since it then belongs to
// this edit's player. Its old block is left out, so clearing a few trees from open air is cheap.

import leb128
import ./blocks { Block, Grid, View }
import ./mask { Mask, Slot, WordIndex }
import ./packed_mask { PackedMask }
import ./palette { PackedBlocks, Packer }
import ./reader { Reader }

// Appends the patch that gives the touched cells their blocks in `after`. Returns those that
// change.
pub fn put(
  edit out: List<u8>,
  edit packer: Packer,
  touched: Mask,
  before: View,
  after: View,
) -> Mask {
  changed = blocks.differences(before, after, touched)
  packed_mask.put(edit out, touched)
  packer.put(edit out, touched, after)
  if not changed.is_empty() {
    packer.put(edit out, changed, before)
    if changed != touched { packed_mask.put(edit out, changed) }
  }

  changed
}

// Appends what `put` would for a single cell, without going through a whole mask.
pub fn put_cell(edit out: List<u8>, slot: Slot, before: Block, after: Block) {
  packed_mask.put_cell(edit out, slot)
  palette.put_uniform(edit out, after)
  if before != after { palette.put_uniform(edit out, before) }
}

pub data Patch { bytes: [u8] }

// The patches of every chunk, each after a varint that gives its size.
pub type Store { bytes: List<u8> = [], pub readonly capacity: Size = 0 }

pub fn Store.new() -> Store { Store {} }

// Returns the patch's address.
pub fn Store.add(edit self, patch: Patch) -> u64 {
  address = @bytes.size
  if address + patch.bytes.size + 3 > @capacity {
    @capacity = address + patch.bytes.size + 3 + (address / 32).round_down(256)
    @bytes.reserve_exact(@capacity - address)
  }

  leb128.put(edit @bytes, u64(patch.bytes.size))
  @bytes.extend(patch.bytes)
  u64(address)
}

pub fn Store.patch(self, address: u64) -> Patch {
  var reader = Reader.new(@bytes[Int(address)..])
  size = Int(reader.varint())
  Patch { bytes: reader.bytes(size) }
}

pub fn Patch.cells(self) -> Mask {
  var cells = Mask {}
  @touched().each_word((index, word) => { cells.words[index] = word })
  cells
}

pub inline fn Patch.touched(self) -> PackedMask {
  var reader = Reader.new(@bytes)
  packed_mask.read(edit reader)
}

// Unpacks new blocks into a grid. `pick` is given each word of the touched cells, and returns those
// of them that are wanted.
pub inline fn Patch.unpack_new(self, edit grid: Grid, pick: fn(WordIndex, u64) -> u64) {
  var reader = Reader.new(@bytes)
  touched = packed_mask.read(edit reader)
  unpack(touched, palette.read(edit reader), edit grid, pick)
}

// Does the same for the old blocks of the cells that changed.
pub inline fn Patch.unpack_old(self, edit grid: Grid, pick: fn(WordIndex, u64) -> u64) {
  var reader = Reader.new(@bytes)
  touched = packed_mask.read(edit reader)
  _ = palette.read(edit reader)
  if reader.remaining() == 0 { return }
  old_blocks = palette.read(edit reader)
  changed = if reader.remaining() == 0 { touched } else { packed_mask.read(edit reader) }
  unpack(changed, old_blocks, edit grid, pick)
}

inline fn unpack(
  cells: PackedMask,
  packed: PackedBlocks,
  edit grid: Grid,
  pick: fn(WordIndex, u64) -> u64,
) {
  var skipped = 0
  cells.each_word((index, word) => {
    wanted = pick(index, word)
    if wanted != 0 { packed.unpack_word(edit grid, index, word, wanted, skipped) }
    skipped += word.count_ones()
  })
}
