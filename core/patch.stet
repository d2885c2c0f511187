// What one edit did to one chunk, packed.
//
// A patch has 64 bits in its journal. For a fill over one kind of block, those hold the old and new
// codes, and there's nothing more. Otherwise they say where a Store has these parts:
//
//   the mask of the cells that were touched, and their new codes, unless it's a fill
//   the mask of the cells that changed, if only their old codes are kept
//   the old codes
//
// A cell that's given the block it already had still counts as touched, since it then belongs to
// this edit's player. Where that's most of them, their old codes are left out, so clearing a few
// trees from open air is cheap.

import ./mask { Cuboid, Mask }
import ./packed_mask
import ./packed_codes { Packer }
import ./planes { Code, Planes }
import ./reader { Reader }

// The low 16 bits are a fill's new code, and the high ones are an address or else the old code.
const stored_bit: u64 = 1 << 16
const drawn_bit: u64 = 1 << 17
const thinned_bit: u64 = 1 << 18
const address_shift = 19

// Codes are packed the quick way if that takes at most this many bits for each changed cell.
const few_bits = 3

// For up to this many changed cells, it's quick to see whether their old codes suit a palette of
// their own.
const few_cells = 256

// `bounds` is a box around its cells, which for a fill is just those cells.
pub data Patch { bounds: Cuboid, body: u64 }

// The patches of every chunk.
pub type Store {
  bytes: List<u8> = [],
  pub readonly capacity: Size = 0,

  // Scratch space for packing.
  packer: Packer = Packer.new(),
  packed: List<u8> = [],
}

pub fn Store.new() -> Store { Store {} }

// Returns the body of a patch that fills a box of one code with another.
pub fn plain(before: Code, after: Code) -> u64 { u64(before) << address_shift | u64(after) }

// Packs an edit that gives the touched cells their codes in `after`. It's a fill if that has no
// planes and the cells are all of its bounds. Returns the patch's body, and how many cells change.
pub simd fn Store.add(
  edit self,
  touched: Mask,
  is_fill: Bool,
  before: Planes,
  after: Planes,
) -> (u64, Size) {
  changed = before.differences(after, touched)
  count = changed.count()
  var flags = stored_bit
  @packed.clear()
  if not is_fill {
    flags |= drawn_bit
    packed_mask.put(edit @packed, touched)
    @packer.survey(touched, after)
    @put_surveyed(touched, after, count)
  }

  @packer.survey(touched, before)
  if is_fill and @packer.width() == 0 { return (plain(@packer.first, after.only), count) }

  // A mask can take a bit for each touched cell, so it has to save more than that.
  if @is_small(count) or (touched.count() - count) * @packer.width() <= touched.count() {
    @put_surveyed(touched, before, count)
  } else {
    flags |= thinned_bit
    packed_mask.put(edit @packed, changed)
    if count > 0 {
      @packer.survey(changed, before)
      @packer.put_small(edit @packed, changed, before, is_thorough: count <= few_cells)
    }
  }

  (u64(@keep_packed()) << address_shift | flags | u64(after.only), count)
}

fn Store.is_small(self, changed: Size) -> Bool { 8 * @packer.layered_size <= few_bits * changed }

inline fn Store.put_surveyed(edit self, cells: Mask, codes: Planes, changed: Size) {
  if @is_small(changed) {
    @packer.put_layered(edit @packed)
  } else {
    @packer.put_small(edit @packed, cells, codes)
  }
}

// Returns the address of what was packed. Left to itself a list would double, and half of history
// could be empty space.
fn Store.keep_packed(edit self) -> Size {
  address = @bytes.size
  if address + @packed.size > @capacity {
    @capacity = address + @packed.size + (address / 128).round_down(256)
    @bytes.reserve_exact(@capacity - address)
  }

  @bytes.extend(@packed)
  address
}

pub fn Patch.is_fill(self) -> Bool { @body & drawn_bit == 0 }

inline fn Store.reader(self, patch: Patch) -> Reader {
  from self

  Reader.new(@bytes[Int(patch.body >> address_shift)..])
}

// Returns the cells that a patch touched.
pub inline fn Store.cells(self, patch: Patch) -> Mask {
  if patch.is_fill() { return patch.bounds.mask() }
  var reader = @reader(patch)
  packed_mask.read(edit reader).mask()
}

// Gives some of a patch's cells their new codes.
pub inline fn Store.unpack_new(self, patch: Patch, cells: Mask, wanted: Mask, edit codes: Planes) {
  if patch.is_fill() { return codes.paint(wanted, Code.wrap(patch.body)) }
  var reader = @reader(patch)
  _ = packed_mask.read(edit reader)
  packed_codes.read(edit reader).unpack(cells, wanted, edit codes)
}

// Gives some of a patch's cells their old codes.
pub inline fn Store.unpack_old(self, patch: Patch, cells: Mask, wanted: Mask, edit codes: Planes) {
  if patch.body & stored_bit == 0 {
    return codes.paint(wanted, Code(patch.body >> address_shift))
  }

  var reader = @reader(patch)
  if not patch.is_fill() {
    _ = packed_mask.read(edit reader)
    _ = packed_codes.read(edit reader)
  }

  if patch.body & thinned_bit == 0 {
    return packed_codes.read(edit reader).unpack(cells, wanted, edit codes)
  }

  @unpack_new(patch, cells, wanted, edit codes)
  changed = packed_mask.read(edit reader).mask()
  if not changed.is_empty() {
    packed_codes.read(edit reader).unpack(changed, changed.common(wanted), edit codes)
  }
}
