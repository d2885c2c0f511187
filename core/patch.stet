// What one edit did to one chunk, packed.
//
// A patch has 64 bits in its journal. For a fill over one kind of block, those hold the old and new
// codes, and there's nothing more. Otherwise they say where a Store has these parts:
//
//   the mask of the cells that were touched, and their new codes, unless it's a fill
//   the mask of the cells that changed, if only their old codes are kept
//   the old codes
//
// A cell that's given the block it already had still counts as touched, since it then belongs to
// this edit's player. Where that's most of them, their old codes are left out, so clearing a few
// trees from open air is cheap.
//
// `Store.add` writes the parts. `unpack_new` and `unpack_old` read them for a sweep, and
// `saved_edit` for a load.

part proofs/patch

import ./mask { Cuboid, Mask, Slot }
import ./packed_mask
import ./packed_codes { Packer }
import ./planes { Code, Planes }
import ./reader { Reader }

// The low 16 bits are a fill's new code, and the high ones are an address or else the old code.
const stored_bit: u64 = 1 << 16
const drawn_bit: u64 = 1 << 17
const thinned_bit: u64 = 1 << 18
const address_shift = 19

// Codes are packed the quick way if that takes at most this many bits for each changed cell.
const few_bits = 3

// For up to this many changed cells, it's quick to see whether their old codes suit a palette of
// their own.
const few_cells = 256

// `bounds` is a box around its cells, which for a fill is just those cells.
pub data Patch { bounds: Cuboid, body: u64 }

// What a patch stands for: the cells that an edit touched, and their codes before and after it.
pub data Edit { cells: Mask, before: Planes, after: Planes }

// The patches of every chunk.
pub type Store {
  bytes: List<u8> = [],
  pub readonly capacity: Size = 0,

  // Scratch space for packing.
  packer: Packer = Packer.new(),
  packed: List<u8> = [],
}

pub fn Store.new() -> Store { Store {} }

// What a full save keeps of it.
pub fn Store.saved(self) -> [u8] { @bytes }

// Returns the body of a patch that fills a box of one code with another.
pub fn plain(before: Code, after: Code) -> u64 {
  claim result & (stored_bit | drawn_bit) == 0
    and Code.wrap(result) == after
    and result >> address_shift == before

  u64(before) << address_shift | u64(after)
}

// Packs an edit that gives the touched cells their codes in `after`. It's a fill if that has no
// planes and the cells are all of its bounds. Returns the patch's body, and how many cells change.
pub simd fn Store.add(
  edit self,
  touched: Mask,
  is_fill: Bool,
  before: Planes,
  after: Planes,
) -> (u64, Size) {
  spec made = Edit { cells: touched, before, after }
  proved require not is_fill or after.planes.is_empty()
  claim @extends(old self) and @has_body(result.0, made) and (result.0 & drawn_bit == 0) == is_fill
  claim result.1 == made.changed().count_below(mask.cell_count)

  changed = before.differences(after, touched)
  count = changed.count()
  var flags = stored_bit
  @packed.clear()
  if not is_fill {
    flags |= drawn_bit
    packed_mask.put(edit @packed, touched)
    @packer.survey(touched, after)
    put_surveyed(@packer, edit @packed, touched, after, count)
  }

  @packer.survey(touched, before)
  prove not is_fill or every slot: Slot {
    after.holds(slot, after.only) and after.get(slot) == after.only
  }

  if is_fill and @packer.width() == 0 { return (plain(@packer.first, after.only), count) }

  // A mask can take a bit for each touched cell, so it has to save more than that.
  spec new_part = @packed
  if is_small(@packer, count) or (touched.count() - count) * @packer.width() <= touched.count() {
    put_surveyed(@packer, edit @packed, touched, before, count)
  } else {
    flags |= thinned_bit
    put_thinned(edit @packer, edit @packed, changed, count, before)
  }

  prove has_old_part(@packed[new_part.size..], flags & thinned_bit != 0, made)
  proof if not is_fill { still_has_pair(new_part, @packed, touched, after) }
  prove has_parts(@packed, not is_fill, flags & thinned_bit != 0, made)
  address = @keep_packed()
  (body_of(address, flags, after.only), count)
}

fn body_of(address: Size, flags: u64, code: Code) -> u64 {
  proved require flags & ~(stored_bit | drawn_bit | thinned_bit) == 0
  claim result >> address_shift == address and Code.wrap(result) == code
  claim result & stored_bit == flags & stored_bit
    and result & drawn_bit == flags & drawn_bit
    and result & thinned_bit == flags & thinned_bit

  u64(address) << address_shift | flags | u64(code)
}

// Appends the mask of the cells that changed, and their old codes.
inline fn put_thinned(
  edit packer: Packer,
  edit out: List<u8>,
  changed: Mask,
  count: Size,
  before: Planes,
) {
  proved require count == changed.count_below(mask.cell_count)
  claim (old out).is_prefix_of(out) and has_thinned(out[old out.size..], changed, before)

  packed_mask.put(edit out, changed)
  proof mask.has_none_if_uncounted(changed)
  if count == 0 { return }
  spec masked = out[old out.size..]
  packer.survey(changed, before)
  packer.put_small(edit out, changed, before, is_thorough: count <= few_cells)
  proof mask_then_codes(masked, out[old out.size..], changed, before)
}

fn is_small(packer: Packer, changed: Size) -> Bool { 8 * packer.layered_size <= few_bits * changed }

inline fn put_surveyed(
  packer: Packer,
  edit out: List<u8>,
  cells: Mask,
  codes: Planes,
  changed: Size,
) {
  proved require packer.cells == cells and packer.codes == codes
  claim packed_codes.was_put(out, old out, cells, codes)

  if is_small(packer, changed) {
    packer.put_layered(edit out)
  } else {
    packer.put_small(edit out, cells, codes)
  }
}

// Returns the address of what was packed. Left to itself a list would double, and half of history
// could be empty space.
fn Store.keep_packed(edit self) -> Size {
  claim result == old @bytes.size and @bytes == old @bytes + old @packed

  address = @bytes.size
  if address + @packed.size > @capacity {
    @capacity = address + @packed.size + (address / 128).round_down(256)
    @bytes.reserve_exact(@capacity - address)
  }

  @bytes.extend(@packed)
  address
}

pub fn Patch.is_fill(self) -> Bool { @body & drawn_bit == 0 }

inline fn Patch.reader(self, store: [u8]) -> Reader {
  from store

  Reader.new(store[Int(@body >> address_shift)..])
}

inline fn Patch.cells_in(self, store: [u8], touched: ProofOnly<Mask>) -> Mask {
  if @is_fill() { return @bounds.mask() }
  var reader = @reader(store)
  packed_mask.read(edit reader).mask(touched)
}

// Returns the cells that a patch touched. Here and below, `made` is only for the proof.
pub inline fn Store.cells(self, patch: Patch, made: ProofOnly<Edit>) -> Mask {
  proved require @has(patch, made)
  claim result == made.cells

  patch.cells_in(@bytes, proof_only(made.cells))
}

// Gives some of a patch's cells their new codes.
pub inline fn Store.unpack_new(
  self,
  patch: Patch,
  cells: Mask,
  wanted: Mask,
  edit codes: Planes,
  made: ProofOnly<Edit>,
) {
  proved require @has(patch, made) and cells == made.cells and cells.includes(wanted)
  proved require codes.can_take(made.after, wanted)
  claim codes.has_taken(old codes, made.after, wanted)

  if patch.is_fill() { return codes.paint(wanted, Code.wrap(patch.body)) }
  var reader = patch.reader(@bytes)
  _ = packed_mask.read(edit reader)
  packed_codes.read(edit reader).unpack(cells, wanted, edit codes, proof_only(made.after))
}

// Gives some of a patch's cells their old codes.
pub inline fn Store.unpack_old(
  self,
  patch: Patch,
  cells: Mask,
  wanted: Mask,
  edit codes: Planes,
  made: ProofOnly<Edit>,
) {
  proved require @has(patch, made) and cells == made.cells and cells.includes(wanted)
  proved require codes.can_take(made.before, wanted) and codes.can_take(made.after, wanted)
  claim codes.has_taken(old codes, made.before, wanted)

  if patch.body & stored_bit == 0 {
    return codes.paint(wanted, Code(patch.body >> address_shift))
  }

  var reader = patch.reader(@bytes)
  if not patch.is_fill() {
    _ = packed_mask.read(edit reader)
    _ = packed_codes.read(edit reader)
  }

  prove has_old_part(reader.rest, patch.body & thinned_bit != 0, made)
  if patch.body & thinned_bit == 0 {
    return packed_codes.read(edit reader).unpack(cells, wanted, edit codes, proof_only(made.before))
  }

  @unpack_new(patch, cells, wanted, edit codes, made)
  changed = packed_mask.read(edit reader).mask(proof_only(made.changed()))
  if not changed.is_empty() {
    packed_codes.read(edit reader)
      .unpack(changed, changed.common(wanted), edit codes, proof_only(made.before))
  }
}

// Returns the cells that a patch in a save touched, given what was saved of its store.
pub inline fn Patch.saved_cells(self, store: [u8]) -> Mask { @cells_in(store, proof_only(Mask {})) }

// Unpacks all of a patch in a save. This repeats the order of parts that `unpack_new` and
// `unpack_old` follow, so change them together. Those need planes that are known to be wide enough,
// and each starts from the first part, where a load wants every part in one pass.
pub simd fn Patch.saved_edit(self, store: [u8]) -> Edit {
  (code, address) = (Code.wrap(@body), Int(@body >> address_shift))
  if @body & stored_bit == 0 {
    return Edit {
      cells: @bounds.mask(),
      before: Planes.all(Code(address)),
      after: Planes.all(code),
    }
  }

  var reader = @reader(store)
  cells = if @is_fill() { @bounds.mask() } else { packed_mask.read_saved(edit reader) }
  after = if @is_fill() { Planes.all(code) } else { packed_codes.read_saved(edit reader, cells) }
  if @body & thinned_bit == 0 {
    return Edit { cells, before: packed_codes.read_saved(edit reader, cells), after }
  }

  var before = copy after
  changed = packed_mask.read_saved(edit reader)
  if not changed.is_empty() {
    before.write(changed, packed_codes.read_saved(edit reader, changed))
  }

  Edit { cells, before, after }
}
