// The 32-bit word that ends each entry of a journal.
//
//   bits   a placement      a patch
//   0-11   its slot         the low corner of the box around its cells
//   12     0                1
//   13     hidden           hidden
//   14-31  its two codes    its box's high corner

import ./mask { Cuboid, Slot, cell_count }
import ./planes { Code }

const patch_bit: u32 = 1 << 12
const hidden_bit: u32 = 1 << 13
const corner_shift = 20
const before_shift = 14
const after_shift = 23

// A patch's head comes after the two words of its body.
pub const patch_words = 3

// A placement only has room for codes below this. Others are recorded as patches of one cell.
pub const placement_limit = 1 << 9

pub data Head { bits: u32 }

pub inline fn Head.of_placement(slot: Slot, before: Code, after: Code) -> Head {
  require before < placement_limit, after < placement_limit
  claim not result.is_patch() and not result.is_hidden()
  claim result.slot() == slot and result.before() == before and result.after() == after

  Head { bits: u32(slot) | u32(before) << before_shift | u32(after) << after_shift }
}

pub inline fn Head.of_patch(bounds: Cuboid) -> Head {
  claim result.is_patch() and not result.is_hidden() and result.corners() == bounds.corners()

  (low, high) = bounds.corners()
  Head { bits: u32(low) | patch_bit | u32(high) << corner_shift }
}

pub fn Head.is_patch(self) -> Bool { @bits & patch_bit != 0 }
pub fn Head.is_hidden(self) -> Bool { @bits & hidden_bit != 0 }

pub fn Head.with_hidden(self, is_hidden: Bool) -> Head {
  claim result.is_hidden() == is_hidden
    and result.is_patch() == @is_patch()
    and result.corners() == @corners()
  claim result.slot() == @slot() and result.before() == @before() and result.after() == @after()

  Head { bits: if is_hidden { @bits | hidden_bit } else { @bits & ~hidden_bit } }
}

pub fn Head.words(self) -> Size {
  if @is_patch() { patch_words } else { 1 }
}

// Returns where the entry starts, given its position. The entry before it ends there.
pub inline fn Head.start(self, entry: Size) -> Int { entry + 1 - @words() }

// These three are for a placement.
pub fn Head.slot(self) -> Slot { Int(@bits) % cell_count }
pub fn Head.before(self) -> Code { Code((@bits >> before_shift) % placement_limit) }
pub fn Head.after(self) -> Code { Code(@bits >> after_shift) }

// Returns the low and high corners of the box around the entry's cells.
pub fn Head.corners(self) -> (Slot, Slot) {
  (@slot(), if @is_patch() { Int(@bits >> corner_shift) } else { @slot() })
}

pub fn Head.is_one_cell(self) -> Bool { @corners().1 == @slot() }

pub inline fn Head.bounds(self) -> Cuboid {
  (low, high) = @corners()
  Cuboid.between(low, high)
}
