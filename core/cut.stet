// An undo as one chunk sees it.

import ./mask { Cuboid }
import ./omission { Stamp, UndoId }
import ./trail { Period, Player }

// A cuboid in four bytes, as the slots of its corners.
type PackedCuboid { low: u16, high: u16, whole: ProofOnly<Cuboid> }
  claim @whole.corners() == (@low, @high)

fn PackedCuboid.new(cuboid: Cuboid) -> PackedCuboid {
  (low, high) = cuboid.corners()
  PackedCuboid { low: u16(low), high: u16(high), whole: proof_only(cuboid) }
}

inline fn PackedCuboid.unpack(self) -> Cuboid {
  claim result == @whole

  Cuboid.between(@low, @high)
}

// Leaves out the cells inside a box, of a player's entries in a period.
pub type Cut {
  pub readonly undo: UndoId,
  pub readonly player: Player,
  pub readonly period: Period,

  // Where the chunk's journal ended at the undo, which keeps it from covering later edits.
  pub readonly end: Size,
  packed: PackedCuboid,
}

pub spec fn Cut.box(self) -> Cuboid { @packed.whole }

pub fn Cut.new(undo: UndoId, player: Player, period: Period, end: Size, cuboid: Cuboid) -> Cut {
  Cut { undo, player, period, end, packed: PackedCuboid.new(cuboid) }
}

pub inline fn Cut.cuboid(self) -> Cuboid {
  claim result == @box()

  @packed.unpack()
}

pub fn Cut.chooses(self, entry: Size, stamp: Stamp) -> Bool {
  stamp.player == @player and @period.has(stamp.time) and entry < @end
}

// What's kept of an entry that a cut has gone through. Its stamp says which cuts choose it. It also
// has the undo and the box of the first of those, until that's reversed, which often spares a look
// at the rest.
pub type Notch { player: Player, packed: PackedCuboid, time: Int, undo: UndoId }

// A notch has this id once its first cut has been reversed. No world gives it out, and an optional
// would make each Notch a third larger.
const forgotten = UndoId(-1)

pub spec data FirstCut { undo: UndoId, box: Cuboid }

pub spec fn Notch.first_cut(self) -> FirstCut? {
  if @undo == forgotten { none } else { FirstCut { undo: @undo, box: @packed.whole } }
}

pub fn Notch.new(stamp: Stamp, first: Cut) -> Notch {
  Notch { player: stamp.player, packed: first.packed, time: stamp.time, undo: first.undo }
}

pub fn Notch.stamp(self) -> Stamp { Stamp { player: @player, time: @time } }

// Returns the box of its first cut, unless that has been reversed.
pub inline fn Notch.first_box(self) -> Cuboid? {
  claim result == @first_cut()?.box

  if @undo == forgotten { none } else { @packed.unpack() }
}

pub fn Notch.forget(edit self, reversed: UndoId) {
  if @undo == reversed { @undo = forgotten }
}

// A cut with the entries that it chooses, oldest first, and the stamps of at least the patches
// among them.
pub data Choice { cut: Cut, entries: List<Size> = [], stamps: List<(Size, Stamp)> = [] }

// Whether an undo is being made or taken back.
pub type Direction = undo | reversal
