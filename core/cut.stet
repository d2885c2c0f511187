// An undo as one chunk sees it.

import ./mask { Cuboid }
import ./omission { Stamp, UndoId }
import ./trail { Period, Player }

// Leaves out the cells inside a box, of a player's entries in a period.
pub type Cut {
  pub readonly undo: UndoId,
  pub readonly player: Player,
  pub readonly period: Period,

  // Where the chunk's journal ended at the undo, which keeps it from covering later edits.
  pub readonly end: Size,

  // The slots of the box's corners.
  low: u16,
  high: u16,
  pub readonly box: ProofOnly<Cuboid>,
}
  claim @box.corners() == (@low, @high)

pub fn Cut.new(undo: UndoId, player: Player, period: Period, end: Size, cuboid: Cuboid) -> Cut {
  (low, high) = cuboid.corners()
  Cut { undo, player, period, end, low: u16(low), high: u16(high), box: proof_only(cuboid) }
}

pub inline fn Cut.cuboid(self) -> Cuboid {
  claim result == @box

  Cuboid.between(@low, @high)
}

pub fn Cut.chooses(self, entry: Size, stamp: Stamp) -> Bool {
  stamp.player == @player and @period.has(stamp.time) and entry < @end
}

// What's kept of an entry that a cut has gone through. Its stamp says which cuts choose it. It also
// has the box of the first of those, until that's reversed, which often spares a look at the rest.
pub type Notch {
  player: Player,
  low: u16,
  high: u16,
  time: Int,
  pub readonly undo: UndoId,
  pub readonly box: ProofOnly<Cuboid>,
}
  claim @box.corners() == (@low, @high)

// No world gives out this id. An optional would make each Notch a third larger.
const no_undo = UndoId(-1)

pub fn Notch.new(stamp: Stamp, first: Cut) -> Notch {
  Notch {
    player: stamp.player,
    low: first.low,
    high: first.high,
    time: stamp.time,
    undo: first.undo,
    box: first.box,
  }
}

pub fn Notch.stamp(self) -> Stamp { Stamp { player: @player, time: @time } }
pub fn Notch.has_box(self) -> Bool { @undo != no_undo }

pub inline fn Notch.cuboid(self) -> Cuboid {
  claim result == @box

  Cuboid.between(@low, @high)
}

pub fn Notch.forget(edit self, reversed: UndoId) {
  if @undo == reversed { @undo = no_undo }
}

// A cut with the entries that it chooses, oldest first, and the stamps of at least the patches
// among them.
pub data Choice { cut: Cut, entries: List<Size> = [], stamps: List<(Size, Stamp)> = [] }
