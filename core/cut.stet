// An undo as one chunk sees it.

import ./mask { Cuboid }
import ./omission { Stamp, UndoId }
import ./trail { Period, Player }

// Leaves out the cells inside a box, of a player's entries in a period.
pub type Cut {
  pub readonly undo: UndoId,
  pub readonly player: Player,
  pub readonly period: Period,

  // Where the chunk's journal ended at the undo, which keeps it from covering later edits.
  pub readonly end: Size,

  // The slots of the box's corners.
  low: u16,
  high: u16,
  pub readonly box: ProofOnly<Cuboid>,
}
  claim @box.corners() == (@low, @high)

pub fn Cut.new(undo: UndoId, player: Player, period: Period, end: Size, cuboid: Cuboid) -> Cut {
  (low, high) = cuboid.corners()
  Cut { undo, player, period, end, low: u16(low), high: u16(high), box: proof_only(cuboid) }
}

pub inline fn Cut.cuboid(self) -> Cuboid {
  claim result == @box

  Cuboid.between(@low, @high)
}

pub fn Cut.chooses(self, entry: Size, stamp: Stamp) -> Bool {
  stamp.player == @player and @period.has(stamp.time) and entry < @end
}

// A cut with the entries that it chooses, oldest first, and the stamps of at least the patches
// among them.
pub data Choice { cut: Cut, entries: List<Size> = [], stamps: List<(Size, Stamp)> = [] }
