// What an undo chooses, and what is kept of it until it's reversed.

import leb128
import ./reader { Reader }
import ./space { Cell, Region }
import ./trail { Period, Player, Step }

// Who made an edit, and when. The time is in any unit that the host likes, such as ticks.
pub data Stamp { player: Player, time: Int }

// Chooses the placements that one player made during a period, inside a region.
pub data Selection {
  player: Player,
  period: Period = Period.always(),
  region: Region = Region.everywhere(),
}

// A world numbers its undos from 0, and never uses a number twice.
pub type UndoId = distinct Int

// The order in which an undo and its reversal list their chunks.
pub type Order = by_age | by_position

// An undo that hasn't been reversed.
pub data Omission {
  undo: UndoId,
  selection: Selection,
  order: Order,

  // Where the player's trail ended at the undo, which keeps it from covering later edits.
  trail_end: Size,
}

// Says whether it hides an entry of its player's, given the entry's step and its box's corners.
pub fn Omission.hides(self, step: Step, step_start: Size, low: Cell, high: Cell) -> Bool {
  step_start < @trail_end
    and @selection.period.has(step.time)
    and @selection.region.has(low)
    and @selection.region.has(high)
}

// Appends a selection to a piece.
pub fn put_selection(edit out: List<u8>, selection: Selection) {
  leb128.put(edit out, selection.player)
  leb128.put_zigzag(edit out, selection.period.first)
  leb128.put_zigzag(edit out, selection.period.last)
  space.put_region(edit out, selection.region, space.origin_cell)
}

pub fn read_selection(edit reader: Reader) -> Selection {
  Selection {
    player: Player(reader.varint()),
    period: Period { first: reader.signed(), last: reader.signed() },
    region: space.read_region(edit reader, space.origin_cell),
  }
}

// Appends it to a full save.
pub fn Omission.put_saved(self, edit out: List<u8>) {
  leb128.put_zigzag(edit out, Int(@undo))
  put_selection(edit out, @selection)
  out.push(u8(Int(@order)))
  leb128.put(edit out, u64(@trail_end))
}

pub fn read_saved(edit reader: Reader) -> Omission {
  Omission {
    undo: UndoId(reader.signed()),
    selection: read_selection(edit reader),
    order: Order.all[reader.byte()],
    trail_end: reader.size(),
  }
}
