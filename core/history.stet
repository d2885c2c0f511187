// What a chunk's history means, in the words that its claims use. None of this is compiled.

import ./mask { Cuboid, Slot, cell_count }
import ./omission { Omission, Stamp, UndoId }
import ./patch { Edit }
import ./planes { Code }
import ./space { ChunkKey }

// Who made an entry and when, and where its step starts in that player's trail.
pub spec data Origin { stamp: Stamp, start: Int }

// An entry as it was recorded. Only a patch has a body.
pub spec data Entry { origin: Origin, bounds: Cuboid, body: u64?, change: Edit }

// Where a new entry comes from, and the undos that are in force.
pub spec data Site { origin: Origin, undos: Undos }

// The undos that haven't been reversed.
pub type Undos = SpecMap<UndoId, Omission>

pub spec fn chooses(undo: Omission, origin: Origin) -> Bool {
  origin.stamp.player == undo.selection.player
    and undo.selection.period.first <= origin.stamp.time <= undo.selection.period.last
    and origin.start < undo.trail_end
}

// No undo covers an entry that's recorded after it.
pub spec fn is_new(origin: Origin, undos: Undos) -> Bool {
  every id: UndoId {
    if undos.get(id) is some(undo) { not chooses(undo, origin) }
  }
}

pub spec fn reaches(undo: Omission, key: ChunkKey, slot: Slot) -> Bool {
  opaque

  undo.selection.region.has(key.cell(slot))
}

pub proof fn reaches_clip(undo: Omission, key: ChunkKey) {
  claim every slot: Slot {
    reaches(undo, key, slot)
      == (space.clip(undo.selection.region, key) is some(cuboid) and cuboid.has(slot))
  }
}

pub spec fn hides(undo: Omission, key: ChunkKey, entry: Entry) -> Bool {
  chooses(undo, entry.origin)
    and every slot: Slot { reaches(undo, key, slot) or not entry.bounds.has(slot) }
}

pub spec fn is_hidden(undos: Undos, key: ChunkKey, entry: Entry) -> Bool {
  any id: UndoId { undos.get(id) is some(undo) and hides(undo, key, entry) }
}

pub spec fn is_left_out(undos: Undos, key: ChunkKey, origin: Origin, slot: Slot) -> Bool {
  any id: UndoId {
    undos.get(id) is some(undo) and chooses(undo, origin) and reaches(undo, key, slot)
  }
}

// A chunk's entries by their positions, which are to be played over its terrain without what some
// undos leave out.
pub spec data Replay {
  key: ChunkKey,
  terrain: [Code; cell_count],
  entries: SpecMap<Int, Entry>,
  undos: Undos,
}

pub spec fn Replay.touches(self, at: Int, slot: Slot) -> Bool {
  @entries.get(at) is some(entry) and entry.change.cells.has(slot)
}

pub spec fn Replay.stands(self, at: Int, slot: Slot) -> Bool {
  @touches(at, slot) and not is_left_out(@undos, @key, @entries[at].origin, slot)
}

// The last entry before `end` that stands at a cell, or -1.
pub spec fn Replay.top(self, end: Int, slot: Slot) -> Int {
  opaque

  decreases end
  claim result == -1 or 0 <= result < end and @stands(result, slot)
  claim every at in result + 1..end { not @stands(at, slot) }

  if end <= 0 { -1 } else if @stands(end - 1, slot) { end - 1 } else { @top(end - 1, slot) }
}

// What a cell holds once the entries before `end` have been played.
pub spec fn Replay.code(self, end: Int, slot: Slot) -> Code {
  top = @top(end, slot)
  if top < 0 { @terrain[slot] } else { @entries[top].change.after.get(slot) }
}

// The placement that shows in a cell is one that an undo chooses.
pub spec fn Replay.is_held_by(self, undo: Omission, end: Int, slot: Slot) -> Bool {
  top = @top(end, slot)
  top >= 0 and chooses(undo, @entries[top].origin) and reaches(undo, @key, slot)
}

// Two replays agree on a cell if the same entries stand there.
pub proof fn same_top(a: Replay, a_end: Int, b: Replay, b_end: Int, slot: Slot) {
  require every at in 0..max(a_end, b_end) {
    (at < a_end and a.stands(at, slot)) == (at < b_end and b.stands(at, slot))
  }

  claim a.top(a_end, slot) == b.top(b_end, slot)
}

// An undo that's being made or reversed, and the others.
pub spec type Turn {
  pub readonly undo: Omission,
  pub readonly others: Undos,
  pub readonly all: Undos,
  pub readonly is_reversal: Bool,
}
  claim not @others.has(@undo.undo) and @all == @others.with_entry(@undo.undo, @undo)

pub spec fn Turn.making(undo: Omission, others: Undos) -> Turn {
  require not others.has(undo.undo)

  Turn { undo, others, all: others.with_entry(undo.undo, undo), is_reversal: false }
}

pub spec fn Turn.reversing(undo: Omission, all: Undos) -> Turn {
  require all.get(undo.undo) == undo

  Turn { undo, others: all.without(undo.undo), all, is_reversal: true }
}

pub spec fn Turn.before(self) -> Undos {
  if @is_reversal { @all } else { @others }
}

pub spec fn Turn.after(self) -> Undos {
  if @is_reversal { @others } else { @all }
}

// It has to deal with the entries that it chooses, except those that stay hidden by another undo.
pub spec fn Turn.picks(self, key: ChunkKey, entry: Entry) -> Bool {
  chooses(@undo, entry.origin)
    and not (@is_reversal and hides(@undo, key, entry) and is_hidden(@others, key, entry))
}

pub proof fn one_more_undo(turn: Turn, key: ChunkKey) {
  claim every entry: Entry {
    is_hidden(turn.all, key, entry)
      == (is_hidden(turn.others, key, entry) or hides(turn.undo, key, entry))
  }

  claim every origin: Origin {
    every slot: Slot {
      is_left_out(turn.all, key, origin, slot)
        == (is_left_out(turn.others, key, origin, slot)
          or chooses(turn.undo, origin) and reaches(turn.undo, key, slot))
    }
  }
}
