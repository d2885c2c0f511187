// What has to be true of a chunk between edits.

part of chunk

pub spec fn Chunk.replay(self, undos: Undos) -> Replay {
  Replay { key: @key, terrain: @terrain, entries: @journal.entries, undos }
}

// Its patches unpack to what was recorded.
pub spec fn Chunk.is_in(self, store: Store) -> Bool {
  every at: Int {
    if @journal.entries.get(at) is some(entry) and entry.body is some(body) {
      store.has(Patch { bounds: entry.bounds, body }, entry.change)
    }
  }
}

// Every code that it has ever had is in its palette.
pub spec fn Chunk.has_known_codes(self) -> Bool {
  count = @kinds.blocks().size
  (every slot: Slot { @terrain[slot] < count and @codes.get(slot) < count }) and every at: Int {
    if @journal.entries.get(at) is some(entry) {
      entry.change.before.are_below(count, entry.change.cells)
        and entry.change.after.are_below(count, entry.change.cells)
    }
  }
}

// An entry's old code is what lies under it, if the entry isn't stale or is the cell's first.
pub spec fn Chunk.has_true_old_codes(self, undos: Undos) -> Bool {
  opaque

  replay = @replay(undos)
  every at: Int {
    every slot: Slot {
      if replay.touches(at, slot)
          and (at >= @journal.stale_end()
            or every earlier in 0..at { not replay.touches(earlier, slot) }) {
        replay.entries[at].change.before.get(slot) == replay.code(at, slot)
      }
    }
  }
}

// Its history is in order, whatever its cells hold now.
pub spec fn Chunk.has_sound_history(self, undos: Undos) -> Bool {
  @has_known_codes() and @has_true_old_codes(undos) and @journal.is_marked(@key, undos)
}
