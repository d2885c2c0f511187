// What has to be true of a chunk between edits.

part of chunk

pub spec fn Chunk.replay(self, undos: Undos) -> Replay {
  Replay { key: @key, terrain: @terrain, entries: @journal.entries, undos }
}

pub spec fn Chunk.is_in(self, store: Store) -> Bool { @journal.is_in(store) }

// Every code that it has ever had is in its palette.
pub spec fn Chunk.has_known_codes(self) -> Bool {
  count = @kinds.blocks().size
  (every slot: Slot { @terrain[slot] < count and @codes.get(slot) < count }) and every at: Int {
    if @journal.entries.get(at) is some(entry) {
      entry.change.before.are_below(count, entry.change.cells)
        and entry.change.after.are_below(count, entry.change.cells)
    }
  }
}

// An entry's old code is what lies under it, if the entry isn't stale or is the cell's first.
pub spec fn Chunk.has_true_old_codes(self, undos: Undos) -> Bool {
  opaque

  replay = @replay(undos)
  every at: Int {
    every slot: Slot {
      if replay.touches(at, slot)
          and (at >= @journal.stale_end()
            or every earlier in 0..at { not replay.touches(earlier, slot) }) {
        replay.entries[at].change.before.get(slot) == replay.code(at, slot)
      }
    }
  }
}

// Its history is in order, whatever its cells hold now.
pub spec fn Chunk.has_sound_history(self, undos: Undos) -> Bool {
  @has_known_codes()
    and @has_true_old_codes(undos)
    and @journal.is_marked(@key, undos)
    and @has_true_shortcuts()
}

// Its history is in order, and its cells hold what a replay gives them.
pub spec fn Chunk.is_sound(self, undos: Undos) -> Bool {
  @has_sound_history(undos) and @shows(undos)
}

pub spec fn Chunk.shows(self, undos: Undos) -> Bool {
  every slot: Slot {
    @codes.get(slot) == @replay(undos).code(@journal.end(), slot)
  }
}

pub spec fn Chunk.block_of(self, code: Code) -> Block { @kinds.blocks().get(code) else air }
pub spec fn Chunk.block(self, slot: Slot) -> Block { @block_of(@codes.get(slot)) }

pub spec fn Chunk.touches(self, at: Int, slot: Slot) -> Bool {
  @journal.entries.get(at) is some(entry) and entry.change.cells.has(slot)
}

pub spec fn Chunk.is_built(self, slot: Slot) -> Bool {
  any at in 0..@journal.end() { @touches(at, slot) }
}

pub spec fn Chunk.is_built_before(self, end: Int, slot: Slot) -> Bool {
  any at in 0..end { @touches(at, slot) }
}

// The block that an entry placed in a cell, if it did.
pub spec fn Chunk.placed_by(self, at: Int, slot: Slot) -> Block? {
  if @touches(at, slot) { @block_of(@journal.entries[at].change.after.get(slot)) } else { none }
}

// A cell has the terrain and the placements that it has in another chunk.
pub spec fn Chunk.has_cell_of(self, other: Chunk, slot: Slot) -> Bool {
  @block_of(@terrain[slot]) == other.block_of(other.terrain[slot])
    and every at: Int { @placed_by(at, slot) == other.placed_by(at, slot) }
}

// It's an earlier chunk with one more entry, and perhaps more kinds.
pub spec fn Chunk.has_recorded(self, before: Chunk, at: Int, origin: Origin) -> Bool {
  @key == before.key
    and @terrain == before.terrain
    and identical(@shortcuts, before.shortcuts)
    and before.kinds.blocks().is_prefix_of(@kinds.blocks())
    and @journal.entries.get(at) is some(entry)
    and entry.origin == origin
    and @journal.has_added(before.journal, at, entry)
}

// It's an earlier chunk with one more entry, whatever else has changed.
pub spec fn Chunk.has_new_entry(self, before: Chunk, at: Int, origin: Origin) -> Bool {
  @key == before.key
    and before.journal.end() <= at
    and @journal.entries.get(at) is some(entry)
    and entry.origin == origin
    and identical(@journal.entries, before.journal.entries.with_entry(at, entry))
}

pub proof fn starts_sound(new: Chunk, undos: Undos) {
  require identical(new, Chunk { key: new.key })
  claim new.is_sound(undos) and every store: Store { new.is_in(store) }

  unfold new.has_true_old_codes(undos)
}

// Shortcuts stay true while the earlier entries, and the terrain under them, stay as they were.
pub proof fn keeps_shortcuts(before: Chunk, after: Chunk) {
  spec end = before.journal.end()

  require before.has_true_shortcuts(), identical(after.shortcuts, before.shortcuts)
  require end <= after.journal.end()
  require every at in 0..end {
    identical(after.journal.entries.get(at), before.journal.entries.get(at))
  }

  require every at in 0..end {
    every slot: Slot {
      before.journal.may_stand(at, slot) or not after.journal.may_stand(at, slot)
    }
  }

  require every slot: Slot {
    after.terrain[slot] == before.terrain[slot] or not before.is_built(slot)
  }

  claim after.has_true_shortcuts()

  if before.shortcuts is some(own) {
    outline.stays_true(own.outline, before.journal, after.journal, [])
    prove every at in 0..end {
      every slot: Slot { after.touches(at, slot) == before.touches(at, slot) }
    }
  }
}

proof fn takes_more_kinds(before: Chunk, after: Chunk, undos: Undos) {
  require before.is_sound(undos), before.kinds.blocks().is_prefix_of(after.kinds.blocks())
  require identical(after, Chunk { ..before, kinds: after.kinds })
  claim after.is_sound(undos)

  keeps_shortcuts(before, after)
}

proof fn stays_sound(before: Chunk, after: Chunk, new: Size, site: Site) {
  spec change = after.journal.entries[new].change

  require before.is_sound(site.undos),
    history.is_new(site.origin, site.undos),
    after.has_recorded(before, new, site.origin)
  require every slot: Slot {
    not change.cells.has(slot) or change.before.get(slot) == before.codes.get(slot)
  }

  require change.after.are_below(after.kinds.blocks().size, change.cells)
  require after.codes.has_codes_of(before.codes, change.after, change.cells)

  claim after.is_sound(site.undos)

  (was, now) = (before.replay(site.undos), after.replay(site.undos))
  keeps_shortcuts(before, after)
  marks_skip_new_entry(
    before.journal,
    after.journal,
    new,
    after.journal.entries[new],
    before.key,
    site.undos,
  )
  prove every at in 0..=new {
    every slot: Slot {
      now.code(at, slot) == was.code(min(at, before.journal.end()), slot)
    }
  } by {
    history.same_top(now, at, was, min(at, before.journal.end()), slot)
  }

  prove every slot: Slot {
    now.top(new + 1, slot) == if change.cells.has(slot) { new } else { now.top(new, slot) }
  } by {
    unfold now.top(new + 1, slot)
  }

  prove after.shows(site.undos)
  unfold before.has_true_old_codes(site.undos)
  unfold after.has_true_old_codes(site.undos)
  prove after.has_true_old_codes(site.undos)
}

spec fn relaid(terrain: [Code; cell_count], cells: Mask, codes: Planes) -> [Code; cell_count] {
  opaque

  claim every slot: Slot {
    result[slot] == if cells.has(slot) { codes.get(slot) } else { terrain[slot] }
  }

  var laid = terrain
  for at in 0..cell_count {
    invariant every slot: Slot {
      laid[slot] == if slot < at and cells.has(slot) { codes.get(slot) } else { terrain[slot] }
    }

    if cells.has(at) { laid[at] = codes.get(at) }
  }

  laid
}

proof fn takes_terrain(before: Chunk, after: Chunk, cells: Mask, undos: Undos) {
  require before.is_sound(undos),
    every slot: Slot { not (cells.has(slot) and before.is_built(slot)) }
  require after.key == before.key,
    identical(after.journal, before.journal),
    identical(after.shortcuts, before.shortcuts),
    after.terrain == relaid(before.terrain, cells, after.codes)
  require before.kinds.blocks().is_prefix_of(after.kinds.blocks())
    or every slot: Slot { cells.has(slot) }
  require every slot: Slot {
    if cells.has(slot) {
      after.codes.get(slot) < after.kinds.blocks().size
    } else {
      after.codes.get(slot) == before.codes.get(slot)
    }
  }

  claim after.is_sound(undos)

  keeps_shortcuts(before, after)
  (was, now) = (before.replay(undos), after.replay(undos))
  prove every at: Int {
    every slot: Slot { not (cells.has(slot) and before.touches(at, slot)) }
  }

  prove every at in 0..=before.journal.end() {
    every slot: Slot { now.top(at, slot) == was.top(at, slot) }
  } by {
    history.same_top(now, at, was, at, slot)
  }

  unfold before.has_true_old_codes(undos)
}

// Reading old codes.

pub spec fn Chunk.has_room_in(self, codes: Planes) -> Bool {
  codes.planes.size >= max(@kinds.width(), 1)
}

// Some entries are newest first, and those from `start` on have been read.
pub spec fn Chunk.has_read_old(
  self,
  entries: [Size],
  start: Int,
  wanted: Mask,
  before: Planes,
  left: Mask,
  codes: Planes,
) -> Bool {
  every slot: Slot {
    if left.has(slot) or not wanted.has(slot) {
      left.has(slot) == wanted.has(slot)
        and codes.get(slot) == before.get(slot)
        and every i in max(start, 0)..entries.size {
          not (left.has(slot) and @touches(entries[i], slot))
        }
    } else {
      any i in max(start, 0)..entries.size {
        @touches(entries[i], slot)
          and codes.get(slot) == @journal.entries[entries[i]].change.before.get(slot)
          and every j in i + 1..entries.size { not @touches(entries[j], slot) }
      }
    }
  }
}

// A cell's first entry has its terrain.
pub proof fn starts_on_terrain(own: Chunk, undos: Undos) {
  require own.has_true_old_codes(undos)
  claim every at: Size {
    every slot: Slot {
      if own.touches(at, slot) and not own.is_built_before(at, slot) {
        own.journal.entries[at].change.before.get(slot) == own.terrain[slot]
      }
    }
  }
}

// Loading.

// A cell's terrain is whatever its first entry says that it replaced.
spec fn Chunk.terrain_under(self, change: Edit) -> [Code; cell_count] {
  opaque

  claim every slot: Slot {
    result[slot]
      == if change.cells.has(slot) and not @is_built(slot) {
        change.before.get(slot)
      } else {
        @terrain[slot]
      }
  }

  var laid = @terrain
  for at in 0..cell_count {
    invariant every slot: Slot {
      laid[slot]
        == if slot < at and change.cells.has(slot) and not @is_built(slot) {
          change.before.get(slot)
        } else {
          @terrain[slot]
        }
    }

    if change.cells.has(at) and not @is_built(at) { laid[at] = change.before.get(at) }
  }

  laid
}

// A new entry can have any old codes, if they're what the cells held or it's taken to be stale.
// `added` is the journal before it's made stale.
proof fn is_restored(before: Chunk, after: Chunk, added: Journal, new: Size, site: Site) {
  spec entry = after.journal.entries[new]
  spec change = entry.change
  spec count = before.kinds.blocks().size

  require before.is_sound(site.undos), history.is_new(site.origin, site.undos)
  require after.has_new_entry(before, new, site.origin), added.has_added(before.journal, new, entry)
  require after.journal.end() == new + 1,
    after.journal.is_marked(before.key, site.undos) or not added.is_marked(before.key, site.undos)
  require identical(after.shortcuts, before.shortcuts), after.journal.stands_within(added, [])
  require identical(after.kinds, before.kinds), after.terrain == before.terrain_under(change)
  require change.before.are_below(count, change.cells), change.after.are_below(count, change.cells)
  require after.codes.has_codes_of(before.codes, change.after, change.cells)
  require after.journal.stale_end() > new
    or after.journal.stale_end() == before.journal.stale_end() and every slot: Slot {
      not change.cells.has(slot) or change.before.get(slot) == before.codes.get(slot)
    }

  claim after.is_sound(site.undos)

  (was, now) = (before.replay(site.undos), after.replay(site.undos))
  keeps_shortcuts(before, after)
  marks_skip_new_entry(before.journal, added, new, entry, before.key, site.undos)
  prove every at in 0..=new {
    every slot: Slot {
      now.top(at, slot) == was.top(min(at, before.journal.end()), slot)
    }
  } by {
    history.same_top(now, at, was, min(at, before.journal.end()), slot)
  }

  prove every slot: Slot {
    now.top(new + 1, slot) == if change.cells.has(slot) { new } else { now.top(new, slot) }
  }

  prove after.shows(site.undos)
  prove every at in 0..new {
    every slot: Slot {
      if now.touches(at, slot) {
        was.touches(at, slot) and before.is_built(slot) and now.code(at, slot) == was.code(at, slot)
      }
    }
  }

  prove every slot: Slot {
    if change.cells.has(slot)
        and (new >= after.journal.stale_end()
          or every earlier in 0..new { not now.touches(earlier, slot) }) {
      change.before.get(slot) == now.code(new, slot)
    }
  }

  unfold before.has_true_old_codes(site.undos)
  unfold after.has_true_old_codes(site.undos)
  prove after.has_true_old_codes(site.undos)
}

// Undos and reversals.

// It's an earlier chunk with the same placements, after a turn.
pub spec fn Chunk.has_turned(self, before: Chunk, turn: Turn) -> Bool {
  @has_past_of(before) and @is_sound(turn.after())
}

pub spec fn Chunk.has_past_of(self, other: Chunk) -> Bool {
  @key == other.key
    and @terrain == other.terrain
    and identical(@kinds, other.kinds)
    and identical(@journal.entries, other.journal.entries)
    and @journal.end() == other.journal.end()
}

// The cells whose blocks a turn changes.
pub spec fn Chunk.changed_by(self, turn: Turn) -> Mask {
  opaque

  claim every slot: Slot {
    result.has(slot) == (@replayed(turn.before(), slot) != @replayed(turn.after(), slot))
  }

  var cells = Mask {}
  for at in 0..cell_count {
    invariant every slot: Slot {
      cells.has(slot)
        == (slot < at and @replayed(turn.before(), slot) != @replayed(turn.after(), slot))
    }

    if @replayed(turn.before(), at) != @replayed(turn.after(), at) { cells.add(at) }
  }

  cells
}

pub spec fn Chunk.replayed(self, undos: Undos, slot: Slot) -> Block {
  @block_of(@replay(undos).code(@journal.end(), slot))
}

pub spec fn Chunk.count_changed_by(self, turn: Turn) -> Int {
  @changed_by(turn).count_below(cell_count)
}

// Only a cell that the player holds can change.
pub proof fn changes_only_held(own: Chunk, turn: Turn) {
  spec end = own.journal.end()
  claim every slot: Slot {
    own.replay(turn.others).is_held_by(turn.undo, end, slot)
      or own.replay(turn.others).top(end, slot) == own.replay(turn.all).top(end, slot)
  }

  history.one_more_undo(turn, own.key)
}

// New marks leave the old codes true, as far as those aren't taken to be stale.
pub proof fn keeps_old_codes(before: Chunk, after: Chunk, entries: [Size], turn: Turn) {
  require before.has_true_old_codes(turn.before()), after.has_past_of(before)
  require after.journal.is_disturbed(before.journal, entries), is_rising(entries)
  require every at: Size {
    if before.journal.entries.get(at) is some(entry) and turn.picks(before.key, entry) {
      entries.has(at)
    }
  }

  claim after.has_true_old_codes(turn.after())

  (was, now) = (before.replay(turn.before()), after.replay(turn.after()))
  history.one_more_undo(turn, before.key)
  prove every at: Size {
    every slot: Slot {
      entries.has(at) or now.stands(at, slot) == was.stands(at, slot)
    }
  }

  prove every at: Size {
    every slot: Slot {
      if now.touches(at, slot)
          and (at >= after.journal.stale_end()
            or every earlier in 0..at { not now.touches(earlier, slot) }) {
        now.top(at, slot) == was.top(at, slot)
      }
    }
  } by {
    history.same_top(now, at, was, at, slot)
  }

  unfold before.has_true_old_codes(turn.before())
  unfold after.has_true_old_codes(turn.after())
}

// A chunk where a turn has nothing to do is already as it should be.
pub proof fn is_passed_by(own: Chunk, turn: Turn) {
  require own.is_sound(turn.before()), own.journal.is_passed_by(own.key, turn)
  claim own.has_turned(own, turn) and own.count_changed_by(turn) == 0

  (was, now) = (own.replay(turn.before()), own.replay(turn.after()))
  history.one_more_undo(turn, own.key)
  marks_stay(own.journal, own.key, turn)
  prove every at: Size {
    every slot: Slot { now.stands(at, slot) == was.stands(at, slot) }
  }

  prove every at in 0..=own.journal.end() {
    every slot: Slot { now.top(at, slot) == was.top(at, slot) }
  } by {
    history.same_top(now, at, was, at, slot)
  }

  unfold own.has_true_old_codes(turn.before())
  unfold own.has_true_old_codes(turn.after())
  mask.has_none_if_uncounted(own.changed_by(turn))
}
