// One chunk's blocks, and the journal of the edits that made them.

part shortcuts, proofs/chunk

import ./cut { Choice, Direction }
import ./ground { Ground }
import ./history { Origin, Replay, Site, Turn, Undos }
import ./journal { Journal, Recorded, edit_of_cell, is_rising, marks_skip_new_entry, marks_stay }
import ./mask { Cuboid, Mask, Slot, cell_count }
import ./outline { Outline, page_size }
import ./palette { Block, Grid, Palette, air }
import ./patch { Edit, Store }
import ./planes { Code, Planes }
import ./saved_journal { SavedJournal }
import ./space { ChunkKey }

pub data Chunk {
  key: ChunkKey,
  codes: Planes = Planes.all(0),
  journal: Journal = Journal.new(),
  kinds: Palette = Palette.new(air),

  // Only a long journal that has had an undo has these (core/shortcuts.stet).
  shortcuts: Box<Shortcuts>? = none,

  // The codes that the cells had before their first entries.
  terrain: ProofOnly<[Code; cell_count]> = proof_only([0; cell_count]),
}

// Starts to fetch what an edit of many cells reads.
pub inline fn Chunk.prefetch(self) {
  @journal.prefetch(@journal.end() - 1)
  for bit in 0..@codes.planes.size { @codes.planes.prefetch(bit) }
}

pub inline fn Chunk.get(self, slot: Slot) -> Block {
  claim if @codes.get(slot) < @kinds.blocks().size { result == @block(slot) }

  @kinds.block(@codes.get(slot))
}

// Writes the blocks of some cells to a grid. It may write anything for the others.
pub fn Chunk.read(self, cells: Mask, edit grid: Grid) {
  palette.decode(@kinds.blocks(), @codes, cells, edit grid)
}

// Returns the position of the placement's entry.
pub inline fn Chunk.place(edit self, slot: Slot, block: Block, site: ProofOnly<Site>) -> Size {
  proved require @is_sound(site.undos) and history.is_new(site.origin, site.undos)
  claim @is_sound(site.undos) and @has_recorded(old self, result, site.origin)
  claim every store: Store { not (old self).is_in(store) or @is_in(store) }
  claim every other: Slot {
    @placed_by(result, other) == if other == slot { some(block) } else { none }
  }

  after = @kinds.code_for(block)
  before = @codes.swap(slot, after)
  entry = @journal.record_cell(slot, before, after, proof_only(site.origin))
  proof stays_sound(old self, self, entry, site)
  entry
}

pub simd fn Chunk.fill(
  edit self,
  edit store: Store,
  bounds: Cuboid,
  block: Block,
  site: ProofOnly<Site>,
) -> Recorded {
  proved require @is_sound(site.undos) and @is_in(store) and history.is_new(site.origin, site.undos)
  claim @is_sound(site.undos) and @is_in(store) and store.extends(old store)
  claim @has_recorded(old self, result.entry, site.origin)
  claim every slot: Slot {
    @placed_by(result.entry, slot) == if bounds.has(slot) { some(block) } else { none }
  }

  after = Planes.all(@kinds.code_for(block))
  proof takes_more_kinds(old self, self, site.undos)
  @record(edit store, bounds, bounds.mask(), true, after, site)
}

// Gives some cells, which are all inside `bounds`, their blocks in a grid.
pub simd fn Chunk.draw(
  edit self,
  edit store: Store,
  bounds: Cuboid,
  cells: Mask,
  grid: Grid,
  edit scratch: Planes,
  site: ProofOnly<Site>,
) -> Recorded {
  proved require @is_sound(site.undos) and @is_in(store) and history.is_new(site.origin, site.undos)
  proved require every slot: Slot { bounds.has(slot) or not cells.has(slot) }
  claim @is_sound(site.undos) and @is_in(store) and store.extends(old store)
  claim @has_recorded(old self, result.entry, site.origin)
  claim every slot: Slot {
    @placed_by(result.entry, slot) == if cells.has(slot) { some(grid[slot]) } else { none }
  }

  scratch.reuse(@kinds.width())
  @kinds.encode(grid, cells, edit scratch)
  proof takes_more_kinds(old self, self, site.undos)
  @record(edit store, bounds, cells, false, scratch, site)
}

inline fn Chunk.record(
  edit self,
  edit store: Store,
  bounds: Cuboid,
  cells: Mask,
  is_fill: Bool,
  after: Planes,
  site: ProofOnly<Site>,
) -> Recorded {
  proved require @is_sound(site.undos) and @is_in(store) and history.is_new(site.origin, site.undos)
  proved require after.are_below(@kinds.blocks().size, cells)
    and every slot: Slot { bounds.has(slot) or not cells.has(slot) }
  proved require not is_fill or after.planes.is_empty() and cells == bounds.mask()
  claim @is_sound(site.undos) and @is_in(store) and store.extends(old store)
  claim @has_recorded(old self, result.entry, site.origin)
  claim every slot: Slot {
    @placed_by(result.entry, slot)
      == if cells.has(slot) { some(@block_of(after.get(slot))) } else { none }
  }

  recorded = @journal.record_cells(
    edit store,
    bounds,
    cells,
    is_fill,
    @codes,
    after,
    proof_only(site.origin),
  )
  if recorded.changed > 0 { @codes.write(cells, after) }
  proof stays_sound(old self, self, recorded.entry, site)
  recorded
}

// Gives some cells their blocks in a grid, without recording it. None of them may have an entry.
pub simd fn Chunk.lay(
  edit self,
  cells: Mask,
  grid: Grid,
  edit scratch: Planes,
  undos: ProofOnly<Undos>,
) {
  proved require @is_sound(undos) and every slot: Slot { not (cells.has(slot) and @is_built(slot)) }
  claim @is_sound(undos) and @key == old @key and identical(@journal, old @journal)
  claim every slot: Slot {
    @block(slot) == if cells.has(slot) { grid[slot] } else { (old self).block(slot) }
  }

  claim every slot: Slot { cells.has(slot) or @has_cell_of(old self, slot) }

  // With no cell left and no journal, nothing needs the old codes.
  if cells.is_full() { (@kinds, @codes) = (Palette.new(grid[0]), Planes.all(0)) }
  scratch.reuse(@kinds.width())
  @kinds.encode(grid, cells, edit scratch)
  if @kinds.width() > 0 { @codes.write(cells, scratch) }
  @terrain = proof_only(relaid(@terrain, cells, @codes))
  proof takes_terrain(old self, self, cells, undos)
}

// Makes a chunk that has only terrain.
pub simd fn Chunk.of_terrain(key: ChunkKey, take kinds: Palette, take codes: Planes) -> Chunk {
  claim result.key == key and result.journal.end() == 0
  claim every undos: Undos { result.is_sound(undos) }

  if not codes.stay_below(kinds.blocks().size, Mask.full()) { panic("terrain has known codes") }
  terrain: ProofOnly<[Code; cell_count]> = proof_only(relaid([0; cell_count], Mask.full(), codes))
  Chunk { key, codes, kinds, terrain }
}

// Records an entry of a saved journal again, and returns its position.
//
// It keeps the old codes that were saved. Those needn't be what the cells hold now, since a load
// doesn't make the undos that were reversed. But others could take far more room.
pub inline fn Chunk.restore(
  edit self,
  edit store: Store,
  saved: SavedJournal,
  at: Size,
  saved_store: [u8],
  site: ProofOnly<Site>,
) -> Size {
  proved require @is_sound(site.undos) and @is_in(store) and history.is_new(site.origin, site.undos)
  claim @is_sound(site.undos) and @is_in(store) and store.extends(old store)
  claim @has_new_entry(old self, result, site.origin)

  head = saved.head(at)
  if not head.is_patch() {
    return @restore_placement(head.slot(), head.before(), head.after(), site)
  }

  @prefetch()
  made = saved.patch(at)
  @restore_patch(edit store, made.bounds, made.is_fill(), made.saved_edit(saved_store), site)
}

inline fn Chunk.restore_placement(
  edit self,
  slot: Slot,
  before: Code,
  after: Code,
  site: ProofOnly<Site>,
) -> Size {
  proved require @is_sound(site.undos) and history.is_new(site.origin, site.undos)
  claim @is_sound(site.undos) and @has_new_entry(old self, result, site.origin)
  claim every store: Store { not (old self).is_in(store) or @is_in(store) }

  if max(before, after) >= @kinds.blocks().size { panic("a placement has known codes") }
  is_stale = @codes.swap(slot, after) != before
  entry = @journal.record_cell(slot, before, after, proof_only(site.origin))
  spec added = @journal
  if is_stale { @journal.make_stale() }
  @terrain = proof_only((old self).terrain_under(edit_of_cell(slot, before, after)))
  proof is_restored(old self, self, added, entry, site)
  entry
}

simd fn Chunk.restore_patch(
  edit self,
  edit store: Store,
  bounds: Cuboid,
  is_fill: Bool,
  change: Edit,
  site: ProofOnly<Site>,
) -> Size {
  proved require @is_sound(site.undos) and @is_in(store) and history.is_new(site.origin, site.undos)
  proved require not is_fill or change.after.planes.is_empty() and change.cells == bounds.mask()
  claim @is_sound(site.undos) and @is_in(store) and store.extends(old store)
  claim @has_new_entry(old self, result, site.origin)

  (cells, count) = (change.cells, @kinds.blocks().size)
  if cells.common(bounds.mask()) != cells { panic("a patch's cells are inside its box") }
  if not (change.before.stay_below(count, cells) and change.after.stay_below(count, cells)) {
    panic("a patch has known codes")
  }

  is_stale = not @codes.differences(change.before, cells).is_empty()
  Recorded { entry, changed } = @journal.record_cells(
    edit store,
    bounds,
    cells,
    is_fill,
    change.before,
    change.after,
    proof_only(site.origin),
  )
  if changed > 0 or is_stale { @codes.write(cells, change.after) }
  spec added = @journal
  if is_stale { @journal.make_stale() }
  @terrain = proof_only((old self).terrain_under(change))
  proof is_restored(old self, self, added, entry, site)
  entry
}

// Gives each of some cells its old code in the oldest of some entries that touched it, and takes
// those out of `left`.
pub simd fn Chunk.read_old(
  self,
  store: Store,
  entries: [Size],
  edit left: Mask,
  edit codes: Planes,
) {
  proved require @is_in(store) and @has_known_codes() and @journal.are_newest_first(entries)
  proved require @has_room_in(codes)
  claim @has_room_in(codes) and @has_read_old(entries, 0, old left, old codes, left, codes)

  for done, entry in reverse entries {
    invariant @has_room_in(codes) and @has_read_old(entries, done, old left, old codes, left, codes)

    made: ProofOnly<Edit> = proof_only(@journal.entries[entry].change)
    head = @journal.head(entry)
    if head.is_patch() {
      kept = @journal.patch(entry)
      touched = store.cells(kept, made)
      shown = touched.common(left)
      if shown.is_empty() { continue }
      proof planes.has_room(codes, @kinds.width())
      store.unpack_old(kept, touched, shown, edit codes, made)
      left.remove_all(shown)
      if left.is_empty() { return }
    } else if left.has(head.slot()) {
      left.remove(head.slot())
      codes.swap(head.slot(), head.before())
    }
  }
}

// The bytes of its journal and shortcuts, and its palette's share for the kinds that no cell has
// any longer.
pub fn Chunk.history_bytes(self) -> Size {
  if @journal.end() == 0 { return 0 }
  (palette_bytes, count) = (@kinds.allocated(), @kinds.blocks().size)
  own = @journal.allocated() + (@shortcuts?.allocated() else 0)
  if palette_bytes == 0 { return own }
  own + palette_bytes * (count - @codes.count_codes()) / count
}

// Returns the cells that have an entry, even one that's undone.
pub fn Chunk.built(self, store: Store) -> Mask {
  proved require @is_in(store)
  claim every slot: Slot { result.has(slot) == @is_built(slot) }
  claim terminates

  var built = Mask {}, end = @journal.end()
  while end > 0 {
    invariant end >= 0 and @journal.is_boundary(end)
    invariant every slot: Slot {
      built.has(slot) == any at in end..@journal.end() { @touches(at, slot) }
    }

    decreases end

    entry = end - 1
    head = @journal.head(entry)
    if head.is_patch() {
      built.add_all(store.cells(@journal.patch(entry), proof_only(@journal.entries[entry].change)))
    } else {
      built.add(head.slot())
    }

    end = head.start(entry)
  }

  built
}
