// Where a world keeps each cell's past, and what has to be true of its parts between calls.

part of buildundo

// A chunk that hasn't been added is all air.
spec fn World.chunk_at(self, key: ChunkKey) -> Chunk {
  if @directory.number_of(key) is some(number) and number < @chunks.size {
    @chunks[number]
  } else {
    Chunk { key }
  }
}

spec fn World.chunk_of(self, cell: Cell) -> Chunk { @chunk_at(space.locate(cell).0) }
spec fn slot_of(cell: Cell) -> Slot { space.locate(cell).1 }

pub spec fn World.terrain(self, cell: Cell) -> Block {
  @chunk_of(cell).block_of(@chunk_of(cell).terrain[slot_of(cell)])
}

// A placement's number is its entry's position, so most numbers have none.
pub spec fn World.placement(self, cell: Cell, n: Int) -> Placement? {
  block = try @chunk_of(cell).placed_by(n, slot_of(cell))
  Placement { stamp: (try @chunk_of(cell).journal.entries.get(n)).origin.stamp, block }
}

// A cell's placements all have numbers below this.
pub spec fn World.past_end(self, cell: Cell) -> Int { @chunk_of(cell).journal.end() }

// A cell has a placement, even if that's left out.
pub spec fn World.is_built(self, cell: Cell) -> Bool { @chunk_of(cell).is_built(slot_of(cell)) }

// An undo has been made, and hasn't been reversed.
pub spec fn World.has_undo(self, id: UndoId) -> Bool { @ledger.undos.has(id) }

// What a list says of an undo, if it has been made and hasn't been reversed.
pub spec fn World.listing(self, id: UndoId) -> ListedUndo? { @ledger.listing(id) }

// Each item is its undo's, and they're newest first, so none is there twice.
pub spec fn World.is_list(self, items: [ListedUndo]) -> Bool { @ledger.is_list(items) }

// An id has been used up, whether or not its undo has been reversed.
pub spec fn World.has_given(self, id: UndoId) -> Bool { Int(id) < @ledger.ids_used }

pub spec fn World.is_left_out_by(self, id: UndoId, cell: Cell, n: Int) -> Bool {
  @chunk_of(cell).touches(n, slot_of(cell))
    and @ledger.undos.get(id) is some(undo)
    and history.chooses(undo, @chunk_of(cell).journal.entries[n].origin)
    and undo.selection.region.has(cell)
}

pub spec fn World.has_same_past(self, before: World, cell: Cell) -> Bool {
  @terrain(cell) == before.terrain(cell) and every n: Int { @has_same_placement(before, cell, n) }
}

pub spec fn World.has_same_placement(self, before: World, cell: Cell, n: Int) -> Bool {
  @placement(cell, n) == before.placement(cell, n) and every id: UndoId {
    @is_left_out_by(id, cell, n) == before.is_left_out_by(id, cell, n)
  }
}

// A cell's past has one more placement at its end, which no undo leaves out.
pub spec fn World.has_placed(self, before: World, cell: Cell, made: Placement) -> Bool {
  last = @past_end(cell) - 1
  @terrain(cell) == before.terrain(cell)
    and last >= before.past_end(cell)
    and @placement(cell, last) == made
    and (every id: UndoId { not @is_left_out_by(id, cell, last) })
    and every n: Int { n == last or @has_same_placement(before, cell, n) }
}

// The same, whatever the block is.
pub spec fn World.has_drawn(self, before: World, cell: Cell, stamp: Stamp) -> Bool {
  @placement(cell, @past_end(cell) - 1) is some(made)
    and made.stamp == stamp
    and @has_placed(before, cell, made)
}

// A cell's past is the same, apart from what one undo leaves out.
pub spec fn World.keeps_past_except(self, id: UndoId, before: World, cell: Cell) -> Bool {
  @terrain(cell) == before.terrain(cell)
    and @past_end(cell) == before.past_end(cell)
    and every n: Int {
      @placement(cell, n) == before.placement(cell, n) and every other: UndoId {
        other == id or @is_left_out_by(other, cell, n) == before.is_left_out_by(other, cell, n)
      }
    }
}

// It has given a piece, or was loaded.
pub spec fn World.is_saved(self) -> Bool { @pending is not none }

// Nothing differs but its next update, which no block, count or list of changes depends on.
pub spec fn World.is_same_but_for_saving(self, before: World) -> Bool {
  identical(self, World { ..before, pending: @pending })
}

// How many cells of its chunks hold other blocks in another world.
pub spec fn World.count_differences(self, other: World) -> Int {
  @differences_before(other, @chunks.size)
}

spec fn World.differences_before(self, other: World, end: Int) -> Int {
  decreases end

  if not (0 < end <= @chunks.size) { return 0 }
  @differences_before(other, end - 1) + @differences_in(other, @chunks[end - 1].key, cell_count)
}

spec fn World.differences_in(self, other: World, key: ChunkKey, end: Int) -> Int {
  decreases end

  if not (0 < end <= cell_count) { return 0 }
  cell = key.cell(end - 1)
  @differences_in(other, key, end - 1) + Int(@replayed(cell) != other.replayed(cell))
}

// How many blocks an undo would change.
pub spec fn World.count_to_change(self, selection: Selection) -> Int {
  undoing.count_changed(@chunks, @chunks.size, @turn_for(selection))
}

spec fn World.turn_for(self, selection: Selection) -> Turn {
  order: Order = if space.chunk_count(selection.region) < @chunks.size {
    :by_position
  } else {
    :by_age
  }

  undo = Omission {
    undo: UndoId(@ledger.ids_used),
    selection,
    order,
    trail_end: @trails.end(selection.player),
  }

  Turn.making(undo, @ledger.undos)
}

// What has to be true between calls.

spec fn are_numbered(chunks: [Chunk], directory: Directory) -> Bool {
  directory.count == chunks.size
    and (every number in 0..chunks.size { directory.number_of(chunks[number].key) == number })
    and every key: ChunkKey {
      if directory.number_of(key) is some(number) {
        number < chunks.size and chunks[number].key == key
      }
    }
}

spec fn are_sound(chunks: [Chunk], store: Store, undos: Undos) -> Bool {
  every number in 0..chunks.size {
    chunks[number].is_in(store) and chunks[number].is_sound(undos)
  }
}

// Each step of a trail leads to an entry, and each entry has its step.
spec fn are_linked(chunks: [Chunk], trails: Trails) -> Bool {
  (every player: Player {
    every start: Int {
      if trails.step_at(player, start) is some(step) {
        start >= 0 and choosing.leads_to_entry(chunks, player, step, start)
      }
    }
  })
    and every number in 0..chunks.size {
      every at: Size {
        if chunks[number].journal.entries.get(at) is some(entry) {
          choosing.is_step_of(
            trails.step_at(entry.origin.stamp.player, entry.origin.start),
            number,
            at,
            entry,
          )
        }
      }
    }
}

// No undo has a place in a trail that's still to come.
spec fn are_dated(undos: Undos, trails: Trails) -> Bool {
  every id: UndoId {
    if undos.get(id) is some(undo) { undo.trail_end <= trails.end(undo.selection.player) }
  }
}

// Reading.

proof fn has_sound_chunk(world: World, key: ChunkKey) {
  claim world.chunk_at(key).key == key and world.chunk_at(key).is_sound(world.ledger.undos)

  starts_sound(Chunk { key }, world.ledger.undos)
}

proof fn follows_top(world: World, cell: Cell, end: Int) {
  spec top = world.chunk_of(cell).replay(world.ledger.undos).top(end, slot_of(cell))

  decreases end

  claim world.last_standing(cell, end) == world.placement(cell, top)

  replay = world.chunk_of(cell).replay(world.ledger.undos)
  if end > 0 {
    follows_top(world, cell, end - 1)
    prove every undo: Omission {
      history.reaches(undo, replay.key, slot_of(cell)) == undo.selection.region.has(cell)
    }

    prove replay.stands(end - 1, slot_of(cell))
      == (replay.touches(end - 1, slot_of(cell))
        and not any id: UndoId { world.is_left_out_by(id, cell, end - 1) })
  }
}

proof fn shows_replay(world: World, cell: Cell) {
  claim world.replayed(cell) == world.chunk_of(cell).block(slot_of(cell))
  claim world.replayed(cell) == world.chunk_of(cell).replayed(world.ledger.undos, slot_of(cell))

  has_sound_chunk(world, space.locate(cell).0)
  follows_top(world, cell, world.past_end(cell))
}

// A cell shows the same in two worlds where it has the same past.
pub proof fn same_past_shows_same(a: World, b: World, cell: Cell) {
  require a.has_same_past(b, cell), a.past_end(cell) == b.past_end(cell)
  claim a.replayed(cell) == b.replayed(cell)

  same_past_stands(a, b, cell, a.past_end(cell))
}

proof fn same_past_stands(a: World, b: World, cell: Cell, end: Int) {
  require a.has_same_past(b, cell), end <= a.past_end(cell)
  decreases end
  claim a.last_standing(cell, end) == b.last_standing(cell, end)

  if end > 0 { same_past_stands(a, b, cell, end - 1) }
}

// Edits.

spec fn World.has_chunks_of(self, before: World) -> Bool {
  identical(@ledger, before.ledger)
    and before.chunks.size <= @chunks.size
    and every number in 0..before.chunks.size { @chunks[number].key == before.chunks[number].key }
}

spec fn World.site(self, stamp: Stamp) -> Site {
  Site { origin: Origin { stamp, start: @trails.end(stamp.player) }, undos: @ledger.undos }
}

// A new entry and its step keep the chunks sound and linked.
proof fn records(
  before: World,
  chunks: [Chunk],
  store: Store,
  trails: Trails,
  number: Size,
  at: Size,
  stamp: Stamp,
) {
  spec origin = before.site(stamp).origin

  require number < chunks.size, chunks.size == before.chunks.size, store.extends(before.store)
  require every other in 0..chunks.size {
    other == number or identical(chunks[other], before.chunks[other])
  }

  require chunks[number].has_new_entry(before.chunks[number], at, origin),
    chunks[number].is_sound(before.ledger.undos),
    chunks[number].is_in(store)
  require every player: Player {
    every start: Int {
      trails.step_at(player, start)
        == if player == stamp.player and start == origin.start {
          some(Step { time: stamp.time, chunk: number, entry: at })
        } else {
          before.trails.step_at(player, start)
        }
    }
  }

  claim are_sound(chunks, store, before.ledger.undos) and are_linked(chunks, trails)

  prove every other in 0..chunks.size { before.chunks[other].is_in(store) } by {
    journal.stays_in(before.chunks[other].journal, before.store, store)
  }

  trail.steps_are_before_end(before.trails)
}

// A chunk has one more entry, which is a player's and which no undo chooses.
spec fn has_new_entry(now: Chunk, was: Chunk, stamp: Stamp, undos: Undos) -> Bool {
  last = now.journal.end() - 1
  now.journal.entries.get(last) is some(entry)
    and entry.origin.stamp == stamp
    and history.is_new(entry.origin, undos)
    and now.has_recorded(was, last, entry.origin)
}

proof fn tells_past(before: World, after: World, cell: Cell, stamp: Stamp) {
  spec was = before.chunk_of(cell)
  spec now = after.chunk_of(cell)

  require identical(after.ledger.undos, before.ledger.undos),
    identical(now, was) or has_new_entry(now, was, stamp, after.ledger.undos)

  claim if not identical(now, was)
      and now.placed_by(now.journal.end() - 1, slot_of(cell)) is some(block) {
    after.has_placed(before, cell, Placement { stamp, block })
  } else {
    after.has_same_past(before, cell)
  }

  has_sound_chunk(before, space.locate(cell).0)
  prove after.terrain(cell) == before.terrain(cell)
  prove every n: Int {
    n == now.journal.end() - 1 or now.placed_by(n, slot_of(cell)) == was.placed_by(n, slot_of(cell))
  }
}

spec data Fill { stamp: Stamp, region: Region, block: Block }

// A chunk has been filled if it's in the region and its turn has come, and is otherwise as it was.
spec fn World.is_filled_if(
  self,
  has_had_turn: Bool,
  before: World,
  key: ChunkKey,
  work: Fill,
) -> Bool {
  if has_had_turn and space.clip(work.region, key) is some(cuboid) {
    is_filled(@chunk_at(key), before.chunk_at(key), cuboid, work, @ledger.undos)
  } else {
    identical(@chunk_at(key), before.chunk_at(key))
  }
}

spec fn is_filled(now: Chunk, was: Chunk, cuboid: Cuboid, work: Fill, undos: Undos) -> Bool {
  opaque

  has_new_entry(now, was, work.stamp, undos) and every slot: Slot {
    now.placed_by(now.journal.end() - 1, slot)
      == if cuboid.has(slot) { some(work.block) } else { none }
  }
}

spec fn World.is_batch(self, batch: [(Size, Cuboid)], region: Region) -> Bool {
  every i in 0..batch.size {
    batch[i].0 < @chunks.size
      and space.clip(region, @chunks[batch[i].0].key) == batch[i].1
      and every j in 0..i { batch[j].0 != batch[i].0 }
  }
}

spec fn World.is_in_batch(self, batch: [(Size, Cuboid)], key: ChunkKey) -> Bool {
  any item in batch { item.0 < @chunks.size and @chunks[item.0].key == key }
}

proof fn tells_fill(before: World, after: World, cell: Cell, work: Fill) {
  require identical(after.ledger.undos, before.ledger.undos),
    after.is_filled_if(true, before, space.locate(cell).0, work)
  claim if work.region.has(cell) {
    after.has_placed(before, cell, Placement { stamp: work.stamp, block: work.block })
  } else {
    after.has_same_past(before, cell)
  }

  if space.clip(work.region, space.locate(cell).0) is some(cuboid) {
    unfold is_filled(after.chunk_of(cell), before.chunk_of(cell), cuboid, work, after.ledger.undos)
  }

  tells_past(before, after, cell, work.stamp)
}

spec fn is_drawn(now: Chunk, was: Chunk, region: Region, stamp: Stamp, undos: Undos) -> Bool {
  opaque

  has_new_entry(now, was, stamp, undos)
    and space.clip(region, now.key) is some(cuboid)
    and every slot: Slot {
      cuboid.has(slot) or now.placed_by(now.journal.end() - 1, slot) is none
    }
}

proof fn tells_drawing(before: World, after: World, cell: Cell, region: Region, stamp: Stamp) {
  spec was = before.chunk_of(cell)
  spec now = after.chunk_of(cell)

  require identical(after.ledger.undos, before.ledger.undos),
    identical(now, was) or is_drawn(now, was, region, stamp, after.ledger.undos)

  claim after.has_same_past(before, cell)
    or region.has(cell) and after.has_drawn(before, cell, stamp)

  tells_past(before, after, cell, stamp)
}

// A chunk has only had its terrain changed, and only inside a region.
spec fn is_relaid(now: Chunk, was: Chunk, region: Region) -> Bool {
  now.key == was.key and identical(now.journal, was.journal) and every slot: Slot {
    space.clip(region, now.key) is some(cuboid) and cuboid.has(slot) or now.has_cell_of(was, slot)
  }
}

spec fn World.is_unbuilt(self, key: ChunkKey, region: Region) -> Bool {
  every slot: Slot {
    not (space.clip(region, key) is some(cuboid)
      and cuboid.has(slot)
      and @chunk_at(key).is_built(slot))
  }
}

// Undos and reversals.

// An undo has an id that hasn't been used, and covers all that its player has done so far.
spec fn World.is_next(self, undo: Omission) -> Bool {
  Int(undo.undo) >= @ledger.ids_used and undo.trail_end == @trails.end(undo.selection.player)
}

proof fn can_start_undo(world: World, undo: Omission) {
  require world.is_next(undo)
  claim undoing.can_turn(world.chunks, world.store, undo, Turn.making(undo, world.ledger.undos))

  trail.steps_are_before_end(world.trails)
}

proof fn takes_turn(before: World, chunks: [Chunk], turn: Turn) {
  require chunks.size == before.chunks.size,
    every i in 0..chunks.size { chunks[i].has_turned(before.chunks[i], turn) }
  claim are_numbered(chunks, before.directory)
    and are_sound(chunks, before.store, turn.after())
    and are_linked(chunks, before.trails)
}

spec fn World.has_turned(self, before: World, turn: Turn) -> Bool {
  identical(@directory, before.directory)
    and identical(before.ledger.undos, turn.before())
    and identical(@ledger.undos, turn.after())
    and @chunks.size == before.chunks.size
    and every i in 0..@chunks.size { @chunks[i].has_past_of(before.chunks[i]) }
}

proof fn tells_turn(before: World, after: World, turn: Turn) {
  require after.has_turned(before, turn)
  claim every cell: Cell { after.keeps_past_except(turn.undo.undo, before, cell) } by {
    prove after.chunk_of(cell).has_past_of(before.chunk_of(cell))
  }

  claim after.count_differences(before)
    == undoing.count_changed(before.chunks, before.chunks.size, turn)

  counts_chunks(before, after, turn, after.chunks.size)
}

proof fn counts_chunks(before: World, after: World, turn: Turn, end: Int) {
  require after.has_turned(before, turn), 0 <= end <= after.chunks.size
  decreases end
  claim after.differences_before(before, end) == undoing.count_changed(before.chunks, end, turn)

  if end > 0 {
    counts_chunks(before, after, turn, end - 1)
    counts_cells(before, after, turn, end - 1, cell_count)
  }
}

proof fn counts_cells(before: World, after: World, turn: Turn, number: Size, end: Int) {
  require after.has_turned(before, turn), number < after.chunks.size, 0 <= end <= cell_count
  decreases end
  claim after.differences_in(before, after.chunks[number].key, end)
    == before.chunks[number].changed_by(turn).count_below(end)

  if end > 0 {
    counts_cells(before, after, turn, number, end - 1)
    cell = after.chunks[number].key.cell(end - 1)
    prove space.locate(cell) == (after.chunks[number].key, end - 1)
    shows_replay(before, cell)
    shows_replay(after, cell)
  }
}

proof fn tells_undo(before: World, after: World, selection: Selection) {
  spec turn = before.turn_for(selection)

  require after.has_turned(before, turn)

  claim every cell: Cell {
    every n: Int {
      after.is_left_out_by(turn.undo.undo, cell, n)
        == (after.placement(cell, n) is some(made) and is_chosen(selection, made.stamp, cell))
    }
  } by {
    prove after.chunk_of(cell).has_past_of(before.chunk_of(cell))
      and undoing.covers_all_so_far(before.chunk_of(cell), turn)
  }

  claim every cell: Cell {
    before.last_writer(cell) == selection.player or after.replayed(cell) == before.replayed(cell)
  } by {
    prove after.chunk_of(cell).has_past_of(before.chunk_of(cell))
    changes_only_held(before.chunk_of(cell), turn)
    follows_top(before, cell, before.past_end(cell))
    shows_replay(before, cell)
    shows_replay(after, cell)
  }

  can_start_undo(before, turn.undo)
}
