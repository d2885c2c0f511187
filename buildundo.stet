// A shared block world that can undo one builder's old edits, and keep everyone's later work.

pub module

part core/saving, core/proofs/world

import leb128
import ./core/changes { Part }
import ./core/choosing { Run }
import ./core/chunk { Chunk, changes_only_held, starts_sound }
import ./core/cut { Direction }
import ./core/directory { Directory }
import ./core/history { Origin, Site, Turn, Undos }
import ./core/journal
import ./core/ledger { Ledger }
import ./core/mask { Cuboid, Mask, Slot, cell_count }
import ./core/omission { Omission, Order }
import ./core/packed_codes { Packer }
import ./core/palette
import ./core/patch { Store }
import ./core/piece
import ./core/planes { Planes }
import ./core/reader { Reader }
import ./core/saved_chunk
import ./core/saved_journal { SavedJournal }
import ./core/schedule { Schedule }
import ./core/space { ChunkKey }
import ./core/trail { Step, Trails }
import ./core/undoing
import ./core/update { Playback, Update }

pub type Block = palette.Block
pub type Cell = space.Cell
pub type Region = space.Region
pub type Player = trail.Player
pub type Stamp = omission.Stamp
pub type Period = trail.Period
pub type Selection = omission.Selection
pub type UndoId = omission.UndoId
pub type ListedUndo = ledger.ListedUndo
pub type Changes = changes.Changes
pub type BadPiece = piece.BadPiece
pub type Flaw = piece.Flaw

// What a cell holds until it's given something else.
pub const air: Block = palette.air

pub type World {
  directory: Directory = Directory.new(),
  chunks: List<Chunk> = [],
  store: Store = Store.new(),
  trails: Trails = Trails.new(),
  ledger: Ledger = Ledger.new(),

  // What has happened since the last piece. It isn't kept until a world is saved or loaded.
  pending: Box<Update>? = none,
}
  claim are_numbered(@chunks, @directory)
  claim are_sound(@chunks, @store, @ledger.undos)
  claim are_linked(@chunks, @trails)
  claim are_dated(@ledger.undos, @trails)

  // An undo can be reversed, and is listed with the same count, whatever is built after it.
  claim every pub method except [undo, reverse_undo] { identical(@ledger, old @ledger) }

  // An id is never given out twice, so a stale one can't reverse a later undo.
  claim every pub method {
    every id: UndoId { @has_given(id) or not (old self).has_given(id) }
  }

// The claims below speak of each cell's *past*: its terrain, and its placements, which are numbered
// in the order that they were recorded. Each may be left out by some undos. core/proofs/world.stet
// says where a world keeps those.
pub spec data Placement { stamp: Stamp, block: Block }

// The last of a cell's placements before `end` that no undo leaves out.
pub spec fn World.last_standing(self, cell: Cell, end: Int) -> Placement? {
  decreases end

  if end <= 0 { return none }
  is_left_out = any id: UndoId { @is_left_out_by(id, cell, end - 1) }
  if @placement(cell, end - 1) is some(made) and not is_left_out {
    made
  } else {
    @last_standing(cell, end - 1)
  }
}

// What a cell holds after a replay of its past.
pub spec fn World.replayed(self, cell: Cell) -> Block {
  @last_standing(cell, @past_end(cell))?.block else @terrain(cell)
}

pub spec fn World.last_writer(self, cell: Cell) -> Player? {
  @last_standing(cell, @past_end(cell))?.stamp.player
}

pub spec fn is_chosen(selection: Selection, stamp: Stamp, cell: Cell) -> Bool {
  stamp.player == selection.player
    and selection.period.has(stamp.time)
    and selection.region.has(cell)
}

// Makes a world that's all air.
pub fn World.new() -> World {
  claim not result.is_saved()
  claim every cell: Cell {
    result.terrain(cell) == air and every n: Int { result.placement(cell, n) is none }
  }

  World {}
}

pub inline fn World.block_at(self, cell: Cell) -> Block {
  claim result == @replayed(cell)
  claim never panics

  proof shows_replay(self, cell)
  (key, slot) = space.locate(cell)
  chunk = @chunk(key) else return air
  chunk.get(slot)
}

inline fn World.chunk(self, key: ChunkKey) -> read Chunk? { @chunks[try @directory.find(key)] }

// Returns the number of a chunk, which is added if it's new.
inline fn World.chunk_number(edit self, key: ChunkKey) -> Size {
  claim @has_chunks_of(old self) and result < @chunks.size and @chunks[result].key == key
  claim every other: ChunkKey { identical(@chunk_at(other), (old self).chunk_at(other)) }

  number = @directory.find_or_add(key)
  if number == @chunks.size {
    @chunks.push(Chunk { key })
    proof starts_sound(@chunks[number], @ledger.undos)
  }

  number
}

// Places one block. Breaking a block is placing air.
pub simd fn World.place(edit self, stamp: Stamp, cell: Cell, block: Block) {
  claim terminates
  claim @has_placed(old self, cell, Placement { stamp, block })
  claim every other: Cell { other == cell or @has_same_past(old self, other) }

  if edit @pending is some(next) { next.add_placement(stamp, cell, block) }
  (key, slot) = space.locate(cell)
  number = @chunk_number(key)
  spec before = self
  site: ProofOnly<Site> = proof_only(@site(stamp))
  entry = @chunks[number].place(slot, block, site)
  @trails.add(stamp.player, Step { time: stamp.time, chunk: number, entry })
  proof records(before, @chunks, @store, @trails, number, entry, stamp)
  proof tells_past(old self, self, cell, stamp)
  prove every other: Cell { other == cell or @has_same_past(old self, other) } by {
    tells_past(old self, self, other, stamp)
  }
}

// Places a block in every cell of a region, and returns how many of them it changed.
pub fn World.fill(edit self, stamp: Stamp, region: Region, block: Block) -> ignorable Size {
  claim terminates
  claim every cell: Cell {
    if region.has(cell) {
      @has_placed(old self, cell, Placement { stamp, block })
    } else {
      @has_same_past(old self, cell)
    }
  }

  if edit @pending is some(next) { next.add_fill(stamp, region, block) }
  var count = 0, batch = List<(Size, Cuboid)>()
  spec work = Fill { stamp, region, block }
  for (key, cuboid) in space.chunks(region) {
    invariant _rest.are_of(region) and @is_batch(batch, region) and identical(@ledger, old @ledger)
    invariant every other: ChunkKey {
      is_waiting = _rest.has(other) or @is_in_batch(batch, other)
      not (_rest.has(other) and @is_in_batch(batch, other))
        and @is_filled_if(not is_waiting, old self, other, work)
    }

    number = @chunk_number(key)
    @chunks.prefetch(number)
    batch.push((number, cuboid))
    prove @is_in_batch(batch, key)
    if batch.size < fill_batch_size { continue }
    count += @fill_chunks(stamp, batch, block, proof_only(region))
    batch.clear()
  }

  count += @fill_chunks(stamp, batch, block, proof_only(region))
  prove every key: ChunkKey { @is_filled_if(true, old self, key, work) }
  prove every cell: Cell {
    if region.has(cell) {
      @has_placed(old self, cell, Placement { stamp, block })
    } else {
      @has_same_past(old self, cell)
    }
  } by {
    tells_fill(old self, self, cell, work)
  }

  count
}

// A fill finds this many chunks at a time, so that each can be fetched before its turn.
const fill_batch_size = 64

fn World.fill_chunks(
  edit self,
  stamp: Stamp,
  batch: [(Size, Cuboid)],
  block: Block,
  region: ProofOnly<Region>,
) -> Size {
  spec work = Fill { stamp, region, block }
  proved require @is_batch(batch, region)
  claim identical(@ledger, old @ledger)
  claim every key: ChunkKey {
    @is_filled_if((old self).is_in_batch(batch, key), old self, key, work)
  }

  var count = 0
  for i, (number, cuboid) in batch {
    invariant identical(@ledger, old @ledger) and identical(@directory, old @directory)
    invariant every key: ChunkKey {
      @is_filled_if((old self).is_in_batch(batch[..i], key), old self, key, work)
    }

    if batch.get(i + 1) is some((next, _)) { @chunks[next].prefetch() }
    spec before = self
    site: ProofOnly<Site> = proof_only(@site(stamp))
    recorded = @chunks[number].fill(edit @store, cuboid, block, site)
    @trails.add(stamp.player, Step { time: stamp.time, chunk: number, entry: recorded.entry })
    proof records(before, @chunks, @store, @trails, number, recorded.entry, stamp)
    prove @is_filled_if(true, old self, @chunks[number].key, work)
    count += recorded.changed
  }

  count
}

// Places any shape, such as a sphere or a pasted house, and returns how many cells it changed.
// `brush` is given each cell of the region and its block. It returns the block to place there, or
// none to leave the cell to whoever has it.
pub simd fn World.draw(
  edit self,
  stamp: Stamp,
  region: Region,
  brush: fn(Cell, Block) -> Block?,
) -> ignorable Size {
  claim terminates
  claim every cell: Cell {
    @has_same_past(old self, cell) or region.has(cell) and @has_drawn(old self, cell, stamp)
  }

  var grid = [air; cell_count], scratch = Planes.all(0), count = 0
  for (key, cuboid) in space.chunks(region) {
    invariant _rest.are_of(region) and identical(@ledger, old @ledger)
    invariant every other: ChunkKey {
      identical(@chunk_at(other), (old self).chunk_at(other))
        or not _rest.has(other)
          and is_drawn(@chunk_at(other), (old self).chunk_at(other), region, stamp, @ledger.undos)
    }

    if @chunk(key) is some(chunk) { chunk.read(cuboid.mask(), edit grid) } else { grid.fill(air) }
    var placed = [u8(0); cell_count]
    space.each_cell(key, cuboid, (cell, slot) => {
      invariant every other: Slot { placed[other] == 0 or cuboid.has(other) }

      block = brush(cell, grid[slot])
      placed[slot] = u8(Int(block is not none))
      grid[slot] = block else air
    })

    touched = Mask.of_flags(placed)
    if touched.is_empty() { continue }
    if edit @pending is some(next) { next.add_drawing(stamp, key, cuboid, touched, grid) }
    number = @chunk_number(key)
    spec before = self
    site: ProofOnly<Site> = proof_only(@site(stamp))
    recorded = @chunks[number].draw(edit @store, cuboid, touched, grid, edit scratch, site)
    @trails.add(stamp.player, Step { time: stamp.time, chunk: number, entry: recorded.entry })
    proof records(before, @chunks, @store, @trails, number, recorded.entry, stamp)
    prove is_drawn(@chunk_at(key), (old self).chunk_at(key), region, stamp, @ledger.undos)
    count += recorded.changed
  }

  prove every cell: Cell {
    @has_same_past(old self, cell) or region.has(cell) and @has_drawn(old self, cell, stamp)
  } by {
    tells_drawing(old self, self, cell, region, stamp)
  }

  count
}

// Terrain can't be laid under a recorded placement. An undo would bring back the terrain before it.
pub data AlreadyBuilt { cell: Cell }

AlreadyBuilt is Shown {
  fn text(self) -> Text {
    "a player has already built at {@cell.x}, {@cell.y}, {@cell.z}"
  }
}

// Sets what a region held before anyone built there. This isn't recorded, and can't be undone.
// If any of its cells has a recorded placement, even one that's undone, nothing is changed.
pub simd fn World.lay_terrain(edit self, region: Region, terrain: fn(Cell) -> Block)
    fails AlreadyBuilt {
  claim terminates
  claim if fails problem {
    region.has(problem.cell) and @is_built(problem.cell) and identical(self, old self)
  }

  claim if succeeds {
    every cell: Cell {
      if region.has(cell) {
        not (old self).is_built(cell) and not @is_built(cell)
      } else {
        @has_same_past(old self, cell)
      }
    }
  }

  if @built_cell(region) is some(cell) { fail AlreadyBuilt { cell } }
  var grid = [air; cell_count], scratch = Planes.all(0)
  for (key, cuboid) in space.chunks(region) {
    invariant _rest.are_of(region) and every other: ChunkKey { @is_unbuilt(other, region) }
    invariant identical(@ledger, old @ledger) and every other: ChunkKey {
      is_relaid(@chunk_at(other), (old self).chunk_at(other), region)
    }

    space.each_cell(key, cuboid, (cell, slot) => { grid[slot] = terrain(cell) })
    if edit @pending is some(next) { next.add_terrain(key, cuboid, grid) }
    number = @chunk_number(key)
    spec before = self
    prove @is_unbuilt(key, region)
    @chunks[number].lay(cuboid.mask(), grid, edit scratch, @ledger.undos)
    prove every other: ChunkKey {
      identical(@chunk_at(other).journal, before.chunk_at(other).journal)
    }
  }
}

// Returns a cell of a region that has a recorded placement, if there is one.
fn World.built_cell(self, region: Region) -> Cell? {
  claim if result is some(cell) { region.has(cell) and @is_built(cell) }
  claim result is not none or every key: ChunkKey { @is_unbuilt(key, region) }

  for (key, cuboid) in space.chunks(region) {
    invariant _rest.are_of(region)
      and every other: ChunkKey { _rest.has(other) or @is_unbuilt(other, region) }

    chunk = @chunk(key) else continue
    if chunk.built(@store).common(cuboid.mask()).first() is some(slot) { return key.cell(slot) }
  }

  none
}

// Returns what `undo` would change.
pub fn World.preview(self, selection: Selection) -> Changes {
  claim result.count == @count_to_change(selection)

  chosen = @omission_for(selection)
  turn: ProofOnly<Turn> = proof_only(@turn_for(selection))
  proof can_start_undo(self, chosen)
  runs = runs_of(@chunks, @trails, chosen, [], turn)
  in_order(undoing.preview(@chunks, @store, chosen, runs, turn), chosen.order)
}

// Keep the id, in case the undo has to be reversed.
pub data Undo { id: UndoId, changes: Changes }

// Makes the world what it would be if the chosen placements had never been made.
pub fn World.undo(edit self, selection: Selection) -> ignorable Undo {
  claim @has_undo(result.id) and not (old self).has_undo(result.id)
  claim @has_given(result.id) and not (old self).has_given(result.id)
  claim every id: UndoId { id == result.id or @has_undo(id) == (old self).has_undo(id) }

  // It leaves out just the chosen placements. What `block_at` claims then gives the replay.
  claim every cell: Cell { @keeps_past_except(result.id, old self, cell) }
  claim every cell: Cell {
    every n: Int {
      @is_left_out_by(result.id, cell, n)
        == (@placement(cell, n) is some(made) and is_chosen(selection, made.stamp, cell))
    }
  }

  // Nobody else loses a block that's showing, and nor does the terrain.
  claim every cell: Cell {
    (old self).last_writer(cell) == selection.player or @replayed(cell) == (old self).replayed(cell)
  }

  // Its count is the preview's, and the number of blocks that differ.
  claim result.changes.count == (old self).count_to_change(selection)
  claim result.changes.count == @count_differences(old self)

  // It's listed as it was given, with that count, and the other undos are listed as before.
  claim @listing(result.id) == ListedUndo { id: result.id, selection, count: result.changes.count }
  claim every id: UndoId { id == result.id or @listing(id) == (old self).listing(id) }

  added = @omission_for(selection)
  turn: ProofOnly<Turn> = proof_only(@turn_for(selection))
  proof can_start_undo(self, added)
  made = in_order(carry_out(edit @chunks, @store, @trails, added, [], :undo, turn), added.order)
  @ledger.add(added, made.count)
  proof takes_turn(old self, @chunks, turn)
  if edit @pending is some(next) { next.add_undo(selection) }
  proof tells_turn(old self, self, turn)
  proof tells_undo(old self, self, selection)
  Undo { id: added.undo, changes: made }
}

pub data NoSuchUndo { id: UndoId }

NoSuchUndo is Shown {
  fn text(self) -> Text {
    "undo {Int(@id)} was never made, or has already been reversed"
  }
}

// Makes the world what it would be if an undo had never been made. That can be done at any time,
// and keeps what has been built since. A placement that another undo also chose stays undone.
pub fn World.reverse_undo(edit self, id: UndoId) -> ignorable Changes fails NoSuchUndo {
  claim fails == not (old self).has_undo(id)
  claim every other: UndoId {
    @has_undo(other) == (other != id and (old self).has_undo(other))
  }

  claim every cell: Cell { @keeps_past_except(id, old self, cell) }
  claim if succeeds { result.count == @count_differences(old self) }
  claim every other: UndoId { other == id or @listing(other) == (old self).listing(other) }
  claim if fails { identical(self, old self) }

  removed = @ledger.remove(id) else fail NoSuchUndo { id }
  turn: ProofOnly<Turn> = proof_only(Turn.reversing(removed, old @ledger.undos))

  // The player's other undos may have chosen some of the same entries.
  rivals = @ledger.during(removed.selection.player, removed.selection.period)
  parts = carry_out(edit @chunks, @store, @trails, removed, rivals, :reversal, turn)
  proof takes_turn(old self, @chunks, turn)
  if edit @pending is some(next) { next.add_reversal(id) }
  proof tells_turn(old self, self, turn)
  in_order(parts, removed.order)
}

// Returns the undos that haven't been reversed, newest first. Each has its `id`, its `selection`
// and the `count` that it returned, which is none if it came from a full save of format 1.
pub fn World.list_undos(self) -> List<ListedUndo> {
  claim @is_list(result)
  claim every id: UndoId { @has_undo(id) == result.any(item => item.id == id) }

  @ledger.list()
}

// Returns just those that chose one player.
pub fn World.list_undos_of(self, player: Player) -> List<ListedUndo> {
  claim @is_list(result)
  claim every id: UndoId {
    (@listing(id)?.selection.player == player) == result.any(item => item.id == id)
  }

  @ledger.list_of(player)
}

// Returns a piece that has the whole world, with its history. The next update follows this piece.
pub fn World.take_full_save(edit self) -> List<u8> {
  claim @is_same_but_for_saving(old self) and @is_saved()

  var bytes = piece.blank()
  @put_saved(edit bytes)
  @pending = Box.of(Update.after(piece.seal(edit bytes, :full_save, @pending?.parent else 0)))
  bytes
}

// An update has to follow another piece.
pub data NeverSaved {}

NeverSaved is Shown {
  fn text(self) -> Text { "this world needs a full save before it can give an update" }
}

// Returns a piece that has what happened since the world last gave one, or was loaded. It's only
// given once, so keep it until it has been stored.
pub fn World.take_update(edit self) -> List<u8> fails NeverSaved {
  claim fails == not (old self).is_saved()
  claim @is_same_but_for_saving(old self) and @is_saved() == (old self).is_saved()

  edit next = @pending else fail NeverSaved {}
  next.finish()
}

// Takes a full save and any number of the updates that followed it, in order. Returns the world as
// it was at the last of them. They're all checked before any is read, so a refusal is quick.
pub fn World.load(pieces: [List<u8>]) -> World fails BadPiece {
  claim if succeeds { result.is_saved() }

  last = piece.check_chain(pieces)
  var world = restored(piece.body(pieces[0]), piece.version_of(pieces[0]))
  for bytes in pieces[1..] { world.play(piece.body(bytes)) }
  world.pending = Box.of(Update.after(last))
  world
}

// Returns about how much memory history takes, including room that it has reserved. It doesn't
// count the blocks that are in the world now, what an empty world takes, or the update that's
// waiting to be taken. This looks at every chunk.
pub fn World.history_bytes(self) -> Size {
  var total = @store.capacity + @trails.allocated() + @ledger.allocated()
  for chunk in @chunks { total += chunk.history_bytes() }
  total
}

fn in_order(take parts: List<Part>, order: Order) -> Changes {
  claim result.count == changes.count_of(parts)

  if order is :by_position { parts.sort_by(part => part.key.position()) }
  changes.of_parts(parts)
}

// Makes a selection into the next undo.
fn World.omission_for(self, selection: Selection) -> Omission {
  claim result == @turn_for(selection).undo

  Omission {
    undo: UndoId(@ledger.ids_used),
    selection,
    order: if space.chunk_count(selection.region) < @chunks.size { :by_position } else { :by_age },
    trail_end: @trails.get(selection.player)?.end() else 0,
  }
}

// Makes an undo's or a reversal's changes in the chunks, and returns them.
fn carry_out(
  edit chunks: [Chunk],
  store: Store,
  trails: Trails,
  chosen: Omission,
  rivals: [Omission],
  direction: Direction,
  turn: ProofOnly<Turn>,
) -> List<Part> {
  proved require undoing.can_turn(chunks, store, chosen, turn)
    and turn.is_reversal == (direction is :reversal)
  proved require are_linked(chunks, trails) and choosing.are_rivals(rivals, turn)
  claim chunks.size == old chunks.size
    and every i in 0..chunks.size { chunks[i].has_turned((old chunks)[i], turn) }
  claim changes.count_of(result) == undoing.count_changed(old chunks, chunks.size, turn)

  runs = runs_of(chunks, trails, chosen, rivals, turn)
  undoing.apply(edit chunks, store, chosen, runs, direction, turn)
}

fn runs_of(
  chunks: [Chunk],
  trails: Trails,
  chosen: Omission,
  rivals: [Omission],
  turn: ProofOnly<Turn>,
) -> List<Run> {
  proved require are_linked(chunks, trails)
    and chosen == turn.undo
    and choosing.are_rivals(rivals, turn)
  claim choosing.are_runs(chunks, result, turn)

  steps = trails.get(chosen.selection.player) else return []

  choosing.runs(chunks, steps, chosen, rivals, turn)
}
