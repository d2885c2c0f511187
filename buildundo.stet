// A shared block world that can undo one builder's old edits, and keep everyone's later work.

pub module

import ./core/changes { Part }
import ./core/choosing { Run }
import ./core/chunk { Chunk }
import ./core/directory { Directory }
import ./core/footprint
import ./core/mask { Cuboid, Mask, cell_count }
import ./core/omission { Omission, Order }
import ./core/palette
import ./core/patch { Store }
import ./core/planes { Planes }
import ./core/space { ChunkKey }
import ./core/trail { Step, Trails }
import ./core/undoing

pub type Block = palette.Block
pub type Cell = space.Cell
pub type Region = space.Region
pub type Player = trail.Player
pub type Stamp = omission.Stamp
pub type Period = trail.Period
pub type Selection = omission.Selection
pub type UndoId = omission.UndoId
pub type Changes = changes.Changes

// What a cell holds until it's given something else.
pub const air: Block = palette.air

pub type World {
  directory: Directory = Directory.new(),
  chunks: List<Chunk> = [],
  store: Store = Store.new(),
  trails: Trails = Trails.new(),

  // The undos that haven't been reversed, by the player that each one chose.
  omissions: Map<Player, List<Omission>> = Map(),
  undone_players: Map<UndoId, Player> = Map(),
  undo_count: Size = 0,
}

// Makes a world that's all air.
pub fn World.new() -> World { World {} }

pub inline fn World.block_at(self, cell: Cell) -> Block {
  (key, slot) = space.locate(cell)
  chunk = @chunk(key) else return air
  chunk.get(slot)
}

inline fn World.chunk(self, key: ChunkKey) -> read Chunk? { @chunks[try @directory.find(key)] }

// Returns the number of a chunk, which is added if it's new.
inline fn World.chunk_number(edit self, key: ChunkKey) -> Size {
  number = @directory.find_or_add(key)
  if number == @chunks.size { @chunks.push(Chunk { key }) }
  number
}

// Places one block. Breaking a block is placing air.
pub simd fn World.place(edit self, stamp: Stamp, cell: Cell, block: Block) {
  (key, slot) = space.locate(cell)
  number = @chunk_number(key)
  entry = @chunks[number].place(slot, block)
  @sign(stamp, number, entry)
}

// Notes who made an entry, and when.
inline fn World.sign(edit self, stamp: Stamp, chunk: Size, entry: Size) {
  @trails.add(stamp.player, Step { time: stamp.time, chunk, entry })
}

// Places a block in every cell of a region, and returns how many of them it changed.
pub fn World.fill(edit self, stamp: Stamp, region: Region, block: Block) -> ignorable Size {
  var count = 0, batch = List<(Size, Cuboid)>()
  space.each_chunk(region, (key, cuboid) => {
    number = @chunk_number(key)
    @chunks.prefetch(number)
    batch.push((number, cuboid))
    if batch.size < fill_batch_size { return }
    count += @fill_chunks(stamp, batch, block)
    batch.clear()
  })

  count + @fill_chunks(stamp, batch, block)
}

// A fill finds this many chunks at a time, so that each can be fetched before its turn.
const fill_batch_size = 64

fn World.fill_chunks(edit self, stamp: Stamp, batch: [(Size, Cuboid)], block: Block) -> Size {
  var count = 0
  for i, (number, cuboid) in batch {
    if batch.get(i + 1) is some((next, _)) { @chunks[next].prefetch() }
    recorded = @chunks[number].fill(edit @store, cuboid, block)
    @sign(stamp, number, recorded.entry)
    count += recorded.changed
  }

  count
}

// Places any shape, such as a sphere or a pasted house, and returns how many cells it changed.
// `brush` is given each cell of the region and its block. It returns the block to place there, or
// none to leave the cell to whoever has it.
pub simd fn World.draw(
  edit self,
  stamp: Stamp,
  region: Region,
  brush: fn(Cell, Block) -> Block?,
) -> ignorable Size {
  var grid = [air; cell_count], scratch = Planes.all(0), count = 0
  space.each_chunk(region, (key, cuboid) => {
    if @chunk(key) is some(chunk) { chunk.read(cuboid.mask(), edit grid) } else { grid.fill(air) }
    var placed = [u8(0); cell_count]
    space.each_cell(key, cuboid, (cell, slot) => {
      block = brush(cell, grid[slot])
      placed[slot] = u8(Int(block is not none))
      grid[slot] = block else air
    })

    touched = Mask.of_flags(placed)
    if touched.is_empty() { return }
    number = @chunk_number(key)
    recorded = @chunks[number].draw(edit @store, cuboid, touched, grid, edit scratch)
    @sign(stamp, number, recorded.entry)
    count += recorded.changed
  })

  count
}

// Terrain can't be laid under a recorded placement. An undo would bring back the terrain before it.
pub data AlreadyBuilt { cell: Cell }

AlreadyBuilt is Shown {
  fn text(self) -> Text {
    "a player has already built at {@cell.x}, {@cell.y}, {@cell.z}"
  }
}

// Sets what a region held before anyone built there. This isn't recorded, and can't be undone.
// If any of its cells has a recorded placement, even one that's undone, nothing is changed.
pub simd fn World.lay_terrain(edit self, region: Region, terrain: fn(Cell) -> Block)
    fails AlreadyBuilt {
  space.each_chunk(region, (key, cuboid) => {
    if @built_cell(key, cuboid) is some(cell) { fail AlreadyBuilt { cell } }
  })

  var grid = [air; cell_count], scratch = Planes.all(0)
  space.each_chunk(region, (key, cuboid) => {
    space.each_cell(key, cuboid, (cell, slot) => { grid[slot] = terrain(cell) })
    number = @chunk_number(key)
    @chunks[number].lay(cuboid.mask(), grid, edit scratch)
  })
}

// Returns a cell of a cuboid that has a recorded placement, if there is one.
fn World.built_cell(self, key: ChunkKey, cuboid: Cuboid) -> Cell? {
  built = (try @chunk(key)).built(@store)
  key.cell(try built.common(cuboid.mask()).first())
}

// Returns what `undo` would change.
pub fn World.preview(self, selection: Selection) -> Changes {
  chosen = @omission_for(selection)
  in_order(undoing.preview(@chunks, @store, chosen, @runs(chosen, [])), chosen.order)
}

// Keep the id, in case the undo has to be reversed.
pub data Undo { id: UndoId, changes: Changes }

// Makes the world what it would be if the chosen placements had never been made.
pub fn World.undo(edit self, selection: Selection) -> ignorable Undo {
  added = @omission_for(selection)
  runs = @runs(added, [])
  parts = undoing.apply(edit @chunks, @store, added, runs, :undo)
  @undo_count += 1
  @omissions.get_or_insert(selection.player, []).push(added)
  @undone_players[added.undo] = selection.player
  Undo { id: added.undo, changes: in_order(parts, added.order) }
}

pub data NoSuchUndo { id: UndoId }

NoSuchUndo is Shown {
  fn text(self) -> Text {
    "undo {Int(@id)} was never made, or has already been reversed"
  }
}

// Makes the world what it would be if an undo had never been made. That can be done at any time,
// and keeps what has been built since. A placement that another undo also chose stays undone.
pub fn World.reverse_undo(edit self, id: UndoId) -> ignorable Changes fails NoSuchUndo {
  player = @undone_players.swap_remove(id) else fail NoSuchUndo { id }
  edit others = @omissions[player]
  removed = others.remove(
    others.find_last_where(other => other.undo == id) else panic("the undo chose this player")
  )

  // The player's other undos may have chosen some of the same entries.
  rivals = others.filter(other => other.selection.period.meets(removed.selection.period))
  if others.is_empty() { @omissions.swap_remove(player) }
  runs = @runs(removed, rivals)
  parts = undoing.apply(edit @chunks, @store, removed, runs, :reversal)
  in_order(parts, removed.order)
}

fn in_order(take parts: List<Part>, order: Order) -> Changes {
  if order is :by_position { parts.sort_by(part => part.key.position()) }
  changes.of_parts(parts)
}

// Makes a selection into the next undo.
fn World.omission_for(self, selection: Selection) -> Omission {
  Omission {
    undo: UndoId(@undo_count),
    selection,
    order: if space.chunk_count(selection.region) < @chunks.size { :by_position } else { :by_age },
    trail_end: @trails.get(selection.player)?.end() else 0,
  }
}

fn World.runs(self, chosen: Omission, rivals: [Omission]) -> List<Run> {
  steps = @trails.get(chosen.selection.player) else return []
  choosing.runs(@chunks, steps, chosen, rivals)
}

// The bytes of an Omission, of an entry in `omissions`, and of one in `undone_players`.
const omission_size = 72
const omissions_entry_size = 32
const undone_entry_size = 16

// Returns about how much memory history takes, including room that it has reserved. It doesn't
// count the blocks that are in the world now, or what an empty world takes. This looks at every
// chunk.
pub fn World.history_bytes(self) -> Size {
  var total = @store.capacity + @trails.allocated()
  for chunk in @chunks { total += chunk.journal.allocated() }
  for _, own in @omissions { total += footprint.of_list(own.size, omission_size) }
  total
    + footprint.of_map(@omissions.size, omissions_entry_size)
    + footprint.of_map(@undone_players.size, undone_entry_size)
}
