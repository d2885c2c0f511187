// A shared block world that can undo one builder's old edits, and keep everyone's later work.

pub module

import ./core/blocks { Blocks, Grid, View }
import ./core/changes
import ./core/directory { Directory }
import ./core/journal { Journal }
import ./core/mask { Cuboid, Mask }
import ./core/palette { Packer }
import ./core/patch { Patch }
import ./core/space { ChunkKey }
import ./core/sweep { Omission }
import ./core/trail

pub type Block = blocks.Block
pub type Cell = space.Cell
pub type Region = space.Region
pub type Player = journal.Player
pub type Stamp = journal.Stamp
pub type Period = trail.Period
pub type UndoId = sweep.UndoId
pub type Changes = changes.Changes

// What a cell holds until it's given something else.
pub const air: Block = blocks.air

type Chunk { key: ChunkKey, blocks: Blocks = :uniform(air), journal: Journal = Journal.new() }

pub type World {
  directory: Directory = Directory.new(),
  chunks: List<Chunk> = [],

  // These are kept apart from the chunks, because most chunks have none.
  omissions: Map<ChunkKey, List<Omission>> = Map(),

  // The undos that haven't been reversed, and the chunks where each has an omission.
  undos: Map<UndoId, List<ChunkKey>> = Map(),
  undo_count: Size = 0,

  // Scratch space for recording an edit.
  packer: Packer = Packer.new(),
  packed: List<u8> = [],
}

// Makes a world that's all air.
pub fn World.new() -> World { World {} }

pub fn World.block_at(self, cell: Cell) -> Block {
  (key, slot) = space.locate(cell)
  chunk = @chunk(key) else return air
  chunk.blocks.get(slot)
}

inline fn World.chunk(self, key: ChunkKey) -> read Chunk? { @chunks[try @directory.find(key)] }

// Returns the number of a chunk, which is added if it's new.
inline fn World.chunk_number(edit self, key: ChunkKey) -> Size {
  number = @directory.find_or_add(key)
  if number == @chunks.size { @chunks.push(Chunk { key }) }
  number
}

// Places one block. Breaking a block is placing air.
pub fn World.place(edit self, stamp: Stamp, cell: Cell, block: Block) {
  (key, slot) = space.locate(cell)
  number = @chunk_number(key)
  edit chunk = @chunks[number]
  @packed.clear()
  patch.put_cell(edit @packed, slot, chunk.blocks.get(slot), block)
  chunk.journal.append(stamp, Patch { bytes: @packed })
  chunk.blocks.set(slot, block)
}

// Places a block in every cell of a region, and returns how many of them it changed.
pub fn World.fill(edit self, stamp: Stamp, region: Region, block: Block) -> ignorable Size {
  var count = 0
  space.each_chunk(region, (key, cuboid) => {
    count += @record(stamp, key, cuboid.mask(), :uniform(block))
  })

  count
}

// Places any shape, such as a sphere or a pasted house, and returns how many cells it changed.
// `brush` is given each cell of the region and its block. It returns the block to place there, or
// none to leave the cell to whoever has it.
pub fn World.draw(
  edit self,
  stamp: Stamp,
  region: Region,
  brush: fn(Cell, Block) -> Block?,
) -> ignorable Size {
  var grid = blocks.new_grid(), count = 0
  untouched = Chunk { key: ChunkKey { x: 0, y: 0, z: 0 } }
  space.each_chunk(region, (key, cuboid) => {
    chunk = @chunk(key) else untouched
    var touched = Mask {}
    cuboid.mask().each_slot(slot => {
      if brush(key.cell(slot), chunk.blocks.get(slot)) is some(block) {
        touched.add(slot)
        grid[slot] = block
      }
    })

    if not touched.is_empty() {
      count += @record(stamp, key, touched, blocks.view_of(grid, touched))
    }
  })

  count
}

fn World.record(edit self, stamp: Stamp, key: ChunkKey, touched: Mask, after: View) -> Size {
  number = @chunk_number(key)
  edit chunk = @chunks[number]
  @packed.clear()
  changed = patch.put(edit @packed, edit @packer, touched, chunk.blocks.view(), after)
  chunk.journal.append(stamp, Patch { bytes: @packed })
  chunk.blocks.write(touched, after)
  changed.count()
}

// Terrain can't be laid under a recorded placement. An undo would bring back the terrain before it.
pub data AlreadyBuilt { cell: Cell }

AlreadyBuilt is Shown {
  fn text(self) -> Text {
    "a player has already built at {@cell.x}, {@cell.y}, {@cell.z}"
  }
}

// Sets what a region held before anyone built there. This isn't recorded, and can't be undone.
// If any of its cells has a recorded placement, even one that's undone, nothing is changed.
pub fn World.lay_terrain(edit self, region: Region, terrain: fn(Cell) -> Block) fails AlreadyBuilt {
  space.each_chunk(region, (key, cuboid) => {
    if @built_cell(key, cuboid) is some(cell) { fail AlreadyBuilt { cell } }
  })

  var grid = blocks.new_grid()
  space.each_chunk(region, (key, cuboid) => {
    cells = cuboid.mask()
    cells.each_slot(slot => { grid[slot] = terrain(key.cell(slot)) })
    number = @chunk_number(key)
    @chunks[number].blocks.write(cells, blocks.view_of(grid, cells))
  })
}

// Returns a cell of a cuboid that has a recorded placement, if there is one.
fn World.built_cell(self, key: ChunkKey, cuboid: Cuboid) -> Cell? {
  var built = Mask {}
  for entry in (try @chunk(key)).journal.entries() {
    entry.patch.touched().each_word((index, word) => { built.words[index] |= word })
  }

  (first, _) = try built.narrowed(index => cuboid.word(index)).ends()
  key.cell(first)
}

// Chooses the placements that one player made during a period, inside a region.
pub data Selection {
  player: Player,
  period: Period = Period.always(),
  region: Region = Region.everywhere(),
}

// Returns what `undo` would change.
pub fn World.preview(self, selection: Selection) -> Changes {
  var planner = Planner {}
  for (key, chosen) in @omissions_for(selection) { _ = planner.omit(self, key, chosen) }
  planner.changes
}

// Keep the id, in case the undo has to be reversed.
pub data Undo { id: UndoId, changes: Changes }

// Makes the world what it would be if the chosen placements had never been made.
pub fn World.undo(edit self, selection: Selection) -> ignorable Undo {
  var planner = Planner {}, keys = List<ChunkKey>()
  for (key, chosen) in @omissions_for(selection) {
    held = planner.omit(self, key, chosen) else continue
    @omissions.get_or_insert(key, []).push(chosen)
    number = @chunk_number(key)
    @chunks[number].blocks.write(held, blocks.view_of(planner.grid, held))
    keys.push(key)
  }

  id = UndoId(@undo_count)
  @undo_count += 1
  @undos[id] = keys
  Undo { id, changes: planner.changes }
}

pub data NoSuchUndo { id: UndoId }

NoSuchUndo is Shown {
  fn text(self) -> Text {
    "undo {Int(@id)} was never made, or has already been reversed"
  }
}

// Makes the world what it would be if an undo had never been made. That can be done at any time,
// and keeps what has been built since. A placement that another undo also chose stays undone.
pub fn World.reverse_undo(edit self, id: UndoId) -> ignorable Changes fails NoSuchUndo {
  keys = @undos.swap_remove(id) else fail NoSuchUndo { id }
  var planner = Planner {}
  for key in keys {
    removed = @remove_omission(key, id)
    held = planner.restore(self, key, removed)
    number = @chunk_number(key)
    @chunks[number].blocks.write(held, blocks.view_of(planner.grid, held))
  }

  planner.changes
}

fn World.remove_omission(edit self, key: ChunkKey, id: UndoId) -> Omission {
  edit omissions = @omissions[key]
  position =
    omissions.find_where(omission => omission.undo == id) else panic("the undo lists this chunk")
  removed = omissions.remove(position)
  if omissions.is_empty() { @omissions.swap_remove(key) }
  removed
}

// Divides a selection among the chunks of its region, as the next undo. It skips those where nobody
// has built since the period began, so that undoing an afternoon doesn't read years of history.
fn World.omissions_for(self, selection: Selection) -> List<(ChunkKey, Omission)> {
  Selection { player, period, region } = selection
  undo = UndoId(@undo_count)
  var found = List<(ChunkKey, Omission)>()
  @each_chunk_in(region, (key, chunk, cuboid) => {
    journal_end = chunk.journal.end()
    if journal_end > 0 and chunk.journal.latest >= period.first {
      found.push((key, Omission { undo, player, period, cuboid, journal_end }))
    }
  })

  found
}

// Goes through the region's chunks or the world's, whichever are fewer.
fn World.each_chunk_in(self, region: Region, visit: fn(ChunkKey, Chunk, Cuboid)) {
  if space.chunk_count(region) < @chunks.size {
    space.each_chunk(region, (key, cuboid) => {
      if @chunk(key) is some(chunk) { visit(key, chunk, cuboid) }
    })
  } else {
    for chunk in @chunks {
      if space.clip(region, chunk.key) is some(cuboid) { visit(chunk.key, chunk, cuboid) }
    }
  }
}

// Works out changes a chunk at a time, without making them. A preview and an undo both use it.
type Planner {
  changes: Changes = changes.empty(),
  packer: Packer = Packer.new(),

  // The new blocks of the cells that the last call returned.
  grid: Box<Grid> = blocks.new_grid(),
}

// Plans for an omission to be added to a chunk, and returns the cells that it affects. Returns none
// if it covers no placement.
fn Planner.omit(edit self, world: World, key: ChunkKey, chosen: Omission) -> Mask? {
  chunk = world.chunk(key) else panic("it has a journal")
  others: [Omission] = world.omissions.get(key) else []
  held = try sweep.held_cells(chunk.journal, others, chosen)
  @plan(key, chunk, others + [chosen], held)
  held
}

// Does the same for an omission that has just been removed.
fn Planner.restore(edit self, world: World, key: ChunkKey, removed: Omission) -> Mask {
  chunk = world.chunk(key) else panic("it has a journal")
  others: [Omission] = world.omissions.get(key) else []
  held = sweep.held_cells(chunk.journal, others, removed) else panic("it covered a placement")
  @plan(key, chunk, others, held)
  held
}

fn Planner.plan(edit self, key: ChunkKey, chunk: Chunk, omissions: [Omission], held: Mask) {
  sweep.resolve(chunk.journal, omissions, held, edit @grid)
  after = blocks.view_of(@grid, held)
  changes.add(edit @changes, edit @packer, key, held, chunk.blocks.view(), after)
}

// The bytes of a Journal itself, of a chunk's entry in `omissions`, and of an Omission together
// with its chunk's key in `undos`.
const journal_size = 40
const omission_list_size = 48
const omission_size = 100

// Returns about how much memory history takes, including room that its journals have reserved. The
// blocks that are in the world now aren't counted. This looks at every chunk.
pub fn World.history_bytes(self) -> Size {
  var total = 0
  for chunk in @chunks {
    if chunk.journal.end() > 0 { total += journal_size + chunk.journal.allocated() }
  }

  for _, omissions in @omissions { total += omission_list_size + omission_size * omissions.size }
  total
}
