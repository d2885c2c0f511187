// One chunk's blocks, and the journal of the edits that made them.

part proofs/chunk

import ./history { Entry, Origin, Replay, Turn, Undos }
import ./journal { Journal, placement_limit }
import ./mask { Cuboid, Mask, Slot, cell_count }
import ./palette { Block, Grid, Palette, air }
import ./patch { Edit, Patch, Store }
import ./planes { Code, Planes }
import ./space { ChunkKey }

pub data Chunk {
  key: ChunkKey,
  codes: Planes = Planes.all(0),
  journal: Journal = Journal.new(),
  kinds: Palette = Palette.new(air),

  // The codes that the cells had before their first entries.
  terrain: ProofOnly<[Code; cell_count]> = proof_only([0; cell_count]),
}

// What an edit did to a chunk: the position of its entry, and how many cells it changed.
pub data Recorded { entry: Size, changed: Size }

// Starts to fetch what an edit of many cells reads.
pub inline fn Chunk.prefetch(self) {
  @journal.prefetch(@journal.end() - 1)
  for bit in 0..@codes.planes.size { @codes.planes.prefetch(bit) }
}

pub inline fn Chunk.get(self, slot: Slot) -> Block { @kinds.block(@codes.get(slot)) }

// Writes the blocks of some cells to a grid. It may write anything for the others.
pub fn Chunk.read(self, cells: Mask, edit grid: Grid) {
  palette.decode(@kinds.blocks(), @codes, cells, edit grid)
}

// Returns the position of the placement's entry.
pub inline fn Chunk.place(edit self, slot: Slot, block: Block) -> Size {
  after = @kinds.code_for(block)
  before = @codes.swap(slot, after)
  if max(before, after) < placement_limit { return @journal.add_placement(slot, before, after) }
  @journal.add_patch(Patch { bounds: Cuboid.between(slot, slot), body: patch.plain(before, after) })
}

pub simd fn Chunk.fill(edit self, edit store: Store, bounds: Cuboid, block: Block) -> Recorded {
  after = Planes.all(@kinds.code_for(block))
  @record(edit store, bounds, bounds.mask(), true, after)
}

// Gives some cells, which are all inside `bounds`, their blocks in a grid.
pub simd fn Chunk.draw(
  edit self,
  edit store: Store,
  bounds: Cuboid,
  cells: Mask,
  grid: Grid,
  edit scratch: Planes,
) -> Recorded {
  scratch.reuse(@kinds.width())
  @kinds.encode(grid, cells, edit scratch)
  @record(edit store, bounds, cells, false, scratch)
}

inline fn Chunk.record(
  edit self,
  edit store: Store,
  bounds: Cuboid,
  cells: Mask,
  is_fill: Bool,
  after: Planes,
) -> Recorded {
  (body, changed) = store.add(cells, is_fill, @codes, after)
  if changed > 0 { @codes.write(cells, after) }
  Recorded { entry: @journal.add_patch(Patch { bounds, body }), changed }
}

// Gives some cells their blocks in a grid, without recording it. None of them may have an entry.
pub simd fn Chunk.lay(edit self, cells: Mask, grid: Grid, edit scratch: Planes) {
  // With no cell left and no journal, nothing needs the old codes.
  if cells.is_full() { (@kinds, @codes) = (Palette.new(grid[0]), Planes.all(0)) }
  scratch.reuse(@kinds.width())
  @kinds.encode(grid, cells, edit scratch)
  if @kinds.width() > 0 { @codes.write(cells, scratch) }
}

// Returns the cells that have an entry, even one that's undone.
pub fn Chunk.built(self, store: Store) -> Mask {
  var built = Mask {}, end = @journal.end()
  while end > 0 {
    head = @journal.head(end - 1)
    if head.is_patch() {
      built.add_all(store.cells(@journal.patch(end - 1)))
    } else {
      built.add(head.slot())
    }

    end -= head.words()
  }

  built
}
