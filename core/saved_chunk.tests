import ./mask { Cuboid, Slot }
import ./palette { Block }
import ./samples { Noise, Shape, codes_of, grid_of, mask_of, whole }
import ./unproved

type Building = place(Slot, Block) | fill(Cuboid, Block) | draw(Shape, Noise)

fn build(edit chunk: Chunk, edit store: Store, building: Building) {
  var scratch = Planes.all(0)
  match building {
    :place(slot, block) => _ = chunk.place(slot, block, unproved.site())
    :fill(bounds, block) => _ = chunk.fill(edit store, bounds, block, unproved.site())
    :draw(shape, noise) => {
      var cells = mask_of(shape)
      cells.add(7)
      _ = chunk.draw(edit store, whole, cells, grid_of(noise), edit scratch, unproved.site())
    }
  }
}

fn with_ground(ground: Noise) -> Chunk {
  var chunk = Chunk { key: ChunkKey { x: -(1 << 27), y: 0, z: (1 << 27) - 1 } }
  var scratch = Planes.all(0)
  chunk.lay(Mask.full(), grid_of(ground), edit scratch, unproved.undos())
  chunk
}

// Saves a chunk, and expects to get back its terrain and then the same entries, packed the same.
fn reloaded(chunk: Chunk, store: Store, terrain: Planes) -> Chunk {
  var bytes = List<u8>(), packer = Packer.new(), new_store = Store.new()
  put(edit bytes, chunk, store, edit packer)
  var reader = Reader.new(bytes)
  (bare, saved) = read(edit reader, store.saved())
  expect reader.remaining() == 0 and codes_of(bare.codes) == codes_of(terrain)
  expect bare.key == chunk.key and bare.kinds.blocks() == chunk.kinds.blocks()

  var loaded = copy bare
  for entry in reverse saved.entries() {
    expect loaded.restore(edit new_store, saved, entry, store.saved(), unproved.site()) == entry
    expect loaded.journal.head(entry) == chunk.journal.head(entry)
  }

  expect loaded.journal.end() == chunk.journal.end() and new_store.saved() == store.saved()
  loaded
}

test "a chunk comes back with its terrain, entries and blocks" (
  ground: Noise,
  edits: [Building; 4],
) {
  var chunk = with_ground(ground), store = Store.new()
  terrain = copy chunk.codes
  for building in edits { build(edit chunk, edit store, building) }
  loaded = reloaded(chunk, store, terrain)
  expect codes_of(loaded.codes) == codes_of(chunk.codes) and loaded.journal.stale_end() == 0
}

test "an entry keeps its old codes, and is stale if those aren't what it now lies on" {
  over = each(Building.place(5, 2), Building.fill(whole, 2))
  var chunk = with_ground(Noise { seed: 0, bits: 0 }), store = Store.new()
  build(edit chunk, edit store, :fill(whole, 1))
  chunk.codes = Planes.all(0)  // This stands for an undo of that fill, which is later reversed.
  build(edit chunk, edit store, over)
  stale_end = chunk.journal.end()
  build(edit chunk, edit store, :place(5, 3))
  loaded = reloaded(chunk, store, Planes.all(0))
  expect loaded.journal.stale_end() == stale_end and loaded.get(5) == 3
  expect loaded.get(6) == if over is :fill(_, _) { 2 } else { 1 }
}
