// What pieces and loaded worlds take. test/scale.stet checks this for huge edits.

import buildundo { Block, Period, Region, Selection, World, air }
import bytes
import ./helpers { ann, at, bob, by, grass, noise, sized, stone }

const carol = 3

fn memory_of(world: World) -> Int {
  bytes.memory_size(world) else panic("a world can be measured")
}

// An empty world's caches would hide a save that's too large, so they're left out.
fn expect_small_save_and_load(take world: World) {
  (in_memory, empty) = (memory_of(world), memory_of(World.new()))
  save = world.take_full_save()
  expect save.size <= in_memory - empty
  loaded = World.load([save])
  expect loaded.history_bytes() <= world.history_bytes()
  expect 10 * memory_of(loaded) <= 11 * in_memory
}

// Each of Bob's fills lay on air. With no undos, each would lie on noise and have to keep it.
test "edits that were made during an undo stay small once it's reversed" {
  var world = World.new()
  land = sized(32, 16, 16)
  for time in 0..30 {
    world.draw(by(ann, time), land, (cell, _) => noise(cell, 2))
    world.draw(by(carol, time), land, (cell, _) => noise(cell, 2))
    undos = [ann, carol].map(player => world.undo(Selection { player }).id)
    world.fill(by(bob, time), land, air)
    for id in undos { world.reverse_undo(id) }
  }

  expect_small_save_and_load(world)
}

// With every undo in force, each of Bob's fills would lie on the noisy terrain.
test "edits that lie on undone ones stay small" {
  var world = World.new()
  land = sized(32, 16, 16)
  world.lay_terrain(land, cell => noise(cell, 16))
  for time in 0..30 { world.fill(by(bob, time), land, Block(time % 2)) }
  world.undo(Selection { player: bob })
  expect_small_save_and_load(world)
}

// If a load made Bob's fill before Ann's undo, each chunk would have to note that it's stale.
test "an undo that was made before anyone built over it leaves nothing more in a load" {
  var world = World.new()
  world.place(by(bob, 0), at(-1, 0, 0), stone)
  world.fill(by(ann, 1), sized(160, 1, 160), stone)
  world.place(by(carol, 2), at(-99, 0, 0), stone)
  world.place(by(ann, 3), at(-99, 0, 0), grass)
  world.undo(Selection { player: ann })
  world.fill(by(bob, 4), sized(160, 1, 160), grass)
  expect_small_save_and_load(world)
}

// Memory has each slab's two kinds in one bit a cell. All 16 at once would take four.
test "terrain that's covered up takes no more in a save than in history" {
  var world = World.new()
  world.lay_terrain(sized(256, 16, 16), cell => noise(cell, 2) + Block(cell.y / 2 * 2))
  for slab in 0..8 {
    world.fill(by(ann, 0), Region.new(at(0, 2 * slab, 0), at(255, 2 * slab + 1, 15)), air)
  }

  expect_small_save_and_load(world)
}

test "terrain that still shows takes no more in a save than in memory" {
  kinds = each(1, 2, 5, 300, 60_000)
  var world = World.new()
  world.lay_terrain(sized(64, 16, 16), cell => noise(cell, kinds))
  expect_small_save_and_load(world)
}

test "a paste takes a few bits for each cell in either kind of piece" {
  (bits, is_full) = (each(0, 1, 4), each(false, true))
  var world = World.new()
  _ = world.take_full_save()
  changed = world.draw(by(ann, 0), sized(64, 32, 32), (cell, _) => noise(cell, 1 << bits))
  saved = if is_full { world.take_full_save() } else { world.take_update() }
  expect F64(8 * saved.size) / F64(changed) < F64(bits + 1) + 0.3
}

// Does a little of everything in the chunk at the origin, and returns the size of its update.
fn size_of_update(take world: World) -> Size {
  _ = world.take_full_save()
  world.lay_terrain(Region.new(at(0, 15, 0), at(3, 15, 3)), cell => noise(cell, 2))
  world.place(by(ann, 5), at(1, 1, 1), stone)
  world.fill(by(ann, 5), sized(16, 8, 16), grass)
  world.draw(by(ann, 5), sized(8, 8, 8), (cell, _) => noise(cell, 4))
  world.reverse_undo(world.undo(Selection { player: bob }).id)
  world.undo(Selection { player: bob, period: Period { first: 3, last: 90 } })
  world.take_update().size
}

test "an update is the same size however large the world and its history are" {
  var busy = World.new()
  busy.lay_terrain(sized(64, 16, 64), cell => noise(cell, 300))
  for time in 0..20 {
    busy.draw(by(bob, time), sized(16, 15, 16), (cell, _) => noise(cell, 9000))
  }

  expect size_of_update(busy) == size_of_update(World.new()) < 400
}

test "a block that's placed near the last one takes under 9 bytes of an update" {
  var world = World.new()
  _ = world.take_full_save()
  for i in 0..1000 {
    world.place(by(ann, 1_800_000_000 + i * 20), at(900_000 + i % 16, i / 256, i / 16 % 16), stone)
  }

  expect world.take_update().size < 9 * 1000
}
