// History takes only a few bits for each changed cell. test/scale.stet checks this for huge edits,
// and test/memory.stet checks `history_bytes` against the memory that's really taken.

import buildundo { Block, Player, Region, Selection, World, air }
import bytes
import random
import ./helpers { ann, at, bob, by, grass, noise, sized, stone }

fn bits_each(world: World, changed: Size) -> F64 { F64(8 * world.history_bytes()) / F64(changed) }

// A player's fixed cost would swamp an edit of a few hundred cells. So this has Ann place a block
// somewhere else first, and returns the bits that her edit then adds for each cell that it changes.
fn added_bits_each(take world: World, change: fn(edit World) -> Size) -> F64 {
  world.place(by(ann, 0), at(-99, 0, 0), stone)
  before = world.history_bytes()
  changed = change(edit world)
  F64(8 * (world.history_bytes() - before)) / F64(changed)
}

test "a world's first placement takes under 400 bytes, with its player and its chunk" {
  var world = World.new()
  world.place(by(ann, 0), at(0, 0, 0), stone)
  expect world.history_bytes() < 400
}

test "a fill over plain ground takes a fraction of a bit" {
  var world = World.new()
  changed = world.fill(by(ann, 1_800_000_000), Region.new(at(-3, -3, -3), at(99, 99, 99)), stone)
  expect bits_each(world, changed) < 0.25
}

test "a floor or a wall that's one block thick takes under 2 bits" {
  region = each(sized(64, 1, 64), sized(1, 64, 64))
  expect added_bits_each(World.new(), (edit world) => world.fill(by(ann, 0), region, stone)) < 2.0
}

test "a fill over mixed ground takes little more than the ground's own bits" {
  bits = each(1, 3, 5)
  var ground = World.new()
  ground.lay_terrain(sized(32, 16, 16), cell => noise(cell, 1 << bits))
  added = added_bits_each(ground, (edit world) => world.fill(by(ann, 0), sized(32, 16, 16), stone))
  expect added < F64(bits) + 0.3
}

test "a sphere takes under 2 bits" {
  var world = World.new()
  changed = world.draw(by(ann, 0), Region.new(at(-16, -16, -16), at(16, 16, 16)), (cell, _) => {
    if cell.x * cell.x + cell.y * cell.y + cell.z * cell.z < 16 * 16 { stone } else { none }
  })

  expect bits_each(world, changed) < 2.0
}

test "a scatter over one cell in 16 takes under 8 bits" {
  added = added_bits_each(World.new(), (edit world) => {
    world.draw(by(ann, 0), sized(32, 16, 16), (cell, _) => {
      if noise(cell, 16) == 100 { grass } else { none }
    })
  })

  expect added < 8.0
}

// One cell in 16 changes. It takes about 6 bits to say which, 2 for its old block, and under 3 for
// its share of the chunk's fixed costs. Keeping the old block of every cell would take 48.
test "a fill that changes few of its cells doesn't pay for the rest" {
  var ground = World.new()
  ground.lay_terrain(sized(32, 16, 16), cell => if noise(cell, 64) < 104 {
    noise(cell, 4)
  } else {
    air
  })

  added = added_bits_each(ground, (edit world) => world.fill(by(ann, 0), sized(32, 16, 16), air))
  expect added < 11.0
}

test "a block that's placed by itself takes under 9 bytes" {
  var world = World.new()
  for i in 0..1000 {
    world.place(
      by(if i % 3 == 0 { ann } else { bob }, i * 20),
      at(i % 16, i / 256, i / 16 % 16),
      stone,
    )
  }

  expect world.history_bytes() < 9 * 1000
}

test "an undo adds under a bit for each cell of a fill, and its reversal gives that back" {
  var world = World.new()
  changed = world.fill(by(ann, 0), sized(64, 64, 64), stone)
  before = world.history_bytes()
  undo = world.undo(Selection { player: ann })
  expect 0 < 8 * (world.history_bytes() - before) < changed
  world.reverse_undo(undo.id)
  expect world.history_bytes() == before
}

test "a paste of two kinds stays small in a chunk that has had hundreds" {
  var world = World.new()
  world.lay_terrain(sized(16, 16, 16), cell => noise(cell, 500))
  world.fill(by(ann, 0), sized(16, 16, 16), air)
  before = world.history_bytes()
  changed = world.draw(by(ann, 1), sized(16, 16, 16), (cell, _) => if noise(cell, 2) == 100 {
    stone
  } else {
    100
  })

  expect F64(8 * (world.history_bytes() - before)) / F64(changed) < 1.3
}

// Each undo reaches into every fill. History once grew by the number of fills times that of undos.
// With Bob's placements between them, the fills aren't next to each other in the chunk's journal.
test "many small undos of many fills take a fraction of a bit" {
  (count, has_neighbor) = (500, each(false, true))
  var world = World.new(), changed = 0
  for time in 0..count {
    changed += world.fill(by(ann, time), sized(16, 16, 16), Block(1 + time % 5))
    if has_neighbor { world.place(by(bob, time), at(15, 15, 15), air) }
  }

  for i in 0..count {
    cell = at(i % 16, i / 256, i / 16 % 16)
    expect world.undo(Selection { player: ann, region: Region.new(cell, cell) }).changes.count == 1
  }

  expect bits_each(world, changed) < 0.6
}

// The ground has both kinds of block already, so only history grows. A copy has no spare room.
test "history_bytes counts all that a copy of the history takes, and under twice that" {
  (players, edits) = each((1, 1), (1, 3000), (300, 1), (20, 20))
  has_undos = each(false, true)
  var world = World.new()
  world.lay_terrain(sized(16, 16, 16), cell => if cell.y == 0 { stone } else { air })
  before = bytes.memory_size(world) else panic("a world can be measured")
  for n in 0..players {
    player = Player(n)
    world.place(by(player, 0), at(0, 1, 0), stone)
    for time in 1..edits {
      world.fill(by(player, time), Region.new(at(0, 1, 0), at(1, 1, 0)), stone)
    }

    if has_undos { world.undo(Selection { player, region: sized(1, 16, 16) }) }
  }

  grown = (bytes.memory_size(world) else panic("a world can be measured")) - before
  expect grown <= world.history_bytes() < 2 * grown
}

// What a world keeps for packing its next edit, at most.
const scratch_bytes = 32 * 1024

// The last fill leaves the land as it began, so whatever the world has gained is history.
test "history_bytes counts all that's left of any edits once they're covered up" (seed: Int) {
  land = sized(64, 16, 16)
  var world = World.new(), rng = random.new(seed)
  world.lay_terrain(land, _ => air)
  before = bytes.memory_size(world) else panic("a world can be measured")
  kinds = [2, 64, 600, 1 << 16][rng.below(4)]
  for time in 0..rng.below(12) {
    stamp = by(Player(rng.below(3)), time)
    region = Region.new(at(rng.below(20), 0, 0), at(63, rng.below(16), 15))
    match rng.below(4) {
      0 => for _ in 0..2000 {
        world.place(stamp, at(rng.below(64), rng.below(16), 0), Block(rng.below(kinds)))
      }
      1 => world.fill(stamp, region, Block(rng.below(kinds)))
      2 => world.draw(stamp, region, (_, _) => Block(rng.below(kinds)))
      else => world.undo(Selection { player: stamp.player, region })
    }
  }

  world.fill(by(ann, 0), land, air)
  grown = (bytes.memory_size(world) else panic("a world can be measured")) - before
  expect grown <= world.history_bytes() + scratch_bytes
}

test "the kinds that a chunk still shows aren't history" {
  var world = World.new()
  world.lay_terrain(sized(16, 16, 16), cell => noise(cell, 500))
  world.place(by(ann, 0), at(0, 0, 0), stone)
  expect world.history_bytes() < 400
}
