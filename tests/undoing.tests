import buildundo { Block, Cell, Changes, NoSuchUndo, Period, Region, Selection, World }
import ./helpers { ann, at, bob, by, glass, grass, lava, sized, stone }

// A strip of grass along the x axis, which crosses into a second chunk.
fn meadow() -> World {
  var world = World.new()
  world.lay_terrain(sized(20, 1, 1), _ => grass) catch _ { panic("the world is new") }
  world
}

fn strip(world: World, size: Size) -> List<Block> {
  List.filled_by(size, x => world.block_at(at(x, 0, 0)))
}

test "later work stays, and earlier work comes back" {
  var world = meadow()
  world.place(by(ann, 1), at(0, 0, 0), stone)
  world.fill(by(bob, 2), sized(20, 1, 1), lava)
  world.place(by(ann, 3), at(1, 0, 0), glass)
  expect world.undo(Selection { player: bob }).changes.count == 19
  expect strip(world, 3) == [stone, glass, grass]
}

test "placing the block that's already there makes the cell yours" {
  var world = meadow()
  world.fill(by(bob, 1), sized(2, 1, 1), stone)
  world.place(by(ann, 2), at(0, 0, 0), stone)
  world.undo(Selection { player: bob })
  expect strip(world, 2) == [stone, grass]
}

test "a buried placement that was undone doesn't come back from under the next undo" {
  var world = meadow()
  world.place(by(ann, 1), at(0, 0, 0), stone)
  world.place(by(bob, 2), at(0, 0, 0), lava)
  expect world.undo(Selection { player: ann }).changes.count == 0
  expect world.undo(Selection { player: bob }).changes.count == 1
  expect strip(world, 1) == [grass]
}

test "someone else's block between two chosen ones is what shows" {
  var world = meadow()
  for (player, block) in [(bob, lava), (ann, stone), (bob, glass)] {
    world.place(by(player, 0), at(0, 0, 0), block)
  }

  world.undo(Selection { player: bob })
  expect strip(world, 1) == [stone]
}

test "a period includes both of its ends" {
  var world = meadow()
  for time in 0..4 { world.place(by(bob, time), at(time, 0, 0), lava) }
  expect world.undo(Selection { player: bob, period: Period { first: 2, last: 1 } }).changes.count
    == 0
  world.undo(Selection { player: bob, period: Period { first: 1, last: 2 } })
  expect strip(world, 4) == [lava, grass, grass, lava]
}

test "a region undoes only its part of an edit" {
  var world = meadow()
  world.fill(by(bob, 0), sized(4, 1, 1), lava)
  world.undo(Selection { player: bob, region: Region.new(at(1, -99, 0), at(2, 99, 0)) })
  expect strip(world, 4) == [lava, grass, grass, lava]
}

test "an undo doesn't cover what's placed after it, even in its period" {
  var world = meadow()
  world.place(by(bob, 5), at(0, 0, 0), lava)
  world.undo(Selection { player: bob })
  world.place(by(bob, 5), at(0, 0, 0), glass)
  world.place(by(ann, 6), at(0, 0, 0), stone)
  world.undo(Selection { player: ann })
  expect strip(world, 1) == [glass]
}

test "a preview lists the blocks that would differ, and changes none" {
  var world = meadow(), listed = List<(Cell, Block, Block)>()
  world.place(by(bob, 0), at(0, 0, 0), grass)
  world.place(by(bob, 0), at(17, 0, 0), lava)
  preview = world.preview(Selection { player: bob })
  preview.each((cell, before, after) => listed.push((cell, before, after)))
  expect preview.count == 1 and listed == [(at(17, 0, 0), lava, grass)]
  expect world.block_at(at(17, 0, 0)) == lava
}

test "the far corners of space and time can be undone" {
  var world = World.new()
  corners = [Region.everywhere().low, Region.everywhere().high]
  world.place(by(bob, Int.max_value()), corners[0], lava)
  world.fill(by(bob, Int.min_value()), Region.new(corners[1], corners[1]), Block.max_value())
  expect world.undo(Selection { player: bob }).changes.count == 2
  expect corners.all(cell => world.block_at(cell) == buildundo.air)
}

test "an undo can be reversed once" {
  var world = meadow()
  world.fill(by(bob, 0), sized(20, 1, 1), lava)
  world.place(by(ann, 1), at(1, 0, 0), stone)
  before = strip(world, 20)
  undo = world.undo(Selection { player: bob })
  expect world.reverse_undo(undo.id).count == 19 and strip(world, 20) == before
  expect world.reverse_undo(undo.id) fails NoSuchUndo { id: undo.id }
}

test "a late reversal keeps what was built after the undo" {
  var world = meadow()
  world.fill(by(bob, 0), sized(2, 1, 1), lava)
  undo = world.undo(Selection { player: bob })
  world.place(by(ann, 1), at(0, 0, 0), stone)
  world.reverse_undo(undo.id)
  expect strip(world, 2) == [stone, lava]

  // Ann built on grass, but Bob's lava is under her block now.
  world.undo(Selection { player: ann })
  expect strip(world, 2) == [lava, lava]
}

test "a placement that two undos chose is back once both are reversed" {
  var world = meadow()
  world.fill(by(bob, 0), sized(2, 1, 1), lava)
  wide = world.undo(Selection { player: bob })
  narrow = world.undo(Selection { player: bob, region: sized(1, 1, 1) })
  world.reverse_undo(wide.id)
  expect strip(world, 2) == [grass, lava]
  world.reverse_undo(narrow.id)
  expect strip(world, 2) == [lava, lava]
}

fn listed_cells(changes: Changes) -> List<Cell> {
  var cells = List<Cell>()
  changes.each((cell, _, _) => cells.push(cell))
  cells
}

test "chunks are listed oldest first, unless the region has fewer of them than the world" {
  var world = World.new()
  for cell in [at(0, 16, 0), at(17, 0, 0), at(0, 0, 0), at(16, 0, 0), at(99, 0, 0), at(0, 0, 99)] {
    world.place(by(if cell.x + cell.z == 99 { ann } else { bob }, 0), cell, lava)
  }

  expect listed_cells(world.preview(Selection { player: bob }))
    == [at(0, 16, 0), at(16, 0, 0), at(17, 0, 0), at(0, 0, 0)]
  undo = world.undo(Selection { player: bob, region: sized(32, 32, 1) })
  by_position = [at(0, 0, 0), at(16, 0, 0), at(17, 0, 0), at(0, 16, 0)]
  expect listed_cells(undo.changes) == by_position
  expect listed_cells(world.reverse_undo(undo.id)) == by_position
}

test "a long stay is undone whole, though its trail is read in batches" {
  var world = meadow()
  for time in 0..20_000 {
    world.place(by(bob, time), at(time % 20, 0, 0), Block(5 + time % 7))
  }

  before = strip(world, 20)
  late = world.undo(Selection { player: bob, period: Period { first: 20, last: 19_999 } })
  expect strip(world, 20) == List.filled_by(20, x => Block(5 + x % 7))
  whole = world.undo(Selection { player: bob })
  world.reverse_undo(late.id)
  expect strip(world, 20) == List.filled(20, grass)
  world.reverse_undo(whole.id)
  expect strip(world, 20) == before
}

test "a copy of a world has a history of its own" {
  var world = meadow()
  world.fill(by(bob, 0), sized(2, 1, 1), lava)
  var other = copy world
  undo = world.undo(Selection { player: bob })
  other.place(by(ann, 1), at(0, 0, 0), stone)
  expect strip(world, 2) == [grass, grass] and strip(other, 2) == [stone, lava]
  expect other.reverse_undo(undo.id) fails NoSuchUndo { id: undo.id }
}
