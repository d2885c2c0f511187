import buildundo {
  AlreadyBuilt, BadPiece, Block, Cell, Changes, NeverSaved, NoSuchUndo, Period, Region, Selection,
  UndoId, World, air,
}
import ./helpers { at, brick, by, field, grass, lava, sized }

fn reloaded(take world: World) -> World { World.load([world.take_full_save()]) }

fn listed(changes: Changes) -> List<(Cell, Block, Block)> {
  var found = List<(Cell, Block, Block)>()
  changes.each((cell, before, after) => found.push((cell, before, after)))
  found
}

test "a loaded world has its blocks, and its edits can be undone" {
  var world = reloaded(field())
  expect world.block_at(at(0, 0, 0)) == lava and world.block_at(at(5, 0, 5)) == brick
  expect world.preview(Selection { player: 7, period: Period { first: 1401, last: 1800 } }).count
    == 0

  flood = Selection { player: 7, period: Period { first: 1400, last: 1400 } }
  expect world.preview(flood).count == 9999
  expect world.undo(flood).changes.count == 9999
  for x in 0..100 {
    for z in 0..100 {
      expect world.block_at(at(x, 0, z)) == if (x, z) == (5, 5) { brick } else { grass }
    }
  }

  expect world.undo(Selection { player: 8 }).changes.count == 1
  expect world.block_at(at(5, 0, 5)) == grass
}

test "undos keep their ids, and don't cover what was built after them" {
  var original = field()
  original.reverse_undo(original.undo(Selection { player: 8 }).id)
  corner = original.undo(Selection { player: 7, region: sized(10, 1, 10) })
  expect corner.id == UndoId(1) and corner.changes.count == 99
  original.place(by(7, 1400), at(0, 0, 0), brick)

  var world = reloaded(original)
  expect [0, 1, 10].map(x => world.block_at(at(x, 0, 0))) == [brick, grass, lava]
  expect world.reverse_undo(UndoId(0)) fails NoSuchUndo { id: UndoId(0) }
  expect world.reverse_undo(UndoId(1)).count == 98
  expect world.block_at(at(0, 0, 0)) == brick and world.block_at(at(5, 0, 5)) == brick
  expect world.undo(Selection { player: 8 }).id == UndoId(2)
}

test "edits and chunks keep the order that they were recorded in, whatever their times" {
  var original = World.new()
  for (x, time) in [(40, 9), (0, 8), (20, 7)] { original.place(by(1, time), at(x, 0, 0), brick) }
  original.place(by(2, 1), at(20, 0, 0), brick)

  var world = reloaded(original)
  expect listed(world.undo(Selection { player: 1 }).changes)
    == [(at(40, 0, 0), brick, air), (at(0, 0, 0), brick, air)]
  expect world.undo(Selection { player: 2 }).changes.count == 1
  expect world.block_at(at(20, 0, 0)) == air
}

// The region has three chunks, which is fewer than the world has by the save, but not at the undo.
test "a reversal lists its chunks in the order that its undo did" {
  var original = World.new()
  for x in [40, 0] { original.place(by(1, 0), at(x, 0, 0), brick) }
  undo = original.undo(Selection { player: 1, region: sized(48, 1, 1) })
  original.lay_terrain(Region.new(at(0, 16, 0), at(99, 16, 0)), _ => grass)

  var world = reloaded(original)
  expect listed(world.reverse_undo(undo.id))
    == [(at(40, 0, 0), air, brick), (at(0, 0, 0), air, brick)]
}

test "an undo of a player who hadn't built yet stays empty" {
  var original = World.new()
  early = original.undo(Selection { player: 1 })
  stranger = original.undo(Selection { player: 2 })
  original.place(by(1, 0), at(0, 0, 0), brick)

  var world = reloaded(original)
  expect world.block_at(at(0, 0, 0)) == brick
  expect world.reverse_undo(early.id).count == 0 and world.reverse_undo(stranger.id).count == 0
}

test "a new world gives no update, but its full save loads as air and does" {
  var original = World.new()
  expect original.take_update() fails NeverSaved {}
  var world = reloaded(original)
  _ = world.take_update()
  expect world.block_at(at(0, 0, 0)) == air and world.undo(Selection { player: 1 }).id == UndoId(0)
}

test "an empty piece, or one with a byte added, is damaged" {
  var world = field()
  bytes = each(List<u8>(), world.take_full_save() + [0])
  expect World.load([bytes]) fails BadPiece { index: 0, reason: :damaged }
}

// A full save of the field, and then an update after terrain, an undo, its reversal and nothing.
fn field_pieces() -> [List<u8>; 5] {
  var world = field()
  s = world.take_full_save()
  world.lay_terrain(Region.new(at(100, 0, 0), at(100, 0, 0)), _ => grass)
  a = world.take_update()
  undo = world.undo(Selection { player: 7 })
  b = world.take_update()
  world.reverse_undo(undo.id)
  [s, a, b, world.take_update(), world.take_update()]
}

test "a load gives the world as it was at its last piece" {
  [s, a, b, c, d] = field_pieces()
  var world = World.load([s])
  expect world.block_at(at(100, 0, 0)) == air and world.block_at(at(0, 0, 0)) == lava

  world = World.load([s, a])
  expect world.block_at(at(100, 0, 0)) == grass and world.block_at(at(0, 0, 0)) == lava

  world = World.load([s, a, b])
  expect world.block_at(at(0, 0, 0)) == grass
  expect world.lay_terrain(sized(1, 1, 1), _ => grass) fails AlreadyBuilt { cell: at(0, 0, 0) }
  expect world.reverse_undo(UndoId(0)).count == 9999

  world = World.load([s, a, b, c, d])
  expect world.block_at(at(0, 0, 0)) == lava
  expect world.reverse_undo(UndoId(0)) fails NoSuchUndo { id: UndoId(0) }
  expect world.undo(Selection { player: 7 }).id == UndoId(1)
}

test "a gap, a repeat or a missing full save is out of place" {
  [s, a, b, c, d] = field_pieces()
  expect World.load([]) fails BadPiece { index: 0, reason: :out_of_place }
  expect World.load([a]) fails BadPiece { index: 0, reason: :out_of_place }
  expect World.load([s, b]) fails BadPiece { index: 1, reason: :out_of_place }
  expect World.load([s, s]) fails BadPiece { index: 1, reason: :out_of_place }
  expect World.load([s, a, a]) fails BadPiece { index: 2, reason: :out_of_place }
  expect World.load([s, a, b, c, d, d]) fails BadPiece { index: 5, reason: :out_of_place }
}

test "a half-written update is damaged, and the first bad piece is the one that's named" {
  [s, a, b, c, _] = field_pieces()
  half = b[..b.size / 2].list()
  expect World.load([s, a, half]) fails BadPiece { index: 2, reason: :damaged }
  expect World.load([s, a, half, c]) fails BadPiece { index: 2, reason: :damaged }
  expect World.load([s, c, half]) fails BadPiece { index: 1, reason: :out_of_place }
}

test "a piece with any one byte changed is refused by name" {
  (index, flips) = (each(0, 1), each(u8(1), 0x80, 0xff))
  var pieces = field_pieces()[..2].list()
  for at in 0..pieces[index].size {
    pieces[index][at] ^= flips
    expect World.load(pieces) fails BadPiece { index, reason: :damaged }
    pieces[index][at] ^= flips
  }
}

test "a loaded world's updates follow its last piece, and don't mix with the original's" {
  [s, a, b, c, _] = field_pieces()
  var world = World.load([s, a])
  world.place(by(9, 2000), at(1, 0, 1), brick)
  e = world.take_update()

  again = World.load([s, a, e])
  expect again.block_at(at(1, 0, 1)) == brick and again.block_at(at(0, 0, 0)) == lava
  expect World.load([s, a, e, c]) fails BadPiece { index: 3, reason: :out_of_place }
  expect World.load([s, a, b, e]) fails BadPiece { index: 3, reason: :out_of_place }
}

test "an update follows only the last full save, even if nothing happened since the one before" {
  var world = field()
  (first, second) = (world.take_full_save(), world.take_full_save())
  next = world.take_update()
  _ = World.load([second, next])
  expect World.load([first, next]) fails BadPiece { index: 1, reason: :out_of_place }
}

test "a full save takes in the update that was waiting" {
  var world = field()
  _ = world.take_full_save()
  world.undo(Selection { player: 8 })
  var loaded = World.load([world.take_full_save(), world.take_update()])
  expect loaded.undo(Selection { player: 8 }).id == UndoId(1)
}

test "calls that are refused or change nothing leave an update empty" {
  var world = field(), idle = field()
  _ = (world.take_full_save(), idle.take_full_save())
  expect world.lay_terrain(sized(200, 1, 1), _ => grass) fails AlreadyBuilt { .. }
  expect world.reverse_undo(UndoId(0)) fails NoSuchUndo { .. }
  _ = world.preview(Selection { player: 7 })
  world.draw(by(1, 0), sized(99, 9, 9), (_, _) => none)
  expect world.take_update() == idle.take_update()
}
