// Later versions have to load today's pieces. Those in format1/ and format2/ were written by those
// versions of the format, from the calls below, and use every form of mask, codes and call. Never
// write them again.

import buildundo { Block, Cell, ListedUndo, Period, Player, Region, Selection, UndoId, World }
import ./helpers { at, by, noise }

// The full save has a build at 0, and the update has one at -64.
const full_save: [u8] = embed "format1/full_save"
const update: [u8] = embed "format1/update"

// This full save is of the one above with a build at -64, so only some of its undos have counts.
// The update has a build at 64.
const full_save_2: [u8] = embed "format2/full_save"
const update_2: [u8] = embed "format2/update"

// Builds in the four chunks from `x` on.
fn build(edit world: World, x: Int) {
  (ground, sky) = (box(x, 0, 16, 2), box(x + 16, 0, 16, 16))
  world.lay_terrain(ground, cell => noise(cell, 5))
  world.lay_terrain(box(x + 32, 0, 16, 3), cell => noise(cell, 60_000))
  world.fill(by(1, Int.min_value()), box(x, 1, 64, 1), 7)
  world.draw(by(2, 5), ground, (cell, block) => if noise(cell, 64) == 100 { 9 } else { block })
  world.draw(by(2, 6), ground, (_, block) => block)
  world.draw(by(3, 7), sky, (cell, _) => if noise(cell, 50) == 100 { 8 } else { none })
  world.draw(by(3, 8), sky, (cell, _) => if cell.x & 15 == cell.z {
    Block(cell.y / 8)
  } else {
    none
  })

  world.draw(by(3, 9), sky, (cell, _) => if cell == sky.high { 4 } else { none })
  world.draw(by(1, 9), box(x + 32, 0, 16, 1), (cell, _) => {
    pick = Int(noise(cell, 3)) - 100
    noise(at(x + 32 + 5 * pick, pick, 7 * pick), 60_000)
  })

  mistake = world.undo(Selection { player: 1 })
  for i in 0..400 {
    world.place(by(4, 1000 * i), at(x + i % 64, 2, i / 64), Block(i % 3))
  }

  world.reverse_undo(mistake.id)
  world.undo(Selection { player: 4, period: Period { first: 0, last: 99_000 } })
  world.undo(Selection { player: 1, region: box(x + 8, 0, 16, 16) })
}

fn box(x: Int, y: Int, width: Int, height: Int) -> Region {
  Region.new(at(x, y, 0), at(x + width - 1, y + height - 1, 15))
}

fn built_at(places: [Int]) -> World {
  var world = World.new()
  for x in places { build(edit world, x) }
  world
}

// Every change from reversing each undo, and then from undoing each player.
fn unwound(take world: World, ids: [Int]) -> List<(Cell, Block, Block)> {
  var found = List<(Cell, Block, Block)>()
  for id in ids {
    world.reverse_undo(UndoId(id)).each((cell, before, after) => found.push((cell, before, after)))
  }

  for player in reverse 1..5 {
    undo = world.undo(Selection { player: Player(player) })
    expect undo.id == UndoId(ids[ids.size - 1] + 5 - player)
    undo.changes.each((cell, before, after) => found.push((cell, before, after)))
  }

  found
}

// `ids` has the undos that haven't been reversed.
fn expect_same(loaded: World, original: World, ids: [Int]) {
  for x in -64..128 {
    for y in 0..16 {
      for z in 0..16 {
        expect loaded.block_at(at(x, y, z)) == original.block_at(at(x, y, z))
      }
    }
  }

  expect unwound(loaded, ids) == unwound(original, ids)
}

// Undos 1 and 2 are the ones in format 1's full save.
fn without_old_counts(list: [ListedUndo]) -> List<ListedUndo> {
  list.map(item => if Int(item.id) <= 2 { ListedUndo { ..item, count: none } } else { item })
}

test "the pieces of format 1 load as the world that gave them" {
  expect_same(World.load([full_save.list(), update.list()]), built_at([0, -64]), [1, 2, 4, 5])
}

test "the pieces of format 2 load as the world that gave them" {
  (loaded, original) = (World.load([full_save_2.list(), update_2.list()]), built_at([0, -64, 64]))
  expect_same(loaded, original, [1, 2, 4, 5, 7, 8])
  expect loaded.list_undos() == without_old_counts(original.list_undos())
}

test "undos from a full save of format 1 have no count, however they're saved again" {
  var original = built_at([0, -64]), loaded = World.load([full_save.list(), update.list()])
  expect original.undo(Selection { player: 3 }).changes.count > 0
  loaded.undo(Selection { player: 3 })

  expected = without_old_counts(original.list_undos())
  expect expected.map(item => Int(item.id)) == [6, 5, 4, 2, 1]
  expect loaded.list_undos() == expected
  expect World.load([full_save.list(), update.list(), loaded.take_update()]).list_undos()
    == expected
  expect World.load([loaded.take_full_save()]).list_undos() == expected
}
