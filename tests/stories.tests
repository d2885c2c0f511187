// Short games in which several rules meet, with every answer worked out by hand.

import buildundo {
  AlreadyBuilt, BadPiece, Block, NoSuchUndo, Period, Region, Selection, UndoId, World,
}
import ./helpers { at, by, sized }

// Some of the row, which is the ten cells along the x axis.
fn cells(first: Int, last: Int) -> Region { Region.new(at(first, 0, 0), at(last, 0, 0)) }

fn row(world: World) -> List<Block> { List.filled_by(10, x => world.block_at(at(x, 0, 0))) }

fn filled_row(time: Int = 1) -> World {
  var world = World.new()
  world.fill(by(1, time), cells(0, 9), 1)
  world
}

// Makes an undo, and returns its id and its count.
fn undo(edit world: World, selection: Selection) -> (Int, Size) {
  made = world.undo(selection)
  (Int(made.id), made.changes.count)
}

fn restart_if(is_wanted: Bool, edit world: World) {
  if is_wanted { world = World.load([world.take_full_save()]) }
}

test "undos that cut one fill are reversed in any order, with or without restarts" {
  restarts = each(false, true)
  var world = filled_row()
  restart_if(restarts, edit world)
  expect undo(edit world, Selection { player: 1, region: cells(0, 5) }) == (0, 6)
  restart_if(restarts, edit world)
  expect undo(edit world, Selection { player: 1, region: cells(4, 7) }) == (1, 2)
  restart_if(restarts, edit world)
  expect world.reverse_undo(UndoId(0)).count == 4
  restart_if(restarts, edit world)
  expect row(world) == [1, 1, 1, 1, 0, 0, 0, 0, 1, 1]
  expect undo(edit world, Selection { player: 1 }) == (2, 6)
  restart_if(restarts, edit world)
  expect world.reverse_undo(UndoId(1)).count == 0
  restart_if(restarts, edit world)
  expect world.reverse_undo(UndoId(2)).count == 10
  restart_if(restarts, edit world)
  expect row(world) == List.filled(10, Block(1))
}

test "terrain that's laid beside a pile of undone fills comes back from under later work" {
  var world = World.new()
  for time in 1..=1000 {
    world.fill(by(1, time), sized(4, 4, 4), 1)
    selection = Selection { player: 1, period: Period { first: time, last: time } }
    expect world.undo(selection).changes.count == 64
  }

  world.lay_terrain(cells(9, 9), _ => 7)
  expect world.lay_terrain(cells(0, 0), _ => 7) fails AlreadyBuilt { cell: at(0, 0, 0) }
  world.place(by(2, 1001), at(9, 0, 0), 2)
  world.place(by(3, 1002), at(9, 0, 0), 3)
  expect undo(edit world, Selection { player: 2 }) == (1000, 0)
  expect world.undo(Selection { player: 3 }).changes.count == 1 and row(world)[9] == 7
  expect world.reverse_undo(UndoId(1000)).count == 1 and row(world)[9] == 2
}

test "a brush that returns the block it's shown takes the cell" {
  var world = filled_row()
  expect world.draw(by(2, 2), cells(0, 9), (cell, block) => if cell.x <= 3 { block } else { none })
    == 0
  expect world.undo(Selection { player: 1 }).changes.count == 6
  expect row(world) == [1, 1, 1, 1, 0, 0, 0, 0, 0, 0]
  expect world.undo(Selection { player: 2 }).changes.count == 4
  expect row(world) == List.filled(10, buildundo.air)
}

test "an undo spares what was built after its preview" {
  var world = filled_row()
  expect world.preview(Selection { player: 1 }).count == 10
  world.place(by(2, 2), at(3, 0, 0), 2)
  expect world.undo(Selection { player: 1 }).changes.count == 9 and row(world)[3] == 2
}

test "an undo after the last piece is lost, and its id is given out again" {
  var world = filled_row()
  world.place(by(2, 2), at(3, 0, 0), 2)
  save = world.take_full_save()
  expect undo(edit world, Selection { player: 2 }) == (0, 1)

  var loaded = World.load([save])
  expect loaded.list_undos() == []
  expect loaded.reverse_undo(UndoId(0)) fails NoSuchUndo { id: UndoId(0) }
  expect undo(edit loaded, Selection { player: 1 }) == (0, 9)
}

test "two worlds' pieces mix only if the worlds did exactly the same" {
  var twin = filled_row(), later = filled_row(time: 2), world = filled_row()
  _ = world.take_full_save()
  world.place(by(2, 2), at(3, 0, 0), 2)
  update = world.take_update()
  expect row(World.load([twin.take_full_save(), update])) == [1, 1, 1, 2, 1, 1, 1, 1, 1, 1]
  expect World.load([later.take_full_save(), update]) fails BadPiece {
    index: 1,
    reason: :out_of_place,
  }
}
