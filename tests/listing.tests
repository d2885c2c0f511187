import buildundo { ListedUndo, NoSuchUndo, Period, Player, Selection, UndoId, World }
import ./helpers { at, brick, by, field, sized }

fn ids(list: [ListedUndo]) -> List<Int> { list.map(item => Int(item.id)) }
fn counts(list: [ListedUndo]) -> List<Size?> { list.map(item => item.count) }

const corner = Selection {
  player: 7,
  period: Period { first: 1200, last: 1800 },
  region: sized(10, 1, 10),
}

fn field_with_three_undos() -> World {
  var world = field()
  for selection in [corner, Selection { player: 8 }, Selection { player: 7 }] {
    world.undo(selection)
  }

  world
}

test "a world with no undos lists none, even after a preview" {
  world = if each(false, true) { field() } else { World.new() }
  _ = world.preview(Selection { player: 7 })
  expect world.list_undos().is_empty() and world.list_undos_of(7).is_empty()
}

test "undos are listed newest first, for everyone or for one player" {
  world = field_with_three_undos()
  list = world.list_undos()
  expect ids(list) == [2, 1, 0] and counts(list) == [9900, 1, 99]
  expect list[2].selection == corner
  expect world.list_undos_of(7) == [list[0], list[2]]
  expect world.list_undos_of(8) == [list[1]]
  expect world.list_undos_of(9).is_empty()
}

test "an undo leaves the list when it's reversed, and a refusal leaves the list as it was" {
  var world = field_with_three_undos()
  expect world.reverse_undo(UndoId(0)).count == 0
  list = world.list_undos()
  expect ids(list) == [2, 1] and counts(list) == [9900, 1]

  expect world.reverse_undo(UndoId(0)) fails NoSuchUndo { id: UndoId(0) }
  expect world.list_undos() == list

  expect world.reverse_undo(UndoId(2)).count == 10_000
  expect ids(world.list_undos()) == [1] and world.list_undos_of(7).is_empty()
}

test "an undo keeps its count once it has been built over" {
  var world = field()
  world.undo(Selection { player: 7 })
  world.fill(by(9, 2000), sized(100, 1, 100), brick)
  expect ids(world.list_undos()) == [0] and counts(world.list_undos()) == [9999]
  expect world.reverse_undo(UndoId(0)).count == 0
  expect world.list_undos().is_empty()
}

test "an undo that chose nothing is listed as it was given" {
  var world = field()
  world.undo(Selection { player: 7, period: Period { first: 1800, last: 1200 } })
  world.undo(Selection { player: 9 })
  list = world.list_undos()
  expect ids(list) == [1, 0] and counts(list) == [0, 0]
  expect list[1].selection.period == Period { first: 1800, last: 1200 }
}

test "undos of the same selection are listed apart" {
  var world = field()
  for _ in 0..2 { world.undo(Selection { player: 7 }) }
  world.reverse_undo(UndoId(1))
  world.undo(Selection { player: 7 })
  expect ids(world.list_undos()) == [2, 0] and counts(world.list_undos()) == [0, 9999]
}

test "10,000 undos of 100 players are listed in order" {
  var world = World.new()
  for n in 0..10_000 {
    player = Player(n % 100)
    world.place(by(player, n), at(n, 0, 0), brick)
    world.undo(Selection { player, period: Period { first: n, last: n } })
  }

  expect ids(world.list_undos()) == List.filled_by(10_000, i => 9999 - i)
  expect world.list_undos().all(item => item.count == 1)
  expect ids(world.list_undos_of(7)) == List.filled_by(100, i => 9907 - 100 * i)
}

// The load makes undo 1 without undo 0, and there it changes 9,999 blocks.
test "a loaded undo has the count that it returned, and not what it would return now" {
  var world = field()
  save = world.take_full_save()
  for selection in [corner, Selection { player: 7 }] { world.undo(selection) }
  world.reverse_undo(UndoId(0))
  loaded = if each(false, true) {
    World.load([save, world.take_update()])
  } else {
    World.load([world.take_full_save()])
  }

  expect loaded.list_undos() == world.list_undos() and counts(loaded.list_undos()) == [9900]
}

test "a loaded count of 0 is still known" {
  var world = field()
  world.undo(Selection { player: 9 })
  expect counts(World.load([world.take_full_save()]).list_undos()) == [0]
}

test "asking for a list changes neither kind of piece" {
  var asked = field_with_three_undos(), idle = field_with_three_undos()
  _ = (asked.take_full_save(), idle.take_full_save())
  _ = (asked.list_undos(), asked.list_undos_of(7), asked.list_undos_of(9))
  expect asked.take_update() == idle.take_update()
  expect asked.take_full_save() == idle.take_full_save()
}
