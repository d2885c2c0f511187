// Histories that once stalled a game or a load, at their full size, with their answers and limits.

import buildundo { Block, Cell, Period, Player, Region, Selection, Stamp, Undo, UndoId, World, air }
import random
import ../../test/support/cells { any_cell, only, sized }
import ../../test/support/checks { check }

const plot = sized(30, 30, 30)
const plot_cells = 27_000

fn blocks_of(world: World, region: Region) -> List<Block> {
  var blocks = List<Block>()
  for y in 0..=region.high.y {
    for z in 0..=region.high.z {
      for x in 0..=region.high.x { blocks.push(world.block_at(Cell { x, y, z })) }
    }
  }

  blocks
}

fn check_plot(world: World, expected: Block) {
  check(blocks_of(world, plot).all(block => block == expected), "the plot is block {expected}")
}

fn check_reversal(edit world: World, id: Int, expected: Block) {
  check(world.reverse_undo(UndoId(id)).count == plot_cells, "reversing id {id} changes the plot")
  check_plot(world, expected)
}

fn undo_at(edit world: World, player: Player, time: Int) -> ignorable Undo {
  world.undo(Selection { player, period: only(time) })
}

fn check_time(title: Str, start: MonotonicTime, limit: Duration) {
  taken = Clock.monotonic() - start
  Console.print("{title}: {taken.ms()} ms")
  check(taken < limit, "{title} takes under {limit}")
}

fn loaded_within(take world: World, title: Str, limit: Duration) -> World {
  save = world.take_full_save()
  start = Clock.monotonic()
  loaded = World.load([save])
  check_time("{title}, loading", start, limit)
  loaded
}

// An old undo is reversed after many rounds have been built and undone on top of it.
fn late_reversal(rounds: Size, build: fn(edit World, Stamp)) -> World {
  var world = World.new()
  world.fill(Stamp { player: 1, time: 0 }, plot, 1)
  undo_at(edit world, 1, 0)
  for time in 1..=rounds {
    build(edit world, Stamp { player: 2, time })
    undo_at(edit world, 2, time)
  }

  world.reverse_undo(UndoId(0))
  world
}

fn late_reversal_under_fills() {
  saved = late_reversal(30_000, (edit world, stamp) => { world.fill(stamp, plot, 2) })
  var loaded = loaded_within(saved, "A late reversal under fills", 1s)
  check_plot(loaded, 1)
  check(loaded.list_undos().size == 30_000, "every round's undo is listed")
  check_reversal(edit loaded, 30_000, 2)
}

fn late_reversal_under_placements() {
  var rng = random.new(1)
  saved = late_reversal(10_000, (edit world, stamp) => {
    for _ in 0..1000 { world.place(stamp, any_cell(edit rng, plot), 2) }
  })

  check_plot(loaded_within(saved, "A late reversal under placements", 5s), 1)
}

fn undos_under_a_fill() {
  var world = World.new()
  for time in 1..=10_000 {
    world.fill(Stamp { player: 2, time }, plot, Block(2 + time % 5))
  }

  world.fill(Stamp { player: 1, time: 10_001 }, plot, 1)
  for time in reverse 1..=10_000 {
    check(undo_at(edit world, 2, time).changes.count == 0, "a buried fill counts 0")
  }

  var loaded = loaded_within(world, "Undos under a fill", 1s)
  last = loaded.undo(Selection { player: 1 })
  check(last.id == UndoId(10_000) and last.changes.count == plot_cells, "the last fill is undone")
  check_plot(loaded, air)
}

fn arena() {
  var world = World.new()
  start = Clock.monotonic()
  for time in 1..=10_000 {
    world.fill(Stamp { player: 1, time }, plot, 1)
    world.fill(Stamp { player: 2, time }, plot, 2)
    check(undo_at(edit world, 1, time).changes.count == 0, "the lower fill counts 0")
    check(undo_at(edit world, 2, time).changes.count == plot_cells, "the upper fill is undone")
  }

  check_time("An arena", start, 1s)
  var both: List<World> = [loaded_within(world, "An arena", 1s), world]
  for edit played in both {
    check_plot(played, air)
    check_reversal(edit played, 19_998, 1)
    check_reversal(edit played, 19_999, 2)
  }
}

fn newest_first() {
  var world = World.new()
  start = Clock.monotonic()
  for time in 1..=10_000 {
    world.fill(Stamp { player: 1, time }, plot, Block(1 + time % 5))
  }

  for time in reverse 1..=10_000 {
    check(undo_at(edit world, 1, time).changes.count == plot_cells, "the top fill is undone")
  }

  check_time("Undoing newest first", start, 1s)
  var both: List<World> = [loaded_within(world, "Undoing newest first", 1s), world]
  for edit played in both {
    check_plot(played, air)
    check_reversal(edit played, 4997, 4)
  }
}

// Each of a player's many earlier undos was of a box, from its time on.
fn reversal_among_endless_undos() {
  town = sized(256, 64, 256)
  var world = World.new(), rng = random.new(1)
  for time in 0..100_000 {
    for _ in 0..100 {
      world.place(Stamp { player: 1, time }, any_cell(edit rng, town), Block(rng.below(16)))
    }

    region = Region.new(any_cell(edit rng, town), any_cell(edit rng, town))
    world.undo(Selection {
      player: 1,
      period: Period { first: time, last: Int.max_value() },
      region,
    })
  }

  before = blocks_of(world, town)
  undo = world.undo(Selection { player: 1 })
  start = Clock.monotonic()
  reversal = world.reverse_undo(undo.id)
  check_time("A reversal among endless undos", start, 5s)
  check(reversal.count == undo.changes.count, "the reversal has its undo's count")
  check(blocks_of(world, town) == before, "the reversal restores every block")
}

fn main() {
  undos_under_a_fill()
  newest_first()
  arena()
  late_reversal_under_fills()
  late_reversal_under_placements()
  reversal_among_endless_undos()
}
