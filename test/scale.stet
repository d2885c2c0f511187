// Makes huge edits and long histories, checks the rules on them and on their saves, and prints how
// long each step takes.

import buildundo { Block, Cell, Period, Player, Region, Selection, Stamp, World }
import random
import ./support/cells { any_cell, at, only, sized }
import ./support/checks { best_time, check, timed }
import ./support/worlds { reloaded, sample }

const griefer: Player = 1
const builder: Player = 2
const lava: Block = 4

// One of 16 kinds of block, with no pattern from cell to cell.
fn noise(cell: Cell, salt: Int) -> Block {
  var hash = u64.wrap(Int(cell.x) * 1_000_003 + Int(cell.y) * 10_007 + cell.z + (salt << 40))
  for _ in 0..2 { hash = (hash ^ (hash >> 31)) *% 0x9e37_79b9_7f4a_7c15 }
  Block(100 * salt + Int(hash >> 60))
}

fn check_history(world: World, changed: Size, max_bits: F64) {
  bits = F64(8 * world.history_bytes()) / F64(changed)
  Console.print("  history: {bits.to_fixed(2)} bits for each of {changed.with_commas()} cells")
  check(bits <= max_bits, "history is small")
}

// Checks an undo in a world, and in the one that it loads as.
fn check_undo_and_load(edit world: World, region: Region, expected: World) {
  var loaded = reloaded(edit world, region)
  check_undo(edit world, region, expected)
  check_undo(edit loaded, region, expected)
}

// Undoes the griefer and reverses that. `expected` is a world where only the others built.
fn check_undo(edit world: World, region: Region, expected: World) {
  before = sample(world, region)
  selection = Selection { player: griefer }
  preview = timed("preview", () => world.preview(selection))
  undo = timed("undo", () => world.undo(selection))
  check(preview.count == undo.changes.count, "the preview's count is right")
  check(sample(world, region) == sample(expected, region), "an undo equals a replay")
  reversal = timed("reverse", () => world.reverse_undo(undo.id))
  check(reversal.count == preview.count, "a reversal changes as many cells")
  check(sample(world, region) == before, "a reversal restores every block")
}

// The griefer makes one huge edit, and then a builder puts a wall through it.
fn huge_edit(
  title: Str,
  take world: World,
  region: Region,
  max_bits: F64,
  grief: fn(edit World, Stamp) -> Size,
) {
  Console.print(title)
  var expected = copy world
  changed = timed("record", () => grief(edit world, Stamp { player: griefer, time: 1 }))
  check_history(world, changed, max_bits)

  wall = Region.new(region.low, Cell { ..region.high, x: region.low.x + 2 })
  world.fill(Stamp { player: builder, time: 2 }, wall, lava)
  expected.fill(Stamp { player: builder, time: 2 }, wall, lava)
  check_undo_and_load(edit world, region, expected)
}

fn huge_edits() {
  sky = sized(2048, 256, 2048)
  huge_edit("A fill of empty space", World.new(), sky, 0.2, (edit world, stamp) => {
    world.fill(stamp, sky, lava)
  })

  land = sized(512, 256, 512)
  huge_edit("A sphere", World.new(), land, 0.6, (edit world, stamp) => {
    world.draw(stamp, land, (cell, _) => {
      (x, y, z) = (cell.x - 128, cell.y - 128, cell.z - 128)
      if x * x + y * y + z * z < 128 * 128 { lava } else { none }
    })
  })

  var ground = World.new()
  ground.lay_terrain(land, cell => noise(cell, 1))
  huge_edit("A fill over 16 kinds of ground", ground, land, 4.3, (edit world, stamp) => {
    world.fill(stamp, land, lava)
  })

  huge_edit("A paste of 16 kinds over 16 others", ground, land, 8.4, (edit world, stamp) => {
    world.draw(stamp, land, (cell, _) => noise(cell, 2))
  })
}

// Has 100 players place single blocks, one each tick. `is_kept` can leave some of them out.
fn crowd(region: Region, count: Size, is_kept: fn(Stamp) -> Bool) -> World {
  var world = World.new(), rng = random.new(2)
  for time in 0..count {
    stamp = Stamp { player: Player(rng.below(100)), time }
    (cell, block) = (any_cell(edit rng, region), Block(rng.below(50)))
    if is_kept(stamp) { world.place(stamp, cell, block) }
  }

  world
}

fn single_placements() {
  Console.print("Single placements by 100 players")
  (town, count) = (sized(256, 64, 256), 10_000_000)
  var world = timed("record", () => crowd(town, count, _ => true))
  check_history(world, count, 80.0)
  check_undo_and_load(edit world, town, crowd(town, count, stamp => stamp.player != griefer))
}

fn many_undos() {
  Console.print("100,000 placements in one chunk")
  plot = sized(16, 16, 16)
  var world = crowd(plot, 100_000, _ => true)
  timed("1,000 undos", () => {
    for player in 0..100 {
      for first in 50_000..100_000 by 5000 {
        world.undo(Selection {
          player: Player(player),
          period: Period { first, last: first + 4999 },
        })
      }
    }
  })

  expected = crowd(plot, 50_000, _ => true)
  check(sample(world, plot) == sample(expected, plot), "many undos equal a replay")
  _ = reloaded(edit world, plot)
}

// Each undo takes one cell out of every fill.
fn piled_undos() {
  Console.print("1,000 fills of one chunk")
  var world = World.new(), changed = 0
  for time in 0..1000 {
    changed += world.fill(Stamp { player: griefer, time }, sized(16, 16, 16), Block(1 + time % 5))
  }

  cells = List.filled_by(1000, i => at(i % 16, i / 256, i / 16 % 16))
  timed("1,000 undos of one cell", () => {
    for cell in cells {
      world.undo(Selection { player: griefer, region: Region.new(cell, cell) })
    }
  })

  check_history(world, changed, 0.6)
  _ = reloaded(edit world, sized(16, 16, 16))
  check(cells.all(cell => world.block_at(cell) == buildundo.air), "the chosen cells are cleared")
  rest = timed("an undo of the rest", () => world.undo(Selection { player: griefer }))
  check(rest.changes.count == 4096 - 1000, "the other cells were left")
}

fn update_after_huge_fill() {
  Console.print("A placement in a fill of a billion cells")
  var world = World.new()
  cells = world.fill(Stamp { player: griefer, time: 1 }, sized(1024, 1024, 1024), lava)
  save = world.take_full_save()
  world.place(Stamp { player: builder, time: 2 }, at(5, 0, 5), 3)
  update = world.take_update()
  Console.print("  full save: {save.size / 1000} KB, and update: {update.size} bytes")
  check(32 * save.size < cells, "a full save takes under a quarter of a bit for each cell")
  check(update.size < 1000, "an update goes by what happened")
  var loaded = World.load([save, update])
  undo = loaded.undo(Selection { player: griefer })
  check(undo.changes.count == 1_073_741_823, "the loaded fill is undone around the brick")
}

fn long_lists() {
  for players in [1, 100, 10_000] {
    Console.print("10,000 undos of {players.with_noun("player", "players")}, in a billion cells")
    var world = World.new()
    world.fill(Stamp { player: builder, time: -1 }, sized(1024, 1024, 1024), lava)
    for n in 0..10_000 {
      player = Player(n % players)
      world.place(Stamp { player, time: n }, at(n, 0, 0), 3)
      world.undo(Selection { player, period: only(n) })
    }

    all = best_time("list all", () => check(world.list_undos().size == 10_000, "all are listed"))
    own = best_time("list one player's", () => {
      check(world.list_undos_of(0).size == 10_000 / players, "that player's are listed")
    })

    check(max(all, own) < 50ms, "listing 10,000 undos takes under 50 ms")
  }
}

fn main() {
  huge_edits()
  single_placements()
  many_undos()
  piled_undos()
  update_after_huge_fill()
  long_lists()
}
