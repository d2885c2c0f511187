// Compares `history_bytes`, which every test of size trusts, with the memory that the process
// really takes.

import buildundo { Block, Cell, Player, Region, Selection, Stamp, World }
import io
import random
import ./support/cells { any_cell, at, only, sized }
import ./support/checks { Broken, check }

const status_file = "/proc/self/status"
const town = sized(256, 64, 256)

fn resident_bytes() -> Int {
  status = io.read(status_file).utf8_lossy()
  line = status.lines().first_where(line => line.starts_with("RssAnon:"))
  1024 * (line?.words().get(1)?.to_int() else fail Broken { rule: "Linux reports RssAnon" })
}

// Runs a load on ground that already has each of its 16 kinds of block, so that only history grows.
// The world is returned to be kept, or the next load would reuse its memory.
fn measure(title: Str, land: Region, load: fn(edit World, edit random.Rng)) -> World {
  var world = World.new(), rng = random.new(1)
  world.lay_terrain(land, cell => Block(cell.x & 15))
  before = resident_bytes()
  load(edit world, edit rng)
  (taken, reported) = (resident_bytes() - before, world.history_bytes())
  ratio = F64(taken) / F64(reported)
  Console.print("{title}: {reported / 1000} KB reported, and {ratio.to_fixed(2)} times that taken")

  // The allocator keeps some of what growing lists let go, and room that's never touched isn't
  // resident.
  check(0.8 <= ratio <= 1.4, "history_bytes is near the truth")
  world
}

fn scatter(edit world: World, edit rng: random.Rng, players: Size, count: Size) {
  for time in 0..count {
    cell = any_cell(edit rng, town)
    world.place(Stamp { player: Player(rng.below(players)), time }, cell, Block(rng.below(16)))
  }
}

fn main() {
  if not io.exists(status_file) {
    return io.save("{Env.get("SKIP_FILE") else "tmp/skipped"}", "only Linux has {status_file}")
  }

  var worlds = List<World>()
  worlds.push(measure("Pastes", town, (edit world, edit rng) => {
    for time in 0..10 {
      world.draw(Stamp { player: 1, time }, town, (_, _) => Block(rng.below(16)))
    }
  }))

  worlds.push(measure("Fills", town, (edit world, edit _) => {
    for time in 0..2000 {
      world.fill(Stamp { player: 1, time }, town, Block(time % 16))
    }
  }))

  worlds.push(measure("Placements", town, (edit world, edit rng) => {
    scatter(edit world, edit rng, 100, 4_000_000)
  }))

  worlds.push(measure("Many players", town, (edit world, edit rng) => {
    scatter(edit world, edit rng, 200_000, 1_000_000)
  }))

  worlds.push(measure("Undos of slices", town, (edit world, edit _) => {
    for time in 0..300 {
      world.fill(Stamp { player: 1, time }, town, Block(time % 16))
    }

    for x in 0..128 {
      world.undo(Selection { player: 1, region: Region.new(at(2 * x, 0, 0), at(2 * x, 63, 255)) })
    }
  }))

  worlds.push(measure("Many undos", town, (edit world, edit rng) => {
    for time in 0..200_000 {
      player = Player(time % 1000)
      corner = at(2 * rng.below(128), rng.below(64), rng.below(256))
      world.fill(Stamp { player, time }, Region.new(corner, Cell { ..corner, x: corner.x + 1 }), 1)
      world.undo(Selection { player, period: only(time), region: Region.new(corner, corner) })
    }
  }))

  // One edit in 500 stands, so each page of the journals has a mask.
  worlds.push(measure("Piles of undone edits", town, (edit world, edit rng) => {
    for time in 0..8000 {
      for n in 0..500 {
        cell = any_cell(edit rng, sized(64, 64, 64))
        world.place(Stamp { player: Player(Int(n == 0)), time }, cell, 1)
      }

      world.undo(Selection { player: 0, period: only(time) })
    }
  }))

  // The last fill leaves each chunk uniform, so only history needs all those kinds. This comes
  // last, since a later load would reuse what its palettes let go as they grew.
  worlds.push(measure("Pastes of many kinds", town, (edit world, edit rng) => {
    for time in 0..3 {
      world.draw(Stamp { player: 1, time }, town, (_, _) => Block.wrap(rng.next()))
    }

    world.fill(Stamp { player: 1, time: 3 }, town, 0)
  }))
}
