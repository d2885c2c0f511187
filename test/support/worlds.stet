// Compares worlds that are too large to read whole.

import buildundo { Block, Region, World }
import random
import ./cells { any_cell }
import ./checks { check, timed }

// The blocks at 200,000 cells of a region, which are the same cells each time.
pub fn sample(world: World, region: Region) -> List<Block> {
  var rng = random.new(1)
  List.filled_by(200_000, _ => world.block_at(any_cell(edit rng, region)))
}

// Returns the world that a full save loads as, once that has been checked against this one.
pub fn reloaded(edit world: World, region: Region) -> World {
  pieces = [timed("save", () => world.take_full_save())]
  loaded = timed("load", () => World.load(pieces))
  Console.print("  full save: {pieces[0].size / 1000} KB")
  check(pieces[0].size <= world.history_bytes() * 11 / 10, "a save is about as small as history")
  check(4 * loaded.history_bytes() <= 5 * world.history_bytes(), "a loaded history is as small")
  check(sample(loaded, region) == sample(world, region), "a load gives the same blocks")
  check(loaded.list_undos() == world.list_undos(), "a load gives the same list of undos")
  loaded
}
