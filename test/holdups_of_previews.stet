// Earlier undos mustn't hold up a preview. In each round here a fill is undone inside an arena,
// whose edge goes through the chunk. A preview is then timed against a world that has only the
// fills.

import buildundo { Block, Player, Selection, Stamp, World }
import ./support/cells { only, sized }
import ./support/checks { best_time, check }
import ./support/worlds { reloaded }

const griefer: Player = 1
const lava: Block = 4

fn main() {
  Console.print("20,000 fills of one chunk, each with half of it undone")
  var world = World.new(), uncut = World.new()
  for time in 0..20_000 {
    world.fill(Stamp { player: griefer, time }, sized(16, 16, 16), lava)
    uncut.fill(Stamp { player: griefer, time }, sized(16, 16, 16), lava)
    world.undo(Selection { player: griefer, period: only(time), region: sized(8, 16, 16) })
  }

  stay = Selection { player: griefer }
  usual = best_time("preview without the undos", () => { _ = uncut.preview(stay) })
  taken = best_time("preview", () => { _ = world.preview(stay) })
  check(taken < usual * 30, "earlier undos don't hold up a preview")
  _ = reloaded(edit world, sized(16, 16, 16))
}
