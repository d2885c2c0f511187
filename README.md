# buildundo
A shared block world that can undo one builder's old edits and keep everyone's later work. The host
of a building game sends its edits through a `World`. It can then choose a player, a period and a
region, preview the undo, apply it, and reverse it if that was a mistake.

Add it to a Stet program with `stet add PATH/TO/THIS/FOLDER games/buildundo`.

```stet
import games/buildundo { Cell, Period, Region, Selection, Stamp, World }

const grass = 1
const lava = 2
const brick = 3

fn main() {
  var world = World.new()
  field = Region.new(Cell { x: 0, y: 0, z: 0 }, Cell { x: 99, y: 0, z: 99 })
  world.lay_terrain(field, _ => grass)

  // Player 7 floods the field, and later player 8 builds on it.
  world.fill(Stamp { player: 7, time: 1400 }, field, lava)
  world.place(Stamp { player: 8, time: 1900 }, Cell { x: 5, y: 0, z: 5 }, brick)

  flood = Selection { player: 7, period: Period { first: 1200, last: 1800 }, region: field }
  Console.print("{world.preview(flood).count} blocks would change")  // 9999: the brick stays.

  undo = world.undo(flood)
  undo.changes.each((cell, _before, after) => {
    if cell == field.low { Console.print("tell the clients that the corner is now {after}") }
  })

  world.reverse_undo(undo.id)  // The lava is back.
}
```

demo/main.stet is a longer example, with pictures. `stet build demo/main.stet -o tmp/demo` builds it.

| Call | What it does |
|-|-|
| `lay_terrain(region, cell => block)` | Sets what was there before anyone built, without recording it. It fails with `AlreadyBuilt` if one of the cells has a placement. |
| `place(stamp, cell, block)` | Records and makes one placement. Breaking a block is placing `air`, which is 0. |
| `fill(stamp, region, block)` | Does that for a whole box, and returns how many cells changed. |
| `draw(stamp, region, (cell, block) => …)` | Does that for any shape or paste. Return none to leave a cell alone. |
| `block_at(cell)` | Returns what's there now. |
| `preview(selection)` | Returns the `Changes` that an undo would make: their `count`, and `each` one. |
| `undo(selection)` | Makes them, and returns them with an id. |
| `reverse_undo(id)` | Takes an undo back, at any later time. It fails with `NoSuchUndo` the second time. |
| `history_bytes()` | Returns about how much memory history takes. |

A block is any `u16`, a player any `u32` and a coordinate any `i32`. A time is an `Int` in your own
unit, and a coarse one, such as ticks or seconds, packs smaller. Regions and periods include both
ends. A selection that leaves one out means everywhere, or always. Record what the game does by
itself, such as flowing water, under a player number of its own.

Everything is in memory, and nothing is saved. Edits have no size limit, so check a region that a
player chose before you fill it. The blocks themselves take 8 KB for each chunk that isn't uniform.

## How it works
The world is cut into chunks of 16 × 16 × 16 cells. For each edit, a chunk's journal gets the mask of
the cells that it touched, with their new and old blocks packed by palette (core/patch.stet). An undo
sweeps the later masks to find the cells that are still the player's, and unpacks only what lies
under those (core/sweep.stet). It never rewrites history. It notes which placements to leave out, and
a reversal drops that note.

An optimized build of test/scale.stet measured these on one core of a server:

| Edit | Cells | History for each | To record | To undo |
|-|-:|-:|-:|-:|
| A fill of empty space | 1,074 million | 0.11 bits | 0.1 s | 0.7 s |
| A sphere | 9 million | 0.33 bits | 0.4 s | 0.01 s |
| A fill over 16 kinds of random ground | 67 million | 4.2 bits | 0.2 s | 0.4 s |
| A paste of 16 random kinds over 16 others | 67 million | 8.2 bits | 0.6 s | 0.4 s |
| Single placements by 100 players, with one undone | 10 million | 8.6 bytes | 2 s | 0.25 s |

An undo reads the whole journal of each chunk in its region that has been built in since its period
began. It also checks the placements that it meets against those chunks' earlier undos.

## What's proved, and what's tested
These parts are proved for every input:
- No two cells share a place in a chunk.
- Cutting a region down to one chunk keeps exactly its cells there, and each 64-bit word that's worked
  out for that box has exactly the box's cells. Going through the chunks and words is only tested.
- Given a word of placements and a list of undos, the sweep leaves out exactly the placements that
  one of them covers, by player, period, place and position in the journal. Keeping that list, and
  the rest of the sweep, are only tested.
- `Region.everywhere()` and `Period.always()` leave nothing out.

The main promises are only tested. Random runs of edits, undos and reversals are compared with a
plain replay (tests/model.tests), which checks that:
- An undo gives the world that a replay without the chosen placements would.
- A cell that someone else wrote last is never changed.
- Reversing an undo straight away restores every block.
- A preview changes nothing, and lists and counts exactly what the undo then changes.

That packed masks and blocks read back the same, and the size of history, are only tested too.
Indexes and sums that aren't proved are checked at run time.
