# buildundo
A shared block world that can undo one builder's old edits and keep everyone's later work. The host
of a building game sends its edits through a `World`. It can then choose a player, a period and a
region, preview the undo, apply it, and reverse it if that was a mistake.

Add it to a Stet program with `stet add PATH/TO/THIS/FOLDER games/buildundo`.

```stet
import games/buildundo { Cell, Period, Region, Selection, Stamp, World }

const grass = 1
const lava = 2
const brick = 3

fn main() {
  var world = World.new()
  field = Region.new(Cell { x: 0, y: 0, z: 0 }, Cell { x: 99, y: 0, z: 99 })
  world.lay_terrain(field, _ => grass)

  // Player 7 floods the field, and later player 8 builds on it.
  world.fill(Stamp { player: 7, time: 1400 }, field, lava)
  world.place(Stamp { player: 8, time: 1900 }, Cell { x: 5, y: 0, z: 5 }, brick)

  flood = Selection { player: 7, period: Period { first: 1200, last: 1800 }, region: field }
  Console.print("{world.preview(flood).count} blocks would change")  // 9999: the brick stays.

  undo = world.undo(flood)
  undo.changes.each((cell, _before, after) => {
    if cell == field.low { Console.print("tell the clients that the corner is now {after}") }
  })

  world.reverse_undo(undo.id)  // The lava is back.
}
```

demo/main.stet is a longer example, with pictures. `stet build demo/main.stet -o tmp/demo` builds it.

| Call | What it does |
|-|-|
| `lay_terrain(region, cell => block)` | Sets what was there before anyone built, without recording it. It fails with `AlreadyBuilt` if one of the cells has a placement. |
| `place(stamp, cell, block)` | Records and makes one placement. Breaking a block is placing `air`, which is 0. |
| `fill(stamp, region, block)` | Does that for a whole box, and returns how many cells changed. |
| `draw(stamp, region, (cell, block) => …)` | Does that for any shape or paste. Return none to leave a cell alone. |
| `block_at(cell)` | Returns what's there now. |
| `preview(selection)` | Returns the `Changes` that an undo would make: their `count`, and `each` one. |
| `undo(selection)` | Makes them, and returns them with an id. |
| `reverse_undo(id)` | Takes an undo back, at any later time. It fails with `NoSuchUndo` the second time. |
| `history_bytes()` | Returns about how much memory history takes. |

A block is any `u16`, a player any `u32` and a coordinate any `i32`. A time is an `Int` in your own
unit, and a coarse one, such as ticks or seconds, packs smaller. Regions and periods include both
ends. A selection that leaves one out means everywhere, or always. Record what the game does by
itself, such as flowing water, under a player number of its own.

Everything is in memory, and nothing is saved. Edits have no size limit, so check a region that a
player chose before you fill it. The blocks themselves take 512 bytes a chunk for each bit of its
palette, or none if it's uniform. Each chunk also takes about 220 bytes, and each player about 160.

A preview, undo or reversal of more than 16 chunks, or from a long history, uses several cores if
there are any. The answers are the same either way, and your closures only run on your own thread.

## How it works
The world is cut into chunks of 16 × 16 × 16 cells. A chunk has a palette, and holds its cells' codes
as one mask for each bit (core/planes.stet), so that edits work on whole words. For each edit, its
journal gets the mask of the cells that were touched, with their new and old codes packed
(core/journal.stet, core/patch.stet). Who made the edit and when goes in that player's trail
(core/trail.stet).

An undo reads the player's trail to find the entries that it chooses. In each of their chunks, it
sweeps the later masks to find the cells that are still the player's, and unpacks only what lies
under those (core/sweep.stet). It never rewrites what was recorded. It marks the entries to leave out,
and a reversal takes the marks away.

## Speed
These are from optimized builds on four cores of a shared server, where times vary by a fifth.

bench/month.stet is a busy host's month. It takes about 5.5 s and 370 MB, or 7 s on one core:

| Part | Time |
|-|-:|
| Terrain of 67 million cells | 0.1 s |
| 10 million placements and 20 million reads, which mostly wait for memory | 2.9 s |
| 20,000 fills, and three of over 100 million cells | 0.9 s |
| 2,000 spheres and pastes | 0.6 s |
| 300 previews and undos of an afternoon or a whole stay, and the undo of one huge fill | 0.5 s |
| 3,000 undos of a few edits, and all the reversals | 0.1 s |
| Listing 121 million changes | 0.4 s |

test/scale.stet measures huge edits:

| Edit | Cells | History for each | To record | To undo |
|-|-:|-:|-:|-:|
| A fill of empty space | 1,074 million | 0.10 bits | 0.07 s | 0.07 s |
| A sphere | 9 million | 0.35 bits | 0.1 s | 0.002 s |
| A fill over 16 kinds of random ground | 67 million | 4.2 bits | 0.03 s | 0.03 s |
| A paste of 16 random kinds over 16 others | 67 million | 8.3 bits | 0.3 s | 0.04 s |
| Placements at random by 100 players, with one undone | 10 million | 9.9 bytes | 2 s | 0.02 s |

bench/unusual.stet times loads of other shapes. slow/same_answers.sh checks that both benchmarks still
get the answers that they got before the package was tuned.

## What's proved, and what's tested
These parts are proved for every input:
- No two cells share a place in a chunk.
- Cutting a region down to one chunk keeps exactly its cells there, and each 64-bit word that's worked
  out for that box has exactly the box's cells. Going through the chunks, and making a whole mask
  from those words, are only tested.
- If one box of a chunk is said to cover another, it has all of that one's cells. Two boxes, or two
  periods, that are said not to meet have nothing in common. An undo relies on these to hide a whole
  entry or to pass one by. Choosing the entries, marking them and the sweep itself are only tested.
- `Region.everywhere()` and `Period.always()` leave nothing out.

The main promises are only tested. Random runs of edits, undos and reversals are compared with a
plain replay (tests/model.tests), which checks that:
- An undo gives the world that a replay without the chosen placements would.
- A cell that someone else wrote last is never changed.
- Reversing an undo straight away restores every block.
- A preview changes nothing, and lists and counts exactly what the undo then changes.

That packed masks, blocks and trails read back the same, and the size of history, are only tested too.
Indexes and sums that aren't proved are checked at run time.
