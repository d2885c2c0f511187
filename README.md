# buildundo
A shared block world that can undo one builder's old edits and keep everyone's later work. The host
of a building game sends its edits through a `World`. It can then choose a player, a period and a
region, preview the undo, apply it, and reverse it if that was a mistake.

Add it to a Stet program with `stet add PATH/TO/THIS/FOLDER games/buildundo`. Your first `stet prove`
or release then proves some of its claims again, which can take five minutes. Builds and tests
don't wait for that.

```stet
import games/buildundo { Cell, Period, Region, Selection, Stamp, World }

const grass = 1
const lava = 2
const brick = 3

fn main() {
  var world = World.new()
  field = Region.new(Cell { x: 0, y: 0, z: 0 }, Cell { x: 99, y: 0, z: 99 })
  world.lay_terrain(field, _ => grass)

  // Player 7 floods the field, and later player 8 builds on it.
  world.fill(Stamp { player: 7, time: 1400 }, field, lava)
  world.place(Stamp { player: 8, time: 1900 }, Cell { x: 5, y: 0, z: 5 }, brick)

  flood = Selection { player: 7, period: Period { first: 1200, last: 1800 }, region: field }
  Console.print("{world.preview(flood).count} blocks would change")  // 9999: the brick stays.

  undo = world.undo(flood)
  undo.changes.each((cell, _before, after) => {
    if cell == field.low { Console.print("tell the clients that the corner is now {after}") }
  })

  world.reverse_undo(undo.id)  // The lava is back.
}
```

demo/main.stet is a longer example, with pictures. `stet build demo/main.stet -o tmp/demo` builds it.

| Call | What it does |
|-|-|
| `lay_terrain(region, cell => block)` | Sets what was there before anyone built, without recording it. It fails with `AlreadyBuilt` if one of the cells has a placement. |
| `place(stamp, cell, block)` | Records and makes one placement. Breaking a block is placing `air`, which is 0. |
| `fill(stamp, region, block)` | Does that for a whole box, and returns how many cells changed. |
| `draw(stamp, region, (cell, block) => …)` | Does that for any shape or paste. Return none to leave a cell alone. |
| `block_at(cell)` | Returns what's there now. |
| `preview(selection)` | Returns the `Changes` that an undo would make: their `count`, and `each` one. |
| `undo(selection)` | Makes them, and returns them with an id. |
| `reverse_undo(id)` | Takes an undo back, at any later time. It fails with `NoSuchUndo` the second time. |
| `history_bytes()` | Returns about how much memory history takes. |

A block is any `u16`, a player any `u32` and a coordinate any `i32`. A time is an `Int` in your own
unit, and a coarse one, such as ticks or seconds, packs smaller. Regions and periods include both
ends. A selection that leaves one out means everywhere, or always. Record what the game does by
itself, such as flowing water, under a player number of its own.

A brush can't read the world that it's drawing on. To copy a house, read its blocks into a list first,
since a copy of the world would copy all of its history too.

Everything is in memory, and nothing is saved. Edits have no size limit, so check a region that a
player chose before you fill it, even with air. Besides history, a world takes:
- about 220 bytes for each chunk that has been written to, and 2 KB for each cube of 128 cells a side
  that has one
- 512 bytes a chunk for each bit of its palette, or none if a fill or terrain left it uniform
- 6 to 12 bytes for each kind of block in a chunk that has had over 64 kinds. Those that no longer
  show count as history.

`history_bytes` includes about 180 to 320 bytes for each player. It leaves out what the allocator
wastes, which has been up to 25 MB over millions of single placements.

A preview, undo or reversal of more than 16 chunks, or from a long history, uses several cores if
there are any. The answers are the same either way, and your closures only run on your own thread.

## How it works
The world is cut into chunks of 16 × 16 × 16 cells. A chunk has a palette, and holds its cells' codes
as one mask for each bit (core/planes.stet), so that edits work on whole words. For each edit, its
journal gets the mask of the cells that were touched, with their new and old codes packed
(core/journal.stet, core/patch.stet). Who made the edit and when goes in that player's trail
(core/trail.stet).

An undo reads the player's trail to find the entries that it chooses. In each of their chunks, it
sweeps the later masks to find the cells that are still the player's, and unpacks only what lies
under those (core/sweep.stet). It never rewrites what was recorded. It marks the entries to leave out,
and a reversal takes the marks away. Where its region covers only part of an entry, it leaves one *cut*
in the chunk, which serves for all such entries there (core/cut.stet). Where undos have piled up,
they're gone through in bundles (core/bundled_cuts.stet, core/rivals.stet).

## Speed
These are from optimized builds on four cores of a shared server, where times vary by a fifth.

bench/month.stet is a busy host's month. It takes about 5.5 s and 370 MB, or 7 s on one core:

| Part | Time |
|-|-:|
| Terrain of 67 million cells | 0.1 s |
| 10 million placements and 20 million reads, which mostly wait for memory | 2.9 s |
| 20,000 fills, and three of over 100 million cells | 0.9 s |
| 2,000 spheres and pastes | 0.6 s |
| 300 previews and undos of an afternoon or a whole stay, and the undo of one huge fill | 0.5 s |
| 3,000 undos of a few edits, and all the reversals | 0.1 s |
| Listing 121 million changes | 0.4 s |

test/scale.stet measures huge edits:

| Edit | Cells | History for each | To record | To undo |
|-|-:|-:|-:|-:|
| A fill of empty space | 1,074 million | 0.10 bits | 0.07 s | 0.07 s |
| A sphere | 9 million | 0.35 bits | 0.1 s | 0.002 s |
| A fill over 16 kinds of random ground | 67 million | 4.2 bits | 0.03 s | 0.03 s |
| A paste of 16 random kinds over 16 others | 67 million | 8.3 bits | 0.3 s | 0.04 s |
| Placements at random by 100 players, with one undone | 10 million | 9.8 bytes | 2 s | 0.02 s |
| 1,000 fills of one chunk, with 1,000 undos of one cell each | 4 million | 0.45 bits | | 0.13 s in all |

Some calls get slower as history grows:
- `lay_terrain` reads all the history of the chunks that it reaches, which takes 4 ms for 100,000
  fills. Near a busy place, lay a region in one call and not a cell at a time.
- A reversal looks at each of its player's other undos, which takes about 0.2 ms for 100,000.
- Undos with different, overlapping periods that cut the same edits slow down later ones there. After
  4,000 of them on 4,000 fills, a preview of that chunk takes 0.2 s.

bench/unusual.stet times loads of other shapes. slow/same_answers.sh checks that both benchmarks still
get the answers that they got before the package was tuned.

## What's proved, and what's tested
The proofs speak of each cell's *past*: its terrain, its placements in order, and which undos leave
each one out. The claims are in buildundo.stet and proved.stet.

**Proved**, for every world that the calls can make:
- `block_at` returns what a plain replay of the cell's past gives, and never panics.
- `place` and `fill` add just that placement to just those cells, and no earlier undo covers it.
- An undo leaves out exactly the placements of the chosen player, period and region, and changes
  nothing else in any past. So the world is what it would be if they had never been made.
- An undo never changes a cell that someone else wrote last, or one that shows its terrain.
- A reversal takes away just its own undo, however late it comes. Straight after the undo, it restores
  every block. It's refused only for an undo that was never made or has already been reversed.
- An undo's id is never given out twice in a world, so a stale one can't reverse a later undo.
- A preview's count is the undo's. That, like a reversal's, is the number of blocks that then differ.
  A preview can't change the world, since it isn't given it to edit.
- `draw` adds at most one placement to a cell, with its stamp, and only inside its region.
- `lay_terrain` is refused exactly when its region has a placement, and then changes nothing. It never
  changes a cell outside its region.
- `Region.new` has just the cells between its corners. `Region.everywhere()` and `Period.always()`
  leave nothing out.
- `place`, `fill`, `draw` and `lay_terrain` end. So does the work on each batch of an undo's chunks.

Those proofs go down to the bytes. They include choosing the entries, marking them and the sweep, and
that packed masks, blocks and trails read back the same.

**Where the proofs stop:**
- Apart from `block_at`, they're about calls that return. About 120 indexes and sums aren't proved on
  their own, and nine calls of `panic` guard the package's own data. Those are checked at run time.
- That a trail has each chunk's entries oldest first is checked on every undo, and isn't proved.
- `draw` and `lay_terrain` are proved for closures that look their answers up in any table, and for
  those in bench/, demo/ and test/.
- They assume Stet's standard library, including the part that shares work among cores.

**Only tested:**
- That `draw` shows its brush the right cells and blocks and stores its answers, and that
  `lay_terrain` stores its closure's. Their claims would still hold if they placed nothing.
- The counts that `fill` and `draw` return.
- That `Changes.each` lists the right cells and blocks, in order, and so that a preview lists the
  same ones as its undo. Packing and unpacking one chunk's changes are proved, but gathering the
  chunks and going through them aren't.
- That history takes a few bits for each changed cell (tests/history_size.tests, test/scale.stet).
  Those tests ask `history_bytes`, which test/memory.stet compares with the process's real memory, on
  Linux.
- That earlier undos don't hold up later ones, apart from the cases under Speed (test/piles.stet).

tests/model.tests compares random runs of all the calls with a plain replay that shares no code with
the package. It goes to the ends of space and time, and has far-apart plots, crowds of players and
terrain that's laid between edits. test/added.sh runs the example above in a program of its own.
