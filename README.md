# buildundo
This package lets the host of a shared building game remove one player's work without rewinding the
world. The host sends every edit through a `World`, which holds the blocks and their history. It can
then choose a player, a period and a region, preview the undo, apply it, and reverse it if that was a
mistake. A world can be saved with its history, and loaded after a restart.

These four promises are **proved**:
- After an undo, the world is what it would be if the chosen placements had never been made.
- An undo never changes a cell that someone else wrote last.
- Reversing an undo straight away restores every block.
- A preview's count is the number of blocks that the undo then changes.

These three are **only tested**:
- History takes a few bits for each changed cell, even for a huge fill. NOTES.md lists the exceptions,
  such as a block that's placed by itself.
- A loaded world gives the same answers as the one that was saved, and a damaged piece of a save is
  refused.
- Earlier undos don't hold up later ones, apart from the cases under [Speed](#speed).

[What's proved, and what's tested](#whats-proved-and-whats-tested) has the full lists.

## Undoing a player's edits
In an empty folder, make a program and add the package to it:

```sh
stet new . tool empty
stet add PATH/TO/THIS/FOLDER games/buildundo
```

Put this in src/main.stet, and run it with `stet run`. The other examples on this page run the same way.

```stet
import games/buildundo { Cell, Period, Region, Selection, Stamp, World }

const grass = 1
const lava = 2
const brick = 3

fn main() {
  var world = World.new()
  field = Region.new(Cell { x: 0, y: 0, z: 0 }, Cell { x: 99, y: 0, z: 99 })
  world.lay_terrain(field, _ => grass)

  // Player 7 floods the field, and later player 8 builds on it.
  world.fill(Stamp { player: 7, time: 1400 }, field, lava)
  world.place(Stamp { player: 8, time: 1900 }, Cell { x: 5, y: 0, z: 5 }, brick)

  flood = Selection { player: 7, period: Period { first: 1200, last: 1800 }, region: field }
  Console.print("{world.preview(flood).count} blocks would change")  // 9999: the brick stays.

  undo = world.undo(flood)
  undo.changes.each((cell, _before, after) => {
    if cell == field.low { Console.print("tell the clients that the corner is now {after}") }
  })

  world.reverse_undo(undo.id)  // The lava is back.
}
```

It prints:

```text
9999 blocks would change
tell the clients that the corner is now 1
```

Your first `stet prove` or release proves some of the package's claims again, which can take five
minutes. Builds and tests don't wait for that.

For a longer example with pictures, run `stet run demo/main.stet` in the package's own folder.

## The calls
buildundo.stet is the whole interface. `World.new()` makes a world that's all air, and it has these calls:

| Call | What it does |
|-|-|
| `lay_terrain(region, cell => block)` | Sets what was there before anyone built, without recording it. It fails with `AlreadyBuilt` if one of the cells has a placement. |
| `place(stamp, cell, block)` | Records and makes one placement. Breaking a block is placing `air`, which is 0. |
| `fill(stamp, region, block)` | Does that for a whole box, and returns how many cells changed. |
| `draw(stamp, region, (cell, block) => …)` | Does that for any shape or paste. Return none to leave a cell alone. |
| `block_at(cell)` | Returns what's there now. |
| `preview(selection)` | Returns the `Changes` that an undo would make: their `count`, and `each` one. |
| `undo(selection)` | Makes them, and returns them with an id. |
| `reverse_undo(id)` | Takes an undo back, at any later time, and keeps what has been built since. It fails with `NoSuchUndo` the second time. |
| `list_undos()` | Returns the undos that haven't been reversed, newest first. Each has its `id`, its `selection` and the `count` that it returned. |
| `list_undos_of(player)` | Returns just those that chose one player. |
| `take_full_save()` | Returns a *piece*: bytes that have the whole world, with its history. |
| `take_update()` | Returns a piece that has what happened since the last one, or since the load. It fails with `NeverSaved` if there was neither. |
| `World.load(pieces)` | Takes a full save and the updates that followed it, and returns the world as it was at the last. It fails with `BadPiece`. |
| `history_bytes()` | Returns about how much memory history takes. |

A block is any `u16`, a player any `u32` and a coordinate any `i32`. A time is an `Int` in your own
unit, and a coarse one, such as ticks or seconds, packs smaller. Regions and periods include both
ends. A selection that leaves one out means everywhere, or always. Record what the game does by
itself, such as flowing water, under a player number of its own.

A brush can't read the world that it's drawing on. To copy a house, read its blocks into a list first,
since a copy of the world would copy all of its history too.

Edits have no size limit, so read [Memory](#memory) before you let players choose their own regions.

## What's proved, and what's tested
The proofs speak of each cell's *past*: its terrain, its placements in order, and which undos leave
each one out. The claims are in buildundo.stet and proved.stet.

These are **proved**, for every world that the calls can make:
- `block_at` returns what a plain replay of the cell's past gives, and never panics.
- `place` and `fill` add just that placement to just those cells, and no earlier undo covers it.
- An undo leaves out exactly the placements of the chosen player, period and region, and changes
  nothing else in any past. So the world is what it would be if they had never been made.
- An undo never changes a cell that shows someone else's placement, or one that shows its terrain.
- A reversal takes away just its own undo, however late it comes. Straight after the undo, it restores
  every block. It's refused only for an undo that was never made or has already been reversed, and then
  changes nothing.
- A world never gives out an undo's id twice, so a stale one can't reverse a later undo.
- `list_undos` has each id that a reversal would accept, once, and no other, newest first.
  `list_undos_of` has just those that chose its player.
- An undo is listed with the selection that it was given and the count that it returned. Its item stays
  the same until it's reversed.
- A preview's count is the undo's. That, like a reversal's, is the number of blocks that then differ.
- A preview or a list changes nothing, since it can only read the world.
- `draw` adds at most one placement to a cell, with its stamp, and only inside its region.
- `lay_terrain` is refused exactly when its region has a placement, and then changes nothing. It never
  changes a cell outside its region.
- `Region.new` has just the cells between its corners. `Region.everywhere()` and `Period.always()`
  leave nothing out.
- Taking a piece changes nothing in a world but its next update, and so no block or count.
- A load's first step, which looks for damaged and misplaced pieces, never panics on any bytes.
- `place`, `fill`, `draw` and `lay_terrain` can't loop forever.

Those proofs cover the way that history is packed in memory, down to the bytes, and the outlines and
bundles that let a call skip some of it.

The proofs **stop** at these points:
- **Nothing is proved across a save and a load.** A loaded world keeps all the rules above, from the
  load onward. That it has the blocks, history, ids and lists of the saved world is only tested. An id
  that was lost in a crash is given out again, and a full save of format 1 has no counts to list.
- The rest of a load can panic, if a piece has a good checksum but makes no sense. What the rules need
  of its bytes is checked on every load.
- Apart from `block_at`, the rules are about calls that return, and don't rule out a panic. About 200
  indexes and sums are checked at run time, and 23 calls of `panic` guard the package's own data. One of
  those checks, on every undo, that the player's edits in each chunk are stored oldest first.
- No claim says that a whole preview, undo, reversal, save or load ends, or how long any call takes.
- `draw` and `lay_terrain` are proved with a stand-in for your closure, which can give any answer but
  always returns.
- The proofs assume Stet's standard library, including the part that shares work among cores.

The following are **only tested**:
- A loaded world is the one that was saved, and a piece is refused when it should be and for the right
  reason (tests/saving.tests, core/piece.tests). tests/format.tests loads stored pieces of both formats.
- A loaded world lists the selections and counts that the saved one did (tests/listing.tests), and a list
  is quick (test/scale.stet).
- Pieces and loaded worlds stay within their sizes (tests/save_size.tests, test/scale.stet).
- `draw` shows its brush the right cells and blocks and stores its answers, and `lay_terrain` stores its
  closure's. Their claims would still hold if they placed nothing.
- `fill` and `draw` return the right counts.
- `Changes.each` lists the right cells and blocks, in order, and so a preview lists the same ones as its
  undo. Packing and unpacking one chunk's changes are proved, but gathering the chunks and going through
  them aren't.
- History takes a few bits for each changed cell (tests/history_size.tests, test/scale.stet). Those tests
  ask `history_bytes`, which test/memory.stet compares with the process's real memory, on Linux.
- Earlier undos and reversals don't hold up later ones or a load, apart from the cases under Speed (the
  scripts in test/ whose names begin with holdups_).
- The host under Saving never overwrites or skips an undamaged piece, and keeps a second host out
  (test/host.sh).

tests/model.tests compares random runs of all the calls with a plain replay that shares no code with
the package. It goes to the ends of space and time, and has far-apart plots, crowds of players and
terrain that's laid between edits, and it saves and restarts at random. test/added.sh runs this page's
examples in a program of their own.

## Finding an undo
Player 8 says that a wall has vanished. A moderator looks at the undos that chose that player, and
reverses the one that took it:

```stet
import games/buildundo { Cell, Period, Region, Selection, Stamp, World }

const brick = 3

fn main() {
  var world = World.new()
  wall = Region.new(Cell { x: 0, y: 0, z: 0 }, Cell { x: 99, y: 9, z: 0 })
  world.fill(Stamp { player: 8, time: 1400 }, wall, brick)
  world.place(Stamp { player: 8, time: 1900 }, Cell { x: 5, y: 0, z: 5 }, brick)

  // Only the stray brick was meant to go, but the first try has the wrong period.
  world.undo(Selection { player: 8, period: Period { first: 1200, last: 1800 } })
  world.undo(Selection { player: 8, period: Period { first: 1900, last: 1900 } })

  undos = world.list_undos_of(8)
  for undo in undos {
    period = undo.selection.period
    count = if undo.count is some(known) { "{known}" } else { "unknown" }
    Console.print("undo {Int(undo.id)}: from {period.first} to {period.last}, count {count}")
  }

  // The wall was built at 1400.
  mistake = undos.first_where(undo => undo.selection.period.has(1400)) else return
  Console.print("{world.reverse_undo(mistake.id).count} blocks are back")  // 1000
}
```

An item's `count` is what its undo returned, whatever has happened since, so a reversal's may differ.
If several undos chose the same work, it only comes back once they've all been reversed, even those
with a count of 0.

**The count is none for an undo that came from a full save of format 1,** which was written before undos
could be listed and has no counts. It stays none through later saves, and the undo is otherwise listed
and reversed like any other. Undos in that format's updates do have their counts. Pieces are now written
in format 2, which that earlier version refuses as `:newer_format`.

## Saving
This host keeps each piece in a file, autosaves with updates, and recovers from a crash. It writes to the
folder world/, so first add the line `may edit world` to your package.stet, indented under
`limits src/main.stet`. Each run then prints a block that's one higher than the last.

```stet
import games/buildundo { Cell, Stamp, World }
import io

// File 0 is a full save, and the rest are the updates that followed it.
type Host { lock: io.Lock, world: World, stored: Size, unstored: List<List<u8>> = [] }

type Refusal = another_host | missing(Size) | already_stored(Size)

Refusal is Shown {
  fn text(self) -> Text {
    match self {
      :another_host => "another host is running"
      :missing(index) => "piece {index} is missing"
      :already_stored(index) => "another piece {index} is already stored"
    }
  }
}

fn file_for(index: Size) -> Path { "world/{index}" }
fn is_piece(name: Str) -> Bool { name.to_u64() is some(index) and name == "{index}" }

// Call this every minute. A piece is only given once, so one that can't be stored waits here.
fn Host.autosave(edit self) {
  @unstored.push(@world.take_update())
  while not @unstored.is_empty() {
    // A save that failed may have left this same piece. Any other is work that has to be kept.
    file = file_for(@stored)
    if io.exists(file) and io.read(file) != @unstored[0] { fail Refusal.already_stored(@stored) }
    io.save(file, @unstored[0])
    _ = @unstored.remove(0)
    @stored += 1
  }
}

fn recover() -> Host {
  io.make_folders("world")

  // The lock lasts as long as the Host does. The system lets it go if the process dies.
  lock = io.lock("world/", 0s) catch io.Error { reason: :busy, .. } { fail Refusal.another_host }
  var pieces = List<List<u8>>()
  for index in 0..io.list_names("world").count(name => is_piece(name)) {
    if not io.exists(file_for(index)) { fail Refusal.missing(index) }
    pieces.push(io.read(file_for(index)))
  }

  if pieces.is_empty() {
    var fresh = World.new()
    first = fresh.take_full_save()
    return Host { lock, world: fresh, stored: 0, unstored: [first] }
  }

  world = World.load(pieces) catch bad {
    // A crash can leave the last update half written. Dropping anything else would lose stored work.
    is_last_update = bad.index > 0 and bad.index == pieces.size - 1
    if not (is_last_update and bad.reason is :damaged) { fail bad }
    io.remove(file_for(bad.index))
    pieces.truncate(bad.index)
    World.load(pieces)
  }

  Host { lock, world, stored: pieces.size }
}

fn main() {
  var host = recover()
  cell = Cell { x: 0, y: 0, z: 0 }
  block = host.world.block_at(cell) + 1
  host.world.place(Stamp { player: 7, time: 1400 }, cell, block)
  host.autosave()
  Console.print("stored block {block}")
}
```

The host refuses to start while another one is running on the same folder, and a crash leaves nothing to
clear up. If machines share the folder over a network, lock a file in it instead (`stet doc io.lock`).

It takes a file for a piece only if its name is a plain number, such as 6, and not 06 or 6.tmp. A save
fails if another piece has turned up under its number.

**The host can't tell a half-written last update from one that was damaged after it was stored.** It
deletes either when it starts, and says nothing, so the work in that update is lost.

The host also refuses to start if a piece is missing, and names the first. **Pieces that are missing at
the very end can't be noticed,** since the rest are just what an earlier save left. The host then starts
without their work, or with an empty world if no piece is left. So finish a restore before you start it.

**An undo that's made after the last stored piece is lost in a crash, and its id will be given out
again.** An id that you kept from before the crash could then reverse a different undo. So store an
update before you show an id or keep it anywhere else. Edits and reversals since that piece are lost too.

A load gives the whole world or none. `BadPiece` has the `index` of the first bad piece, counted from 0,
and one of these as its `reason`:

| Reason | The piece |
|-|-|
| `:damaged` | is changed, cut short, empty, has extra bytes, or isn't a piece at all. |
| `:newer_format` | was written by a later version. Later versions will still load today's pieces. |
| `:out_of_place` | is the first and isn't a full save, or is a later one and isn't the update that was taken straight after the piece before it. |

**Pieces don't resist forgery.** A 64-bit checksum finds accidental damage, but anyone can work one out.
A forged piece can load as any world, panic, or use up memory. Only load pieces that you stored yourself.

A load makes every update's calls again, so take a new full save now and then. Later updates follow that
one, so start a new set of files with it, and keep the old set until it's stored. A full save holds up
the game while it's taken, and needs up to about twice its own size in memory, terrain included.

## Memory
A world is kept in memory, and opens no files. It's cut into *chunks* of 16 × 16 × 16 cells, each with a
*palette* of the kinds of block that it has had.

**Edits have no size limit,** so check a region that a player chose before you fill it, even with air. A
fill takes at least 240 bytes for each chunk that it's the first to reach, so one of
`Region.everywhere()` runs until memory is gone.

**A preview or an undo needs working memory.** A preview of one player's 10 million scattered placements
briefly took 750 MB, where history was 87 MB.

Besides history, a world takes:
- about 230 bytes for each chunk that has been written to, and 2 KB for each cube of 128 cells a side
  that has one
- 512 bytes a chunk for each bit of its palette, or none if a fill or terrain left it uniform
- 6 to 12 bytes for each kind of block in a chunk that has had over 64 kinds. Those that no longer
  show count as history.
- once it has been saved or loaded, the update that's waiting to be taken. That's about 9 bytes for
  each placement, and the packed blocks of drawings and terrain. Either kind of piece empties it.

`history_bytes` includes about 180 to 320 bytes for each player. It leaves out what the allocator
wastes, which has been up to 25 MB over millions of single placements.

## Speed
A preview, undo or reversal of more than 16 chunks, or from a long history, uses several cores if
there are any. The answers are the same either way, and your closures only run on your own thread.

The times below are from optimized builds on four cores of a shared server, and vary by a fifth.

bench/month.stet is a busy host's month. It takes about 5.5 s and 370 MB, or 7 s on one core:

| Part | Time |
|-|-:|
| Terrain of 67 million cells | 0.1 s |
| 10 million placements and 20 million reads, which mostly wait for memory | 2.9 s |
| 20,000 fills, and three of over 100 million cells | 0.9 s |
| 2,000 spheres and pastes | 0.6 s |
| 300 previews and undos of an afternoon or a whole stay, and the undo of one huge fill | 0.5 s |
| 3,000 undos of a few edits, and all the reversals | 0.1 s |
| Listing 121 million changes | 0.4 s |

A full save of that month is 273 MB, and takes about a twentieth of the month's time. Loading it takes
about two thirds, and gives a world of the same size. 1,000 placements and their update take under 1 ms
and 9 KB. slow/saved_month.sh checks those against their limits. Once a world has been saved or loaded,
edits also write the next update. That adds little to placements and fills, but up to four fifths to
drawings and terrain of hundreds of kinds.

test/scale.stet measures huge edits:

| Edit | Cells | History for each | To record | To undo |
|-|-:|-:|-:|-:|
| A fill of empty space | 1,074 million | 0.10 bits | 0.07 s | 0.07 s |
| A sphere | 9 million | 0.35 bits | 0.1 s | 0.002 s |
| A fill over 16 kinds of random ground | 67 million | 4.2 bits | 0.03 s | 0.03 s |
| A paste of 16 random kinds over 16 others | 67 million | 8.3 bits | 0.3 s | 0.04 s |
| Placements at random by 100 players, with one undone | 10 million | 9.8 bytes | 2 s | 0.02 s |
| 1,000 fills of one chunk, with 1,000 undos of one cell each | 4 million | 0.45 bits | | 0.13 s in all |

Listing 10,000 undos takes about 1 ms, however large the world and its history are.

Edits that have been undone don't hold up later calls, or a load, apart from the cases below. In a plot of
30 × 30 × 30, 10,000 matches that are each filled twice and undone take 0.15 s, and so does their load.
Reversing an undo of 10 million placements takes about 1 s, where their player has 100,000 other undos.

Some calls still get slower as history grows. Times for matches and fills are for one chunk:
- **An undo or a preview goes over all of its player's edits in its period,** even those that are already
  undone or outside its region. That takes 30 ms for 10 million. So give it a period: 10,000 matches take
  2 s if each is reset by undos that have none. Finding a period takes 0.05 ms for 10 million edits.
- **It also goes back over the edits that still stand in its chunks,** until it has found what each of its
  cells should show. Undone edits among those are only skipped where they're at least half of a stretch
  of about 340 fills or 1,000 placements. If three fills stay beside the arena after each match, 10,000
  matches take 3 s.
- **Undos that cut edits slow down later ones there,** unless those are inside the region that first cut
  each edit, as when an arena is always reset by the same region. If each match is undone in two halves,
  1,000 matches take 0.2 s, and 10,000 take 35 s. The same goes where the
  first undo to cut them has been reversed. After 4,000 undos with different, overlapping periods on
  4,000 fills, a preview takes 0.2 s.
- **A reversal looks at each of its player's other undos,** and at each cut in its chunks. That takes about
  1 ms for 100,000, or 5 ms if their periods meet its own. A large reversal also sorts those, in about
  0.15 s, and tries each edit on the ones that come near it in both time and place.
- **`lay_terrain` reads all the history of the chunks that it reaches,** which takes 4 ms for 100,000
  fills. Near a busy place, lay a region in one call and not a cell at a time.
- **A load makes each undo that hasn't been reversed again,** so it takes about as long as they all did.
  From a full save it can take far longer, in the second and third cases above. An undo may have been
  quick only because someone had built over its cells, or because of an undo that has since been
  reversed, and a load has neither. 10,000 undos under another player's fill, with 10,000 fills standing
  beside them, took 0.04 s to make and 1.7 s to load.

bench/unusual.stet times loads of other shapes. slow/same_answers.sh checks that both benchmarks still
get the answers that they got before the package was tuned.

## How it works
A chunk holds its cells' codes, which are their places in its palette, as one mask for each bit
(core/planes.stet), so that edits work on whole words. For each edit, its journal gets the mask of the
cells that were touched, with their new and old codes packed (core/journal.stet, core/patch.stet). Who
made the edit and when goes in that player's trail (core/trail.stet).

An undo reads the player's trail to find the entries that it chooses. In each of their chunks, it sweeps
the later masks to find the cells that are still the player's, and unpacks only what lies under those
(core/sweep.stet). It never rewrites what was recorded. It marks the entries to leave out, and a
reversal takes the marks away (core/marks.stet). Where its region covers only part of an entry, it
leaves one *cut* in the chunk, which serves for all such entries there (core/cut.stet). Where undos have
piled up, they're gone through in bundles (core/bundled_cuts.stet, core/rivals.stet). Where undone
entries have, a chunk keeps an outline of what may still stand, and the terrain beneath, so that a sweep
can skip them (core/shortcuts.stet). A ledger has the undos that are in force (core/ledger.stet).

A full save has the journals, patches and trails much as they are in memory, and the undos
(core/saving.stet). A load records each entry and makes each undo again, in an order that it works out
from the trails (core/schedule.stet). An update is a list of calls (core/update.stet). Each piece has
its own checksum and that of the piece before it (core/piece.stet).
