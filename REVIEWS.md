# Reviews

## 2027-01-08, of commit 0af49d4
I found no wrong block, count, id or list. There are two bugs of speed, and one in README.md's example
host. Times are from `stet build`, on four cores.

What I tried, from callers that aren't committed:
- 1,000 random runs of 120 or 400 steps, with up to 60 players and 65,536 kinds of block, some at the ends
  of space. Each gave the same answers with no saves, with random saves and restarts, and with its first
  half run by the version that wrote format 1, apart from that format's missing counts. 100 of them were
  also checked against a replay in Python.
- Every flipped bit and every cut of a small full save and its update. All were refused as damaged, at
  the right index.
- All 65,536 kinds in one chunk, undone after a load of each kind of piece.
- Listing the 10,000 undos that were left of 200,000, which took 2 ms.
- The same calls in other orders, comparing their times with those of a load.
- README.md's host in a program of its own, with files damaged and missing.

### Bugs
*The plot* is from 0,0,0 to 29,29,29, in a new world. To *undo at t* is to undo a player everywhere,
from t to t.

**1. A full save can take minutes to load, where its calls took a fraction of a second.**
- Input: player 1 fills the plot with block 1 at time 0, and all of that is undone (id 0). For each t
  from 1 to 30,000, player 2 fills the plot with block 2 at time t, and is undone at t. Then id 0 is
  reversed. Take a full save, which is 4.8 MB, and load it.
- Right answer: a load of about 0.2 s. All the calls took 0.18 s, and README.md says that a load takes
  about as long as its undos all did.
- What it did: the load took **116 s**, and gave the right list of undos. With 4,000 rounds it took 2.2 s,
  and with 10,000 it took 14 s. The same history loads from an update in 0.17 s. If id 0 is reversed
  before the rounds, and not after, the full save loads in 0.16 s. So putting one old mistake right slows
  every restart from a later full save, and the host has no sign of it until then.
- It happens with placements too, as in an arena that's reset after each match. With 10,000 rounds of
  1,000 random placements in the plot, in place of the fills, the calls took 0.8 s and the load 53 s.
- It also happens with no reversal. Player 2 fills the plot at each t from 1 to 10,000, with block
  2 + t % 5. Player 1 fills it once, and then player 2 is undone at each t, newest first. The calls took
  0.05 s, and the load 6.7 s.

**2. README.md's example host overwrites stored work if one of its files is missing.**
- Input: run the example under "Saving" five times, changed only to place at another cell each time. That
  stores world/0 to world/5. Remove world/2, as a partial copy or restore might, and run it again.
- Right answer: it refuses to start, as it does if world/2 is empty. Its own comment says that dropping
  anything but a half-written last update would lose stored work.
- What it did: it started with one of the five blocks, said nothing, stored a new world/2 and exited
  with 0. The next start failed with "the piece at index 3 is out of place". With world/0 missing
  instead, it started an empty world and **overwrote world/1**, so putting world/0 back can't recover
  the rest. `World.load` isn't at fault, since it's never given the later files, but hosts will copy this.

**3. Earlier undos hold up later ones, in cases that README.md doesn't list.**
- Input: for each t from 1 to 10,000, player 1 and then player 2 fill the plot at time t, with blocks 1
  and 2. Then player 1 and then player 2 are undone at t.
- Right answer: about 0.1 s in all, which is what it takes if player 2 is undone first. README.md says
  that earlier undos don't hold up later ones, apart from the cases under Speed. Those are about undos
  that cut edits, and none does here.
- What it did: it took **26 s**. A round's two undos took 0.01 ms at round 10, and 5.4 ms at round 10,000.
  No one call is long, but every load pays the whole sum again, which took 25 s.
- One player's 10,000 fills of the plot, undone one at a time and newest first, took 6.6 s, as did a load.

### Gaps for the owner to decide
I saw each of these. README.md or NOTES.md names all but the last two, and tickets have accepted the
second, fourth and fifth.
- An undo from a full save of format 1 is listed with no count, so a large mistake doesn't stand out.
  That's NOTES.md's open question.
- After a crash, an id that was shown but not stored is given out again. Reversing the kept id of player
  8's lost undo brought back 100 blocks of player 7's lava, with no refusal.
- The example host takes any damaged last update for a half-written one. With one byte changed in an
  update that had been stored whole, it dropped that work and overwrote the file, and said nothing.
- A piece with one byte changed and its checksum worked out again panics in `World.load`.
- A paste over a near copy of itself changed 1,069 cells, and took 563 KB of history.
- A solid fill that changes scattered cells takes more than a few bits for each. Filling 256 × 64 × 256
  cells of stone with stone took 23 bits for each changed cell if 1% of them were ore, and 10.5 if 5%
  were. NOTES.md's cost for each chunk explains only about half of the 23.
- A reversal took 6 ms when its player had 100,000 other undos whose periods all met its own. README.md
  gives about 0.2 ms for that many.

## 2027-01-09, of commit c9adc3b
This looked where the last review didn't, and the code hasn't changed since, so those bugs are still
open. Again I found no wrong block, count, id or list. There are two more bugs of speed, one more in the
example host, and two of memory. Times are from `stet build`, on four cores, and memory is resident.

What I tried, from a program that adds the package and isn't committed:
- 1,400 random runs on a larger scale than before: 252,000 cells, with bursts of up to 40,000 placements
  among fills, pastes, terrain, undos, reversals and restarts. Each count and listed change, and every
  block after a load, was checked against a plain replay. The order of changes, the list of undos and
  `history_bytes` were compared with a world that was never saved. 600 ran without AVX-512, 200 of
  those on one core. 20 were run again as JavaScript. Wasm builds, but I didn't run it.
- Eight tasks that fill, undo, reverse and save in one shared world, and a load of their pieces.
- Mixed pieces from two copies of a world, a piece given twice, two joined into one, and a chain of
  500,000 empty updates. Ids that are negative or huge, and a visitor that fails partway.
- Listing the 10,000 undos that were left of 3 million, each of its own player, which took 1 ms.
- Changing one part of a selection, and comparing times. The peak memory of saves and previews.
- Two of README.md's hosts at once.

### Bugs
**1. One reversal can take minutes, where its undo took half a second.**
- Input: a *random cell* is one from 0,0,0 to 255,63,255. For each t from 0 to 99,999, player 1 places
  100 blocks of 16 kinds on random cells at time t. Player 1 is then undone *since t*, which is from t to
  `Int.max_value()`, in the region between two random cells. At the end, undo all of player 1, and reverse
  that straight away.
- Right answer: about 1.4 s, which is what it takes if each period is from t to t. Those undos choose just
  the same placements, and the count is the same. README.md says that earlier undos don't hold up later
  ones, and that a reversal's look at 100,000 others takes about 0.2 ms.
- What it did: the undo took 0.5 s, and the reversal took **209 s**, with the right count of 3,531,572.
  With 10,000 rounds it took 0.8 s, and with 40,000 it took 24 s. This is a single call, so the game
  stands still for all of it, just as a moderator is putting a large mistake right.

**2. An undo of one block gets slower with all that its player has built elsewhere, and so does a load.**
- Input: player 1 places 10 million blocks at random from 0,0,0 to 1023,15,1023, as a host's flowing
  water might. Then for each n from 0 to 2,999, player 1 places a block at -2-n,0,0, and is undone in that
  one cell, with the period left out. No undo reaches a chunk that has any of the 10 million. Take a full
  save, and load it.
- Right answer: seconds at most. If player 2 makes those 3,000 placements and is undone instead, that
  takes 0.02 s, and the load 3 s. README.md lists the calls that get slower as history grows, and this
  isn't one of them.
- What it did: each undo took 30 ms, which is **89 s** in all, and the load took **93 s**. A preview of one
  cell takes as long as an undo. Unlike the last review's bug 3, the first undo is as slow as the last.

**3. Two of README.md's example hosts at once lose stored work, and can leave files that don't load.**
- Input: run the example under "Saving" once, and then start it twice at the same moment, as when a
  restart overlaps the old process.
- Right answer: the second refuses to start or to save. README.md doesn't say that only one may run, and
  treats a piece as safe once it's stored.
- What it did: in three tries of five, both printed "stored block 2" and exited with 0, and one's file had
  **replaced the other's**. I then changed only `main`, so that host A saves at 0.3 s and 0.6 s, and host B
  at 0.4 s. Neither reported a failure. A's first update was overwritten, and the next start failed
  with "the piece at index 3 is out of place". Nothing that A stored can be loaded.

**4. A full save can need far more memory than README.md says.**
- Input: lay terrain of 16 random kinds from 0,0,0 to 4095,63,4095, place one block, and take a full save.
- Right answer: README.md says that it "needs about as much memory again as history does", and
  `history_bytes` is 368. Even the piece itself is only 557 MB.
- What it did: the process went from 605 MB to a peak of **1,694 MB**. A host that plans by that sentence
  can run out of memory just as it saves. Without terrain, 30 million placements had 298 MB of history, and
  their save needed 523 MB more.

**5. An undo takes more history than NOTES.md says, and some of it stays after a reversal.**
- Input: player 1 fills from 0,0,0 to 4095,15,4095, which is 65,536 chunks, and is undone in the top layer.
- Right answer: NOTES.md gives about 50 bytes a chunk for the undo, and 50 to 100 for the edit that's cut.
- What it did: `history_bytes` went from 3.3 MB to **22.2 MB**. That's 288 bytes a chunk, or 9 bits for
  each cell that the undo changed.
- Also: player 1 and then player 2 fill from 0,0,0 to 4095,0,4095. Undoing all of player 1 counts 0, and
  takes history from 4.5 MB to 10.8 MB. It stays there after the reversal, though a load has 4.5 MB again.
  NOTES.md gives no cost for each chunk where an undo cuts nothing, and none for one that's been reversed.

### Gaps for the owner to decide
I saw each of these. README.md or NOTES.md names all but the first.
- A preview of all of a player's 10 million placements briefly took 670 MB, which is nearly eight times
  the world's whole history. README.md's account of memory leaves out previews, undos and reversals.
- Filling `Region.everywhere()` with air took 2.5 GB in 2.5 s, when I stopped it. One unchecked region
  from a player ends the host, and its work since the last piece is lost.
- Laying 2,048 cells of terrain one at a time, in a chunk that has had 100,000 fills, took 2.3 s. A load of
  that update takes as long again.
