# Reviews

## 2027-01-08, of commit 0af49d4
I found no wrong block, count, id or list. There are two bugs of speed, and one in README.md's example
host. Times are from `stet build`, on four cores.

What I tried, from callers that aren't committed:
- 1,000 random runs of 120 or 400 steps, with up to 60 players and 65,536 kinds of block, some at the ends
  of space. Each gave the same answers with no saves, with random saves and restarts, and with its first
  half run by the version that wrote format 1, apart from that format's missing counts. 100 of them were
  also checked against a replay in Python.
- Every flipped bit and every cut of a small full save and its update. All were refused as damaged, at
  the right index.
- All 65,536 kinds in one chunk, undone after a load of each kind of piece.
- Listing the 10,000 undos that were left of 200,000, which took 2 ms.
- The same calls in other orders, comparing their times with those of a load.
- README.md's host in a program of its own, with files damaged and missing.

### Bugs
*The plot* is from 0,0,0 to 29,29,29, in a new world. To *undo at t* is to undo a player everywhere,
from t to t.

**1. A full save can take minutes to load, where its calls took a fraction of a second.**
- Input: player 1 fills the plot with block 1 at time 0, and all of that is undone (id 0). For each t
  from 1 to 30,000, player 2 fills the plot with block 2 at time t, and is undone at t. Then id 0 is
  reversed. Take a full save, which is 4.8 MB, and load it.
- Right answer: a load of about 0.2 s. All the calls took 0.18 s, and README.md says that a load takes
  about as long as its undos all did.
- What it did: the load took **116 s**, and gave the right list of undos. With 4,000 rounds it took 2.2 s,
  and with 10,000 it took 14 s. The same history loads from an update in 0.17 s. If id 0 is reversed
  before the rounds, and not after, the full save loads in 0.16 s. So putting one old mistake right slows
  every restart from a later full save, and the host has no sign of it until then.
- It happens with placements too, as in an arena that's reset after each match. With 10,000 rounds of
  1,000 random placements in the plot, in place of the fills, the calls took 0.8 s and the load 53 s.
- It also happens with no reversal. Player 2 fills the plot at each t from 1 to 10,000, with block
  2 + t % 5. Player 1 fills it once, and then player 2 is undone at each t, newest first. The calls took
  0.05 s, and the load 6.7 s.

**2. README.md's example host overwrites stored work if one of its files is missing.**
- Input: run the example under "Saving" five times, changed only to place at another cell each time. That
  stores world/0 to world/5. Remove world/2, as a partial copy or restore might, and run it again.
- Right answer: it refuses to start, as it does if world/2 is empty. Its own comment says that dropping
  anything but a half-written last update would lose stored work.
- What it did: it started with one of the five blocks, said nothing, stored a new world/2 and exited
  with 0. The next start failed with "the piece at index 3 is out of place". With world/0 missing
  instead, it started an empty world and **overwrote world/1**, so putting world/0 back can't recover
  the rest. `World.load` isn't at fault, since it's never given the later files, but hosts will copy this.

**3. Earlier undos hold up later ones, in cases that README.md doesn't list.**
- Input: for each t from 1 to 10,000, player 1 and then player 2 fill the plot at time t, with blocks 1
  and 2. Then player 1 and then player 2 are undone at t.
- Right answer: about 0.1 s in all, which is what it takes if player 2 is undone first. README.md says
  that earlier undos don't hold up later ones, apart from the cases under Speed. Those are about undos
  that cut edits, and none does here.
- What it did: it took **26 s**. A round's two undos took 0.01 ms at round 10, and 5.4 ms at round 10,000.
  No one call is long, but every load pays the whole sum again, which took 25 s.
- One player's 10,000 fills of the plot, undone one at a time and newest first, took 6.6 s, as did a load.

### Gaps for the owner to decide
I saw each of these. README.md or NOTES.md names all but the last two, and tickets have accepted the
second, fourth and fifth.
- An undo from a full save of format 1 is listed with no count, so a large mistake doesn't stand out.
  That's NOTES.md's open question.
- After a crash, an id that was shown but not stored is given out again. Reversing the kept id of player
  8's lost undo brought back 100 blocks of player 7's lava, with no refusal.
- The example host takes any damaged last update for a half-written one. With one byte changed in an
  update that had been stored whole, it dropped that work and overwrote the file, and said nothing.
- A piece with one byte changed and its checksum worked out again panics in `World.load`.
- A paste over a near copy of itself changed 1,069 cells, and took 563 KB of history.
- A solid fill that changes scattered cells takes more than a few bits for each. Filling 256 × 64 × 256
  cells of stone with stone took 23 bits for each changed cell if 1% of them were ore, and 10.5 if 5%
  were. NOTES.md's cost for each chunk explains only about half of the 23.
- A reversal took 6 ms when its player had 100,000 other undos whose periods all met its own. README.md
  gives about 0.2 ms for that many.
