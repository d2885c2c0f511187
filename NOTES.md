# Notes

## Open questions
None.

## Rules that must always hold
1. After an undo, the world is what it would be if the chosen placements had never been made.
2. An undo never changes a cell that someone else wrote last.
3. Reversing an undo straight away puts every block back exactly.
4. A preview's count is the number of blocks that the undo then changes.
5. A preview or a list changes nothing. Taking a piece changes no block, and no later count or list of
   changes.
6. History takes only a few bits for each changed cell, even for a huge fill, in a save as in memory.
   That's about solid edits of many cells, and the exceptions are below.
7. A loaded world answers every later call just as the saved one would have: the same blocks, counts,
   ids, refusals, lists of undos, and changes in the same order. Only `history_bytes` may differ, and
   it's at most a quarter higher. Every later version loads the pieces that this one writes.
8. Damaged or misplaced pieces never crash the host or load as a wrong world.
9. The whole list of undos has each id that a reversal would accept, once, and no other. It never shows
   a count that the undo didn't return.
10. README.md's example host never overwrites or skips an undamaged piece.
11. Earlier undos and reversals don't hold up later ones, or a load, except as README.md says.

## Other rules
- Placing the block that a cell already has is still a placement, and makes the cell that player's.
- "Later" means recorded later. Times only choose placements, and may repeat or go backward. An undo
  never covers an edit that's recorded after it, even one whose time is in its period.
- An undo isn't anyone's edit, so another undo can't choose it, and a write that it took away isn't a
  cell's last. If Bob builds over Ann and is undone, the cell is Ann's again, and undoing Ann clears it.
- A count is of cells whose block differs afterward. An undo with a count of 0 can still matter: the
  buried placements that it chose won't show if what's on top of them is undone.
- A preview isn't a lock. If more is built before the undo, the undo goes by the world as it is then.
- A period whose ends are the wrong way round chooses nothing. An undo that chose nothing or changed
  nothing is still listed, with its selection as it was given.
- Changes are listed a chunk at a time, with x changing fastest, then z and then y. Chunks come in that
  order too if the region reaches into fewer chunks than the world has, and otherwise oldest first.
- Every edit keeps its old blocks, and nothing is ever forgotten.
- The host keeps each world's undo ids apart. Each world numbers its undos from 0, and takes another's
  id for its own.
- A list's time goes by the number of undos, and listing 10,000 takes under 50 ms.
- A full save is no larger than the world is in memory. An update's size goes by what happened, and not
  by the size of the world or the history of the places touched.
- A piece that's bad in several ways is damaged before it's of a newer format, and that before it's out
  of place. A load of no pieces is refused as out of place, at index 0.
- An update doesn't follow an earlier full save than its own, even if nothing happened between the two.
  But two worlds that have done and saved exactly the same give the same pieces, and those can be mixed.
- These take more than a few bits for each changed cell:
  - A block that's placed by itself takes 7 to 10 bytes, for its player, time, position and blocks,
    or 16 if times are in nanoseconds. It takes about 8 more in a chunk that has had over 512 kinds of
    block.
  - The first edit of a chunk takes about 50 bytes, and a later fill about 15, however few cells it has
    there. So a line a million cells long takes 25 bits for each, and a thin scatter takes far more.
  - A fill pays that even where it changes nothing. Clearing a billion cells of air with one hut in
    them takes 13 MB, and 51 MB for the new chunks.
  - A fill that changes only scattered cells also has to say which those are, and what each one held.
    One of 256 × 64 × 256 cells that changed a scattered 1% of them took 77 bits for each.
  - A paste over a near copy of itself keeps the new block of every cell that it touched, since each
    has to stay if the copy beneath is undone. So it takes a few bits for each *touched* cell. A brush
    can avoid that by returning none where the block is already right, and then doesn't own those.
  - Blocks of very many kinds take the bits that tell them apart, up to 16 for old and 16 for new.
    In a chunk that has had over 64 kinds, each kind that's gone takes 6 to 12 bytes as well.
    Noise of only a few kinds can take up to 6 bits for each, if its chunk has had dozens of others.
  - An undo that hasn't been reversed takes about 145 bytes or more, however little it changed. One
    whose region cuts through edits takes about 300 more in each chunk where it's the first to, and about
    50 after that. Each further edit that's cut takes 55 to 110 there, but only once, however many undos
    cut it. One that has later edits over it takes about 100 in each such chunk, even once it's reversed.
  - A chunk that has had over about 340 fills or 1,000 placements takes about 100 bytes more after its
    first undo. Each stretch of that many that's mostly undone takes up to 600 more. The chunk then also
    keeps the terrain under its edits for good, which takes 550 bytes, and 512 for each bit of its codes.
