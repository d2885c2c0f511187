# Notes

## Open questions
- **Does "a few bits per changed cell" cover every edit?** It's read as a rule about fills and other
  edits that change many cells. These take more:
  - A block that's placed by itself takes 7 to 10 bytes, for its player, time, position and blocks,
    or 16 if times are in nanoseconds. It takes about 8 more in a chunk that has had over 512 kinds of
    block.
  - The first edit of a chunk takes about 50 bytes, and a later fill about 15, however few cells it has
    there. So a line a million cells long takes 25 bits for each, and a thin scatter takes far more.
  - A fill pays that even where it changes nothing. Clearing a billion cells of air with one hut in
    them takes 13 MB, and 51 MB for the new chunks. It could skip chunks where nobody has built, but
    `lay_terrain` would then be free to fill in what a player had cleared.
  - A paste over a near copy of itself keeps the new block of every cell that it touched, since each
    has to stay if the copy beneath is undone. So it takes a few bits for each *touched* cell. A brush
    can avoid that by returning none where the block is already right, and then doesn't own those.
  - Blocks of very many kinds take the bits that tell them apart, up to 16 for old and 16 for new.
    In a chunk that has had over 64 kinds, each kind that's gone takes 6 to 12 bytes as well.
    Noise of only a few kinds can take up to 6 bits for each, if its chunk has had dozens of others.
  - An undo that hasn't been reversed takes about 130 bytes or more, however little it changed. One
    whose region cuts through edits takes about 50 more in each chunk where it does. Each edit that's
    cut takes 50 to 100 there, but only once, however many undos cut it.
- **Must every edit keep its old blocks?** SPEC.md says so, and it does. But after a cell's first
  edit they repeat an earlier edit's new blocks, and they're most of a busy month's history. Keeping
  only the terrain would make fills quicker and history far smaller, and some undos slower.
- **Is a cell "last written by someone else" if that write has been undone?** It's taken not to be,
  since the result has to equal a replay without it. If Bob builds over Ann and is undone, the cell
  is Ann's again, and undoing Ann then clears it.
- **Should an edit have a size limit?** None does. A fill takes at least 240 bytes for each chunk that
  it's the first to reach, so one of `Region.everywhere()` runs until memory is gone. The host has to
  check. The alternative is a limit that the host sets, and a failure from `fill` and `draw`.
- **Should a world refuse another world's undo id?** Each numbers its undos from 0, so it takes such an
  id for its own, and reverses the wrong undo without warning. To refuse it, `World.new` would need a
  name or a number from the host.
- **Should history outlive the process?** SPEC.md says nothing about saving, so a world and its
  history are only kept in memory, and nothing is ever forgotten.

## Rules that must always hold
1. After an undo, the world is what it would be if the chosen placements had never been made.
2. An undo never changes a cell that someone else wrote last.
3. Reversing an undo straight away puts every block back exactly.
4. A preview changes nothing, and its count is the number of blocks that the undo then changes.
5. History takes only a few bits for each changed cell, even for a huge fill.

## Other rules
- Placing the block that a cell already has is still a placement, and makes the cell that player's.
- "Later" means recorded later. Times only choose placements, and may repeat or go backward.
- An undo never covers an edit that's recorded after it, even one whose time is in its period.
- An undo isn't anyone's edit, so another undo can't choose it.
- A count is of cells whose block differs afterward. An undo with a count of 0 can still matter: the
  buried placements that it chose won't show if what's on top of them is undone.
- A preview isn't a lock. If more is built before the undo, the undo goes by the world as it is then.
- A late reversal keeps what was built since. A placement that several undos chose only comes back
  once they've all been reversed.
- A period whose ends are the wrong way round chooses nothing.
- Changes are listed a chunk at a time, with x changing fastest, then z and then y. Chunks come in that
  order too if the region reaches into fewer chunks than the world has, and otherwise oldest first.
