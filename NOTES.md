# Notes

## Open questions
- **Does "a few bits per changed cell" cover a block that's placed by itself?** It can't: its
  player, time, position and two blocks take several bytes. The rule is read as one about fills and
  other edits of many cells, and a single placement is kept as small as it reasonably can be.
- **Is a cell "last written by someone else" if that write has been undone?** It's taken not to be,
  since the result has to equal a replay without it. If Bob builds over Ann and is undone, the cell
  is Ann's again, and undoing Ann then clears it.
- **Should history outlive the process?** SPEC.md says nothing about saving, so a world and its
  history are only kept in memory, and nothing is ever forgotten.

## Rules that must always hold
1. After an undo, the world is what it would be if the chosen placements had never been made.
2. An undo never changes a cell that someone else wrote last.
3. Reversing an undo straight away puts every block back exactly.
4. A preview changes nothing, and its count is the number of blocks that the undo then changes.
5. History takes only a few bits for each changed cell, even for a huge fill.
