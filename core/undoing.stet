// Carries out an undo or a reversal in the chunks that it chose.
//
// Chunks don't affect each other, so a large undo is cut into batches that run on several cores.

import parallel
import ./changes { Part, PartMaker }
import ./chunk { Chunk }
import ./patch { Store }
import ./sweep { Choice, Direction, Sweep }

// An undo of up to this many chunks stays on the caller's thread.
const batch_size = 16

// Returns what an undo would change. The choices are in the order of their chunks, as the result
// is.
pub fn preview(chunks: [Chunk], store: Store, choices: [Choice]) -> List<Part> {
  joined(parallel.map(choices.chunks(batch_size).list(), batch => {
    var planner = Planner {}
    for i, choice in batch {
      if batch.get(i + 1) is some(next) { sweep.prefetch(chunks[next.chunk], next) }
      planner.plan(chunks[choice.chunk], store, choice, :undo)
    }

    planner.parts
  }))
}

// Does the same for an undo or a reversal, and makes the changes.
pub fn apply(
  edit chunks: [Chunk],
  store: Store,
  choices: [Choice],
  direction: Direction,
) -> List<Part> {
  batches = choices.chunks(batch_size).list()
  starts = batches.map(batch => batch[0].chunk) + [chunks.size]
  joined(parallel.map_parts(edit chunks, starts, (number, edit own) => {
    var planner = Planner {}
    (batch, start) = (batches[number], starts[number])
    for i, choice in batch {
      if batch.get(i + 1) is some(next) { sweep.prefetch(own[next.chunk - start], next) }
      planner.apply(edit own[choice.chunk - start], store, choice, direction)
    }

    planner.parts
  }))
}

fn joined(take batches: List<List<Part>>) -> List<Part> {
  var parts = List<Part>()
  parts.reserve_exact(batches.sum(batch => batch.size))
  for batch in take batches { parts.append(batch) }
  parts
}

// Works out changes a chunk at a time. A preview and an undo both use it.
type Planner {
  parts: List<Part> = [],
  maker: PartMaker = PartMaker.new(),
  sweep: Sweep = Sweep.new(),
}

// Returns whether any block changes.
simd fn Planner.plan(
  edit self,
  chunk: Chunk,
  store: Store,
  choice: Choice,
  direction: Direction,
) -> ignorable Bool {
  @sweep.run(chunk, store, choice, direction)
  if @sweep.found.is_empty() { return false }
  changed = chunk.codes.differences(@sweep.codes, @sweep.found)
  if changed.is_empty() { return false }
  @parts.push(@maker.part(chunk, changed, @sweep.codes))
  true
}

simd fn Planner.apply(
  edit self,
  edit chunk: Chunk,
  store: Store,
  choice: Choice,
  direction: Direction,
) {
  if direction is :reversal { chunk.journal.bring_back(choice.entries, choice.cuboid) }
  if @plan(chunk, store, choice, direction) { chunk.codes.write(@sweep.found, @sweep.codes) }
  if direction is :undo { chunk.journal.leave_out(choice.entries, choice.cuboid) }
}
