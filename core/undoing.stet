// Carries out an undo or a reversal in the chunks that it chose.
//
// Chunks don't affect each other, so a large undo is cut into batches that run on several cores.

import parallel
import ./changes { Part, PartMaker }
import ./choosing { Run }
import ./chunk { Chunk }
import ./cut { Choice, Cut }
import ./omission { Omission, Selection, Stamp }
import ./patch { Store }
import ./space
import ./sweep { Direction, Sweep }

// An undo of up to this many chunks stays on the caller's thread.
const batch_size = 16

// Returns what an undo would change, in the order of the chunks. The runs are in that order too.
pub fn preview(chunks: [Chunk], store: Store, chosen: Omission, runs: [Run]) -> List<Part> {
  by_chunk = runs.chunks_by(run => run.chunk)
  joined(parallel.map(by_chunk.chunks(batch_size).list(), batch => {
    var planner = Planner {}
    for i, own in batch {
      if batch.get(i + 1) is some(next) { prefetch(chunks[next[0].chunk], next) }
      chunk = chunks[own[0].chunk]
      planner.plan(chunk, store, choice_in(chunk, chosen, own), :undo)
    }

    planner.parts
  }))
}

// Does the same for an undo or a reversal, and makes the changes.
pub fn apply(
  edit chunks: [Chunk],
  store: Store,
  chosen: Omission,
  runs: [Run],
  direction: Direction,
) -> List<Part> {
  by_chunk = runs.chunks_by(run => run.chunk)
  batches = by_chunk.chunks(batch_size).list()
  starts = batches.map(batch => Int(batch[0][0].chunk)) + [chunks.size]
  joined(parallel.map_parts(edit chunks, starts, (number, edit part) => {
    var planner = Planner {}
    (batch, start) = (batches[number], starts[number])
    for i, own in batch {
      if batch.get(i + 1) is some(next) { prefetch(part[next[0].chunk - start], next) }
      edit chunk = part[own[0].chunk - start]
      choice = choice_in(chunk, chosen, own)
      planner.apply(edit chunk, store, choice, direction)
    }

    planner.parts
  }))
}

// Starts to fetch what a sweep reads first, so that it can arrive during the sweep before.
inline fn prefetch(chunk: Chunk, runs: [Run]) {
  chunk.journal.prefetch(chunk.journal.end() - 1)
  for run in runs.last_items(8) { chunk.journal.prefetch(run.start) }
}

fn joined(take batches: List<List<Part>>) -> List<Part> {
  var parts = List<Part>()
  parts.reserve_exact(batches.sum(batch => batch.size))
  for batch in take batches { parts.append(batch) }
  parts
}

fn choice_in(chunk: Chunk, chosen: Omission, runs: [Run]) -> Choice {
  Selection { player, period, region } = chosen.selection
  cuboid = space.clip(region, chunk.key) else panic("runs are only found in the region")
  var entries = List<Size>()
  entries.reserve_exact(runs.sum(run => run.end - run.start))
  for run in runs {
    for entry in run.start..run.end { entries.push(entry) }
  }

  Choice {
    cut: Cut.new(chosen.undo, player, period, chunk.journal.end(), cuboid),
    entries,
    stamps: runs.map(run => (run.start, Stamp { player, time: run.time })),
  }
}

// Works out changes a chunk at a time. A preview and an undo both use it.
type Planner {
  parts: List<Part> = [],
  maker: PartMaker = PartMaker.new(),
  sweep: Sweep = Sweep.new(),
}

// Returns whether any block changes.
simd fn Planner.plan(
  edit self,
  chunk: Chunk,
  store: Store,
  choice: Choice,
  direction: Direction,
) -> ignorable Bool {
  @sweep.run(chunk, store, choice, direction)
  if @sweep.found.is_empty() { return false }
  changed = chunk.codes.differences(@sweep.codes, @sweep.found)
  if changed.is_empty() { return false }
  @parts.push(@maker.part(chunk, changed, @sweep.codes))
  true
}

fn Planner.apply(edit self, edit chunk: Chunk, store: Store, choice: Choice, direction: Direction) {
  if direction is :reversal { chunk.journal.bring_back(choice) }
  if @plan(chunk, store, choice, direction) { chunk.codes.write(@sweep.found, @sweep.codes) }
  if direction is :undo { chunk.journal.leave_out(choice) }
}
