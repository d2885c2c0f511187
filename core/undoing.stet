// Carries out an undo or a reversal in the chunks that it chose.
//
// Chunks don't affect each other, so a large undo is cut into batches that run on several cores.

part proofs/undoing

import parallel
import ./changes { Part, PartMaker }
import ./choosing { Run }
import ./chunk { Chunk, changes_only_held, is_passed_by, keeps_shortcuts }
import ./cut { Choice, Cut, Direction }
import ./history { Turn, Undos }
import ./journal { is_rising }
import ./mask { Slot }
import ./omission { Omission, Selection, Stamp }
import ./patch { Store }
import ./space
import ./sweep { Sweep }

// An undo of up to this many chunks stays on the caller's thread.
const batch_size = 16

// Returns what an undo would change, in the order of the chunks. The runs are in that order too.
pub fn preview(
  chunks: [Chunk],
  store: Store,
  chosen: Omission,
  runs: [Run],
  turn: ProofOnly<Turn>,
) -> List<Part> {
  proved require can_turn(chunks, store, chosen, turn)
    and not turn.is_reversal
    and choosing.are_runs(chunks, runs, turn)
  claim changes.count_of(result) == count_changed(chunks, chunks.size, turn)

  groups = by_chunk(runs, proof_only(chunks), turn)
  batches = parallel.filled_by(
    groups.size.ceil_div(batch_size),
    number => preview_batch(chunks, store, chosen, groups, number, turn),
  )
  proof adds_up(batches, chunks, groups, turn)
  joined(batches)
}

fn preview_batch(
  chunks: [Chunk],
  store: Store,
  chosen: Omission,
  groups: [[Run]],
  number: Size,
  turn: ProofOnly<Turn>,
) -> List<Part> {
  proved require can_turn(chunks, store, chosen, turn) and not turn.is_reversal
  proved require are_groups(chunks, groups, turn) and number * batch_size < groups.size
  claim terminates
  claim changes.count_of(result) == count_in_batch(chunks, groups, number, turn)

  var planner = Planner {}
  (first, end) = (number * batch_size, min(number * batch_size + batch_size, groups.size))
  for i in first..end {
    invariant changes.count_of(planner.parts)
      == count_in_groups(chunks, groups, i, turn) - count_in_groups(chunks, groups, first, turn)

    if i + 1 < end { prefetch(chunks[groups[i + 1][0].chunk], groups[i + 1]) }
    chunk = chunks[groups[i][0].chunk]
    planner.plan(chunk, store, choice_in(chunk, chosen, groups[i], turn), :undo, turn)
  }

  planner.parts
}

// Does the same for an undo or a reversal, and makes the changes.
pub fn apply(
  edit chunks: [Chunk],
  store: Store,
  chosen: Omission,
  runs: [Run],
  direction: Direction,
  turn: ProofOnly<Turn>,
) -> List<Part> {
  proved require can_turn(chunks, store, chosen, turn)
    and turn.is_reversal == (direction is :reversal)
  proved require choosing.are_runs(chunks, runs, turn)
  claim chunks.size == old chunks.size
    and every i in 0..chunks.size { chunks[i].has_turned((old chunks)[i], turn) }
  claim changes.count_of(result) == count_changed(old chunks, chunks.size, turn)

  before: ProofOnly<List<Chunk>> = proof_only(chunks)
  groups = by_chunk(runs, before, turn)
  count = chunks.size
  starts = List.filled_by(
    groups.size.ceil_div(batch_size) + 1,
    number => chunk_of(groups, number * batch_size, count),
  )
  proof passes_gap(before, groups, 0, turn)
  batches = parallel.map_parts(edit chunks, starts, (number, edit part) => {
    invariant chunks.size == count and has_turned_to(chunks, before, 0, starts[number], turn)

    apply_batch(edit part, store, chosen, groups, number, direction, before, turn)
  })

  proof adds_up(batches, before, groups, turn)
  joined(batches)
}

// `part` has the chunks from the batch's first up to the next batch's.
fn apply_batch(
  edit part: [Chunk],
  store: Store,
  chosen: Omission,
  groups: [[Run]],
  number: Size,
  direction: Direction,
  chunks: ProofOnly<List<Chunk>>,
  turn: ProofOnly<Turn>,
) -> List<Part> {
  spec offset = chunk_of(groups, number * batch_size, chunks.size)
  spec limit = chunk_of(groups, number * batch_size + batch_size, chunks.size)
  proved require can_turn(chunks, store, chosen, turn)
    and turn.is_reversal == (direction is :reversal)
  proved require are_groups(chunks, groups, turn) and number * batch_size < groups.size
  proved require part.size == limit - offset and has_turned_to(part, chunks, offset, offset, turn)
  claim part.size == old part.size and has_turned_to(part, chunks, offset, limit, turn)
  claim terminates
  claim changes.count_of(result) == count_in_batch(chunks, groups, number, turn)

  var planner = Planner {}
  (first, end) = (number * batch_size, min(number * batch_size + batch_size, groups.size))
  start = groups[first][0].chunk
  for i in first..end {
    invariant part.size == old part.size
      and has_turned_to(part, chunks, start, chunk_of(groups, i, chunks.size), turn)
    invariant changes.count_of(planner.parts)
      == count_in_groups(chunks, groups, i, turn) - count_in_groups(chunks, groups, first, turn)

    if i + 1 < end {
      prefetch(part[groups[i + 1][0].chunk - start], groups[i + 1])
    }

    edit chunk = part[groups[i][0].chunk - start]
    prove identical(chunk, chunks[groups[i][0].chunk])
    choice = choice_in(chunk, chosen, groups[i], turn)
    planner.apply(edit chunk, store, choice, direction, turn)
    proof passes_gap(chunks, groups, i + 1, turn)
  }

  planner.parts
}

// Returns the runs of each chunk.
fn by_chunk(runs: [Run], chunks: ProofOnly<List<Chunk>>, turn: ProofOnly<Turn>) -> List<[Run]> {
  proved require choosing.are_runs(chunks, runs, turn)
  claim terminates
  claim are_groups(chunks, result, turn)

  var groups = List<[Run]>(), start: Size = 0
  proof has_no_runs(chunks, runs, 0, runs.first()?.chunk else chunks.size, turn)
  while start < runs.size {
    invariant are_groups_before(
      chunks,
      groups,
      if start < runs.size { runs[start].chunk } else { chunks.size },
      turn,
    )
    decreases runs.size - start

    var end = start + 1
    while end < runs.size and runs[end].chunk == runs[start].chunk { end += 1 }

    proof makes_group(chunks, runs, start, end, turn)
    groups.push(runs[start..end])
    start = end
  }

  groups
}

// Returns the number of a group's chunk, or the count of chunks if there's no such group.
fn chunk_of(groups: [[Run]], index: Int, count: Size) -> Int {
  groups.get(index)?.first()?.chunk else count
}

// Starts to fetch what a sweep reads first, so that it can arrive during the sweep before.
inline fn prefetch(chunk: Chunk, runs: [Run]) {
  chunk.journal.prefetch(chunk.journal.end() - 1)
  for run in runs.last_items(8) { chunk.journal.prefetch(run.start) }
}

fn joined(take batches: List<List<Part>>) -> List<Part> {
  claim changes.count_of(result) == count_in_parts(batches, batches.size)

  var parts = List<Part>()
  parts.reserve_exact(batches.sum(batch => batch.size))
  for batch in take batches { parts.append(batch) }

  parts
}

fn choice_in(chunk: Chunk, chosen: Omission, runs: [Run], turn: ProofOnly<Turn>) -> Choice {
  proved require chosen == turn.undo
    and is_group(chunk, runs, turn)
    and covers_all_so_far(chunk, turn)
  claim chunk.journal.is_choice(result, chunk.key, turn)

  Selection { player, period, region } = chosen.selection
  cuboid = space.clip(region, chunk.key) else panic("runs are only found in the region")
  proof history.reaches_clip(chosen, chunk.key)
  entries = entries_of(runs)
  stamps = runs.map(run => (run.start, Stamp { player, time: run.time }))
  prove every at in entries {
    chunk.journal.entries[at].body is none or any pair in stamps { pair.0 == at }
  } by {
    if runs.find_where(run => run.start <= at < run.end) is some(i) {
      prove stamps[i].0 == at or chunk.journal.entries.has(at - 1)
    }
  }

  Choice { cut: Cut.new(chosen.undo, player, period, chunk.journal.end(), cuboid), entries, stamps }
}

fn entries_of(runs: [Run]) -> List<Size> {
  claim is_rising(result)
  claim every at in result {
    any run in runs { run.start <= at < run.end }
  }

  claim every run in runs {
    every at in run.start..run.end { result.has(at) }
  }

  var entries = List<Size>(), next: Size = 0
  entries.reserve_exact(runs.sum(run => run.end - run.start))
  for done, run in runs {
    if run.start < next { panic("a trail has a chunk's entries oldest first") }
    for entry in run.start..run.end {
      invariant is_rising(entries) and every at in entries {
        at < entry and any each in runs { each.start <= at < each.end }
      }

      invariant every i in 0..done {
        every at in runs[i].start..runs[i].end { entries.has(at) }
      }

      invariant every at in run.start..entry { entries.has(at) }

      entries.push(entry)
    }

    next = run.end
  }

  entries
}

// Works out changes a chunk at a time. A preview and an undo both use it.
type Planner {
  parts: List<Part> = [],
  maker: PartMaker = PartMaker.new(),
  sweep: Sweep = Sweep.new(),
}

// Returns whether any block changes.
simd fn Planner.plan(
  edit self,
  chunk: Chunk,
  store: Store,
  choice: Choice,
  direction: Direction,
  turn: ProofOnly<Turn>,
) -> ignorable Bool {
  proved require chunk.is_in(store)
    and chunk.has_sound_history(turn.others)
    and chunk.shows(turn.before())
  proved require chunk.journal.is_choice(choice, chunk.key, turn)
    and turn.is_reversal == (direction is :reversal)
  claim changes.count_of(@parts) == changes.count_of(old @parts) + chunk.count_changed_by(turn)
  claim if result {
    @parts.last() is some(part)
      and @parts == old @parts + [part]
      and lists_changes(part, chunk, turn)
  } else {
    @parts == old @parts
  }

  claim every slot: Slot {
    chunk.replay(turn.after()).code(chunk.journal.end(), slot)
      == if result and @sweep.found.has(slot) {
        @sweep.codes.get(slot)
      } else {
        chunk.codes.get(slot)
      }
  }

  @sweep.run(chunk, store, choice, direction, turn)
  proof finds_changes(chunk, @sweep, turn)
  if @sweep.found.is_empty() { return false }
  changed = chunk.codes.differences(@sweep.codes, @sweep.found)
  proof mask.same_cells(changed, chunk.changed_by(turn))
  if changed.is_empty() { return false }
  @parts.push(@maker.part(chunk, changed, @sweep.codes))
  true
}

fn Planner.apply(
  edit self,
  edit chunk: Chunk,
  store: Store,
  choice: Choice,
  direction: Direction,
  turn: ProofOnly<Turn>,
) {
  proved require chunk.is_in(store) and chunk.is_sound(turn.before())
  proved require chunk.journal.is_choice(choice, chunk.key, turn)
    and turn.is_reversal == (direction is :reversal)
  claim chunk.has_turned(old chunk, turn)
  claim changes.count_of(@parts)
    == changes.count_of(old @parts) + (old chunk).count_changed_by(turn)

  if direction is :reversal {
    chunk.mark(store, choice, direction, turn)
    proof mask.same_cells(chunk.changed_by(turn), (old chunk).changed_by(turn))
  }

  spec planned = chunk
  if @plan(chunk, store, choice, direction, turn) { chunk.codes.write(@sweep.found, @sweep.codes) }
  proof keeps_shortcuts(planned, chunk)
  prove chunk.has_sound_history(turn.others) and chunk.shows(turn.after())
  if direction is :undo { chunk.mark(store, choice, direction, turn) }
}
