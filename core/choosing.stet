// Finds the entries that an undo chooses, from its player's trail.

part proofs/choosing

import parallel
import random
import ./chunk { Chunk }
import ./history { Entry, Origin, Turn }
import ./mask { Slot }
import ./omission { Omission, Stamp, UndoId }
import ./rivals { Query, Rivals }
import ./space { ChunkKey }
import ./trail { Player, Step, Stretch, Trail }

// Entries of one chunk's journal, at the positions start..end, and the time of the first. Only that
// one can be a patch, since a patch's body lies between it and the entry before.
pub data Run { chunk: Size, start: Size, end: Size, time: Int } where start < end

// A trail is read on several cores, this many legs at a time.
const batch_size = 16

// Returns the entries of an undo's period in the chunks of its region, by chunk and then oldest
// first. If the undo hides one that a rival undo of the same player hides too, that one is left
// out.
pub fn runs(
  chunks: [Chunk],
  steps: Trail,
  chosen: Omission,
  rivals: [Omission],
  turn: ProofOnly<Turn>,
) -> List<Run> {
  proved require can_choose(chunks, steps, chosen, rivals, turn)
  claim are_runs(chunks, result, turn)

  legs = steps.legs_during(chosen.selection.period, chosen.trail_end)
  bundled = Rivals.new(rivals, samples_of(legs, min(legs.size, rivals.size), chunks, steps, chosen))
  lists = parallel.filled_by(legs.size.ceil_div(batch_size), number => {
    runs_in(legs.chunk_up_to(number, batch_size), chunks, steps, chosen, bundled, turn)
  })

  var found = lists.flatten()
  spec unsorted = found
  found.sort_by_int(run => run.chunk)
  prove every list in lists {
    every run in list { unsorted.has(run) and found.has(run) }
  }

  prove every i in 0..legs.size {
    has_read(found, legs[i].start, legs[i].end, chunks, steps, turn)
  } by {
    batch = legs.chunk_up_to(i / batch_size, batch_size)
    reads_more(lists[i / batch_size], found, batch, chunks, steps, turn)
  }

  prove every number in 0..chunks.size {
    every at: Size {
      has_run(found, number, at) or not is_needed(chunks, number, at, turn)
    }
  } by {
    if is_needed(chunks, number, at, turn) {
      start = chunks[number].journal.entries[at].origin.start
      prove is_step_of(steps.step_at(start), number, at, chunks[number].journal.entries[at])
    }
  }

  found
}

// Picks an entry from each of `count` legs, and returns those that the undo hides. It picks at
// random, since a builder who repeats a pattern may start every leg in the same place.
fn samples_of(
  legs: [Stretch],
  count: Size,
  chunks: [Chunk],
  steps: Trail,
  chosen: Omission,
) -> List<Query> {
  proved require every leg in legs { steps.can_read(leg) }

  var samples = List<Query>(), rng = random.new(0)
  for i in 0..count {
    leg = legs[i * legs.size / count]
    bit = rng.between(leg.start, leg.end - 1)
    var picked = Step {}, picked_start = leg.start
    steps.each_step(leg, (step, start) => if start <= bit {
      (picked, picked_start) = (step, start)
    })

    query = query_for(chunks[picked.chunk], picked, picked_start)
    if query.is_hidden_by(chosen) { samples.push(query) }
  }

  samples
}

inline fn query_for(chunk: Chunk, step: Step, step_start: Size) -> Query {
  (low, high) = chunk.journal.head(step.entry).corners()
  Query { step, step_start, low: chunk.key.cell(low), high: chunk.key.cell(high) }
}

fn runs_in(
  legs: [Stretch],
  chunks: [Chunk],
  steps: Trail,
  chosen: Omission,
  rivals: Rivals,
  turn: ProofOnly<Turn>,
) -> List<Run> {
  proved require can_choose(chunks, steps, chosen, rivals.all, turn)
  proved require every leg in legs { steps.can_read(leg) and leg.end <= chosen.trail_end }
  claim terminates
  claim every run in result { is_picked(chunks, run, turn) }
  claim every leg in legs { has_read(result, leg.start, leg.end, chunks, steps, turn) }

  var found = List<Run>(), chunk = -1, is_inside = false
  for leg in legs {
    invariant chunk < chunks.size
      and (chunk < 0 or is_inside == is_reached(chosen, chunks[chunk].key))

    steps.each_step(leg, (step, start) => {
      invariant every run in found { is_picked(chunks, run, turn) }
      invariant chunk < chunks.size
        and (chunk < 0 or is_inside == is_reached(chosen, chunks[chunk].key))

      invariant has_read(found, leg.start, min(start, leg.end), chunks, steps, turn)

      if not chosen.selection.period.has(step.time) { return }
      if step.chunk != chunk {
        chunk = step.chunk
        is_inside = space.clip(chosen.selection.region, chunks[chunk].key) is not none
      }

      if is_inside and not stays_hidden(chunks[chunk], step, start, chosen, rivals, turn) {
        proof adds_run(chunks, found, step, turn)
        add(edit found, step)
      }
    })
  }

  found
}

inline fn add(edit found: List<Run>, step: Step) {
  claim has_run(found, step.chunk, step.entry)
  claim every chunk: Size {
    every entry: Size {
      has_run(found, chunk, entry) or not has_run(old found, chunk, entry)
    }
  }

  claim every run in found { (old found).has(run) or is_run_to(run, old found, step) }

  if edit found.last() is some(last) and last.chunk == step.chunk and last.end == step.entry {
    last.end += 1
  } else {
    found.push(Run { chunk: step.chunk, start: step.entry, end: step.entry + 1, time: step.time })
  }
}

inline fn stays_hidden(
  chunk: Chunk,
  step: Step,
  start: Size,
  chosen: Omission,
  rivals: Rivals,
  turn: ProofOnly<Turn>,
) -> Bool {
  spec entry = chunk.journal.entries[step.entry]
  spec is_chosen = chosen == turn.undo
    and chunk.journal.entries.has(step.entry)
    and entry.origin == origin_of(chosen.selection.player, step, start)
    and history.chooses(chosen, entry.origin)
  claim if is_chosen and are_rivals(rivals.all, turn) { result == not turn.picks(chunk.key, entry) }

  if rivals.is_empty() { return false }
  query = query_for(chunk, step, start)
  prove every undo: Omission {
    if is_chosen and undo.selection.player == chosen.selection.player {
      query.is_hidden_by(undo) == history.hides(undo, chunk.key, entry)
    }
  } by {
    if is_chosen and undo.selection.player == chosen.selection.player {
      hides_by_corners(undo, chunk.key, entry, step, start)
    }
  }

  query.is_hidden_by(chosen) and rivals.hide(query)
}
