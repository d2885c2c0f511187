// How trails lead to entries, and which of those a turn has to be given.

part of choosing

pub spec fn origin_of(player: Player, step: Step, start: Int) -> Origin {
  Origin { stamp: Stamp { player, time: step.time }, start }
}

// A step leads to the entry that was made with it.
pub spec fn leads_to_entry(chunks: [Chunk], player: Player, step: Step, start: Int) -> Bool {
  step.chunk < chunks.size
    and chunks[step.chunk].journal.entries.get(step.entry) is some(entry)
    and entry.origin == origin_of(player, step, start)
}

pub spec fn is_step_of(step: Step?, chunk: Int, at: Int, entry: Entry) -> Bool {
  step is some(found)
    and found.chunk == chunk
    and found.entry == at
    and found.time == entry.origin.stamp.time
}

// The rivals are other undos of the same player, and include all that could hide an entry.
pub spec fn are_rivals(rivals: [Omission], turn: Turn) -> Bool {
  own = turn.undo.selection
  (every rival in rivals {
    turn.is_reversal
      and turn.others.get(rival.undo) == rival
      and rival.selection.player == own.player
  })
    and every id: UndoId {
      if turn.is_reversal
          and turn.others.get(id) is some(other)
          and other.selection.player == own.player
          and other.selection.period.meets(own.period) {
        rivals.has(other)
      }
    }
}

// The trail has a step for each of the player's entries, and no others.
pub spec fn can_choose(
  chunks: [Chunk],
  steps: Trail,
  chosen: Omission,
  rivals: [Omission],
  turn: Turn,
) -> Bool {
  player = chosen.selection.player
  chosen == turn.undo
    and are_rivals(rivals, turn)
    and (every start: Int {
      if steps.step_at(start) is some(step) {
        start >= 0 and leads_to_entry(chunks, player, step, start)
      }
    })
    and every number in 0..chunks.size {
      every at: Size {
        if chunks[number].journal.entries.get(at) is some(entry)
            and entry.origin.stamp.player == player {
          is_step_of(steps.step_at(entry.origin.start), number, at, entry)
        }
      }
    }
}

pub spec fn is_reached(undo: Omission, key: ChunkKey) -> Bool {
  space.clip(undo.selection.region, key) is not none
}

pub spec fn Run.has(self, chunk: Int, entry: Int) -> Bool {
  @chunk == chunk and @start <= entry < @end
}

pub spec fn has_run(runs: [Run], chunk: Int, entry: Int) -> Bool {
  any run in runs { run.has(chunk, entry) }
}

pub spec fn is_needed(chunks: [Chunk], number: Int, at: Int, turn: Turn) -> Bool {
  0 <= number < chunks.size
    and is_reached(turn.undo, chunks[number].key)
    and chunks[number].journal.entries.get(at) is some(entry)
    and turn.picks(chunks[number].key, entry)
}

pub spec fn is_picked(chunks: [Chunk], run: Run, turn: Turn) -> Bool {
  is_needed(chunks, run.chunk, run.start, turn)
    and chunks[run.chunk].journal.entries[run.start].origin.stamp.time == run.time
    and every at in run.start..run.end { is_needed(chunks, run.chunk, at, turn) }
}

// Some runs have just the entries that a turn needs, in the order of their chunks.
pub spec fn are_runs(chunks: [Chunk], runs: [Run], turn: Turn) -> Bool {
  (every run in runs { is_picked(chunks, run, turn) })
    and (every number in 0..chunks.size {
      every at: Size {
        has_run(runs, number, at) or not is_needed(chunks, number, at, turn)
      }
    })
    and every i in 0..runs.size {
      every j in 0..i { runs[j].chunk <= runs[i].chunk }
    }
}

// The needed steps that start at the bits start..end have runs.
spec fn has_read(
  runs: [Run],
  start: Int,
  end: Int,
  chunks: [Chunk],
  steps: Trail,
  turn: Turn,
) -> Bool {
  every at in start..end {
    if steps.step_at(at) is some(step) and is_needed(chunks, step.chunk, step.entry, turn) {
      has_run(runs, step.chunk, step.entry)
    }
  }
}

// A run is just a step, or an earlier run that has been taken on to it.
spec fn is_run_to(run: Run, earlier: [Run], step: Step) -> Bool {
  run.chunk == step.chunk
    and run.end == step.entry + 1
    and (run.start == step.entry and run.time == step.time
      or earlier.last() is some(last)
        and last.chunk == run.chunk
        and last.start == run.start
        and last.time == run.time
        and last.end == step.entry)
}

proof fn adds_run(chunks: [Chunk], earlier: [Run], step: Step, turn: Turn) {
  require every run in earlier { is_picked(chunks, run, turn) }
  require is_needed(chunks, step.chunk, step.entry, turn),
    chunks[step.chunk].journal.entries[step.entry].origin.stamp.time == step.time
  claim every run: Run {
    not is_run_to(run, earlier, step) or is_picked(chunks, run, turn)
  }
}

// A region that has both corners of a box has all of it.
proof fn hides_by_corners(undo: Omission, key: ChunkKey, entry: Entry, step: Step, start: Size) {
  spec corners = entry.bounds.corners()

  require entry.origin == origin_of(undo.selection.player, step, start)

  claim undo.hides(step, start, key.cell(corners.0), key.cell(corners.1))
    == history.hides(undo, key, entry)
}

proof fn reads_more(
  some_runs: [Run],
  all: [Run],
  legs: [Stretch],
  chunks: [Chunk],
  steps: Trail,
  turn: Turn,
) {
  require every run in some_runs { all.has(run) }
  require every leg in legs { has_read(some_runs, leg.start, leg.end, chunks, steps, turn) }
  claim every leg in legs { has_read(all, leg.start, leg.end, chunks, steps, turn) }
}
