// How a turn's runs divide among chunks and batches, and how their counts add up.

part of undoing

// A new undo's place in its player's trail is after all of that player's entries.
pub spec fn covers_all_so_far(chunk: Chunk, turn: Turn) -> Bool {
  turn.is_reversal or every at: Size {
    if chunk.journal.entries.get(at) is some(entry)
        and entry.origin.stamp.player == turn.undo.selection.player {
      entry.origin.start < turn.undo.trail_end
    }
  }
}

pub spec fn can_turn(chunks: [Chunk], store: Store, chosen: Omission, turn: Turn) -> Bool {
  chosen == turn.undo and every chunk in chunks {
    chunk.is_in(store) and chunk.is_sound(turn.before()) and covers_all_so_far(chunk, turn)
  }
}

// How many blocks a turn changes in the chunks before `end`.
pub spec fn count_changed(chunks: [Chunk], end: Int, turn: Turn) -> Int {
  decreases end

  if 0 < end <= chunks.size {
    count_changed(chunks, end - 1, turn) + chunks[end - 1].count_changed_by(turn)
  } else {
    0
  }
}

// Some runs have just the entries of one chunk that a turn picks.
spec fn is_group(chunk: Chunk, runs: [Run], turn: Turn) -> Bool {
  entries = chunk.journal.entries
  (every run in runs {
    entries.get(run.start) is some(first)
      and first.origin.stamp.time == run.time
      and every at in run.start..run.end {
        entries.get(at) is some(entry) and turn.picks(chunk.key, entry)
      }
  })
    and every at: Size {
      if entries.get(at) is some(entry) and turn.picks(chunk.key, entry) {
        any run in runs { run.start <= at < run.end }
      }
    }
}

spec fn group_chunk(groups: [[Run]], index: Int, limit: Int) -> Int {
  if index < 0 {
    -1
  } else if index < groups.size and groups[index].size > 0 {
    groups[index][0].chunk
  } else {
    limit
  }
}

// There's a group for each chunk before `limit` that a turn doesn't pass by, in order.
spec fn are_groups_before(chunks: [Chunk], groups: [[Run]], limit: Int, turn: Turn) -> Bool {
  0 <= limit <= chunks.size
    and (every i in 0..groups.size {
      number = group_chunk(groups, i, limit)
      number < limit
        and is_group(chunks[number], groups[i], turn)
        and every j in 0..i { group_chunk(groups, j, limit) < number }
    })
    and every i in 0..=groups.size {
      is_gap(chunks, group_chunk(groups, i - 1, limit) + 1, group_chunk(groups, i, limit), turn)
    }
}

spec fn are_groups(chunks: [Chunk], groups: [[Run]], turn: Turn) -> Bool {
  are_groups_before(chunks, groups, chunks.size, turn)
}

spec fn is_gap(chunks: [Chunk], start: Int, end: Int, turn: Turn) -> Bool {
  every number in max(start, 0)..min(end, chunks.size) {
    chunks[number].journal.is_passed_by(chunks[number].key, turn)
  }
}

proof fn has_no_runs(chunks: [Chunk], runs: [Run], start: Int, end: Int, turn: Turn) {
  require choosing.are_runs(chunks, runs, turn),
    every run in runs { not (start <= run.chunk < end) }
  claim is_gap(chunks, start, end, turn)
}

proof fn makes_group(chunks: [Chunk], runs: [Run], start: Int, end: Int, turn: Turn) {
  require choosing.are_runs(chunks, runs, turn),
    0 <= start < end <= runs.size,
    runs[end - 1].chunk == runs[start].chunk
  require start == 0 or runs[start - 1].chunk < runs[start].chunk,
    end == runs.size or runs[end].chunk != runs[start].chunk
  claim runs[start].chunk < chunks.size
    and is_group(chunks[runs[start].chunk], runs[start..end], turn)
  claim is_gap(
    chunks,
    runs[start].chunk + 1,
    if end < runs.size { runs[end].chunk } else { chunks.size },
    turn,
  )

  number = runs[start].chunk
  prove every i in 0..runs.size { (runs[i].chunk == number) == (start <= i < end) }

  has_no_runs(
    chunks,
    runs,
    number + 1,
    if end < runs.size { runs[end].chunk } else { chunks.size },
    turn,
  )
}

// The chunks between a group's and the one before have nothing to do.
proof fn passes_gap(chunks: [Chunk], groups: [[Run]], index: Int, turn: Turn) {
  spec start = group_chunk(groups, index - 1, chunks.size) + 1
  spec end = group_chunk(groups, index, chunks.size)

  require are_groups(chunks, groups, turn),
    0 <= index <= groups.size,
    every chunk in chunks { chunk.is_sound(turn.before()) }

  claim every number in start..end {
    chunks[number].has_turned(chunks[number], turn) and chunks[number].count_changed_by(turn) == 0
  } by {
    is_passed_by(chunks[number], turn)
  }
}

// Of the chunks from `offset` on, those before `end` have taken the turn, and the rest are as they
// were.
spec fn has_turned_to(part: [Chunk], chunks: [Chunk], offset: Int, end: Int, turn: Turn) -> Bool {
  0 <= offset and offset + part.size <= chunks.size and every i in 0..part.size {
    if offset + i < end {
      part[i].has_turned(chunks[offset + i], turn)
    } else {
      identical(part[i], chunks[offset + i])
    }
  }
}

spec fn count_in_groups(chunks: [Chunk], groups: [[Run]], end: Int, turn: Turn) -> Int {
  decreases end

  if end <= 0 { return 0 }
  count_in_groups(chunks, groups, end - 1, turn)
    + (chunks.get(group_chunk(groups, end - 1, chunks.size))?.count_changed_by(turn) else 0)
}

spec fn count_in_batch(chunks: [Chunk], groups: [[Run]], number: Int, turn: Turn) -> Int {
  count_in_groups(chunks, groups, min(number * batch_size + batch_size, groups.size), turn)
    - count_in_groups(chunks, groups, min(number * batch_size, groups.size), turn)
}

spec fn count_in_parts(batches: [List<Part>], end: Int) -> Int {
  decreases end

  if 0 < end <= batches.size {
    count_in_parts(batches, end - 1) + changes.count_of(batches[end - 1])
  } else {
    0
  }
}

proof fn adds_up(batches: [List<Part>], chunks: [Chunk], groups: [[Run]], turn: Turn) {
  require are_groups(chunks, groups, turn), every chunk in chunks { chunk.is_sound(turn.before()) }
  require batches.size == groups.size.ceil_div(batch_size)
  require every number in 0..batches.size {
    changes.count_of(batches[number]) == count_in_batch(chunks, groups, number, turn)
  }

  claim count_in_parts(batches, batches.size) == count_changed(chunks, chunks.size, turn)

  batches_add_up(batches, chunks, groups, batches.size, turn)
  groups_add_up(chunks, groups, groups.size, turn)
}

proof fn batches_add_up(
  batches: [List<Part>],
  chunks: [Chunk],
  groups: [[Run]],
  end: Int,
  turn: Turn,
) {
  require 0 <= end <= batches.size
  require every number in 0..batches.size {
    changes.count_of(batches[number]) == count_in_batch(chunks, groups, number, turn)
  }

  decreases end
  claim count_in_parts(batches, end)
    == count_in_groups(chunks, groups, min(end * batch_size, groups.size), turn)

  if end > 0 { batches_add_up(batches, chunks, groups, end - 1, turn) }
}

proof fn groups_add_up(chunks: [Chunk], groups: [[Run]], end: Int, turn: Turn) {
  require are_groups(chunks, groups, turn),
    every chunk in chunks { chunk.is_sound(turn.before()) },
    0 <= end <= groups.size
  decreases end
  claim count_in_groups(chunks, groups, end, turn)
    == count_changed(chunks, group_chunk(groups, end, chunks.size), turn)

  if end > 0 { groups_add_up(chunks, groups, end - 1, turn) }
  passes_gap(chunks, groups, end, turn)
  gap_adds_nothing(
    chunks,
    group_chunk(groups, end - 1, chunks.size) + 1,
    group_chunk(groups, end, chunks.size),
    turn,
  )
}

proof fn gap_adds_nothing(chunks: [Chunk], start: Int, end: Int, turn: Turn) {
  require 0 <= start <= end <= chunks.size,
    every number in start..end { chunks[number].count_changed_by(turn) == 0 }
  decreases end
  claim count_changed(chunks, end, turn) == count_changed(chunks, start, turn)

  if start < end { gap_adds_nothing(chunks, start, end - 1, turn) }
}

// A part lists just the cells that a turn changes in a chunk, with their blocks before and after.
spec fn lists_changes(part: Part, chunk: Chunk, turn: Turn) -> Bool {
  part.key == chunk.key and every slot: Slot {
    (before, after) = (chunk.replayed(turn.before(), slot), chunk.replayed(turn.after(), slot))
    part.listed(slot) == if before == after { none } else { some((before, after)) }
  }
}

proof fn finds_changes(chunk: Chunk, swept: Sweep, turn: Turn) {
  spec end = chunk.journal.end()
  spec target = chunk.replay(turn.after())

  require chunk.has_known_codes(), chunk.shows(turn.before())
  require every slot: Slot {
    swept.found.has(slot) == chunk.replay(turn.others).is_held_by(turn.undo, end, slot)
  }

  claim every slot: Slot {
    swept.found.has(slot) or target.code(end, slot) == chunk.codes.get(slot)
  }

  claim every slot: Slot { target.code(end, slot) < chunk.kinds.blocks().size }
  claim every slot: Slot {
    chunk.changed_by(turn).has(slot) == (target.code(end, slot) != chunk.codes.get(slot))
  }

  claim (chunk.count_changed_by(turn) == 0)
    == every slot: Slot { not chunk.changed_by(turn).has(slot) }

  changes_only_held(chunk, turn)
  mask.has_none_if_uncounted(chunk.changed_by(turn))
}
