// Finds the entries that an undo chooses, from its player's trail.

import parallel
import ./chunk { Chunk }
import ./omission { Omission }
import ./space
import ./trail { Step, Trail }

// Entries of one chunk's journal, at the positions start..end, and the time of the first. Only that
// one can be a patch, since a patch's body lies between it and the entry before.
pub data Run { chunk: Size, start: Size, end: Size, time: Int }

// A trail is read on several cores, this many legs at a time.
const batch_size = 16

// Returns the entries of an undo's period in the chunks of its region, by chunk and then oldest
// first. If the undo hides one that a rival undo of the same player hides too, that one is left
// out.
pub fn runs(chunks: [Chunk], steps: Trail, chosen: Omission, rivals: [Omission]) -> List<Run> {
  (period, region) = (chosen.selection.period, chosen.selection.region)
  legs = steps.legs_during(period, chosen.trail_end)
  var found = parallel
    .map(legs.chunks(batch_size).list(), batch => {
      var own = List<Run>(), chunk = -1, is_inside = false
      for leg in batch {
        steps.each_step(leg, (step, start) => {
          if not period.has(step.time) { return }
          if step.chunk != chunk {
            chunk = step.chunk
            is_inside = space.clip(region, chunks[chunk].key) is not none
          }

          if is_inside and not stays_hidden(chunks[chunk], step, start, chosen, rivals) {
            add(edit own, step)
          }
        })
      }

      own
    })
    .flatten()

  found.sort_by_int(run => run.chunk)
  found
}

inline fn add(edit found: List<Run>, step: Step) {
  if edit found.last() is some(last) and last.chunk == step.chunk and last.end == step.entry {
    last.end += 1
  } else {
    found.push(Run { chunk: step.chunk, start: step.entry, end: step.entry + 1, time: step.time })
  }
}

inline fn stays_hidden(
  chunk: Chunk,
  step: Step,
  start: Size,
  chosen: Omission,
  rivals: [Omission],
) -> Bool {
  if rivals.is_empty() { return false }
  (low, high) = chunk.journal.head(step.entry).corners()
  (low_cell, high_cell) = (chunk.key.cell(low), chunk.key.cell(high))
  chosen.hides(step, start, low_cell, high_cell)
    and rivals.any(rival => rival.hides(step, start, low_cell, high_cell))
}
