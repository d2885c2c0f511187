// The promises that take more than one call. Those about one call are in buildundo.stet.

import ./buildundo { Block, Cell, ListedUndo, Region, Selection, Stamp, UndoId, World }

// Reversing an undo straight away restores every block exactly.
pub fn reversal_restores_every_block(take world: World, selection: Selection) -> ProofOnly<Bool> {
  claim succeeds and result

  spec before = world
  undo = world.undo(selection)
  world.reverse_undo(undo.id)
  prove every cell: Cell { world.replayed(cell) == before.replayed(cell) } by {
    buildundo.same_past_shows_same(world, before, cell)
  }

  proof_only(every cell: Cell { world.block_at(cell) == before.block_at(cell) })
}

// An id that has been reversed is refused, even once there's a new undo.
pub fn stale_id_is_refused(take world: World, first: Selection, second: Selection) -> Bool {
  claim succeeds and result

  stale = world.undo(first).id
  world.reverse_undo(stale)
  world.undo(second)
  _ = world.reverse_undo(stale) catch _ { return true }
  false
}

// A preview's count is the undo's, which is the number of blocks that change.
pub fn preview_counts_what_changes(take world: World, selection: Selection) -> ProofOnly<Bool> {
  claim result

  spec before = world
  preview = world.preview(selection)
  undo = world.undo(selection)
  proof_only(
    preview.count == undo.changes.count and preview.count == world.count_differences(before)
  )
}

// A moderator is shown every undo that can be put right, and none that can't.
pub fn listed_ids_are_those_accepted(take world: World, id: UndoId) -> Bool {
  claim result

  is_listed = world.list_undos().any(item => item.id == id)
  _ = world.reverse_undo(id) catch _ { return not is_listed }
  is_listed
}

// An undo is listed with the count that it returned, even after more is built, undone and reversed.
pub fn listed_count_stays(
  take world: World,
  selection: Selection,
  stamp: Stamp,
  later: Selection,
  reversed: UndoId,
) -> Bool {
  claim result

  undo = world.undo(selection)
  world.fill(stamp, selection.region, buildundo.air)
  world.undo(later)
  if reversed != undo.id {
    _ = world.reverse_undo(reversed) catch _ {}
  }

  world.list_undos().has(ListedUndo { id: undo.id, selection, count: undo.changes.count })
}

// Taking a piece changes no block, and no count of an undo.
pub fn saving_changes_nothing(take world: World, selection: Selection) -> ProofOnly<Bool> {
  claim succeeds and result

  spec before = world
  count = world.preview(selection).count
  _ = world.take_full_save()
  _ = world.take_update()

  later_count = world.preview(selection).count
  proof_only(
    later_count == count and every cell: Cell { world.block_at(cell) == before.block_at(cell) }
  )
}

// Every claim is about any World, so it covers loaded ones too. Here's one that's spelled out.
pub fn loaded_undo_spares_others(pieces: [List<u8>], selection: Selection) -> ProofOnly<Bool> {
  claim if succeeds { result }

  var world = World.load(pieces)
  spec before = world
  world.undo(selection)
  proof_only(
    every cell: Cell {
      before.last_writer(cell) == selection.player or world.block_at(cell) == before.block_at(cell)
    }
  )
}

// A function that takes a closure is proved for the closures that it's given. These can give any
// answers.
pub fn draw_any_picture(
  edit world: World,
  stamp: Stamp,
  region: Region,
  picture: Map<(Cell, Block), Block>,
) {
  world.draw(stamp, region, (cell, block) => picture.get((cell, block)))
}

pub fn lay_any_terrain(edit world: World, region: Region, picture: Map<Cell, Block>) {
  world.lay_terrain(region, cell => picture.get(cell) else buildundo.air)
}
