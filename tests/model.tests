// Compares the package with a plain replay, which is written from SPEC.md and shares no code with
// it.

import buildundo { Block, Cell, Changes, Period, Player, Region, Selection, Stamp, UndoId, World }
import random
import ./helpers { at, by, noise }

// `left_out_by` lists the undos that chose it and haven't been reversed.
data Placement { stamp: Stamp, cell: Cell, block: Block, left_out_by: List<UndoId> = [] }

type Model { terrain: Map<Cell, Block> = Map(), placements: List<Placement> = [] }

fn Model.replay(self) -> Map<Cell, Block> {
  var shown = copy @terrain
  for placement in @placements {
    if placement.left_out_by.is_empty() { shown[placement.cell] = placement.block }
  }

  shown
}

fn Model.last_writers(self) -> Map<Cell, Player> {
  var writers = Map<Cell, Player>()
  for placement in @placements {
    if placement.left_out_by.is_empty() { writers[placement.cell] = placement.stamp.player }
  }

  writers
}

fn Model.undo(edit self, id: UndoId, selection: Selection) {
  (low, high) = (selection.region.low, selection.region.high)
  for edit placement in @placements {
    (stamp, cell) = (placement.stamp, placement.cell)
    is_inside =
      low.x <= cell.x <= high.x and low.y <= cell.y <= high.y and low.z <= cell.z <= high.z
    is_during = selection.period.first <= stamp.time <= selection.period.last
    if stamp.player == selection.player and is_during and is_inside {
      placement.left_out_by.push(id)
    }
  }
}

fn Model.reverse_undo(edit self, id: UndoId) {
  for edit placement in @placements { placement.left_out_by.retain(other => other != id) }
}

fn cells_of(region: Region) -> List<Cell> {
  var cells = List<Cell>()
  for x in region.low.x..=region.high.x {
    for y in region.low.y..=region.high.y {
      for z in region.low.z..=region.high.z { cells.push(Cell { x, y, z }) }
    }
  }

  cells
}

// A world and its model, which take the same random steps inside an arena.
type Trial {
  arena: Region,
  rng: random.Rng,
  world: World = World.new(),
  model: Model = Model {},
  undos: List<UndoId> = [],
}

fn run_trial(seed: Int, arena: Region, steps: Size) {
  var trial = Trial { arena, rng: random.new(seed) }
  trial.lay_terrain()
  for _ in 0..steps {
    match trial.rng.below(10) {
      0..=1 => trial.place_at(trial.any_stamp(), trial.any_cell(), trial.any_block())
      2..=3 => trial.fill(trial.any_stamp())
      4..=5 => trial.draw(trial.any_stamp())
      6..=8 => trial.undo(Period { first: trial.rng.between(-1, 3), last: trial.rng.between(2, 7) })
      else => trial.reverse_undo()
    }
  }

  expect trial.shown() == trial.model.replay()
}

// With few players, times and blocks, steps often share them. Times come in any order.
fn Trial.any_stamp(edit self) -> Stamp { by(Player(@rng.below(3)), @rng.below(6)) }
fn Trial.any_block(edit self) -> Block { Block(99 + @rng.below(4)) }

fn Trial.any_cell(edit self) -> Cell {
  (low, high) = (@arena.low, @arena.high)
  at(@rng.between(low.x, high.x), @rng.between(low.y, high.y), @rng.between(low.z, high.z))
}

fn Trial.any_region(edit self) -> Region {
  if @rng.below(4) == 0 { @arena } else { Region.new(@any_cell(), @any_cell()) }
}

fn Trial.shown(self) -> Map<Cell, Block> {
  Map.of(@model.terrain.keys(), cell => (cell, @world.block_at(cell)))
}

fn Trial.lay_terrain(edit self) {
  kinds = [1, 3, 40][@rng.below(3)]
  @world.lay_terrain(@arena, cell => noise(cell, kinds))
  for cell in cells_of(@arena) { @model.terrain[cell] = noise(cell, kinds) }
}

fn Trial.place_at(edit self, stamp: Stamp, cell: Cell, block: Block) {
  @world.place(stamp, cell, block)
  @model.placements.push(Placement { stamp, cell, block })
}

fn Trial.fill(edit self, stamp: Stamp) {
  (region, block) = (@any_region(), @any_block())
  changing = cells_of(region).count(cell => @world.block_at(cell) != block)
  expect @world.fill(stamp, region, block) == changing
  for cell in cells_of(region) { @model.placements.push(Placement { stamp, cell, block }) }
}

fn Trial.draw(edit self, stamp: Stamp) {
  region = @any_region()
  chance = [0.05, 0.5, 1.0][@rng.below(3)]
  kinds = [1, 2, 5, 300, 60_000][@rng.below(5)]
  var picture = Map<Cell, Block>()
  for cell in cells_of(region) {
    if @rng.chance(chance) { picture[cell] = Block(100 + @rng.below(kinds)) }
  }

  before = Map.of(cells_of(region), cell => (cell, @world.block_at(cell)))
  var seen = Map<Cell, Block>()
  count = @world.draw(stamp, region, (cell, block) => {
    seen[cell] = block
    picture.get(cell)
  })

  expect seen == before and count == picture.count((cell, block) => before[cell] != block)
  for cell, block in picture { @model.placements.push(Placement { stamp, cell, block }) }
}

fn Trial.undo(edit self, period: Period) {
  selection = Selection {
    player: Player(@rng.below(3)),
    period,
    region: if @rng.below(4) == 0 { Region.everywhere() } else { @any_region() },
  }

  before = @model.replay()
  writers = @model.last_writers()
  preview = @world.preview(selection)
  expect @shown() == before

  undo = @world.undo(selection)
  @model.undo(undo.id, selection)
  after = @shown()
  expect after == @model.replay()
  for cell, block in before {
    if writers.get(cell) != selection.player { expect after[cell] == block }
  }

  expect_changes(preview, before, after)
  expect_changes(undo.changes, before, after)

  if @rng.below(3) > 0 { return @undos.push(undo.id) }
  expect_changes(@world.reverse_undo(undo.id), after, before)
  @model.reverse_undo(undo.id)
  expect @shown() == before
}

fn Trial.reverse_undo(edit self) {
  if @undos.is_empty() { return }
  id = @undos.remove(@rng.below(@undos.size))
  before = @model.replay()
  changes = @world.reverse_undo(id)
  @model.reverse_undo(id)
  after = @shown()
  expect after == @model.replay()
  expect_changes(changes, before, after)
}

fn expect_changes(changes: Changes, before: Map<Cell, Block>, after: Map<Cell, Block>) {
  var patched = copy before, visits = 0
  changes.each((cell, old_block, new_block) => {
    expect patched[cell] == old_block
    patched[cell] = new_block
    visits += 1
  })

  expect patched == after
  expect changes.count == visits and visits == before.count((cell, block) => after[cell] != block)
}

// Builders walk about and place blocks, as they do on a real host, and time mostly goes forward.
// Histories are long, and an undo chooses anything from a last edit to a whole stay.
fn run_busy_trial(seed: Int, arena: Region, rounds: Size) {
  var trial = Trial { arena, rng: random.new(seed) }
  trial.lay_terrain()
  var spots = List.filled_by(3, _ => trial.any_cell()), time = 0
  tick = [1, 1000, 1 << 45][trial.rng.below(3)]
  kinds = [2, 40, 60_000][trial.rng.below(3)]
  for _ in 0..rounds {
    for _ in 0..trial.rng.below(400) {
      who = trial.rng.below(spots.size)
      for _ in 0..trial.rng.between(1, 4) {
        time += tick * trial.rng.between(-1, 4)
        spots[who] = trial.cell_beside(spots[who])
        trial.place_at(by(Player(who), time), spots[who], Block(trial.rng.below(kinds)))
      }
    }

    if trial.rng.below(3) == 0 { trial.fill(by(Player(trial.rng.below(3)), time)) }
    if trial.rng.below(3) == 0 { trial.draw(by(Player(trial.rng.below(3)), time)) }
    first = time - tick * [5, 300, 100_000][trial.rng.below(3)]
    trial.undo(Period { first, last: trial.rng.between(first, time + 100 * tick) })
    if trial.rng.below(4) == 0 { trial.reverse_undo() }
  }
}

fn Trial.cell_beside(edit self, cell: Cell) -> Cell {
  next =
    at(cell.x + @rng.between(-1, 1), cell.y + @rng.between(-1, 1), cell.z + @rng.between(-1, 1))
  if @arena.has(next) { next } else { @any_cell() }
}

test "a long history of a few cells equals a replay" (seed: Int) {
  run_trial(seed, Region.new(at(-1, 0, 3), at(1, 0, 4)), 80)
}

test "edits where eight chunks meet equal a replay" (seed: Int) {
  run_trial(seed, Region.new(at(-4, -2, -2), at(3, 2, 5)), 30)
}

test "edits of whole chunks equal a replay" (seed: Int) {
  run_trial(seed, Region.new(at(-1, 0, 0), at(15, 15, 15)), 20)
}

test "a busy plot equals a replay" (seed: Int) {
  run_busy_trial(seed, Region.new(at(-2, 0, 0), at(11, 5, 11)), 10)
}

// Fills and undos take their chunks in batches, of 64 and of 16.
test "edits of a long row of chunks equal a replay" (seed: Int) {
  run_trial(seed, Region.new(at(-600, 0, 0), at(600, 0, 0)), 20)
}
