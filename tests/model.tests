// Compares the package with a plain replay, which is written from SPEC.md and shares no code with
// it. The world is also saved and restarted at random, which the replay knows nothing of.

import buildundo {
  AlreadyBuilt, Block, Cell, Changes, ListedUndo, NoSuchUndo, Period, Player, Region, Selection,
  Stamp, UndoId, World,
}
import bytes
import random
import ./helpers { at, by, noise }

// `left_out_by` lists the undos that chose it and haven't been reversed.
data Placement { stamp: Stamp, cell: Cell, block: Block, left_out_by: List<UndoId> = [] }

// A cell's or a chunk's y, z and x, which sort in the order that changes are listed.
type Position = (i32, i32, i32)

fn position_of(cell: Cell) -> Position { (cell.y, cell.z, cell.x) }
fn chunk_of(cell: Cell) -> Position { (cell.y >> 4, cell.z >> 4, cell.x >> 4) }

// `chunks` has those that have been written to, oldest first. `list` has the undos that haven't
// been reversed, newest first.
type Model {
  terrain: Map<Cell, Block> = Map(),
  placements: List<Placement> = [],
  chunks: List<Position> = [],
  list: List<ListedUndo> = [],
}

fn Model.add_chunks(edit self, cells: [Cell]) {
  for chunk in Set.of(cells.map(chunk_of)).keys().sorted() { @chunks.push_unique(chunk) }
}

// The order in which an undo of a region lists its chunks, as NOTES.md gives it.
fn Model.chunk_order(self, region: Region) -> List<Position> {
  (low, high) = (chunk_of(region.low), chunk_of(region.high))
  reached = i128(high.0 - low.0 + 1) * i128(high.1 - low.1 + 1) * i128(high.2 - low.2 + 1)
  if reached < @chunks.size { @chunks.sorted() } else { @chunks }
}

fn Model.replay(self) -> Map<Cell, Block> {
  var shown = copy @terrain
  for placement in @placements {
    if placement.left_out_by.is_empty() { shown[placement.cell] = placement.block }
  }

  shown
}

fn Model.last_writers(self) -> Map<Cell, Player> {
  var writers = Map<Cell, Player>()
  for placement in @placements {
    if placement.left_out_by.is_empty() { writers[placement.cell] = placement.stamp.player }
  }

  writers
}

fn Model.undo(edit self, id: UndoId, selection: Selection) {
  before = @replay()
  (low, high) = (selection.region.low, selection.region.high)
  for edit placement in @placements {
    (stamp, cell) = (placement.stamp, placement.cell)
    is_inside =
      low.x <= cell.x <= high.x and low.y <= cell.y <= high.y and low.z <= cell.z <= high.z
    is_during = selection.period.first <= stamp.time <= selection.period.last
    if stamp.player == selection.player and is_during and is_inside {
      placement.left_out_by.push(id)
    }
  }

  count = @replay().count((cell, block) => before[cell] != block)
  @list.insert(0, ListedUndo { id, selection, count })
}

fn Model.reverse_undo(edit self, id: UndoId) {
  for edit placement in @placements { placement.left_out_by.retain(other => other != id) }
  @list.retain(item => item.id != id)
}

fn cells_of(region: Region) -> List<Cell> {
  var cells = List<Cell>()
  for x in region.low.x..=region.high.x {
    for y in region.low.y..=region.high.y {
      for z in region.low.z..=region.high.z { cells.push(Cell { x, y, z }) }
    }
  }

  cells
}

// A world and its model, which take the same random steps on some plots of land.
type Trial {
  plots: List<Region>,
  rng: random.Rng,

  // With few players, times and blocks, steps often share them. Times come in any order.
  players: List<Player> = [0, 1, 2],
  times: List<Int> = [-1, 0, 1, 2, 3, 4, 5, 6, 7],
  world: World = World.new(),
  model: Model = Model {},

  // The undos that haven't been reversed, with the order of their chunks, and those that have.
  undos: List<(UndoId, List<Position>)> = [],
  reversed: List<UndoId> = [],

  // The last full save and the updates since.
  pieces: List<List<u8>> = [],
}

fn run_trial(seed: Int, arena: Region, steps: Size) {
  var trial = Trial { plots: [arena], rng: random.new(seed) }
  trial.lay_terrain(arena, [1, 3, 40])
  trial.run(steps)
}

fn Trial.run(edit self, steps: Size) {
  for plot in @plots {
    for cell in cells_of(plot) { _ = @model.terrain.get_or_insert(cell, buildundo.air) }
  }

  for _ in 0..steps {
    match @rng.below(11) {
      0..=1 => @place_at(@any_stamp(), @any_cell(@any_plot()), @any_block())
      2..=3 => @fill(@any_stamp())
      4..=5 => @draw(@any_stamp())
      6..=8 => @undo(Period { first: @times[@rng.between(0, 4)], last: @times[@rng.between(3, 8)] })
      9 => @reverse_undo()
      else => @lay_terrain(@any_region(), [1, 3, 40, 60_000])
    }

    if @rng.below(max(steps, 12)) < 4 { @save() }
    @expect_lists()
  }

  expect @shown() == @model.replay()
}

fn Trial.expect_lists(self) {
  expect @world.list_undos() == @model.list
  for player in @players {
    expect @world.list_undos_of(player)
      == @model.list.filter(item => item.selection.player == player)
  }
}

// Takes a piece, and half the time goes on with the world that's loaded from the pieces so far.
fn Trial.save(edit self) {
  if @pieces.is_empty() or @rng.below(2) == 0 {
    in_memory = bytes.memory_size(@world) else panic("a world can be measured")
    @pieces = [@world.take_full_save()]
    expect @pieces[0].size <= in_memory
  } else {
    @pieces.push(@world.take_update())
  }

  if @rng.below(2) == 0 { return }
  loaded = World.load(@pieces)
  expect 4 * loaded.history_bytes() <= 5 * @world.history_bytes()
  plot = @any_plot()
  expect refused_cell(loaded, plot) == refused_cell(@world, plot)
  @world = loaded
  expect @shown() == @model.replay()
}

fn refused_cell(take world: World, region: Region) -> Cell? {
  world.lay_terrain(region, _ => buildundo.air) catch AlreadyBuilt { cell } { return cell }
  none
}

fn Trial.any_player(edit self) -> Player { @players[@rng.below(@players.size)] }
fn Trial.any_stamp(edit self) -> Stamp { by(@any_player(), @times[@rng.between(1, 6)]) }
fn Trial.any_block(edit self) -> Block { [buildundo.air, 99, 100, 101, 102][@rng.below(5)] }
fn Trial.any_plot(edit self) -> Region { @plots[@rng.below(@plots.size)] }

// Terrain and drawings can have air in place of one of their kinds, as caves and craters do.
fn Trial.any_hollow(edit self) -> Block? {
  if @rng.below(3) == 0 { 100 } else { none }
}

fn hollowed(block: Block, hollow: Block?) -> Block {
  if block == hollow { buildundo.air } else { block }
}

fn Trial.any_cell(edit self, plot: Region) -> Cell {
  (low, high) = (plot.low, plot.high)
  at(@rng.between(low.x, high.x), @rng.between(low.y, high.y), @rng.between(low.z, high.z))
}

fn Trial.any_region(edit self) -> Region {
  plot = @any_plot()
  if @rng.below(4) == 0 { plot } else { Region.new(@any_cell(plot), @any_cell(plot)) }
}

// An undo's region can also reach from one plot to another.
fn Trial.any_selected_region(edit self) -> Region {
  match @rng.below(4) {
    0 => Region.everywhere()
    1 => Region.new(@any_cell(@any_plot()), @any_cell(@any_plot()))
    else => @any_region()
  }
}

fn Trial.shown(self) -> Map<Cell, Block> {
  Map.of(@model.terrain.keys(), cell => (cell, @world.block_at(cell)))
}

fn Trial.lay_terrain(edit self, region: Region, choices_of_kinds: [Int]) {
  kinds = choices_of_kinds[@rng.below(choices_of_kinds.size)]
  hollow = @any_hollow()
  built = Set.of(@model.placements.map(placement => placement.cell))
  cells = cells_of(region)
  @world.lay_terrain(
    region,
    cell => hollowed(noise(cell, kinds), hollow),
  ) catch AlreadyBuilt { cell } {
    expect built.has(cell) and cells.has(cell)
    expect @shown() == @model.replay()
    return
  }

  expect not cells.any(cell => built.has(cell))
  for cell in cells { @model.terrain[cell] = hollowed(noise(cell, kinds), hollow) }
  @model.add_chunks(cells)
  expect @shown() == @model.replay()
}

fn Trial.place_at(edit self, stamp: Stamp, cell: Cell, block: Block) {
  @world.place(stamp, cell, block)
  @model.placements.push(Placement { stamp, cell, block })
  @model.chunks.push_unique(chunk_of(cell))
}

fn Trial.fill(edit self, stamp: Stamp) {
  (region, block) = (@any_region(), @any_block())
  changing = cells_of(region).count(cell => @world.block_at(cell) != block)
  expect @world.fill(stamp, region, block) == changing
  for cell in cells_of(region) { @model.placements.push(Placement { stamp, cell, block }) }
  @model.add_chunks(cells_of(region))
}

fn Trial.draw(edit self, stamp: Stamp) {
  region = @any_region()
  chance = [0.05, 0.5, 1.0][@rng.below(3)]
  kinds = [1, 2, 5, 300, 60_000][@rng.below(5)]
  hollow = @any_hollow()
  var picture = Map<Cell, Block>()
  for cell in cells_of(region) {
    if @rng.chance(chance) {
      picture[cell] = hollowed(Block(100 + @rng.below(kinds)), hollow)
    }
  }

  before = Map.of(cells_of(region), cell => (cell, @world.block_at(cell)))
  var seen = Map<Cell, Block>()
  count = @world.draw(stamp, region, (cell, block) => {
    expect not seen.has(cell)
    seen[cell] = block
    picture.get(cell)
  })

  expect seen == before and count == picture.count((cell, block) => before[cell] != block)
  for cell, block in picture { @model.placements.push(Placement { stamp, cell, block }) }
  @model.add_chunks(picture.keys())
}

fn Trial.undo(edit self, period: Period) {
  @undo_selection(Selection { player: @any_player(), period, region: @any_selected_region() })
}

fn Trial.undo_selection(edit self, selection: Selection) {
  before = @model.replay()
  writers = @model.last_writers()
  preview = @world.preview(selection)
  expect @shown() == before

  undo = @world.undo(selection)
  expect undo.id == UndoId(@undos.size + @reversed.size)
  @model.undo(undo.id, selection)
  after = @shown()
  expect after == @model.replay()
  for cell, block in before {
    if writers.get(cell) != selection.player { expect after[cell] == block }
  }

  order = @model.chunk_order(selection.region)
  expect_changes(preview, before, after, order)
  expect_changes(undo.changes, before, after, order)

  // An id that has been reversed doesn't come to stand for a later undo.
  for id in @reversed { expect @world.reverse_undo(id) fails NoSuchUndo { id } }

  if @rng.below(3) > 0 { return @undos.push((undo.id, order)) }
  expect_changes(@world.reverse_undo(undo.id), after, before, order)
  @reversed.push(undo.id)
  @model.reverse_undo(undo.id)
  expect @shown() == before
}

fn Trial.reverse_undo(edit self) {
  if @undos.is_empty() { return }
  (id, order) = @undos.remove(@rng.below(@undos.size))
  @reversed.push(id)
  before = @model.replay()
  changes = @world.reverse_undo(id)
  @model.reverse_undo(id)
  after = @shown()
  expect after == @model.replay()
  expect_changes(changes, before, after, order)
}

fn expect_changes(
  changes: Changes,
  before: Map<Cell, Block>,
  after: Map<Cell, Block>,
  order: [Position],
) {
  ranks = Map.of_pairs(List.filled_by(order.size, rank => (order[rank], rank)))
  var patched = copy before, visits = List<(Int, Position)>()
  changes.each((cell, old_block, new_block) => {
    expect patched[cell] == old_block
    patched[cell] = new_block
    visits.push((ranks[chunk_of(cell)], position_of(cell)))
  })

  expect patched == after and visits.is_sorted()
  expect changes.count == visits.size
    and visits.size == before.count((cell, block) => after[cell] != block)
}

// Builders walk about and place blocks, as they do on a real host, and time mostly goes forward.
// Histories are long, and an undo chooses anything from a last edit to a whole stay.
fn run_busy_trial(seed: Int, arena: Region, rounds: Size) {
  var trial = Trial { plots: [arena], rng: random.new(seed) }
  trial.lay_terrain(arena, [1, 3, 40])
  var spots = List.filled_by(3, _ => trial.any_cell(arena)), time = 0
  tick = [1, 1000, 1 << 45][trial.rng.below(3)]
  kinds = [2, 40, 60_000][trial.rng.below(3)]
  for _ in 0..rounds {
    for _ in 0..trial.rng.below(400) {
      who = trial.rng.below(spots.size)
      for _ in 0..trial.rng.between(1, 4) {
        time += tick * trial.rng.between(-1, 4)
        spots[who] = trial.cell_beside(spots[who], arena)
        trial.place_at(by(Player(who), time), spots[who], Block(trial.rng.below(kinds)))
      }
    }

    if trial.rng.below(3) == 0 { trial.fill(by(Player(trial.rng.below(3)), time)) }
    if trial.rng.below(3) == 0 { trial.draw(by(Player(trial.rng.below(3)), time)) }
    first = time - tick * [5, 300, 100_000][trial.rng.below(3)]
    trial.undo(Period { first, last: trial.rng.between(first, time + 100 * tick) })
    if trial.rng.below(4) == 0 { trial.reverse_undo() }
    if trial.rng.below(3) == 0 { trial.save() }
    trial.expect_lists()
  }
}

fn Trial.cell_beside(edit self, cell: Cell, plot: Region) -> Cell {
  next =
    at(cell.x + @rng.between(-1, 1), cell.y + @rng.between(-1, 1), cell.z + @rng.between(-1, 1))
  if plot.has(next) { next } else { @any_cell(plot) }
}

test "a long history of a few cells equals a replay" (seed: Int) {
  run_trial(seed, Region.new(at(-1, 0, 3), at(1, 0, 4)), 80)
}

test "edits where eight chunks meet equal a replay" (seed: Int) {
  run_trial(seed, Region.new(at(-4, -2, -2), at(3, 2, 5)), 30)
}

test "edits of whole chunks equal a replay" (seed: Int) {
  run_trial(seed, Region.new(at(-1, 0, 0), at(15, 15, 15)), 20)
}

// A drawing here goes from chunks that have blocks to ones that nothing has been written to.
test "edits of land with no terrain equal a replay" (seed: Int) {
  var trial = Trial { plots: [Region.new(at(-20, 0, -17), at(20, 0, 1))], rng: random.new(seed) }
  trial.run(12)
}

test "a busy plot equals a replay" (seed: Int) {
  run_busy_trial(seed, Region.new(at(-2, 0, 0), at(11, 5, 11)), 10)
}

// Fills and undos take their chunks in batches, of 64 and of 16.
test "edits of a long row of chunks equal a replay" (seed: Int) {
  run_trial(seed, Region.new(at(-600, 0, 0), at(600, 0, 0)), 20)
}

fn cube(x: Int, y: Int, z: Int, side: Int) -> Region {
  Region.new(at(x, y, z), at(x + side - 1, y + side - 1, z + side - 1))
}

test "edits at the ends of space and time equal a replay" (seed: Int) {
  (first, last) = (Int.min_value(), Int.max_value())
  ends = [Int(i32.min_value()), Int(i32.max_value()) - 2]
  var trial = Trial {
    plots: List.filled_by(8, n => cube(ends[n % 2], ends[n / 2 % 2], ends[n / 4], 3)),
    rng: random.new(seed),
    players: [0, Player.max_value()],
    times: [first, first, first + 1, -1, 0, last - 1, last, last, last],
  }

  trial.run(120)
}

// The directory's cache repeats every 2,048 cells along x and z, and every 512 along y. The plots
// are at the same place in their sectors too, so a mix-up would find another plot's chunk.
test "plots that share a line of the directory's cache equal a replay" (seed: Int) {
  corners = [(0, 0, 0), (2048, 0, 0), (0, 512, 0), (0, 0, -2048), (1 << 30, -512, 2048)]
  plots = corners.map(((x, y, z)) => cube(x - 1, y, z, 2))
  var trial = Trial { plots, rng: random.new(seed) }
  trial.run(120)
}

// Players 0, 610 and 1597 share a line of the trails' cache.
test "a crowd's edits equal a replay" (seed: Int) {
  players = [Player(0), 610, 1597].list() + List.filled_by(9, n => Player(8) << (3 * n))
  var trial = Trial { plots: [cube(14, 0, 0, 3)], rng: random.new(seed), players }
  trial.run(200)
}

// The small plots share a chunk, so terrain often brings new kinds to one that has a journal. The
// large one is a whole chunk, whose palette starts again when it's laid.
test "terrain that's laid between edits equals a replay" (seed: Int) {
  plots = List.filled_by(9, n => cube(n % 3 * 5, 0, n / 3 * 5, 5))
  var trial = Trial { plots, rng: random.new(seed) }
  if seed % 4 == 0 {
    trial.plots.push(cube(16, 0, 0, 16))
    for _ in 0..2 { trial.lay_terrain(cube(16, 0, 0, 16), [1, 3, 60_000]) }
  }

  for _ in 0..8 {
    trial.run(4)
    trial.lay_terrain(trial.any_region(), [1, 3, 60_000])
  }
}

// Most bursts are undone, so a sweep has whole pages to skip, with a few others' edits among them.
// Plots come into use one by one, so some terrain is first built on above those pages. Half of the
// undos take only the top layer, and so cut edits.
test "piles of undone edits equal a replay" (seed: Int) {
  var trial = Trial { plots: [], rng: random.new(seed) }
  for round in 0..12 {
    if round % 3 == 0 {
      trial.plots.push(cube(round, 0, 0, 2))
      trial.lay_terrain(cube(round, 0, 0, 2), [1, 3, 60_000])
    }

    own = trial.any_stamp()
    for _ in 0..trial.rng.below(500) {
      stamp = if trial.rng.below(100) == 0 { trial.any_stamp() } else { own }
      match trial.rng.below(4) {
        0 => trial.fill(stamp)
        1 => trial.draw(stamp)
        else => trial.place_at(stamp, trial.any_cell(trial.any_plot()), trial.any_block())
      }
    }

    region = if trial.rng.below(2) == 0 { Region.everywhere() } else { cube(0, 1, 0, 16) }
    trial.undo_selection(Selection { player: own.player, region })
    trial.run(4)
  }
}
