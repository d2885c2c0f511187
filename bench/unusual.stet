// Loads that are nothing like bench/month.stet, to show that tuning for that one hasn't hurt them.
// It prints a checksum of each one's answers, and logs its time and history.

import buildundo { Block, Cell, Changes, Period, Player, Region, Selection, Stamp, World }
import random
import ../test/support/cells { at }

type Trial { world: World = World.new(), rng: random.Rng = random.new(1), checksum: u64 = 0 }

fn Trial.note(edit self, answer: Int) { @checksum = @checksum *% 31 +% u64.wrap(answer) }

fn Trial.list(edit self, changes: Changes) {
  changes.each((cell, before, after) => {
    @note(Int(cell.x) + 3 * Int(cell.y) + 7 * Int(cell.z) + (Int(before) << 16) + after)
  })
}

// Undoes a selection, and reverses one undo in four.
fn Trial.undo(edit self, selection: Selection) {
  undo = @world.undo(selection)
  @list(undo.changes)
  if @rng.below(4) > 0 { return }
  @list(@world.reverse_undo(undo.id) catch _ { panic("the undo has just been made") })
}

fn Trial.cell_within(edit self, reach: Int) -> Cell {
  at(@rng.between(-reach, reach), @rng.between(-reach, reach), @rng.between(-reach, reach))
}

fn tiny_worlds(edit trial: Trial) {
  for _ in 0..20_000 {
    trial.world = World.new()
    trial.world.fill(Stamp { player: 1, time: 0 }, Region.new(at(0, 0, 0), at(3, 3, 3)), 5)
    trial.world.place(Stamp { player: 2, time: 1 }, trial.cell_within(3), 6)
    trial.undo(Selection { player: 1 })
  }
}

// No two placements are near each other, and their times and blocks can be anything.
fn scattered(edit trial: Trial) {
  for _ in 0..50_000 {
    stamp = Stamp { player: Player(trial.rng.below(20)), time: Int.wrap(trial.rng.next()) }
    trial.world.place(stamp, trial.cell_within(2_000_000_000), Block.wrap(trial.rng.next()))
  }

  for player in 0..20 {
    trial.undo(Selection { player: Player(player), period: Period { first: 0, last: 1 << 62 } })
  }
}

// Each of a great many players places a few blocks.
fn many_players(edit trial: Trial) {
  for time in 0..2_000_000 {
    stamp = Stamp { player: Player(trial.rng.below(200_000) * 20_011), time }
    trial.world.place(stamp, trial.cell_within(40), Block(trial.rng.below(16)))
  }

  for player in 0..100 { trial.undo(Selection { player: Player(player * 20_011) }) }
}

// Every chunk goes through most of the kinds of block that there are.
fn many_kinds(edit trial: Trial) {
  for time in 0..2_000_000 {
    stamp = Stamp { player: Player(trial.rng.below(50)), time }
    trial.world.place(stamp, trial.cell_within(15), Block.wrap(trial.rng.next()))
    if time % 2000 > 0 { continue }
    kinds = [2, 16, 1 << 16][trial.rng.below(3)]
    region = Region.new(trial.cell_within(15), trial.cell_within(15))
    var rng = random.new(time)
    trial.note(trial.world.draw(stamp, region, (_, _) => Block.wrap(rng.below(kinds) * 40_503)))
  }

  for player in 0..50 { trial.undo(Selection { player: Player(player) }) }
}

// Ground and pastes of hundreds of kinds, or of any block at all, with no pattern.
fn noisy_pastes(edit trial: Trial) {
  region = Region.new(at(0, 0, 0), at(127, 63, 127))
  var rng = random.new(2)
  trial.world.lay_terrain(region, _ => Block(rng.below(200))) catch _ { panic("the world is new") }
  for time, kinds in [200, 3, 1 << 16, 16] {
    stamp = Stamp { player: Player(time), time }
    trial.note(trial.world.draw(stamp, region, (_, _) => Block.wrap(rng.below(kinds) * 40_503)))
  }

  for player in reverse 0..4 { trial.undo(Selection { player: Player(player) }) }
}

// One player's work is undone over and over, a small box at a time.
fn piled_undos(edit trial: Trial) {
  for time in 0..200 {
    region = Region.new(trial.cell_within(15), trial.cell_within(15))
    trial.note(trial.world.fill(Stamp { player: Player(time % 2), time }, region, Block(time % 7)))
  }

  for _ in 0..2000 {
    corner = trial.cell_within(15)
    region = Region.new(corner, at(corner.x + 2, corner.y + 2, corner.z + 2))
    trial.undo(Selection { player: 1, region })
  }
}

fn run(name: Str, load: fn(edit Trial)) {
  start = Clock.monotonic()
  var trial = Trial {}
  load(edit trial)
  Console.print("{name}: checksum {trial.checksum.hex(16)}")
  spent = (Clock.monotonic() - start).ms()
  Log.line("{name}: {spent} ms, {trial.world.history_bytes() / 1000} KB of history")
}

fn main() {
  run("tiny worlds", tiny_worlds)
  run("scattered", scattered)
  run("many players", many_players)
  run("many kinds", many_kinds)
  run("noisy pastes", noisy_pastes)
  run("piled undos", piled_undos)
}
