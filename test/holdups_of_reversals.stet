// A player's other undos mustn't hold up a reversal, whatever their periods and regions are. This
// draws mixes of them, and times the reversal of an undo of everything against that undo. Then it
// tries a million placements, with many small undos among them.

import buildundo { Cell, Period, Region, Selection, Stamp, World }
import random
import ./support/cells { any_cell, only, sized }
import ./support/checks { best_time, check, check_quick }
import ./support/worlds { reloaded }

const land = sized(128, 32, 128)
const rounds = 20_000
const placements_each_round = 25

// A reversal takes up to about 8 times as long as its undo. Trying most undos on each entry
// takes 100.
const max_slowdown = 30

// What time a round has.
type Clocking = forward | backward | forward_after_a_slip

// `onward` runs from the round to the end of time, in the direction that the clock goes.
type When = that_round | an_earlier_round | onward | the_next_billion
type Reach = any_box | a_layer | a_cell | everywhere

// Each round's undo is of one of some kinds. A few are odd ones out, of one cell with no period.
data Shape { clocking: Clocking, kinds: List<(When, Reach)>, has_odd_ones: Bool }

fn Shape.time_of(self, round: Int) -> Int {
  match @clocking {
    :forward => round
    :backward => -round
    :forward_after_a_slip => if round == 0 { 1 << 60 } else { round }
  }
}

fn Shape.selection(self, edit rng: random.Rng, round: Int) -> Selection {
  cell = any_cell(edit rng, land)
  if @has_odd_ones and round % 200 == 0 {
    return Selection { player: 1, region: Region.new(cell, cell) }
  }

  (when, reach) = @kinds[rng.below(@kinds.size)]
  (time, earlier) = (@time_of(round), @time_of(rng.below(round + 1)))
  ahead = if @clocking is :backward { -1 } else { 1 }
  (one_end, other_end) = match when {
    :that_round => (time, time)
    :an_earlier_round => (earlier, earlier)
    :onward => (time, ahead * Int.max_value())
    :the_next_billion => (time, time + ahead * 1_000_000_000)
  }

  Selection {
    player: 1,
    period: Period { first: min(one_end, other_end), last: max(one_end, other_end) },
    region: match reach {
      :any_box => Region.new(cell, any_cell(edit rng, land))
      :a_layer => Region.new(Cell { ..cell, x: 0, z: 0 }, Cell { ..cell, x: 127, z: 127 })
      :a_cell => Region.new(cell, cell)
      :everywhere => Region.everywhere()
    },
  }
}

fn Shape.is_quick(self) -> Bool {
  var world = World.new(), rng = random.new(1)
  for round in 0..rounds {
    for _ in 0..placements_each_round {
      world.place(Stamp { player: 1, time: @time_of(round) }, any_cell(edit rng, land), 1)
    }

    world.undo(@selection(edit rng, round))
  }

  // Other work on the machine can hold a run up, so the shortest ones count.
  var undoing = 1h, reversing = 1h
  for _ in 0..3 {
    start = Clock.monotonic()
    undo = world.undo(Selection { player: 1 })
    undone = Clock.monotonic()
    world.reverse_undo(undo.id)
    undoing = min(undoing, undone - start)
    reversing = min(reversing, Clock.monotonic() - undone)
  }

  Console.print("{self}: {reversing.ms()} ms against {undoing.ms()}")
  reversing < undoing * max_slowdown
}

fn reversals_after_mixes() {
  var rng = random.new(1)
  shapes = List.filled_by(24, number => Shape {
    clocking: Clocking.all[number % 3],
    kinds: List.filled_by(1 + number / 8, _ => (When.all[rng.below(4)], Reach.all[rng.below(4)])),
    has_odd_ones: number % 2 == 1,
  })

  check_quick(shapes, shape => shape.is_quick())
}

// A builder takes back one block in a hundred, and is later undone by mistake.
fn reversal_after_small_undos() {
  Console.print("1,000,000 placements by one player, with 10,000 undone one by one")
  var world = World.new(), rng = random.new(3)
  for time in 0..1_000_000 {
    world.place(Stamp { player: 2, time }, any_cell(edit rng, sized(256, 64, 256)), 4)
    if time % 100 == 0 { world.undo(Selection { player: 2, period: only(time) }) }
  }

  stay = Selection { player: 2 }
  preview = best_time("preview", () => { _ = world.preview(stay) })
  both = best_time("undo and reverse", () => { world.reverse_undo(world.undo(stay).id) })
  check(both < preview * 15, "a reversal is about as quick as its undo")
  _ = reloaded(edit world, sized(256, 64, 256))
}

fn main() {
  reversals_after_mixes()
  reversal_after_small_undos()
}
