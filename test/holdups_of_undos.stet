// A world's earlier undos mustn't hold up its next one. This piles up undos of every shape below,
// and then times an undo of everything and its reversal, against a world that has only the edits.

import buildundo { Block, Cell, Period, Region, Selection, Stamp, World }
import random
import ./support/cells { any_cell, only, sized }
import ./support/checks { check_quick, time_of }

// The piles take up to about 9 times as long. Trying each undo on each edit takes up to 350 times.
const max_slowdown = 30

type Building = placements | fill
type When = that_round | an_earlier_round | since_that_round | always
type Reach = everywhere | half_a_chunk | two_cells

// In each round the player makes an edit, and then has something undone.
data Shape { building: Building, when: When, reach: Reach }

// Placements are spread over many chunks, and fills are all in one.
fn Shape.land(self) -> Region {
  if @building is :fill { sized(16, 16, 16) } else { sized(64, 64, 64) }
}

// An undo with no period has all the edits to go through, so its pile takes longer to build.
fn Shape.rounds(self) -> Size {
  if @when is :always { 2000 } else { 15_000 }
}

fn Shape.make_edit(self, edit world: World, time: Int) {
  var rng = random.new(time)
  (stamp, block) = (Stamp { player: 1, time }, Block(1 + time % 5))
  match @building {
    :placements => for _ in 0..10 { world.place(stamp, any_cell(edit rng, @land()), block) }
    :fill => world.fill(stamp, @land(), block)
  }
}

fn Shape.selection(self, edit rng: random.Rng, time: Int) -> Selection {
  (earlier, cell) = (rng.below(time + 1), any_cell(edit rng, @land()))
  Selection {
    player: 1,
    period: match @when {
      :that_round => only(time)
      :an_earlier_round => only(earlier)
      :since_that_round => Period { first: time, last: Int.max_value() }
      :always => Period.always()
    },
    region: match @reach {
      :everywhere => Region.everywhere()
      :half_a_chunk => sized(8, 16, 16)
      :two_cells => Region.new(cell, Cell { ..cell, x: cell.x + 1 })
    },
  }
}

fn time_to_undo_and_reverse(edit world: World) -> Duration {
  time_of(() => { world.reverse_undo(world.undo(Selection { player: 1 }).id) })
}

fn Shape.is_quick(self) -> Bool {
  var piled = World.new(), plain = World.new(), rng = random.new(1)
  for time in 0..@rounds() {
    @make_edit(edit plain, time)
    @make_edit(edit piled, time)
    piled.undo(@selection(edit rng, time))
  }

  // Other work on the machine can hold a run up, so the shortest ones count.
  var usual = 1h, taken = 1h
  for _ in 0..5 {
    usual = min(usual, time_to_undo_and_reverse(edit plain))
    taken = min(taken, time_to_undo_and_reverse(edit piled))
  }

  Console.print("{@building}, {@when}, {@reach}: {taken.micros()} us against {usual.micros()}")
  taken < usual * max_slowdown
}

fn main() {
  var shapes = List<Shape>()
  for building in Building.all {
    for when in When.all {
      for reach in Reach.all { shapes.push(Shape { building, when, reach }) }
    }
  }

  check_quick(shapes, shape => shape.is_quick())
}
