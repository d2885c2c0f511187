// Edits that have been undone mustn't hold up later calls, or a load. This plays rounds of every
// shape below in one chunk, and checks that a long game takes about as long for each round as a
// short one.

import buildundo { Block, Cell, Player, Region, Selection, Stamp, UndoId, World }
import random
import ../../test/support/cells { any_cell, at, only, sized }
import ../../test/support/checks { check_quick, time_of }

const short_game = 500
const long_game = 8000

// A round takes up to about twice as long in a long game. If it goes back over all the earlier
// ones, it takes 16 times as long.
const max_slowdown = 6

// A reversal still looks at its player's other undos and its chunk's cuts, as README.md says. That
// makes a round take up to 5 times as long.
const max_slowdown_with_reversals = 10

type Building = fill | drawing | placements

// Two players build in each round. They're undone after each round, or after the last.
type Order = upper_first | lower_first | newest_first | oldest_first | shuffled

type Twist =
  | plain
  | late_reversal    // What's under all the rounds is undone before them, and comes back after.
  | buried           // Someone builds over the rounds, before any that are left are undone.
  | bystander        // Someone builds beside the arena in each round, and is never undone.
  | fence            // Someone draws around the arena in each round, and is never undone.
  | growing_arena    // The later rounds reach cells that nobody has built on.
  | second_thoughts  // Each undo is previewed, made, reversed and made again.

// If it spills, one side of the arena is outside the undos' region, so they cut what's built.
data Shape { building: Building, order: Order, twist: Twist, spills: Bool }

type Game {
  shape: Shape,
  rounds: Size,
  world: World = World.new(),
  rng: random.Rng = random.new(1),
}

fn Game.arena(self, time: Int) -> Region {
  has_grown = @shape.twist is :growing_arena and time > @rounds / 2
  sized(if has_grown { 8 } else { 4 }, 4, 4)
}

fn Game.build(edit self, player: Player, time: Int) {
  (stamp, block, arena) = (Stamp { player, time }, Block(1 + time % 5), @arena(time))
  match @shape.building {
    :fill => @world.fill(stamp, arena, block)
    :drawing => @world.draw(stamp, arena, (cell, _) => if cell.y != 1 { block } else { none })
    :placements => for _ in 0..5 { @world.place(stamp, any_cell(edit @rng, arena), block) }
  }
}

fn Game.undo(edit self, player: Player, time: Int) {
  region = if @shape.spills { Region.new(at(1, 0, 0), at(15, 15, 15)) } else { Region.everywhere() }
  selection = Selection { player, period: only(time), region }
  if @shape.twist is :second_thoughts {
    _ = @world.preview(selection)
    @world.reverse_undo(@world.undo(selection).id)
  }

  @world.undo(selection)
}

fn Game.play(edit self) {
  Shape { order, twist, .. } = @shape
  if twist is :late_reversal {
    @world.fill(Stamp { player: 3, time: 0 }, @arena(0), 9)
    @world.undo(Selection { player: 3 })
  }

  var left = List<Int>()
  for time in 0..@rounds {
    for player in [Player(1), 2] { @build(player, time) }
    if twist is :bystander {
      @world.place(Stamp { player: 3, time }, at(15, @rng.below(16), @rng.below(16)), 9)
    }

    if twist is :fence {
      around = sized(5, 4, 4)
      @world.draw(Stamp { player: 3, time }, around, (cell, _) => if cell.x == 4 {
        9
      } else {
        none
      })
    }

    match order {
      :upper_first => for player in [Player(2), 1] { @undo(player, time) }
      :lower_first => for player in [Player(1), 2] { @undo(player, time) }
      :newest_first | :oldest_first | :shuffled => left.push(time)
    }
  }

  if twist is :buried {
    @world.fill(Stamp { player: 3, time: @rounds }, @arena(0), 9)
  }

  if order is :newest_first { left.reverse() }
  if order is :shuffled { @rng.shuffle(edit left) }
  for time in left {
    for player in [Player(2), 1] { @undo(player, time) }
  }

  if twist is :late_reversal { @world.reverse_undo(UndoId(0)) }
}

// Returns the nanoseconds that each round takes to play, and to load. A Duration has only whole
// microseconds, and a round can take less than one.
fn Shape.round_nanos(self, rounds: Size) -> (Int, Int) {
  var game = Game { shape: self, rounds }
  playing = time_of(() => game.play())
  save = game.world.take_full_save()
  loading = time_of(() => { _ = World.load([save]) })
  (playing.micros() * 1000 / rounds, loading.micros() * 1000 / rounds)
}

fn Shape.is_steady(self) -> Bool {
  (short_play, short_load) = @round_nanos(short_game)
  (long_play, long_load) = @round_nanos(long_game)
  Console.print(
    "{@building}, {@order}, {@twist}, {@spills}: {long_play} ns a round against {short_play}, and {long_load} against {short_load} to load"
  )
  limit = if @twist is :second_thoughts { max_slowdown_with_reversals } else { max_slowdown }
  long_play < short_play * limit and long_load < short_load * max_slowdown
}

fn main() {
  var shapes = List<Shape>()
  for building in Building.all {
    for order in Order.all {
      for twist in Twist.all {
        shapes.push(Shape { building, order, twist, spills: false })

        // Those that spill are slower, so a third of them will do.
        if (Int(building) + Int(order) + Int(twist)) % 3 == 0 {
          shapes.push(Shape { building, order, twist, spills: true })
        }
      }
    }
  }

  // Other work on the machine can hold a game up, so a slow one gets more tries.
  check_quick(shapes, shape => shape.is_steady() or shape.is_steady() or shape.is_steady())
}
