// Ann builds a house, Mallory spends an afternoon wrecking it, and Bob keeps building on the mess.
// The host then removes Mallory's afternoon. Each picture is the world seen from the side.

import buildundo { Block, Cell, Period, Player, Region, Selection, Stamp, World, air }

const ann: Player = 1
const bob: Player = 2
const mallory: Player = 3

const ground: Block = 1
const brick: Block = 2
const lava: Block = 3
const plank: Block = 4

// The character that's drawn for each block.
const symbols = " =#~o"

fn at(x: i32, y: i32) -> Cell { Cell { x, y, z: 0 } }

fn show(world: World, title: Str) {
  Console.print("{title}:")
  for y in reverse 0..8 {
    var row = "  "
    for x in 0..40 {
      row.push_char(Char(symbols[world.block_at(at(i32(x), i32(y)))]))
    }

    Console.print(row.trim_end())
  }

  Console.print("")
}

// The times here are hours of the day.
fn build(edit world: World) {
  morning = Stamp { player: ann, time: 9 }
  world.fill(morning, Region.new(at(4, 2), at(14, 4)), brick)
  world.fill(morning, Region.new(at(5, 2), at(13, 4)), air)
  world.draw(morning, Region.new(at(3, 5), at(15, 7)), (cell, _) => {
    if (cell.x - 9).abs() <= 2 * (8 - cell.y) { brick } else { none }
  })

  world.fill(Stamp { player: mallory, time: 10 }, Region.new(at(36, 2), at(37, 5)), brick)
  world.fill(Stamp { player: mallory, time: 14 }, Region.new(at(10, 1), at(33, 3)), lava)
  world.fill(Stamp { player: mallory, time: 15 }, Region.new(at(7, 5), at(11, 7)), air)

  evening = Stamp { player: bob, time: 19 }
  world.fill(evening, Region.new(at(19, 4), at(31, 4)), plank)
  for x in [i32(20), 25, 30] { world.fill(evening, Region.new(at(x, 2), at(x, 3)), plank) }
}

fn main() {
  var world = World.new()
  world.lay_terrain(Region.new(at(0, 0), at(39, 1)), _ => ground)
  build(edit world)
  show(world, "At the end of the day")

  afternoon = Selection { player: mallory, period: Period { first: 12, last: 17 } }
  Console.print(
    "Undoing Mallory's afternoon would change {world.preview(afternoon).count} blocks.\n"
  )
  undo = world.undo(afternoon)
  show(world, "Bob's pier and the tower from Mallory's morning are still there")

  world.reverse_undo(undo.id)
  show(world, "After the undo is reversed")
}
