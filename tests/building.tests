import buildundo { AlreadyBuilt, Region, World, air }
import ./helpers { ann, at, bob, by, glass, grass, sized, stone }

test "a fill covers its region, across chunks, and counts what it changed" {
  var world = World.new()
  world.place(by(bob, 0), at(0, 0, 0), stone)
  expect world.fill(by(ann, 1), Region.new(at(2, -1, 16), at(-2, 0, -1)), stone) == 5 * 2 * 18 - 1
  expect world.block_at(at(-2, -1, -1)) == stone and world.block_at(at(2, 0, 16)) == stone
  expect world.block_at(at(-3, 0, 0)) == air and world.block_at(at(0, 0, 17)) == air
}

test "a brush sees the blocks that are there, and can leave them" {
  var world = World.new()
  world.fill(by(ann, 0), sized(20, 1, 1), stone)
  count = world.draw(by(bob, 1), sized(40, 1, 1), (cell, block) => {
    if block == stone and cell.x % 2 == 0 { glass } else { none }
  })

  expect count == 10
  expect [18, 19, 20].map(x => world.block_at(at(x, 0, 0))) == [glass, stone, air]
}

test "terrain and an empty drawing take no history" {
  var world = World.new()
  world.lay_terrain(sized(20, 2, 1), cell => if cell.y == 0 { stone } else { grass })
  world.draw(by(ann, 0), sized(40, 1, 1), (_, _) => none)
  expect world.block_at(at(19, 0, 0)) == stone and world.block_at(at(19, 1, 0)) == grass
  expect world.history_bytes() == 0
}

test "terrain can go beside a placement, but not under one" {
  var world = World.new()
  world.place(by(ann, 0), at(20, 0, 0), stone)
  expect world.lay_terrain(sized(21, 1, 1), _ => grass) fails AlreadyBuilt { cell: at(20, 0, 0) }
  expect world.block_at(at(0, 0, 0)) == air
  world.lay_terrain(sized(20, 1, 1), _ => grass)
  expect world.block_at(at(19, 0, 0)) == grass and world.block_at(at(20, 0, 0)) == stone
}
