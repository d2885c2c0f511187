import buildundo { Block, Cell, Player, Region, Stamp, World }

pub const ann: Player = 1
pub const bob: Player = 2

pub const grass: Block = 1
pub const stone: Block = 2
pub const glass: Block = 3
pub const lava: Block = 4
pub const brick: Block = 5

pub fn at(x: Int, y: Int, z: Int) -> Cell { Cell { x: i32(x), y: i32(y), z: i32(z) } }
pub fn by(player: Player, time: Int) -> Stamp { Stamp { player, time } }

// The cells from the origin up to these sizes.
pub fn sized(x: Int, y: Int, z: Int) -> Region { Region.new(at(0, 0, 0), at(x - 1, y - 1, z - 1)) }

// One of so many kinds of block, with no pattern from cell to cell. It's never air.
pub fn noise(cell: Cell, kinds: Int) -> Block {
  var hash = u64.wrap(Int(cell.x) * 1_000_003 + Int(cell.y) * 10_007 + cell.z)
  for _ in 0..2 { hash = (hash ^ (hash >> 31)) *% 0x9e37_79b9_7f4a_7c15 }
  Block(100 + Int(hash >> 32) % kinds)
}

// Player 7 has flooded a field of grass, and player 8 has then put a brick on it.
pub fn field() -> World {
  var world = World.new()
  world.lay_terrain(sized(100, 1, 100), _ => grass)
  world.fill(by(7, 1400), sized(100, 1, 100), lava)
  world.place(by(8, 1900), at(5, 0, 5), brick)
  world
}
