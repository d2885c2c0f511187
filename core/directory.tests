// Steps of 128 chunks lead to sectors that share a line of the cache.
type Step = Int where -2 <= it <= 2
data Spot { far: Step, near: Step, y: Step }

fn key_of(spot: Spot) -> ChunkKey {
  ChunkKey { x: i32(spot.far * 128 + spot.near), y: i32(spot.y * 16), z: i32(spot.near * 4) }
}

test "chunks are numbered as a list would number them" (steps: List<(Spot, Spot)>) {
  var directory = Directory.new(), keys = List<ChunkKey>()
  for (added, sought) in steps {
    keys.push_unique(key_of(added))
    expect directory.find_or_add(key_of(added)) == keys.find(key_of(added))
    expect directory.find(key_of(sought)) == keys.find(key_of(sought))
  }

  for number, key in keys { expect directory.find(key) == number }
}

test "the sector at the origin is found after it has left the cache" {
  var directory = Directory.new()
  (origin, far) = (ChunkKey { x: 0, y: 0, z: 0 }, ChunkKey { x: 128, y: 0, z: 0 })
  expect directory.find(origin) is none
  expect directory.find_or_add(origin) == 0 and directory.find_or_add(far) == 1
  expect directory.find(origin) == 0
}
