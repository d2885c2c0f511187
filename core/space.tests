test "a cell just below zero is at the far side of the chunk before" {
  expect locate(Cell { x: -1, y: 16, z: -16 }) == (ChunkKey { x: -1, y: 1, z: -1 }, 15)
}

expect chunk_count(Region.everywhere()) == i128(1 << 42) * i128(1 << 42)

type Reach = i32 where -20 <= it <= 20

test "a region's chunks cover each of its cells once" (a: Cell, x: Reach, y: Reach, z: Reach) {
  b = Cell { x: a.x.saturating_add(x), y: a.y.saturating_add(y), z: a.z.saturating_add(z) }
  region = Region.new(a, b)
  var keys = List<ChunkKey>(), total = 0
  for (key, cuboid) in chunks(region) {
    keys.push(key)
    total += cuboid.mask().count()
    expect region.has(key.cell(mask.slot_at(cuboid.x.low, cuboid.y.low, cuboid.z.low)))
    expect region.has(key.cell(mask.slot_at(cuboid.x.high, cuboid.y.high, cuboid.z.high)))
  }

  expect Set.of(keys).size == keys.size and chunk_count(region) == keys.size
  expect total == ((a.x - b.x).abs() + 1) * ((a.y - b.y).abs() + 1) * ((a.z - b.z).abs() + 1)
}
