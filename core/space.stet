// Positions in the world, and how they divide into chunks.

import leb128
import ./mask { Cuboid, Offset, Slot, Span, side }
import ./reader { Reader }

// The y axis points up.
pub data Cell { x: i32, y: i32, z: i32 }

pub const origin_cell = Cell { x: 0, y: 0, z: 0 }

// Appends a cell to a piece, in fewer bytes the nearer it is to another.
pub inline fn put_cell(edit out: List<u8>, cell: Cell, near: Cell) {
  leb128.put_zigzag(edit out, Int(cell.x) - near.x)
  leb128.put_zigzag(edit out, Int(cell.y) - near.y)
  leb128.put_zigzag(edit out, Int(cell.z) - near.z)
}

pub inline fn read_cell(edit reader: Reader, near: Cell) -> Cell {
  (x, y, z) = (reader.signed(), reader.signed(), reader.signed())
  Cell { x: i32(near.x + x), y: i32(near.y + y), z: i32(near.z + z) }
}

// Returns a cell further along in the same chunk, given the first cell of a layer or of a word.
pub inline fn along(corner: Cell, x: Offset, z: Offset) -> Cell {
  Cell { x: corner.x | i32(x), y: corner.y, z: corner.z | i32(z) }
}

// A chunk's position along one axis, counted in chunks.
type ChunkCoordinate = i32 where -(1 << 27) <= it < 1 << 27

pub data ChunkKey { x: ChunkCoordinate, y: ChunkCoordinate, z: ChunkCoordinate }

fn chunk_of(coordinate: i32) -> ChunkCoordinate { coordinate >> 4 }
fn offset_of(coordinate: i32) -> Offset { Int(coordinate) & (side - 1) }
fn joined(chunk: ChunkCoordinate, offset: Offset) -> i32 { i32(Int(chunk) * side + offset) }

// Returns a cell's chunk, and its slot there.
pub inline fn locate(cell: Cell) -> (ChunkKey, Slot) {
  // No two cells share a place.
  claim result.0.cell(result.1) == cell

  key = ChunkKey { x: chunk_of(cell.x), y: chunk_of(cell.y), z: chunk_of(cell.z) }
  (key, mask.slot_at(offset_of(cell.x), offset_of(cell.y), offset_of(cell.z)))
}

pub fn ChunkKey.cell(self, slot: Slot) -> Cell {
  (x, y, z) = mask.offsets_of(slot)
  Cell { x: joined(@x, x), y: joined(@y, y), z: joined(@z, z) }
}

// Sorting by this gives the order of `chunks`.
pub fn ChunkKey.position(self) -> (i32, i32, i32) { (@y, @z, @x) }

// A box of cells, with both corners included.
pub type Region { pub readonly low: Cell, pub readonly high: Cell }
  where low.x <= high.x and low.y <= high.y and low.z <= high.z

// Makes a region from any two opposite corners.
pub fn Region.new(a: Cell, b: Cell) -> Region {
  claim every cell: Cell {
    result.has(cell)
      == ((a.x <= cell.x <= b.x or b.x <= cell.x <= a.x)
        and (a.y <= cell.y <= b.y or b.y <= cell.y <= a.y)
        and (a.z <= cell.z <= b.z or b.z <= cell.z <= a.z))
  }

  Region {
    low: Cell { x: min(a.x, b.x), y: min(a.y, b.y), z: min(a.z, b.z) },
    high: Cell { x: max(a.x, b.x), y: max(a.y, b.y), z: max(a.z, b.z) },
  }
}

pub fn Region.everywhere() -> Region {
  claim every cell: Cell { result.has(cell) }

  low = i32.min_value()
  high = i32.max_value()
  Region.new(Cell { x: low, y: low, z: low }, Cell { x: high, y: high, z: high })
}

pub fn Region.has(self, cell: Cell) -> Bool {
  @low.x <= cell.x <= @high.x and @low.y <= cell.y <= @high.y and @low.z <= cell.z <= @high.z
}

pub fn put_region(edit out: List<u8>, region: Region, near: Cell) {
  put_cell(edit out, region.low, near)
  put_cell(edit out, region.high, region.low)
}

pub fn read_region(edit reader: Reader, near: Cell) -> Region {
  low = read_cell(edit reader, near)
  Region.new(low, read_cell(edit reader, low))
}

// Returns the smallest region that has every cell of two.
pub fn around(a: Region, b: Region) -> Region {
  Region {
    low: Cell { x: min(a.low.x, b.low.x), y: min(a.low.y, b.low.y), z: min(a.low.z, b.low.z) },
    high: Cell {
      x: max(a.high.x, b.high.x),
      y: max(a.high.y, b.high.y),
      z: max(a.high.z, b.high.z),
    },
  }
}

// Returns the part of a region that's inside a chunk, if there is any.
pub fn clip(region: Region, key: ChunkKey) -> Cuboid? {
  claim every slot: Slot {
    region.has(key.cell(slot)) == (result is some(cuboid) and cuboid.has(slot))
  }

  Cuboid {
    x: try clip_axis(region.low.x, region.high.x, key.x),
    y: try clip_axis(region.low.y, region.high.y, key.y),
    z: try clip_axis(region.low.z, region.high.z, key.z),
  }
}

fn clip_axis(low: i32, high: i32, chunk: ChunkCoordinate) -> Span? {
  origin = Int(chunk) * side
  first = max(Int(low) - origin, 0)
  last = min(Int(high) - origin, side - 1)
  if first <= last { Span { low: first, high: last } } else { none }
}

// Returns how many chunks a region reaches into, which can be as many as 2^84.
pub fn chunk_count(region: Region) -> i128 {
  (low, _) = locate(region.low)
  (high, _) = locate(region.high)
  i128(high.x - low.x + 1) * i128(high.y - low.y + 1) * i128(high.z - low.z + 1)
}

// Goes through the chunks that a region reaches into, each with the part of it that's covered.
pub type Chunks { region: Region, coming: ChunkKey?, pub readonly left: i128 } where left >= 0
  claim if @coming is some(key) { reaches(@region, key) }

pub fn chunks(region: Region) -> Chunks {
  claim result.are_of(region)
    and every key: ChunkKey { result.has(key) == (clip(region, key) is not none) }

  Chunks { region, coming: locate(region.low).0, left: chunk_count(region) }
}

spec fn reaches(region: Region, key: ChunkKey) -> Bool {
  chunk_of(region.low.x) <= key.x <= chunk_of(region.high.x)
    and chunk_of(region.low.y) <= key.y <= chunk_of(region.high.y)
    and chunk_of(region.low.z) <= key.z <= chunk_of(region.high.z)
}

pub spec fn Chunks.are_of(self, region: Region) -> Bool { @region == region }

// A chunk is still to come.
pub spec fn Chunks.has(self, key: ChunkKey) -> Bool {
  @coming is some(first) and reaches(@region, key) and order_of(first) <= order_of(key)
}

spec fn order_of(key: ChunkKey) -> Int { (((Int(key.y) << 28) + key.z) << 28) + key.x }

pub Chunks is Iterator {
  fn next(edit self) -> (ChunkKey, Cuboid)? {
    claim result is none or @left < old @left
    claim @region == old @region
    claim if result is some((key, cuboid)) {
      (old self).has(key)
        and clip(@region, key) == cuboid
        and every other: ChunkKey { @has(other) == ((old self).has(other) and other != key) }
    } else {
      every key: ChunkKey { not (old self).has(key) and not @has(key) }
    }

    key = try @coming
    @left -= 1
    (low, high) = (locate(@region.low).0, locate(@region.high).0)
    @coming = if key.x < high.x {
      ChunkKey { ..key, x: key.x + 1 }
    } else if key.z < high.z {
      ChunkKey { x: low.x, y: key.y, z: key.z + 1 }
    } else if key.y < high.y {
      ChunkKey { ..low, y: key.y + 1 }
    } else {
      none
    }

    (key, clip(@region, key) else panic("the chunk is between the region's corners"))
  }
}

// Calls visit with each cell of a chunk's cuboid, in the order of their slots. A whole row has a
// loop of its own, so that a simple visit can be done for all 16 cells at once.
pub inline fn each_cell(key: ChunkKey, cuboid: Cuboid, visit: fn(Cell, Slot)) {
  for y in cuboid.y.low..=cuboid.y.high {
    corner = key.cell(mask.slot_at(0, y, 0))
    for z in cuboid.z.low..=cuboid.z.high {
      if cuboid.x.high - cuboid.x.low == side - 1 {
        for x in 0..side { visit(along(corner, x, z), mask.slot_at(x, y, z)) }
      } else {
        for x in cuboid.x.low..=cuboid.x.high { visit(along(corner, x, z), mask.slot_at(x, y, z)) }
      }
    }
  }
}
