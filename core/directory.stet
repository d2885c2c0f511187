// Numbers the chunks of a world in the order they're added, and finds a chunk's number by its key.
//
// Every read and placement starts here. Chunks are grouped into sectors of 8 a side, each with a
// page of numbers. A Map finds a sector's page, and a small cache in front of it saves the hashing.

import ./space { ChunkKey }

const sector_shift = 3
const sector_side = 1 << sector_shift
const chunks_per_sector = sector_side * sector_side * sector_side
const cache_size = 1024

data Sector { x: i32, y: i32, z: i32 }

// A line of the cache. Page 0 has no chunks, so a line that's still zero says nothing false: it can
// only match the sector at the origin, which would have overwritten it.
data Line { sector: Sector = Sector { x: 0, y: 0, z: 0 }, page: u32 = 0 }

// For each chunk of a sector, one more than its number, or 0 if it hasn't been added.
type Page = [u32; chunks_per_sector]

pub type Directory {
  pages: List<Page> = [[0; chunks_per_sector]],
  sectors: Map<Sector, u32> = Map(),
  cache: Box<[Line; cache_size]> = Box.of([Line {}; cache_size]),
  pub readonly count: u32 = 0,
}
  // The cache is never wrong.
  claim every at in 0..cache_size {
    @cache[at].sector.line() != at or @cache[at].page == (@sectors.get(@cache[at].sector) else 0)
  }
  claim @pages.size > 0 and every place in 0..chunks_per_sector { @pages[0][place] == 0 }
  claim every sector: Sector {
    if @sectors.get(sector) is some(page) { 0 < page < @pages.size }
  }
  claim every a: Sector {
    every b: Sector {
      a == b or not @sectors.has(a) or @sectors.get(a) != @sectors.get(b)
    }
  }

// A chunk's number, found without the cache.
pub spec fn Directory.number_of(self, key: ChunkKey) -> Int? {
  page = try @sectors.get(sector_of(key))
  found = (try @pages.get(page))[place_in_page(key)]
  if found == 0 { none } else { Int(found) - 1 }
}

pub fn Directory.new() -> Directory {
  claim result.count == 0 and every key: ChunkKey { result.number_of(key) is none }

  Directory {}
}

fn sector_of(key: ChunkKey) -> Sector {
  Sector { x: key.x >> sector_shift, y: key.y >> sector_shift, z: key.z >> sector_shift }
}

// No two sectors of a map that's 2,048 cells wide and 512 high share a line.
fn Sector.line(self) -> Int { (Int(@y) & 3) << 8 | (Int(@z) & 15) << 4 | (Int(@x) & 15) }

fn place_in_page(key: ChunkKey) -> Int {
  last = sector_side - 1
  ((Int(key.y) & last) * sector_side + (Int(key.z) & last)) * sector_side + (Int(key.x) & last)
}

pub inline fn Directory.find(self, key: ChunkKey) -> Size? {
  claim result == @number_of(key)

  sector = sector_of(key)
  line = @cache[sector.line()]
  page = if line.sector == sector { line.page } else { @look_up(sector) }
  found = @pages[page][place_in_page(key)]
  if found == 0 { none } else { Int(found) - 1 }
}

fn Directory.look_up(self, sector: Sector) -> u32 { @sectors.get(sector) else 0 }

// Returns a chunk's number, which is the next one if it's new. This keeps its sector in the cache,
// so that reads are quick wherever people are building.
pub inline fn Directory.find_or_add(edit self, key: ChunkKey) -> Size {
  claim result == ((old self).number_of(key) else old @count)
  claim @count == old @count + Int((old self).number_of(key) is none)
  claim every other: ChunkKey {
    @number_of(other) == if other == key { some(result) } else { (old self).number_of(other) }
  }

  sector = sector_of(key)
  line = @cache[sector.line()]
  if line.sector == sector {
    found = @pages[line.page][place_in_page(key)]
    if found != 0 { return Int(found) - 1 }
  }

  @cache_and_add(key)
}

fn Directory.cache_and_add(edit self, key: ChunkKey) -> Size {
  claim result == ((old self).number_of(key) else old @count)
  claim @count == old @count + Int((old self).number_of(key) is none)
  claim every other: ChunkKey {
    @number_of(other) == if other == key { some(result) } else { (old self).number_of(other) }
  }

  prove every other: ChunkKey {
    other == key or sector_of(other) != sector_of(key) or place_in_page(other) != place_in_page(key)
  } by {
    own_place(key, other)
  }

  sector = sector_of(key)
  page = @sectors.get_or_insert(sector, u32(@pages.size))
  if page == @pages.size { @pages.push([0; chunks_per_sector]) }
  @cache[sector.line()] = Line { sector, page }
  edit found = @pages[page][place_in_page(key)]
  if found == 0 {
    @count += 1
    found = @count
  }

  Int(found) - 1
}

proof fn own_place(a: ChunkKey, b: ChunkKey) {
  claim a == b or sector_of(a) != sector_of(b) or place_in_page(a) != place_in_page(b)
}
