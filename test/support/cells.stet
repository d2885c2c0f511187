// Cells, regions and periods for the scripts in test/ and bench/.

import buildundo { Cell, Period, Region }
import random

pub fn at(x: Int, y: Int, z: Int) -> Cell { Cell { x: i32(x), y: i32(y), z: i32(z) } }

// The cells from the origin up to these sizes.
pub fn sized(x: Int, y: Int, z: Int) -> Region { Region.new(at(0, 0, 0), at(x - 1, y - 1, z - 1)) }

pub fn any_cell(edit rng: random.Rng, region: Region) -> Cell {
  (low, high) = (region.low, region.high)
  at(rng.between(low.x, high.x), rng.between(low.y, high.y), rng.between(low.z, high.z))
}

pub fn only(time: Int) -> Period { Period { first: time, last: time } }
