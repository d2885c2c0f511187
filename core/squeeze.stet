// Moves the bits that a mask picks to the low end of their word, and back, for eight words at once.
//
// This is the parallel-prefix method of Hacker's Delight, section 7-4. Each picked bit has to move
// down by the number of unpicked bits below it, and round n moves those whose distance has bit n
// set.

pub const lanes = 8

const rounds = 6

pub type Row = [u64; lanes]

// For each round, the bits that move in it.
pub type Squeezer { picked: Row, moving: [Row; rounds] }

pub inline fn Squeezer.new(picked: Row) -> Squeezer {
  var moving = [[u64(0); lanes]; rounds], left = picked, gaps = [u64(0); lanes]
  for k in 0..lanes { gaps[k] = ~picked[k] <<% 1 }
  for round in 0..rounds {
    for k in 0..lanes {
      var odd = gaps[k]
      for step in 0..rounds { odd ^= odd <<% (1 << step) }
      moved = odd & left[k]
      moving[round][k] = moved
      left[k] = (left[k] ^ moved) | moved >> (1 << round)
      gaps[k] &= ~odd
    }
  }

  Squeezer { picked, moving }
}

pub inline fn Squeezer.gather(self, words: [u64]) -> Row {
  require words.size == lanes

  var row = [u64(0); lanes]
  for k in 0..lanes { row[k] = words[k] & @picked[k] }
  for round in 0..rounds {
    for k in 0..lanes {
      moved = row[k] & @moving[round][k]
      row[k] = (row[k] ^ moved) | moved >> (1 << round)
    }
  }

  row
}

// Undoes `gather`. Bits beyond those that were gathered are ignored.
pub inline fn Squeezer.scatter(self, gathered: Row) -> Row {
  var row = gathered
  for round in reverse 0..rounds {
    for k in 0..lanes {
      row[k] ^= (row[k] ^ row[k] <<% (1 << round)) & @moving[round][k]
    }
  }

  for k in 0..lanes { row[k] &= @picked[k] }
  row
}
