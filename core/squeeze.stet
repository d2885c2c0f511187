// Moves the bits that a mask picks to the low end of their word, and back, for eight words at once.
//
// This is the parallel-prefix method of Hacker's Delight, section 7-4. Each picked bit has to move
// down by the number of unpicked bits below it, and round n moves those whose distance has bit n
// set.

part proofs/squeeze

import ./bits { rank }

pub const lanes = 8

const rounds = 6

type Round = Int where 0 <= it < rounds

pub type Row = [u64; lanes]

// For each round, the bits that move in it.
pub type Squeezer { pub readonly picked: Row, moving: [Row; rounds] }
  claim every round in 0..rounds {
    every k in 0..lanes { @moving[round][k] == moving_in(@picked[k], round) }
  }

pub inline fn Squeezer.new(picked: Row) -> Squeezer {
  claim result.picked == picked

  var moving = [[u64(0); lanes]; rounds], left = picked, gaps = [u64(0); lanes]
  for k in 0..lanes { gaps[k] = ~picked[k] <<% 1 }
  for round in 0..rounds {
    for k in 0..lanes {
      invariant every j in 0..lanes {
        stage(picked[j], round + Int(j < k)) == Stage { left: left[j], gaps: gaps[j] }
      }

      invariant every r in 0..=round {
        every j in 0..lanes {
          if r < round or j < k { moving[r][j] == moving_in(picked[j], r) }
        }
      }

      odd = running_parity(gaps[k])
      moved = odd & left[k]
      moving[round][k] = moved
      left[k] = move_down(left[k], moved, round)
      gaps[k] &= ~odd
    }
  }

  Squeezer { picked, moving }
}

// Each bit says whether an odd number of bits are set up to there.
inline fn running_parity(word: u64) -> u64 {
  var odd = word
  for step in 0..rounds { odd ^= odd <<% (1 << step) }
  odd
}

inline fn move_down(word: u64, moving: u64, round: Round) -> u64 {
  (word & ~moving) | (word & moving) >> (1 << round)
}

inline fn move_up(word: u64, moving: u64, round: Round) -> u64 {
  word ^ ((word ^ word <<% (1 << round)) & moving)
}

pub inline fn Squeezer.gather(self, words: [u64]) -> Row {
  require words.size == lanes
  claim every k in 0..lanes { result[k] == gathered(@picked[k], words[k]) }

  var row = [u64(0); lanes]
  for k in 0..lanes { row[k] = words[k] & @picked[k] }
  for round in 0..rounds {
    invariant every j in 0..lanes { row[j] == gathered_after(@picked[j], words[j], round) }

    for k in 0..lanes { row[k] = move_down(row[k], @moving[round][k], round) }
  }

  row
}

// Undoes `gather`. Bits beyond those that were gathered are ignored.
pub inline fn Squeezer.scatter(self, fields: Row) -> Row {
  claim every k in 0..lanes { result[k] == scattered(@picked[k], fields[k]) }

  var row = fields
  for round in reverse 0..rounds {
    invariant every j in 0..lanes { row[j] == scattered_to(@picked[j], fields[j], round) }

    for k in 0..lanes { row[k] = move_up(row[k], @moving[round][k], round) }
  }

  for k in 0..lanes { row[k] &= @picked[k] }
  row
}
