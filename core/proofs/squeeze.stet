// One lane of a Squeezer, and why scattering undoes gathering.

part of squeeze

// Where the picked bits are before a round, and the gaps that they still have to close.
data Stage { left: u64, gaps: u64 }

spec fn Stage.moving(self) -> u64 { running_parity(@gaps) & @left }

spec fn Stage.next(self, round: Round) -> Stage {
  Stage { left: move_down(@left, @moving(), round), gaps: @gaps & ~running_parity(@gaps) }
}

spec fn stage(picked: u64, round: Int) -> Stage {
  decreases round

  if 0 < round <= rounds {
    stage(picked, round - 1).next(round - 1)
  } else {
    Stage { left: picked, gaps: ~picked <<% 1 }
  }
}

spec fn moving_in(picked: u64, round: Int) -> u64 { stage(picked, round).moving() }

spec fn gathered_after(picked: u64, word: u64, round: Int) -> u64 {
  decreases round

  if not (0 < round <= rounds) { return word & picked }
  move_down(gathered_after(picked, word, round - 1), moving_in(picked, round - 1), round - 1)
}

spec fn scattered_to(picked: u64, field: u64, round: Int) -> u64 {
  decreases rounds - round

  if not (0 <= round < rounds) { return field }
  move_up(scattered_to(picked, field, round + 1), moving_in(picked, round), round)
}

pub spec fn gathered(picked: u64, word: u64) -> u64 { gathered_after(picked, word, rounds) }
pub spec fn scattered(picked: u64, field: u64) -> u64 { scattered_to(picked, field, 0) & picked }

// No bit falls off the end in a round, or lands on one that stays.
spec fn is_safe(left: u64, moving: u64, round: Round) -> Bool {
  moving & ~left == 0
    and (left & ~moving) & (moving >> (1 << round)) == 0
    and moving >> (1 << round) <<% (1 << round) == moving
}

proof fn rounds_are_safe(picked: u64) {
  claim every round in 0..rounds {
    is_safe(stage(picked, round).left, moving_in(picked, round), round)
  }

  claim stage(picked, rounds).left & (stage(picked, rounds).left +% 1) == 0

  a = Stage { left: picked, gaps: ~picked <<% 1 }
  b = a.next(0)
  c = b.next(1)
  d = c.next(2)
  e = d.next(3)
  f = e.next(4)

  // Each round is checked for every word of picked bits.
  prove is_safe(a.left, a.moving(), 0) by bits
  prove is_safe(b.left, b.moving(), 1) by bits
  prove is_safe(c.left, c.moving(), 2) by bits
  prove is_safe(d.left, d.moving(), 3) by bits
  prove is_safe(e.left, e.moving(), 4) by bits
  prove is_safe(f.left, f.moving(), 5) by bits
  prove f.next(5).left & (f.next(5).left +% 1) == 0 by bits
}

proof fn round_keeps_count(left: u64, moving: u64, round: Round, end: Int) {
  require is_safe(left, moving, round), 0 <= end <= 64
  decreases end
  claim rank(move_down(left, moving, round), end) + rank(moving, end)
    == rank(left, end) + rank(moving, end + (1 << round))

  if end > 0 {
    round_keeps_count(left, moving, round, end - 1)
    prove Int(has_bit(move_down(left, moving, round), end - 1)) + Int(has_bit(moving, end - 1))
      == Int(has_bit(left, end - 1)) + Int(has_bit(moving, end - 1 + (1 << round)))
  }
}

proof fn gathering_keeps_count(picked: u64, word: u64, round: Int) {
  require 0 <= round <= rounds
  decreases round
  claim rank(stage(picked, round).left, 64) == rank(picked, 64)
  claim gathered_after(picked, word, round) & ~stage(picked, round).left == 0

  if round > 0 {
    gathering_keeps_count(picked, word, round - 1)
    rounds_are_safe(picked)
    moving = moving_in(picked, round - 1)
    round_keeps_count(stage(picked, round - 1).left, moving, round - 1, 64)
    bits.rank_skips(moving, 64, 64 + (1 << (round - 1)))
    round_is_undone(
      stage(picked, round - 1).left,
      moving,
      round - 1,
      gathered_after(picked, word, round - 1),
      0,
    )
  }
}

proof fn round_is_undone(left: u64, moving: u64, round: Round, word: u64, field: u64) {
  require is_safe(left, moving, round), word & ~left == 0
  claim move_down(word, moving, round) & ~move_down(left, moving, round) == 0
  claim if field & move_down(left, moving, round) == move_down(word, moving, round) {
    move_up(field, moving, round) & left == word
  }

  step = 1 << round
  moves_by_bit(word, moving, round)
  moves_by_bit(left, moving, round)
  (down, kept, up) =
    (move_down(word, moving, round), move_down(left, moving, round), move_up(field, moving, round))
  prove every k in 0..64 { has_bit(left, k) or not has_bit(word, k) }
  prove every k in 0..64 {
    if has_bit(moving, k) { has_bit(left, k) and k >= step }
  } by {
    cases round
  }

  if field & kept == down {
    prove every k in 0..64 {
      if has_bit(kept, k) { has_bit(field, k) == has_bit(down, k) }
    }
  }
}

proof fn moves_by_bit(word: u64, moving: u64, round: Round) {
  spec step = 1 << round
  claim every k in 0..64 {
    has_bit(move_down(word, moving, round), k)
      == (has_bit(word, k) and not has_bit(moving, k)
        or has_bit(word, k + step) and has_bit(moving, k + step))
  }

  claim every k in 0..64 {
    has_bit(move_up(word, moving, round), k)
      == has_bit(word, if has_bit(moving, k) { k - step } else { k })
  }
}

proof fn picked_bits_end_lowest(picked: u64) {
  claim every k in 0..64 {
    has_bit(stage(picked, rounds).left, k) == (k < picked.count_ones())
  }

  left = stage(picked, rounds).left
  rounds_are_safe(picked)
  gathering_keeps_count(picked, 0, rounds)
  bits.rank_counts(picked)
  bits.rank_counts(left)
  low_run(left)
}

proof fn low_run(word: u64) {
  require word & (word +% 1) == 0
  claim every k in 0..64 { has_bit(word, k) == (k < word.count_ones()) } by bits
}

pub proof fn gathered_fits(picked: u64, word: u64) {
  claim every k in picked.count_ones()..64 { not has_bit(gathered(picked, word), k) }

  picked_bits_end_lowest(picked)
  gathering_keeps_count(picked, word, rounds)
}

pub proof fn scatter_undoes_gather(picked: u64, word: u64, field: u64) {
  require every k in 0..picked.count_ones() {
    has_bit(field, k) == has_bit(gathered(picked, word), k)
  }

  claim scattered(picked, field) == word & picked

  picked_bits_end_lowest(picked)
  gathered_fits(picked, word)
  bits.same_word(field & stage(picked, rounds).left, gathered(picked, word))
  undoes_from(picked, word, field, 0)
}

proof fn undoes_from(picked: u64, word: u64, field: u64, round: Int) {
  require 0 <= round <= rounds, field & stage(picked, rounds).left == gathered(picked, word)
  decreases rounds - round
  claim scattered_to(picked, field, round) & stage(picked, round).left
    == gathered_after(picked, word, round)

  if round < rounds {
    undoes_from(picked, word, field, round + 1)
    rounds_are_safe(picked)
    gathering_keeps_count(picked, word, round)
    round_is_undone(
      stage(picked, round).left,
      moving_in(picked, round),
      round,
      gathered_after(picked, word, round),
      scattered_to(picked, field, round + 1),
    )
  }
}
