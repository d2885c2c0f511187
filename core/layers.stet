// A mask as the words that differ from the layer below, which suits dense and upright shapes.
//
// The differences are its *step*. 64 bits say which of those aren't zero, and they follow. Only
// some cells are of interest, and the others are zero in both the mask and its step.

import ./bits { rank }
import ./mask { Mask, word_count, words_per_layer }
import ./reader { Reader }

spec fn step_word(own: Mask, cells: Mask, index: Int) -> u64 {
  require 0 <= index < word_count

  own.words[index]
    ^ if index < words_per_layer {
      0
    } else {
      own.words[index - words_per_layer] & cells.words[index]
    }
}

pub spec fn step_of(own: Mask, cells: Mask) -> Mask {
  opaque

  claim every index in 0..word_count { result.words[index] == step_word(own, cells, index) }

  var step = Mask {}
  for index in 0..word_count {
    invariant every done in 0..index { step.words[done] == step_word(own, cells, done) }

    step.words[index] = step_word(own, cells, index)
  }

  step
}

pub spec fn size_of(step: Mask) -> Int { 8 + 8 * step.used_words().count_ones() }

// Some bytes have a step at a position.
pub spec fn is_at(bytes: [u8], at: Int, step: Mask) -> Bool {
  used = step.used_words()
  0 <= at
    and at + size_of(step) <= bytes.size
    and bytes.le64(at) == used
    and every index in 0..word_count {
      if has_bit(used, index) {
        rank(used, index) < used.count_ones()
          and bytes.le64(at + 8 + 8 * rank(used, index)) == step.words[index]
      }
    }
}

pub proof fn moves(bytes: [u8], at: Int, other: [u8], other_at: Int, step: Mask) {
  require is_at(bytes, at, step), 0 <= other_at, other_at + size_of(step) <= other.size
  require every k in at..at + size_of(step) { other[other_at + k - at] == bytes[k] }
  claim is_at(other, other_at, step)

  prove every n in 0..=step.used_words().count_ones() {
    other.le64(other_at + 8 * n) == bytes.le64(at + 8 * n)
  }
}

// A mask whose step is empty is empty too.
pub proof fn is_empty_with_step(own: Mask, cells: Mask) {
  claim if step_of(own, cells).used_words() == 0 {
    every index in 0..word_count { own.words[index] == 0 }
  }

  if step_of(own, cells).used_words() == 0 {
    prove every index in 0..word_count { own.words[index] == 0 }
  }
}

// Works out the step of a mask, given each of its words.
pub inline fn find_step(
  edit step: Mask,
  cells: Mask,
  word_at: pure fn(mask.WordIndex) -> u64,
  own: ProofOnly<Mask>,
) {
  proved require every index in 0..word_count { word_at(index) == own.words[index] }
  claim step == step_of(own, cells)

  var padded = [u64(0); words_per_layer + word_count]
  for index in 0..word_count { padded[words_per_layer + index] = word_at(index) }
  for index in 0..word_count {
    step.words[index] = padded[words_per_layer + index] ^ (padded[index] & cells.words[index])
  }
}

// Writes a step in room that has been made for it, and moves past it.
pub inline fn store(edit out: [u8], edit at: Int, step: Mask, used: u64) {
  proved require used == step.used_words()
  claim is_at(out, old at, step) and at == old at + size_of(step)
  claim out.size == old out.size and every k in 0..old at { out[k] == (old out)[k] }

  out.store_le64(at, used)
  at += 8
  proof bits.rank_counts(used)
  mask.each_bit(used, index => {
    invariant at == old at + 8 + 8 * rank(used, index) and at <= out.size
    invariant every done in 0..index {
      if has_bit(used, done) {
        rank(used, done) < rank(used, index)
          and out.le64(old at + 8 + 8 * rank(used, done)) == step.words[done]
      }
    }

    out.store_le64(at, step.words[index])
    at += 8
  })
}

// Reads a step, and returns its mask. It takes any bytes, since nothing is proved of a piece's.
pub inline fn read(edit reader: Reader, cells: Mask, own: ProofOnly<Mask>) -> Mask {
  spec step = step_of(own, cells)
  spec is_own = is_at((old reader).rest, 0, step)
  claim if is_own {
    result == own and reader.rest == (old reader.rest)[size_of(step)..]
  }

  var found = Mask {}
  used = reader.le64()
  proof bits.rank_counts(used)
  mask.each_bit(used, index => {
    invariant 8 + 8 * rank(used, index) <= old reader.rest.size
      and reader.rest == (old reader.rest)[8 + 8 * rank(used, index)..]
    invariant if is_own {
      every i in 0..word_count {
        found.words[i] == if i < index { step.words[i] } else { 0 }
      }
    }

    found.words[index] = reader.le64()
  })

  for index in words_per_layer..word_count {
    invariant if is_own {
      every i in 0..word_count {
        found.words[i] == if i < index { own.words[i] } else { step.words[i] }
      }
    }

    prove step.words[index] ^ (own.words[index - words_per_layer] & cells.words[index])
      == own.words[index]
    found.words[index] ^= found.words[index - words_per_layer] & cells.words[index]
  }

  found
}
