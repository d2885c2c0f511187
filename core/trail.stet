// Where and when one player's edits were recorded, in order. An undo reads this to go straight to
// the entries that it chooses, so a chunk's journal doesn't have to hold players or times.
//
// There's a step for each entry, which says how it differs from the step before:
//
//   1 bit     whether it jumps, and isn't just the next entry of the same journal
//   a number  the change of time
//   a number  the change of chunk, if it jumps
//   a number  the change of position in the journal, if it jumps
//
// A number is a 4-bit tag and then twice that many bits, in zigzag form. The last tag means 64
// bits.

import leb128
import ./footprint

pub type Player = u32

// A stretch of time, with both ends included. It's empty if they're the wrong way round.
pub data Period { first: Int, last: Int }

pub fn Period.always() -> Period {
  claim every time: Int { result.has(time) }

  Period { first: Int.min_value(), last: Int.max_value() }
}

pub fn Period.has(self, time: Int) -> Bool { @first <= time <= @last }

pub fn Period.meets(self, other: Period) -> Bool {
  claim every time: Int { result or not (@has(time) and other.has(time)) }

  @first <= other.last and other.first <= @last
}

// An edit's time, the number of a chunk that it touched, and its entry's place in that journal.
pub data Step { time: Int = 0, chunk: Int = 0, entry: Int = 0 }

// A run of steps that can be read by itself, since its first step is written as a change from zero.
// All of their times are in `times`, so that an undo can skip the legs that are outside its period.
data Leg { start: Size, times: Period = Period { first: Int.max_value(), last: Int.min_value() } }

const leg_bits = 4096
const tag_bits = 4
const wide_tag = 15

// The bytes that the longest step can reach, counting the whole of its last 8-byte store.
const step_room = 32

pub type Trail {
  // Every bit from `end` on is zero.
  bytes: List<u8> = [],

  // The bit where the next step will start.
  pub readonly end: Size = 0,
  last: Step = Step {},
  leg: Leg = Leg { start: 0 },
  earlier_legs: List<Leg> = [],
}

pub fn Trail.new() -> Trail { Trail {} }

// The bytes of a Trail with its player, of a player with a number, and of a Leg.
const trail_size = 112
const number_size = 8
const leg_size = 24

// The bytes that its lists take, including room that they have reserved.
fn Trail.allocated(self) -> Size {
  @bytes.size + footprint.of_list(@earlier_legs.size, leg_size)
}

pub inline fn Trail.add(edit self, step: Step) {
  if @end - @leg.start >= leg_bits or @end / 8 + step_room > @bytes.size { @make_room() }
  jumps = step.chunk != @last.chunk or step.entry != @last.entry + 1

  // The difference wraps, and wraps back when it's read, so that any time can follow any other.
  @put_number(step.time -% @last.time, u64(Int(jumps)), 1)
  if jumps {
    @put_number(step.chunk - @last.chunk, 0, 0)
    @put_number(step.entry - @last.entry, 0, 0)
  }

  @last = step
  @leg.times = Period {
    first: min(@leg.times.first, step.time),
    last: max(@leg.times.last, step.time),
  }
}

fn Trail.make_room(edit self) {
  if @end - @leg.start >= leg_bits {
    @earlier_legs.push(replace(edit @leg, Leg { start: @end }))
    @last = Step {}
  }

  if @end / 8 + step_room > @bytes.size {
    more = max(step_room, @bytes.size / 8)
    @bytes.reserve_exact(more)
    @bytes.grow_by(more, 0)
  }
}

// Writes a few bits and then a number, which usually takes one store.
inline fn Trail.put_number(edit self, number: Int, prefix: u64, prefix_bits: Int) {
  zigzag = leb128.zigzag(number)
  tag = (zigzag.bit_width() + 1) / 2
  if tag < wide_tag {
    @put_bits(
      (zigzag << tag_bits | u64(tag)) << prefix_bits | prefix,
      prefix_bits + tag_bits + 2 * tag,
    )
  } else {
    @put_bits(u64(wide_tag) << prefix_bits | prefix, prefix_bits + tag_bits)
    @put_bits(zigzag & 0xffff_ffff, 32)
    @put_bits(zigzag >> 32, 32)
  }
}

inline fn Trail.put_bits(edit self, bits: u64, count: Int) {
  at = @end / 8
  @bytes.store_le64(at, u64(@bytes[at]) | bits << (@end % 8))
  @end += count
}

inline fn Trail.bits_at(self, at: Size) -> u64 { @bytes.load_le64(at / 8) >> (at % 8) }

inline fn Trail.read_number(self, edit at: Size) -> Int {
  bits = @bits_at(at)
  tag = Int(bits & wide_tag)
  if tag < wide_tag {
    at += tag_bits + 2 * tag
    return leb128.from_zigzag((bits >> tag_bits) & ((u64(1) << (2 * tag)) - 1))
  }

  high = @bits_at(at + tag_bits + 32)
  at += tag_bits + 64
  leb128.from_zigzag((bits >> tag_bits) & 0xffff_ffff | high <<% 32)
}

// The steps of a leg that start at the bits start..end.
pub type Stretch { start: Size, end: Size }

// Returns the legs that may have steps in a period, as far as those start before `end`.
pub fn Trail.legs_during(self, period: Period, end: Size) -> List<Stretch> {
  var found = List<Stretch>()
  for number in 0..=@earlier_legs.size {
    leg = @earlier_legs.get(number) else @leg
    if leg.times.meets(period) and leg.start < end {
      found.push(Stretch { start: leg.start, end: min(leg.start + leg_bits, end) })
    }
  }

  found
}

// Calls visit with each step of a leg, and with where it starts.
pub inline fn Trail.each_step(self, leg: Stretch, visit: fn(Step, Size)) {
  var at = leg.start, step = Step {}
  while at < leg.end {
    start = at
    jumps = @bits_at(at) & 1 == 1
    at += 1
    step.time +%= @read_number(edit at)
    if jumps {
      step.chunk += @read_number(edit at)
      step.entry += @read_number(edit at)
    } else {
      step.entry += 1
    }

    visit(step, start)
  }
}

const cache_size = 1024

// Every player's trail. A small cache in front of the Map saves the hashing.
pub type Trails {
  trails: List<(Player, Trail)> = [],
  numbers: Map<Player, u32> = Map(),
  cache: Box<[u32; cache_size]> = Box.of([0; cache_size]),
}

pub fn Trails.new() -> Trails { Trails {} }

pub fn Trails.get(self, player: Player) -> read Trail? { @trails[try @numbers.get(player)].1 }

pub inline fn Trails.add(edit self, player: Player, step: Step) {
  var number = @cache[cache_line(player)]
  if number >= @trails.size or @trails[number].0 != player { number = @cache_and_add(player) }
  @trails[number].1.add(step)
}

fn cache_line(player: Player) -> Int { Int((player *% 0x9e37_79b1) >> 22) }

fn Trails.cache_and_add(edit self, player: Player) -> u32 {
  number = @numbers.get_or_insert(player, u32(@trails.size))
  if number == @trails.size { @trails.push((player, Trail.new())) }
  @cache[cache_line(player)] = number
  number
}

// The bytes that they take, apart from the cache.
pub fn Trails.allocated(self) -> Size {
  footprint.of_list(@trails.size, trail_size)
    + footprint.of_map(@numbers.size, number_size)
    + @trails.sum(((_, trail)) => trail.allocated())
}
