// Where and when one player's edits were recorded, in order. An undo reads this to go straight to
// the entries that it chooses, so a chunk's journal doesn't have to hold players or times.
//
// There's a step for each entry, which says how it differs from the step before:
//
//   1 bit     whether it jumps, and isn't just the next entry of the same journal
//   a number  the change of time
//   a number  the change of chunk, if it jumps
//   a number  the change of position in the journal, if it jumps

part proofs/trail

import leb128
import ./footprint
import ./reader { Reader }
import ./tape { Tape }

pub type Player = u32

// A stretch of time, with both ends included. It's empty if they're the wrong way round.
pub data Period { first: Int, last: Int }

pub fn Period.always() -> Period {
  claim every time: Int { result.has(time) }

  Period { first: Int.min_value(), last: Int.max_value() }
}

pub fn Period.has(self, time: Int) -> Bool { @first <= time <= @last }

pub fn Period.meets(self, other: Period) -> Bool {
  claim every time: Int { result or not (@has(time) and other.has(time)) }

  @first <= other.last and other.first <= @last
}

// Returns a period that has every time of both.
pub fn Period.around(self, other: Period) -> Period {
  Period { first: min(@first, other.first), last: max(@last, other.last) }
}

// An edit's time, the number of a chunk that it touched, and its entry's place in that journal.
pub data Step { time: Int = 0, chunk: Size = 0, entry: Size = 0 }

// A run of steps that can be read by itself, since its first step is written as a change from zero.
// All of their times are in `times`, so that an undo can skip the legs that are outside its period.
data Leg { start: Size, times: Period = Period { first: Int.max_value(), last: Int.min_value() } }

const leg_bits = 4096

// The bytes that the longest step can reach, counting the whole of its last 8-byte store.
const step_room = 32

pub type Trail {
  tape: Tape = Tape.new(),
  last: Step = Step {},
  leg: Leg = Leg { start: 0 },
  earlier_legs: List<Leg> = [],

  // The steps that were added, by the bit where each starts.
  added: ProofOnly<SpecMap<Int, Added>> = proof_only(SpecMap<Int, Added>()),
}
  claim every start: Int {
    if @added.get(start) is some(added) { @is_written(start, added) }
  }
  claim every number in 0..=@earlier_legs.size { @starts_afresh(number) }
  claim @tape.end > @leg.start or @last == Step {}

// Returns the step that was added at a bit, if one starts there.
pub spec fn Trail.step_at(self, start: Int) -> Step? { (try @added.get(start)).step }

pub fn Trail.new() -> Trail {
  claim result.end() == 0 and every start: Int { result.step_at(start) is none }

  Trail {}
}

// The bit where the next step will start.
pub fn Trail.end(self) -> Size { @tape.end }

// The bytes of a Trail with its player, of a player with a number, and of a Leg.
const trail_size = 112
const number_size = 8
const leg_size = 24

// The bytes that its lists take, including room that they have reserved.
fn Trail.allocated(self) -> Size {
  @tape.allocated() + footprint.of_list(@earlier_legs.size, leg_size)
}

pub inline fn Trail.add(edit self, step: Step) {
  claim @end() > (old self).end() and (old self).step_at((old self).end()) is none
  claim every start: Int {
    @step_at(start)
      == if start == (old self).end() { some(step) } else { (old self).step_at(start) }
  }

  if @tape.end - @leg.start >= leg_bits or not @tape.has_room(step_room) { @make_room() }
  spec before = self
  put_step(edit @tape, @last, step)
  @added = proof_only(
    @added.with_entry(before.tape.end, Added {
      step,
      last: @last,
      end: @tape.end,
      leg: @earlier_legs.size,
    })
  )
  @last = step
  @leg.times = Period {
    first: min(@leg.times.first, step.time),
    last: max(@leg.times.last, step.time),
  }

  // The older steps are still on the tape, and the new one follows on from the last of them.
  prove every start: Int {
    if before.added.get(start) is some(added) {
      has_step(@tape, start, added.end, added.last, added.step)
    }
  }

  prove @added.get(before.tape.end) is some(added) and @is_written(before.tape.end, added)
  prove every start: Int {
    if before.added.get(start) is some(added) { @is_written(start, added) }
  }
}

fn Trail.make_room(edit self) {
  claim @tape.end == old @tape.end and @tape.end - @leg.start < leg_bits
  claim identical(@added, old @added)

  if @tape.end - @leg.start >= leg_bits {
    @earlier_legs.push(replace(edit @leg, Leg { start: @tape.end }))
    @last = Step {}
  }

  if not @tape.has_room(step_room) { @tape.grow(step_room) }
}

fn jumps(last: Step, step: Step) -> Bool {
  step.chunk != last.chunk or step.entry != last.entry + 1
}

inline fn put_step(edit bits: Tape, last: Step, step: Step) {
  claim bits.extends(old bits) and has_step(bits, old bits.end, bits.end, last, step)

  // The difference wraps, and wraps back when it's read, so that any time can follow any other.
  bits.put_flagged(jumps(last, step), step.time -% last.time)
  if jumps(last, step) {
    bits.put(step.chunk - last.chunk)
    bits.put(step.entry - last.entry)
  }
}

inline fn read_step(bits: Tape, edit at: Size, edit step: Step) {
  claim every added: Added {
    if has_step(bits, old at, added.end, old step, added.step) {
      step == added.step and at == added.end
    }
  }

  is_jump = bits.read_flag(edit at)
  step.time +%= bits.read(edit at)
  if is_jump {
    step.chunk += bits.read(edit at)
    step.entry += bits.read(edit at)
  } else {
    step.entry += 1
  }
}

// The steps of a leg that start at the bits start..end.
pub type Stretch { pub readonly start: Size, pub readonly end: Size }

pub spec fn Stretch.has(self, at: Int) -> Bool { @start <= at < @end }

// Returns the legs that may have steps in a period, as far as those start before `end`.
pub fn Trail.legs_during(self, period: Period, end: Size) -> List<Stretch> {
  require end <= @end()
  claim every stretch in result { @can_read(stretch) and stretch.end <= end }
  claim every start in 0..end {
    if @step_at(start) is some(step) and period.has(step.time) {
      any stretch in result { stretch.has(start) }
    }
  }

  var found = List<Stretch>()
  for number in 0..@earlier_legs.size + 1 {
    invariant every stretch in found { @can_read(stretch) and stretch.end <= end }
    invariant every start in 0..end {
      if @added.get(start) is some(added) and added.leg < number and period.has(added.step.time) {
        any stretch in found { stretch.has(start) }
      }
    }

    leg = @earlier_legs.get(number) else @leg
    if leg.times.meets(period) and leg.start < end {
      found.push(Stretch { start: leg.start, end: min(leg.start + leg_bits, end) })
    }
  }

  found
}

// Calls visit with where each step of a leg starts, and with the step.
pub inline fn Trail.each_step(self, leg: Stretch, visit: fn(Step, Int)) {
  proved require @can_read(leg)

  var at = leg.start, step = Step {}
  while at < leg.end {
    invariant at >= leg.end
      or @added.get(at) is some(added)
        and added.last == step
        and @leg_number(added.leg).start == leg.start

    start = at
    read_step(@tape, edit at, edit step)
    prove @step_at(start) == step and every other in start + 1..at { @step_at(other) is none }
    visit(step, start)
  }
}

const cache_size = 1024

// Every player's trail. A small cache in front of the Map saves the hashing.
pub type Trails {
  trails: List<(Player, Trail)> = [],
  numbers: Map<Player, u32> = Map(),
  cache: Box<[u32; cache_size]> = Box.of([0; cache_size]),
}
  claim every player: Player {
    if @numbers.get(player) is some(number) {
      number < @trails.size and @trails[number].0 == player
    }
  }
  claim every number in 0..@trails.size {
    @numbers.get(@trails[number].0) is some(found) and found == number
  }

pub spec fn Trails.step_at(self, player: Player, start: Int) -> Step? {
  (try @get(player)).step_at(start)
}

pub spec fn Trails.end(self, player: Player) -> Int { @get(player)?.end() else 0 }

pub proof fn steps_are_before_end(trails: Trails) {
  claim every player: Player {
    every start: Int {
      trails.step_at(player, start) is none or 0 <= start < trails.end(player)
    }
  }
}

pub fn Trails.new() -> Trails { Trails {} }

pub fn Trails.get(self, player: Player) -> read Trail? { @trails[try @numbers.get(player)].1 }

pub inline fn Trails.add(edit self, player: Player, step: Step) {
  claim every other: Player { @end(other) >= (old self).end(other) }

  // The step goes at the end of its own player's trail, whatever is in the cache.
  claim every other: Player {
    every start: Int {
      @step_at(other, start)
        == if other == player and start == (old self).end(player) {
          some(step)
        } else {
          (old self).step_at(other, start)
        }
    }
  }

  var number = @cache[cache_line(player)]
  if number >= @trails.size or @trails[number].0 != player { number = @cache_and_add(player) }
  @trails[number].1.add(step)
}

fn cache_line(player: Player) -> Int { Int((player *% 0x9e37_79b1) >> 22) }

fn Trails.cache_and_add(edit self, player: Player) -> u32 {
  claim @numbers.get(player) == result
    and every other: Player { @end(other) == (old self).end(other) }
  claim every other: Player {
    every start: Int { @step_at(other, start) == (old self).step_at(other, start) }
  }

  number = @numbers.get_or_insert(player, u32(@trails.size))
  if number == @trails.size { @trails.push((player, Trail.new())) }
  @cache[cache_line(player)] = number
  number
}

// The bytes that they take, apart from the cache.
pub fn Trails.allocated(self) -> Size {
  footprint.of_list(@trails.size, trail_size)
    + footprint.of_map(@numbers.size, number_size)
    + @trails.sum(((_, trail)) => trail.allocated())
}

// Appends them to a full save.
pub fn Trails.put_saved(self, edit out: List<u8>) {
  leb128.put(edit out, u64(@trails.size))
  for (player, trail) in @trails {
    leb128.put(edit out, player)
    trail.tape.put_saved(edit out)
  }
}

pub fn read_saved(edit reader: Reader) -> List<SavedTrail> {
  List.filled_by(reader.size(), _ => {
    player = Player(reader.varint())
    (steps, end) = tape.read_saved(edit reader)
    SavedTrail { player, tape: steps, end }
  })
}

// Goes through a trail in a full save. Nothing is proved of its steps.
pub type SavedTrail {
  pub readonly player: Player,
  tape: Tape,
  pub readonly end: Size,

  // The step that it's at, and the bits where that step, the next one and their leg start.
  pub readonly step: Step = Step {},
  pub readonly start: Size = 0,
  next_start: Size = 0,
  leg_start: Size = 0,
}

// Goes to the first step.
pub fn SavedTrail.rewind(edit self) {
  (@step, @next_start, @leg_start) = (Step {}, 0, 0)
  @advance()
}

pub inline fn SavedTrail.advance(edit self) {
  @start = @next_start
  if @start >= @end { return }
  if @start - @leg_start >= leg_bits { (@step, @leg_start) = (Step {}, @start) }
  read_step(@tape, edit @next_start, edit @step)
}
