// How a trail's tape and legs hold the steps that were added.

part of trail

// A step, the one that it's written as a change from, the bit after it, and its leg's number.
spec data Added { step: Step, last: Step, end: Int, leg: Int }

spec fn has_step(bits: Tape, start: Int, end: Int, last: Step, step: Step) -> Bool {
  (time, chunk, entry) = (step.time -% last.time, step.chunk - last.chunk, step.entry - last.entry)
  after_time = start + 1 + tape.size_of(time)
  after_chunk = after_time + tape.size_of(chunk)
  0 <= start
    and end <= bits.end
    and bits.bit(start) == jumps(last, step)
    and bits.has_number(start + 1, time)
    and if jumps(last, step) {
      bits.has_number(after_time, chunk)
        and bits.has_number(after_chunk, entry)
        and end == after_chunk + tape.size_of(entry)
    } else {
      end == after_time
    }
}

spec fn Trail.leg_number(self, number: Int) -> Leg { @earlier_legs.get(number) else @leg }

// A step is on the tape and in its leg, and the next one follows on from it.
spec fn Trail.is_written(self, start: Int, added: Added) -> Bool {
  leg = @leg_number(added.leg)
  has_step(@tape, start, added.end, added.last, added.step)
    and 0 <= added.leg <= @earlier_legs.size
    and leg.start <= start < leg.start + leg_bits
    and leg.times.has(added.step.time)
    and (every other in start + 1..added.end { not @added.has(other) })
    and if added.end >= leg.start + leg_bits {
      true
    } else if added.end == @tape.end {
      added.leg == @earlier_legs.size and @last == added.step
    } else {
      @added.get(added.end) is some(next) and next.last == added.step and next.leg == added.leg
    }
}

spec fn Trail.starts_afresh(self, number: Int) -> Bool {
  start = @leg_number(number).start
  start == @tape.end and number == @earlier_legs.size
    or @added.get(start) is some(first) and first.last == Step {} and first.leg == number
}

pub spec fn Trail.can_read(self, stretch: Stretch) -> Bool {
  stretch.end <= min(stretch.start + leg_bits, @tape.end)
    and @added.get(stretch.start) is some(first)
    and first.last == Step {}
    and @leg_number(first.leg).start == stretch.start
}
