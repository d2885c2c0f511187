import random

// Writes the steps, and expects to read back those of the first `count` that are in a period.
fn expect_read_back(steps: [Step], period: Period, count: Size) {
  var trail = Trail.new(), starts = List<Size>(), found = List<(Step, Size)>()
  for step in steps {
    starts.push(trail.end())
    trail.add(step)
  }

  for leg in trail.legs_during(period, starts.get(count) else trail.end()) {
    trail.each_step(leg, (step, start) => if period.has(step.time) { found.push((step, start)) })
  }

  written = List.filled_by(min(count, steps.size), i => (steps[i], starts[i]))
  expect found == written.filter(((step, _)) => period.first <= step.time <= period.last)
}

test "any steps read back" (steps: List<(Int, u32, u32)>, period: Period, count: u8) {
  expect_read_back(steps.map(((time, chunk, entry)) => Step { time, chunk, entry }), period, count)
}

test "a long trail gives just the steps of a period" (seed: Int) {
  var rng = random.new(seed), step = Step {}
  steps = List.filled_by(3000, _ => {
    step.time += rng.between(-20, 100)
    step.entry += 1
    if rng.below(4) == 0 {
      step = Step { ..step, chunk: rng.below(3), entry: rng.below(1 << 40) }
    }

    step
  })

  period = Period { first: steps[rng.below(3000)].time, last: steps[rng.below(3000)].time }
  expect_read_back(steps, period, rng.below(4000))
}

test "any time can follow any other" {
  times = [Int.max_value(), Int.min_value(), 0, Int.min_value(), Int.max_value(), -1].repeat(20)
  steps =
    List.filled_by(times.size, i => Step { time: times[i], chunk: (i % 2) << 32, entry: i << 40 })
  expect_read_back(steps, Period.always(), steps.size)
}

test "a number of any width reads back" {
  times = List.filled_by(63, width => 1 << width).flat_map(time => [0, time - 1, 0, time, 0, -time])
  expect_read_back(times.map(time => Step { time }), Period.always(), times.size)
}

test "players who share a line of the cache keep their own trails" {
  var trails = Trails.new()
  for time in 0..3 * cache_size * 2 { trails.add(Player(time % (3 * cache_size)), Step { time }) }
  expect trails.get(3 * cache_size) is none
  for player in 0..3 * cache_size {
    trail = try trails.get(Player(player))
    var times = List<Int>()
    for leg in trail.legs_during(Period.always(), trail.end()) {
      trail.each_step(leg, (step, _) => times.push(step.time))
    }

    expect times == [player, player + 3 * cache_size]
  }
}
