import random
import ./reader { Reader }
import ./trail { Trails }

// Steps in the order that they were made. Each one's time is its place in that order.
type Record { made: List<(Player, Step)> = [], trails: Trails = Trails.new(), ends: List<Size> }

fn Record.add(edit self, player: Player, chunk: Size, words: Size) {
  @ends[chunk] += words
  step = Step { time: @made.size, chunk, entry: @ends[chunk] - 1 }
  @trails.add(player, step)
  @made.push((player, step))
}

fn Record.schedule(self) -> Schedule {
  var bytes = List<u8>()
  @trails.put_saved(edit bytes)
  var reader = Reader.new(bytes)
  trails = trail.read_saved(edit reader)
  expect reader.remaining() == 0
  Schedule.new(trails, @ends)
}

test "each step is given once, in its player's and its chunk's order, and never too soon" (
  seed: Int,
) {
  var rng = random.new(seed), stops = List<(Player, Size, Size)>()
  (players, chunks) = (rng.between(1, 6), rng.between(1, 9))
  var record = Record { ends: List.filled(chunks, Size(0)) }
  for _ in 0..rng.below(2000) {
    player = Player(rng.below(players) * 1000)
    if rng.below(50) == 0 {
      stops.push((player, record.trails.get(player)?.end() else 0, record.made.size))
    }

    record.add(player, rng.below(chunks), [1, 1, 3][rng.below(3)])
  }

  var schedule = record.schedule(), given = List<(Player, Step)>()
  for (player, end, made_by_then) in stops {
    schedule.run_until(player, end, (taker, step) => {
      expect step.time < made_by_then
      given.push((taker, step))
    })

    expect given.count(((taker, _)) => taker == player)
      == record.made[..made_by_then].count(((taker, _)) => taker == player)
  }

  for (player, end) in schedule.ends() {
    schedule.run_until(player, end, (taker, step) => given.push((taker, step)))
  }

  expect given.sorted_by(((player, _)) => player) == record.made.sorted_by(((player, _)) => player)
  expect given.sorted_by(((_, step)) => step.chunk)
    == record.made.sorted_by(((_, step)) => step.chunk)
}

test "a step can wait for a long line of other players" {
  var record = Record { ends: List.filled(5001, Size(0)) }, count = 0
  for player in 0..5000 {
    for chunk in [player, player + 1] { record.add(Player(player), chunk, 1) }
  }

  var schedule = record.schedule()
  schedule.run_until(4999, schedule.ends()[4999].1, (_, step) => {
    expect step.time == count
    count += 1
  })

  expect count == 10_000
}
