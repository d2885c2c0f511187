// Puts the entries of a full save in an order in which they can be recorded again.
//
// History doesn't keep the order of all edits, but only each player's and each chunk's. So a
// player's next step waits for the entries before it in its chunk, and those wait for their own
// players' earlier steps. Nothing is taken until it's needed. An undo that's made again then finds
// no entry that it didn't find the first time, so it leaves no more behind. It can still be
// slower, since it may lack the later work, or the undos since reversed, that once cut its sweep
// short.

import ./trail { Player, SavedTrail, Step }

// A trail's place in `trails`.
type Owner = u32

// The owner of the words of a patch's body.
const nobody = Owner.max_value()

pub type Schedule {
  trails: List<SavedTrail>,
  numbers: Map<Player, Owner>,

  // The owner of each word of every journal, and for each chunk, the first that's still to come.
  owners: List<Owner>,
  coming: List<Size>,
  steps_left: Size,

  // Trails whose next steps are needed. Each is held up by the one after it.
  waiting: List<Owner> = [],
}

pub fn Schedule.new(take trails: List<SavedTrail>, journal_ends: [Size]) -> Schedule {
  var coming = List<Size>(), total: Size = 0, numbers = Map<Player, Owner>()
  for end in journal_ends {
    coming.push(total)
    total += end
  }

  var owners = List.filled(total, nobody), steps_left: Size = 0
  for number, edit trail in trails {
    numbers[trail.player] = Owner(number)
    trail.rewind()
    while trail.start < trail.end {
      owners[coming[trail.step.chunk] + trail.step.entry] = Owner(number)
      steps_left += 1
      trail.advance()
    }

    trail.rewind()
  }

  Schedule { trails, numbers, owners, coming, steps_left }
}

// Calls visit with a player's steps that start before `end`, and with those that they wait for. No
// step is given twice.
pub inline fn Schedule.run_until(edit self, player: Player, end: Size, visit: fn(Player, Step)) {
  first = @numbers.get(player) else return
  while @trails[first].start < end {
    decreases @steps_left

    (taker, step) = @take_toward(first)
    @steps_left -= 1
    visit(taker, step)
  }
}

// Each player, with the end of that player's trail.
pub fn Schedule.ends(self) -> List<(Player, Size)> {
  @trails.map(trail => (trail.player, trail.end))
}

// Takes a trail's next step, or else one that holds it up.
inline fn Schedule.take_toward(edit self, first: Owner) -> (Player, Step) {
  var number = @waiting.pop() else first
  loop {
    decreases @trails.size - @waiting.size

    edit at = @coming[@trails[number].step.chunk]
    while @owners[at] == nobody {
      decreases @owners.size - at

      at += 1
    }

    if @owners[at] == number {
      at += 1
      break
    }

    if @waiting.size >= @trails.size { panic("no trail waits for itself") }
    @waiting.push(number)
    number = @owners[at]
  }

  edit trail = @trails[number]
  step = trail.step
  trail.advance()
  @owners.prefetch(@coming[trail.step.chunk])
  (trail.player, step)
}
