// A busy host's month. It prints a checksum of every answer that the
// package gave, and logs where the time went.
//
//   stet build bench/month.stet -o tmp/month && tmp/month [crowded] [restarted] [saved]
//
// With `restarted` the host autosaves, and is restarted twice, which mustn't change an answer. With
// `saved` it saves and loads at the month's end, and fails if that takes longer than it should.

import buildundo { Block, Cell, Changes, Period, Player, Region, Selection, Stamp, UndoId, World }
import bytes
import random
import ../test/support/cells { at }
import ../test/support/checks { best_time, check }

const builder_count = 200
const ticks_a_day = 20 * 60 * 60 * 24
const days = 30

// The month is made of rounds. Each has some placements and reads, and then one fill.
const rounds = 20_000
const placements_a_round = 500
const ticks_a_round = days * ticks_a_day / rounds

const air: Block = 0
const stone: Block = 1
const dirt: Block = 2
const grass: Block = 3
const ore: Block = 4

// Builders use this many kinds of block, including those of the terrain.
const kinds = 40

fn scatter(cell: Cell) -> u32 {
  hash = u32.wrap(cell.x) *% 0x9e37_79b1
    +% u32.wrap(cell.y) *% 0x85eb_ca6b
    +% u32.wrap(cell.z) *% 0xc2b2_ae35
  ((hash ^ (hash >> 15)) *% 0x2c1b_3c6d) >> 16
}

// Rolling hills, with ore in one cell of the stone in 64.
fn terrain(cell: Cell) -> Block {
  height = 24 + ((cell.x & 127) - 64).abs() / 8 + ((cell.z & 255) - 128).abs() / 8
  if cell.y > height { return air }
  if cell.y == height { return grass }
  if cell.y > height - 4 { return dirt }
  if scatter(cell) % 64 == 0 { ore } else { stone }
}

// Where a builder can be working: a square of ground, and the air above it.
data Site { x: Int, z: Int, width: Int }

const town = Site { x: 448, z: 448, width: 128 }
const plot = Site { x: 300, z: 700, width: 30 }

data Builder {
  home: Site,
  arrival: Int,
  departure: Int,
  cell: Cell,
  block: Block,

  // The times of the last few edits, in a ring.
  recent: [Int; 8] = [0; 8],
  edits: Int = 0,
}

table Part {
  terrain
  placements_and_reads
  fills
  huge_fills
  drawings
  previews
  undos
  small_undos
  reversals
  listing
  saving
  loading
}

type Host {
  // In a crowded month everyone stays throughout, and moves to another spot far more often.
  is_crowded: Bool,
  world: World = World.new(),
  rng: random.Rng = random.new(1),
  builders: List<Builder> = [],
  online: List<Int> = [],
  now: Int = 0,
  to_reverse: List<UndoId> = [],
  pieces: List<List<u8>> = [],
  checksum: u64 = 0,
  listed: Int = 0,
  spent: [Duration; 12] = [0s; 12],
  lap_start: MonotonicTime,
}

// Charges the time since the last call to one part of the load.
fn Host.lap(edit self, part: Part) {
  now = Clock.monotonic()
  @spent[Int(part)] += now - @lap_start
  @lap_start = now
}

fn Host.note(edit self, answer: Int) { @checksum = @checksum *% 31 +% u64.wrap(answer) }

fn Host.cell_in(edit self, site: Site) -> Cell {
  at(site.x + @rng.below(site.width), 28 + @rng.below(28), site.z + @rng.below(site.width))
}

fn Host.add_builders(edit self) {
  for i in 0..builder_count {
    home = Site { x: @rng.below(1024 - 96), z: @rng.below(1024 - 96), width: 96 }
    stay = if @is_crowded or i < 10 { days } else { @rng.between(3, days) }
    arrival = @rng.between(0, days - stay) * ticks_a_day
    departure = arrival + stay * ticks_a_day
    @builders.push(Builder { home, arrival, departure, cell: @cell_in(home), block: stone })
  }
}

// Every three hours, about a third of those who are staying come online.
fn Host.change_shift(edit self) {
  @online.clear()
  for i, builder in @builders {
    is_staying = builder.arrival <= @now < builder.departure
    if is_staying and (@is_crowded or i == 0 or @rng.below(3) == 0) { @online.push(i) }
  }
}

fn Host.anyone(edit self) -> Int { @online[@rng.below(@online.size)] }

inline fn Host.stamp(edit self, who: Int) -> Stamp {
  edit builder = @builders[who]
  builder.recent[builder.edits & 7] = @now
  builder.edits += 1
  Stamp { player: Player(who), time: @now }
}

// Moves a builder to a new spot: in the town, on the plot or near home.
fn Host.wander(edit self, who: Int) {
  choice = @rng.below(100)
  site = if choice < 35 { town } else if choice < 40 { plot } else { @builders[who].home }
  @builders[who].cell = @cell_in(site)
  @builders[who].block = Block(@rng.below(kinds))
}

const steps: [[i32; 3]; 8] = [
  [1, 0, 0],
  [-1, 0, 0],
  [0, 0, 1],
  [0, 0, -1],
  [0, 1, 0],
  [0, -1, 0],
  [1, 0, 1],
  [-1, 0, -1],
]

// One placement and two reads. Their choices all come from one random number, to keep this cheap.
inline fn Host.place_and_read(edit self) {
  dice = @rng.next()
  who = @online[Int(((dice & 0xffff) * u64(@online.size)) >> 16)]
  if (dice >> 16) & 0xff < (if @is_crowded { 40 } else { 5 }) { @wander(who) }
  step = steps[Int((dice >> 24) & 7)]
  last = @builders[who].cell
  cell = Cell { x: last.x + step[0], y: last.y + step[1], z: last.z + step[2] }
  @builders[who].cell = cell
  block = if (dice >> 27) & 7 == 0 { air } else { @builders[who].block }
  @world.place(@stamp(who), cell, block)
  @note(
    Int(@world.block_at(near(cell, dice >> 32))) << 16 | @world.block_at(near(cell, dice >> 48))
  )
}

inline fn near(cell: Cell, dice: u64) -> Cell {
  Cell {
    x: cell.x + i32(dice & 15) - 8,
    y: cell.y + i32((dice >> 4) & 15) - 8,
    z: cell.z + i32((dice >> 8) & 15) - 8,
  }
}

fn around(centre: Cell, x: Int, y: Int, z: Int) -> Region {
  low = at(centre.x - x / 2, centre.y - y / 2, centre.z - z / 2)
  Region.new(low, at(low.x + x - 1, low.y + y - 1, low.z + z - 1))
}

fn Host.box_at(edit self, who: Int) -> Region {
  around(@builders[who].cell, @rng.between(5, 60), @rng.between(5, 60), @rng.between(5, 60))
}

fn Host.fill(edit self) {
  who = @anyone()
  block = if @rng.below(4) == 0 { air } else { Block(@rng.below(kinds)) }
  @note(@world.fill(@stamp(who), @box_at(who), block))
  @lap(:fills)
}

fn Host.sphere(edit self) {
  who = @anyone()
  (centre, side, block) = (@builders[who].cell, @rng.between(5, 60), Block(@rng.below(kinds)))
  @note(@world.draw(@stamp(who), around(centre, side, side, side), (cell, _) => {
    (x, y, z) = (Int(cell.x) - centre.x, Int(cell.y) - centre.y, Int(cell.z) - centre.z)
    if 4 * (x * x + y * y + z * z) <= side * side { block } else { none }
  }))

  @lap(:drawings)
}

fn Host.paste(edit self) {
  who = @anyone()
  count = u32(@rng.between(2, 20))
  first = u32(@rng.below(kinds - 20))
  @note(@world.draw(@stamp(who), @box_at(who), (cell, _) => {
    Block(first + ((scatter(cell) * count) >> 16))
  }))

  @lap(:drawings)
}

// Someone floods the sky, or the whole map. The host undoes a flood of the map straight away.
fn Host.huge_fill(edit self, number: Int) {
  who = @anyone()
  bottom = if number == 1 { 0 } else { 64 }
  region = Region.new(at(0, bottom, 0), at(1023, bottom + 99 + 10 * number, 1023))
  @now += 1
  @note(@world.fill(@stamp(who), region, if number == 2 { air } else { 9 }))
  @lap(:huge_fills)
  if number != 1 { return }
  undo = @world.undo(Selection { player: Player(who), period: Period { first: @now, last: @now } })
  @lap(:undos)
  @list(undo.changes)
}

// Goes through every change, as a host would to tell its clients. The sum depends on their order.
fn Host.list(edit self, changes: Changes) {
  var sum = u64(0), sum_of_sums = u64(0)
  changes.each((cell, before, after) => {
    sum +%= u64.wrap(Int(cell.x) + (Int(cell.y) << 12) + (Int(cell.z) << 20))
      +% (u64(before) << 32 | u64(after) << 48)
    sum_of_sums +%= sum
  })

  @note(Int.wrap(sum_of_sums) ^ changes.count)
  @listed += changes.count
  @lap(:listing)
}

// One undo in ten is reversed, either at once or later.
fn Host.undo(edit self, selection: Selection, part: Part) {
  undo = @world.undo(selection)
  @lap(part)
  @list(undo.changes)
  match @rng.below(20) {
    0 => @reverse(undo.id)
    1 => @to_reverse.push(undo.id)
    else => {}
  }
}

fn Host.reverse(edit self, id: UndoId) {
  changes = @world.reverse_undo(id) catch _ { panic("each undo is reversed once") }
  @lap(:reversals)
  @list(changes)
}

// Previews and undoes a builder's whole stay, or six hours of it.
fn Host.moderate(edit self, number: Int) {
  who = @anyone()
  builder = @builders[who]
  last = if @rng.below(2) == 0 { @now } else { @rng.between(builder.arrival, @now) }
  afternoon = Period { first: last - ticks_a_day / 4, last }
  site = if @rng.below(2) == 0 { town } else { builder.home }
  centre = at(site.x + site.width / 2, 32, site.z + site.width / 2)
  selection = Selection {
    player: Player(who),
    period: if number % 2 == 0 { afternoon } else { Period.always() },
    region: if number % 4 < 2 { Region.everywhere() } else { around(centre, 200, 200, 200) },
  }

  @note(@world.preview(selection).count)
  @lap(:previews)
  @undo(selection, :undos)
}

// Undoes a builder's last few edits. Every third time, they've just been made on the plot.
fn Host.take_back(edit self, number: Int) {
  who = @anyone()
  edits = @rng.between(1, 8)
  var region = Region.everywhere()
  if number % 3 == 0 {
    region = Region.new(at(plot.x, 0, plot.z), at(plot.x + 29, 63, plot.z + 29))
    for _ in 0..edits {
      @now += 1
      cell = @cell_in(plot)
      if @rng.below(8) == 0 {
        @note(@world.fill(@stamp(who), around(cell, 8, 8, 8), Block(@rng.below(kinds))))
      } else {
        @world.place(@stamp(who), cell, Block(@rng.below(kinds)))
      }
    }
  }

  first = @builders[who].recent[(@builders[who].edits - edits) & 7]
  selection = Selection { player: Player(who), period: Period { first, last: @now }, region }
  @undo(selection, :small_undos)
}

// Spreads so many events evenly through the month, and returns the number of this round's, if any.
fn due(round: Int, events: Int) -> Int? {
  number = (round * events + rounds / 2) / rounds
  if ((round + 1) * events + rounds / 2) / rounds > number { number } else { none }
}

fn Host.run_round(edit self, round: Int) {
  @now = round * ticks_a_round
  if round == 0 or due(round, days * 8) is not none { @change_shift() }
  for _ in 0..placements_a_round {
    @now += 5
    @place_and_read()
  }

  @lap(:placements_and_reads)
  @fill()
  if due(round, 2000) is some(number) {
    if number % 2 == 0 { @sphere() } else { @paste() }
  }

  if due(round, 3) is some(number) { @huge_fill(number) }
  if due(round, 300) is some(number) { @moderate(number) }
  if due(round, 3000) is some(number) { @take_back(number) }
  if @to_reverse.size > 10 { @reverse(@to_reverse.remove(@rng.below(@to_reverse.size))) }
}

// There's an update after each round, and a full save three times a month. One restart comes
// straight after a full save, and one after many updates.
fn Host.autosave(edit self, round: Int) {
  if round % (rounds / 3 + 1) == 0 {
    @pieces = [@world.take_full_save()]
  } else {
    @pieces.push(@world.take_update())
  }

  @lap(:saving)
  if round == rounds / 3 + 1 or round == rounds * 5 / 6 { @world = World.load(@pieces) }
  @lap(:loading)
}

fn Host.check_saving(edit self, month: Duration) {
  in_memory = bytes.memory_size(@world) else panic("a world can be measured")
  saving = best_time("a full save", () => { @pieces = [@world.take_full_save()] })
  var loaded = World.new()
  loading = best_time("its load", () => { loaded = World.load(@pieces) })
  loaded_memory = bytes.memory_size(loaded) else panic("a world can be measured")
  Log.line(
    "the save takes {@pieces[0].size / 1_000_000} MB, and the world {in_memory / 1_000_000} MB"
  )
  Log.line("the loaded world takes {loaded_memory / 1_000_000} MB")
  check(
    saving <= month and loading <= month,
    "a save and a load each take no longer than the month",
  )
  check(@pieces[0].size <= in_memory, "a full save is no larger than the world")
  check(10 * loaded_memory <= 11 * in_memory, "a loaded world is about as small")
  check(4 * loaded.history_bytes() <= 5 * @world.history_bytes(), "so is its history")

  updating = best_time("1,000 placements and their update", () => {
    for _ in 0..1000 { @place_and_read() }
    @pieces.push(@world.take_update())
  })

  Log.line("the update takes {@pieces[1].size} bytes")
  check(updating < 20ms, "an update takes under 20 ms")
}

fn main() {
  start = Clock.monotonic()
  var host = Host { is_crowded: Env.args().has("crowded"), lap_start: start }
  host.add_builders()
  host.world.lay_terrain(Region.new(at(0, 0, 0), at(1023, 63, 1023)), terrain)
  host.lap(:terrain)
  is_restarted = Env.args().has("restarted")
  for round in 0..rounds {
    host.run_round(round)
    if is_restarted { host.autosave(round) }
  }

  for id in host.to_reverse.take() { host.reverse(id) }

  Console.print("{host.listed.with_commas()} changes listed, checksum {host.checksum.hex(16)}")
  for part in Part.all { Log.line("{part}: {host.spent[Int(part)].ms()} ms") }
  total = Clock.monotonic() - start
  Log.line("total: {total.ms()} ms")
  Log.line("history: {host.world.history_bytes() / 1_000_000} MB")
  if Env.args().has("saved") { host.check_saving(total) }
}
