import ./omission { UndoId }

// Small numbers make ties, and let an entry often be inside an undo.
type Small = Int where -4 <= it <= 4

data Spot { x: Small, y: Small, z: Small }
data Sketch { first: Small, last: Small, a: Spot, b: Spot, is_endless: Bool, trail_end: u8 }

fn Spot.cell(self) -> Cell { Cell { x: i32(@x), y: i32(@y), z: i32(@z) } }

fn Sketch.omission(self) -> Omission {
  period = Period { first: @first, last: if @is_endless { Int.max_value() } else { @last } }
  region = if @a == @b { Region.everywhere() } else { Region.new(@a.cell(), @b.cell()) }
  Omission {
    undo: UndoId(0),
    selection: Selection { player: 0, period, region },
    order: :by_age,
    trail_end: @trail_end,
  }
}

fn query_at(time: Int, step_start: Size, cell: Cell) -> Query {
  Query { step: Step { time }, step_start, low: cell, high: cell }
}

test "bundles hide just what one of their undos does" (
  sketches: List<Sketch>,
  time: Small,
  start: u8,
  spot: Spot,
) {
  // Copies make enough undos to halve, and each sample is a corner of one.
  undos = List.filled(each(1, 30), sketches.map(sketch => sketch.omission())).flatten()
  samples = undos.map(undo => query_at(undo.selection.period.first, 0, undo.selection.region.low))
  cell = spot.cell()
  expect Rivals.new(undos, samples.first_items(each(0, 5, 1000))).hide(query_at(time, start, cell))
    == undos.any(undo => undo.hides(Step { time }, start, cell, cell))
}
