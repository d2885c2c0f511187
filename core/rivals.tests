import ./omission { UndoId }

// Small numbers make ties, and let an entry often be inside an undo.
type Small = Int where -4 <= it <= 4

data Spot { x: Small, y: Small, z: Small }
data Sketch { first: Small, last: Small, a: Spot, b: Spot, is_endless: Bool, trail_end: u8 }

fn Spot.cell(self) -> Cell { Cell { x: i32(@x), y: i32(@y), z: i32(@z) } }

fn Sketch.omission(self) -> Omission {
  period = Period { first: @first, last: if @is_endless { Int.max_value() } else { @last } }
  region = if @a == @b { Region.everywhere() } else { Region.new(@a.cell(), @b.cell()) }
  Omission {
    undo: UndoId(0),
    selection: Selection { player: 0, period, region },
    order: :by_age,
    trail_end: @trail_end,
  }
}

test "bundles hide just what one of their undos does" (
  sketches: List<Sketch>,
  time: Small,
  start: u8,
  spot: Spot,
) {
  undos = sketches.map(sketch => sketch.omission())
  (step, cell) = (Step { time }, spot.cell())
  expect Rivals.new(undos, max_bundles: each(0, 1, 3, 1000)).hide(step, start, cell, cell)
    == undos.any(undo => undo.hides(step, start, cell, cell))
}
