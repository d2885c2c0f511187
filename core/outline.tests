import random
import ./patch { Patch }
import ./planes { Code }
import ./samples { any_row, choice_of, whole }
import ./unproved

// Entries are in a few rows of cells, so that many pages have nothing in the row that's wanted.
fn add_entry(edit journal: Journal, edit rng: random.Rng) -> Size {
  bounds = any_row(edit rng, 3)
  if rng.chance(0.5) {
    return journal.add_placement(bounds.corners().1, 0, 1, unproved.entry())
  }

  journal.add_patch(Patch { bounds, body: patch.plain(0, Code.wrap(rng.next())) }, unproved.entry())
}

test "a search by an outline misses no entry that may stand" (seed: Int) {
  var rng = random.new(seed), journal = Journal.new(), outline = Outline.new()
  var entries = List<Size>()
  for _ in 0..20 {
    for _ in 0..rng.below(page_size) { entries.push(add_entry(edit journal, edit rng)) }

    // Nearly all of a stretch is hidden, or a few of its entries are brought back.
    is_undo = rng.below(3) > 0
    chosen = entries[rng.below(entries.size + 1)..].filter(_ => rng.chance(0.005) != is_undo)
    direction: Direction = if is_undo { :undo } else { :reversal }
    choice = choice_of(0, chosen, whole)
    _ = outline.mark(edit journal, Store.new(), choice, direction, unproved.key(), unproved.turn())
    cells = any_row(edit rng, 3).mask()
    start = rng.below(journal.end() / 2 + 1)
    may_stand = entries.filter(at => {
      head = journal.head(at)
      at >= start and not head.is_hidden() and not head.bounds().mask().common(cells).is_empty()
    })

    var found = List<Size>(), end = journal.end()
    while outline.find_unhidden(journal, start, end, cells) is some(at) {
      head = journal.head(at)
      expect start <= at < end and not head.is_hidden()
      if not head.bounds().mask().common(cells).is_empty() { found.push(at) }
      end = at + 1 - head.words()
    }

    expect found.reversed() == may_stand
  }
}
