// Goes back through a journal to find the entries on some cells.

part of journal

// Returns the last entry in start..end that's a patch, or a placement on one of some cells.
pub inline fn Journal.find_last(self, start: Size, end: Size, cells: Mask) -> Size? {
  proved require @is_boundary(end)
  claim if result is some(at) {
    start <= at < end and @entries.has(at) and (@head(at).is_patch() or cells.has(@head(at).slot()))
  }

  claim every at in (result else start - 1) + 1..end {
    if @entries.get(at) is some(entry) {
      every slot: Slot { not (cells.has(slot) and entry.change.cells.has(slot)) }
    }
  }

  found = try @words[start..end].find_last_where(bits => {
    head = Head { bits }
    head.is_patch() or cells.has(head.slot())
  })

  proof follows_placements(self, start + found, end)
  start + found
}

// Does the same, but passes over the entries that are hidden.
pub inline fn Journal.find_unhidden(self, start: Size, end: Size, cells: Mask) -> Size? {
  proved require @is_boundary(end)
  claim @skips_nothing_standing(result, start, end, cells)

  var at = end
  while at > start {
    invariant 0 <= at <= end and @is_boundary(at) and @skips_nothing_standing(none, at, end, cells)
    decreases at

    // This doesn't use `start_of`, since with a branch for each size, reading the next head doesn't
    // have to wait for this one.
    head = @head(at - 1)
    if head.is_patch() {
      if not head.is_hidden() { return at - 1 }
      at -= patch_words
    } else {
      if cells.has(head.slot()) and not head.is_hidden() { return at - 1 }
      at -= 1
    }
  }

  none
}

// Returns the entries in start..end that may have touched some cells, newest first.
pub fn Journal.entries_on(self, start: Size, end: Size, cells: Mask) -> List<Size> {
  proved require @is_boundary(end)
  claim @are_newest_first(result) and every at in result { start <= at < end }
  claim every at in start..end {
    every slot: Slot {
      result.has(at) or not (cells.has(slot) and @touches(at, slot))
    }
  }

  var found = List<Size>(), at = end
  while start < at and @find_last(start, at, cells) is some(entry) {
    invariant 0 <= at <= end and @is_boundary(at)
    invariant every later in at..end {
      every slot: Slot {
        found.has(later) or not (cells.has(slot) and @touches(later, slot))
      }
    }

    decreases at

    found.push(entry)
    at = @start_of(entry)
  }

  found
}
