// A journal in a full save, which is its words as they are in memory.

import leb128
import ./head { Head }
import ./journal { Journal }
import ./patch { Patch }
import ./reader { Reader }

// Appends a journal to a full save. A load makes the marks again from the undos.
pub fn put(edit out: List<u8>, written: Journal) {
  leb128.put(edit out, u64(written.words.size))
  out.put_le32s(written.words, bits => bits)
}

// Nothing is proved of its entries.
pub type SavedJournal { words: [u8] }

pub fn read(edit reader: Reader) -> SavedJournal {
  SavedJournal { words: reader.bytes(4 * reader.size()) }
}

pub fn SavedJournal.end(self) -> Size { @words.size / 4 }

// These two repeat `Journal.head` and `Journal.patch`, for words that are still bytes.
pub inline fn SavedJournal.head(self, entry: Size) -> Head {
  Head { bits: @words.load_le32(4 * entry) }
}

pub inline fn SavedJournal.patch(self, entry: Size) -> Patch {
  Patch { bounds: @head(entry).bounds(), body: @words.load_le64(4 * (entry - 2)) }
}

// Returns the positions of its entries, newest first.
pub fn SavedJournal.entries(self) -> List<Size> {
  var found = List<Size>(), end = @end()
  while end > 0 {
    decreases end

    entry = end - 1
    found.push(entry)
    end = @head(entry).start(entry)
  }

  found
}
