// Writes the body of a full save, and builds a world from pieces. A full save has:
//
//   the store's bytes
//   the chunks, oldest first (core/saved_chunk.stet)
//   the trails
//   the undos that haven't been reversed, oldest first, each with its count from version 2 on
//   how many ids have been used
//
// A load doesn't copy any of that into place. It records each entry and makes each undo again, by
// steps that are proved to keep a world's claims whatever they're given. Bytes that match their
// checksum but make no sense are a forgery or a bug, and panic.

part of buildundo

fn World.put_saved(self, edit out: List<u8>) {
  var rest = List<u8>(), packer = Packer.new()
  leb128.put(edit rest, u64(@chunks.size))
  for chunk in @chunks { saved_chunk.put(edit rest, chunk, @store, edit packer) }
  @trails.put_saved(edit rest)
  @ledger.put_saved(edit rest)

  // The store is most of a save, so it's only copied once the whole size is known.
  out.reserve_exact(leb128.max_size + @store.saved().size + rest.size)
  leb128.put(edit out, u64(@store.saved().size))
  out.extend(@store.saved())
  out.extend(rest)
}

fn restored(body: [u8], version: u16) -> World {
  var reader = Reader.new(body), world = World.new(), journals = List<SavedJournal>()
  store = reader.bytes(reader.size())
  for _ in 0..reader.size() {
    (bare, saved) = saved_chunk.read(edit reader, store)
    world.restore_chunk(bare)
    journals.push(saved)
  }

  var schedule = Schedule.new(trail.read_saved(edit reader), journals.map(saved => saved.end()))
  for _ in 0..reader.size() {
    undo = omission.read_saved(edit reader)
    count = if version >= 2 { ledger.read_count(edit reader) } else { none }
    world.restore_until(edit schedule, undo.selection.player, undo.trail_end, journals, store)
    world.restore_undo(undo, count)
  }

  for (player, end) in schedule.ends() {
    world.restore_until(edit schedule, player, end, journals, store)
  }

  world.ledger.skip_ids(reader.size())
  world
}

fn World.restore_chunk(edit self, take bare: Chunk) {
  proved require bare.journal.end() == 0 and bare.is_sound(@ledger.undos)

  if @directory.find(bare.key) is not none { panic("a save has each chunk once") }
  _ = @directory.find_or_add(bare.key)
  @chunks.push(bare)
}

// Records a player's entries as far as a place in that player's trail, and those that they lie on.
simd fn World.restore_until(
  edit self,
  edit schedule: Schedule,
  player: Player,
  end: Size,
  journals: [SavedJournal],
  store: [u8],
) {
  schedule.run_until(player, end, (taker, step) => {
    @restore_entry(taker, step, journals[step.chunk], store)
  })
}

inline fn World.restore_entry(
  edit self,
  player: Player,
  step: Step,
  saved: SavedJournal,
  store: [u8],
) {
  spec before = self
  spec stamp = Stamp { player, time: step.time }
  site: ProofOnly<Site> = proof_only(@site(stamp))
  entry = @chunks[step.chunk].restore(edit @store, saved, step.entry, store, site)
  @trails.add(player, Step { ..step, entry })
  proof records(before, @chunks, @store, @trails, step.chunk, entry, stamp)
}

// Its count has to be given, since it may change other blocks this time. The undos that have been
// reversed aren't made again, and others' edits may not have been recorded yet.
fn World.restore_undo(edit self, undo: Omission, count: Size?) {
  if Int(undo.undo) < @ledger.ids_used { panic("a save has its undos oldest first") }
  if undo.trail_end != (@trails.get(undo.selection.player)?.end() else 0) {
    panic("a trail is written again bit for bit")
  }

  turn: ProofOnly<Turn> = proof_only(Turn.making(undo, @ledger.undos))
  proof can_start_undo(self, undo)
  _ = carry_out(edit @chunks, @store, @trails, undo, [], :undo, turn)
  @ledger.add(undo, count)
  proof takes_turn(old self, @chunks, turn)
}

// Makes the calls in the body of an update.
simd fn World.play(edit self, body: [u8]) {
  var calls = Playback.new(body)
  while calls.remaining() > 0 {
    decreases calls.remaining()

    left = calls.remaining()
    call = calls.next()
    if calls.remaining() >= left { panic("each call takes at least a byte") }
    match call {
      :placement(stamp, cell, block) => @place(stamp, cell, block)
      :fill(stamp, region, block) => @fill(stamp, region, block)
      :drawing(stamp, region) => @draw(stamp, region, (cell, _) => {
        if calls.has(cell) { calls.block(cell) } else { none }
      })
      :terrain(region) => @lay_terrain(region, cell => calls.block(cell)) catch _ {
        panic("an update only has terrain that was accepted")
      }
      :undo(selection) => @undo(selection)
      :reversal(id) => @reverse_undo(id) catch _ {
        panic("an update only has reversals that were accepted")
      }
    }
  }
}
