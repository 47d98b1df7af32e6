// A checkpoint saves replaying the whole journal. It only saves time: no change depends on one.
part of store

// Earlier versions saved no index, and kept every revision in the engine.
data Checkpoint { position: Position, state: Engine, index: Index? }

Checkpoint is Bytes { is_saved = true }

fn Checkpoint.of_new_store(quorum: Quorum) -> Checkpoint {
  Checkpoint { position: Position {}, state: Engine.new(quorum), index: none }
}

// A store in memory, on its way from one checkpoint to the next.
type Loaded {
  head: Head,
  state: Engine,
  index: Index,
  checkpoint_offset: Size?,  // none if there's no checkpoint that's worth keeping
}

fn Loaded.new(head: Head, take checkpoint: Checkpoint) -> Loaded {
  Checkpoint { position, state, index: saved_index } = take checkpoint
  checkpoint_offset: Size? = if saved_index is none { none } else { position.offset }
  index = take saved_index else revision_index.covering(state, position)
  Loaded { head, state, index, checkpoint_offset }
}

fn Loaded.replay(edit self, entry: Entry) {
  @state.apply(entry.event)
  revision_index.add(edit @index, entry, @state)
}

// The state has recorded the batch, which was added after the head, and ends at `end`.
fn Loaded.into_checkpoint(take self, take batch: Batch, end: Position) -> Checkpoint {
  batch.each_entry(@head.end.offset, entry => revision_index.add(edit @index, entry, @state))
  @index.retain((id, _) => @state.pending.has(id))
  Checkpoint { position: end, state: take @state, index: take @index }
}

// A checkpoint that's intact but breaks the engine's rules is from another version, which may have
// told names apart differently. It's passed over, so the journal is replayed under today's rules.
fn read_checkpoint(folder: Folder) -> Checkpoint? {
  contents = folder.read("checkpoint") catch io.Error { reason: :missing, .. } { return none }
  bytes.try_decode<Checkpoint>(unsealed(contents, "checkpoint"))
}

// Waiting until the journal has grown by half a checkpoint keeps the cost of checkpoints in
// proportion to the changes, and the cost of replaying in proportion to the data.
fn save_checkpoint_if_due(
  folder: Folder,
  checkpoint: Checkpoint,
  last_offset: Size?,
  journal_stat: Stat?,
) {
  if last_offset is some(offset)
      and folder.stat("checkpoint") is some(last)
      and checkpoint.position.offset - offset < last.size / 2 {
    return
  }

  contents = sealed(bytes.encode(checkpoint))
  check_journal(folder, journal_stat)
  folder.save("checkpoint", contents)
}
