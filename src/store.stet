// Keeps an engine in a folder of three files:
// - `journal` has every event, in order, and only grows.
// - `head` says how much of the journal counts, and has its checksum. Replacing it is what commits
//   a change. So whatever a crash leaves past that point is ignored, and anything that's wrong
//   before it is reported as damage, and never mistaken for an unfinished write.
// - `checkpoint` is the engine as of some point in the journal, and says where each pending
//   proposal's revisions are. It only saves time.
//
// Only writers take a lock. Readers need none, since the other two files are replaced whole, and
// the part of the journal that a head covers never changes.
//
// A command opens the folder once, so it stays with that store wherever the path leads later.
part checkpoints

import bytes { Bytes }
import crc
import io { Folder, Stat }
import ./engine { Engine, Quorum }
import ./events { Event }
import ./journal { Batch, Entry, Position }
import ./revision_index { Index, Stretch }

pub type StoreError =
  | not_a_store
  | already_a_store
  | damaged(file_name: Text)
  | unconfirmed(io.Error)  // Saving the head failed, perhaps after it had been replaced.

data Head { quorum: Quorum, end: Position = Position {} }

Head is Bytes { is_saved = true }

// The engine after a change, and the events that were saved for it.
pub data Changed { state: Engine, saved: List<Event> }

// A snapshot whose folder is still open, so that earlier events can be read from the same store.
pub type Reader { folder: Folder, pub readonly state: Engine, pub readonly index: Index }

pub fn create(path: Path, quorum: Quorum) {
  // It never replaces a store, even one that's empty or has lost its head.
  claim before save_head(_, _) { lock returned _ }
  claim before save_head(folder, _) {
    Folder.exists(folder, "head") returned false and has_data(folder) returned false
  }

  claim if succeeds {
    any save_head(_, head) returned _ { head == Head { quorum } }
  }

  folder = Folder.open_or_create(path)
  _lock = lock(folder)
  if folder.exists("head") or has_data(folder) { fail StoreError.already_a_store }
  save_head(folder, Head { quorum }, none)
}

fn has_data(folder: Folder) -> Bool { folder.exists("journal") or folder.exists("checkpoint") }

pub fn snapshot(path: Path) -> Engine { load(open_to_read(path)).state }

pub fn Reader.open(path: Path) -> Reader {
  folder = open_to_read(path)
  loaded = load(folder)
  Reader { folder, state: take loaded.state, index: take loaded.index }
}

pub fn Reader.each_event_in(self, stretch: Stretch, visit: fn(Event)) {
  start = Position { offset: stretch.start }
  read_journal(@folder, start, stretch.end, entry => visit(entry.event))
}

// Every command that writes goes through here, one at a time.
pub fn change<E>(path: Path, decide: fn(Engine) -> Event fails E) -> Changed {
  // The head only ever points to what has been synced, and success means that it has been saved.
  claim before save_head(_, head) { last append returned synced and head.end == synced }
  claim if succeeds { save_head returned _ }

  // It takes the writers' lock before it loads. That it keeps the lock is only tested.
  claim before load(_) { lock returned _ }

  // The one event is recorded on the state that was loaded, and all that came of it is appended,
  // just after what was loaded. That's also what the caller is told.
  claim before Engine.record(state, _) {
    last load returned loaded and identical(state, loaded.state)
  }

  claim before append(_, _, records) {
    last Engine.record returned happened and records == journal.encoded(happened)
  }

  claim before append(_, start, _) { last load returned loaded and start == loaded.head.end }
  claim Engine.record.calls.size <= 1 and append.calls.size <= 1
  claim if succeeds {
    any Engine.record(state, _) returned happened {
      identical(result.state, state) and identical(result.saved, happened)
    }
  }

  // The head keeps its quorum, and a checkpoint has the engine as of its own point in the journal.
  claim before save_head(_, head) {
    last load returned loaded and head.quorum == loaded.head.quorum
  }

  claim before save_checkpoint_if_due(_, checkpoint, _) {
    (any save_head(_, head) returned _ { checkpoint.position == head.end })
      and any Engine.record(state, _) returned _ { identical(checkpoint.state, state) }
  }

  folder = open_to_edit(path)
  _lock = lock(folder)
  var journal_stat = folder.stat("journal")
  var loaded = load(folder)
  event = decide(loaded.state)
  saved = loaded.state.record(event)

  batch = Batch.new(saved)
  end = append(folder, loaded.head.end, batch.records, edit journal_stat)
  save_head(folder, Head { ..loaded.head, end }, journal_stat)  // This commits the change.

  last_offset = loaded.checkpoint_offset
  checkpoint = loaded.into_checkpoint(batch, end)
  save_checkpoint_if_due(folder, checkpoint, last_offset, journal_stat) catch e {
    Log.line("docket: the change is saved, but a checkpoint couldn't be: {e}")
  }

  Changed { state: take checkpoint.state, saved }
}

// Passes on every event that the store has saved, oldest first.
pub fn each_event(path: Path, visit: fn(Event)) {
  folder = open_to_read(path)
  read_journal(folder, Position {}, read_head(folder).end, entry => visit(entry.event))
}

fn open_to_read(path: Path) -> Folder {
  Folder.open_to_read(path) catch io.Error { reason: :missing, .. } { fail StoreError.not_a_store }
}

fn open_to_edit(path: Path) -> Folder {
  Folder.open_to_edit(path) catch io.Error { reason: :missing, .. } { fail StoreError.not_a_store }
}

fn lock(folder: Folder) -> io.Lock {
  claim if succeeds { Folder.lock(folder, shared: false) returned _ }

  folder.lock()
}

// Someone who restores a backup's files into the folder takes no lock. So before each write, this
// makes sure that the journal is still the one that the command last saw.
fn check_journal(folder: Folder, journal_stat: Stat?) {
  if folder.stat("journal") != journal_stat { fail folder.error("journal", :changed) }
}

fn load(folder: Folder) -> Loaded {
  // A writer saves the head before the checkpoint, so in this order the checkpoint is never ahead.
  claim before read_head(_) { read_checkpoint returned _ }

  saved = read_checkpoint(folder)
  head = read_head(folder)
  checkpoint = saved else Checkpoint.of_new_store(head.quorum)
  start = checkpoint.position
  var loaded = Loaded.new(head, checkpoint)
  read_journal(folder, start, head.end, entry => loaded.replay(entry))
  loaded
}

fn read_head(folder: Folder) -> Head {
  claim if succeeds { Folder.sync(folder, "") returned _ }

  contents = folder.read("head") catch io.Error { reason: :missing, .. } {
    // Someone may have made the store, and changed it, since the head was missed.
    if has_data(folder) and not folder.exists("head") { fail StoreError.damaged("head") }
    fail StoreError.not_a_store
  }

  // A writer may have been killed before its head was durable. Nobody should be shown a state that
  // a power cut could still take back.
  folder.sync()
  bytes.try_decode<Head>(unsealed(contents, "head")) else fail StoreError.damaged("head")
}

fn save_head(folder: Folder, head: Head, journal_stat: Stat?) {
  claim if succeeds { Folder.save(folder, "head", durable: true) returned _ }

  check_journal(folder, journal_stat)
  folder.save("head", sealed(bytes.encode(head))) catch e { fail StoreError.unconfirmed(e) }
  check_journal(folder, journal_stat) catch e { fail StoreError.unconfirmed(e) }
}

fn read_journal(folder: Folder, start: Position, end: Position, visit: fn(Entry)) {
  if start == end { return }
  if start.offset > end.offset { fail StoreError.damaged("head") }
  records = folder.open("journal").read_exact(start.offset, end.offset - start.offset)
    else fail StoreError.damaged("journal")
  if start.after(records) != end { fail StoreError.damaged("journal") }

  var at = 0
  while at < records.size {
    first = at
    event = bytes.try_decode_at<Event>(records, edit at) else fail StoreError.damaged("journal")
    visit(Entry { event, offset: start.offset + first, record: records[first..at] })
  }
}

// Adds the records to the part of the journal that counts, and returns its new end.
fn append(folder: Folder, end: Position, records: [u8], edit journal_stat: Stat?) -> Position {
  claim if succeeds { io.Appender.sync returned _ }

  // What's synced is the records, starting at `end`, and the result covers them.
  claim every io.Appender.sync(appender) returned _ {
    appender.added == records and appender.size == end.offset + appender.added.size
  }

  claim if succeeds { result.offset == end.offset + records.size }

  check_journal(folder, journal_stat)
  var appender = folder.open_appender("journal")
  if appender.size < end.offset { fail StoreError.damaged("journal") }

  // Writing over what's left of a failed change isn't enough: if its sync failed, a power cut could
  // lose the new bytes too.
  appender.cut_to(end.offset)
  appender.add(records)
  appender.sync()
  journal_stat = appender.file.stat()
  end.after(records)
}

fn sealed(take contents: List<u8>) -> List<u8> {
  contents.put_le64(crc.crc64(0, contents))
  contents
}

fn unsealed(contents: [u8], file_name: Str) -> [u8] {
  size = Size.of(contents.size - 8) else fail StoreError.damaged(file_name)
  if contents.le64(size) != crc.crc64(0, contents[..size]) { fail StoreError.damaged(file_name) }
  contents[..size]
}
