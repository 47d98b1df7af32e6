import file_details
import system { FakeDisk }
import ./arguments { Baseline }
import ./database { Column, Schema }
import ./diff
import ./differences
import ./effects { Change, RowId }
import ./people { Stamp }
import ./preview
import ./proposal { Proposal, Request }
import ./samples { clerk }
import ./values { Row, Value }

with Fs, Disk, FileInfo, FileControl = FakeDisk.new()

fn add_item(id: Int) -> Engine {
  source = "insert into items values ({id}, 'parks', 'open', 0)"
  change("db", state => state.execute(source, clerk("Ann"))).state
}

fn fill(item_count: Int) {
  create("db", 1)
  _ = change("db", state => state.create_table("items", samples.item_columns()))
  for id in 0..item_count { _ = add_item(id) }
}

fn count_events() -> Int {
  var count = 0
  each_event("db", _ => count += 1)
  count
}

test "a store reads back as it was left, with or without its checkpoint" {
  fill(0)
  for id in 0..40 {
    left = add_item(id)
    expect snapshot("db") == left
  }

  with_checkpoint = snapshot("db")
  expect Fs.files.has("db/checkpoint")
  io.remove("db/checkpoint")
  expect snapshot("db") == with_checkpoint
  expect count_events() == 41
}

test "a store has to be created, and only once" {
  expect snapshot("db") fails StoreError.not_a_store
  fill(1)
  expect create("db", 1) fails StoreError.already_a_store
  io.remove("db/head")
  expect create("db", 1) fails StoreError.already_a_store
  expect snapshot("db") fails StoreError.damaged("head")
}

test "a store that's still empty can't be made again with fewer sign-offs" {
  create("db", 2)
  expect create("db", 1) fails StoreError.already_a_store
  expect snapshot("db").quorum == 2
}

test "a store isn't made on top of another's checkpoint" {
  fill(1)
  io.remove("db/head")
  io.remove("db/journal")
  expect create("db", 1) fails StoreError.already_a_store
  expect snapshot("db") fails StoreError.damaged("head")
}

test "whichever files are left, init makes a store that works or changes nothing" {
  fill(1)
  for name in io.list_names("db") {
    if each(false, true) { io.remove("db/{name}") }
  }

  before = copy Fs.files
  create("db", 2) catch _ {
    expect Fs.files == before and not before.is_empty()
    return
  }

  expect snapshot("db") == Engine.new(2)
}

test "a reader that looks just before a store is made and filled isn't told that it's damaged" {
  fill(1)
  for _ in 0..2 { Fs.read.answer_next(:failed(:missing)) }  // the checkpoint, and then the head
  expect snapshot("db") fails StoreError.not_a_store
}

test "what a crash left at the end of the journal is ignored" {
  fill(1)
  io.save("db/journal", concat([io.read("db/journal"), "torn".repeat(each(1, 500))]))
  expect add_item(1).commit_count == 2
  expect count_events() == 3
}

fn read_everything() {
  _ = snapshot("db")
  _ = count_events()
}

test "a file that's changed or cut short is reported" (position: u16, is_cut: Bool) {
  fill(3)
  name = each("head", "journal", "checkpoint")
  var contents = io.read("db/{name}")
  at = Int(position) % contents.size
  if is_cut { contents.truncate(at) } else { contents[at] ^= 1 }
  io.save("db/{name}", contents)
  expect read_everything() fails StoreError.damaged(_)
}

test "nothing is added to a journal that has lost its end" {
  fill(1)
  io.save("db/journal", "")
  expect add_item(1) fails StoreError.damaged("journal")
}

test "a checkpoint from another history is reported, even if it's of the same length" {
  fill(0)
  (head, records) = (io.read("db/head"), io.read("db/journal"))
  io.remove("db/checkpoint")
  _ = add_item(1)
  foreign = io.read("db/checkpoint")

  io.save("db/head", head)
  io.save("db/journal", records)
  expect snapshot("db") fails StoreError.damaged("head")
  io.remove("db/checkpoint")
  _ = add_item(2)
  io.save("db/checkpoint", foreign)
  expect snapshot("db") fails StoreError.damaged("journal")
}

test "if the head can't be saved, the change is reported as unconfirmed" {
  fill(1)
  Disk.publish.answer_next(:failed(:full))
  expect add_item(1) fails StoreError.unconfirmed(_)
}

// As item 0's cost goes from 0 to 3, this sets every other cost to 0, sets them to 1, matches
// nothing and is blocked.
const restless_script = """
  require (select cost from items where id = 0) < 3;
  update items set cost = (select cost from items where id = 0)
    where id > 0 and (select cost from items where id = 0) < 2
  """

type Cost = Int where 0 <= it <= 3
type Costs = List<Cost> where it.size <= 30

fn exec(source: Str) -> ignorable Engine {
  change("db", state => state.execute(source, clerk("Dee"))).state
}

fn propose_restless_script() {
  fill(0)
  exec(List.filled_by(100, id => "insert into items values ({id}, '', '', 0)").join(";"))
  request = Request { title: "Restless", source: restless_script, author: clerk("Ann") }
  _ = change("db", state => state.propose(request))
}

fn fresh_checkpoint_size() -> Int {
  io.remove("db/checkpoint")
  exec("update items set cost = 0 where id = 0")
  io.read("db/checkpoint").size
}

test "however a proposal's effects come and go, no command loads its earlier ones" (costs: Costs) {
  propose_restless_script()
  before = fresh_checkpoint_size()
  for cost in costs { exec("update items set cost = {cost} where id = 0") }

  // A revision may leave less than a byte for each of its rows.
  expect fresh_checkpoint_size() <= before + 64 * (costs.size + 1)
}

fn diff_since(revision: Int) -> diff.Diff {
  diff.compare(1, Baseline { approver: none, since: revision }, Reader.open("db"))
}

type CheckpointFate = kept | deleted | left_by_an_earlier_version

test "every revision is found as it was shown, whatever happens to the checkpoint" (
  costs: Costs,
  fates: List<CheckpointFate>,
) {
  propose_restless_script()
  var shown: List<preview.Preview> = [snapshot("db").pending[1].preview]
  for at, cost in costs {
    left =
      exec("update items set cost = {cost} where id = 0; delete from items where id = {at + 1}")
    if left.pending[1].revision > shown.size { shown.push(left.pending[1].preview) }
    match fates.get(at) else :kept {
      :kept => {}
      :deleted => io.remove("db/checkpoint")
      :left_by_an_earlier_version => {
        saved = read_checkpoint(open_to_read("db")) else panic("a change leaves a checkpoint")
        io.save("db/checkpoint", sealed(bytes.encode(Checkpoint { ..saved, index: none })))
      }
    }
  }

  current = shown[shown.size - 1]
  for at, earlier in shown {
    expect diff_since(at + 1)
      == diff.Diff { since: at + 1, difference: differences.between(earlier, current) }
  }
}

test "damage to an earlier revision is reported" {
  propose_restless_script()
  last_byte = io.read("db/journal").size - 1
  io.remove("db/checkpoint")
  exec("delete from items where id = 1")
  io.open_to_write("db/journal").write_at(last_byte, "?")
  expect diff_since(1) fails StoreError.damaged("journal")
}

test "a store that's in use can be backed up by copying its checkpoint, head and journal in turn" {
  fill(1)
  io.make_folders("backup")
  var expected = Engine.new(1)
  for at, name in ["checkpoint", "head", "journal"] {
    if name == "head" { expected = snapshot("db") }
    io.copy_file("db/{name}", "backup/{name}")
    if each(false, true) { io.remove("db/checkpoint") }  // Then the next change saves one.
    _ = add_item(at + 1)
  }

  expect snapshot("backup") == expected
}

fn back_up() {
  io.make_folders("backup")
  for name in io.list_names("db") { io.copy_file("db/{name}", "backup/{name}") }
}

// Deletes every item. `meanwhile` runs between the load and the save.
fn clear_items<E>(path: Path, meanwhile: fn() fails E) {
  _ = change(path, state => {
    meanwhile() catch _ { panic("the other clerk's work succeeds") }
    state.execute("delete from items", clerk("Dee"))
  })
}

fn item_count(path: Path) -> Int { snapshot(path).database.rows["items"].size }

test "a change stays in its store when the link is pointed at another" {
  fill(2)
  back_up()
  _ = add_item(2)
  file_details.make_symlink("backup", "current")
  clear_items("current", () => {
    io.remove("current")
    file_details.make_symlink("db", "current")
  })

  expect (item_count("backup"), item_count("db")) == (0, 3)
}

test "a change doesn't erase a commit in a backup that has taken its store's place" {
  fill(2)
  back_up()
  clear_items("db", () => {
    io.rename("db", "old")
    io.rename("backup", "db")
    _ = add_item(2)
  })

  expect (item_count("old"), item_count("db")) == (0, 3)
}

fn restore_files(is_moved: Bool) {
  for name in io.list_names("backup") {
    if is_moved {
      io.rename("backup/{name}", "db/{name}")
    } else {
      file = io.open_to_write("db/{name}")
      file.resize(0)
      file.write_at(0, io.read("backup/{name}"))
    }
  }
}

test "a change is refused if a backup's files have been put in place of its store's" {
  fill(2)
  back_up()
  _ = change("backup", state => state.execute("protect items by 1 of 'Bob'", clerk("Eve")))
  restored = snapshot("backup")
  is_moved = each(false, true)
  expect clear_items("db", () => restore_files(is_moved)) fails io.Error { reason: :changed, .. }
  expect snapshot("db") == restored
}

// These are what the last version without rules read, as far as the test below needs them.
data OldDatabase { schema: Schema, rows: Map<Text, Map<Value, Row>> }

data OldEngine {
  quorum: Int,
  database: OldDatabase,
  commit_count: Int,
  pending: Map<Int, Proposal>,
  endings: Map<Int, engine.Ending>,
}

data OldCheckpoint { position: Position, state: OldEngine }
data OldCommit { number: Int, stamp: Stamp, origin: events.Origin, changes: Map<RowId, Change> }
type OldEvent = table_created(Text, List<Column>) | committed(OldCommit)

OldCheckpoint is Bytes
OldEvent is Bytes

// That version passed over a checkpoint that it couldn't read, but stopped at such an event.
fn old_version_loads() -> Bool {
  checkpoint = bytes.try_decode<OldCheckpoint>(unsealed(io.read("db/checkpoint"), "checkpoint"))
  records = io.read("db/journal")
  var at: Int = checkpoint?.position.offset else 0
  while at < records.size {
    if bytes.try_decode_at<OldEvent>(records, edit at) is none { return false }
  }

  true
}

const old_checkpoint: [u8] = embed "../test/old_stores/hidden_lines/checkpoint"

expect bytes.try_decode<OldCheckpoint>(unsealed(old_checkpoint, "checkpoint")) is not none

test "an earlier version can't load a store with a protected table, however fresh its checkpoint" {
  fill(3)
  expect old_version_loads()
  stale = io.read("db/checkpoint")
  io.remove("db/checkpoint")
  _ = change("db", state => state.execute("protect items by 1 of 'Bob'", clerk("Ann")))
  folder = open_to_read("db")
  expect read_checkpoint(folder)?.position == read_head(folder).end
  if each(false, true) { io.save("db/checkpoint", stale) }
  expect not old_version_loads()
}
