// The state of a store, and the rules for changing it. A rule returns an event or refuses, and
// changes nothing itself.
import bytes { Bytes }
import ./database { Column, Database }
import ./effects { Effects }
import ./events { Commit, Event }
import ./parser
import ./people { Stamp }
import ./preview { Failure, Preview }

pub type Refusal =
  | invalid_name(Text)
  | no_such_table(Text)
  | table_exists(Text)
  | repeated_column(Text)
  | script_fails(Failure)

pub type Engine { pub readonly database: Database, pub readonly commit_count: Int = 0 }

pub Engine is Bytes
pub Engine is Equal

pub fn Engine.new() -> Engine { Engine { database: Database.new() } }

pub fn Engine.create_table(self, name: Str, columns: [Column]) -> Event {
  require not columns.is_empty()

  if not parser.is_name(name) { fail Refusal.invalid_name(name) }
  if @database.schema.has(name) { fail Refusal.table_exists(name) }
  var seen = Set<Text>()
  for column in columns {
    if not parser.is_name(column.name) { fail Refusal.invalid_name(column.name) }
    if not seen.add(column.name) { fail Refusal.repeated_column(column.name) }
  }

  :table_created(name, columns)
}

// Commits a script directly, as work that needs no approval.
pub fn Engine.execute(self, source: Str, stamp: Stamp) -> Event {
  :committed(Commit { number: @commit_count + 1, stamp, source, changes: @effects_of(source) })
}

fn preview_of(source: Str, snapshot: Database) -> Preview {
  preview.run(parser.parse(source, snapshot.schema), snapshot)
}

fn Engine.effects_of(self, source: Str) -> Effects {
  match preview_of(source, @database) {
    :changes(changes) => changes
    :blocked(failure) => fail Refusal.script_fails(failure)
  }
}

// Every change goes through here, whether it's new or is being replayed from the journal.
pub fn Engine.apply(edit self, event: Event) {
  match event {
    :table_created(name, columns) => @database.add_table(name, columns)
    :committed(commit) => {
      @database.apply(commit.changes)
      @commit_count = commit.number
    }
  }
}
