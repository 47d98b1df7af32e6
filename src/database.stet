// The committed tables and their rows.
import bytes { Bytes }
import ./effects { Effects, RowId }
import ./values { Kind, Row, Value }

pub data Column { name: Text, kind: Kind }

pub fn Column.declaration(self) -> Text { "{@name}:{@kind.name}" }

// Each table's columns. The first is its key. They never change, so a script that has been checked
// against them stays valid for as long as it's pending.
pub type Schema = Map<Text, List<Column>>

pub type Database {
  pub readonly schema: Schema,
  pub readonly rows: Map<Text, Map<Value, Row>>,  // by table, and then by key
}
  // A row is kept under its own key, so a lookup and a scan find the same rows.
  claim every _, by_key in @rows {
    every key, row in by_key { row.first() == key }
  }
  claim every name, _ in @rows { @schema.has(name) }
  claim every method {
    every name, columns in old @schema { @schema.get(name) == columns }
  }

pub Database is Bytes
pub Database is Equal

pub fn Database.new() -> Database { Database { schema: Map(), rows: Map() } }

pub fn Database.add_table(edit self, name: Str, take columns: List<Column>) {
  require not @schema.has(name)
  claim @schema.get(name) == columns and @rows.has(name)
  claim every id: RowId { @row(id) == (old self).row(id) }

  @schema[name] = columns
  @rows[name] = Map()
}

pub fn Database.row(self, id: RowId) -> Row? {
  claim result == if @rows.has(id.table_name) { @rows[id.table_name].get(id.key) } else { none }

  rows = try @rows.get(id.table_name)
  rows.get(id.key)
}

// Whether the listed rows have changed as it says since `earlier`, and no others have.
pub spec fn Database.differs_by(self, changes: Effects, earlier: Database) -> Bool {
  every id: RowId {
    if changes.get(id) is some(change) {
      change.turns(earlier.row(id), @row(id))
    } else {
      @row(id) == earlier.row(id)
    }
  }
}

pub fn Database.apply(edit self, changes: Effects) {
  // The listed rows change as it says, and no others do.
  claim every id: RowId { changes.has(id) or @row(id) == (old self).row(id) }
  claim every id, change in changes { @row(id) == change.applied_to((old self).row(id)) }
  claim @differs_by(changes, old self)

  for id, change in changes {
    invariant every other: RowId {
      if changes.get(other) is some(made) and not _rest.has(other) {
        made.turns((old self).row(other), @row(other))
      } else {
        @row(other) == (old self).row(other)
      }
    }

    @set_row(id, change.applied_to(@row(id)))
  }
}

pub spec fn Database.has_rows_of(self, other: Database) -> Bool {
  every id: RowId { @row(id) == other.row(id) }
}

// Puts these rows back as they are in `original`.
pub fn Database.restore(edit self, ids: [RowId], original: Database) {
  claim every id: RowId {
    @row(id) == if ids.has(id) { original.row(id) } else { (old self).row(id) }
  }

  for id in ids { @set_row(id, original.row(id)) }
}

fn Database.set_row(edit self, id: RowId, take row: Row?) {
  require if row is some(cells) { cells.first() == id.key }
  claim every other: RowId {
    @row(other) == if other == id { row } else { (old self).row(other) }
  }

  edit rows = @rows[id.table_name]
  if row is some(cells) { rows[id.key] = cells } else { rows.swap_remove(id.key) }
}
