// The committed tables, with their rows and rules.
import bytes { Bytes }
import ./effects { Effects, RowId, Target, rule_target }
import ./rules { Rule, Rules }
import ./values { Kind, Row, Value }

pub data Column { name: Text, kind: Kind }

pub fn Column.declaration(self) -> Text { "{@name}:{@kind.name}" }

// Each table's columns. The first is its key. They never change, so a script that has been checked
// against them stays valid for as long as it's pending.
pub type Schema = Map<Text, List<Column>>

pub type Database {
  pub readonly schema: Schema,
  pub readonly rows: Map<Text, Map<Value, Row>>,  // by table, and then by key
  // Earlier versions can't read a checkpoint that has this field, so they can't overlook a rule.
  pub readonly rules: Rules = Map(),
}
  // A row is kept under its own key, so a lookup and a scan find the same rows.
  claim every _, by_key in @rows {
    every key, row in by_key { row.first() == key }
  }
  claim every name, _ in @rows { @schema.has(name) }
  claim every method {
    every name, columns in old @schema { @schema.get(name) == columns }
  }

pub Database is Bytes
pub Database is Equal

pub fn Database.new() -> Database { Database { schema: Map(), rows: Map() } }

pub fn Database.add_table(edit self, name: Str, take columns: List<Column>) {
  require not @schema.has(name)
  claim @schema.get(name) == columns and @rows.has(name)
  claim every id: RowId { @row(id) == (old self).row(id) }
  claim identical(@rules, old @rules)

  @schema[name] = columns
  @rows[name] = Map()
}

pub fn Database.row(self, id: RowId) -> Row? {
  claim result == if @rows.has(id.table_name) { @rows[id.table_name].get(id.key) } else { none }

  rows = try @rows.get(id.table_name)
  rows.get(id.key)
}

// Whether the listed rows and rules have changed as it says since `earlier`, and no others have.
pub spec fn Database.differs_by(self, changes: Effects, earlier: Database) -> Bool {
  (every id: RowId {
    if changes.get(id.target()) is some(change) {
      change.turns(earlier.row(id), @row(id))
    } else {
      @row(id) == earlier.row(id)
    }
  })
    and every name: Text {
      if changes.get(rule_target(name)) is some(change) {
        change is :rule(made) and @rules.get(name) == made.to
      } else {
        @rules.get(name) == earlier.rules.get(name)
      }
    }
}

pub fn Database.apply(edit self, changes: Effects) {
  // The listed rows and rules change as it says, and no others do.
  claim every id: RowId { changes.has(id.target()) or @row(id) == (old self).row(id) }
  claim every target, change in changes {
    if target.row_id() is some(id) { @row(id) == change.applied_to((old self).row(id)) }
  }

  claim @differs_by(changes, old self)

  for target, change in changes {
    invariant every other: RowId {
      if changes.get(other.target()) is some(made) and not _rest.has(other.target()) {
        made.turns((old self).row(other), @row(other))
      } else {
        @row(other) == (old self).row(other)
      }
    }

    invariant every name: Text {
      if changes.get(rule_target(name)) is some(done) and not _rest.has(rule_target(name)) {
        done is :rule(made) and @rules.get(name) == made.to
      } else {
        @rules.get(name) == (old @rules).get(name)
      }
    }

    if target.row_id() is some(id) {
      @set_row(id, change.applied_to(@row(id)))
    } else {
      set_rule(edit @rules, target.table_name, change.of_rule().to)
    }
  }
}

pub spec fn Database.has_contents_of(self, other: Database) -> Bool {
  (every id: RowId { @row(id) == other.row(id) })
    and every name: Text { @rules.get(name) == other.rules.get(name) }
}

// Puts these rows and rules back as they are in `original`.
pub fn Database.restore(edit self, targets: [Target], original: Database) {
  claim every id: RowId {
    @row(id) == if targets.has(id.target()) { original.row(id) } else { (old self).row(id) }
  }

  claim every name: Text {
    @rules.get(name)
      == if targets.has(rule_target(name)) {
        original.rules.get(name)
      } else {
        (old @rules).get(name)
      }
  }

  for target in targets {
    if target.row_id() is some(id) {
      @set_row(id, original.row(id))
    } else {
      set_rule(edit @rules, target.table_name, original.rules.get(target.table_name))
    }
  }
}

// The rules that were in force just before these changes were applied.
pub fn Database.rules_before(self, changes: Effects) -> Rules {
  var earlier = copy @rules
  for target, change in changes {
    if change is :rule(made) { set_rule(edit earlier, target.table_name, made.from) }
  }

  earlier
}

fn set_rule(edit in_force: Rules, table_name: Str, take rule: Rule?) {
  if rule is some(given) { in_force[table_name] = given } else { in_force.swap_remove(table_name) }
}

fn Database.set_row(edit self, id: RowId, take row: Row?) {
  require if row is some(cells) { cells.first() == id.key }
  claim every other: RowId {
    @row(other) == if other == id { row } else { (old self).row(other) }
  }

  edit rows = @rows[id.table_name]
  if row is some(cells) { rows[id.key] = cells } else { rows.swap_remove(id.key) }
}
