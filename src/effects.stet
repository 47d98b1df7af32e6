// What a transaction does to the tables' rows and rules. This is what approvers see and sign, and
// what a commit applies.
import ./rules { Rule }
import ./values { Row, Value }

pub data RowId { table_name: Text, key: Value }

// What a change is made to: the row with this key, or if there's no key, the table's rule. A row's
// is saved just as its RowId was by earlier versions, which can't read a rule's.
pub data Target { table_name: Text, key: Value? }

pub fn RowId.target(self) -> Target { Target { table_name: @table_name, key: @key } }

pub fn rule_target(table_name: Str) -> Target { Target { table_name, key: none } }

pub fn Target.row_id(self) -> RowId? { RowId { table_name: @table_name, key: try @key } }

pub data CellChange { from: Value, to: Value }

// A side is none if the table is unprotected. The two may be equal.
pub data RuleChange { from: Rule?, to: Rule? }

pub type Change =
  | insert(Row)
  | delete(Row)
  // The cells that change, by column. There are none if the row matched but stays as it is.
  | update(Map<Size, CellChange>)
  | rule(RuleChange)

pub type Effects = Map<Target, Change>

// Rules come before all rows.
pub fn in_order(targets: [Target]) -> List<Target> {
  targets.sorted_by(target => match target.key {
    none => (0, target.table_name[..], (0, ""))
    some(key) => (1, target.table_name[..], key.sort_key())
  })
}

pub fn Change.of_rule(self) -> read RuleChange {
  :rule(change) = self else panic("a row's change has a key")
  change
}

// Whether the change is true to this state of its row: an insert overwrites nothing, a delete shows
// all that's lost, and an update shows each cell's real value.
pub spec fn Change.starts_from(self, before: Row?) -> Bool {
  match self {
    :insert(_) => before is none
    :delete(row) => before == row
    :update(cells) => before is some(was)
      and every column, cell in cells { was.get(column) == cell.from and cell.from != cell.to }
    :rule(_) => false
  }
}

// Whether the row ends up as the change says. An update leaves the row's other cells alone.
pub spec fn Change.turns(self, before: Row?, after: Row?) -> Bool {
  match self {
    :insert(row) => after == row
    :delete(_) => after is none
    :update(cells) => before is some(was)
      and after is some(now)
      and now.size == was.size
      and every column in 0..was.size {
        now[column] == if cells.has(column) { cells[column].to } else { was[column] }
      }
    :rule(_) => false
  }
}

pub proof fn only_one_change(first: Change, second: Change, before: Row?, after: Row?) {
  require first.starts_from(before), first.turns(before, after)
  require second.starts_from(before), second.turns(before, after)
  claim first == second
}

// Returns the change from one state of a row to another, where none is a row that isn't there.
pub fn change_between(before: Row?, after: Row?) -> Change? {
  require if before is some(row) and after is some(other) { row.size == other.size }
  claim (result is none) == (before is none and after is none)
  claim if result is some(change) { change.starts_from(before) and change.turns(before, after) }

  was = before else return :insert(try after)
  now = after else return :delete(was)

  var cells = Map<Size, CellChange>()
  for column, from in was {
    invariant every done in 0..column { cells.has(done) or was[done] == now[done] }
    invariant every at, cell in cells {
      was.get(at) == cell.from and now.get(at) == cell.to and cell.from != cell.to
    }

    if from != now[column] { cells[column] = CellChange { from, to: now[column] } }
  }

  :update(cells)
}

pub fn Change.applied_to(self, before: Row?) -> Row? {
  claim @turns(before, result)

  match self {
    :insert(row) => row
    :delete(_) => none
    :update(cells) => with_cells(before else panic("an updated row exists"), cells)
    :rule(_) => panic("a rule's change has no key")
  }
}

fn with_cells(row: Row, cells: Map<Size, CellChange>) -> Row {
  // An update leaves the row's other cells alone, whoever has changed them since the preview.
  claim result.size == row.size
  claim every column in 0..row.size {
    result[column] == if cells.has(column) { cells[column].to } else { row[column] }
  }

  List.filled_by(row.size, column => {
    if cells.get(column) is some(cell) { cell.to } else { row[column] }
  })
}
