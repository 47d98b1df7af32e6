// Why a scan of the committed rows, corrected for those that differ, is as good as a new one.
part of preview

spec fn Transaction.differs_only_at(
  self,
  keys: Set<Value>,
  table_name: Str,
  committed: Database,
) -> Bool {
  every id: RowId {
    if id.table_name == table_name and not keys.has(id.key) { @state_of(id) == committed.row(id) }
  }
}

spec fn share_of(row: Row, condition: Condition, query: Aggregate) -> Int {
  if not condition.is_met(row, []) { return 0 }
  if query is :sum(column) { script.number_in(row.get(column)) } else { 1 }
}

spec fn table_total(rows: SpecMap<Value, Row>, condition: Condition, query: Aggregate) -> Int {
  rows.entry_list().sum(entry => share_of(entry.value, condition, query))
}

spec fn Total.is_true_of(self, committed: Database) -> Bool {
  committed.rows.get(@selection.table_name) is some(rows)
    and @amount == table_total(SpecMap.of(rows), @selection.condition, @query)
}

spec fn Matches.is_true_of(self, committed: Database) -> Bool {
  keys = @keys else return true
  every id: RowId {
    if @selection.selects(id, committed.row(id), []) { keys.has(id.key) }
  }
}

// Whether these are the table's rows as the script now sees them.
spec fn Transaction.sees(self, table_name: Str, rows: SpecMap<Value, Row>) -> Bool {
  every key: Value { rows.get(key) == @state_of(RowId { table_name, key }) }
}

spec fn Transaction.adds_up_to(self, amount: Int, selection: Selection, query: Aggregate) -> Bool {
  any rows: SpecMap<Value, Row> {
    @sees(selection.table_name, rows) and amount == table_total(rows, selection.condition, query)
  }
}

proof fn answer_is_total(
  transaction: Transaction,
  selection: Selection,
  query: Aggregate,
  settled: Selection,
  amount: Int,
) {
  require transaction.adds_up_to(amount, settled, query)
  require settled.table_name == selection.table_name
  require every row: Row {
    settled.condition.is_met(row, []) == selection.condition.is_met(row, transaction.answers)
  }

  claim transaction.gets(script.cell_for(amount), selection, query)

  prove every rows: SpecMap<Value, Row> {
    if transaction.sees(selection.table_name, rows)
        and amount == table_total(rows, settled.condition, query) {
      transaction.gets(script.cell_for(amount), selection, query)
    }
  } by {
    shares_add_up(listed(rows), settled.condition, query)
    each_is_found_once(transaction, selection, settled.condition, rows)
  }
}

spec fn listed(rows: SpecMap<Value, Row>) -> [Row] { rows.entry_list().map(entry => entry.value) }

spec fn rows_meeting(condition: Condition, rows: [Row]) -> [Row] {
  rows.filter(row => condition.is_met(row, []))
}

proof fn shares_add_up(rows: [Row], condition: Condition, query: Aggregate) {
  claim rows.sum(row => share_of(row, condition, query))
    == if query is :sum(column) {
      column_total(rows_meeting(condition, rows), column)
    } else {
      rows_meeting(condition, rows).size
    }
}

proof fn each_is_found_once(
  transaction: Transaction,
  selection: Selection,
  settled: Condition,
  rows: SpecMap<Value, Row>,
) {
  require transaction.sees(selection.table_name, rows)
  require every row: Row {
    settled.is_met(row, []) == selection.condition.is_met(row, transaction.answers)
  }

  claim transaction.finds(selection, rows_meeting(settled, listed(rows)))

  prove every key, row in rows { row.first() == key }
  prove every row: Row { listed(rows).count_of(row) <= 1 }
  prove every row: Row {
    rows_meeting(settled, listed(rows)).has(row) == transaction.is_match(selection, row)
  }

  prove every row: Row { rows_meeting(settled, listed(rows)).count_of(row) <= 1 }
}

spec fn Transaction.finds_the_same(self, one: Selection, other: Selection) -> Bool {
  one.table_name == other.table_name and every id: RowId {
    one.selects(id, @state_of(id), @answers) == other.selects(id, @state_of(id), @answers)
  }
}

proof fn selection_is_replaceable(
  transaction: Transaction,
  action: Action,
  own: Selection,
  other: Selection,
) {
  require identical(action, action.with_selection(own)), transaction.finds_the_same(own, other)
  claim every next: Transaction {
    if next.follows(transaction, action.with_selection(other)) { next.follows(transaction, action) }
  }

  claim every obstacle: Obstacle {
    if transaction.is_stopped_by(obstacle, action.with_selection(other)) {
      transaction.is_stopped_by(obstacle, action)
    }
  }
}
