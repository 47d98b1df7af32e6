// Which rows a selection should find, and what a query should say of them.
part of preview

spec fn Transaction.has_written(self, id: RowId) -> Bool {
  @written.get(id.table_name) is some(own) and own.has(id.key)
}

// The row as the script now sees it.
spec fn Transaction.state_of(self, id: RowId) -> Row? {
  if @written.get(id.table_name) is some(own) and own.get(id.key) is some(state) { return state }
  @snapshot.row(id)
}

spec fn Transaction.is_match(self, selection: Selection, row: Row) -> Bool {
  row.first() is some(key)
    and @state_of(RowId { table_name: selection.table_name, key }) == row
    and selection.condition.is_met(row, @answers)
}

// Whether the list has each matching row once, in any order, and nothing else.
spec fn Transaction.finds(self, selection: Selection, rows: [Row]) -> Bool {
  (every row in rows { @is_match(selection, row) }) and every row: Row {
    rows.count_of(row) == if @is_match(selection, row) { 1 } else { 0 }
  }
}

// It's none if the query fails.
spec fn answer_from(rows: [Row], query: Query) -> Value? {
  match query {
    :count => script.cell_for(rows.size)
    :sum(column) => script.cell_for(column_total(rows, column))
    :single(column) => if rows.size == 1 { rows[0].get(column) } else { none }
  }
}

spec fn column_total(rows: [Row], column: Int) -> Int {
  rows.sum(row => script.number_in(row.get(column)))
}

// Unlike a List, this has no limit on its size.
spec data Found { rows: List<Row> }

spec fn Transaction.gets(self, answer: Value?, selection: Selection, query: Query) -> Bool {
  any found: Found {
    @finds(selection, found.rows) and answer_from(found.rows, query) == answer
  }
}

spec fn obstacle_to(query: Query) -> Obstacle {
  if query is :single(_) { :not_one_row } else { :number_too_large }
}

proof fn gets_from(transaction: Transaction, selection: Selection, query: Query, found: Found) {
  require transaction.finds(selection, found.rows)
  claim transaction.gets(answer_from(found.rows, query), selection, query)
}
