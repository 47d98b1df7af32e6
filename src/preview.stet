// Runs a script on a snapshot, to find out what it would do. The snapshot is only read.
import ./database { Database }
import ./effects { Effects, RowId }
import ./script { Action, Condition, Expression, Query, Script, Selection }
import ./values { Row, Value }

pub type Obstacle = unmet_requirement | duplicate_key(RowId) | not_one_row | number_too_large
pub data Failure { line: Int, obstacle: Obstacle }
pub type Preview = changes(Effects) | blocked(Failure)

pub fn run(steps: Script, snapshot: Database) -> Preview {
  var transaction = Transaction { snapshot }
  for step in steps {
    transaction.perform(step.action) catch obstacle {
      return :blocked(Failure { line: step.line, obstacle })
    }
  }

  :changes(transaction.net_effects())
}

// A snapshot, with the script's own writes laid over it.
type Transaction {
  snapshot: read Database,
  written: Map<Text, Map<Value, Row?>> = Map(),  // none for a deleted row
  answers: List<Value> = [],
}

fn Transaction.perform(edit self, action: Action) {
  match action {
    :insert(table_name, cells) => @insert(table_name, cells.map(cell => @evaluate(cell, [])))
    :update(selection, assignments) => @update(selection, assignments)
    :delete(selection) => for row in @matches(selection) {
      @write(selection.table_name, row[0], none)
    }
    :demand(condition) => if not condition.holds([], @answers) { fail Obstacle.unmet_requirement }
    :ask(selection, query) => @answers.push(@answer(selection, query))
  }
}

fn Transaction.insert(edit self, table_name: Str, row: Row) {
  if @row(table_name, row[0]) is not none {
    fail Obstacle.duplicate_key(RowId { table_name, key: row[0] })
  }

  @write(table_name, row[0], row)
}

fn Transaction.update(edit self, selection: Selection, assignments: Map<Size, Expression>) {
  for row in @matches(selection) {
    var updated = copy row
    for column, expression in assignments { updated[column] = @evaluate(expression, row) }
    @write(selection.table_name, row[0], updated)
  }
}

fn Transaction.answer(self, selection: Selection, query: Query) -> Value {
  match query {
    :count => {
      var count = 0
      @each_match(selection, _ => count += 1)
      :int(count)
    }
    :sum(column) => {
      var sum: i128 = 0
      @each_match(selection, row => sum += script.as_number(row[column]))
      :int(Int.of(sum) else fail Obstacle.number_too_large)
    }
    :single(column) => {
      [row] = @matches(selection) else fail Obstacle.not_one_row
      row[column]
    }
  }
}

fn Transaction.evaluate(self, expression: Expression, row: [Value]) -> Value {
  expression.value(row, @answers) else fail Obstacle.number_too_large
}

fn Transaction.write(edit self, table_name: Str, key: Value, take row: Row?) {
  @written.get_or_insert(table_name, Map())[key] = row
}

fn Transaction.row(self, table_name: Str, key: Value) -> Row? {
  if @written.get(table_name) is some(own) and own.get(key) is some(row) { return row }
  @snapshot.rows[table_name].get(key)
}

fn Transaction.matches(self, selection: Selection) -> List<Row> {
  var rows = List<Row>()
  @each_match(selection, row => rows.push(row))
  rows
}

// Rows come in no particular order, so nothing in a preview may depend on it.
fn Transaction.each_match(self, selection: Selection, visit: fn(Row)) {
  Selection { table_name, condition } = selection
  if condition.only_key() is some(key) {
    if @row(table_name, key) is some(row) and condition.holds(row, @answers) { visit(row) }
    return
  }

  written = @written.get(table_name)
  for key, row in @snapshot.rows[table_name] {
    if condition.holds(row, @answers) and not (written is some(own) and own.has(key)) { visit(row) }
  }

  own_rows = written else return
  for _, state in own_rows {
    if state is some(row) and condition.holds(row, @answers) { visit(row) }
  }
}

fn Transaction.net_effects(self) -> Effects {
  var changes: Effects = Map()
  for table_name, rows in @written {
    for key, after in rows {
      id = RowId { table_name, key }
      if effects.change_between(@snapshot.row(id), after) is some(change) { changes[id] = change }
    }
  }

  changes
}
