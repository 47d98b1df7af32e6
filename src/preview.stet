// Runs a script on a snapshot, to find out what it would do. The snapshot is only read.
part scans, proofs/matches, proofs/steps, proofs/scripts, proofs/reruns, proofs/scans

import ./database { Database }
import ./effects { Change, Effects, RowId, RuleChange, rule_target }
import ./script { Action, Condition, Expression, Query, Script, Selection, Step }
import ./values { Row, Value }

pub type Obstacle = unmet_requirement | duplicate_key(RowId) | not_one_row | number_too_large
pub data Failure { line: Int, obstacle: Obstacle }
pub type Preview = changes(Effects) | blocked(Failure)

pub fn run(steps: Script, snapshot: Database) -> Preview {
  claim result.is_true_of(steps, snapshot)

  var transaction = Transaction { snapshot }
  for at, step in steps {
    invariant transaction.results_from(steps[..at], snapshot)

    transaction.perform(step.action) catch obstacle {
      return :blocked(Failure { line: step.line, obstacle })
    }
  }

  :changes(transaction.net_effects())
}

// A snapshot, with the script's own writes laid over it.
type Transaction {
  snapshot: read Database,
  written: Map<Text, Map<Value, Row?>> = Map(),  // none for a deleted row
  rule_changes: Map<Text, RuleChange> = Map(),
  answers: List<Value> = [],
}
  claim every _, own in @written {
    every key, state in own {
      if state is some(row) { row.first() == key }
    }
  }

fn Transaction.perform(edit self, action: Action) {
  claim if succeeds { @follows(old self, action) }
  claim if fails obstacle { (old self).is_stopped_by(obstacle, action) }

  match action {
    :insert(table_name, cells) => @insert(table_name, cells)
    :update(selection, assignments) => @update(selection, assignments)
    :delete(selection) => @delete(selection)
    :demand(condition) => if not condition.holds([], @answers) { fail Obstacle.unmet_requirement }
    :ask(selection, query) => @answers.push(@answer(selection, query))
    :set_rule(table_name, rule) => @rule_changes[table_name] = RuleChange {
      from: @snapshot.rules.get(table_name),
      to: rule,
    }
  }
}

fn Transaction.insert(edit self, table_name: Str, cells: List<Expression>) {
  spec action = Action.insert(table_name, cells)
  claim if succeeds { @follows(old self, action) }
  claim if fails obstacle { (old self).is_stopped_by(obstacle, action) }

  row = cells.map(cell => @evaluate(cell, []))
  if @row(table_name, row[0]) is not none {
    fail Obstacle.duplicate_key(RowId { table_name, key: row[0] })
  }

  @write(table_name, row[0], row)
}

fn Transaction.update(edit self, selection: Selection, assignments: Map<Size, Expression>) {
  spec action = Action.update(selection, assignments)
  claim if succeeds { @follows(old self, action) }
  claim if fails obstacle { (old self).is_stopped_by(obstacle, action) }

  rows = @matches(selection)
  for at, row in rows {
    invariant @has_done(selection.table_name, rows[..at], old self, action)

    @write(selection.table_name, row[0], @updated(row, assignments))
  }
}

fn Transaction.updated(self, row: Row, assignments: Map<Size, Expression>) -> Row {
  claim if succeeds { is_updated(row, result, assignments, @answers) }
  claim if fails obstacle {
    obstacle == :number_too_large and overflows(row, assignments, @answers)
  }

  var updated = copy row
  for column, expression in assignments {
    invariant every at in 0..row.size {
      if assignments.has(at) and not _rest.has(at) {
        assignments[at].meaning(row, @answers) == updated[at]
      } else {
        updated[at] == row[at]
      }
    }

    updated[column] = @evaluate(expression, row)
  }

  updated
}

fn Transaction.delete(edit self, selection: Selection) {
  spec action = Action.delete(selection)
  claim @follows(old self, action)

  rows = @matches(selection)
  for at, row in rows {
    invariant @has_done(selection.table_name, rows[..at], old self, action)

    @write(selection.table_name, row[0], none)
  }
}

fn Transaction.answer(self, selection: Selection, query: Query) -> Value {
  claim if succeeds { @gets(result, selection, query) }
  claim if fails obstacle {
    @gets(none, selection, query) and obstacle == obstacle_to(query)
  }

  var seen: Visited = proof_only([])
  match query {
    :count => {
      var count = 0
      @each_match(selection, edit seen, _ => {
        invariant count == seen.size

        count += 1
      })

      proof gets_from(self, selection, query, Found { rows: seen })
      :int(count)
    }
    :sum(column) => {
      var sum: i128 = 0
      @each_match(selection, edit seen, row => {
        invariant sum == column_total(seen, column)

        sum += script.as_number(row[column])
      })

      proof gets_from(self, selection, query, Found { rows: seen })
      :int(Int.of(sum) else fail Obstacle.number_too_large)
    }
    :single(column) => {
      rows = @matches(selection)
      proof gets_from(self, selection, query, Found { rows })
      [row] = rows else fail Obstacle.not_one_row
      row[column]
    }
  }
}

fn Transaction.evaluate(self, expression: Expression, row: [Value]) -> Value {
  expression.value(row, @answers) else fail Obstacle.number_too_large
}

fn Transaction.write(edit self, table_name: Str, key: Value, take row: Row?) {
  require if row is some(cells) { cells.first() == key }
  spec id = RowId { table_name, key }
  claim @has_written(id) and @state_of(id) == row
  claim every other: RowId { other == id or @keeps(other, old self) }
  claim identical(@snapshot, old @snapshot) and @answers == old @answers
  claim identical(@rule_changes, old @rule_changes)

  @written.get_or_insert(table_name, Map())[key] = row
}

fn Transaction.row(self, table_name: Str, key: Value) -> Row? {
  if @written.get(table_name) is some(own) and own.get(key) is some(row) { return row }
  @snapshot.rows[table_name].get(key)
}

fn Transaction.matches(self, selection: Selection) -> List<Row> {
  claim @finds(selection, result)

  var rows = List<Row>()
  var seen: Visited = proof_only([])
  @each_match(selection, edit seen, row => {
    invariant rows == seen

    rows.push(row)
  })

  rows
}

// The rows that have been passed to a closure so far. Only the proofs keep this list.
type Visited = ProofOnly<List<Row>>

// Rows come in no particular order, so nothing in a preview may depend on it.
fn Transaction.each_match(self, selection: Selection, edit seen: Visited, visit: fn(Row)) {
  proved require seen.is_empty()
  claim @finds(selection, seen)

  Selection { table_name, condition } = selection
  if condition.only_keys() is some(keys) {
    for key in keys {
      invariant every other in seen { @is_match(selection, other) }
      invariant every other: Row {
        seen.count_of(other)
          == if @is_match(selection, other) and not _rest.has(other[0]) { 1 } else { 0 }
      }

      if @row(table_name, key) is some(row) and condition.holds(row, @answers) {
        visit(row)
        seen = proof_only(seen + [row])
      }
    }

    return
  }

  written = @written.get(table_name)
  committed = @snapshot.rows[table_name]
  for key, row in committed {
    invariant every other in seen { @is_match(selection, other) }
    invariant every other: Row {
      seen.count_of(other)
        == if @is_match(selection, other)
            and not _rest.has(other[0])
            and not @has_written(RowId { table_name, key: other[0] }) {
              1
            } else {
              0
            }
    }

    if condition.holds(row, @answers) and not (written is some(own) and own.has(key)) {
      visit(row)
      seen = proof_only(seen + [row])
    }
  }

  own_rows = written else return
  for _, state in own_rows {
    invariant every other in seen { @is_match(selection, other) }
    invariant every other: Row {
      seen.count_of(other)
        == if @is_match(selection, other) and not _rest.has(other[0]) { 1 } else { 0 }
    }

    if state is some(row) and condition.holds(row, @answers) {
      visit(row)
      seen = proof_only(seen + [row])
    }
  }
}

fn Transaction.net_effects(self) -> Effects {
  claim @amounts_to(result)

  var changes = @rule_effects()
  for table_name, rows in @written {
    invariant @has_rule_effects(changes)
    invariant every id: RowId {
      if _rest.has(id.table_name) {
        not changes.has(id.target())
      } else {
        @has_net_effect(id, changes.get(id.target()))
      }
    }

    spec of_other_tables = changes
    for key, after in rows {
      invariant @has_rule_effects(changes)
      invariant every other: RowId {
        if other.table_name == table_name and not _rest.has(other.key) {
          @has_net_effect(other, changes.get(other.target()))
        } else {
          identical(changes.get(other.target()), of_other_tables.get(other.target()))
        }
      }

      id = RowId { table_name, key }
      if effects.change_between(@snapshot.row(id), after) is some(change) {
        changes[id.target()] = change
      }
    }
  }

  changes
}

fn Transaction.rule_effects(self) -> Effects {
  claim @has_rule_effects(result)
  claim every target, _ in result { target.key is none }

  var changes: Effects = Map()
  for table_name, change in @rule_changes {
    invariant every name: Text {
      if changes.get(rule_target(name)) is some(listed) {
        listed is :rule(made) and @rule_changes.get(name) == made
      } else {
        _rest.has(name) or not @rule_changes.has(name)
      }
    }

    changes[rule_target(table_name)] = :rule(change)
  }

  changes
}
