// A slow, plain meaning for scripts, written from README.md. It shares only data types with the
// engine: it has no parser and no lookup by key, and works on a copy of all the rows.
import ./effects { CellChange, Change, Effects, RowId, RuleChange, Target }
import ./preview { Failure, Obstacle, Preview }
import ./rules { Rules }
import ./sketches { Filter, Formula, Selected, Sketch, Statement, Table }
import ./values { Row, Value }

pub type Rows = Map<RowId, Row>

pub data Contents { rows: Rows = Map(), rules: Rules = Map() }

// What approvers should be shown, and what a commit should leave.
pub data Outcome { shown: Preview, after: Contents }

type Workspace {
  rows: Rows,
  rules: Rules,
  touched: Set<RowId> = Set(),
  rules_set: Set<Text> = Set(),
}

pub fn run(sketch: Sketch, before: Contents) -> Outcome {
  var workspace = Workspace { rows: before.rows, rules: before.rules }
  for index, statement in sketch {
    workspace.perform(statement) catch obstacle {
      return Outcome { shown: :blocked(Failure { line: index + 1, obstacle }), after: before }
    }
  }

  var changes: Effects = Map()
  for id in workspace.touched {
    target = Target { table_name: id.table_name, key: id.key }
    match (before.rows.get(id), workspace.rows.get(id)) {
      (some(was), some(now)) => changes[target] = cell_changes(was, now)
      (some(was), none) => changes[target] = :delete(was)
      (none, some(now)) => changes[target] = :insert(now)
      (none, none) => {}
    }
  }

  for name in workspace.rules_set {
    change = RuleChange { from: before.rules.get(name), to: workspace.rules.get(name) }
    changes[Target { table_name: name, key: none }] = :rule(change)
  }

  after = Contents { rows: workspace.rows, rules: workspace.rules }
  Outcome { shown: :changes(changes), after }
}

fn cell_changes(was: Row, now: Row) -> Change {
  cells = List.filled_by(was.size, at => (Size(at), CellChange { from: was[at], to: now[at] }))
  :update(Map.of_pairs(cells.filter(((_, cell)) => cell.from != cell.to)))
}

fn Workspace.perform(edit self, statement: Statement) {
  match statement {
    :insert(target, new_rows) => for cells in new_rows {
      row = cells.map(cell => answered(cell, @rows)).map(cell => cell_value(cell, []))
      id = RowId { table_name: target.name, key: row[0] }
      if @rows.put(id, row) is not none { fail Obstacle.duplicate_key(id) }
      @touched.add(id)
    }
    :update(target, assignments, filter) => {
      formulas = assignments.map(((column, value)) => (column, answered(value, @rows)))
      for id, was in matching(target, filter, @rows) {
        for (column, value) in formulas { @rows[id][column] = cell_value(value, was) }
        @touched.add(id)
      }
    }
    :delete(target, filter) => for id, _ in matching(target, filter, @rows) {
      @rows.swap_remove(id)
      @touched.add(id)
    }
    :demand(filter) => if not passes(with_answers(filter, @rows), []) {
      fail Obstacle.unmet_requirement
    }
    :set_rule(target, rule) => {
      if rule is some(given) {
        @rules[target.name] = given
      } else {
        @rules.swap_remove(target.name)
      }

      @rules_set.add(target.name)
    }
  }
}

fn matching(target: Table, filter: Filter, rows: Rows) -> Rows {
  settled = with_answers(filter, rows)
  rows.filter((id, row) => id.table_name == target.name and passes(settled, row))
}

// This and `answered` replace each query with its answer, from left to right.
fn with_answers(filter: Filter, rows: Rows) -> Filter {
  match filter {
    :all_rows => :all_rows
    :compare(left, symbol, right) => :compare(answered(left, rows), symbol, answered(right, rows))
    :both(first, second) => :both(with_answers(first, rows), with_answers(second, rows))
    :either(first, second) => :either(with_answers(first, rows), with_answers(second, rows))
    :negated(inner) => :negated(with_answers(inner, rows))
  }
}

fn answered(formula: Formula, rows: Rows) -> Formula {
  match formula {
    :literal(_) | :column(_) => formula
    :plus(left, right) => :plus(answered(left, rows), answered(right, rows))
    :minus(left, right) => :minus(answered(left, rows), answered(right, rows))
    :query(selected, target, filter) =>
      :literal(answer(selected, matching(target, filter, rows).values()))
  }
}

fn answer(selected: Selected, found: [Row]) -> Value {
  match selected {
    :count => :int(found.size)
    :sum(column) => fitted(found.sum(row => exact(:column(column), row)))
    :single(column) => if found.size == 1 { found[0][column] } else { fail Obstacle.not_one_row }
  }
}

fn passes(filter: Filter, row: [Value]) -> Bool {
  match filter {
    :all_rows => true
    :compare(left, symbol, right) => {
      (a, b) = (rank(left, row), rank(right, row))
      symbol.contains(if a < b { "<" } else if a > b { ">" } else { "=" })
    }
    :both(first, second) => passes(first, row) and passes(second, row)
    :either(first, second) => passes(first, row) or passes(second, row)
    :negated(inner) => not passes(inner, row)
  }
}

// Orders numbers by size, and text by its bytes.
fn rank(formula: Formula, row: [Value]) -> List<i128> {
  :text(text) = (lone_value(formula, row) else :int(0)) else return [exact(formula, row)]
  text.bytes.map(byte => i128(byte))
}

fn cell_value(formula: Formula, row: [Value]) -> Value {
  lone_value(formula, row) else fitted(exact(formula, row))
}

fn exact(formula: Formula, row: [Value]) -> i128 {
  if formula is :plus(left, right) { return exact(left, row) + exact(right, row) }
  if formula is :minus(left, right) { return exact(left, row) - exact(right, row) }
  some(:int(number)) = lone_value(formula, row) else panic("the sketch is well typed")
  number
}

fn lone_value(formula: Formula, row: [Value]) -> Value? {
  match formula {
    :literal(value) => value
    :column(column) => row[column]
    else => none
  }
}

fn fitted(number: i128) -> Value { :int(Int.of(number) else fail Obstacle.number_too_large) }
