// What each step of a script should do. Nothing here depends on the order of the rows.
part of preview

// Whether the action could be carried out on `earlier`, and this is the result.
spec fn Transaction.follows(self, earlier: Transaction, action: Action) -> Bool {
  is_carried_out = match action {
    :ask(selection, query) => @answers.last() is some(answer)
      and @answers == earlier.answers + [answer]
      and earlier.gets(answer, selection, query)
    :demand(condition) => @answers == earlier.answers and condition.is_met([], @answers)
    :insert(_, cells) => @answers == earlier.answers
      and cells.first() is some(key)
      and key.meaning([], @answers) is not none
    :update(_, _) | :delete(_) | :set_rule(_, _) => @answers == earlier.answers
  }

  is_carried_out
    and identical(@snapshot, earlier.snapshot)
    and @has_rules_after(earlier, action)
    and every id: RowId {
      if earlier.would_write(id, action) {
        @has_written(id) and turns(action, earlier.state_of(id), @state_of(id), earlier.answers)
      } else {
        @keeps(id, earlier)
      }
    }
}

// However often a script sets a table's rule, the change is from the one in the snapshot.
spec fn Transaction.has_rules_after(self, earlier: Transaction, action: Action) -> Bool {
  every name: Text {
    if action is :set_rule(table_name, rule) and name == table_name {
      @rule_changes.get(name) == RuleChange { from: earlier.snapshot.rules.get(name), to: rule }
    } else {
      @rule_changes.get(name) == earlier.rule_changes.get(name)
    }
  }
}

spec fn Transaction.would_write(self, id: RowId, action: Action) -> Bool {
  action is not :ask(_, _) and action.reaches(id, @state_of(id), @answers)
}

spec fn Transaction.keeps(self, id: RowId, earlier: Transaction) -> Bool {
  @has_written(id) == earlier.has_written(id) and @state_of(id) == earlier.state_of(id)
}

// What the action makes of a row that it writes.
spec fn turns(action: Action, before: Row?, after: Row?, answers: [Value]) -> Bool {
  match action {
    :insert(_, cells) => before is none and after is some(row) and is_made_of(row, cells, answers)
    :update(_, assignments) =>
      before is some(was) and after is some(now) and is_updated(was, now, assignments, answers)
    :delete(_) => after is none
    :demand(_) | :ask(_, _) | :set_rule(_, _) => false
  }
}

spec fn is_made_of(row: Row, cells: [Expression], answers: [Value]) -> Bool {
  row.size == cells.size and every at in 0..row.size { cells[at].meaning([], answers) == row[at] }
}

// Every assignment reads the row as it was.
spec fn is_updated(
  was: Row,
  now: Row,
  assignments: Map<Size, Expression>,
  answers: [Value],
) -> Bool {
  now.size == was.size
    and (every column, _ in assignments { column < was.size })
    and every column in 0..was.size {
      if assignments.has(column) {
        assignments[column].meaning(was, answers) == now[column]
      } else {
        now[column] == was[column]
      }
    }
}

spec fn Transaction.is_stopped_by(self, obstacle: Obstacle, action: Action) -> Bool {
  match action {
    :insert(_, cells) => if any cell in cells { cell.meaning([], @answers) is none } {
      obstacle == :number_too_large
    } else {
      obstacle is :duplicate_key(id) and @would_write(id, action) and @state_of(id) is not none
    }
    :update(selection, assignments) => obstacle == :number_too_large and any row: Row {
      @is_match(selection, row) and overflows(row, assignments, @answers)
    }
    :delete(_) | :set_rule(_, _) => false
    :demand(condition) => obstacle == :unmet_requirement and not condition.is_met([], @answers)
    :ask(selection, query) => obstacle == obstacle_to(query) and @gets(none, selection, query)
  }
}

spec fn overflows(row: Row, assignments: Map<Size, Expression>, answers: [Value]) -> Bool {
  any _, expression in assignments { expression.meaning(row, answers) is none }
}

// Partway through an update or a delete, just these rows have been written.
spec fn Transaction.has_done(
  self,
  table_name: Str,
  rows: [Row],
  earlier: Transaction,
  action: Action,
) -> Bool {
  @answers == earlier.answers
    and identical((@snapshot, @rule_changes), (earlier.snapshot, earlier.rule_changes))
    and every id: RowId {
      if id.table_name == table_name and earlier.state_of(id) is some(row) and rows.has(row) {
        @has_written(id) and turns(action, row, @state_of(id), earlier.answers)
      } else {
        @keeps(id, earlier)
      }
    }
}
