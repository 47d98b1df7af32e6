// Tells which scripts a commit may affect, by looking only at the rows that it changes.
//
// A script reaches a committed row only by selecting it, or by inserting one with the same key. If
// it would do neither with a row as it was or as it becomes, that row's change can't affect it.
import ./database { Database }
import ./effects { Change, Effects, RowId }
import ./preview
import ./script { Action, Addend, Condition, Expression, Script, Selection }
import ./values { Row, Value }

// The old and new states of the rows that a commit changes, by table and then by key.
pub type Footprint { states: Map<Text, Map<Value, List<Row>>> }

spec fn Footprint.has(self, id: RowId, row: Row) -> Bool {
  @states.get(id.table_name) is some(changed)
    and changed.get(id.key) is some(rows)
    and rows.has(row)
}

// Whether it has both states of a row, unless they're the same.
spec fn Footprint.covers(self, id: RowId, was: Row?, now: Row?) -> Bool {
  was == now
    or ((if was is some(row) { @has(id, row) }) and (if now is some(row) { @has(id, row) }))
}

spec fn Footprint.covers_change(self, id: RowId, change: Change, was: Row?) -> Bool {
  every now: Row? {
    if change.turns(was, now) { @covers(id, was, now) }
  }
}

pub spec fn Footprint.is_of(self, changes: Effects, before: Database) -> Bool {
  every id, change in changes { @covers_change(id, change, before.row(id)) }
}

// Whether the action reaches none of these rows, whatever its queries answer.
pub spec fn Footprint.is_clear_of(self, action: Action) -> Bool {
  every id: RowId {
    every row: Row {
      every answers: List<Value> {
        if @has(id, row) and row.first() == id.key { not action.reaches(id, row, answers) }
      }
    }
  }
}

pub fn Footprint.new(changes: Effects, before: Database) -> Footprint {
  claim result.is_of(changes, before)

  var footprint = Footprint { states: Map() }
  for id, change in changes {
    invariant every done, made in changes {
      _rest.has(done) or footprint.covers_change(done, made, before.row(done))
    }

    was = before.row(id)
    now = change.applied_to(was)
    if was != now { footprint.add(id, was, now) }
  }

  footprint
}

fn Footprint.add(edit self, id: RowId, take was: Row?, take now: Row?) {
  claim @covers(id, was, now)
  claim every other: RowId {
    every row: Row {
      if (old self).has(other, row) { @has(other, row) }
    }
  }

  edit both = @states.get_or_insert(id.table_name, Map()).get_or_insert(id.key, [])
  if was is some(row) { both.push(row) }
  if now is some(row) { both.push(row) }
}

pub fn Footprint.may_affect(self, steps: Script) -> Bool {
  claim result or every step in steps { @is_clear_of(step.action) }

  steps.any(step => @may_be_reached_by(step.action))
}

// A script that isn't marked gives the same preview after the commit as it did before.
pub proof fn unmarked_is_unaffected(
  footprint: Footprint,
  steps: Script,
  changes: Effects,
  before: Database,
  after: Database,
) {
  require footprint.is_of(changes, before), after.differs_by(changes, before)
  require every step in steps { footprint.is_clear_of(step.action) }
  claim preview.is_the_same(steps, before, after)

  // Every row that differs is in the footprint, in both its states, so no step reaches one.
  prove every id: RowId { footprint.covers(id, before.row(id), after.row(id)) }

  preview.blind_is_unaffected(steps, before, after)
}

fn Footprint.may_be_reached_by(self, action: Action) -> Bool {
  claim result or @is_clear_of(action)

  match action {
    :insert(table_name, cells) => @may_have_key(table_name, cells[0])
    :update(selection, _) | :delete(selection) | :ask(selection, _) => @may_be_in(selection)
    :demand(_) => false
  }
}

fn Footprint.may_have_key(self, table_name: Str, key: Expression) -> Bool {
  changed = @states.get(table_name) else return false
  is_known = match key {
    :text(term) => term is not :answer(_)
    :number(addends) => not needs_answer(addends)
  }

  not is_known or (key.value([], []) is some(value) and changed.has(value))
}

fn Footprint.may_be_in(self, selection: Selection) -> Bool {
  Selection { table_name, condition } = selection
  changed = @states.get(table_name) else return false
  if condition.only_key() is some(key) {
    return changed.get(key) is some(rows) and rows.any(row => may_be(true, condition, row))
  }

  changed.any((_, rows) => rows.any(row => may_be(true, condition, row)))
}

// Whether the condition could come out as `verdict`, when its queries could have any answers.
fn may_be(verdict: Bool, condition: Condition, row: [Value]) -> Bool {
  claim result or every answers: List<Value> { condition.is_met(row, answers) != verdict }

  match condition {
    :texts(left, _, right) =>
      left is :answer(_) or right is :answer(_) or condition.holds(row, []) == verdict
    :numbers(left, _, right) =>
      needs_answer(left) or needs_answer(right) or condition.holds(row, []) == verdict
    :all_of(parts) if verdict => parts.all(part => may_be(true, part, row))
    :all_of(parts) => parts.any(part => may_be(false, part, row))
    :any_of(parts) if verdict => parts.any(part => may_be(true, part, row))
    :any_of(parts) => parts.all(part => may_be(false, part, row))
    :negated(inner) => may_be(not verdict, inner, row)
  }
}

fn needs_answer(addends: [Addend]) -> Bool { addends.any(addend => addend.term is :answer(_)) }
