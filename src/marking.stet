// Tells which scripts a commit may affect, by looking only at the rows and rules that it changes.
//
// A script reaches a committed row only by selecting it, or by inserting one with the same key. If
// it would do neither with a row as it was or as it becomes, that row's change can't affect it. A
// table's rule only affects a script that sets it.
import ./database { Database }
import ./effects { Change, Effects, RowId, Target }
import ./preview
import ./script { Action, Addend, Condition, Expression, Script, Selection }
import ./values { Row, Value }

pub type Footprint {
  // The old and new states of the rows that a commit changes, by table and then by key.
  states: Map<Text, Map<Value, List<Row>>>,
  changed_rules: Set<Text>,  // by table
}

spec fn Footprint.has(self, id: RowId, row: Row) -> Bool {
  @states.get(id.table_name) is some(changed)
    and changed.get(id.key) is some(rows)
    and rows.has(row)
}

// Whether it has both states of a row, unless they're the same.
spec fn Footprint.covers(self, id: RowId, was: Row?, now: Row?) -> Bool {
  was == now
    or ((if was is some(row) { @has(id, row) }) and (if now is some(row) { @has(id, row) }))
}

spec fn Footprint.covers_change(self, target: Target, change: Change, before: Database) -> Bool {
  id = target.row_id()
    else return @changed_rules.has(target.table_name)
      or (change is :rule(made) and made.to == before.rules.get(target.table_name))
  every now: Row? {
    if change.turns(before.row(id), now) { @covers(id, before.row(id), now) }
  }
}

pub spec fn Footprint.is_of(self, changes: Effects, before: Database) -> Bool {
  every target, change in changes { @covers_change(target, change, before) }
}

// Whether the action reaches none of these rows or rules, whatever its queries answer.
pub spec fn Footprint.is_clear_of(self, action: Action) -> Bool {
  if action is :set_rule(table_name, _) { return not @changed_rules.has(table_name) }
  every id: RowId {
    every row: Row {
      every answers: List<Value> {
        if @has(id, row) and row.first() == id.key { not action.reaches(id, row, answers) }
      }
    }
  }
}

pub fn Footprint.new(changes: Effects, before: Database) -> Footprint {
  claim result.is_of(changes, before)

  var footprint = Footprint { states: Map(), changed_rules: Set() }
  for target, change in changes {
    invariant every done, made in changes {
      _rest.has(done) or footprint.covers_change(done, made, before)
    }

    if target.row_id() is some(id) {
      was = before.row(id)
      now = change.applied_to(was)
      if was != now { footprint.add(id, was, now) }
    } else if change.of_rule().to != before.rules.get(target.table_name) {
      footprint.changed_rules.add(target.table_name)
    }
  }

  footprint
}

fn Footprint.add(edit self, id: RowId, take was: Row?, take now: Row?) {
  claim @covers(id, was, now)
  claim every other: RowId {
    every row: Row {
      if (old self).has(other, row) { @has(other, row) }
    }
  }

  edit both = @states.get_or_insert(id.table_name, Map()).get_or_insert(id.key, [])
  if was is some(row) { both.push(row) }
  if now is some(row) { both.push(row) }
}

pub fn Footprint.may_affect(self, steps: Script) -> Bool {
  claim result or every step in steps { @is_clear_of(step.action) }

  steps.any(step => @may_be_reached_by(step.action))
}

// A script that isn't marked gives the same preview after the commit as it did before.
pub proof fn unmarked_is_unaffected(
  footprint: Footprint,
  steps: Script,
  changes: Effects,
  before: Database,
  after: Database,
) {
  require footprint.is_of(changes, before), after.differs_by(changes, before)
  require every step in steps { footprint.is_clear_of(step.action) }
  claim preview.is_the_same(steps, before, after)

  // Every row that differs is in the footprint, in both its states, so no step reaches one.
  prove every id: RowId { footprint.covers(id, before.row(id), after.row(id)) }

  preview.blind_is_unaffected(steps, before, after)
}

fn Footprint.may_be_reached_by(self, action: Action) -> Bool {
  claim result or @is_clear_of(action)

  match action {
    :insert(table_name, cells) => @may_have_key(table_name, cells[0])
    :update(selection, _) | :delete(selection) | :ask(selection, _) => @may_be_in(selection)
    :demand(_) => false
    :set_rule(table_name, _) => @changed_rules.has(table_name)
  }
}

fn Footprint.may_have_key(self, table_name: Str, key: Expression) -> Bool {
  changed = @states.get(table_name) else return false
  is_known = match key {
    :text(term) => term is not :answer(_)
    :number(addends) => not needs_answer(addends)
  }

  not is_known or (key.value([], []) is some(value) and changed.has(value))
}

fn Footprint.may_be_in(self, selection: Selection) -> Bool {
  Selection { table_name, condition } = selection
  changed = @states.get(table_name) else return false
  if condition.only_keys() is some(keys) {
    return keys.any(
      key => changed.get(key) is some(rows) and rows.any(row => may_be(true, condition, row))
    )
  }

  changed.any((_, rows) => rows.any(row => may_be(true, condition, row)))
}

// Whether the condition could come out as `verdict`, when its queries could have any answers.
fn may_be(verdict: Bool, condition: Condition, row: [Value]) -> Bool {
  claim result or every answers: List<Value> { condition.is_met(row, answers) != verdict }

  match condition {
    :texts(left, _, right) =>
      left is :answer(_) or right is :answer(_) or condition.holds(row, []) == verdict
    :numbers(left, _, right) =>
      needs_answer(left) or needs_answer(right) or condition.holds(row, []) == verdict
    :among(_, _) => condition.holds(row, []) == verdict
    :all_of(parts) if verdict => parts.all(part => may_be(true, part, row))
    :all_of(parts) => parts.any(part => may_be(false, part, row))
    :any_of(parts) if verdict => parts.any(part => may_be(true, part, row))
    :any_of(parts) => parts.all(part => may_be(false, part, row))
    :negated(inner) => may_be(not verdict, inner, row)
  }
}

fn needs_answer(addends: [Addend]) -> Bool { addends.any(addend => addend.term is :answer(_)) }
