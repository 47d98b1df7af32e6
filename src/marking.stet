// Tells which scripts a commit may affect, by looking only at the rows that it changes.
//
// A script reaches a committed row only by selecting it, or by inserting one with the same key. If
// it would do neither with a row as it was or as it becomes, that row's change can't affect it.
import ./database { Database }
import ./effects { Effects }
import ./script { Action, Addend, Condition, Expression, Script, Selection }
import ./values { Row, Value }

// The old and new states of the rows that a commit changes, by table and then by key.
pub type Footprint { states: Map<Text, Map<Value, List<Row>>> }

pub fn Footprint.new(changes: Effects, before: Database) -> Footprint {
  var states = Map<Text, Map<Value, List<Row>>>()
  for id, change in changes {
    was = before.row(id)
    now = change.applied_to(was)
    if was == now { continue }

    edit both = states.get_or_insert(id.table_name, Map()).get_or_insert(id.key, [])
    if was is some(row) { both.push(row) }
    if now is some(row) { both.push(row) }
  }

  Footprint { states }
}

pub fn Footprint.may_affect(self, steps: Script) -> Bool {
  steps.any(step => @may_be_reached_by(step.action))
}

fn Footprint.may_be_reached_by(self, action: Action) -> Bool {
  match action {
    :insert(table_name, cells) => @may_have_key(table_name, cells[0])
    :update(selection, _) | :delete(selection) | :ask(selection, _) => @may_be_in(selection)
    :demand(_) => false
  }
}

fn Footprint.may_have_key(self, table_name: Str, key: Expression) -> Bool {
  changed = @states.get(table_name) else return false
  is_known = match key {
    :text(term) => term is not :answer(_)
    :number(addends) => not needs_answer(addends)
  }

  not is_known or (key.value([], []) is some(value) and changed.has(value))
}

fn Footprint.may_be_in(self, selection: Selection) -> Bool {
  Selection { table_name, condition } = selection
  changed = @states.get(table_name) else return false
  if condition.only_key() is some(key) {
    return changed.get(key) is some(rows) and rows.any(row => may_be(true, condition, row))
  }

  changed.any((_, rows) => rows.any(row => may_be(true, condition, row)))
}

// Whether the condition could come out as `verdict`, when its queries could have any answers.
fn may_be(verdict: Bool, condition: Condition, row: [Value]) -> Bool {
  match condition {
    :texts(left, _, right) =>
      left is :answer(_) or right is :answer(_) or condition.holds(row, []) == verdict
    :numbers(left, _, right) =>
      needs_answer(left) or needs_answer(right) or condition.holds(row, []) == verdict
    :all_of(parts) if verdict => parts.all(part => may_be(true, part, row))
    :all_of(parts) => parts.any(part => may_be(false, part, row))
    :any_of(parts) if verdict => parts.any(part => may_be(true, part, row))
    :any_of(parts) => parts.all(part => may_be(false, part, row))
    :negated(inner) => may_be(not verdict, inner, row)
  }
}

fn needs_answer(addends: [Addend]) -> Bool { addends.any(addend => addend.term is :answer(_)) }
