// Rewrites parts of a script so that they're quicker to run, and still mean the same.
part of script

// Joins conditions by `or`. The values that they list for a column become one set, so that a long
// list takes no longer to test than a short one.
pub fn joined_by_or(parts: [Condition]) -> Condition {
  claim every row: Row {
    every answers: List<Value> {
      result.is_met(row, answers) == any part in parts { part.is_met(row, answers) }
    }
  }

  var lists = Map<Size, Set<Value>>(), others = List<Condition>()
  for at, part in parts {
    invariant every row: Row {
      every answers: List<Value> {
        (any done in parts[..at] { done.is_met(row, answers) })
          == (is_listed(row, lists) or any other in others { other.is_met(row, answers) })
      }
    }

    if part.as_list() is some((column, listed)) {
      lists.get_or_insert(column, Set()).add_all(listed)
    } else {
      others.push(part)
    }
  }

  var merged = lists.map((column, listed) => Condition.among(column, listed)) + others
  if merged.size == 1 { merged.remove(0) } else { :any_of(merged) }
}

spec fn is_listed(row: [Value], lists: Map<Size, Set<Value>>) -> Bool {
  any column, listed in lists { row.get(column) is some(cell) and listed.has(cell) }
}

// If the condition just says that a column has one of some values, returns that column and those.
fn Condition.as_list(self) -> (Size, Set<Value>)? {
  claim if result is some((column, listed)) {
    every row: Row {
      every answers: List<Value> {
        @is_met(row, answers) == (row.get(column) is some(cell) and listed.has(cell))
      }
    }
  }

  match self {
    :among(column, listed) => (column, listed)
    :texts(left, :equal, right) => list_of_one(left, right, :text)
    :numbers([left], :equal, [right]) if not left.is_subtracted and not right.is_subtracted =>
      list_of_one(left.term, right.term, :int)
    else => none
  }
}

fn list_of_one(left: Term, right: Term, kind: Kind) -> (Size, Set<Value>)? {
  match (left, right) {
    (:column(column), :literal(value)) | (:literal(value), :column(column))
      if value.kind() == kind => (column, Set.of([value]))
    else => none
  }
}

// If the condition names the keys that can meet it, lookups can replace a scan of the table.
pub fn Condition.only_keys(self) -> Set<Value>? {
  // No row with another key meets the condition.
  claim if result is some(keys) {
    every row: Row {
      every answers: List<Value> {
        if @is_met(row, answers) { row.first() is some(key) and keys.has(key) }
      }
    }
  }

  match self {
    :all_of(parts) => parts.filter_map(part => part.only_keys()).first()
    :any_of(parts) => {
      var keys = Set<Value>()
      for at, part in parts {
        invariant every row: Row {
          every answers: List<Value> {
            if any done in parts[..at] { done.is_met(row, answers) } {
              row.first() is some(key) and keys.has(key)
            }
          }
        }

        keys.add_all(try part.only_keys())
      }

      keys
    }
    else => if @as_list() is some((0, keys)) { keys } else { none }
  }
}

pub fn Action.with_selection(self, take selection: Selection) -> Action {
  match self {
    :update(_, assignments) => :update(selection, assignments)
    :delete(_) => :delete(selection)
    :ask(_, query) => :ask(selection, query)
    :insert(_, _) | :demand(_) | :set_rule(_, _) => self
  }
}

// Replaces each query with its answer, so that what the selection finds can be kept for another
// run.
pub fn Selection.with_answers(self, answers: [Value]) -> Selection {
  Selection { table_name: @table_name, condition: @condition.with_answers(answers) }
}

fn Condition.with_answers(self, answers: [Value]) -> Condition {
  claim every row: Row { result.is_met(row, []) == @is_met(row, answers) }

  match self {
    :texts(left, comparison, right) =>
      :texts(left.with_answers(answers), comparison, right.with_answers(answers))
    :numbers(left, comparison, right) =>
      :numbers(sum_with_answers(left, answers), comparison, sum_with_answers(right, answers))
    :among(_, _) => self
    :all_of(parts) => :all_of(parts.map(part => part.with_answers(answers)))
    :any_of(parts) => :any_of(parts.map(part => part.with_answers(answers)))
    :negated(inner) => :negated(inner.with_answers(answers))
  }
}

fn sum_with_answers(addends: [Addend], answers: [Value]) -> List<Addend> {
  claim every row: Row {
    are_numbers(result, row, []) == are_numbers(addends, row, answers)
      and exact_total(result, row, []) == exact_total(addends, row, answers)
  }

  addends.map(addend => Addend { ..addend, term: addend.term.with_answers(answers) })
}

fn Term.with_answers(self, answers: [Value]) -> Term {
  if self is :answer(query) { :literal(answers[query]) } else { self }
}

// Equal conditions may list their values in different orders.
pub proof fn equal_conditions_agree(one: Condition, other: Condition) {
  claim if one == other {
    every row: Row { one.is_met(row, []) == other.is_met(row, []) }
  }
}
