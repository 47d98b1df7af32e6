// A script, once its names and types have been checked, and what its expressions mean.
import ./effects { RowId }
import ./rules { Rule }
import ./values { Kind, Row, Value }

// `answer(n)` is the result of the script's nth query, counted from 0.
pub type Term = literal(Value) | column(Size) | answer(Size)
pub data Addend { term: Term, is_subtracted: Bool = false }
pub type Expression = text(Term) | number(List<Addend>)

// A symbol comes before any other that it starts with, since the parser tries them in order.
pub table Comparison | symbol: Str {
  not_equal          | "<>"
  at_most            | "<="
  at_least           | ">="
  equal              | "="
  less               | "<"
  greater            | ">"
}

pub type Condition =
  | texts(Term, Comparison, Term)
  | numbers(List<Addend>, Comparison, List<Addend>)
  | among(column: Size, Set<Value>)  // COLUMN = a or COLUMN = b or …
  | all_of(List<Condition>)
  | any_of(List<Condition>)
  | negated(Condition)

pub data Selection { table_name: Text, condition: Condition }
pub type Query = count | sum(column: Size) | single(column: Size)

pub type Action =
  | insert(Text, List<Expression>)
  | update(Selection, Map<Size, Expression>)
  | delete(Selection)
  | demand(Condition)
  | set_rule(Text, Rule?)  // With none, it unprotects the table.
  // A `(select …)` becomes a step of its own, just before the step that uses its answer.
  | ask(Selection, Query)

pub data Step { line: Int, action: Action }
pub type Script = List<Step>

// These say what expressions mean, for the claims. Unlike the code, they have a result even for a
// script that's ill typed, so no proof has to trust the parser's checks.
spec fn Term.meaning(self, row: [Value], answers: [Value]) -> Value? {
  match self {
    :literal(value) => value
    :column(column) => row.get(column)
    :answer(query) => answers.get(query)
  }
}

pub spec fn number_in(value: Value?) -> Int {
  if value is some(:int(number)) { number } else { 0 }
}

spec fn are_numbers(addends: [Addend], row: [Value], answers: [Value]) -> Bool {
  every addend in addends { addend.term.meaning(row, answers) is some(:int(_)) }
}

spec fn exact_total(addends: [Addend], row: [Value], answers: [Value]) -> Int {
  addends.sum(addend => {
    number = number_in(addend.term.meaning(row, answers))
    if addend.is_subtracted { -number } else { number }
  })
}

// It's none if the number is too large for a cell.
pub spec fn cell_for(number: Int) -> Value? {
  if Int.min_value() <= number <= Int.max_value() { :int(number) } else { none }
}

pub spec fn Expression.meaning(self, row: [Value], answers: [Value]) -> Value? {
  match self {
    :text(term) => term.meaning(row, answers)
    :number(addends) => cell_for(exact_total(addends, row, answers))
  }
}

spec fn Comparison.accepts(self, is_less: Bool, is_equal: Bool) -> Bool {
  if is_equal { return self is :at_most | :equal | :at_least }
  if is_less {
    self is :less | :at_most | :not_equal
  } else {
    self is :greater | :at_least | :not_equal
  }
}

pub spec fn Condition.is_met(self, row: [Value], answers: [Value]) -> Bool {
  match self {
    :texts(left, comparison, right) => left.meaning(row, answers) is some(:text(a))
      and right.meaning(row, answers) is some(:text(b))
      and comparison.accepts(a < b, a == b)
    :numbers(left, comparison, right) => {
      (a, b) = (exact_total(left, row, answers), exact_total(right, row, answers))
      are_numbers(left, row, answers)
        and are_numbers(right, row, answers)
        and comparison.accepts(a < b, a == b)
    }
    :among(column, listed) => row.get(column) is some(cell) and listed.has(cell)
    :all_of(parts) => every part in parts { part.is_met(row, answers) }
    :any_of(parts) => any part in parts { part.is_met(row, answers) }
    :negated(inner) => not inner.is_met(row, answers)
  }
}

// Here and below, `state` is the row that has this id, or none if there isn't one.
pub spec fn Selection.selects(self, id: RowId, state: Row?, answers: [Value]) -> Bool {
  id.table_name == @table_name and state is some(row) and @condition.is_met(row, answers)
}

// Whether the action would select this row, or insert one with its key.
pub spec fn Action.reaches(self, id: RowId, state: Row?, answers: [Value]) -> Bool {
  match self {
    :insert(table_name, cells) => id.table_name == table_name
      and cells.first() is some(key)
      and key.meaning([], answers) == id.key
    :update(selection, _) | :delete(selection) | :ask(selection, _) =>
      selection.selects(id, state, answers)
    :demand(_) | :set_rule(_, _) => false
  }
}

fn Term.value(self, row: [Value], answers: [Value]) -> read Value {
  match self {
    :literal(value) => value
    :column(column) => row[column]
    :answer(query) => answers[query]
  }
}

fn Term.as_text(self, row: [Value], answers: [Value]) -> Str {
  :text(text) = @value(row, answers) else panic("the parser checked that this is text")
  text
}

pub fn as_number(value: Value) -> Int {
  :int(number) = value else panic("the parser checked that this is a number")
  number
}

// The sum is exact, so testing a condition can't fail. That's what makes a row irrelevant to a
// script whose conditions it doesn't meet.
pub fn total(addends: [Addend], row: [Value], answers: [Value]) -> i128 {
  claim are_numbers(addends, row, answers) and result == exact_total(addends, row, answers)

  var sum: i128 = 0
  for addend in addends {
    :int(number) =
      addend.term.value(row, answers) else panic("the parser checked that this is a number")
    if addend.is_subtracted { sum -= number } else { sum += number }
  }

  sum
}

// Returns none if the result is a number that's too large for a cell.
pub fn Expression.value(self, row: [Value], answers: [Value]) -> Value? {
  claim result == @meaning(row, answers)

  match self {
    :text(term) => term.value(row, answers)
    :number(addends) => :int(try Int.of(total(addends, row, answers)))
  }
}

fn compare<T: Ordered>(left: T, comparison: Comparison, right: T) -> Bool {
  match comparison {
    :not_equal => left != right
    :at_most => left <= right
    :at_least => left >= right
    :equal => left == right
    :less => left < right
    :greater => left > right
  }
}

pub fn Condition.holds(self, row: [Value], answers: [Value]) -> Bool {
  claim result == @is_met(row, answers)

  match self {
    :texts(left, comparison, right) =>
      compare(left.as_text(row, answers), comparison, right.as_text(row, answers))
    :numbers(left, comparison, right) =>
      compare(total(left, row, answers), comparison, total(right, row, answers))
    :among(column, listed) => listed.has(row[column])
    :all_of(parts) => parts.all(part => part.holds(row, answers))
    :any_of(parts) => parts.any(part => part.holds(row, answers))
    :negated(inner) => not inner.holds(row, answers)
  }
}

// Joins conditions by `or`. The values that they list for a column become one set, so that a long
// list takes no longer to test than a short one.
pub fn joined_by_or(parts: [Condition]) -> Condition {
  claim every row: Row {
    every answers: List<Value> {
      result.is_met(row, answers) == any part in parts { part.is_met(row, answers) }
    }
  }

  var lists = Map<Size, Set<Value>>(), others = List<Condition>()
  for at, part in parts {
    invariant every row: Row {
      every answers: List<Value> {
        (any done in parts[..at] { done.is_met(row, answers) })
          == (is_listed(row, lists) or any other in others { other.is_met(row, answers) })
      }
    }

    if part.as_list() is some((column, listed)) {
      lists.get_or_insert(column, Set()).add_all(listed)
    } else {
      others.push(part)
    }
  }

  var merged = lists.map((column, listed) => Condition.among(column, listed)) + others
  if merged.size == 1 { merged.remove(0) } else { :any_of(merged) }
}

spec fn is_listed(row: [Value], lists: Map<Size, Set<Value>>) -> Bool {
  any column, listed in lists { row.get(column) is some(cell) and listed.has(cell) }
}

// If the condition just says that a column has one of some values, returns that column and those.
fn Condition.as_list(self) -> (Size, Set<Value>)? {
  claim if result is some((column, listed)) {
    every row: Row {
      every answers: List<Value> {
        @is_met(row, answers) == (row.get(column) is some(cell) and listed.has(cell))
      }
    }
  }

  match self {
    :among(column, listed) => (column, listed)
    :texts(left, :equal, right) => list_of_one(left, right, :text)
    :numbers([left], :equal, [right]) if not left.is_subtracted and not right.is_subtracted =>
      list_of_one(left.term, right.term, :int)
    else => none
  }
}

fn list_of_one(left: Term, right: Term, kind: Kind) -> (Size, Set<Value>)? {
  match (left, right) {
    (:column(column), :literal(value)) | (:literal(value), :column(column))
      if value.kind() == kind => (column, Set.of([value]))
    else => none
  }
}

// If the condition names the keys that can meet it, lookups can replace a scan of the table.
pub fn Condition.only_keys(self) -> Set<Value>? {
  // No row with another key meets the condition.
  claim if result is some(keys) {
    every row: Row {
      every answers: List<Value> {
        if @is_met(row, answers) { row.first() is some(key) and keys.has(key) }
      }
    }
  }

  match self {
    :all_of(parts) => parts.filter_map(part => part.only_keys()).first()
    :any_of(parts) => {
      var keys = Set<Value>()
      for at, part in parts {
        invariant every row: Row {
          every answers: List<Value> {
            if any done in parts[..at] { done.is_met(row, answers) } {
              row.first() is some(key) and keys.has(key)
            }
          }
        }

        keys.add_all(try part.only_keys())
      }

      keys
    }
    else => if @as_list() is some((0, keys)) { keys } else { none }
  }
}

pub fn Action.with_selection(self, take selection: Selection) -> Action {
  match self {
    :update(_, assignments) => :update(selection, assignments)
    :delete(_) => :delete(selection)
    :ask(_, query) => :ask(selection, query)
    :insert(_, _) | :demand(_) | :set_rule(_, _) => self
  }
}

// Replaces each query with its answer.
pub fn Selection.with_answers(self, answers: [Value]) -> Selection {
  Selection { table_name: @table_name, condition: @condition.with_answers(answers) }
}

fn Condition.with_answers(self, answers: [Value]) -> Condition {
  claim every row: Row { result.is_met(row, []) == @is_met(row, answers) }

  match self {
    :texts(left, comparison, right) =>
      :texts(left.with_answers(answers), comparison, right.with_answers(answers))
    :numbers(left, comparison, right) =>
      :numbers(sum_with_answers(left, answers), comparison, sum_with_answers(right, answers))
    :among(_, _) => self
    :all_of(parts) => :all_of(parts.map(part => part.with_answers(answers)))
    :any_of(parts) => :any_of(parts.map(part => part.with_answers(answers)))
    :negated(inner) => :negated(inner.with_answers(answers))
  }
}

fn sum_with_answers(addends: [Addend], answers: [Value]) -> List<Addend> {
  claim every row: Row {
    are_numbers(result, row, []) == are_numbers(addends, row, answers)
      and exact_total(result, row, []) == exact_total(addends, row, answers)
  }

  addends.map(addend => Addend { ..addend, term: addend.term.with_answers(answers) })
}

fn Term.with_answers(self, answers: [Value]) -> Term {
  if self is :answer(query) { :literal(answers[query]) } else { self }
}

// Equal conditions may list their values in different orders.
pub proof fn equal_conditions_agree(one: Condition, other: Condition) {
  claim if one == other {
    every row: Row { one.is_met(row, []) == other.is_met(row, []) }
  }
}
