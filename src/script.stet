// A script, once its names and types have been checked, and what its expressions mean.
part shortcuts

import ./effects { RowId }
import ./rules { Rule }
import ./values { Kind, Row, Value }

// `answer(n)` is the result of the script's nth query, counted from 0.
pub type Term = literal(Value) | column(Size) | answer(Size)
pub data Addend { term: Term, is_subtracted: Bool = false }
pub type Expression = text(Term) | number(List<Addend>)

// A symbol comes before any other that it starts with, since the parser tries them in order.
pub table Comparison | symbol: Str {
  not_equal          | "<>"
  at_most            | "<="
  at_least           | ">="
  equal              | "="
  less               | "<"
  greater            | ">"
}

pub type Condition =
  | texts(Term, Comparison, Term)
  | numbers(List<Addend>, Comparison, List<Addend>)
  | among(column: Size, Set<Value>)  // COLUMN = a or COLUMN = b or …
  | all_of(List<Condition>)
  | any_of(List<Condition>)
  | negated(Condition)

pub data Selection { table_name: Text, condition: Condition }
pub type Query = count | sum(column: Size) | single(column: Size)

pub type Action =
  | insert(Text, List<Expression>)
  | update(Selection, Map<Size, Expression>)
  | delete(Selection)
  | demand(Condition)
  | set_rule(Text, Rule?)  // With none, it unprotects the table.
  // A `(select …)` becomes a step of its own, just before the step that uses its answer.
  | ask(Selection, Query)

pub data Step { line: Int, action: Action }
pub type Script = List<Step>

// These say what expressions mean, for the claims. Unlike the code, they have a result even for a
// script that's ill typed, so no proof has to trust the parser's checks.
spec fn Term.meaning(self, row: [Value], answers: [Value]) -> Value? {
  match self {
    :literal(value) => value
    :column(column) => row.get(column)
    :answer(query) => answers.get(query)
  }
}

pub spec fn number_in(value: Value?) -> Int {
  if value is some(:int(number)) { number } else { 0 }
}

spec fn are_numbers(addends: [Addend], row: [Value], answers: [Value]) -> Bool {
  every addend in addends { addend.term.meaning(row, answers) is some(:int(_)) }
}

spec fn exact_total(addends: [Addend], row: [Value], answers: [Value]) -> Int {
  addends.sum(addend => {
    number = number_in(addend.term.meaning(row, answers))
    if addend.is_subtracted { -number } else { number }
  })
}

// It's none if the number is too large for a cell.
pub spec fn cell_for(number: Int) -> Value? {
  if Int.min_value() <= number <= Int.max_value() { :int(number) } else { none }
}

pub spec fn Expression.meaning(self, row: [Value], answers: [Value]) -> Value? {
  match self {
    :text(term) => term.meaning(row, answers)
    :number(addends) => cell_for(exact_total(addends, row, answers))
  }
}

spec fn Comparison.accepts(self, is_less: Bool, is_equal: Bool) -> Bool {
  if is_equal { return self is :at_most | :equal | :at_least }
  if is_less {
    self is :less | :at_most | :not_equal
  } else {
    self is :greater | :at_least | :not_equal
  }
}

pub spec fn Condition.is_met(self, row: [Value], answers: [Value]) -> Bool {
  match self {
    :texts(left, comparison, right) => left.meaning(row, answers) is some(:text(a))
      and right.meaning(row, answers) is some(:text(b))
      and comparison.accepts(a < b, a == b)
    :numbers(left, comparison, right) => {
      (a, b) = (exact_total(left, row, answers), exact_total(right, row, answers))
      are_numbers(left, row, answers)
        and are_numbers(right, row, answers)
        and comparison.accepts(a < b, a == b)
    }
    :among(column, listed) => row.get(column) is some(cell) and listed.has(cell)
    :all_of(parts) => every part in parts { part.is_met(row, answers) }
    :any_of(parts) => any part in parts { part.is_met(row, answers) }
    :negated(inner) => not inner.is_met(row, answers)
  }
}

// Here and below, `state` is the row that has this id, or none if there isn't one.
pub spec fn Selection.selects(self, id: RowId, state: Row?, answers: [Value]) -> Bool {
  id.table_name == @table_name and state is some(row) and @condition.is_met(row, answers)
}

// Whether the action would select this row, or insert one with its key.
pub spec fn Action.reaches(self, id: RowId, state: Row?, answers: [Value]) -> Bool {
  match self {
    :insert(table_name, cells) => id.table_name == table_name
      and cells.first() is some(key)
      and key.meaning([], answers) == id.key
    :update(selection, _) | :delete(selection) | :ask(selection, _) =>
      selection.selects(id, state, answers)
    :demand(_) | :set_rule(_, _) => false
  }
}

fn Term.value(self, row: [Value], answers: [Value]) -> read Value {
  match self {
    :literal(value) => value
    :column(column) => row[column]
    :answer(query) => answers[query]
  }
}

fn Term.as_text(self, row: [Value], answers: [Value]) -> Str {
  :text(text) = @value(row, answers) else panic("the parser checked that this is text")
  text
}

pub fn as_number(value: Value) -> Int {
  :int(number) = value else panic("the parser checked that this is a number")
  number
}

// The sum is exact, so testing a condition can't fail. That's what makes a row irrelevant to a
// script whose conditions it doesn't meet.
pub fn total(addends: [Addend], row: [Value], answers: [Value]) -> i128 {
  claim are_numbers(addends, row, answers) and result == exact_total(addends, row, answers)

  var sum: i128 = 0
  for addend in addends {
    :int(number) =
      addend.term.value(row, answers) else panic("the parser checked that this is a number")
    if addend.is_subtracted { sum -= number } else { sum += number }
  }

  sum
}

// Returns none if the result is a number that's too large for a cell.
pub fn Expression.value(self, row: [Value], answers: [Value]) -> Value? {
  claim result == @meaning(row, answers)

  match self {
    :text(term) => term.value(row, answers)
    :number(addends) => :int(try Int.of(total(addends, row, answers)))
  }
}

fn compare<T: Ordered>(left: T, comparison: Comparison, right: T) -> Bool {
  match comparison {
    :not_equal => left != right
    :at_most => left <= right
    :at_least => left >= right
    :equal => left == right
    :less => left < right
    :greater => left > right
  }
}

pub fn Condition.holds(self, row: [Value], answers: [Value]) -> Bool {
  claim result == @is_met(row, answers)

  match self {
    :texts(left, comparison, right) =>
      compare(left.as_text(row, answers), comparison, right.as_text(row, answers))
    :numbers(left, comparison, right) =>
      compare(total(left, row, answers), comparison, total(right, row, answers))
    :among(column, listed) => listed.has(row[column])
    :all_of(parts) => parts.all(part => part.holds(row, answers))
    :any_of(parts) => parts.any(part => part.holds(row, answers))
    :negated(inner) => not inner.holds(row, answers)
  }
}
