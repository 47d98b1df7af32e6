// Draws well-typed scripts that use all of README.md's grammar, and writes them out as text.
// They have few values between them, so that they often touch the same rows.
import random { Rng }
import ./database { Column }
import ./rules { Rule }
import ./values { Kind, Value }

// Two tables have the same kind of key, and one has a text key.
pub table Table | declaration: Str {
  items         | "id:int group:int cost:int"
  notes         | "id:int topic:text"
  committees    | "name:text budget:int chair:text"
}

pub fn Table.columns(self) -> List<Column> {
  @declaration.words().map(word => Column {
    name: word.cut(':').0,
    kind: if word.ends_with(":int") { :int } else { :text },
  })
}

pub type Formula =
  | literal(Value)
  | column(Size)
  | plus(Formula, Formula)  // The right side of these two is never itself a sum.
  | minus(Formula, Formula)
  | query(Selected, Table, Filter)

pub type Selected = count | sum(column: Size) | single(column: Size)

pub type Filter =
  | all_rows  // There's no `where`. This is never part of another filter.
  | compare(Formula, symbol: Text, Formula)
  | both(Filter, Filter)
  | either(Filter, Filter)
  | negated(Filter)

pub type Statement =
  | insert(Table, rows: List<List<Formula>>)
  | update(Table, assignments: List<(Size, Formula)>, Filter)
  | delete(Table, Filter)
  | demand(Filter)
  | set_rule(Table, Rule?)

pub type Sketch = List<Statement>

// Each statement has a line of its own.
pub fn source(sketch: Sketch) -> Text { sketch.map(statement => statement.source()).join(";\n") }

fn Statement.source(self) -> Text {
  match self {
    :insert(target, rows) => {
      lists = rows.map(cells => "({cells.map(cell => cell.source([])).join(", ")})")
      "insert into {target.name} values {lists.join(", ")}"
    }
    :update(target, assignments, filter) => {
      scope = target.columns()
      parts = assignments.map(((column, value)) => "{scope[column].name} = {value.source(scope)}")
      "update {target.name} set {parts.join(", ")}{filter.clause(scope)}"
    }
    :delete(target, filter) => "delete from {target.name}{filter.clause(target.columns())}"
    :demand(filter) => "require {filter.source([])}"
    :set_rule(target, none) => "unprotect {target.name}"
    :set_rule(target, some(rule)) =>
      "protect {target.name} by {rule.needed} of '{rule.names.join("', '")}'"
  }
}

fn Filter.clause(self, scope: [Column]) -> Text {
  if self is :all_rows { "" } else { " where {@source(scope)}" }
}

fn Filter.source(self, scope: [Column]) -> Text {
  match self {
    :all_rows => panic("only a whole clause can be left out")
    :compare(left, symbol, right) => "{left.source(scope)} {symbol} {right.source(scope)}"
    :both(first, second) => "{first.source(scope)} and {second.source(scope)}"
    :either(first, second) => "({first.source(scope)} or {second.source(scope)})"
    :negated(inner) => "not ({inner.source(scope)})"
  }
}

fn Formula.source(self, scope: [Column]) -> Text {
  match self {
    :literal(:int(number)) => "{number}"
    :literal(:text(text)) => "'{text}'"
    :column(column) => scope[column].name
    :plus(left, right) => "{left.source(scope)} + {right.source(scope)}"
    :minus(left, right) => "{left.source(scope)} - {right.source(scope)}"
    :query(selected, target, filter) => {
      columns = target.columns()
      what: Text = match selected {
        :count => "count(*)"
        :sum(column) => "sum({columns[column].name})"
        :single(column) => columns[column].name
      }

      "(select {what} from {target.name}{filter.clause(columns)})"
    }
  }
}

// Draws a script that fills empty tables.
pub fn draw_first_rows(edit rng: Rng) -> Sketch {
  var sketch: Sketch = []
  for target in Table.all {
    columns = target.columns()
    left_out = rng.below(4)
    for key in 0..3 {
      if key == left_out { continue }
      var cells = columns.map(column => Formula.literal(draw_value(edit rng, column.kind)))
      cells[0] = :literal(nth_value(key, columns[0].kind))
      sketch.push(:insert(target, [cells]))
    }
  }

  sketch
}

pub fn draw(edit rng: Rng) -> Sketch {
  List.filled_by(max(rng.below(4), 1), _ => draw_statement(edit rng))
}

fn draw_statement(edit rng: Rng) -> Statement {
  target = one_of(edit rng, Table.all)
  columns = target.columns()
  match rng.below(11) {
    0..=3 => {
      row_count = if rng.below(5) == 0 { 2 } else { 1 }
      :insert(target, List.filled_by(row_count, _ => {
        columns.map(column => draw_formula(edit rng, column.kind, [], 2))
      }))
    }
    4..=6 => {
      assigned: List<Size> = if columns.size == 2 {
        [1]
      } else {
        one_of<List<Size>>(edit rng, [[1], [2], [2, 1]])
      }

      assignments =
        assigned.map(column => (column, draw_formula(edit rng, columns[column].kind, columns, 2)))
      :update(target, assignments, draw_clause(edit rng, columns, 2))
    }
    7..=8 => :delete(target, draw_clause(edit rng, columns, 2))
    9 => :demand(draw_filter(edit rng, [], 2))
    else => :set_rule(target, draw_rule(edit rng))
  }
}

// The names are the model's four people, and most aren't spelled as they sign.
pub fn draw_rule(edit rng: Rng) -> Rule? {
  if rng.below(3) == 0 { return none }
  var names: List<Text> = ["Ann", "bob", " CY", "Dee"]
  rng.shuffle(edit names)
  names.truncate(1 + rng.below(4))
  Rule { needed: 1 + rng.below(names.size), names }
}

// Here and below, `depth` limits the nesting of filters and queries.
fn draw_clause(edit rng: Rng, scope: [Column], depth: Int) -> Filter {
  if rng.below(8) == 0 { :all_rows } else { draw_filter(edit rng, scope, depth) }
}

// Lists values with `or`, mostly for the key, since the engine has a shortcut for that.
fn draw_list(edit rng: Rng, scope: [Column]) -> Filter {
  column: Size = if rng.below(3) == 0 { rng.below(scope.size) } else { 0 }
  value = Formula.literal(draw_value(edit rng, scope[column].kind))
  first: Filter = if rng.below(3) == 0 {
    :compare(value, "=", :column(column))
  } else {
    :compare(:column(column), "=", value)
  }

  if rng.below(3) == 0 { first } else { :either(first, draw_list(edit rng, scope)) }
}

fn draw_filter(edit rng: Rng, scope: [Column], depth: Int) -> Filter {
  if not scope.is_empty() and rng.below(5) == 0 { return draw_list(edit rng, scope) }
  if depth == 0 or rng.below(3) > 0 { return draw_comparison(edit rng, scope, depth) }
  first = draw_filter(edit rng, scope, depth - 1)
  match rng.below(3) {
    0 => :both(first, draw_filter(edit rng, scope, depth - 1))
    1 => :either(first, draw_filter(edit rng, scope, depth - 1))
    else => :negated(first)
  }
}

// Half of these test the key, since the engine has a shortcut for that.
fn draw_comparison(edit rng: Rng, scope: [Column], depth: Int) -> Filter {
  is_on_key = not scope.is_empty() and rng.below(2) == 0
  kind = if is_on_key { scope[0].kind } else { one_of(edit rng, Kind.all) }
  left: Formula = if is_on_key { :column(0) } else { draw_formula(edit rng, kind, scope, depth) }
  symbol = one_of<Text>(edit rng, ["=", "=", "=", "<>", "<", "<=", ">", ">="])
  :compare(
    draw_addends(edit rng, left, kind, scope, depth),
    symbol,
    draw_formula(edit rng, kind, scope, depth),
  )
}

fn draw_formula(edit rng: Rng, kind: Kind, scope: [Column], depth: Int) -> Formula {
  first = draw_term(edit rng, kind, scope, depth)
  draw_addends(edit rng, first, kind, scope, depth)
}

fn draw_addends(
  edit rng: Rng,
  take first: Formula,
  kind: Kind,
  scope: [Column],
  depth: Int,
) -> Formula {
  var sum = first
  while kind == :int and rng.below(5) == 0 {
    term = draw_term(edit rng, kind, scope, depth)
    sum = if rng.below(2) == 0 { :plus(sum, term) } else { :minus(sum, term) }
  }

  sum
}

fn draw_term(edit rng: Rng, kind: Kind, scope: [Column], depth: Int) -> Formula {
  if depth > 0 and rng.below(5) == 0 { return draw_query(edit rng, kind, depth - 1) }
  columns = positions_of(kind, scope)
  if not columns.is_empty() and rng.below(3) == 0 { return :column(one_of(edit rng, columns)) }
  :literal(draw_value(edit rng, kind))
}

fn draw_query(edit rng: Rng, kind: Kind, depth: Int) -> Formula {
  target =
    one_of(edit rng, Table.all.filter(one => not positions_of(kind, one.columns()).is_empty()))
  scope = target.columns()
  column = one_of(edit rng, positions_of(kind, scope))
  selected: Selected = if kind == :text {
    :single(column)
  } else {
    one_of<Selected>(edit rng, [:count, :sum(column), :single(column)])
  }

  // Most queries for one row name its key, or else nearly all of them would fail.
  if selected is :single(_) and rng.below(4) > 0 {
    key = draw_value(edit rng, scope[0].kind)
    return :query(selected, target, :compare(:column(0), "=", :literal(key)))
  }

  :query(selected, target, draw_clause(edit rng, scope, depth))
}

fn draw_value(edit rng: Rng, kind: Kind) -> Value {
  if kind == :int and rng.below(20) == 0 {
    return :int(one_of(edit rng, [Int.min_value(), -1, Int.max_value()]))
  }

  nth_value(rng.below(4), kind)
}

fn nth_value(n: Int, kind: Kind) -> Value {
  if kind == :int { :int(n) } else { :text(["a", "ab", "é", ""][n]) }
}

fn positions_of(kind: Kind, scope: [Column]) -> List<Size> {
  List.filled_by(scope.size, at => Size(at)).filter(at => scope[at].kind == kind)
}

pub fn one_of<T: Copy>(edit rng: Rng, choices: [T]) -> T { choices[rng.below(choices.size)] }
