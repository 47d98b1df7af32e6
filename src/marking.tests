import random
import ./parser
import ./preview
import ./samples { move_open_items }
import ./script { Comparison, Term }
import ./sketches

fn is_marked(proposed: Str, committed: Str) -> Bool {
  council = samples.council()
  :changes(changes) = preview.run(parser.parse(committed, council.schema), council)
    else panic("the committed script works")
  Footprint.new(changes, council).may_affect(parser.parse(proposed, council.schema))
}

test "a row that enters, leaves or changes inside a selection marks it" {
  expect is_marked(move_open_items, "insert into items values (5, 'parks', 'open', 0)")
  expect is_marked(move_open_items, "update items set status = 'open' where id = 3")
  expect is_marked(move_open_items, "update items set status = 'closed' where id = 1")
  expect is_marked(move_open_items, "update items set cost = 0 where id = 1")
  expect is_marked("delete from items where id = 1", "delete from items")
}

test "other rows, other tables and writes that change nothing don't" {
  expect not is_marked(move_open_items, "delete from items where id > 2")
  expect not is_marked(move_open_items, "delete from committees")
  expect not is_marked(move_open_items, "update items set cost = cost")
  expect not is_marked("delete from items where id = 1", "delete from items where id = 2")
}

test "a changed rule marks just the scripts that set it" {
  protect = "protect items by 1 of 'Bob'"
  expect is_marked(each(protect, "unprotect items"), protect)
  expect not is_marked(each("delete from items", "unprotect committees"), protect)
  expect not is_marked(protect, each("delete from items", "unprotect items"))
}

test "an insert is marked by its key" {
  add_fifth = "insert into items values (5, '', '', 0)"
  expect is_marked(add_fifth, add_fifth)
  expect not is_marked(add_fifth, "delete from items")
  expect is_marked(
    "insert into items values ((select count(*) from committees) + 3, '', '', 0)",
    add_fifth,
  )
}

test "an insert is marked if a query could give it a text key that changes" {
  expect is_marked(
    "insert into committees values ((select status from items where id = 1), 0)",
    "insert into committees values ('open', 0)",
  )
}

test "a commit marks scripts on each table that it changes" {
  expect is_marked(
    "delete from {each("items", "committees")}",
    "update items set cost = 0; update committees set budget = 0",
  )
}

test "a condition on the key is marked by every row that meets it" {
  expect is_marked("delete from items where id = 1 + 1", "delete from items where id = 2")
  expect is_marked(
    "delete from committees where name >= 'parks'",
    "delete from committees where name = 'roads'",
  )
}

test "what a query reads is marked, and so is any row that its answer could select" {
  source =
    "delete from items where status = 'open' and not cost < (select sum(budget) from committees)"
  expect is_marked(source, "update committees set budget = 0")
  expect is_marked(source, "update items set cost = 0 where id = 1")
  expect not is_marked(source, "update items set cost = 0 where id = 3")
}

// These generate well-typed conditions. A row and the answers both have a number and then a text.
type Small = Int where 0 <= it <= 2
type Operand = literal(Small) | column | answer

type Shape =
  | numbers(Operand, Comparison, Operand)
  | texts(Operand, Comparison, Operand)
  | both(Shape, Shape)
  | either(Shape, Shape)
  | negated(Shape)

fn cells(number: Int, text: Int) -> Row { [:int(number), :text("{text}")] }

fn Operand.term(self, position: Size) -> Term {
  match self {
    :literal(small) => :literal(cells(small, small)[position])
    :column => :column(position)
    :answer => :answer(position)
  }
}

fn Shape.condition(self) -> Condition {
  match self {
    :numbers(left, comparison, right) =>
      :numbers([Addend { term: left.term(0) }], comparison, [Addend { term: right.term(0) }])
    :texts(left, comparison, right) => :texts(left.term(1), comparison, right.term(1))
    :both(first, second) => :all_of([first.condition(), second.condition()])
    :either(first, second) => :any_of([first.condition(), second.condition()])
    :negated(inner) => :negated(inner.condition())
  }
}

test "a row that some answers would select is always marked" (shape: Shape) {
  selection = Selection { table_name: "items", condition: shape.condition() }
  states = List.filled_by(9, n => cells(n / 3, n % 3))
  for row in states {
    var changes: Effects = Map()
    changes[Target { table_name: "items", key: row[0] }] = :insert(row)
    if states.any(answers => selection.condition.holds(row, answers)) {
      expect Footprint.new(changes, samples.empty_council()).may_be_in(selection)
    }
  }
}

test "any commit that changes a script's preview marks it" (seed: u32) {
  var rng = random.new(seed)
  before = samples.filled_by(sketches.draw_first_rows(edit rng))
  sources = List.filled_by(20, _ => sketches.source(sketches.draw(edit rng)))
  scripts = Map.of(sources, source => (source, parser.parse(source, before.schema)))
  for committed, committed_steps in scripts {
    :changes(changes) = preview.run(committed_steps, before) else continue
    footprint = Footprint.new(changes, before)
    var after = copy before
    after.apply(changes)
    missed = scripts.filter((_, steps) => {
      not footprint.may_affect(steps) and preview.run(steps, after) != preview.run(steps, before)
    })

    expect (committed, missed.keys()) == (committed, [])
  }
}
