import ./parser
import ./preview
import ./samples { move_open_items }

fn is_marked(proposed: Str, committed: Str) -> Bool {
  council = samples.council()
  :changes(changes) = preview.run(parser.parse(committed, council.schema), council)
    else panic("the committed script works")
  Footprint.new(changes, council).may_affect(parser.parse(proposed, council.schema))
}

test "a row that enters, leaves or changes inside a selection marks it" {
  expect is_marked(move_open_items, "insert into items values (5, 'parks', 'open', 0)")
  expect is_marked(move_open_items, "update items set status = 'open' where id = 3")
  expect is_marked(move_open_items, "update items set status = 'closed' where id = 1")
  expect is_marked(move_open_items, "update items set cost = 0 where id = 1")
  expect is_marked("delete from items where id = 1", "delete from items")
}

test "other rows, other tables and writes that change nothing don't" {
  expect not is_marked(move_open_items, "delete from items where id > 2")
  expect not is_marked(move_open_items, "delete from committees")
  expect not is_marked(move_open_items, "update items set cost = cost")
  expect not is_marked("delete from items where id = 1", "delete from items where id = 2")
}

test "an insert is marked by its key" {
  add_fifth = "insert into items values (5, '', '', 0)"
  expect is_marked(add_fifth, add_fifth)
  expect not is_marked(add_fifth, "delete from items")
  expect is_marked(
    "insert into items values ((select count(*) from committees) + 3, '', '', 0)",
    add_fifth,
  )
}

test "what a query reads is marked, and so is any row that its answer could select" {
  source =
    "delete from items where status = 'open' and not cost < (select sum(budget) from committees)"
  expect is_marked(source, "update committees set budget = 0")
  expect is_marked(source, "update items set cost = 0 where id = 1")
  expect not is_marked(source, "update items set cost = 0 where id = 3")
}
