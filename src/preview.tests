import random
import ./parser
import ./plain
import ./report
import ./samples
import ./sketches

fn shown(source: Str) -> Text {
  council = samples.council()
  report.preview_lines(run(parser.parse(source, council.schema), council), council.schema)
    .join("; ")
}

test "an update changes the rows that match" {
  expect shown("update items set committee = 'roads' where committee = 'parks' and status = 'open'")
    == "update items 1: committee 'parks' -> 'roads'; update items 2: committee 'parks' -> 'roads'"
  expect shown("update items set cost = 0 where id = 3 and status = 'open'") == "no rows change"
}

test "a row that matches is listed even if it doesn't change" {
  expect shown("update items set status = 'closed' where id = 3 or id = 4")
    == "match items 3: no change; update items 4: status 'open' -> 'closed'"
}

test "every assignment reads the row as it was" {
  expect shown("update items set status = committee, committee = status where id = 1")
    == "update items 1: committee 'parks' -> 'open', status 'open' -> 'parks'"
}

test "inserts and deletes show the whole row" {
  expect shown(
    "delete from committees where name = 'parks'; insert into committees values ('arts', 5)"
  ) == "insert committees 'arts': budget 5; delete committees 'parks': budget 100"
}

test "a script sees its own writes, and only their net effect is shown" {
  expect shown("insert into items values (9, '', '', 99); delete from items where cost = 99")
    == "no rows change"
  expect shown("delete from items where id = 1; insert into items values (1, 'parks', 'open', 11)")
    == "update items 1: cost 10 -> 11"
  expect shown("update items set cost = 50 where id = 1; delete from items where cost = 10")
    == "update items 1: cost 10 -> 50"
}

test "a rule is shown as it is before and after the whole script, even if that's the same" {
  expect shown("protect items by 1 of 'Bob'; protect items by 2 of 'Di', 'Cy'")
    == "rule items: unprotected -> 2 of 'Di', 'Cy'"
  expect shown("protect items by 1 of 'Bob'; unprotect items")
    == "rule items: unprotected -> unprotected"
}

test "rules come before all rows, in order of table" {
  expect shown("delete from committees where budget = 100; unprotect items; unprotect committees")
    == "rule committees: unprotected -> unprotected; rule items: unprotected -> unprotected; "
      + "delete committees 'parks': budget 100"
}

test "a rule's names are shown as quoted text, spelled as they were written" {
  expect shown("protect items by 1 of ' di  O''Hara', 'C\u{200b}y\u{a0}\\'")
    == `rule items: unprotected -> 1 of ' di  O''Hara', 'C\u{200b}y\u{a0}\\'`
}

test "a query is answered once, before its statement changes anything" {
  expect shown("update committees set budget = (select sum(budget) from committees)")
    == "update committees 'parks': budget 100 -> 300; update committees 'roads': budget 200 -> 300"
}

test "queries nest" {
  source = """
    update items set cost = (select count(*) from items
      where committee = (select name from committees where budget < 150)) where id = 4
    """
  expect shown(source) == "update items 4: cost 40 -> 3"
}

test "a script that can't finish has no effects" {
  expect shown("delete from items;\nrequire (select count(*) from items) > 0")
    == "the script fails at line 2: the requirement isn't met"
  expect shown("insert into committees values ('parks', 1)")
    == "the script fails at line 1: committees 'parks' already exists"
  expect shown("require (select cost from items where id {each("< 3", "> 9")}) > 0")
    == "the script fails at line 1: the select doesn't match exactly one row"
  expect shown("update items set cost = cost + {Int.max_value()}")
    == "the script fails at line 1: a number doesn't fit in 64 bits"
  expect shown(
    "update items set cost = {Int.max_value()}; require (select sum(cost) from items) > 0"
  ) == "the script fails at line 1: a number doesn't fit in 64 bits"
}

test "a condition on the key finds every row that meets it" {
  expect shown("update items set cost = 0 where {each("id = 1 + 1", "id + 1 = 3", "2 = id")}")
    == "update items 2: cost 20 -> 0"
  expect shown("update committees set budget = 0 where name {each(">= 'parks'", "<= 'roads'")}")
    == "update committees 'parks': budget 100 -> 0; update committees 'roads': budget 200 -> 0"
}

test "any script has the effects that its plain meaning gives" (seed: u32) {
  var rng = random.new(seed)
  first_rows = sketches.draw_first_rows(edit rng)
  snapshot = samples.filled_by(first_rows)
  contents = plain.run(first_rows, plain.Contents {}).after
  for _ in 0..100 {
    sketch = sketches.draw(edit rng)
    source = sketches.source(sketch)
    expect (source, run(parser.parse(source, snapshot.schema), snapshot))
      == (source, plain.run(sketch, contents).shown)
  }
}
