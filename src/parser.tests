import ./samples

fn parsed(source: Str) -> Script { parse(source, samples.empty_council().schema) }

fn mistake(source: Str) -> Text {
  _ = parsed(source) catch e { return "{e.line}:{e.column} {e.message}" }
  "accepted"
}

test "case, spacing and comments don't matter" {
  expect parsed("DELETE  From Items WHERE id=1; -- done")
    == parsed("delete from items where id = 1")
}

test "not binds tighter than and, which binds tighter than or" {
  expect parsed("require not 1 = 1 and 2 = 2 or 3 = 3")
    == parsed("require ((not (1 = 1)) and 2 = 2) or 3 = 3")
}

test "two nots cancel, and a query may be in capitals" {
  expect parsed("require not not (SELECT COUNT(*) FROM items) = 1")
    == parsed("require (select count(*) from items) = 1")
}

test "a doubled quote is one quote" {
  expect parsed("require 'it''s' = ''''")
    is [Step { action: :demand(:texts(:literal(:text("it's")), :equal, :literal(:text("'")))), .. }]
}

test "only parentheses that are still open count toward the limit" {
  deepest = "require {"(".repeat(200)}1 = 1{")".repeat(200)};"
  expect parsed(deepest.repeat(2)).size == 2
}

test "a column may be named count or sum" {
  name = each("count", "sum")
  schema: Schema = Map.of_pairs([("tallies", [Column { name, kind: :int }])])
  expect parse("require (select {name} from tallies) = 1", schema)
    is [Step { action: :ask(_, :single(0)), .. }, _]
}

test "a query is asked before the step that uses it" {
  expect parsed("delete from items where cost > (select sum(budget) from committees)")
    is [Step { action: :ask(_, :sum(1)), .. }, Step { action: :delete(_), .. }]
}

test "a mistake is reported where it is" {
  expect mistake("") == "1:1 expected insert, update, delete, require, protect or unprotect"
  expect mistake("delete items") == "1:8 expected from"
  expect mistake("delete from\n  itemz") == "2:3 there's no table named itemz"
  expect mistake("delete from items wher id = 1").starts_with("1:19 expected")
  expect mistake("delete from items where id") == "1:27 expected =, <>, <, <=, > or >="
  expect mistake("delete from items where id = '1'") == "1:28 text can't be compared with a number"
  expect mistake("update items set id = 2") == "1:18 a row's key can't be changed"
  expect mistake("update items set cost = 1, cost = 2") == "1:28 this column is set twice"
  expect mistake("update items set cost = status") == "1:25 cost has to be a number"
  expect mistake("update items set cost = 1 + status") == "1:29 expected a number"
  expect mistake("update items set status = open") == "1:27 there's no column named open here"
  expect mistake("update items set status = 'open") == "1:27 this quote is never closed"
  expect mistake("insert into committees values ('a')")
    == "1:35 expected a comma and a value for budget"

  expect mistake("require 9223372036854775808 > 0") == "1:9 expected a number that fits in 64 bits"
  expect mistake("require (select sum(status) from items) > 0") == "1:21 only numbers can be summed"
  expect mistake("require (select id(cost) from items) > 0")
    == "1:17 expected count, sum or a column"

  expect mistake("require " + "(".repeat(100_000)) == "1:209 parentheses are nested too deeply"
}

test "a rule needs a table, different people, and a number that they can meet" {
  expect mistake("protect itemz by 1 of 'Bob'") == "1:9 there's no table named itemz"
  expect mistake("unprotect itemz") == "1:11 there's no table named itemz"
  expect mistake("protect items 1 of 'Bob'") == "1:15 expected by"
  expect mistake("protect items by 1 'Bob'") == "1:20 expected of"
  expect mistake("protect items by 1 of {each("", "Bob", "1")}") == "1:23 expected a name in quotes"
  expect mistake("protect items by 1 of 'Bob',") == "1:29 expected a name in quotes"
  expect mistake("protect items by {each(-1, 0, 3)} of 'Bob', 'Cy'")
    == "1:18 expected a number from 1 to 2, the number of names"
  expect mistake("protect items by 1 of '{each("", " ", "\u{200b}", "a\nb", "a\u{1b}[8m")}'")
    == "1:23 a name must be one line of text"
}

test "a new rule can't list a name that has no letter or digit" {
  expect mistake("protect items by 1 of '{each("\u{2800}", "-", "\u{301}", "\u{3164}.")}'")
    == "1:23 a name must have a letter or a digit"
}

test "no spelling of a name lets a rule list its owner twice" {
  again = each("Işık Ray", "IŞIK RAY", " Işık\u{a0} Ray", "Işık R\u{200b}ay", "Işık-\u{ff32}ay.")
  expect mistake("protect items by 2 of 'Işık Ray', 'Cy', '{again}'")
    == "1:41 this person is listed twice"
}

test "a name that only a pending script may list is reported before a later mistake" {
  source = "protect items by 1 of '-'" + each(", 'Cy', 'cy'", ", ''", "; delete items")
  expect mistake(source) == "1:23 a name must have a letter or a digit"
}

test "the words of a rule aren't reserved, and may be in any case" {
  name = each("protect", "unprotect", "by", "of")
  expect is_name(name)
  schema: Schema = Map.of_pairs([(name, [Column { name, kind: :int }])])
  steps = parse("PROTECT {name} BY 1 Of 'Bob'; Unprotect {name}", schema)
  expect steps.map(step => step.action)
    == [:set_rule(name, Rule { needed: 1, names: ["Bob"] }), :set_rule(name, none)]
}

test "a line break may only be a comment's last character" {
  line_break = each("\r", "\u{b}", "\u{c}", "\u{85}", "\u{2028}", "\u{2029}")
  start = "require 1 = 1;\ndelete from items -- é{line_break}"
  expect mistake(start + each("", "\n", "\nwhere id = 1")) == "accepted"
  expect mistake(start + each("where id = 1", " ", "\r", "\r\n"))
    == "2:23 end a comment with a line feed"
}

test "a hidden line is reported, and not the mistake that hiding it makes" {
  expect mistake("-- all\rdelete from items") == "1:7 end a comment with a line feed"
  expect mistake("require 1 = ---\r1") == "1:16 end a comment with a line feed"
}

test "a comment starts at the first two dashes" {
  expect parsed("require 1 ---\n-1 = 0") == parsed("require 1 - 1 = 0")
}

test "a quote that's never closed has no comment in it" {
  expect mistake("require 'a -- b\rc") == "1:9 this quote is never closed"
}

test "a damaged script is accepted or refused, and never crashes" (position: u16, new_byte: u8?) {
  var source = concat([
    "insert into items values (-1, 'a''b', '', 2), (2, '', '', 1 - 1); -- note\n",
    "update items set cost = cost + (select sum(budget) from committees) where not (id < 3);",
    "protect items by 2 of 'Bob', 'Di O''Hara'; unprotect committees;",
    "require (select count(*) from items) > 0 or (select name from committees) <> 'x'",
  ])

  at = Int(position) % source.size
  if new_byte is some(byte) { source[at] = byte } else { source.truncate(at) }
  _ = mistake(source.utf8_lossy())
}

expect is_name("due_2027")
expect not is_name(each("", "2nd", "Items", "a b", "where"))
