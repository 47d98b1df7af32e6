import scan
import ./samples { clerk, move_open_items }

fn council() -> Engine { Engine { quorum: 2, database: samples.council() } }

fn Engine.run(edit self, source: Str) -> ignorable List<Event> {
  @record(@execute(source, clerk("Dee")))
}

fn Engine.park(edit self, source: Str) {
  _ = @record(@propose(Request { title: "A change", source, author: clerk("Ann") }))
}

fn Engine.sign(edit self, name: Str, revision: Int = 1) {
  _ = @record(@approve(1, revision, clerk(name)))
}

fn Engine.finish(edit self) { _ = @record(@commit(1, clerk("Ann"))) }

fn Engine.expect_too_few_sign_offs(edit self, count: Int) {
  unmet: List<Need> = [Need { table_name: none, count, needed: 2 }]
  expect @finish() fails Refusal.too_few_sign_offs(unmet)
}

fn approved(source: Str) -> Engine {
  var engine = council()
  engine.park(source)
  engine.sign("Bob")
  engine.sign("Cy")
  engine
}

test "a table needs a new name, and columns that a script can tell apart" {
  columns = samples.item_columns()
  expect council().create_table("items", columns) fails Refusal.table_exists("items")
  expect council().create_table("my items", columns) fails Refusal.invalid_name("my items")
  expect council().create_table("notes", columns + columns) fails Refusal.repeated_column("id")
  expect council()
    .create_table("notes", [Column { name: "from", kind: :text }]) fails Refusal.invalid_name(
      "from"
    )
}

test "a script commits directly, unless it fails" {
  var engine = council()
  engine.run("delete from items where status = 'open'")
  expect engine.run("delete from items; require 1 = 2") fails Refusal.script_fails(_)
  expect engine.database.rows["items"].size == 1
  expect engine.commit_count == 1
}

test "a proposal needs enough colleagues, and commits once" {
  var engine = council()
  engine.park(move_open_items)
  expect engine.sign(" ANN") fails Refusal.own_proposal
  engine.sign("Bob")
  expect engine.sign("bob") fails Refusal.already_signed
  engine.expect_too_few_sign_offs(1)
  engine.sign("Cy")
  expect engine.database == samples.council()

  engine.finish()
  engine.run("require (select count(*) from items where committee = 'roads') = 3")
  expect engine.finish() fails Refusal.closed(:committed(1))
}

test "a commit that leaves the effects alone keeps the approval" {
  var engine = approved(move_open_items)
  engine.run(
    each(
      "update committees set budget = 0",
      "insert into items values (5, 'parks', 'closed', 0)",
      "delete from items where id = 4",
      "update items set cost = 11 where id = 1",
      "update items set status = 'open' where id = 1",
    )
  )
  engine.finish()
}

test "a proposal doesn't undo an edit to a column that it leaves alone" {
  var engine = approved(move_open_items)
  engine.run("update items set cost = 11 where id = 1")
  engine.finish()
  engine.run("require (select cost from items where id = 1 and committee = 'roads') = 11")
}

test "when other rows match, the proposal has to be approved again" {
  var engine = approved(move_open_items)
  engine.run(
    each(
      "insert into items values (5, 'parks', 'open', 0)",
      "update items set status = 'open' where id = 3",
      "update items set status = 'closed' where id = 1",
      "delete from items where id = 2; insert into items values (5, 'parks', 'open', 20)",
    )
  )
  engine.expect_too_few_sign_offs(0)
  expect engine.sign("Bob") fails Refusal.other_revision(2)
  engine.sign("Bob", 2)
  engine.sign("Cy", 2)
  engine.finish()
}

test "a new match counts even if that row wouldn't change" {
  var engine = approved("update items set status = 'closed' where committee = 'parks'")
  engine.run("insert into items values (5, 'parks', 'closed', 0)")
  engine.expect_too_few_sign_offs(0)
}

test "a proposal whose script fails is blocked until it works again" {
  var engine = approved("insert into committees values ('arts', 5)")
  engine.run("insert into committees values ('arts', 9)")
  expect engine.sign("Bob", 2) fails Refusal.script_fails(_)
  expect engine.finish() fails Refusal.script_fails(_)
  engine.run("delete from committees where name = 'arts'")
  engine.expect_too_few_sign_offs(0)
}

test "a commit is refused even if the change to its effects went unnoticed" {
  var engine = approved(move_open_items)
  engine.apply(engine.execute("delete from items where id = 1", clerk("Dee")))
  expect engine.finish() fails Refusal.effects_differ
}

test "only the author can withdraw a proposal, and its number isn't used again" {
  var engine = approved(move_open_items)
  expect engine.withdraw(1, clerk("Bob")) fails Refusal.not_the_author
  expect engine.withdraw(2, clerk("Ann")) fails Refusal.no_such_proposal
  _ = engine.record(engine.withdraw(1, clerk("Ann")))
  engine.park(move_open_items)
  expect engine.finish() fails Refusal.closed(:withdrawn)
}

test "only a proposal that may be affected is rerun" {
  var engine = approved(move_open_items)
  expect engine.run("update items set cost = 0 where id = 4") is [:committed(_)]
  expect engine.run("update items set cost = 0 where id = 1") is [:committed(_), :confirmed(1)]
  expect engine.run("delete from items where id = 1") is [:committed(_), :patched(1, _)]
}

// What comments and quoted text are drawn from. Some share bytes with a line break, in UTF-8.
table Piece           | text: Str  | breaks_line: Bool {
  letter              | "a"        | false
  space               | " "        | false
  tab                 | "\t"       | false
  quote               | "'"        | false
  dash                | "-"        | false
  dashes              | "--"       | false
  a_with_ring         | "Å"        | false
  ellipsis            | "…"        | false
  carriage_return     | "\r"       | true
  vertical_tab        | "\u{b}"    | true
  form_feed           | "\u{c}"    | true
  next_line           | "\u{85}"   | true
  line_separator      | "\u{2028}" | true
  paragraph_separator | "\u{2029}" | true
}

// A longer one would nearly always be refused.
type Comment = List<Piece> where it.size <= 3

fn mistake_in(command: fn() fails scan.ParseError | Refusal) -> scan.ParseError? {
  command() catch scan.ParseError(mistake) { return mistake }
  none
}

test "a new script is refused just if a comment hides a line, wherever that comment is" (
  quoted: List<Piece>,
  comments: List<(u8, Comment)>,
  has_final_line_feed: Bool,
) {
  literal = "'{quoted.map(piece => piece.text.replace("'", "''")).join("")}'"
  tokens = "update items set status = ? , cost = cost - -1 where id = 1 or committee = ? ;".words()
    .map(word => word.replace("?", literal))

  var source = "", hidden = List<Size>()
  for gap in 0..=tokens.size {
    for (place, comment) in comments {
      // Places count from the script's end, since small numbers are drawn most often.
      if Int(place) % (tokens.size + 1) != tokens.size - gap { continue }
      source += if source.ends_with("-") { " --" } else { "--" }
      for at, piece in comment {
        if piece.breaks_line and at + 1 < comment.size { hidden.push(source.size) }
        source += piece.text
      }

      source += "\n"
    }

    if tokens.get(gap) is some(token) {
      source += if gap % 2 == 0 { " {token}" } else { "\r{token}" }
    }
  }

  if not has_final_line_feed { source = source.trim_suffix("\n") }

  var engine = council(), uncommented = council()
  if hidden.first() is some(first) {
    refusal = scan.new(source).error_at(first, "end a comment with a line feed")
    expect mistake_in(() => engine.run(source)) == refusal
    expect mistake_in(() => engine.park(source)) == refusal
  } else {
    engine.park(source)
    engine.run(source)
    uncommented.run(tokens.join(" "))
    expect engine.database == uncommented.database
  }
}
