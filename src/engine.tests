import ./samples { clerk }

fn council() -> Engine { Engine { database: samples.council() } }

fn Engine.run(edit self, source: Str) { @apply(@execute(source, clerk("Dee"))) }

test "a table needs a new name, and columns that a script can tell apart" {
  columns = samples.item_columns()
  expect council().create_table("items", columns) fails Refusal.table_exists("items")
  expect council().create_table("my items", columns) fails Refusal.invalid_name("my items")
  expect council().create_table("notes", columns + columns) fails Refusal.repeated_column("id")
  expect council()
    .create_table("notes", [Column { name: "from", kind: :text }]) fails Refusal.invalid_name(
      "from"
    )
}

test "a script commits directly, unless it fails" {
  var engine = council()
  engine.run("delete from items where status = 'open'")
  expect engine.run("delete from items; require 1 = 2") fails Refusal.script_fails(_)
  expect engine.database.rows["items"].size == 1
  expect engine.commit_count == 1
}
